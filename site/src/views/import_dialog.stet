// Imports a scene log, showing first what each episode would become, or why the file is refused.
import browser
import fields
import icons { Icon }
import uploads
import extra/data_table
import widgets/dialog
import widgets/toasts
import ../rules/episode { Episode }
import ../rules/frames { Frame }
import ../rules/importing
import ../rules/scene_log
import ../rules/season { Season }
import ../rules/sheet { Complaint, Sheet }
import ../rules/standing { Standing }
import ../rules/timecode
import ../state/document
import ../state/project
import ./remarks { Remark, Remarks }

// The episodes are the file's, as they would be afterwards.
type Prospect = ready(List<Episode>) | refused(List<Complaint>)

data Arrival { number: Int, title: Text }
Arrival is fields.Fields

const columns = [
  data_table.column("title", "Episode", sortable: false, cell_class: "wrap"),
  data_table.column("length", "Length", width: 170, has_data: false),
  data_table.column("scenes", "Scenes", width: 80, has_data: false),
  data_table.column("problems", "Problems", cell_class: "wrap", has_data: false),
]

pub view ImportDialog(on.close) {
  var file_name: Text? = none

  // This is none until a file has been chosen, and if that one isn't text.
  var contents: Sheet? = none
  var typed_first_frame = "00:00:00:00"
  var marks_unmarked = true

  live first_frame = timecode.read_in_full(@typed_first_frame)
  live prospect: Prospect? = if @contents is some(rows) and @first_frame is some(frame) {
    prospect_of(document.season, rows, frame, @marks_unmarked)
  } else {
    none
  }

  action choose(file: File) {
    restart if running

    (@file_name, @contents) = (none, none)
    text = await Files.read_text(file)
    (@file_name, @contents) = (Files.name(file), text.map(whole => sheet.read(whole)))
  }

  // If the import isn't made, the dialog stays open, and its rows or a warning say why.
  fn confirm() {
    (rows, frame) = (copy (@contents else return), copy (@first_frame else return))
    count = project.import_log(rows, frame, @marks_unmarked) else return
    toasts.show("Imported the scene log for {count.with_noun("episode", "episodes")}.")
    on.close()
  }

  <dialog.Dialog class="import-dialog" aria-label="Import a scene log" on.close={on.close()}>
    <h2>"Import a scene log"</h2>
    <p class="muted">
      "It's a CSV file with a row for each scene. Its columns are episode, kind, in, out and name, and can include retells and title."
    </p>
    <div class="source">
      <uploads.FileButton
        accept=".csv"
        multiple={false}
        on.files={for file in value { choose(file) }}
      >
        <Icon name={icons.folder_open}/>"Choose a file…"
      </uploads.FileButton>
      if @file_name is some(name) { <span>{name}</span> }
    </div>
    <label class="first-frame">
      "First frame"
      <input class="timecode" aria-label="First frame" value={edit @typed_first_frame}/>
      <small>"The log's timecode for the start of each episode."</small>
    </label>
    <label>
      <input type="checkbox" checked={edit @marks_unmarked}/>"Mark unmarked episodes from the log"
    </label>
    if @first_frame is none {
      <p class="alert danger" role="alert">
        "Give the first frame as hours, minutes, seconds and frames, such as 10:00:00:00."
      </p>
    }
    if @file_name is not none and @contents is none {
      <p class="alert danger" role="alert">
        "That file couldn't be read as text. In the spreadsheet, save it as “CSV UTF-8”."
      </p>
    }
    match @prospect {
      some(:ready(episodes)) => <Arrivals episodes={episodes}/>
      some(:refused(complaints)) => <Complaints complaints={complaints}/>
      none => {}
    }
    <footer>
      <button on.click={on.close()}>"Cancel"</button>
      <button class="primary" disabled={@prospect is not some(:ready(_))} on.click={confirm()}>
        "Import"
      </button>
    </footer>
  </dialog.Dialog>
}

fn prospect_of(
  season: Season,
  contents: Sheet,
  first_frame: Frame,
  marks_unmarked: Bool,
) -> Prospect {
  logs = scene_log.read(contents, first_frame, season) catch refusal {
    return :refused(refusal.complaints)
  }

  after = importing.imported(season, logs, marks_unmarked)
  :ready(logs.map(log => copy after.episode(log.number)))
}

view Arrivals(episodes: List<Episode>) {
  live rows = episodes.map(episode => Arrival {
    number: episode.number,
    title: "{episode.number}. {episode.title}",
  })

  live table = data_table.table(@rows, row => "{row.number}", columns, is_paged: false)

  <data_table.Table table={@table} label="Episodes in the file" class="arrivals">
    view cell(row, field) {
      episode = episodes.first_where(each => each.number == row.number) else return
      match field {
        "title" => <span class="title">
          {row.title}
          if not document.season.has(episode.number) {
            " " <span class="badge primary">"New"</span>
          }
        </span>
        "length" => "{exact_length(episode.length)}"
        "scenes" => "{episode.scenes.size}"
        else => <Remarks remarks={remarks_on(episode)}/>
      }
    }
  </data_table.Table>
}

// A timecode such as 10:00:00 would look like hours here, beside the log's own.
fn exact_length(length: Int) -> Text {
  odd_frames = length % frames.per_second
  whole = timecode.clock(length)
  if odd_frames == 0 { whole } else { "{whole} and {timecode.duration(odd_frames)}" }
}

fn remarks_on(episode: Episode) -> List<Remark> {
  standing = Standing(episode)
  var found = remarks.problems_in(episode, standing)
  if found.is_empty() { found.push(:plain("None.")) }
  if standing.has(:no_markers) { found.push(:plain("It has no markers.")) }
  if standing.has(:unchecked_skips) { found.push(:plain("Some skips are unchecked.")) }
  found
}

view Complaints(complaints: List<Complaint>) {
  <p class="alert danger" role="alert">"This file can't be imported as it is."</p>
  <ul class="complaints" aria-label="Bad rows" tabindex="0">
    for i, complaint in complaints key i {
      <li><b>"Row {complaint.row}:"</b>" {complaint.reason}"</li>
    }
  </ul>
}
