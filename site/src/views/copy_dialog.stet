// Copies markers to other episodes, showing first what each episode would become.
import fields
import extra/data_table
import widgets/dialog
import widgets/toasts
import ../rules/copying { Anchor, Copied, Pasted }
import ../rules/episode { Episode }
import ../rules/reasons
import ../rules/standing { Standing }
import ../rules/timecode
import ../state/document
import ./outline { Outline }
import ./remarks { Remark, Remarks }

data Choice { copied: Copied, is_wanted: Bool }

data Destination { number: Int, title: Text }
Destination is fields.Fields

const columns = [
  data_table.column("title", "Episode", sortable: false),
  data_table.column("outline", "After copying", has_data: false),
  data_table.column("outcome", "Result", cell_class: "wrap", has_data: false),
]

pub view CopyDialog(source: Episode, on.close) {
  var choices = first_choices(source)
  live copies = @choices.filter(choice => choice.is_wanted).map(choice => copy choice.copied)
  live others = document.season.episodes.filter(episode => episode.number != source.number)
  live longest = @others.map(episode => Int(episode.length)).max() else 1
  live destinations = @others.map(episode => Destination {
    number: episode.number,
    title: "{episode.number}. {episode.title}",
  })

  live table = data_table.table(
    @destinations,
    row => "{row.number}",
    columns,
    is_paged: false,
    selectable: true,
  )
  live targets = @others.filter(episode => @table.selected.has("{episode.number}"))

  fn copy_markers() {
    numbers = @targets.map(target => target.number)
    var results = List<Pasted>()
    is_made = document.change(revision => results = revision.paste(@copies, source, numbers))
    if not is_made { return }
    toasts.show(report(results))
    on.close()
  }

  <dialog.Dialog class="copy-dialog" aria-label="Copy markers" on.close={on.close()}>
    <h2>"Copy markers from episode {source.number}"</h2>
    <p class="muted">
      "Episodes differ in length, so choose the end that each marker is measured from."
    </p>
    <ul class="choices">
      for i, _ in @choices key i {
        <ChoiceRow choice={edit @choices[i]} length={source.length}/>
      }
    </ul>
    <label class="all"><data_table.PageCheckbox table={@table}/>"All episodes"</label>
    <data_table.Table table={@table} label="Episodes to copy to" class="destinations">
      view cell(row, field) {
        target = document.season.episodes.get(row.number - 1) else return
        match field {
          "title" => "{row.title}"
          "outline" => <div class="after">
            <Outline episode={copying.paste(@copies, source, target).episode} longest={@longest}/>
          </div>
          else => <Remarks remarks={remarks_on(target, copying.paste(@copies, source, target))}/>
        }
      }
    </data_table.Table>
    <footer>
      <button on.click={on.close()}>"Cancel"</button>
      <button
        class="primary"
        disabled={@copies.is_empty() or @targets.is_empty()}
        on.click={copy_markers()}
      >
        "Copy to {@targets.size.with_noun("episode", "episodes")}"
      </button>
    </footer>
  </dialog.Dialog>
}

// Story belongs to its own episode, so it's only copied on request.
fn first_choices(source: Episode) -> List<Choice> {
  source.markers.sorted_by(marker => marker.span.start).map(marker => Choice {
    copied: Copied { marker, anchor: copying.nearer_end(marker.span, source.length) },
    is_wanted: marker.kind.is_skippable,
  })
}

view ChoiceRow(edit choice: Choice, length: Int) {
  live marker = @choice.copied.marker
  live name = "{@marker.kind.label} {timecode.clock_range(@marker.span)}"

  <li data-kind={@marker.kind}>
    <label>
      <input type="checkbox" aria-label="Copy {@name}" checked={edit @choice.is_wanted}/>
      <b>{@marker.kind.label}</b>
      <span class="muted">{timecode.duration(@marker.span.length())}</span>
    </label>
    <div class="chips" role="group" aria-label="Measure {@name}">
      for anchor in Anchor.all {
        <button
          disabled={not @choice.is_wanted}
          aria-pressed={@choice.copied.anchor == anchor}
          on.click={@choice.copied.anchor = anchor}
        >
          match anchor {
            :start => "{timecode.clock(@marker.span.start)} from the start"
            :end => "{timecode.clock(length - @marker.span.start)} before the end"
          }
        </button>
      }
    </div>
  </li>
}

fn remarks_on(before: Episode, pasted: Pasted) -> List<Remark> {
  var found = remarks.problems_in(pasted.episode, Standing(pasted.episode))
  if not pasted.misfits.is_empty() {
    found.push(:caution("No room for {pasted.misfits.size.with_noun("marker", "markers")}."))
  }

  if pasted.keeps_own_recap { found.push(:plain("Keeps its own recap.")) }

  arrived = pasted.episode.markers.count(marker => not before.markers.has(marker))
  gone = before.markers.count(marker => not pasted.episode.markers.has(marker))
  if arrived > 0 { found.push(:plain("Adds {arrived}.")) }
  if gone > 0 { found.push(:plain("Removes {gone}.")) }
  if arrived == 0 and gone == 0 { found.push(:plain("No change.")) }
  found
}

fn report(results: [Pasted]) -> Text {
  left_out = results.sum(pasted => pasted.misfits.size)
  places = reasons.episodes(results.map(pasted => pasted.episode.number))
  if left_out == 0 { return "Copied to {places}." }
  "Copied what fits to {places}, and left out {left_out.with_noun("marker", "markers")}."
}
