// The selected marker, to the frame.
import icons
import ../rules/episode { Kind, Marker }
import ../rules/frames { Frame }
import ../rules/timecode
import ../rules/trimming { Edge }
import ../state/document
import ../state/marking
import ../state/preview
import ./icon_button { IconButton }
import ./picture { Picture }

// In a longer season, what a recap covers has a row to itself.
const most_in_one_row = 12

pub view Inspector() {
  <div
    class="inspector"
    class.long-season={document.season.episodes.size > most_in_one_row}
    tabindex="-1"
  >
    if marking.selected is some(marker) {
      <Fields marker={marker} key="{preview.number} {marking.index else 0}"/>
    } else {
      <p class="invitation muted">
        <b>"Select a marker to trim it to the frame."</b>
        "Drag its edges, or drag along a lane to make one. Frames that are marked as story are never skipped."
      </p>
    }
  </div>
}

view Fields(marker: Marker) {
  <div class="field" data-kind={marker.kind}>
    <span class="caption length">{timecode.duration(marker.span.length())}</span>
    <select aria-label="Kind" value={marker.kind} on.change={marking.set_kind(value)}>
      for kind in Kind.all { <option value={kind.name}>{kind.label}</option> }
    </select>
  </div>
  for edge in Edge.all {
    <EdgeField edge={edge} frame={edge.frame_of(marker.span)}/>
  }
  if marker.kind == :recap { <Covers covers={marker.covers}/> }
  <IconButton
    class="delete"
    label="Delete marker"
    icon={icons.trash_2}
    on.click={marking.delete()}
  />
}

view EdgeField(edge: Edge, frame: Frame) {
  var problem: Text? = none

  task forget_problem {
    restart on frame

    @problem = none
  }

  fn move_to(wanted: Frame?) {
    @problem = none
    if wanted is some(target) {
      marking.set_edge(edge, target) catch refusal { @problem = refusal.message }
    } else {
      @problem = "Type a time like 1:30 or 01:30:12."
    }
  }

  <div class="edge-field">
    <button class="still plain" aria-label="Go to {edge.label}" on.click={preview.seek(frame)}>
      <Picture episode={preview.episode} frame={frame}/>
    </button>
    <div class="field">
      if @problem is some(message) {
        <span class="caption problem" role="alert">{message}</span>
      } else {
        <span class="caption">
          <b>{edge.label}</b>
          if edge == :start { " · its first frame" } else { " · the frame after it" }
        </span>
      }
      <div class="entry">
        <input
          class="timecode"
          aria-label={edge.label}
          value={timecode.write(frame)}
          on.change={move_to(timecode.read(value))}
        />
        <IconButton
          label="{edge.label} a frame earlier"
          icon={icons.minus}
          on.click={marking.nudge(edge, -1)}
        />
        <IconButton
          label="{edge.label} a frame later"
          icon={icons.plus}
          on.click={marking.nudge(edge, 1)}
        />
        <IconButton
          label="Set {edge.label} at the playhead"
          icon={icons.locate_fixed}
          on.click={move_to(preview.frame)}
        />
      </div>
    </div>
  </div>
}

view Covers(covers: List<Int>) {
  <div class="field covers" data-kind="recap">
    <span class="caption">
      if preview.number == 1 { "There's no earlier episode to cover." } else { "Covers episodes" }
    </span>
    <div class="chips" role="group" aria-label="Covers">
      for number in 1..preview.number {
        <button
          aria-label="Covers episode {number}"
          aria-pressed={covers.has(number)}
          on.click={marking.toggle_cover(number)}
        >
          "{number}"
        </button>
      }
    </div>
  </div>
}
