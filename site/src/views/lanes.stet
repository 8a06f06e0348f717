// The rows of the timeline that hold markers.
import ../rules/episode { Kind, Marker }
import ../rules/timecode
import ../rules/trimming { Grip }
import ../state/dragging { Target }
import ../state/marking
import ../state/preview
import ./tracks { Stretch }
import ./zoom

// `on.press` says what's under a pointer that has gone down. The innermost thing says so first.
pub view Lane(kind: Kind, on.press: Target) {
  live markers = preview.episode.markers

  <div class="lane" data-kind={kind} on.pointerdown={on.press(:lane(kind))}>
    for index, marker in @markers key index {
      if marker.kind == kind {
        // A marker that lies within a longer one has to be on top of it.
        depth = @markers.count(other => other.span.length() > marker.span.length())
        <Stretch span={marker.span} style.z-index={depth} class="slot">
          <Block
            marker={marker}
            is_selected={index == marking.index}
            on.grip={on.press(:marker(index, value))}
          />
        </Stretch>
      }
    }
    if not @markers.any(marker => marker.kind == kind) {
      <span class="hint">"Drag here to mark {kind.name}"</span>
    }
  </div>
}

// It isn't a <button>, since pressing one would drop a time that's being typed in the inspector.
view Block(marker: Marker, is_selected: Bool, on.grip: Grip) {
  <div
    class="marker"
    role="button"
    tabindex="0"
    aria-label="{marker.kind.label} {timecode.clock_range(marker.span)}"
    aria-pressed={is_selected}
    on.pointerdown={on.grip(:whole)}
    on.click={marking.select(marker)}
    on.keydown.enter={marking.select(marker)}
  >
    <span>{timecode.duration(marker.span.length())}</span>
    if marker.span.start >= zoom.visible.start {
      <i class="edge in" on.pointerdown={on.grip(:start)}></i>
    }
    if marker.span.end <= zoom.visible.end {
      <i class="edge out" on.pointerdown={on.grip(:end)}></i>
    }
  </div>
}
