// The episode from left to right, with a lane for each kind of marker.
import ../rules/episode { Kind }
import ../rules/viewport
import ../state/preview
import ./tracks { Filmstrip, Playhead, Ruler, Stretch, ViewerPath, Warnings }
import ./zoom { ZoomControls }

pub view Timeline() {
  <section class="timeline panel" aria-label="Timeline">
    <header>
      <h2><span class="muted">"Episode {preview.number} "</span>{preview.episode.title}</h2>
      <ZoomControls/>
    </header>
    <div class="sheet">
      <div class="labels rows">
        <span></span>
        <span>"Footage"</span>
        for kind in Kind.all { <span data-kind={kind}>{kind.label}</span> }
        <span>"Viewer"</span>
      </div>
      <Tracks/>
    </div>
  </section>
}

view Tracks() {
  var is_scrubbing = false

  task keep_playhead_in_view {
    restart on preview.frame

    if not @is_scrubbing { zoom.follow_playhead() }
  }

  <div
    class="tracks rows"
    on.pointerdown={
      @is_scrubbing = true
      preview.seek(frame_under(event))
    }
    on.pointermove={if @is_scrubbing { preview.seek(frame_under(event)) }}
    on.pointerup={@is_scrubbing = false}
    on.pointercancel={@is_scrubbing = false}
    on.wheel={turn_wheel(event)}
  >
    <Ruler/>
    <Filmstrip/>
    for kind in Kind.all {
      <div class="lane" data-kind={kind}>
        for i, marker in preview.episode.markers key i {
          if marker.kind == kind { <Stretch span={marker.span} class="marker"></Stretch> }
        }
      </div>
    }
    <ViewerPath/>
    <Warnings/>
    <Playhead/>
  </div>
}

fn frame_under(event: PointerEvent) -> Int { viewport.frame_at(zoom.visible, event.x, event.width) }

// A plain turn of the wheel is left to scroll the page. A trackpad's pinch comes with Ctrl.
fn turn_wheel(event: PointerEvent) {
  if event.ctrl or event.meta {
    zoom.zoom_by((-event.dy.clamp(-50.0, 50.0) / 100.0).exp(), frame_under(event))
  } else if event.shift or event.dx.abs() > event.dy.abs() {
    zoom.pan_by(
      viewport.frame_at(zoom.visible, event.dx + event.dy, event.width) - zoom.visible.start
    )
  } else {
    return
  }

  event.prevent_default()
}
