// The episode from left to right, with a lane for each kind of marker.
import icons { Icon }
import ../rules/episode { Kind }
import ../rules/viewport
import ../state/dialogs
import ../state/dragging { Point, Target }
import ../state/marking
import ../state/preview
import ./icon_button { IconButton }
import ./inspector { Inspector }
import ./lanes { Lane }
import ./tracks { Filmstrip, Playhead, Ruler, ViewerPath, Warnings }
import ./zoom { ZoomControls }

const magnet_pixels = 6.0

pub view Timeline() {
  <section class="timeline panel" aria-label="Timeline">
    <header>
      <h2><span class="muted">"Episode {preview.number} "</span>{preview.episode.title}</h2>
      <IconButton
        class="rename"
        label="Edit the episode"
        icon={icons.pencil}
        on.click={dialogs.open(:edit_episode)}
      />
      <button class="small" disabled={not dialogs.can_copy} on.click={dialogs.open(:copy_markers)}>
        <Icon name={icons.copy_icon}/>"Copy markers…"
      </button>
      <ZoomControls/>
    </header>
    <div class="sheet">
      <div class="labels rows">
        <span></span>
        <span>"Footage"</span>
        for kind in Kind.all {
          <span data-kind={kind}>
            {kind.label}
            <IconButton
              label="Add {kind.name} at the playhead"
              icon={icons.plus}
              on.click={marking.add(kind)}
            />
          </span>
        }
        <span>"Viewer"</span>
      </div>
      <Tracks/>
    </div>
    <Inspector/>
  </section>
}

view Tracks() {
  // What a lane has said about the press that's on its way up to the handler here.
  var pressed: Target? = none

  <div
    class="tracks rows"
    on.pointerdown={
      target = @pressed.take() else :footage
      if event.button == 0 { dragging.begin(target, point_of(event)) }
    }
    on.pointermove={dragging.move(point_of(event))}
    on.pointerup={dragging.finish()}
    on.pointercancel={dragging.cancel()}
    on.wheel={turn_wheel(event)}
  >
    <Ruler/>
    <Filmstrip/>
    for kind in Kind.all {
      <Lane kind={kind} on.press={if @pressed is none { @pressed = value }}/>
    }
    <ViewerPath/>
    <Warnings/>
    <Playhead/>
  </div>
}

// Holding Alt turns the magnets off.
fn point_of(event: PointerEvent) -> Point {
  reach = viewport.frame_at(zoom.visible, magnet_pixels, event.width) - zoom.visible.start
  Point {
    pointer: event.id,
    x: event.x,
    frame: frame_under(event),
    reach: if event.alt { 0 } else { reach },
  }
}

fn frame_under(event: PointerEvent) -> Int { viewport.frame_at(zoom.visible, event.x, event.width) }

// A plain turn of the wheel is left to scroll the page. A trackpad's pinch comes with Ctrl.
fn turn_wheel(event: PointerEvent) {
  if event.ctrl or event.meta {
    zoom.zoom_by((-event.dy.clamp(-50.0, 50.0) / 100.0).exp(), frame_under(event))
  } else if event.shift or event.dx.abs() > event.dy.abs() {
    zoom.pan_by(
      viewport.frame_at(zoom.visible, event.dx + event.dy, event.width) - zoom.visible.start
    )
  } else {
    return
  }

  event.prevent_default()
}
