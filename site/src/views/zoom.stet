// How much of the episode the timeline shows, and the controls for that.
import icons
import widgets/range_slider { Range }
import ../rules/frames { Span }
import ../rules/viewport
import ../state/dragging
import ../state/preview
import ./icon_button { IconButton }

// Markers gather at an episode's two ends, so each end is a press away.
const end_view = frames.seconds(160)

var range = Range { low: 0, high: preview.episode.length }

// The number and the length of the episode that `range` was chosen for.
var chosen_for = (preview.number, preview.episode.length)

live length = preview.episode.length
pub live visible = viewport.fitted(@range.low, @range.high - @range.low, @length)

fn show(span: Span) {
  @range = Range { low: span.start, high: span.end }
  @chosen_for = (preview.number, @length)
}

pub fn zoom_by(factor: F64, pivot: Int) {
  show(viewport.zoomed(@visible, factor, pivot.clamp(@visible.start, @visible.end), @length))
}

pub fn pan_by(count: Int) {
  show(viewport.fitted(@visible.start + count, @visible.length(), @length))
}

// Shows a span with some room on each side.
pub fn focus_on(span: Span) {
  margin = max(span.length() * 2, frames.seconds(4))
  show(viewport.fitted(span.start - margin, span.length() + 2 * margin, @length))
}

pub fn shows(frame: Int) -> Bool { @visible.start <= frame <= @visible.end }

var last_playhead = preview.frame

// Each episode starts whole. A playhead that leaves the screen is brought back near the left, with
// room to play, but someone who has looked away from it while it plays is left in peace.
task follow_playhead {
  restart on preview.frame, preview.number, @length

  if @chosen_for != (preview.number, @length) { show(preview.episode.whole()) }
  has_looked_away = preview.is_playing and not shows(@last_playhead)
  @last_playhead = preview.frame
  if shows(preview.frame) or has_looked_away or dragging.is_active { return }
  pan_by(preview.frame - @visible.length() / 5 - @visible.start)
}

pub view ZoomControls() {
  live presets = [
    ("Whole", preview.episode.whole()),
    ("Opening", viewport.fitted(0, end_view, @length)),
    ("Ending", viewport.fitted(@length, end_view, @length)),
  ]

  <div class="zoom">
    <div class="chips" role="group" aria-label="Part to show">
      for (label, span) in @presets key label {
        if @length > end_view {
          <button aria-pressed={@visible == span} on.click={show(span)}>{label}</button>
        }
      }
    </div>
    <range_slider.Slider
      class="window"
      aria-label="Visible part"
      low_label="Show from"
      high_label="Show until"
      max={@length}
      value={edit @range}
      on.keydown={if event.key.starts_with("Arrow") { event.stop_propagation() }}
    />
    <IconButton
      label="Zoom out"
      icon={icons.zoom_out}
      disabled={@visible.length() == @length}
      on.click={zoom_by(0.5, preview.frame)}
    />
    <IconButton
      label="Zoom in"
      icon={icons.zoom_in}
      disabled={@visible.length() <= viewport.narrowest}
      on.click={zoom_by(2.0, preview.frame)}
    />
  </div>
}
