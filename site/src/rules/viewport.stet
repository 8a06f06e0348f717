// The part of an episode that the timeline shows.
import ./episode { Length }
import ./frames { Span, seconds }

// At this zoom, a frame is wide enough to point at.
pub const narrowest = seconds(3)

// The nearest span to the one asked for that lies within the episode.
pub fn fitted(start: Int, size: Int, length: Length) -> Span {
  claim result.end <= length

  kept_size = min(max(size, narrowest), length)
  kept_start = start.clamp(0, length - kept_size)
  Span { start: kept_start, end: kept_start + kept_size }
}

// `pivot` stays at the same place on the screen, unless an end of the episode is in the way.
pub fn zoomed(visible: Span, factor: F64, pivot: Int, length: Length) -> Span {
  size = (F64(visible.length()) / factor).round().to_int_clamped(narrowest, frames.longest)
  fitted(pivot - (pivot - visible.start) * size / visible.length(), size, length)
}

// How far across the screen a frame is, from 0 to 100.
pub fn percent(visible: Span, frame: Int) -> F64 {
  F64(frame - visible.start) * 100.0 / F64(visible.length())
}

// The nearest frame boundary to a point, which may be off either side of the screen.
pub fn frame_at(visible: Span, x: F64, width: F64) -> Int {
  offset = (x / max(width, 1.0) * F64(visible.length())).round()
  visible.start + offset.to_int_clamped(-frames.longest, frames.longest)
}

// Round times for the ruler, of which there are never more than a dozen.
pub fn ticks(visible: Span) -> List<Int> {
  steps = [1, 2, 5, 10, 15, 30, 60, 120, 300, 600, 1800, 3600].map(seconds)
  step = steps.first_where(step => visible.length() <= step * 12) else seconds(7200)
  var found = List<Int>()
  for count in visible.start.ceil_div(step)..visible.end.ceil_div(step) { found.push(count * step) }

  found
}

test "the view is kept within the episode" {
  expect fitted(-50, 200, 1000) == Span { start: 0, end: 200 }
  expect fitted(900, 200, 1000) == Span { start: 800, end: 1000 }
  expect fitted(500, 0, 1000) == Span { start: 500, end: 572 }
  expect fitted(500, 200, 10) == Span { start: 0, end: 10 }
}

test "zooming keeps the pivot where it was" {
  expect zoomed(Span { start: 0, end: 1000 }, 2.0, 800, 1000) == Span { start: 400, end: 900 }
  expect zoomed(Span { start: 400, end: 472 }, 2.0, 450, 1000) == Span { start: 400, end: 472 }
}

test "the ruler has round times, and never too many" (visible: Span) {
  expect ticks(Span { start: 100, end: 600 }) == [144, 192, 240, 288, 336, 384, 432, 480, 528, 576]
  expect ticks(visible).size <= 12 and ticks(visible).all(tick => visible.has(tick))
}
