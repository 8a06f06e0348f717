// What dragging and nudging do to a marker's span.
import ./episode { Episode, Kind, Length }
import ./frames { Frame, Span }

// The part of a marker that's held.
pub type Grip = start | end | whole

pub table Edge | label: Str | grip: Grip {
  start        | "In"       | :start
  end          | "Out"      | :end
}

pub fn Edge.frame_of(self, span: Span) -> Frame {
  if self == :start { span.start } else { span.end }
}

pub table Refusal | message: Str {
  crossed         | "In has to come before Out."
  past_the_end    | "That's past the end of the episode."
}

// A frame that was asked for by name is taken exactly or refused, where a drag would stop short.
pub fn with_edge(span: Span, edge: Edge, frame: Frame, length: Length) -> Span {
  if frame > length { fail Refusal.past_the_end }
  (start, end) = if edge == :start { (frame, span.end) } else { (span.start, frame) }
  frames.span(start, end) else fail Refusal.crossed
}

// Moves an edge, or the whole span, as far as it can go towards `distance`.
pub fn moved(span: Span, grip: Grip, distance: Int, length: Length) -> Span {
  require span.end <= length
  claim result.end <= length
  claim match grip {
    :start => result.end == span.end
    :end => result.start == span.start
    :whole => result.end - result.start == span.end - span.start
  }

  match grip {
    :start => Span { ..span, start: span.start + distance.clamp(-span.start, span.length() - 1) }
    :end => Span { ..span, end: span.end + distance.clamp(1 - span.length(), length - span.end) }
    :whole => {
      shift = distance.clamp(-span.start, length - span.end)
      Span { start: span.start + shift, end: span.end + shift }
    }
  }
}

// The frames that an edge is drawn to: the cuts, and the edges of the other markers.
pub fn magnets(episode: Episode, except: Size?) -> List<Int> {
  var found: List<Int> = [0, episode.length]
  for index, marker in episode.markers {
    if index != except { found.extend([Int(marker.span.start), marker.span.end]) }
  }

  for scene in episode.scenes { found.extend([Int(scene.span.start), scene.span.end]) }

  found
}

// Adjusts `distance` by up to `reach`, if that puts one of the edges on a magnet.
pub fn snapped(edges: [Int], distance: Int, magnets: [Int], reach: Int) -> Int {
  pulls = edges.flat_map(edge => magnets.map(magnet => magnet - edge - distance))
  distance + (pulls.filter(pull => pull.abs() <= reach).min_by(pull => pull.abs()) else 0)
}

pub fn held_edges(span: Span, grip: Grip) -> List<Int> {
  match grip {
    :start => [span.start]
    :end => [span.end]
    :whole => [span.start, span.end]
  }
}

// A new marker takes in the scene at the playhead if that's of its kind, and otherwise ten seconds.
pub fn new_span(episode: Episode, kind: Kind, playhead: Int) -> Span {
  if episode.scene_at(playhead) is some(scene) and scene.kind == kind { return scene.span }
  size = min(frames.seconds(10), episode.length)
  start = playhead.clamp(0, episode.length - size)
  Span { start, end: start + size }
}

const example = Span { start: 100, end: 200 }

test "an edge stops a frame short of the other, and nothing leaves the episode" {
  expect moved(example, :start, -30, 1000) == Span { start: 70, end: 200 }
  expect moved(example, :start, 500, 1000) == Span { start: 199, end: 200 }
  expect moved(example, :end, -500, 1000) == Span { start: 100, end: 101 }
  expect moved(example, :end, 5000, 1000) == Span { start: 100, end: 1000 }
  expect moved(example, :whole, -500, 1000) == Span { start: 0, end: 100 }
}

test "the nearest magnet within reach wins, whichever edge it pulls" {
  expect snapped([100], 47, [140, 150], 8) == 50
  expect snapped([100], 47, [138, 156], 8) == 47
  expect snapped([100, 200], 47, [150, 246], 8) == 46
}

test "a new marker at the very end is still ten seconds long" {
  expect new_span(Episode(1, "Pilot", 1000), :credits, 1000) == Span { start: 760, end: 1000 }
  expect new_span(Episode(1, "Pilot", 50), :credits, 20) == Span { start: 0, end: 50 }
}
