// A press on the timeline, from when the pointer goes down until it comes up.
import ../rules/episode { Episode, Kind, Marker }
import ../rules/frames
import ../rules/trimming { Grip }
import ./document
import ./marking
import ./preview

// What was pressed. A marker is named by its place in the episode's list.
pub type Target = footage | lane(Kind) | marker(Size, Grip)

// Where a pointer is. `reach` is how many frames away a magnet can pull it from.
pub data Point { pointer: Int, x: F64, frame: Int, reach: Int }

data Drag { target: Target, from: Point, before: Episode, playhead: Int, has_moved: Bool = false }

// A hand that only means to click may slip by this many pixels.
const slack = 3.0

var drag: Drag? = none

pub live is_active = @drag is not none

pub fn begin(target: Target, point: Point) {
  // A second finger calls off the first one's drag, since it's likelier to be a pinch.
  if @is_active { return cancel() }
  @drag = Drag { target, from: point, before: preview.episode, playhead: preview.frame }
  if target is :marker(index, _) {
    marking.select(preview.episode.markers[index])
  } else {
    preview.seek(point.frame)
  }

  if target is :lane(_) { marking.deselect() }
}

pub fn move(point: Point) {
  current = copy (@drag else return)
  if point.pointer != current.from.pointer { return }
  if not current.has_moved and (point.x - current.from.x).abs() <= slack { return }

  // A key or another tab may have changed the episode, or gone to another one, since the press.
  if document.saved.episode(preview.number) != current.before { return cancel() }
  @drag = Drag { ..current, has_moved: true }
  preview.pause()
  match current.target {
    :footage => preview.seek(point.frame)
    :lane(kind) => draw(current, kind, point)
    :marker(index, grip) => trim(current, index, grip, point)
  }
}

pub fn finish() {
  @drag = none
  document.keep_draft()
}

pub fn cancel() {
  current = @drag.take() else return
  document.drop_draft()
  if current.target is :marker(index, _) and preview.episode == current.before {
    marking.select(current.before.markers[index])
  }
}

fn trim(drag: Drag, index: Size, grip: Grip, point: Point) {
  held = drag.before.markers[index]
  edges = trimming.held_edges(held.span, grip)
  var magnets = trimming.magnets(drag.before, index)

  // The last drag left the playhead on its edge, where it would stop a small correction.
  if not edges.has(drag.playhead) { magnets.push(drag.playhead) }
  distance = trimming.snapped(edges, point.frame - drag.from.frame, magnets, point.reach)
  marker = Marker { ..held, span: trimming.moved(held.span, grip, distance, drag.before.length) }

  var episode = copy drag.before
  episode.replace(index, marker)
  document.try_out(episode)
  marking.select(marker)
  preview.seek(if grip == :end { marker.span.end } else { marker.span.start })
}

fn draw(drag: Drag, kind: Kind, point: Point) {
  (from, to) = (settle(drag, drag.from), settle(drag, point))
  preview.seek(to)
  span = frames.span(min(from, to), max(from, to)) else return document.drop_draft()

  var episode = copy drag.before
  episode.add(Marker { kind, span })
  document.try_out(episode)
  marking.select(Marker { kind, span })
}

fn settle(drag: Drag, point: Point) -> Int {
  magnets = trimming.magnets(drag.before, none) + [drag.playhead]
  trimming.snapped([0], point.frame, magnets, point.reach).clamp(0, drag.before.length)
}
