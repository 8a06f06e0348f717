// Ways to build episodes, which the tests of the rules share.
import ./episode { Episode, Kind, Marker, Scene }
import ./frames { Span }

pub fn marker(kind: Kind, start: Int, end: Int, covers: List<Int> = []) -> Marker {
  Marker { kind, span: Span { start, end }, covers }
}

pub fn episode_with(
  markers: [Marker],
  number: Int = 3,
  length: Int = 1000,
  scenes: [Scene] = [],
) -> Episode {
  var episode = Episode(number, "Test", length, scenes: scenes)
  for each in markers { expect episode.add(each) }
  episode
}

// Few positions, so that generated markers often touch, overlap and reach the ends.
pub type Position = Int where 0 <= it < 12

pub data Sketch {
  kind: Kind,
  from: Position,
  to: Position,
  covers_first: Bool,
  covers_second: Bool,
}

// The third episode of a season, twelve times `scale` frames long. `logged` is its scene log.
pub fn sketched(sketches: [Sketch], scale: Int = 1, logged: [Sketch] = []) -> Episode {
  scenes = markers_of(logged, scale)
    .map(each => Scene { kind: each.kind, span: each.span, name: "A scene", retells: each.covers })
  episode_with(markers_of(sketches, scale), length: 12 * scale, scenes: scenes)
}

fn markers_of(sketches: [Sketch], scale: Int) -> List<Marker> {
  var markers = List<Marker>()
  for sketch in sketches {
    var covers = List<Int>()
    if sketch.covers_first { covers.push(1) }
    if sketch.covers_second { covers.push(2) }
    (first, last) = (min(sketch.from, sketch.to), max(sketch.from, sketch.to))
    markers.push(marker(sketch.kind, first * scale, (last + 1) * scale, covers: covers))
  }

  markers
}

// A slow model of the skips, which paints each frame with each marker, and story last.
pub fn painted_runs(episode: Episode) -> List<Span> {
  var painted = List.filled(episode.length, false)
  for each in episode.markers.sorted_by(each => each.kind == :story) {
    painted[each.span.start..each.span.end].fill(each.kind != :story)
  }

  var runs = List<Span>()
  for frame, is_painted in painted {
    if not is_painted { continue }
    start = if frame > 0 and painted[frame - 1] { runs.pop()?.start else frame } else { frame }
    runs.push(Span { start, end: frame + 1 })
  }

  runs
}
