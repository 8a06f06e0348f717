// Ways to build episodes, which the tests of the rules share.
import ./episode { Episode, Kind, Marker, Scene }
import ./frames { Span }

pub fn marker(kind: Kind, start: Int, end: Int, covers: List<Int> = []) -> Marker {
  Marker { kind, span: Span { start, end }, covers }
}

pub fn episode_with(
  markers: [Marker],
  number: Int = 3,
  length: Int = 1000,
  scenes: [Scene] = [],
) -> Episode {
  var episode = Episode(number, "Test", length, scenes: scenes)
  for each in markers { expect episode.add(each) }
  episode
}

// Few positions, so that generated markers often touch, overlap and reach the ends.
pub type Position = Int where 0 <= it < 12

pub data Sketch {
  kind: Kind,
  from: Position,
  to: Position,
  covers_first: Bool,
  covers_second: Bool,
}

// The third episode of a season, twelve times `scale` frames long.
pub fn sketched(sketches: [Sketch], scale: Int = 1) -> Episode {
  var markers = List<Marker>()
  for sketch in sketches {
    var covers = List<Int>()
    if sketch.covers_first { covers.push(1) }
    if sketch.covers_second { covers.push(2) }
    (first, last) = (min(sketch.from, sketch.to), max(sketch.from, sketch.to))
    markers.push(marker(sketch.kind, first * scale, (last + 1) * scale, covers: covers))
  }

  episode_with(markers, length: 12 * scale)
}
