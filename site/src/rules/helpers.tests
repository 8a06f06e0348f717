// Ways to build episodes, which the tests of the rules share.
import ./episode { Episode, Kind, Marker, Scene }
import ./frames { Span }

pub fn marker(kind: Kind, start: Int, end: Int, covers: List<Int> = []) -> Marker {
  Marker { kind, span: Span { start, end }, covers }
}

pub fn episode_with(
  markers: [Marker],
  number: Int = 3,
  length: Int = 1000,
  scenes: [Scene] = [],
) -> Episode {
  var episode = Episode(number, "Test", length, scenes: scenes)
  for each in markers { expect episode.add(each) }
  episode
}
