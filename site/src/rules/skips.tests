import ./helpers { Sketch, episode_with, marker, sketched }

fn bounds(markers: [Marker]) -> List<(Int, Int)> {
  skips_of(episode_with(markers)).map(skip => (Int(skip.start), Int(skip.end)))
}

test "ranges that touch or overlap make one skip, in whatever order they were marked" {
  expect bounds([marker(:titles, 50, 90), marker(:recap, 10, 50)]) == [(10, 90)]
  expect bounds([marker(:titles, 40, 90), marker(:recap, 10, 50), marker(:credits, 45, 60)])
    == [(10, 90)]
}

test "one frame between two ranges keeps them apart" {
  expect bounds([marker(:recap, 10, 50), marker(:titles, 51, 90)]) == [(10, 50), (51, 90)]
}

test "one frame of story splits the credits" {
  expect bounds([marker(:credits, 900, 1000), marker(:story, 950, 951)])
    == [(900, 950), (951, 1000)]
}

test "there's nothing to skip without a marker, or under story" {
  expect bounds([]) == []
  expect bounds([marker(:titles, 10, 50), marker(:story, 10, 50)]) == []
}

test "the skips are what painting each frame gives" (sketches: List<Sketch>) {
  episode = sketched(sketches)
  var painted = List.filled(12, false)
  for each in episode.markers.sorted_by(each => each.kind == :story) {
    for frame in each.span.start..each.span.end { painted[frame] = each.kind != :story }
  }

  for frame in 0..12 {
    var start = frame, end = frame
    while start > 0 and painted[start - 1] { start -= 1 }
    while end < 12 and painted[end] { end += 1 }
    expect skip_at(episode, frame) == if painted[frame] { some(Span { start, end }) } else { none }
  }
}
