import ./helpers { episode_with, marker }

fn pasted(copies: [Copied], onto: [Marker], length: Int = 1200) -> Pasted {
  paste(copies, episode_with([]), episode_with(onto, length: length))
}

const titles = Copied { marker: marker(:titles, 100, 200), anchor: :start }
const credits = Copied { marker: marker(:credits, 850, 990), anchor: :end }

test "each marker keeps its distance from the end that was chosen" {
  expect pasted([titles, credits], []).episode.markers
    == [marker(:titles, 100, 200), marker(:credits, 1050, 1190)]
  expect pasted([Copied { ..titles, anchor: :end }], []).episode.markers
    == [marker(:titles, 300, 400)]
}

test "a marker that would hang over an end is left out" {
  expect pasted([titles, credits], [], length: 149).misfits == [titles.marker, credits.marker]
  expect pasted([titles, credits], [], length: 150).episode.markers == [marker(:credits, 0, 140)]
}

test "a copy replaces only what it overlaps of its own kind" {
  others: List<Marker> = [
    marker(:titles, 200, 300), marker(:recap, 0, 150), marker(:story, 90, 110),
  ]
  outcome = pasted([titles], [marker(:titles, 150, 180)] + others)
  expect outcome.episode.markers == others + [titles.marker]
}

test "story is added to, and copying twice is the same as once" {
  copies = [titles, Copied { marker: marker(:story, 10, 30), anchor: :start }]
  once = pasted(copies, [marker(:story, 0, 20)]).episode.markers
  expect once == [marker(:story, 0, 20), titles.marker, marker(:story, 10, 30)]
  expect pasted(copies, once).episode.markers.sorted_by(each => each.span.start)
    == once.sorted_by(each => each.span.start)
}

fn recap_at(start: Int, end: Int) -> Copied {
  Copied { marker: marker(:recap, start, end, covers: [1]), anchor: :start }
}

test "a copied recap doesn't bring what it covered, and gives way to those that were there" {
  expect pasted([recap_at(0, 100)], []).episode.markers == [marker(:recap, 0, 100)]
  own: List<Marker> = [
    marker(:recap, 0, 50, covers: [2]),
    each(marker(:recap, 50, 90, covers: [1, 2]), marker(:recap, 50, 90)),
  ]
  outcome = pasted([recap_at(0, 100)], own)
  expect outcome.episode.markers == own and outcome.keeps_own_recap and outcome.misfits == []
}

test "a recap that hangs over the end has no room, whatever the rest of it would lie on" {
  outcome = pasted([recap_at(0, 100)], [marker(:recap, 0, 50)], length: 99)
  expect outcome.misfits == [recap_at(0, 100).marker] and not outcome.keeps_own_recap
}

test "a copied recap gives way to neither another copy nor another kind of marker" {
  others: List<Marker> = [marker(:titles, 0, 50), marker(:story, 40, 70), marker(:credits, 60, 90)]
  expect pasted([recap_at(0, 60), recap_at(30, 90)], others).episode.markers
    == others + [marker(:recap, 0, 60), marker(:recap, 30, 90)]
}

test "a marker is measured from the end that it's nearer to" {
  expect nearer_end(titles.marker.span, 1000) == :start
  expect nearer_end(credits.marker.span, 1000) == :end
}
