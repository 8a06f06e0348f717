import ./checks
import ./episode { Kind, Marker, Scene }
import ./helpers {
  Plan, episode_with, frame_at, logged, low_water, marker, one_episode, season_of, timed,
}

// The starts and ends of the skips in an episode that has another after it.
fn times(markers: [Marker], length: Str = "10:00:00", scenes: [Scene] = []) -> List<(Int, Int)> {
  episode = episode_with(markers, length: frame_at(length), scenes: scenes)
  times_of(tv_skips(episode, true))
}

fn times_of(all: [TvSkip]) -> List<(Int, Int)> { all.map(skip => (Int(skip.start), Int(skip.end))) }

fn read_back(season: Season) -> List<TvEpisode> { json.decode<TvSeason>(as_json(season)).episodes }

test "lengths, starts and ends go to the nearest second, and half a second goes up" {
  expect as_json(low_water()) == json.pretty(
    [
      `{"show":"Low Water","episodes":[{"number":1,"title":"One","seconds":600,"skips":[`,
      `{"label":"Skip intro","start":30,"end":71,"ends_episode":false,`,
      `"automatic":{"has_seen":[],"in_a_row":3}},`,
      `{"label":"Next episode","start":541,"end":600,"ends_episode":true,`,
      `"automatic":{"has_seen":[],"in_a_row":1}}]},`,
      `{"number":2,"title":"Two","seconds":601,"skips":[`,
      `{"label":"Skip recap & intro","start":0,"end":65,"ends_episode":false,`,
      `"automatic":{"has_seen":[1],"in_a_row":3}},`,
      `{"label":"Next episode","start":551,"end":601,"ends_episode":true,`,
      `"automatic":{"has_seen":[],"in_a_row":1}}]},`,
      `{"number":3,"title":"Three","seconds":599,"skips":[]}]}`,
    ].join("")
  )
  expect with_skips_left_out(low_water()) == []
}

test "the last episode's credits, and a recap that covers nothing, are buttons for everyone" {
  var season = low_water(third: [timed(:credits, "09:00:00", "09:59:05")])
  var second = copy season.episode(2)
  expect second.replace(0, timed(:recap, "00:00:00", "00:29:20"))
  season.put(second)
  episodes = read_back(season)
  expect episodes[2].skips
    == [TvSkip { label: "Skip credits", start: 540, end: 599, ends_episode: true, automatic: none }]
  first = episodes[1].skips[0]
  expect (first.start, first.end) == (0, 65) and first.automatic is none
}

test "a skip with no length is left out, and its episode is named once" {
  short = low_water(third: [
    timed(:titles, "02:00:02", "02:00:10"), timed(:titles, "04:00:13", "04:01:11"),
  ])
  expect read_back(short)[2].skips == [] and with_skips_left_out(short) == [3]
  expect times([timed(:titles, "02:00:02", "02:00:12")]) == [(120, 121)]
  expect times([timed(:credits, "10:00:02", "10:00:08")], length: "10:00:08") == []
  expect times([timed(:credits, "00:00:00", "00:00:11")], length: "00:00:11") == []
}

test "the longest episode ends at its last second" {
  expect times([timed(:credits, "23:59:00:12", "24:00:00:00")], length: "24:00:00:00")
    == [(86_341, 86_400)]
}

test "a time goes inward where the nearest second would take in story, and only there" {
  titles = timed(:titles, "00:30:11", "01:10:12")
  expect times([timed(:story, "00:00:00", "00:30:01"), titles]) == [(31, 71)]
  expect times([titles, timed(:story, "01:10:23", "05:00:00")]) == [(30, 70)]
  expect times([
    timed(:story, "00:00:00", "00:30:00"),
    titles,
    timed(:story, "01:11:00", "05:00:00"),
  ]) == [(30, 71)]
}

test "story that's only logged is spared too, and the other formats don't go by the log" {
  markers = [timed(:titles, "00:30:11", "01:10:12"), timed(:credits, "09:00:05", "10:00:00")]
  log = [
    logged(:story, "00:00:00", "00:30:11"),
    logged(:titles, "00:30:11", "01:10:12"),
    logged(:story, "01:10:12", "09:00:05"),
    logged(:credits, "09:00:05", "10:00:00"),
  ]
  (with_log, without) = (one_episode(markers, scenes: log), one_episode(markers))
  expect [with_log, one_episode(markers, scenes: log[1..]), without].map(
    season => times_of(read_back(season)[0].skips)
  ) == [[(31, 70), (541, 600)], [(30, 70), (541, 600)], [(30, 71), (540, 600)]]
  expect exports.as_json(with_log) == exports.as_json(without)
  expect exports.as_csv(with_log) == exports.as_csv(without)
  expect exports.as_web_vtt(with_log.episode(1), false)
    == exports.as_web_vtt(without.episode(1), false)
}

test "logged story that the markers already lose stays in the skip, and no more of it goes" {
  story = logged(:story, "00:00:00", "10:00:00")
  expect times([timed(:titles, "00:30:11", "01:10:12")], scenes: [story]) == [(31, 70)]
}

test "one frame of story in the credits is kept, wherever it falls in its second" {
  frame = frame_at("09:30:00") + each(0..24)
  expect times([timed(:credits, "09:00:00", "10:00:00"), marker(:story, frame, frame + 1)])
    == [(540, 570), (571, 600)]
}

test "a skip that story leaves no whole second for is left out" {
  season = low_water(third: [
    timed(:story, "00:00:00", "02:00:02"),
    timed(:titles, "02:00:02", "02:01:20"),
    timed(:story, "02:01:20", "09:59:05"),
  ])
  expect read_back(season)[2].skips == [] and with_skips_left_out(season) == [3]
}

test "an automatic skip doesn't take in a marked recap that its viewer may not have seen" {
  // This is too short for the file, so it isn't a skip to keep away from.
  recap = timed(:recap, "01:10:16", "01:11:04", covers: [1])
  expect times([timed(:titles, "00:30:00", "01:10:12"), recap]) == [(30, 70)]
  expect times([timed(:recap, "00:30:00", "01:10:12", covers: [1, 2]), recap]) == [(30, 71)]
  expect times([timed(:credits, "00:30:00", "01:10:12"), recap]) == [(30, 71)]
  expect times([timed(:recap, "08:59:20", "09:00:04"), timed(:credits, "09:00:08", "10:00:00")])
    == [(541, 600)]
}

test "nor a logged recap, which the checks have no reason to report in frames" {
  titles = timed(:titles, "00:30:11", "01:10:00")
  scenes = [logged(:recap, "00:00:00", "00:30:11", retells: [1])]
  expect checks.problems(episode_with([titles], length: 14_400, scenes: scenes)).is_empty()
  expect times([titles], scenes: scenes) == [(31, 70)]
}

test "a logged recap is only spared if the log says what it retells, and the skip may not ask" {
  cases: List<(Kind, List<Int>, Int)> = [(:titles, [1], 31), (:titles, [], 30), (:credits, [1], 30)]
  for (kind, retells, start) in cases {
    second = Plan {
      markers: [timed(kind, "00:30:11", "01:10:00")],
      scenes: [logged(:recap, "00:00:00", "00:30:11", retells: retells)],
    }

    expect times_of(read_back(season_of([Plan {}, second]))[1].skips) == [(start, 70)]
  }
}

test "two skips that would touch are kept a second apart" {
  for (out, next_in, expected) in [
    ("00:29:14", "00:30:00", [(0, 29), (30, 72)]),
    ("00:29:14", "00:29:20", [(0, 29), (30, 72)]),
    ("00:29:14", "00:30:05", [(0, 30), (31, 72)]),
    ("00:30:00", "00:30:11", [(0, 30), (31, 72)]),
    ("00:29:14", "00:30:12", [(0, 30), (31, 72)]),
    ("00:29:11", "00:29:12", [(0, 29), (30, 72)]),
  ] {
    expect times([timed(:credits, "00:00:00", out), timed(:titles, next_in, "01:12:00")])
      == expected
  }
}

// An episode of a few seconds, whose markers are short, so that many share a second.
type Place = Int where 0 <= it < 144
type Extent = Int where 1 <= it <= 48
data Stroke { kind: Kind, start: Place, length: Extent, covers_first: Bool, covers_second: Bool }

fn drawn(strokes: [Stroke], length: Int) -> List<Marker> {
  strokes[..min(strokes.size, 6)].map(stroke => {
    covers = [1, 2].filter(n => if n == 1 { stroke.covers_first } else { stroke.covers_second })
    marker(stroke.kind, stroke.start, min(stroke.start + stroke.length, length), covers: covers)
  })
}

// Whether a viewer who just meets the condition can do without this frame.
fn can_miss(episode: Episode, automatic: Condition?, frame: Int) -> Bool {
  for each in episode.markers.filter(each => each.span.has(frame)) {
    if each.kind == :story { return false }
    if each.kind == :recap and automatic is some(needs) {
      if each.covers == [] or each.covers.any(n => not needs.has_seen.has(n)) { return false }
    }
  }

  for scene in episode.scenes.filter(scene => scene.span.has(frame)) {
    if scene.kind == :story { return false }
    if scene.kind == :recap and automatic is some(needs) {
      if scene.retells.any(n => not needs.has_seen.has(n)) { return false }
    }
  }

  true
}

// A slow model, which walks a frame at a time from one end of a skip to the second outside it.
fn walked(episode: Episode, automatic: Condition?, edge: Int, step: Int) -> Int {
  nearest = (F64(edge) / 24.0 + 0.5).floor().to_int() else panic("out of range")
  var at = edge
  while (nearest * 24 - at) * step > 0 {
    if not can_miss(episode, automatic, min(at, at + step)) { return nearest - step }
    at += step
  }

  nearest
}

test "the skips agree with a slow model" (
  strokes: List<Stroke>,
  log: List<Stroke>,
  extra: Extent,
  has_next: Bool,
) {
  length = 143 + extra
  scenes = drawn(log, length)
    .map(each => Scene { kind: each.kind, span: each.span, name: "", retells: each.covers })
  episode = episode_with(drawn(strokes, length), length: length, scenes: scenes)

  var expected = List<TvSkip>()
  for exact in exports.skip_entries(episode, has_next) {
    var start = walked(episode, exact.automatic, exact.start, -1)
    end = walked(episode, exact.automatic, exact.end, 1)
    if start >= end { continue }
    if expected.last()?.end == Second(start) {
      if start * 24 < exact.start { start += 1 } else { expected[expected.size - 1].end -= 1 }
    }

    SkipEntry { label, ends_episode, automatic, .. } = exact
    expected.push(TvSkip { label, start: Second(start), end: Second(end), ends_episode, automatic })
  }

  expect tv_skips(episode, has_next) == expected.filter(entry => entry.start < entry.end)
}
