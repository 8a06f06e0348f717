// What the page shows and does for several markers and viewers, against a slow model. The claims
// stop at the rules, so this is what notices if the page hands them the wrong viewer or episode.
import test_tabs { BrowserTab, css, wait }
import ../page { current_episode, journey, offered, open_episode, open_season, playhead }
import ../rules/episode { Episode, Marker }
import ../rules/frames { Span }
import ../rules/helpers { Plan, episode_with, marker, painted_runs, season_of }

with test_tabs

// Someone who is watching the third episode, which is twelve seconds long. They've seen the first
// two, but for any that they've `missed`.
data Visit {
  markers: List<Marker>,
  has_next: Bool = true,
  missed: Int? = none,
  in_a_row: Int = 3,
  autoplays: Bool = true,
}

fn Visit.episode(self) -> Episode { episode_with(@markers, length: 288) }

fn Visit.start(self) -> BrowserTab {
  other = Plan { length: 1000 }
  var plans: List<Plan> = [other, other, Plan { title: "Test", markers: @markers, length: 288 }]
  if @has_next { plans.push(other) }
  tab = open_season(season_of(plans))
  tab.set_frame_rate(4)
  open_episode(tab, 1)
  open_episode(tab, 3)
  for seen in [1, 2] {
    if seen != @missed { tab.click("Has seen episode {seen}") }
  }

  tab.click(["1st", "2nd", "3rd+"][@in_a_row - 1])
  if not @autoplays { tab.click("Autoplay") }
  tab
}

// The README's rules for how a skip is put to a viewer.
fn Visit.manner(self, run: Span) -> offers.Manner {
  var has_seen_all = true, is_on_a_roll = true
  for marker in @markers {
    if marker.span.end <= run.start or run.end <= marker.span.start { continue }
    if marker.kind == :recap
        and (marker.covers.is_empty() or marker.covers.any(covered => covered == @missed)) {
      has_seen_all = false
    }

    if marker.kind == :credits or @in_a_row < if marker.kind == :recap { 2 } else { 3 } {
      is_on_a_roll = false
    }
  }

  if not @autoplays or not has_seen_all { return :button }
  if run.end == 288 {
    return if @has_next { :countdown } else { :button }
  }

  if is_on_a_roll { :automatic } else { :button }
}

fn check_offers(visit: Visit) {
  tab = visit.start()
  runs = painted_runs(visit.episode())
  listed = journey(tab)
  expect listed.size == runs.size and tab.count(css(".path .jump")) == runs.size
  for i, run in runs {
    manner = visit.manner(run)
    expect listed[i].ends_with(" 0:{(run.start / 24).zero_pad(2)}–0:{(run.end / 24).zero_pad(2)}")
    expect listed[i].starts_with("Auto-skips") == (manner == :automatic)
    expect tab.attribute(css(".path .jump:nth-child({i + 1})"), "data-manner") == manner.name
  }

  for second in 0..12 {
    run = runs.first_where(each => each.has(second * 24))
    manner = run.map(each => visit.manner(each))
    expect tab.count(css(".offer .skip"))
      == if manner is some(:button | :countdown) { 1 } else { 0 }
    expect tab.count(css(".offer .counting")) == if manner == :countdown { 1 } else { 0 }
    expect (offered(tab) == ["Skips automatically"]) == (manner == :automatic)
    tab.press("shift+right")
  }

  for i, run in runs {
    tab.click(css(".journey li:nth-child({i + 1}) button"))
    if visit.manner(run) == :automatic { continue }
    tab.click(css(".offer .skip"))
    expect (current_episode(tab), playhead(tab))
      == if run.end == 288 and visit.has_next { ("Four", 0) } else { ("Test", Int(run.end)) }
  }
}

fn check_playing(visit: Visit) {
  var expected = List.filled(12, true)
  for run in painted_runs(visit.episode()) {
    (start, end) = (run.start / 24, run.end / 24)
    match visit.manner(run) {
      :automatic => expected[start..end].fill(false)
      :countdown => expected[min(start + 8, end)..end].fill(false)
      :button => {}
    }
  }

  // The playhead rests on a skip's first frame before it jumps, so that one doesn't count.
  tab = visit.start()
  moves_on = visit.autoplays and visit.has_next
  var shown = List.filled(12, false)
  tab.click("Play")
  for _ in 0..70 {
    at = playhead(tab)
    if current_episode(tab) != "Test" or (at == 288 and not moves_on) { break }
    if at % 24 != 0 { shown[at / 24] = true }
    wait(250ms)
  }

  expect shown == expected
  expect current_episode(tab) == if moves_on { "Four" } else { "Test" }
  expect tab.texts(css(".seen [aria-pressed=true]"))
    == [1, 2, 3]
      .filter(number => number != visit.missed and (number < 3 or moves_on))
      .map(number => "{number}")
}

// A recap touches the titles, and there's a scene in the credits.
const touching = [
  marker(:recap, 24, 72, covers: [1]), marker(:titles, 72, 120),
  marker(:credits, 168, 288), marker(:story, 216, 240),
]

// The credits outlast their countdown, and hold a second recap.
const apart = [
  marker(:credits, 48, 288),
  marker(:recap, 0, 24, covers: [2]),
  marker(:recap, 264, 288, covers: [1]),
]

// The first of each set is a binger, and each of the others differs from them in one way.
fn visits() -> List<Visit> {
  (first, second) = (Visit { markers: touching }, Visit { markers: apart })
  [
    first, Visit { ..first, missed: 1 }, Visit { ..first, in_a_row: 2 },
    Visit { ..first, autoplays: false }, Visit { ..first, has_next: false },
    second, Visit { ..second, missed: 1 }, Visit { ..second, missed: 2 },
    Visit { ..second, in_a_row: 1 },
  ]
}

test "the list, the lane and the screen offer each skip once, and its button lands at its end" {
  check_offers(visits()[each(0..visits().size)])
}

test "playing shows every second that isn't skipped for this viewer" {
  check_playing(visits()[each(0..visits().size)])
}
