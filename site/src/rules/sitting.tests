import ./episode { Marker }
import ./helpers { Plan, Sketch, marker, season_of, sketched }

const binger = Viewer { seen: [1, 2], in_a_row: 3 }

// Four episodes, of which the third has these markers.
fn season_with(markers: [Marker], length: Int = 2000) -> Season {
  other = Plan { length: 1000 }
  season_of([other, other, Plan { markers, length }, other])
}

fn at(frame: Frame, viewer: Viewer = binger) -> Sitting {
  Sitting { number: 3, viewer, frame, since: frame }
}

test "fast playing stops at an automatic skip, and then jumps it" {
  season = season_with([marker(:recap, 100, 110, covers: [2]), marker(:titles, 110, 120)])
  var sitting = at(0)
  expect sitting.play(season, 500) == :played and sitting.frame == 100
  expect sitting.play(season, 500) == :skipped(Span { start: 100, end: 120 })
    and sitting.frame == 120
  expect sitting.play(season, 500) == :played and sitting.frame == 620
}

test "the countdown starts the next episode after eight seconds, with this one seen" {
  season = season_with([marker(:credits, 1000, 2000)])
  var sitting = at(1000)
  expect sitting.play(season, 500) == :played and sitting.frame == 1192
  expect sitting.play(season, 500) == :advanced
  expect sitting == Sitting { number: 4, viewer: Viewer { seen: [1, 2, 3], in_a_row: 4 } }
}

test "someone who comes in during the credits gets the whole countdown" {
  var sitting = at(1500)
  expect sitting.play(season_with([marker(:credits, 1000, 2000)]), 500) == :played
  expect sitting.frame == 1692
}

test "staying for the credits plays them out" {
  season = season_with([marker(:credits, 1000, 2000)])
  var sitting = Sitting { ..at(1000), is_staying: true }
  expect sitting.play(season, 5000) == :played and sitting.frame == 2000
  expect sitting.play(season, 1) == :advanced and not sitting.is_staying
}

test "playing stops at the end without autoplay, and at the end of the season" {
  season = season_with([])
  var sitting = at(2000, viewer: Viewer { autoplays: false })
  expect sitting.play(season, 1) == :stopped
  sitting.press(season)
  expect sitting.number == 4
  sitting.seek(1000)
  sitting.viewer.autoplays = true
  expect sitting.play(season, 1) == :stopped and sitting.number == 4
}

test "the credits' button lands on a hidden scene, and the next one moves on" {
  season = season_with([marker(:credits, 1000, 2000), marker(:story, 1500, 1600)])
  var sitting = at(1000)
  sitting.press(season)
  expect (sitting.number, sitting.frame) == (3, 1500)
  sitting.press(season)
  expect (sitting.number, sitting.frame) == (3, 1500)
  sitting.seek(1600)
  sitting.press(season)
  expect (sitting.number, sitting.frame) == (4, 0)
}

test "resuming rewinds a little, and moves on only when no story is left" {
  season = season_with([
    marker(:titles, 100, 400), marker(:credits, 1000, 2000), marker(:story, 1500, 1600),
  ])
  for (left_at, number, frame) in [
    (50, 3, 0), (800, 3, 680), (410, 3, 400), (1400, 3, 1280), (1700, 4, 0), (2000, 4, 0),
  ] {
    var sitting = at(left_at)
    sitting.resume(season)
    expect (sitting.number, sitting.frame, sitting.viewer.in_a_row) == (number, frame, 1)
  }
}

type Deed = wait(u8) | press | resume

test "whatever a viewer does, they're shown every frame of story" (
  sketches: List<Sketch>,
  deeds: List<Deed>,
  viewer_seen: Bool,
) {
  episode = sketched(sketches, scale: 50)
  season = season_with(episode.markers, length: episode.length)
  var sitting = at(0, viewer: if viewer_seen { binger } else { Viewer {} })
  var shown = List.filled(episode.length, false)
  for deed in deeds + List.filled(60, Deed.wait(255)) {
    if sitting.number != 3 { break }
    from = copy sitting.frame
    match deed {
      :wait(count) => if sitting.play(season, count) == :played {
        shown[from..sitting.frame].fill(true)
      }
      :press => sitting.press(season)
      :resume => sitting.resume(season)
    }
  }

  expect sitting.number == 4
  for story in episode.markers.filter(each => each.kind == :story) {
    expect not shown[story.span.start..story.span.end].has(false)
  }
}
