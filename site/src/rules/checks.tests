import ./episode { Kind }
import ./fixes { applied, fix_for }
import ./helpers { Sketch, episode_with, marker, painted_runs, scene, sketched }

const log = [
  scene(:titles, 0, 300), scene(:story, 300, 700), scene(:credits, 700, 850),
  scene(:story, 850, 870), scene(:credits, 870, 1000),
]

fn finding(problem: Problem, start: Int, end: Int) -> Finding {
  Finding { problem, span: Span { start, end } }
}

fn mended(episode: Episode) -> Episode {
  applied(episode, fix_for(episode, findings(episode)[0]) else panic("it has no fix"))
}

test "logged story under a skip is lost, until it's marked" {
  episode = episode_with([marker(:credits, 700, 1000), marker(:titles, 0, 301)], scenes: log)
  expect findings(episode)
    == [finding(:lost_story(log[1]), 300, 301), finding(:lost_story(log[3]), 850, 870)]
  expect lost_frames(episode) == 21
  expect findings(mended(mended(episode)))
    == [finding(:story_kept(1), 300, 301), finding(:story_kept(0), 850, 870)]
}

test "a frame that two scenes share is only lost once" {
  scenes = [scene(:story, 50, 300), scene(:story, 0, 100), scene(:story, 60, 70)]
  expect lost_frames(episode_with([marker(:titles, 0, 200)], scenes: scenes)) == 200
}

test "a logged recap in a skip needs a recap marker on it" {
  scenes = [scene(:recap, 0, 300), scene(:recap, 300, 600), scene(:titles, 600, 900)]
  episode =
    episode_with([marker(:recap, 0, 300, covers: [1]), marker(:titles, 300, 900)], scenes: scenes)
  expect findings(episode) == [finding(:unmarked_recap(scenes[1]), 300, 600)]
  expect findings(mended(episode)) == [finding(:covers_nothing(2), 300, 600)]
  expect findings(episode_with([marker(:titles, 600, 900)], scenes: scenes)) == []
}

const two_recaps = [scene(:recap, 0, 288, retells: [1]), scene(:recap, 288, 720, retells: [2])]

test "a recap marker is incomplete if it skips even a frame that retells what it doesn't cover" {
  for covers in [List.filled(1, 2), [1, 2]] {
    expect findings(episode_with([marker(:recap, 288, 720, covers: covers)], scenes: two_recaps))
      == []
  }

  episode = episode_with([marker(:recap, 287, 720, covers: [2])], scenes: two_recaps)
  expect findings(episode) == [finding(:incomplete_recap(0, [1]), 287, 720)]
  expect mended(episode).markers == [marker(:recap, 287, 720, covers: [1, 2])]
}

test "a recap marker isn't incomplete under story, or if it covers nothing" {
  kept = [marker(:recap, 0, 720, covers: [2]), marker(:story, 0, 288)]
  expect findings(episode_with(kept, scenes: two_recaps)) == [finding(:story_kept(0), 0, 288)]
  expect findings(episode_with([marker(:recap, 0, 720)], scenes: two_recaps))
    == [finding(:covers_nothing(0), 0, 720)]
}

test "an incomplete marker is one finding, whatever lies on it, and ranks after an unmarked recap" {
  scenes = [
    scene(:recap, 0, 300, retells: [4, 1]),
    scene(:recap, 300, 600, retells: [1, 2]),
    scene(:recap, 800, 900),
  ]
  markers = [
    marker(:recap, 0, 600, covers: [3]),
    marker(:recap, 0, 600, covers: [1, 2, 4]),
    marker(:story, 200, 400),
    marker(:titles, 800, 900),
  ]
  episode = episode_with(markers, number: 6, scenes: scenes)
  incomplete = finding(:incomplete_recap(0, [1, 2, 4]), 0, 600)
  expect problems(episode)
    == [finding(:unmarked_recap(scenes[2]), 800, 900), incomplete, finding(:too_short, 800, 900)]
  expect fix_for(episode, incomplete) == :replace(0, marker(:recap, 0, 600, covers: [1, 2, 3, 4]))
}

test "a skip of under five seconds is useless" {
  expect findings(episode_with([marker(:titles, 0, 120)])) == []
  episode = episode_with([marker(:titles, 0, 119)])
  expect findings(episode) == [finding(:too_short, 0, 119)]
  expect mended(episode).markers == []
}

test "the short end of a longer marker isn't mended by removing it" {
  episode = episode_with([marker(:credits, 500, 1000), marker(:story, 800, 990)])
  expect findings(episode)[0] == finding(:too_short, 990, 1000)
  expect fix_for(episode, findings(episode)[0]) is none
}

test "a gap of under three seconds makes two buttons where one would do" {
  expect findings(episode_with([marker(:titles, 0, 200), marker(:titles, 272, 500)])) == []
  episode = episode_with([marker(:titles, 0, 200), marker(:titles, 271, 500)])
  expect findings(episode) == [finding(:two_buttons, 200, 271)]
  expect skips.skips_of(mended(episode)) == [Span { start: 0, end: 500 }]
}

test "a short gap that holds story is there for a reason" {
  around = [marker(:credits, 700, 850), marker(:credits, 870, 1000)]
  expect findings(episode_with(around, scenes: log)) == []
  expect findings(episode_with(around + [marker(:story, 860, 861)])) == []
}

test "credits that stop just short of the end are stretched to it" {
  episode = episode_with([marker(:credits, 700, 990)])
  expect findings(episode) == [finding(:short_of_the_end, 990, 1000)]
  expect mended(episode).markers == [marker(:credits, 700, 1000)]
}

test "a skip may land two seconds before the titles end, and no more" {
  expect findings(episode_with([marker(:titles, 0, 252)], scenes: log)) == []
  episode = episode_with([marker(:titles, 0, 251)], scenes: log)
  expect findings(episode) == [finding(:lands_early(log[0]), 251, 300)]
  expect mended(episode).markers == [marker(:titles, 0, 300)]
}

test "a skip lands early at or near a cut, if the same thing goes on after it" {
  scenes = [scene(:credits, 0, 300), scene(:credits, 300, 600), scene(:story, 600, 1000)]
  for end in [200, 290, 300] {
    episode = episode_with([marker(:credits, 0, end)], scenes: scenes)
    expect findings(episode).map(each => each.span) == [Span { start: end, end: 600 }]
    expect mended(episode).markers == [marker(:credits, 0, 600)]
  }
}

test "a skip lands early even if story is marked further on in the same credits" {
  scenes = [scene(:credits, 0, 1000)]
  episode = episode_with([marker(:credits, 0, 200), marker(:story, 600, 700)], scenes: scenes)
  expect findings(episode) == [finding(:lands_early(scenes[0]), 200, 600)]
}

test "titles that run a frame into a logged recap aren't extended over it" {
  scenes = [scene(:titles, 0, 300), scene(:recap, 300, 600)]
  episode = episode_with([marker(:titles, 0, 301)], scenes: scenes)
  expect findings(episode)
    == [finding(:unmarked_recap(scenes[1]), 300, 301), finding(:lands_early(scenes[1]), 301, 600)]
  expect fix_for(episode, findings(episode)[1]) is none

  // A recap can be, since it's only skipped for those who have seen what it covers.
  both = [marker(:titles, 0, 301), marker(:recap, 300, 301, covers: [1])]
  expect mended(episode_with(both, scenes: scenes)).markers
    == [both[0], marker(:recap, 300, 600, covers: [1])]
}

test "a gap at the start of a marked recap is closed, which makes one skip with it" {
  scenes = [scene(:titles, 0, 300), scene(:recap, 300, 600)]
  apart = [marker(:titles, 0, 300), marker(:recap, 310, 600, covers: [1])]
  expect mended(episode_with(apart, scenes: scenes)).markers == [marker(:titles, 0, 310), apart[1]]

  // Story keeps this recap out of the skip, so the titles would take in the logged one alone.
  buried = [marker(:titles, 0, 301), marker(:recap, 600, 700), marker(:story, 600, 700)]
  episode = episode_with(buried, scenes: scenes)
  expect fix_for(episode, finding(:lands_early(scenes[1]), 301, 600)) is none
}

test "a fix doesn't take in one recap on the strength of the next one's marker" {
  scenes = [scene(:titles, 0, 300), scene(:recap, 300, 600), scene(:recap, 600, 900)]
  markers = [marker(:titles, 0, 301), marker(:recap, 600, 900, covers: [2])]
  episode = episode_with(markers, scenes: scenes)
  early = finding(:lands_early(scenes[1]), 301, 600)
  expect findings(episode).has(early) and fix_for(episode, early) is none
}

test "closing a gap doesn't take in a short recap that no marker is on" {
  scenes = [scene(:recap, 0, 300), scene(:recap, 300, 360), scene(:titles, 360, 900)]
  markers = [marker(:recap, 0, 300, covers: [1]), marker(:titles, 360, 900)]
  episode = episode_with(markers, scenes: scenes)
  expect findings(episode) == [finding(:two_buttons, 300, 360)]
  expect fix_for(episode, findings(episode)[0]) is none
}

test "a marker under story, and a recap of nothing, are noted" {
  episode =
    episode_with([marker(:story, 0, 300), marker(:titles, 0, 200), marker(:recap, 400, 600)])
  expect findings(episode) == [finding(:buried(1), 0, 200), finding(:covers_nothing(2), 400, 600)]
  expect mended(mended(episode)).markers
    == [marker(:story, 0, 300), marker(:recap, 400, 600, covers: [1, 2])]
}

fn is_in_log(episode: Episode, kind: Kind, frame: Int) -> Bool {
  episode.scenes.any(each => each.kind == kind and each.span.has(frame))
}

// Counts the frames from `from` for which nothing stops it, up to the end of the episode.
fn frames_until(episode: Episode, from: Int, stops: fn(Int) -> Bool) -> Int {
  var frame = from
  while frame < episode.length and not stops(frame) { frame += 1 }
  frame - from
}

// The README's rule for a useless button, a frame at a time.
fn useless_by_hand(episode: Episode) -> List<Finding> {
  runs = painted_runs(episode)
  var found = List<Finding>()
  for run in runs {
    if run.end - run.start < 120 { found.push(finding(:too_short, run.start, run.end)) }
    gap = frames_until(episode, run.end, frame => runs.any(other => other.start == frame))
    idle = frames_until(episode, run.end, frame => {
      is_in_log(episode, :story, frame)
        or episode.markers.any(each => each.kind == :story and each.span.has(frame))
    })

    if 0 < gap < 72 and idle >= gap {
      problem: Problem = if run.end + gap == episode.length {
        :short_of_the_end
      } else {
        :two_buttons
      }

      found.push(finding(problem, run.end, run.end + gap))
      continue
    }

    for landing in episode.scenes.filter(each => each.span.has(run.end)) {
      same =
        frames_until(episode, run.end - 1, frame => not is_in_log(episode, landing.kind, frame))
      left = min(same - 1, min(gap, idle))
      if left > 48 {
        found.push(finding(:lands_early(landing), run.end, run.end + left))
        break
      }
    }
  }

  found
}

// The README's rule for an incomplete recap, a frame at a time.
fn incomplete_by_hand(episode: Episode) -> List<Finding> {
  runs = painted_runs(episode)
  var found = List<Finding>()
  for index, recap in episode.markers {
    if recap.kind != :recap or recap.covers.is_empty() { continue }
    var missing = Set<Int>()
    for frame in recap.span.start..recap.span.end {
      if not runs.any(run => run.has(frame)) { continue }
      for logged in episode.scenes.filter(each => each.kind == :recap and each.span.has(frame)) {
        for number in logged.retells {
          if not recap.covers.has(number) { missing.add(number) }
        }
      }
    }

    if missing.is_empty() { continue }
    found.push(Finding {
      problem: :incomplete_recap(index, missing.keys().sorted()),
      span: recap.span,
    })
  }

  found.sorted_by(each => each.span.start)
}

// Many markers would bury one another, and leave no gaps to look at.
type Few = List<Sketch> where it.size <= 4

test "the checks find what a walk through the frames finds" (sketches: Few, logged: Few) {
  episode = sketched(sketches, scale: 24, logged: logged)
  expect problems(episode).filter(each => each.problem.severity == :useless)
    == useless_by_hand(episode)
  expect problems(episode).filter(each => each.problem.severity == :incomplete)
    == incomplete_by_hand(episode)

  var lost = 0
  for run in painted_runs(episode) {
    for frame in run.start..run.end {
      if is_in_log(episode, :story, frame) { lost += 1 }
    }
  }

  expect lost_frames(episode) == lost
}

test "a fix ends its finding, and never loses more story" (
  sketches: List<Sketch>,
  logged: List<Sketch>,
) {
  episode = sketched(sketches, scale: 30, logged: logged)
  for found in findings(episode) {
    after = applied(episode, fix_for(episode, found) else continue)
    expect lost_frames(after) <= lost_frames(episode)
    expect findings(after).count(other => other == found) == 0
      or after.markers.size < episode.markers.size
  }
}
