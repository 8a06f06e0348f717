import ./episode { Kind }
import ./helpers { Sketch, episode_with, marker, sketched }

fn scene(kind: Kind, start: Int, end: Int) -> Scene {
  Scene { kind, span: Span { start, end }, name: "A scene" }
}

const log = [
  scene(:titles, 0, 300), scene(:story, 300, 700), scene(:credits, 700, 850),
  scene(:story, 850, 870), scene(:credits, 870, 1000),
]

fn finding(problem: Problem, start: Int, end: Int) -> Finding {
  Finding { problem, span: Span { start, end } }
}

fn mended(take episode: Episode) -> Episode {
  first = findings(episode)[0]
  apply(edit episode, fix_for(episode, first) else panic("it has no fix"))
  episode
}

test "logged story under a skip is lost, until it's marked" {
  episode = episode_with([marker(:credits, 700, 1000), marker(:titles, 0, 301)], scenes: log)
  expect findings(episode)
    == [finding(:lost_story(log[1]), 300, 301), finding(:lost_story(log[3]), 850, 870)]
  expect lost_frames(episode) == 21
  expect findings(mended(mended(episode)))
    == [finding(:story_kept(1), 300, 301), finding(:story_kept(0), 850, 870)]
}

test "a frame that two scenes share is only lost once" {
  scenes = [scene(:story, 50, 300), scene(:story, 0, 100), scene(:story, 60, 70)]
  expect lost_frames(episode_with([marker(:titles, 0, 200)], scenes: scenes)) == 200
}

test "a skip of under five seconds is useless" {
  expect findings(episode_with([marker(:titles, 0, 120)])) == []
  episode = episode_with([marker(:titles, 0, 119)])
  expect findings(episode) == [finding(:too_short, 0, 119)]
  expect mended(episode).markers == []
}

test "the short end of a longer marker isn't mended by removing it" {
  episode = episode_with([marker(:credits, 500, 1000), marker(:story, 800, 990)])
  expect findings(episode)[0] == finding(:too_short, 990, 1000)
  expect fix_for(episode, findings(episode)[0]) is none
}

test "a gap of under three seconds makes two buttons where one would do" {
  expect findings(episode_with([marker(:titles, 0, 200), marker(:titles, 272, 500)])) == []
  episode = episode_with([marker(:titles, 0, 200), marker(:titles, 271, 500)])
  expect findings(episode) == [finding(:two_buttons, 200, 271)]
  expect skips.skips_of(mended(episode)) == [Span { start: 0, end: 500 }]
}

test "a short gap that holds story is there for a reason" {
  around = [marker(:credits, 700, 850), marker(:credits, 870, 1000)]
  expect findings(episode_with(around, scenes: log)) == []
  expect findings(episode_with(around + [marker(:story, 860, 861)])) == []
}

test "credits that stop just short of the end are stretched to it" {
  episode = episode_with([marker(:credits, 700, 990)])
  expect findings(episode) == [finding(:short_of_the_end, 990, 1000)]
  expect mended(episode).markers == [marker(:credits, 700, 1000)]
}

test "a skip may land two seconds before the titles end, and no more" {
  expect findings(episode_with([marker(:titles, 0, 252)], scenes: log)) == []
  episode = episode_with([marker(:titles, 0, 251)], scenes: log)
  expect findings(episode) == [finding(:lands_early(log[0]), 251, 300)]
  expect mended(episode).markers == [marker(:titles, 0, 300)]
}

test "a marker under story, and a recap of nothing, are noted" {
  episode =
    episode_with([marker(:story, 0, 300), marker(:titles, 0, 200), marker(:recap, 400, 600)])
  expect findings(episode) == [finding(:buried(1), 0, 200), finding(:covers_nothing(2), 400, 600)]
  expect mended(mended(episode)).markers
    == [marker(:story, 0, 300), marker(:recap, 400, 600, covers: [1, 2])]
}

test "a fix ends its finding, and never loses more story" (
  sketches: List<Sketch>,
  logged: List<Sketch>,
) {
  scenes = sketched(logged, scale: 30).markers
    .map(each => scene(each.kind, each.span.start, each.span.end))
  episode = episode_with(sketched(sketches, scale: 30).markers, length: 360, scenes: scenes)
  for found in findings(episode) {
    var after = copy episode
    apply(edit after, fix_for(episode, found) else continue)
    expect lost_frames(after) <= lost_frames(episode)
    expect findings(after).count(other => other == found) == 0
      or after.markers.size < episode.markers.size
  }
}
