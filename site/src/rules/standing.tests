import ./helpers { episode_with, marker, scene }

test "an episode's worst concern comes first, and a problem doesn't hide its unchecked skips" {
  (titles, log) = (marker(:titles, 0, 200), [scene(:titles, 0, 200)])
  expect Standing(episode_with([titles], scenes: log)).worst() is none
  expect Standing(episode_with([], scenes: log)).concerns == [:no_markers]
  expect Standing(episode_with([titles])).concerns == [:unchecked_skips]
  expect Standing(episode_with([titles, marker(:credits, 900, 1000)], scenes: log)).concerns
    == [:problem(:useless), :unchecked_skips]
}

test "a note is no concern" {
  episode = episode_with([marker(:recap, 0, 200)], scenes: [scene(:recap, 0, 200)])
  expect checks.findings(episode).size == 1 and Standing(episode).worst() is none
}
