import ./helpers { episode_with, marker }

const binger = Viewer { seen: [1, 2], in_a_row: 3 }

fn manners(markers: [Marker], viewer: Viewer, has_next: Bool = true) -> List<Manner> {
  offers_in(episode_with(markers), viewer, has_next).map(offer => offer.manner)
}

test "a recap is skipped automatically only for someone who has seen all that it covers" {
  recap = [marker(:recap, 0, 100, covers: [1, 2])]
  expect manners(recap, binger) == [:automatic]
  expect manners(recap, Viewer { ..binger, seen: [2] }) == [:button]
  expect manners(recap, Viewer { ..binger, seen: [1, 3, 4] }) == [:button]
}

test "a recap that names no episodes is never skipped automatically" {
  expect manners([marker(:recap, 0, 100)], binger) == [:button]
}

test "recaps go from the second episode in a row, and titles from the third" {
  apart = [
    marker(:recap, 0, 100, covers: [2]),
    marker(:titles, 300, 400),
    marker(:credits, 800, 900),
  ]
  expect manners(apart, Viewer { ..binger, in_a_row: 1 }) == [:button, :button, :button]
  expect manners(apart, Viewer { ..binger, in_a_row: 2 }) == [:automatic, :button, :button]
  expect manners(apart, binger) == [:automatic, :automatic, :button]
  expect manners(apart, Viewer { ..binger, autoplays: false }) == [:button, :button, :button]
}

test "titles that touch an unseen recap don't drag it along" {
  touching = [marker(:titles, 0, 100), marker(:recap, 100, 200, covers: [1, 2])]
  expect manners(touching, binger) == [:automatic]
  expect manners(touching, Viewer { ..binger, seen: [2] }) == [:button]
}

test "closing credits count down, unless the season is over or they hold an unseen recap" {
  credits = marker(:credits, 900, 1000)
  expect manners([credits], Viewer {}) == [:countdown]
  expect manners([credits], binger, has_next: false) == [:button]
  expect manners([credits, marker(:recap, 950, 960, covers: [1])], Viewer {}) == [:button]
}

test "a button names what it skips, in order" {
  episode = episode_with([
    marker(:titles, 100, 200), marker(:recap, 0, 100), marker(:titles, 150, 250),
    marker(:credits, 800, 1000), marker(:story, 900, 950),
  ])
  found = skips.skips_of(episode)
  expect found.map(skip => button_label(episode, skip, true))
    == ["Skip recap & intro", "Skip credits", "Next episode"]
  expect button_label(episode, found[2], false) == "Skip credits"
}
