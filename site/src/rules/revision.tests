// state/two_tabs.tests tries each kind of edit on the page. These are the finer points.
import ./helpers { Plan, one_episode, season_of, timed }

fn second_episodes_log() -> Sheet {
  sheet.read("episode,kind,in,out,name\n2,story,0:0:0:0,0:1:0:0,Dawn")
}

test "an import adds an episode, but doesn't bring back one that another tab has removed" {
  (one, two) = (season_of([Plan {}]), season_of([Plan {}, Plan {}]))
  cases: List<(Season, Int?)> = [(one, 2), (two, none)]
  for (shown, size) in cases {
    after = revised(shown, one, revision => _ = revision.import_log(second_episodes_log(), 0, true))
    expect after?.episodes.size == size
  }
}

test "a season is only replaced if no work that the person wasn't asked about would go" {
  (bare, marked) = (one_episode([]), one_episode([timed(:titles, "0:30", "1:10")]))
  expect revised(marked, marked, revision => revision.replace(marked, bare)) == bare
  expect revised(marked, marked, revision => revision.replace(bare, bare)) is none
  expect revised(bare, marked, revision => revision.replace(bare, bare)) is none
  expect revised(bare, marked, revision => revision.replace(bare, marked)) == marked
}
