import test_tabs { BrowserTab, css, open_tab }
import ../page { journey, markers, open_episode, open_season, save_elsewhere, saved, standings }
import ../rules/episode { Marker }
import ../rules/helpers { Plan, frame_at, season_of, timed }
import ../rules/season { Season }
import ../rules/viewer { Persona }

with test_tabs

fn copying_from(number: Int) -> BrowserTab {
  tab = open_tab("/")
  open_episode(tab, number)
  tab.click("Copy markers…")
  tab
}

fn tick(tab: BrowserTab, episode: Str) {
  tab.click(test_tabs.in_row(episode, css("input[type=checkbox]")))
}

test "credits are copied from the end, and titles from the start, as one step" {
  tab = copying_from(2)
  expect tab.texts(css(".choices [aria-pressed=true]"))
    == ["0:00 from the start", "0:30 from the start", "1:00 before the end"]
  expect tab.is_disabled("Copy to 0 episodes")
  tick(tab, "5. The Other Light")
  tick(tab, "4. Slack Water")
  tab.click("Copy to 2 episodes")

  // Episode 4 keeps its own recap, which stops ten frames short of the titles.
  expect tab.is_visible("Copied to episodes 4 and 5.") and standings(tab)[3..5] == ["1", "✓"]
  open_episode(tab, 4)
  expect markers(tab)
    == ["Recap 0:00–0:29", "Titles 0:30–1:12", "Credits 10:10–11:10", "Story 10:25–10:45"]
  open_episode(tab, 5)
  expect markers(tab) == ["Recap 0:00–0:30", "Titles 0:30–1:12", "Credits 9:53–10:53"]
  tab.click("Undo")
  expect standings(tab)[3..5] == ["1", "Unmarked"] and tab.is_disabled("Copy markers…")
}

test "each episode's result is shown before anything is copied" {
  tab = copying_from(2)
  tab.click("Copy Recap 0:00–0:30")
  tab.click("Copy Titles 0:30–1:12")
  expect tab.texts(css(".outcome"))[0] == "No change."
  expect tab.texts(css(".outcome"))[3] == "Adds 1."
  tab.click("9:10 from the start")
  expect tab.texts(css(".outcome"))[0]
    == "Loses 30 s of story. Has 1 useless button. Adds 1. Removes 1."
  expect tab.texts(css(".outcome"))[3] == "Loses 43 s of story. Has 1 useless button. Adds 1."
  tick(tab, "5. The Other Light")
  tab.click("Cancel")
  expect standings(tab)[4] == "Unmarked" and tab.is_disabled("Undo")
}

test "a marker that doesn't fit is left out, and the page says so" {
  tab = copying_from(6)
  tab.click("11:30 from the start")
  expect tab.texts(css(".outcome"))[4].contains("No room for 1 marker.")
  tick(tab, "5. The Other Light")
  tab.click("Copy to 1 episode")
  expect tab.is_visible("Copied what fits to episode 5, and left out 1 marker.")
}

test "the dialog starts over if another tab changes what it's copying" {
  (tab, other) = (copying_from(3), open_tab("/"))
  other.click("Add story at the playhead")
  expect tab.texts(css(".choices b")) == ["Recap", "Titles", "Story", "Credits"]
  expect not tab.is_checked("Copy Story 0:47–0:57")
}

test "each episode's bar is drawn as it would be after the copy" {
  tab = copying_from(2)
  expect tab.count(css(".after [data-kind=credits]")) == 5
  tab.click("Copy Credits 9:10–10:10")
  expect tab.count(css(".after [data-kind=credits]")) == 4
}

test "a copy that would leave a logged recap under titles says so first" {
  tab = copying_from(2)
  expect tab.texts(css(".outcome"))[4]
    == "Loses 33 s of story. Keeps its own recap. Adds 2. Removes 1."
  tab.click("Cancel")

  // Once its own recap is deleted, the episode takes the shorter one.
  open_episode(tab, 6)
  tab.press_in("Recap 0:00–0:48", "enter")
  tab.press("delete")
  open_episode(tab, 2)
  tab.click("Copy markers…")
  expect tab.texts(css(".outcome"))[4]
    == "Loses 33 s of story. Skips an unmarked recap. Adds 3. Removes 1."
}

test "a row says that the recap which its episode keeps is incomplete" {
  tab = open_tab("/")
  tab.click("Recap 0:00–0:30")
  tab.click("Covers episode 1")
  open_episode(tab, 2)
  tab.click("Copy markers…")
  expect tab.texts(css(".outcome"))[1]
    == "Loses 24 s of story. Has an incomplete recap. Keeps its own recap. Adds 1. Removes 1."
}

// Four episodes of 25:00 with no scene log, of which the second and the fourth have markers.
fn season_with(second: [Marker], fourth: [Marker], fourth_length: Str = "25:00") -> Season {
  bare = Plan { length: frame_at("25:00") }
  season_of([
    bare,
    Plan { ..bare, markers: second },
    bare,
    Plan { length: frame_at(fourth_length), markers: fourth },
  ])
}

fn copying_from_second(season: Season) -> BrowserTab {
  tab = open_season(season)
  open_episode(tab, 2)
  tab.click("Copy markers…")
  tab
}

fn fourth_row(tab: BrowserTab) -> Text { tab.texts(css(".outcome"))[2] }

fn copy_to_fourth(tab: BrowserTab) {
  tick(tab, "4. Four")
  tab.click("Copy to 1 episode")
}

fn fourth_for(tab: BrowserTab, persona: Str) -> List<Text> {
  tab.click(persona)
  open_episode(tab, 4)
  journey(tab)
}

test "a shorter recap doesn't cut the episode's own, and the titles are still copied" {
  (own, titles) = (timed(:recap, "0:00", "0:50", covers: [1, 2, 3]), timed(:titles, "0:25", "1:02"))
  tab = copying_from_second(
    season_with([timed(:recap, "0:00", "0:20", covers: [1]), titles], [own])
  )
  expect fourth_row(tab) == "Keeps its own recap. Adds 1."
  copy_to_fourth(tab)
  expect tab.is_visible("Copied to episode 4.")
  expect fourth_for(tab, "Late starter") == ["Skip recap & intro 0:00–1:02"]
  expect fourth_for(tab, "Third in a row") == ["Auto-skips recap & intro 0:00–1:02"]
  expect saved(tab).episode(4).markers == [own, titles]
}

test "a longer recap doesn't stretch the episode's own" {
  own = timed(:recap, "0:00", "0:20", covers: [3])
  tab = copying_from_second(season_with([timed(:recap, "0:00", "0:50", covers: [1])], [own]))
  expect fourth_row(tab) == "Keeps its own recap. No change."
  copy_to_fourth(tab)
  expect fourth_for(tab, "Third in a row") == ["Auto-skips recap 0:00–0:20"]
  expect saved(tab).episode(4).markers == [own]
}

test "a recap that only touches the episode's own is added, and everyone is asked" {
  own = timed(:recap, "0:00", "0:20", covers: [3])
  tab = copying_from_second(season_with([timed(:recap, "0:20", "0:40", covers: [1])], [own]))
  expect fourth_row(tab) == "Adds 1."
  copy_to_fourth(tab)
  expect saved(tab).episode(4).markers == [own, timed(:recap, "0:20", "0:40")]
  for persona in Persona.all {
    expect fourth_for(tab, persona.label) == ["Skip recap 0:00–0:40"]
  }
}

test "a recap that shares one frame with the episode's own is left out" {
  (own, sooner) = (timed(:recap, "0:00", "0:20", covers: [3]), timed(:recap, "0:19:23", "0:40"))
  tab = copying_from_second(season_with([sooner], [own]))
  expect fourth_row(tab) == "Keeps its own recap. No change."
  copy_to_fourth(tab)
  expect saved(tab).episode(4).markers == [own]
}

test "each recap is judged by itself in each episode, and one Undo puts them all back" {
  (early, late, own) =
    (timed(:recap, "0:00", "0:20"), timed(:recap, "2:00", "2:30"), timed(:recap, "0:10", "0:16"))
  tab = copying_from_second(season_with([early, late], [own]))
  expect tab.texts(css(".outcome"))[1..] == ["Adds 2.", "Keeps its own recap. Adds 1."]

  // The last bar is episode 4's, on which the recaps start where they will after the copy.
  bar = tab.bounding_boxes(css(".after .outline"))[2]
  starts = tab.bounding_boxes(css(".after [data-kind=recap]"))
    .filter(box => box.y >= bar.y)
    .map(box => ((box.x - bar.x) / bar.width * 1500.0).round())
  expect starts == [10.0, 120.0]

  tick(tab, "3. Three")
  tick(tab, "4. Four")
  tab.click("Copy to 2 episodes")
  expect tab.is_visible("Copied to episodes 3 and 4.")
  expect saved(tab).episode(3).markers == [early, late]
    and saved(tab).episode(4).markers == [own, late]
  tab.click("Undo")
  expect saved(tab).episode(3).markers == [] and saved(tab).episode(4).markers == [own]
}

test "a row says once that it keeps its recap, and counts only the markers that have no room" {
  copies = [
    timed(:recap, "0:00", "0:20"), timed(:recap, "0:30", "0:40"), timed(:credits, "24:00", "25:00"),
  ]
  tab = copying_from_second(
    season_with(copies, [timed(:recap, "0:00", "0:50")], fourth_length: "24:00")
  )
  tab.click("24:00 from the start")
  expect fourth_row(tab) == "No room for 1 marker. Keeps its own recap. No change."
  copy_to_fourth(tab)
  expect tab.is_visible("Copied what fits to episode 4, and left out 1 marker.")
}

test "a recap is judged where it would come to lie" {
  (copied, own) = (timed(:recap, "24:00", "24:30"), timed(:recap, "23:20", "23:40"))
  tab = copying_from_second(season_with([copied], [own], fourth_length: "24:00"))
  tab.click("24:00 from the start")
  expect fourth_row(tab) == "No room for 1 marker. No change."
  tab.click("1:00 before the end")
  expect fourth_row(tab) == "Keeps its own recap. No change."
}

test "titles still replace the episode's own" {
  titles = timed(:titles, "0:25", "1:02")
  tab = copying_from_second(season_with([titles], [timed(:titles, "0:30", "1:10")]))
  expect fourth_row(tab) == "Adds 1. Removes 1."
  copy_to_fourth(tab)
  expect saved(tab).episode(4).markers == [titles]
}

test "copying keeps a recap that another tab has trimmed, before this one has heard of it" {
  (titles, trimmed) =
    (timed(:titles, "1:00", "1:30"), timed(:recap, "0:00", "0:50", covers: [1, 2, 3]))
  tab = copying_from_second(season_with([titles], [timed(:recap, "0:00", "0:20", covers: [3])]))
  save_elsewhere(tab, season_with([titles], [trimmed]), is_heard: false)
  copy_to_fourth(tab)
  expect saved(tab).episode(4).markers == [trimmed, titles]
}

test "a copy goes onto whatever was last saved, whether or not this tab has heard of it" {
  (recap, titles) = (timed(:recap, "0:00", "0:20"), timed(:titles, "1:00", "1:30"))
  (moved, relisted) =
    (timed(:recap, "0:20", "0:40", covers: [3]), timed(:recap, "0:00", "0:30", covers: [1]))
  story = timed(:story, "1:10", "1:20")

  // What another tab leaves in episode 4, and what's there after the copy.
  cases: List<(List<Marker>, List<Marker>)> = [
    ([], [recap, titles]),
    ([moved], [moved, recap, titles]),
    ([relisted], [relisted, titles]),
    ([relisted, moved, story], [relisted, moved, story, titles]),
  ]
  (theirs, expected) = cases[each(0..4)]

  tab = copying_from_second(
    season_with([recap, titles], [timed(:recap, "0:00", "0:30", covers: [3])])
  )
  save_elsewhere(tab, season_with([recap, titles], theirs), is_heard: each(true, false))
  copy_to_fourth(tab)
  expect saved(tab).episode(4).markers == expected
  tab.click("Undo")
  expect saved(tab).episode(4).markers == theirs
}

test "on a phone, every result fits in the dialog" {
  tab = open_tab("/")
  tab.resize(each(320, 390, 700), 800)
  tab.click("Copy markers…")
  table = tab.bounding_box(css(".destinations"))
  sentences = tab.bounding_boxes(css(".outcome span"))
  expect not sentences.is_empty() and not tab.overflows_horizontally(css(".destinations"))
  expect sentences.all(box => box.x >= table.x and box.x + box.width <= table.x + table.width)
}

test "on a phone, the box that ticks every episode says so" {
  tab = open_tab("/")
  tab.resize(each(390, 768), 844)
  tab.click("Copy markers…")
  expect tab.is_visible("All episodes") and not tab.is_visible(css("dialog thead input"))
  (words, box) = (tab.bounding_box(css(".all")), tab.bounding_box(css(".all input")))
  expect words.overlaps(box) and words.height < box.height * 3.0
  tab.click(css(".all input"))
  expect tab.is_visible("Copy to 5 episodes")
  tab.click(css(".all"))
  expect tab.is_visible("Copy to 0 episodes")

  tab.resize(769, 844)
  expect tab.is_visible(css("dialog thead input")) and not tab.is_visible("All episodes")
}
