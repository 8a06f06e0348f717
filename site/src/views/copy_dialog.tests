import test_tabs { BrowserTab, css, open_tab }
import ../page { markers, open_episode, standings }

with test_tabs

fn copying_from(number: Int) -> BrowserTab {
  tab = open_tab("/")
  open_episode(tab, number)
  tab.click("Copy markers…")
  tab
}

fn tick(tab: BrowserTab, episode: Str) {
  tab.click(test_tabs.in_row(episode, css("input[type=checkbox]")))
}

test "credits are copied from the end, and titles from the start, as one step" {
  tab = copying_from(2)
  expect tab.texts(css(".choices [aria-pressed=true]"))
    == ["0:00 from the start", "0:30 from the start", "1:00 before the end"]
  expect tab.is_disabled("Copy to 0 episodes")
  tick(tab, "5. The Other Light")
  tick(tab, "4. Slack Water")
  tab.click("Copy to 2 episodes")
  expect tab.is_visible("Copied to episodes 4 and 5.") and standings(tab)[3..5] == ["✓", "✓"]
  open_episode(tab, 5)
  expect markers(tab) == ["Recap 0:00–0:30", "Titles 0:30–1:12", "Credits 9:53–10:53"]
  tab.click("Undo")
  expect standings(tab)[3..5] == ["1", "Unmarked"] and tab.is_disabled("Copy markers…")
}

test "each episode's result is shown before anything is copied" {
  tab = copying_from(2)
  tab.click("Copy Recap 0:00–0:30")
  tab.click("Copy Titles 0:30–1:12")
  expect tab.texts(css(".outcome"))[0] == "No change."
  expect tab.texts(css(".outcome"))[3] == "Adds 1."
  tab.click("9:10 from the start")
  expect tab.texts(css(".outcome"))[0]
    == "Loses 30 s of story. Has 1 useless button. Adds 1. Removes 1."
  expect tab.texts(css(".outcome"))[3] == "Loses 43 s of story. Has 1 useless button. Adds 1."
  tick(tab, "5. The Other Light")
  tab.click("Cancel")
  expect standings(tab)[4] == "Unmarked" and tab.is_disabled("Undo")
}

test "a marker that doesn't fit is left out, and the page says so" {
  tab = copying_from(6)
  tab.click("11:30 from the start")
  expect tab.texts(css(".outcome"))[4].contains("No room for 1 marker.")
  tick(tab, "5. The Other Light")
  tab.click("Copy to 1 episode")
  expect tab.is_visible("Copied what fits to episode 5, and left out 1 marker.")
}

test "the dialog starts over if another tab changes what it's copying" {
  (tab, other) = (copying_from(3), open_tab("/"))
  other.click("Add story at the playhead")
  expect tab.texts(css(".choices b")) == ["Recap", "Titles", "Story", "Credits"]
  expect not tab.is_checked("Copy Story 0:47–0:57")
}

test "each episode's bar is drawn as it would be after the copy" {
  tab = copying_from(2)
  expect tab.count(css(".after [data-kind=credits]")) == 5
  tab.click("Copy Credits 9:10–10:10")
  expect tab.count(css(".after [data-kind=credits]")) == 4
}

test "a copy that would leave a logged recap under titles says so first" {
  tab = copying_from(2)
  expect tab.texts(css(".outcome"))[4]
    == "Loses 33 s of story. Skips an unmarked recap. Adds 3. Removes 2."
}
