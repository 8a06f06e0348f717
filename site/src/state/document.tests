import test_tabs { BrowserTab, css, open_blank_tab, open_tab, role, wait }
import ../page {
  current_episode, markers, open_episode, open_season, save_elsewhere, saved, says_dropped,
}
import ../rules/helpers { logged, one_episode, timed }

with test_tabs

test "markers are still there after a reload" {
  tab = open_tab("/")
  open_episode(tab, 5)
  tab.click("Add recap at the playhead")
  tab.click("Add recap at the playhead")
  tab.reload()
  open_episode(tab, 5)
  expect markers(tab) == ["Recap 0:00–0:15"]
}

test "Undo goes to the episode that it changes" {
  tab = open_tab("/")
  tab.click("Add story at the playhead")
  open_episode(tab, 1)
  tab.click("Undo")
  expect current_episode(tab) == "The Drowned Bell" and markers(tab).size == 3
}

test "two tabs keep each other's work, and can't undo it" {
  (tab, other) = (open_tab("/"), open_tab("/"))
  tab.click("Add story at the playhead")
  other.click("Add credits at the playhead")
  expect markers(tab).size == 5 and markers(other) == markers(tab)
  expect tab.is_disabled("Undo") and other.is_enabled("Undo")
}

test "editing goes on when the browser can't save, and the page says so" {
  tab = open_tab("/")
  tab.set_storage_full(true)
  tab.click("Add story at the playhead")
  tab.click("Add credits at the playhead")
  expect tab.has_text(role(:alert), "couldn't save") and markers(tab).size == 5
}

fn only_titles() -> Season { one_episode([timed(:titles, "00:30:00", "01:10:00")]) }

fn fail_to_add_credits() -> BrowserTab {
  tab = open_season(only_titles())
  tab.set_storage_full(true)
  tab.click("Add credits at the playhead")
  expect tab.is_visible("This browser couldn't save your changes.")
  tab
}

test "a tab that couldn't save doesn't bring back what another has deleted since" {
  tab = fail_to_add_credits()
  tab.set_storage_full(false)
  other = open_tab("/")
  other.press_in("Titles 0:30–1:10", "enter")
  other.click("Delete marker")

  // It's in the background, so its words have to wait for someone to come back.
  wait(10m)
  tab.click("Add story at the playhead")
  expect markers(tab) == ["Story 0:00–0:10"] and markers(other) == markers(tab)
  expect tab.has_text(css(".toast"), "the changes that this tab couldn't save were dropped")
  expect not tab.is_visible("This browser couldn't save your changes.")
  for each in [tab, other] {
    each.reload()
    expect markers(each) == ["Story 0:00–0:10"]
  }
}

test "a tab that's alone saves what it couldn't, once there's room" {
  tab = fail_to_add_credits()

  // Clearing the site's data is one way to make room.
  if each(false, true) { tab.store(:local, "season", none) }
  tab.set_storage_full(false)
  tab.click("Add story at the playhead")
  expect tab.count(css(".toast, .alert")) == 0
  tab.reload()
  expect markers(tab) == ["Titles 0:30–1:10", "Credits 0:00–0:10", "Story 0:00–0:10"]
}

test "a new marker keeps the story or the log that another tab has saved, unheard" {
  titles = timed(:titles, "00:30:00", "01:10:00")
  theirs = [
    one_episode([titles, timed(:story, "09:20:00", "09:40:00")]),
    one_episode([titles], scenes: [logged(:story, "01:10:00", "10:00:00")]),
  ][each(0, 1)]
  tab = open_season(only_titles())
  save_elsewhere(tab, theirs, is_heard: false)
  tab.click("Add credits at the playhead")
  (was, now) = (theirs.episode(1), copy saved(tab).episode(1))
  expect now.markers == was.markers + [timed(:credits, "00:00:00", "00:10:00")]
  expect now.scenes == was.scenes and tab.count(css(".toast")) == 0
}

fn titles_and_story() -> Season {
  one_episode([timed(:titles, "0:30", "1:10"), timed(:story, "9:20", "9:40")])
}

fn change_kind_after(theirs: Season) -> BrowserTab {
  tab = open_season(only_titles())
  tab.press_in("Titles 0:30–1:10", "enter")
  save_elsewhere(tab, theirs, is_heard: false)
  tab.type("Kind", "Credits")
  tab
}

test "a change of kind is kept along with a marker that another tab has added, unheard" {
  tab = change_kind_after(titles_and_story())
  expect saved(tab) == one_episode([timed(:story, "9:20", "9:40"), timed(:credits, "0:30", "1:10")])
  expect tab.count(css(".toast")) == 0
}

test "a change of kind is dropped if another tab has trimmed that marker, unheard" {
  trimmed = one_episode([timed(:titles, "0:30", "1:05")])
  tab = change_kind_after(trimmed)
  expect saved(tab) == trimmed and says_dropped(tab)
}

test "a length that would cut off another tab's marker is refused if heard, and dropped if not" {
  is_heard = each(false, true)
  tab = open_season(only_titles())
  tab.click("Edit the episode")
  tab.type("Length", "9:00")
  save_elsewhere(tab, titles_and_story(), is_heard: is_heard)
  tab.click("Save")
  expect tab.is_visible(css("dialog")) == is_heard and says_dropped(tab) == not is_heard
  expect tab.is_visible("That length would cut off a marker or a logged scene.") == is_heard
  expect saved(tab) == titles_and_story()
}

test "an open page gives way to the sample if the save is cleared, but not if it's damaged" {
  is_cleared = each(false, true)
  tab = open_season(only_titles())
  tab.store(:local, "season", if is_cleared { none } else { some("damaged") })
  expect tab.is_visible(if is_cleared { "The Lamplighter" } else { "Show" })
  expect tab.count(css(".alert"), showing: "couldn't be read") == if is_cleared { 0 } else { 1 }
  save_elsewhere(tab, titles_and_story())
  expect markers(tab) == ["Titles 0:30–1:10", "Story 9:20–9:40"] and tab.count(css(".alert")) == 0
}

test "a damaged save gives the sample, and the page says so" {
  tab = open_blank_tab()
  tab.store(:local, "season", `{"show":"Mine","episodes":[]}`)
  tab.visit("/")
  expect tab.has_text(role(:alert), "couldn't be read") and markers(tab).size == 3
}

fn fill_in(tab: BrowserTab, field: Str, text: Str) {
  tab.type(field, text)
  tab.click("Save")
}

test "renaming an episode keeps the length that another tab has given it meanwhile" {
  (tab, other) = (open_tab("/"), open_tab("/"))
  tab.click("Edit the episode")
  other.click("Edit the episode")
  fill_in(other, "Length", "12:00")
  fill_in(tab, "Episode title", "The Bell")
  expect current_episode(other) == "The Bell" and other.texts(css(".episodes time"))[2] == "12:00"
}

test "two tabs that edit one episode at once each change just their own field, and the first save wins" {
  edits = [
    ("Episode title", "Bell"), ("Length", "12:00"), ("Episode title", "Chapel"),
    ("Length", "13:00"),
  ]
  (first, second) = (edits[each(0, 1)], edits[each(2, 3)])
  (tab, other) = (open_tab("/"), open_tab("/"))
  tab.click("Edit the episode")
  other.click("Edit the episode")
  var expected: Map<Str, Str> =
    Map.of([("Episode title", "The Drowned Bell"), ("Length", "10:40")], pair => pair)
  fill_in(other, first.0, first.1)
  other.click("Add story at the playhead")
  fill_in(tab, second.0, second.1)
  for (field, text) in [second, first] { expected[field] = text }

  expect [current_episode(tab), tab.texts(css(".episodes time"))[2]]
    == expected.values().map(text => "{text}")
  expect markers(tab).size == 4
  expect tab.count(css(".toast"), showing: "dropped") == if first.0 == second.0 { 1 } else { 0 }
}
