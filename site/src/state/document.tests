import test_tabs { BrowserTab, css, open_blank_tab, open_tab, role }
import ../page { current_episode, markers, open_episode }

with test_tabs

test "markers are still there after a reload" {
  tab = open_tab("/")
  open_episode(tab, 5)
  tab.click("Add recap at the playhead")
  tab.click("Add recap at the playhead")
  tab.reload()
  open_episode(tab, 5)
  expect markers(tab) == ["Recap 0:00–0:15"]
}

test "Undo goes to the episode that it changes" {
  tab = open_tab("/")
  tab.click("Add story at the playhead")
  open_episode(tab, 1)
  tab.click("Undo")
  expect current_episode(tab) == "The Drowned Bell" and markers(tab).size == 3
}

test "two tabs keep each other's work, and can't undo it" {
  (tab, other) = (open_tab("/"), open_tab("/"))
  tab.click("Add story at the playhead")
  other.click("Add credits at the playhead")
  expect markers(tab).size == 5 and markers(other) == markers(tab)
  expect tab.is_disabled("Undo") and other.is_enabled("Undo")
}

test "editing goes on when the browser can't save, and the page says so" {
  tab = open_tab("/")
  tab.set_storage_full(true)
  tab.click("Add story at the playhead")
  tab.click("Add credits at the playhead")
  expect tab.has_text(role(:alert), "couldn't save") and markers(tab).size == 5
}

test "a damaged save gives the sample, and the page says so" {
  tab = open_blank_tab()
  tab.store(:local, "season", `{"show":"Mine","episodes":[]}`)
  tab.visit("/")
  expect tab.has_text(role(:alert), "couldn't be read") and markers(tab).size == 3
}

fn fill_in(tab: BrowserTab, field: Str, text: Str) {
  tab.type(field, text)
  tab.click("Save")
}

test "renaming an episode keeps the length that another tab has given it meanwhile" {
  (tab, other) = (open_tab("/"), open_tab("/"))
  tab.click("Edit the episode")
  other.click("Edit the episode")
  fill_in(other, "Length", "12:00")
  fill_in(tab, "Episode title", "The Bell")
  expect current_episode(other) == "The Bell" and other.texts(css(".episodes time"))[2] == "12:00"
}

test "two tabs that edit one episode at once each change just the fields that they typed in" {
  edits = [
    ("Episode title", "Bell"), ("Length", "12:00"), ("Episode title", "Chapel"),
    ("Length", "13:00"),
  ]
  (first, second) = (edits[each(0, 1)], edits[each(2, 3)])
  (tab, other) = (open_tab("/"), open_tab("/"))
  tab.click("Edit the episode")
  other.click("Edit the episode")
  var expected: Map<Str, Str> =
    Map.of([("Episode title", "The Drowned Bell"), ("Length", "10:40")], pair => pair)
  fill_in(other, first.0, first.1)
  other.click("Add story at the playhead")
  fill_in(tab, second.0, second.1)
  for (field, text) in [first, second] { expected[field] = text }

  expect [current_episode(tab), tab.texts(css(".episodes time"))[2]]
    == expected.values().map(text => "{text}")
  expect markers(tab).size == 4
}
