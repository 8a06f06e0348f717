import test_tabs { open_blank_tab, open_tab, role }
import ../page { current_episode, markers, open_episode }

with test_tabs

test "markers are still there after a reload" {
  tab = open_tab("/")
  open_episode(tab, 5)
  tab.click("Add recap at the playhead")
  tab.click("Add recap at the playhead")
  tab.reload()
  open_episode(tab, 5)
  expect markers(tab) == ["Recap 0:00–0:15"]
}

test "Undo goes to the episode that it changes" {
  tab = open_tab("/")
  tab.click("Add story at the playhead")
  open_episode(tab, 1)
  tab.click("Undo")
  expect current_episode(tab) == "The Drowned Bell" and markers(tab).size == 3
}

test "two tabs keep each other's work, and can't undo it" {
  (tab, other) = (open_tab("/"), open_tab("/"))
  tab.click("Add story at the playhead")
  other.click("Add credits at the playhead")
  expect markers(tab).size == 5 and markers(other) == markers(tab)
  expect tab.is_disabled("Undo") and other.is_enabled("Undo")
}

test "editing goes on when the browser can't save, and the page says so" {
  tab = open_tab("/")
  tab.set_storage_full(true)
  tab.click("Add story at the playhead")
  tab.click("Add credits at the playhead")
  expect tab.has_text(role(:alert), "couldn't save") and markers(tab).size == 5
}

test "a damaged save gives the sample, and the page says so" {
  tab = open_blank_tab()
  tab.store(:local, "season", `{"show":"Mine","episodes":[]}`)
  tab.visit("/")
  expect tab.has_text(role(:alert), "couldn't be read") and markers(tab).size == 3
}
