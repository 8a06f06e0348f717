import test_tabs { BrowserTab, open_tab, wait }
import ../page { current_episode, journey, markers, point_at_time, position }

with test_tabs

fn press_each(tab: BrowserTab, keys: [Str]) {
  for key in keys { tab.press(key) }
}

test "an episode can be marked without the mouse" {
  tab = open_tab("/")
  press_each(tab, ["n", "n", "r", "shift+right", "shift+right", "right", "i"])
  expect current_episode(tab) == "The Other Light" and tab.value("In") == "00:02:01"
  press_each(tab, ["b", "shift+left", "o"])
  expect tab.value("Out") == "00:14:00" and journey(tab) == ["Skip recap 0:02–0:14"]
  tab.press("delete")
  expect markers(tab) == []
  press_each(tab, ["ctrl+z", "ctrl+z", "ctrl+shift+z"])
  expect markers(tab) == ["Recap 0:02–0:14"]
}

test "a key that can't do its job says why, or does nothing" {
  tab = open_tab("/")
  tab.press("i")
  expect tab.is_visible("Select a marker first.")
  tab.press_in("Recap 0:00–0:30", "enter")
  tab.press("i")
  expect tab.is_visible("In has to come before Out.")
  press_each(tab, ["escape", "backspace", "p", "p", "p", "left"])
  expect current_episode(tab) == "The Dark Lamp" and position(tab) == "00:00:00"
  expect tab.is_disabled("Undo")
}

test "Space plays, even after a click has left the focus on a button" {
  tab = open_tab("/")
  tab.click("Has seen episode 1")
  tab.press("space")
  wait(1500ms)
  expect position(tab).starts_with("00:48:")
    and tab.attribute("Has seen episode 1", "aria-pressed") == "true"
}

test "fields, switches and sliders keep their own keys" {
  tab = open_tab("/")
  tab.press_in("Autoplay", "space")
  expect not tab.is_checked("Autoplay") and tab.is_visible("Play")
  tab.press_in("Show from", "right")
  expect tab.value("Show from") == "1" and position(tab) == "00:47:00"
  tab.press_in("Recap 0:00–0:30", "enter")
  tab.press_in("Out", "backspace")
  expect markers(tab).size == 3
}

test "keys don't edit behind a dialog, or in the middle of a drag" {
  tab = open_tab("/")
  tab.press("?")
  expect tab.is_visible("How skipping works")
  press_each(tab, ["s", "escape"])
  point_at_time(tab, ".lane[data-kind=titles]", 72.0)
  tab.pointer_down()
  point_at_time(tab, ".lane[data-kind=titles]", 100.5)
  press_each(tab, ["delete", "n"])
  tab.pointer_up()
  expect markers(tab) == ["Recap 0:00–0:30", "Titles 0:30–1:40", "Credits 9:16–10:40"]
}
