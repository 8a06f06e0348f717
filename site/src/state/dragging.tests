import test_tabs { BrowserTab, css, open_tab }
import ../page { journey, markers, offered, point_at_time, position, totals }

with test_tabs

const at_first: List<Text> = ["Recap 0:00–0:30", "Titles 0:30–1:12", "Credits 9:16–10:40"]

fn hold_and_move(tab: BrowserTab, lane: Str, from: F64, to: F64) {
  point_at_time(tab, ".lane[data-kind={lane}]", from)
  tab.pointer_down()
  point_at_time(tab, ".lane[data-kind={lane}]", to)
}

fn drag_along(tab: BrowserTab, lane: Str, from: F64, to: F64) {
  hold_and_move(tab, lane, from, to)
  tab.pointer_up()
}

test "trimming shows its effect at once, and is one step to undo" {
  tab = open_tab("/")
  hold_and_move(tab, "titles", 72.0, 150.0)
  point_at_time(tab, ".lane[data-kind=titles]", 100.5)
  expect journey(tab)[0] == "Skip recap & intro 0:00–1:40" and totals(tab)[2] == "52 s"
  expect position(tab).starts_with("01:40:")
  tab.pointer_up()
  tab.click("Undo")
  expect markers(tab) == at_first and tab.is_disabled("Undo")
  tab.click("Redo")
  expect markers(tab)[1] == "Titles 0:30–1:40"
}

test "story that's drawn near two cuts snaps to them, and splits the credits' skip" {
  tab = open_tab("/")
  drag_along(tab, "story", 617.0, 589.0)
  expect markers(tab).last() == "Story 9:51–10:15" and position(tab) == "09:51:00"
  expect journey(tab)[1..] == ["Skip credits 9:16–9:51", "Next episode 10:15–10:40"]
  expect totals(tab)[2] == "None"
}

test "Alt turns snapping off" {
  tab = open_tab("/")
  tab.key_down("alt")
  drag_along(tab, "story", 589.5, 617.5)
  expect markers(tab).last() == "Story 9:49–10:17"
}

test "moving the titles off the recap makes two buttons, and moving them back makes one" {
  tab = open_tab("/")
  drag_along(tab, "titles", 50.0, 120.5)
  expect journey(tab)[..2] == ["Skip recap 0:00–0:30", "Skip intro 1:40–2:22"]
  drag_along(tab, "titles", 120.0, 52.0)
  expect markers(tab) == at_first and offered(tab) == ["Skip recap & intro"]
}

test "a click selects a marker, and changes nothing" {
  tab = open_tab("/")
  drag_along(tab, "titles", 50.0, 51.0)
  drag_along(tab, "story", 300.0, 300.0)
  drag_along(tab, "credits", 570.0, 571.0)
  expect tab.name_of(css(".marker[aria-pressed=true]")) == "Credits 9:16–10:40"
  expect markers(tab) == at_first and tab.is_disabled("Undo")
}

test "Escape calls a drag off, however the pointer moves afterward" {
  tab = open_tab("/")
  hold_and_move(tab, "titles", 72.0, 150.0)
  tab.press("escape")
  point_at_time(tab, ".filmstrip", 200.0)
  tab.pointer_up()
  expect markers(tab) == at_first and tab.is_disabled("Undo")
}

test "a touch that's interrupted leaves no marker" {
  tab = open_tab("/")
  lane = css(".lane[data-kind=story]")
  tab.finger_down(lane, 200.0, 10.0)
  tab.finger_move(lane, 300.0, 10.0)
  expect markers(tab).size == 4
  tab.cancel_touch()
  expect markers(tab) == at_first and tab.is_disabled("Undo")
}

test "a change in another tab ends a drag here, and is kept" {
  (tab, other) = (open_tab("/"), open_tab("/"))
  hold_and_move(tab, "titles", 72.0, 150.0)
  other.click("Add story at the playhead")
  point_at_time(tab, ".filmstrip", 200.0)
  tab.pointer_up()
  expect markers(tab) == at_first + ["Story 0:47–0:57"]
}

test "an edge that's near no cut can be moved a little, without snapping back" {
  tab = open_tab("/")
  drag_along(tab, "story", 250.5, 280.5)
  drag_along(tab, "story", 280.5, 283.5)
  expect markers(tab).last() == "Story 4:10–4:43"
}
