import test_tabs { css, open_tab, wait }
import ../page { drawn_times, open_episode, point_at_time, position }

with test_tabs

test "markers, jumps and lost story are drawn at their times" {
  tab = open_tab("/")
  expect drawn_times(tab, ".marker") == [(0, 30), (30, 72), (556, 640)]
  expect drawn_times(tab, ".jump") == [(0, 72), (556, 640)]
  expect drawn_times(tab, ".warning-band") == [(591, 615)]
  expect tab.texts(css(".jump")) == ["Skip recap & intro", "Next episode"]
  tab.click("Ending")
  expect drawn_times(tab, ".clip", from: 480.0) == [(480, 556), (556, 591), (591, 615), (615, 640)]
  expect tab.texts(css(".clip > span"))
    == ["The tide turns", "Credits", "Someone rings the bell", "Credits"]
}

test "dragging along the footage scrubs, until the pointer is let go" {
  tab = open_tab("/")
  point_at_time(tab, ".filmstrip", 100.5)
  tab.pointer_down()
  expect position(tab).starts_with("01:40:")
  point_at_time(tab, ".filmstrip", 700.0)
  expect position(tab) == "10:40:00" and tab.is_visible("End of episode 3")
  point_at_time(tab, ".filmstrip", 600.5)
  tab.pointer_up()
  point_at_time(tab, ".filmstrip", 200.0)
  expect position(tab).starts_with("10:00:") and tab.is_visible("She came, then.")
}

test "the view zooms about the playhead, follows it, and starts each episode whole" {
  tab = open_tab("/")
  tab.click("Zoom in")
  expect tab.texts(css(".ruler span")).first() == "0:30"
    and tab.texts(css(".ruler span")).last() == "5:30"
  tab.click("Next skip")
  expect tab.texts(css(".ruler span")).first() == "5:30" and tab.count(css(".playhead")) == 1
  open_episode(tab, 6)
  expect tab.texts(css(".ruler span")) == ["0:00", "2:00", "4:00", "6:00", "8:00", "10:00", "12:00"]
}

test "a sideways turn of the wheel pans" {
  tab = open_tab("/")
  tab.click("Opening")
  tab.scroll_by(css(".tracks"), 9000.0, 0.0)
  expect tab.attribute("Ending", "aria-pressed") == "true"
}

test "playing turns the timeline's pages, unless someone is looking elsewhere" {
  tab = open_tab("/")
  tab.set_frame_rate(5)
  tab.click("Opening")
  tab.click("16×")
  tab.click("Play")
  wait(8s)
  expect tab.texts(css(".ruler span")).first() == "2:15"
  tab.click("Ending")
  wait(1s)
  expect tab.attribute("Ending", "aria-pressed") == "true"
}

test "the ruler and the playhead are drawn at their times" {
  tab = open_tab("/")
  tab.click("Opening")
  expect drawn_times(tab, ".playhead", to: 160.0)[0].0 == 47
  expect tab.texts(css(".ruler span"))[..3] == ["0:00", "0:15", "0:30"]
  expect drawn_times(tab, ".ruler span", to: 160.0)[..3].map(times => times.0) == [0, 15, 30]
}
