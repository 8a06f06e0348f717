import test_tabs { css, open_tab, wait }
import ../page { offered, position }

with test_tabs

test "a recap that touches the titles has one button, which lands after both" {
  tab = open_tab("/")
  expect offered(tab) == ["Skip recap & intro"]
  tab.click("Previous skip")
  expect position(tab) == "00:00:00" and offered(tab) == ["Skip recap & intro"]
  tab.click("Skip recap & intro")
  expect position(tab) == "01:12:00" and offered(tab) == []
  expect tab.texts(css(".subtitle")) == ["The lowest tide in forty years is tonight."]
  tab.click("Back one frame")
  expect position(tab) == "01:11:23" and offered(tab) == ["Skip recap & intro"]
}

test "it plays at the chosen speed, and stays put when it's paused" {
  tab = open_tab("/")
  tab.click("Play")
  wait(2500ms)
  expect position(tab).starts_with("00:49:")
  tab.click("4×")
  wait(2s)
  tab.click("Pause")
  paused_at = position(tab)
  wait(5s)
  expect paused_at.starts_with("00:57:") and position(tab) == paused_at
}

test "the credits count down to the next episode" {
  tab = open_tab("/")
  tab.set_frame_rate(10)
  tab.click("Next skip")
  expect position(tab) == "09:14:00" and offered(tab) == [] and tab.is_disabled("Next skip")
  tab.click("Play")
  wait(5500ms)
  expect offered(tab) == ["Watch credits", "Next episode in 5"]
  wait(5500ms)
  expect tab.is_visible("Now playing episode 4") and position(tab).starts_with("00:00:")
}

test "watching the credits calls the countdown off" {
  tab = open_tab("/")
  tab.set_frame_rate(10)
  tab.click("Next skip")
  tab.click("Play")
  wait(3s)
  tab.click("Watch credits")
  wait(12s)
  expect offered(tab) == ["Next episode"] and position(tab).starts_with("09:2")
}
