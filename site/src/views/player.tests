import json
import test_tabs { css, open_tab, wait }
import ../page { offered, open_season, position }
import ../rules/episode { Kind }
import ../rules/frames { Span }
import ../rules/season { Season }

with test_tabs

test "a recap that touches the titles has one button, which lands after both" {
  tab = open_tab("/")
  expect offered(tab) == ["Skip recap & intro"]
  tab.click("Previous skip")
  expect position(tab) == "00:00:00" and offered(tab) == ["Skip recap & intro"]
  tab.click("Skip recap & intro")
  expect position(tab) == "01:12:00" and offered(tab) == []
  expect tab.texts(css(".subtitle")) == ["The lowest tide in forty years is tonight."]
  tab.click("Back one frame")
  expect position(tab) == "01:11:23" and offered(tab) == ["Skip recap & intro"]
}

test "it plays at the chosen speed, and stays put when it's paused" {
  tab = open_tab("/")
  tab.click("Play")
  wait(2500ms)
  expect position(tab).starts_with("00:49:")
  tab.click("4×")
  wait(2s)
  tab.click("Pause")
  paused_at = position(tab)
  wait(5s)
  expect paused_at.starts_with("00:57:") and position(tab) == paused_at
}

test "the credits count down to the next episode" {
  tab = open_tab("/")
  tab.set_frame_rate(10)
  tab.click("Next skip")
  expect position(tab) == "09:14:00" and offered(tab) == [] and tab.is_disabled("Next skip")
  tab.click("Play")
  wait(5500ms)
  expect offered(tab) == ["Watch credits", "Next episode in 5"]
  wait(5500ms)
  expect tab.is_visible("Now playing episode 4") and position(tab).starts_with("00:00:")
}

test "watching the credits calls the countdown off" {
  tab = open_tab("/")
  tab.set_frame_rate(10)
  tab.click("Next skip")
  tab.click("Play")
  wait(3s)
  tab.click("Watch credits")
  wait(12s)
  expect offered(tab) == ["Next episode"] and position(tab).starts_with("09:2")
}

test "a scene with no artwork shows its name and kind, and a video can still be attached" {
  kind = Kind.all[each(0..Kind.all.size)]
  scene = Scene { kind, span: Span { start: 0, end: 1000 }, name: "The wreck", has_artwork: false }
  tab = open_season(Season("Show", "One", 1000, scenes: [scene]))
  expect tab.texts(css(".screen .name-card > *")) == [kind.label, "The wreck"]
  expect tab.count(css(".screen .picture > *")) == 1 and tab.count(css("[data-backdrop]")) == 0
  expect tab.is_visible("Attach a video…")
}

test "a scene in an older file that names no backdrop is still painted" {
  older = """
    \{"show": "Mine", "episodes": [\{"number": 1, "title": "One", "length": 99,
      "scenes": [\{"kind": "story", "span": \{"start": 0, "end": 99}, "name": "Dawn"}]}]}
    """
  tab = open_season(json.decode<Season>(older))
  expect tab.attribute(css(".screen .picture"), "data-backdrop") == "lighthouse"
  expect tab.count(css(".name-card")) == 0 and not tab.is_visible("Attach a video…")
}
