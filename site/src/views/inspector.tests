import test_tabs { BrowserTab, css, open_tab, role }
import ../page { enter, journey, markers, offered, position, totals }

with test_tabs

test "one frame decides whether there's one button or two" {
  tab = open_tab("/")
  tab.click("Titles 0:30–1:12")
  expect (tab.value("In"), tab.value("Out")) == ("00:30:00", "01:12:00")
  tab.click("In a frame later")
  expect tab.value("In") == "00:30:01" and position(tab) == "00:30:01"
  expect offered(tab) == ["Skip intro"] and tab.texts(css(".length")) == ["41 s"]
  tab.click("In a frame earlier")
  expect offered(tab) == ["Skip recap & intro"]
}

test "an edge can be typed, or set at the playhead" {
  tab = open_tab("/")
  tab.click("Titles 0:30–1:12")
  tab.click("Set In at the playhead")
  enter(tab, "Out", "1:12:05")
  expect (tab.value("In"), tab.value("Out")) == ("00:47:00", "01:12:05")
  expect totals(tab)[2] == "24 s" and journey(tab)[1] == "Skip intro 0:47–1:12"
}

test "a time that can't be used is refused with the reason, and the field goes back" {
  tab = open_tab("/")
  tab.click("Titles 0:30–1:12")
  for (typed, reason) in [
    ("soon", "Type a time like 1:30 or 01:30:12."),
    ("0:30", "In has to come before Out."),
    ("10:40:01", "That's past the end of the episode."),
  ] {
    enter(tab, "Out", typed)
    expect tab.texts(role(:alert)) == [reason] and tab.value("Out") == "01:12:00"
  }

  expect tab.is_disabled("Undo")
  tab.click("Out a frame earlier")
  expect tab.count(role(:alert)) == 0
}

test "a time that's left half entered goes to its own marker, and not the next one chosen" {
  tab = open_tab("/")
  tab.click("Titles 0:30–1:12")
  tab.type("Out", "1:00")
  tab.click("Recap 0:00–0:30")
  expect markers(tab)[..2] == ["Recap 0:00–0:30", "Titles 0:30–1:00"]
    and tab.value("Out") == "00:30:00"
}

test "what a recap covers decides who skips it automatically" {
  tab = open_tab("/")
  tab.click("Third in a row")
  tab.click("Has seen episode 1")
  tab.click("Recap 0:00–0:30")
  expect offered(tab) == ["Skip recap & intro"] and tab.texts(css(".covers button")) == ["1", "2"]
  tab.click("Covers episode 1")
  expect offered(tab) == ["Skips automatically"]
  tab.click("Covers episode 2")
  expect offered(tab) == ["Skip recap & intro"]
  expect tab.is_visible("A button, since the recap doesn't say what it covers.")
}

test "a marker can change its kind, or be deleted" {
  tab = open_tab("/")
  tab.click("Titles 0:30–1:12")
  tab.type("Kind", "Story")
  expect offered(tab) == [] and markers(tab).last() == "Story 0:30–1:12"
  tab.click("Delete marker")
  expect markers(tab) == ["Recap 0:00–0:30", "Credits 9:16–10:40"]
  expect tab.is_visible("Select a marker to trim it to the frame.")
}

test "the stills show a marker's first frame, and the one that a skip would land on" {
  tab = open_tab("/")
  tab.click("Titles 0:30–1:12")
  tab.click("In a frame earlier")
  shown =
    [2, 3].map(place => tab.attribute(css(".edge-field:nth-child({place}) .picture"), "data-shows"))
  expect shown == [some("recap"), some("story")]
  tab.click("Go to Out")
  expect position(tab) == "01:12:00"
}
