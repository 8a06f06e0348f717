import test_tabs { css, open_tab }
import ../page { enter, open_season, standings }
import ../rules/season { Season }

with test_tabs

test "each episode has its length and its standing" {
  tab = open_tab("/")
  expect tab.texts(css(".episodes time")) == ["10:40", "10:10", "10:40", "11:10", "10:53", "12:30"]
  expect standings(tab) == ["✓", "✓", "1", "1", "Unmarked", "2"]
}

test "an episode whose skips no log reaches is unchecked, unless it has a problem" {
  tab = open_season(Season("Show", "One", 1000))
  expect standings(tab) == ["Unmarked"]
  tab.click("Add titles at the playhead")
  expect standings(tab) == ["Unchecked"]
  enter(tab, "Out", "0:04")
  expect standings(tab) == ["1"]

  // Story skips nothing, so there's nothing for a log to check.
  tab.type("Kind", "Story")
  expect standings(tab) == ["✓"]
}

test "lined up by their ends, credits of one length start together" {
  tab = open_tab("/")
  first = css(".episodes li:nth-child(1) [data-kind=credits]")
  second = css(".episodes li:nth-child(2) [data-kind=credits]")
  expect tab.bounding_box(first).x - tab.bounding_box(second).x > 4.0
  tab.click("Ends")
  expect (tab.bounding_box(first).x - tab.bounding_box(second).x).abs() < 0.5
}

test "an episode's bar shows where its story is lost" {
  tab = open_tab("/")
  bar = tab.bounding_box(css(".episodes li:nth-child(3) .outline"))
  lost = tab.bounding_box(css(".episodes li:nth-child(3) .outline [data-severity=lost]"))
  expect ((lost.x - bar.x) / bar.width * 640.0).round() == 591.0
  expect (lost.width / bar.width * 640.0).round() == 24.0
}
