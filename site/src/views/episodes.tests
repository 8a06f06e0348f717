import test_tabs { css, open_tab }
import ../page { standings }

with test_tabs

test "each episode has its length and its standing" {
  tab = open_tab("/")
  expect tab.texts(css(".episodes time")) == ["10:40", "10:10", "10:40", "11:10", "10:53", "12:30"]
  expect standings(tab) == ["✓", "✓", "1", "1", "Unmarked", "2"]
}

test "lined up by their ends, credits of one length start together" {
  tab = open_tab("/")
  first = css(".episodes li:nth-child(1) [data-kind=credits]")
  second = css(".episodes li:nth-child(2) [data-kind=credits]")
  expect tab.bounding_box(first).x - tab.bounding_box(second).x > 4.0
  tab.click("Ends")
  expect (tab.bounding_box(first).x - tab.bounding_box(second).x).abs() < 0.5
}

test "an episode's bar shows where its story is lost" {
  tab = open_tab("/")
  bar = tab.bounding_box(css(".episodes li:nth-child(3) .outline"))
  lost = tab.bounding_box(css(".episodes li:nth-child(3) .outline [data-severity=lost]"))
  expect ((lost.x - bar.x) / bar.width * 640.0).round() == 591.0
  expect (lost.width / bar.width * 640.0).round() == 24.0
}
