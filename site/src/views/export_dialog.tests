import test_tabs { css, open_tab }
import ../page { open_episode, open_season }
import ../rules/season { Season }

with test_tabs

test "the export warns of what's left to mend, until it's mended" {
  tab = open_tab("/")
  tab.click("Export")
  expect tab.texts(css("dialog .alert")) == [
    "Viewers will lose unmarked story in episodes 3 and 6.",
    "Viewers will get useless buttons in episodes 4 and 6.",
    "There are no markers in episode 5.",
  ]
  tab.click("Close")
  tab.click("Mark the scene as story")
  open_episode(tab, 4)
  tab.click("Close the gap")
  open_episode(tab, 6)
  tab.click("Extend it to the end")
  tab.click("Mark the scene as story")
  tab.click("Export")
  expect tab.texts(css("dialog .alert"))
    == ["There are no markers in episode 5.", "The checks found nothing wrong."]
  tab.click("Close")
  open_episode(tab, 5)
  tab.click("Add story at the playhead")
  tab.click("Export")
  expect tab.texts(css("dialog .alert")) == ["The checks found nothing wrong."]
}

test "each format downloads with the latest edit in it" {
  tab = open_tab("/")
  tab.click("Mark the scene as story")
  tab.click("Export")
  for format in ["JSON", "CSV", "WebVTT"] {
    tab.click(format)
    tab.click("Download")
  }

  files = tab.downloads()
  expect files.map(file => copy file.name) == [
    "the-lamplighter-markers.json", "the-lamplighter-markers.csv", "the-lamplighter-episode-3.vtt",
  ]
  expect files[0].text().contains(`"end": 14184`)
  expect files[1].text().contains("3,The Drowned Bell,story,09:51:00,10:15:00,14184,14760,")
  expect files[2].text().lines().filter(line => line.contains("-->")) == [
    "00:00:00.000 --> 00:01:12.000",
    "00:09:16.000 --> 00:09:51.000",
    "00:10:15.000 --> 00:10:40.000",
  ]
}

test "the export warns of a recap that's only marked as titles" {
  tab = open_tab("/")
  tab.press_in("Recap 0:00–0:30", "enter")
  tab.type("Kind", "Titles")
  tab.click("Export")
  expect tab.texts(css("dialog .alert"))[1]
    == "Viewers may miss a recap that isn't marked as one in episode 3."
}

test "the export doesn't give the all-clear to skips that it couldn't check" {
  tab = open_season(Season("Show", "One", 1000))
  tab.click("Add titles at the playhead")
  tab.click("Export")
  expect tab.texts(css("dialog .alert")) == [
    "Some skips in episode 1 have no scene log, so only story that you've marked is safe there.",
  ]
}
