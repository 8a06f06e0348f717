import json
import test_tabs { BrowserTab, css, open_tab, role }
import ../page { enter, open_episode, open_season, saved_text, standings }
import ../rules/helpers { Plan, logged, low_water, one_episode, season_of, timed }
import ../rules/season { Season }

with test_tabs

test "the export warns of what's left to mend, until it's mended" {
  tab = open_tab("/")
  tab.click("Export")
  expect tab.texts(css("dialog .alert")) == [
    "Viewers will lose unmarked story in episodes 3 and 6.",
    "Viewers will get useless buttons in episodes 4 and 6.",
    "There are no markers in episode 5.",
  ]
  tab.click("Close")
  tab.click("Mark the scene as story")
  open_episode(tab, 4)
  tab.click("Close the gap")
  open_episode(tab, 6)
  tab.click("Extend it to the end")
  tab.click("Mark the scene as story")
  tab.click("Export")
  expect tab.texts(css("dialog .alert")) == ["There are no markers in episode 5."]
  tab.click("Close")
  open_episode(tab, 5)
  tab.click("Add story at the playhead")
  tab.click("Export")
  expect tab.texts(css("dialog .alert")) == ["The checks found nothing wrong."]
}

test "each format downloads with the latest edit in it" {
  tab = open_tab("/")
  tab.click("Mark the scene as story")
  tab.click("Export")
  for format in ["JSON", "CSV", "WebVTT"] {
    tab.click(format)
    tab.click("Download")
  }

  files = tab.downloads()
  expect files.map(file => copy file.name) == [
    "the-lamplighter-markers.json", "the-lamplighter-markers.csv", "the-lamplighter-episode-3.vtt",
  ]
  expect files[0].text().contains(`"end": 14184`)
  expect files[1].text().contains("3,The Drowned Bell,story,09:51:00,10:15:00,14184,14760,")
  expect files[2].text().lines().filter(line => line.contains("-->")) == [
    "00:00:00.000 --> 00:01:12.000",
    "00:09:16.000 --> 00:09:51.000",
    "00:10:15.000 --> 00:10:40.000",
  ]
}

test "the export warns of a recap that's only marked as titles" {
  tab = open_tab("/")
  tab.press_in("Recap 0:00–0:30", "enter")
  tab.type("Kind", "Titles")
  tab.click("Export")
  expect tab.texts(css("dialog .alert"))[1]
    == "Viewers may miss a recap that isn't marked as one in episode 3."
}

test "the export doesn't give the all-clear to skips that it couldn't check" {
  tab = open_season(Season("Show", "One", 1000))
  tab.click("Add titles at the playhead")
  tab.click("Export")
  expect tab.texts(css("dialog .alert")) == [
    "Some skips in episode 1 have no scene log, so only story that you've marked is safe there.",
  ]
}

test "the list and the export agree on every way that an episode can stand" {
  titles = timed(:titles, "0:00", "0:40")
  tab = open_season(season_of([
    Plan {},
    Plan { markers: [titles], scenes: [logged(:story, "0:00", "0:40")] },
    Plan { markers: [titles], scenes: [logged(:recap, "0:00", "0:40")] },
    Plan {
      markers: [timed(:recap, "0:00", "0:40", covers: [1])],
      scenes: [logged(:recap, "0:00", "0:40", retells: [1, 2])],
    },
    Plan { markers: [timed(:titles, "0:00", "0:04")] },
    Plan { markers: [titles] },
  ]))
  expect standings(tab) == ["Unmarked", "1", "1", "1", "1", "Unchecked"]
  tab.click("Export")
  expect tab.texts(css("dialog .alert")) == [
    "Viewers will lose unmarked story in episode 2.",
    "Viewers may miss a recap that isn't marked as one in episode 3.",
    "Viewers may miss what they haven't seen, because of an incomplete recap in episode 4.",
    "Viewers will get useless buttons in episode 5.",
    "There are no markers in episode 1.",
    "Some skips in episodes 5 and 6 have no scene log, so only story that you've marked is safe there.",
  ]
}

fn shown(tab: BrowserTab) -> Text { tab.texts(css("dialog pre"))[0] }

fn panel_alerts(tab: BrowserTab) -> List<Text> { tab.texts(css("[role=tabpanel] .alert")) }

// Downloads the open tab's file, and reads the starts and ends of one episode's skips from it.
fn downloaded_skips(tab: BrowserTab, number: Int) -> List<(Int, Int)> {
  tab.click("Download")
  file = tab.downloads().last() else panic("nothing was downloaded")
  document = json.parse(file.text())
  document.at("episodes")
    .item(number - 1)
    .at("skips")
    .items()
    .map(skip => (skip.at("start").int(), skip.at("end").int()))
}

test "the file in whole seconds is what its tab shows, and exporting it changes nothing" {
  tab = open_season(low_water())
  before = saved_text(tab)
  tab.click("Export")
  expect tab.texts(role(:tab)) == ["JSON", "CSV", "WebVTT", "Whole seconds"]
  tab.click("Whole seconds")
  expect downloaded_skips(tab, 1) == [(30, 71), (541, 600)] and panel_alerts(tab) == []
  file = tab.downloads()[0]
  expect file.name == "low-water-seconds.json" and file.text() == whole_seconds.as_json(low_water())
  expect shown(tab).words().list() == file.text().words().list()

  tab.click("JSON")
  expect downloaded_skips(tab, 1)[0] == (731, 1692)
  expect tab.downloads()[1].text() == exports.as_json(low_water())
  tab.click("Close")
  expect tab.is_disabled("Undo") and saved_text(tab) == before
  open_episode(tab, 1)
  tab.press_in("Titles 0:30–1:10", "enter")
  expect (tab.value("In"), tab.value("Out")) == ("00:30:11", "01:10:12")
}

test "only the tab for whole seconds says that short skips are left out, until none is" {
  tab = open_season(low_water(third: [
    timed(:titles, "02:00:02", "02:00:10"), timed(:titles, "04:00:13", "04:01:11"),
  ]))
  tab.click("Export")
  expect downloaded_skips(tab, 3) == [(2882, 2890), (5773, 5795)] and panel_alerts(tab) == []
  tab.click("Whole seconds")
  expect downloaded_skips(tab, 3) == []
  expect panel_alerts(tab)
    == ["Skips that are too short for whole seconds are left out of episode 3."]
  tab.click("Close")

  open_episode(tab, 3)
  tab.press_in("Titles 2:00–2:00", "enter")
  enter(tab, "Out", "02:00:12")
  tab.press_in("Titles 4:00–4:01", "enter")
  tab.press("delete")
  tab.click("Export")
  tab.click("Whole seconds")
  expect downloaded_skips(tab, 3) == [(120, 121)] and panel_alerts(tab) == []
}

test "a skip that logged story leaves no whole second for is left out, and the tab says so" {
  log = [
    logged(:story, "00:00:00", "02:00:05"),
    logged(:titles, "02:00:05", "02:01:20"),
    logged(:story, "02:01:20", "10:00:00"),
  ]
  tab = open_season(one_episode([timed(:titles, "02:00:05", "02:01:20")], scenes: log))
  tab.click("Export")
  tab.click("Whole seconds")
  expect downloaded_skips(tab, 1) == []
  expect panel_alerts(tab)
    == ["Skips that are too short for whole seconds are left out of episode 1."]
}

test "the sample in whole seconds has the same warnings as in frames" {
  tab = open_tab("/")
  tab.click("Export")
  warnings = tab.texts(css("dialog .alert"))
  tab.click("Whole seconds")
  expect tab.texts(css("dialog .alert")) == warnings
    and warnings[0] == "Viewers will lose unmarked story in episodes 3 and 6."
  expect downloaded_skips(tab, 1) == [(65, 107), (580, 640)]
  expect downloaded_skips(tab, 4) == [(0, 29), (30, 72), (590, 625), (645, 670)]
  expect [2, 3, 5, 6].map(number => downloaded_skips(tab, number))
    == [[(0, 72), (550, 610)], [(0, 72), (556, 640)], [], [(0, 48), (89, 140), (690, 748)]]
  file = tab.downloads()[0]
  expect file.name == "the-lamplighter-seconds.json"
  expect json.parse(file.text()).at("episodes").item(0).at("seconds").int() == 640
}

test "on a phone, all four tabs can be read and chosen" {
  tab = open_tab("/")
  tab.resize(each(320, 390), 844)
  tab.click("Export")
  row = tab.bounding_box(css("[role=tablist]"))
  expect not tab.overflows_horizontally(css("[role=tablist]"))
    and not tab.overflows_horizontally(css("dialog"))
  for format in Format.all {
    box = tab.bounding_box(format.label)
    expect box.x >= row.x and box.x + box.width <= row.x + row.width
    expect not tab.overflows_horizontally(format.label)
    tab.click(format.label)
    expect tab.texts(css("[role=tab][aria-selected=true]")) == [format.label]
  }
}
