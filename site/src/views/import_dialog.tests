import json
import test_tabs { BrowserTab, css, role }
import ../page { journey, markers, open_episode, open_season, standings, totals }
import ../rules/helpers { cutting_room_file, three_episodes, with_value }

with test_tabs

const mark_box = "Mark unmarked episodes from the log"

fn choose_file(tab: BrowserTab, file: [u8]) {
  tab.add_file("log.csv", "text/csv", file)
  tab.type(css("dialog input[type=file]"), "log.csv")
}

fn offer(tab: BrowserTab, file: Str, first_frame: Str? = "10:00:00:00") {
  tab.click("Season")
  tab.click("Import a scene log…")
  choose_file(tab, file)
  if first_frame is some(typed) { tab.type("First frame", typed) }
}

fn after_importing(file: Str) -> BrowserTab {
  tab = open_season(three_episodes())
  offer(tab, file)
  tab.click("Import")
  tab
}

fn cells(tab: BrowserTab) -> List<Text> { tab.texts(css(".arrivals tbody td")) }

fn complaints(tab: BrowserTab) -> List<Text> { tab.texts(css(".complaints li")) }

fn bad_rows(tab: BrowserTab) -> List<Text> { tab.texts(css(".complaints b")) }

fn named(rows: [Int]) -> List<Text> { rows.map(row => "Row {row}:") }

fn saved(tab: BrowserTab) -> Season {
  json.decode<Season>(tab.stored(:local, "season") else panic("nothing is saved"))
}

fn cautions(tab: BrowserTab) -> List<Text> {
  tab.click("Export")
  found = tab.texts(css("dialog .alert"))
  tab.click("Close")
  found
}

test "the dialog shows what each episode would become, and one Undo takes the import back" {
  tab = open_season(three_episodes())
  expect standings(tab) == ["Unmarked", "Unmarked", "Unchecked"]
  offer(tab, cutting_room_file)
  expect tab.is_checked(mark_box)
    and cells(tab) == [
      "3. Three",
      "10:00",
      "7",
      "Loses 24 s of story. Has an incomplete recap.",
      "4. Low Tide New",
      "12:00 and 12 frames",
      "5",
      "None.",
    ]
  expect saved(tab) == three_episodes()

  tab.click("Import")
  expect tab.is_visible("Imported the scene log for episodes 3 and 4.")
  expect standings(tab) == ["Unmarked", "Unmarked", "2", "✓"]
  expect tab.texts(css(".episodes b")) == ["One", "Two", "Three", "Low Tide"]
  expect markers(tab) == ["Recap 0:00–0:30", "Titles 0:30–1:10", "Credits 8:30–10:00"]
  expect tab.texts(css(".screen .name-card > *")) == ["Titles", "Main titles"]
  open_episode(tab, 4)
  expect markers(tab)
    == ["Recap 0:00–0:40", "Titles 0:40–1:20", "Credits 11:00–12:00", "Story 1:20–11:00"]
  tab.click("Third in a row")
  expect journey(tab)[0] == "Auto-skips recap & intro 0:00–1:20" and totals(tab)[2] == "None"
  tab.click("Late starter")
  expect journey(tab)[0] == "Skip recap & intro 0:00–1:20"
  expect cautions(tab).last() == "There are no markers in episodes 1 and 2."

  tab.click("Undo")
  expect saved(tab) == three_episodes() and tab.is_disabled("Undo")
}

test "with the box cleared, a new episode gets its log and no markers" {
  tab = open_season(three_episodes())
  offer(tab, cutting_room_file)
  tab.click(mark_box)
  expect cells(tab).last() == "None. It has no markers."
  tab.click("Import")
  expect standings(tab)[3] == "Unmarked" and saved(tab).episode(4).scenes.size == 5
}

test "the first frame can be corrected without choosing the file again" {
  tab = open_season(three_episodes())
  offer(tab, cutting_room_file, first_frame: none)
  expect tab.value("First frame") == "00:00:00:00" and tab.is_disabled("Import")
  expect bad_rows(tab) == named([2, 3, 4, 5, 6, 7, 8])
  expect complaints(tab)[6] == "Row 8: It runs 600 min past the end of episode 3."
  tab.type("First frame", "10:00:00:01")
  expect bad_rows(tab) == named([2, 9]) and tab.is_disabled("Import")
  tab.type("First frame", "10:00:00")
  expect tab.is_disabled("Import")
    and tab.texts(role(:alert))
      == ["Give the first frame as hours, minutes, seconds and frames, such as 10:00:00:00."]
  tab.type("First frame", "10:00:00:00")
  expect complaints(tab) == [] and tab.count(role(:alert)) == 0 and tab.is_enabled("Import")
}

test "a refused file changes nothing, and can be chosen again once it's mended" {
  tab = open_season(three_episodes())
  offer(tab, with_value(with_value(cutting_room_file, 13, "in", "10:10:59:23"), 5, "retells", "1"))
  expect tab.is_disabled("Import")
    and complaints(tab) == [
      "Row 5: Only a recap can retell episodes.",
      "Row 12: It shares a frame with row 13.",
      "Row 13: It shares a frame with row 12.",
    ]
  choose_file(tab, cutting_room_file)
  expect complaints(tab) == [] and tab.is_enabled("Import")
  choose_file(tab, [0xff, 0xfe, 0xe9])
  expect tab.is_disabled("Import") and tab.has_text(role(:alert), "couldn't be read as text")
  tab.click("Cancel")
  expect saved(tab) == three_episodes() and tab.is_disabled("Undo")
}

test "a second import changes nothing, and a shorter log takes the place of the first" {
  tab = after_importing("\u{feff}{cutting_room_file.replace("\n", "\r\n")}")
  once = saved(tab)
  offer(tab, cutting_room_file)
  tab.click("Import")
  expect saved(tab) == once
  tab.click("Undo")
  expect saved(tab) == three_episodes()
  tab.click("Redo")

  offer(tab, "{cutting_room_file.lines()[0]}\n{cutting_room_file.lines()[4]}")
  expect cells(tab) == ["3. Three", "10:00", "1", "None. Some skips are unchecked."]
  tab.click("Import")
  expect standings(tab)[2..] == ["Unchecked", "✓"] and totals(tab)[2] == "Unknown"
  expect saved(tab).episode(3).scenes.map(scene => copy scene.name) == ["Ashore, at last"]
  expect saved(tab).episode(4) == once.episode(4)
}

test "an import keeps the markers that another tab has made, whether or not this one has heard" {
  tab = open_season(three_episodes())
  offer(tab, cutting_room_file)
  var theirs = three_episodes()
  theirs.add_episode("Theirs", 20_000)
  var fourth = copy theirs.episode(4)
  fourth.add(helpers.marker(:story, 0, 10))
  theirs.put(fourth)
  tab.store(:local, "season", json.encode(theirs), is_heard: each(true, false))
  tab.click("Import")
  now = saved(tab).episode(4)
  expect (now.title, Int(now.length), now.scenes.size) == ("Theirs", 20_000, 5)
  expect now.markers == fourth.markers
}

test "a file that another tab's save has made unfit is refused after all" {
  tab = open_season(three_episodes())
  offer(tab, cutting_room_file)
  theirs = Season("Theirs", "One", 1000)
  tab.store(:local, "season", json.encode(theirs), is_heard: false)
  tab.click("Import")
  expect saved(tab) == theirs and tab.is_disabled("Import")
  expect complaints(tab)[0] == "Row 2: Episode 3 would leave episode 2 missing."
}
