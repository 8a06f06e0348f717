import json
import test_tabs { BrowserTab, css, role }
import ../page {
  choose_command, choose_log, enter, journey, markers, offer_log, open_episode, open_project,
  open_season, save_elsewhere, saved, standings, totals,
}
import ../rules/frames { seconds }
import ../rules/helpers { cutting_room_file, marker, three_episodes, with_value }
import ../rules/viewer { Persona }

with test_tabs

const mark_box = "Mark unmarked episodes from the log"

fn after_importing(file: Str) -> BrowserTab {
  tab = open_season(three_episodes())
  offer_log(tab, file)
  tab.click("Import")
  tab
}

fn cells(tab: BrowserTab) -> List<Text> { tab.texts(css(".arrivals tbody td")) }

fn complaints(tab: BrowserTab) -> List<Text> { tab.texts(css(".complaints li")) }

fn bad_rows(tab: BrowserTab) -> List<Text> { tab.texts(css(".complaints b")) }

fn named(rows: [Int]) -> List<Text> { rows.map(row => "Row {row}:") }

fn cautions(tab: BrowserTab) -> List<Text> {
  tab.click("Export")
  found = tab.texts(css("dialog .alert"))
  tab.click("Close")
  found
}

test "the dialog shows what each episode would become, and one Undo takes the import back" {
  tab = open_season(three_episodes())
  expect standings(tab) == ["Unmarked", "Unmarked", "Unchecked"]
  offer_log(tab, cutting_room_file)
  expect tab.is_checked(mark_box)
    and cells(tab) == [
      "3. Three",
      "10:00",
      "7",
      "Loses 24 s of story. Has an incomplete recap.",
      "4. Low Tide New",
      "12:00 and 12 frames",
      "5",
      "None.",
    ]
  expect saved(tab) == three_episodes()

  tab.click("Import")
  expect tab.is_visible("Imported the scene log for 2 episodes.")
  expect standings(tab) == ["Unmarked", "Unmarked", "2", "✓"]
  expect tab.texts(css(".episodes b")) == ["One", "Two", "Three", "Low Tide"]
  expect markers(tab) == ["Recap 0:00–0:30", "Titles 0:30–1:10", "Credits 8:30–10:00"]
  expect tab.texts(css(".screen .name-card > *")) == ["Titles", "Main titles"]
  open_episode(tab, 4)
  expect markers(tab)
    == ["Recap 0:00–0:40", "Titles 0:40–1:20", "Credits 11:00–12:00", "Story 1:20–11:00"]
  tab.click("Third in a row")
  expect journey(tab)[0] == "Auto-skips recap & intro 0:00–1:20" and totals(tab)[2] == "None"
  tab.click("Late starter")
  expect journey(tab)[0] == "Skip recap & intro 0:00–1:20"
  expect cautions(tab).last() == "There are no markers in episodes 1 and 2."

  tab.click("Undo")
  expect saved(tab) == three_episodes() and tab.is_disabled("Undo")
}

test "with the box cleared, a new episode gets its log and no markers" {
  tab = open_season(three_episodes())
  offer_log(tab, cutting_room_file)
  tab.click(mark_box)
  expect cells(tab).last() == "None. It has no markers."
  tab.click("Import")
  expect standings(tab)[3] == "Unmarked" and saved(tab).episode(4).scenes.size == 5
}

test "the first frame can be corrected without choosing the file again" {
  tab = open_season(three_episodes())
  offer_log(tab, cutting_room_file, first_frame: none)
  expect tab.value("First frame") == "00:00:00:00" and tab.is_disabled("Import")
  expect bad_rows(tab) == named([2, 3, 4, 5, 6, 7, 8])
  expect complaints(tab)[6] == "Row 8: It runs 600 min past the end of episode 3."
  tab.type("First frame", "10:00:00:01")
  expect bad_rows(tab) == named([2, 9]) and tab.is_disabled("Import")
  tab.type("First frame", "10:00:00")
  expect tab.is_disabled("Import")
    and tab.texts(role(:alert))
      == ["Give the first frame as hours, minutes, seconds and frames, such as 10:00:00:00."]
  tab.type("First frame", "10:00:00:00")
  expect complaints(tab) == [] and tab.count(role(:alert)) == 0 and tab.is_enabled("Import")
}

test "a refused file changes nothing, and can be chosen again once it's mended" {
  tab = open_season(three_episodes())
  offer_log(
    tab,
    with_value(with_value(cutting_room_file, 13, "in", "10:10:59:23"), 5, "retells", "1"),
  )
  expect tab.is_disabled("Import")
    and complaints(tab) == [
      "Row 5: Only a recap can retell episodes.",
      "Row 12: It shares a frame with row 13.",
      "Row 13: It shares a frame with row 12.",
    ]
  choose_log(tab, cutting_room_file)
  expect complaints(tab) == [] and tab.is_enabled("Import")
  choose_log(tab, [0xff, 0xfe, 0xe9])
  expect tab.is_disabled("Import") and tab.has_text(role(:alert), "couldn't be read as text")
  tab.click("Cancel")
  expect saved(tab) == three_episodes() and tab.is_disabled("Undo")
}

test "a second import changes nothing, and a shorter log takes the place of the first" {
  tab = after_importing("\u{feff}{cutting_room_file.replace("\n", "\r\n")}")
  once = saved(tab)
  offer_log(tab, cutting_room_file)
  tab.click("Import")
  expect saved(tab) == once
  tab.click("Undo")
  expect saved(tab) == three_episodes()
  tab.click("Redo")

  offer_log(tab, "{cutting_room_file.lines()[0]}\n{cutting_room_file.lines()[4]}")
  expect cells(tab) == ["3. Three", "10:00", "1", "None. Some skips are unchecked."]
  tab.click("Import")
  expect standings(tab)[2..] == ["Unchecked", "✓"] and totals(tab)[2] == "Unknown"
  expect saved(tab).episode(3).scenes.map(scene => copy scene.name) == ["Ashore, at last"]
  expect saved(tab).episode(4) == once.episode(4)
}

test "an import keeps the markers that another tab has made, whether or not this one has heard" {
  tab = open_season(three_episodes())
  offer_log(tab, cutting_room_file)
  var theirs = three_episodes()
  theirs.add_episode("Theirs", 20_000)
  var fourth = copy theirs.episode(4)
  fourth.add(marker(:story, 0, 10))
  theirs.put(fourth)
  save_elsewhere(tab, theirs, is_heard: each(true, false))
  tab.click("Import")
  now = saved(tab).episode(4)
  expect (now.title, Int(now.length), now.scenes.size) == ("Theirs", 20_000, 5)
  expect now.markers == fourth.markers
}

test "a file that another tab's save has made unfit is refused after all" {
  tab = open_season(three_episodes())
  offer_log(tab, cutting_room_file)
  theirs = Season("Theirs", "One", 1000)
  save_elsewhere(tab, theirs, is_heard: false)
  tab.click("Import")
  expect saved(tab) == theirs and tab.is_disabled("Import")
  expect complaints(tab)[0] == "Row 2: Episode 3 would leave episode 2 missing."
}

fn findings(tab: BrowserTab) -> List<Text> { tab.texts(css(".here b")) }

fn is_incomplete(tab: BrowserTab) -> Bool { findings(tab).has("Incomplete recap") }

// What the exported JSON asks a viewer to have seen, for episode 3's first skip.
fn exported_needs(tab: BrowserTab) -> List<Int> {
  tab.click("Export")
  tab.click("Download")
  tab.click("Close")
  exported = json.parse((tab.downloads().last() else panic("nothing was downloaded")).text())
  exported.at("episodes")
    .item(2)
    .at("skips")
    .item(0)
    .at("automatic")
    .at("has_seen").decode<List<Int>>()
}

test "skips go by an incomplete recap's marker, until it's made to cover what the log says" {
  warning = "Viewers may miss what they haven't seen, because of an incomplete recap in episode 3."
  tab = after_importing(cutting_room_file)
  expect findings(tab) == ["Lost story", "Incomplete recap"] and cautions(tab).has(warning)
  expect tab.has_text(css(".here li:last-child"), "also retells episode 1,")
  tab.click("Has seen episode 2")
  tab.click("3rd+")
  expect journey(tab)[0] == "Auto-skips recap & intro 0:00–1:10" and exported_needs(tab) == [2]

  tab.click("Cover what the log says")
  expect saved(tab).episode(3).markers[0] == marker(:recap, 0, 720, covers: [1, 2])
  expect journey(tab)[0] == "Skip recap & intro 0:00–1:10" and exported_needs(tab) == [1, 2]
  expect findings(tab) == ["Lost story"] and not cautions(tab).has(warning)
}

test "a recap is only incomplete while it skips a frame that retells something else" {
  tab = after_importing(cutting_room_file)
  tab.press_in("Recap 0:00–0:30", "enter")
  enter(tab, "In", "0:12")
  expect not is_incomplete(tab)
  tab.click("Covers episode 1")
  expect not is_incomplete(tab)
  tab.click("Covers episode 1")
  tab.click("In a frame earlier")
  expect is_incomplete(tab)

  enter(tab, "In", "0:00")
  tab.click("Add story at the playhead")
  enter(tab, "Out", "0:12")
  expect markers(tab).last() == "Story 0:00–0:12" and not is_incomplete(tab)
  tab.click("Delete marker")
  expect is_incomplete(tab)

  tab.press_in("Recap 0:00–0:30", "enter")
  tab.click("Covers episode 2")
  expect findings(tab) == ["Lost story", "Note"]
  expect tab.has_text(css(".here li:last-child"), "doesn't say which episodes it covers")
}

test "everyone gets a button for a recap that the log says too little about" {
  tab = after_importing(with_value(cutting_room_file, 10, "retells", ""))
  open_episode(tab, 4)
  for persona in Persona.all {
    tab.click(persona.label)
    expect journey(tab)[0] == "Skip recap & intro 0:00–1:20"
  }
}

test "a frame that's left between two logged recaps makes one useless button" {
  tab = open_season(three_episodes())
  offer_log(tab, with_value(cutting_room_file, 10, "in", "10:00:15:01"))
  expect cells(tab).last() == "Has 1 useless button."
  tab.click("Import")
  open_episode(tab, 4)
  expect markers(tab)[..2] == ["Recap 0:00–0:15", "Recap 0:15–0:40"]
  expect tab.texts(css(".explanation"))
    == ["A gap of 1 frame splits one skip into two, so viewers have to press twice."]
}

test "what's retold outlasts a reload and a project file, and an older file still opens" {
  tab = after_importing(cutting_room_file)
  tab.reload()
  expect is_incomplete(tab) and tab.count(css(".screen .name-card")) == 1
  choose_command(tab, "Save a project file")

  older = """
    \{"show": "Older", "episodes": [
      \{"number": 1, "title": "One", "length": 720},
      \{"number": 2, "title": "Two", "length": 720},
      \{"number": 3, "title": "Three", "length": 720,
       "scenes": [\{"kind": "recap", "span": \{"start": 0, "end": 720}, "name": "Recap of episode 1", "backdrop": "cave", "lines": []}],
       "markers": [\{"kind": "recap", "span": \{"start": 0, "end": 720}, "covers": [2]}]}]}
    """
  open_project(tab, older)
  tab.click("Replace it")
  expect standings(tab) == ["Unmarked", "Unmarked", "✓"]
  open_project(tab, tab.downloads()[0].text())
  tab.click("Replace it")
  open_episode(tab, 3)
  expect is_incomplete(tab)
}

// Each episode has 60 touching scenes of 42 seconds.
fn long_file(episodes: Int) -> Text {
  var file = "episode,kind,in,out,name,retells\n"
  for number in 1..=episodes {
    for i in 0..60 {
      (kind, retells): (Str, Text) = match i {
        0 if number > 1 => ("recap", "{number - 1}")
        1 => ("titles", "")
        59 => ("credits", "")
        else => ("story", "")
      }

      (start, end) = (42 * i, 42 * (i + 1))
      file.add(
        "{number},{kind},10:{start / 60}:{start % 60}:0,10:{end / 60}:{end % 60}:0,Scene {i},{retells}\n"
      )
    }
  }

  file
}

// How many of the buttons are wholly inside their box, which has to be in the window.
fn buttons_in_view(tab: BrowserTab, selector: Str) -> Int {
  box = tab.bounding_box(css(selector))
  expect box.x + box.width <= 1440.0 and box.y + box.height <= 900.0
  tab.bounding_boxes(css("{selector} > button")).count(button => {
    button.x >= box.x
      and button.y >= box.y
      and button.x + button.width <= box.x + box.width + 0.5
      and button.y + button.height <= box.y + box.height + 0.5
  })
}

test "a season of 24 episodes imports clean, and all of its numbers show at 1440 by 900" {
  set_time_limit(2m)
  tab = open_season(Season("Show", "One", 42 * 60 * 24))
  tab.resize(1440, 900)
  offer_log(tab, long_file(24))
  tab.click("Import")
  expect standings(tab).size == 24 and standings(tab).all(standing => standing == "✓")
  open_episode(tab, 24)
  before = tab.bounding_box(css(".tracks"))
  tab.press_in("Recap 0:00–0:42", "enter")
  expect tab.texts(css(".covers [aria-pressed=true]")) == ["23"]
  expect buttons_in_view(tab, ".covers .chips") == 23 and buttons_in_view(tab, ".seen") == 24
  expect tab.bounding_box(css(".tracks")) == before
}

test "on a phone, every episode's row fits in the dialog" {
  tab = open_season(three_episodes())
  tab.resize(each(320, 390, 700), 800)
  offer_log(tab, cutting_room_file)
  expect cells(tab).size == 8
  expect not tab.overflows_horizontally(css(".arrivals"))
    and not tab.overflows_horizontally(css("dialog"))
}

const cold_open = "2,story,00:00:00:00,00:00:30:00,Cold open"
const main_titles = "2,titles,00:00:30:00,00:01:10:00,Main titles"
const third_episode = "3,story,00:00:00:00,00:45:00:00,The search"

fn offer_rows(tab: BrowserTab, rows: [Str]) {
  offer_log(tab, "episode,kind,in,out,name\n{rows.join("\n")}", first_frame: none)
}

test "a new episode's log that stops at its titles or a recap is refused, for that row alone" {
  season = Season("Show", "One", seconds(45 * 60))
  tab = open_season(season)
  last = main_titles.replace("titles,", "{each("titles", "recap")},")
  for (rows, row) in [([cold_open, last[..]], 3), ([last[..], cold_open], 2)] {
    offer_rows(tab, rows + [third_episode])
    for _ in 0..2 {
      expect tab.is_disabled("Import")
        and complaints(tab) == [
          "Row {row}: It's the last scene of a new episode, which can't end on a recap or titles. Log episode 2 to its end, or first add it with its length.",
        ]
      tab.click(mark_box)
    }

    tab.click("Cancel")
  }

  expect saved(tab) == season and tab.is_disabled("Undo")
}

test "that log imports once it goes on to the end, or once its episode has been added" {
  tab = open_season(Season("Show", "One", seconds(45 * 60)))
  var rows: List<Str> = [cold_open, main_titles, third_episode]
  if each(true, false) {
    rows.push("2,story,00:01:10:00,00:45:00:00,The rest")
  } else {
    tab.click("Add an episode")
    tab.type("Length", "45:00")
    tab.click("Add")
  }

  offer_rows(tab, rows)
  tab.click("Import")
  open_episode(tab, 2)
  expect saved(tab).episodes.map(episode => Int(episode.length)) == [64_800, 64_800, 64_800]
  expect journey(tab) == ["Skip intro 0:30–1:10"]
}
