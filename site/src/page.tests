// Steps and readings that the page's tests share.
import json
import test_tabs { BrowserTab, css, open_blank_tab }
import ./rules/season { Season }
import ./rules/timecode

// Opens the page as if this season had been saved by an earlier visit.
pub fn open_season(season: Season) -> BrowserTab {
  tab = open_blank_tab()
  save_elsewhere(tab, season)
  tab.visit("/")
  tab
}

pub fn saved_text(tab: BrowserTab) -> Text? { tab.stored(:local, "season") }

pub fn saved(tab: BrowserTab) -> Season {
  json.decode<Season>(saved_text(tab) else panic("nothing is saved"))
}

// Saves this season as another tab would. If it isn't heard, the page gets no event about it.
pub fn save_elsewhere(tab: BrowserTab, season: Season, is_heard: Bool = true) {
  tab.store(:local, "season", json.encode(season), is_heard: is_heard)
}

// Whether the page says that a change gave way to another tab's.
pub fn says_dropped(tab: BrowserTab) -> Bool {
  tab.count(css(".toast"), showing: "your change was dropped") > 0
}

pub fn position(tab: BrowserTab) -> Text { tab.texts(css(".position b"))[0] }

// The same, as a number of frames.
pub fn playhead(tab: BrowserTab) -> Int { timecode.read(position(tab)) else panic("no timecode") }

// What the viewer is being offered on their screen.
pub fn offered(tab: BrowserTab) -> List<Text> { tab.texts(css(".offer > *")) }

pub fn open_episode(tab: BrowserTab, number: Int) {
  tab.click(css(".episodes li:nth-child({number}) > button"))
}

pub fn current_episode(tab: BrowserTab) -> Text {
  tab.texts(css(".episodes [aria-current=true] b"))[0]
}

// The episode's skips, as they're listed for the viewer.
pub fn journey(tab: BrowserTab) -> List<Text> {
  times = tab.texts(css(".journey time"))
  headlines = tab.texts(css(".journey b"))
  List.filled_by(times.size, i => "{headlines[i]} {times[i]}")
}

pub fn totals(tab: BrowserTab) -> List<Text> { tab.texts(css(".totals dd")) }

pub fn standings(tab: BrowserTab) -> List<Text> { tab.texts(css(".standing")) }

const tracks = css(".tracks")

// Points at a time in the timeline, which has to be showing from `from` to `to`. All are seconds.
pub fn point_at_time(tab: BrowserTab, row: Str, second: F64, from: F64 = 0.0, to: F64 = 640.0) {
  (all, within) = (tab.bounding_box(tracks), tab.bounding_box(css(".tracks {row}")))
  tab.point_at(
    tracks,
    (second - from) / (to - from) * all.width,
    within.y - all.y + within.height / 2.0,
  )
}

// The seconds at which each match starts and ends, going by where it's drawn.
pub fn drawn_times(
  tab: BrowserTab,
  selector: Str,
  from: F64 = 0.0,
  to: F64 = 640.0,
) -> List<(Int, Int)> {
  all = tab.bounding_box(tracks)
  tab.bounding_boxes(css(".tracks {selector}")).map(box => {
    start = from + (box.x - all.x) / all.width * (to - from)
    end = start + box.width / all.width * (to - from)
    (start.round().to_int_clamped(0, 9999), end.round().to_int_clamped(0, 9999))
  })
}

// Every marker on the timeline, from the top lane down, as a screen reader would name it.
pub fn markers(tab: BrowserTab) -> List<Text> {
  var names = List<Text>()
  for kind in ["recap", "titles", "credits", "story"] {
    slots = ".lane[data-kind={kind}] > .slot"
    for i in 0..tab.count(css(slots)) {
      names.push(tab.name_of(css("{slots}:nth-child({i + 1}) > .marker")))
    }
  }

  names
}

// Types in a field, and presses Enter.
pub fn enter(tab: BrowserTab, field: Str, text: Str) {
  tab.type(field, text)
  tab.press("enter")
}

// Chooses from the menu under the show's name.
pub fn choose_command(tab: BrowserTab, command: Str) {
  tab.click("Season")
  tab.click(command)
}

// Chooses a project file with this text. The page may then ask before it replaces the season.
pub fn open_project(tab: BrowserTab, text: Str) {
  tab.add_file("mine.json", "application/json", text.bytes)
  tab.click("Season")
  tab.type(css(".commands input[type=file]"), "mine.json")
}

pub fn choose_log(tab: BrowserTab, file: [u8]) {
  tab.add_file("log.csv", "text/csv", file)
  tab.type(css("dialog input[type=file]"), "log.csv")
}

// Opens the import dialog on this file, without confirming it.
pub fn offer_log(tab: BrowserTab, file: Str, first_frame: Str? = "10:00:00:00") {
  choose_command(tab, "Import a scene log…")
  choose_log(tab, file)
  if first_frame is some(typed) { tab.type("First frame", typed) }
}
