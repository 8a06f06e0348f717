// Turns a sheet's rows into a log for each of its episodes, or says what's wrong with every bad
// one.
import ./episode { Kind, Scene }
import ./frames { Frame, Span }
import ./season { Season }
import ./sheet { Complaint, Row, Sheet }
import ./timecode

// `title` is only used if the episode is new.
pub data Log { number: Int, title: Text, scenes: List<Scene> }

// The complaints are in the order of their rows.
pub data Refusal { complaints: List<Complaint> }

// A value is none if it couldn't be read. The rest of such a row is still checked, so that mending
// one mistake doesn't bring another to light. The times are as the file has them.
data Entry { row: Row, number: Int?, kind: Kind?, start: Frame?, end: Frame?, retells: List<Int>? }

// Every recap and all titles have more of the episode after them.
spec fn goes_past_its_opening(scenes: [Scene]) -> Bool {
  every scene in scenes {
    scene.kind is :story | :credits or any later in scenes { later.span.end > scene.span.end }
  }
}

// The logs are in the order of their episodes, and their scenes in the order that they play.
pub fn read(sheet: Sheet, first_frame: Frame, season: Season) -> List<Log> {
  // A new episode ends where its log does, and a skip that reaches the end leaves the episode.
  claim if succeeds {
    every log in result { season.has(log.number) or goes_past_its_opening(log.scenes) }
  }

  entries = sheet.rows.map(entry_from)
  var by_episode = Map<Int, List<Entry>>()
  for entry in entries {
    by_episode.get_or_insert(entry.number else continue, []).push(entry)
  }

  var first_missing = season.episodes.size + 1
  while by_episode.has(first_missing) { first_missing += 1 }

  var complaints = copy sheet.complaints
  for entry in entries {
    for reason in value_faults(entry) + time_faults(entry, first_frame, season) {
      complaints.push(Complaint { row: entry.row.number, reason })
    }
  }

  for number, own in by_episode {
    invariant not complaints.is_empty() or every done, theirs in by_episode {
      _rest.has(done) or season.has(done) or not has_early_ending(theirs)
    }

    complaints.append(episode_faults(number, own, not season.has(number), first_missing))
  }

  if not complaints.is_empty() {
    fail Refusal { complaints: complaints.sorted_by(complaint => complaint.row) }
  }

  by_episode.keys().sorted().map(number => log_from(number, by_episode[number], first_frame))
}

fn entry_from(row: Row) -> Entry {
  Entry {
    row,
    number: episode_number(row.episode),
    kind: Kind.from_name(row.kind.lower_ascii()),
    start: timecode.read_in_full(row.start),
    end: timecode.read_in_full(row.end),
    retells: episode_numbers(row.retells),
  }
}

fn episode_number(text: Str) -> Int? {
  number = try text.parse_digits(10)
  if number >= 1 { number } else { none }
}

fn episode_numbers(text: Str) -> List<Int>? {
  var numbers = Set<Int>()
  for word in text.words() { numbers.add(try episode_number(word)) }
  numbers.keys().sorted()
}

fn value_faults(entry: Entry) -> List<Text> {
  row = entry.row
  var faults = List<Text>()
  if entry.number is none {
    faults.push(misread("episode", row.episode, "a number from 1 up"))
  }

  if entry.kind is none {
    faults.push(misread("kind", row.kind, "recap, titles, credits or story"))
  }

  if entry.start is none {
    faults.push(misread("in", row.start, wanted_time(row.start)))
  }

  if entry.end is none { faults.push(misread("out", row.end, wanted_time(row.end))) }
  if retells_fault(entry) is some(fault) { faults.push(fault) }
  faults
}

fn misread(column: Str, value: Str, wanted: Str) -> Text {
  found = if value.is_empty() { "blank" } else { "“{value}”" }
  "Its {column} is {found}, but has to be {wanted}."
}

// A time with all four parts is most likely from a log that has more frames to a second.
fn wanted_time(value: Str) -> Text {
  if value.split(':').list().size != 4 { return "hours:minutes:seconds:frames" }
  "a time within 24 hours, at {frames.per_second} frames to a second"
}

fn retells_fault(entry: Entry) -> Text? {
  if entry.row.retells.is_empty() { return none }
  if entry.kind is some(kind) and kind != :recap { return "Only a recap can retell episodes." }
  retells = entry.retells
    else return misread("retells", entry.row.retells, "episodes' numbers with spaces between")
  (latest, number) = (try retells.max(), try entry.number)
  if latest < number { return none }
  "It retells episode {latest}, which doesn't come before episode {number}."
}

// A new episode lasts as long as its scenes do, so none of those can run past its end.
fn time_faults(entry: Entry, first_frame: Frame, season: Season) -> List<Text> {
  var faults = List<Text>()
  if entry.start is some(start) and entry.end is some(end) and end <= start {
    faults.push("It has no frames, since its out isn't after its in.")
  }

  if entry.start is some(start) and start < first_frame {
    faults.push("It starts {timecode.duration(first_frame - start)} before the first frame.")
  }

  if entry.end is some(end) and entry.number is some(number) and season.has(number) {
    excess = end - first_frame - season.episode(number).length
    if excess > 0 {
      faults.push("It runs {timecode.duration(excess)} past the end of episode {number}.")
    }
  }

  faults
}

fn Entry.times(self) -> Span? { frames.span(try @start, try @end) }

fn Entry.shares_a_frame_with(self, other: Entry) -> Bool {
  @row.number != other.row.number
    and @times() is some(mine)
    and other.times() is some(theirs)
    and mine.overlaps(theirs)
}

// A log can't say that it's unfinished, but no episode ends on a recap or titles. While one of its
// rows has no times, there's no telling which scene is last.
fn Entry.ends_too_early(self, entries: [Entry]) -> Bool {
  @kind is some(:recap | :titles)
    and @times() is some(mine)
    and entries.all(other => other.times() is some(theirs) and theirs.end <= mine.end)
}

spec fn has_early_ending(entries: [Entry]) -> Bool {
  any entry in entries { entry.ends_too_early(entries) }
}

// What's wrong with an episode's rows when they're taken together.
fn episode_faults(
  number: Int,
  entries: [Entry],
  is_new: Bool,
  first_missing: Int,
) -> List<Complaint> {
  claim if is_new and has_early_ending(entries) { not result.is_empty() }

  var faults = List<Complaint>()
  for at, entry in entries {
    invariant not is_new
      or not faults.is_empty()
      or every done in entries[..at] { not done.ends_too_early(entries) }

    row = entry.row.number
    if number > first_missing {
      reason = "Episode {number} would leave episode {first_missing} missing."
      faults.push(Complaint { row, reason })
    } else if is_new and entry.ends_too_early(entries) {
      reason = "It's the last scene of a new episode, which can't end on a recap or titles. Log episode {number} to its end, or first add it with its length."
      faults.push(Complaint { row, reason })
    }

    if entries.first_where(other => entry.shares_a_frame_with(other)) is some(other) {
      faults.push(Complaint { row, reason: "It shares a frame with row {other.row.number}." })
    }
  }

  faults
}

fn log_from(number: Int, entries: [Entry], first_frame: Frame) -> Log {
  claim result.number == number
  claim has_early_ending(entries) or goes_past_its_opening(result.scenes)

  scenes = entries.map(entry => entry.scene(first_frame) else panic("its row would be refused"))
  Log {
    number,
    title: entries.first_where(entry => not entry.row.title.is_empty())?.row.title else "Untitled",
    scenes: scenes.sorted_by(scene => scene.span.start),
  }
}

fn Entry.scene(self, first_frame: Frame) -> Scene? {
  times = try @times()
  Scene {
    kind: try @kind,
    span: try frames.span(times.start - first_frame, times.end - first_frame),
    name: @row.name,
    retells: try @retells,
    has_artwork: false,
  }
}
