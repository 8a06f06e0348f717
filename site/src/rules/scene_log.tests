import ./frames { seconds }
import ./helpers { Position, cutting_room_file, ten_hours, three_episodes, with_value }

fn logs_in(file: Str) -> List<Log> { read(sheet.read(file), ten_hours, three_episodes()) }

fn complaints(file: Str, first_frame: Frame = ten_hours) -> List<(Int, Text)> {
  _ = read(sheet.read(file), first_frame, three_episodes()) catch refusal {
    return refusal.complaints.map(complaint => (complaint.row, copy complaint.reason))
  }

  []
}

fn bad_rows(file: Str, first_frame: Frame = ten_hours) -> List<Int> {
  complaints(file, first_frame: first_frame).map(complaint => complaint.0)
}

test "each episode gets its scenes, counted from the first frame" {
  logs = logs_in(cutting_room_file)
  expect logs.map(log => (log.number, log.scenes.size)) == [(3, 7), (4, 5)]
  expect logs[0].scenes[3].name == "Ashore, at last" and logs[1].title == "Low Tide"
  expect logs[1].scenes[1] == Scene {
    kind: :recap,
    span: Span { start: seconds(15), end: seconds(40) },
    name: "The knock",
    retells: [3],
    has_artwork: false,
  }
}

test "a title is the first that's filled in the file, or else Untitled" {
  expect logs_in(with_value(cutting_room_file, 13, "title", "Later"))[1].title == "Low Tide"
  expect logs_in(with_value(cutting_room_file, 10, "title", " "))[1].title == "Untitled"
}

test "what's retold may be repeated, and in any order" {
  expect logs_in(with_value(cutting_room_file, 9, "retells", "3  1 03"))[1].scenes[0].retells
    == [1, 3]
}

test "the wrong first frame puts scenes outside their episodes" {
  expect bad_rows(cutting_room_file, first_frame: 0) == [2, 3, 4, 5, 6, 7, 8]
  early = "It starts 1 frame before the first frame."
  expect complaints(cutting_room_file, first_frame: ten_hours + 1) == [(2, early), (9, early)]
}

test "each mistake refuses the file, and all of them are named at once" {
  mistakes: List<(Int, Str, Str, List<(Int, Text)>)> = [
    (2, "retells", "3", [(2, "It retells episode 3, which doesn't come before episode 3.")]),
    (
      4,
      "kind",
      "intro",
      [(4, "Its kind is “intro”, but has to be recap, titles, credits or story.")],
    ),
    (5, "retells", "1", [(5, "Only a recap can retell episodes.")]),
    (8, "out", "10:10:00:01", [(8, "It runs 1 frame past the end of episode 3.")]),
    (
      9,
      "in",
      "10:00:00",
      [(9, "Its in is “10:00:00”, but has to be hours:minutes:seconds:frames.")],
    ),
    (
      13,
      "in",
      "10:10:59:23",
      [(12, "It shares a frame with row 13."), (13, "It shares a frame with row 12.")],
    ),
  ]
  var with_all: Text = cutting_room_file
  for (row, column, value, expected) in mistakes {
    expect complaints(with_value(cutting_room_file, row, column, value)) == expected
    with_all = with_value(with_all, row, column, value)
  }

  expect complaints(with_all) == mistakes.flat_map(mistake => copy mistake.3)
}

test "the other mistakes in a row are put in words too" {
  for (column, value, reason) in [
    ("episode", "", "Its episode is blank, but has to be a number from 1 up."),
    ("episode", "0", "Its episode is “0”, but has to be a number from 1 up."),
    (
      "episode",
      "9223372036854775807",
      "Episode 9223372036854775807 would leave episode 5 missing.",
    ),
    ("out", "10:00:00:00", "It has no frames, since its out isn't after its in."),
    (
      "out",
      "10:00:11:24",
      "Its out is “10:00:11:24”, but has to be a time within 24 hours, at 24 frames to a second.",
    ),
    (
      "retells",
      "1;2",
      "Its retells is “1;2”, but has to be episodes' numbers with spaces between.",
    ),
    ("retells", "0", "Its retells is “0”, but has to be episodes' numbers with spaces between."),
  ] {
    expect complaints(with_value(cutting_room_file, 2, column, value)) == [(2, reason)]
  }
}

test "every row of an episode that would leave one missing is named" {
  reason: Text = "Episode 5 would leave episode 4 missing."
  expect complaints(cutting_room_file.replace("\n4,", "\n5,"))
    == List.filled_by(5, i => (9 + i, reason))
}

test "a sheet that can't be used refuses the file" {
  expect bad_rows(cutting_room_file.replace(",out,", ",end,")) == [1]
  expect bad_rows(cutting_room_file.lines()[0]) == [1]
}

type Near = Int where 0 <= it <= 3

// A row of episode 3 to 6, whose times are in minutes after 9:59.
data Draft { after_third: Near, kind: Kind?, start: Position, minutes: Near, retells: Near }

type Drafts = List<Draft> where 1 <= it.size <= 6

fn time_at(minute: Int) -> Text { "{(599 + minute) / 60}:{(599 + minute) % 60}:0:0" }

// The README's reasons for a bad row, with the frames that two share tried a minute at a time.
fn is_bad(drafts: [Draft], index: Size) -> Bool {
  draft = drafts[index]
  (number, end) = (3 + draft.after_third, draft.start + draft.minutes)
  if draft.kind is none or draft.minutes == 0 or draft.start < 1 { return true }
  if draft.retells > 0 and (draft.kind != :recap or draft.retells >= number) { return true }
  if number == 3 and end > 11 { return true }
  for earlier in 4..number {
    if not drafts.any(other => 3 + other.after_third == earlier) { return true }
  }

  // A new episode's last scene is only known once all of its scenes have frames.
  own = drafts.filter(other => other.after_third == draft.after_third)
  if number > 3 and draft.kind is some(:recap | :titles) and own.all(other => other.minutes > 0) {
    if own.map(other => other.start + other.minutes).max() == end { return true }
  }

  for minute in draft.start..end {
    there = drafts.count(other => {
      other.after_third == draft.after_third and other.start <= minute < other.start + other.minutes
    })

    if there > 1 { return true }
  }

  false
}

test "just the bad rows are named, and without any, every row becomes a scene" (drafts: Drafts) {
  var file = "episode,kind,in,out,name,retells\n", expected = List<Int>()
  for index, draft in drafts {
    times = "{time_at(draft.start)},{time_at(draft.start + draft.minutes)}"
    retells = if draft.retells == 0 { "" } else { "{draft.retells}" }
    file.add("{3 + draft.after_third},{draft.kind?.name else "intro"},{times},Scene,{retells}\n")
    if is_bad(drafts, index) { expected.push(index + 2) }
  }

  expect Set.of(bad_rows(file)).keys() == expected
  if not expected.is_empty() { return }
  expect logs_in(file).flat_map(log => log.scenes.map(scene => (log.number, Int(scene.span.start))))
    == drafts.map(draft => (3 + draft.after_third, seconds(60 * (draft.start - 1)))).sorted()
}
