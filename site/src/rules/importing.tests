import ./frames { seconds }
import ./helpers { cutting_room_file, marker, ten_hours, three_episodes, with_value }
import ./sheet

fn with_file(season: Season, file: Str, marks_unmarked: Bool = true) -> Season {
  imported(season, scene_log.read(sheet.read(file), ten_hours, season), marks_unmarked)
}

test "a marked episode only gets its log, and a new one is marked from its own" {
  (before, after) = (three_episodes(), with_file(three_episodes(), cutting_room_file))
  (third, fourth) = (after.episode(3), after.episode(4))
  expect after.episodes[..2] == before.episodes[..2] and after.episodes.size == 4
  expect (third.title, third.scenes.size) == ("Three", 7)
    and third.markers == before.episode(3).markers
  expect fourth.title == "Low Tide" and fourth.length == seconds(720) + 12
  expect fourth.markers == [
    marker(:recap, 0, seconds(40), covers: [1, 3]),
    marker(:titles, seconds(40), seconds(80)),
    marker(:story, seconds(80), seconds(660)),
    marker(:credits, seconds(660), seconds(720) + 12),
  ]
}

test "only the file's episodes are marked, and only on request" {
  file = "{cutting_room_file}\n2,titles,10:00:00:00,10:00:10:00,Main titles"
  marks_unmarked = each(true, false)
  after = with_file(three_episodes(), file, marks_unmarked: marks_unmarked)
  expect after.episodes.map(episode => episode.scenes.size) == [0, 1, 7, 5]
  expect after.episodes.map(episode => episode.markers.size)
    == if marks_unmarked { [0, 1, 3, 4] } else { [0, 0, 3, 0] }
  expect after.episode(2).length == seconds(600)
}

test "the season is the same however a spreadsheet saves the file, and after a second import" {
  saved = """
    \u{feff}name,notes,out,title,Episode,retells, kind ,in
    Credits,,10:12:00:12,,4,,credits,10:11:00:00
    The letter,"Check, please",10:00:30:00,,3,2, RECAP ,10:00:12:00
    The knock,,10:00:40:00,Low Tide,4,3,recap,10:00:15:00
    Credits,,10:10:00:00,,3,,credits,10:09:34:00
    ,,,,,,,
    "Ashore, at last",,10:08:30:00,,3,,story,10:01:10:00
    The search,,10:11:00:00,,4,,story,10:01:20:00
    The wreck,,10:00:12:00,Ignored,3,1,recap,10:00:00:00
    Main titles,,10:01:20:00,,4,,titles,10:00:40:00
    The knock,,10:09:34:00,,3,,story,10:09:10:00
    Main titles,,10:01:10:00,,3,,titles,10:00:30:00
    The wreck,,10:00:15:00,,4,1,recap,10:00:00:00
    Credits,,10:09:10:00,,3,,credits,10:08:30:00
    """
  once = with_file(three_episodes(), cutting_room_file)
  expect with_file(three_episodes(), saved.replace("\n", "\r\n")) == once
  expect with_file(once, cutting_room_file) == once
}

test "a recap covers nothing if one of its scenes doesn't say what it retells" {
  file = with_value(cutting_room_file, each(9, 10), "retells", "")
  expect with_file(three_episodes(), file).episode(4).markers[0] == marker(:recap, 0, seconds(40))
}

test "one frame between two scenes makes two markers" {
  file = with_value(cutting_room_file, 10, "in", "10:00:15:01")
  expect with_file(three_episodes(), file).episode(4).markers[..2]
    == [marker(:recap, 0, 360, covers: [1]), marker(:recap, 361, seconds(40), covers: [3])]
}

type Retold = Int where 0 <= it <= 3

// One second of a fourth episode. It's in no scene if it has no kind, and 0 retells nothing.
data Second { kind: Kind?, retold: Retold }

// The README's rule for marking, which looks for where each run starts and then walks to its end.
fn markers_by_hand(line: [Second]) -> List<Marker> {
  var markers = List<Marker>()
  for start, second in line {
    kind = second.kind else continue
    if start > 0 and line[start - 1].kind == kind { continue }
    var end = start
    while end < line.size and line[end].kind == kind { end += 1 }
    retold = Set.of(line[start..end].map(each => Int(each.retold))).keys().sorted()
    covers: List<Int> = if kind != :recap or retold.has(0) { [] } else { retold }
    markers.push(marker(kind, seconds(start), seconds(end), covers: covers))
  }

  markers
}

type Line = List<Second> where it.size < 60

test "the markers are those that a walk along the log gives, and lose nothing" (line: Line) {
  var file = "episode,kind,in,out,name,retells\n"
  for at, second in reverse line {
    kind = second.kind else continue
    retells = if kind == :recap and second.retold > 0 { "{second.retold}" } else { "" }
    file.add("4,{kind.name},10:0:{at}:0,10:0:{at + 1}:0,Scene,{retells}\n")
  }

  last = line.filter_map(second => second.kind).last() else return
  var season = three_episodes()
  if last is :recap | :titles {
    expect with_file(season, file) fails scene_log.Refusal { .. }
    season.add_episode("Four", seconds(60))
  }

  episode = with_file(season, file).episode(4)
  expect episode.markers == markers_by_hand(line)
  expect checks.problems(episode).all(finding => finding.problem.severity == :useless)
}
