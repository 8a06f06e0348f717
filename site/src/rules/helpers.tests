// Ways to build markers, scenes, episodes and seasons, which all of the tests share.
import csv
import ./episode { Episode, Kind, Marker, Scene }
import ./frames { Span, seconds }
import ./season { Season }
import ./timecode

pub fn marker(kind: Kind, start: Int, end: Int, covers: List<Int> = []) -> Marker {
  Marker { kind, span: Span { start, end }, covers }
}

pub fn scene(kind: Kind, start: Int, end: Int, retells: List<Int> = []) -> Scene {
  Scene { kind, span: Span { start, end }, name: "A scene", retells }
}

pub fn frame_at(time: Str) -> Int { timecode.read(time) else panic("not a timecode") }

// A marker whose ends are minutes, seconds and, if they're given, frames.
pub fn timed(kind: Kind, start: Str, end: Str, covers: List<Int> = []) -> Marker {
  marker(kind, frame_at(start), frame_at(end), covers: covers)
}

// The same for a scene.
pub fn logged(kind: Kind, start: Str, end: Str, retells: List<Int> = []) -> Scene {
  scene(kind, frame_at(start), frame_at(end), retells: retells)
}

pub fn episode_with(
  markers: [Marker],
  number: Int = 3,
  length: Int = 1000,
  scenes: [Scene] = [],
) -> Episode {
  var episode = Episode(number, "Test", length, scenes: scenes)
  for each in markers { expect episode.add(each) }
  episode
}

// An episode for `season_of`. Unless it has a title, it's called "One", "Two" and so on.
pub data Plan {
  title: Text? = none,
  length: Int = seconds(600),
  markers: List<Marker> = [],
  scenes: List<Scene> = [],
}

pub fn season_of(plans: [Plan], show: Str = "Show") -> Season {
  var season = Season(show, "", 1)
  for index, plan in plans {
    var episode =
      episode_with(plan.markers, number: index + 1, length: plan.length, scenes: plan.scenes)
    episode.title = plan.title else ["One", "Two", "Three", "Four", "Five", "Six"][index]
    if index > 0 { season.add_episode("", 1) }
    season.put(episode)
  }

  season
}

// A season whose only episode is 10:00 long.
pub fn one_episode(markers: [Marker], scenes: [Scene] = []) -> Season {
  season_of([Plan { markers, scenes }])
}

// Few positions, so that generated markers often touch, overlap and reach the ends.
pub type Position = Int where 0 <= it < 12

pub data Sketch {
  kind: Kind,
  from: Position,
  to: Position,
  covers_first: Bool,
  covers_second: Bool,
}

// The third episode of a season, twelve times `scale` frames long. `logged` is its scene log.
pub fn sketched(sketches: [Sketch], scale: Int = 1, logged: [Sketch] = []) -> Episode {
  scenes = markers_of(logged, scale)
    .map(each => scene(each.kind, each.span.start, each.span.end, retells: each.covers))
  episode_with(markers_of(sketches, scale), length: 12 * scale, scenes: scenes)
}

fn markers_of(sketches: [Sketch], scale: Int) -> List<Marker> {
  var markers = List<Marker>()
  for sketch in sketches {
    var covers = List<Int>()
    if sketch.covers_first { covers.push(1) }
    if sketch.covers_second { covers.push(2) }
    (first, last) = (min(sketch.from, sketch.to), max(sketch.from, sketch.to))
    markers.push(marker(sketch.kind, first * scale, (last + 1) * scale, covers: covers))
  }

  markers
}

// A slow model of the skips, which paints each frame with each marker, and story last.
pub fn painted_runs(episode: Episode) -> List<Span> {
  var painted = List.filled(episode.length, false)
  for each in episode.markers.sorted_by(each => each.kind == :story) {
    painted[each.span.start..each.span.end].fill(each.kind != :story)
  }

  var runs = List<Span>()
  for frame, is_painted in painted {
    if not is_painted { continue }
    start = if frame > 0 and painted[frame - 1] { runs.pop()?.start else frame } else { frame }
    runs.push(Span { start, end: frame + 1 })
  }

  runs
}

// Three episodes of 10:00 with no log, of which only the third has markers.
pub fn three_episodes() -> Season {
  markers: List<Marker> = [
    timed(:recap, "0:00", "0:30", covers: [2]),
    timed(:titles, "0:30", "1:10"),
    timed(:credits, "8:30", "10:00"),
  ]
  season_of([Plan {}, Plan {}, Plan { markers }])
}

// A scene log for that season, whose episodes start at `ten_hours`.
pub const cutting_room_file = """
  episode,kind,in,out,name,retells,title
  3,recap,10:00:00:00,10:00:12:00,The wreck,1,Ignored
  3,recap,10:00:12:00,10:00:30:00,The letter,2,
  3,titles,10:00:30:00,10:01:10:00,Main titles,,
  3,story,10:01:10:00,10:08:30:00,"Ashore, at last",,
  3,credits,10:08:30:00,10:09:10:00,Credits,,
  3,story,10:09:10:00,10:09:34:00,The knock,,
  3,credits,10:09:34:00,10:10:00:00,Credits,,
  4,recap,10:00:00:00,10:00:15:00,The wreck,1,
  4,recap,10:00:15:00,10:00:40:00,The knock,3,Low Tide
  4,titles,10:00:40:00,10:01:20:00,Main titles,,
  4,story,10:01:20:00,10:11:00:00,The search,,
  4,credits,10:11:00:00,10:12:00:12,Credits,,
  """

pub const ten_hours = 864_000

// The file with one value changed. Its header is row 1.
pub fn with_value(file: Str, row: Int, column: Str, value: Str) -> Text {
  place = csv.rows(file, ',')[0].find_where(name => name == column) else panic("no such column")
  csv.with_changes(file, csv.Writer.for_programs(','), [:set(row, place, value)])
}

// A season with no log, whose times fall between seconds. `third` has its last episode's markers.
pub fn low_water(third: [Marker] = []) -> Season {
  first = [timed(:titles, "00:30:11", "01:10:12"), timed(:credits, "09:00:13", "10:00:00")]
  second = [
    timed(:recap, "00:00:00", "00:29:20", covers: [1]),
    timed(:titles, "00:29:20", "01:05:05"),
    timed(:credits, "09:10:12", "10:00:18"),
  ]
  plans = [
    Plan { markers: first },
    Plan { markers: second, length: frame_at("10:00:18") },
    Plan { markers: third, length: frame_at("09:59:05") },
  ]
  season_of(plans, show: "Low Water")
}
