// An episode and the markers that the content team has put on it.
import json { Json }
import ./frames { Frame, Span }

pub table Kind | label: Str | is_skippable: Bool {
  recap        | "Recap"    | true
  titles       | "Titles"   | true
  credits      | "Credits"  | true
  story        | "Story"    | false
}

// Only a recap uses `covers`, which has the numbers of the episodes that it retells.
pub data Marker { kind: Kind, span: Span, covers: List<Int> = [] }

// What the preview paints for a scene, when there's no video to play.
pub type Backdrop = harbor | lighthouse | cottage | open_sea | storm | cave

// A line of the cutting room's log, which says what's really in the picture. No viewer's player
// sees the log. It's what the markers are checked against. Only a recap uses `retells`, which has
// episodes' numbers, and is empty if the log doesn't say.
pub data Scene {
  kind: Kind,
  span: Span,
  name: Text,
  backdrop: Backdrop = :lighthouse,
  lines: List<Text> = [],
  retells: List<Int> = [],
  // An imported scene has none, so its backdrop isn't painted.
  has_artwork: Bool = true,
}

pub type Length = Frame where it > 0

// Markers may overlap and may be in any order. A marker is known by its place in the list.
pub type Episode {
  pub readonly number: Int,
  pub title: Text,
  pub readonly length: Length,
  pub readonly scenes: List<Scene> = [],
  pub readonly markers: List<Marker> = [],
}
  claim every marker in @markers {
    marker.span.end <= @length and every covered in marker.covers { 1 <= covered < @number }
  }
  claim every scene in @scenes {
    scene.span.end <= @length and every retold in scene.retells { 1 <= retold < @number }
  }

pub Episode is Json

// A marker has to end within its episode, and can only retell earlier ones.
pub fn Marker.fits(self, number: Int, length: Int) -> Bool {
  @span.end <= length and @covers.all(covered => 1 <= covered < number)
}

// The same goes for a scene.
pub fn Scene.fits(self, number: Int, length: Int) -> Bool {
  @span.end <= length and @retells.all(retold => 1 <= retold < number)
}

pub fn Episode.new(number: Int, title: Str, length: Length, scenes: [Scene] = []) -> Episode {
  Episode { number, title, length, scenes: scenes.filter(scene => scene.fits(number, length)) }
}

// Returns false, and changes nothing, if a marker or a scene would hang over the new end.
pub fn Episode.set_length(edit self, length: Length) -> Bool {
  claim @length == if result { length } else { old @length }
  claim @markers == old @markers and @scenes == old @scenes

  if @markers.any(marker => marker.span.end > length) { return false }
  if @scenes.any(scene => scene.span.end > length) { return false }
  @length = length
  true
}

pub fn Episode.set_scenes(edit self, scenes: [Scene]) {
  require scenes.all(scene => scene.fits(@number, @length))

  @scenes = scenes
}

// The two differ in nothing but their markers.
pub spec fn Episode.is_same_footage(self, other: Episode) -> Bool {
  @number == other.number
    and @title == other.title
    and @length == other.length
    and @scenes == other.scenes
}

pub fn Episode.whole(self) -> Span { Span { start: 0, end: @length } }

// Returns false, and changes nothing, if the marker doesn't fit.
pub fn Episode.add(edit self, marker: Marker) -> ignorable Bool {
  claim result == marker.fits(@number, @length)
  claim @markers == if result { old @markers + [marker] } else { old @markers }

  if not marker.fits(@number, @length) { return false }
  @markers.push(marker)
  true
}

// Returns false, and changes nothing, if the marker doesn't fit or there's none at `index`.
pub fn Episode.replace(edit self, index: Size, marker: Marker) -> ignorable Bool {
  claim result == (index < old @markers.size and marker.fits(@number, @length))
  claim @markers.size == old @markers.size
  claim every place, now in @markers {
    now == if result and place == index { marker } else { (old @markers)[place] }
  }

  if index >= @markers.size or not marker.fits(@number, @length) { return false }
  @markers[index] = marker
  true
}

pub fn Episode.remove(edit self, index: Size) {
  spec was = old @markers
  claim @markers == if index < was.size { was[..index] + was[index + 1..] } else { was }

  if index < @markers.size { _ = @markers.remove(index) }
}

pub fn Episode.keep_only(edit self, is_wanted: pure fn(Marker) -> Bool) {
  @markers.retain(is_wanted)
}

pub fn Episode.scene_at(self, frame: Int) -> Scene? {
  @scenes.first_where(scene => scene.span.has(frame))
}

// The episodes before this one that any of the scenes retells, each once and in order.
pub fn Episode.retold_by(self, scenes: [Scene]) -> List<Int> {
  claim every number: Int {
    result.has(number)
      == (1 <= number < @number and any scene in scenes { scene.retells.has(number) })
  }

  var retold = List<Int>()
  for number in 1..@number {
    if scenes.any(scene => scene.retells.has(number)) { retold.push(number) }
  }

  retold
}
