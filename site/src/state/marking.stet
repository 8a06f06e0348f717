// The marker that's selected, and the edits to the episode that's showing.
import ../rules/checks { Finding }
import ../rules/episode { Kind, Marker }
import ../rules/fixes
import ../rules/frames { Frame }
import ../rules/trimming { Edge }
import ./document
import ./preview

// The selection is kept as an episode's number and the marker itself. A place in the list could
// come to mean another marker after an Undo, or a change in another tab.
var chosen: (Int, Marker)? = none

pub live index = if @chosen is some((number, marker)) and number == preview.number {
  preview.episode.markers.find(marker)
} else {
  none
}

pub live selected = @index.map(index => copy preview.episode.markers[index])

pub fn select(marker: Marker) { @chosen = (preview.number, marker) }

pub fn deselect() { @chosen = none }

pub fn add(kind: Kind) {
  marker = Marker { kind, span: trimming.new_span(preview.episode, kind, preview.frame) }
  var episode = copy preview.episode
  if not episode.markers.has(marker) { episode.add(marker) }
  document.put(episode)
  select(marker)
}

// Changes the selected marker, which stays selected.
fn revise(make_change: fn(edit Marker)) {
  place = copy (@index else return)
  var episode = copy preview.episode
  var marker = copy episode.markers[place]
  make_change(edit marker)
  if not episode.replace(place, marker) { return }
  document.put(episode)
  select(marker)
}

pub fn set_kind(kind: Kind) {
  revise(marker => if marker.kind != kind { marker = Marker { kind, span: marker.span } })
}

pub fn toggle_cover(number: Int) {
  revise(marker => {
    others = marker.covers.filter(covered => covered != number)
    marker.covers = if marker.covers.has(number) { others } else { (others + [number]).sorted() }
  })
}

// The playhead goes to the edge, so that the frame there can be seen.
pub fn set_edge(edge: Edge, frame: Frame) {
  span = trimming.with_edge((@selected else return).span, edge, frame, preview.episode.length)
  revise(marker => marker.span = span)
  preview.seek(frame)
}

pub fn nudge(edge: Edge, distance: Int) {
  span = trimming.moved((@selected else return).span, edge.grip, distance, preview.episode.length)
  revise(marker => marker.span = span)
  preview.pause()
  preview.seek(edge.frame_of(span))
}

pub fn delete() {
  var episode = copy preview.episode
  episode.remove(@index else return)
  document.put(episode)
}

// The marker that the fix made or changed is selected, ready to be adjusted.
pub fn mend(finding: Finding) {
  number = copy preview.number
  var fix: fixes.Fix? = none
  document.change(revision => fix = revision.mend(number, finding))
  if fix is some(:add(marker) | :replace(_, marker)) { select(marker) }
}

// Goes to what was changed, so that an Undo is never out of sight.
pub fn travel(direction: document.Direction) {
  changed = document.travel(direction)
  if not changed.has(preview.number) and changed.first() is some(number) { preview.open(number) }
}
