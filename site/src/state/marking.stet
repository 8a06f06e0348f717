// The marker that's selected, and the edits to the episode that's showing.
import ../rules/episode { Kind, Marker }
import ../rules/trimming
import ./document
import ./preview

// The selection is kept as an episode's number and the marker itself. A place in the list could
// come to mean another marker after an Undo, or a change in another tab.
var chosen: (Int, Marker)? = none

pub live index = if @chosen is some((number, marker)) and number == preview.number {
  preview.episode.markers.find(marker)
} else {
  none
}

pub live selected = @index.map(index => copy preview.episode.markers[index])

pub fn select(marker: Marker) { @chosen = (preview.number, marker) }

pub fn deselect() { @chosen = none }

pub fn add(kind: Kind) {
  marker = Marker { kind, span: trimming.new_span(preview.episode, kind, preview.frame) }
  var episode = copy preview.episode
  if not episode.markers.has(marker) { episode.add(marker) }
  document.put(episode)
  select(marker)
}

// Goes to what was changed, so that an Undo is never out of sight.
pub fn travel(direction: document.Direction) {
  changed = document.travel(direction)
  if not changed.has(preview.number) and changed.first() is some(number) { preview.open(number) }
}
