// Which dialog is open. There's only ever one.
import ./document
import ./dragging
import ./preview

pub type Name =
  | copy_markers
  | export_markers
  | new_season
  | import_log
  | add_episode
  | edit_episode
  | help

pub var current: Name? = none

pub live can_copy = not preview.episode.markers.is_empty() and document.season.episodes.size > 1

// Playing stops, so that the episode can't change behind the dialog.
pub fn open(name: Name) {
  dragging.cancel()
  preview.pause()
  @current = name
}

pub fn close() { @current = none }
