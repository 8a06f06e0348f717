// Keeps the season in the browser, and takes in what other tabs save there. Edits go through
// document.stet, which is told of each of those saves.
import json
import storage
import ../rules/season { Season }
import ../sample
import ./document

const key = "season"

live slot =
  storage.slot(key, sample.season(), shows_notice: false, on.outside_change: follow_slot())

// The latest season that this tab knows of, whether or not it could be saved.
pub var season = @slot.value
pub var has_unsaved_changes = false
pub live is_unreadable = @slot.is_unreadable and not @slot.has_failed

// Once a save has failed, the slot takes in nothing more until one succeeds. Meanwhile this listens
// in its place, for any text but the one that it last saw.
live stand_in = storage.watch(key, on.outside_change: if @slot.has_failed { catch_up() })
var last_seen: Text? = none

pub fn save(season: Season) {
  @slot.set(season)
  (@season, @has_unsaved_changes) = (season, @slot.has_failed)
  if @slot.has_failed { @last_seen = Storage.get(:local, key) }
}

// Takes in any save that this tab hasn't heard of yet.
pub fn catch_up() {
  if not @slot.has_failed { return @slot.read_again() }
  text = Storage.get(:local, key) else return
  if text == @last_seen { return }
  theirs = json.try_decode<Season>(text) else return
  @last_seen = text
  take_in(theirs)
}

fn follow_slot() { take_in(@slot.value) }

// What another tab has saved wins over anything that this one couldn't save.
fn take_in(theirs: Season) {
  has_lost_changes = copy @has_unsaved_changes
  (@season, @has_unsaved_changes) = (theirs, false)
  document.start_afresh(has_lost_changes)
}
