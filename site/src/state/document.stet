// The season that's being edited, which is saved in the browser at each change.
import storage
import extra/undo
import ../rules/episode { Episode }
import ../rules/season { Season }
import ../sample

live store =
  storage.slot("season", sample.season(), shows_notice: false, on.outside_change: start_afresh())

var history = undo.History<Season>.new(max_steps: 200)

// An episode as it would be if the drag ended now. The whole page shows it, but it isn't saved.
var draft: Episode? = none

pub live saved = @store.value
pub live season = with_draft(@saved, @draft)
pub live can_undo = @history.can_undo()
pub live can_redo = @history.can_redo()
pub live has_save_failed = @store.has_failed
pub live is_unreadable = @store.is_unreadable

fn with_draft(take season: Season, draft: Episode?) -> Season {
  if draft is some(episode) and season.has(episode.number) { season.put(episode) }
  season
}

// Another tab has saved, and an Undo here would erase its work.
fn start_afresh() {
  @history.clear()
  @draft = none
}

// Makes a change as one step that can be undone. If it fails, nothing is saved.
pub fn change<E>(make_change: fn(edit Season) fails E) fails E {
  @draft = none
  @store.read_again()
  var changed = copy @saved
  @history.change(edit changed, make_change)
  if changed != @saved { @store.set(changed) }
}

pub fn put(take episode: Episode) {
  change(season => if season.has(episode.number) { season.put(episode) })
}

pub fn try_out(episode: Episode) { @draft = episode }

pub fn drop_draft() { @draft = none }

pub fn keep_draft() { put(@draft.take() else return) }

pub type Direction = undo | redo

// Returns the numbers of the episodes that this changed.
pub fn travel(direction: Direction) -> List<Int> {
  @draft = none
  @store.read_again()
  before = copy @saved
  var after = copy before
  match direction {
    :undo => @history.undo(edit after)
    :redo => @history.redo(edit after)
  }

  if after != before { @store.set(after) }
  after.episodes.filter(episode => not before.episodes.has(episode)).map(episode => episode.number)
}
