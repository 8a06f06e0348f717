// The season that's being edited, with its Undo and the draft of a drag. Each change is saved.
import extra/undo
import widgets/toasts
import ../rules/episode { Episode }
import ../rules/revision { Clash, Revision }
import ../rules/season { Season }
import ./saving

var history = undo.History<Season>.new(max_steps: 200)

// An episode as it would be if the drag ended now. The whole page shows it, but it isn't saved.
var draft: Episode? = none

pub live saved = saving.season
pub live season = with_draft(@saved, @draft)
pub live can_undo = @history.can_undo()
pub live can_redo = @history.can_redo()

fn with_draft(take season: Season, draft: Episode?) -> Season {
  if draft is some(episode) and season.has(episode.number) { season.put(episode) }
  season
}

// Another tab has saved, and an Undo here would erase its work.
pub fn start_afresh(has_lost_changes: Bool) {
  if has_lost_changes {
    warn(
      "Another tab has saved this season, so the changes that this tab couldn't save were dropped."
    )
  }

  @history.clear()
  if @draft.take() is not none { say_dropped() }
}

// These stay until they're dismissed, since the tab may be in the background.
fn warn(text: Str) { toasts.show(text, kind: :warning, duration: 0s) }

fn say_dropped() {
  warn("Another tab has saved something that clashes with it, so your change was dropped.")
}

// Makes an edit to the season as it was last saved, as one step that can be undone. If it fails,
// nothing is saved. If it clashes with another tab's work, it's dropped, and this says so and
// returns false. rules/revision.stet has the kinds of edit, and says how to add one.
pub fn change<E>(make_edit: fn(edit Revision) fails Clash | E) -> ignorable Bool fails E {
  @draft = none
  shown = copy @saved
  saving.catch_up()
  changed = revision.revised(shown, @saved, make_edit) else {
    say_dropped()
    return false
  }

  if changed != @saved {
    @history.record(@saved)
    saving.save(changed)
  }

  true
}

// Saves an edited copy of the episode that this tab has been showing.
pub fn put(episode: Episode) { change(revision => revision.put(episode)) }

pub fn try_out(episode: Episode) { @draft = episode }

pub fn drop_draft() { @draft = none }

pub fn keep_draft() { put(@draft.take() else return) }

pub type Direction = undo | redo

// Returns the numbers of the episodes that this changed.
pub fn travel(direction: Direction) -> List<Int> {
  @draft = none
  saving.catch_up()
  before = copy @saved
  var after = copy before
  match direction {
    :undo => @history.undo(edit after)
    :redo => @history.redo(edit after)
  }

  if after != before { saving.save(after) }
  after.episodes.filter(episode => not before.episodes.has(episode)).map(episode => episode.number)
}
