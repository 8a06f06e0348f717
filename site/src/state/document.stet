// The season that's being edited, which is saved in the browser at each change.
import json
import storage
import extra/undo
import widgets/toasts
import ../rules/episode { Episode }
import ../rules/merging
import ../rules/season { Season }
import ../sample

const key = "season"

live store =
  storage.slot(key, sample.season(), shows_notice: false, on.outside_change: start_afresh())

// Once a save has failed, the slot takes in nothing more until one succeeds. So meanwhile this
// listens in its place, and keeps the text that it last saw saved, and any season that another tab
// has saved since.
live other_tabs = storage.watch(key, on.outside_change: if @store.has_failed { catch_up() })
var last_read: Text? = none
var overtaken_by: Season? = none

var history = undo.History<Season>.new(max_steps: 200)

// An episode as it would be if the drag ended now. The whole page shows it, but it isn't saved.
var draft: Episode? = none

pub live saved = @overtaken_by else @store.value
pub live season = with_draft(@saved, @draft)
pub live can_undo = @history.can_undo()
pub live can_redo = @history.can_redo()
pub live has_save_failed = @store.has_failed and @overtaken_by is none
pub live is_unreadable = @store.is_unreadable and @overtaken_by is none

fn with_draft(take season: Season, draft: Episode?) -> Season {
  if draft is some(episode) and season.has(episode.number) { season.put(episode) }
  season
}

// Another tab has saved, and an Undo here would erase its work.
fn start_afresh() {
  @history.clear()
  if @draft.take() is not none { say_dropped() }
}

// These stay until they're dismissed, since the tab may be in the background.
fn warn(text: Str) { toasts.show(text, kind: :warning, duration: 0s) }

pub fn say_dropped() {
  warn("Another tab has saved something that clashes with it, so your change was dropped.")
}

// Takes in what another tab has saved, which wins over anything that this one couldn't save.
fn catch_up() {
  if not @store.has_failed { return @store.read_again() }
  text = Storage.get(:local, key) else return
  if text == @last_read { return }
  theirs = json.try_decode<Season>(text) else return
  if @has_save_failed {
    warn(
      "Another tab has saved this season, so the changes that this tab couldn't save were dropped."
    )
  }

  (@last_read, @overtaken_by) = (text, theirs)
  start_afresh()
}

fn save(season: Season) {
  @store.set(season)
  @overtaken_by = none
  if @store.has_failed { @last_read = Storage.get(:local, key) }
}

// A change fails with this if what it was meant for is no longer there.
pub data Clash {}

// Makes a change to the season as it was last saved, as one step that can be undone. If it fails,
// nothing is saved. If it clashes with another tab's work that this one hadn't shown, it's dropped,
// and this says so and returns false.
pub fn change<E>(make_change: fn(edit Season) fails Clash | E) -> ignorable Bool fails E {
  @draft = none
  shown = copy @saved
  catch_up()
  var changed = copy @saved
  {
    make_change(edit changed)
    if not merging.keeps_season(shown, @saved, changed) { fail Clash {} }
  } catch Clash(_) {
    say_dropped()
    return false
  }

  if changed != @saved {
    @history.record(@saved)
    save(changed)
  }

  true
}

// The same for one episode. `revised` gives none if the change can no longer be made to it.
pub fn change_episode(number: Int, revised: fn(Episode) -> Episode?) -> ignorable Bool {
  change(season => {
    if not season.has(number) { fail Clash {} }
    season.put(revised(season.episode(number)) else fail Clash {})
  })
}

// Saves an edited copy of the episode that this tab has been showing.
pub fn put(episode: Episode) -> ignorable Bool {
  was = copy @saved.episode(episode.number)
  change_episode(episode.number, theirs => merging.merged(was, episode, theirs))
}

pub fn try_out(episode: Episode) { @draft = episode }

pub fn drop_draft() { @draft = none }

pub fn keep_draft() { put(@draft.take() else return) }

pub type Direction = undo | redo

// Returns the numbers of the episodes that this changed.
pub fn travel(direction: Direction) -> List<Int> {
  @draft = none
  catch_up()
  before = copy @saved
  var after = copy before
  match direction {
    :undo => @history.undo(edit after)
    :redo => @history.redo(edit after)
  }

  if after != before { save(after) }
  after.episodes.filter(episode => not before.episodes.has(episode)).map(episode => episode.number)
}
