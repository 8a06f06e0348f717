// Tries every kind of edit in a tab that hasn't heard of every kind of change in another.
import test_tabs { BrowserTab, css }
import ../page {
  choose_command, offer_log, open_episode, open_season, point_at_time, save_elsewhere, saved,
  says_dropped,
}
import ../rules/frames { seconds }
import ../rules/helpers { Plan, logged, season_of, timed }
import ../rules/season { Season }

with test_tabs

// Both tabs work on episode 2, whose credits stop a second short of the end.
fn at_first() -> Season {
  season_of([
    Plan { markers: [timed(:titles, "0:20", "1:00")] },
    Plan { markers: [timed(:titles, "0:30", "1:10"), timed(:credits, "9:00", "9:59")] },
  ])
}

type Theirs =
  | add_story
  | trim_titles
  | delete_titles
  | rename
  | lengthen
  | log_story_at_the_end
  | add_episode
  | remove_episode
  | replace_season

fn season_after(change: Theirs) -> Season {
  var season = at_first()
  var episode = copy season.episode(2)
  match change {
    :add_story => episode.add(timed(:story, "05:00:00", "05:20:00"))
    :trim_titles => episode.replace(0, timed(:titles, "00:30:00", "01:05:00"))
    :delete_titles => episode.remove(0)
    :rename => episode.title = "Theirs"
    :lengthen => expect episode.set_length(seconds(700))
    :log_story_at_the_end => episode.set_scenes([logged(:story, "09:59:00", "10:00:00")])
    :add_episode => season.add_episode("Theirs", seconds(90))
    :remove_episode => season.remove_last_episode()
    :replace_season => season.show = "Theirs"
  }

  if season.has(2) { season.put(episode) }
  season
}

type Mine =
  | add_recap
  | draw_story
  | nudge_titles
  | drag_titles
  | delete_titles
  | copy_titles
  | extend_credits
  | rename
  | lengthen
  | import_log
  | add_episode
  | remove_episode
  | replace_season

// `meanwhile` runs just before the step that saves.
fn make(tab: BrowserTab, change: Mine, meanwhile: fn()) {
  last_click: Str? = match change {
    :add_recap => "Add recap at the playhead"
    :draw_story | :drag_titles => {
      lane = ".lane[data-kind={if change == :draw_story { "story" } else { "titles" }}]"
      point_at_time(tab, lane, 50.5, to: 600.0)
      tab.pointer_down()
      point_at_time(tab, lane, 150.5, to: 600.0)
      none
    }
    :nudge_titles | :delete_titles => {
      tab.press_in("Titles 0:30–1:10", "enter")
      if change == :nudge_titles { "In a frame later" } else { "Delete marker" }
    }
    :copy_titles => {
      open_episode(tab, 1)
      tab.click("Copy markers…")
      tab.click(css("dialog thead input"))
      "Copy to 1 episode"
    }
    :extend_credits => "Extend it to the end"
    :rename | :lengthen => {
      tab.click("Edit the episode")
      if change == :rename {
        tab.type("Episode title", "Mine")
      } else {
        tab.type("Length", "12:00")
      }

      "Save"
    }
    :import_log => {
      offer_log(tab, "episode,kind,in,out,name\n2,story,0:2:0:0,0:3:0:0,Mine", first_frame: none)
      "Import"
    }
    :add_episode => {
      tab.click("Add an episode")
      tab.type("Length", "1:00")
      "Add"
    }
    :remove_episode => {
      tab.click("Edit the episode")
      "Remove episode"
    }
    :replace_season => {
      choose_command(tab, "Restore the sample")
      "Replace it"
    }
  }

  meanwhile()
  if last_click is some(label) { tab.click(label) } else { tab.pointer_up() }
}

// Whether the two can't both be kept.
table clashes(mine: Mine, theirs: Theirs) -> Bool {
  :replace_season | _                                  => true
  _               | :replace_season                    => true
  :add_episode    | _                                  => false
  :remove_episode | :remove_episode                    => false
  :remove_episode | _                                  => true
  _               | :remove_episode                    => true
  :delete_titles  | :delete_titles                     => false
  :nudge_titles or :drag_titles or :delete_titles | :trim_titles or :delete_titles => true
  :copy_titles    | :trim_titles                       => true
  :extend_credits | :lengthen or :log_story_at_the_end => true
  :rename         | :rename                            => true
  :lengthen       | :lengthen                          => true
  :import_log     | :log_story_at_the_end              => true
  _               | _                                  => false
}

// All that a season says, in pieces that an edit either keeps or doesn't. An episode that's added
// goes after whichever is last, so only the first two have their numbers.
fn facts(season: Season) -> List<Text> {
  var all: List<Text> = [season.show]
  for episode in season.episodes {
    name = if episode.number <= 2 and episode.length >= seconds(600) {
      "{episode.number}"
    } else {
      "new"
    }

    all.extend(["{name} is {episode.title}", "{name} lasts {episode.length}"])
    for each in episode.scenes { all.push("{name} logs {each.name}") }
    for each in episode.markers {
      all.push("{name} marks {each.kind.name} {each.span.start} {each.span.end}")
    }
  }

  all
}

// What's missing from `now`, of the work that made `edited`.
fn undone(edited: Season, now: Season) -> List<Text> {
  (before, after, kept) = (facts(at_first()), facts(edited), facts(now))
  after.filter(fact => not before.has(fact) and not kept.has(fact))
    + before.filter(fact => not after.has(fact) and kept.has(fact))
}

fn start_over(tab: BrowserTab) {
  save_elsewhere(tab, at_first())
  tab.reload()
  open_episode(tab, 2)
}

test "both tabs' work is kept, or else the saved work is, and the other tab says so" {
  set_time_limit(3m)
  mine = Mine.all[each(0..Mine.all.size)]
  tab = open_season(at_first())
  open_episode(tab, 2)
  make(tab, mine, () => {})
  alone = saved(tab)
  expect alone != at_first()

  for theirs in Theirs.all {
    start_over(tab)
    latest = season_after(theirs)
    make(tab, mine, () => save_elsewhere(tab, latest, is_heard: false))
    says_so = says_dropped(tab)
    expect (theirs, undone(latest, saved(tab)), says_so) == (theirs, [], clashes(mine, theirs))
    expect if says_so { saved(tab) == latest } else { undone(alone, saved(tab)) == [] }
  }
}

test "no edit undoes another tab's work by saving what this tab couldn't" {
  set_time_limit(3m)
  mine = Mine.all[each(0..Mine.all.size)]
  tab = open_season(at_first())
  for theirs in [Theirs.add_story, :delete_titles] {
    start_over(tab)
    tab.set_storage_full(true)
    tab.click("Add credits at the playhead")
    tab.set_storage_full(false)
    latest = season_after(theirs)
    make(tab, mine, () => save_elsewhere(tab, latest, is_heard: false))
    expect undone(latest, saved(tab)) == []
    expect tab.count(css(".toast"), showing: "couldn't save were dropped") == 1
  }
}

test "Undo and Redo leave another tab's work alone, whether or not this tab could save" {
  (is_full, is_heard, button) = (each(false, true), each(false, true), each("Undo", "Redo"))
  tab = open_season(at_first())
  tab.set_storage_full(is_full)
  for label in ["Add recap at the playhead", "Add story at the playhead", "Undo"] {
    tab.click(label)
  }

  tab.set_storage_full(false)
  latest = season_after(:delete_titles)
  save_elsewhere(tab, latest, is_heard: is_heard)
  if not is_heard { tab.click(button) }
  expect saved(tab) == latest and tab.is_disabled(button)
}

test "nor does an edit that was begun before this tab heard of the other's" {
  (mine, theirs) = [
    (Mine.rename, Theirs.rename),
    (:lengthen, :lengthen),
    (:drag_titles, :trim_titles),
    (:replace_season, :add_story),
  ][each(0..4)]
  tab = open_season(at_first())
  open_episode(tab, 2)
  make(tab, mine, () => save_elsewhere(tab, season_after(theirs)))
  expect saved(tab) == season_after(theirs)
  expect says_dropped(tab)
}
