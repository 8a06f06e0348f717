// Puts one tab's edit together with what another has saved meanwhile. `was` is what the edit was
// made to, and `theirs` is what the other tab has made of that.
import ./episode { Episode }
import ./season { Season }

// Whatever `edited` has changed is as it left it, and the rest is as `other` has it.
spec fn has_the_edit(both: Episode, was: Episode, edited: Episode, other: Episode) -> Bool {
  both.title == (if edited.title == was.title { other.title } else { edited.title })
    and both.length == (if edited.length == was.length { other.length } else { edited.length })
    and both.scenes == (if edited.scenes == was.scenes { other.scenes } else { edited.scenes })
    and every marker: episode.Marker {
      is_untouched = edited.markers.has(marker) == was.markers.has(marker)
      both.markers.has(marker)
        == if is_untouched { other.markers.has(marker) } else { edited.markers.has(marker) }
    }
}

// This is none if the two can't both be kept. Only an import changes a log, and it isn't merged.
pub fn merged(was: Episode, mine: Episode, theirs: Episode) -> Episode? {
  require mine.scenes == was.scenes
  claim if result is some(both) {
    has_the_edit(both, was, mine, theirs) and has_the_edit(both, was, theirs, mine)
  }

  if theirs == was or theirs == mine { return mine }
  gone = was.markers.filter(marker => not mine.markers.has(marker))
  arrived = mine.markers.filter(marker => not was.markers.has(marker))

  // A marker has no name, so one that they've changed is one that isn't there.
  if not gone.all(marker => theirs.markers.has(marker)) { return none }

  var both = copy theirs
  both.keep_only(marker => not gone.has(marker))
  if mine.title != was.title { both.title = mine.title }
  if mine.length != was.length and not both.set_length(mine.length) { return none }
  for at, marker in arrived {
    invariant every each: episode.Marker {
      both.markers.has(each)
        == (arrived[..at].has(each) or (theirs.markers.has(each) and not gone.has(each)))
    }

    if not both.markers.has(marker) and not both.add(marker) { return none }
  }

  if keeps_episode(was, theirs, both) { both } else { none }
}

// Whether `now` still has all that the other tab did to the episode.
pub fn keeps_episode(was: Episode, theirs: Episode, now: Episode) -> Bool {
  (theirs.title == was.title or now.title == theirs.title)
    and (theirs.length == was.length or now.length == theirs.length)
    and (theirs.scenes == was.scenes or now.scenes == theirs.scenes)
    and theirs.markers.all(marker => was.markers.has(marker) or now.markers.has(marker))
    and was.markers.all(marker => theirs.markers.has(marker) or not now.markers.has(marker))
}

// The same for a season. An edit that was meant for one show is never right for another.
pub fn keeps_season(was: Season, theirs: Season, now: Season) -> Bool {
  if theirs == was { return true }
  if theirs.show != was.show or now.show != was.show { return false }

  for saved in theirs.episodes {
    is_kept = if not now.has(saved.number) {
      was.episodes.has(saved)
    } else if was.has(saved.number) {
      keeps_episode(was.episode(saved.number), saved, now.episode(saved.number))
    } else {
      keeps_new_episode(saved, now.episode(saved.number))
    }

    if not is_kept { return false }
  }

  // An episode that they've removed stays gone, though a new one may take its number.
  was.episodes.all(episode => theirs.has(episode.number) or not now.episodes.has(episode))
}

// All of an episode that they've added is their work.
fn keeps_new_episode(theirs: Episode, now: Episode) -> Bool {
  now.title == theirs.title
    and now.length == theirs.length
    and keeps_episode(Episode(theirs.number, theirs.title, theirs.length), theirs, now)
}
