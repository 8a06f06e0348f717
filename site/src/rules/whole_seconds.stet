// Writes the JSON's skips in whole seconds, for the player on older TVs. A time goes to the nearest
// second, unless the skip would then break a rule that it keeps in frames. Then it goes inward.
import json { Json }
import ./checks
import ./episode { Episode }
import ./exports { Condition, SkipEntry }
import ./frames { Span, per_second }
import ./offers
import ./season { Season }
import ./skips
import ./viewer { Viewer }

part whole_seconds/sparing

data SeasonFile is Json { show: Text, episodes: List<EpisodeEntry> }

data EpisodeEntry is Json { number: Int, title: Text, seconds: Int, skips: List<SkipEntry> }

// `exact` is the skip in frames, and `start` and `end` are seconds.
data Rounded { exact: SkipEntry, start: Int, end: Int }

spec fn is_nearest(second: Int, frame: Int) -> Bool { second * 24 - 12 <= frame < second * 24 + 12 }

spec fn is_close(second: Int, frame: Int) -> Bool { second * 24 - 24 < frame < second * 24 + 24 }

// The entry is this skip of the JSON's, moved by under a second, and only over what it may take.
spec fn stands_for(entry: SkipEntry, exact: SkipEntry, episode: Episode) -> Bool {
  entry.label == exact.label
    and entry.ends_episode == exact.ends_episode
    and entry.automatic == exact.automatic
    and is_close(entry.start, exact.start)
    and is_close(entry.end, exact.end)
    and not has_a_needed_frame(episode, exact.automatic, entry.start * 24, exact.start)
    and not has_a_needed_frame(episode, exact.automatic, exact.end, entry.end * 24)
}

// Each end is at the nearest second, unless that takes too much, or is another skip's nearest too.
spec fn is_nearest_unless_it_clashes(
  entry: SkipEntry,
  exact: SkipEntry,
  all: [SkipEntry],
  episode: Episode,
) -> Bool {
  (start, end) = ((exact.start + 12) / 24, (exact.end + 12) / 24)
  start_clashes = has_a_needed_frame(episode, exact.automatic, start * 24, exact.start)
    or any other in all { other.end < exact.start and is_nearest(start, other.end) }
  end_clashes = has_a_needed_frame(episode, exact.automatic, exact.end, end * 24)
    or any other in all { other.start > exact.end and is_nearest(end, other.start) }
  (entry.start == start or start_clashes) and (entry.end == end or end_clashes)
}

// Every entry is one of the JSON's skips, and only a skip of under two seconds can be missing.
spec fn are_the_skips(entries: [SkipEntry], all: [SkipEntry], episode: Episode) -> Bool {
  (every entry in entries {
    any exact in all {
      stands_for(entry, exact, episode) and is_nearest_unless_it_clashes(entry, exact, all, episode)
    }
  })
    and every exact in all {
      exact.end - exact.start < 48 or any entry in entries { stands_for(entry, exact, episode) }
    }
}

// They're in order, and none lands inside another.
spec fn are_apart(entries: [SkipEntry]) -> Bool {
  every later in 0..entries.size {
    every earlier in 0..later { entries[earlier].end < entries[later].start }
  }
}

spec fn lie_within(entries: [SkipEntry], seconds: Int) -> Bool {
  every entry in entries {
    0 <= entry.start < entry.end <= seconds and (not entry.ends_episode or entry.end == seconds)
  }
}

// No TV that follows these entries jumps over story, or over a recap that its viewer needs.
spec fn do_no_harm(entries: [SkipEntry], episode: Episode) -> Bool {
  every entry in entries {
    every frame in entry.start * 24..entry.end * 24 {
      not skips.is_story(episode, frame)
        and not is_unseen_marked_recap(episode, entry.automatic, frame)
    }
  }
}

// Any logged story that a TV jumps over is in a skip in frames too, where the checks report it.
spec fn lose_no_more_story(entries: [SkipEntry], all: [SkipEntry], episode: Episode) -> Bool {
  every entry in entries {
    every frame in entry.start * 24..entry.end * 24 {
      not checks.is_logged_story(episode, frame)
        or any exact in all { exact.start <= frame < exact.end }
    }
  }
}

pub fn as_json(season: Season) -> Text {
  claim json.try_decode<SeasonFile>(result) == season_file(season)

  json.pretty(json.encode(season_file(season)))
}

fn season_file(season: Season) -> SeasonFile {
  claim result.show == season.show and result.episodes.size == season.episodes.size
  claim every index, entry in result.episodes {
    episode = season.episodes[index]
    exacts = exports.skip_entries(episode, index + 1 < season.episodes.size)
    entry.number == index + 1
      and entry.title == episode.title
      and is_nearest(entry.seconds, episode.length)
      and are_the_skips(entry.skips, exacts, episode)
      and are_apart(entry.skips)
      and lie_within(entry.skips, entry.seconds)
      and do_no_harm(entry.skips, episode)
      and lose_no_more_story(entry.skips, exacts, episode)
  }

  episodes = season.episodes.map(episode => EpisodeEntry {
    number: episode.number,
    title: episode.title,
    seconds: nearest_second(episode.length),
    skips: skip_entries(episode, season.has(episode.number + 1)),
  })

  SeasonFile { show: season.show, episodes }
}

// The numbers of the episodes that have a skip which is too short for the file.
pub fn with_skips_left_out(season: Season) -> List<Int> {
  season.episodes
    .filter(episode => {
      has_next = season.has(episode.number + 1)
      skip_entries(episode, has_next).size < exports.skip_entries(episode, has_next).size
    })
    .map(episode => episode.number)
}

fn skip_entries(episode: Episode, has_next: Bool) -> List<SkipEntry> {
  claim are_the_skips(result, exports.skip_entries(episode, has_next), episode)
  claim are_apart(result)
  claim lie_within(result, (episode.length + 12) / 24)
  claim do_no_harm(result, episode)
  claim lose_no_more_story(result, exports.skip_entries(episode, has_next), episode)

  in_seconds(episode, exports.skip_entries(episode, has_next))
}

fn in_seconds(episode: Episode, exacts: [SkipEntry]) -> List<SkipEntry> {
  proved require are_apart(exacts) and lie_within(exacts, episode.length)
  claim are_the_skips(result, exacts, episode)
  claim are_apart(result)
  claim lie_within(result, (episode.length + 12) / 24)

  all = rounded_skips(episode, exacts)
  entries = all.map(skip => kept_apart(skip, all))
  prove every i in 0..all.size {
    stands_for(entries[i], all[i].exact, episode)
      and is_nearest_unless_it_clashes(entries[i], all[i].exact, exacts, episode)
  } by {
    giving_way_stays_close(episode, exacts, all, all[i], entries[i])
  }

  prove every i in 0..all.size { is_kept_apart(entries[i], all[i], all) }
  prove are_apart(entries)
  prove every i in 0..all.size {
    all[i].exact.end - all[i].exact.start < 48 or entries[i].start < entries[i].end
  }

  entries.filter(entry => entry.start < entry.end)
}

// These have some length and are in order, though two may touch.
spec fn are_rounded_alone(all: [Rounded], exacts: [SkipEntry], episode: Episode) -> Bool {
  (every skip in all {
    skip.start < skip.end and exacts.has(skip.exact) and is_rounded_alone(skip, episode)
  })
    and every later in 0..all.size {
      every earlier in 0..later { all[earlier].exact.end < all[later].exact.start }
    }
}

fn rounded_skips(episode: Episode, exacts: [SkipEntry]) -> List<Rounded> {
  proved require are_apart(exacts) and lie_within(exacts, episode.length)
  claim are_rounded_alone(result, exacts, episode)
  claim every exact in exacts {
    exact.end - exact.start < 48 or any skip in result { skip.exact == exact }
  }

  exacts.map(exact => rounded(episode, exact)).filter(skip => skip.start < skip.end)
}

fn nearest_second(frame: Int) -> Int { (frame + per_second / 2) / per_second }

// It's where it would be if the episode had no other skip.
spec fn is_rounded_alone(skip: Rounded, episode: Episode) -> Bool {
  (start, end) = ((skip.exact.start + 12) / 24, (skip.exact.end + 12) / 24)
  can_start = not has_a_needed_frame(episode, skip.exact.automatic, start * 24, skip.exact.start)
  can_end = not has_a_needed_frame(episode, skip.exact.automatic, skip.exact.end, end * 24)
  skip.start == (if can_start { start } else { start + 1 })
    and skip.end == (if can_end { end } else { end - 1 })
}

fn rounded(episode: Episode, exact: SkipEntry) -> Rounded {
  proved require 0 <= exact.start < exact.end <= episode.length
  claim result.exact == exact and is_rounded_alone(result, episode)

  var start = nearest_second(exact.start), end = nearest_second(exact.end)
  if must_spare(episode, exact.automatic, frames.seconds(start), exact.start) { start += 1 }
  if must_spare(episode, exact.automatic, exact.end, frames.seconds(end)) { end -= 1 }
  Rounded { exact, start, end }
}

fn Rounded.starts_early(self) -> Bool { frames.seconds(@start) < @exact.start }

spec fn is_kept_apart(entry: SkipEntry, skip: Rounded, all: [Rounded]) -> Bool {
  is_late = skip.start * 24 < skip.exact.start and any other in all { other.end == skip.start }
  is_short = any other in all {
    other.start == skip.end and other.start * 24 >= other.exact.start
  }

  entry.label == skip.exact.label
    and entry.ends_episode == skip.exact.ends_episode
    and entry.automatic == skip.exact.automatic
    and entry.start == (if is_late { skip.start + 1 } else { skip.start })
    and entry.end == (if is_short { skip.end - 1 } else { skip.end })
}

// Where two skips have come to touch, one would land inside the other. So one of them gives up a
// second that it only got by rounding. That's the later one if it can, since then no landing moves.
fn kept_apart(skip: Rounded, all: [Rounded]) -> SkipEntry {
  claim is_kept_apart(result, skip, all)

  var entry = SkipEntry { ..skip.exact, start: skip.start, end: skip.end }
  if skip.starts_early() and all.any(earlier => earlier.end == skip.start) { entry.start += 1 }
  if all.any(later => later.start == skip.end and not later.starts_early()) { entry.end -= 1 }
  entry
}

// Two skips only touch at a second that's the nearest for both, so the one that gives way stays
// close.
proof fn giving_way_stays_close(
  episode: Episode,
  exacts: [SkipEntry],
  all: [Rounded],
  skip: Rounded,
  entry: SkipEntry,
) {
  require are_apart(exacts) and lie_within(exacts, episode.length)
  require are_rounded_alone(all, exacts, episode)
    and all.has(skip)
    and is_kept_apart(entry, skip, all)
  claim stands_for(entry, skip.exact, episode)
  claim is_nearest_unless_it_clashes(entry, skip.exact, exacts, episode)
}

// Where the checks find no problem in frames, a TV keeps all that a logged recap retells too.
pub proof fn a_clean_episode_keeps_what_is_retold(episode: Episode, has_next: Bool) {
  require checks.problems(episode).is_empty()
  claim every entry in skip_entries(episode, has_next) {
    every frame in entry.start * 24..entry.end * 24 {
      not is_unseen_logged_recap(episode, entry.automatic, frame)
    }
  }

  prove every exact in exports.skip_entries(episode, has_next) {
    every frame in exact.start..exact.end {
      not is_unseen_logged_recap(episode, exact.automatic, frame)
    }
  } by {
    the_json_keeps_what_is_retold(episode, has_next, exact)
  }
}

proof fn the_json_keeps_what_is_retold(episode: Episode, has_next: Bool, exact: SkipEntry) {
  require checks.problems(episode).is_empty() and exports.skip_entries(episode, has_next).has(exact)
  claim every frame in exact.start..exact.end {
    not is_unseen_logged_recap(episode, exact.automatic, frame)
  }

  needs = exact.automatic else return
  spec skip = Span { start: exact.start, end: exact.end }
  spec viewer = Viewer { seen: needs.has_seen, in_a_row: max(1, needs.in_a_row) }
  prove skips.skips_of(episode).has(skip)
  prove every scene in episode.scenes {
    if scene.kind == :recap and skip.overlaps(scene.span) {
      every number in scene.retells { viewer.seen.has(number) }
    }
  } by {
    if scene.kind == :recap and skip.overlaps(scene.span) {
      checks.a_clean_episode_keeps_what_is_retold(episode, scene, skip, viewer, has_next)
    }
  }
}
