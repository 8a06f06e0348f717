// Writes the JSON's skips in whole seconds, for the player on older TVs. A time goes to the nearest
// second, unless the skip would then break a rule that it keeps in frames. Then it goes inward.
import json { Json }
import ./checks
import ./episode { Episode }
import ./exports { Condition, SkipEntry }
import ./frames { Span, per_second }
import ./offers
import ./season { Season }
import ./skips
import ./viewer { Viewer }

part whole_seconds/rounding, whole_seconds/sparing

// A time in this file. Every other time here is a number of frames.
type Second = distinct Int

data TvSeason is Json { show: Text, episodes: List<TvEpisode> }

data TvEpisode is Json { number: Int, title: Text, seconds: Second, skips: List<TvSkip> }

// It has the same fields as a `SkipEntry`, whose times are in frames.
data TvSkip is Json {
  label: Text,
  start: Second,
  end: Second,
  ends_episode: Bool,
  automatic: Condition?,
}

// The claims have their own figures, so that they don't follow a slip in the code's.
spec fn frame_of(second: Second) -> Int { Int(second) * 24 }

// Half a second goes up.
spec fn nearest_to(frame: Int) -> Second {
  require Int.min_value() <= frame <= Int.max_value()
  claim frame_of(result) - 12 <= frame < frame_of(result) + 12

  Second((frame + 12).floor_div(24))
}

spec fn is_close(second: Second, frame: Int) -> Bool {
  frame_of(second) - 24 < frame < frame_of(second) + 24
}

spec fn is_under_two_seconds(exact: SkipEntry) -> Bool { exact.end - exact.start < 48 }

// Whether the skip would take in a frame that it has to spare, if it started at this second.
spec fn is_too_early(start: Second, exact: SkipEntry, episode: Episode) -> Bool {
  has_a_needed_frame(episode, exact.automatic, frame_of(start), exact.start)
}

// The same, if it ended at this one.
spec fn is_too_late(end: Second, exact: SkipEntry, episode: Episode) -> Bool {
  has_a_needed_frame(episode, exact.automatic, exact.end, frame_of(end))
}

spec fn differs_only_in_time(skip: TvSkip, exact: SkipEntry) -> Bool {
  skip.label == exact.label
    and skip.ends_episode == exact.ends_episode
    and skip.automatic == exact.automatic
}

// It's this skip of the JSON's, moved by under a second, and over nothing that it has to spare.
spec fn stands_for(skip: TvSkip, exact: SkipEntry, episode: Episode) -> Bool {
  differs_only_in_time(skip, exact)
    and is_close(skip.start, exact.start)
    and is_close(skip.end, exact.end)
    and not is_too_early(skip.start, exact, episode)
    and not is_too_late(skip.end, exact, episode)
}

// Each end is at the nearest second, unless that takes too much, or is another skip's nearest too.
spec fn is_nearest_unless_it_clashes(
  skip: TvSkip,
  exact: SkipEntry,
  exacts: [SkipEntry],
  episode: Episode,
) -> Bool {
  (start, end) = (nearest_to(exact.start), nearest_to(exact.end))
  start_clashes = is_too_early(start, exact, episode)
    or any other in exacts { other.end < exact.start and nearest_to(other.end) == start }
  end_clashes = is_too_late(end, exact, episode)
    or any other in exacts { other.start > exact.end and nearest_to(other.start) == end }
  (skip.start == start or start_clashes) and (skip.end == end or end_clashes)
}

// Each is one of the JSON's skips, and only a skip of under two seconds can be missing.
spec fn are_rounded_from(all: [TvSkip], exacts: [SkipEntry], episode: Episode) -> Bool {
  (every skip in all {
    any exact in exacts {
      stands_for(skip, exact, episode)
        and is_nearest_unless_it_clashes(skip, exact, exacts, episode)
    }
  })
    and every exact in exacts {
      is_under_two_seconds(exact) or any skip in all { stands_for(skip, exact, episode) }
    }
}

// They're in order, and none lands inside another.
spec fn are_apart(all: [TvSkip]) -> Bool {
  every later in 0..all.size {
    every earlier in 0..later { all[earlier].end < all[later].start }
  }
}

spec fn lie_within(all: [TvSkip], length: Second) -> Bool {
  every skip in all {
    0 <= skip.start < skip.end <= length and (not skip.ends_episode or skip.end == length)
  }
}

// What the rounding relies on: the JSON's skips are apart too, and lie within their episode.
spec fn are_fit_to_round(exacts: [SkipEntry], episode: Episode) -> Bool {
  (every later in 0..exacts.size {
    every earlier in 0..later { exacts[earlier].end < exacts[later].start }
  })
    and every exact in exacts {
      0 <= exact.start < exact.end <= episode.length
        and (not exact.ends_episode or exact.end == episode.length)
    }
}

// No TV that follows these jumps over marked story, or over a marked recap that its viewer needs.
spec fn spare_what_is_marked(all: [TvSkip], episode: Episode) -> Bool {
  every skip in all {
    every frame in frame_of(skip.start)..frame_of(skip.end) {
      not skips.is_story(episode, frame)
        and not is_unseen_marked_recap(episode, skip.automatic, frame)
    }
  }
}

// Any logged story that a TV jumps over is in a skip in frames too, where the checks report it.
spec fn lose_no_more_story(all: [TvSkip], exacts: [SkipEntry], episode: Episode) -> Bool {
  every skip in all {
    every frame in frame_of(skip.start)..frame_of(skip.end) {
      not checks.is_logged_story(episode, frame)
        or any exact in exacts { exact.start <= frame < exact.end }
    }
  }
}

pub fn as_json(season: Season) -> Text {
  claim json.try_decode<TvSeason>(result) == tv_season(season)

  json.pretty(json.encode(tv_season(season)))
}

fn tv_season(season: Season) -> TvSeason {
  claim result.show == season.show and result.episodes.size == season.episodes.size
  claim every index, entry in result.episodes {
    episode = season.episodes[index]
    exacts = exports.skip_entries(episode, index + 1 < season.episodes.size)
    entry.number == index + 1
      and entry.title == episode.title
      and entry.seconds == nearest_to(episode.length)
      and are_rounded_from(entry.skips, exacts, episode)
      and are_apart(entry.skips)
      and lie_within(entry.skips, entry.seconds)
      and spare_what_is_marked(entry.skips, episode)
      and lose_no_more_story(entry.skips, exacts, episode)
  }

  episodes = season.episodes.map(episode => TvEpisode {
    number: episode.number,
    title: episode.title,
    seconds: Second.near(episode.length),
    skips: tv_skips(episode, season.has(episode.number + 1)),
  })

  TvSeason { show: season.show, episodes }
}

// The numbers of the episodes that have a skip which is too short for the file.
pub fn with_skips_left_out(season: Season) -> List<Int> {
  season.episodes
    .filter(episode => {
      has_next = season.has(episode.number + 1)
      tv_skips(episode, has_next).size < exports.skip_entries(episode, has_next).size
    })
    .map(episode => episode.number)
}

fn tv_skips(episode: Episode, has_next: Bool) -> List<TvSkip> {
  claim are_rounded_from(result, exports.skip_entries(episode, has_next), episode)
  claim are_apart(result)
  claim lie_within(result, nearest_to(episode.length))
  claim spare_what_is_marked(result, episode)
  claim lose_no_more_story(result, exports.skip_entries(episode, has_next), episode)

  in_seconds(episode, exports.skip_entries(episode, has_next))
}

// Where the checks find no problem in frames, a TV keeps all that a logged recap retells too.
pub proof fn a_clean_episode_keeps_what_is_retold(episode: Episode, has_next: Bool) {
  require checks.problems(episode).is_empty()
  claim every skip in tv_skips(episode, has_next) {
    every frame in frame_of(skip.start)..frame_of(skip.end) {
      not is_unseen_logged_recap(episode, skip.automatic, frame)
    }
  }

  prove every exact in exports.skip_entries(episode, has_next) {
    every frame in exact.start..exact.end {
      not is_unseen_logged_recap(episode, exact.automatic, frame)
    }
  } by {
    the_json_keeps_what_is_retold(episode, has_next, exact)
  }
}

proof fn the_json_keeps_what_is_retold(episode: Episode, has_next: Bool, exact: SkipEntry) {
  require checks.problems(episode).is_empty() and exports.skip_entries(episode, has_next).has(exact)
  claim every frame in exact.start..exact.end {
    not is_unseen_logged_recap(episode, exact.automatic, frame)
  }

  needs = exact.automatic else return
  spec skip = Span { start: exact.start, end: exact.end }
  spec viewer = Viewer { seen: needs.has_seen, in_a_row: max(1, needs.in_a_row) }
  prove skips.skips_of(episode).has(skip)
  prove every scene in episode.scenes {
    if scene.kind == :recap and skip.overlaps(scene.span) {
      every number in scene.retells { viewer.seen.has(number) }
    }
  } by {
    if scene.kind == :recap and skip.overlaps(scene.span) {
      checks.a_clean_episode_keeps_what_is_retold(episode, scene, skip, viewer, has_next)
    }
  }
}
