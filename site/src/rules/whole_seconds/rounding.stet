// Rounds each skip by itself, and then parts any two that have come to touch.
part of whole_seconds

fn Second.near(frame: Int) -> Second { Second((frame + per_second / 2) / per_second) }

fn Second.first_frame(self) -> Int { frames.seconds(Int(self)) }

// Where a skip would start and end if the episode had no other.
data Rounded { exact: SkipEntry, start: Second, end: Second }

fn in_seconds(episode: Episode, exacts: [SkipEntry]) -> List<TvSkip> {
  proved require are_fit_to_round(exacts, episode)
  claim are_rounded_from(result, exacts, episode)
  claim are_apart(result)
  claim lie_within(result, nearest_to(episode.length))

  all = rounded_skips(episode, exacts)
  parted = all.map(skip => kept_apart(skip, all))
  prove every i in 0..all.size {
    stands_for(parted[i], all[i].exact, episode)
      and is_nearest_unless_it_clashes(parted[i], all[i].exact, exacts, episode)
  } by {
    giving_way_stays_close(episode, exacts, all, all[i], parted[i])
  }

  prove every i in 0..all.size { is_kept_apart(parted[i], all[i], all) }
  prove are_apart(parted)
  prove every i in 0..all.size {
    is_under_two_seconds(all[i].exact) or parted[i].start < parted[i].end
  }

  parted.filter(skip => skip.start < skip.end)
}

// These have some length and are in order, though two may touch.
spec fn are_rounded_alone(all: [Rounded], exacts: [SkipEntry], episode: Episode) -> Bool {
  (every skip in all {
    skip.start < skip.end and exacts.has(skip.exact) and is_rounded_alone(skip, episode)
  })
    and every later in 0..all.size {
      every earlier in 0..later { all[earlier].exact.end < all[later].exact.start }
    }
}

fn rounded_skips(episode: Episode, exacts: [SkipEntry]) -> List<Rounded> {
  proved require are_fit_to_round(exacts, episode)
  claim are_rounded_alone(result, exacts, episode)
  claim every exact in exacts {
    is_under_two_seconds(exact) or any skip in result { skip.exact == exact }
  }

  exacts.map(exact => rounded(episode, exact)).filter(skip => skip.start < skip.end)
}

spec fn is_rounded_alone(skip: Rounded, episode: Episode) -> Bool {
  (start, end) = (nearest_to(skip.exact.start), nearest_to(skip.exact.end))
  skip.start == (if is_too_early(start, skip.exact, episode) { start + 1 } else { start })
    and skip.end == (if is_too_late(end, skip.exact, episode) { end - 1 } else { end })
}

fn rounded(episode: Episode, exact: SkipEntry) -> Rounded {
  proved require 0 <= exact.start < exact.end <= episode.length
  claim result.exact == exact and is_rounded_alone(result, episode)

  var start = Second.near(exact.start), end = Second.near(exact.end)
  if must_spare(episode, exact.automatic, start.first_frame(), exact.start) { start += 1 }
  if must_spare(episode, exact.automatic, exact.end, end.first_frame()) { end -= 1 }
  Rounded { exact, start, end }
}

fn Rounded.starts_early(self) -> Bool { @start.first_frame() < @exact.start }

spec fn is_kept_apart(parted: TvSkip, skip: Rounded, all: [Rounded]) -> Bool {
  is_late = frame_of(skip.start) < skip.exact.start and any other in all { other.end == skip.start }
  is_short = any other in all {
    other.start == skip.end and frame_of(other.start) >= other.exact.start
  }

  differs_only_in_time(parted, skip.exact)
    and parted.start == (if is_late { skip.start + 1 } else { skip.start })
    and parted.end == (if is_short { skip.end - 1 } else { skip.end })
}

// Where two skips have come to touch, one would land inside the other. So one of them gives up a
// second that it only got by rounding. That's the later one if it can, since then no landing moves.
fn kept_apart(skip: Rounded, all: [Rounded]) -> TvSkip {
  claim is_kept_apart(result, skip, all)

  var start = skip.start, end = skip.end
  if skip.starts_early() and all.any(earlier => earlier.end == skip.start) { start += 1 }
  if all.any(later => later.start == skip.end and not later.starts_early()) { end -= 1 }
  SkipEntry { label, ends_episode, automatic, .. } = skip.exact
  TvSkip { label, start, end, ends_episode, automatic }
}

// Two skips only touch at a second that's the nearest for both, so the one that gives way stays
// close.
proof fn giving_way_stays_close(
  episode: Episode,
  exacts: [SkipEntry],
  all: [Rounded],
  skip: Rounded,
  parted: TvSkip,
) {
  require are_fit_to_round(exacts, episode)
  require are_rounded_alone(all, exacts, episode)
    and all.has(skip)
    and is_kept_apart(parted, skip, all)
  claim stands_for(parted, skip.exact, episode)
  claim is_nearest_unless_it_clashes(parted, skip.exact, exacts, episode)
}
