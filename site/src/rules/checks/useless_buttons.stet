// A useless button is a skip that's too short, or that lands where there's nothing to watch.
part of checks

// A button that shows for less than this is gone before anyone can find the remote.
pub const shortest_useful_skip = frames.seconds(5)

// Less than this between two skips, or before the end, is surely a slip.
const shortest_useful_gap = frames.seconds(3)

// Landing this much before a sequence ends is fine, since many teams leave a breath there.
const allowed_lead_in = frames.seconds(2)

spec fn is_too_short(episode: Episode, skip: Span) -> Bool {
  is_whole_run(episode, skip) and skip.end - skip.start < shortest_useful_skip
}

// None of these frames is skipped, though none is story, by the markers or by the log.
pub spec fn is_idle_gap(episode: Episode, gap: Span) -> Bool {
  gap.end <= episode.length and every frame in gap.start..gap.end {
    not may_skip(episode, frame)
      and not is_story(episode, frame)
      and not is_logged_story(episode, frame)
  }
}

spec fn is_idle_landing(episode: Episode, gap: Span) -> Bool {
  may_skip(episode, gap.start - 1) and is_idle_gap(episode, gap)
}

// The claims have their own figure, so that they don't follow a slip in `allowed_lead_in`.
const two_seconds = 48

// A viewer who lands here is partway through a recap, titles or credits, and sits through over two
// seconds more of it, however the log cuts that into scenes.
spec fn is_early_landing(episode: Episode, landing: Int) -> Bool {
  any kind: Kind { goes_on(episode, kind, landing) }
}

spec fn goes_on(episode: Episode, kind: Kind, landing: Int) -> Bool {
  is_logged_as(episode, kind, landing - 1) and every frame in landing..=landing + two_seconds {
    is_logged_as(episode, kind, frame)
      and not may_skip(episode, frame)
      and not is_story(episode, frame)
      and not is_logged_story(episode, frame)
  }
}

spec fn is_logged_as(episode: Episode, kind: Kind, frame: Int) -> Bool {
  any scene in episode.scenes {
    scene.kind == kind and scene.span.start <= frame < scene.span.end
  }
}

spec fn has_every_early_landing(found: [Finding], episode: Episode) -> Bool {
  every skip in skips.skips_of(episode) {
    not is_early_landing(episode, skip.end) or any finding in found {
      finding.problem.severity == :useless and finding.span.start == skip.end
    }
  }
}

fn useless_buttons(episode: Episode) -> List<Finding> {
  claim has_every_early_landing(result, episode)
  claim every finding in result { is_true_of(episode, finding) }

  all_skips = skips.skips_of(episode)
  var found = List<Finding>()
  for index, skip in all_skips {
    if skip.length() < shortest_useful_skip {
      found.push(Finding { problem: :too_short, span: skip })
    }

    next_start = all_skips.get(index + 1)?.start else episode.length
    gap = frames.span(skip.end, next_start) else continue
    if bad_landing(episode, gap) is some(finding) { found.push(finding) }
  }

  found
}

// `gap` runs from where a skip lands to the next skip, or to the end of the episode.
fn bad_landing(episode: Episode, gap: Span) -> Finding? {
  claim if result is some(finding) {
    finding.problem.severity == :useless and finding.span.start == gap.start
  } else {
    gap.length() <= two_seconds or not is_early_landing(episode, gap.start)
  }

  story_start = first_story(episode, gap)
  if gap.length() < shortest_useful_gap and story_start == gap.end {
    problem: Problem = if gap.end == episode.length { :short_of_the_end } else { :two_buttons }
    return Finding { problem, span: gap }
  }

  for at, scene in episode.scenes {
    invariant gap.length() <= two_seconds or every done in episode.scenes[..at] {
      not done.span.has(gap.start) or not goes_on(episode, done.kind, gap.start)
    }

    if not scene.span.has(gap.start) { continue }

    // A sequence may be logged as several scenes in a row. It's followed from the last frame that's
    // skipped, so landing on its very start is fine.
    alike = episode.scenes.filter(other => other.kind == scene.kind)
    end = min(first_outside(alike, gap.start - 1), story_start)
    if end - gap.start > allowed_lead_in {
      return Finding { problem: :lands_early(scene), span: Span { start: gap.start, end } }
    }
  }

  none
}

// The first frame of the gap that's story, by the markers or by the log, or else the gap's end.
fn first_story(episode: Episode, gap: Span) -> Frame {
  claim gap.start <= result <= gap.end
  claim result == gap.end or is_story(episode, result) or is_logged_story(episode, result)
  claim every frame in gap.start..result {
    not is_story(episode, frame) and not is_logged_story(episode, frame)
  }

  stories = episode.markers.filter(marker => marker.kind == :story).map(marker => marker.span)
    + episode.scenes.filter(scene => scene.kind == :story).map(scene => scene.span)
  stories.filter_map(story => story.shared_with(gap)?.start).min() else gap.end
}
