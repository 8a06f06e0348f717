// An incomplete recap is a marker that covers less than the log says it retells.
part of checks

// This recap marker covers some episodes, but shares a skipped frame with a logged recap that
// retells this other one.
pub spec fn leaves_out(episode: Episode, marker: Marker, number: Int) -> Bool {
  marker.kind == :recap
    and marker.covers.size > 0
    and not marker.covers.has(number)
    and any scene in episode.scenes {
      scene.kind == :recap
        and scene.retells.has(number)
        and shares_a_skipped_frame(episode, marker.span, scene.span)
    }
}

spec fn shares_a_skipped_frame(episode: Episode, one: Span, other: Span) -> Bool {
  any frame in one.start..one.end {
    other.start <= frame < other.end and may_skip(episode, frame)
  }
}

spec fn is_incomplete_recap(episode: Episode, index: Size, missing: [Int], span: Span) -> Bool {
  index < episode.markers.size
    and episode.markers[index].kind == :recap
    and episode.markers[index].span == span
    and episode.markers[index].covers.size > 0
    and missing.size > 0
    and (every number in missing { 1 <= number < episode.number })
    and every number: Int {
      missing.has(number) == leaves_out(episode, episode.markers[index], number)
    }
}

spec fn has_every_incomplete_recap(found: [Finding], episode: Episode) -> Bool {
  every index, marker in episode.markers {
    every number: Int {
      not leaves_out(episode, marker, number) or any finding in found {
        finding.problem is :incomplete_recap(place, missing)
          and place == index
          and missing.has(number)
      }
    }
  }
}

fn incomplete_recaps(episode: Episode) -> List<Finding> {
  claim has_every_incomplete_recap(result, episode)
  claim every finding in result { is_true_of(episode, finding) }

  all_skips = skips.skips_of(episode)
  var found = List<Finding>()
  for index, marker in episode.markers {
    missing = missing_from(episode, marker, all_skips)
    if not missing.is_empty() {
      found.push(Finding { problem: :incomplete_recap(index, missing), span: marker.span })
    }
  }

  found
}

// A recap that covers nothing always asks, so it hides nothing from anyone.
fn missing_from(episode: Episode, marker: Marker, all_skips: [Span]) -> List<Int> {
  proved require all_skips == skips.skips_of(episode)
  claim every number: Int { result.has(number) == leaves_out(episode, marker, number) }

  if marker.kind != :recap or marker.covers.is_empty() { return [] }
  skipped = episode.scenes.filter(
    scene => scene.kind == :recap and meet_in_a_skip(episode, marker.span, scene.span, all_skips)
  )
  prove every scene in skipped {
    episode.scenes.has(scene)
      and scene.kind == :recap
      and shares_a_skipped_frame(episode, marker.span, scene.span)
  }

  prove every scene in episode.scenes {
    scene.kind != :recap
      or not shares_a_skipped_frame(episode, marker.span, scene.span)
      or skipped.has(scene)
  }

  episode.retold_by(skipped).filter(number => not marker.covers.has(number))
}

fn meet_in_a_skip(episode: Episode, one: Span, other: Span, all_skips: [Span]) -> Bool {
  proved require all_skips == skips.skips_of(episode)
  claim result == shares_a_skipped_frame(episode, one, other)

  shared = one.shared_with(other) else return false
  skip = all_skips.first_where(each => each.overlaps(shared)) else return false

  // The later of their first frames is in both.
  prove may_skip(episode, max(skip.start, shared.start))
  true
}
