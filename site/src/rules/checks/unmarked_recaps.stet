// An unmarked recap is one that's in the log and in a skip, with no recap marker on it there.
part of checks

spec fn has_recap_marker(episode: Episode, start: Int, end: Int) -> Bool {
  any marker in episode.markers {
    marker.kind == :recap and marker.span.start < end and start < marker.span.end
  }
}

spec fn is_unmarked_recap(episode: Episode, scene: Scene, span: Span) -> Bool {
  episode.scenes.has(scene)
    and scene.kind == :recap
    and scene.span.start <= span.start
    and span.end <= scene.span.end
    and not has_recap_marker(episode, span.start, span.end)
    and every frame in span.start..span.end { may_skip(episode, frame) }
}

// If this skip takes any frames from this recap, a recap marker is on them or a finding has them.
spec fn is_marked_or_reported(
  found: [Finding],
  episode: Episode,
  scene: Scene,
  skip: Span,
) -> Bool {
  (start, end) = (max(scene.span.start, skip.start), min(scene.span.end, skip.end))
  scene.kind != :recap
    or start >= end
    or has_recap_marker(episode, start, end)
    or any finding in found {
      finding.problem == :unmarked_recap(scene)
        and finding.span.start == start
        and finding.span.end == end
    }
}

spec fn has_every_unmarked_recap(found: [Finding], episode: Episode) -> Bool {
  every scene in episode.scenes {
    every skip in skips.skips_of(episode) { is_marked_or_reported(found, episode, scene, skip) }
  }
}

// Only a recap marker makes a skip ask what the viewer has seen, so each logged recap needs one.
fn unmarked_recaps(episode: Episode) -> List<Finding> {
  claim has_every_unmarked_recap(result, episode)
  claim every finding in result { is_true_of(episode, finding) }

  skipped_parts(episode, :recap)
    .filter(part => {
      not episode.markers.any(marker => marker.kind == :recap and marker.span.overlaps(part.span))
    })
    .map(part => Finding { problem: :unmarked_recap(part.scene), span: part.span })
}
