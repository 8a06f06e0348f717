// Lost story is story that's in the log and in a skip, since nobody has marked it.
part of checks

spec fn is_lost_story(episode: Episode, scene: Scene, span: Span) -> Bool {
  episode.scenes.has(scene)
    and scene.kind == :story
    and scene.span.start <= span.start
    and span.end <= scene.span.end
    and every frame in span.start..span.end { may_skip(episode, frame) }
}

// If this skip takes any frames from this story scene, a finding has exactly those.
spec fn is_reported(found: [Finding], scene: Scene, skip: Span) -> Bool {
  (start, end) = (max(scene.span.start, skip.start), min(scene.span.end, skip.end))
  scene.kind != :story or start >= end or any finding in found {
    finding.problem == :lost_story(scene)
      and finding.span.start == start
      and finding.span.end == end
  }
}

spec fn has_every_loss(found: [Finding], episode: Episode) -> Bool {
  every scene in episode.scenes {
    every skip in skips.skips_of(episode) { is_reported(found, scene, skip) }
  }
}

pub fn lost_story(episode: Episode) -> List<Finding> {
  claim has_every_loss(result, episode)
  claim every finding in result { is_true_of(episode, finding) }

  skipped_parts(episode, :story)
    .map(part => Finding { problem: :lost_story(part.scene), span: part.span })
}

// The scenes of a log that was written by hand may overlap, and their frames count only once.
pub fn lost_frames(episode: Episode) -> Int {
  var total = 0, counted_to = 0
  for finding in lost_story(episode).sorted_by(finding => finding.span.start) {
    total += max(0, finding.span.end - max(finding.span.start, counted_to))
    counted_to = max(counted_to, finding.span.end)
  }

  total
}
