// Proves what it's worth to a viewer that the checks find no problem in an episode.
part of checks

// A recap marker on these frames names some episodes, and the viewer has seen them all.
spec fn is_known_recap(episode: Episode, start: Int, end: Int, viewer: Viewer) -> Bool {
  any marker in episode.markers {
    marker.kind == :recap
      and marker.span.start < end
      and start < marker.span.end
      and marker.covers.size > 0
      and every number in marker.covers { viewer.seen.has(number) }
  }
}

// Where the checks find no problem, a logged recap is only skipped unasked for those who know it.
pub proof fn a_clean_episode_keeps_unseen_recaps(
  episode: Episode,
  scene: Scene,
  skip: Span,
  viewer: Viewer,
  has_next: Bool,
) {
  require problems(episode).is_empty()
  require episode.scenes.has(scene) and scene.kind == :recap
  require skips.skips_of(episode).has(skip) and skip.overlaps(scene.span)
  claim offers.manner_of(episode, skip, viewer, has_next) == :button
    or is_known_recap(
      episode,
      max(scene.span.start, skip.start),
      min(scene.span.end, skip.end),
      viewer,
    )
}

// Whatever its markers cover, they have then seen everything that the log says it retells.
pub proof fn a_clean_episode_keeps_what_is_retold(
  episode: Episode,
  scene: Scene,
  skip: Span,
  viewer: Viewer,
  has_next: Bool,
) {
  require problems(episode).is_empty()
  require episode.scenes.has(scene) and scene.kind == :recap
  require skips.skips_of(episode).has(skip) and skip.overlaps(scene.span)
  claim offers.manner_of(episode, skip, viewer, has_next) == :button
    or every number in scene.retells { viewer.seen.has(number) }

  // Some recap marker that they know is on the skipped part, and it leaves nothing out.
  spec start = max(scene.span.start, skip.start)
  spec end = min(scene.span.end, skip.end)
  proof a_clean_episode_keeps_unseen_recaps(episode, scene, skip, viewer, has_next)
  prove every marker in episode.markers {
    if marker.span.start < end and start < marker.span.end {
      may_skip(episode, max(start, marker.span.start))
    }
  }

  prove every marker in episode.markers {
    every number in scene.retells { not leaves_out(episode, marker, number) }
  }
}
