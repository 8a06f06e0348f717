// The frames that a skip has to spare when rounding would make it grow. Those are story, and recaps
// that it would take unasked from someone who may not have seen what they retell. Either can be
// known from the markers or from the log.
part of whole_seconds

// `automatic` is the skip's condition. Without one it's a button, which may take any recap.
spec fn is_unseen_marked_recap(episode: Episode, automatic: Condition?, frame: Int) -> Bool {
  automatic is some(needs)
    and not offers.recaps_are_seen(episode, Viewer { seen: needs.has_seen }, frame)
}

spec fn is_unseen_logged_recap(episode: Episode, automatic: Condition?, frame: Int) -> Bool {
  automatic is some(needs) and any scene in episode.scenes {
    scene.kind == :recap
      and scene.span.start <= frame < scene.span.end
      and any number in scene.retells { not needs.has_seen.has(number) }
  }
}

spec fn has_a_needed_frame(episode: Episode, automatic: Condition?, from: Int, to: Int) -> Bool {
  any frame in from..to {
    skips.is_story(episode, frame)
      or checks.is_logged_story(episode, frame)
      or is_unseen_marked_recap(episode, automatic, frame)
      or is_unseen_logged_recap(episode, automatic, frame)
  }
}

fn must_spare(episode: Episode, automatic: Condition?, from: Int, to: Int) -> Bool {
  proved require from >= 0 and to <= frames.longest
  claim result == has_a_needed_frame(episode, automatic, from, to)

  span = frames.span(from, to) else return false
  has_story(episode, span) or (automatic is some(needs) and has_unseen_recap(episode, span, needs))
}

fn has_story(episode: Episode, span: Span) -> Bool {
  episode.markers.any(marker => marker.kind == :story and marker.span.overlaps(span))
    or episode.scenes.any(scene => scene.kind == :story and scene.span.overlaps(span))
}

fn has_unseen_recap(episode: Episode, span: Span, needs: Condition) -> Bool {
  viewer = Viewer { seen: copy needs.has_seen }
  episode.markers.any(marker => {
    marker.kind == :recap and marker.span.overlaps(span) and not offers.knows(viewer, marker)
  })
    or episode.scenes.any(scene => {
      scene.kind == :recap
        and scene.span.overlaps(span)
        and not scene.retells.all(number => viewer.seen.has(number))
    })
}
