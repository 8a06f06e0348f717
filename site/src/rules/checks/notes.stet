// A note is about a marker that does no harm, but may not do what its editor meant.
part of checks

spec fn is_buried(episode: Episode, index: Size, span: Span) -> Bool {
  index < episode.markers.size
    and episode.markers[index].kind != :story
    and episode.markers[index].span == span
    and every frame in span.start..span.end { not may_skip(episode, frame) }
}

spec fn is_recap_of_nothing(episode: Episode, index: Size, span: Span) -> Bool {
  episode.markers.get(index) == Marker { kind: :recap, span, covers: [] }
}

spec fn is_kept_story(episode: Episode, index: Size, span: Span) -> Bool {
  index < episode.markers.size and every frame in span.start..span.end { is_story(episode, frame) }
}

fn notes(episode: Episode) -> List<Finding> {
  claim every finding in result { is_true_of(episode, finding) }

  all_skips = skips.skips_of(episode)
  var found = List<Finding>()
  for index, marker in episode.markers {
    if not marker.kind.is_skippable { continue }
    if not all_skips.any(skip => skip.overlaps(marker.span)) {
      found.push(Finding { problem: :buried(index), span: marker.span })
      continue
    }

    if marker.kind == :recap and marker.covers.is_empty() {
      found.push(Finding { problem: :covers_nothing(index), span: marker.span })
    }

    for story in episode.markers {
      if story.kind == :story and story.span.shared_with(marker.span) is some(span) {
        found.push(Finding { problem: :story_kept(index), span })
      }
    }
  }

  found
}
