// Decides how a skip is put to one viewer. A skip is never split for this, so every viewer gets one
// landing point for it, and at most one button.
import ./episode { Episode, Kind, Marker }
import ./frames { Span }
import ./skips
import ./viewer { Viewer }

// A `countdown` is a button too, which presses itself after a while to start the next episode.
pub type Manner = button | automatic | countdown

pub data Offer { span: Span, manner: Manner }

// Every recap that includes this frame names some episodes, and the viewer has seen them all.
pub spec fn recaps_are_seen(episode: Episode, viewer: Viewer, frame: Int) -> Bool {
  every marker in episode.markers {
    if marker.kind == :recap and marker.span.start <= frame < marker.span.end {
      marker.covers.size > 0 and every number in marker.covers { viewer.seen.has(number) }
    }
  }
}

// Everything in the skip is a recap or titles, and the viewer has watched enough in a row for it.
spec fn is_on_a_roll(episode: Episode, skip: Span, viewer: Viewer) -> Bool {
  every marker in episode.markers {
    if marker.span.start < skip.end and skip.start < marker.span.end {
      (marker.kind == :recap and viewer.in_a_row >= 2)
        or (marker.kind == :titles and viewer.in_a_row >= 3)
    }
  }
}

// The player may take this skip without a press.
pub spec fn may_jump(episode: Episode, skip: Span, viewer: Viewer, has_next: Bool) -> Bool {
  viewer.autoplays
    and (every frame in skip.start..skip.end { recaps_are_seen(episode, viewer, frame) })
    and if skip.end == episode.length { has_next } else { is_on_a_roll(episode, skip, viewer) }
}

// A recap that names no episodes could be about anything, so nobody counts as having seen it.
pub fn knows(viewer: Viewer, recap: Marker) -> Bool {
  not recap.covers.is_empty() and recap.covers.all(number => viewer.seen.has(number))
}

// How many episodes in a row it takes before this is skipped without asking. Credits always ask.
pub table streak_to_skip(kind: Kind) -> Int? {
  :recap  => 2
  :titles => 3
  else    => none
}

// The markers that a skip jumps over, in part or in whole.
pub fn markers_in(episode: Episode, skip: Span) -> List<Marker> {
  episode.markers.filter(marker => marker.span.overlaps(skip))
}

fn is_tired_of(viewer: Viewer, kind: Kind) -> Bool {
  streak_to_skip(kind) is some(streak) and viewer.in_a_row >= streak
}

pub fn manner_of(episode: Episode, skip: Span, viewer: Viewer, has_next: Bool) -> Manner {
  claim if result != :button {
    viewer.autoplays
      and every frame in skip.start..skip.end { recaps_are_seen(episode, viewer, frame) }
  }

  claim (result != :button) == may_jump(episode, skip, viewer, has_next)
  claim result == :button or (result == :countdown) == (skip.end == episode.length)

  markers = markers_in(episode, skip)
  has_unseen_recap = markers.any(marker => marker.kind == :recap and not knows(viewer, marker))
  if not viewer.autoplays or has_unseen_recap { return :button }
  if skip.end == episode.length {
    return if has_next { :countdown } else { :button }
  }

  if markers.all(marker => is_tired_of(viewer, marker.kind)) { :automatic } else { :button }
}

// What the viewer's list and lane show: an offer for each of the episode's skips, in order.
pub fn offers_in(episode: Episode, viewer: Viewer, has_next: Bool) -> List<Offer> {
  claim result.map(offer => offer.span) == skips.skips_of(episode)
  claim every offer in result {
    offer.manner == manner_of(episode, offer.span, viewer, has_next)
  }

  // Nobody is told that a recap will be skipped for them, unless they've seen what it covers.
  claim every offer in result {
    offer.manner == :button
      or every frame in offer.span.start..offer.span.end { recaps_are_seen(episode, viewer, frame) }
  }

  skips.skips_of(episode)
    .map(span => Offer { span, manner: manner_of(episode, span, viewer, has_next) })
}

// What the skip jumps over in a viewer's words, such as "recap & intro".
pub fn contents(episode: Episode, skip: Span) -> Text {
  var words = List<Str>()
  for marker in markers_in(episode, skip).sorted_by(marker => marker.span.start) {
    word = if marker.kind == :titles { "intro" } else { marker.kind.name }
    if not words.has(word) { words.push(word) }
  }

  words.join(" & ")
}

pub fn button_label(episode: Episode, skip: Span, has_next: Bool) -> Text {
  claim (result == "Next episode") == (skip.end == episode.length and has_next)

  if skip.end == episode.length and has_next {
    "Next episode"
  } else {
    "Skip {contents(episode, skip)}"
  }
}
