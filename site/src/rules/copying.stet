// Copies markers to an episode of another length. Titles keep their distance from the start, and
// credits usually keep theirs from the end.
import ./episode { Episode, Marker }
import ./frames { Span }
import ./offers { recaps_are_seen }
import ./viewer { Viewer }

pub type Anchor = start | end

pub data Copied { marker: Marker, anchor: Anchor }

pub fn nearer_end(span: Span, length: Int) -> Anchor {
  if span.start <= length - span.end { :start } else { :end }
}

// This is none if the span would hang over an end. It's never trimmed to fit.
pub fn carried(span: Span, anchor: Anchor, from_length: Int, to_length: Int) -> Span? {
  require span.end <= from_length <= frames.longest and 0 <= to_length <= frames.longest
  claim if result is some(placed) {
    placed.end <= to_length
      and placed.end - placed.start == span.end - span.start
      and match anchor {
        :start => placed.start == span.start
        :end => to_length - placed.end == from_length - span.end
      }
  }

  claim (result is none) == match anchor {
    :start => span.end > to_length
    :end => from_length - span.start > to_length
  }

  shift = if anchor == :end { to_length - from_length } else { 0 }
  if span.end + shift > to_length { return none }
  frames.span(span.start + shift, span.end + shift)
}

// `misfits` are the markers that there was no room for. `keeps_own_recap` says that a recap which
// had room was left out, in favor of the episode's own.
pub data Pasted { episode: Episode, misfits: List<Marker>, keeps_own_recap: Bool }

spec fn shift_of(copied: Copied, source: Episode, target: Episode) -> Int {
  if copied.anchor == :end { target.length - source.length } else { 0 }
}

// `marker` is this copy, where it would come to lie in the target.
spec fn is_placed(marker: Marker, copied: Copied, source: Episode, target: Episode) -> Bool {
  shift = shift_of(copied, source, target)
  marker.kind == copied.marker.kind
    and marker.span.start == copied.marker.span.start + shift
    and marker.span.end == copied.marker.span.end + shift
}

// This is a recap that would share a frame with one that the target already has.
spec fn meets_own_recap(copied: Copied, source: Episode, target: Episode) -> Bool {
  shift = shift_of(copied, source, target)
  copied.marker.kind == :recap and any own in target.markers {
    own.kind == :recap
      and own.span.start < copied.marker.span.end + shift
      and copied.marker.span.start + shift < own.span.end
  }
}

spec fn is_a_copy(marker: Marker, copies: [Copied], source: Episode, target: Episode) -> Bool {
  any copied in copies {
    is_placed(marker, copied, source, target) and not meets_own_recap(copied, source, target)
  }
}

spec fn fits(copied: Copied, source: Episode, target: Episode) -> Bool {
  match copied.anchor {
    :start => copied.marker.span.end <= target.length
    :end => source.length - copied.marker.span.start <= target.length
  }
}

spec fn are_alike_and_overlap(a: Marker, b: Marker) -> Bool {
  a.kind == b.kind and a.span.start < b.span.end and b.span.start < a.span.end
}

spec fn recaps_in(markers: [Marker]) -> [Marker] { markers.filter(marker => marker.kind == :recap) }

// Every recap is still there, with the same frames and the same list. Any new ones come after
// those, and cover nothing.
spec fn keeps_recaps(before: Episode, after: Episode) -> Bool {
  (own, now) = (recaps_in(before.markers), recaps_in(after.markers))
  own.size <= now.size
    and now[..own.size] == own
    and every recap in now[own.size..] { recap.covers.size == 0 }
}

// Copied titles and credits replace those of their own kind that they overlap. Each recap has its
// own length and retells something different, so a copied one gives way to the episode's own, and
// otherwise covers nothing until someone says what.
pub fn paste(copies: [Copied], source: Episode, target: Episode) -> Pasted {
  // Copying can't expose story, since it never removes or moves a story marker.
  claim every marker in target.markers {
    marker.kind != :story or result.episode.markers.has(marker)
  }

  claim keeps_recaps(target, result.episode)

  // A recap is only skipped automatically where `recaps_are_seen`. Copying never makes that so for
  // someone who'd have been shown the frame, and it's so for nobody in a recap that has arrived.
  claim every viewer: Viewer {
    every frame: Int {
      if recaps_are_seen(result.episode, viewer, frame) {
        recaps_are_seen(target, viewer, frame) and every recap in result.episode.markers {
          if recap.kind == :recap and recap.span.has(frame) { target.markers.has(recap) }
        }
      }
    }
  }

  // Each copy that fits is there, unless it meets a recap. What's left out is reported with its
  // reason, and nothing else is new.
  claim every copied in copies {
    if fits(copied, source, target) and not meets_own_recap(copied, source, target) {
      any marker in result.episode.markers { is_placed(marker, copied, source, target) }
    }
  }

  claim result.misfits
    == copies.filter(each => not fits(each, source, target)).map(each => each.marker)
  claim result.keeps_own_recap == any copied in copies {
    fits(copied, source, target) and meets_own_recap(copied, source, target)
  }

  claim every marker in result.episode.markers {
    target.markers.has(marker) or is_a_copy(marker, copies, source, target)
  }

  // A marker only goes to make way for a copy of its own kind.
  claim every gone in target.markers {
    result.episode.markers.has(gone) or any marker in result.episode.markers {
      are_alike_and_overlap(marker, gone) and is_a_copy(marker, copies, source, target)
    }
  }

  claim result.episode.is_same_footage(target)

  var arrivals = List<Marker>(), misfits = List<Marker>(), keeps_own_recap = false
  for at, copied in copies {
    invariant every arrival in arrivals {
      arrival.fits(target.number, target.length) and is_a_copy(arrival, copies, source, target)
    }

    invariant every arrival in arrivals { arrival.covers.size == 0 }
    invariant every done in copies[..at] {
      if fits(done, source, target) and not meets_own_recap(done, source, target) {
        any arrival in arrivals { is_placed(arrival, done, source, target) }
      }
    }

    kind = copied.marker.kind
    if carried(copied.marker.span, copied.anchor, source.length, target.length) is some(span) {
      if kind == :recap and has_recap_in(target, span) {
        keeps_own_recap = true
      } else {
        arrivals.push(Marker { kind, span })
      }
    } else {
      misfits.push(copied.marker)
    }
  }

  var episode = copy target
  episode.keep_only(marker => not arrivals.any(arrival => displaces(arrival, marker)))
  spec kept = episode.markers
  proof no_recap_is_displaced(arrivals, target.markers)

  for at, arrival in arrivals {
    invariant every marker in kept { episode.markers.has(marker) }
    invariant every marker in arrivals[..at] { episode.markers.has(marker) }

    if not episode.markers.has(arrival) { episode.add(arrival) }
  }

  Pasted { episode, misfits, keeps_own_recap }
}

fn has_recap_in(episode: Episode, span: Span) -> Bool {
  episode.markers.any(marker => marker.kind == :recap and marker.span.overlaps(span))
}

fn displaces(arrival: Marker, marker: Marker) -> Bool {
  marker.kind is :titles | :credits
    and marker.kind == arrival.kind
    and marker.span.overlaps(arrival.span)
}

proof fn no_recap_is_displaced(arrivals: [Marker], markers: [Marker]) {
  claim recaps_in(markers.filter(marker => not arrivals.any(arrival => displaces(arrival, marker))))
    == recaps_in(markers)

  if markers.size > 0 { no_recap_is_displaced(arrivals, markers[..markers.size - 1]) }
}
