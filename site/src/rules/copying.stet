// Copies markers to an episode of another length. Titles keep their distance from the start, and
// credits usually keep theirs from the end.
import ./episode { Episode, Marker }
import ./frames { Span }

pub type Anchor = start | end

pub data Copied { marker: Marker, anchor: Anchor }

pub fn nearer_end(span: Span, length: Int) -> Anchor {
  if span.start <= length - span.end { :start } else { :end }
}

// This is none if the span would hang over an end. It's never trimmed to fit.
pub fn carried(span: Span, anchor: Anchor, from_length: Int, to_length: Int) -> Span? {
  require span.end <= from_length <= frames.longest and 0 <= to_length <= frames.longest
  claim if result is some(placed) {
    placed.end <= to_length
      and placed.end - placed.start == span.end - span.start
      and match anchor {
        :start => placed.start == span.start
        :end => to_length - placed.end == from_length - span.end
      }
  }

  claim (result is none) == match anchor {
    :start => span.end > to_length
    :end => from_length - span.start > to_length
  }

  shift = if anchor == :end { to_length - from_length } else { 0 }
  if span.end + shift > to_length { return none }
  frames.span(span.start + shift, span.end + shift)
}

// `misfits` are the markers that were left out.
pub data Pasted { episode: Episode, misfits: List<Marker> }

// A copy replaces the skippable markers of its own kind that it overlaps. Each recap retells
// something different, so a copied one covers nothing until someone says what, or else keeps what
// the recap that it replaces had covered.
pub fn paste(copies: [Copied], source: Episode, target: Episode) -> Pasted {
  // Copying can't expose story, since it never removes or moves a story marker.
  claim every marker in target.markers {
    marker.kind != :story or result.episode.markers.has(marker)
  }

  var arrivals = List<Marker>(), misfits = List<Marker>()
  for copied in copies {
    kind = copied.marker.kind
    if carried(copied.marker.span, copied.anchor, source.length, target.length) is some(span) {
      arrivals.push(Marker { kind, span, covers: covers_at(target, Marker { kind, span }) })
    } else {
      misfits.push(copied.marker)
    }
  }

  var episode = copy target
  episode.keep_only(marker => not arrivals.any(arrival => displaces(arrival, marker)))
  for arrival in arrivals {
    if not episode.markers.has(arrival) { episode.add(arrival) }
  }

  Pasted { episode, misfits }
}

fn displaces(arrival: Marker, marker: Marker) -> Bool {
  marker.kind.is_skippable and marker.kind == arrival.kind and marker.span.overlaps(arrival.span)
}

// If any of the replaced recaps hadn't said what it covers, the new one can't say either.
fn covers_at(target: Episode, arrival: Marker) -> List<Int> {
  replaced = target.markers.filter(marker => displaces(arrival, marker))
  if replaced.any(marker => marker.covers.is_empty()) { return [] }
  Set.of(replaced.flat_map(marker => copy marker.covers)).keys().sorted()
}
