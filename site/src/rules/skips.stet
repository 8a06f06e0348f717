// Turns an episode's markers into the stretches that a player may jump over. Every jump on the page
// and in an export comes from here.
import ./episode { Episode, Marker }
import ./frames { Frame, Span }

// Story always wins, whatever else is marked on the same frame.
fn is_skippable(markers: [Marker], frame: Int) -> Bool {
  markers.any(marker => marker.kind.is_skippable and marker.span.has(frame))
    and not markers.any(marker => marker.kind == :story and marker.span.has(frame))
}

// The claims use these, which share nothing with the code that they judge.
pub spec fn is_story(episode: Episode, frame: Int) -> Bool {
  any marker in episode.markers {
    marker.kind == :story and marker.span.start <= frame < marker.span.end
  }
}

pub spec fn may_skip(episode: Episode, frame: Int) -> Bool {
  not is_story(episode, frame)
    and any marker in episode.markers { marker.span.start <= frame < marker.span.end }
}

// A skip is a whole run of such frames, which couldn't be longer at either end.
pub spec fn is_whole_run(episode: Episode, run: Span) -> Bool {
  (every frame in run.start..run.end { may_skip(episode, frame) })
    and not may_skip(episode, run.start - 1)
    and not may_skip(episode, run.end)
}

// The next frame at which a marker starts or ends. Nothing changes before that.
fn next_edge(episode: Episode, from: Frame) -> Frame {
  proved require from < episode.length
  claim from < result <= episode.length
  claim every marker in episode.markers {
    not (from < marker.span.start < result) and not (from < marker.span.end < result)
  }

  var nearest: Frame = episode.length
  for marker in episode.markers {
    if from < marker.span.start < nearest { nearest = marker.span.start }
    if from < marker.span.end < nearest { nearest = marker.span.end }
  }

  nearest
}

// The first frame after `from` that can be skipped if `from` can't, or can't if `from` can.
fn next_change(episode: Episode, from: Frame) -> Frame {
  proved require from < episode.length
  claim from < result <= episode.length
  claim every frame in from..result { may_skip(episode, frame) == may_skip(episode, from) }
  claim result == episode.length or may_skip(episode, result) != may_skip(episode, from)

  was_skippable = is_skippable(episode.markers, from)
  var at = next_edge(episode, from)
  while at < episode.length and is_skippable(episode.markers, at) == was_skippable {
    at = next_edge(episode, at)
  }

  at
}

// The episode's skips, in order.
pub fn skips_of(episode: Episode) -> List<Span> {
  claim every skip in result { is_whole_run(episode, skip) and skip.end <= episode.length }
  claim every frame in 0..episode.length {
    if may_skip(episode, frame) {
      any skip in result { skip.start <= frame < skip.end }
    }
  }

  claim every later in 0..result.size {
    every earlier in 0..later { result[earlier].end < result[later].start }
  }

  var skips = List<Span>()
  var at: Frame = 0
  while at < episode.length {
    end = next_change(episode, at)
    if is_skippable(episode.markers, at) { skips.push(Span { start: at, end }) }
    at = end
  }

  skips
}

// The skip that a viewer at this frame is in.
pub fn skip_at(episode: Episode, frame: Int) -> Span? {
  claim (result is not none) == may_skip(episode, frame)
  claim if result is some(skip) {
    skip.start <= frame < skip.end and is_whole_run(episode, skip)
  }

  skips_of(episode).first_where(skip => skip.has(frame))
}

pub proof fn no_skip_holds_story(episode: Episode) {
  claim every skip in skips_of(episode) {
    every marker in episode.markers {
      marker.kind != :story or marker.span.end <= skip.start or skip.end <= marker.span.start
    }
  }

  // If the two overlapped, they'd share the later of their first frames.
  prove every skip in skips_of(episode) {
    every marker in episode.markers {
      first = max(skip.start, marker.span.start)
      first >= skip.end or may_skip(episode, first)
    }
  }
}

// Wherever a viewer is in a chain of touching or overlapping ranges, the skip is the same one.
pub proof fn touching_ranges_share_a_skip(episode: Episode, from: Int, to: Int) {
  require from <= to and every frame in from..=to { may_skip(episode, frame) }
  claim skip_at(episode, from) is not none and skip_at(episode, from) == skip_at(episode, to)
}
