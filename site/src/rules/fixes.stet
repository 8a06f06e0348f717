// The one-click fixes for what the checks find, and what each is allowed to change.
import ./checks { Finding }
import ./episode { Episode, Marker }
import ./frames { Span }
import ./offers { recaps_are_seen }
import ./skips { may_skip }
import ./viewer { Viewer }

// One edit that mends a finding.
pub type Fix = add(Marker) | replace(Size, Marker) | remove(Size)

pub fn fix_for(episode: Episode, finding: Finding) -> Fix? {
  match finding.problem {
    :lost_story(scene) => :add(Marker { kind: :story, span: scene.span })
    :unmarked_recap(_) => :add(Marker { kind: :recap, span: finding.span })
    :incomplete_recap(index, missing) => {
      marker = episode.markers[index]
      :replace(index, Marker { ..marker, covers: (marker.covers + missing).sorted() })
    }
    :too_short => :remove(try only_marker_in(episode, finding.span))
    :two_buttons | :short_of_the_end | :lands_early(_) => stretch_over(episode, finding.span)
    :buried(index) => :remove(index)
    :covers_nothing(index) if episode.number > 1 =>
      :replace(index, Marker { ..episode.markers[index], covers: numbers_below(episode.number) })
    :covers_nothing(_) | :story_kept(_) => none
  }
}

fn numbers_below(limit: Int) -> List<Int> {
  require limit >= 1
  claim every number: Int { result.has(number) == (1 <= number < limit) }

  List.filled_by(limit - 1, i => i + 1)
}

// A marker that reaches outside this skip is doing a job elsewhere, so it isn't one to remove.
fn only_marker_in(episode: Episode, skip: Span) -> Size? {
  if offers.markers_in(episode, skip).size != 1 { return none }
  episode.markers.find_where(marker => marker.span == skip)
}

// A marker that took in a logged recap would skip it whether or not the viewer had seen what that
// one retells. So each recap in the gap needs its own marker on one side: either the one that's
// stretched, or one that the skip is about to join.
fn stretch_over(episode: Episode, gap: Span) -> Fix? {
  joins_a_recap = skips.skip_at(episode, gap.end) is not none
    and episode.markers.any(marker => marker.kind == :recap and marker.span.has(gap.end))
  recaps = episode.scenes.filter(scene => scene.kind == :recap and scene.span.overlaps(gap))
  index = try episode.markers.find_where(marker => {
    marker.span.end == gap.start and marker.kind.is_skippable and recaps.all(recap => {
      (marker.kind == :recap and recap.span.has(gap.start - 1))
        or (joins_a_recap and recap.span.has(gap.end))
    })
  })

  marker = episode.markers[index]
  :replace(index, Marker { ..marker, span: Span { start: marker.span.start, end: gap.end } })
}

pub fn applied(take episode: Episode, fix: Fix) -> Episode {
  match fix {
    :add(marker) => episode.add(marker)
    :replace(index, marker) => episode.replace(index, marker)
    :remove(index) => episode.remove(index)
  }

  episode
}

// Each fix adds, changes or removes one marker, and this is the only one that it may touch.
spec fn is_the_right_edit(before: Episode, finding: Finding, after: Episode) -> Bool {
  (was, now) = (before.markers, after.markers)
  after.is_same_footage(before) and match finding.problem {
    :lost_story(scene) => now == was + [Marker { kind: :story, span: scene.span }]
    :unmarked_recap(_) => now == was + [Marker { kind: :recap, span: finding.span, covers: [] }]
    :incomplete_recap(index, _) => is_only_change(was, now, index)
      and now[index].kind == :recap
      and now[index].span == was[index].span
      and every number: Int {
        now[index].covers.has(number)
          == (was[index].covers.has(number) or checks.leaves_out(before, was[index], number))
      }
    :too_short | :buried(_) => any index, gone in was {
      gone.kind != :story and gone.span == finding.span and now == was[..index] + was[index + 1..]
    }
    :two_buttons | :short_of_the_end | :lands_early(_) => any index, short in was {
      short.kind != :story
        and short.span.end == finding.span.start
        and is_only_change(was, now, index)
        and now[index].kind == short.kind
        and now[index].covers == short.covers
        and now[index].span.start == short.span.start
        and now[index].span.end == finding.span.end
    }
    :covers_nothing(index) => is_only_change(was, now, index)
      and now[index].kind == :recap
      and now[index].span == was[index].span
      and every number: Int {
        now[index].covers.has(number) == (1 <= number < before.number)
      }
    :story_kept(_) => false
  }
}

spec fn is_only_change(was: [Marker], now: [Marker], index: Int) -> Bool {
  now.size == was.size
    and 0 <= index < was.size
    and every other in 0..was.size { other == index or now[other] == was[other] }
}

pub proof fn a_fix_edits_one_marker(episode: Episode, finding: Finding, fix: Fix) {
  require checks.findings(episode).has(finding) and fix_for(episode, finding) == fix
  claim is_the_right_edit(episode, finding, applied(episode, fix))
}

pub proof fn a_fix_does_no_harm(episode: Episode, finding: Finding, fix: Fix) {
  require checks.findings(episode).has(finding) and fix_for(episode, finding) == fix

  spec after = applied(episode, fix)

  // Every story marker stays, and no logged story is skipped that wasn't before.
  claim every marker in episode.markers { marker.kind != :story or after.markers.has(marker) }
  claim every frame in 0..episode.length {
    if checks.is_logged_story(episode, frame) and may_skip(after, frame) {
      may_skip(episode, frame)
    }
  }

  // A recap that's still skipped only comes to count as seen for someone who has missed nothing.
  claim every viewer: Viewer {
    every frame in 0..episode.length {
      if may_skip(after, frame) and recaps_are_seen(after, viewer, frame) {
        recaps_are_seen(episode, viewer, frame)
          or every number in 1..episode.number { viewer.seen.has(number) }
      }
    }
  }

  // More of a logged recap is only skipped where the skip has a recap marker that was already on
  // it.
  claim every scene in episode.scenes {
    every frame in scene.span.start..scene.span.end {
      if scene.kind == :recap and may_skip(after, frame) and not may_skip(episode, frame) {
        skips.skip_at(after, frame) is some(skip) and any marker in episode.markers {
          marker.kind == :recap and marker.span.overlaps(skip) and marker.span.overlaps(scene.span)
        }
      }
    }
  }

  // A gap that's closed is all in one skip, along with whatever was skipped on either side of it.
  if finding.problem is :two_buttons | :short_of_the_end | :lands_early(_) {
    proof a_fix_mends_its_frames(episode, finding, fix)
  }
}

// The frames that the finding is about are put right, and no others are skipped or kept anew.
pub proof fn a_fix_mends_its_frames(episode: Episode, finding: Finding, fix: Fix) {
  require checks.findings(episode).has(finding) and fix_for(episode, finding) == fix
  claim every frame in 0..episode.length {
    was_skipped = may_skip(episode, frame)
    may_skip(applied(episode, fix), frame) == match finding.problem {
      :lost_story(scene) => was_skipped and not scene.span.has(frame)
      :too_short => was_skipped and not finding.span.has(frame)
      :two_buttons | :short_of_the_end | :lands_early(_) => was_skipped or finding.span.has(frame)
      :unmarked_recap(_)
        | :incomplete_recap(_, _)
        | :buried(_)
        | :covers_nothing(_)
        | :story_kept(_) => was_skipped
    }
  }
}
