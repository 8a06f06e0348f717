// Looks over an episode for lost story, unmarked and incomplete recaps, and useless buttons.
import ./episode { Episode, Kind, Marker, Scene }
import ./frames { Frame, Span }
import ./skips { is_story, is_whole_run, may_skip }
import ./viewer { Viewer }
import ./offers

// A button that shows for less than this is gone before anyone can find the remote.
pub const shortest_useful_skip = frames.seconds(5)

// Less than this between two skips, or before the end, is surely a slip.
const shortest_useful_gap = frames.seconds(3)

// Landing this much before a sequence ends is fine, since many teams leave a breath there.
const allowed_lead_in = frames.seconds(2)

pub table Severity | label: Str {
  lost             | "Lost story"
  unmarked         | "Unmarked recap"
  incomplete       | "Incomplete recap"
  useless          | "Useless button"
  note             | "Note"
}

// A `marker` is a place in the episode's list.
pub table Problem              | severity: Severity {
  lost_story(scene: Scene)     | :lost
  unmarked_recap(scene: Scene) | :unmarked
  incomplete_recap(marker: Size, missing: List<Int>) | :incomplete
  too_short                    | :useless
  two_buttons                  | :useless
  short_of_the_end             | :useless
  lands_early(scene: Scene)    | :useless
  buried(marker: Size)         | :note
  covers_nothing(marker: Size) | :note
  story_kept(marker: Size)     | :note
}

// `span` has the frames that the problem is about.
pub data Finding { problem: Problem, span: Span }

pub spec fn is_logged_story(episode: Episode, frame: Int) -> Bool {
  any scene in episode.scenes {
    scene.kind == :story and scene.span.start <= frame < scene.span.end
  }
}

// What the finding says is so. A fix relies on this, since it goes by the finding alone.
pub spec fn is_true_of(episode: Episode, finding: Finding) -> Bool {
  Span { start, end } = finding.span
  match finding.problem {
    :lost_story(scene) => episode.scenes.has(scene)
      and scene.kind == :story
      and scene.span.start <= start
      and end <= scene.span.end
      and every frame in start..end { may_skip(episode, frame) }
    :unmarked_recap(scene) => episode.scenes.has(scene)
      and scene.kind == :recap
      and scene.span.start <= start
      and end <= scene.span.end
      and not has_recap_marker(episode, start, end)
      and every frame in start..end { may_skip(episode, frame) }
    :incomplete_recap(index, missing) => index < episode.markers.size
      and episode.markers[index].kind == :recap
      and episode.markers[index].span == finding.span
      and episode.markers[index].covers.size > 0
      and missing.size > 0
      and (every number in missing { 1 <= number < episode.number })
      and every number: Int {
        missing.has(number) == leaves_out(episode, episode.markers[index], number)
      }
    :too_short => is_whole_run(episode, finding.span) and end - start < shortest_useful_skip
    :two_buttons | :short_of_the_end | :lands_early(_) =>
      may_skip(episode, start - 1) and is_idle_gap(episode, finding.span)
    :buried(index) => index < episode.markers.size
      and episode.markers[index].kind != :story
      and episode.markers[index].span == finding.span
      and every frame in start..end { not may_skip(episode, frame) }
    :covers_nothing(index) => episode.markers.get(index)
      == Marker { kind: :recap, span: finding.span, covers: [] }
    :story_kept(index) => index < episode.markers.size
      and every frame in start..end { is_story(episode, frame) }
  }
}

// None of these frames is skipped, though none is story, by the markers or by the log.
pub spec fn is_idle_gap(episode: Episode, gap: Span) -> Bool {
  gap.end <= episode.length and every frame in gap.start..gap.end {
    not may_skip(episode, frame)
      and not is_story(episode, frame)
      and not is_logged_story(episode, frame)
  }
}

spec fn has_every_loss(found: [Finding], episode: Episode) -> Bool {
  every scene in episode.scenes {
    every skip in skips.skips_of(episode) { is_reported(found, scene, skip) }
  }
}

spec fn has_recap_marker(episode: Episode, start: Int, end: Int) -> Bool {
  any marker in episode.markers {
    marker.kind == :recap and marker.span.start < end and start < marker.span.end
  }
}

// If this skip takes any frames from this recap, a recap marker is on them or a finding has them.
spec fn is_marked_or_reported(
  found: [Finding],
  episode: Episode,
  scene: Scene,
  skip: Span,
) -> Bool {
  (start, end) = (max(scene.span.start, skip.start), min(scene.span.end, skip.end))
  scene.kind != :recap
    or start >= end
    or has_recap_marker(episode, start, end)
    or any finding in found {
      finding.problem == :unmarked_recap(scene)
        and finding.span.start == start
        and finding.span.end == end
    }
}

spec fn has_every_unmarked_recap(found: [Finding], episode: Episode) -> Bool {
  every scene in episode.scenes {
    every skip in skips.skips_of(episode) { is_marked_or_reported(found, episode, scene, skip) }
  }
}

// This recap marker covers some episodes, but shares a skipped frame with a logged recap that
// retells this other one.
pub spec fn leaves_out(episode: Episode, marker: Marker, number: Int) -> Bool {
  marker.kind == :recap
    and marker.covers.size > 0
    and not marker.covers.has(number)
    and any scene in episode.scenes {
      scene.kind == :recap
        and scene.retells.has(number)
        and shares_a_skipped_frame(episode, marker.span, scene.span)
    }
}

spec fn shares_a_skipped_frame(episode: Episode, one: Span, other: Span) -> Bool {
  any frame in one.start..one.end {
    other.start <= frame < other.end and may_skip(episode, frame)
  }
}

spec fn has_every_incomplete_recap(found: [Finding], episode: Episode) -> Bool {
  every index, marker in episode.markers {
    every number: Int {
      not leaves_out(episode, marker, number) or any finding in found {
        finding.problem is :incomplete_recap(place, missing)
          and place == index
          and missing.has(number)
      }
    }
  }
}

spec fn is_logged_as(episode: Episode, kind: Kind, frame: Int) -> Bool {
  any scene in episode.scenes {
    scene.kind == kind and scene.span.start <= frame < scene.span.end
  }
}

// The claims have their own figure, so that they don't follow a slip in `allowed_lead_in`.
const two_seconds = 48

// A viewer who lands here is partway through a recap, titles or credits, and sits through over two
// seconds more of it, however the log cuts that into scenes.
spec fn is_early_landing(episode: Episode, landing: Int) -> Bool {
  any kind: Kind { goes_on(episode, kind, landing) }
}

spec fn goes_on(episode: Episode, kind: Kind, landing: Int) -> Bool {
  is_logged_as(episode, kind, landing - 1) and every frame in landing..=landing + two_seconds {
    is_logged_as(episode, kind, frame)
      and not may_skip(episode, frame)
      and not is_story(episode, frame)
      and not is_logged_story(episode, frame)
  }
}

spec fn has_every_early_landing(found: [Finding], episode: Episode) -> Bool {
  every skip in skips.skips_of(episode) {
    not is_early_landing(episode, skip.end) or any finding in found {
      finding.problem.severity == :useless and finding.span.start == skip.end
    }
  }
}

// The worst come first, and those of one severity are in the order that they play.
pub fn findings(episode: Episode) -> List<Finding> {
  claim has_every_loss(result, episode)
  claim has_every_unmarked_recap(result, episode)
  claim has_every_incomplete_recap(result, episode)
  claim has_every_early_landing(result, episode)
  claim every finding in result { is_true_of(episode, finding) }

  var found = lost_story(episode)
    + unmarked_recaps(episode)
    + incomplete_recaps(episode)
    + useless_buttons(episode)
    + notes(episode)
  found.sort_by(finding => (Int(finding.problem.severity), finding.span.start))
  found
}

// The findings that viewers would suffer from, which leaves out the notes.
pub fn problems(episode: Episode) -> List<Finding> {
  claim has_every_loss(result, episode)
  claim has_every_unmarked_recap(result, episode)
  claim has_every_incomplete_recap(result, episode)
  claim has_every_early_landing(result, episode)

  findings(episode).filter(finding => finding.problem.severity != :note)
}

// A recap marker on these frames names some episodes, and the viewer has seen them all.
spec fn is_known_recap(episode: Episode, start: Int, end: Int, viewer: Viewer) -> Bool {
  any marker in episode.markers {
    marker.kind == :recap
      and marker.span.start < end
      and start < marker.span.end
      and marker.covers.size > 0
      and every number in marker.covers { viewer.seen.has(number) }
  }
}

// Where the checks find no problem, a logged recap is only skipped unasked for those who know it.
pub proof fn a_clean_episode_keeps_unseen_recaps(
  episode: Episode,
  scene: Scene,
  skip: Span,
  viewer: Viewer,
  has_next: Bool,
) {
  require problems(episode).is_empty()
  require episode.scenes.has(scene) and scene.kind == :recap
  require skips.skips_of(episode).has(skip) and skip.overlaps(scene.span)
  claim offers.manner_of(episode, skip, viewer, has_next) == :button
    or is_known_recap(
      episode,
      max(scene.span.start, skip.start),
      min(scene.span.end, skip.end),
      viewer,
    )
}

// Whatever its markers cover, they have then seen everything that the log says it retells.
pub proof fn a_clean_episode_keeps_what_is_retold(
  episode: Episode,
  scene: Scene,
  skip: Span,
  viewer: Viewer,
  has_next: Bool,
) {
  require problems(episode).is_empty()
  require episode.scenes.has(scene) and scene.kind == :recap
  require skips.skips_of(episode).has(skip) and skip.overlaps(scene.span)
  claim offers.manner_of(episode, skip, viewer, has_next) == :button
    or every number in scene.retells { viewer.seen.has(number) }

  // Some recap marker that they know is on the skipped part, and it leaves nothing out.
  spec start = max(scene.span.start, skip.start)
  spec end = min(scene.span.end, skip.end)
  proof a_clean_episode_keeps_unseen_recaps(episode, scene, skip, viewer, has_next)
  prove every marker in episode.markers {
    if marker.span.start < end and start < marker.span.end {
      may_skip(episode, max(start, marker.span.start))
    }
  }

  prove every marker in episode.markers {
    every number in scene.retells { not leaves_out(episode, marker, number) }
  }
}

// Marked story is never skipped. This finds story that's in the log, but that nobody has marked.
pub fn lost_story(episode: Episode) -> List<Finding> {
  claim has_every_loss(result, episode)
  claim every finding in result { is_true_of(episode, finding) }

  all_skips = skips.skips_of(episode)
  var found = List<Finding>()
  for scene in episode.scenes { found.append(lost_from(scene, all_skips)) }

  found
}

fn lost_from(scene: Scene, all_skips: [Span]) -> List<Finding> {
  claim every skip in all_skips { is_reported(result, scene, skip) }

  var found = List<Finding>()
  for skip in all_skips {
    if scene.kind == :story and skip.shared_with(scene.span) is some(span) {
      found.push(Finding { problem: :lost_story(scene), span })
    }
  }

  found
}

// If this skip takes any frames from this story scene, a finding has exactly those.
spec fn is_reported(found: [Finding], scene: Scene, skip: Span) -> Bool {
  (start, end) = (max(scene.span.start, skip.start), min(scene.span.end, skip.end))
  scene.kind != :story or start >= end or any finding in found {
    finding.problem == :lost_story(scene)
      and finding.span.start == start
      and finding.span.end == end
  }
}

// The scenes of a log that was written by hand may overlap, and their frames count only once.
pub fn lost_frames(episode: Episode) -> Int {
  var total = 0, counted_to = 0
  for finding in lost_story(episode).sorted_by(finding => finding.span.start) {
    total += max(0, finding.span.end - max(finding.span.start, counted_to))
    counted_to = max(counted_to, finding.span.end)
  }

  total
}

// Whether the log reaches every frame that's skipped. If not, more may be lost than is found.
pub fn are_skips_logged(episode: Episode) -> Bool {
  claim result == every frame in 0..episode.length {
    not may_skip(episode, frame)
      or any scene in episode.scenes { scene.span.start <= frame < scene.span.end }
  }

  skips.skips_of(episode).all(skip => first_outside(episode.scenes, skip.start) >= skip.end)
}

// Only a recap marker makes a skip ask what the viewer has seen, so each logged recap needs one.
fn unmarked_recaps(episode: Episode) -> List<Finding> {
  claim has_every_unmarked_recap(result, episode)
  claim every finding in result { is_true_of(episode, finding) }

  all_skips = skips.skips_of(episode)
  var found = List<Finding>()
  for scene in episode.scenes { found.append(unmarked_in(episode, scene, all_skips)) }

  found
}

fn unmarked_in(episode: Episode, scene: Scene, all_skips: [Span]) -> List<Finding> {
  claim every skip in all_skips { is_marked_or_reported(result, episode, scene, skip) }

  var found = List<Finding>()
  for skip in all_skips {
    if scene.kind == :recap
        and skip.shared_with(scene.span) is some(span)
        and not episode.markers.any(
          marker => marker.kind == :recap and marker.span.overlaps(span)
        ) {
      found.push(Finding { problem: :unmarked_recap(scene), span })
    }
  }

  found
}

fn incomplete_recaps(episode: Episode) -> List<Finding> {
  claim has_every_incomplete_recap(result, episode)
  claim every finding in result { is_true_of(episode, finding) }

  all_skips = skips.skips_of(episode)
  var found = List<Finding>()
  for index, marker in episode.markers {
    missing = missing_from(episode, marker, all_skips)
    if not missing.is_empty() {
      found.push(Finding { problem: :incomplete_recap(index, missing), span: marker.span })
    }
  }

  found
}

// A recap that covers nothing always asks, so it hides nothing from anyone.
fn missing_from(episode: Episode, marker: Marker, all_skips: [Span]) -> List<Int> {
  proved require all_skips == skips.skips_of(episode)
  claim every number: Int { result.has(number) == leaves_out(episode, marker, number) }

  if marker.kind != :recap or marker.covers.is_empty() { return [] }
  skipped = episode.scenes.filter(
    scene => scene.kind == :recap and meet_in_a_skip(episode, marker.span, scene.span, all_skips)
  )
  prove every scene in skipped {
    episode.scenes.has(scene)
      and scene.kind == :recap
      and shares_a_skipped_frame(episode, marker.span, scene.span)
  }

  prove every scene in episode.scenes {
    scene.kind != :recap
      or not shares_a_skipped_frame(episode, marker.span, scene.span)
      or skipped.has(scene)
  }

  episode.retold_by(skipped).filter(number => not marker.covers.has(number))
}

fn meet_in_a_skip(episode: Episode, one: Span, other: Span, all_skips: [Span]) -> Bool {
  proved require all_skips == skips.skips_of(episode)
  claim result == shares_a_skipped_frame(episode, one, other)

  shared = one.shared_with(other) else return false
  skip = all_skips.first_where(each => each.overlaps(shared)) else return false

  // The later of their first frames is in both.
  prove may_skip(episode, max(skip.start, shared.start))
  true
}

fn useless_buttons(episode: Episode) -> List<Finding> {
  claim has_every_early_landing(result, episode)
  claim every finding in result { is_true_of(episode, finding) }

  all_skips = skips.skips_of(episode)
  var found = List<Finding>()
  for index, skip in all_skips {
    if skip.length() < shortest_useful_skip {
      found.push(Finding { problem: :too_short, span: skip })
    }

    next_start = all_skips.get(index + 1)?.start else episode.length
    gap = frames.span(skip.end, next_start) else continue
    if bad_landing(episode, gap) is some(finding) { found.push(finding) }
  }

  found
}

// `gap` runs from where a skip lands to the next skip, or to the end of the episode.
fn bad_landing(episode: Episode, gap: Span) -> Finding? {
  claim if result is some(finding) {
    finding.problem.severity == :useless and finding.span.start == gap.start
  } else {
    gap.length() <= two_seconds or not is_early_landing(episode, gap.start)
  }

  story_start = first_story(episode, gap)
  if gap.length() < shortest_useful_gap and story_start == gap.end {
    problem: Problem = if gap.end == episode.length { :short_of_the_end } else { :two_buttons }
    return Finding { problem, span: gap }
  }

  for at, scene in episode.scenes {
    invariant gap.length() <= two_seconds or every done in episode.scenes[..at] {
      not done.span.has(gap.start) or not goes_on(episode, done.kind, gap.start)
    }

    if not scene.span.has(gap.start) { continue }

    // A sequence may be logged as several scenes in a row. It's followed from the last frame that's
    // skipped, so landing on its very start is fine.
    alike = episode.scenes.filter(other => other.kind == scene.kind)
    end = min(first_outside(alike, gap.start - 1), story_start)
    if end - gap.start > allowed_lead_in {
      return Finding { problem: :lands_early(scene), span: Span { start: gap.start, end } }
    }
  }

  none
}

// The first frame from `from` on that's in none of these scenes.
fn first_outside(scenes: [Scene], from: Int) -> Int {
  claim result >= from and not any scene in scenes { scene.span.has(result) }
  claim every frame in from..result {
    any scene in scenes { scene.span.has(frame) }
  }

  var end = from
  while scenes.first_where(each => each.span.has(end)) is some(scene) { end = scene.span.end }

  end
}

// The first frame of the gap that's story, by the markers or by the log, or else the gap's end.
fn first_story(episode: Episode, gap: Span) -> Frame {
  claim gap.start <= result <= gap.end
  claim result == gap.end or is_story(episode, result) or is_logged_story(episode, result)
  claim every frame in gap.start..result {
    not is_story(episode, frame) and not is_logged_story(episode, frame)
  }

  stories = episode.markers.filter(marker => marker.kind == :story).map(marker => marker.span)
    + episode.scenes.filter(scene => scene.kind == :story).map(scene => scene.span)
  stories.filter_map(story => story.shared_with(gap)?.start).min() else gap.end
}

fn notes(episode: Episode) -> List<Finding> {
  claim every finding in result { is_true_of(episode, finding) }

  all_skips = skips.skips_of(episode)
  var found = List<Finding>()
  for index, marker in episode.markers {
    if not marker.kind.is_skippable { continue }
    if not all_skips.any(skip => skip.overlaps(marker.span)) {
      found.push(Finding { problem: :buried(index), span: marker.span })
      continue
    }

    if marker.kind == :recap and marker.covers.is_empty() {
      found.push(Finding { problem: :covers_nothing(index), span: marker.span })
    }

    for story in episode.markers {
      if story.kind == :story and story.span.shared_with(marker.span) is some(span) {
        found.push(Finding { problem: :story_kept(index), span })
      }
    }
  }

  found
}
