// Compares an episode's skips with its scene log, for the findings that need that.
part of checks

pub spec fn is_logged_story(episode: Episode, frame: Int) -> Bool {
  any scene in episode.scenes {
    scene.kind == :story and scene.span.start <= frame < scene.span.end
  }
}

// The frames that one skip takes from one scene.
data SkippedPart { scene: read Scene, span: Span }

spec fn has_the_part(parts: [SkippedPart], scene: Scene, skip: Span) -> Bool {
  (start, end) = (max(scene.span.start, skip.start), min(scene.span.end, skip.end))
  start >= end or any part in parts {
    part.scene == scene and part.span.start == start and part.span.end == end
  }
}

// All that the skips take from the scenes of this kind.
fn skipped_parts(episode: Episode, kind: Kind) -> List<SkippedPart> {
  claim every scene in episode.scenes {
    every skip in skips.skips_of(episode) {
      scene.kind != kind or has_the_part(result, scene, skip)
    }
  }

  claim every part in result {
    episode.scenes.has(part.scene)
      and part.scene.kind == kind
      and part.scene.span.start <= part.span.start
      and part.span.end <= part.scene.span.end
      and every frame in part.span.start..part.span.end { may_skip(episode, frame) }
  }

  all_skips = skips.skips_of(episode)
  var parts = List<SkippedPart>()
  for scene in episode.scenes {
    if scene.kind == kind { parts.append(parts_of(scene, all_skips)) }
  }

  parts
}

fn parts_of(scene: Scene, all_skips: [Span]) -> List<SkippedPart> {
  claim every skip in all_skips { has_the_part(result, scene, skip) }

  var parts = List<SkippedPart>()
  for skip in all_skips {
    if skip.shared_with(scene.span) is some(span) { parts.push(SkippedPart { scene, span }) }
  }

  parts
}

// Whether the log reaches every frame that's skipped. If not, more may be lost than is found.
pub fn are_skips_logged(episode: Episode) -> Bool {
  claim result == every frame in 0..episode.length {
    not may_skip(episode, frame)
      or any scene in episode.scenes { scene.span.start <= frame < scene.span.end }
  }

  skips.skips_of(episode).all(skip => first_outside(episode.scenes, skip.start) >= skip.end)
}

// The first frame from `from` on that's in none of these scenes.
fn first_outside(scenes: [Scene], from: Int) -> Int {
  claim result >= from and not any scene in scenes { scene.span.has(result) }
  claim every frame in from..result {
    any scene in scenes { scene.span.has(frame) }
  }

  var end = from
  while scenes.first_where(each => each.span.has(end)) is some(scene) { end = scene.span.end }

  end
}
