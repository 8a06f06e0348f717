// Compares an episode's skips with its scene log, for the findings that need that.
part of checks

pub spec fn is_logged_story(episode: Episode, frame: Int) -> Bool {
  any scene in episode.scenes {
    scene.kind == :story and scene.span.start <= frame < scene.span.end
  }
}

// Whether the log reaches every frame that's skipped. If not, more may be lost than is found.
pub fn are_skips_logged(episode: Episode) -> Bool {
  claim result == every frame in 0..episode.length {
    not may_skip(episode, frame)
      or any scene in episode.scenes { scene.span.start <= frame < scene.span.end }
  }

  skips.skips_of(episode).all(skip => first_outside(episode.scenes, skip.start) >= skip.end)
}

// The first frame from `from` on that's in none of these scenes.
fn first_outside(scenes: [Scene], from: Int) -> Int {
  claim result >= from and not any scene in scenes { scene.span.has(result) }
  claim every frame in from..result {
    any scene in scenes { scene.span.has(frame) }
  }

  var end = from
  while scenes.first_where(each => each.span.has(end)) is some(scene) { end = scene.span.end }

  end
}
