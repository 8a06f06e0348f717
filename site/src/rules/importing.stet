// Puts scene logs into a season, and starts an episode's markers from its log.
import ./checks
import ./episode { Episode, Kind, Marker, Scene }
import ./frames { Span }
import ./scene_log { Log }
import ./season { Season }

// The logs have to suit the season, as those do that `scene_log.read` gave for it.
pub fn imported(season: Season, logs: [Log], marks_unmarked: Bool) -> Season {
  require every later in 0..logs.size {
    every earlier in 0..later { logs[earlier].number < logs[later].number }
  }

  claim keeps_the_work(season, result)
  claim every episode in result.episodes {
    (any log in logs { log.number == episode.number }) or season.episodes.has(episode)
  }

  claim every log in logs {
    result.has(log.number)
      and is_imported(season, log, marks_unmarked, result.episodes[log.number - 1])
  }

  var after = copy season
  for log in logs {
    if not after.has(log.number) {
      length = log.scenes.map(scene => scene.span.end).max() else panic("a log has scenes")
      after.add_episode(log.title, length)
    }

    var episode = copy after.episode(log.number)
    episode.set_scenes(log.scenes)
    if marks_unmarked and episode.markers.is_empty() { episode = marked_from_log(episode) }
    after.put(episode)
  }

  after
}

// Every episode is still there with its title and its length, and with its markers if it had any.
spec fn keeps_the_work(before: Season, after: Season) -> Bool {
  after.show == before.show
    and after.episodes.size >= before.episodes.size
    and every index, was in before.episodes {
      now = after.episodes[index]
      now.title == was.title
        and now.length == was.length
        and (was.markers.is_empty() or now.markers == was.markers)
    }
}

// This is what the log's episode has to be afterwards.
spec fn is_imported(before: Season, log: Log, marks_unmarked: Bool, episode: Episode) -> Bool {
  is_new = not before.has(log.number)
  was_unmarked = is_new or before.episodes[log.number - 1].markers.is_empty()
  episode.scenes == log.scenes
    and (not is_new
      or (episode.title == log.title
        and any scene in log.scenes { scene.span.end == episode.length }))
    and (not was_unmarked
      or if marks_unmarked { is_marked_from_log(episode) } else { episode.markers.is_empty() })
}

spec fn is_marked_from_log(episode: Episode) -> Bool {
  are_runs_of(episode.markers, episode.scenes)
    and every marker in episode.markers { covers_what_is_retold(marker, episode.scenes) }
}

// Each scene is inside a marker of its kind, and a marker has only frames that are logged as its
// kind.
spec fn are_runs_of(markers: [Marker], scenes: [Scene]) -> Bool {
  (every scene in scenes {
    any marker in markers {
      marker.kind == scene.kind
        and marker.span.start <= scene.span.start
        and scene.span.end <= marker.span.end
    }
  })
    and every marker in markers {
      every frame in marker.span.start..marker.span.end {
        any scene in scenes {
          scene.kind == marker.kind and scene.span.start <= frame < scene.span.end
        }
      }
    }
}

spec fn is_recap_under(marker: Marker, scene: Scene) -> Bool {
  marker.kind == :recap
    and scene.kind == :recap
    and marker.span.start < scene.span.end
    and scene.span.start < marker.span.end
}

spec fn covers_what_is_retold(marker: Marker, scenes: [Scene]) -> Bool {
  if any scene in scenes { is_recap_under(marker, scene) and scene.retells.is_empty() } {
    marker.covers.is_empty()
  } else {
    every number: Int {
      marker.covers.has(number)
        == any scene in scenes { is_recap_under(marker, scene) and scene.retells.has(number) }
    }
  }
}

// The harm that marking must never do, by the checks' own account.
pub proof fn marking_from_the_log_loses_nothing(episode: Episode) {
  require is_marked_from_log(episode)
  claim every finding in checks.findings(episode) {
    finding.problem.severity is not :lost | :unmarked | :incomplete
  }
}

fn marked_from_log(episode: Episode) -> Episode {
  proved require episode.markers.is_empty()
  claim result.is_same_footage(episode) and is_marked_from_log(result)

  var marked = copy episode
  runs = runs_of(episode.scenes)
  for at, run in runs {
    invariant marked.is_same_footage(episode) and marked.markers.size == at
    invariant every index, marker in marked.markers {
      marker.kind == runs[index].kind
        and marker.span == runs[index].span
        and covers_what_is_retold(marker, episode.scenes)
    }

    marked.add(Marker { ..run, covers: covers_for(episode, run) })
  }

  marked
}

// A marker, which covers nothing yet, for each run of touching scenes of one kind.
fn runs_of(scenes: [Scene]) -> List<Marker> {
  claim are_runs_of(result, scenes)

  var runs = List<Marker>()
  for scene in scenes {
    if runs.last() is some(run) and run.kind == scene.kind and run.span.end == scene.span.start {
      runs[runs.size - 1].span = Span { start: run.span.start, end: scene.span.end }
    } else {
      runs.push(Marker { kind: scene.kind, span: scene.span })
    }
  }

  runs
}

// If the log doesn't say what one of its scenes retells, the recap could be about anything.
fn covers_for(episode: Episode, run: Marker) -> List<Int> {
  if run.kind != :recap { return [] }
  recaps = episode.scenes.filter(scene => scene.kind == :recap and scene.span.overlaps(run.span))
  if recaps.any(scene => scene.retells.is_empty()) { [] } else { episode.retold_by(recaps) }
}
