// Writes the JSON's skips in whole seconds, for the player on older TVs. A time goes to the nearest
// second, unless the skip would then break a rule that it keeps in frames. Then it goes inward.
import json { Json }
import ./episode { Episode }
import ./exports { SkipEntry }
import ./frames { per_second }
import ./offers
import ./season { Season }
import ./viewer { Viewer }

data SeasonFile is Json { show: Text, episodes: List<EpisodeEntry> }

data EpisodeEntry is Json { number: Int, title: Text, seconds: Int, skips: List<SkipEntry> }

// `exact` is the skip in frames, and `start` and `end` are seconds.
data Rounded { exact: SkipEntry, start: Int, end: Int }

pub fn as_json(season: Season) -> Text { json.pretty(json.encode(season_file(season))) }

fn season_file(season: Season) -> SeasonFile {
  episodes = season.episodes.map(episode => EpisodeEntry {
    number: episode.number,
    title: episode.title,
    seconds: nearest_second(episode.length),
    skips: skip_entries(episode, season.has(episode.number + 1)),
  })

  SeasonFile { show: season.show, episodes }
}

// The numbers of the episodes that have a skip which is too short for the file.
pub fn with_skips_left_out(season: Season) -> List<Int> {
  season.episodes
    .filter(episode => {
      has_next = season.has(episode.number + 1)
      skip_entries(episode, has_next).size < exports.skip_entries(episode, has_next).size
    })
    .map(episode => episode.number)
}

fn skip_entries(episode: Episode, has_next: Bool) -> List<SkipEntry> {
  all = exports.skip_entries(episode, has_next)
    .map(exact => rounded(episode, exact))
    .filter(skip => skip.start < skip.end)
  all.map(skip => kept_apart(skip, all)).filter(entry => entry.start < entry.end)
}

fn nearest_second(frame: Int) -> Int { (frame + per_second / 2) / per_second }

fn rounded(episode: Episode, exact: SkipEntry) -> Rounded {
  var start = nearest_second(exact.start), end = nearest_second(exact.end)
  if must_spare(episode, exact, frames.seconds(start), exact.start) { start += 1 }
  if must_spare(episode, exact, exact.end, frames.seconds(end)) { end -= 1 }
  Rounded { exact, start, end }
}

// Whether these frames have story, or a recap that this skip could take from someone who needs it.
fn must_spare(episode: Episode, skip: SkipEntry, from: Int, to: Int) -> Bool {
  extra = frames.span(from, to) else return false
  markers = offers.markers_in(episode, extra)
  if markers.any(marker => marker.kind == :story) { return true }

  needs = skip.automatic else return false
  viewer = Viewer { seen: copy needs.has_seen }
  markers.any(marker => marker.kind == :recap and not offers.knows(viewer, marker))
    or episode.scenes.any(scene => {
      scene.kind == :recap
        and scene.span.overlaps(extra)
        and not scene.retells.all(number => viewer.seen.has(number))
    })
}

fn Rounded.starts_early(self) -> Bool { frames.seconds(@start) < @exact.start }

// Where two skips have come to touch, one would land inside the other. So one of them gives up a
// second that it only got by rounding. That's the later one if it can, since then no landing moves.
fn kept_apart(skip: Rounded, all: [Rounded]) -> SkipEntry {
  var entry = SkipEntry { ..skip.exact, start: skip.start, end: skip.end }
  if skip.starts_early() and all.any(earlier => earlier.end == skip.start) { entry.start += 1 }
  if all.any(later => later.start == skip.end and not later.starts_early()) { entry.end -= 1 }
  entry
}
