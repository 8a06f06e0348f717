// Writes the markers for other programs. The skips go out ready-made, so that a player has no
// merging of its own to get wrong.
import csv
import json { Json }
import ./episode { Episode, Kind }
import ./frames { Span }
import ./offers
import ./season { Season }
import ./skips
import ./timecode
import ./viewer { Viewer }

data SeasonFile is Json { show: Text, frames_per_second: Int, episodes: List<EpisodeEntry> }

data EpisodeEntry is Json {
  number: Int,
  title: Text,
  frames: Int,
  markers: List<MarkerEntry>,
  skips: List<SkipEntry>,
}

data MarkerEntry is Json { kind: Kind, start: Int, end: Int, covers: List<Int>? }

// Without `automatic`, it's a button for everyone.
pub data SkipEntry is Json {
  label: Text,
  start: Int,
  end: Int,
  ends_episode: Bool,
  automatic: Condition?,
}

// The least that a viewer needs behind them before a player may jump by itself.
pub data Condition is Json { has_seen: List<Int>, in_a_row: Int }

// Whether a player that follows the file takes this skip without a press. The claims ask it about
// every viewer who is watching, which means one episode in a row or more.
spec fn is_taken(automatic: Condition?, viewer: Viewer) -> Bool {
  viewer.autoplays
    and automatic is some(needs)
    and viewer.in_a_row >= needs.in_a_row
    and every number in needs.has_seen { viewer.seen.has(number) }
}

// These are the episode's skips, each once and in order, and they work as they do in the preview.
spec fn are_the_skips(entries: [SkipEntry], episode: Episode, has_next: Bool) -> Bool {
  runs = skips.skips_of(episode)
  entries.size == runs.size
    and every index, entry in entries { is_entry_for(entry, runs[index], episode, has_next) }
}

spec fn is_entry_for(entry: SkipEntry, skip: Span, episode: Episode, has_next: Bool) -> Bool {
  entry.start == skip.start
    and entry.end == skip.end
    and entry.ends_episode == (skip.end == episode.length)
    and entry.label == offers.button_label(episode, skip, has_next)
    and every viewer: Viewer {
      viewer.in_a_row < 1
        or is_taken(entry.automatic, viewer) == offers.may_jump(episode, skip, viewer, has_next)
    }
}

spec fn are_the_markers(entries: [MarkerEntry], episode: Episode) -> Bool {
  entries.size == episode.markers.size and every marker in episode.markers {
    any entry in entries {
      (entry.kind, entry.start, entry.end) == (marker.kind, marker.span.start, marker.span.end)
        and (marker.kind != :recap or entry.covers == marker.covers)
    }
  }
}

// No player that follows these entries jumps over story, or over a recap that its viewer needs.
spec fn do_no_harm(entries: [SkipEntry], episode: Episode) -> Bool {
  every entry in entries {
    every frame in entry.start..entry.end {
      not skips.is_story(episode, frame)
        and if entry.automatic is some(needs) {
          offers.recaps_are_seen(episode, Viewer { seen: needs.has_seen }, frame)
        }
    }
  }
}

pub fn as_json(season: Season) -> Text {
  claim json.try_decode<SeasonFile>(result) == season_file(season)

  json.pretty(json.encode(season_file(season)))
}

fn season_file(season: Season) -> SeasonFile {
  claim result.frames_per_second == 24 and result.episodes.size == season.episodes.size
  claim every index, entry in result.episodes {
    episode = season.episodes[index]
    entry.number == index + 1
      and entry.frames == episode.length
      and are_the_markers(entry.markers, episode)
      and are_the_skips(entry.skips, episode, index + 1 < season.episodes.size)
      and do_no_harm(entry.skips, episode)
  }

  episodes = season.episodes.map(episode => EpisodeEntry {
    number: episode.number,
    title: episode.title,
    frames: episode.length,
    markers: marker_entries(episode),
    skips: skip_entries(episode, season.has(episode.number + 1)),
  })

  SeasonFile { show: season.show, frames_per_second: frames.per_second, episodes }
}

fn marker_entries(episode: Episode) -> List<MarkerEntry> {
  claim are_the_markers(result, episode)

  episode.markers.sorted_by(marker => marker.span.start).map(marker => MarkerEntry {
    kind: marker.kind,
    start: marker.span.start,
    end: marker.span.end,
    covers: if marker.kind == :recap { some(marker.covers) } else { none },
  })
}

pub fn skip_entries(episode: Episode, has_next: Bool) -> List<SkipEntry> {
  claim are_the_skips(result, episode, has_next)
  claim do_no_harm(result, episode)

  skips.skips_of(episode).map(skip => SkipEntry {
    label: offers.button_label(episode, skip, has_next),
    start: skip.start,
    end: skip.end,
    ends_episode: skip.end == episode.length,
    automatic: condition_for(episode, skip, has_next),
  })
}

// This asks the preview's own rule about ever keener viewers, so the two can't disagree.
fn condition_for(episode: Episode, skip: Span, has_next: Bool) -> Condition? {
  claim if result is some(condition) {
    every frame in skip.start..skip.end {
      offers.recaps_are_seen(episode, Viewer { seen: condition.has_seen }, frame)
    }
  }

  claim every viewer: Viewer {
    viewer.in_a_row < 1
      or is_taken(result, viewer) == offers.may_jump(episode, skip, viewer, has_next)
  }

  has_seen = retold_in(episode, skip)
  for in_a_row in 1..=3 {
    if offers.manner_of(episode, skip, Viewer { seen: copy has_seen, in_a_row }, has_next)
        != :button {
      return Condition { has_seen, in_a_row }
    }
  }

  none
}

// The episodes that this skip's recaps cover.
fn retold_in(episode: Episode, skip: Span) -> List<Int> {
  claim every number: Int {
    result.has(number) == any marker in episode.markers {
      marker.kind == :recap and marker.span.overlaps(skip) and marker.covers.has(number)
    }
  }

  recaps = offers.markers_in(episode, skip).filter(marker => marker.kind == :recap)
  Set.of(recaps.flat_map(recap => copy recap.covers)).keys().sorted()
}

// A row for each marker, to read in a spreadsheet.
pub fn as_csv(season: Season) -> Text {
  var out = csv.Writer.for_people(',')
  out.write_row(["episode", "title", "kind", "in", "out", "in_frame", "out_frame", "covers"])
  for episode in season.episodes {
    for marker in episode.markers.sorted_by(marker => marker.span.start) {
      Span { start, end } = marker.span
      covers = marker.covers.map(number => "{number}").join(" ")
      out.write_row([
        "{episode.number}",
        episode.title,
        marker.kind.name,
        timecode.write(start),
        timecode.write(end),
        "{start}",
        "{end}",
        covers,
      ])
    }
  }

  out.take_text()
}

// A cue for each of one episode's skips.
pub fn as_web_vtt(episode: Episode, has_next: Bool) -> Text {
  var text = "WEBVTT\n"
  for skip in skips.skips_of(episode) {
    (start, end) = milliseconds_within(skip)
    text.add("\n{cue_time(start)} --> {cue_time(end)}\n")
    text.add("{offers.button_label(episode, skip, has_next).replace("&", "&amp;")}\n")
  }

  text
}

// Both ends are rounded inward, since the frames on either side may be story.
fn milliseconds_within(span: Span) -> (Int, Int) {
  claim span.start * 1000 <= result.0 * frames.per_second < span.start * 1000 + frames.per_second
  claim span.end * 1000 - frames.per_second < result.1 * frames.per_second <= span.end * 1000

  ((span.start * 1000).ceil_div(frames.per_second), span.end * 1000 / frames.per_second)
}

fn cue_time(milliseconds: Int) -> Text {
  whole = milliseconds / 1000
  parts = [whole / 3600, whole / 60 % 60, whole % 60].map(part => part.zero_pad(2))
  "{parts.join(":")}.{(milliseconds % 1000).zero_pad(3)}"
}

// A name for a file, such as "the-lamplighter".
pub fn file_stem(title: Str) -> Text {
  var spaced = ""
  for c in title.lower_ascii().chars {
    if c is 'a'..='z' | '0'..='9' { spaced.push_char(c) } else { spaced.add(" ") }
  }

  if spaced.is_blank() { "season" } else { spaced.words().list().join("-") }
}
