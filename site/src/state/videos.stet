// The video files that have been attached to episodes. They stay on the device, and a browser only
// lends them until the page is closed.
import browser
import ../rules/episode { Episode, Length }
import ../rules/frames

// An Undo can put another episode at the same number, so the length has to match too.
var attached = Map<(Int, Int), File>()

pub fn of(episode: Episode) -> File? { @attached.get((episode.number, episode.length)) }

pub fn attach(episode: Episode, file: File) { @attached[(episode.number, episode.length)] = file }

// Other episodes are taking these numbers, and may well be of the same length.
pub fn forget_from(first: Int) { @attached.retain(((number, _), _) => number < first) }

// This is none for a stream with no end, and for a video that's too long to have a timecode.
pub fn length_of(video: HTMLVideoElement) -> Length? {
  Length.of(try (video.duration * F64(frames.per_second)).round().to_int())
}
