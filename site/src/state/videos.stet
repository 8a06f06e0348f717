// The video files that have been attached to episodes. They stay on the device, and a browser only
// lends them until the page is closed.
import browser
import ../rules/episode { Episode, Length }
import ../rules/frames
import ./document

// An Undo or another tab can put a different episode at the same number, so all of this has to
// match.
data Label { show: Text, number: Int, title: Text, length: Length }

type Attachment = playable(File) | unreadable

var attached = Map<Label, Attachment>()

fn label_of(episode: Episode) -> Label {
  Label {
    show: document.saved.show,
    number: episode.number,
    title: episode.title,
    length: episode.length,
  }
}

// The episode's video, if it has one that can be played.
pub fn of(episode: Episode) -> File? {
  if @attached.get(label_of(episode)) is some(:playable(file)) { file } else { none }
}

pub fn is_unreadable(episode: Episode) -> Bool {
  @attached.get(label_of(episode)) is some(:unreadable)
}

pub fn give_up_on(file: File) {
  for label in @attached.keys() {
    if @attached[label] == :playable(file) { @attached[label] = :unreadable }
  }
}

pub fn attach(episode: Episode, file: File) { @attached[label_of(episode)] = :playable(file) }

// New episodes are taking these numbers, and may well have the same titles and lengths.
pub fn forget_from(first: Int) { @attached.retain((label, _) => label.number < first) }

// This is none for a stream with no end, and for a video that's too long to have a timecode.
pub fn length_of(video: HTMLVideoElement) -> Length? {
  Length.of(try (video.duration * F64(frames.per_second)).round().to_int())
}
