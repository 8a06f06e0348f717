// Finds out that a video's file is cut short. A seek past the cut ends with no error and no new
// picture, so this compares the picture's own time with the one that was asked for.
import browser

// A whole file's pictures may stop this many seconds before its end, as when its sound goes on.
const widest_gap = 10.0

pub helper lookout(player: HTMLVideoElement?, on.found) {
  // A hidden tab may have no new picture either, so this waits until the page has been drawn.
  pub action look() {
    skip if running

    _ = await Window.next_frame()
    await sleep(200ms)
    if player is some(video) and is_cut_short(video) { on.found() }
  }
}

fn is_cut_short(video: HTMLVideoElement) -> Bool {
  if video.seeking { return false }
  ends_early = video.ended and video.current_time < video.duration - widest_gap

  // It has no picture if it only has sound, or if it has been nowhere but past the cut.
  if not window.supports("VideoFrame") { return ends_early }
  picture = VideoFrame(video) catch _ { return ends_early }

  // Its times are in millionths of a second.
  start = picture.timestamp / 1_000_000.0
  end = start + (picture.duration else 0.0) / 1_000_000.0
  picture.close()
  allowed = if ends_early { 0.0 } else { widest_gap }
  not (start - allowed <= video.current_time <= end + allowed)
}
