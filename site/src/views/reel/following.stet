// Keeps a video at the preview's frame.
import browser
import ../../rules/frames { Frame }

// While it plays, it may stray by this many seconds, since seeking on every frame would stutter.
const allowed_drift = 0.4

// The clock has stopped if `frame` stays the same for this long, as it does in a hidden tab.
const clock_stopped_after = 400ms

// A `speed` of 0 shows a still. `jumps` goes up whenever the frame moves other than by playing.
pub helper follower(player: HTMLVideoElement?, frame: Frame, speed: Int, jumps: Int) {
  var jumps_taken: Int? = none

  // Whether another seek is to follow the one that's under way.
  pub var has_queued_seek = false

  task keep_in_step {
    restart on frame, speed, jumps, player

    video = player else return

    // The middle of the frame is safe from rounding into the one before.
    time = (F64(frame) + 0.5) / F64(frames.per_second)
    must_seek = @jumps_taken != jumps or @has_queued_seek
    @has_queued_seek = false
    @jumps_taken = jumps
    if speed == 0 { await show_still(video, time) } else { await play_from(video, time, must_seek) }
  }

  fn show_still(video: HTMLVideoElement, time: F64) {
    video.pause()

    // A seek that's interrupted shows nothing, so a held key would never get a picture.
    if video.seeking {
      @has_queued_seek = true
      _ = await video.next_seeked()
      @has_queued_seek = false
    }

    video.current_time = time
    report(video)
  }

  fn play_from(video: HTMLVideoElement, time: F64, must_seek: Bool) {
    video.muted = speed != 1
    video.playback_rate = speed
    has_strayed = (video.current_time - time).abs() > allowed_drift * F64(speed)
    if must_seek or (has_strayed and not video.seeking) { video.current_time = time }
    report(video)

    // A pause or a seek interrupts this, and the next frame tries again.
    if video.paused and not video.ended {
      await video.play() catch _ {}
    }

    // Left alone, it would play on through every skip.
    await sleep(clock_stopped_after)
    video.pause()
    report(video)
  }
}

// A test can't read a video's properties, so this copies the video's own answers to attributes.
fn report(video: HTMLVideoElement) {
  frame = (video.current_time * F64(frames.per_second)).floor()
  video.set_attribute("data-frame", frame.to_fixed(0))
  video.set_attribute(
    "data-speed",
    if video.paused { "0" } else { video.playback_rate.to_fixed(0) },
  )
  video.set_attribute("data-seconds", video.duration.to_fixed(0))
}
