// An attached video, which follows the preview's clock. That way it takes exactly the jumps that
// the rules allow, and needs no rules of its own.
import browser
import ../rules/frames { Frame }

// While it plays, it may stray by this many seconds, since seeking on every frame would stutter.
const allowed_drift = 0.4

// The clock has stopped if no frame comes for this long, as in a hidden tab.
const longest_wait = 400ms

// A `speed` of 0 shows a still. `jumps` goes up whenever the frame moves other than by playing.
// `on.busy` says when the video starts and stops waiting for a frame.
pub view Reel(file: File, frame: Frame, speed: Int, jumps: Int, on.busy: Bool) {
  var player: HTMLVideoElement? = none
  var jumps_taken: Int? = none

  // A video that has broken still starts a seek, but never ends one.
  var is_broken = false

  task keep_in_step {
    restart on frame, speed, jumps, @player

    video = @player else return

    // The middle of the frame is safe from rounding into the one before.
    time = (F64(frame) + 0.5) / F64(frames.per_second)
    has_jumped = @jumps_taken != jumps
    @jumps_taken = jumps
    if speed == 0 {
      video.pause()
      video.current_time = time
      return report(video)
    }

    video.muted = speed != 1
    video.playback_rate = speed
    has_strayed = (video.current_time - time).abs() > allowed_drift * F64(speed)
    if has_jumped or (has_strayed and not video.seeking) { video.current_time = time }
    report(video)

    // A pause or a seek interrupts this, and the next frame tries again.
    if video.paused and not video.ended {
      await video.play() catch _ {}
    }

    // Left alone, it would play on through every skip.
    await sleep(longest_wait)
    video.pause()
    report(video)
  }

  <video
    file={file}
    playsinline
    aria-hidden="true"
    on.mount={@player = element}
    on.loadstart={on.busy(true)}
    on.seeking={on.busy(not @is_broken)}
    on.loadeddata={on.busy(false)}
    on.seeked={on.busy(false)}
    on.error={
      @is_broken = true
      on.busy(false)
    }
  ></video>
}

// A test can't read a video's properties, so this copies the video's own answers to attributes.
fn report(video: HTMLVideoElement) {
  frame = (video.current_time * F64(frames.per_second)).floor()
  video.set_attribute("data-frame", frame.to_fixed(0))
  video.set_attribute(
    "data-speed",
    if video.paused { "0" } else { video.playback_rate.to_fixed(0) },
  )
  video.set_attribute("data-seconds", video.duration.to_fixed(0))
}
