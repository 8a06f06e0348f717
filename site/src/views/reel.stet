// An attached video, which follows the preview's clock. That way it takes exactly the jumps that
// the rules allow, and needs no rules of its own.
import browser
import ../rules/frames { Frame }
import ../state/videos

// While it plays, it may stray by this many seconds, since seeking on every frame would stutter.
const allowed_drift = 0.4

// The clock has stopped if no frame comes for this long, as in a hidden tab.
const longest_wait = 400ms

// An old picture may stay this long. With the drift before a stall is noticed, that's under two
// seconds.
const patience = 1500ms

// A whole file's pictures may stop this many seconds before its end, as when its sound goes on.
const widest_gap = 10.0

// A `speed` of 0 shows a still. `jumps` goes up whenever the frame moves other than by playing.
// `on.busy` says when the video starts and stops waiting for a frame. If that takes too long, its
// picture is hidden and `while_late` is drawn.
pub view Reel(file: File, frame: Frame, speed: Int, jumps: Int, while_late: view(), on.busy: Bool) {
  var player: HTMLVideoElement? = none
  var jumps_taken: Int? = none
  var is_late = false
  var needs_a_look = false

  // Whether another seek is to follow the one that's under way.
  var is_behind = false

  action time_the_wait() {
    skip if running

    await sleep(patience)
    @is_late = true
  }

  fn start_waiting() {
    on.busy(true)
    time_the_wait()
  }

  fn stop_waiting() {
    time_the_wait.stop()
    if @player?.paused == true { @needs_a_look = true }
    if @is_behind { return }
    @is_late = false
    on.busy(false)
  }

  // In a file that's cut short, a seek past the cut ends with no error and no new picture. A hidden
  // tab may have none either, so this looks once the page has been drawn.
  task look_for_a_cut {
    run while @needs_a_look

    _ = await Window.next_frame()
    await sleep(200ms)
    if @player is some(video) and is_cut_short(video) { videos.give_up_on(file) }
    @needs_a_look = false
  }

  task keep_in_step {
    restart on frame, speed, jumps, @player

    video = @player else return

    // The middle of the frame is safe from rounding into the one before.
    time = (F64(frame) + 0.5) / F64(frames.per_second)
    has_jumped = @jumps_taken != jumps or @is_behind
    @is_behind = false
    @jumps_taken = jumps
    if speed == 0 {
      video.pause()

      // A seek that's interrupted shows nothing, so a held key would never get a picture.
      if video.seeking {
        @is_behind = true
        _ = await video.next_seeked()
        @is_behind = false
      }

      video.current_time = time
      return report(video)
    }

    video.muted = speed != 1
    video.playback_rate = speed
    has_strayed = (video.current_time - time).abs() > allowed_drift * F64(speed)
    if has_jumped or (has_strayed and not video.seeking) { video.current_time = time }
    report(video)

    // A pause or a seek interrupts this, and the next frame tries again.
    if video.paused and not video.ended {
      await video.play() catch _ {}
    }

    // Left alone, it would play on through every skip.
    await sleep(longest_wait)
    video.pause()
    report(video)
  }

  <video
    file={file}
    class.late={@is_late}
    playsinline
    aria-hidden="true"
    on.mount={@player = element}
    on.loadstart={start_waiting()}
    on.seeking={start_waiting()}
    on.loadeddata={if @player?.seeking != true { stop_waiting() }}
    on.seeked={stop_waiting()}
    on.ended={@needs_a_look = true}
    on.error={videos.give_up_on(file)}
  ></video>
  if @is_late { while_late() }
}

fn is_cut_short(video: HTMLVideoElement) -> Bool {
  if video.seeking { return false }
  ends_early = video.ended and video.current_time < video.duration - widest_gap

  // It has no picture if it only has sound, or if it has been nowhere but past the cut.
  if not window.supports("VideoFrame") { return ends_early }
  picture = VideoFrame(video) catch _ { return ends_early }

  // Its times are in millionths of a second.
  start = picture.timestamp / 1_000_000.0
  end = start + (picture.duration else 0.0) / 1_000_000.0
  picture.close()
  allowed = if ends_early { 0.0 } else { widest_gap }
  not (start - allowed <= video.current_time <= end + allowed)
}

// A test can't read a video's properties, so this copies the video's own answers to attributes.
fn report(video: HTMLVideoElement) {
  frame = (video.current_time * F64(frames.per_second)).floor()
  video.set_attribute("data-frame", frame.to_fixed(0))
  video.set_attribute(
    "data-speed",
    if video.paused { "0" } else { video.playback_rate.to_fixed(0) },
  )
  video.set_attribute("data-seconds", video.duration.to_fixed(0))
}
