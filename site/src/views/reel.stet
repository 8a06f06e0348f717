// An attached video, which follows the preview's clock. That way it takes exactly the jumps that
// the rules allow, and needs no rules of its own. Each of its three jobs has a file in reel/, and
// this one tells them what the video does.
import browser
import ../rules/frames { Frame }
import ../state/videos
import ./reel/following
import ./reel/lateness
import ./reel/truncation

// `frame`, `speed` and `jumps` are for the follower. `on.busy` says when the video starts and stops
// waiting for a frame. If that takes too long, its picture is hidden and `while_late` is drawn.
pub view Reel(file: File, frame: Frame, speed: Int, jumps: Int, while_late: view(), on.busy: Bool) {
  var player: HTMLVideoElement? = none
  live follower = following.follower(@player, frame, speed, jumps)
  live timer = lateness.timer()
  live lookout = truncation.lookout(@player, on.found: videos.give_up_on(file))

  fn start_waiting() {
    on.busy(true)
    @timer.start()
  }

  fn take_frame() {
    is_wanted = not @follower.has_queued_seek
    @timer.stop(is_wanted)
    if @player?.paused == true { @lookout.look() }
    if is_wanted { on.busy(false) }
  }

  <video
    file={file}
    class.late={@timer.is_late}
    playsinline
    aria-hidden="true"
    on.mount={@player = element}
    on.loadstart={start_waiting()}
    on.seeking={start_waiting()}
    on.loadeddata={if @player?.seeking != true { take_frame() }}
    on.seeked={take_frame()}
    on.ended={@lookout.look()}
    on.error={videos.give_up_on(file)}
  ></video>
  if @timer.is_late { while_late() }
}
