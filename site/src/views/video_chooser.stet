import browser
import icons { Icon }
import uploads
import ../rules/episode { Length }
import ../state/videos

pub data Chosen { file: File, length: Length }

// Lets someone choose a video, and reports it once the browser has found its length.
pub view VideoChooser(on.choose: Chosen) {
  var file: File? = none
  var status = "Optional. It plays from your device, until this page is closed."

  fn measure(video: HTMLVideoElement, candidate: File) {
    refusal = "This browser can't play “{Files.name(candidate)}”."
    video.on_error(_ => @status = refusal)
    video.on_loadedmetadata(_ => {
      length = videos.length_of(video) else {
        @status = refusal
        return
      }

      @status = "Using “{Files.name(candidate)}”."
      on.choose(Chosen { file: candidate, length })
    })
  }

  <div class="chooser">
    <uploads.FileButton accept="video/*" multiple={false} on.files={@file = value.first()}>
      <Icon name={icons.film}/>"Choose a video…"
    </uploads.FileButton>
    <small class="muted" role="status">{@status}</small>
    if @file is some(candidate) {
      <video
        hidden
        key={candidate}
        file={candidate}
        preload="metadata"
        on.mount={measure(element, candidate)}
      ></video>
    }
  </div>
}
