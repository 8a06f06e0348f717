// The viewer's screen, with the buttons that they'd get, and the editor's controls under it.
import icons { Icon }
import ../rules/episode { Scene }
import ../rules/frames
import ../rules/offers { Offer }
import ../rules/sitting
import ../rules/timecode
import ../state/dialogs
import ../state/preview
import ../state/videos
import ./icon_button { IconButton }
import ./picture { Picture }

pub view Player() {
  <section class="player panel" aria-label="Preview">
    <div class="stage"><Screen/></div>
    <Transport/>
  </section>
}

view Screen() {
  live scene = preview.episode.scene_at(preview.frame)
  live has_artwork = preview.episode.scenes.any(scene => scene.has_artwork)
  live is_unreadable = videos.is_unreadable(preview.episode)

  <div class="screen" tabindex="-1" aria-busy={preview.is_waiting}>
    <Picture
      episode={preview.episode}
      frame={preview.frame}
      speed={if preview.is_playing { preview.speed } else { 0 }}
      jumps={preview.jumps}
      on.busy={preview.set_video_busy(value)}
    >
      view while_late() {
        <p class="waiting" role="status">"Waiting for the video…"</p>
      }
    </Picture>
    if @is_unreadable or (not @has_artwork and videos.of(preview.episode) is none) {
      <button class="attach small" on.click={dialogs.open(:edit_episode)}>
        <Icon name={icons.film}/>"Attach a video…"
      </button>
    }
    if @scene is some(scene) and subtitle(scene, preview.frame) is some(line) {
      <p class="subtitle">{line}</p>
    }
    if preview.lost_story.any(finding => finding.span.has(preview.frame)) {
      <div class="loss"><p><Icon name={icons.eye_off}/>"Anyone who skips misses this"</p></div>
    }
    if preview.has_ended { <EndCard/> }
    <div class="notice" role="status">
      if @is_unreadable {
        <p class="unreadable">"This video can't be read, and has to be chosen again."</p>
      }
      if preview.notice is some(text) { <p>{text}</p> }
    </div>
    if preview.offer is some(offer) { <OfferButtons offer={offer}/> }
  </div>
}

// A scene's lines share its time equally.
fn subtitle(scene: Scene, frame: Int) -> Text? {
  scene.lines.get((frame - scene.span.start) * scene.lines.size / scene.span.length())
}

view OfferButtons(offer: Offer) {
  live label = offers.button_label(preview.episode, offer.span, preview.has_next)

  <div class="offer">
    match offer.manner {
      :automatic => <p class="automatic"><Icon name={icons.zap}/>"Skips automatically"</p>
      :button => <button class="skip" on.click={preview.press_button()}>{@label}</button>
      :countdown => {
        left = max(0, preview.sitting.deadline(offer) - preview.frame)
        <button class="stay" on.click={preview.stay_for_credits()}>"Watch credits"</button>
        <button
          class="skip counting"
          style.--left="{left * 100 / sitting.countdown_length}%"
          on.click={preview.press_button()}
        >
          "{@label} in {left.ceil_div(frames.per_second)}"
        </button>
      }
    }
  </div>
}

view EndCard() {
  <div class="end-card">
    if preview.has_next {
      <p>"End of episode {preview.number}"</p>
      <button class="skip" on.click={preview.press_button()}>"Next episode"</button>
    } else {
      <p>"End of the season"</p>
    }
  </div>
}

view Transport() {
  <div class="transport">
    <div class="keys">
      <IconButton
        label="Previous skip"
        icon={icons.skip_back}
        on.click={preview.seek(preview.previous_cue)}
      />
      <IconButton label="Back one frame" icon={icons.chevron_left} on.click={preview.step(-1)}/>
      <button
        class="play icon"
        aria-label={if preview.is_playing { "Pause" } else { "Play" }}
        on.click={preview.toggle_playing()}
      >
        <Icon name={if preview.is_playing { icons.pause } else { icons.play }}/>
      </button>
      <IconButton label="Forward one frame" icon={icons.chevron_right} on.click={preview.step(1)}/>
      <IconButton
        label="Next skip"
        icon={icons.skip_forward}
        disabled={preview.next_cue is none}
        on.click={preview.seek(preview.next_cue else return)}
      />
    </div>
    <p class="position timecode">
      <b>{timecode.write(preview.frame)}</b>
      <span class="muted wide-only">" / {timecode.write(preview.episode.length)}"</span>
    </p>
    <div class="segmented" role="group" aria-label="Speed">
      for speed in preview.speeds {
        <button
          class="small"
          aria-pressed={speed == preview.speed}
          on.click={preview.set_speed(speed)}
        >
          "{speed}×"
        </button>
      }
    </div>
  </div>
}
