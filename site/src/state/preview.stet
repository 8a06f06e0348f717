// The preview: who is watching, where they are, and whether it's playing. Its position is also the
// editor's playhead.
import ../rules/checks
import ../rules/frames { Frame }
import ../rules/offers
import ../rules/sitting { Sitting }
import ../rules/standing { Standing }
import ../rules/timecode
import ../rules/viewer { Persona, Viewer }
import ../sample
import ./document
import ./videos

pub const speeds = [1, 4, 16]

// Going to a skip starts this long before it, so that its button can be seen to arrive.
const lead_in = frames.seconds(2)

var wanted = Sitting {
  number: sample.first_number,
  viewer: Persona.newcomer.at(sample.first_number),
  frame: sample.first_frame,
}

pub var persona = Persona.newcomer
pub var is_playing = false
pub var speed = 1

// Counts the moves that weren't made by playing, which a video has to take however short they are.
pub var jumps = 0

// Whether the latest video on the screen has yet to load, or to find the frame that it was sent to.
var is_video_busy = false

// What the player has just done by itself, which it says for a few seconds.
pub var notice: Text? = none

// The season may have lost the episode that was showing, as it does at an Undo.
pub live sitting = if document.season.has(@wanted.number) {
  Sitting { ..@wanted, frame: min(@wanted.frame, document.season.episode(@wanted.number).length) }
} else {
  Sitting { number: 1, viewer: arriving_at(1, @persona, @wanted.viewer.autoplays) }
}

// Each of these has its own name, so that what reads it isn't redrawn on every frame.
pub live number = @sitting.number
pub live viewer = @sitting.viewer
pub live frame = @sitting.frame
pub live episode = document.season.episode(@number)
pub live has_next = document.season.has(@number + 1)
pub live has_ended = @frame >= @episode.length
pub live offer = @sitting.offer(document.season)
pub live lost_story = checks.lost_story(@episode)
pub live standing = Standing(@episode)
pub live all_offers = offers.offers_in(@episode, @viewer, @has_next)

pub live is_waiting = @is_video_busy and videos.of(@episode) is not none

// Whether the viewer is still just as the chosen persona would be here.
pub live is_in_character = @viewer == arriving_at(@number, @persona, @viewer.autoplays)

// Autoplay is the player's setting, so it outlasts a change of persona or episode.
fn arriving_at(number: Int, persona: Persona, autoplays: Bool) -> Viewer {
  Viewer { ..persona.at(number), autoplays }
}

pub fn open(number: Int) {
  @wanted = Sitting { number, viewer: arriving_at(number, @persona, @viewer.autoplays) }
  @jumps += 1
  @notice = none
}

pub fn choose(persona: Persona) {
  @persona = persona
  set_viewer(arriving_at(@number, persona, @viewer.autoplays))
}

// A new viewer gets a whole countdown, as if they had just come in.
pub fn set_viewer(viewer: Viewer) {
  @wanted = Sitting { ..@sitting, viewer }
  seek(@frame)
}

pub fn leave_and_resume() {
  left = copy @number
  @wanted = @sitting
  @wanted.resume(document.season)
  @jumps += 1
  announce(
    if @number == left {
      "Back the next day, at {timecode.clock(@frame)}"
    } else {
      "Episode {left} counts as finished, so on to {@number}"
    }
  )
}

pub fn seek(frame: Int) {
  @wanted = @sitting
  @wanted.seek(frame.clamp(0, @episode.length))
  @jumps += 1
  @notice = none
}

pub fn step(count: Int) {
  @is_playing = false
  seek(@frame + count)
}

pub live next_cue = cues(@all_offers).first_where(cue => cue > @frame)
pub live previous_cue = cues(@all_offers).last_where(cue => cue < @frame) else 0

fn cues(all: [offers.Offer]) -> List<Int> { all.map(offer => max(0, offer.span.start - lead_in)) }

pub fn set_speed(speed: Int) { @speed = speed }

pub fn set_video_busy(is_busy: Bool) { @is_video_busy = is_busy }

pub fn pause() { @is_playing = false }

pub fn toggle_playing() {
  if not @is_playing and @has_ended { seek(0) }
  @is_playing = not @is_playing
}

pub fn press_button() {
  @wanted = @sitting
  @wanted.press(document.season)
  @jumps += 1
  @notice = none
}

pub fn stay_for_credits() { @wanted = Sitting { ..@sitting, is_staying: true } }

action announce(text: Text) {
  restart if running

  @notice = text
  await sleep(4s)
  @notice = none
}

task play {
  run while @is_playing

  // These may pass a recap that hasn't been seen, or change who is watching, so they take a person.
  claim Sitting.press never called and Sitting.seek never called and Sitting.resume never called
  claim open never called and set_viewer never called

  var last_time = await Window.next_frame(), owed = 0.0
  loop {
    now = await Window.next_frame()

    // A hidden tab gets no frames, so a long gap counts as a short one.
    elapsed = min(now - last_time, 250.0)
    last_time = now

    // If the clock ran on, the video would have to jump over story to catch up with it.
    if @is_waiting { continue }
    owed += elapsed / 1000.0 * F64(frames.per_second * @speed)
    count = owed.floor().to_int_clamped(0, frames.longest)
    owed -= F64(count)
    play_on(count)
  }
}

fn play_on(count: Frame) {
  @wanted = @sitting
  outcome = @wanted.play(document.season, count)
  if outcome != :played { @jumps += 1 }
  match outcome {
    :played => {}
    :skipped(span) =>
      announce("Skipped {offers.contents(@episode, span)}, {timecode.duration(span.length())}")
    :advanced => announce("Now playing episode {@number}")
    :stopped => @is_playing = false
  }
}
