// The dialogs that ask for an episode's title and length.
import widgets/dialog
import ../rules/episode { Length }
import ../rules/season { Season }
import ../rules/timecode
import ../state/document
import ../state/preview
import ../state/project
import ../state/videos
import ./video_chooser { VideoChooser }

data Details { title: Text, length: Length, video: File? }

// Each dialog ends with its episode showing, so that's the one that the video is for.
fn attach_video(video: File?) {
  if video is some(file) { videos.attach(preview.episode, file) }
}

pub view NewSeason(on.close) {
  var show = ""

  action start(details: Details) {
    skip if running

    name = if @show.is_blank() { "Untitled show" } else { @show.trim() }
    if not await project.switch_to(Season(name, details.title, details.length)) { return }
    attach_video(details.video)
    await on.close()
  }

  <EpisodeForm
    heading="New season"
    accept="Start the season"
    title="Pilot"
    length=""
    on.accept={start(value)}
    on.close={on.close()}
  >
    <label>"Show" <input value={edit @show} placeholder="Untitled show"/></label>
  </EpisodeForm>
}

pub view AddEpisode(on.close) {
  fn add(details: Details) {
    if not project.add_episode(details.title, details.length) { return }
    attach_video(details.video)
    on.close()
  }

  <EpisodeForm
    heading="Add an episode"
    accept="Add"
    title="Untitled"
    length=""
    on.accept={add(value)}
    on.close={on.close()}
  ></EpisodeForm>
}

pub view EditEpisode(on.close) {
  var opened = preview.episode
  var is_too_short = false

  // Another tab may have changed the episode since, so a field that was left alone isn't saved.
  fn save(details: Details) {
    var episode = copy preview.episode
    if details.title != @opened.title { episode.title = details.title }
    @is_too_short = details.length != @opened.length and not episode.set_length(details.length)
    if @is_too_short { return }

    // The video is found by the title and the length, so it has to be carried over to the new ones.
    video = details.video else videos.of(preview.episode)
    if document.change(revision => revision.put_from_form(@opened, episode)) { attach_video(video) }
    on.close()
  }

  fn remove() {
    project.remove_last_episode()
    on.close()
  }

  <EpisodeForm
    heading="Episode {preview.number}"
    accept="Save"
    title={preview.episode.title}
    length={timecode.write(preview.episode.length)}
    on.accept={save(value)}
    on.close={on.close()}
  >
    view other_buttons() {
      if preview.number > 1 and not preview.has_next {
        <button type="button" class="danger remove" on.click={remove()}>"Remove episode"</button>
      }
    }
    if @is_too_short {
      <p class="alert danger" role="alert">
        "That length would cut off a marker or a logged scene."
      </p>
    }
  </EpisodeForm>
}

view EpisodeForm(
  heading: Str,
  accept: Str,
  title: Str,
  length: Str,
  children: view(),
  other_buttons: view(),
  on.accept: Details,
  on.close,
) {
  var typed_title: Text = title
  var typed_length: Text = length
  var video: File? = none
  var problem: Text? = none

  fn submit() {
    @problem = none
    if @typed_title.is_blank() {
      @problem = "Give the episode a title."
    } else if Length.of(timecode.read(@typed_length) else 0) is some(valid) {
      on.accept(Details { title: @typed_title.trim(), length: valid, video: @video })
    } else {
      @problem = "Give its length as minutes and seconds, such as 42:10."
    }
  }

  <dialog.Dialog aria-label={heading} on.close={on.close()}>
    <h2>{heading}</h2>
    <form on.submit={submit()}>
      children()
      <label>"Episode title" <input value={edit @typed_title}/></label>
      <VideoChooser
        on.choose={(@video, @typed_length) = (value.file, timecode.write(value.length))}
      />
      <label>
        "Length"
        <input class="timecode" aria-label="Length" placeholder="42:10" value={edit @typed_length}/>
        <small>
          "Minutes, seconds and, if you like, frames."
          if timecode.read(@typed_length) is some(frames) { " That's {timecode.duration(frames)}." }
        </small>
      </label>
      if @problem is some(message) { <p class="alert danger" role="alert">{message}</p> }
      <footer>
        other_buttons()
        <button type="button" on.click={on.close()}>"Cancel"</button>
        <button class="primary">{accept}</button>
      </footer>
    </form>
  </dialog.Dialog>
}
