// Shows the export before it's downloaded, and says what's still wrong with it.
import browser
import icons { Icon }
import extra/code_view
import widgets/dialog
import widgets/tabs
import ../rules/exports
import ../rules/reasons
import ../rules/standing { Concern, Standing }
import ../rules/whole_seconds
import ../state/document
import ../state/preview

table Format | label: Str      | extension: Str | purpose: Str {
  json       | "JSON"          | "json"         | "The season's markers and ready-made skips, in frames, for a player."
  csv        | "CSV"           | "csv"          | "A row for each of the season's markers, for a spreadsheet."
  web_vtt    | "WebVTT"        | "vtt"          | "A cue for each skip in this episode, for a video's text track."
  seconds    | "Whole seconds" | "json"         | "The season's skips for older TVs, rounded so that none takes in more marked or logged story."
}

pub view ExportDialog(on.close) {
  var format = Format.json

  live text = match @format {
    :json => exports.as_json(document.season)
    :csv => exports.as_csv(document.season)
    :web_vtt => exports.as_web_vtt(preview.episode, preview.has_next)
    :seconds => whole_seconds.as_json(document.season)
  }

  live part = match @format {
    :json | :csv => "markers"
    :web_vtt => "episode-{preview.number}"
    :seconds => "seconds"
  }

  live file_name = "{exports.file_stem(document.season.show)}-{@part}.{@format.extension}"

  <dialog.Dialog class="export-dialog" aria-label="Export markers" on.close={on.close()}>
    <h2>"Export markers"</h2>
    <Cautions/>
    <tabs.Tabs
      id="formats"
      aria-label="Format"
      items={Format.all}
      selected={@format}
      on.select={@format = value}
    >
      view label(each) { "{each.label}" }
    </tabs.Tabs>
    <tabs.Panel id="formats" class="stack">
      <p class="muted">{@format.purpose}</p>
      if @format == :seconds { <LeftOut/> }
      <code_view.Code text={@text} title={@file_name} line_numbers={false}/>
    </tabs.Panel>
    <footer>
      <button on.click={on.close()}>"Close"</button>
      <button class="primary" on.click={Files.download(File([@text], @file_name))}>
        <Icon name={icons.download}/>"Download"
      </button>
    </footer>
  </dialog.Dialog>
}

view LeftOut() {
  live numbers = whole_seconds.with_skips_left_out(document.season)

  if not @numbers.is_empty() {
    <p class="alert warning">
      "Skips that are too short for whole seconds are left out of {reasons.episodes(@numbers)}."
    </p>
  }
}

view Cautions() {
  live standings = document.season.episodes.map(episode => Standing(episode))

  if episodes_with(:problem(:lost), @standings) is some(episodes) {
    <p class="alert danger">"Viewers will lose unmarked story in {episodes}."</p>
  }
  if episodes_with(:problem(:unmarked), @standings) is some(episodes) {
    <p class="alert danger">"Viewers may miss a recap that isn't marked as one in {episodes}."</p>
  }
  if episodes_with(:problem(:incomplete), @standings) is some(episodes) {
    <p class="alert danger">
      "Viewers may miss what they haven't seen, because of an incomplete recap in {episodes}."
    </p>
  }
  if episodes_with(:problem(:useless), @standings) is some(episodes) {
    <p class="alert warning">"Viewers will get useless buttons in {episodes}."</p>
  }
  if episodes_with(:no_markers, @standings) is some(episodes) {
    <p class="alert">"There are no markers in {episodes}."</p>
  }
  if episodes_with(:unchecked_skips, @standings) is some(episodes) {
    <p class="alert">
      "Some skips in {episodes} have no scene log, so only story that you've marked is safe there."
    </p>
  }
  if @standings.all(standing => standing.worst() is none) {
    <p class="alert success">"The checks found nothing wrong."</p>
  }
}

// Names them as a sentence would, or is none if no episode has this concern.
fn episodes_with(concern: Concern, standings: [Standing]) -> Text? {
  var numbers = List<Int>()
  for index, standing in standings {
    if standing.has(concern) { numbers.push(index + 1) }
  }

  if numbers.is_empty() { none } else { reasons.episodes(numbers) }
}
