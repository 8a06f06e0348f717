// Shows the export before it's downloaded, and says what's still wrong with it.
import browser
import icons { Icon }
import extra/code_view
import widgets/dialog
import widgets/tabs
import ../rules/checks
import ../rules/exports
import ../rules/reasons
import ../rules/whole_seconds
import ../state/document
import ../state/preview

table Format | label: Str      | extension: Str | purpose: Str {
  json       | "JSON"          | "json"         | "The season's markers and ready-made skips, in frames, for a player."
  csv        | "CSV"           | "csv"          | "A row for each of the season's markers, for a spreadsheet."
  web_vtt    | "WebVTT"        | "vtt"          | "A cue for each skip in this episode, for a video's text track."
  seconds    | "Whole seconds" | "json"         | "The season's skips for older TVs, rounded so that none takes in more marked or logged story."
}

pub view ExportDialog(on.close) {
  var format = Format.json

  live text = match @format {
    :json => exports.as_json(document.season)
    :csv => exports.as_csv(document.season)
    :web_vtt => exports.as_web_vtt(preview.episode, preview.has_next)
    :seconds => whole_seconds.as_json(document.season)
  }

  live part = match @format {
    :json | :csv => "markers"
    :web_vtt => "episode-{preview.number}"
    :seconds => "seconds"
  }

  live file_name = "{exports.file_stem(document.season.show)}-{@part}.{@format.extension}"

  <dialog.Dialog class="export-dialog" aria-label="Export markers" on.close={on.close()}>
    <h2>"Export markers"</h2>
    <Cautions/>
    <tabs.Tabs
      id="formats"
      aria-label="Format"
      items={Format.all}
      selected={@format}
      on.select={@format = value}
    >
      view label(each) { "{each.label}" }
    </tabs.Tabs>
    <tabs.Panel id="formats" class="stack">
      <p class="muted">{@format.purpose}</p>
      if @format == :seconds { <LeftOut/> }
      <code_view.Code text={@text} title={@file_name} line_numbers={false}/>
    </tabs.Panel>
    <footer>
      <button on.click={on.close()}>"Close"</button>
      <button class="primary" on.click={Files.download(File([@text], @file_name))}>
        <Icon name={icons.download}/>"Download"
      </button>
    </footer>
  </dialog.Dialog>
}

view LeftOut() {
  live numbers = whole_seconds.with_skips_left_out(document.season)

  if not @numbers.is_empty() {
    <p class="alert warning">
      "Skips that are too short for whole seconds are left out of {reasons.episodes(@numbers)}."
    </p>
  }
}

view Cautions() {
  live losing = numbers_with(:lost)
  live unasked = numbers_with(:unmarked)
  live incomplete = numbers_with(:incomplete)
  live cluttered = numbers_with(:useless)
  live unchecked = document.season.episodes
    .filter(episode => not checks.are_skips_logged(episode))
    .map(episode => episode.number)
  live bare = document.season.episodes
    .filter(episode => episode.markers.is_empty())
    .map(episode => episode.number)

  if not @losing.is_empty() {
    <p class="alert danger">"Viewers will lose unmarked story in {reasons.episodes(@losing)}."</p>
  }
  if not @unasked.is_empty() {
    <p class="alert danger">
      "Viewers may miss a recap that isn't marked as one in {reasons.episodes(@unasked)}."
    </p>
  }
  if not @incomplete.is_empty() {
    <p class="alert danger">
      "Viewers may miss what they haven't seen, because of an incomplete recap in {reasons.episodes(@incomplete)}."
    </p>
  }
  if not @cluttered.is_empty() {
    <p class="alert warning">
      "Viewers will get useless buttons in {reasons.episodes(@cluttered)}."
    </p>
  }
  if not @bare.is_empty() {
    <p class="alert">"There are no markers in {reasons.episodes(@bare)}."</p>
  }
  if not @unchecked.is_empty() {
    <p class="alert">
      "Some skips in {reasons.episodes(@unchecked)} have no scene log, so only story that you've marked is safe there."
    </p>
  } else if @bare.is_empty()
      and document.season.episodes.all(episode => checks.problems(episode).is_empty()) {
    <p class="alert success">"The checks found nothing wrong."</p>
  }
}

fn numbers_with(severity: checks.Severity) -> List<Int> {
  document.season.episodes
    .filter(
      episode => checks.problems(episode).any(finding => finding.problem.severity == severity)
    )
    .map(episode => episode.number)
}
