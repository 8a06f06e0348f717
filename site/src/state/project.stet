// Whole seasons and episodes: starting, opening, importing and saving them.
import browser
import json
import widgets/dialog
import widgets/toasts
import ../rules/episode { Length }
import ../rules/exports
import ../rules/frames { Frame }
import ../rules/revision { Imported }
import ../rules/scene_log { Refusal }
import ../rules/season { Season }
import ../rules/sheet { Sheet }
import ../sample
import ./document
import ./preview
import ./videos

// Undo doesn't outlast the page, so this asks before it replaces anyone's work. It returns false if
// they say no, or if another tab has saved more work than they were asked about.
pub fn switch_to(season: Season) -> ignorable Bool {
  asked_about = copy document.saved
  if asked_about != sample.season() {
    is_agreed = await dialog.confirm(
      "Replace “{document.saved.show}”?",
      detail: "This browser keeps only one season, and Undo is lost when the page closes. To keep this one, save a project file first.",
      accept: "Replace it",
      decline: "Keep it",
      is_destructive: true,
    )

    if not is_agreed { return false }
  }

  if not document.change(revision => revision.replace(asked_about, season)) { return false }
  videos.forget_from(1)
  preview.pause()
  preview.open(1)
  toasts.show("Opened “{season.show}”. Undo brings back what was here.")
  true
}

// Returns false if the change was dropped.
pub fn add_episode(title: Str, length: Length) -> Bool {
  if not document.change(revision => revision.add_episode(title, length)) { return false }
  videos.forget_from(document.season.episodes.size)
  preview.open(document.season.episodes.size)
  true
}

pub fn remove_last_episode() {
  document.change(revision => revision.remove_last_episode())
  preview.open(document.season.episodes.size)
}

// Returns how many episodes the file has, or none if another tab's save has ruled the import out.
pub fn import_log(sheet: Sheet, first_frame: Frame, marks_unmarked: Bool) -> Int? {
  // The preview may still want an episode that has gone, and would jump to a new one of that
  // number.
  preview.seek(preview.frame)

  var imported = Imported { count: 0, first_new: none }
  is_made = document.change(revision => {
    imported = revision.import_log(sheet, first_frame, marks_unmarked)
  }) catch Refusal(_) {
    return none
  }

  if not is_made { return none }
  if imported.first_new is some(number) { videos.forget_from(number) }
  imported.count
}

pub fn save_file() {
  name = "{exports.file_stem(document.saved.show)}-project.json"
  Files.download(File([json.pretty(json.encode(document.saved))], name))
}

pub action open_file(file: File) {
  queue if running

  text = await Files.read_text(file) else ""
  season = json.decode<Season>(text) catch problem {
    toasts.show("“{Files.name(file)}” isn't a project file: {problem}", kind: :error, duration: 12s)
    return
  }

  await switch_to(season)
}
