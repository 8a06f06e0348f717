// Whole seasons and episodes: starting, opening and saving them.
import browser
import json
import widgets/toasts
import ../rules/episode { Length }
import ../rules/exports
import ../rules/season { Season }
import ./document
import ./preview
import ./videos

// It's one step like any other, so there's no need to ask first.
pub fn switch_to(season: Season) {
  document.change(current => current = season)
  videos.forget_from(1)
  preview.pause()
  preview.open(1)
  toasts.show("Opened “{season.show}”. Undo brings back what was here.")
}

pub fn add_episode(title: Str, length: Length) {
  document.change(season => season.add_episode(title, length))
  videos.forget_from(document.season.episodes.size)
  preview.open(document.season.episodes.size)
}

pub fn remove_last_episode() {
  document.change(season => season.remove_last_episode())
  preview.open(document.season.episodes.size)
}

pub fn save_file() {
  name = "{exports.file_stem(document.saved.show)}-project.json"
  Files.download(File([json.pretty(json.encode(document.saved))], name))
}

pub action open_file(file: File) {
  queue if running

  text = await Files.read_text(file) else ""
  season = json.decode<Season>(text) catch problem {
    toasts.show("“{Files.name(file)}” isn't a project file: {problem}", kind: :error, duration: 12s)
    return
  }

  switch_to(season)
}
