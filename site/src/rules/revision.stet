// Every kind of edit to a season, and when it clashes with what another tab has saved.
//
// A new kind of edit is a new method of `Revision`, since nothing else can change its season:
//
// - It works on `@season`, which is the latest, and gets an episode by `@episode`.
// - It fails with `Clash` if something else that it was meant for has gone.
// - It needn't look for work of the other tab's that it would undo. `revised` does, for every edit.
import ./checks { Finding }
import ./copying { Copied, Pasted }
import ./episode { Episode, Length }
import ./fixes { Fix }
import ./frames { Frame }
import ./importing
import ./merging
import ./scene_log
import ./season { Season }
import ./sheet { Sheet }

// `shown` is the season that the person was looking at, which may have missed another tab's save.
pub type Revision { shown: read Season, season: Season }

// What an edit was meant for is no longer there.
pub type Clash {}

// The latest season with the edit made to it, or none if the edit clashes.
pub fn revised<E>(
  shown: Season,
  latest: Season,
  make_edit: fn(edit Revision) fails Clash | E,
) -> Season? fails E {
  var revision = Revision { shown, season: latest }
  make_edit(edit revision) catch Clash(_) { return none }
  if merging.keeps_season(shown, latest, revision.season) { revision.season } else { none }
}

fn Revision.episode(self, number: Int) -> read Episode {
  if not @season.has(number) { fail Clash {} }
  @season.episode(number)
}

// `edited` is a changed copy of an episode that was shown.
pub fn Revision.put(edit self, edited: Episode) {
  both = merging.merged(@shown.episode(edited.number), edited, @episode(edited.number))
  @season.put(both else fail Clash {})
}

// The same for a form, which may have been open since before a save that this tab has heard of.
pub fn Revision.put_from_form(edit self, opened: Episode, edited: Episode) {
  if not merging.keeps_episode(opened, @shown.episode(edited.number), edited) { fail Clash {} }
  @put(edited)
}

// A fix is only safe where its finding is still true.
pub fn Revision.mend(edit self, number: Int, finding: Finding) -> Fix {
  episode = @episode(number)
  if not checks.findings(episode).has(finding) { fail Clash {} }
  fix = fixes.fix_for(episode, finding) else fail Clash {}
  @season.put(fixes.applied(episode, fix))
  fix
}

pub fn Revision.paste(
  edit self,
  copies: [Copied],
  source: Episode,
  numbers: [Int],
) -> List<Pasted> {
  results = numbers.map(number => copying.paste(copies, source, @episode(number)))
  for pasted in results { @season.put(pasted.episode) }
  results
}

// `count` is how many episodes the file has, and `first_new` is the first of them that was added.
pub data Imported { count: Int, first_new: Int? }

// The file is judged by the latest season, so it may be refused though the dialog found it fit.
pub fn Revision.import_log(
  edit self,
  sheet: Sheet,
  first_frame: Frame,
  marks_unmarked: Bool,
) -> Imported {
  logs = scene_log.read(sheet, first_frame, @season)
  first_new = logs.first_where(log => not @season.has(log.number))?.number

  // The file would bring back an episode that another tab has removed.
  if first_new is some(number) and @shown.has(number) { fail Clash {} }
  @season = importing.imported(@season, logs, marks_unmarked)
  Imported { count: logs.size, first_new }
}

pub fn Revision.add_episode(edit self, title: Str, length: Length) {
  @season.add_episode(title, length)
}

// Another tab may have removed it already, and then the one before it has to stay.
pub fn Revision.remove_last_episode(edit self) {
  if @season.has(@shown.episodes.size) { @season.remove_last_episode() }
}

// The person agreed to give up `asked_about`, and not any work that has been saved since.
pub fn Revision.replace(edit self, asked_about: Season, season: Season) {
  if @shown != asked_about { fail Clash {} }
  @season = season
}
