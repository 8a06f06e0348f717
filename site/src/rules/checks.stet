// Looks over an episode for lost story, unmarked and incomplete recaps, and useless buttons. Each
// kind of finding has a file in checks/, with its definition and then the code that finds it.
import ./episode { Episode, Kind, Marker, Scene }
import ./frames { Frame, Span }
import ./skips { is_story, is_whole_run, may_skip }
import ./viewer { Viewer }
import ./offers

part checks/lost_story, checks/unmarked_recaps, checks/incomplete_recaps, checks/useless_buttons
part checks/notes, checks/logged_skips, checks/clean_episodes

pub table Severity | label: Str {
  lost             | "Lost story"
  unmarked         | "Unmarked recap"
  incomplete       | "Incomplete recap"
  useless          | "Useless button"
  note             | "Note"
}

// A `marker` is a place in the episode's list.
pub table Problem              | severity: Severity {
  lost_story(scene: Scene)     | :lost
  unmarked_recap(scene: Scene) | :unmarked
  incomplete_recap(marker: Size, missing: List<Int>) | :incomplete
  too_short                    | :useless
  two_buttons                  | :useless
  short_of_the_end             | :useless
  lands_early(scene: Scene)    | :useless
  buried(marker: Size)         | :note
  covers_nothing(marker: Size) | :note
  story_kept(marker: Size)     | :note
}

// `span` has the frames that the problem is about.
pub data Finding { problem: Problem, span: Span }

// What the finding says is so. A fix relies on this, since it goes by the finding alone.
pub spec fn is_true_of(episode: Episode, finding: Finding) -> Bool {
  span = finding.span
  match finding.problem {
    :lost_story(scene) => is_lost_story(episode, scene, span)
    :unmarked_recap(scene) => is_unmarked_recap(episode, scene, span)
    :incomplete_recap(index, missing) => is_incomplete_recap(episode, index, missing, span)
    :too_short => is_too_short(episode, span)
    :two_buttons | :short_of_the_end | :lands_early(_) => is_idle_landing(episode, span)
    :buried(index) => is_buried(episode, index, span)
    :covers_nothing(index) => is_recap_of_nothing(episode, index, span)
    :story_kept(index) => is_kept_story(episode, index, span)
  }
}

// The worst come first, and those of one severity are in the order that they play.
pub fn findings(episode: Episode) -> List<Finding> {
  claim has_every_loss(result, episode)
  claim has_every_unmarked_recap(result, episode)
  claim has_every_incomplete_recap(result, episode)
  claim has_every_early_landing(result, episode)
  claim every finding in result { is_true_of(episode, finding) }

  var found = lost_story(episode)
    + unmarked_recaps(episode)
    + incomplete_recaps(episode)
    + useless_buttons(episode)
    + notes(episode)
  found.sort_by(finding => (Int(finding.problem.severity), finding.span.start))
  found
}

// The findings that viewers would suffer from, which leaves out the notes.
pub fn problems(episode: Episode) -> List<Finding> {
  claim has_every_loss(result, episode)
  claim has_every_unmarked_recap(result, episode)
  claim has_every_incomplete_recap(result, episode)
  claim has_every_early_landing(result, episode)

  findings(episode).filter(finding => finding.problem.severity != :note)
}
