// The short sentences in which a dialog says what an episode would become.
import ../rules/checks { Severity }
import ../rules/episode { Episode }
import ../rules/timecode

pub type Remark = (Severity, Text)

pub view Remarks(remarks: List<Remark>) {
  <span class="outcome">
    for (severity, text) in remarks key text {
      <span data-severity={severity}>{text}</span>
    }
  </span>
}

pub fn problems_in(episode: Episode) -> List<Remark> {
  var found = List<Remark>()
  lost = checks.lost_frames(episode)
  problems = checks.problems(episode)
  useless = problems.count(finding => finding.problem.severity == :useless)
  if lost > 0 {
    found.push((:lost, "Loses {timecode.duration(lost)} of story."))
  }

  if problems.any(finding => finding.problem.severity == :unmarked) {
    found.push((:unmarked, "Skips an unmarked recap."))
  }

  if problems.any(finding => finding.problem.severity == :incomplete) {
    found.push((:incomplete, "Has an incomplete recap."))
  }

  if useless > 0 {
    found.push((:useless, "Has {useless.with_noun("useless button", "useless buttons")}."))
  }

  found
}
