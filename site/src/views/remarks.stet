// The short sentences in which a dialog says what an episode would become.
import ../rules/checks { Severity }
import ../rules/episode { Episode }
import ../rules/standing { Standing }
import ../rules/timecode

// A `problem` is one that the checks have found. A `caution` needs attention too, but isn't theirs.
pub type Remark = problem(Severity, Text) | caution(Text) | plain(Text)

pub view Remarks(remarks: List<Remark>) {
  <span class="outcome">
    for i, remark in remarks key i {
      match remark {
        :problem(severity, text) => <span data-severity={severity}>{text}</span>
        :caution(text) => <span class="caution">{text}</span>
        :plain(text) => <span>{text}</span>
      }
    }
  </span>
}

pub fn problems_in(episode: Episode, standing: Standing) -> List<Remark> {
  var found = List<Remark>()
  if standing.has(:problem(:lost)) {
    found.push(:problem(:lost, "Loses {timecode.duration(checks.lost_frames(episode))} of story."))
  }

  if standing.has(:problem(:unmarked)) {
    found.push(:problem(:unmarked, "Skips an unmarked recap."))
  }

  if standing.has(:problem(:incomplete)) {
    found.push(:problem(:incomplete, "Has an incomplete recap."))
  }

  useless = standing.count(:problem(:useless))
  if useless > 0 {
    found.push(:problem(:useless, "Has {useless.with_noun("useless button", "useless buttons")}."))
  }

  found
}
