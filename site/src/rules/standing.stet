// How an episode stands. The list of episodes, the checks and the dialogs each put this in words.
import ./checks { Finding, Severity }
import ./episode { Episode }

// A reason not to give an episode the all-clear. Skips are unchecked where no log reaches them.
pub type Concern = problem(Severity) | no_markers | unchecked_skips

// The worst come first. There's a concern for each of the problems, and then any others.
pub type Standing { pub readonly problems: List<Finding>, concerns: List<Concern> }

pub fn Standing.new(episode: Episode) -> Standing {
  claim result.concerns.is_empty()
    == (checks.problems(episode).is_empty()
      and not episode.markers.is_empty()
      and checks.are_skips_logged(episode))

  problems = checks.problems(episode)
  var concerns = problems.map(finding => Concern.problem(finding.problem.severity))
  if episode.markers.is_empty() { concerns.push(:no_markers) }
  if not checks.are_skips_logged(episode) { concerns.push(:unchecked_skips) }
  Standing { problems, concerns }
}

// This is none if the episode has the all-clear.
pub fn Standing.worst(self) -> Concern? { @concerns.first() }

pub fn Standing.has(self, concern: Concern) -> Bool { @concerns.has(concern) }

pub fn Standing.count(self, concern: Concern) -> Int { @concerns.count(each => each == concern) }
