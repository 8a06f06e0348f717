// The season that's being edited.
import ../sample

pub var season = sample.season()
