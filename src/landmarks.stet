// Notes where a few chosen lines come up in a run of lines. A search for one can then skip to
// there, or skip the run altogether, so that thousands of files needn't each be read against all
// the rest.
import ./lines { Line }

// A line's calendar time and uptime. Its message is left to the search.
pub type Stamp = (Int, Int)

pub fn stamp(line: Line) -> Stamp { (line.calendar, line.uptime) }

pub type Landmarks { first_at: Map<Stamp, Size> }

pub fn Landmarks.new(run: [Line], chosen: Set<Stamp>) -> Landmarks {
  var first_at = Map<Stamp, Size>()
  for index, line in run {
    if chosen.has(stamp(line)) { _ = first_at.get_or_insert(stamp(line), index) }
  }

  Landmarks { first_at }
}

// For a chosen line, returns the first position with its stamp, or none if the run can't have it.
pub fn Landmarks.find(self, line: Line) -> Size? { @first_at.get(stamp(line)) }

// Follows `matching.splice`, which laid a later run over this one from position `at`.
pub fn Landmarks.splice(edit self, later: Landmarks, at: Size) {
  for key, position in later.first_at { _ = @first_at.get_or_insert(key, at + position) }
}

// Returns the first position at which this run could hold another, whose line at `offset` is
// chosen.
pub fn Landmarks.earliest_start(self, other: [Line], offset: Size) -> Size? {
  max((try @find(other[offset])) - offset, 0)
}
