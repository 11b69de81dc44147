// Makes up short boots that begin alike, for the tests of joining files.
import ./lines { Line, second, year }

pub type Count = Int where 0 <= it <= 3

// A boot logs its banner, and then a line after each pause. Until its clock is set, those are the
// same as any other boot's with the same pauses.
pub data Sketch { lines: Count, set_before_line: Count? }

pub fn line_at(start: Int, seconds: Int, message: Str) -> Line {
  Line { calendar: start + seconds * second, uptime: seconds * second, message }
}

// Each boot really starts a minute after the one with the `number` before it.
pub fn Sketch.log(self, number: Int, wakes_to: Int, pauses: [Int]) -> List<Line> {
  var log: List<Line> = [line_at(wakes_to, 0, "Linux version 6")], seconds = 0
  for index, pause in pauses[..@lines] {
    seconds += pause
    is_set = @set_before_line is some(first) and first <= index
    start = if is_set { 57 * year + number * 60 * second } else { wakes_to }
    log.push(line_at(start, seconds, "line {index}"))
  }

  log
}

// Cuts the log into parts that don't overlap. The last has all that's left, and any may be empty.
pub fn cut_into_parts(log: [Line], sizes: [Count]) -> List<List<Line>> {
  var parts = List<List<Line>>(), written = 0
  for size in sizes {
    parts.push(copy log[written..].first_items(size))
    written = min(written + size, log.size)
  }

  parts.push(copy log[written..])
  parts
}
