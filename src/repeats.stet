// Looks for boots that may be in the joined log twice. With no date, lines can't show that files
// overlap unless they line up at their ends, so this only tries one line of each file.
import ./landmarks { stamp }
import ./lines { Line, LineKey, second }
import ./overlap { Span }

// Before this uptime, every boot may log the same lines.
const startup_time = 5 * second

pub data Repeat { file: Size, line: Line }

// Finds each file whose first line after startup is in the log outside that file's own span too.
pub fn find(log: [Line], spans: [Span]) -> List<Repeat> {
  if spans.size < 2 { return [] }
  samples = spans.map(span => {
    log[span.from..span.from + span.size]
      .find_where(line => line.uptime >= startup_time)
      .map(at => span.from + at)
  })

  // The first and last positions of each line that has a sample's time and uptime.
  stamps = Set.of(samples.filter_map(sample => sample.map(at => stamp(log[at]))))
  var extents = Map<LineKey, (Size, Size)>()
  for at, line in log {
    if not stamps.has(stamp(line)) { continue }
    edit extent = extents.get_or_insert(line.key(), (at, at))
    extent.1 = at
  }

  var found = List<Repeat>()
  for index, span in spans {
    line = log[samples[index] else continue]
    (first, last) = extents.get(line.key()) else panic("a sample is in the log")
    if first < span.from or last >= span.from + span.size {
      found.push(Repeat { file: span.file, line })
    }
  }

  found
}
