// A file that was copied while it was being written ends in half a line, which would hide its
// overlap with the file that has all of it. But another boot may have logged a line that begins the
// same way, so a completion is only a guess until the files have been joined there.
import ./landmarks { Stamp, stamp }
import ./lines { Line }
import ./log_files { LogFile }
import ./matching
import ./overlap { Span }

spec fn continues(cut: Line, whole: Line) -> Bool {
  whole.calendar == cut.calendar
    and whole.uptime == cut.uptime
    and cut.message.bytes.is_prefix_of(whole.message.bytes)
}

// Says whether these are the file's lines. If its last one may be cut, that one may be longer.
pub spec fn are_lines_of(file: LogFile, found: [Line]) -> Bool {
  found.size == file.lines.size and every at, line in file.lines {
    found[at] == line or (file.may_be_cut and at == found.size - 1 and continues(line, found[at]))
  }
}

fn has_more_of(cut: Line, whole: Line) -> Bool {
  stamp(whole) == stamp(cut)
    and whole.message.size > cut.message.size
    and whole.message.starts_with(cut.message)
}

// A file that has lines with a cut line's time and uptime. `rank` counts from the oldest file.
data Holder { file: Size, rank: Size, positions: List<Size> }

// Counts outward from the file with this rank. Of two that are as near, the later comes first.
fn Holder.remoteness(self, rank: Size) -> Int {
  is_earlier = @rank < rank
  2 * (@rank - rank).abs() + if is_earlier { 1 } else { 0 }
}

fn find_holders(files: [LogFile], order: [Size], cut: Set<Stamp>) -> Map<Stamp, List<Holder>> {
  var holders = Map<Stamp, List<Holder>>()
  for rank, file in order {
    for at, line in files[file].lines {
      if not cut.has(stamp(line)) { continue }
      edit all = holders.get_or_insert(stamp(line), [])
      if all.last()?.file != some(file) { all.push(Holder { file, rank, positions: [] }) }
      all[all.size - 1].positions.push(at)
    }
  }

  holders
}

// A quick test of whether two runs end alike, by the first and last lines that they'd share.
fn may_end_alike(a: [Line], b: [Line]) -> Bool {
  count = min(a.size, b.size)
  count == 0 or (a[a.size - 1] == b[b.size - 1] and a[a.size - count] == b[b.size - count])
}

// Returns the wanted positions that follow the lines `before`, as `matching.find_sequels` does.
fn Holder.line_up(self, lines: [Line], before: [Line], is_wanted: fn(Size) -> Bool) -> List<Size> {
  if not @positions.any(at => is_wanted(at) and may_end_alike(before, lines[..at])) { return [] }
  matching.find_sequels(before, lines).filter(at => is_wanted(at))
}

// Where more of a cut line is.
pub data Source { file: Size, at: Size }

fn Source.line(self, files: [LogFile]) -> read Line { files[@file].lines[@at] }

fn Source.may_be_cut(self, files: [LogFile]) -> Bool {
  files[@file].may_be_cut and @at == files[@file].lines.size - 1
}

// Finds more of the cut line in the first file that has it after the same lines.
fn find_nearest(
  before: [Line],
  cut: Line,
  rank: Size,
  others: [read Holder],
  files: [LogFile],
) -> Source? {
  for other in others {
    lines = files[other.file].lines
    found = other.line_up(lines, before, at => has_more_of(cut, lines[at]))

    // With no date, a later file can be joined only at its start, and an earlier one at its end.
    at = (if other.rank > rank { found.first() } else { found.max() }) else continue
    return Source { file: other.file, at }
  }

  none
}

// How well a line of another file suits a cut line. Earlier fields count for more.
data Likelihood {
  lines_back: Size,       // A copy lines up further back than a boot that only began the same way,
  starts_together: Bool,  // and best of all to the start of both files.
  is_identical: Bool,     // In a tie, the cut line was whole already.
}

Likelihood is Ordered

// Rates the line at `at`, which follows the same lines as the cut line does.
fn rate(before: [Line], cut: Line, lines: [Line], at: Size) -> Likelihood {
  Likelihood {
    lines_back: min(at, before.size),
    starts_together: at == before.size,
    is_identical: lines[at] == cut,
  }
}

// Finds the likeliest line to be the whole of the cut one. If that's identical, there's no source.
fn find_likeliest(before: [Line], cut: Line, others: [read Holder], files: [LogFile]) -> Source? {
  var likeliest: Source? = none, best: Likelihood? = none
  for other in others {
    lines = files[other.file].lines
    found = other.line_up(lines, before, at => {
      (has_more_of(cut, lines[at]) or lines[at] == cut)
        and not (best is some(so_far) and rate(before, cut, lines, at) <= so_far)
    })

    at = found.max_by(each => rate(before, cut, lines, each)) else continue
    best = rate(before, cut, lines, at)
    likeliest = if lines[at] == cut { none } else { Source { file: other.file, at } }
  }

  likeliest
}

// Says whether the other file seems to be a copy that was cut at the same place, and so has no
// more.
fn is_cut_alike(before: [Line], cut: Line, other: LogFile) -> Bool {
  other.may_be_cut
    and other.lines[other.lines.size - 1] == cut
    and may_end_alike(before, other.lines[..other.lines.size - 1])
}

// The sources to try for one file's cut line, with the next at the end. There are two at most.
pub type Guesses = List<Source>

// Returns each file's guesses. `order` is the files' positions, oldest first.
pub fn guess(files: [LogFile], order: [Size]) -> List<Guesses> {
  var guesses = List.filled(files.size, List<Source>())
  stamps = Set.of(files.filter_map(file => file.cut_line().map(line => stamp(line))))
  if files.size < 2 or stamps.is_empty() { return guesses }
  holders = find_holders(files, order, stamps)
  for rank, index in order {
    cut = files[index].cut_line() else continue
    before = files[index].lines[..files[index].lines.size - 1]
    var others = List<read Holder>()
    for holder in holders.get(stamp(cut)) else panic("a file holds its own cut line") {
      if holder.file != index and not is_cut_alike(before, cut, files[holder.file]) {
        others.push(holder)
      }
    }

    others.sort_by_int(other => other.remoteness(rank))
    nearest = find_nearest(before, cut, rank, others, files) else continue
    likeliest = find_likeliest(before, cut, others, files) else continue
    guesses[index].push(nearest)
    guesses[index].push_unique(likeliest)
  }

  guesses
}

// Returns the files with the next guess at each cut line. Its source may be completed in turn.
pub fn complete(files: [LogFile], guesses: [Guesses]) -> List<LogFile> {
  claim result.size == files.size
  claim every at, file in files { are_lines_of(file, result[at].lines) }

  var completed = copy files
  for index, file in files {
    var line = file.cut_line() else continue, next = guesses[index].last()
    while next is some(source) and has_more_of(line, source.line(files)) {
      line = source.line(files)
      next = if source.may_be_cut(files) { guesses[source.file].last() } else { none }
    }

    completed[index].lines[file.lines.size - 1] = line
  }

  completed
}

// Returns the files whose completed line isn't also a line that some file had, in a log of `size`.
fn find_unjoined(guesses: [Guesses], spans: [Span], size: Size) -> Set<Size> {
  var was_read = List.filled(size, false)
  for span in spans {
    own = if guesses[span.file].is_empty() { span.size } else { span.size - 1 }
    for at in span.from..span.from + own { was_read[at] = true }
  }

  Set.of(spans.filter(span => not was_read[span.from + span.size - 1]).map(span => span.file))
}

// Checks the guesses against the log that they led to, and returns whether they all held.
//
// If not, it drops each that didn't, except one whose source is a wrongly completed line itself,
// which gets another try. A source is longer than its cut line, so the longest of the cut lines
// that failed can't have such a source. That's why at least one guess is always dropped.
pub fn confirm(
  edit guesses: List<Guesses>,
  files: [LogFile],
  spans: [Span],
  log_size: Size,
) -> Bool {
  unjoined = find_unjoined(guesses, spans, log_size)
  for index in unjoined {
    source = guesses[index].last() else panic("only a completed line can be unjoined")
    if not (source.may_be_cut(files) and unjoined.has(source.file)) { _ = guesses[index].pop() }
  }

  unjoined.is_empty()
}
