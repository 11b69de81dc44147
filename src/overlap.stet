// Joins files into one log, with the lines that they share counted once.
//
// Equal lines aren't always overlap: with no clock, two boots can log exactly the same thing. So a
// match is certain only if it holds a line that two boots couldn't both have written.
part overlap_by_date

import ./boots
import ./clock { Period }
import ./false_dates { FalseDates }
import ./landmarks { Landmarks, Stamp, stamp }
import ./lines { Line, LineKey }
import ./matching { holds_run }

// Where a file's lines are in a longer run. `file` is its position among those that the user named.
pub data Span { file: Size, from: Size, size: Size }

fn shifted(spans: [Span], by: Size) -> List<Span> {
  spans.map(span => Span { ..span, from: span.from + by })
}

// Lines that are known to be consecutive. It's named after the file that it begins with.
pub data Piece { name: Text, lines: List<Line>, spans: List<Span> = [] }

// What the files are to each other. A rotation reaches at least as far as the one before it, but
// another log may be a copy of any part of the last.
pub type Kinship = rotations | separate_logs

// A choice that the logs didn't settle.
pub type Doubt =
  | counted_once(name: Text, count: Size)  // It begins with the end of the log, or a boot like it.
  | kept_twice(name: Text)  // It repeats another part of the log, or boots like those.
  | misaligned(name: Text, line: Line)  // It shares a dated line with a file that it doesn't fit.
  | repeated(name: Text, line: Line)  // A line of it was kept from another file as well.

// Says whether a boot may start at or after the position.
fn starts_a_boot(log: [Line], at: Size) -> Bool {
  at == 0 or any index in at..log.size { boots.may_start_boot(log[index - 1], log[index]) }
}

// Says whether one of the pieces holds all of the run.
pub spec fn has_run(pieces: [Piece], run: [Line]) -> Bool {
  any piece in pieces { holds_run(piece.lines, run) }
}

pub spec fn has_line(pieces: [Piece], line: Line) -> Bool {
  any piece in pieces { piece.lines.has(line) }
}

pub proof fn holds_their_runs(log: [Line], pieces: [Piece], run: [Line]) {
  require every piece in pieces { holds_run(log, piece.lines) }
  claim if has_run(pieces, run) { holds_run(log, run) }

  prove every piece in pieces {
    if holds_run(piece.lines, run) { holds_run(log, run) }
  } by {
    matching.holds_inner_run(log, piece.lines, run)
  }
}

// Says whether the piece is inside the log, or the log is inside it or carries on from it.
fn may_repeat(log: [Line], landmarks: Landmarks, piece: [Line]) -> Bool {
  if log.is_empty() { return false }
  reversed = matching.align(piece, log)
  if reversed.inside is not none or reversed.shared > 0 { return true }
  by_first = landmarks.earliest_start(piece, 0) else return false
  by_last = landmarks.earliest_start(piece, piece.size - 1) else return false
  matching.is_inside(log[max(by_first, by_last)..], piece)
}

// Adds a piece to the end of the log, less the lines that it begins with and the log ends with.
// `landmarks` has where the log shows the `end_lines` of all the pieces.
fn append(
  edit log: List<Line>,
  edit landmarks: Landmarks,
  end_lines: Set<Stamp>,
  take piece: Piece,
) -> Doubt? {
  claim holds_run(log, old log) and holds_run(log, (old piece).lines)
  claim every line in log { (old log).has(line) or (old piece).lines.has(line) }

  shared = matching.align(log.last_items(piece.lines.size), piece.lines).shared
  at = log.size - shared
  doubt: Doubt? = if shared > 0 {
    if starts_a_boot(log, at) { :counted_once(piece.name, shared) } else { none }
  } else {
    if may_repeat(log, landmarks, piece.lines) { :kept_twice(piece.name) } else { none }
  }

  landmarks.splice(Landmarks(piece.lines, end_lines), at)
  matching.splice(edit log, piece.lines, at)
  doubt
}

// Finds the first dated line of each piece that an earlier piece has too.
fn find_misaligned(pieces: [Piece], believable: Period) -> List<Doubt> {
  var doubts = List<Doubt>(), seen = Set<LineKey>()
  for index, piece in pieces {
    repeated = piece.lines.first_where(line => seen.has(line.key()))
    if repeated is some(line) { doubts.push(:misaligned(piece.name, line)) }
    if index == pieces.size - 1 { break }
    for line in piece.lines {
      if believable.has(line.calendar) { seen.add(line.key()) }
    }
  }

  doubts
}

// The files come oldest first, and stay in that order unless their overlap proves another.
pub fn merge(
  take files: List<Piece>,
  kinship: Kinship,
  believable: Period,
  known_false: FalseDates,
  edit doubts: List<Doubt>,
) -> Piece {
  // The log has all of each file's lines, in their order and with nothing between them. A line that
  // a file repeats is there as many times.
  claim every file in old files { holds_run(result.lines, file.lines) }

  // It has no other lines.
  claim every line in result.lines { has_line(old files, line) }

  name: Text = files.first()?.name else ""
  files.retain(file => not file.lines.is_empty())
  if files.size == 1 { return Piece { ..files.remove(0), name } }
  spec filled = files
  pieces = join_dated(files, Rules { kinship, believable }, known_false, edit doubts)
  doubts.append(find_misaligned(pieces, believable))

  var end_lines = Set<Stamp>()
  for piece in pieces {
    end_lines.extend([stamp(piece.lines[0]), stamp(piece.lines[piece.lines.size - 1])])
  }

  var log = List<Line>(), spans = List<Span>(), landmarks = Landmarks([], end_lines)
  spec joined = pieces
  for count, piece in take pieces {
    invariant every done in joined[..count] { holds_run(log, done.lines) }

    spec before = log
    size = piece.lines.size
    own_spans = copy piece.spans
    if append(edit log, edit landmarks, end_lines, piece) is some(doubt) { doubts.push(doubt) }
    spans.append(shifted(own_spans, log.size - size))
    prove every done in joined[..count] { holds_run(log, done.lines) } by {
      matching.holds_inner_run(log, before, done.lines)
    }
  }

  prove every file in filled { holds_run(log, file.lines) }

  Piece { name, lines: log, spans }
}
