// Joins files into one log, with the lines that they share counted once.
//
// Equal lines aren't always overlap: with no clock, two boots can log exactly the same thing. So a
// match is certain only if it holds a line that two boots couldn't both have written.
import ./boots
import ./clock { Period }
import ./false_dates { FalseDates }
import ./landmarks { Landmarks, Stamp, stamp }
import ./lines { Line, LineKey }
import ./matching { holds_run }

// Where a file's lines are in a longer run. `file` is its position among those that the user named.
pub data Span { file: Size, from: Size, size: Size }

fn shifted(spans: [Span], by: Size) -> List<Span> {
  spans.map(span => Span { ..span, from: span.from + by })
}

// Lines that are known to be consecutive. It's named after the file that it begins with.
pub data Piece { name: Text, lines: List<Line>, spans: List<Span> = [] }

// What the files are to each other. A rotation reaches at least as far as the one before it, but
// another log may be a copy of any part of the last.
pub type Kinship = rotations | separate_logs

// A choice that the logs didn't settle.
pub type Doubt =
  | counted_once(name: Text, count: Size)  // It begins with the end of the log, or a boot like it.
  | kept_twice(name: Text)  // It repeats another part of the log, or boots like those.
  | misaligned(name: Text, line: Line)  // It shares a dated line with a file that it doesn't fit.
  | repeated(name: Text, line: Line)  // A line of it was kept from another file as well.

// Says whether the line comes up again after the uptime has fallen below its own, and not just at a
// late line. A computer that restores a saved time at each startup repeats even believable dates.
fn recurs(line: Line, log: [Line]) -> Bool {
  first = log.find(line) else return false
  fall = log[first..].find_where(other => other.uptime < line.uptime) else return false
  again = log[first + fall..].find_last_where(other => other == line) else return false
  starts_a_boot(log[..=first + fall + again], first + 1)
}

fn find_dated(run: [Line], believable: Period) -> (Size, Size)? {
  first = try run.find_where(line => believable.has(line.calendar))
  (first, try run.find_last_where(line => believable.has(line.calendar)))
}

// Dated overlap holds the later piece's first dated line, and the last dated line of one of the
// two. If it holds any date that isn't false, it holds the later piece's first of those.
fn dated_ends(files: [Piece], believable: Period, first_trues: [Size?]) -> Set<Stamp> {
  var ends = Set<Stamp>()
  for index, file in files {
    (first, last) = find_dated(file.lines, believable) else continue
    ends.extend([stamp(file.lines[first]), stamp(file.lines[last])])
    if first_trues[index] is some(at) { ends.add(stamp(file.lines[at])) }
  }

  ends
}

// Where a piece's own first and last dated lines are, and its first with a date that isn't false,
// and where it has any file's dated ends.
data Guide { dated: (Size, Size)?, first_true: Size?, landmarks: Landmarks }

fn Guide.splice(edit self, later: Guide, at: Size) {
  if edit @dated is some(own) and later.dated is some((_, last)) { own.1 = max(own.1, at + last) }
  if @first_true is none and later.first_true is some(first) { @first_true = at + first }
  @landmarks.splice(later.landmarks, at)
}

// Says whether the piece's first lines have a date that isn't false.
fn Guide.has_true_date(self, count: Size) -> Bool { @first_true is some(first) and first < count }

// Returns the position in `earlier` at which a dated line shows that `later` begins. A false date
// moves no file, so it's enough only if `later` comes next anyway, and then `next_among` is given.
fn dated_start(
  earlier: [Line],
  earlier_guide: Guide,
  later: [Line],
  later_guide: Guide,
  believable: Period,
  next_among: Kinship?,
) -> Size? {
  if next_among is none
      and earlier_guide.landmarks.find(later[try later_guide.first_true]) is none {
    return none
  }

  (first, last) = try later_guide.dated
  from = try earlier_guide.landmarks.earliest_start(later, first)
  (_, earlier_last) = try earlier_guide.dated
  if earlier_guide.landmarks.find(later[last]) is none
      and later_guide.landmarks.find(earlier[earlier_last]) is none {
    return none
  }

  alignment = matching.align(earlier[from..], later)
  at = alignment.inside.map(inside => from + inside) else (earlier.size - alignment.shared)
  stays_in_order = match next_among {
    none => false
    some(:rotations) => at + later.size >= earlier.size
    some(:separate_logs) => true
  }

  if not stays_in_order and not later_guide.has_true_date(earlier.size - at) { return none }
  witness =
    try later.first_items(earlier.size - at).last_where(line => believable.has(line.calendar))
  first_shown = earlier_guide.landmarks.find(witness) else panic("a witness is a dated end")
  if recurs(witness, earlier[first_shown..]) or recurs(witness, later) { none } else { at }
}

// Says whether a boot may start at or after the position.
fn starts_a_boot(log: [Line], at: Size) -> Bool {
  at == 0 or any index in at..log.size { boots.may_start_boot(log[index - 1], log[index]) }
}

// Says whether one of the pieces holds all of the run.
pub spec fn has_run(pieces: [Piece], run: [Line]) -> Bool {
  any piece in pieces { holds_run(piece.lines, run) }
}

pub spec fn has_line(pieces: [Piece], line: Line) -> Bool {
  any piece in pieces { piece.lines.has(line) }
}

pub proof fn holds_their_runs(log: [Line], pieces: [Piece], run: [Line]) {
  require every piece in pieces { holds_run(log, piece.lines) }
  claim if has_run(pieces, run) { holds_run(log, run) }

  prove every piece in pieces {
    if holds_run(piece.lines, run) { holds_run(log, run) }
  } by {
    matching.holds_inner_run(log, piece.lines, run)
  }
}

// Joins the files that overlap at a believable date, in whatever order they came. Each joined piece
// takes the place of the first of its files.
fn join_dated(
  take files: List<Piece>,
  kinship: Kinship,
  believable: Period,
  known_false: FalseDates,
  edit doubts: List<Doubt>,
) -> List<Piece> {
  claim every file in old files { has_run(result, file.lines) }
  claim every piece in result {
    every line in piece.lines { has_line(old files, line) }
  }

  first_trues = files.map(file => known_false.find_first_true(file.lines, believable))
  ends = dated_ends(files, believable, first_trues)
  var pieces = List<Piece>(), guides = List<Guide>()
  for count, file in take files {
    invariant every done in (old files)[..count] { has_run(pieces, done.lines) }

    proof matching.holds_itself(file.lines)
    name = file.name
    var guide = Guide {
      dated: find_dated(file.lines, believable),
      first_true: first_trues[count],
      landmarks: Landmarks(file.lines, ends),
    }

    var piece = file, place = pieces.size
    for index in reverse 0..pieces.size {
      invariant every done in (old files)[..count + 1] {
        has_run(pieces, done.lines) or holds_run(piece.lines, done.lines)
      }

      invariant every other in pieces {
        every line in other.lines { has_line(old files, line) }
      }

      invariant every line in piece.lines { has_line(old files, line) }

      next_among = if place == index + 1 { kinship } else { none }
      forward =
        dated_start(pieces[index].lines, guides[index], piece.lines, guide, believable, next_among)
      at = forward
        else dated_start(piece.lines, guide, pieces[index].lines, guides[index], believable, none)
        else continue
      spec own = piece.lines
      var later = pieces.remove(index), later_guide = guides.remove(index)
      if forward is not none {
        swap(edit piece, edit later)
        swap(edit guide, edit later_guide)
      }

      // As in `append`, a file that carries on from the middle of the last boot isn't in doubt.
      shared = min(later.lines.size, piece.lines.size - at)
      reaches_end = at + shared == piece.lines.size
      if not later_guide.has_true_date(shared)
          and (not reaches_end or starts_a_boot(piece.lines, at)) {
        doubts.push(:counted_once(name, shared))
      }

      guide.splice(later_guide, at)
      piece.spans.append(shifted(later.spans, at))
      matching.splice(edit piece.lines, later.lines, at)
      prove every done in (old files)[..count + 1] {
        has_run(pieces, done.lines) or holds_run(piece.lines, done.lines)
      } by {
        matching.holds_inner_run(piece.lines, own, done.lines)
      }

      place = index
    }

    pieces.insert(place, piece)
    guides.insert(place, guide)
  }

  pieces
}

// Says whether the piece is inside the log, or the log is inside it or carries on from it.
fn may_repeat(log: [Line], landmarks: Landmarks, piece: [Line]) -> Bool {
  if log.is_empty() { return false }
  reversed = matching.align(piece, log)
  if reversed.inside is not none or reversed.shared > 0 { return true }
  by_first = landmarks.earliest_start(piece, 0) else return false
  by_last = landmarks.earliest_start(piece, piece.size - 1) else return false
  matching.is_inside(log[max(by_first, by_last)..], piece)
}

// Adds a piece to the end of the log, less the lines that it begins with and the log ends with.
// `landmarks` has where the log shows the `end_lines` of all the pieces.
fn append(
  edit log: List<Line>,
  edit landmarks: Landmarks,
  end_lines: Set<Stamp>,
  take piece: Piece,
) -> Doubt? {
  claim holds_run(log, old log) and holds_run(log, (old piece).lines)
  claim every line in log { (old log).has(line) or (old piece).lines.has(line) }

  shared = matching.align(log.last_items(piece.lines.size), piece.lines).shared
  at = log.size - shared
  doubt: Doubt? = if shared > 0 {
    if starts_a_boot(log, at) { :counted_once(piece.name, shared) } else { none }
  } else {
    if may_repeat(log, landmarks, piece.lines) { :kept_twice(piece.name) } else { none }
  }

  landmarks.splice(Landmarks(piece.lines, end_lines), at)
  matching.splice(edit log, piece.lines, at)
  doubt
}

// Finds the first dated line of each piece that an earlier piece has too.
fn find_misaligned(pieces: [Piece], believable: Period) -> List<Doubt> {
  var doubts = List<Doubt>(), seen = Set<LineKey>()
  for index, piece in pieces {
    repeated = piece.lines.first_where(line => seen.has(line.key()))
    if repeated is some(line) { doubts.push(:misaligned(piece.name, line)) }
    if index == pieces.size - 1 { break }
    for line in piece.lines {
      if believable.has(line.calendar) { seen.add(line.key()) }
    }
  }

  doubts
}

// The files come oldest first, and stay in that order unless their overlap proves another.
pub fn merge(
  take files: List<Piece>,
  kinship: Kinship,
  believable: Period,
  known_false: FalseDates,
  edit doubts: List<Doubt>,
) -> Piece {
  // The log has all of each file's lines, in their order and with nothing between them. A line that
  // a file repeats is there as many times.
  claim every file in old files { holds_run(result.lines, file.lines) }

  // It has no other lines.
  claim every line in result.lines { has_line(old files, line) }

  name: Text = files.first()?.name else ""
  files.retain(file => not file.lines.is_empty())
  if files.size == 1 { return Piece { ..files.remove(0), name } }
  spec filled = files
  pieces = join_dated(files, kinship, believable, known_false, edit doubts)
  doubts.append(find_misaligned(pieces, believable))

  var end_lines = Set<Stamp>()
  for piece in pieces {
    end_lines.extend([stamp(piece.lines[0]), stamp(piece.lines[piece.lines.size - 1])])
  }

  var log = List<Line>(), spans = List<Span>(), landmarks = Landmarks([], end_lines)
  spec joined = pieces
  for count, piece in take pieces {
    invariant every done in joined[..count] { holds_run(log, done.lines) }

    spec before = log
    size = piece.lines.size
    own_spans = copy piece.spans
    if append(edit log, edit landmarks, end_lines, piece) is some(doubt) { doubts.push(doubt) }
    spans.append(shifted(own_spans, log.size - size))
    prove every done in joined[..count] { holds_run(log, done.lines) } by {
      matching.holds_inner_run(log, before, done.lines)
    }
  }

  prove every file in filled { holds_run(log, file.lines) }

  Piece { name, lines: log, spans }
}
