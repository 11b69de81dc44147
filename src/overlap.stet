// Joins files into one log, with the lines that they share counted once.
//
// Equal lines aren't always overlap: with no clock, two boots can log exactly the same thing. So a
// match is certain only if it holds a line that two boots couldn't both have written.
import ./boots
import ./clock { Period }
import ./lines { Line }
import ./matching

// Lines that are known to be consecutive. It's named after the file that it begins with.
pub data Piece { name: Text, lines: List<Line> }

// A choice that the logs didn't settle.
pub type Doubt =
  | counted_once(name: Text, count: Size)  // It begins with the end of the log, or a boot like it.
  | kept_twice(name: Text)  // It repeats another part of the log, or boots like those.
  | misaligned(name: Text, line: Line)  // It shares a dated line with a file that it doesn't fit.

// Says whether the line comes up again after the uptime has fallen below its own. A computer that
// restores a saved time at each startup repeats even believable dates.
fn recurs(line: Line, log: [Line]) -> Bool {
  first = log.find(line) else return false
  fall = log[first..].find_where(other => other.uptime < line.uptime) else return false
  log[first + fall..].has(line)
}

// Returns the position in `earlier` at which `later` certainly begins.
fn certain_start(earlier: [Line], later: [Line], believable: Period) -> Size? {
  alignment = matching.align(earlier, later)
  at = alignment.inside else (earlier.size - alignment.shared)
  witness =
    try later.first_items(earlier.size - at).last_where(line => believable.has(line.calendar))
  if recurs(witness, earlier) or recurs(witness, later) { none } else { at }
}

// Joins the files that certainly overlap, in whatever order they came. Each joined piece takes the
// place of the first of its files.
fn join_certain(take files: List<Piece>, believable: Period) -> List<Piece> {
  var pieces = List<Piece>()
  for file in take files {
    var piece = file, place = pieces.size
    for index in reverse 0..pieces.size {
      if certain_start(pieces[index].lines, piece.lines, believable) is some(at) {
        later = replace(edit piece, pieces.remove(index))
        matching.splice(edit piece.lines, later.lines, at)
        place = index
      } else if certain_start(piece.lines, pieces[index].lines, believable) is some(at) {
        matching.splice(edit piece.lines, pieces.remove(index).lines, at)
        place = index
      }
    }

    pieces.insert(place, piece)
  }

  pieces
}

// Says whether any boot starts at or after the position.
fn starts_a_boot(log: [Line], at: Size) -> Bool {
  at == 0 or boots.split(copy log[at - 1..]).size > 1
}

// Adds a piece to the end of the log, less the lines that it begins with and the log ends with.
fn append(edit log: List<Line>, take piece: Piece) -> Doubt? {
  alignment = matching.align(log, piece.lines)
  at = log.size - alignment.shared
  doubt: Doubt? = if alignment.shared > 0 {
    if starts_a_boot(log, at) { :counted_once(piece.name, alignment.shared) } else { none }
  } else {
    reversed = matching.align(piece.lines, log)
    repeats = alignment.inside is not none or reversed.inside is not none or reversed.shared > 0
    if repeats and not log.is_empty() { :kept_twice(piece.name) } else { none }
  }

  matching.splice(edit log, piece.lines, at)
  doubt
}

// Finds the first dated line of each piece that an earlier piece has too.
fn find_misaligned(pieces: [Piece], believable: Period) -> List<Doubt> {
  var doubts = List<Doubt>(), seen = Set<(Int, Int, Str)>()
  for index, piece in pieces {
    repeated =
      piece.lines.first_where(line => seen.has((line.calendar, line.uptime, line.message[..])))
    if repeated is some(line) { doubts.push(:misaligned(piece.name, line)) }
    if index == pieces.size - 1 { break }
    for line in piece.lines {
      if believable.has(line.calendar) { seen.add((line.calendar, line.uptime, line.message[..])) }
    }
  }

  doubts
}

// The files come oldest first, and stay in that order unless their overlap proves another.
pub fn merge(take files: List<Piece>, believable: Period, edit doubts: List<Doubt>) -> List<Line> {
  files.retain(file => not file.lines.is_empty())
  pieces = join_certain(files, believable)
  doubts.append(find_misaligned(pieces, believable))

  var log = List<Line>()
  for piece in take pieces {
    if append(edit log, piece) is some(doubt) { doubts.push(doubt) }
  }

  log
}
