// The first half of a merge, which joins the files whose shared lines have a believable date. Only
// such lines can put files in another order than they came in.
part of overlap

// A piece, with the positions that the search needs, so that it doesn't read every piece's lines
// for every other. A true date is a believable one that isn't false.
data Indexed {
  piece: Piece,
  dated: (Size, Size)?,  // its first and last lines with a believable date
  first_true: Size?,     // its first line with a true date
  landmarks: Landmarks,  // where it has any of the `dated_ends`
}

fn find_dated(run: [Line], believable: Period) -> (Size, Size)? {
  first = try run.find_where(line => believable.has(line.calendar))
  (first, try run.find_last_where(line => believable.has(line.calendar)))
}

// Returns the stamps of each file's first and last dated lines, and of its first with a true date.
fn dated_ends(files: [Piece], believable: Period, first_trues: [Size?]) -> Set<Stamp> {
  var ends = Set<Stamp>()
  for index, file in files {
    (first, last) = find_dated(file.lines, believable) else continue
    ends.extend([stamp(file.lines[first]), stamp(file.lines[last])])
    if first_trues[index] is some(at) { ends.add(stamp(file.lines[at])) }
  }

  ends
}

fn Indexed.new(
  take piece: Piece,
  believable: Period,
  first_true: Size?,
  ends: Set<Stamp>,
) -> Indexed {
  dated = find_dated(piece.lines, believable)
  landmarks = Landmarks(piece.lines, ends)
  Indexed { piece, dated, first_true, landmarks }
}

fn Indexed.size(self) -> Size { @piece.lines.size }

// Says whether one of the piece's first `count` lines has a true date.
fn Indexed.has_true_date(self, count: Size) -> Bool { @first_true is some(first) and first < count }

// Says whether this piece may have the other's line at `at`, which has to be a dated end.
fn Indexed.may_have(self, other: Indexed, at: Size) -> Bool {
  @landmarks.find(other.piece.lines[at]) is not none
}

// Lays `later` over this piece from position `at`.
fn Indexed.splice(edit self, take later: Indexed, at: Size) {
  claim every run: List<Line> {
    if holds_run(old @piece.lines, run) or holds_run((old later).piece.lines, run) {
      holds_run(@piece.lines, run)
    }
  } by {
    // The result holds both pieces, and so any run that either held.
    matching.holds_inner_run(@piece.lines, old @piece.lines, run)
    matching.holds_inner_run(@piece.lines, (old later).piece.lines, run)
  }

  claim every line in @piece.lines {
    (old @piece.lines).has(line) or (old later).piece.lines.has(line)
  }

  if edit @dated is some(own) and later.dated is some((_, last)) { own.1 = max(own.1, at + last) }
  if @first_true is none and later.first_true is some(first) { @first_true = at + first }
  @landmarks.splice(later.landmarks, at)
  @piece.spans.append(shifted(later.piece.spans, at))
  matching.splice(edit @piece.lines, take later.piece.lines, at)
}

// Only for speed. Returns the first position in `earlier` at which `dated_start`'s rules could let
// `later` begin, or none if they can't anywhere.
inline fn search_from(earlier: Indexed, later: Indexed, comes_next: Bool) -> Size? {
  // Overlap with any true date holds the later piece's first.
  if not comes_next and not earlier.may_have(later, try later.first_true) { return none }

  // Overlap with any date holds the later piece's first, and the last of one of the two.
  (first, last) = try later.dated
  from = try earlier.landmarks.earliest_start(later.piece.lines, first)
  (_, earlier_last) = try earlier.dated
  if earlier.may_have(later, last) or later.may_have(earlier, earlier_last) { from } else { none }
}

// Returns where `later` lines up with `earlier`: at the first place that holds all of it, or else
// with as much of the end as it can. If they share nothing, that's the end itself.
fn line_up(earlier: [Line], later: [Line]) -> Size {
  alignment = matching.align(earlier, later)
  alignment.inside else (earlier.size - alignment.shared)
}

// Says whether a piece that comes next is still in its order if it begins at `at`.
fn stays_in_order(earlier: Indexed, later: Indexed, at: Size, kinship: Kinship) -> Bool {
  match kinship {
    :rotations => at + later.size() >= earlier.size()
    :separate_logs => true
  }
}

// Says whether the line comes up again after the uptime has fallen below its own, and not just at a
// late line. A computer that restores a saved time at each startup repeats even believable dates.
fn recurs(line: Line, log: [Line]) -> Bool {
  first = log.find(line) else return false
  fall = log[first..].find_where(other => other.uptime < line.uptime) else return false
  again = log[first + fall..].find_last_where(other => other == line) else return false
  starts_a_boot(log[..=first + fall + again], first + 1)
}

// Says whether the shared lines have a date, and neither piece shows the last such line in two
// boots.
fn has_witness(earlier: Indexed, later: Indexed, at: Size, believable: Period) -> Bool {
  shared = later.piece.lines.first_items(earlier.size() - at)
  witness = shared.last_where(line => believable.has(line.calendar)) else return false
  first_shown = earlier.landmarks.find(witness) else panic("a witness is a dated end")
  not recurs(witness, earlier.piece.lines[first_shown..]) and not recurs(witness, later.piece.lines)
}

// What's the same for every pair of pieces in a merge.
data Rules { kinship: Kinship, believable: Period }

// Says whether the dates show that `later` begins at `at`, where the two line up. `comes_next` says
// that it would follow `earlier` anyway.
fn Rules.accept(self, earlier: Indexed, later: Indexed, at: Size, comes_next: Bool) -> Bool {
  // A false date moves no file, so it's enough only where the join keeps the order.
  keeps_order = comes_next and stays_in_order(earlier, later, at, @kinship)
  (keeps_order or later.has_true_date(earlier.size() - at))
    and has_witness(earlier, later, at, @believable)
}

// Returns the position in `earlier` at which a dated line shows that `later` begins. It's inline,
// like `search_from`, because it runs for every pair of files and nearly always stops there.
inline fn dated_start(earlier: Indexed, later: Indexed, comes_next: Bool, rules: Rules) -> Size? {
  from = try search_from(earlier, later, comes_next)
  at = from + line_up(earlier.piece.lines[from..], later.piece.lines)
  if rules.accept(earlier, later, at, comes_next) { at } else { none }
}

// The later of two pieces begins at `at` in the earlier.
data Fit { is_new_later: Bool, at: Size }

fn find_fit(known: Indexed, new: Indexed, comes_next: Bool, rules: Rules) -> Fit? {
  if dated_start(known, new, comes_next, rules) is some(at) {
    return Fit { is_new_later: true, at }
  }

  Fit { is_new_later: false, at: try dated_start(new, known, false, rules) }
}

// With no true date, the shared lines may be another boot's. But as in `append`, a file that
// carries on from the middle of the last boot isn't in doubt.
fn doubt_about(name: Str, earlier: Indexed, later: Indexed, at: Size) -> Doubt? {
  shared = min(later.size(), earlier.size() - at)
  if later.has_true_date(shared) { return none }
  carries_on = at + shared == earlier.size() and not starts_a_boot(earlier.piece.lines, at)
  if carries_on { none } else { :counted_once(name, shared) }
}

spec fn any_holds(all: [Indexed], run: [Line]) -> Bool {
  any each in all { holds_run(each.piece.lines, run) }
}

spec fn any_has(all: [Indexed], line: Line) -> Bool {
  any each in all { each.piece.lines.has(line) }
}

// Joins the file to each known piece that it overlaps, from the newest back. The whole takes the
// place of the oldest of them, or goes last if there's none.
fn add_file(edit known: List<Indexed>, take file: Indexed, rules: Rules, edit doubts: List<Doubt>) {
  claim every run: List<Line> {
    if any_holds(old known, run) or holds_run((old file).piece.lines, run) { any_holds(known, run) }
  }

  claim every each in known {
    every line in each.piece.lines { any_has(old known, line) or (old file).piece.lines.has(line) }
  }

  name = file.piece.name
  var joined = file, place = known.size
  for index in reverse 0..known.size {
    invariant every run: List<Line> {
      if any_holds(old known, run) or holds_run((old file).piece.lines, run) {
        any_holds(known, run) or holds_run(joined.piece.lines, run)
      }
    }

    invariant every each in known {
      every line in each.piece.lines { any_has(old known, line) }
    }

    invariant every line in joined.piece.lines {
      any_has(old known, line) or (old file).piece.lines.has(line)
    }

    fit = find_fit(known[index], joined, place == index + 1, rules) else continue
    other = known.remove(index)
    var (earlier, later) = if fit.is_new_later { (other, joined) } else { (joined, other) }
    if doubt_about(name, earlier, later, fit.at) is some(doubt) { doubts.push(doubt) }
    earlier.splice(later, fit.at)
    joined = earlier
    place = index
  }

  known.insert(place, joined)
}

// Joins the files that overlap at a believable date, in whatever order they came.
fn join_dated(
  take files: List<Piece>,
  rules: Rules,
  known_false: FalseDates,
  edit doubts: List<Doubt>,
) -> List<Piece> {
  claim every file in old files { has_run(result, file.lines) }
  claim every piece in result {
    every line in piece.lines { has_line(old files, line) }
  }

  first_trues = files.map(file => known_false.find_first_true(file.lines, rules.believable))
  ends = dated_ends(files, rules.believable, first_trues)
  var known = List<Indexed>()
  for count, file in take files {
    invariant every done in (old files)[..count] { any_holds(known, done.lines) }
    invariant every each in known {
      every line in each.piece.lines { has_line(old files, line) }
    }

    proof matching.holds_itself(file.lines)
    indexed = Indexed(file, rules.believable, first_trues[count], ends)
    add_file(edit known, indexed, rules, edit doubts)
  }

  var pieces = List<Piece>()
  spec all = known
  for count, each in take known {
    invariant pieces == all[..count].map(done => done.piece)

    pieces.push(take each.piece)
  }

  pieces
}
