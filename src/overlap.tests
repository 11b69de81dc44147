import ./lines { second, year }
import ./phrases { Phrases }
import ./sketches { Count, Sketch, cut_into_parts }

const believable = Period { from: 50 * year, to: 60 * year }

// Each letter is a line, with an uptime that rises from a to z. A capital has a believable date.
fn lines_of(letters: Str) -> List<Line> {
  letters.bytes.map(letter => Line {
    calendar: if letter == letter.lower_ascii() { 0 } else { 57 * year },
    uptime: Int(letter.lower_ascii() - 'a') * second,
    message: "{Char(letter)}",
  })
}

fn merge_pieces(files: [Piece], restored: [Text] = []) -> (List<Line>, List<Doubt>) {
  var doubts = List<Doubt>()
  known_false =
    false_dates.find(files.map(file => file.lines[..]), believable, Phrases { restored })
  log = merge(copy files, :separate_logs, believable, known_false, edit doubts).lines
  (log, doubts)
}

fn merged(files: [Str], restored: [Text] = []) -> (Text, List<Doubt>) {
  (log, doubts) = merge_pieces(files.map(name => Piece { name, lines: lines_of(name) }), restored)
  (log.map(line => line.message).join(""), doubts)
}

expect merged([]) == ("", [])
expect merged(["abC", "", "DE"]) == ("abCDE", [])

test "shared lines are counted once" {
  expect merged(["abCD", "CDE"]) == ("abCDE", [])
  expect merged(["abCD", "abCD"]) == ("abCD", [])
  expect merged(["abCD", "bC"]) == ("abCD", [])
  expect merged(["abc", "bcD"]) == ("abcD", [])
}

test "a line that a file repeats is kept" { expect merged(["aCCD", "DE"]) == ("aCCDE", []) }

// README.md gives this as a limit.
test "a dated line that was logged twice passes for overlap if a rotation parts the two" {
  expect merged(["aC", "CD"]) == ("aCD", [])
}

test "dated overlap puts files in order" {
  expect merged(["CDE", "abCD"]) == ("abCDE", [])
  expect merged(["EF", "abC", "CDE"]) == ("abCDEF", [])
}

test "boots that begin alike aren't taken for overlap" {
  expect merged(["abC", "abD"]) == ("abCabD", [])
}

test "a boot that may be a copy or a repeat is reported" {
  expect merged(["Cab", "abD"]) == ("CabD", [:counted_once("abD", 2)])
  expect merged(["ababC", "ab"]) == ("ababCab", [:kept_twice("ab")])
  expect merged(["abC", "DEab"]) == ("abCDEab", [:kept_twice("DEab")])
  expect merged(["cd", "abcde"]) == ("cdabcde", [:kept_twice("abcde")])
}

test "a date that's restored at each startup proves no overlap" {
  expect merged(["ABABC", "AB"]).0 == "ABABCAB"
}

test "a date that's shown by boots that only a banner parts proves no overlap" {
  var boot = lines_of("YZ")
  expect not recurs(boot[1], boot + boot)
  boot[0].message = "Linux version 6"
  expect recurs(boot[1], boot + boot)
}

test "overlap that only a restored date supports is reported, unless it's in the middle of a boot" {
  expect merged(["aBC", "aBC"], ["B"]) == ("aBC", [:counted_once("aBC", 3)])
  expect merged(["aBCD", "C"], ["B"]) == ("aBCD", [:counted_once("C", 1)])
  expect merged(["aBC", "CD"], ["B"]) == ("aBCD", [])

  // Z shows a clock that was corrected since.
  expect merged(["aBZ", "aBZ"], ["B"]) == ("aBZ", [])
}

test "a restored date puts no file before another, though a true one beside it does" {
  expect merged(["CD", "aBC"], ["B"])
    == ("CDaBC", [:misaligned("aBC", lines_of("C")[0]), :kept_twice("aBC")])
  expect merged(["aBC", "x", "CD"], ["B"]) == ("aBCxCD", [:misaligned("CD", lines_of("C")[0])])
  expect merged(["CYZ", "aBCY"], ["B"]) == ("aBCYZ", [])
}

test "overlap at a date that a boot woke to before its restore is reported" {
  expect merged(["AMN", "AMN"], ["M"]) == ("AMN", [:counted_once("AMN", 3)])

  // Z is from the boot before.
  expect merged(["ZAMN", "ZAMN"], ["M"]) == ("ZAMN", [])
}

test "files that share dated lines but don't line up are reported" {
  expect merged(["ABCD", "BD"]) == ("ABCDBD", [:misaligned("BD", lines_of("B")[0])])
}

type Position = Int where 0 <= it <= 12

test "dated excerpts in any order add nothing to a log" (
  cuts: List<(Position, Position)>,
  place: u8,
) {
  whole = "ABCDEFGHIJKL"
  var files = cuts.map(((a, b)) => whole[min(a, b)..max(a, b)])
  files.insert(Int(place) % (files.size + 1), whole)
  expect merged(files) == (whole, [])
}

test "files that don't overlap are joined end to end, or else there's a warning" (
  drawn: List<(Sketch, [Count; 3])>,
  sizes: List<Count>,
) {
  // The first file shows that the date at startup is wrong, even if it's believable.
  wakes_to = each(0, 56 * year)
  first = Sketch { lines: 1, set_before_line: 0 }.log(0, wakes_to, [1])
  var rest = List<Line>()
  for index, (sketch, pauses) in drawn { rest.append(sketch.log(index + 1, wakes_to, pauses)) }
  var files = cut_into_parts(rest, sizes).map(lines => Piece { name: "log", lines })
  files.insert(0, Piece { name: "log", lines: first })
  (joined, doubts) = merge_pieces(files)
  expect joined == first + rest or not doubts.is_empty()
}

test "the shortcuts in the search for dated overlap change no answer" (
  drawn: [Sketch; 3],
  cuts: [(Position, Position); 2],
  kinship: Kinship,
  comes_next: Bool,
) {
  wakes_to = each(0, 56 * year)
  log = List.filled_by(3, at => drawn[at].log(at, wakes_to, [4, 4, 4])).flatten()
  files = cuts.map(((a, b)) => Piece { name: "log", lines: log.first_items(a).last_items(b) })
  known_false = false_dates.find([log[..]], believable, Phrases {})
  first_trues = files.map(file => known_false.find_first_true(file.lines, believable))
  ends = dated_ends(files, believable, first_trues)
  earlier = Indexed(files[0], believable, first_trues[0], ends)
  later = Indexed(files[1], believable, first_trues[1], ends)

  rules = Rules { kinship, believable }
  at = line_up(files[0].lines, files[1].lines)
  expect dated_start(earlier, later, comes_next, rules)
    == if rules.accept(earlier, later, at, comes_next) { some(at) } else { none }
}

// A step of the uptime, in a boot that knew the time. It may fall as far as a late line's can.
type Step = same | on | back | furthest_back

test "a copy of any part of a boot adds nothing to it, however late its lines are" (
  steps: List<Step>,
  cut: (Position, Position),
) {
  var uptime = each(1, 4, 100) * second, log = List<Line>()
  for step in steps {
    allowance = max(min(10 * second, uptime / 20), min(second, uptime / 2))
    uptime += match step {
      :same => 0
      :on => second / 10
      :back => -min(second / 10, allowance)
      :furthest_back => -allowance
    }

    log.push(Line { calendar: 57 * year + uptime, uptime, message: "retrying" })
  }

  excerpt = log.first_items(cut.0).last_items(cut.1)
  files: List<Piece> = [Piece { name: "log", lines: log }, Piece { name: "copy", lines: excerpt }]
  expect merge_pieces(files) == (log, [])
}
