// With only two different lines, runs often line up in several ways.
fn run_of(bits: [Bool]) -> List<Line> {
  bits.map(bit => Line { calendar: 0, uptime: 0, message: if bit { "a" } else { "b" } })
}

test "the search agrees with trying every position" (first: List<Bool>, second: List<Bool>) {
  earlier = run_of(first)
  later = run_of([true][..] + second)
  var expected = Alignment { inside: none, shared: 0 }
  for at in reverse 0..earlier.size {
    if earlier[at..].starts_with(later) { expected.inside = at }
    if later.starts_with(earlier[at..]) { expected.shared = earlier.size - at }
  }

  expect align(earlier, later) == expected
  expect is_inside(earlier, later) == (expected.inside is not none)
}

test "a splice adds only what reaches past the end" {
  var log = run_of([true, false, true])
  splice(edit log, run_of([false]), 1)
  expect log == run_of([true, false, true])
  splice(edit log, run_of([false, true, true]), 1)
  expect log == run_of([true, false, true, true])
}

test "sequels agree with trying every position" (first: List<Bool>, second: List<Bool>) {
  (run, other) = (run_of(first), run_of(second))
  fitting = List
    .filled_by(other.size, at => Size(at))
    .filter(at => run.last_items(at) == other[..at].last_items(run.size))
  expect find_sequels(run, other)
    == fitting.filter(at => at <= run.size).reversed() + fitting.filter(at => at > run.size)
}
