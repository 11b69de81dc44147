// Finds where one run of lines lines up with another. A crash loop repeats the same lines many
// times, so this uses the Knuth-Morris-Pratt search, which stays linear on such input.
import ./lines { Line }

pub data Alignment {
  inside: Size?,  // the first place in the earlier run that holds all of the later one
  shared: Size,   // the most lines that both end the earlier run and begin the later one
}

// Given that the last `matched` lines began the pattern, returns how many do after one more line.
fn advance(pattern: [Line], fallbacks: [Size], matched: Size, line: Line) -> Size {
  var size = matched
  while size > 0 and (size == pattern.size or pattern[size] != line) { size = fallbacks[size - 1] }
  if size < pattern.size and pattern[size] == line { size + 1 } else { 0 }
}

// For each position, the most lines that end there and also begin the pattern, short of all of
// them.
fn find_fallbacks(pattern: [Line]) -> List<Size> {
  var fallbacks: List<Size> = [0]
  for index in 1..pattern.size {
    fallbacks.push(advance(pattern, fallbacks, fallbacks[index - 1], pattern[index]))
  }

  fallbacks
}

pub fn align(earlier: [Line], later: [Line]) -> Alignment {
  pattern = later.first_items(earlier.size)
  fallbacks = find_fallbacks(pattern)
  var inside: Size? = none, shared: Size = 0
  for index, line in earlier {
    shared = advance(pattern, fallbacks, shared, line)
    if shared == later.size and inside is none { inside = index + 1 - shared }
  }

  Alignment { inside, shared }
}

// Says whether `align` would find `later` inside, but stops as soon as it does.
pub fn is_inside(earlier: [Line], later: [Line]) -> Bool {
  fallbacks = find_fallbacks(later)
  var matched: Size = 0
  for line in earlier {
    matched = advance(later, fallbacks, matched, line)
    if matched == later.size { return true }
  }

  false
}

// Returns the positions in `other` of the lines that could come straight after the run, since the
// lines before them are the run's last, as far back as both go. First come those where `other`
// begins within the run, from the most overlap to none, and then the rest in order.
pub fn find_sequels(run: [Line], other: [Line]) -> List<Size> {
  var found = List<Size>(), shared = align(run, other).shared
  other_fallbacks = find_fallbacks(other[..shared])
  while shared > 0 {
    found.push(shared)
    shared = other_fallbacks[shared - 1]
  }

  found.push(0)
  fallbacks = find_fallbacks(run)
  for index, line in other {
    shared = advance(run, fallbacks, shared, line)
    if shared == run.size and index >= run.size { found.push(index + 1) }
  }

  found.filter(at => at < other.size)
}

// Says whether all of the run's lines are in the log, one straight after another.
pub spec fn holds_run(log: [Line], run: [Line]) -> Bool {
  any at in 0..=log.size { at + run.size <= log.size and log[at..at + run.size] == run }
}

proof fn holds_run_at(log: [Line], run: [Line], at: Int) {
  require 0 <= at, at + run.size <= log.size, log[at..at + run.size] == run
  claim holds_run(log, run)
}

pub proof fn holds_itself(log: [Line]) { claim holds_run(log, log) and holds_run(log, []) }

pub proof fn holds_inner_run(log: [Line], run: [Line], inner: [Line]) {
  claim if holds_run(log, run) and holds_run(run, inner) { holds_run(log, inner) }

  prove every at in 0..=log.size {
    if at + run.size <= log.size and log[at..at + run.size] == run and holds_run(run, inner) {
      holds_run(log, inner)
    }
  } by {
    prove every offset in 0..=run.size {
      if offset + inner.size <= run.size and run[offset..offset + inner.size] == inner {
        holds_run(log, inner)
      }
    } by {
      holds_run_at(log, inner, at + offset)
    }
  }
}

// Lays `later` over the log from position `at`, and adds the lines that reach past its end.
pub fn splice(edit log: List<Line>, take later: List<Line>, at: Size) {
  require at <= log.size
  require later.first_items(log.size - at) == log[at..].first_items(later.size)

  // No line of either is lost, and the shared ones are there once.
  claim log.starts_with(old log) and log[at..].starts_with(old later)
  claim log.size == max((old log).size, at + (old later).size)
  claim holds_run(log, old log) and holds_run(log, old later)
  claim every line in log { (old log).has(line) or (old later).has(line) }

  if at + later.size > log.size { log.append(later.split_off(log.size - at)) }
}
