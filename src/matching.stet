// Finds where one run of lines lines up with another. A crash loop repeats the same lines many
// times, so this uses the Knuth-Morris-Pratt search, which stays linear on such input.
import ./lines { Line }

pub data Alignment {
  inside: Size?,  // the first place in the earlier run that holds all of the later one
  shared: Size,   // the most lines that both end the earlier run and begin the later one
}

// Given that the last `matched` lines began the pattern, returns how many do after one more line.
fn advance(pattern: [Line], fallbacks: [Size], matched: Size, line: Line) -> Size {
  var size = matched
  while size > 0 and (size == pattern.size or pattern[size] != line) { size = fallbacks[size - 1] }
  if size < pattern.size and pattern[size] == line { size + 1 } else { 0 }
}

// For each position, the most lines that end there and also begin the pattern, short of all of
// them.
fn find_fallbacks(pattern: [Line]) -> List<Size> {
  var fallbacks: List<Size> = [0]
  for index in 1..pattern.size {
    fallbacks.push(advance(pattern, fallbacks, fallbacks[index - 1], pattern[index]))
  }

  fallbacks
}

pub fn align(earlier: [Line], later: [Line]) -> Alignment {
  pattern = later.first_items(earlier.size)
  fallbacks = find_fallbacks(pattern)
  var inside: Size? = none, shared: Size = 0
  for index, line in earlier {
    shared = advance(pattern, fallbacks, shared, line)
    if shared == later.size and inside is none { inside = index + 1 - shared }
  }

  Alignment { inside, shared }
}

// Lays `later` over the log from position `at`, and adds the lines that reach past its end.
pub fn splice(edit log: List<Line>, take later: List<Line>, at: Size) {
  require at <= log.size
  require later.first_items(log.size - at) == log[at..].first_items(later.size)

  // No line of either is lost, and the shared ones are there once.
  claim log.starts_with(old log) and log[at..].starts_with(old later)
  claim log.size == max((old log).size, at + (old later).size)

  if at + later.size > log.size { log.append(later.split_off(log.size - at)) }
}
