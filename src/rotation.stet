// Orders files by the names that log rotation gave them. A shell lists syslog, syslog.1, syslog.10
// and syslog.2 in that order, and their calendar times can't be trusted to sort them.
import time

// A date is kept as the number YYYYMMDD.
type Suffix = date(Int) | number(Int) | current

// Counts of rotations begin at 0 or 1. Numbers that are all this high are times, as in log.2027,
// log.2027010512 and log.1799143200.
const lowest_time = 1970

// Reads YYYY-MM-DD or YYYYMMDD.
fn parse_date(text: Str) -> time.Date? {
  if text.size != 8 or not text.is_ascii() { return time.Date.parse(text) }
  time.Date.parse("{text[..4]}-{text[4..6]}-{text[6..]}")
}

// Returns the name that the file had before it was rotated, and what was added to that.
fn cut_suffix(file_name: Str) -> (Str, Suffix) {
  name = file_name.trim_suffix(".gz")
  for size in [10, 8] {
    suffix = name.last_bytes(size)
    date = parse_date(suffix) else continue
    stem = name.trim_suffix(suffix)
    if (stem.strip_suffix("-") else stem.strip_suffix(".")) is some(family) {
      return (family, :date(date.year * 10_000 + date.month * 100 + date.day))
    }
  }

  (family, some(suffix)) = name.cut_last('.') else return (name, :current)
  if suffix == "old" { return (family, :number(0)) }
  (family, :number(suffix.parse_digits(10) else return (name, :current)))
}

fn is_counted(family: [Size], names: [Text]) -> Bool {
  family.any(index => cut_suffix(names[index]).1 is :number(n) and n < lowest_time)
}

// A higher count is older, and a higher time is newer.
fn oldest_first(family: [Size], names: [Text]) -> List<Size> {
  are_counted = is_counted(family, names)
  family.sorted_by(index => match cut_suffix(names[index]).1 {
    :number(count) if are_counted => (1, -count)
    :number(when) | :date(when) => (0, when)
    :current => (2, 0)
  })
}

// The families stay in the order in which they were first named.
fn families(names: [Text]) -> List<List<Size>> {
  // No file is left out.
  claim every index in 0..names.size {
    any family in result { family.has(index) }
  }

  var groups = Map<Text, List<Size>>()
  for index, name in names {
    invariant every done in 0..index {
      any _, group in groups { group.has(done) }
    }

    groups.get_or_insert(cut_suffix(name).0, []).push(index)
  }

  groups.values().map(group => oldest_first(group, names))
}

// The files on either side of one or more missing rotations.
pub data Gap { older: Text, newer: Text }

// Takes two counted files that are next to each other. Counts may begin at 0 or at 1.
fn skips_a_count(older: Suffix, newer: Suffix) -> Bool {
  :number(count) = older else return false
  if newer is :number(next) { count - next > 1 } else { count > 1 }
}

// Only counts can show a gap, since a log needn't be rotated at regular times.
fn find_gaps(family: [Size], names: [Text]) -> List<Gap> {
  if not is_counted(family, names) { return [] }
  var found = List<Gap>()
  for at in 1..family.size {
    older = names[family[at - 1]]
    newer = names[family[at]]
    if skips_a_count(cut_suffix(older).1, cut_suffix(newer).1) { found.push(Gap { older, newer }) }
  }

  found
}

// What says which file is oldest.
pub type Order = by_name | as_given

// A family is one log's rotations, as positions among the names, oldest first.
pub data Arrangement { families: List<List<Size>>, gaps: List<Gap> }

// Says whether none of the files is left out.
pub spec fn Arrangement.has_all(self, count: Int) -> Bool {
  every index in 0..count {
    any family in @families { family.has(index) }
  }
}

// The positions of all the files, in the order in which to read them.
pub fn Arrangement.sequence(self) -> List<Size> { @families.flatten() }

// Files that are kept as given count as one log's rotations, with none missing.
pub fn arrange(names: [Text], order: Order) -> Arrangement {
  claim result.has_all(names.size)

  match order {
    :as_given => Arrangement {
      families: [List.filled_by(names.size, index => Size(index))],
      gaps: [],
    }
    :by_name => {
      found = families(names)
      Arrangement { gaps: found.flat_map(family => find_gaps(family, names)), families: found }
    }
  }
}
