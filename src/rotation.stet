// Orders files by the names that log rotation gave them. A shell lists syslog, syslog.1, syslog.10
// and syslog.2 in that order, and their calendar times can't be trusted to sort them.
import time

// Files of one family sort by this, oldest first.
type Age = (Int, Int)

fn dated(day: Int) -> Age { (0, day) }
fn numbered(number: Int) -> Age { (1, -number) }
const current: Age = (2, 0)

// Reads YYYY-MM-DD or YYYYMMDD.
fn parse_date(text: Str) -> time.Date? {
  if text.size != 8 or not text.is_ascii() { return time.Date.parse(text) }
  time.Date.parse("{text[..4]}-{text[4..6]}-{text[6..]}")
}

// Returns the name that the file had before it was rotated, and its age.
fn cut_suffix(file_name: Str) -> (Str, Age) {
  name = file_name.trim_suffix(".gz")
  for size in [10, 8] {
    suffix = name.last_bytes(size)
    date = parse_date(suffix) else continue
    stem = name.trim_suffix(suffix)
    if (stem.strip_suffix("-") else stem.strip_suffix(".")) is some(family) {
      return (family, dated(date.day_number()))
    }
  }

  (family, some(suffix)) = name.cut_last('.') else return (name, current)
  if suffix == "old" { return (family, numbered(0)) }
  digits = suffix.parse_digits(10) else return (name, current)
  (family, numbered(u32.of(digits) else return (name, current)))
}

// Groups the rotations of each log, and returns their positions in `names`, oldest first. The
// groups stay in the order in which they were first named.
pub fn families(names: [Text]) -> List<List<Size>> {
  // No file is left out.
  claim every index in 0..names.size {
    any family in result { family.has(index) }
  }

  var groups = Map<Text, List<Size>>()
  for index, name in names {
    invariant every done in 0..index {
      any _, group in groups { group.has(done) }
    }

    groups.get_or_insert(cut_suffix(name).0, []).push(index)
  }

  groups.values().map(group => group.sorted_by(index => cut_suffix(names[index]).1))
}
