import ./samples { at }

// Each boot is the years that its clock showed. Returns those years that are believed.
fn believed(years_shown: [List<Int>], not_before: Int? = none) -> List<Int> {
  found = years_shown.map(years => {
    rows = List.filled_by(years.size, index => "{years[index]}-01-05T00:00:00Z [{index}] a")
    samples.boot_of(rows.map(row => row[..]))
  })

  limits = Limits { not_before, not_after: at("2028-01-01T00:00:00") }
  period = believable_period(found, limits, Phrases {})
  var years = years_shown.flat_map(shown => shown).sorted()
  years.dedup()
  years.filter(number => period.has(at("{number}-01-05T00:00:00")))
}

expect believed([]) == []
expect believed([[1970], [2000]]) == []
expect believed([[2025], [2026], [2027]]) == [2025, 2026, 2027]

test "a date that's years before the rest isn't believed" {
  expect believed([[2019], [1970, 2027]]) == [2027]
  expect believed([[2027], [2019], [2019], [2019]]) == [2027]
}

test "a correction to a date that another boot was corrected away from isn't believed" {
  expect believed([[1970, 2019], [1970, 2019, 2027]]) == [2027]
}

test "a computer that spent years on a shelf keeps its old dates" {
  expect believed([[2010], [1970, 2019], [1970, 2027]]) == [2019, 2027]
}

test "a date in the far future doesn't make the present look old" {
  expect believed([[1970, 2027, 2099], [2027]]) == [2027]
}

test "the user's limit replaces the guess" {
  expect believed([[2010], [2019], [2027]], at("2015-01-01T00:00:00")) == [2019, 2027]
}

test "each correction after a restore counts, and the restored time doesn't" {
  limits = Limits { not_after: at("2028-01-01T00:00:00") }
  phrases = Phrases { restored: ["swclock"] }
  restore = "2010-01-05T00:00:00Z [3] swclock"
  to_2019 = "2019-01-05T00:00:00Z [10] set"
  to_2027 = "2027-01-05T00:00:00Z [20] set"
  apart = [samples.boot_of([restore, to_2019]), samples.boot_of([restore, to_2027])]
  expect believable_period(apart, limits, phrases).from == start_of_2001

  together = [samples.boot_of([restore, to_2019, to_2027])]
  expect believable_period(together, limits, phrases).from == at("2027-01-05T00:00:00")
}

// Any two of these years are over a year apart, so each is a group of its own.
type Group = Int where 0 <= it <= 4

fn year_of(group: Group) -> Int { 2010 + 4 * group }

// A boot wakes in one of the groups, or in 1970, and may then be corrected once.
data Woken { woke: Group?, corrected: Group? }

test "a year that a clock was corrected to is believed, whatever other years boots woke to" (
  boots: List<Woken>,
) {
  corrected = boots.filter_map(boot => boot.corrected.map(group => year_of(group)))
  var shown = List<List<Int>>()
  for boot in boots {
    woke = boot.woke.map(group => year_of(group)) else 1970
    shown.push(match boot.corrected {
      none => [woke]
      // A boot that's corrected from one real year to another speaks against the older of them.
      some(group) => [if corrected.has(woke) { 1970 } else { woke }, year_of(group)]
    })
  }

  for number in corrected { expect believed(shown).has(number) }
}

test "the believable years start with the oldest real group" (boots: List<(Group?, List<Group>)>) {
  shown = boots.first_items(4).map(((woke, changes)) => {
    var years: List<Int> = [woke.map(group => year_of(group)) else 1970]
    years.extend(changes.first_items(2).map(group => year_of(group)))
    years.dedup()
    years
  })

  corrected = shown.flat_map(years => copy years[1..])
  var groups = shown.flatten().filter(number => number != 1970).sorted()
  groups.dedup()
  oldest_real = groups.find_where(number => {
    was_left = shown.any(years => {
      years.has(number) and years.any(later => later > number and corrected.has(later))
    })

    groups.last() == some(number) or (corrected.has(number) and not was_left)
  })

  expect believed(shown) == groups[oldest_real else 0..]
}
