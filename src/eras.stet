// Works out which calendar times are "years ago". A computer may wake up in 1970, but also on the
// day that its software was built, which looks like any other date.
import ./boots { Boot }
import ./clock { Period }
import ./lines { second, year }

// Clocks without a battery commonly start in 1970, 1980 or 2000.
const start_of_2001 = 978_307_200 * second

// The times that a clock may be believed at. With no `not_before`, that's worked out from the logs.
pub data Limits { not_before: Int? = none, not_after: Int }

// The times that a boot's clock showed, one period for each stretch.
fn shown_periods(boot: Boot) -> List<Period> {
  clock.stretches(boot).map(stretch => {
    from = boot.lines[stretch.first].calendar
    Period { from, to: max(from, boot.lines[stretch.last].calendar) }
  })
}

// Joins the periods that are within a year of each other into eras, oldest first.
fn group_into_eras(take periods: List<Period>) -> List<Period> {
  periods.sort_by_int(period => period.from)
  var eras = List<Period>()
  for period in periods {
    if edit eras.last() is some(era) and period.from - era.to <= year {
      era.to = max(era.to, period.to)
    } else {
      eras.push(period)
    }
  }

  eras
}

// An old era is real, as for a computer that spent years on a shelf, if a clock was corrected into
// it, and no single boot saw both it and a later era.
fn is_real(era: Period, clocks: [List<Period>], not_after: Int) -> Bool {
  later = Period { from: era.to + 1, to: not_after }
  was_entered = clocks.any(shown => shown[1..].any(period => era.has(period.from)))
  was_left = clocks.any(shown => {
    shown.any(period => era.has(period.from)) and shown.any(period => later.has(period.from))
  })

  was_entered and not was_left
}

// Covers the newest era, and the real ones that lead up to it.
pub fn believable_period(boots: [Boot], limits: Limits) -> Period {
  claim result.to == limits.not_after
  claim if limits.not_before is some(from) { result.from == from }

  if limits.not_before is some(from) { return Period { from, to: limits.not_after } }

  widest = Period { from: start_of_2001, to: limits.not_after }
  clocks = boots.map(boot => shown_periods(boot))
  eras = group_into_eras(clocks.flat_map(shown => shown.filter(period => widest.has(period.from))))
  for index in reverse 1..eras.size {
    if not is_real(eras[index - 1], clocks, limits.not_after) {
      return Period { ..widest, from: eras[index].from }
    }
  }

  widest
}
