// Works out which calendar times are "years ago". A computer may wake up in 1970, but also on the
// day that its software was built, which looks like any other date.
import ./boots { Boot }
import ./clock { Period, Stretch }
import ./lines { second, year }
import ./phrases { Phrases }
import ./restores

// Clocks without a battery commonly start in 1970, 1980 or 2000.
const start_of_2001 = 978_307_200 * second

// The times that a clock may be believed at. With no `not_before`, that's worked out from the logs.
pub data Limits { not_before: Int? = none, not_after: Int }

// The times that may be believed, before anything is known of the logs.
pub fn Limits.widest(self) -> Period {
  Period { from: @not_before else start_of_2001, to: @not_after }
}

// The times that one setting of a boot's clock showed.
data Setting { shown: Period, is_correction: Bool }

fn settings(boot: Boot, stretches: [Stretch]) -> List<Setting> {
  stretches.map(stretch => {
    from = boot.lines[stretch.first].calendar
    shown = Period { from, to: max(from, boot.lines[stretch.last].calendar) }
    Setting { shown, is_correction: stretch.first > 0 }
  })
}

// Only what could date a boot counts, so in one with a restore line, that's its later corrections.
fn counted_stretches(boot: Boot, widest: Period, phrases: Phrases) -> List<Stretch> {
  clock.possible_anchors(boot, widest, restores.find(boot, phrases))
}

fn counted_settings(boot: Boot, widest: Period, phrases: Phrases) -> List<Setting> {
  settings(boot, counted_stretches(boot, widest, phrases))
}

// Joins the periods that are within a year of each other into eras, oldest first.
fn group_into_eras(take periods: List<Period>) -> List<Period> {
  periods.sort_by_int(period => period.from)
  var eras = List<Period>()
  for period in periods {
    if edit eras.last() is some(era) and period.from - era.to <= year {
      era.to = max(era.to, period.to)
    } else {
      eras.push(period)
    }
  }

  eras
}

fn find_era(eras: [Period], setting: Setting) -> Size {
  eras.partition_point(era => era.to < setting.shown.from)
}

// The newest era is real. So is an older one, as for a computer that spent years on a shelf, if a
// clock was corrected into it, and no single boot saw both it and a later one like that.
fn find_oldest_real(eras: [Period], clocks: [List<Setting>]) -> Size {
  var was_entered = List.filled(eras.size, false), was_left = List.filled(eras.size, false)
  for all in clocks {
    for each in all {
      if each.is_correction { was_entered[find_era(eras, each)] = true }
    }
  }

  for all in clocks {
    seen = all.map(each => find_era(eras, each))
    newest = seen.filter(at => was_entered[at]).max() else continue
    for at in seen {
      if at < newest { was_left[at] = true }
    }
  }

  for at in 0..eras.size {
    if was_entered[at] and not was_left[at] { return at }
  }

  eras.size - 1
}

// Begins with the oldest real era, even if false ones follow it.
fn from_oldest_real_era(widest: Period, clocks: [List<Setting>]) -> Period {
  eras = group_into_eras(clocks.flat_map(all => all.map(each => each.shown)))
  if eras.size <= 1 { return widest }
  oldest = find_oldest_real(eras, clocks)
  if oldest == 0 { widest } else { Period { ..widest, from: eras[oldest].from } }
}

pub fn believable_period(boots: [Boot], limits: Limits, phrases: Phrases) -> Period {
  claim result.to == limits.not_after
  claim if limits.not_before is some(from) { result.from == from }

  widest = limits.widest()
  if limits.not_before is not none { return widest }
  from_oldest_real_era(widest, boots.map(boot => counted_settings(boot, widest, phrases)))
}

// Had one boot woken to or restored other times, the same dates would be believable. It only has to
// have the same corrections after its last restore, if any.
pub proof fn only_corrections_count(
  boots: [Boot],
  at: Size,
  other: Boot,
  limits: Limits,
  phrases: Phrases,
) {
  require at < boots.size
  claim if believable_period(boots, limits, phrases) returns _
      and believable_period(boots.with_item_at(at, other), limits, phrases) returns _
      and counted_settings(boots[at], limits.widest(), phrases) returns _
      and counted_settings(other, limits.widest(), phrases) returns _
      and counted_stretches(boots[at], limits.widest(), phrases) returns corrections
      and counted_stretches(other, limits.widest(), phrases) == corrections
      and every stretch in corrections {
        stretch.last < min(other.lines.size, boots[at].lines.size)
          and other.lines[stretch.first].calendar == boots[at].lines[stretch.first].calendar
          and other.lines[stretch.last].calendar == boots[at].lines[stretch.last].calendar
      } {
    believable_period(boots.with_item_at(at, other), limits, phrases)
      == believable_period(boots, limits, phrases)
  }
}

// The believable times that can show two files to overlap. A built-in date that only boots with a
// restore line show doesn't narrow the believable ones, but each boot may log the same lines at it.
// So a time before all that count has to be believable by every clock in the logs, too.
pub fn overlap_period(boots: [Boot], widest: Period, phrases: Phrases) -> Period {
  counted = boots.map(boot => counted_settings(boot, widest, phrases))
  every_clock = boots.map(boot => settings(boot, clock.possible_anchors(boot, widest, [])))
  var from = from_oldest_real_era(widest, every_clock).from
  for all in counted {
    for each in all { from = min(from, each.shown.from) }
  }

  Period { ..widest, from: max(from, from_oldest_real_era(widest, counted).from) }
}
