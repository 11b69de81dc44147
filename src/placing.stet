// Places the boots together: decides which keep the dates that their clocks offer, and gives the
// others their bounds.
part placing_proofs

import ./boots { Boot }
import ./clock { Period, Stretch }
import ./clues { ClockDate, Clues, examine, spans }
import ./drift { could_count }
import ./lines { second }
import ./phrases { Phrases }
import ./timeline { Bounds, Proposal, Slot }

// A boot is dated by its own clock, or else has only bounds on its start. Its clock is contradicted
// if it showed a believable time that doesn't fit between the other boots.
pub type Dating = dated(anchor: Stretch) | never_set(Bounds) | contradicted(Bounds)

pub data Placement { dating: Dating, slot: Slot }

pub spec fn start_bounds(dating: Dating, slot: Slot) -> Bounds {
  match dating {
    :dated(_) => Bounds { earliest: slot.start, latest: slot.start }
    :never_set(bounds) | :contradicted(bounds) => bounds
  }
}

// No computer restarts this fast, so boots that began this close together woke to a built-in date.
const same_wake_time = 5 * second

spec fn count_near(wake_times: [Int], woke: Int) -> Int {
  wake_times.count(other => woke - 5_000_000 <= other <= woke + 5_000_000)
}

fn shares_wake_time(woke: Int, sorted_wake_times: [Int]) -> Bool {
  claim if sorted_wake_times.is_sorted() { result == (count_near(sorted_wake_times, woke) > 1) }

  from = sorted_wake_times.partition_point(other => other < woke - same_wake_time)
  to = sorted_wake_times.partition_point(other => other <= woke + same_wake_time)
  prove if sorted_wake_times.is_sorted() { count_near(sorted_wake_times, woke) == to - from } by {
    near_ones_are_counted(sorted_wake_times, woke, from, to)
  }

  to - from > 1
}

fn propose(clues: Clues, sorted_wake_times: [Int]) -> Proposal {
  least_uptime = clues.least_uptime
  if clues.date is some(date) {
    is_corrected = date.anchor.first > 0
    is_built_in = clues.wake_time is some(woke) and shares_wake_time(woke, sorted_wake_times)
    if is_corrected or not is_built_in {
      return Proposal { slot: date.slot, is_corrected, least_uptime }
    }
  }

  Proposal { slot: Slot { length: least_uptime, start: none }, is_corrected: false, least_uptime }
}

fn choose_dating(offered: ClockDate?, proposed: Slot, settled: Slot, bounds: Bounds) -> Dating {
  date = offered else return :never_set(bounds)
  if proposed.start is none { return :never_set(bounds) }
  if settled.start is none { :contradicted(bounds) } else { :dated(date.anchor) }
}

spec fn comes_from(placed: Placement, clues: Clues) -> Bool {
  match placed.dating {
    :dated(anchor) =>
      clues.date is some(date) and date.anchor == anchor and date.slot == placed.slot
    :never_set(_) => placed.slot.start is none and placed.slot.length == clues.least_uptime
    :contradicted(_) => placed.slot.start is none
      and clues.date is some(date)
      and placed.slot.length == min(date.slot.length, clues.least_uptime)
  }
}

// The boot's own date, unless its clock was never corrected and another boot woke to the same time.
spec fn offered_slot(clues: Clues, wake_times: [Int]) -> Slot {
  if clues.date is some(date) {
    is_built_in = clues.wake_time is some(woke) and count_near(wake_times, woke) > 1
    if date.anchor.first > 0 or not is_built_in { return date.slot }
  }

  Slot { length: clues.least_uptime, start: none }
}

// Says whether every boot that offers a date keeps it, unless the offered dates are in conflict.
spec fn loses_no_date(clues: [Clues], placements: [Placement]) -> Bool {
  wake_times = clues.filter_map(each => each.wake_time)
  offered = clues.map(each => offered_slot(each, wake_times))
  placements.size == clues.size and every at, placed in placements {
    (placed.dating is :never_set(_)) == (offered[at].start is none)
      and if placed.dating is :contradicted(_) { not timeline.fit_together(offered) }
  }
}

fn place(clues: [Clues]) -> List<Placement> {
  claim result.size == clues.size
  claim every at in 0..clues.size { comes_from(result[at], clues[at]) }
  claim loses_no_date(clues, result)
  claim timeline.fit_together(result.map(placed => placed.slot))
  claim timeline.are_bounds(
    result.map(placed => placed.slot),
    result.map(placed => start_bounds(placed.dating, placed.slot)),
  )

  wake_times = clues.filter_map(each => each.wake_time).sorted()
  proposals = clues.map(each => propose(each, wake_times))
  spec known = clues.filter_map(each => each.wake_time)

  prove proposals.map(proposal => proposal.slot) == clues.map(each => offered_slot(each, known))
  slots = timeline.settle(proposals)
  bounds = timeline.bounds(slots)
  placements = List.filled_by(clues.size, at => Placement {
    dating: choose_dating(clues[at].date, proposals[at].slot, slots[at], bounds[at]),
    slot: slots[at],
  })

  prove placements.map(placed => placed.slot) == slots
  placements
}

pub fn date_boots(found: [Boot], believable: Period, phrases: Phrases) -> List<Placement> {
  claim loses_no_date(found.map(boot => examine(boot, believable, phrases)), result)

  place(found.map(boot => examine(boot, believable, phrases)))
}
