// Puts together all that can be worked out about each boot.
part history_lemmas

import ./boots { Boot }
import ./choices { Choices }
import ./clock { Period, Stretch }
import ./clues { ClockDate, Clues, examine, follows_restores, is_least_uptime, spans }
import ./drift { could_count, is_least }
import ./endings { Ending }
import ./eras
import ./lines { second, year }
import ./loops
import ./phrases { Phrases }
import ./timeline { Bounds, Proposal, Slot }

// A boot is dated by its own clock, or else has only bounds on its start. Its clock is contradicted
// if it showed a believable time that doesn't fit between the other boots.
pub type Dating = dated(anchor: Stretch) | never_set(Bounds) | contradicted(Bounds)

// `slot` is the time that the boot takes up among the others. A dated boot's begins at its latest
// start, which is a little after the one that's printed.
pub data Entry { boot: Boot, dating: Dating, slot: Slot, ending: Ending }

// Only `reconstruct` makes one, so its claims cover every History that's printed.
pub type History {
  pub readonly entries: List<Entry>,
  pub readonly loops: List<loops.Group>,
  pub readonly believable: Period,
}

// When something happened.
pub type When = exact(Int) | between(Bounds)

spec fn is_shifted(side: Int?, shifted: Int?, uptime: Int) -> Bool {
  if side is some(start) {
    shifted is some(time) and is_least(uptime, time - start)
  } else {
    shifted is none
  }
}

// When the boot started.
pub fn Entry.start(self) -> When {
  claim match @dating {
    :dated(anchor) => result is :exact(start)
      and @boot.lines.get(anchor.first) is some(set)
      and start == set.calendar - set.uptime
    :never_set(bounds) | :contradicted(bounds) => result == :between(bounds)
  }

  match @dating {
    :dated(anchor) => :exact(clock.span(@boot, anchor).from)
    :never_set(bounds) | :contradicted(bounds) => :between(bounds)
  }
}

// When one of the boot's lines was written.
pub fn Entry.time_of(self, index: Size) -> When {
  claim match @dating {
    :dated(anchor) => result is :exact(time) and time == clock.dated_time(@boot, anchor, index)
    :never_set(bounds) | :contradicted(bounds) => result is :between(later)
      and is_shifted(bounds.earliest, later.earliest, @boot.lines[index].uptime)
      and is_shifted(bounds.latest, later.latest, @boot.lines[index].uptime)
  }

  match @dating {
    :dated(anchor) => :exact(clock.true_time(@boot, anchor, index))
    :never_set(bounds) | :contradicted(bounds) => {
      :between(bounds.after(drift.least(@boot.lines[index].uptime)))
    }
  }
}

// The uptimes add up to so much that the bounds could leave the calendar.
pub data TooLong {}

pub const max_years = 1000

// No computer restarts this fast, so boots that began this close together woke to a built-in date.
const same_wake_time = 5 * second

data Placement { dating: Dating, slot: Slot }

// An undated boot never takes up more than the least of its uptime.
spec fn has_right_slot(entry: Entry) -> Bool {
  match entry.dating {
    :dated(anchor) => spans(entry.slot, entry.boot, anchor)
    :never_set(_) => entry.slot.start is none and is_least_uptime(entry.slot.length, entry.boot)
    :contradicted(_) => entry.slot.start is none
      and any line in entry.boot.lines { not could_count(line.uptime, entry.slot.length - 1) }
  }
}

spec fn start_bounds(dating: Dating, slot: Slot) -> Bounds {
  match dating {
    :dated(_) => Bounds { earliest: slot.start, latest: slot.start }
    :never_set(bounds) | :contradicted(bounds) => bounds
  }
}

// Says whether the dated boots fit together, and the others have just the bounds that those give.
spec fn is_on_timeline(entries: [Entry]) -> Bool {
  slots = entries.map(entry => entry.slot)
  every entry in entries { has_right_slot(entry) }
    and timeline.fit_together(slots)
    and timeline.are_bounds(slots, entries.map(entry => start_bounds(entry.dating, entry.slot)))
}

// Says whether the boot could really have started at `start`, and written all its lines by `end`.
// With an anchor, its clock was right at the anchor's first line, and may have drifted from there.
spec fn could_run(boot: Boot, anchor: Stretch?, start: Int, end: Int) -> Bool {
  stretch = anchor else return every line in boot.lines { could_count(line.uptime, end - start) }
  boot.lines.get(stretch.first) is some(set)
    and could_count(set.uptime, set.calendar - start)
    and every index in 0..boot.lines.size {
      could_count(clock.dated_time(boot, stretch, index) - set.calendar, end - set.calendar)
    }
}

spec fn anchor_of(dating: Dating) -> Stretch? {
  if dating is :dated(anchor) { anchor } else { none }
}

// Says whether the boots could have started at these times. One more time is the last boot's end.
spec fn could_have_run(entries: [Entry], starts: [Int]) -> Bool {
  starts.size == entries.size + 1 and every at, entry in entries {
    could_run(entry.boot, anchor_of(entry.dating), starts[at], starts[at + 1])
  }
}

spec fn allows_all(entries: [Entry], starts: [Int]) -> Bool {
  starts.size >= entries.size and every at, entry in entries {
    entry.dating is :dated(_)
      or timeline.is_within(starts[at], start_bounds(entry.dating, entry.slot))
  }
}

// A line's bounds never rule out a time at which it could have been written.
pub proof fn line_bounds_hold(
  entries: [Entry],
  starts: [Int],
  at: Size,
  index: Size,
  written: Int,
) {
  require is_on_timeline(entries), could_have_run(entries, starts)
  require at < entries.size, index < entries[at].boot.lines.size
  require could_count(entries[at].boot.lines[index].uptime, written - starts[at])
  require every line in entries[at].boot.lines {
    could_count(line.uptime - entries[at].boot.lines[index].uptime, starts[at + 1] - written)
  }

  claim if entries[at].time_of(index) is :between(bounds) { timeline.is_within(written, bounds) }

  possible_starts_are_allowed(entries, starts)
}

spec fn count_near(wake_times: [Int], woke: Int) -> Int {
  wake_times.count(other => woke - 5_000_000 <= other <= woke + 5_000_000)
}

fn shares_wake_time(woke: Int, sorted_wake_times: [Int]) -> Bool {
  claim if sorted_wake_times.is_sorted() { result == (count_near(sorted_wake_times, woke) > 1) }

  from = sorted_wake_times.partition_point(other => other < woke - same_wake_time)
  to = sorted_wake_times.partition_point(other => other <= woke + same_wake_time)
  prove if sorted_wake_times.is_sorted() { count_near(sorted_wake_times, woke) == to - from } by {
    near_ones_are_counted(sorted_wake_times, woke, from, to)
  }

  to - from > 1
}

fn propose(clues: Clues, sorted_wake_times: [Int]) -> Proposal {
  least_uptime = clues.least_uptime
  if clues.date is some(date) {
    is_corrected = date.anchor.first > 0
    is_built_in = clues.wake_time is some(woke) and shares_wake_time(woke, sorted_wake_times)
    if is_corrected or not is_built_in {
      return Proposal { slot: date.slot, is_corrected, least_uptime }
    }
  }

  Proposal { slot: Slot { length: least_uptime, start: none }, is_corrected: false, least_uptime }
}

fn choose_dating(offered: ClockDate?, proposed: Slot, settled: Slot, bounds: Bounds) -> Dating {
  date = offered else return :never_set(bounds)
  if proposed.start is none { return :never_set(bounds) }
  if settled.start is none { :contradicted(bounds) } else { :dated(date.anchor) }
}

spec fn comes_from(placed: Placement, clues: Clues) -> Bool {
  match placed.dating {
    :dated(anchor) =>
      clues.date is some(date) and date.anchor == anchor and date.slot == placed.slot
    :never_set(_) => placed.slot.start is none and placed.slot.length == clues.least_uptime
    :contradicted(_) => placed.slot.start is none
      and clues.date is some(date)
      and placed.slot.length == min(date.slot.length, clues.least_uptime)
  }
}

// The boot's own date, unless its clock was never corrected and another boot woke to the same time.
spec fn offered_slot(clues: Clues, wake_times: [Int]) -> Slot {
  if clues.date is some(date) {
    is_built_in = clues.wake_time is some(woke) and count_near(wake_times, woke) > 1
    if date.anchor.first > 0 or not is_built_in { return date.slot }
  }

  Slot { length: clues.least_uptime, start: none }
}

// Says whether every boot that offers a date keeps it, unless the offered dates are in conflict.
spec fn loses_no_date(clues: [Clues], placements: [Placement]) -> Bool {
  wake_times = clues.filter_map(each => each.wake_time)
  offered = clues.map(each => offered_slot(each, wake_times))
  placements.size == clues.size and every at, placed in placements {
    (placed.dating is :never_set(_)) == (offered[at].start is none)
      and if placed.dating is :contradicted(_) { not timeline.fit_together(offered) }
  }
}

fn place(clues: [Clues]) -> List<Placement> {
  claim result.size == clues.size
  claim every at in 0..clues.size { comes_from(result[at], clues[at]) }
  claim loses_no_date(clues, result)
  claim timeline.fit_together(result.map(placed => placed.slot))
  claim timeline.are_bounds(
    result.map(placed => placed.slot),
    result.map(placed => start_bounds(placed.dating, placed.slot)),
  )

  wake_times = clues.filter_map(each => each.wake_time).sorted()
  proposals = clues.map(each => propose(each, wake_times))
  spec known = clues.filter_map(each => each.wake_time)

  prove proposals.map(proposal => proposal.slot) == clues.map(each => offered_slot(each, known))
  slots = timeline.settle(proposals)
  bounds = timeline.bounds(slots)
  placements = List.filled_by(clues.size, at => Placement {
    dating: choose_dating(clues[at].date, proposals[at].slot, slots[at], bounds[at]),
    slot: slots[at],
  })

  prove placements.map(placed => placed.slot) == slots
  placements
}

fn date_boots(found: [Boot], believable: Period, phrases: Phrases) -> List<Placement> {
  claim loses_no_date(found.map(boot => examine(boot, believable, phrases)), result)

  place(found.map(boot => examine(boot, believable, phrases)))
}

// However quick the restarts, no boot is contradicted if drift can explain the dates on offer.
pub proof fn drift_costs_no_date(
  found: [Boot],
  believable: Period,
  phrases: Phrases,
  starts: [Int],
) {
  require starts.size == found.size + 1
  claim if date_boots(found, believable, phrases) returns placements and every at, boot in found {
    date = examine(boot, believable, phrases).date
    offered = if placements[at].dating is :never_set(_) { none } else { date?.anchor }
    could_run(boot, offered, starts[at], starts[at + 1])
  } {
    every placed in placements { placed.dating is not :contradicted(_) }
  } by {
    clues = found.map(boot => examine(boot, believable, phrases))
    wake_times = clues.filter_map(each => each.wake_time)
    slots = clues.map(each => offered_slot(each, wake_times))
    prove every at in 0..found.size {
      timeline.is_inside(slots[at], starts[at], starts[at + 1])
    } by {
      if slots[at].start is not none and clues[at].date is some(date) {
        dated_slot_is_inside(found[at], date.anchor, date.slot, starts[at], starts[at + 1])
      }
    }

    timeline.inner_slots_fit(slots, starts)
  }
}

// Says whether the boots have the same uptimes, and the same times from the anchor on, if any.
spec fn differ_only_before(a: Boot, b: Boot, anchor: Stretch?) -> Bool {
  a.lines.size == b.lines.size and every at in 0..a.lines.size {
    a.lines[at].uptime == b.lines[at].uptime
      and if anchor is some(stretch) and at >= stretch.first {
        a.lines[at].calendar == b.lines[at].calendar
      }
  }
}

// Had one boot restored other times, no boot would be dated or bounded any differently. It only has
// to wake to the same time, and be corrected at the same line or not at all.
pub proof fn restored_times_cost_nothing(
  found: [Boot],
  at: Size,
  other: Boot,
  believable: Period,
  phrases: Phrases,
) {
  require at < found.size
  claim if date_boots(found, believable, phrases) returns _
      and date_boots(found.with_item_at(at, other), believable, phrases) returns _
      and examine(found[at], believable, phrases) returns a
      and examine(other, believable, phrases) returns b
      and a.wake_time == b.wake_time
      and a.date?.anchor == b.date?.anchor
      and differ_only_before(found[at], other, a.date?.anchor) {
    date_boots(found.with_item_at(at, other), believable, phrases)
      == date_boots(found, believable, phrases)
  } by {
    a = examine(found[at], believable, phrases)
    b = examine(other, believable, phrases)
    if a.date is some(of_a) and b.date is some(of_b) {
      same_spans(found[at], other, of_a.anchor, of_a.slot, of_b.slot)
    }
  }
}

fn failures(entries: [Entry]) -> List<Text?> {
  claim result.size == entries.size
  claim every at, entry in entries {
    result[at] == loops.failure(entry.ending, entry.boot.uptime(), at + 1 == entries.size)
  }

  List.filled_by(entries.size, at => {
    loops.failure(entries[at].ending, entries[at].boot.uptime(), at == entries.size - 1)
  })
}

pub fn reconstruct(take found: List<Boot>, choices: Choices) -> History {
  // The boots are listed just as they were found.
  claim if succeeds { result.entries.map(entry => entry.boot) == old found }

  // A boot is dated only from lines that show a believable clock, and that begin at a change of the
  // clock or at its first line. After a restore, they begin once the last restore was over.
  claim if succeeds {
    every entry in result.entries {
      if entry.dating is :dated(anchor) {
        clock.is_anchor(entry.boot, anchor, result.believable)
          and follows_restores(entry.boot, anchor, choices.phrases)
      }
    }
  }

  claim if succeeds { is_on_timeline(result.entries) }

  // The dates are the ones that `restored_times_cost_nothing` and `loses_no_date` are about.
  claim if succeeds {
    placements =
      date_boots(result.entries.map(entry => entry.boot), result.believable, choices.phrases)
    every at, entry in result.entries { entry.dating == placements[at].dating }
  }

  // The believable dates are the ones that `eras.only_corrections_count` is about.
  claim if succeeds {
    result.believable == eras.believable_period(
      result.entries.map(entry => entry.boot),
      choices.limits,
      choices.phrases,
    )
  }

  // With the user's own limit, no time in the logs affects which dates are believable.
  claim if succeeds and choices.limits.not_before is some(from) {
    result.believable == Period { from, to: choices.limits.not_after }
  }

  // The bounds never rule out a time at which a boot could have started.
  claim if succeeds {
    every starts: List<Int> {
      if could_have_run(result.entries, starts) { allows_all(result.entries, starts) }
    }
  }

  claim if succeeds {
    every entry in result.entries { entry.ending == endings.decide(entry.boot, choices.phrases) }
  }

  claim if succeeds {
    every group in result.loops { loops.is_sound(failures(result.entries), group) }
  }

  if found.sum(boot => i128(boot.uptime())) > max_years * year { fail TooLong {} }

  believable = eras.believable_period(found, choices.limits, choices.phrases)
  placements = date_boots(found, believable, choices.phrases)

  spec all = found
  var entries = List<Entry>()
  for index, boot in take found {
    invariant entries.size == index
    invariant every at in 0..index {
      entries[at].boot == all[at]
        and entries[at].dating == placements[at].dating
        and entries[at].slot == placements[at].slot
        and entries[at].ending == endings.decide(all[at], choices.phrases)
    }

    Placement { dating, slot } = placements[index]
    ending = endings.decide(boot, choices.phrases)
    entries.push(Entry { boot, dating, slot, ending })
  }

  prove entries.map(entry => entry.boot) == all
  prove entries.map(entry => entry.slot) == placements.map(placed => placed.slot)
  prove entries.map(entry => start_bounds(entry.dating, entry.slot))
    == placements.map(placed => start_bounds(placed.dating, placed.slot))
  prove every at in 0..entries.size { has_right_slot(entries[at]) }
  prove is_on_timeline(entries)
  prove every starts: List<Int> {
    if could_have_run(entries, starts) { allows_all(entries, starts) }
  } by {
    possible_starts_are_allowed(entries, starts)
  }

  History { loops: loops.find(failures(entries)), entries, believable }
}
