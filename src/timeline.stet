// Places the boots on the calendar. All that it knows is that they ran one after another.
part timeline_lemmas

import ./conflicts
import ./lines { Uptime }

// A boot was running at `start`, and for at least `length` from then. `start` is none if no such
// time is known.
pub data Slot { length: Int, start: Int? } where length >= 0

// When a boot can have started. A side is none if no boot on that side is dated.
pub data Bounds { earliest: Int? = none, latest: Int? = none }

// The bounds on a moment that's `elapsed` into the boot.
pub fn Bounds.after(self, elapsed: Int) -> Bounds {
  Bounds {
    earliest: @earliest.map(start => start + elapsed),
    latest: @latest.map(start => start + elapsed),
  }
}

// At the earliest, an undated boot starts the moment that the one before it can have ended.
spec fn follows_previous(slots: [Slot], found: [Bounds], at: Int) -> Bool {
  if slots[at].start is not none { return found[at].earliest == slots[at].start }
  if at > 0 and found[at - 1].earliest is some(previous) {
    return found[at].earliest is some(own) and own == previous + slots[at - 1].length
  }

  found[at].earliest is none
}

// At the latest, an undated boot ends the moment that the one after it must have started.
spec fn precedes_next(slots: [Slot], found: [Bounds], at: Int) -> Bool {
  if slots[at].start is not none { return found[at].latest == slots[at].start }
  if at + 1 < slots.size and found[at + 1].latest is some(next) {
    return found[at].latest is some(own) and own + slots[at].length == next
  }

  found[at].latest is none
}

pub spec fn are_bounds(slots: [Slot], found: [Bounds]) -> Bool {
  found.size == slots.size and every at in 0..slots.size {
    follows_previous(slots, found, at) and precedes_next(slots, found, at)
  }
}

pub spec fn is_within(start: Int, found: Bounds) -> Bool {
  (found.earliest else start) <= start <= (found.latest else start)
}

// A boot with a known start gets it on both sides. Any other has to leave room for itself, and for
// the boots between it and its dated neighbors.
pub fn bounds(slots: [Slot]) -> List<Bounds> {
  claim are_bounds(slots, result)

  var found = List<Bounds>(), previous_end: Int? = none
  for index, slot in slots {
    invariant every at in 0..index { follows_previous(slots, found, at) }

    earliest = slot.start else previous_end
    found.push(Bounds { earliest })
    previous_end = earliest.map(start => start + slot.length)
  }

  var next_start: Int? = none
  for index, slot in reverse slots {
    invariant next_start == if index < slots.size { found[index].latest } else { none }

    next_start = slot.start else next_start.map(start => start - slot.length)
    found[index].latest = next_start
  }

  found
}

// Says whether the boots could really have started at these times.
pub spec fn could_have_happened(slots: [Slot], starts: [Int]) -> Bool {
  starts.size == slots.size
    and every at in 0..slots.size {
      if slots[at].start is some(known) { starts[at] == known }
    }
    and every at in 1..slots.size { starts[at - 1] + slots[at - 1].length <= starts[at] }
}

// Says whether each dated boot leaves time for itself, and for the boots after it, before any later
// dated one starts.
pub spec fn fit_together(slots: [Slot]) -> Bool {
  every later in 0..slots.size {
    every earlier in 0..later {
      if slots[earlier].start is some(from) and slots[later].start is some(to) {
        from + run_time(slots, later) - run_time(slots, earlier) <= to
      }
    }
  }
}

// How long the first `count` boots ran for.
spec fn run_time(slots: [Slot], count: Int) -> Int {
  claim result >= 0

  if 0 < count <= slots.size { run_time(slots, count - 1) + slots[count - 1].length } else { 0 }
}

// Says whether the boots can all have ended by this time, and no sooner. It's none if none is
// dated.
spec fn is_earliest_end(slots: [Slot], end: Int?) -> Bool {
  time = end else return every slot in slots { slot.start is none }
  every at in 0..slots.size {
    if slots[at].start is some(start) {
      start + run_time(slots, slots.size) - run_time(slots, at) <= time
    }
  }
    and any at in 0..slots.size {
      slots[at].start is some(start)
        and start + run_time(slots, slots.size) - run_time(slots, at) == time
    }
}

// What a boot's own clock says, and whether a correction backs that up.
pub data Proposal { slot: Slot, is_corrected: Bool, least_uptime: Uptime }

// A clock that isn't believed can't show that its boot ran for longer than the uptime says.
pub fn Proposal.undated(self) -> Slot {
  Slot { length: min(@slot.length, @least_uptime), start: none }
}

// Says whether the slots are the proposed ones, except that some may be undated.
pub spec fn only_forgets(proposals: [Proposal], kept: [Slot]) -> Bool {
  kept.size == proposals.size and every at, proposal in proposals {
    kept[at] == proposal.slot or kept[at] == proposal.undated()
  }
}

// Goes through the boots in order, and keeps each wanted start that those before it leave room for.
fn keep_fitting(proposals: [Proposal], wanted: [Bool]) -> List<Slot> {
  require wanted.size == proposals.size
  claim only_forgets(proposals, result) and fit_together(result)
  claim if not wanted.has(false) and fit_together(proposals.map(proposal => proposal.slot)) {
    result == proposals.map(proposal => proposal.slot)
  }

  var slots = List<Slot>(), previous_end: Int? = none
  for index, proposal in proposals {
    invariant is_earliest_end(slots, previous_end)

    is_too_early = proposal.slot.start is some(start) and previous_end is some(end) and start < end
    slot = if wanted[index] and not is_too_early { proposal.slot } else { proposal.undated() }
    previous_end = (slot.start else previous_end).map(start => start + slot.length)
    slots.push(slot)
  }

  slots
}

// Returns the slots with only the starts that are believed.
pub fn settle(proposals: [Proposal]) -> List<Slot> {
  // No start is made up or moved, and no two boots that keep theirs have to have run at once.
  claim only_forgets(proposals, result) and fit_together(result)

  // Where there's no conflict, every start is kept.
  claim if fit_together(proposals.map(proposal => proposal.slot)) {
    result == proposals.map(proposal => proposal.slot)
  }

  fitting = keep_fitting(proposals, List.filled(proposals.size, true))
  if fitting == proposals.map(proposal => proposal.slot) { return fitting }
  keep_fitting(proposals, conflicts.choose(proposals))
}
