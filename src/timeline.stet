// Places the boots on the calendar. All that it knows is that they ran one after another.

// A boot ran for at least `length`. `start` is none if it isn't known.
pub data Slot { length: Int, start: Int? } where length >= 0

// When a boot can have started. A side is none if no boot on that side is dated.
pub data Bounds { earliest: Int? = none, latest: Int? = none }

pub fn Bounds.allows(self, start: Int) -> Bool {
  if @earliest is some(earliest) and start < earliest { return false }
  if @latest is some(latest) and start > latest { return false }
  true
}

// The bounds on a moment that's `elapsed` into the boot.
pub fn Bounds.after(self, elapsed: Int) -> Bounds {
  Bounds {
    earliest: @earliest.map(start => start + elapsed),
    latest: @latest.map(start => start + elapsed),
  }
}

// At the earliest, an undated boot starts the moment that the one before it can have ended.
spec fn follows_previous(slots: [Slot], found: [Bounds], at: Int) -> Bool {
  if slots[at].start is not none { return found[at].earliest == slots[at].start }
  if at > 0 and found[at - 1].earliest is some(previous) {
    return found[at].earliest is some(own) and own == previous + slots[at - 1].length
  }

  found[at].earliest is none
}

// At the latest, an undated boot ends the moment that the one after it must have started.
spec fn precedes_next(slots: [Slot], found: [Bounds], at: Int) -> Bool {
  if slots[at].start is not none { return found[at].latest == slots[at].start }
  if at + 1 < slots.size and found[at + 1].latest is some(next) {
    return found[at].latest is some(own) and own + slots[at].length == next
  }

  found[at].latest is none
}

// A boot with a known start gets it on both sides. Any other has to leave room for itself, and for
// the boots between it and its dated neighbors.
pub fn bounds(slots: [Slot]) -> List<Bounds> {
  claim result.size == slots.size
  claim every at in 0..slots.size {
    follows_previous(slots, result, at) and precedes_next(slots, result, at)
  }

  var found = List<Bounds>(), previous_end: Int? = none
  for index, slot in slots {
    invariant every at in 0..index { follows_previous(slots, found, at) }

    earliest = slot.start else previous_end
    found.push(Bounds { earliest })
    previous_end = earliest.map(start => start + slot.length)
  }

  var next_start: Int? = none
  for index, slot in reverse slots {
    invariant next_start == if index < slots.size { found[index].latest } else { none }

    next_start = slot.start else next_start.map(start => start - slot.length)
    found[index].latest = next_start
  }

  found
}

// Says whether the boots could really have started at these times.
spec fn could_have_happened(slots: [Slot], starts: [Int]) -> Bool {
  starts.size == slots.size
    and every at in 0..slots.size {
      if slots[at].start is some(known) { starts[at] == known }
    }
    and every at in 1..slots.size { starts[at - 1] + slots[at - 1].length <= starts[at] }
}

// The bounds never rule out a time at which a boot could have started.
pub proof fn bounds_hold(slots: [Slot], starts: [Int], at: Size) {
  require could_have_happened(slots, starts), at < slots.size
  claim bounds(slots)[at].allows(starts[at])

  // The earliest start holds by induction from the first boot, and the latest from the last.
  earliest_holds(slots, bounds(slots), starts, at)
  latest_holds(slots, bounds(slots), starts, at)
}

proof fn earliest_holds(slots: [Slot], found: [Bounds], starts: [Int], at: Int) {
  require could_have_happened(slots, starts), found.size == slots.size, 0 <= at < slots.size
  require every each in 0..slots.size { follows_previous(slots, found, each) }
  claim if found[at].earliest is some(earliest) { earliest <= starts[at] }

  if at > 0 { earliest_holds(slots, found, starts, at - 1) }
}

proof fn latest_holds(slots: [Slot], found: [Bounds], starts: [Int], at: Int) {
  require could_have_happened(slots, starts), found.size == slots.size, 0 <= at < slots.size
  require every each in 0..slots.size { precedes_next(slots, found, each) }
  claim if found[at].latest is some(latest) { starts[at] <= latest }
  decreases slots.size - at

  if at + 1 < slots.size { latest_holds(slots, found, starts, at + 1) }
}

// Returns the positions of as many keys as can be picked without a fall. Ties go to the earlier
// positions. A key that's none is never picked.
fn longest_rise(keys: [Int?]) -> List<Size> {
  // heads[n] is the highest key so far that begins a rise of n + 1 keys.
  var heads = List<Int>(), rise_from = List.filled(keys.size, 0)
  for index, candidate in reverse keys {
    key = candidate else continue
    followers = heads.partition_point(head => head >= key)
    if followers == heads.size { heads.push(key) } else { heads[followers] = key }
    rise_from[index] = followers + 1
  }

  var picked = List<Size>(), floor = Int.min_value()
  for index, candidate in keys {
    if candidate is some(key) and key >= floor and rise_from[index] == heads.size - picked.size {
      picked.push(index)
      floor = key
    }
  }

  picked
}

// Forgets as few starts as possible, so that no two boots have to have run at once. Given a choice,
// it forgets the later boot's, since a wrong clock is usually behind.
fn without_conflicts(slots: [Slot]) -> List<Slot> {
  // Less the time that earlier boots ran for, true starts never fall.
  var keys = List<Int?>(), elapsed = 0
  for slot in slots {
    keys.push(slot.start.map(start => start - elapsed))
    elapsed += slot.length
  }

  var kept = slots.map(slot => Slot { ..slot, start: none })
  for index in longest_rise(keys) { kept[index] = slots[index] }
  kept
}

// What a boot's own clock says, and whether a correction backs that up.
pub data Proposal { slot: Slot, is_corrected: Bool }

// Returns the slots with only the starts that are believed. The corrected boots are placed first,
// and the others have to fit between them.
pub fn settle(proposals: [Proposal]) -> List<Slot> {
  var slots = without_conflicts(proposals.map(proposal => {
    if proposal.is_corrected { proposal.slot } else { Slot { ..proposal.slot, start: none } }
  }))

  room = bounds(slots)
  for index, proposal in proposals {
    if not proposal.is_corrected
        and proposal.slot.start is some(start)
        and room[index].allows(start) {
      slots[index] = proposal.slot
    }
  }

  without_conflicts(slots)
}
