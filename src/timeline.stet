// Places the boots on the calendar. All that it knows is that they ran one after another.
part timeline_lemmas

// A boot was running at `start`, and for at least `length` from then. `start` is none if no such
// time is known.
pub data Slot { length: Int, start: Int? } where length >= 0

// When a boot can have started. A side is none if no boot on that side is dated.
pub data Bounds { earliest: Int? = none, latest: Int? = none }

pub fn Bounds.allows(self, start: Int) -> Bool {
  if @earliest is some(earliest) and start < earliest { return false }
  if @latest is some(latest) and start > latest { return false }
  true
}

// The bounds on a moment that's `elapsed` into the boot.
pub fn Bounds.after(self, elapsed: Int) -> Bounds {
  Bounds {
    earliest: @earliest.map(start => start + elapsed),
    latest: @latest.map(start => start + elapsed),
  }
}

// At the earliest, an undated boot starts the moment that the one before it can have ended.
spec fn follows_previous(slots: [Slot], found: [Bounds], at: Int) -> Bool {
  if slots[at].start is not none { return found[at].earliest == slots[at].start }
  if at > 0 and found[at - 1].earliest is some(previous) {
    return found[at].earliest is some(own) and own == previous + slots[at - 1].length
  }

  found[at].earliest is none
}

// At the latest, an undated boot ends the moment that the one after it must have started.
spec fn precedes_next(slots: [Slot], found: [Bounds], at: Int) -> Bool {
  if slots[at].start is not none { return found[at].latest == slots[at].start }
  if at + 1 < slots.size and found[at + 1].latest is some(next) {
    return found[at].latest is some(own) and own + slots[at].length == next
  }

  found[at].latest is none
}

pub spec fn are_bounds(slots: [Slot], found: [Bounds]) -> Bool {
  found.size == slots.size and every at in 0..slots.size {
    follows_previous(slots, found, at) and precedes_next(slots, found, at)
  }
}

pub spec fn is_within(start: Int, found: Bounds) -> Bool {
  (found.earliest else start) <= start <= (found.latest else start)
}

// A boot with a known start gets it on both sides. Any other has to leave room for itself, and for
// the boots between it and its dated neighbors.
pub fn bounds(slots: [Slot]) -> List<Bounds> {
  claim are_bounds(slots, result)

  var found = List<Bounds>(), previous_end: Int? = none
  for index, slot in slots {
    invariant every at in 0..index { follows_previous(slots, found, at) }

    earliest = slot.start else previous_end
    found.push(Bounds { earliest })
    previous_end = earliest.map(start => start + slot.length)
  }

  var next_start: Int? = none
  for index, slot in reverse slots {
    invariant next_start == if index < slots.size { found[index].latest } else { none }

    next_start = slot.start else next_start.map(start => start - slot.length)
    found[index].latest = next_start
  }

  found
}

// Says whether the boots could really have started at these times.
pub spec fn could_have_happened(slots: [Slot], starts: [Int]) -> Bool {
  starts.size == slots.size
    and every at in 0..slots.size {
      if slots[at].start is some(known) { starts[at] == known }
    }
    and every at in 1..slots.size { starts[at - 1] + slots[at - 1].length <= starts[at] }
}

// The bounds never rule out a time at which a boot could have started.
pub proof fn bounds_hold(slots: [Slot], starts: [Int], at: Size) {
  require could_have_happened(slots, starts), at < slots.size
  claim bounds(slots)[at].allows(starts[at])

  // The earliest start holds by induction from the first boot, and the latest from the last.
  earliest_holds(slots, bounds(slots), starts, at)
  latest_holds(slots, bounds(slots), starts, at)
}

// Says whether each dated boot leaves time for itself, and for the boots after it, before any later
// dated one starts.
pub spec fn fit_together(slots: [Slot]) -> Bool {
  every later in 0..slots.size {
    every earlier in 0..later {
      if slots[earlier].start is some(from) and slots[later].start is some(to) {
        from + run_time(slots, later) - run_time(slots, earlier) <= to
      }
    }
  }
}

// How long the first `count` boots ran for.
spec fn run_time(slots: [Slot], count: Int) -> Int {
  claim result >= 0

  if 0 < count <= slots.size { run_time(slots, count - 1) + slots[count - 1].length } else { 0 }
}

// Says whether the slots are the proposed ones, except that some starts may be forgotten.
pub spec fn only_forgets(proposed: [Slot], kept: [Slot]) -> Bool {
  kept.size == proposed.size and every at in 0..kept.size {
    kept[at].length == proposed[at].length
      and (kept[at].start is none or kept[at].start == proposed[at].start)
  }
}

spec fn never_falls(keys: [Int?]) -> Bool {
  every later in 0..keys.size {
    every earlier in 0..later {
      if keys[earlier] is some(from) and keys[later] is some(to) { from <= to }
    }
  }
}

spec fn is_rise(keys: [Int?], picked: [Size]) -> Bool {
  every a in picked {
    a < keys.size and keys[a] is some(from) and every b in picked {
      if a < b { b < keys.size and keys[b] is some(to) and from <= to }
    }
  }
}

// How many of the keys from this position on aren't none.
spec fn known_from(keys: [Int?], at: Int) -> Int {
  claim result >= 0
  decreases keys.size - at

  if 0 <= at < keys.size {
    known_from(keys, at + 1) + if keys[at] is none { 0 } else { 1 }
  } else {
    0
  }
}

// Returns the positions of as many keys as can be picked without a fall. Ties go to the earlier
// positions. A key that's none is never picked.
fn longest_rise(keys: [Int?]) -> List<Size> {
  claim is_rise(keys, result)
  claim if never_falls(keys) {
    every at in 0..keys.size { keys[at] is none or result.has(at) }
  }

  // heads[n] is the highest key so far that begins a rise of n + 1 keys.
  var heads = List<Int>(), rise_from = List.filled(keys.size, 0)
  for index, candidate in reverse keys {
    invariant if never_falls(keys) { heads.size == known_from(keys, index) }
    invariant if never_falls(keys) {
      every at in index..keys.size { keys[at] is none or rise_from[at] == known_from(keys, at) }
    }

    invariant if never_falls(keys) {
      every head in heads {
        every at in 0..index {
          if keys[at] is some(key) { key <= head }
        }
      }
    }

    key = candidate else continue
    followers = heads.partition_point(head => head >= key)
    if followers == heads.size { heads.push(key) } else { heads[followers] = key }
    rise_from[index] = followers + 1
  }

  var picked = List<Size>(), floor = Int.min_value()
  for index, candidate in keys {
    invariant every at in picked { at < index and keys[at] is some(key) and key <= floor }
    invariant if never_falls(keys) { heads.size - picked.size == known_from(keys, index) }
    invariant if never_falls(keys) {
      every at in 0..index { keys[at] is none or picked.has(at) }
    }

    invariant if never_falls(keys) {
      every at in index..keys.size {
        if keys[at] is some(key) { floor <= key }
      }
    }

    if candidate is some(key) and key >= floor and rise_from[index] == heads.size - picked.size {
      picked.push(index)
      floor = key
    }
  }

  picked
}

// Forgets as few starts as possible, so that no two boots have to have run at once. Given a choice,
// it forgets the later boot's, since a wrong clock is usually behind.
fn without_conflicts(slots: [Slot]) -> List<Slot> {
  claim only_forgets(slots, result) and fit_together(result)
  claim if fit_together(slots) { result == slots }

  // Less the time that earlier boots ran for, true starts never fall.
  var keys = List<Int?>(), elapsed = 0
  for index, slot in slots {
    invariant every at in 0..index {
      if slots[at].start is some(start) {
        keys[at] is some(key) and key == start - run_time(slots, at)
      } else {
        keys[at] is none
      }
    }

    keys.push(slot.start.map(start => start - elapsed))
    elapsed += slot.length
  }

  var kept = slots.map(slot => Slot { ..slot, start: none })
  picked = longest_rise(keys)
  for count, index in picked {
    invariant every at in 0..slots.size {
      if kept[at].start is not none { picked.has(at) }
    }

    invariant every done in 0..count { kept[picked[done]] == slots[picked[done]] }

    kept[index] = slots[index]
  }

  proof same_run_times(slots, kept)
  kept
}

// What a boot's own clock says, and whether a correction backs that up.
pub data Proposal { slot: Slot, is_corrected: Bool }

// Returns the slots with only the starts that are believed. The corrected boots are placed first,
// and the others have to fit between them.
pub fn settle(proposals: [Proposal]) -> List<Slot> {
  // No start is made up or moved, and no two boots that keep theirs have to have run at once.
  claim only_forgets(proposals.map(proposal => proposal.slot), result) and fit_together(result)

  // Where there's no conflict, every start is kept.
  claim if fit_together(proposals.map(proposal => proposal.slot)) {
    result == proposals.map(proposal => proposal.slot)
  }

  spec proposed = proposals.map(proposal => proposal.slot)
  corrected = proposals.map(proposal => {
    if proposal.is_corrected { proposal.slot } else { Slot { ..proposal.slot, start: none } }
  })

  proof same_run_times(proposed, corrected)
  var slots = without_conflicts(corrected)
  room = bounds(slots)

  // With no conflict, the corrected boots leave room for every other start.
  prove every at in 0..proposals.size {
    if fit_together(proposed) and proposed[at].start is some(start) { is_within(start, room[at]) }
  } by {
    forgotten_start_fits(proposed, slots, room, at)
  }

  for index, proposal in proposals {
    invariant only_forgets(proposed, slots)

    if not proposal.is_corrected
        and proposal.slot.start is some(start)
        and room[index].allows(start) {
      slots[index] = proposal.slot
    }
  }

  without_conflicts(slots)
}
