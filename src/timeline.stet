// Places the boots on the calendar. All that it knows is that they ran one after another.

// A boot ran for at least `length`. `start` is none if it isn't known.
pub data Slot { length: Int, start: Int? } where length >= 0

// When a boot can have started. A side is none if no boot on that side is dated.
pub data Bounds { earliest: Int? = none, latest: Int? = none }

pub fn Bounds.allows(self, start: Int) -> Bool {
  if @earliest is some(earliest) and start < earliest { return false }
  if @latest is some(latest) and start > latest { return false }
  true
}

// The bounds on a moment that's `elapsed` into the boot.
pub fn Bounds.after(self, elapsed: Int) -> Bounds {
  Bounds {
    earliest: @earliest.map(start => start + elapsed),
    latest: @latest.map(start => start + elapsed),
  }
}

// A boot with a known start gets it on both sides. Any other has to leave room for itself, and for
// the boots between it and its dated neighbors.
pub fn bounds(slots: [Slot]) -> List<Bounds> {
  var found = List<Bounds>(), previous_end: Int? = none
  for slot in slots {
    earliest = slot.start else previous_end
    found.push(Bounds { earliest })
    previous_end = earliest.map(start => start + slot.length)
  }

  var next_start: Int? = none
  for index, slot in reverse slots {
    next_start = slot.start else next_start.map(start => start - slot.length)
    found[index].latest = next_start
  }

  found
}

// Returns the positions of as many keys as can be picked without a fall. Ties go to the earlier
// positions. A key that's none is never picked.
fn longest_rise(keys: [Int?]) -> List<Size> {
  // heads[n] is the highest key so far that begins a rise of n + 1 keys.
  var heads = List<Int>(), rise_from = List.filled(keys.size, 0)
  for index, candidate in reverse keys {
    key = candidate else continue
    followers = heads.partition_point(head => head >= key)
    if followers == heads.size { heads.push(key) } else { heads[followers] = key }
    rise_from[index] = followers + 1
  }

  var picked = List<Size>(), floor = Int.min_value()
  for index, candidate in keys {
    if candidate is some(key) and key >= floor and rise_from[index] == heads.size - picked.size {
      picked.push(index)
      floor = key
    }
  }

  picked
}

// Forgets as few starts as possible, so that no two boots have to have run at once. Given a choice,
// it forgets the later boot's, since a wrong clock is usually behind.
fn without_conflicts(slots: [Slot]) -> List<Slot> {
  // Less the time that earlier boots ran for, true starts never fall.
  var keys = List<Int?>(), elapsed = 0
  for slot in slots {
    keys.push(slot.start.map(start => start - elapsed))
    elapsed += slot.length
  }

  var kept = slots.map(slot => Slot { ..slot, start: none })
  for index in longest_rise(keys) { kept[index] = slots[index] }
  kept
}

// What a boot's own clock says, and whether a correction backs that up.
pub data Proposal { slot: Slot, is_corrected: Bool }

// Returns the slots with only the starts that are believed. The corrected boots are placed first,
// and the others have to fit between them.
pub fn settle(proposals: [Proposal]) -> List<Slot> {
  var slots = without_conflicts(proposals.map(proposal => {
    if proposal.is_corrected { proposal.slot } else { Slot { ..proposal.slot, start: none } }
  }))

  room = bounds(slots)
  for index, proposal in proposals {
    if not proposal.is_corrected
        and proposal.slot.start is some(start)
        and room[index].allows(start) {
      slots[index] = proposal.slot
    }
  }

  without_conflicts(slots)
}
