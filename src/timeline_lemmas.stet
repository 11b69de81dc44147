// The inductions behind the timeline's claims.
part of timeline

proof fn earliest_holds(slots: [Slot], found: [Bounds], starts: [Int], at: Int) {
  require could_have_happened(slots, starts), found.size == slots.size, 0 <= at < slots.size
  require every each in 0..slots.size { follows_previous(slots, found, each) }
  claim if found[at].earliest is some(earliest) { earliest <= starts[at] }

  if at > 0 { earliest_holds(slots, found, starts, at - 1) }
}

proof fn latest_holds(slots: [Slot], found: [Bounds], starts: [Int], at: Int) {
  require could_have_happened(slots, starts), found.size == slots.size, 0 <= at < slots.size
  require every each in 0..slots.size { precedes_next(slots, found, each) }
  claim if found[at].latest is some(latest) { starts[at] <= latest }
  decreases slots.size - at

  if at + 1 < slots.size { latest_holds(slots, found, starts, at + 1) }
}

// The bounds never rule out a time at which a boot could have started.
pub proof fn start_is_within(slots: [Slot], found: [Bounds], starts: [Int], at: Int) {
  require could_have_happened(slots, starts), are_bounds(slots, found), 0 <= at < slots.size
  claim is_within(starts[at], found[at])

  // Each side has its own induction.
  earliest_holds(slots, found, starts, at)
  latest_holds(slots, found, starts, at)
}

// Says whether a boot that really ran from `start` to `end` took up all of the slot.
pub spec fn is_inside(slot: Slot, start: Int, end: Int) -> Bool {
  from = slot.start else start
  start <= from and from + slot.length <= end
}

// `starts` has the boots' true starts, and then the last one's end.
spec fn are_inside(slots: [Slot], starts: [Int]) -> Bool {
  starts.size == slots.size + 1
    and every at in 0..slots.size { is_inside(slots[at], starts[at], starts[at + 1]) }
}

// Starts each dated boot where its slot does, and leaves the others at their true starts.
spec fn slot_starts(slots: [Slot], starts: [Int]) -> [Int] {
  range_list(0, min(slots.size, starts.size)).map(at => slots[at].start else starts[at])
}

pub proof fn inner_slots_hold(slots: [Slot], found: [Bounds], starts: [Int]) {
  require are_inside(slots, starts), are_bounds(slots, found)
  claim every at in 0..slots.size {
    if slots[at].start is none { is_within(starts[at], found[at]) }
  } by {
    start_is_within(slots, found, slot_starts(slots, starts), at)
  }
}

pub proof fn inner_slots_fit(slots: [Slot], starts: [Int]) {
  require are_inside(slots, starts)
  claim fit_together(slots)

  moved = slot_starts(slots, starts)
  prove every later in 0..slots.size {
    every earlier in 0..=later {
      moved[earlier] + run_time(slots, later) - run_time(slots, earlier) <= moved[later]
    }
  }
}
