// The inductions behind the timeline's claims.
part of timeline

proof fn earliest_holds(slots: [Slot], found: [Bounds], starts: [Int], at: Int) {
  require could_have_happened(slots, starts), found.size == slots.size, 0 <= at < slots.size
  require every each in 0..slots.size { follows_previous(slots, found, each) }
  claim if found[at].earliest is some(earliest) { earliest <= starts[at] }

  if at > 0 { earliest_holds(slots, found, starts, at - 1) }
}

proof fn latest_holds(slots: [Slot], found: [Bounds], starts: [Int], at: Int) {
  require could_have_happened(slots, starts), found.size == slots.size, 0 <= at < slots.size
  require every each in 0..slots.size { precedes_next(slots, found, each) }
  claim if found[at].latest is some(latest) { starts[at] <= latest }
  decreases slots.size - at

  if at + 1 < slots.size { latest_holds(slots, found, starts, at + 1) }
}

pub proof fn start_is_within(slots: [Slot], found: [Bounds], starts: [Int], at: Int) {
  require could_have_happened(slots, starts), are_bounds(slots, found), 0 <= at < slots.size
  claim is_within(starts[at], found[at])

  // Each side has its own induction.
  earliest_holds(slots, found, starts, at)
  latest_holds(slots, found, starts, at)
}

pub proof fn shorter_boots_fit(longer: [Slot], shorter: [Slot]) {
  require fit_together(longer), shorter.size == longer.size
  require every at in 0..longer.size {
    shorter[at].start == longer[at].start and shorter[at].length <= longer[at].length
  }

  claim fit_together(shorter)
}

proof fn same_run_times(a: [Slot], b: [Slot]) {
  require a.size == b.size, every at in 0..a.size { a[at].length == b[at].length }
  claim every count in 0..=a.size { run_time(a, count) == run_time(b, count) }
}

// A dated boot's start, less the time that the earlier boots ran for.
spec fn offset(slots: [Slot], at: Int) -> Int? {
  if 0 <= at < slots.size and slots[at].start is some(start) {
    start - run_time(slots, at)
  } else {
    none
  }
}

// An offset that's no higher than that of any of the first `count` boots.
spec fn lowest_offset(slots: [Slot], count: Int) -> Int {
  claim every at in 0..count {
    if offset(slots, at) is some(own) { result <= own }
  }

  if count <= 0 { return 0 }
  before = lowest_offset(slots, count - 1)
  min(before, offset(slots, count - 1) else before)
}

// The offset of the last dated boot up to this one.
spec fn latest_offset(slots: [Slot], at: Int) -> Int {
  decreases at + 1

  if at < 0 { return lowest_offset(slots, slots.size) }
  offset(slots, at) else latest_offset(slots, at - 1)
}

// Starts each undated boot the moment that the one before it ends.
spec fn back_to_back(slots: [Slot]) -> [Int] {
  range_list(0, slots.size).map(at => latest_offset(slots, at) + run_time(slots, at))
}

// Boots that fit together meet what `bounds_hold` assumes, for some starts.
proof fn fitting_is_possible(slots: [Slot]) {
  require fit_together(slots)
  claim could_have_happened(slots, back_to_back(slots))
}

// If a start fits with the others, the bounds that some of those give allow it.
proof fn forgotten_start_fits(all: [Slot], kept: [Slot], found: [Bounds], at: Int) {
  require fit_together(all), only_forgets(all, kept), are_bounds(kept, found), 0 <= at < all.size
  claim if all[at].start is some(start) { is_within(start, found[at]) }

  fitting_is_possible(all)
  start_is_within(kept, found, back_to_back(all), at)
}

// Says whether a boot that really ran from `start` to `end` took up all of the slot.
pub spec fn is_inside(slot: Slot, start: Int, end: Int) -> Bool {
  from = slot.start else start
  start <= from and from + slot.length <= end
}

// `starts` has the boots' true starts, and then the last one's end.
spec fn are_inside(slots: [Slot], starts: [Int]) -> Bool {
  starts.size == slots.size + 1
    and every at in 0..slots.size { is_inside(slots[at], starts[at], starts[at + 1]) }
}

// Starts each dated boot where its slot does, and leaves the others at their true starts.
spec fn slot_starts(slots: [Slot], starts: [Int]) -> [Int] {
  range_list(0, min(slots.size, starts.size)).map(at => slots[at].start else starts[at])
}

pub proof fn inner_slots_hold(slots: [Slot], found: [Bounds], starts: [Int]) {
  require are_inside(slots, starts), are_bounds(slots, found)
  claim every at in 0..slots.size {
    if slots[at].start is none { is_within(starts[at], found[at]) }
  } by {
    start_is_within(slots, found, slot_starts(slots, starts), at)
  }
}

pub proof fn inner_slots_fit(slots: [Slot], starts: [Int]) {
  require are_inside(slots, starts)
  claim fit_together(slots)

  moved = slot_starts(slots, starts)
  prove every later in 0..slots.size {
    every earlier in 0..=later {
      moved[earlier] + run_time(slots, later) - run_time(slots, earlier) <= moved[later]
    }
  }
}
