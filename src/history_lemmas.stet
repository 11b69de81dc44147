// The steps behind the claims on a history.
part of history

proof fn dated_slot_is_inside(boot: Boot, anchor: Stretch, slot: Slot, start: Int, end: Int) {
  require spans(slot, boot, anchor), could_run(boot, anchor, start, end)
  claim timeline.is_inside(slot, start, end)
}

proof fn possible_starts_are_allowed(entries: [Entry], starts: [Int]) {
  require is_on_timeline(entries), could_have_run(entries, starts)
  claim allows_all(entries, starts)

  slots = entries.map(entry => entry.slot)
  found = entries.map(entry => start_bounds(entry.dating, entry.slot))

  prove every at in 0..entries.size { timeline.is_inside(slots[at], starts[at], starts[at + 1]) }

  timeline.inner_slots_hold(slots, found, starts)
}

proof fn near_ones_are_counted(times: [Int], woke: Int, from: Int, to: Int) {
  require times.is_sorted(), 0 <= from <= times.size, 0 <= to <= times.size
  require from == 0 or times[from - 1] < woke - 5_000_000
  require from == times.size or times[from] >= woke - 5_000_000
  require to == 0 or times[to - 1] <= woke + 5_000_000
  require to == times.size or times[to] > woke + 5_000_000
  claim count_near(times, woke) == to - from

  prove every a in 0..times.size {
    every b in a..times.size { times[a] <= times[b] }
  }

  prove from <= to
}

proof fn same_spans(a: Boot, b: Boot, anchor: Stretch, of_a: Slot, of_b: Slot) {
  require differ_only_before(a, b, anchor), spans(of_a, a, anchor), spans(of_b, b, anchor)
  claim of_a == of_b
}
