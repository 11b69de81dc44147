// The steps behind the claims on a history.
part of history

proof fn possible_starts_are_allowed(entries: [Entry], starts: [Int]) {
  require is_on_timeline(entries), could_have_run(entries, starts)
  claim allows_all(entries, starts)

  slots = entries.map(entry => entry.slot)
  found = entries.map(entry => start_bounds(entry.dating, entry.slot))

  prove every at in 0..entries.size { timeline.is_inside(slots[at], starts[at], starts[at + 1]) }

  timeline.inner_slots_hold(slots, found, starts)
}
