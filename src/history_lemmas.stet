// The steps behind the claims on a history.
part of history

proof fn possible_starts_are_allowed(entries: [Entry], starts: [Int]) {
  require is_on_timeline(entries), could_have_run(entries, starts)
  claim allows_all(entries, starts)

  slots = entries.map(entry => entry.slot)
  found = entries.map(entry => start_bounds(entry.dating, entry.slot))
  prove every at in 1..slots.size { starts[at - 1] + slots[at - 1].length <= starts[at] } by {
    prove has_right_slot(entries[at - 1])
  }

  prove timeline.could_have_happened(slots, starts)
  prove every at in 0..entries.size { timeline.is_within(starts[at], found[at]) } by {
    timeline.start_is_within(slots, found, starts, at)
  }
}
