// The proofs that a history's bounds hold the true times.
part of history

spec fn anchor_of(dating: Dating) -> Stretch? {
  if dating is :dated(anchor) { anchor } else { none }
}

// Says whether the boots could have started at these times. One more time is the last boot's end.
spec fn could_have_run(entries: [Entry], starts: [Int]) -> Bool {
  starts.size == entries.size + 1 and every at, entry in entries {
    could_run(entry.boot, anchor_of(entry.dating), starts[at], starts[at + 1])
  }
}

spec fn allows_all(entries: [Entry], starts: [Int]) -> Bool {
  starts.size >= entries.size and every at, entry in entries {
    entry.dating is :dated(_)
      or timeline.is_within(starts[at], start_bounds(entry.dating, entry.slot))
  }
}

proof fn possible_starts_are_allowed(entries: [Entry], starts: [Int]) {
  require is_on_timeline(entries), could_have_run(entries, starts)
  claim allows_all(entries, starts)

  slots = entries.map(entry => entry.slot)
  found = entries.map(entry => start_bounds(entry.dating, entry.slot))

  prove every at in 0..entries.size { timeline.is_inside(slots[at], starts[at], starts[at + 1]) }

  timeline.inner_slots_hold(slots, found, starts)
}

// A line's bounds never rule out a time at which it could have been written.
pub proof fn line_bounds_hold(
  entries: [Entry],
  starts: [Int],
  at: Size,
  index: Size,
  written: Int,
) {
  require is_on_timeline(entries), could_have_run(entries, starts)
  require at < entries.size, index < entries[at].boot.lines.size
  require could_count(entries[at].boot.lines[index].uptime, written - starts[at])
  require every line in entries[at].boot.lines {
    could_count(line.uptime - entries[at].boot.lines[index].uptime, starts[at + 1] - written)
  }

  claim if entries[at].time_of(index) is :between(bounds) { timeline.is_within(written, bounds) }

  possible_starts_are_allowed(entries, starts)
}
