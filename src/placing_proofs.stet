// What's proved of placing beyond its functions' own claims, and the lemmas behind those.
part of placing

// Says whether the boot could really have started at `start`, and written all its lines by `end`.
// With an anchor, its clock was right at the anchor's first line, and may have drifted from there.
pub spec fn could_run(boot: Boot, anchor: Stretch?, start: Int, end: Int) -> Bool {
  stretch = anchor else return every line in boot.lines { could_count(line.uptime, end - start) }
  boot.lines.get(stretch.first) is some(set)
    and could_count(set.uptime, set.calendar - start)
    and every index in 0..boot.lines.size {
      could_count(clock.dated_time(boot, stretch, index) - set.calendar, end - set.calendar)
    }
}

// However quick the restarts, no boot is contradicted if drift can explain the dates on offer.
pub proof fn drift_costs_no_date(
  found: [Boot],
  believable: Period,
  phrases: Phrases,
  starts: [Int],
) {
  require starts.size == found.size + 1
  claim if date_boots(found, believable, phrases) returns placements and every at, boot in found {
    date = examine(boot, believable, phrases).date
    offered = if placements[at].dating is :never_set(_) { none } else { date?.anchor }
    could_run(boot, offered, starts[at], starts[at + 1])
  } {
    every placed in placements { placed.dating is not :contradicted(_) }
  } by {
    clues = found.map(boot => examine(boot, believable, phrases))
    wake_times = clues.filter_map(each => each.wake_time)
    slots = clues.map(each => offered_slot(each, wake_times))
    prove every at in 0..found.size {
      timeline.is_inside(slots[at], starts[at], starts[at + 1])
    } by {
      if slots[at].start is not none and clues[at].date is some(date) {
        dated_slot_is_inside(found[at], date.anchor, date.slot, starts[at], starts[at + 1])
      }
    }

    timeline.inner_slots_fit(slots, starts)
  }
}

proof fn dated_slot_is_inside(boot: Boot, anchor: Stretch, slot: Slot, start: Int, end: Int) {
  require spans(slot, boot, anchor), could_run(boot, anchor, start, end)
  claim timeline.is_inside(slot, start, end)
}

// Says whether the boots have the same uptimes, and the same times from the anchor on, if any.
spec fn differ_only_before(a: Boot, b: Boot, anchor: Stretch?) -> Bool {
  a.lines.size == b.lines.size and every at in 0..a.lines.size {
    a.lines[at].uptime == b.lines[at].uptime
      and if anchor is some(stretch) and at >= stretch.first {
        a.lines[at].calendar == b.lines[at].calendar
      }
  }
}

// Had one boot restored other times, no boot would be dated or bounded any differently. It only has
// to wake to the same time, and be corrected at the same line or not at all.
pub proof fn restored_times_cost_nothing(
  found: [Boot],
  at: Size,
  other: Boot,
  believable: Period,
  phrases: Phrases,
) {
  require at < found.size
  claim if date_boots(found, believable, phrases) returns _
      and date_boots(found.with_item_at(at, other), believable, phrases) returns _
      and examine(found[at], believable, phrases) returns a
      and examine(other, believable, phrases) returns b
      and a.wake_time == b.wake_time
      and a.date?.anchor == b.date?.anchor
      and differ_only_before(found[at], other, a.date?.anchor) {
    date_boots(found.with_item_at(at, other), believable, phrases)
      == date_boots(found, believable, phrases)
  } by {
    a = examine(found[at], believable, phrases)
    b = examine(other, believable, phrases)
    if a.date is some(of_a) and b.date is some(of_b) {
      same_spans(found[at], other, of_a.anchor, of_a.slot, of_b.slot)
    }
  }
}

proof fn same_spans(a: Boot, b: Boot, anchor: Stretch, of_a: Slot, of_b: Slot) {
  require differ_only_before(a, b, anchor), spans(of_a, a, anchor), spans(of_b, b, anchor)
  claim of_a == of_b
}

// A step of `shares_wake_time`.
proof fn near_ones_are_counted(times: [Int], woke: Int, from: Int, to: Int) {
  require times.is_sorted(), 0 <= from <= times.size, 0 <= to <= times.size
  require from == 0 or times[from - 1] < woke - 5_000_000
  require from == times.size or times[from] >= woke - 5_000_000
  require to == 0 or times[to - 1] <= woke + 5_000_000
  require to == times.size or times[to] > woke + 5_000_000
  claim count_near(times, woke) == to - from

  prove every a in 0..times.size {
    every b in a..times.size { times[a] <= times[b] }
  }

  prove from <= to
}
