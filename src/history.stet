// Puts together all that can be worked out about each boot.
import ./boots { Boot }
import ./clock { Period, Stretch }
import ./endings { Ending }
import ./eras
import ./lines { Line, Uptime, second, year }
import ./loops
import ./restores
import ./timeline { Bounds, Proposal, Slot }

// A boot is dated by its own clock, or else has only bounds on its start. Its clock is contradicted
// if it showed a believable time that doesn't fit between the other boots.
pub type Dating = dated(anchor: Stretch) | never_set(Bounds) | contradicted(Bounds)

// `slot` is the time that the boot takes up among the others.
pub data Entry { boot: Boot, dating: Dating, slot: Slot, ending: Ending }

// Only `reconstruct` makes one, so its claims cover every History that's printed.
pub type History {
  pub readonly entries: List<Entry>,
  pub readonly loops: List<loops.Group>,
  pub readonly believable: Period,
}

// When something happened.
pub type When = exact(Int) | between(Bounds)

// When the boot started.
pub fn Entry.start(self) -> When {
  match @dating {
    :dated(anchor) => :exact(clock.span(@boot, anchor).from)
    :never_set(bounds) | :contradicted(bounds) => :between(bounds)
  }
}

// When one of the boot's lines was written.
pub fn Entry.time_of(self, index: Size) -> When {
  match @dating {
    :dated(anchor) => :exact(clock.true_time(@boot, anchor, index))
    :never_set(bounds) | :contradicted(bounds) => :between(bounds.after(@boot.lines[index].uptime))
  }
}

// The uptimes add up to so much that the bounds could leave the calendar.
pub data TooLong {}

pub const max_years = 1000

// No computer restarts this fast, so boots that began this close together woke to a built-in date.
const same_wake_time = 5 * second

// What a boot's own clock says about when it ran.
data OwnDate { anchor: Stretch, slot: Slot }

// All that's used of a boot when the boots are dated together. No restored time is among it.
data Clues { uptime: Uptime, wake_time: Int?, own: OwnDate? }

data Placement { dating: Dating, slot: Slot }

spec fn is_last_restore(boot: Boot, at: Int, restored: [Text]) -> Bool {
  0 <= at < boot.lines.size
    and restores.is_restore(boot.lines[at].message, restored)
    and every later in at + 1..boot.lines.size {
      not restores.is_restore(boot.lines[later].message, restored)
    }
}

// Says whether the anchor begins over 2 seconds after the boot's last restore line, if it has one.
spec fn follows_restores(boot: Boot, anchor: Stretch, restored: [Text]) -> Bool {
  every at in 0..boot.lines.size {
    if is_last_restore(boot, at, restored) {
      at < anchor.first < boot.lines.size
        and boot.lines[anchor.first].uptime > boot.lines[at].uptime + 2_000_000
    }
  }
}

fn examine(boot: Boot, believable: Period, restored: [Text]) -> Clues {
  claim if result.own is some(own) { follows_restores(boot, own.anchor, restored) }

  restore_lines = restores.find(boot, restored)
  own = clock.find_anchor(boot, believable, restore_lines.last()).map(anchor => {
    span = clock.span(boot, anchor)
    OwnDate { anchor, slot: Slot { length: span.to - span.from, start: span.from } }
  })

  Clues { uptime: boot.uptime(), wake_time: clock.wake_time(boot, believable, restore_lines), own }
}

fn shares_wake_time(own: Int, sorted_wake_times: [Int]) -> Bool {
  from = sorted_wake_times.partition_point(other => other < own - same_wake_time)
  to = sorted_wake_times.partition_point(other => other <= own + same_wake_time)
  to - from > 1
}

fn propose(clues: Clues, sorted_wake_times: [Int]) -> Proposal {
  if clues.own is some(own) {
    is_corrected = own.anchor.first > 0
    is_built_in = clues.wake_time is some(woke) and shares_wake_time(woke, sorted_wake_times)
    if is_corrected or not is_built_in { return Proposal { slot: own.slot, is_corrected } }
  }

  Proposal { slot: Slot { length: clues.uptime, start: none }, is_corrected: false }
}

// A clock that isn't believed can't show that its boot ran for longer than the uptime says.
fn without_disbelieved_drift(settled: Slot, uptime: Uptime) -> Slot {
  if settled.start is none {
    Slot { ..settled, length: min(settled.length, uptime) }
  } else {
    settled
  }
}

fn choose_dating(own: OwnDate?, proposed: Slot, settled: Slot, bounds: Bounds) -> Dating {
  date = own else return :never_set(bounds)
  if proposed.start is none { return :never_set(bounds) }
  if settled.start is none { :contradicted(bounds) } else { :dated(date.anchor) }
}

fn place(clues: [Clues]) -> List<Placement> {
  claim result.size == clues.size
  claim every at in 0..clues.size {
    if result[at].dating is :dated(anchor) { clues[at].own is some(own) and own.anchor == anchor }
  }

  wake_times = clues.filter_map(each => each.wake_time).sorted()
  proposals = clues.map(each => propose(each, wake_times))
  settled = timeline.settle(proposals)
  slots = List.filled_by(clues.size, at => without_disbelieved_drift(settled[at], clues[at].uptime))
  bounds = timeline.bounds(slots)
  List.filled_by(clues.size, at => Placement {
    dating: choose_dating(clues[at].own, proposals[at].slot, slots[at], bounds[at]),
    slot: slots[at],
  })
}

fn find_loops(entries: [Entry]) -> List<loops.Group> {
  loops.find(List.filled_by(entries.size, at => {
    loops.failure(entries[at].ending, entries[at].boot.uptime(), at == entries.size - 1)
  }))
}

// `restored` is the user's own phrases for a restore line.
pub fn reconstruct(
  take log: List<Line>,
  limits: eras.Limits,
  phrases: endings.Phrases,
  restored: [Text],
) -> History {
  // No boot takes its date from a line that came before its last restore was over.
  claim if succeeds {
    every entry in result.entries {
      if entry.dating is :dated(anchor) { follows_restores(entry.boot, anchor, restored) }
    }
  }

  found = boots.split(log)
  if found.sum(boot => i128(boot.uptime())) > max_years * year { fail TooLong {} }

  believable = eras.believable_period(found, limits)
  placements = place(found.map(boot => examine(boot, believable, restored)))

  var entries = List<Entry>()
  for index, boot in take found {
    Placement { dating, slot } = placements[index]
    ending = endings.decide(boot, phrases)
    entries.push(Entry { boot, dating, slot, ending })
  }

  History { loops: find_loops(entries), entries, believable }
}
