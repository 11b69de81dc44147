// Puts together all that can be worked out about each boot.
import ./boots { Boot }
import ./clock { Period, Stretch }
import ./endings { Ending }
import ./eras
import ./lines { Line, Uptime, second, year }
import ./loops
import ./restores
import ./timeline { Bounds, Proposal, Slot }

// A boot is dated by its own clock, or else has only bounds on its start. Its clock is contradicted
// if it showed a believable time that doesn't fit between the other boots.
pub type Dating = dated(anchor: Stretch) | never_set(Bounds) | contradicted(Bounds)

pub data Entry { boot: Boot, dating: Dating, ending: Ending }

pub data History { entries: List<Entry>, loops: List<loops.Group>, believable: Period }

// The uptimes add up to so much that the bounds could leave the calendar.
pub data TooLong {}

pub const max_years = 1000

// No computer restarts this fast, so boots that began this close together woke to a built-in date.
const same_wake_time = 5 * second

fn shares_wake_time(boot: Boot, sorted_wake_times: [Int]) -> Bool {
  own = clock.implied_start(boot.first_line())
  from = sorted_wake_times.partition_point(other => other < own - same_wake_time)
  to = sorted_wake_times.partition_point(other => other <= own + same_wake_time)
  to - from > 1
}

spec fn is_last_restore(boot: Boot, at: Int, restored: [Text]) -> Bool {
  0 <= at < boot.lines.size
    and restores.is_restore(boot.lines[at].message, restored)
    and every later in at + 1..boot.lines.size {
      not restores.is_restore(boot.lines[later].message, restored)
    }
}

// Says whether the anchor begins over 2 seconds after the boot's last restore line, if it has one.
spec fn follows_restores(boot: Boot, anchor: Stretch, restored: [Text]) -> Bool {
  every at in 0..boot.lines.size {
    if is_last_restore(boot, at, restored) {
      at < anchor.first < boot.lines.size
        and boot.lines[anchor.first].uptime > boot.lines[at].uptime + 2_000_000
    }
  }
}

fn find_anchors(found: [Boot], believable: Period, restored: [Text]) -> List<Stretch?> {
  claim result.size == found.size
  claim every at in 0..found.size {
    if result[at] is some(anchor) { follows_restores(found[at], anchor, restored) }
  }

  restore_lines = found.map(boot => restores.find(boot, restored))
  wake_times = List
    .filled_by(found.size, at => clock.wake_time(found[at], believable, restore_lines[at]))
    .filter_map(known => known)
    .sorted()

  List.filled_by(found.size, at => {
    boot = found[at]
    anchor = try clock.find_anchor(boot, believable, restore_lines[at].last())
    is_corrected = clock.correction(boot, anchor) is not none
    if is_corrected or not shares_wake_time(boot, wake_times) { anchor } else { none }
  })
}

fn propose(boot: Boot, anchor: Stretch?) -> Proposal {
  stretch = anchor
    else return Proposal { slot: Slot { length: boot.uptime(), start: none }, is_corrected: false }

  span = clock.span(boot, stretch)
  Proposal {
    slot: Slot { length: span.to - span.from, start: span.from },
    is_corrected: clock.correction(boot, stretch) is not none,
  }
}

// A clock that isn't believed can't show that its boot ran for longer than the uptime says.
fn without_disbelieved_drift(settled: Slot, uptime: Uptime) -> Slot {
  if settled.start is none {
    Slot { ..settled, length: min(settled.length, uptime) }
  } else {
    settled
  }
}

fn choose_dating(anchor: Stretch?, settled: Slot, bounds: Bounds) -> Dating {
  stretch = anchor else return :never_set(bounds)
  if settled.start is none { :contradicted(bounds) } else { :dated(stretch) }
}

fn find_loops(entries: [Entry]) -> List<loops.Group> {
  loops.find(List.filled_by(entries.size, at => {
    loops.failure(entries[at].ending, entries[at].boot.uptime(), at == entries.size - 1)
  }))
}

// `restored` is the user's own phrases for a restore line.
pub fn reconstruct(
  take log: List<Line>,
  limits: eras.Limits,
  phrases: endings.Phrases,
  restored: [Text],
) -> History {
  // No boot takes its date from a line that came before its last restore was over.
  claim if succeeds {
    every entry in result.entries {
      if entry.dating is :dated(anchor) { follows_restores(entry.boot, anchor, restored) }
    }
  }

  found = boots.split(log)
  if found.sum(boot => i128(boot.uptime())) > max_years * year { fail TooLong {} }

  believable = eras.believable_period(found, limits)
  anchors = find_anchors(found, believable, restored)
  settled = timeline.settle(List.filled_by(found.size, at => propose(found[at], anchors[at])))
  slots =
    List.filled_by(found.size, at => without_disbelieved_drift(settled[at], found[at].uptime()))
  bounds = timeline.bounds(slots)

  var entries = List<Entry>()
  for index, boot in take found {
    dating = choose_dating(anchors[index], slots[index], bounds[index])
    ending = endings.decide(boot, phrases)
    entries.push(Entry { boot, dating, ending })
  }

  History { loops: find_loops(entries), entries, believable }
}
