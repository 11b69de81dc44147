// Builds the history, which has all that can be worked out about each boot. `clues` examines each
// one's clock, and `placing` dates them together.
part history_proofs

import ./boots { Boot }
import ./choices { Choices }
import ./clock { Period, Stretch }
import ./clues { follows_restores, is_least_uptime, spans }
import ./drift { could_count, is_least }
import ./endings { Ending }
import ./eras
import ./lines { year }
import ./loops
import ./placing { Dating, Placement, could_run, date_boots, start_bounds }
import ./timeline { Bounds, Slot }

// `slot` is the time that the boot takes up among the others. A dated boot's begins at its latest
// start, which is a little after the one that's printed.
pub data Entry { boot: Boot, dating: Dating, slot: Slot, ending: Ending }

// Only `reconstruct` makes one, so its claims cover every History that's printed.
pub type History {
  pub readonly entries: List<Entry>,
  pub readonly loops: List<loops.Group>,
  pub readonly believable: Period,
}

// When something happened.
pub type When = exact(Int) | between(Bounds)

spec fn is_shifted(side: Int?, shifted: Int?, uptime: Int) -> Bool {
  if side is some(start) {
    shifted is some(time) and is_least(uptime, time - start)
  } else {
    shifted is none
  }
}

// When the boot started.
pub fn Entry.start(self) -> When {
  claim match @dating {
    :dated(anchor) => result is :exact(start)
      and @boot.lines.get(anchor.first) is some(set)
      and start == set.calendar - set.uptime
    :never_set(bounds) | :contradicted(bounds) => result == :between(bounds)
  }

  match @dating {
    :dated(anchor) => :exact(clock.span(@boot, anchor).from)
    :never_set(bounds) | :contradicted(bounds) => :between(bounds)
  }
}

// When one of the boot's lines was written.
pub fn Entry.time_of(self, index: Size) -> When {
  claim match @dating {
    :dated(anchor) => result is :exact(time) and time == clock.dated_time(@boot, anchor, index)
    :never_set(bounds) | :contradicted(bounds) => result is :between(later)
      and is_shifted(bounds.earliest, later.earliest, @boot.lines[index].uptime)
      and is_shifted(bounds.latest, later.latest, @boot.lines[index].uptime)
  }

  match @dating {
    :dated(anchor) => :exact(clock.true_time(@boot, anchor, index))
    :never_set(bounds) | :contradicted(bounds) => {
      :between(bounds.after(drift.least(@boot.lines[index].uptime)))
    }
  }
}

// The uptimes add up to so much that the bounds could leave the calendar.
pub data TooLong {}

pub const max_years = 1000

// An undated boot never takes up more than the least of its uptime.
spec fn has_right_slot(entry: Entry) -> Bool {
  match entry.dating {
    :dated(anchor) => spans(entry.slot, entry.boot, anchor)
    :never_set(_) => entry.slot.start is none and is_least_uptime(entry.slot.length, entry.boot)
    :contradicted(_) => entry.slot.start is none
      and any line in entry.boot.lines { not could_count(line.uptime, entry.slot.length - 1) }
  }
}

// Says whether the dated boots fit together, and the others have just the bounds that those give.
spec fn is_on_timeline(entries: [Entry]) -> Bool {
  slots = entries.map(entry => entry.slot)
  every entry in entries { has_right_slot(entry) }
    and timeline.fit_together(slots)
    and timeline.are_bounds(slots, entries.map(entry => start_bounds(entry.dating, entry.slot)))
}

fn failures(entries: [Entry]) -> List<Text?> {
  claim result.size == entries.size
  claim every at, entry in entries {
    result[at] == loops.failure(entry.ending, entry.boot.uptime(), at + 1 == entries.size)
  }

  List.filled_by(entries.size, at => {
    loops.failure(entries[at].ending, entries[at].boot.uptime(), at == entries.size - 1)
  })
}

pub fn reconstruct(take found: List<Boot>, choices: Choices) -> History {
  // The boots are listed just as they were found.
  claim if succeeds { result.entries.map(entry => entry.boot) == old found }

  // A boot is dated only from lines that show a believable clock, and that begin at a change of the
  // clock or at its first line. After a restore, they begin once the last restore was over.
  claim if succeeds {
    every entry in result.entries {
      if entry.dating is :dated(anchor) {
        clock.is_anchor(entry.boot, anchor, result.believable)
          and follows_restores(entry.boot, anchor, choices.phrases)
      }
    }
  }

  claim if succeeds { is_on_timeline(result.entries) }

  // The dates are the ones that the claims in `placing` are about.
  claim if succeeds {
    placements =
      date_boots(result.entries.map(entry => entry.boot), result.believable, choices.phrases)
    every at, entry in result.entries { entry.dating == placements[at].dating }
  }

  // The believable dates are the ones that `eras.only_corrections_count` is about.
  claim if succeeds {
    result.believable == eras.believable_period(
      result.entries.map(entry => entry.boot),
      choices.limits,
      choices.phrases,
    )
  }

  // With the user's own limit, no time in the logs affects which dates are believable.
  claim if succeeds and choices.limits.not_before is some(from) {
    result.believable == Period { from, to: choices.limits.not_after }
  }

  // The bounds never rule out a time at which a boot could have started.
  claim if succeeds {
    every starts: List<Int> {
      if could_have_run(result.entries, starts) { allows_all(result.entries, starts) }
    }
  }

  claim if succeeds {
    every entry in result.entries { entry.ending == endings.decide(entry.boot, choices.phrases) }
  }

  claim if succeeds {
    every group in result.loops { loops.is_sound(failures(result.entries), group) }
  }

  if found.sum(boot => i128(boot.uptime())) > max_years * year { fail TooLong {} }

  believable = eras.believable_period(found, choices.limits, choices.phrases)
  placements = date_boots(found, believable, choices.phrases)

  spec all = found
  var entries = List<Entry>()
  for index, boot in take found {
    invariant entries.size == index
    invariant every at in 0..index {
      entries[at].boot == all[at]
        and entries[at].dating == placements[at].dating
        and entries[at].slot == placements[at].slot
        and entries[at].ending == endings.decide(all[at], choices.phrases)
    }

    Placement { dating, slot } = placements[index]
    ending = endings.decide(boot, choices.phrases)
    entries.push(Entry { boot, dating, slot, ending })
  }

  prove entries.map(entry => entry.slot) == placements.map(placed => placed.slot)
  prove entries.map(entry => start_bounds(entry.dating, entry.slot))
    == placements.map(placed => start_bounds(placed.dating, placed.slot))
  prove every at in 0..entries.size { has_right_slot(entries[at]) }
  prove is_on_timeline(entries)
  prove every starts: List<Int> {
    if could_have_run(entries, starts) { allows_all(entries, starts) }
  } by {
    possible_starts_are_allowed(entries, starts)
  }

  History { loops: loops.find(failures(entries)), entries, believable }
}
