// Examines one boot's clock, without looking at any other boot.
import ./boots { Boot }
import ./clock { Period, Stretch }
import ./drift { could_count, is_least }
import ./lines { Uptime }
import ./phrases { Phrases }
import ./restores
import ./timeline { Slot }

// What a boot's own clock says about when it ran.
pub data ClockDate { anchor: Stretch, slot: Slot } where slot.start is not none

// All that's used of a boot when the boots are dated together. No restored time is among it.
pub data Clues { least_uptime: Uptime, wake_time: Int?, date: ClockDate? }

// Says whether the anchor begins over 2 seconds after each of the boot's restore lines, and the
// clock didn't just stay at a restored time.
pub spec fn follows_restores(boot: Boot, anchor: Stretch, phrases: Phrases) -> Bool {
  every at in 0..boot.lines.size {
    if restores.is_restore(boot.lines[at].message, phrases) {
      at < anchor.first < boot.lines.size
        and boot.lines[anchor.first].uptime > boot.lines[at].uptime + 2_000_000
        and not clock.stays_restored(boot.lines, boot.lines[at])
    }
  }
}

// Says whether the slot is from a dated boot's latest start to its earliest end.
pub spec fn spans(slot: Slot, boot: Boot, anchor: Stretch) -> Bool {
  slot.start is some(start) and clock.is_least_span(boot, anchor, start, start + slot.length)
}

pub spec fn is_least_uptime(length: Int, boot: Boot) -> Bool {
  every line in boot.lines { could_count(line.uptime, length) }
    and any line in boot.lines { is_least(line.uptime, length) }
}

// Says whether the boot's clock began at this time, and not at one that it restored. After a
// restore line, that takes a change of the clock before the restore was over.
spec fn woke_at(boot: Boot, woke: Int, phrases: Phrases) -> Bool {
  woke == boot.lines[0].calendar - boot.lines[0].uptime and every at, line in boot.lines {
    if restores.is_restore(line.message, phrases) and every earlier in 0..at {
      not restores.is_restore(boot.lines[earlier].message, phrases)
    } {
      any jump in 0..boot.lines.size {
        clock.changes_at(boot.lines, 0, jump) and boot.lines[jump].uptime <= line.uptime + 2_000_000
      }
    }
  }
}

spec fn never_restores(boot: Boot, phrases: Phrases) -> Bool {
  every line in boot.lines { not restores.is_restore(line.message, phrases) }
}

pub fn examine(boot: Boot, believable: Period, phrases: Phrases) -> Clues {
  claim is_least_uptime(result.least_uptime, boot)
  claim if result.date is some(date) {
    clock.is_anchor(boot, date.anchor, believable)
      and follows_restores(boot, date.anchor, phrases)
      and spans(date.slot, boot, date.anchor)
  }

  claim if result.wake_time is some(woke) { woke_at(boot, woke, phrases) }

  // A boot that restores nothing offers the date of its last believable stretch.
  claim if never_restores(boot, phrases) {
    result.wake_time is not none and every stretch in clock.stretches(boot) {
      if believable.has(boot.lines[stretch.first].calendar) {
        result.date is some(date) and stretch.first <= date.anchor.first
      }
    }
  }

  restore_lines = restores.find(boot, phrases)
  date = clock.find_anchor(boot, believable, restore_lines).map(anchor => {
    span = clock.least_span(boot, anchor)
    ClockDate { anchor, slot: Slot { length: span.to - span.from, start: span.from } }
  })

  wake_time = clock.wake_time(boot, believable, restore_lines)
  Clues { least_uptime: drift.least(boot.uptime()), wake_time, date }
}
