// Finds the clock corrections within one boot, and dates its lines from them.
import ./boots { Boot }
import ./lines { Line, second }

// Both ends are included.
pub data Period { from: Int, to: Int }

pub fn Period.has(self, time: Int) -> Bool { @from <= time <= @to }

// The first and last lines that show one setting of the clock, as positions in their boot. Late
// lines from an earlier setting may lie between them, or follow them.
pub data Stretch { first: Size, last: Size } where first <= last

// When the boot began, if this line's clock was right. It changes only if the clock is changed.
pub fn implied_start(line: Line) -> Int { line.calendar - line.uptime }

// The two clocks may differ a little without a correction: by 2 seconds, since each may be rounded
// to whole seconds, and by the drift of a cheap crystal, which is under 200 parts in a million.
pub fn allowance(elapsed: Int) -> Int { 2 * second + elapsed.abs() / 5000 }

fn was_corrected(since: Line, line: Line) -> Bool {
  (implied_start(line) - implied_start(since)).abs() > allowance(line.uptime - since.uptime)
}

// Says whether a line that doesn't show the clock that `set` does was written before it, and only
// reached the log after it. Where the uptimes tie, it has to show the clock that `set` replaced.
fn is_late(boot: Boot, replaced: Stretch?, set: Line, line: Line) -> Bool {
  if line.uptime != set.uptime { return line.uptime < set.uptime }
  replaced is some(before) and not was_corrected(boot.lines[before.first], line)
}

pub fn stretches(boot: Boot) -> List<Stretch> {
  var found = List<Stretch>(), first = 0, last = 0
  for index in 1..boot.lines.size {
    if was_corrected(boot.lines[first], boot.lines[index]) {
      if is_late(boot, found.last(), boot.lines[first], boot.lines[index]) { continue }
      found.push(Stretch { first, last })
      first = index
    }

    last = index
  }

  found.push(Stretch { first, last })
  found
}

// A restore line can come just before its jump, so the restore isn't over for another 2 seconds.
pub fn is_after_restore(line: Line, restore: Line) -> Bool {
  line.uptime - restore.uptime > 2 * second
}

// Sorts lines in the order in which they were written. Where the uptimes tie, it takes a restore to
// move the clock forward, and to a believable time.
fn writing_order(line: Line, believable: Period) -> (Int, Bool, Int) {
  (line.uptime, believable.has(line.calendar), line.calendar)
}

// A line from before the restore can reach the log after it, and the next one then seems to be
// corrected. So this reads the lines in the order in which they were written.
fn was_set_after(boot: Boot, believable: Period, restore: Line) -> Bool {
  written = Boot { lines: boot.lines.sorted_by(line => writing_order(line, believable)) }
  stretches(written).any(stretch => {
    set = written.lines[stretch.first]
    believable.has(set.calendar) and is_after_restore(set, restore)
  })
}

// Returns the stretch that dates the boot. Each correction overrules the clock before it, unless it
// leads to a time that can't be believed. A restore overrules it too, but dates nothing.
pub fn find_anchor(boot: Boot, believable: Period, last_restore: Size?) -> Stretch? {
  believed = stretches(boot).filter(stretch => believable.has(boot.lines[stretch.first].calendar))
  restore = last_restore else return believed.last()
  anchor = try believed.last_where(stretch => {
    stretch.first > restore and is_after_restore(boot.lines[stretch.first], boot.lines[restore])
  })

  if was_set_after(boot, believable, boot.lines[restore]) { anchor } else { none }
}

// What the clock showed at startup, or none if the log may have begun at a restored time. To rule
// that out, the clock has to jump before the first restore is over, and before any second one.
pub fn wake_time(boot: Boot, believable: Period, restores: [Size]) -> Int? {
  if restores.first() is some(first) {
    jump = (try stretches(boot).get(1)).first
    if is_after_restore(boot.lines[jump], boot.lines[first]) { return none }
    if restores.get(1) is some(next) and next <= jump { return none }
    if writing_order(boot.lines[jump], believable) < writing_order(boot.first_line(), believable) {
      return none
    }
  }

  implied_start(boot.first_line())
}

// How far the anchor's clock is ahead of the one that the boot's log began with, or none if the
// anchor didn't follow a correction.
pub fn correction(boot: Boot, anchor: Stretch) -> Int? {
  if anchor.first == 0 { return none }
  implied_start(boot.lines[anchor.first]) - implied_start(boot.first_line())
}

// Says whether a line was written before the clock was set, wherever it is in the log.
fn predates(boot: Boot, anchor: Stretch, index: Size) -> Bool {
  set = boot.lines[anchor.first]
  line = boot.lines[index]
  index < anchor.first or (line.uptime <= set.uptime and was_corrected(set, line))
}

// Returns when a line was really written. Outside the anchor, it counts from the anchor's nearer
// end, so that drift within the anchor doesn't add to the error.
pub fn true_time(boot: Boot, anchor: Stretch, index: Size) -> Int {
  require anchor.last < boot.lines.size, index < boot.lines.size

  // A line from before the correction is dated backward from it, by the difference in uptime.
  claim if predates(boot, anchor, index) {
    set = boot.lines[anchor.first]
    set.calendar - result == set.uptime - boot.lines[index].uptime
  }

  // A line that was written while the clock was right keeps its time.
  claim if index <= anchor.last and not predates(boot, anchor, index) {
    result == boot.lines[index].calendar
  }

  claim if index > anchor.last and not predates(boot, anchor, index) {
    lost = boot.lines[anchor.last]
    result - lost.calendar == boot.lines[index].uptime - lost.uptime
  }

  nearest = if predates(boot, anchor, index) { anchor.first } else { min(index, anchor.last) }
  implied_start(boot.lines[nearest]) + boot.lines[index].uptime
}

// From the boot's startup to its latest line.
pub fn span(boot: Boot, anchor: Stretch) -> Period {
  require anchor.last < boot.lines.size

  // No line is dated after its boot's end, and none is dated back to before its startup.
  claim every index in 0..boot.lines.size { true_time(boot, anchor, index) <= result.to }
  claim every index in 0..=anchor.first { result.from <= true_time(boot, anchor, index) }

  from = implied_start(boot.lines[anchor.first])
  var to = from
  for index in 0..boot.lines.size { to = max(to, true_time(boot, anchor, index)) }
  Period { from, to }
}
