// Finds the clock corrections within one boot, and dates its lines from them.
import ./boots { Boot }
import ./drift { could_count, is_least }
import ./lines { Line, second }

// Both ends are included.
pub data Period { from: Int, to: Int }

pub fn Period.has(self, time: Int) -> Bool { @from <= time <= @to }

// The first and last lines that show one setting of the clock, as positions in their boot. Late
// lines from an earlier setting may lie between them, or follow them.
pub data Stretch { first: Size, last: Size } where first <= last

// When the boot began, if this line's clock was right. It changes only if the clock is changed.
pub fn implied_start(line: Line) -> Int { line.calendar - line.uptime }

// Says whether the calendar gained or lost over 2 seconds and 200 parts in a million on the uptime.
pub spec fn clocks_differ(a: Line, b: Line) -> Bool {
  elapsed = b.uptime - a.uptime
  gain = b.calendar - a.calendar - elapsed
  (gain.abs() - 2_000_000) * 1_000_000 > 200 * elapsed.abs()
}

// Says whether each line from `first` up to `end` shows the clock that `first` does, or else was
// written no later than it.
pub spec fn keeps_clock(lines: [Line], first: Int, end: Int) -> Bool {
  0 <= first < end <= lines.size and every at in first..end {
    not clocks_differ(lines[first], lines[at]) or lines[at].uptime <= lines[first].uptime
  }
}

// Says whether the clock was kept from the line at `since` until it was changed at the line at
// `at`.
pub spec fn changes_at(lines: [Line], since: Int, at: Int) -> Bool {
  keeps_clock(lines, since, at)
    and at < lines.size
    and lines[since].uptime <= lines[at].uptime
    and clocks_differ(lines[since], lines[at])
}

// Says whether the stretch is all that shows one setting of the clock, until the line at `end`.
spec fn is_whole(lines: [Line], stretch: Stretch, end: Int) -> Bool {
  keeps_clock(lines, stretch.first, end)
    and stretch.last < end
    and not clocks_differ(lines[stretch.first], lines[stretch.last])
    and every at in stretch.last + 1..end { clocks_differ(lines[stretch.first], lines[at]) }
}

// Says whether the stretches cover the lines up to `end`, with a change between each and the next.
spec fn are_stretches(lines: [Line], found: [Stretch], end: Int) -> Bool {
  found.size > 0
    and found[0].first == 0
    and is_whole(lines, found[found.size - 1], end)
    and every at in 1..found.size {
      is_whole(lines, found[at - 1], found[at].first)
        and changes_at(lines, found[at - 1].first, found[at].first)
    }
}

// The two clocks may differ a little without a correction: by 2 seconds, since each may be rounded
// to whole seconds, and by the drift of a cheap crystal, which is under 200 parts in a million.
pub fn allowance(elapsed: Int) -> Int { 2 * second + elapsed.abs() / 5000 }

pub fn was_corrected(since: Line, line: Line) -> Bool {
  claim result == clocks_differ(since, line)

  (implied_start(line) - implied_start(since)).abs() > allowance(line.uptime - since.uptime)
}

// Says whether a line that doesn't show the clock that `set` does was written before it, and only
// reached the log after it. Where the uptimes tie, it has to show the clock that `set` replaced.
fn is_late(boot: Boot, replaced: Stretch?, set: Line, line: Line) -> Bool {
  if line.uptime != set.uptime { return line.uptime < set.uptime }
  replaced is some(before) and not was_corrected(boot.lines[before.first], line)
}

pub fn stretches(boot: Boot) -> List<Stretch> {
  claim are_stretches(boot.lines, result, boot.lines.size)

  var found = List<Stretch>(), first = 0, last = 0
  for index in 1..boot.lines.size {
    invariant 0 <= first <= last < index
    invariant are_stretches(boot.lines, found + [Stretch { first, last }], index)

    if was_corrected(boot.lines[first], boot.lines[index]) {
      if is_late(boot, found.last(), boot.lines[first], boot.lines[index]) { continue }
      found.push(Stretch { first, last })
      first = index
    }

    last = index
  }

  found.push(Stretch { first, last })
  found
}

// A restore line can come just before its jump, so the restore isn't over for another 2 seconds.
pub fn is_after_restore(line: Line, restore: Line) -> Bool {
  line.uptime - restore.uptime > 2 * second
}

// Sorts lines in the order in which they were written. Where the uptimes tie, it takes a restore to
// move the clock forward, or back from the far future. The first believable date has no say, since
// a restored time may be before it.
fn writing_order(line: Line, believable: Period) -> (Int, Bool, Int) {
  (line.uptime, line.calendar <= believable.to, line.calendar)
}

// `replaced` shows the clock that was kept until `uptime`.
data Change { replaced: Line, uptime: Int }

// A line from before the restore can reach the log after it, and the next one then seems to be
// corrected. So this reads the lines in the order in which they were written.
fn first_change_after(boot: Boot, believable: Period, restore: Line) -> Change? {
  claim if result is not none { not stays_restored(boot.lines, restore) }

  written = Boot { lines: boot.lines.sorted_by(line => writing_order(line, believable)) }

  prove if stays_restored(boot.lines, restore) { stays_restored(written.lines, restore) }

  found = stretches(written)
  at = try found.find_where(stretch => is_after_restore(written.lines[stretch.first], restore))
  Change {
    replaced: written.lines[found[at - 1].first],
    uptime: written.lines[found[at].first].uptime,
  }
}

// Says whether the line was written once the change had been made.
fn follows_change(line: Line, change: Change) -> Bool {
  if line.uptime != change.uptime { return line.uptime > change.uptime }
  was_corrected(change.replaced, line)
}

// Says whether the anchor is all of one believable setting of the clock. It begins at a change or
// at the boot's first line, and lasts until the next change or the boot's end.
pub spec fn is_anchor(boot: Boot, anchor: Stretch, believable: Period) -> Bool {
  anchor.last < boot.lines.size
    and any end in 0..=boot.lines.size {
      is_whole(boot.lines, anchor, end)
        and (end == boot.lines.size or changes_at(boot.lines, anchor.first, end))
    }
    and believable.from <= boot.lines[anchor.first].calendar <= believable.to
    and (anchor.first == 0
      or any since in 0..anchor.first { changes_at(boot.lines, since, anchor.first) })
}

// Says whether the clock never changed again from some line that was written within 2 seconds after
// the restore line, or before it. It makes no difference in which order they were logged.
pub spec fn stays_restored(lines: [Line], restore: Line) -> Bool {
  any shown in lines {
    shown.uptime <= restore.uptime + 2_000_000 and every line in lines {
      if line.uptime >= shown.uptime {
        line.calendar - line.uptime == shown.calendar - shown.uptime
      }
    }
  }
}

// Returns the stretches that could date the boot, in order. A restore overrules the clock before
// it, but dates nothing. `restores` is the positions of the restore lines.
pub fn possible_anchors(boot: Boot, believable: Period, restores: [Size]) -> List<Stretch> {
  claim every anchor in result { is_anchor(boot, anchor, believable) }
  claim every at in restores {
    every anchor in result {
      at < anchor.first
        and boot.lines[anchor.first].uptime > boot.lines[at].uptime + 2_000_000
        and not stays_restored(boot.lines, boot.lines[at])
    }
  }

  spec found = stretches(boot)

  prove every stretch in found {
    if believable.has(boot.lines[stretch.first].calendar) { is_anchor(boot, stretch, believable) }
  }

  believed = stretches(boot).filter(stretch => believable.has(boot.lines[stretch.first].calendar))
  last_logged = restores.max() else return believed
  last_written = restores.max_by(at => boot.lines[at].uptime) else return believed
  restore = boot.lines[last_written]
  later = believed.filter(stretch => {
    stretch.first > last_logged and is_after_restore(boot.lines[stretch.first], restore)
  })

  if later.is_empty() { return [] }
  change = first_change_after(boot, believable, restore) else return []
  later.filter(stretch => follows_change(boot.lines[stretch.first], change))
}

// Returns the stretch that dates the boot. Each correction overrules the clock before it, unless it
// leads to a time that can't be believed.
pub fn find_anchor(boot: Boot, believable: Period, restores: [Size]) -> Stretch? {
  claim if result is some(anchor) { is_anchor(boot, anchor, believable) }

  // Without a restore, it's the last stretch with a believable time, if there's any.
  claim if restores.is_empty() {
    every stretch in stretches(boot) {
      if believable.has(boot.lines[stretch.first].calendar) {
        result is some(anchor) and stretch.first <= anchor.first
      }
    }
  }

  claim if result is some(anchor) {
    every at in restores {
      at < anchor.first
        and boot.lines[anchor.first].uptime > boot.lines[at].uptime + 2_000_000
        and not stays_restored(boot.lines, boot.lines[at])
    }
  }

  spec found = stretches(boot)

  prove every a in 0..found.size {
    every b in a..found.size { found[a].first <= found[b].first }
  }

  possible_anchors(boot, believable, restores).last()
}

// What the clock showed at startup, or none if the log may have begun at a restored time. To rule
// that out, the clock has to jump before the first restore is over, and before any second one.
pub fn wake_time(boot: Boot, believable: Period, restores: [Size]) -> Int? {
  claim if result is some(woke) { woke == boot.lines[0].calendar - boot.lines[0].uptime }
  claim if restores.is_empty() { result is not none }

  // It isn't the time that the boot was left with once its first restore was over.
  claim if result is not none and restores.first() is some(first) {
    any jump in 0..boot.lines.size {
      changes_at(boot.lines, 0, jump)
        and boot.lines[jump].uptime <= boot.lines[first].uptime + 2_000_000
    }
  }

  if restores.first() is some(first) {
    jump = (try stretches(boot).get(1)).first
    if is_after_restore(boot.lines[jump], boot.lines[first]) { return none }
    if restores.get(1) is some(next) and next <= jump { return none }
    if writing_order(boot.lines[jump], believable) < writing_order(boot.first_line(), believable) {
      return none
    }
  }

  implied_start(boot.first_line())
}

// How far the anchor's clock is ahead of the one that the boot's log began with, or none if the
// anchor didn't follow a correction.
pub fn correction(boot: Boot, anchor: Stretch) -> Int? {
  if anchor.first == 0 { return none }
  implied_start(boot.lines[anchor.first]) - implied_start(boot.first_line())
}

// Says whether a line was written before the clock was set, wherever it is in the log.
fn predates(boot: Boot, anchor: Stretch, index: Size) -> Bool {
  set = boot.lines[anchor.first]
  line = boot.lines[index]
  index < anchor.first or (line.uptime <= set.uptime and was_corrected(set, line))
}

// The time that a line should get, given the lines at which the clock was right.
pub spec fn dated_time(boot: Boot, anchor: Stretch, index: Int) -> Int {
  if not (anchor.last < boot.lines.size and 0 <= index < boot.lines.size) { return 0 }
  line = boot.lines[index]
  set = boot.lines[anchor.first]
  lost = boot.lines[anchor.last]

  // A line from before the correction is dated backward from it, by the difference in uptime.
  is_late = line.uptime <= set.uptime and clocks_differ(set, line)
  if index < anchor.first or is_late { return set.calendar - (set.uptime - line.uptime) }

  // A line that was written while the clock was right keeps its time.
  if index <= anchor.last { line.calendar } else { lost.calendar + (line.uptime - lost.uptime) }
}

// Returns when a line was really written. Outside the anchor, it counts from the anchor's nearer
// end, so that drift within the anchor doesn't add to the error.
pub fn true_time(boot: Boot, anchor: Stretch, index: Size) -> Int {
  require anchor.last < boot.lines.size, index < boot.lines.size
  claim result == dated_time(boot, anchor, index)

  nearest = if predates(boot, anchor, index) { anchor.first } else { min(index, anchor.last) }
  implied_start(boot.lines[nearest]) + boot.lines[index].uptime
}

// Says whether the period is from the startup that the anchor implies to the boot's latest line.
pub spec fn is_span(boot: Boot, anchor: Stretch, from: Int, to: Int) -> Bool {
  anchor.last < boot.lines.size
    and from == boot.lines[anchor.first].calendar - boot.lines[anchor.first].uptime
    and every index in 0..boot.lines.size { dated_time(boot, anchor, index) <= to }
    and any index in 0..boot.lines.size { dated_time(boot, anchor, index) == to }
}

// From the boot's startup to its latest line.
pub fn span(boot: Boot, anchor: Stretch) -> Period {
  require anchor.last < boot.lines.size

  claim is_span(boot, anchor, result.from, result.to)

  // No line is dated after its boot's end, and none is dated back to before its startup.
  claim every index in 0..boot.lines.size { true_time(boot, anchor, index) <= result.to }
  claim every index in 0..=anchor.first { result.from <= true_time(boot, anchor, index) }

  from = implied_start(boot.lines[anchor.first])
  var to = from
  for index in 0..boot.lines.size {
    invariant to == from or any done in 0..index { dated_time(boot, anchor, done) == to }

    to = max(to, true_time(boot, anchor, index))
  }

  Period { from, to }
}

// Says whether the period is from the latest start to the earliest end that drift allows, if the
// clock was right at the anchor's first line.
pub spec fn is_least_span(boot: Boot, anchor: Stretch, from: Int, to: Int) -> Bool {
  if anchor.last >= boot.lines.size { return false }
  set = boot.lines[anchor.first]
  is_least(set.uptime, set.calendar - from)
    and every index in 0..boot.lines.size {
      could_count(dated_time(boot, anchor, index) - set.calendar, to - set.calendar)
    }
    and any index in 0..boot.lines.size {
      is_least(dated_time(boot, anchor, index) - set.calendar, to - set.calendar)
    }
}

// The part of its span in which the boot was surely running, however its clocks drifted.
pub fn least_span(boot: Boot, anchor: Stretch) -> Period {
  require anchor.last < boot.lines.size
  claim is_least_span(boot, anchor, result.from, result.to)

  set = boot.lines[anchor.first]
  Period {
    from: set.calendar - drift.least(set.uptime),
    to: set.calendar + drift.least(span(boot, anchor).to - set.calendar),
  }
}
