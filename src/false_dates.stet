// Finds the believable dates that the logs show to be false. Every boot of a crash loop may wake to
// and restore the same times, so those don't tell the boots apart.
import ./boots
import ./clock { Period }
import ./lines { Line, second }
import ./phrases { Phrases }
import ./restores

// What a clock showed at an uptime, as the start that it implies.
data Shown { start: Int, uptime: Int }

fn shown_by(line: Line) -> Shown {
  Shown { start: clock.implied_start(line), uptime: line.uptime }
}

fn Shown.distance(self, other: Shown) -> Int { (@start - other.start).abs() }

// Says whether two clocks could have begun at the same date, and only drifted since.
fn Shown.is_like(self, other: Shown) -> Bool {
  @distance(other) <= clock.allowance(max(@uptime, other.uptime))
}

// `wrong` has restored clocks, and those that a restore or a correction replaced. `set` has those
// that a correction led to. Both are in order of start.
pub type FalseDates { wrong: List<Shown> = [], set: List<Shown> = [] }

pub fn FalseDates.new() -> FalseDates { FalseDates {} }

// Returns the lines at the end of the log that no fall of the uptime parts from its last one.
fn since_restart(log: [Line]) -> [Line] {
  for at in reverse 1..log.size {
    if boots.has_restarted(log[at - 1].uptime, log[at].uptime) { return log[at..] }
  }

  log
}

// Says whether the clock was set to a believable time between two lines of one boot.
fn is_correction(previous: Line, line: Line, believable: Period) -> Bool {
  clock.was_corrected(previous, line)
    and previous.uptime <= line.uptime
    and believable.has(line.calendar)
    and not boots.may_start_boot(previous, line)
}

// A rotation can part a correction from the line before it. Files that are out of order can look
// the same, so this asks that the clock had also fallen behind one that its own file shows earlier.
fn is_correction_between(file: [Line], next: [Line], believable: Period) -> Bool {
  last = file.last() else return false
  first = next.first() else return false
  is_correction(last, first, believable) and file.any(line => {
    last.calendar < line.calendar <= believable.to and clock.was_corrected(line, last)
  })
}

fn FalseDates.add_correction(edit self, from: Shown, to: Shown) {
  is_late = from.uptime == to.uptime and @wrong.last() is some(replaced) and replaced.is_like(to)
  if is_late { return }
  if @set.last() is some(earlier) and earlier.is_like(from) { _ = @set.pop() }
  @wrong.push(from)
  @set.push(to)
}

// The files come oldest first, since a restore's jump may show in the one after its line.
pub fn find(files: [[Line]], believable: Period, phrases: Phrases) -> FalseDates {
  var found = FalseDates(), last_restore: Line? = none, last_uptime = 0
  for count, file in files {
    if files.get(count - 1) is some(older) and is_correction_between(older, file, believable) {
      found.add_correction(shown_by(older[older.size - 1]), shown_by(file[0]))
    }

    var unseen = 0
    for index, line in file {
      if boots.has_restarted(last_uptime, line.uptime) { last_restore = none }
      last_uptime = line.uptime
      if index > 0 and is_correction(file[index - 1], line, believable) {
        found.add_correction(shown_by(file[index - 1]), shown_by(line))
      }

      if restores.is_restore(line.message, phrases) {
        for earlier in since_restart(file[unseen..index + 1]) {
          found.wrong.push(shown_by(earlier))
        }

        unseen = index + 1
        last_restore = line
      } else if last_restore is some(restore)
          and line.uptime >= restore.uptime
          and not clock.is_after_restore(line, restore) {
        found.wrong.push(shown_by(line))
      }
    }
  }

  found.wrong.sort_by_int(shown => shown.start)
  found.set.sort_by_int(shown => shown.start)
  found
}

fn nearest(sorted: [Shown], own: Shown) -> Shown? {
  at = sorted.partition_point(shown => shown.start < own.start)
  sorted[max(at - 1, 0)..].first_items(2).min_by(shown => shown.distance(own))
}

// Says whether the line shows one of these dates. After days of uptime, drift could explain a small
// correction, so a line that's plainly nearer to the corrected clock doesn't.
fn FalseDates.has(self, line: Line) -> Bool {
  own = shown_by(line)
  wrong = nearest(@wrong, own) else return false
  if not wrong.is_like(own) { return false }
  set = nearest(@set, own) else return true
  wrong.distance(own) <= set.distance(own) + 2 * second
}

// Returns the position of the run's first believable date that isn't false.
pub fn FalseDates.find_first_true(self, run: [Line], believable: Period) -> Size? {
  var last_false: Size? = none
  for at, line in run {
    if not believable.has(line.calendar) { continue }
    keeps_false_clock = last_false is some(last) and not clock.was_corrected(run[last], line)
    if not keeps_false_clock and not @has(line) { return at }
    last_false = at
  }

  none
}
