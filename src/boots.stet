// Separates the boots. Nothing here reads a line's calendar time.
import ./lines { Line, Uptime, second }
import ./messages

pub data Boot { lines: List<Line> } where lines.size > 0

pub fn Boot.first_line(self) -> read Line { @lines[0] }
pub fn Boot.last_line(self) -> read Line { @lines[@lines.size - 1] }

// How long the boot is known to have run.
pub fn Boot.uptime(self) -> Uptime {
  var longest: Uptime = 0
  for line in @lines { longest = max(longest, line.uptime) }
  longest
}

// Lines from different programs reach a log out of order, by seconds if the disk stalls, so a small
// fall isn't a restart. The allowance shrinks near startup, where a crash loop has only small
// falls.
fn has_restarted(before: Uptime, after: Uptime) -> Bool {
  before - after > min(10 * second, before / 20)
}

// The kernel prints this once in each boot. A second one shows a restart even if the uptime didn't
// fall, as when a boot dies before its logger has written a later line than the next boot's first.
fn is_banner(message: Str) -> Bool {
  messages.says(message, "Booting Linux on ") or messages.says(message, "Linux version ")
}

spec fn all_lines(boots: [Boot]) -> [Line] { boots.flat_map(boot => boot.lines) }

// What a new boot needs, whatever its calendar shows.
spec fn may_start_boot(previous: Line, line: Line) -> Bool {
  line.uptime < previous.uptime or is_banner(line.message)
}

spec fn never_restarts(lines: [Line]) -> Bool {
  every at in 1..lines.size {
    fall = lines[at - 1].uptime - lines[at].uptime
    fall <= 10_000_000 and 20 * fall <= lines[at - 1].uptime
  }
}

spec fn are_separate(boots: [Boot]) -> Bool {
  every at in 1..boots.size {
    may_start_boot(boots[at - 1].last_line(), boots[at].first_line())
  }
}

pub fn split(take log: List<Line>) -> List<Boot> {
  // Every line is in one boot, in the order in which it was logged.
  claim all_lines(result) == old log

  // A clock correction alone never starts a boot.
  claim are_separate(result)

  // No restart is hidden inside a boot.
  claim every boot in result { never_restarts(boot.lines) }

  var boots = List<Boot>(), current = List<Line>(), banner: Text? = none
  for index, line in take log {
    invariant all_lines(boots) + current == (old log)[..index]
    invariant if boots.last() is some(done) {
      current.size > 0 and may_start_boot(done.last_line(), current[0])
    }

    invariant if banner is some(seen) { is_banner(seen) }

    repeats_banner = banner is some(seen) and seen == line.message
    if current.last() is some(last)
        and (has_restarted(last.uptime, line.uptime) or repeats_banner) {
      boots.push(Boot { lines: replace(edit current, []) })
      banner = none
    }

    if banner is none and is_banner(line.message) { banner = line.message }
    current.push(line)
  }

  if not current.is_empty() { boots.push(Boot { lines: current }) }
  boots
}
