// Separates the boots. Nothing here reads a line's calendar time.
import ./lines { Line, Uptime, second }
import ./messages

pub data Boot { lines: List<Line> } where lines.size > 0

pub fn Boot.first_line(self) -> read Line { @lines[0] }
pub fn Boot.last_line(self) -> read Line { @lines[@lines.size - 1] }

// How long the boot is known to have run.
pub fn Boot.uptime(self) -> Uptime {
  var longest: Uptime = 0
  for line in @lines { longest = max(longest, line.uptime) }
  longest
}

// Lines from different programs reach a log out of order, by seconds if the disk stalls, so a small
// fall isn't a restart. The allowance shrinks near startup, where a crash loop has only small
// falls.
fn has_restarted(before: Uptime, after: Uptime) -> Bool {
  before - after > min(10 * second, before / 20)
}

// The kernel prints this once in each boot. A second one shows a restart even if the uptime didn't
// fall, as when a boot dies before its logger has written a later line than the next boot's first.
fn is_banner(message: Str) -> Bool {
  messages.says(message, "Booting Linux on ") or messages.says(message, "Linux version ")
}

pub fn split(take log: List<Line>) -> List<Boot> {
  var boots = List<Boot>(), current = List<Line>(), banner: Text? = none
  for line in take log {
    repeats_banner = banner is some(seen) and seen == line.message
    if current.last() is some(last)
        and (has_restarted(last.uptime, line.uptime) or repeats_banner) {
      boots.push(Boot { lines: replace(edit current, []) })
      banner = none
    }

    if banner is none and is_banner(line.message) { banner = line.message }
    current.push(line)
  }

  if not current.is_empty() { boots.push(Boot { lines: current }) }
  boots
}
