// Separates the boots. Nothing here reads a line's calendar time.
import ./lines { Line, Uptime, second }
import ./messages

// What the journal calls a boot.
pub type BootId = Text where it.size == 32 and it.bytes.all(byte => byte is '0'..='9' | 'a'..='f')

// A plain log's boots have no IDs.
pub data Boot { id: BootId? = none, lines: List<Line> } where lines.size > 0

pub fn Boot.first_line(self) -> read Line { @lines[0] }
pub fn Boot.last_line(self) -> read Line { @lines[@lines.size - 1] }

// How long the boot is known to have run.
pub fn Boot.uptime(self) -> Uptime {
  claim every line in @lines { line.uptime <= result }
  claim any line in @lines { line.uptime == result }

  var longest: Uptime = 0
  for index, line in @lines {
    invariant (index == 0 and longest == 0) or any seen in @lines { seen.uptime == longest }

    longest = max(longest, line.uptime)
  }

  longest
}

// Lines from different programs reach a log out of order, by seconds if the disk stalls, so a small
// fall isn't a restart. The allowance shrinks near startup, where a crash loop has only small
// falls, but stays at a second for as long as that's no more than half the uptime.
pub fn has_restarted(before: Uptime, after: Uptime) -> Bool {
  before - after > max(min(10 * second, before / 20), min(second, before / 2))
}

const banner_phrases: List<Text> = ["Booting Linux on ", "Linux version "]

// The kernel prints this once in each boot. A second one shows a restart even if the uptime didn't
// fall, as when a boot dies before its logger has written a later line than the next boot's first.
fn is_banner(message: Str) -> Bool { messages.says(message, :kernel_only, banner_phrases) }

// Says whether the line could be the first of a boot, whatever came before `previous`.
pub fn may_start_boot(previous: Line, line: Line) -> Bool {
  has_restarted(previous.uptime, line.uptime) or is_banner(line.message)
}

spec fn all_lines(boots: [Boot]) -> [Line] { boots.flat_map(boot => boot.lines) }

// Says whether the uptime fell by more than a late line's may. That's up to 10 seconds and 5%, or
// up to 1 second and half.
spec fn falls_far(previous: Line, line: Line) -> Bool {
  fall = previous.uptime - line.uptime
  not (fall <= 10_000_000 and 20 * fall <= previous.uptime)
    and not (fall <= 1_000_000 and 2 * fall <= previous.uptime)
}

spec fn first_banner(lines: [Line]) -> [u8]? {
  lines.find_where(line => is_banner(line.message)).map(at => lines[at].message.bytes)
}

// Says whether the line is the first of a new boot, given the lines of the boot so far.
spec fn starts_anew(so_far: [Line], line: Line) -> Bool {
  so_far.size > 0
    and (falls_far(so_far[so_far.size - 1], line)
      or (first_banner(so_far) is some(banner) and banner == line.message.bytes))
}

spec fn never_restarts(lines: [Line]) -> Bool {
  every at in 1..lines.size { not starts_anew(lines[..at], lines[at]) }
}

spec fn are_separate(boots: [Boot]) -> Bool {
  every at in 1..boots.size { starts_anew(boots[at - 1].lines, boots[at].first_line()) }
}

pub spec fn is_split(log: [Line], boots: [Boot]) -> Bool {
  // Every line is in one boot, in the order in which it was logged.
  all_lines(boots) == log
    // A boot starts only at a large fall or a repeated banner, so never at a correction alone.
    and are_separate(boots)
    // No restart is hidden inside a boot.
    and every boot in boots { never_restarts(boot.lines) }
}

pub fn split(take log: List<Line>) -> List<Boot> {
  claim is_split(old log, result)

  var boots = List<Boot>(), current = List<Line>(), banner: Text? = none
  for index, line in take log {
    invariant all_lines(boots) + current == (old log)[..index]
    invariant if boots.last() is some(done) {
      current.size > 0 and starts_anew(done.lines, current[0])
    }

    invariant banner.map(seen => seen.bytes) == first_banner(current)
    invariant never_restarts(current)
    invariant every boot in boots { never_restarts(boot.lines) }

    repeats_banner = banner is some(seen) and seen == line.message
    if current.last() is some(last)
        and (has_restarted(last.uptime, line.uptime) or repeats_banner) {
      boots.push(Boot { lines: replace(edit current, []) })
      banner = none
    }

    if banner is none and is_banner(line.message) { banner = line.message }
    current.push(line)
  }

  if not current.is_empty() { boots.push(Boot { lines: current }) }
  boots
}
