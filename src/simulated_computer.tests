// Makes up what a computer really did, and the logs that it would have left. It calls none of the
// program's code, so that the program's report can be compared with the truth.
import time

type Seconds = Int where 1 <= it <= 5000
type Count = Int where 0 <= it <= 4

pub table Fate | message: Str                                | word: Str {
  shutdown     | "reboot: Power down"                        | "clean"
  panic        | "Kernel panic - not syncing: out of memory" | "crash"
  power_cut    | "all is well"                               | "unexplained"
}

// What the clock shows at startup: 1970, the day of a build in 2019, or a time in 2099.
table Wake   | seconds: Int {
  epoch      | 0
  build_day  | 1_550_139_120
  far_future | 4_070_908_800
}

// The stored time may be when the last boot started or ended, or a wrong one that's a day ahead.
type Stored = last_start | last_end | tomorrow

table Restorer | message: Str {
  build_time   | "systemd[1]: System time before build time, advancing clock."
  epoch        | "pi systemd[1]: System time advanced to built-in epoch"
  unset        | "systemd-timesyncd[331]: System clock time unset or jumped backwards"
  recorded     | "System clock time advanced to recorded timestamp"
}

// The clock jumps this many seconds after the message. At 0, the message shows the stored time.
type Delay = Int where 0 <= it <= 2

data Restore {
  stored: Stored,
  restorer: Restorer,
  delay: Delay,
  is_before_log: Bool,  // The jump came before the first line, so the log doesn't show it.
  late_by: Delay?,      // A line from this long before the jump reaches the log after it.
}

pub data Plan {
  off_for: Seconds,
  wake: Wake,
  pauses: [Seconds; 3],    // between its four lines
  set_before_line: Count,  // At 0 the clock is right from the start, and at 4 it's never set.
  restore: Restore?,       // It's announced after the first line, and before the clock is set.
  fate: Fate,
}

// Times are in seconds. Each line's message is its own, so no overlap is in doubt.
pub data Event { uptime: Int, shown: Int, message: Text }
pub data Run { start: Int, length: Int, knows_time: Bool, fate: Fate, events: List<Event> }

pub fn stamp(seconds: Int) -> Text { time.format_ms(Moment.from_seconds(seconds)) }

const restored_at = 40

// The clock shows the uptime plus `offset`.
fn logged(uptime: Int, offset: Int, message: Str, boot: Int) -> Event {
  Event { uptime, shown: uptime + offset, message: "{message} in {boot}" }
}

fn restore_events(restore: Restore, woke: Int, stored: Int, boot: Int) -> List<Event> {
  at_message = if restore.delay == 0 { stored } else { woke }
  var events: List<Event> = [
    logged(restored_at - restore.delay, at_message, restore.restorer.message, boot),
    logged(restored_at, stored, "restored", boot),
  ]

  if restore.late_by is some(lag) { events.push(logged(restored_at - lag, woke, "late", boot)) }
  events
}

pub fn live(plans: [Plan]) -> List<Run> {
  var runs = List<Run>(), now = 1_798_761_600
  for index, plan in plans {
    start = now + 10 + plan.off_for
    stored = match plan.restore?.stored {
      some(:last_start) => runs.last()?.start else now
      some(:tomorrow) => start + 86_400
      else => now
    }

    var events = List<Event>(), uptime = 0
    var unset = if plan.restore?.is_before_log == some(true) { stored } else { plan.wake.seconds }
    for line in 0..4 {
      if line == 1 and plan.restore is some(restore) {
        events.append(restore_events(restore, unset, stored, index))
        unset = stored
        uptime = restored_at + 2  // Any sooner, and a correction would pass for the restore.
      }

      if line > 0 { uptime += plan.pauses[line - 1] }
      is_set = line >= plan.set_before_line and (line > 0 or plan.restore is none)
      message = if line == 3 { plan.fate.message } else { "line {line}" }
      events.push(logged(uptime, if is_set { start } else { unset }, message, index))
    }

    knows_time = plan.set_before_line < 4
    runs.push(Run { start, length: uptime, knows_time, fate: plan.fate, events })
    now = start + uptime
  }

  runs
}

// A file takes some new lines, and begins by repeating some old ones.
pub data Rotation { new_lines: Count, repeated: Count }

// Returns the files' contents, oldest first.
pub fn rotate(runs: [Run], rotations: [Rotation]) -> List<Text> {
  log = runs
    .flat_map(run => run.events)
    .map(event => { "{stamp(event.shown)} [{event.uptime}] {event.message}\n" })

  var files = List<Text>(), from = 0, written = 0
  for rotation in rotations {
    written = min(written + rotation.new_lines, log.size)
    files.push(log[from..written].join(""))
    from = max(from, written - rotation.repeated)
  }

  files + [log[from..].join("")]
}

// The time that each line should get: the true one, or the tightest bounds that the dated boots
// give.
pub fn expected_time(runs: [Run], index: Size, event: Event) -> Text {
  if runs[index].knows_time {
    truth = runs[index].start + event.uptime
    return stamp(truth) + if truth == event.shown { "" } else { "*" }
  }

  var earliest = "?", latest = "?"
  if runs[..index].find_last_where(run => run.knows_time) is some(before) {
    earliest = stamp(runs[before].start + runs[before..index].sum(run => run.length) + event.uptime)
  }

  if runs[index..].find_where(run => run.knows_time) is some(count) {
    between = runs[index..index + count].sum(run => run.length)
    latest = stamp(runs[index + count].start - between + event.uptime)
  }

  "{earliest}..{latest}".replace(".000", "")
}
