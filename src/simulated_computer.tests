// Makes up what a computer really did, and the logs that it would have left. It calls none of the
// program's code, so that the program's report can be compared with the truth.
import time
import ./samples

type Seconds = Int where 1 <= it <= 5000
type Count = Int where 0 <= it <= 4

pub table Fate | message: Str                                | word: Str {
  shutdown     | "reboot: Power down"                        | "clean"
  panic        | "Kernel panic - not syncing: out of memory" | "crash"
  oops         | "Oops: general fault"                       | "crash"
  power_cut    | "all is well"                               | "unexplained"
}

// What the clock shows at startup: 1970, the day of a build in 2019, or a time in 2099.
table Wake   | seconds: Int {
  epoch      | 0
  build_day  | 1_550_139_120
  far_future | 4_070_908_800
}

// The stored time may be when the last boot started or ended, a wrong one that's a day ahead, or
// that of a recent build or of the one in 2019, which is the same for every boot.
type Stored = recent_build | old_build | last_start | last_end | tomorrow

table Restorer | message: Str {
  build_time   | "systemd[1]: System time before build time, advancing clock."
  epoch        | "pi systemd[1]: System time advanced to built-in epoch"
  unset        | "systemd-timesyncd[331]: System clock time unset or jumped backwards"
  recorded     | "System clock time advanced to recorded timestamp"
}

// The clock jumps this many seconds after the message. At 0, the message shows the stored time.
type Delay = Int where 0 <= it <= 2

data Restore {
  stored: Stored,
  restorer: Restorer,
  delay: Delay,
  is_early: Bool,       // The jump comes 2 seconds after startup, and not 40.
  is_before_log: Bool,  // The jump came before the first line, so the log doesn't show it.
  late_by: Delay?,      // A line from this long before the jump reaches the log after it.
}

// The clock may first be set to a time that's an hour off, as with a wrong time zone.
table Mistake | seconds: Int {
  ahead       | 3600
  behind      | -3600
}

// The uptime counts 5,000 seconds while this many pass, which is the most drift that's allowed for.
table Crystal | seconds: Int {
  exact       | 5000
  fast        | 4999
  slow        | 5001
}

// What comes between two of a boot's four lines.
data Pause {
  seconds: Seconds,
  long_waits: Count,  // Each adds 5,000 seconds of uptime, with their drift.
  late_by: Delay?,    // A line from this long before the pause's end is logged after the next one.
}

pub data Plan {
  off_for: Seconds?,  // With none, it starts the moment that the last boot ended.
  wake: Wake,
  crystal: Crystal,
  clock_drifts: Bool,  // The calendar clock follows the crystal too, as no time server steers it.
  pauses: [Pause; 3],
  set_before_line: Count,  // At 0 the clock is right from the start, and at 4 it's never set.
  restore: Restore?,       // It's announced after the first line, and before the clock is set.
  mistake: Mistake?,       // It's made just before the pause that ends with the clock being set.
  fate: Fate,
}

// Times are in seconds. In `live`, each line's message is its own, so no overlap is in doubt.
pub data Event { uptime: Int, truth: Int, shown: Int, message: Text }

pub data Run {
  id: Text? = none,  // Only a journal shows it.
  start: Int,
  uptime: Int,
  set: Event?,  // the first line that shows the right time
  fate: Fate,
  events: List<Event>,
}

pub fn stamp(seconds: Int) -> Text { time.format_ms(Moment.from_seconds(seconds)) }

// A running computer. Its clock shows `elapsed` plus `offset`, which is `start` while it's right.
data Computer { number: Int, start: Int, offset: Int, uptime: Int = 0, elapsed: Int = 0 }

fn Computer.wait(edit self, seconds: Int) {
  @uptime += seconds
  @elapsed += seconds
}

fn Computer.line(self, message: Str, seconds_ago: Int = 0) -> Event {
  Event {
    uptime: @uptime - seconds_ago,
    truth: @start + @elapsed - seconds_ago,
    shown: @offset + @elapsed - seconds_ago,
    message: "{message} in {@number}",
  }
}

// A line that's any later than this would pass for a restart.
fn Computer.longest_lag(self) -> Int { max(min(10, @uptime / 20), min(1, @uptime / 2)) }

fn Computer.restore(edit self, restore: Restore, stored: Int) -> List<Event> {
  @wait(if restore.is_early { 2 } else { 40 })
  late = restore.late_by.map(lag => @line("late", min(lag, @longest_lag())))
  if restore.delay == 0 { @offset = stored }
  announcement = @line(restore.restorer.message, restore.delay)
  @offset = stored
  var events: List<Event> = [announcement, @line("restored")]
  if late is some(event) { events.push(event) }
  @wait(2)  // Any sooner, and a correction would pass for the restore.
  events
}

// Returns the late line, if there is one.
fn Computer.pause(edit self, plan: Plan, line: Int) -> Event? {
  pause = plan.pauses[line - 1]
  @uptime += pause.long_waits * 5000
  @elapsed += pause.long_waits * plan.crystal.seconds
  if plan.clock_drifts { @offset += pause.long_waits * (5000 - plan.crystal.seconds) }
  @wait(pause.seconds)
  pause.late_by.map(lag => @line("late {line}", min(lag, min(pause.seconds, @longest_lag()))))
}

fn run_boot(plan: Plan, number: Int, start: Int, stored: Int) -> Run {
  set_line = max(plan.set_before_line, if plan.restore is none { 0 } else { 1 })
  woke = if plan.restore?.is_before_log == some(true) { stored } else { plan.wake.seconds }
  var computer = Computer { number, start, offset: if set_line == 0 { start } else { woke } }
  var events: List<Event> = [computer.line("line 0")]
  var set: Event? = if set_line == 0 { events[0] } else { none }
  if plan.restore is some(restore) { events.append(computer.restore(restore, stored)) }

  for line in 1..4 {
    if line == set_line and plan.mistake is some(mistake) {
      computer.wait(1)
      computer.offset = start + mistake.seconds
      events.push(computer.line("set wrongly"))
    }

    late = computer.pause(plan, line)
    if line == set_line { computer.offset = start }
    event = computer.line(if line == 3 { plan.fate.message } else { "line {line}" })
    if line == set_line { set = event }
    events.push(event)
    if late is some(straggler) { events.push(straggler) }
  }

  Run { start, uptime: computer.uptime, set, fate: plan.fate, events }
}

// When the boot's latest line was really written.
fn Run.end(self) -> Int {
  @events.map(event => event.truth).max() else panic("no lines")
}

// What a user might ignore. Some of it is in the lines that set a clock or end a boot.
pub table Chatter | text: Str {
  numbered        | "line "
  late            | "late"
  all_is_well     | "is well"
  restore         | "System"
  panic           | "panic"
  shutdown        | "Power down"
  other_case      | "power"
  second_boot     | " in 1"
  journal_tag     | "kernel: l"
  time_of_day     | ":00"
}

pub fn Event.is_shown(self, ignored: [Chatter]) -> Bool {
  ignored.all(chatter => @message.count(chatter.text) == 0)
}

// The sign of the boot's ending. If it has none, its last line that's shown, or else its very last.
pub fn Run.last_message(self, ignored: [Chatter]) -> Text {
  event = if @fate == :power_cut {
    @events.filter(event => event.is_shown(ignored)).pop() else @events.last()
  } else {
    @events.last_where(event => event.message.contains(@fate.message))
  }

  (event else panic("no lines")).message
}

const two_years = 2 * 365 * 86_400

// The boots are in 2027, except that those before the position `unshelved` are two years earlier.
pub fn live(plans: [Plan], unshelved: Size = 0) -> List<Run> {
  var runs = List<Run>(), now = 1_798_761_600 - if unshelved > 0 { two_years } else { 0 }
  for index, plan in plans {
    on_shelf = if index == unshelved and index > 0 { two_years } else { 0 }

    // Clocks that wake within 5 seconds of each other are taken to show a built-in date.
    last_start = runs.last()?.start else now
    start = max(now + on_shelf + (plan.off_for else 0), last_start + 6)

    // After a stored time that's more nearly right, a correction could pass for drift.
    stale = start - 11 - 3 * plan.pauses.sum(pause => pause.long_waits)
    stored = match plan.restore?.stored {
      some(:recent_build) => 1_796_083_200
      some(:old_build) => Wake.build_day.seconds
      some(:last_start) => min(last_start, stale)
      some(:tomorrow) => start + 86_400
      else => min(now, stale)
    }

    run = run_boot(plan, index, start, stored)
    now = run.end()
    runs.push(run)
  }

  runs
}

// A boot, and how many more times it happens in just the same way.
pub data Retried { plan: Plan, retries: Count }

// As `live`, but no message says which boot wrote it. So until their clocks are set, the boots of a
// crash loop can log exactly the same lines.
pub fn live_in_loops(steps: [Retried]) -> List<Run> {
  var runs = live(steps.flat_map(step => List.filled(1 + step.retries, step.plan)))
  for index, edit run in runs {
    for edit event in run.events { event.message = event.message.trim_suffix(" in {index}") }
  }

  runs
}

// A file takes some new lines, and begins by repeating some old ones.
pub data Rotation { new_lines: Count, repeated: Count }

// Returns the files' contents, oldest first.
pub fn rotate(runs: [Run], rotations: [Rotation]) -> List<Text> {
  log = runs
    .flat_map(run => run.events)
    .map(event => { "{stamp(event.shown)} [{event.uptime}] {event.message}\n" })

  cut_into_files(log, rotations)
}

fn cut_into_files(log: [Text], rotations: [Rotation]) -> List<Text> {
  var files = List<Text>(), from = 0, written = 0
  for rotation in rotations {
    written = min(written + rotation.new_lines, log.size)
    files.push(log[from..written].join(""))
    from = max(from, written - rotation.repeated)
  }

  files + [log[from..].join("")]
}

// Returns the journal's exports, oldest first. Every message goes through the kernel's log.
pub fn export(runs: [Run], rotations: [Rotation]) -> List<Text> {
  var log = List<Text>()
  for index, run in runs {
    for event in run.events {
      (time, uptime) = (event.shown * micros, event.uptime * micros)
      fields = samples.logged_by("kernel", without_host(event.message))
      log.push("{samples.journal_row(boot_id(index), time, uptime, fields)}\n")
    }
  }

  cut_into_files(log, rotations)
}

// These don't sort in the order of their boots.
fn boot_id(index: Size) -> Text { samples.boot_id("{index % 3}a{index}a") }

fn without_host(message: Str) -> Str { message.trim_prefix("pi ") }

// The runs as they should be shown from their exports.
pub fn as_in_journal(take runs: List<Run>) -> List<Run> {
  for index, edit run in runs {
    run.id = boot_id(index)
    run.events.sort_by(event => event.uptime)
    for edit event in run.events { event.message = "kernel: {without_host(event.message)}" }
  }

  runs
}

// When a boot that knew the time started, by its uptime at the line that first showed that.
fn Run.dated_start(self) -> Int? { @set.map(set => set.truth - set.uptime) }

const micros = 1_000_000

// The fewest microseconds that can pass while a crystal counts this many seconds.
fn least(seconds: Int) -> Int { seconds * (micros - 200) }

// The bounds that the dated boots give on when a boot reached this uptime, in microseconds.
fn expected_bounds(runs: [Run], index: Size, uptime: Int) -> (Int?, Int?) {
  var earliest: Int? = none, latest: Int? = none
  for at, run in runs {
    set = run.set else continue
    if at < index {
      end = run.events.filter(event => event.uptime > set.uptime).map(event => event.shown).max()
      between = runs[at + 1..index].sum(other => other.uptime)
      earliest = set.truth * micros + least((end else set.shown) - set.shown + between + uptime)
    } else if latest is none {
      between = runs[index..at].sum(other => other.uptime)
      latest = set.truth * micros - least(set.uptime + between - uptime)
    }
  }

  (earliest, latest)
}

pub fn is_within_expected_bounds(runs: [Run], index: Size, event: Event) -> Bool {
  (earliest, latest) = expected_bounds(runs, index, event.uptime)
  truth = event.truth * micros
  (earliest else truth) <= truth <= (latest else truth)
}

// The time that each line should get. That's the one that it shows once the clock is set. Before,
// it's counted back by the uptime, and so is off by the drift since. If it's never set, there are
// bounds.
pub fn expected_time(runs: [Run], index: Size, event: Event) -> Text {
  if runs[index].set is some(set) {
    when = if event.uptime <= set.uptime {
      set.truth - (set.uptime - event.uptime)
    } else {
      event.shown
    }

    return stamp(when) + if when == event.shown { "" } else { "*" }
  }

  format_bounds(expected_bounds(runs, index, event.uptime))
}

pub fn expected_start(runs: [Run], index: Size) -> Text {
  if runs[index].dated_start() is some(start) { return stamp(start).replace(".000", "") }
  format_bounds(expected_bounds(runs, index, 0))
}

fn format_bounds(bounds: (Int?, Int?)) -> Text {
  earliest = bounds.0.map(bound => stamp(bound.floor_div(micros))) else "?"
  latest = bounds.1.map(bound => stamp(bound.ceil_div(micros))) else "?"
  "{earliest}..{latest}".replace(".000", "")
}

fn has_failed(runs: [Run], index: Size) -> Bool {
  match runs[index].fate {
    :shutdown => false
    :panic | :oops => true
    :power_cut => runs[index].uptime <= 600 and index < runs.size - 1
  }
}

// Each of the messages' numbers is a word of its own.
fn Run.loop_message(self, ignored: [Chatter]) -> Text {
  @last_message(ignored).words().map(word => if word[0].is_digit() { "#" } else { word }).join(" ")
}

// The boots are counted from 1.
pub data Loop { message: Text, boots: List<Int> }

// The loops are in the order of their first boots, but those with the same message are together.
pub fn expected_loops(runs: [Run], ignored: [Chatter]) -> List<Loop> {
  var loops = List<Loop>()
  for first, run in runs {
    if loops.any(known => known.boots.has(first + 1)) { continue }
    var found = Loop { message: run.loop_message(ignored), boots: [] }
    for index in first..runs.size {
      if not has_failed(runs, index) { break }
      if runs[index].loop_message(ignored) == found.message { found.boots.push(index + 1) }
    }

    if found.boots.size >= 2 { loops.push(found) }
  }

  loops.sorted_by(each => loops.find_where(other => other.message == each.message) else 0)
}
