// Compares the whole report with what a simulated computer really did.
import random
import server/scenarios { run_command, write_file }
import ../main { with_tool }
import ../simulated_computer { Chatter, Loop, Plan, Retried, Rotation, Run }
import ./command { without_times }

// Writes the files as rotations of one log, and returns the arguments for reading them.
fn write_logs(runs: [Run], files: [Text]) -> Text {
  var names = List<Text>()
  for age, contents in files.reversed() {
    names.push("log.{age}")
    write_file("log.{age}", contents)
  }

  // If no boot knew the time, nothing in the logs shows that 2019 is years ago.
  floor = if runs.any(run => run.set is not none) { "" } else { "--not-before 2020-01-01 " }
  "{floor}--not-after 2027-12-31 {names.sorted().join(" ")}"
}

// Reads a list such as "1-3,5".
fn boot_numbers(list: Str) -> List<Int> {
  var numbers = List<Int>()
  for range in list.split(',') {
    ends = range.split('-').map(number => number.to_int() else panic("not a number"))
    for number in ends[0]..=ends[ends.size - 1] { numbers.push(number) }
  }

  numbers
}

fn printed_loops(rows: [Str]) -> List<Loop> {
  var loops = List<Loop>(), message = ""
  for row in rows {
    if row.strip_prefix("    ") is some(counted) {
      (count, some(list)) = counted.cut_text(" boots: ") else panic("not a loop")
      loops.push(Loop { message, boots: boot_numbers(list) })
      expect count == "{boot_numbers(list).size}"
    } else if row.starts_with("  ") {
      message = row.trim()
    }
  }

  loops
}

fn expect_truth(runs: [Run], other_arguments: Str, ignored: [Chatter] = []) {
  arguments = ignored.map(chatter => "--ignore '{chatter.text}' ").join("") + other_arguments
  var expected = ""
  for index, run in runs {
    for event in run.events {
      if not event.is_shown(ignored) { continue }
      when = simulated_computer.expected_time(runs, index, event).pad_end(25)
      expected.add("{index + 1} {when} [{event.uptime}.000000] {event.message}\n")
    }
  }

  dated = run_command("--lines {arguments}")
  expect dated.exit_code == 0
  expect dated.stdout == expected

  summary = run_command(arguments).stdout
  rows = summary.lines()
  for index, run in runs {
    row = rows[index + 1].words().list().join(" ")
    id = run.id.map(digits => "{digits} ") else ""
    expect row.starts_with("{index + 1} {id}{simulated_computer.expected_start(runs, index)} ")
    expect row.contains(" never set ") == (run.set is none)
    expect row.ends_with(" {run.fate.word} {run.last_message(ignored)}")
  }

  expect printed_loops(rows[runs.size + 1..]) == simulated_computer.expected_loops(runs, ignored)
}

test "the report matches what a simulated computer really did" (
  first: Plan,
  rest: List<Plan>,
  rotations: List<Rotation>,
) with scenarios {
  runs = simulated_computer.live([first][..] + rest)

  // The bounds that are expected hold each line's true time. A boot's first line is at its start.
  for index, run in runs {
    if run.set is not none { continue }
    for event in run.events {
      expect simulated_computer.is_within_expected_bounds(runs, index, event)
    }
  }

  files = simulated_computer.rotate(runs, rotations)
  with_tool(() => expect_truth(runs, write_logs(runs, files)))
}

test "years on the shelf cost no boot its date, whatever is restored" (
  first: Plan,
  earlier: List<Plan>,
  back: Plan,
  later: List<Plan>,
  rotations: List<Rotation>,
) with scenarios {
  // Old dates are believed only if a clock was corrected to them.
  corrected = Plan { ..first, set_before_line: first.set_before_line.clamp(1, 3) }
  runs = simulated_computer.live([corrected][..] + earlier + [back] + later, 1 + earlier.size)
  files = simulated_computer.rotate(runs, rotations)
  with_tool(() => {
    // Only its old dates show that this copy of the first boot is overlap.
    write_file("excerpt", simulated_computer.rotate(runs[..1], [])[0])
    expect_truth(runs, "{write_logs(runs, files)} excerpt")
  })
}

test "boots that log the same lines are all listed" (first: Retried, rest: List<Retried>)
    with scenarios {
  runs = simulated_computer.live_in_loops([first][..] + rest.first_items(6))
  files = simulated_computer.rotate(runs, [])
  with_tool(() => expect_truth(runs, write_logs(runs, files)))
}

test "rotating repeated lines loses none of a file, and any wrong guess has a warning" (
  first: Retried,
  rest: List<Retried>,
  rotations: List<Rotation>,
) with scenarios {
  runs = simulated_computer.live_in_loops([first][..] + rest.first_items(6))
  files = simulated_computer.rotate(runs, rotations)
  with_tool(() => {
    arguments = write_logs(runs, files)
    result = run_command("--lines {arguments}")
    expect result.exit_code == 0
    printed = without_times(result.stdout).replace(".000000]", "]")
    for file in files { expect printed.contains(without_times(file)) }

    // Repeated boots often get this warning by chance, so it excuses no wrong guess.
    if result.stderr.lines().all(row => row.contains("was kept from another file too")) {
      expect_truth(runs, arguments)
    }
  })
}

test "whatever is ignored, the rest of the report matches what really happened" (
  first: Plan,
  rest: List<Plan>,
  rotations: List<Rotation>,
  ignored: List<Chatter>,
) with scenarios {
  runs = simulated_computer.live([first][..] + rest)
  files = simulated_computer.rotate(runs, rotations)
  with_tool(() => expect_truth(runs, write_logs(runs, files), ignored))
}

test "a journal's report matches what really happened, though boots repeat line for line" (
  first: Retried,
  rest: List<Retried>,
  rotations: List<Rotation>,
) with scenarios {
  runs = simulated_computer.live_in_loops([first][..] + rest.first_items(6))
  files = simulated_computer.export(runs, rotations)
  with_tool(() => {
    arguments = "--journal {write_logs(runs, files)}"
    expect_truth(simulated_computer.as_in_journal(runs), arguments)
    expect run_command(arguments).stderr == ""
  })
}

test "whatever is ignored, a journal's report matches what really happened" (
  first: Retried,
  rest: List<Retried>,
  rotations: List<Rotation>,
  ignored: List<Chatter>,
) with scenarios {
  runs = simulated_computer.live_in_loops([first][..] + rest.first_items(6))
  files = simulated_computer.export(runs, rotations)
  with_tool(() => {
    arguments = "--journal {write_logs(runs, files)}"
    expect_truth(simulated_computer.as_in_journal(runs), arguments, ignored)
  })
}

test "each entry is shown once, however exports overlap and in whatever order they're named" (
  first: Retried,
  rest: List<Retried>,
  rotations: List<Rotation>,
  again: List<Rotation>,
  seed: u64,
) with scenarios {
  runs = simulated_computer.live_in_loops([first][..] + rest.first_items(3))
  var files = simulated_computer.export(runs, rotations) + simulated_computer.export(runs, again)
  var rng = random.new(seed)
  rng.shuffle(edit files)
  expected = simulated_computer.as_in_journal(runs)
    .map(run => run.events.map(event => "{event.uptime}.000000] {event.message}").sorted())

  with_tool(() => {
    result = run_command("--journal --lines {write_logs(runs, files)}")
    expect result.exit_code == 0 and result.stderr == ""
    shown = result.stdout.lines().group_by(row => "{row.cut(' ').0}").values()
    expect shown.map(rows => rows.map(row => "{row.cut('[').1 else ""}").sorted()).sorted()
      == expected.sorted()
  })
}
