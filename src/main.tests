// The tests of the options themselves. Those of what the command does are in end_to_end/, by
// subject.
import server/scenarios { run_command }
import ./end_to_end/command { one_line }
import ./samples { at }

// Runs the scene on a simulated machine, where `run_command` runs the real main.
pub fn with_tool(scene: fn()) { scenarios.run(main, autostart: false, scene) }

test "by default, a clock is believed until a year from today" {
  expect clock_limits(none, none, time.Date { year: 2027, month: 1, day: 6 })
    == eras.Limits { not_after: at("2028-01-07T00:00:00") - 1 }
}

test "wrong options are refused" with scenarios {
  options =
    each("--not-before 2027-01-02 --not-after 2027-01-01", "--not-after 9999-01-01", "--crash=")
  with_tool(() => { expect run_command(options).exit_code == 2 })
}

test "--restored and --ignore can't be empty" with scenarios {
  options = each("--restored=", "--ignore=", "--ignore a --ignore ''")
  with_tool(() => {
    result = run_command(options, input: one_line)
    expect result.exit_code == 2 and result.stdout == "" and result.stderr.contains("empty")
  })
}
