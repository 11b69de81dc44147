// These tests run the real main on a simulated machine.
import server/scenarios { CommandResult, run_command, write_file }

fn with_tool(scene: fn()) { scenarios.run(main, autostart: false, scene) }

const one_line = "2027-01-05T10:00:00Z [5] hello\n"

test "a plain file, a gzipped one and standard input give the same report" with scenarios {
  with_tool(() => {
    write_file("log", one_line)
    write_file("log.gz", gzip.compress(one_line))
    expected = run_command("log")
    expect expected.exit_code == 0 and expected.stdout.contains("hello")
    expect run_command("log.gz") == expected
    expect run_command("", input: one_line) == expected
    expect run_command("-", input: one_line) == expected
  })
}

test "a file that can't be read stops the run" with scenarios {
  with_tool(() => {
    write_file("cut.gz", gzip.compress(one_line)[..15])
    expect run_command("x")
      == CommandResult { exit_code: 2, stderr: "boots: x: no such file or folder\n" }
    expect run_command("cut.gz")
      == CommandResult { exit_code: 2, stderr: "boots: cut.gz: the gzip data is truncated\n" }
  })
}

test "skipped lines are reported, and the rest is still used" with scenarios {
  with_tool(() => {
    result = run_command("", input: one_line + "junk\n".repeat(7))
    expect result.exit_code == 1
    expect result.stdout == run_command("", input: one_line).stdout
    warnings = result.stderr.lines()
    expect warnings.size == 6
    expect warnings[0] == "boots: -:2: skipped: expected a time such as 2027-01-05T10:00:00Z"
    expect warnings[5] == "boots: -: skipped 7 lines in all"
  })
}

test "each boot has a row" with scenarios {
  input = """
    1970-01-01T00:00:01Z [1] start
    2027-01-05T10:00:00Z [90] the clock is set
    1970-01-01T00:00:01Z [1] start
    """
  with_tool(() => {
    expect run_command("--crash clock", input: input).stdout.lines() == [
      "BOOT    RAN  ENDING       LAST MESSAGE",
      "   1  1m30s  crash        the clock is set",
      "   2   1.0s  unexplained  start",
      "",
      "2 boots: 0 clean, 1 crash, 1 unexplained. The last one may still be running.",
    ]
  })
}

test "an empty log has no boots" with scenarios {
  with_tool(() => {
    expect run_command("") == CommandResult { stdout: "No boots.\n" }
  })
}
