// Reading plain logs, and input that can't be used.
import gzip
import server/scenarios { CommandResult, run_command, write_file }
import ../main { with_tool }
import ./command { one_line }

test "a plain file, a gzipped one and standard input give the same report" with scenarios {
  with_tool(() => {
    write_file("log", one_line)
    write_file("log.gz", gzip.compress(one_line))
    expected = run_command("log")
    expect expected.exit_code == 0 and expected.stdout.contains("hello")
    expect run_command("log.gz") == expected
    expect run_command("", input: one_line) == expected
    expect run_command("-", input: one_line) == expected
  })
}

test "an empty log has no boots" with scenarios {
  with_tool(() => {
    expect run_command("") == CommandResult { stdout: "No boots.\n" }
  })
}

test "a file that can't be read stops the run" with scenarios {
  with_tool(() => {
    write_file("cut.gz", gzip.compress(one_line)[..15])
    expect run_command("x")
      == CommandResult { exit_code: 2, stderr: "boots: x: no such file or folder\n" }
    expect run_command("cut.gz")
      == CommandResult { exit_code: 2, stderr: "boots: cut.gz: the gzip data is truncated\n" }
  })
}

test "skipped lines are reported, and the rest is still used" with scenarios {
  with_tool(() => {
    result = run_command("", input: one_line + "junk\n".repeat(7))
    expect result.exit_code == 1
    expect result.stdout == run_command("", input: one_line).stdout
    warnings = result.stderr.lines()
    expect warnings.size == 6
    expect warnings[0] == "boots: -:2: skipped: expected a time such as 2027-01-05T10:00:00Z"
    expect warnings[5] == "boots: -: skipped 7 lines in all"
  })
}

test "a plain log may have a byte order mark, blank lines and the zeros of a power cut"
    with scenarios {
  log = """
    \u{feff}1970-01-01T00:00:00Z [0] kernel: Linux version 6.6
    2027-01-03T08:00:20Z [20] ntpd[9]: step time server

    logger restarted
    2027-01-03T09:00:00Z [3600] sensor[7]: battery at 40%\0\0\01970-01-01T00:00:00Z [0] kernel: Linux version 6.6
    2027-01-05T08:00:30Z [30] ntpd[9]: step time server
    2027-01-05T08:10:00Z [600] sensor[7]: battery at 90%
    """

  output = """
    1 2027-01-03T08:00:00.000Z* [0.000000] kernel: Linux version 6.6
    1 2027-01-03T08:00:20.000Z  [20.000000] ntpd[9]: step time server
    1 2027-01-03T09:00:00.000Z  [3600.000000] sensor[7]: battery at 40%
    2 2027-01-05T08:00:00.000Z* [0.000000] kernel: Linux version 6.6
    2 2027-01-05T08:00:30.000Z  [30.000000] ntpd[9]: step time server
    2 2027-01-05T08:10:00.000Z  [600.000000] sensor[7]: battery at 90%
    """

  with_tool(() => {
    write_file("syslog", "{log}\n")
    expect run_command("--not-after 2027-12-31 --lines syslog") == CommandResult {
      exit_code: 1,
      stdout: "{output}\n",
      stderr: "boots: syslog:4: skipped: expected a time such as 2027-01-05T10:00:00Z\n",
    }
  })
}

test "uptimes that add up to too much stop the run" with scenarios {
  log = "1970-01-01T00:00:00Z [0] a\n1970-01-01T00:00:00Z [999999999] b\n".repeat(32)
  with_tool(() => {
    expect run_command("", input: log) == CommandResult {
      exit_code: 2,
      stderr: "boots: the uptimes add up to more than 1000 years\n",
    }
  })
}
