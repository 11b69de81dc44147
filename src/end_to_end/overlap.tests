// Joining plain logs that overlap, or only seem to.
import server/scenarios { CommandResult, run_command, write_file }
import ../main { with_tool }
import ../simulated_computer { Retried }
import ./command { expect_four_boots, four_boots, without_times, write_part }

fn listed_twice(name: Str, uptime: Str) -> Text {
  "boots: {name}: its line at [{uptime}] was kept from another file too, so boots may be listed twice\n"
}

// Which dates can join files, and put them in order.

test "sets that were copied on different days are placed by their overlap" with scenarios {
  with_tool(() => {
    write_part("monday.1", 0, 3)
    write_part("monday", 3, 5)
    write_part("friday.1", 3, 5)
    write_part("friday", 5, 6)
    expect_four_boots("friday friday.1 monday monday.1")
  })
}

test "a late line between two equal ones doesn't hide their overlap" with scenarios {
  twice = """
    2027-01-05T10:00:02.5Z [2.5] retrying
    2027-01-05T10:00:02.3Z [2.3] late
    2027-01-05T10:00:02.5Z [2.5] retrying

    """

  log = "1970-01-01T00:00:00Z [0] start\n{twice}2027-01-05T10:01:00Z [60] reboot: Power down\n"
  with_tool(() => {
    write_file("whole", log)
    write_file("excerpt", twice)
    result = run_command("whole excerpt")
    expect result == run_command("whole") and result.stdout.contains("1 boot:")
  })
}

test "a restored time hides no old overlap, though its line is in another file" with scenarios {
  set = "2025-10-01T00:00:20Z [20] set\n"
  older = "1970-01-01T00:00:00Z [0] start\n{set}2025-10-02T00:00:03Z [3] ran swclock\n"
  newer = "2025-10-02T00:00:09Z [9] waiting\n2026-12-20T09:00:30Z [30] set\n"
  with_tool(() => {
    write_file("log.1", older)
    write_file("log", newer)
    write_file("excerpt", set)
    expect run_command("--restored swclock log log.1 excerpt")
      == run_command("--restored swclock", input: older + newer)
  })
}

test "an old built-in date is no sign of overlap, though every boot has a restore line"
    with scenarios {
  built_in = each(
    "2019-02-14T10:12:00Z [0] start\n",
    "1970-01-01T00:00:00Z [0] start\n2019-02-14T10:12:01Z [1] ran swclock\n",
  )
  older = "{built_in}2026-12-01T00:00:03Z [3] ran swclock\n2026-12-20T09:00:20Z [20] set\n"
  newer = "2026-12-20T09:01:00Z [60] reboot: Power down\n{built_in}"
  newest = "2026-12-20T09:01:03Z [3] ran swclock\n"
  with_tool(() => {
    write_file("log.1", older)
    write_file("log", newer + newest)
    expect run_command("--restored swclock log log.1")
      == run_command("--restored swclock", input: older + newer + newest)
  })
}

test "a built-in date doesn't reorder rotations that are rightly named" with scenarios {
  files = each("log log.1 log.2", "--keep-order log.2 log.1 log")
  oldest = """
    2026-02-14T10:12:00Z [0] kernel: Linux version 6.6
    2026-10-01T00:00:00Z [20] sntp: done
    """

  older = """
    2026-10-01T01:00:00Z [3620] kernel: reboot: Restarting system
    2026-02-14T10:12:00Z [0] kernel: Linux version 6.6
    """

  newest = """
    2026-10-01T01:00:30Z [20] sntp: done
    2026-10-01T02:00:00Z [3590] kernel: Kernel panic - not syncing
    """

  output = """
    1 2026-09-30T23:59:40.000Z* [0.000000] kernel: Linux version 6.6
    1 2026-10-01T00:00:00.000Z  [20.000000] sntp: done
    1 2026-10-01T01:00:00.000Z  [3620.000000] kernel: reboot: Restarting system
    2 2026-10-01T01:00:10.000Z* [0.000000] kernel: Linux version 6.6
    2 2026-10-01T01:00:30.000Z  [20.000000] sntp: done
    2 2026-10-01T02:00:00.000Z  [3590.000000] kernel: Kernel panic - not syncing
    """

  with_tool(() => {
    write_file("log.2", "{oldest}\n")
    write_file("log.1", "{older}\n")
    write_file("log", "{newest}\n")
    result = run_command("--not-after 2027-12-31 --lines {files}")
    expect result.exit_code == 0 and result.stdout == "{output}\n"

    // The names could be wrong, and the banner then be one boot's.
    expect result.stderr.contains("log.1: kept, though it may repeat lines of an earlier file")
  })
}

// Last lines that were cut short.

test "a copy that ends in half a line still overlaps" with scenarios {
  with_tool(() => {
    write_file("log.1", four_boots.cut_text("ock is set").0)
    write_part("log", 3, 6)
    expect_four_boots("log log.1")
  })
}

test "a cut copy and an excerpt are placed by their dates, though they're named late"
    with scenarios {
  monday = """
    1970-01-01T00:00:00Z [0] kernel: Linux version 6.6
    2027-01-03T08:00:20Z [20] ntpd[9]: step time server
    2027-01-03T09:00:00Z [3600] sensor[7]: battery at 40%
    2027-01-03T10:00:00Z [7200] kernel: reboot: Power
    """

  friday = """
    2027-01-03T09:00:00Z [3600] sensor[7]: battery at 40%
    2027-01-03T10:00:00Z [7200] kernel: reboot: Power down
    1970-01-01T00:00:00Z [0] kernel: Linux version 6.6
    1970-01-01T00:00:08Z [8] kernel: Kernel panic - not syncing: hung task
    1970-01-01T00:00:00Z [0] kernel: Linux version 6.6
    2027-01-05T08:00:30Z [30] ntpd[9]: step time server
    2027-01-05T08:10:00Z [600] sensor[7]: battery at 90%
    """

  excerpt = """
    2027-01-03T08:00:20Z [20] ntpd[9]: step time server
    2027-01-03T09:00:00Z [3600] sensor[7]: battery at 40%
    """

  output = """
    1 2027-01-03T08:00:00.000Z* [0.000000] kernel: Linux version 6.6
    1 2027-01-03T08:00:20.000Z  [20.000000] ntpd[9]: step time server
    1 2027-01-03T09:00:00.000Z  [3600.000000] sensor[7]: battery at 40%
    1 2027-01-03T10:00:00.000Z  [7200.000000] kernel: reboot: Power down
    2 2027-01-03T09:59:58Z..2027-01-05T07:59:53Z [0.000000] kernel: Linux version 6.6
    2 2027-01-03T10:00:06Z..2027-01-05T08:00:01Z [8.000000] kernel: Kernel panic - not syncing: hung task
    3 2027-01-05T08:00:00.000Z* [0.000000] kernel: Linux version 6.6
    3 2027-01-05T08:00:30.000Z  [30.000000] ntpd[9]: step time server
    3 2027-01-05T08:10:00.000Z  [600.000000] sensor[7]: battery at 90%
    """

  with_tool(() => {
    write_file("monday", monday)
    write_file("friday", "{friday}\n")
    write_file("excerpt", "{excerpt}\n")
    expect run_command("--not-after 2027-12-31 --lines friday monday excerpt")
      == CommandResult { stdout: "{output}\n" }
  })
}

test "a cut line isn't completed from another boot" with scenarios {
  older = """
    1970-01-01T00:00:50Z [50] app[7]: started
    1970-01-01T00:00:00Z [0] kernel: Linux version 6.6
    1970-01-01T00:00:08Z [8] kernel:
    """

  newer = """
    1970-01-01T00:00:00Z [0] kernel: Linux version 6.6
    1970-01-01T00:00:09Z [9] app[7]: up
    1970-01-01T00:00:00Z [0] kernel: Linux version 6.6
    1970-01-01T00:00:08Z [8] kernel: Kernel panic - not syncing
    """

  output = """
    BOOT  STARTED    RAN  CLOCK      ENDING       LAST MESSAGE
       1  ?..?     50.0s  never set  unexplained  app[7]: started
       2  ?..?      8.0s  never set  unexplained  kernel:
       3  ?..?      9.0s  never set  unexplained  app[7]: up
       4  ?..?      8.0s  never set  crash        kernel: Kernel panic - not syncing

    No crash loops.

    4 boots: 0 clean, 1 crash, 3 unexplained.
    Clocks that showed a date before 2001-01-01 or after 2027-12-31 weren't believed.
    """

  with_tool(() => {
    write_file("log.1", older)
    write_file("log", "{newer}\n")
    expect run_command("--not-after 2027-12-31 log.1 log") == CommandResult { stdout: "{output}\n" }
  })
}

// The warning that lines were only taken for overlap.

test "a guess about overlap is reported" with scenarios {
  with_tool(() => {
    write_part("log.1", 0, 3)
    write_part("log", 1, 6)
    expect_four_boots(
      "log log.1",
      "boots: log: took 2 lines for overlap, but two boots may have logged the same\n",
    )
  })
}

test "boots that restored the same time aren't taken for overlap without a warning" with scenarios {
  (options, message) = each(("", "System time advanced to"), ("--restored swclock ", "ran swclock"))
  boot = """
    1970-01-01T00:00:00Z [0] start
    2026-03-06T14:56:14Z [2] {message}
    2026-03-06T14:56:44Z [32] Kernel panic
    """

  with_tool(() => {
    for name in ["log.2", "log.1", "log"] { write_file(name, "{boot}\n") }
    expect run_command("{options}log log.1 log.2").stderr.lines() == [
      "boots: log.1: took 3 lines for overlap, but two boots may have logged the same",
      "boots: log: took 3 lines for overlap, but two boots may have logged the same",
    ]
  })
}

test "a boot that only its banner shows isn't taken for overlap without a warning" with scenarios {
  boot = "1970-01-01T00:00:09Z [9] Linux version 6\n1970-01-01T00:00:09Z [9] Kernel panic\n"
  with_tool(() => {
    write_file("log.1", boot.repeat(2))
    write_file("log", boot)
    expect run_command("log log.1").stderr
      == "boots: log: took 2 lines for overlap, but two boots may have logged the same\n"
        + listed_twice("log", "9.000000")
  })
}

test "overlap at a built-in date that a boot was corrected from gets a warning" with scenarios {
  woke = "2026-11-03T17:16:42Z [0] start\n"
  with_tool(() => {
    write_file("log.1", "2026-12-31T02:00:00Z [7200] reboot: Restarting system\n{woke}")
    write_file("log", "{woke}2027-01-01T00:00:20Z [20] set\n")
    expect run_command("log log.1").stderr
      == "boots: log: took 1 line for overlap, but two boots may have logged the same\n"
  })
}

// The warnings that lines may be shown twice.

test "files that may repeat lines, but weren't joined, are reported" with scenarios {
  with_tool(() => {
    write_part("whole", 0, 6)
    write_part("undated", 1, 3)
    write_file("gappy", "{four_boots.lines()[2]}\n{four_boots.lines()[4]}\n")
    expect run_command("whole undated").stderr
      == "boots: undated: kept, though it may repeat lines of an earlier file\n"
        + listed_twice("undated", "20.000000")
    expect run_command("whole gappy").stderr
      == "boots: gappy: shares a line at 2027-01-05T10:00:00Z with a file that it doesn't line up with, so boots may be listed twice\n"
  })
}

test "a copy, and the same log after it lost its last line, get a warning" with scenarios {
  earlier = """
    1970-01-01T00:00:00Z [0.000101] kernel: Linux version 6.6
    1970-01-01T00:00:08Z [8.234200] kernel: Kernel panic - not syncing: hung task
    1970-01-01T00:00:00Z [0.000202] kernel: Linux version 6.6
    1970-01-01T00:00:20Z [20.481516] sensor[7]: battery low
    1970-01-01T00:00:25Z [25.161803] sensor[7]: battery at 1%
    """

  later = """
    1970-01-01T00:00:00Z [0.000101] kernel: Linux version 6.6
    1970-01-01T00:00:08Z [8.234200] kernel: Kernel panic - not syncing: hung task
    1970-01-01T00:00:00Z [0.000202] kernel: Linux version 6.6
    1970-01-01T00:00:20Z [20.481516] sensor[7]: battery low
    1970-01-01T00:00:00Z [0.000303] kernel: Linux version 6.6
    2027-01-05T10:00:20Z [20.314159] ntpd[9]: step time server
    """

  output = """
    BOOT  STARTED                    RAN  CLOCK               ENDING       LAST MESSAGE
       1  ?..2027-01-05T09:58:58Z   8.2s  never set           crash        kernel: Kernel panic - not syncing: hung task
       2  ?..2027-01-05T09:59:06Z  25.1s  never set           unexplained  sensor[7]: battery at 1%
       3  ?..2027-01-05T09:59:31Z   8.2s  never set           crash        kernel: Kernel panic - not syncing: hung task
       4  ?..2027-01-05T09:59:40Z  20.4s  never set           unexplained  sensor[7]: battery low
       5  2027-01-05T09:59:59Z     20.3s  corrected +57y018d  unexplained  ntpd[9]: step time server

    Crash loops, by last message:
      kernel: Kernel panic - not syncing: hung task
        2 boots: 1,3

    5 boots: 0 clean, 2 crash, 3 unexplained. The last one may still be running.
    Clocks that showed a date before 2001-01-01 or after 2027-12-31 weren't believed.
    """

  with_tool(() => {
    write_file("copy", "{earlier}\n")
    write_file("later", "{later}\n")
    expect run_command("--not-after 2027-12-31 copy later") == CommandResult {
      stdout: "{output}\n",
      stderr: listed_twice("copy", "8.234200") + listed_twice("later", "8.234200"),
    }
  })
}

test "a kernel log beside the full log gets a warning that boots may be listed twice"
    with scenarios {
  full = """
    1970-01-01T00:00:00Z [0.000000] kernel: Linux version 6.6
    1970-01-01T00:00:06Z [6.210044] dhcpcd[301]: eth0: no carrier
    1970-01-01T00:00:08Z [8.234200] kernel: Kernel panic - not syncing: hung task
    """

  kernel = """
    1970-01-01T00:00:00Z [0.000000] kernel: Linux version 6.6
    1970-01-01T00:00:08Z [8.234200] kernel: Kernel panic - not syncing: hung task
    """

  output = """
    BOOT  STARTED   RAN  CLOCK      ENDING  LAST MESSAGE
       1  ?..?     8.2s  never set  crash   kernel: Kernel panic - not syncing: hung task
       2  ?..?     8.2s  never set  crash   kernel: Kernel panic - not syncing: hung task

    Crash loops, by last message:
      kernel: Kernel panic - not syncing: hung task
        2 boots: 1-2

    2 boots: 0 clean, 2 crash, 0 unexplained.
    Clocks that showed a date before 2001-01-01 or after 2027-12-31 weren't believed.
    """

  with_tool(() => {
    write_file("syslog", "{full}\n")
    write_file("kern.log", "{kernel}\n")
    expect run_command("--not-after 2027-12-31 syslog kern.log")
      == CommandResult { stdout: "{output}\n", stderr: listed_twice("kern.log", "8.234200") }
  })
}

test "only a file's first line from 5 seconds on is looked for in the others" with scenarios {
  (uptime, is_named) = each(("4.999999", false), ("5.000000", true))
  shared = "1970-01-01T00:00:05Z [{uptime}] shared\n"
  with_tool(() => {
    write_file("log.1", "1970-01-01T00:00:00Z [0] a\n{shared}1970-01-01T00:00:09Z [9] b\n")
    write_file("log", "1970-01-01T00:00:00Z [0] c\n{shared}1970-01-01T00:00:09Z [9] d\n")
    both = listed_twice("log", uptime) + listed_twice("log.1", uptime)
    expect run_command("log log.1").stderr == if is_named { both } else { "" }
  })
}

// A file has the log's lines from one position to another, less those that another logger took.
data Excerpt { from: u8, to: u8, left_out: List<u8> }

fn Excerpt.text(self, rows: [Text]) -> Text {
  (a, b) = (Int(@from) % (rows.size + 1), Int(@to) % (rows.size + 1))
  var text = ""
  for at in min(a, b)..max(a, b) {
    if not @left_out.first_items(2).any(skip => Int(skip) % rows.size == at) { text.add(rows[at]) }
  }

  text
}

test "a file is named once if its first line from 5 seconds on is shown for another file too" (
  first: Retried,
  rest: List<Retried>,
  excerpts: [Excerpt; 3],
  are_rotations: Bool,
) with scenarios {
  runs = simulated_computer.live_in_loops([first][..] + rest.first_items(2))
  rows = simulated_computer.rotate(runs, [])[0].lines().map(row => "{row}\n")
  names: [Str] = if are_rotations { ["log.2", "log.1", "log"] } else { ["mon", "tue", "wed"] }

  // Each message says what the clock showed, so that --lines tells which lines are identical.
  marked = rows.map(row => "{row.trim()} at {row.cut(' ').0}\n")
  files = excerpts.map(excerpt => excerpt.text(marked))
  with_tool(() => {
    for index, name in names { write_file(name, files[index]) }
    result = run_command("--lines {names.join(" ")}")
    expect result.exit_code == 0
    shown = without_times(result.stdout).replace(".000000]", "]")
    for index, name in names {
      own = without_times(files[index])
      probe = own.lines().first_where(
        row => not ["[0]", "[1]", "[2]", "[3]", "[4]"].any(early => row.starts_with(early))
      )
      is_doubled = probe is some(row) and shown.count("{row}\n") > own.count("{row}\n")
      warnings = result.stderr.lines().filter(
        row => row.starts_with("boots: {name}: ") and row.ends_with("boots may be listed twice")
      )
      if is_doubled {
        expect warnings.size == 1
      } else {
        expect warnings.all(row => row.contains("doesn't line up"))
      }
    }
  })
}
