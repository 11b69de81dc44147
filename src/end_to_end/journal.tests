// Reading journal exports, with --journal.
import gzip
import server/scenarios { CommandResult, run_command, write_file }
import ../main { with_tool }
import ../samples { journal_row, logged_by, with_newlines }
import ./command { expect_output, one_line }

const id_1 = "0cc175b9c0f1b6a831c399e269772661"
const id_2 = "92eb5ffee6ae2fec3ad71c777531578f"
const id_3 = "4a8a08f09d37b73795649038408b5f33"
const id_4 = "8277e0910d750195b448797616e091ad"

// The entry that a boot logs 10 seconds after it wakes in 1970.
fn undated_row(boot: Str, message: Str) -> Text {
  journal_row(boot, 10_000_000, 10_000_000, logged_by("app", message))
}

test "a journal is read plain or gzipped, from a file or a pipe" with scenarios {
  (first, last) =
    (with_newlines([undated_row("a", "one")]), with_newlines([undated_row("b", "two")]))
  with_tool(() => {
    write_file("plain", first + last)
    write_file("packed", gzip.compress(first) + gzip.compress(last))
    expected = CommandResult {
      stdout: "1 ?..?                      [10.000000] app[7]: one\n"
        + "2 ?..?                      [10.000000] app[7]: two\n",
    }

    expect run_command("--journal --lines plain") == expected
    expect run_command("--journal --lines packed") == expected
    expect run_command("--journal --lines", input: first + last) == expected
    expect run_command("--journal --lines - plain", input: last) == expected
    expect run_command("--journal") == CommandResult { stdout: "No boots.\n" }
  })
}

test "an export may have byte order marks, blank lines and the zeros of a power cut"
    with scenarios {
  (first, second) = ("a".repeat(32), "b".repeat(32))
  (up, set) = (logged_by("app", "up"), logged_by("app", "clock set"))
  first_set = journal_row(first, 1_798_963_220_000_000, 20_000_000, set)
  entries = """
    \u{feff}{journal_row(first, 3_000_000, 3_000_000, up)}
    {first_set}

    \u{feff}{first_set}\0\0\0{journal_row(second, 3_000_000, 3_000_000, up)}
    {journal_row(second, 1_799_136_030_000_000, 30_000_000, set)}
    """

  output = """
    1 2027-01-03T08:00:03.000Z* [3.000000] app[7]: up
    1 2027-01-03T08:00:20.000Z  [20.000000] app[7]: clock set
    2 2027-01-05T08:00:03.000Z* [3.000000] app[7]: up
    2 2027-01-05T08:00:30.000Z  [30.000000] app[7]: clock set
    """

  expect_output("--journal --lines", entries, output)
}

test "an export that can't be read stops the run" with scenarios {
  with_tool(() => {
    write_file("cut.gz", gzip.compress(undated_row("a", "one"))[..15])
    expect run_command("--journal x")
      == CommandResult { exit_code: 2, stderr: "boots: x: no such file or folder\n" }
    expect run_command("--journal cut.gz")
      == CommandResult { exit_code: 2, stderr: "boots: cut.gz: the gzip data is truncated\n" }
  })
}

test "a line that's skipped in any export sets the exit code" with scenarios {
  with_tool(() => {
    write_file("a.json", one_line)
    write_file("b.json", undated_row("a", "one"))
    expect run_command("--journal --lines a.json b.json") == CommandResult {
      exit_code: 1,
      stdout: "1 ?..?                      [10.000000] app[7]: one\n",
      stderr: "boots: a.json:1: skipped: expected a JSON object, as journalctl -o json prints\n",
    }
  })
}

test "entries that can't be read are skipped, and the rest are still used" with scenarios {
  time = 1_796_112_010_000_000
  entries = with_newlines([
    journal_row(id_1, time, 10_000_000, logged_by("app", "kept")),
    "2026-12-01T08:00:11Z [11.0] app: not JSON",
    journal_row(id_1, time + 2_000_000, 12_000_000, logged_by("app", "bad ID"))
      .replace(id_1, "ABC"),
    journal_row(id_1, time + 3_000_000, 13_000_000, logged_by("app", "a number"))
      .replace(`"13000000"`, "13000000"),
    journal_row(id_1, time + 4_000_000, 1_000_000_000_000_000, logged_by("app", "too long")),
    journal_row(id_1, time + 5_000_000, 15_000_000, logged_by("app", "kept too")),
  ])

  cut = journal_row(id_1, time + 6_000_000, 16_000_000, logged_by("app", "cut ")).trim_suffix(`"}`)
  with_tool(() => {
    result = run_command("--journal --not-after 2027-12-31 --lines", input: entries + cut)
    expect result.exit_code == 1
    expect result.stdout.lines() == [
      "1 2026-12-01T08:00:10.000Z  [10.000000] app[7]: kept",
      "1 2026-12-01T08:00:15.000Z  [15.000000] app[7]: kept too",
    ]
    expect result.stderr.lines() == [
      "boots: -:2: skipped: expected a JSON object, as journalctl -o json prints",
      "boots: -:3: skipped: expected _BOOT_ID, a string of 32 lowercase hex digits",
      "boots: -:4: skipped: expected __MONOTONIC_TIMESTAMP, a string of microseconds under a billion seconds",
      "boots: -:5: skipped: expected __MONOTONIC_TIMESTAMP, a string of microseconds under a billion seconds",
      "boots: -:7: skipped: expected a JSON object, as journalctl -o json prints",
    ]
  })
}

test "each entry is printed with its tag" with scenarios {
  entries = with_newlines([
    journal_row(
      id_1,
      3_000_000,
      3_000_000,
      `"_TRANSPORT":"kernel","SYSLOG_IDENTIFIER":"kernel","MESSAGE":"Linux version 6.6.31","_SOURCE_MONOTONIC_TIMESTAMP":"0"`,
    ),
    journal_row(
      id_1,
      3_000_000,
      3_000_000,
      `"_TRANSPORT":"kernel","SYSLOG_IDENTIFIER":"systemd","SYSLOG_PID":"1","MESSAGE":"Hostname set to <pi>."`,
    ),
    journal_row(
      id_1,
      4_000_000,
      4_000_000,
      `"SYSLOG_IDENTIFIER":"","_COMM":"my app:2","_PID":"61","SYSLOG_PID":"1","MESSAGE":" first\nsecond\n"`,
    ),
    "",
    journal_row(
      id_1,
      1_798_444_820_000_000,
      20_000_000,
      `"_SOURCE_REALTIME_TIMESTAMP":"5","MESSAGE":[99,97,102,195,169,32,255],"OTHER":{"MESSAGE":[null,1.5]}`,
    ),
    journal_row(
      id_1,
      1_798_444_821_500_000,
      21_500_000,
      `"SYSLOG_IDENTIFIER":["a","b"],"_COMM":"dump","_PID":"x","SYSLOG_PID":"70","MESSAGE":null`,
    ),
  ])

  output = """
    1 2026-12-28T08:00:03.000Z* [3.000000] kernel: Linux version 6.6.31
    1 2026-12-28T08:00:03.000Z* [3.000000] systemd[1]: Hostname set to <pi>.
    1 2026-12-28T08:00:04.000Z* [4.000000] my_app_2[61]: first second
    1 2026-12-28T08:00:20.000Z  [20.000000] unknown[?]: café \u{fffd}
    1 2026-12-28T08:00:21.500Z  [21.500000] dump[70]:
    """

  expect_output("--journal --lines", entries, output)
}

test "no program passes for the kernel or process 1, and --crash sees the tag" with scenarios {
  entries = with_newlines([
    journal_row(
      id_1,
      1_796_112_010_000_000,
      10_000_000,
      `"_TRANSPORT":"syslog","SYSLOG_IDENTIFIER":"kernel","_PID":"812","MESSAGE":"Kernel panic - not syncing"`,
    ),
    journal_row(
      id_2,
      1_796_198_410_000_000,
      10_000_000,
      logged_by("kernel: Kernel panic", "hello", 813),
    ),
    journal_row(
      id_3,
      1_796_284_810_000_000,
      10_000_000,
      `"_TRANSPORT":"journal","SYSLOG_IDENTIFIER":"systemd","_PID":"814","SYSLOG_PID":"1","MESSAGE":"Freezing execution."`,
    ),
    journal_row(id_4, 1_796_371_210_000_000, 10_000_000, logged_by("watchdog", "giving up", 90)),
  ])

  output = """
    BOOT  ID                                STARTED                 RAN  CLOCK        ENDING       LAST MESSAGE
       1  0cc175b9c0f1b6a831c399e269772661  2026-12-01T08:00:00Z  10.0s  unconfirmed  unexplained  kernel[812]: Kernel panic - not syncing
       2  92eb5ffee6ae2fec3ad71c777531578f  2026-12-02T08:00:00Z  10.0s  unconfirmed  unexplained  kernel__Kernel_panic[813]: hello
       3  4a8a08f09d37b73795649038408b5f33  2026-12-03T08:00:00Z  10.0s  unconfirmed  unexplained  systemd[814]: Freezing execution.
       4  8277e0910d750195b448797616e091ad  2026-12-04T08:00:00Z  10.0s  unconfirmed  crash        watchdog[90]: giving up

    No crash loops.

    4 boots: 0 clean, 1 crash, 3 unexplained.
    Clocks that showed a date before 2001-01-01 or after 2027-12-31 weren't believed.
    """

  expect_output("--journal --crash 'watchdog[90]: giving'", entries, output)
}

test "a journal's boots are listed with their IDs, and dated as a plain log's are" with scenarios {
  entries = with_newlines([
    journal_row(
      id_1,
      3_000_000,
      3_000_000,
      `"_TRANSPORT":"kernel","SYSLOG_IDENTIFIER":"kernel","MESSAGE":"Linux version 6.6.31","_SOURCE_MONOTONIC_TIMESTAMP":"0","PRIORITY":"5","_HOSTNAME":"pi"`,
    ),
    journal_row(
      id_1,
      1_798_444_820_000_000,
      20_000_000,
      logged_by("ntpd", "step time server", 340),
    ),
    journal_row(
      id_1,
      1_798_452_000_000_000,
      7_200_000_000,
      `"_TRANSPORT":"kernel","SYSLOG_IDENTIFIER":"systemd-shutdown","SYSLOG_PID":"1","MESSAGE":"Syncing filesystems and block devices."`,
    ),
    journal_row(
      id_2,
      1_798_452_001_000_000,
      3_000_000,
      `"_TRANSPORT":"kernel","SYSLOG_IDENTIFIER":"systemd","SYSLOG_PID":"1","MESSAGE":"System time advanced to timestamp on /var/lib/systemd/timesync/clock"`,
    ),
    journal_row(
      id_2,
      1_798_454_998_000_000,
      3_000_000_000,
      logged_by("sensor", "battery at 3%", 412),
    ),
    journal_row(
      id_3,
      3_000_000,
      3_000_000,
      `"_TRANSPORT":"kernel","SYSLOG_IDENTIFIER":"kernel","MESSAGE":"Linux version 6.6.31","_SOURCE_MONOTONIC_TIMESTAMP":"0"`,
    ),
    journal_row(
      id_3,
      1_798_534_825_000_000,
      25_000_000,
      logged_by("ntpd", "step time server", 337),
    ),
    journal_row(
      id_3,
      1_798_535_400_000_000,
      600_000_000,
      logged_by("kernel", "Kernel panic - not syncing: hung task"),
    ),
  ])

  output = """
    BOOT  ID                                STARTED                                        RAN  CLOCK               ENDING       LAST MESSAGE
       1  0cc175b9c0f1b6a831c399e269772661  2026-12-28T08:00:00Z                         2h00m  corrected +57y010d  clean        systemd-shutdown[1]: Syncing filesystems and block devices.
       2  92eb5ffee6ae2fec3ad71c777531578f  2026-12-28T09:59:58Z..2026-12-29T08:10:01Z  50m00s  never set           unexplained  sensor[412]: battery at 3%
       3  4a8a08f09d37b73795649038408b5f33  2026-12-29T09:00:00Z                        10m00s  corrected +57y011d  crash        kernel: Kernel panic - not syncing: hung task

    No crash loops.

    3 boots: 1 clean, 1 crash, 1 unexplained.
    Clocks that showed a date before 2001-01-01 or after 2027-12-31 weren't believed.
    """

  expect_output("--journal", entries, output)
}

test "three quick crashes are three boots" with scenarios {
  entries = with_newlines([
    journal_row(
      id_1,
      8_300_000,
      8_300_000,
      logged_by(
        "kernel",
        "Unable to handle kernel NULL pointer dereference at virtual address 00000010",
      ),
    ),
    journal_row(
      id_2,
      8_300_000,
      8_300_000,
      logged_by(
        "kernel",
        "Unable to handle kernel NULL pointer dereference at virtual address 00000010",
      ),
    ),
    journal_row(
      id_3,
      8_400_000,
      8_400_000,
      logged_by(
        "kernel",
        "Unable to handle kernel NULL pointer dereference at virtual address 00000018",
      ),
    ),
    journal_row(id_4, 9_000_000, 9_000_000, logged_by("dhcpcd", "eth0: leased 192.0.2.17", 301)),
    journal_row(
      id_4,
      1_798_444_820_000_000,
      20_000_000,
      logged_by("ntpd", "step time server", 340),
    ),
  ])

  output = """
    BOOT  ID                                STARTED                    RAN  CLOCK               ENDING       LAST MESSAGE
       1  0cc175b9c0f1b6a831c399e269772661  ?..2026-12-28T07:59:36Z   8.3s  never set           crash        kernel: Unable to handle kernel NULL pointer dereference at virtual address 00000010
       2  92eb5ffee6ae2fec3ad71c777531578f  ?..2026-12-28T07:59:44Z   8.3s  never set           crash        kernel: Unable to handle kernel NULL pointer dereference at virtual address 00000010
       3  4a8a08f09d37b73795649038408b5f33  ?..2026-12-28T07:59:52Z   8.4s  never set           crash        kernel: Unable to handle kernel NULL pointer dereference at virtual address 00000018
       4  8277e0910d750195b448797616e091ad  2026-12-28T08:00:00Z     20.0s  corrected +57y010d  unexplained  ntpd[340]: step time server

    Crash loops, by last message:
      kernel: Unable to handle kernel NULL pointer dereference at virtual address #
        3 boots: 1-3

    4 boots: 0 clean, 3 crash, 1 unexplained. The last one may still be running.
    Clocks that showed a date before 2001-01-01 or after 2027-12-31 weren't believed.
    """

  expect_output("--journal", entries, output)
}

test "neither a fall in uptime nor a banner parts entries with one boot ID" with scenarios {
  entries = with_newlines([
    journal_row(id_1, 3_000_000, 3_000_000, logged_by("kernel", "Linux version 6.6.31")),
    journal_row(id_2, 5_000_000, 5_000_000, logged_by("app", "second boot", 9)),
    journal_row(id_1, 1_798_445_400_000_000, 600_000_000, logged_by("app", "zebra")),
    journal_row(id_1, 1_798_445_400_000_000, 600_000_000, logged_by("app", "ant")),
    journal_row(
      id_1,
      1_798_444_820_000_000,
      20_000_000,
      logged_by("ntpd", "step time server", 340),
    ),
    journal_row(
      id_1,
      1_798_445_460_000_000,
      660_000_000,
      logged_by("kernel", "Linux version 6.6.31"),
    ),
    journal_row(id_1, 1_798_445_400_000_000, 600_000_000, logged_by("app", "zebra")),
  ])

  output = """
    1 2026-12-28T08:00:03.000Z* [3.000000] kernel: Linux version 6.6.31
    1 2026-12-28T08:00:20.000Z  [20.000000] ntpd[340]: step time server
    1 2026-12-28T08:10:00.000Z  [600.000000] app[7]: zebra
    1 2026-12-28T08:10:00.000Z  [600.000000] app[7]: ant
    1 2026-12-28T08:11:00.000Z  [660.000000] kernel: Linux version 6.6.31
    2 2026-12-28T08:11:04Z..?   [5.000000] app[9]: second boot
    """

  expect_output("--journal --lines", entries, output)
}

test "exports are read in order of name, with no warning of a gap or of overlap" with scenarios {
  with_tool(() => {
    write_file("pi.5", with_newlines([undated_row("a", "one")]))
    write_file("pi.2.gz", with_newlines([undated_row("b", "two")]))
    write_file("pi", with_newlines([undated_row("b", "two"), undated_row("c", "three")]))
    for (option, expected) in [("", "one two three"), (" --keep-order", "two three one")] {
      result = run_command("--journal --lines{option} pi pi.2.gz pi.5")
      expect result.exit_code == 0 and result.stderr == ""
      expect result.stdout.lines().map(row => row.cut_last(' ').1 else "").join(" ") == expected
    }
  })
}

test "overlap puts exports in order, whatever their names" with scenarios {
  friday = with_newlines([
    journal_row(id_3, 10_000_000, 10_000_000, logged_by("app", "three")),
    journal_row(id_4, 1_796_803_210_000_000, 10_000_000, logged_by("app", "four")),
  ])

  monday = with_newlines([
    journal_row(id_1, 1_796_112_010_000_000, 10_000_000, logged_by("app", "one")),
    journal_row(id_2, 10_000_000, 10_000_000, logged_by("app", "two")),
  ])

  wednesday = with_newlines([
    journal_row(id_2, 10_000_000, 10_000_000, logged_by("app", "two")),
    journal_row(id_2, 50_000_000, 50_000_000, logged_by("app", "two again")),
    journal_row(id_3, 10_000_000, 10_000_000, logged_by("app", "three")),
  ])

  output = """
    1 2026-12-01T08:00:10.000Z  [10.000000] app[7]: one
    2 2026-12-01T08:00:19Z..2026-12-09T07:59:11Z [10.000000] app[7]: two
    2 2026-12-01T08:00:59Z..2026-12-09T07:59:51Z [50.000000] app[7]: two again
    3 2026-12-01T08:01:09Z..2026-12-09T08:00:01Z [10.000000] app[7]: three
    4 2026-12-09T08:00:10.000Z  [10.000000] app[7]: four
    """

  with_tool(() => {
    write_file("friday.json", friday)
    write_file("monday.json", monday)
    write_file("wednesday.json", wednesday)
    expect run_command(
      "--journal --not-after 2027-12-31 --lines friday.json monday.json wednesday.json"
    ) == CommandResult { stdout: "{output}\n" }
  })
}

test "files that disagree on the order of the boots get a warning" with scenarios {
  (one, two, three) = (undated_row("a", "one"), undated_row("b", "two"), undated_row("c", "three"))
  with_tool(() => {
    write_file("a.json", with_newlines([one, two]))
    write_file("b.json", with_newlines([three, two, one]))
    expect run_command("--journal --lines a.json b.json") == CommandResult {
      stdout: with_newlines([
        "1 ?..?                      [10.000000] app[7]: one",
        "2 ?..?                      [10.000000] app[7]: two",
        "3 ?..?                      [10.000000] app[7]: three",
      ]),
      stderr: "boots: the files disagree on the order of the boots\n",
    }
  })
}
