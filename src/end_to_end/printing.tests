// How the list of boots and the dated lines are printed.
import server/scenarios { run_command }
import ../main { with_tool }
import ./command { four_boots }

test "each boot has a row" with scenarios {
  with_tool(() => {
    expect run_command("--crash brownout --not-after 2027-12-31", input: four_boots).stdout.lines()
      == [
        "BOOT  STARTED                                        RAN  CLOCK               ENDING       LAST MESSAGE",
        "   1  2027-01-05T08:50:00Z                        10m00s  unconfirmed         clean        reboot: Restarting system",
        "   2  2027-01-05T09:00:00Z..2027-01-05T09:58:11Z   20.0s  never set           crash        brownout",
        "   3  2027-01-05T09:58:30Z                         1m30s  corrected +57y018d  unexplained  the clock is set",
        "   4  2027-01-05T10:00:00Z..?                       1.0s  never set           unexplained  start",
        "",
        "No crash loops.",
        "",
        "4 boots: 1 clean, 1 crash, 2 unexplained. The last one may still be running.",
        "Clocks that showed a date before 2027-01-05 or after 2027-12-31 weren't believed.",
      ]
  })
}

test "each line gets its true time, or bounds" with scenarios {
  with_tool(() => {
    expect run_command("--lines --not-after 2027-12-31", input: four_boots).stdout.lines() == [
      "1 2027-01-05T09:00:00.000Z  [600.000000] reboot: Restarting system",
      "2 2027-01-05T09:00:00Z..2027-01-05T09:58:12Z [1.000000] start",
      "2 2027-01-05T09:00:19Z..2027-01-05T09:58:31Z [20.000000] brownout",
      "3 2027-01-05T09:58:31.250Z* [1.250000] start",
      "3 2027-01-05T10:00:00.000Z  [90.000000] the clock is set",
      "4 2027-01-05T10:00:00Z..?   [1.000000] start",
    ]
  })
}

test "a contradicted boot is printed with bounds, which are rounded outward" with scenarios {
  log = """
    1970-01-01T00:00:00Z [0] start
    2027-01-05T10:00:00.5Z [60] set
    2027-01-01T00:00:00Z [0] start
    2027-01-01T00:00:30Z [30] still wrong
    1970-01-01T00:00:00Z [0] start
    2027-01-05T11:00:00.5Z [60] set
    """

  with_tool(() => {
    expect run_command("", input: log).stdout.lines()[2].words().list().join(" ")
      == "2 2027-01-05T10:00:00Z..2027-01-05T10:58:31Z 30.0s contradicted unexplained still wrong"
    expect run_command("--lines", input: log).stdout.lines()[3]
      == "2 2027-01-05T10:00:30Z..2027-01-05T10:59:01Z [30.000000] still wrong"
  })
}

test "a log can't send escape codes to the terminal" with scenarios {
  options = each("", "--lines")
  with_tool(() => {
    output = run_command(options, input: "2027-01-05T10:00:00Z [5] a\u{1b}[2Jb\n").stdout
    expect output.contains("a\u{fffd}[2Jb")
  })
}

test "a tab in a message is shown as a space" with scenarios {
  with_tool(() => {
    expect run_command("", input: "2027-01-05T10:00:00Z [5] a\tb\n").stdout.contains("a b")
  })
}

test "a message is shown in the same way in the list, in a loop and under --lines" with scenarios {
  control = Char(u8(each(1..32)))
  if control == '\n' { return }
  boot = "1970-01-01T00:00:00Z [0] start\n1970-01-01T00:00:09Z [9] Oops: a{control}z\n"
  with_tool(() => {
    shown = run_command("--lines", input: boot).stdout.lines()[1].cut_text("] ").1
      else panic("no message")
    expect run_command("", input: boot.repeat(2)).stdout.count(shown) == 3
  })
}
