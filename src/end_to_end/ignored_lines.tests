// What --ignore leaves out, and what it doesn't change.
import server/scenarios { CommandResult, run_command }
import ../main { with_tool }
import ../samples { journal_row, logged_by, with_newlines }
import ./command { expect_output, four_boots }

const begins_with_chatter = """
  1970-01-01T00:20:00Z [1200] beat[77]: heartbeat 240
  1970-01-01T00:20:05Z [1205] beat[77]: heartbeat 241
  1970-01-01T00:00:00Z [0] kernel: Linux version 6.6.31
  2027-01-05T10:00:20Z [20] ntpd[340]: step time server
  2027-01-05T10:00:25Z [25] beat[77]: heartbeat 5
  2027-01-05T10:00:30Z [30] kernel: reboot: Power down
  """

fn journal_with_cron() -> Text {
  id = "3f1c9a7e5b2d48c6a0e4f8b1d7c3956e"
  with_newlines([
    journal_row(id, 1_000_000, 1_000_000, logged_by("kernel", "Linux version 6.6.31")),
    journal_row(id, 1_799_143_220_000_000, 20_000_000, logged_by("ntpd", "step time server", 340)),
    journal_row(
      id,
      1_799_143_260_000_000,
      60_000_000,
      logged_by("CRON", "session opened for user root", 301),
    ),
    journal_row(
      id,
      1_799_143_261_000_000,
      61_000_000,
      logged_by("backup", "started by CRON, disk is full", 302),
    ),
    journal_row(
      id,
      1_799_143_262_000_000,
      62_000_000,
      logged_by("CRON", "session closed for user root", 301),
    ),
  ])
}

test "boots that died after the same line are a loop, whatever chatter followed" with scenarios {
  log = """
    1970-01-01T00:00:00Z [0] kernel: Linux version 6.6.31
    1970-01-01T00:00:50Z [50] kernel: mmc0: timeout
    1970-01-01T00:00:55Z [55] beat[77]: heartbeat 11
    1970-01-01T00:00:00Z [0] kernel: Linux version 6.6.31
    1970-01-01T00:00:52Z [52] kernel: mmc0: timeout
    1970-01-01T00:00:55Z [55] beat[78]: heartbeat 11
    1970-01-01T00:01:00Z [60] CRON[301]: session closed for user root
    1970-01-01T00:00:00Z [0] kernel: Linux version 6.6.31
    1970-01-01T00:00:45Z [45] beat[77]: heartbeat 9
    1970-01-01T00:00:49Z [49] kernel: mmc0: timeout
    1970-01-01T00:00:00Z [0] kernel: Linux version 6.6.31
    2027-01-05T10:00:20Z [20] ntpd[340]: step time server
    2027-01-05T10:05:00Z [300] sensor[412]: battery at 80%
    2027-01-05T12:00:00Z [7200] beat[77]: heartbeat 1440
    """

  output = """
    BOOT  STARTED                    RAN  CLOCK               ENDING       LAST MESSAGE
       1  ?..2027-01-05T09:57:17Z  55.0s  never set           unexplained  kernel: mmc0: timeout
       2  ?..2027-01-05T09:58:12Z  1m00s  never set           unexplained  kernel: mmc0: timeout
       3  ?..2027-01-05T09:59:12Z  49.0s  never set           unexplained  kernel: mmc0: timeout
       4  2027-01-05T10:00:00Z     2h00m  corrected +57y018d  unexplained  sensor[412]: battery at 80%

    Crash loops, by last message:
      kernel: mmc0: timeout
        3 boots: 1-3

    4 boots: 0 clean, 0 crash, 4 unexplained. The last one may still be running.
    Clocks that showed a date before 2001-01-01 or after 2027-12-31 weren't believed.
    """

  expect_output("--ignore heartbeat --ignore 'CRON['", log, output)
}

test "boots that share only their chatter are no loop" with scenarios {
  log = """
    1970-01-01T00:00:00Z [0] kernel: Linux version 6.6.31
    1970-01-01T00:00:50Z [50] kernel: mmc0: timeout
    1970-01-01T00:00:55Z [55] beat[77]: heartbeat 11
    1970-01-01T00:00:00Z [0] kernel: Linux version 6.6.31
    1970-01-01T00:00:33Z [33] sensor[412]: battery at 1%
    1970-01-01T00:00:35Z [35] beat[78]: heartbeat 7
    1970-01-01T00:00:00Z [0] kernel: Linux version 6.6.31
    2027-01-05T10:00:20Z [20] ntpd[340]: step time server
    2027-01-05T10:00:30Z [30] kernel: reboot: Power down
    """

  output = """
    BOOT  STARTED                    RAN  CLOCK               ENDING       LAST MESSAGE
       1  ?..2027-01-05T09:58:31Z  55.0s  never set           unexplained  kernel: mmc0: timeout
       2  ?..2027-01-05T09:59:26Z  35.0s  never set           unexplained  sensor[412]: battery at 1%
       3  2027-01-05T10:00:00Z     30.0s  corrected +57y018d  clean        kernel: reboot: Power down

    No crash loops.

    3 boots: 1 clean, 0 crash, 2 unexplained.
    Clocks that showed a date before 2001-01-01 or after 2027-12-31 weren't believed.
    """

  expect_output("--ignore heartbeat", log, output)
}

test "a boot that's all chatter keeps its row and its last line" with scenarios {
  output = """
    BOOT  STARTED                     RAN  CLOCK               ENDING       LAST MESSAGE
       1  ?..2027-01-05T09:39:56Z  20m05s  never set           unexplained  beat[77]: heartbeat 241
       2  2027-01-05T10:00:00Z      30.0s  corrected +57y018d  clean        kernel: reboot: Power down

    No crash loops.

    2 boots: 1 clean, 0 crash, 1 unexplained.
    Clocks that showed a date before 2001-01-01 or after 2027-12-31 weren't believed.
    """

  expect_output("--ignore heartbeat", begins_with_chatter, output)
}

test "--ignore sees a journal's tags" with scenarios {
  output = """
    BOOT  ID                                STARTED                 RAN  CLOCK               ENDING       LAST MESSAGE
       1  3f1c9a7e5b2d48c6a0e4f8b1d7c3956e  2027-01-05T10:00:00Z  1m02s  corrected +57y018d  unexplained  backup[302]: started by CRON, disk is full

    No crash loops.

    1 boot: 0 clean, 0 crash, 1 unexplained. The last one may still be running.
    Clocks that showed a date before 2001-01-01 or after 2027-12-31 weren't believed.
    """

  expect_output("--journal --ignore 'CRON['", journal_with_cron(), output)
}

test "--lines leaves out ignored lines, by their messages alone and in the same case"
    with scenarios {
  log = """
    1970-01-01T00:00:00Z [0] kernel: Linux version 6.6.31
    1970-01-01T00:00:05Z [5] beat[77]: heartbeat 1
    1970-01-01T00:00:06Z [6] dhcpcd[301]: eth0: leased 192.0.2.17
    2027-01-05T10:00:20Z [20] ntpd[340]: step time server
    2027-01-05T10:00:25Z [25] beat[77]: heartbeat 5
    2027-01-05T10:00:26Z [26] monitor[90]: Heartbeat is slow
    2027-01-05T10:00:27Z [27] monitor[90]: lost the heartbeat of unit 2
    2027-01-05T10:00:28Z [28] app[91]: licence runs out on 2027-01-05
    2027-01-05T10:00:30Z [30] sensor[412]: battery at 80%
    """

  output = """
    1 2027-01-05T10:00:00.000Z* [0.000000] kernel: Linux version 6.6.31
    1 2027-01-05T10:00:06.000Z* [6.000000] dhcpcd[301]: eth0: leased 192.0.2.17
    1 2027-01-05T10:00:20.000Z  [20.000000] ntpd[340]: step time server
    1 2027-01-05T10:00:26.000Z  [26.000000] monitor[90]: Heartbeat is slow
    1 2027-01-05T10:00:30.000Z  [30.000000] sensor[412]: battery at 80%
    """

  expect_output("--lines --ignore heartbeat --ignore 2027-01-05", log, output)
  expect_output("--lines --ignore heartbeat --ignore 2027-01-05 --ignore [20", log, output)
}

test "--lines prints nothing for a boot that's all chatter, which keeps its number" with scenarios {
  output = """
    2 2027-01-05T10:00:00.000Z* [0.000000] kernel: Linux version 6.6.31
    2 2027-01-05T10:00:20.000Z  [20.000000] ntpd[340]: step time server
    2 2027-01-05T10:00:30.000Z  [30.000000] kernel: reboot: Power down
    """

  expect_output("--lines --ignore heartbeat", begins_with_chatter, output)
}

test "--lines leaves out a journal's entries by their tags" with scenarios {
  output = """
    1 2027-01-05T10:00:01.000Z* [1.000000] kernel: Linux version 6.6.31
    1 2027-01-05T10:00:20.000Z  [20.000000] ntpd[340]: step time server
    1 2027-01-05T10:01:01.000Z  [61.000000] backup[302]: started by CRON, disk is full
    """

  expect_output("--journal --lines --ignore 'CRON['", journal_with_cron(), output)
}

test "an ignored line still dates its boot, and may leave nothing to print" with scenarios {
  with_tool(() => {
    arguments = "--lines --not-after 2027-12-31"
    all = run_command(arguments, input: four_boots).stdout
    expect run_command("{arguments} --ignore 'is set'", input: four_boots).stdout.lines()
      == all.lines().filter(row => not row.ends_with("the clock is set"))
    expect run_command("{arguments} --ignore t", input: four_boots) == CommandResult {}
  })
}

test "--ignore sees a message as it was logged, and not as it's printed" with scenarios {
  log = "2027-01-05T10:00:00Z [5] pi kernel: [4.5] a\tb"
  with_tool(() => {
    for phrase in ["pi kernel", "[4.5]", "a\tb"] {
      expect run_command("--lines --ignore '{phrase}'", input: "{log}\n") == CommandResult {}
    }

    expect run_command("--lines --ignore 'a b'", input: "{log}\n").stdout.ends_with(" a b\n")
  })
}
