// Which dates a clock is believed at.
import server/scenarios { run_command }
import ../main { with_tool }
import ./command { expect_output }

test "a boot that woke in the future costs no corrected boot its date" with scenarios {
  log = """
    1970-01-01T00:00:00Z [0] kernel: Linux version 6.6
    2026-10-01T10:00:20Z [20] ntpd[9]: step time server
    2026-10-01T11:00:00Z [3600] kernel: reboot: Power down
    2027-11-20T03:00:00Z [0] kernel: Linux version 6.6
    2026-10-02T10:00:20Z [20] ntpd[9]: step time server
    2026-10-02T11:00:00Z [3600] kernel: reboot: Power down
    1970-01-01T00:00:00Z [0] kernel: Linux version 6.6
    2026-10-03T10:00:20Z [20] ntpd[9]: step time server
    """

  output = """
    BOOT  STARTED                 RAN  CLOCK               ENDING       LAST MESSAGE
       1  2026-10-01T10:00:00Z  1h00m  corrected +56y287d  clean        kernel: reboot: Power down
       2  2026-10-02T10:00:00Z  1h00m  corrected -1y048d   clean        kernel: reboot: Power down
       3  2026-10-03T10:00:00Z  20.0s  corrected +56y289d  unexplained  ntpd[9]: step time server

    No crash loops.

    3 boots: 2 clean, 0 crash, 1 unexplained. The last one may still be running.
    Clocks that showed a date before 2001-01-01 or after 2027-12-31 weren't believed.
    """

  expect_output("", log, output)
}

test "newer firmware's built-in date costs no corrected boot its date" with scenarios {
  log = """
    1970-01-01T00:00:00Z [0] kernel: Linux version 6.6
    2024-03-01T10:00:20Z [20] ntpd[9]: step time server
    2024-03-01T11:00:00Z [3600] kernel: reboot: Power down
    2025-06-01T00:00:00Z [0] kernel: Linux version 6.6
    2025-06-01T00:01:00Z [60] kernel: reboot: Restarting system
    2025-06-01T00:00:00Z [0] kernel: Linux version 6.6
    2027-01-05T10:00:20Z [20] ntpd[9]: step time server
    """

  output = """
    BOOT  STARTED                                       RAN  CLOCK               ENDING       LAST MESSAGE
       1  2024-03-01T10:00:00Z                        1h00m  corrected +54y073d  clean        kernel: reboot: Power down
       2  2024-03-01T10:59:59Z..2027-01-05T09:59:01Z  1m00s  never set           clean        kernel: reboot: Restarting system
       3  2027-01-05T10:00:00Z                        20.0s  corrected +1y218d   unexplained  ntpd[9]: step time server

    No crash loops.

    3 boots: 2 clean, 0 crash, 1 unexplained. The last one may still be running.
    Clocks that showed a date before 2001-01-01 or after 2027-12-31 weren't believed.
    """

  expect_output("", log, output)
}

test "a time that's restored after a year on the shelf costs no boot its date" with scenarios {
  log = """
    1970-01-01T00:00:00Z [0] kernel: Linux version 6.6.31
    2025-10-01T00:00:20Z [20] systemd-timesyncd[331]: Initial clock synchronization
    2025-10-02T00:00:00Z [86400] kernel: reboot: Power down
    1970-01-01T00:00:00Z [0] kernel: Linux version 6.6.31
    2025-10-02T00:00:03Z [3] systemd-timesyncd[331]: System clock time unset or jumped backwards, restored from recorded timestamp
    2026-12-20T09:00:20Z [20] systemd-timesyncd[331]: Initial clock synchronization
    """

  output = """
    BOOT  STARTED                 RAN  CLOCK               ENDING       LAST MESSAGE
       1  2025-10-01T00:00:00Z  1d00h  corrected +55y287d  clean        kernel: reboot: Power down
       2  2026-12-20T09:00:00Z  20.0s  corrected +57y002d  unexplained  systemd-timesyncd[331]: Initial clock synchronization

    No crash loops.

    2 boots: 1 clean, 0 crash, 1 unexplained. The last one may still be running.
    Clocks that showed a date before 2001-01-01 or after 2027-12-31 weren't believed.
    """

  expect_output("", log, output)
}

test "a restored time doesn't get a built-in date believed" with scenarios {
  log = """
    2019-02-14T10:12:00Z [0] kernel: Linux version 6.6.31
    2019-02-14T10:12:02Z [2] kernel: Kernel panic - not syncing: hung task
    1970-01-01T00:00:00Z [0] kernel: Linux version 6.6.31
    2019-02-14T10:12:03Z [3] systemd-timesyncd[331]: System clock time unset or jumped backwards, restored from recorded timestamp
    2019-02-14T10:13:00Z [60] kernel: reboot: Power down
    1970-01-01T00:00:00Z [0] kernel: Linux version 6.6.31
    2026-12-20T09:00:20Z [20] systemd-timesyncd[331]: Initial clock synchronization
    """

  output = """
    BOOT  STARTED                    RAN  CLOCK               ENDING       LAST MESSAGE
       1  ?..2026-12-20T08:58:59Z   2.0s  never set           crash        kernel: Kernel panic - not syncing: hung task
       2  ?..2026-12-20T08:59:01Z  1m00s  never set           clean        kernel: reboot: Power down
       3  2026-12-20T09:00:00Z     20.0s  corrected +57y002d  unexplained  systemd-timesyncd[331]: Initial clock synchronization

    No crash loops.

    3 boots: 1 clean, 1 crash, 1 unexplained. The last one may still be running.
    Clocks that showed a date before 2026-12-20 or after 2027-12-31 weren't believed.
    """

  expect_output("", log, output)
}

test "restored times don't count toward the believable dates, with or without --not-before"
    with scenarios {
  log = """
    1970-01-01T00:00:00Z [0] start
    2025-01-01T00:00:19Z [19] set
    1970-01-01T00:00:00Z [0] start
    2025-01-01T00:00:20Z [3] System time advanced to a stored time
    2027-01-01T00:00:19Z [19] set
    """

  with_tool(() => {
    expect run_command("--not-after 2027-12-31", input: log).stdout.contains("before 2001-01-01")
    expect run_command(each("--lines", "--lines --not-before 2024-01-01"), input: log).stdout
        .lines()[1]
      == "1 2025-01-01T00:00:19.000Z  [19.000000] set"
  })
}

test "a clock from before --not-before was never set" with scenarios {
  log = """
    2026-06-01T00:00:00Z [0] kernel: Linux version 6.6
    2026-06-01T00:20:00Z [1200] kernel: reboot: Restarting system
    1970-01-01T00:00:00Z [0] kernel: Linux version 6.6
    2027-01-05T08:00:30Z [30] ntpd[9]: step time server
    2027-01-05T08:10:00Z [600] sensor[7]: battery at 90%
    """

  output = """
    BOOT  STARTED                     RAN  CLOCK               ENDING       LAST MESSAGE
       1  ?..2027-01-05T07:40:01Z  20m00s  never set           clean        kernel: reboot: Restarting system
       2  2027-01-05T08:00:00Z     10m00s  corrected +57y018d  unexplained  sensor[7]: battery at 90%

    No crash loops.

    2 boots: 1 clean, 0 crash, 1 unexplained. The last one may still be running.
    Clocks that showed a date before 2026-12-01 or after 2027-12-31 weren't believed.
    """

  expect_output("--not-before 2026-12-01", log, output)
}
