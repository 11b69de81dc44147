// Boots that moved their clocks to a stored time.
import server/scenarios
import ./command { expect_output }

test "a boot that only restored its clock gets bounds from its neighbors" with scenarios {
  log = """
    1970-01-01T00:00:00Z [0] kernel: Linux version 6.6.31
    2026-12-20T09:17:01Z [3] systemd-timesyncd[331]: System clock time unset or jumped backwards, restored from recorded timestamp
    2026-12-28T08:00:19Z [19] systemd-timesyncd[331]: Initial clock synchronization
    2026-12-28T10:00:00Z [7200] kernel: reboot: Power down
    1970-01-01T00:00:00Z [0] kernel: Linux version 6.6.31
    2026-12-28T10:00:09Z [3] systemd-timesyncd[331]: System clock time unset or jumped backwards, restored from recorded timestamp
    2026-12-28T10:30:06Z [1800] sensor[412]: battery at 3%
    1970-01-01T00:00:00Z [0] kernel: Linux version 6.6.31
    2026-12-28T10:30:00Z [3] systemd-timesyncd[331]: System clock time unset or jumped backwards, restored from recorded timestamp
    2027-01-06T08:00:19Z [19] systemd-timesyncd[331]: Initial clock synchronization
    """

  output = """
    BOOT  STARTED                                        RAN  CLOCK               ENDING       LAST MESSAGE
       1  2026-12-28T08:00:00Z                         2h00m  corrected +57y010d  clean        kernel: reboot: Power down
       2  2026-12-28T09:59:58Z..2027-01-06T07:30:01Z  30m00s  never set           unexplained  sensor[412]: battery at 3%
       3  2027-01-06T08:00:00Z                         19.0s  corrected +57y019d  unexplained  systemd-timesyncd[331]: Initial clock synchronization

    No crash loops.

    3 boots: 1 clean, 0 crash, 2 unexplained. The last one may still be running.
    Clocks that showed a date before 2001-01-01 or after 2027-12-31 weren't believed.
    """

  expect_output("", log, output)
}

test "a clock that's advanced to its build time was never set" with scenarios {
  log = """
    1970-01-01T00:00:00Z [0] kernel: Linux version 6.6.31
    2025-03-06T14:56:14Z [2.5] systemd[1]: System time before build time, advancing clock.
    2025-03-06T14:56:44Z [32.5] kernel: Kernel panic - not syncing: hung task
    1970-01-01T00:00:00Z [0] kernel: Linux version 6.6.31
    2025-03-06T14:56:14Z [2.6] systemd[1]: System time before build time, advancing clock.
    2025-03-06T14:56:44Z [32.6] kernel: Kernel panic - not syncing: hung task
    1970-01-01T00:00:00Z [0] kernel: Linux version 6.6.31
    2025-03-06T14:56:14Z [2.4] systemd[1]: System time before build time, advancing clock.
    2025-03-06T14:56:44Z [32.4] kernel: Kernel panic - not syncing: hung task
    """

  output = """
    BOOT  STARTED    RAN  CLOCK      ENDING  LAST MESSAGE
       1  ?..?     32.5s  never set  crash   kernel: Kernel panic - not syncing: hung task
       2  ?..?     32.6s  never set  crash   kernel: Kernel panic - not syncing: hung task
       3  ?..?     32.4s  never set  crash   kernel: Kernel panic - not syncing: hung task

    Crash loops, by last message:
      kernel: Kernel panic - not syncing: hung task
        3 boots: 1-3

    3 boots: 0 clean, 3 crash, 0 unexplained.
    Clocks that showed a date before 2001-01-01 or after 2027-12-31 weren't believed.
    """

  expect_output("", log, output)
}

test "restored clocks don't contradict the boot that knew the time" with scenarios {
  log = """
    1970-01-01T00:00:00Z [0] kernel: Linux version 6.6.31
    2026-12-28T08:00:19Z [19] systemd-timesyncd[331]: Initial clock synchronization
    2026-12-28T10:30:00Z [9000] sensor[412]: battery at 3%
    1970-01-01T00:00:00Z [0] kernel: Linux version 6.6.31
    2026-12-28T10:17:00Z [3] systemd-timesyncd[331]: System clock time unset or jumped backwards, restored from recorded timestamp
    2026-12-28T10:21:57Z [300] kernel: reboot: Power down
    1970-01-01T00:00:00Z [0] kernel: Linux version 6.6.31
    2026-12-28T10:22:03Z [3] systemd-timesyncd[331]: System clock time unset or jumped backwards, restored from recorded timestamp
    2026-12-28T10:27:00Z [300] kernel: reboot: Power down
    """

  output = """
    BOOT  STARTED                    RAN  CLOCK               ENDING       LAST MESSAGE
       1  2026-12-28T08:00:00Z     2h30m  corrected +57y010d  unexplained  sensor[412]: battery at 3%
       2  2026-12-28T10:29:58Z..?  5m00s  never set           clean        kernel: reboot: Power down
       3  2026-12-28T10:34:58Z..?  5m00s  never set           clean        kernel: reboot: Power down

    No crash loops.

    3 boots: 2 clean, 0 crash, 1 unexplained.
    Clocks that showed a date before 2001-01-01 or after 2027-12-31 weren't believed.
    """

  expect_output("", log, output)
}

test "a jump up to 2 seconds after a restore line is the restore" with scenarios {
  log = """
    1970-01-01T00:00:00Z [0] kernel: Linux version 6.6.31
    1970-01-01T00:00:03Z [3] pi systemd[1]: System time advanced to built-in epoch
    2026-12-01T00:00:00Z [5] pi app[9]: started
    2026-12-01T00:00:55Z [60] pi kernel: reboot: Power down
    1970-01-01T00:00:00Z [0] kernel: Linux version 6.6.31
    1970-01-01T00:00:03Z [3] pi systemd[1]: System time advanced to built-in epoch
    2026-12-28T08:00:05.5Z [5.5] pi app[9]: started
    2026-12-28T08:01:00Z [60] pi kernel: reboot: Power down
    """

  output = """
    1 ?..2026-12-28T07:59:01Z   [0.000000] kernel: Linux version 6.6.31
    1 ?..2026-12-28T07:59:04Z   [3.000000] pi systemd[1]: System time advanced to built-in epoch
    1 ?..2026-12-28T07:59:06Z   [5.000000] pi app[9]: started
    1 ?..2026-12-28T08:00:01Z   [60.000000] pi kernel: reboot: Power down
    2 2026-12-28T08:00:00.000Z* [0.000000] kernel: Linux version 6.6.31
    2 2026-12-28T08:00:03.000Z* [3.000000] pi systemd[1]: System time advanced to built-in epoch
    2 2026-12-28T08:00:05.500Z  [5.500000] pi app[9]: started
    2 2026-12-28T08:01:00.000Z  [60.000000] pi kernel: reboot: Power down
    """

  expect_output("--lines", log, output)
}

test "a built-in restore phrase counts in any case, but not in someone's input" with scenarios {
  log = """
    1970-01-01T00:00:00Z [0] kernel: Linux version 6.6.31
    2026-12-28T08:00:19Z [19] ntpd[340]: step time server
    2026-12-28T09:00:00Z [3600] sshd[7]: Invalid user System time advanced to
    2026-12-28T10:00:00Z [7200] kernel: reboot: Power down
    2026-12-28T10:00:09Z [3] pi systemd-timesyncd[331]: SYSTEM CLOCK TIME ADVANCED TO recorded timestamp
    2026-12-28T10:30:06Z [1800] kernel: reboot: Power down
    """

  output = """
    BOOT  STARTED                     RAN  CLOCK               ENDING  LAST MESSAGE
       1  2026-12-28T08:00:00Z      2h00m  corrected +57y010d  clean   kernel: reboot: Power down
       2  2026-12-28T09:59:58Z..?  30m00s  never set           clean   kernel: reboot: Power down

    No crash loops.

    2 boots: 2 clean, 0 crash, 0 unexplained.
    Clocks that showed a date before 2001-01-01 or after 2027-12-31 weren't believed.
    """

  expect_output("", log, output)
}

test "a restored clock was never set, even if it began at a believable date" with scenarios {
  log = """
    2026-12-01T00:00:00Z [0] kernel: Linux version 6.6.31
    2026-12-28T10:00:09Z [3] systemd-timesyncd[331]: System clock time unset or jumped backwards, restored from recorded timestamp
    2026-12-28T10:30:06Z [1800] kernel: reboot: Power down
    """

  output = """
    BOOT  STARTED     RAN  CLOCK      ENDING  LAST MESSAGE
       1  ?..?     30m00s  never set  clean   kernel: reboot: Power down

    No crash loops.

    1 boot: 1 clean, 0 crash, 0 unexplained.
    Clocks that showed a date before 2001-01-01 or after 2027-12-31 weren't believed.
    """

  expect_output("", log, output)
}

test "--restored adds the user's own restore lines" with scenarios {
  log = """
    1970-01-01T00:00:00Z [0] kernel: Linux version 6.6.31
    2026-12-28T08:00:19Z [19] ntpd[340]: step time server
    2026-12-28T10:00:00Z [7200] kernel: reboot: Power down
    1970-01-01T00:00:00Z [0] kernel: Linux version 6.6.31
    2026-12-28T10:00:09Z [3] fake-hwclock[120]: Mon 28 Dec 10:00:09 UTC 2026
    2026-12-28T10:30:06Z [1800] kernel: reboot: Power down
    """

  output = """
    1 2026-12-28T08:00:00.000Z* [0.000000] kernel: Linux version 6.6.31
    1 2026-12-28T08:00:19.000Z  [19.000000] ntpd[340]: step time server
    1 2026-12-28T10:00:00.000Z  [7200.000000] kernel: reboot: Power down
    2 2026-12-28T09:59:58Z..?   [0.000000] kernel: Linux version 6.6.31
    2 2026-12-28T10:00:01Z..?   [3.000000] fake-hwclock[120]: Mon 28 Dec 10:00:09 UTC 2026
    2 2026-12-28T10:29:58Z..?   [1800.000000] kernel: reboot: Power down
    """

  expect_output("--lines --restored swclock --restored fake-hwclock[", log, output)
}
