// How boots ended, and which of them are crash loops.
import server/scenarios { run_command }
import ../main { with_tool }
import ../samples { journal_row, logged_by, with_newlines }
import ./command { expect_output }

test "a crash is seen after a priority, the kernel's seconds or a tab" with scenarios {
  log = """
    1970-01-01T00:00:00Z [0] kernel: Linux version 6.6.31
    1970-01-01T00:00:08Z [8] pi kern.emerg kernel: Kernel panic - not syncing: hung task
    1970-01-01T00:00:00Z [0] kernel: Linux version 6.6.31
    1970-01-01T00:00:04Z [4] kernel: [4.0] Oops: 17
    1970-01-01T00:00:00Z [0] kernel: Linux version 6.6.31
    1970-01-01T00:00:05Z [5] pi\tkernel:\tKernel panic - not syncing: out of memory
    1970-01-01T00:00:00Z [0] kernel: Linux version 6.6.31
    1970-01-01T00:00:06Z [6] kern.alert  kernel:  Unable to handle kernel paging request
    """

  output = """
    BOOT  STARTED   RAN  CLOCK      ENDING  LAST MESSAGE
       1  ?..?     8.0s  never set  crash   pi kern.emerg kernel: Kernel panic - not syncing: hung task
       2  ?..?     4.0s  never set  crash   kernel: [4.0] Oops: 17
       3  ?..?     5.0s  never set  crash   pi kernel: Kernel panic - not syncing: out of memory
       4  ?..?     6.0s  never set  crash   kern.alert  kernel:  Unable to handle kernel paging request

    No crash loops.

    4 boots: 0 clean, 4 crash, 0 unexplained.
    Clocks that showed a date before 2001-01-01 or after 2027-12-31 weren't believed.
    """

  expect_output("", log, output)
}

test "each kind of sign counts only in its own place among the labels" with scenarios {
  log = """
    2027-01-05T10:00:00Z [0] kernel: Linux version 6.6
    2027-01-05T10:01:00Z [60] pi daemon.info systemd[1]:   Shutting down.
    2027-01-05T11:00:00Z [0] kernel: Linux version 6.6
    2027-01-05T11:01:00Z [60] pi kernel: [   60.000000] systemd[1]: Freezing execution.
    2027-01-05T12:00:00Z [0] kernel: Linux version 6.6
    2027-01-05T12:01:00Z [60] conmon[812]: systemd[1]: Freezing execution.
    2027-01-05T13:00:00Z [0] kernel: Linux version 6.6
    2027-01-05T13:01:00Z [60] pi conmon[812]: System is rebooting
    2027-01-05T14:00:00Z [0] kernel: Linux version 6.6
    2027-01-05T14:01:00Z [60] app[5]: Kernel panic - not syncing
    2027-01-05T15:00:00Z [0] kernel: Linux version 6.6
    2027-01-05T15:01:00Z [60] pi kern.emerg kernel: [60.0] kernel PANIC - not syncing
    """

  output = """
    BOOT  STARTED                 RAN  CLOCK        ENDING       LAST MESSAGE
       1  2027-01-05T10:00:00Z  1m00s  unconfirmed  clean        pi daemon.info systemd[1]:   Shutting down.
       2  2027-01-05T11:00:00Z  1m00s  unconfirmed  crash        pi kernel: [   60.000000] systemd[1]: Freezing execution.
       3  2027-01-05T12:00:00Z  1m00s  unconfirmed  unexplained  conmon[812]: systemd[1]: Freezing execution.
       4  2027-01-05T13:00:00Z  1m00s  unconfirmed  clean        pi conmon[812]: System is rebooting
       5  2027-01-05T14:00:00Z  1m00s  unconfirmed  unexplained  app[5]: Kernel panic - not syncing
       6  2027-01-05T15:00:00Z  1m00s  unconfirmed  crash        pi kern.emerg kernel: [60.0] kernel PANIC - not syncing

    No crash loops.

    6 boots: 2 clean, 2 crash, 2 unexplained.
    Clocks that showed a date before 2001-01-01 or after 2027-12-31 weren't believed.
    """

  expect_output("", log, output)
}

test "a program's oops is no crash, and a suspend is no shutdown" with scenarios {
  log = """
    1970-01-01T00:00:00Z [0] kernel: Linux version 6.6.31
    1970-01-01T00:20:00Z [1200] app[9]: oops: retrying
    1970-01-01T00:00:00Z [0] kernel: Linux version 6.6.31
    1970-01-01T00:20:00Z [1200] systemd-logind[290]: The system is going down for suspend NOW!
    1970-01-01T00:00:00Z [0] kernel: Linux version 6.6.31
    1970-01-01T00:20:00Z [1200] pi app[9]: Kernel panic count: 0
    1970-01-01T00:20:01Z [1201] pi daemon.info init: The system is going down NOW!
    1970-01-01T00:00:00Z [0] kernel: Linux version 6.6.31
    1970-01-01T00:20:00Z [1200] pi daemon.emerg systemd[1]: Freezing execution.
    1970-01-01T00:00:00Z [0] kernel: Linux version 6.6.31
    1970-01-01T00:20:00Z [1200] pi auth.info sshd[7]: Invalid user kernel: Kernel panic
    """

  output = """
    BOOT  STARTED     RAN  CLOCK      ENDING       LAST MESSAGE
       1  ?..?     20m00s  never set  unexplained  app[9]: oops: retrying
       2  ?..?     20m00s  never set  unexplained  systemd-logind[290]: The system is going down for suspend NOW!
       3  ?..?     20m01s  never set  clean        pi daemon.info init: The system is going down NOW!
       4  ?..?     20m00s  never set  crash        pi daemon.emerg systemd[1]: Freezing execution.
       5  ?..?     20m00s  never set  unexplained  pi auth.info sshd[7]: Invalid user kernel: Kernel panic

    No crash loops.

    5 boots: 1 clean, 1 crash, 3 unexplained. The last one may still be running.
    Clocks that showed a date before 2001-01-01 or after 2027-12-31 weren't believed.
    """

  expect_output("", log, output)
}

test "a panic is a crash though a reboot comes minutes later, but an oops is outlived"
    with scenarios {
  log = """
    1970-01-01T00:00:00Z [0] kernel: Linux version 6.6.31
    2026-12-28T08:00:19Z [19] ntpd[340]: step time server
    2026-12-28T09:00:00Z [3600] kernel: Kernel panic - not syncing: hung task
    2026-12-28T09:03:00Z [3780] kernel: reboot: Restarting system
    1970-01-01T00:00:00Z [0] kernel: Linux version 6.6.31
    2026-12-28T09:04:19Z [19] ntpd[340]: step time server
    2026-12-28T10:04:00Z [3600] kernel: Oops: 17
    2026-12-28T10:07:00Z [3780] sensor[412]: battery at 3%
    """

  output = """
    BOOT  STARTED                 RAN  CLOCK               ENDING       LAST MESSAGE
       1  2026-12-28T08:00:00Z  1h03m  corrected +57y010d  crash        kernel: Kernel panic - not syncing: hung task
       2  2026-12-28T09:04:00Z  1h03m  corrected +57y010d  unexplained  sensor[412]: battery at 3%

    No crash loops.

    2 boots: 0 clean, 1 crash, 1 unexplained. The last one may still be running.
    Clocks that showed a date before 2001-01-01 or after 2027-12-31 weren't believed.
    """

  expect_output("", log, output)
}

test "--crash wins over --clean in one line, and their case has to match" with scenarios {
  log = """
    2027-01-05T08:00:00Z [0] kernel: Linux version 6.6
    2027-01-05T08:01:00Z [60] kernel: Oops: 17
    2027-01-05T08:01:05Z [65] ups[3]: powering off
    2027-01-05T09:00:00Z [0] kernel: Linux version 6.6
    2027-01-05T09:01:00Z [60] watchdog[90]: giving up, powering off
    2027-01-05T10:00:00Z [0] kernel: Linux version 6.6
    2027-01-05T10:01:00Z [60] ups[3]: Powering off
    2027-01-05T11:00:00Z [0] kernel: Linux version 6.6
    2027-01-05T11:01:00Z [60] watchdog[91]: giving up, powering off
    """

  output = """
    BOOT  STARTED                 RAN  CLOCK        ENDING       LAST MESSAGE
       1  2027-01-05T08:00:00Z  1m05s  unconfirmed  clean        ups[3]: powering off
       2  2027-01-05T09:00:00Z  1m00s  unconfirmed  crash        watchdog[90]: giving up, powering off
       3  2027-01-05T10:00:00Z  1m00s  unconfirmed  unexplained  ups[3]: Powering off
       4  2027-01-05T11:00:00Z  1m00s  unconfirmed  crash        watchdog[91]: giving up, powering off

    Crash loops, by last message:
      watchdog[#]: giving up, powering off
        2 boots: 2,4

    4 boots: 1 clean, 2 crash, 1 unexplained.
    Clocks that showed a date before 2001-01-01 or after 2027-12-31 weren't believed.
    """

  expect_output("--clean 'powering off' --crash 'giving up'", log, output)
}

test "a container's shutdown doesn't hide the host's crash" with scenarios {
  log = """
    2027-01-05T10:00:00Z [0] kernel: Linux version 6.6
    2027-01-05T10:01:00Z [60] kernel: Internal error: Oops: 17 [#1] SMP ARM
    2027-01-05T10:01:05Z [65] conmon[812]: systemd[1]: Shutting down.
    2027-01-05T10:01:30Z [90] sensor[7]: ok
    2027-01-05T10:05:00Z [0] kernel: Linux version 6.6
    2027-01-05T10:06:00Z [60] kernel: Internal error: Oops: 17 [#1] SMP ARM
    2027-01-05T10:10:00Z [0] kernel: Linux version 6.6
    2027-01-05T10:11:00Z [60] kernel: Internal error: Oops: 17 [#1] SMP ARM
    2027-01-05T10:11:05Z [65] pi daemon.info systemd[1]: Shutting down.
    2027-01-05T10:15:00Z [0] kernel: Linux version 6.6
    2027-01-05T10:16:00Z [60] pi kernel: [   60.000000] systemd-shutdown[1]: Syncing filesystems
    2027-01-05T10:20:00Z [0] kernel: Linux version 6.6
    2027-01-05T10:21:00Z [60] conmon[812]: systemd-shutdown[1]: Syncing filesystems
    2027-01-05T10:21:30Z [90] sensor[7]: ok
    """

  output = """
    BOOT  STARTED                 RAN  CLOCK        ENDING       LAST MESSAGE
       1  2027-01-05T10:00:00Z  1m30s  unconfirmed  crash        kernel: Internal error: Oops: 17 [#1] SMP ARM
       2  2027-01-05T10:05:00Z  1m00s  unconfirmed  crash        kernel: Internal error: Oops: 17 [#1] SMP ARM
       3  2027-01-05T10:10:00Z  1m05s  unconfirmed  clean        pi daemon.info systemd[1]: Shutting down.
       4  2027-01-05T10:15:00Z  1m00s  unconfirmed  clean        pi kernel: [   60.000000] systemd-shutdown[1]: Syncing filesystems
       5  2027-01-05T10:20:00Z  1m30s  unconfirmed  unexplained  sensor[7]: ok

    Crash loops, by last message:
      kernel: Internal error: Oops: # [##] SMP ARM
        2 boots: 1-2

    5 boots: 2 clean, 2 crash, 1 unexplained. The last one may still be running.
    Clocks that showed a date before 2001-01-01 or after 2027-12-31 weren't believed.
    """

  expect_output("", log, output)
}

test "a guest's shutdown in a journal doesn't hide the host's crash" with scenarios {
  (first, second) = ("a".repeat(32), "b".repeat(32))
  oops = "Internal error: Oops: 17 [#1] SMP ARM"
  guest =
    `"_TRANSPORT":"stdout","SYSLOG_IDENTIFIER":"qemu","_PID":"640","MESSAGE":"reboot: Power down"`
  entries = with_newlines([
    journal_row(first, 1_799_143_200_000_000, 0, logged_by("kernel", "Linux version 6.6")),
    journal_row(first, 1_799_143_260_000_000, 60_000_000, logged_by("kernel", oops)),
    journal_row(first, 1_799_143_265_000_000, 65_000_000, guest),
    journal_row(second, 1_799_143_500_000_000, 0, logged_by("kernel", "Linux version 6.6")),
    journal_row(second, 1_799_143_560_000_000, 60_000_000, logged_by("kernel", oops)),
    journal_row(
      second,
      1_799_143_565_000_000,
      65_000_000,
      logged_by("kernel", "reboot: Power down"),
    ),
  ])

  output = """
    BOOT  ID                                STARTED                 RAN  CLOCK        ENDING  LAST MESSAGE
       1  aaaaaaaaaaaaaaaaaaaaaaaaaaaaaaaa  2027-01-05T10:00:00Z  1m05s  unconfirmed  crash   kernel: Internal error: Oops: 17 [#1] SMP ARM
       2  bbbbbbbbbbbbbbbbbbbbbbbbbbbbbbbb  2027-01-05T10:05:00Z  1m05s  unconfirmed  clean   kernel: reboot: Power down

    No crash loops.

    2 boots: 1 clean, 1 crash, 0 unexplained.
    Clocks that showed a date before 2001-01-01 or after 2027-12-31 weren't believed.
    """

  expect_output("--journal", entries, output)
}

test "crash loops are grouped by their last message" with scenarios {
  var input = ""
  for message in [
    "Oops: 17", "Oops: 5", "reboot: Power down", "Oops: 5", "Oops: 5", "a", "a", "a",
  ] {
    input.add("1970-01-01T00:00:01Z [1] start\n1970-01-01T00:00:09Z [9] {message}\n")
  }

  with_tool(() => {
    expect run_command("", input: input).stdout.lines()[10..16] == [
      "Crash loops, by last message:",
      "  Oops: #",
      "    2 boots: 1-2",
      "    2 boots: 4-5",
      "  a",
      "    2 boots: 6-7",
    ]
  })
}

test "BusyBox's panics are crashes, and loop whatever the kernel's seconds" with scenarios {
  log = """
    1970-01-01T00:00:00Z [0] pi kern.notice kernel: [    0.000000] Linux version 6.6.31
    1970-01-01T00:00:09Z [9] pi kern.emerg kernel: [    9.000000] Kernel panic - not syncing: hung task 212
    1970-01-01T00:00:00Z [0] pi kern.notice kernel: [    0.000000] Linux version 6.6.31
    1970-01-01T00:00:11Z [11] pi kern.emerg kernel: [   11.000000] Kernel panic - not syncing: hung task 209
    1970-01-01T00:00:00Z [0] pi kern.notice kernel: [    0.000000] Linux version 6.6.31
    2026-12-28T08:00:19Z [19] pi daemon.notice ntpd[340]: step time server
    2026-12-28T09:00:00Z [3600] pi daemon.info systemd[1]: Shutting down.
    """

  output = """
    BOOT  STARTED                    RAN  CLOCK               ENDING  LAST MESSAGE
       1  ?..2026-12-28T07:59:41Z   9.0s  never set           crash   pi kern.emerg kernel: [    9.000000] Kernel panic - not syncing: hung task 212
       2  ?..2026-12-28T07:59:50Z  11.0s  never set           crash   pi kern.emerg kernel: [   11.000000] Kernel panic - not syncing: hung task 209
       3  2026-12-28T08:00:00Z     1h00m  corrected +57y010d  clean   pi daemon.info systemd[1]: Shutting down.

    Crash loops, by last message:
      pi kern.emerg kernel: Kernel panic - not syncing: hung task #
        2 boots: 1-2

    3 boots: 1 clean, 2 crash, 0 unexplained.
    Clocks that showed a date before 2001-01-01 or after 2027-12-31 weren't believed.
    """

  expect_output("", log, output)
}
