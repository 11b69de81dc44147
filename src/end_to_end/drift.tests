// Fitting boots together when their clocks drifted.
import server/scenarios
import ./command { expect_output }

test "a fast crystal and a quick restart cost no boot its date" with scenarios {
  log = """
    1970-01-01T00:00:00Z [0] kernel: Linux version 6.6.31
    2026-10-01T00:00:20Z [20] sntp[340]: clock set
    2026-10-08T00:00:20Z [604820] kernel: reboot: Restarting system
    1970-01-01T00:00:00Z [0] kernel: Linux version 6.6.31
    2026-10-08T00:00:32Z [20] sntp[340]: clock set
    """

  output = """
    BOOT  STARTED                 RAN  CLOCK               ENDING       LAST MESSAGE
       1  2026-10-01T00:00:00Z  7d00h  corrected +56y287d  clean        kernel: reboot: Restarting system
       2  2026-10-08T00:00:12Z  20.0s  corrected +56y294d  unexplained  sntp[340]: clock set

    No crash loops.

    2 boots: 1 clean, 0 crash, 1 unexplained. The last one may still be running.
    Clocks that showed a date before 2001-01-01 or after 2027-12-31 weren't believed.
    """

  expect_output("", log, output)
}

test "a month offline costs no boot its date, and its bounds allow for its drift" with scenarios {
  log = """
    1970-01-01T00:00:00Z [0] kernel: Linux version 6.6.31
    2026-10-01T00:00:20Z [20] sntp[340]: clock set
    2026-10-01T01:00:00Z [3600] kernel: reboot: Restarting system
    1970-01-01T00:00:00Z [0] kernel: Linux version 6.6.31
    1970-01-31T00:01:18Z [2592078] kernel: reboot: Restarting system
    1970-01-01T00:00:00Z [0] kernel: Linux version 6.6.31
    2026-10-31T01:01:00Z [20] sntp[340]: clock set
    """

  output = """
    BOOT  STARTED                                        RAN  CLOCK               ENDING       LAST MESSAGE
       1  2026-10-01T00:00:00Z                         1h00m  corrected +56y287d  clean        kernel: reboot: Restarting system
       2  2026-10-01T00:59:59Z..2026-10-01T01:08:01Z  30d00h  never set           clean        kernel: reboot: Restarting system
       3  2026-10-31T01:00:40Z                         20.0s  corrected +56y317d  unexplained  sntp[340]: clock set

    No crash loops.

    3 boots: 2 clean, 0 crash, 1 unexplained. The last one may still be running.
    Clocks that showed a date before 2001-01-01 or after 2027-12-31 weren't believed.
    """

  dated_lines = """
    1 2026-10-01T00:00:00.000Z* [0.000000] kernel: Linux version 6.6.31
    1 2026-10-01T00:00:20.000Z  [20.000000] sntp[340]: clock set
    1 2026-10-01T01:00:00.000Z  [3600.000000] kernel: reboot: Restarting system
    2 2026-10-01T00:59:59Z..2026-10-01T01:08:01Z [0.000000] kernel: Linux version 6.6.31
    2 2026-10-31T00:52:38Z..2026-10-31T01:00:41Z [2592078.000000] kernel: reboot: Restarting system
    3 2026-10-31T01:00:40.000Z* [0.000000] kernel: Linux version 6.6.31
    3 2026-10-31T01:01:00.000Z  [20.000000] sntp[340]: clock set
    """

  expect_output("", log, output)
  expect_output("--lines", log, dated_lines)
}

test "an exact fit counts, and a millisecond less doesn't" with scenarios {
  log = """
    1970-01-01T00:00:00Z [0] kernel: Linux version 6.6.31
    2026-10-01T00:00:50Z [50] sntp[340]: clock set
    2026-10-01T13:54:10Z [50050] kernel: reboot: Restarting system
    1970-01-01T00:00:00Z [0] kernel: Linux version 6.6.31
    2026-10-01T13:54:49.99Z [50] sntp[340]: clock set
    2026-10-02T03:48:09.99Z [50050] kernel: reboot: Restarting system
    1970-01-01T00:00:00Z [0] kernel: Linux version 6.6.31
    2026-10-02T03:48:49.979Z [50] sntp[340]: clock set
    """

  output = """
    BOOT  STARTED                     RAN  CLOCK               ENDING       LAST MESSAGE
       1  2026-10-01T00:00:00Z     13h54m  corrected +56y287d  clean        kernel: reboot: Restarting system
       2  2026-10-01T13:53:59Z     13h54m  corrected +56y287d  clean        kernel: reboot: Restarting system
       3  2026-10-02T03:47:59Z..?   50.0s  contradicted        unexplained  sntp[340]: clock set

    No crash loops.

    3 boots: 2 clean, 0 crash, 1 unexplained. The last one may still be running.
    Clocks that showed a date before 2001-01-01 or after 2027-12-31 weren't believed.
    """

  expect_output("", log, output)
}

test "a boot that was corrected late may seem to start before the last one ended" with scenarios {
  log = """
    1970-01-01T00:00:00Z [0] kernel: Linux version 6.6.31
    2026-10-01T00:00:20Z [20] sntp[340]: clock set
    2026-10-01T01:00:00Z [3600] kernel: reboot: Restarting system
    1970-01-01T00:00:00Z [0] kernel: Linux version 6.6.31
    1970-01-01T00:00:08Z [8] kernel: Kernel panic - not syncing: hung task
    1970-01-01T00:00:00Z [0] kernel: Linux version 6.6.31
    2026-10-11T00:59:50Z [864000] ntpd[340]: step time server
    """

  output = """
    BOOT  STARTED                                        RAN  CLOCK               ENDING       LAST MESSAGE
       1  2026-10-01T00:00:00Z                         1h00m  corrected +56y287d  clean        kernel: reboot: Restarting system
       2  2026-10-01T00:59:59Z..2026-10-01T01:02:35Z    8.0s  never set           crash        kernel: Kernel panic - not syncing: hung task
       3  2026-10-01T00:59:50Z                        10d00h  corrected +56y287d  unexplained  ntpd[340]: step time server

    No crash loops.

    3 boots: 1 clean, 1 crash, 1 unexplained. The last one may still be running.
    Clocks that showed a date before 2001-01-01 or after 2027-12-31 weren't believed.
    """

  expect_output("", log, output)
}
