// Where a plain log is split into boots.
import server/scenarios
import ./command { expect_output }

test "a banner, and a restore line that the kernel passed on, are seen behind labels"
    with scenarios {
  log = """
    1970-01-01T00:00:05Z [5] pi kern.notice kernel: [    0.000000] Linux version 6.6.31
    1970-01-01T00:00:06Z [6] pi kern.notice kernel: [    0.000000] Linux version 6.6.31
    2026-12-20T09:17:01Z [7] pi kern.info kernel: [    2.500000] systemd[1]: System time before build time, advancing clock.
    2026-12-20T09:17:54Z [60] pi kern.emerg kernel: [   60.000000] reboot: Power down
    """

  output = """
    1 ?..?                      [5.000000] pi kern.notice kernel: [    0.000000] Linux version 6.6.31
    2 ?..?                      [6.000000] pi kern.notice kernel: [    0.000000] Linux version 6.6.31
    2 ?..?                      [7.000000] pi kern.info kernel: [    2.500000] systemd[1]: System time before build time, advancing clock.
    2 ?..?                      [60.000000] pi kern.emerg kernel: [   60.000000] reboot: Power down
    """

  expect_output("--lines", log, output)
}

test "a late line near startup doesn't part a boot from its restore line" with scenarios {
  log = """
    1970-01-01T00:00:00Z [0] kernel: Linux version 6.6.31
    2026-12-20T09:17:01Z [2.5] systemd[1]: System time advanced to built-in epoch
    2026-12-20T09:17:00.8Z [2.3] kernel: usb 1-1: new device
    2026-12-20T09:18:00.5Z [62] kernel: reboot: Power down
    """

  output = """
    BOOT  STARTED    RAN  CLOCK      ENDING  LAST MESSAGE
       1  ?..?     1m02s  never set  clean   kernel: reboot: Power down

    No crash loops.

    1 boot: 1 clean, 0 crash, 0 unexplained.
    Clocks that showed a date before 2001-01-01 or after 2027-12-31 weren't believed.
    """

  expect_output("", log, output)
}

test "a line may be late by a second and half the uptime, unless it repeats the banner"
    with scenarios {
  log = """
    1970-01-01T00:00:00Z [0] kernel: Linux version 6.6.31
    1970-01-01T00:00:00.8Z [0.8] app[9]: first
    1970-01-01T00:00:00.4Z [0.4] app[9]: late by half
    1970-01-01T00:00:05Z [5] app[9]: second
    1970-01-01T00:00:04Z [4] app[9]: late by a second
    1970-01-01T00:00:02.999999Z [2.999999] app[9]: down by over a second
    1970-01-01T00:00:00.5Z [0.5] kernel: Linux version 6.6.31
    1970-01-01T00:00:00.9Z [0.9] app[9]: third
    1970-01-01T00:00:00.5Z [0.5] kernel: Linux version 6.6.31
    1970-01-01T00:00:00.8Z [0.8] app[9]: fourth
    1970-01-01T00:00:00.399999Z [0.399999] app[9]: down by over half
    """

  output = """
    1 ?..?                      [0.000000] kernel: Linux version 6.6.31
    1 ?..?                      [0.800000] app[9]: first
    1 ?..?                      [0.400000] app[9]: late by half
    1 ?..?                      [5.000000] app[9]: second
    1 ?..?                      [4.000000] app[9]: late by a second
    2 ?..?                      [2.999999] app[9]: down by over a second
    3 ?..?                      [0.500000] kernel: Linux version 6.6.31
    3 ?..?                      [0.900000] app[9]: third
    4 ?..?                      [0.500000] kernel: Linux version 6.6.31
    4 ?..?                      [0.800000] app[9]: fourth
    5 ?..?                      [0.399999] app[9]: down by over half
    """

  expect_output("--lines", log, output)
}
