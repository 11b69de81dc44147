// The order that files are read in, and the warning about a missing rotation.
import random
import server/scenarios { CommandResult, run_command, write_file }
import ../main { with_tool }
import ./command { expect_four_boots, write_part }

fn missing_between(older: Str, newer: Str) -> Text {
  "boots: a rotation is missing between {older} and {newer}, so two boots may pass for one\n"
}

test "rotated files are read oldest first, less their overlap" with scenarios {
  with_tool(() => {
    write_part("log.10", 0, 2)
    write_part("log.2", 2, 3)
    write_part("log.1", 2, 5)
    write_part("log", 4, 6)
    expect_four_boots("log log.1 log.10 log.2", missing_between("log.10", "log.2"))
  })
}

test "rotations that are named by a date are read oldest first, less their overlap" with scenarios {
  oldest = """
    1970-01-01T00:00:00Z [0] kernel: Linux version 6.6
    2027-01-03T08:00:20Z [20] ntpd[9]: step time server
    2027-01-03T09:00:00Z [3600] sensor[7]: battery at 40%
    """

  older = """
    2027-01-03T08:00:20Z [20] ntpd[9]: step time server
    2027-01-03T09:00:00Z [3600] sensor[7]: battery at 40%
    2027-01-03T10:00:00Z [7200] kernel: reboot: Power down
    1970-01-01T00:00:00Z [0] kernel: Linux version 6.6
    1970-01-01T00:00:08Z [8] kernel: Kernel panic - not syncing: hung task
    """

  newest = """
    1970-01-01T00:00:00Z [0] kernel: Linux version 6.6
    2027-01-05T08:00:30Z [30] ntpd[9]: step time server
    2027-01-05T08:10:00Z [600] sensor[7]: battery at 90%
    """

  output = """
    1 2027-01-03T08:00:00.000Z* [0.000000] kernel: Linux version 6.6
    1 2027-01-03T08:00:20.000Z  [20.000000] ntpd[9]: step time server
    1 2027-01-03T09:00:00.000Z  [3600.000000] sensor[7]: battery at 40%
    1 2027-01-03T10:00:00.000Z  [7200.000000] kernel: reboot: Power down
    2 2027-01-03T09:59:58Z..2027-01-05T07:59:53Z [0.000000] kernel: Linux version 6.6
    2 2027-01-03T10:00:06Z..2027-01-05T08:00:01Z [8.000000] kernel: Kernel panic - not syncing: hung task
    3 2027-01-05T08:00:00.000Z* [0.000000] kernel: Linux version 6.6
    3 2027-01-05T08:00:30.000Z  [30.000000] ntpd[9]: step time server
    3 2027-01-05T08:10:00.000Z  [600.000000] sensor[7]: battery at 90%
    """

  with_tool(() => {
    write_file("log-20270103", "{oldest}\n")
    write_file("log-20270104", "{older}\n")
    write_file("log", "{newest}\n")
    expect run_command("--not-after 2027-12-31 --lines log log-20270104 log-20270103")
      == CommandResult { stdout: "{output}\n" }
  })
}

test "rotations that are named by a Unix time are read oldest first" with scenarios {
  with_tool(() => {
    write_part("log.1799056800", 0, 3)
    write_part("log.1799143200", 3, 6)
    expect_four_boots("log.1799056800 log.1799143200")
  })
}

test "--keep-order overrules the names" with scenarios {
  with_tool(() => {
    write_part("part.1", 0, 3)
    write_part("part.2", 3, 6)
    expect_four_boots("--keep-order part.1 part.2")
  })
}

test "--keep-order can put a log before its own rotation" with scenarios {
  older = """
    1970-01-01T00:00:00Z [0] kernel: Linux version 6.6
    2027-01-03T08:00:20Z [20] ntpd[9]: step time server
    2027-01-03T09:00:00Z [3600] sensor[7]: battery at 40%
    2027-01-03T10:00:00Z [7200] kernel: reboot: Power down
    1970-01-01T00:00:00Z [0] kernel: Linux version 6.6
    1970-01-01T00:00:08Z [8] kernel: Kernel panic - not syncing: hung task
    """

  newer = """
    1970-01-01T00:00:00Z [0] kernel: Linux version 6.6
    2027-01-05T08:00:30Z [30] ntpd[9]: step time server
    2027-01-05T08:10:00Z [600] sensor[7]: battery at 90%
    """

  output = """
    BOOT  STARTED                                        RAN  CLOCK               ENDING       LAST MESSAGE
       1  2027-01-03T08:00:00Z                         2h00m  corrected +57y016d  clean        kernel: reboot: Power down
       2  2027-01-03T09:59:58Z..2027-01-05T07:59:53Z    8.0s  never set           crash        kernel: Kernel panic - not syncing: hung task
       3  2027-01-05T08:00:00Z                        10m00s  corrected +57y018d  unexplained  sensor[7]: battery at 90%

    No crash loops.

    3 boots: 1 clean, 1 crash, 1 unexplained. The last one may still be running.
    Clocks that showed a date before 2001-01-01 or after 2027-12-31 weren't believed.
    """

  with_tool(() => {
    write_file("log", "{older}\n")
    write_file("log.1", "{newer}\n")
    expect run_command("--not-after 2027-12-31 --keep-order log log.1")
      == CommandResult { stdout: "{output}\n" }
  })
}

test "a missing rotation gets a warning, and changes nothing else" with scenarios {
  older = """
    1970-01-01T00:00:00Z [0] kernel: Linux version 6.6.31
    2026-12-01T08:00:19Z [19] ntpd[340]: step time server
    2026-12-01T09:00:00Z [3600] sensor[412]: battery at 90%
    """

  newer = """
    2026-12-05T09:00:00Z [90000] sensor[412]: battery at 80%
    2026-12-05T10:00:00Z [93600] kernel: reboot: Power down
    """

  output = """
    BOOT  STARTED                 RAN  CLOCK               ENDING  LAST MESSAGE
       1  2026-12-04T08:00:00Z  1d02h  corrected +56y351d  clean   kernel: reboot: Power down

    No crash loops.

    1 boot: 1 clean, 0 crash, 0 unexplained.
    Clocks that showed a date before 2001-01-01 or after 2027-12-31 weren't believed.
    """

  with_tool(() => {
    write_file("log.3", "{older}\n")
    write_file("log.1", "{newer}\n")
    expect run_command("--not-after 2027-12-31 log.1 log.3")
      == CommandResult { stdout: "{output}\n", stderr: missing_between("log.3", "log.1") }
  })
}

// Says what became of one rotation of a log.
type Kept = lost | plain | gzipped

test "each gap in a log's counts gets one warning, in whatever order the files are named" (
  rotations: [Kept; 12],
  has_current: Bool,
  zero_is_old: Bool,
  seed: u32,
) with scenarios {
  var names = List<Text>(), expected = "", has_lost_one = false
  for count, kept in reverse rotations {
    if kept == :lost {
      // Many logs begin their counts at 1.
      if count > 0 { has_lost_one = true }
      continue
    }

    suffix = if count == 0 and zero_is_old { "old" } else { "{count}" }
    name = "log.{suffix}{if kept == :gzipped { ".gz" } else { "" }}"
    if has_lost_one and names.last() is some(older) { expected.add(missing_between(older, name)) }
    names.push(name)
    has_lost_one = false
  }

  if has_current {
    if has_lost_one and names.last() is some(older) { expected.add(missing_between(older, "log")) }
    names.push("log")
  }

  // These neither fill a gap nor have one.
  names.append([
    "other.5", "dated-20270101", "dated-20270105", "dated", "timed.2025", "timed.2027", "timed",
  ])
  var rng = random.new(seed)
  rng.shuffle(edit names)
  with_tool(() => {
    for name in names { write_file(name, "") }
    expect run_command(names.join(" ")) == CommandResult { stdout: "No boots.\n", stderr: expected }
    expect run_command("--keep-order {names.join(" ")}") == CommandResult { stdout: "No boots.\n" }
  })
}
