// The order that files are read in, and the warning about a missing rotation.
import random
import server/scenarios { CommandResult, run_command, write_file }
import ../main { with_tool }
import ./command { expect_four_boots, write_part }

fn missing_between(older: Str, newer: Str) -> Text {
  "boots: a rotation is missing between {older} and {newer}, so two boots may pass for one\n"
}

test "rotated files are read oldest first, less their overlap" with scenarios {
  with_tool(() => {
    write_part("log.10", 0, 2)
    write_part("log.2", 2, 3)
    write_part("log.1", 2, 5)
    write_part("log", 4, 6)
    expect_four_boots("log log.1 log.10 log.2", missing_between("log.10", "log.2"))
  })
}

test "rotations that are named by a Unix time are read oldest first" with scenarios {
  with_tool(() => {
    write_part("log.1799056800", 0, 3)
    write_part("log.1799143200", 3, 6)
    expect_four_boots("log.1799056800 log.1799143200")
  })
}

test "--keep-order overrules the names" with scenarios {
  with_tool(() => {
    write_part("part.1", 0, 3)
    write_part("part.2", 3, 6)
    expect_four_boots("--keep-order part.1 part.2")
  })
}

test "a missing rotation gets a warning, and changes nothing else" with scenarios {
  older = """
    1970-01-01T00:00:00Z [0] kernel: Linux version 6.6.31
    2026-12-01T08:00:19Z [19] ntpd[340]: step time server
    2026-12-01T09:00:00Z [3600] sensor[412]: battery at 90%
    """

  newer = """
    2026-12-05T09:00:00Z [90000] sensor[412]: battery at 80%
    2026-12-05T10:00:00Z [93600] kernel: reboot: Power down
    """

  output = """
    BOOT  STARTED                 RAN  CLOCK               ENDING  LAST MESSAGE
       1  2026-12-04T08:00:00Z  1d02h  corrected +56y351d  clean   kernel: reboot: Power down

    No crash loops.

    1 boot: 1 clean, 0 crash, 0 unexplained.
    Clocks that showed a date before 2001-01-01 or after 2027-12-31 weren't believed.
    """

  with_tool(() => {
    write_file("log.3", "{older}\n")
    write_file("log.1", "{newer}\n")
    expect run_command("--not-after 2027-12-31 log.1 log.3")
      == CommandResult { stdout: "{output}\n", stderr: missing_between("log.3", "log.1") }
  })
}

// Says what became of one rotation of a log.
type Kept = lost | plain | gzipped

test "each gap in a log's counts gets one warning, in whatever order the files are named" (
  rotations: [Kept; 12],
  has_current: Bool,
  zero_is_old: Bool,
  seed: u32,
) with scenarios {
  var names = List<Text>(), expected = "", has_lost_one = false
  for count, kept in reverse rotations {
    if kept == :lost {
      // Many logs begin their counts at 1.
      if count > 0 { has_lost_one = true }
      continue
    }

    suffix = if count == 0 and zero_is_old { "old" } else { "{count}" }
    name = "log.{suffix}{if kept == :gzipped { ".gz" } else { "" }}"
    if has_lost_one and names.last() is some(older) { expected.add(missing_between(older, name)) }
    names.push(name)
    has_lost_one = false
  }

  if has_current {
    if has_lost_one and names.last() is some(older) { expected.add(missing_between(older, "log")) }
    names.push("log")
  }

  // These neither fill a gap nor have one.
  names.append([
    "other.5", "dated-20270101", "dated-20270105", "dated", "timed.2025", "timed.2027", "timed",
  ])
  var rng = random.new(seed)
  rng.shuffle(edit names)
  with_tool(() => {
    for name in names { write_file(name, "") }
    expect run_command(names.join(" ")) == CommandResult { stdout: "No boots.\n", stderr: expected }
    expect run_command("--keep-order {names.join(" ")}") == CommandResult { stdout: "No boots.\n" }
  })
}
