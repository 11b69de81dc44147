import ./lines { Reading }
import ./loggers { Labels }
import ./samples

// Each row is an uptime and a message.
fn boot_sizes(rows: [Str]) -> List<Int> {
  log = rows.flat_map(row => samples.log_of(["1970-01-01T00:00:00Z {row}"]))
  split(log).map(boot => boot.lines.size)
}

expect boot_sizes([]) == []
expect boot_sizes(["0 a", "0 a", "9 b", "1 a", "2 b"]) == [3, 2]

test "lines that are slightly out of order stay in their boot" {
  expect boot_sizes(["900 a", "890 b", "901 c"]) == [3]
  expect boot_sizes(["900 a", "889.999999 b"]) == [1, 1]
  expect boot_sizes(["40 a", "38 b"]) == [2]
  expect boot_sizes(["40 a", "37.999999 b"]) == [1, 1]
  expect boot_sizes(["4 a", "3 b"]) == [2]
  expect boot_sizes(["4 a", "2.999999 b"]) == [1, 1]
  expect boot_sizes(["0.8 a", "0.4 b"]) == [2]
  expect boot_sizes(["0.8 a", "0.399999 b"]) == [1, 1]
}

test "a boot that dies within a second is still its own boot" {
  expect boot_sizes(["0 a", "0.3 b", "0 a", "0.3 b"]) == [2, 2]
}

test "the kernel's second banner starts a boot, even if the uptime didn't fall" {
  arm: List<Str> = ["9 kernel: Booting Linux on physical CPU 0x0", "9 kernel: Linux version 6.1"]
  expect boot_sizes(arm + arm + arm) == [2, 2, 2]
  expect boot_sizes(["0 microcode: updated", "0 Linux version 6.1", "1 a"]) == [3]
}

test "a program that reports the kernel's version each hour starts no boot" {
  report = "pi agent[55]: Linux version 6.6.31 detected"
  expect boot_sizes(["3600 {report}", "7200 {report}"]) == [2]
}

table Writer | label: Str        | is_kernel: Bool {
  untagged   | ""                | true
  kernel     | "kernel: "        | true
  on_host    | "pi kernel: "     | true
  program    | "agent: "         | false
  process    | "agent[55]: "     | false
  hosted     | "pi agent[55]: "  | false
  look_alike | "pi not-kernel: " | false
}

table Saying | text: Str {
  booting    | "Booting Linux on physical CPU 0x0"
  version    | "Linux version 6.1"
  other      | "all is well"
}

test "what programs say makes no difference to the boots" (rows: List<(Writer, Saying)>) {
  said = rows.map(((writer, saying)) => "9 {writer.label}{saying.text}")
  hushed = rows.map(((writer, saying)) => {
    "9 {writer.label}{if writer.is_kernel { saying.text } else { Saying.other.text }}"
  })

  expect boot_sizes(said.map(row => row[..])) == boot_sizes(hushed.map(row => row[..]))
}

test "a banner counts with the kernel's tag or with none" (writer: Writer) {
  banner = "9 {writer.label}{each(Saying.booting, Saying.version).text}"
  expect boot_sizes([banner, banner]) == if writer.is_kernel { [1, 1] } else { [2] }
}

test "a banner counts whatever its labels, but not after a program's tag" (labels: Labels) {
  text = each(Saying.booting, Saying.version).text
  banner = "9 {labels.kernel(text)}"
  report = "9 {labels.program("agent[55]:", text)}"
  expect boot_sizes([banner, banner]) == [1, 1]
  expect boot_sizes([report, report]) == [2]
}

test "the calendar makes no difference" (log: List<Line>, readings: List<Reading>) {
  var changed = log
  for index, reading in readings.first_items(log.size) { changed[index].calendar = reading }
  expect split(changed).map(boot => boot.lines.size) == split(log).map(boot => boot.lines.size)
}

test "every line is in one boot, in order" (log: List<Line>) {
  expect split(log).flat_map(boot => boot.lines) == log
}
