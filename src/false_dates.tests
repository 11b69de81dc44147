import ./samples

const swclock = Phrases { restored: ["swclock"] }

fn believable() -> Period {
  Period { from: samples.at("2001-01-01T00:00:00"), to: samples.at("2028-01-01T00:00:00") }
}

// Says which of the last file's lines show a false date, with an x for each that does.
fn marks(files: [List<Str>]) -> Text {
  logs = files.map(rows => samples.log_of(rows))
  found = find(logs.map(log => log[..]), believable(), swclock)
  logs[logs.size - 1].map(line => if found.has(line) { "x" } else { "." }).join("")
}

test "a small correction stays true, though drift could explain it by now" {
  expect marks([
    [
      "2026-12-01T00:00:00Z [0] a",
      "2026-12-01T00:00:25Z [20] set",
      "2026-12-11T00:00:05Z [864000] b",
    ],
  ]) == "x.."
}

test "a clock that was corrected twice was false until the second time, however it drifted" {
  expect marks([
    [
      "1970-01-01T00:00:00Z [0] a",
      "2026-12-01T00:00:20Z [20] set wrongly",
      "2026-12-11T00:01:00Z [864000] b",
      "2026-12-20T00:00:00Z [864001] set",
    ],
  ]) == "xxx."
}

test "a late line doesn't make the correction before it false" {
  late = each("2026-02-14T00:00:19Z [19] late", "2026-02-14T00:00:20Z [20] late")
  expect marks([
    [
      "2026-02-14T00:00:00Z [0] a",
      "2026-12-01T00:00:20Z [20] set",
      late,
      "2026-12-01T00:00:21Z [21] b",
    ],
  ]) == "x.x."
}

test "a restore's jump may show in the next file, but not in the next boot" {
  expect marks([
    ["1970-01-01T00:00:03Z [3] swclock"],
    ["2026-12-01T00:00:04Z [4] a", "2026-12-01T00:01:00Z [60] b", "2026-12-02T00:00:04Z [4] a"],
  ]) == "xx."
}

test "the first true date comes once a false clock is changed" {
  log = samples.log_of([
    "1970-01-01T00:00:00Z [0] a",
    "2026-12-01T00:00:03Z [3] swclock",
    "2026-12-01T00:01:00Z [60] b",
    "2026-12-01T00:01:04Z [61] set",
  ])

  found = find([log[..]], believable(), swclock)
  expect found.find_first_true(log, believable()) == some(3)
  expect found.find_first_true(log[..3], believable()) is none
}
