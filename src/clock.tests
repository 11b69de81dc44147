import ./samples { at, boot_of }

fn believable() -> Period {
  Period { from: at("2026-01-01T00:00:00"), to: at("2028-01-01T00:00:00") }
}

fn times(rows: [Str]) -> List<Int>? {
  boot = boot_of(rows)
  anchor = try find_anchor(boot, believable(), [])
  List.filled_by(boot.lines.size, index => true_time(boot, anchor, index))
}

fn after_ten(seconds: [Int]) -> List<Int>? {
  seconds.map(count => at("2027-01-05T10:00:00") + count * second)
}

test "earlier lines are dated backward from the correction" {
  expect times([
    "1970-01-01T00:00:00Z [0] a",
    "1970-01-01T00:00:07Z [7] b",
    "2027-01-05T10:00:30Z [30] c",
    "2027-01-05T10:00:41Z [40] d",
  ]) == after_ten([0, 7, 30, 41])
}

test "each correction overrules the clock before it, forward or backward" {
  expect times([
    "1970-01-01T00:00:01Z [1] a",
    "2026-12-24T00:00:00Z [3] a saved time is restored",
    "2027-01-05T11:00:00Z [20] a wrong time zone",
    "2027-01-05T10:00:30Z [30] set",
  ]) == after_ten([1, 3, 20, 30])
}

test "a clock that's lost again is counted forward" {
  lost = each("1970-01-01T00:00:00Z [50] b", "2099-01-01T00:00:00Z [50] b")
  expect times(["2027-01-05T10:00:30Z [30] a", lost]) == after_ten([30, 50])
}

test "a late line with the old clock doesn't undo a correction" {
  late = each(99, 100)
  expect times([
    "2027-01-01T00:00:00Z [0] a",
    "2027-01-05T10:01:40Z [100] set",
    "2027-01-01T00:01:{late - 60}Z [{late}] late",
  ]) == after_ten([0, 100, late])
}

test "a late line doesn't add the boot's later drift to its earlier lines" {
  expect times([
    "1970-01-01T00:00:00Z [0] a",
    "2027-01-05T10:01:40Z [100] set",
    "1970-01-01T00:01:39Z [99] late",
    "2027-01-06T09:59:45Z [86400] b",
  ]) == after_ten([0, 100, 99, 86_385])
}

test "a late line with the new clock keeps its time" {
  expect times([
    "1970-01-01T00:00:00Z [0] a",
    "2027-01-05T10:01:40Z [100] b",
    "2027-01-05T10:01:38Z [99] set",
  ]) == after_ten([0, 100, 98])
}

test "two corrections at the same uptime both count" {
  expect times([
    "1970-01-01T00:00:00Z [0] a",
    "2027-01-05T11:00:20Z [20] a wrong time zone",
    "2027-01-05T10:00:20Z [20] set",
  ]) == after_ten([0, 20, 20])
}

test "a jump between two wrong times teaches nothing" {
  expect times(["1970-01-01T00:00:01Z [1] a", "2019-02-14T10:12:00Z [3] b"]) is none
}

test "rounding and drift aren't corrections" {
  first = "2027-01-05T00:00:00Z [0] a"
  expect stretches(boot_of([first, "2027-01-05T00:00:02Z [0] b"])).size == 1
  expect stretches(boot_of([first, "2027-01-05T00:00:02.001Z [0] b"])).size == 2
  expect stretches(boot_of([first, "2027-01-06T00:00:19Z [86400] b"])).size == 1
  expect stretches(boot_of([first, "2027-01-06T00:00:20Z [86400] b"])).size == 2
}

test "a boot spans from startup to its last line, with its drift" {
  boot = boot_of([
    "1970-01-01T00:00:05Z [5] a",
    "2027-01-05T00:00:10Z [10] b",
    "2027-01-06T00:00:09Z [86400] c",
  ])
  anchor = Stretch { first: 1, last: 2 }
  expect find_anchor(boot, believable(), []) == anchor
  expect correction(boot, anchor) == at("2027-01-05T00:00:00")
  expect span(boot, anchor)
    == Period { from: at("2027-01-05T00:00:00"), to: at("2027-01-06T00:00:09") }
}
