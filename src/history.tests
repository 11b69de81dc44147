import ./phrases { Phrases }
import ./samples { at }

fn datings(rows: [Str], restored: [Text] = []) -> List<Dating> {
  limits = eras.Limits { not_after: at("2028-01-01T00:00:00") }
  choices = Choices { limits, phrases: Phrases { restored } }
  history = reconstruct(boots.split(samples.log_of(rows)), choices)
  history.entries.map(entry => entry.dating)
}

test "boots that all wake to the same date never learned the time" {
  expect datings([
    "2026-11-03T17:16:42Z [1] a",
    "2026-11-03T17:17:42Z [61] b",
    "2026-11-03T17:16:42Z [3] a",
  ]) == [:never_set(Bounds {}), :never_set(Bounds {})]
}

test "a restored time from before the last boot's end gives only bounds" {
  expect datings([
    "1970-01-01T00:00:01Z [1] a",
    "2027-01-05T10:30:00Z [1800] b",
    "2027-01-05T10:17:00Z [2] the time that was last saved is restored",
  ])
    == [
      :dated(Stretch { first: 1, last: 1 }),
      :contradicted(Bounds { earliest: at("2027-01-05T10:30:00") }),
    ]
}

test "a contradicted clock doesn't narrow the bounds by its drift" {
  expect datings([
    "1970-01-01T00:00:00Z [0] a",
    "2027-01-05T10:00:00Z [60] set",
    "2027-01-01T00:00:00Z [0] a",
    "2027-01-02T00:00:15Z [86400] b",
    "1970-01-01T00:00:00Z [0] a",
  ])[2] == :never_set(Bounds { earliest: at("2027-01-06T09:59:42.72") })
}

test "a contradicted boot takes up no more than it would if dated" {
  expect datings([
    "1970-01-01T00:00:00Z [0] a",
    "2027-01-05T10:00:00Z [60] set",
    "2027-01-01T00:00:00Z [0] a",
    "2027-01-02T00:00:00Z [86415] b",
    "1970-01-01T00:00:00Z [0] a",
  ])[2] == :never_set(Bounds { earliest: at("2027-01-06T09:59:42.72") })
}

test "of two corrected boots in conflict, the one that other boots agree with keeps its date" {
  expect datings([
    "1970-01-01T00:00:00Z [0] a",
    "2027-06-01T00:00:20Z [20] set wrongly",
    "1970-01-01T00:00:00Z [0] a",
    "2027-01-01T00:00:20Z [20] set",
    "2027-01-02T00:00:00Z [0] a",
    "2027-01-02T00:01:00Z [60] b",
    "2027-01-03T00:00:00Z [0] a",
  ]).map(dating => dating is :dated(_)) == [false, true, true, true]
}

test "a contradicted clock doesn't cost the next boot its date by its drift" {
  expect datings([
    "1970-01-01T00:00:00Z [0] a",
    "2027-01-05T10:00:00Z [60] set",
    "2027-01-01T00:00:00Z [0] a",
    "2027-01-02T00:00:15Z [86400] b",
    "1970-01-01T00:00:00Z [0] a",
    "2027-01-06T10:00:10Z [20] set",
  ]).map(dating => dating is :dated(_)) == [true, false, true]
}

const restore = "System time advanced to a stored time"

test "only a correction over 2 seconds after the restore line dates a boot" {
  announced = "1970-01-01T00:00:03Z [3] {restore}"
  expect datings([announced, "2027-01-05T10:00:00Z [5] a", "2027-01-05T10:01:00Z [65] b"])
    == [:never_set(Bounds {})]
  expect datings([announced, "2027-01-05T10:00:00Z [5.000001] a"])
    == [:dated(Stretch { first: 1, last: 1 })]
}

test "a correction has to follow the last restore line, and be believable" {
  rows: List<Str> = [
    "2027-01-01T00:00:03Z [3] {restore}",
    "2027-01-05T10:00:20Z [20] set",
    "2027-01-05T10:01:00Z [60] {restore}",
  ]
  expect datings(rows) == [:never_set(Bounds {})]
  expect datings(rows + ["2099-01-01T00:00:00Z [70] lost"]) == [:never_set(Bounds {})]
  expect datings(rows + ["2027-01-02T00:00:00Z [61] back", "2027-01-05T10:01:10Z [70] set"])
    == [:dated(Stretch { first: 4, last: 4 })]
}

test "a restore line that's logged late doesn't make a later restore a correction" {
  expect datings([
    "1970-01-01T00:01:40Z [100] {restore}",
    "1970-01-01T00:01:37Z [97] {restore}",
    "2026-12-01T00:00:00Z [100.5] restored",
  ]) == [:never_set(Bounds {})]
}

test "a late line from before the restore doesn't make the next line a correction" {
  late = each("1970-01-01T00:00:02.9Z [2.9] late", "1970-01-01T00:00:03Z [3] late")
  rows: List<Str> = ["2027-01-05T10:00:03Z [3] {restore}", late, "2027-01-05T10:00:10Z [10] a"]
  expect datings(rows) == [:never_set(Bounds {})]
  expect datings(rows + ["2027-01-06T10:00:00Z [20] set"])
    == [:dated(Stretch { first: 3, last: 3 })]
}

test "the user's restore phrases count anywhere in a message, in their own case" {
  rows: List<Str> = ["2027-01-05T10:00:03Z [3] init: ran swclock at startup"]
  expect datings(rows, ["swclock"]) == [:never_set(Bounds {})]
  expect datings(rows, ["SWclock"]) == [:dated(Stretch { first: 0, last: 0 })]
}

// How a boot that woke at 10:00 is dated, given the boot after it.
fn dating_before(rows: [Str]) -> Dating {
  first: List<Str> = ["2027-01-05T10:00:00Z [0] a", "2027-01-05T10:01:00Z [60] b"]
  datings(first + rows)[0]
}

test "a log that begins at a restored time doesn't make that a built-in date" {
  rows: List<Str> = ["2027-01-05T10:00:00Z [0] a", "2027-01-05T10:00:03Z [3] {restore}"]
  dated = Dating.dated(Stretch { first: 0, last: 1 })
  expect dating_before(rows) == dated
  expect dating_before(rows + ["2027-01-05T11:00:20Z [20] set"]) == dated
  expect dating_before(rows + ["2027-01-05T10:01:00Z [4] {restore}"]) == dated
}

test "a late line after a restore doesn't make the restored time a built-in date" {
  late = each(
    "1970-01-01T00:00:02.9Z [2.9] late",
    "1970-01-01T00:00:03Z [3] late",
    "2099-01-01T00:00:03Z [3] late",
  )
  expect dating_before(["2027-01-05T10:00:03Z [3] {restore}", late])
    == :dated(Stretch { first: 0, last: 1 })
}

test "the date that a restore jumped away from still shows a built-in date" {
  announced = each("2027-01-05T11:00:03Z [3] {restore}", "2027-01-05T10:00:03Z [3] {restore}")
  expect dating_before(["2027-01-05T10:00:00Z [0] a", announced, "2027-01-05T11:00:05Z [5] b"])
    == :never_set(Bounds {})
}

test "a restore at the first line's own uptime still shows a built-in date" {
  expect dating_before(["2027-01-05T10:00:00Z [0] a", "2027-01-05T11:00:00Z [0] {restore}"])
    == :never_set(Bounds {})
}

// How a boot that was corrected to 2025 is dated, and the boot after it.
fn datings_after_shelf(rows: [Str]) -> List<Dating> {
  first: List<Str> = ["1970-01-01T00:00:00Z [0] a", "2025-10-01T00:00:20Z [20] set"]
  datings(first + rows)
}

test "nothing that a boot showed before its last restore was over hides an old date" {
  earlier: List<Str> = each(
    ["2025-10-02T00:00:00Z [0] woke"],
    ["1970-01-01T00:00:00Z [0] a", "2025-10-02T00:00:01Z [1] set"],
    ["1970-01-01T00:00:00Z [0] {restore}", "2025-10-02T00:00:05Z [5] set"],
  )
  rows = earlier + ["2025-10-03T00:00:09Z [9] {restore}", "2026-12-20T09:00:20Z [20] set"]
  expect datings_after_shelf(rows).all(dating => dating is :dated(_))
}

test "a restored time that late lines make look like a correction hides no old date" {
  begun: List<Str> = ["2025-10-02T00:00:03Z [3] {restore}", "1970-01-01T00:00:03Z [3] late"]
  set = "2026-12-20T09:00:20Z [20] set"
  rest: List<Str> = each(
    ["2025-10-02T00:00:10Z [10] a", set],
    ["2025-10-02T00:00:20Z [20] a", set],
    [set, "2025-10-02T00:00:20Z [20] late"],
  )
  set_at = (begun + rest).find(set) else panic("no correction")
  expect datings_after_shelf(begun + rest)
    == [:dated(Stretch { first: 1, last: 1 }), :dated(Stretch { first: set_at, last: set_at })]
}

test "a restored time from before the believable dates doesn't pass for a wake time" {
  expect datings([
    "2019-02-14T10:12:00Z [700] built in",
    "2027-01-05T10:10:00Z [600] the first believable time",
    "2027-01-05T10:00:03Z [3] {restore}",
    "2099-01-01T00:00:03Z [3] late",
  ])[1] == :dated(Stretch { first: 0, last: 0 })
}

test "a clock with a battery is believed, even after a month of drift and a quick restart" {
  expect datings([
    "2026-12-01T00:00:01Z [1] a",
    "2026-12-30T23:58:00Z [2592000] b",
    "2026-12-30T23:58:11Z [1] a",
  ]) == [:dated(Stretch { first: 0, last: 1 }), :dated(Stretch { first: 0, last: 0 })]
}

test "drift before a correction doesn't cost a boot its date" {
  // It restarted within 10 seconds, and then its uptime gained 15 in a day.
  expect datings([
    "1970-01-01T00:00:00Z [0] a",
    "2027-01-05T10:00:00Z [60] set",
    "1970-01-01T00:00:00Z [0] a",
    "2027-01-06T10:00:10Z [86415] set",
  ])[1] == :dated(Stretch { first: 1, last: 1 })
}

// README.md gives this as a limit.
test "drift before a boot's first line can make it seem to share a wake time" {
  // The second boot started 15 seconds after the first, and its uptime gained 15 in a day.
  expect datings([
    "2027-01-05T10:00:00Z [0] Linux version 6",
    "2027-01-06T10:00:15Z [86415] Linux version 6",
  ]) == [:never_set(Bounds {}), :never_set(Bounds {})]
}

test "uptimes of over a thousand years in all are refused" {
  boot: List<Str> = ["1970-01-01T00:00:00Z [0] a", "1970-01-01T00:00:00Z [999999999] b"]
  expect datings(List.filled(31, boot).flat_map(rows => rows)).size == 31
  expect datings(List.filled(32, boot).flat_map(rows => rows)) fails TooLong {}
}
