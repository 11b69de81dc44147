fn in_order(names: [Text]) -> List<Text> {
  families(names).map(group => group.map(index => names[index]).join(" "))
}

expect in_order(["log", "log.1", "log.10.gz", "log.2.gz"]) == ["log.10.gz log.2.gz log.1 log"]
expect in_order(["a.log", "a.log.old"]) == ["a.log.old a.log"]
expect in_order(["log", "log-20270102", "log-20261231.gz"]) == ["log-20261231.gz log-20270102 log"]
expect in_order(["log", "log.2027-01-02", "log.20270101"]) == ["log.20270101 log.2027-01-02 log"]

expect in_order(["b/log", "b/log.1", "a/log", "-", "été.txt"])
  == ["b/log.1 b/log", "a/log", "-", "été.txt"]

fn gaps(names: [Text]) -> List<Gap> { arrange(names, :by_name).gaps }

test "two files with the same count are no gap, and don't double one" {
  expect gaps(["log", "log.old", "log.0", "log.1", "log.1.gz"]) == []
  expect gaps(["log.3", "log.3.gz", "log.1", "log.1"])
    == [Gap { older: "log.3.gz", newer: "log.1" }]
}

test "a dated file among counted ones is at no gap" {
  expect gaps(["log", "log.3", "log-20270101"]) == [Gap { older: "log.3", newer: "log" }]
}

test "every file is in one family" (names: List<Text>) {
  expect families(names).flat_map(group => group).sorted() == List.filled_by(names.size, at => at)
}

test "files that are kept as given are one family, with no gaps" {
  expect arrange(["log", "other", "log.3"], :as_given)
    == Arrangement { families: [[0, 1, 2]], gaps: [] }
}

// Each way that a rotation is named after the time when it was made.
table Stamp | digits: Int {
  year      | 4
  month     | 6
  day       | 8
  hour      | 10
  second    | 14
  unix      | 0
}

// The years 2001 to 2099.
type UnixTime = Int where 978_307_200 <= it < 4_102_444_800

fn name_at(stamp: Stamp, seconds: UnixTime) -> Text {
  if stamp == :unix { return "log.{seconds}" }
  digits =
    time.format(Moment.from_seconds(seconds)).replace("-", "").replace("T", "").replace(":", "")
  "log.{digits[..stamp.digits]}"
}

test "files that are named by a time are in the order of their times" (
  stamp: Stamp,
  times: List<UnixTime>,
) {
  given = times.map(seconds => name_at(stamp, seconds))
  oldest_first = times.sorted().map(seconds => name_at(stamp, seconds))
  current: List<Text> = ["log"]
  expect in_order(current + given) == [(oldest_first + current).join(" ")]
}
