fn in_order(names: [Text]) -> List<Text> {
  families(names).map(group => group.map(index => names[index]).join(" "))
}

expect in_order(["log", "log.1", "log.10.gz", "log.2.gz"]) == ["log.10.gz log.2.gz log.1 log"]
expect in_order(["a.log", "a.log.old"]) == ["a.log.old a.log"]
expect in_order(["log", "log-20270102", "log-20261231.gz"]) == ["log-20261231.gz log-20270102 log"]
expect in_order(["log", "log.2027-01-02", "log.20270101"]) == ["log.20270101 log.2027-01-02 log"]

expect in_order(["b/log", "b/log.1", "a/log", "-", "été.txt"])
  == ["b/log.1 b/log", "a/log", "-", "été.txt"]

test "every file is in one family" (names: List<Text>) {
  expect families(names).flat_map(group => group).sorted() == List.filled_by(names.size, at => at)
}
