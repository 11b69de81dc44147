test "each way to write a line" {
  text = each(
    "1970-01-01T00:01:00Z [12.5] a  b",
    "1970-01-01T00:01:00Z [   12.500000] a  b",
    "1970-01-01T01:01:00.000+01:00 12.5 a  b",
    "1970-01-01T01:01:00+0100\t12.5000009\ta  b \r",
    "  1970-01-01 00:01:00 12.5 a  b",
  )
  expect parse(text) == Line { calendar: minute, uptime: 12_500_000, message: "a  b" }
}

test "a line needs a calendar time" {
  text =
    each("", "hello", "Jan  5 10:00:00 [1] a", "2027-02-30T00:00:00Z [1] a", "2027-01-05 [1] a")
  expect parse(text) fails :no_calendar_time
}

test "a line needs an uptime" {
  rest =
    each("", "a", "[1", "[] a", "-1 a", "1. a", ".5 a", "1e3 a", "1.2.3 a", "12", "1799143200 a")
  expect parse("2027-01-05T10:00:00Z {rest}") fails :no_uptime
}

test "a line reads back" (calendar: Reading, uptime: Uptime, message: Text) {
  moment = Moment.checked_from_micros(calendar) else panic("a reading is a moment")
  expect parse("{moment} [{format_uptime(uptime)}] {message}")
    == Line { calendar, uptime, message: message.trim() }
}

test "no text causes a panic" (before: Text, after: Text) {
  _ = parse(before) catch _ {}
  _ = parse("2027-01-05{after}") catch _ {}
  _ = parse("2027-01-05T10:00:00Z {after}") catch _ {}
}
