fn messages(contents: [u8]) -> List<Text> { parse("log", contents).lines.map(line => line.message) }

const stamp = "1970-01-01T00:00:01Z [1]"

expect messages("\u{feff}{stamp} a\r\n\n \n{stamp} b") == ["a", "b"]
expect messages("{stamp} cut sho\0\0\0{stamp} next boot\n") == ["cut sho", "next boot"]
expect messages(concat([stamp, " a", [0xff], "b\n"])) == ["a\u{fffd}b"]
expect messages(concat([stamp, " caf", [0xe9], "\n"])) == ["caf\u{fffd}"]
expect messages(concat(["\n{stamp} a", [0xc3, 0, 0], "{stamp} b", [0xc3]])) == ["a", "b"]

test "a byte that isn't UTF-8 is marked wherever it is in a whole line" (
  before: Bool,
  after: Bool,
) {
  byte = u8(each(0x80..=0xff))
  (left, right) = (if before { "a" } else { "" }, if after { "b" } else { "" })
  expect messages(concat([stamp, " ", left, [byte], right, "\n"])) == ["{left}\u{fffd}{right}"]
}

test "lines that can't be read are skipped and listed" {
  file = parse("log", "{stamp} a\n\nnonsense\n1970-01-01T00:00:01Z b\n{stamp} c\n")
  expect file.lines.size == 2
  expect file.skipped == [
    Skipped { line_number: 3, problem: :no_calendar_time },
    Skipped { line_number: 4, problem: :no_uptime },
  ]
}

test "a byte order mark after the start of a plain log gets its line skipped" {
  expect parse("log", "{stamp} a\n\u{feff}{stamp} b\n").skipped
    == [Skipped { line_number: 2, problem: :no_calendar_time }]
}

test "the last line may be cut just if no newline follows it" {
  expect parse("log", "{stamp} a\n{stamp} b{each("", "\0\0", "\0junk")}").may_be_cut
  expect not parse("log", "{stamp} a{each("\n", "\0\n", "\n ", "\n\0", "\njunk")}").may_be_cut
}
