import ./boots { Boot }
import ./endings
import ./phrases { Phrases }
import ./samples { journal_row }

const id = "0123456789abcdef0123456789abcdef"

fn plain_row() -> Text { journal_row(id, 2, 1, `"A":0`) }

// These put any JSON at all in place of one of the plain row's values.
fn with_time(value: Str) -> Text { plain_row().replace(`"2"`, value) }
fn with_uptime(value: Str) -> Text { plain_row().replace(`"1"`, value) }
fn with_boot_id(value: Str) -> Text { plain_row().replace(json.quote(id), value) }

fn entry_with(fields: Str) -> JournalEntry { parse(journal_row(id, 2, 1, fields)) }

fn message_with(fields: Str) -> Text { entry_with(fields).line.message }

expect parse(plain_row())
  == JournalEntry { boot_id: id, line: Line { calendar: 2, uptime: 1, message: "unknown[?]:" } }

test "a line has to be one JSON object" {
  row = plain_row()
  text = each("", "hello", "null", "5", `"a"`, "[{row}]", row + row, row.trim_suffix("}"))
  expect parse(text) fails :not_an_object
}

test "the time and the uptime have to be strings of digits" {
  value = each("5", "null", `["5"]`, `""`, `"-5"`, `"+5"`, `" 5"`, `"5.0"`, `"5e3"`, `"5_0"`, `"٥"`)
  expect parse(with_time(value)) fails :no_realtime
  expect parse(with_uptime(value)) fails :no_monotonic
}

test "an entry's time and uptime have the same limits as in a plain log" {
  line = parse(journal_row(id, 253_402_300_799_999_999, 999_999_999_999_999, `"A":0`)).line
  expect line == lines.parse("9999-12-31T23:59:59.999999Z [999999999.999999] unknown[?]:")
  expect parse(with_time(`"253402300800000000"`)) fails :no_realtime
  expect parse(with_time(`"18446744073709551617"`)) fails :no_realtime
  expect parse(with_uptime(`"1000000000000000"`)) fails :no_monotonic
  padded = with_time(`"000000000000000000000000000002"`).replace(`"1"`, `"01"`)
  expect parse(padded) == parse(plain_row())
}

test "a boot ID is 32 lowercase hex digits" {
  text = each("", id[1..], "{id}0", id.upper_ascii(), id.replace("f", "g"), id.replace("0", "-"))
  expect parse(with_boot_id(json.quote(text))) fails :no_boot_id
}

expect parse(plain_row().replace("__REALTIME", "_SOURCE_REALTIME")) fails :no_realtime
expect parse(plain_row().replace("__MONOTONIC", "_SOURCE_MONOTONIC")) fails :no_monotonic
expect parse(plain_row().replace("_BOOT_ID", "_MACHINE_ID")) fails :no_boot_id

test "an entry's unknown fields are ignored, whatever they hold" {
  deep = "[".repeat(200) + "]".repeat(200)
  more = each(`"A":{"MESSAGE":"a"}`, `"A":1,"A":2`, `"A":1e999`, `"message":"a"`, "\"A\":{deep}")
  expect entry_with(more) == parse(plain_row())
}

expect message_with(`"MESSAGE":" \t\na\n\nb\tc \n"`) == "unknown[?]: a  b\tc"
expect message_with(`"MESSAGE":"a\r\n"`) == "unknown[?]: a\r"
expect message_with(`"MESSAGE":"caf\u00e9 \ud83d"`) == "unknown[?]: café \u{fffd}"
expect message_with(`"MESSAGE":[10,195,169,10,0,255,195,32]`) == "unknown[?]: é \0\u{fffd}\u{fffd}"
expect message_with(`"MESSAGE":"a","MESSAGE":"b"`) == "unknown[?]: b"

test "a message that's blank, or is neither a string nor an array of bytes, is empty" {
  value = each(`" \n"`, "null", "97", `{}`, "[]", "[97,256]", "[-1]", "[97.5]", `["97"]`, "[[97]]")
  expect message_with("\"MESSAGE\":{value}") == "unknown[?]:"
}

expect message_with(`"_TRANSPORT":"kernel","SYSLOG_IDENTIFIER":"kernel","_PID":"1"`) == "kernel:"
expect message_with(`"_TRANSPORT":"kernel","_COMM":"kernel"`) == "kernel[?]:"
expect message_with(`"_TRANSPORT":["kernel"],"SYSLOG_IDENTIFIER":"kernel"`) == "kernel[?]:"
expect message_with(`"_COMM":"b","SYSLOG_IDENTIFIER":" é\t\n:[]"`) == "_é___[][?]:"
expect message_with(`"SYSLOG_PID":"1","_PID":"007"`) == "unknown[007]:"
expect message_with(`"_PID":"-1","SYSLOG_PID":"1x"`) == "unknown[?]:"

test "a field that isn't a non-empty string is missing" {
  value = each(`""`, "null", "7", "[55]", `["7","8"]`)
  fields = "\"SYSLOG_IDENTIFIER\":{value},\"_PID\":{value}"
  expect message_with(fields + `,"_COMM":"app","SYSLOG_PID":"9"`) == "app[9]:"
}

// Pieces from which a program might try to make up one of the kernel's lines.
table Piece       | text: Str {
  kernel          | "kernel"
  tag             | "kernel:"
  panic           | "Kernel panic"
  oops            | "Oops:"
  seconds         | "[4.0]"
  priority        | "kern.emerg"
  colon           | ":"
  space           | " "
  tab             | "\t"
  newline         | "\n"
  carriage_return | "\r"
  form_feed       | "\u{c}"
}

fn joined(pieces: [Piece]) -> Text { json.quote(pieces.map(piece => piece.text).join("")) }

test "no name or message makes a crash of an entry that isn't the kernel's" (
  name: List<Piece>,
  pid: List<Piece>,
  message: List<Piece>,
) {
  transport = each("null", `"syslog"`, `"stdout"`, `"Kernel"`, `["kernel"]`)
  source = "\"{each("SYSLOG_IDENTIFIER", "_COMM")}\":{joined(name)},\"SYSLOG_PID\":{joined(pid)}"
  entry = entry_with("\"_TRANSPORT\":{transport},{source},\"MESSAGE\":{joined(message)}")
  expect endings.decide(Boot { lines: [entry.line] }, Phrases {}).kind == :unexplained
}
