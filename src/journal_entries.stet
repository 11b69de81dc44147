// Reads one entry of the systemd journal, which is a line that `journalctl -o json` printed.
import json
import ./boots { BootId }
import ./lines { Line, Problem, Reading, Uptime }
import ./messages

// The line's message has its tag in front.
pub data JournalEntry { boot_id: BootId, line: Line }

// No field that's ignored may get its entry refused.
const any_object = json.Options { allow_duplicates: true, keep_deeper_raw: true }

fn field(entry: json.Node, name: Str) -> Str? {
  text = try entry.at(name).as_text()
  if text.is_empty() { none } else { text }
}

fn digits_field(entry: json.Node, name: Str) -> Str? {
  text = try field(entry, name)
  if messages.is_digits(text) { text } else { none }
}

fn micros_field(entry: json.Node, name: Str) -> Int? { (try field(entry, name)).parse_digits(10) }

// journalctl prints a message as an array of its bytes unless it's all printable UTF-8.
fn read_message(value: json.Node) -> Text? {
  if value.as_text() is some(text) { return text }
  var bytes = List<u8>()
  for item in try value.as_list() { bytes.push(try u8.of(try item.as_int())) }
  bytes.utf8_lossy()
}

// A program chooses its own name, so the name mustn't be able to end the tag and begin a message.
fn program_tag(name: Str, pid: Str) -> Text {
  claim if messages.has_no_separator(pid) { messages.is_program_tag(result) }

  var tag = ""
  for char in name.chars {
    tag.push_char(if char is ' ' | '\t' | '\n' | ':' { '_' } else { char })
  }

  "{tag}[{pid}]:"
}

// Any program can call itself `kernel`, but only journald sets the transport.
fn tag(entry: json.Node) -> Text {
  claim field(entry, "_TRANSPORT") == some("kernel") or messages.is_program_tag(result)

  identifier = field(entry, "SYSLOG_IDENTIFIER")
  if identifier == some("kernel") and field(entry, "_TRANSPORT") == some("kernel") {
    return "kernel:"
  }

  program_tag(
    identifier else field(entry, "_COMM") else "unknown",
    digits_field(entry, "_PID") else digits_field(entry, "SYSLOG_PID") else "?",
  )
}

fn tagged_message(entry: json.Node) -> Text {
  // Whatever its name or message, any other entry has a tag that can't pass for the kernel's.
  claim field(entry, "_TRANSPORT") == some("kernel") or messages.has_program_tag(result)

  flat = (read_message(entry.at("MESSAGE")) else "").replace("\n", " ")
  message = flat.trim_chars(lines.blank)
  if message.is_empty() { tag(entry) } else { "{tag(entry)} {message}" }
}

pub fn parse(text: Str) -> JournalEntry {
  document = json.parse_with(text, any_object) catch _ { fail Problem.not_an_object }
  entry = document.root()
  if entry.as_object() is none { fail Problem.not_an_object }

  realtime = micros_field(entry, "__REALTIME_TIMESTAMP") else fail Problem.no_realtime
  calendar = Reading.of(realtime) else fail Problem.no_realtime
  monotonic = micros_field(entry, "__MONOTONIC_TIMESTAMP") else fail Problem.no_monotonic
  uptime = Uptime.of(monotonic) else fail Problem.no_monotonic
  boot_id = BootId.of(field(entry, "_BOOT_ID") else "") else fail Problem.no_boot_id
  JournalEntry { boot_id, line: Line { calendar, uptime, message: tagged_message(entry) } }
}
