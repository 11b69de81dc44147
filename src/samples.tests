// Short ways for tests to write lines and boots.
import json
import time
import ./boots { Boot, BootId }
import ./lines { Line }

pub fn at(timestamp: Str) -> Int {
  (time.parse("{timestamp}Z") else panic("bad sample")).micros()
}

pub fn log_of(rows: [Str]) -> List<Line> {
  rows.map(row => lines.parse(row) catch _ { panic("bad sample") })
}

pub fn boot_of(rows: [Str]) -> Boot { Boot { lines: log_of(rows) } }

// Fills the digits out with zeros.
pub fn boot_id(digits: Str) -> BootId {
  BootId.of(digits.pad_end(32, '0')) else panic("bad sample")
}

// A line of `journalctl -o json`, with times in microseconds. `fields` is the rest of its JSON.
pub fn journal_row(boot: Str, time: Int, uptime: Int, fields: Str) -> Text {
  stamps = "\"__REALTIME_TIMESTAMP\":\"{time}\",\"__MONOTONIC_TIMESTAMP\":\"{uptime}\""
  "\{{stamps},\"_BOOT_ID\":\"{boot_id(boot)}\",{fields}}"
}

// The usual fields of a `journal_row`. Only `kernel` has the kernel's transport.
pub fn logged_by(name: Str, message: Str, pid: Int = 7) -> Text {
  object = json.object()
    .text("_TRANSPORT", if name == "kernel" { "kernel" } else { "syslog" })
    .text("SYSLOG_IDENTIFIER", name)
    .text("_PID", "{pid}")
    .text("MESSAGE", message)
    .finish()

  object[1..object.size - 1]
}

// Joins the rows into a file's contents.
pub fn with_newlines(rows: [Text]) -> Text { rows.map(row => "{row}\n").join("") }
