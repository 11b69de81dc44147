// Short ways for tests to write lines and boots.
import time
import ./boots { Boot, BootId }
import ./lines { Line }

pub fn at(timestamp: Str) -> Int {
  (time.parse("{timestamp}Z") else panic("bad sample")).micros()
}

pub fn log_of(rows: [Str]) -> List<Line> {
  rows.map(row => lines.parse(row) catch _ { panic("bad sample") })
}

pub fn boot_of(rows: [Str]) -> Boot { Boot { lines: log_of(rows) } }

// Fills the digits out with zeros.
pub fn boot_id(digits: Str) -> BootId {
  BootId.of(digits.pad_end(32, '0')) else panic("bad sample")
}
