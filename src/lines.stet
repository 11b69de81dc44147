// Reads log lines, which look like `2027-01-05T10:00:00Z [12.345678] message`.
import time

// All times and lengths of time are in microseconds.
pub const second = 1_000_000
pub const minute = 60 * second
pub const day = 24 * 60 * minute
pub const year = 365 * day

// What a calendar clock showed, counted from 1970. RFC 3339 has the years 0 to 9999.
pub type Reading = Int where time.min_millis * 1000 <= it < (time.max_millis + 1) * 1000

// The time since startup. A billion seconds or more is a Unix time in the wrong column.
pub type Uptime = Int where 0 <= it < 1_000_000_000 * second

pub data Line { calendar: Reading, uptime: Uptime, message: Text }

// Equal for identical lines. It borrows the message, so that a set of lines needn't copy them.
pub type LineKey = (Int, Int, Str)

pub fn Line.key(self) -> LineKey { (@calendar, @uptime, @message[..]) }

pub table Problem  | message: Str {
  no_calendar_time | "expected a time such as 2027-01-05T10:00:00Z"
  no_uptime        | "expected the seconds since startup after the time"
  not_an_object    | "expected a JSON object, as journalctl -o json prints"
  no_realtime      | "expected __REALTIME_TIMESTAMP, a string of microseconds before the year 10000"
  no_monotonic     | "expected __MONOTONIC_TIMESTAMP, a string of microseconds under a billion seconds"
  no_boot_id       | "expected _BOOT_ID, a string of 32 lowercase hex digits"
}

pub const blank = ascii_set(" \t")

// Returns the first word, and what follows the blanks after it.
pub fn cut_word(text: Str) -> (Str, Str) {
  end = text.find_in(blank) else text.size
  (text[..end], text[end..].trim_start())
}

// A time with no offset is read as UTC.
fn parse_calendar(text: Str) -> Reading? {
  moment = try (time.parse(text) else time.parse("{text}Z"))
  Reading.of(moment.micros())
}

// Digits past the sixth place are dropped.
fn parse_seconds(text: Str) -> Uptime? {
  (whole, fraction) = text.cut('.')
  seconds = try u32.of(try whole.parse_digits(10))
  var micros = Int(seconds) * second, place = second
  if fraction is some(digits) {
    if digits.is_empty() { return none }
    for digit in digits.bytes {
      place /= 10
      micros += place * (try digit.to_digit(10))
    }
  }

  Uptime.of(micros)
}

// Returns the uptime that the text begins with, and the message after it.
fn cut_uptime(text: Str) -> (Uptime, Str)? {
  if text.strip_prefix("[") is some(inside) {
    (number, message) = inside.cut(']')
    return (try parse_seconds(number.trim()), (try message).trim_start())
  }

  // With nothing after it, the number may have been cut short, which would look like a restart.
  (number, message) = cut_word(text)
  if number.size == text.size { return none }
  (try parse_seconds(number), message)
}

pub fn parse(text: Str) -> Line {
  // The date is followed by a T or a space, and then by the time of day.
  line = text.trim_start()
  date_size = if line.get(10) == some(' ') { 11 } else { 0 }
  (time_of_day, rest) = cut_word(line[date_size..])
  calendar = parse_calendar(line[..date_size + time_of_day.size]) else fail Problem.no_calendar_time
  (uptime, message) = cut_uptime(rest) else fail Problem.no_uptime
  Line { calendar, uptime, message: message.trim_end() }
}

pub fn format_uptime(uptime: Uptime) -> Text { "{uptime / second}.{(uptime % second).zero_pad(6)}" }
