// Words the results.
import printf
import time
import unicode
import ./chatter { is_ignored }
import ./clock { Period }
import ./endings
import ./history { Entry, History }
import ./lines { day, minute, second, year }
import ./loops
import ./overlap { Doubt }
import ./phrases { Phrases }
import ./rotation { Gap }
import ./timeline { Bounds }

const hour = 60 * minute

// Shows the two largest units, as in 3d04h.
fn format_length(length: Int) -> Text {
  require length >= 0

  if length >= year {
    return "{length / year}y{(length % year / day).zero_pad(3)}d"
  }

  if length >= day { return "{length / day}d{(length % day / hour).zero_pad(2)}h" }
  if length >= hour {
    return "{length / hour}h{(length % hour / minute).zero_pad(2)}m"
  }

  if length >= minute {
    return "{length / minute}m{(length % minute / second).zero_pad(2)}s"
  }

  "{length / second}.{length % second * 10 / second}s"
}

expect format_length(0) == "0.0s"
expect format_length(minute - 1) == "59.9s"
expect format_length(minute) == "1m00s"
expect format_length(hour + 5 * minute) == "1h05m"
expect format_length(3 * day + 4 * hour) == "3d04h"
expect format_length(57 * year + 18 * day) == "57y018d"

fn to_moment(micros: Int) -> Moment {
  Moment.checked_from_micros(micros) else panic("the dates and the total uptime are limited")
}

// Rounds down to the second.
fn format_time(micros: Int) -> Text { "{time.format_ms(to_moment(micros)).cut('.').0}Z" }

// Rounds outward, so that the bounds still hold.
fn format_bounds(bounds: Bounds) -> Text {
  earliest = bounds.earliest.map(start => format_time(start)) else "?"
  latest = bounds.latest.map(start => format_time(start + second - 1)) else "?"
  "{earliest}..{latest}"
}

expect format_bounds(Bounds {}) == "?..?"

expect format_bounds(Bounds { earliest: -1, latest: 1 })
  == "1969-12-31T23:59:59Z..1970-01-01T00:00:01Z"

fn format_message(message: Str) -> Text { printf.replace_control_chars(message.replace("\t", " ")) }

fn describe_start(entry: Entry) -> Text {
  match entry.start() {
    :exact(start) => format_time(start)
    :between(bounds) => format_bounds(bounds)
  }
}

fn describe_clock(entry: Entry) -> Text {
  match entry.dating {
    :dated(anchor) => {
      change = clock.correction(entry.boot, anchor) else return "unconfirmed"
      "corrected {if change < 0 { "-" } else { "+" }}{format_length(change.abs())}"
    }
    :never_set(_) => "never set"
    :contradicted(_) => "contradicted"
  }
}

fn boot_table(entries: [Entry]) -> Text {
  var rows: List<List<Text>> = [["BOOT", "STARTED", "RAN", "CLOCK", "ENDING", "LAST MESSAGE"]]
  for index, entry in entries {
    rows.push([
      "{index + 1}",
      describe_start(entry),
      format_length(entry.boot.uptime()),
      describe_clock(entry),
      entry.ending.kind.word,
      format_message(entry.ending.last_message),
    ])
  }

  if entries.all(entry => entry.boot.id is none) {
    return unicode.format_table(rows, [:right, :left, :right])
  }

  rows[0].insert(1, "ID")
  for index, entry in entries { rows[index + 1].insert(1, entry.boot.id else "") }
  unicode.format_table(rows, [:right, :left, :left, :right])
}

// Numbers the boots from 1, and writes those in a row as a range.
fn format_boots(positions: [Size]) -> Text {
  var ranges = List<Text>(), first = 0
  for index, position in positions {
    if positions.get(index + 1) == some(position + 1) { continue }
    from = positions[first] + 1
    ranges.push(if first == index { "{from}" } else { "{from}-{position + 1}" })
    first = index + 1
  }

  ranges.join(",")
}

expect format_boots([0, 1, 2, 4, 6, 7]) == "1-3,5,7-8"

fn describe_loops(groups: [loops.Group]) -> Text {
  if groups.is_empty() { return "No crash loops.\n" }
  var text = "Crash loops, by last message:\n"
  for group in groups {
    text.add("  {format_message(group.message)}\n")
    for members in group.loops {
      text.add("    {members.size} boots: {format_boots(members)}\n")
    }
  }

  text
}

fn totals(entries: [Entry]) -> Text {
  counts = endings.Kind.all.map(kind => {
    "{entries.count(entry => entry.ending.kind == kind)} {kind.word}"
  })

  is_open = entries.last()?.ending.kind == some(:unexplained)
  caveat = if is_open { " The last one may still be running." } else { "" }
  "{entries.size.with_noun("boot", "boots")}: {counts.join(", ")}.{caveat}\n"
}

fn describe_belief(believable: Period) -> Text {
  from = time.date(to_moment(believable.from))
  to = time.date(to_moment(believable.to))
  "Clocks that showed a date before {from} or after {to} weren't believed.\n"
}

pub fn summary(past: History) -> Text {
  if past.entries.is_empty() { return "No boots.\n" }
  footer = totals(past.entries) + describe_belief(past.believable)
  "{boot_table(past.entries)}\n{describe_loops(past.loops)}\n{footer}"
}

// A star marks a time that was worked out, and isn't the one that the line was written with.
fn describe_line_time(entry: Entry, index: Size) -> Text {
  match entry.time_of(index) {
    :exact(written_at) => {
      mark = if written_at == entry.boot.lines[index].calendar { "" } else { "*" }
      "{time.format_ms(to_moment(written_at))}{mark}"
    }
    :between(bounds) => format_bounds(bounds)
  }
}

fn describe_line(position: Size, entry: Entry, index: Size) -> Text {
  line = entry.boot.lines[index]
  when = describe_line_time(entry, index).pad_end("0000-00-00T00:00:00.000Z*".size)
  "{position + 1} {when} [{lines.format_uptime(line.uptime)}] {format_message(line.message)}\n"
}

// Passes `add` each line of the log that isn't ignored, with its boot's number and its true time.
pub fn dated_lines<E>(entries: [Entry], phrases: Phrases, add: fn([u8]) fails E) {
  // No ignored line gets a row, and each row has its own boot's number.
  claim before describe_line(position, entry, index) {
    position < entries.size
      and entry == entries[position]
      and index < entry.boot.lines.size
      and not is_ignored(entry.boot.lines[index].message, phrases)
  }

  // The rows are in the order of the boots and their lines, so none comes twice.
  claim before describe_line(position, _, index) {
    every describe_line(earlier_position, _, earlier_index) returned _ {
      earlier_position < position or (earlier_position == position and earlier_index < index)
    }
  }

  // Every other line gets one.
  claim if succeeds {
    every position, entry in entries {
      every index, line in entry.boot.lines {
        is_ignored(line.message, phrases) or describe_line(position, _, index) called
      }
    }
  }

  for position, entry in entries {
    for index, line in entry.boot.lines {
      if not is_ignored(line.message, phrases) { add(describe_line(position, entry, index)) }
    }
  }
}

pub fn describe_gap(gap: Gap) -> Text {
  "a rotation is missing between {gap.older} and {gap.newer}, so two boots may pass for one"
}

pub fn describe_doubt(doubt: Doubt) -> Text {
  match doubt {
    :counted_once(name, count) => "{name}: took {count.with_noun("line", "lines")} for overlap, but two boots may have logged the same"
    :kept_twice(name) => "{name}: kept, though it may repeat lines of an earlier file"
    :misaligned(name, line) => "{name}: shares a line at {format_time(line.calendar)} with a file that it doesn't line up with, so boots may be listed twice"
    :repeated(name, line) => "{name}: its line at [{lines.format_uptime(line.uptime)}] was kept from another file too, so boots may be listed twice"
  }
}
