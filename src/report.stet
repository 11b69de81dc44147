// Words the results.
import unicode
import ./endings
import ./history { Entry }
import ./lines { day, minute, second, year }

const hour = 60 * minute

// Shows the two largest units, as in 3d04h.
fn format_length(length: Int) -> Text {
  require length >= 0

  if length >= year {
    return "{length / year}y{(length % year / day).zero_pad(3)}d"
  }

  if length >= day { return "{length / day}d{(length % day / hour).zero_pad(2)}h" }
  if length >= hour {
    return "{length / hour}h{(length % hour / minute).zero_pad(2)}m"
  }

  if length >= minute {
    return "{length / minute}m{(length % minute / second).zero_pad(2)}s"
  }

  "{length / second}.{length % second * 10 / second}s"
}

expect format_length(0) == "0.0s"
expect format_length(minute - 1) == "59.9s"
expect format_length(minute) == "1m00s"
expect format_length(hour + 5 * minute) == "1h05m"
expect format_length(3 * day + 4 * hour) == "3d04h"
expect format_length(57 * year + 18 * day) == "57y018d"

fn boot_table(entries: [Entry]) -> Text {
  var rows: List<List<Text>> = [["BOOT", "RAN", "ENDING", "LAST MESSAGE"]]
  for index, entry in entries {
    rows.push([
      "{index + 1}",
      format_length(entry.boot.uptime()),
      entry.ending.kind.word,
      entry.ending.last_message,
    ])
  }

  unicode.format_table(rows, [:right, :right])
}

fn totals(entries: [Entry]) -> Text {
  counts = endings.Kind.all.map(kind => {
    "{entries.count(entry => entry.ending.kind == kind)} {kind.word}"
  })

  is_open = entries.last()?.ending.kind == some(:unexplained)
  caveat = if is_open { " The last one may still be running." } else { "" }
  "{entries.size.with_noun("boot", "boots")}: {counts.join(", ")}.{caveat}\n"
}

pub fn summary(entries: [Entry]) -> Text {
  if entries.is_empty() { return "No boots.\n" }
  "{boot_table(entries)}\n{totals(entries)}"
}
