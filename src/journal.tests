import ./samples { boot_id }

fn gather_files(files: [List<JournalEntry>]) -> Gathered {
  var journal = Journal.new()
  for entries in files { journal.add_file(entries) }
  journal.gather()
}

// With so few values, entries often tie or repeat.
type Few = Int where 0 <= it <= 2
data Drawn { boot: Few, time: Few, minutes: Few, is_banner: Bool }

fn Drawn.entry(self) -> JournalEntry {
  message = if @is_banner { "kernel: Linux version 6" } else { "app[7]: a" }
  line = Line { calendar: @time * lines.year, uptime: @minutes * lines.minute, message }
  JournalEntry { boot_id: boot_id("{@boot}"), line }
}

test "a boot has each entry with its ID once, by uptime and then as first read" (
  files: List<List<Drawn>>,
) {
  var expected = List<List<Line>>.filled(3, [])
  for minutes in 0..3 {
    for drawn in files.flatten() {
      if drawn.minutes == minutes { expected[drawn.boot].push_unique(drawn.entry().line) }
    }
  }

  found = gather_files(files.map(file => file.map(drawn => drawn.entry()))).boots
  expect found.size == expected.count(own => not own.is_empty())
  for boot, own in expected {
    expect own.is_empty() or found.has(Boot { id: boot_id("{boot}"), lines: own })
  }
}

// Each digit is the same line of that boot.
fn order_of(files: [Text]) -> (Text, Bool) {
  gathered = gather_files(files.map(file => file.char_list().map(digit => {
    JournalEntry {
      boot_id: boot_id("{digit}"),
      line: Line { calendar: 0, uptime: 0, message: "a" },
    }
  })))

  (gathered.boots.map(boot => "{(boot.id else "?").first_bytes(1)}").join(""), gathered.files_agree)
}

expect order_of([]) == ("", true)
expect order_of(["2121"]) == ("21", true)
expect order_of(["1", "2", "21"]) == ("21", true)
expect order_of(["4", "34", "12", "21"]) == ("4312", false)
