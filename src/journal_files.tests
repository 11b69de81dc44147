import ./samples { journal_row, logged_by }

// The chunks end in the middle of lines and of characters.
fn read(contents: [u8]) -> Export {
  var chunks = contents.chunks(3)
  parse(() => chunks.next().map(chunk => copy chunk))
}

fn messages(contents: [u8]) -> List<Text> { read(contents).entries.map(each => each.line.message) }

fn app_row(message: Str) -> Text { journal_row("a", 0, 0, logged_by("app", message)) }

expect read("\u{feff}\n \t\r\n\0\0\n") == Export {}
expect messages("\u{feff}{app_row("é")}\r\n\n {app_row("b")}") == ["app[7]: é", "app[7]: b"]
expect messages(app_row("a~b").bytes.replace("~", [0xff])) == ["app[7]: a\u{fffd}b"]

test "lines that can't be read are skipped and listed" {
  export =
    read("{app_row("a")}\n\n\{}\n{app_row("cut")[..90]}\0\0{app_row("b")}\n{app_row("cut")[..90]}")
  expect export.entries.map(entry => entry.line.message) == ["app[7]: a", "app[7]: b"]
  expect export.skipped == [
    Skipped { line_number: 3, problem: :no_realtime },
    Skipped { line_number: 4, problem: :not_an_object },
    Skipped { line_number: 5, problem: :not_an_object },
  ]
}

test "half a character isn't dropped from an export, so its entry is skipped" {
  expect read(concat([app_row("a"), [0xc3]]))
    == Export { skipped: [Skipped { line_number: 1, problem: :not_an_object }] }
}
