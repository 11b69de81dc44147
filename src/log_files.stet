// Reads the lines of one log file.
import ./lines { Line }
import ./rows { Skipped }

pub data LogFile {
  name: Text,
  lines: List<Line> = [],
  skipped: List<Skipped> = [],
  may_be_cut: Bool = false,  // No newline follows the last of the lines.
}

// A line that no newline ends may have been cut in the middle of a character. That half is dropped,
// so that the message is still the start of the whole one, which another file may have.
fn LogFile.add_row(edit self, line_number: Int, row: [u8], has_newline: Bool) {
  rows.read(row, line_number, edit @lines, edit @skipped, (piece, ends_at_zeros) => {
    kept = if has_newline and not ends_at_zeros { piece } else { piece.trim_partial_char() }
    lines.parse(kept.utf8_lossy())
  })
}

// Unlike an export, a plain log may have a byte order mark only at its very start.
pub fn parse(name: Str, contents: [u8]) -> LogFile {
  var file = LogFile { name }, line_number = 1, rest = rows.without_byte_order_mark(contents)
  while rest.cut('\n') is (row, some(after)) {
    file.add_row(line_number, row, has_newline: true)
    line_number += 1
    rest = after
  }

  // What's left had no newline yet when the file was copied, so its logger may have written more.
  finished = file.lines.size
  file.add_row(line_number, rest, has_newline: false)
  file.may_be_cut = file.lines.size > finished
  file
}

pub fn LogFile.cut_line(self) -> Line? {
  if @may_be_cut { @lines.last() } else { none }
}
