// Reads the lines of one log file.
import ./lines { Line }

pub const byte_order_mark = "\u{feff}"

pub data Skipped { line_number: Int, problem: lines.Problem }

pub data LogFile {
  name: Text,
  lines: List<Line> = [],
  skipped: List<Skipped> = [],
  may_be_cut: Bool = false,  // No newline follows the last of the lines.
}

pub fn parse(name: Str, contents: [u8]) -> LogFile {
  var file = LogFile { name }, line_number = 0, next_piece = 0
  text = contents.strip_prefix(byte_order_mark) else contents
  for row in text.split('\n') {
    line_number += 1
    file.may_be_cut = false

    // A power cut leaves zeros in place of lost text, and the next boot writes straight after them.
    for piece in row.split(0) {
      is_whole = text.get(next_piece + piece.size) == some('\n')
      next_piece += piece.size + 1
      if piece.trim().is_empty() { continue }
      kept = if is_whole { piece } else { piece.trim_partial_char() }
      line = lines.parse(kept.utf8_lossy()) catch problem {
        file.skipped.push(Skipped { line_number, problem })
        continue
      }

      file.lines.push(line)
      file.may_be_cut = true
    }
  }

  file
}

pub fn LogFile.cut_line(self) -> Line? {
  if @may_be_cut { @lines.last() } else { none }
}
