// Reads the lines of one log file.
import ./lines { Line }

const byte_order_mark = "\u{feff}"

pub data Skipped { line_number: Int, problem: lines.Problem }

pub data LogFile { name: Text, lines: List<Line> = [], skipped: List<Skipped> = [] }

pub fn parse(name: Str, contents: [u8]) -> LogFile {
  var file = LogFile { name }, line_number = 0
  text = contents.strip_prefix(byte_order_mark) else contents
  for row in text.split('\n') {
    line_number += 1

    // A power cut leaves zeros in place of lost text, and the next boot writes straight after them.
    for piece in row.split(0) {
      if piece.trim().is_empty() { continue }
      line = lines.parse(piece.trim_partial_char().utf8_lossy()) catch problem {
        file.skipped.push(Skipped { line_number, problem })
        continue
      }

      file.lines.push(line)
    }
  }

  file
}
