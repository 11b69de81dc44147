// Reads the lines of one log file.
import ./landmarks { Landmarks }
import ./lines { Line }

pub const byte_order_mark = "\u{feff}"

pub data Skipped { line_number: Int, problem: lines.Problem }

pub data LogFile {
  name: Text,
  lines: List<Line> = [],
  skipped: List<Skipped> = [],
  may_be_cut: Bool = false,  // No newline follows the last of the lines.
}

pub fn parse(name: Str, contents: [u8]) -> LogFile {
  var file = LogFile { name }, line_number = 0, next_piece = 0
  text = contents.strip_prefix(byte_order_mark) else contents
  for row in text.split('\n') {
    line_number += 1
    file.may_be_cut = false

    // A power cut leaves zeros in place of lost text, and the next boot writes straight after them.
    for piece in row.split(0) {
      is_whole = text.get(next_piece + piece.size) == some('\n')
      next_piece += piece.size + 1
      if piece.trim().is_empty() { continue }
      kept = if is_whole { piece } else { piece.trim_partial_char() }
      line = lines.parse(kept.utf8_lossy()) catch problem {
        file.skipped.push(Skipped { line_number, problem })
        continue
      }

      file.lines.push(line)
      file.may_be_cut = true
    }
  }

  file
}

fn LogFile.cut_line(self) -> Line? {
  if @may_be_cut { @lines.last() } else { none }
}

spec fn continues(cut: Line, whole: Line) -> Bool {
  whole.calendar == cut.calendar
    and whole.uptime == cut.uptime
    and cut.message.bytes.is_prefix_of(whole.message.bytes)
}

// Says whether these are the file's lines. If its last one may be cut, that one may be longer.
pub spec fn are_lines_of(file: LogFile, found: [Line]) -> Bool {
  found.size == file.lines.size and every at, line in file.lines {
    found[at] == line or (file.may_be_cut and at == found.size - 1 and continues(line, found[at]))
  }
}

// Finds the whole of a file's last line in another file, after the same line as before it.
fn find_completion(cut: [Line], whole: [Line]) -> Line? {
  claim if result is some(line) { cut.last() is some(last) and continues(last, line) }

  last = try cut.last()
  for index, line in whole {
    if line.calendar != last.calendar or line.uptime != last.uptime { continue }
    follows_same_line = index == 0 or cut.size == 1 or whole[index - 1] == cut[cut.size - 2]
    is_longer = line.message.size > last.message.size and line.message.starts_with(last.message)
    if follows_same_line and is_longer { return line }
  }

  none
}

// A file that was copied while it was being written ends in half a line, which would hide its
// overlap with the file that has all of it.
pub fn complete_cut_lines(edit files: List<LogFile>) {
  claim files.size == (old files).size
  claim every at, file in old files { are_lines_of(file, files[at].lines) }

  cut_lines = Set.of(files.filter_map(file => file.cut_line().map(line => landmarks.stamp(line))))
  found = files.map(file => Landmarks(file.lines, cut_lines))
  for index in 0..files.size {
    cut = files[index].cut_line() else continue
    for other in 0..files.size {
      if other == index or found[other].find(cut) is none { continue }
      line = find_completion(files[index].lines, files[other].lines) else continue
      _ = files[index].lines.pop()
      files[index].lines.push(line)
    }
  }
}
