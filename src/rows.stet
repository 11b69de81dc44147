// The steps that reading a plain log and a journal export share. A row is all that lies between two
// newlines. Each reader says where it differs from the other.
import ./lines { Problem }

pub data Skipped { line_number: Int, problem: Problem }

const byte_order_mark = "\u{feff}"

pub fn without_byte_order_mark(text: [u8]) -> [u8] { text.strip_prefix(byte_order_mark) else text }

// Adds what the row holds to `found`, and notes what can't be parsed. A power cut leaves zeros in
// place of lost text, and the next boot writes straight after them, so a row may hold several
// lines. `parse` gets each that isn't blank, and whether zeros ended it.
pub fn read<T: Owned>(
  row: [u8],
  line_number: Int,
  edit found: List<T>,
  edit skipped: List<Skipped>,
  parse: fn([u8], Bool) -> T fails Problem,
) {
  var rest: [u8]? = row
  while rest is some(unread) {
    (piece, after_zero) = unread.cut(0)
    rest = after_zero
    if piece.trim().is_empty() { continue }
    parsed = parse(piece, after_zero is not none) catch problem {
      skipped.push(Skipped { line_number, problem })
      continue
    }

    found.push(parsed)
  }
}
