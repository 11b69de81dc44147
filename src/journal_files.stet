// Reads the entries of one journal export.
import streams
import system
import ./journal_entries { JournalEntry }
import ./rows { Skipped }

pub data Export { entries: List<JournalEntry> = [], skipped: List<Skipped> = [] }

// Unlike in a plain log, any row may begin with a byte order mark, as it does if exports that have
// one were joined. And an entry that was cut isn't JSON, so it's skipped and never completed.
fn Export.add_row(edit self, line_number: Int, row: [u8]) {
  unmarked = rows.without_byte_order_mark(row)
  rows.read(unmarked, line_number, edit @entries, edit @skipped, (piece, _) => {
    journal_entries.parse(piece.utf8_lossy())
  })
}

// Most of an export is fields that aren't needed, so it's read a chunk at a time and never held.
pub fn parse<E>(source: fn() -> List<u8>? fails E) -> Export fails E {
  var export = Export {}, reader = streams.LineReader.new(system.no_limit)
  while reader.next(() => source()) catch streams.LineTooLong(_) { panic("there's no limit") } {
    export.add_row(reader.number, reader.line())
  }

  export
}
