// Reads the entries of one journal export.
import streams
import system
import ./journal_entries { JournalEntry }
import ./log_files { Skipped }

pub data Export { entries: List<JournalEntry> = [], skipped: List<Skipped> = [] }

fn Export.add_row(edit self, line_number: Int, row: [u8]) {
  // As in a plain log, the zeros that a power cut leaves end a line.
  for piece in (row.strip_prefix(log_files.byte_order_mark) else row).split(0) {
    if piece.trim().is_empty() { continue }
    entry = journal_entries.parse(piece.utf8_lossy()) catch problem {
      @skipped.push(Skipped { line_number, problem })
      continue
    }

    @entries.push(entry)
  }
}

// Most of an export is fields that aren't needed, so it's read a chunk at a time and never held.
pub fn parse<E>(source: fn() -> List<u8>? fails E) -> Export fails E {
  var export = Export {}, rows = streams.LineReader.new(system.no_limit)
  while rows.next(() => source()) catch streams.LineTooLong(_) { panic("there's no limit") } {
    export.add_row(rows.number, rows.line())
  }

  export
}
