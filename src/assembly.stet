// Makes one log out of the files that the user named.
import ./boots
import ./eras
import ./lines { Line }
import ./log_files { LogFile }
import ./matching { holds_run }
import ./overlap { Doubt, Piece, has_run }
import ./rotation

pub data Assembled { log: List<Line>, doubts: List<Doubt> }

// Says whether all of the file's lines are in the log, one straight after another.
spec fn holds_file(log: [Line], file: LogFile) -> Bool {
  any at in 0..=log.size {
    at + file.lines.size <= log.size and log_files.are_lines_of(file, log[at..at + file.lines.size])
  }
}

// Each log's rotations are joined first. Then a set that was copied on another day can be placed as
// a whole, though only some of its files overlap the others.
pub fn assemble(
  take files: List<LogFile>,
  limits: eras.Limits,
  restored: [Text],
  keeps_order: Bool,
) -> Assembled {
  // Whatever the files are called, and however they overlap, no line of any of them is lost.
  claim every file in old files { holds_file(result.log, file) }

  log_files.complete_cut_lines(edit files)
  spec whole = files
  believable =
    eras.overlap_period(files.flat_map(file => boots.split(file.lines)), limits, restored)
  families = if keeps_order {
    [List.filled_by(files.size, index => Size(index))]
  } else {
    rotation.families(files.map(file => file.name))
  }

  var doubts = List<Doubt>(), joined = List<Piece>()
  for count, family in families {
    invariant every done in families[..count] {
      every at in done { at < whole.size and has_run(joined, whole[at].lines) }
    }

    var pieces = List<Piece>()
    for taken, index in family {
      invariant every at, file in whole {
        files[at].lines == file.lines or has_run(joined, file.lines) or has_run(pieces, file.lines)
      }

      invariant every at in family[..taken] {
        at < whole.size and (has_run(joined, whole[at].lines) or has_run(pieces, whole[at].lines))
      }

      prove every file in files { holds_run(file.lines, file.lines) } by {
        matching.holds_itself(file.lines)
      }

      pieces.push(Piece { name: files[index].name, lines: replace(edit files[index].lines, []) })
    }

    name = (pieces.first() else continue).name
    spec parts = pieces
    lines = overlap.merge(pieces, believable, restored, edit doubts)
    prove every file in whole {
      if has_run(parts, file.lines) { holds_run(lines, file.lines) }
    }

    joined.push(Piece { name, lines })
  }

  spec parts = joined
  log = overlap.merge(joined, believable, restored, edit doubts)
  prove every file in whole { holds_run(log, file.lines) } by {
    overlap.holds_their_runs(log, parts, file.lines)
  }

  Assembled { log, doubts }
}
