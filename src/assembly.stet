// Makes one log out of the files that the user named.
import ./boots
import ./eras
import ./lines { Line }
import ./log_files { LogFile }
import ./overlap { Doubt, Piece }
import ./rotation

pub data Assembled { log: List<Line>, doubts: List<Doubt> }

// Each log's rotations are joined first. Then a set that was copied on another day can be placed as
// a whole, though only some of its files overlap the others.
pub fn assemble(
  take files: List<LogFile>,
  limits: eras.Limits,
  restored: [Text],
  keeps_order: Bool,
) -> Assembled {
  log_files.complete_cut_lines(edit files)
  believable = eras.believable_period(files.flat_map(file => boots.split(file.lines)), limits)
  families = if keeps_order {
    [List.filled_by(files.size, index => Size(index))]
  } else {
    rotation.families(files.map(file => file.name))
  }

  var doubts = List<Doubt>(), joined = List<Piece>()
  for family in families {
    var pieces = List<Piece>()
    for index in family {
      pieces.push(Piece { name: files[index].name, lines: replace(edit files[index].lines, []) })
    }

    name = (pieces.first() else continue).name
    joined.push(Piece { name, lines: overlap.merge(pieces, believable, restored, edit doubts) })
  }

  log = overlap.merge(joined, believable, restored, edit doubts)
  Assembled { log, doubts }
}
