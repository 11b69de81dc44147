// Gathers the entries of journal exports into boots, by their boot IDs alone.
import ./boot_order
import ./boots { Boot, BootId }
import ./journal_entries { JournalEntry }
import ./lines { Line }

// Repeats are dropped as each file is added, so the overlap between exports isn't kept in memory.
// The boots, and each one's lines, are in the order in which they were first read.
pub type Journal { lines_by_boot: Map<BootId, Set<Line>>, orders: List<Set<BootId>> }

pub fn Journal.new() -> Journal { Journal { lines_by_boot: Map(), orders: [] } }

pub fn Journal.add_file(edit self, take entries: List<JournalEntry>) {
  var order = Set<BootId>()
  for entry in take entries {
    order.add(entry.boot_id)
    @lines_by_boot.get_or_insert(entry.boot_id, Set()).put(entry.line)
  }

  @orders.push(order)
}

fn to_boot(id: BootId, take distinct: Set<Line>) -> Boot {
  var lines = distinct.into_list()
  lines.sort_by_int(line => line.uptime)
  Boot { id, lines }
}

// If the files disagree on the order of the boots, those are as they were first read.
pub data Gathered { boots: List<Boot>, files_agree: Bool }

pub fn Journal.gather(take self) -> Gathered {
  agreed = boot_order.merge(@orders)
  var groups = @lines_by_boot.into_list()
  if agreed is some(order) {
    groups.sort_by_int(((id, _)) => order.position(id) else panic("each boot is in a file"))
  }

  var found = List<Boot>()
  for (id, distinct) in take groups { found.push(to_boot(id, distinct)) }
  Gathered { boots: found, files_agree: agreed is not none }
}
