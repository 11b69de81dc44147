// Gathers the entries of journal exports into boots, by their boot IDs alone.
import ./boot_order
import ./boots { Boot, BootId }
import ./journal_entries { JournalEntry }
import ./lines { Line }

// Repeats are dropped as each file is added, so the overlap between exports isn't kept in memory.
// The boots, and each one's lines, are in the order in which they were first read.
pub type Journal { lines_by_boot: Map<BootId, Set<Line>>, orders: List<Set<BootId>> }

pub spec fn Journal.has(self, id: BootId, line: Line) -> Bool {
  @lines_by_boot.get(id) is some(distinct) and distinct.has(line)
}

pub fn Journal.new() -> Journal {
  claim every id: BootId {
    every line: Line { not result.has(id, line) }
  }

  Journal { lines_by_boot: Map(), orders: [] }
}

pub fn Journal.add_file(edit self, take entries: List<JournalEntry>) {
  // It gains just the file's entries, each under its own boot ID, and loses none.
  claim every id: BootId {
    every line: Line {
      @has(id, line)
        == ((old self).has(id, line)
          or (old entries).any(entry => entry.boot_id == id and entry.line == line))
    }
  }

  var order = Set<BootId>()
  for entry in take entries {
    order.add(entry.boot_id)
    @lines_by_boot.get_or_insert(entry.boot_id, Set()).put(entry.line)
  }

  @orders.push(order)
}

// Says whether the boot has each of the lines once and no other, in order of uptime.
spec fn shows(boot: Boot, distinct: Set<Line>) -> Bool {
  every line in distinct { boot.lines.has(line) }
    and every line in boot.lines { distinct.has(line) }
    and boot.lines.all_distinct(line => line)
    and every at in 1..boot.lines.size { boot.lines[at - 1].uptime <= boot.lines[at].uptime }
}

fn to_boot(id: BootId, take distinct: Set<Line>) -> Boot {
  claim result.id == some(id) and shows(result, old distinct)

  var lines = distinct.into_list()
  lines.sort_by_int(line => line.uptime)
  Boot { id, lines }
}

// If the files disagree on the order of the boots, those are as they were first read.
pub data Gathered { boots: List<Boot>, files_agree: Bool }

pub fn Journal.gather(take self) -> Gathered {
  // Each boot ID is one boot, whether or not the files agree.
  claim every id, _ in (old self).lines_by_boot {
    any boot in result.boots { boot.id == some(id) }
  }

  claim result.boots.all_distinct(boot => boot.id)

  // A boot shows just the entries with its ID, each once.
  claim every boot in result.boots {
    boot.id is some(id)
      and (old self).lines_by_boot.get(id) is some(distinct)
      and shows(boot, distinct)
  }

  agreed = boot_order.merge(@orders)
  var groups = @lines_by_boot.into_list()
  if agreed is some(order) {
    groups.sort_by_int(((id, _)) => order.position(id) else panic("each boot is in a file"))
  }

  var found = List<Boot>()
  spec all = groups
  prove all.all_distinct(group => group.0)
  for index, (id, distinct) in take groups {
    invariant found.size == index
    invariant every at in 0..index {
      found[at].id == some(all[at].0) and shows(found[at], all[at].1)
    }

    found.push(to_boot(id, distinct))
  }

  Gathered { boots: found, files_agree: agreed is not none }
}
