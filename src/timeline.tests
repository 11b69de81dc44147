fn slot(start: Int?) -> Slot { Slot { length: 10, start } }

fn corrected(start: Int) -> Proposal {
  Proposal { slot: slot(start), is_corrected: true, least_uptime: 10 }
}

fn unconfirmed(start: Int) -> Proposal {
  Proposal { slot: slot(start), is_corrected: false, least_uptime: 10 }
}

fn starts(proposals: [Proposal]) -> List<Int?> { settle(proposals).map(each => each.start) }

test "bounds leave room for every boot in between" {
  expect bounds([slot(none), slot(100), slot(none), slot(none), slot(200), slot(none)]) == [
    Bounds { latest: 90 },
    Bounds { earliest: 100, latest: 100 },
    Bounds { earliest: 110, latest: 180 },
    Bounds { earliest: 120, latest: 190 },
    Bounds { earliest: 200, latest: 200 },
    Bounds { earliest: 210 },
  ]
  expect bounds([slot(none)]) == [Bounds {}]
}

test "a boot can't start before the last one ended" {
  expect starts([corrected(100), corrected(110)]) == [100, 110]
  expect starts([corrected(100), corrected(109)]) == [100, none]
  expect starts([corrected(100), unconfirmed(50), unconfirmed(115)]) == [100, none, none]
}

test "one clock that's ahead doesn't spoil the later ones" {
  expect starts([corrected(900), corrected(100), corrected(200)]) == [none, 100, 200]
}

test "a correction outweighs any number of unconfirmed clocks" {
  expect starts([unconfirmed(500), unconfirmed(600), corrected(100)]) == [none, none, 100]
}

type Small = Int where 0 <= it <= 30
data Sample { length: Small, start: Small?, is_corrected: Bool }

fn is_possible(slots: [Slot]) -> Bool {
  every later in 0..slots.size {
    every earlier in 0..later {
      if slots[earlier].start is some(from) and slots[later].start is some(to) {
        from + slots[earlier..later].sum(each => each.length) <= to
      }
    }
  }
}

test "what's believed is possible, and nothing more could be" (samples: List<Sample>) {
  proposals = samples.map(sample => Proposal {
    slot: Slot { length: sample.length, start: sample.start.map(start => start * 4) },
    is_corrected: sample.is_corrected,
    least_uptime: sample.length,
  })

  settled = settle(proposals)
  expect is_possible(settled)
  for index, proposal in proposals {
    if settled[index] == proposal.slot { continue }
    expect settled[index] == Slot { ..proposal.slot, start: none }
    var more = copy settled
    more[index] = proposal.slot
    expect not is_possible(more)
  }
}
