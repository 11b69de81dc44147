type Small = Int where 0 <= it <= 30

// A boot whose clock offers a start, or doesn't. By that clock, it ran for `length`.
data Offer { start: Small?, length: Small, least_uptime: Small, is_corrected: Bool }

fn Offer.clues(self) -> Clues {
  first = if @is_corrected { 1 } else { 0 }
  date = @start.map(start => ClockDate {
    anchor: Stretch { first, last: first },
    slot: Slot { length: @length, start: start * 6 },
  })

  Clues { least_uptime: @least_uptime, wake_time: none, date }
}

// Says whether there's room for every boot, if just these keep their dates.
fn leaves_room(offers: [Offer], kept: [Bool]) -> Bool {
  var end: Int? = none
  for at, offer in offers {
    if kept[at] {
      start = offer.clues().date?.slot.start else return false
      if start < (end else start) { return false }
      end = start + offer.length
    } else {
      length = min(offer.least_uptime, offer.start.map(_ => offer.length) else offer.least_uptime)
      end = end.map(time => time + length)
    }
  }

  true
}

test "a conflict keeps the most corrected dates, then the most dates, then the earliest boots'" (
  offers: [Offer; 6],
) {
  choices = List.filled_by(64, bits => List.filled_by(6, at => (bits >> at) % 2 == 1))
  best = choices.filter(kept => leaves_room(offers, kept)).max_by(kept => {
    corrected = List.filled_by(6, at => kept[at] and offers[at].is_corrected)
    (corrected.count(is_kept => is_kept), kept.count(is_kept => is_kept), copy kept)
  })

  placements = place(offers.map(offer => offer.clues()))
  expect best == placements.map(placed => placed.dating is :dated(_))
}
