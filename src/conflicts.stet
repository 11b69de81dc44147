// Chooses which boots keep their dates, when those can't all be right.
import ./timeline { Proposal }

// When a dated boot ran, less the time that the boots up to there take up if they're undated. So a
// later date fits an earlier one just if its `from` isn't below that one's `to`.
data Offer { position: Size, from: Int, to: Int, worth: Int }

// One corrected date is worth more than all the unconfirmed ones.
fn list_offers(proposals: [Proposal]) -> List<Offer> {
  var offers = List<Offer>(), elapsed = 0
  for position, proposal in proposals {
    elapsed_before = elapsed
    elapsed += proposal.undated().length
    start = proposal.slot.start else continue
    offers.push(Offer {
      position,
      from: start - elapsed_before,
      to: start + proposal.slot.length - elapsed,
      worth: if proposal.is_corrected { proposals.size + 1 } else { 1 },
    })
  }

  offers
}

// A Fenwick tree, which gives the highest worth so far among the offers from some time on. Its
// cells are counted from 1, and go from the latest of `times` to the earliest.
type Ranking { times: List<Int>, cells: List<Int> }

fn Ranking.new(offers: [Offer]) -> Ranking {
  Ranking { times: offers.map(offer => offer.from).sorted(), cells: List.filled(offers.size, 0) }
}

fn Ranking.count_from(self, from: Int) -> Int {
  @times.size - @times.partition_point(time => time < from)
}

fn Ranking.best_from(self, from: Int) -> Int {
  var best = 0, cell = @count_from(from)
  while cell > 0 {
    best = max(best, @cells[cell - 1])
    cell -= cell & -cell
  }

  best
}

fn Ranking.add(edit self, offer: Offer, worth: Int) {
  var cell = @count_from(offer.from)
  while cell <= @cells.size {
    @cells[cell - 1] = max(@cells[cell - 1], worth)
    cell += cell & -cell
  }
}

// Says of each boot whether it keeps its date. The choice has the most corrected dates, and then
// the most dates. Ties go to the earlier boot, since a wrong clock is usually behind.
pub fn choose(proposals: [Proposal]) -> List<Bool> {
  offers = list_offers(proposals)

  // Each total is the worth of the best choice that begins with that offer.
  var ranking = Ranking(offers), totals = List.filled(offers.size, 0)
  for index, offer in reverse offers {
    totals[index] = offer.worth + ranking.best_from(offer.to)
    ranking.add(offer, totals[index])
  }

  var kept = List.filled(proposals.size, false)
  var remaining = totals.max() else 0, floor = Int.min_value()
  for index, offer in offers {
    if offer.from < floor or totals[index] != remaining { continue }
    kept[offer.position] = true
    remaining -= offer.worth
    floor = offer.to
  }

  kept
}
