// Improves a basket quickly, as a shopper would, by merging its parcels.
//
// This gives the branch and bound a lower cutoff, and gives a list that's too long for it a good
// basket all the same. It rules nothing out, so it's free to guess.

import ./asker { Asker }
import ./bill { Bill }
import ./market { Market, Picks }
import ./search { Best, Search }

// Makes the merge that saves the most, until none that ships saves anything.
pub fn merge_parcels(edit search: Search, market: Market, edit asker: Asker) {
  claim search.lower_bound == old search.lower_bound
    and search.best.follows(old search.best, market)
  claim asker.quotes.grows_from(old asker.quotes)

  loop {
    start = copy search.best
    start_picks = market.picks(start.copies)
    bill = Bill.below(Int.max_value(), start.copies, edit asker.quotes)
      else panic("the best basket's total fits")

    for turn in reverse 0..market.seller_count {
      asker.budget.spend(market.copy_count)
      picks = merged_at(turn, start_picks, bill, market) else continue
      asker.budget.spend(picks.size)
      asker.budget.check_memory(asker.quotes.bytes)
      copies = market.offers(picks)
      if Bill.below(search.best.total, copies, edit asker.quotes) is some(cheaper) {
        search.best = Best { copies, total: cheaper.total }
      }
    }

    if search.best.total == start.total { return }
  }
}

// Moves to one seller each parcel whose titles it has, if their extra price is less than that
// parcel's shipping. Returns none unless that merges two parcels or more.
fn merged_at(turn: Size, picks: [Size], bill: Bill, market: Market) -> Picks? {
  // The parcels that could still be merged, by seller, and how much of their shipping that saves.
  var savings = Map.of(bill.parcels, parcel => (parcel.seller, parcel.shipping))
  var moved = copy picks
  for title, candidates in market.titles {
    current = candidates[picks[title]]
    seller = current.offer.seller
    if current.turn == turn or not savings.has(seller) { continue }
    position = candidates.find_where(candidate => candidate.turn == turn) else {
      savings.swap_remove(seller)
      continue
    }

    moved[title] = position
    extra = max(candidates[position].offer.price - current.offer.price, 0)
    if extra < savings[seller] { savings[seller] -= extra } else { savings.swap_remove(seller) }
  }

  if savings.size < 2 { return none }
  List.filled_by(picks.size, title => {
    seller = market.titles[title][picks[title]].offer.seller
    if savings.has(seller) { moved[title] } else { picks[title] }
  })
}
