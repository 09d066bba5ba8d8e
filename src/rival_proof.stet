// Why the search's bound holds for real baskets. The search is proved against rivals, which have
// turns and fees where a basket has sellers and parcels. Each basket has a rival that's no dearer.

import ./bill { Parcel, adds_up, are_charged_by }
import ./books { Kurus, Offer }
import ./catalog { Catalog }
import ./market { Candidate, Market }
import ./quotes { Quotes }
import ./rival { Rival }

pub proof fn has_a_rival(
  chosen: [Offer],
  parcels: [Parcel],
  total: Int,
  market: Market,
  quotes: Quotes,
  catalog: Catalog,
) {
  require chosen.size == market.titles.size and chosen.size > 0
  require every title, offer in chosen { market.titles[title].any(each => each.offer == offer) }
  require adds_up(chosen, parcels, total) and are_charged_by(parcels, catalog)
  require quotes.is_from(catalog)
  claim any rival: Rival {
    rival.is_from(market) and rival.agrees_with(quotes) and rival.cost() <= total
  }

  copies = candidates_for(chosen, market)
  rival = Rival { copies, fees: fees_for(parcels, copies, market.seller_count) }
  prove rival.is_from(market)

  // It has the same prices, and no parcel's shipping is counted twice.
  prove rival.cost() <= total

  // A turn's parcel is either one of the basket's, or is empty and so was never quoted.
  prove every turn, fee in rival.fees {
    if quotes.known.get(rival.parcel(turn, copies.size)) is some(quoted) { quoted == :fee(fee) }
  } by {
    if copies.first_where(each => each.turn == turn) is some(own) {
      packs_by_seller(rival, chosen, own, copies.size)
    } else {
      packs_nothing(rival, turn, copies.size)
    }
  }
}

spec fn candidates_for(chosen: [Offer], market: Market) -> [Candidate] {
  require chosen.size <= market.titles.size
  require every title, offer in chosen { market.titles[title].any(each => each.offer == offer) }
  claim result.size == chosen.size
  claim every title, each in result {
    each.offer == chosen[title] and market.titles[title].has(each)
  }

  last = chosen.last() else return []
  candidate = market.titles[chosen.size - 1].first_where(each => each.offer == last) else never
  candidates_for(chosen[..chosen.size - 1], market) + [candidate]
}

spec fn have_own_turns(copies: [Candidate], turn_count: Int) -> Bool {
  every one in copies {
    one.turn < turn_count and every other in copies {
      (one.turn == other.turn) == (one.offer.seller == other.offer.seller)
    }
  }
}

// Puts each parcel's shipping at its seller's turn.
spec fn fees_for(parcels: [Parcel], copies: [Candidate], turn_count: Int) -> [Kurus] {
  require turn_count >= 0 and have_own_turns(copies, turn_count)
  require every at, parcel in parcels {
    every earlier in 0..at { parcels[earlier].seller != parcel.seller }
  }

  claim result.size == turn_count
  claim result.sum() <= parcels.sum(parcel => parcel.shipping)
  claim every parcel in parcels {
    every each in copies {
      each.offer.seller != parcel.seller or result[each.turn] == parcel.shipping
    }
  }

  last = parcels.last() else return range_list(0, turn_count).map(_ => Kurus(0))
  fees = fees_for(parcels[..parcels.size - 1], copies, turn_count)
  own = copies.first_where(each => each.offer.seller == last.seller) else return fees
  fees.with_item_at(own.turn, last.shipping)
}

proof fn packs_by_seller(rival: Rival, chosen: [Offer], own: Candidate, end: Int) {
  require 0 <= end <= chosen.size and chosen.size == rival.copies.size
  require every title, each in rival.copies {
    each.offer == chosen[title]
      and (each.turn == own.turn) == (each.offer.seller == own.offer.seller)
  }

  claim rival.parcel(own.turn, end)
    == chosen[..end].filter(offer => offer.seller == own.offer.seller)

  if end > 0 { packs_by_seller(rival, chosen, own, end - 1) }
}

proof fn packs_nothing(rival: Rival, turn: Int, end: Int) {
  require every each in rival.copies { each.turn != turn }
  claim rival.parcel(turn, end).is_empty()
}
