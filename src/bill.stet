// Packs chosen copies into parcels, and adds up what they cost.

import ./books { Kurus, Offer }
import ./catalog { Catalog }
import ./quotes { Quotes }
import ./storefront { Problem, Quote }

// All that's bought from one seller, and the storefront's quote for shipping it.
pub data Parcel { seller: Int, copies: List<Offer>, shipping: Kurus }

pub data Bill { parcels: List<Parcel>, total: Kurus }

// Each seller sends all its copies in one parcel, and the total has nothing but prices and
// shipping.
pub spec fn adds_up(chosen: [Offer], parcels: [Parcel], total: Int) -> Bool {
  total == chosen.sum(offer => offer.price) + parcels.sum(parcel => parcel.shipping)
    and are_packed(chosen, parcels)
    and every offer in chosen { parcels.any(parcel => parcel.seller == offer.seller) }
}

spec fn are_packed(chosen: [Offer], parcels: [Parcel]) -> Bool {
  every at, parcel in parcels {
    parcel.copies == chosen.filter(offer => offer.seller == parcel.seller)
      and not parcel.copies.is_empty()
      and every earlier in 0..at { parcels[earlier].seller != parcel.seller }
  }
}

pub spec fn are_quoted(parcels: [Parcel], quotes: Quotes) -> Bool {
  every parcel in parcels {
    quotes.known.get(parcel.copies) == Quote.fee(parcel.shipping)
  }
}

pub spec fn are_charged_by(parcels: [Parcel], catalog: Catalog) -> Bool {
  every parcel in parcels {
    catalog.quote(parcel.seller, parcel.copies) == :fee(parcel.shipping)
  }
}

// Returns none, and asks for no more quotes, as soon as a parcel is refused or the total reaches
// `ceiling`.
pub fn Bill.below(ceiling: Kurus, chosen: [Offer], edit quotes: Quotes) -> Bill? {
  claim quotes.grows_from(old quotes)
  claim if succeeds and result is some(bill) {
    adds_up(chosen, bill.parcels, bill.total) and are_quoted(bill.parcels, quotes)
  }

  claim if succeeds and result is some(bill) { bill.total < ceiling }

  var total = 0
  for at, offer in chosen {
    invariant total == chosen[..at].sum(each => each.price)

    if offer.price >= ceiling - total { return none }
    total += offer.price
  }

  var parcels = List<Parcel>()
  by_seller = chosen.group_by(offer => offer.seller)
  for seller, copies in by_seller {
    invariant total == chosen.sum(each => each.price) + parcels.sum(parcel => parcel.shipping)
    invariant are_packed(chosen, parcels) and are_quoted(parcels, quotes)
    invariant every offer in chosen {
      _rest.has(offer.seller) != parcels.any(parcel => parcel.seller == offer.seller)
    }

    :fee(shipping) = quotes.ask(copies) else return none
    if shipping >= ceiling - total { return none }
    total += shipping
    parcels.push(Parcel { seller, copies, shipping })
  }

  if total < ceiling { Bill { parcels, total } } else { none }
}

// This is for a basket whose parcels have all been accepted.
pub fn bill_of(chosen: [Offer], edit quotes: Quotes) -> Bill {
  claim if succeeds {
    adds_up(chosen, result.parcels, result.total) and are_quoted(result.parcels, quotes)
  }

  claim quotes.adds_only_answers(old quotes)

  bill = Bill.below(Int.max_value(), chosen, edit quotes) catch _ {
    panic("its quotes are all known")
  }

  bill else fail Problem.total_too_large
}
