// Baskets that may lack some titles, and the rule for which titles may be left out.

import ./books { Offer }
import ./catalog { Catalog }
import ./quotes { Quotes }

// It has a place for each title that has an acceptable copy, in the order of the buyer's list.
pub type Plan = List<Offer?>

// Returns what a plan buys from one seller.
pub fn parcel_from(seller: Int, plan: [Offer?]) -> List<Offer> {
  claim result == parcel(seller, plan)

  var copies = List<Offer>()
  for title, pick in plan {
    invariant copies == parcel(seller, plan[..title])

    if pick is some(offer) and offer.seller == seller { copies.push(offer) }
  }

  copies
}

pub spec fn parcel(seller: Int, plan: [Offer?]) -> [Offer] {
  if plan.is_empty() { return [] }
  earlier = parcel(seller, plan[..plan.size - 1])
  if plan[plan.size - 1] is some(offer) and offer.seller == seller {
    earlier + [offer]
  } else {
    earlier
  }
}

// None of its parcels is refused, whether or not it's been quoted.
pub spec fn ships(plan: [Offer?], catalog: Catalog) -> Bool {
  every pick in plan {
    if pick is some(offer) {
      catalog.quote(offer.seller, parcel(offer.seller, plan)) != :refused
    }
  }
}

// One of its parcels has been quoted, and refused.
pub spec fn is_refused(plan: [Offer?], quotes: Quotes) -> Bool {
  any seller: Int { quotes.known.get(parcel(seller, plan)) is some(:refused) }
}

pub spec fn is_among(plan: [Offer?], copies: [List<Offer>]) -> Bool {
  plan.size == copies.size and every title, pick in plan {
    if pick is some(offer) { copies[title].has(offer) }
  }
}

// The rival has a title that the plan lacks, along with all of the plan's earlier titles.
pub spec fn outranks_at(title: Int, rival: [Offer?], plan: [Offer?]) -> Bool {
  0 <= title < plan.size
    and rival.size == plan.size
    and rival[title] is not none
    and plan[title] is none
    and every earlier in 0..title { plan[earlier] is none or rival[earlier] is not none }
}
