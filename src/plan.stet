// Baskets that may lack some titles, and the rule for which titles may be left out.

import ./books { Offer }
import ./catalog { Catalog }
import ./quotes { Quotes }

// It has a place for each title that has an acceptable copy, in the order of the buyer's list.
pub type Plan = List<Offer?>

// Returns what a plan buys from one seller.
pub fn parcel_from(seller: Int, plan: [Offer?]) -> List<Offer> {
  claim result == parcel(seller, plan)

  var copies = List<Offer>()
  for pick in plan {
    if pick is some(offer) and offer.seller == seller { copies.push(offer) }
  }

  copies
}

pub spec fn parcel(seller: Int, plan: [Offer?]) -> [Offer] {
  claim every offer in result { offer.seller == seller and plan.has(offer) }

  if plan.is_empty() { return [] }
  earlier = parcel(seller, plan[..plan.size - 1])
  if plan[plan.size - 1] is some(offer) and offer.seller == seller {
    earlier + [offer]
  } else {
    earlier
  }
}

// None of its parcels is refused, whether or not it's been quoted.
pub spec fn ships(plan: [Offer?], catalog: Catalog) -> Bool {
  every pick in plan {
    if pick is some(offer) {
      catalog.quote(offer.seller, parcel(offer.seller, plan)) != :refused
    }
  }
}

// One of its parcels has been quoted, and refused.
pub spec fn is_refused(plan: [Offer?], quotes: Quotes) -> Bool {
  any seller: Int { quotes.known.get(parcel(seller, plan)) is some(:refused) }
}

// More quotes never take a refusal back.
proof fn refusal_lasts(plan: [Offer?], earlier: Quotes, later: Quotes) {
  about is_refused(plan, earlier), later.keeps(earlier)
  claim if later.keeps(earlier) and is_refused(plan, earlier) { is_refused(plan, later) }
}

pub spec fn is_among(plan: [Offer?], copies: [List<Offer>]) -> Bool {
  plan.size == copies.size and every title, pick in plan {
    if pick is some(offer) { copies[title].has(offer) }
  }
}

// The other plan has a title that this one lacks, along with all of this one's earlier titles.
pub spec fn outranks_at(title: Int, other: [Offer?], plan: [Offer?]) -> Bool {
  0 <= title < plan.size
    and other.size == plan.size
    and other[title] is not none
    and plan[title] is none
    and every earlier in 0..title { plan[earlier] is none or other[earlier] is not none }
}

// Any other plan that outranks this one at a title before `end` is known to be refused.
pub spec fn is_decided(plan: [Offer?], end: Int, copies: [List<Offer>], quotes: Quotes) -> Bool {
  every other: Plan {
    every title in 0..end {
      if is_among(other, copies) and outranks_at(title, other, plan) { is_refused(other, quotes) }
    }
  }
}
