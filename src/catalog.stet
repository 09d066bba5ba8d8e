// What the proofs assume of a storefront: that its answers in one search all come from one catalog.
// The library never sees the whole of that, so a claim is made of every catalog that fits the
// answers. None of this is built.

import ./books { Offer, Want }
import ./storefront { Quote, Storefront }

pub data Catalog {
  shelves: Map<Text, List<Offer>>,
  // By seller and parcel. One parcel's quote says nothing about another's.
  quotes: Map<(Int, List<Offer>), Quote>,
}

// All of a title's offers, whether or not they're read.
pub spec fn Catalog.shelf(self, title: Text) -> [Offer] { @shelves.get(title) else [] }

// What a seller would say to a parcel, whether or not it's asked.
pub spec fn Catalog.quote(self, seller: Int, copies: [Offer]) -> Quote {
  @quotes.get((seller, copies)) else :refused
}

// The storefront has kept to this catalog so far.
pub spec fn Catalog.gave_the_answers(self) -> Bool {
  @is_in_price_order() and @gave_the_offers() and @gave_the_quotes()
}

pub spec fn Catalog.is_in_price_order(self) -> Bool {
  every _, shelf in @shelves {
    every at, offer in shelf {
      every earlier in 0..at { shelf[earlier].price <= offer.price }
    }
  }
}

// Each quote so far was from this catalog.
pub spec fn Catalog.gave_the_quotes(self) -> Bool {
  every Storefront.quote(seller, copies) returned quote { quote == @quote(seller, copies) }
}

// Each page so far was from this catalog.
pub spec fn Catalog.gave_the_offers(self) -> Bool {
  every Storefront.offers(title, skip) returned page { is_page_of(@shelf(title), skip, page) }
}

// Every `skip` has an answer, so a wrong question can't make the claims hold by default.
pub spec fn is_page_of(shelf: [Offer], skip: Int, page: [Offer]) -> Bool {
  page.is_empty() == (skip >= shelf.size)
    and every at, offer in page { shelf.get(skip + at) == offer }
}

// The copy is on sale, and the buyer would take it.
pub spec fn Catalog.suits(self, want: Want, offer: Offer) -> Bool {
  @shelf(want.title).has(offer) and offer.is_within_limits(want)
}

pub spec fn Catalog.can_supply(self, want: Want) -> Bool {
  any offer in @shelf(want.title) { offer.is_within_limits(want) }
}

// It has a place for each title, which is either empty or has a copy that suits it.
pub spec fn Catalog.suits_all(self, wants: [Want], picks: [Offer?]) -> Bool {
  picks.size == wants.size and every at, pick in picks {
    if pick is some(offer) { @suits(wants[at], offer) }
  }
}
