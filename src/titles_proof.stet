// Why the right titles are kept, and why an error blames only those that were refused.
//
// The repair only knows of the copies that were read. A title is left out only once that's all of
// them, so what the repair has ruled out is then ruled out for the whole catalog.

part of titles

// Each title is either kept or unshippable, and both lists are in order.
pub spec fn are_split(wants: [Want], kept: [Want], unshippable: [Text]) -> Bool {
  kept == wants.filter(want => not unshippable.has(want.title))
    and unshippable == wants.filter(want => unshippable.has(want.title)).map(want => want.title)
}

// No basket that ships has a title that the plan lacks, along with all of its earlier ones.
pub spec fn is_never_outranked(plan: [Offer?], supplies: [Supply], catalog: Catalog) -> Bool {
  every other: Plan {
    every title in 0..plan.size {
      not (catalog.suits_all(wants_of(supplies), other)
        and ships(other, catalog)
        and outranks_at(title, other, plan))
    }
  }
}

// Once every offer has been read, what's decided among the copies is decided for the catalog.
proof fn nothing_is_unread(
  plan: [Offer?],
  supplies: [Supply],
  copies: [List<Offer>],
  quotes: Quotes,
) {
  require copies.size == supplies.size and is_decided(plan, plan.size, copies, quotes)
  require every at, supply in supplies { supply.is_complete and copies[at] == supply.copies }
  claim every catalog: Catalog {
    if are_from(supplies, catalog) and quotes.is_from(catalog) {
      is_never_outranked(plan, supplies, catalog)
    }
  }
}

spec fn is_in_a_refusal(offer: Offer, quotes: Quotes) -> Bool {
  any copies, quote in quotes.known { quote == :refused and copies.has(offer) }
}
