// Why the lower bound holds for the whole catalog.
//
// A basket of copies that were read is bound by the search. Any other has an unread copy, which
// costs at least as much as its title's last offer that was read. The bound never passes that price
// plus the lowest prices of the other titles.

part of improvement

// Only prices have ruled anything out, and an empty list costs nothing.
spec fn is_unstarted(search: Search, supplies: [Supply]) -> Bool {
  were_read(search.best.copies, supplies)
    and search.lower_bound == lowest_prices(supplies)
    and search.lower_bound <= search.best.total
    and (supplies.size > 0 or search.best.total == 0)
}

// It's priced by the catalog, and has one of the catalog's copies for each supply's title.
spec fn competes(other: Basket, supplies: [Supply], catalog: Catalog) -> Bool {
  other.is_priced_by(catalog)
    and other.purchases.size == supplies.size
    and every at, bought in other.purchases { catalog.suits(supplies[at].want, bought.offer) }
}

spec fn was_all_read(other: Basket, supplies: [Supply]) -> Bool {
  other.purchases.size == supplies.size
    and every at, bought in other.purchases { supplies[at].copies.has(bought.offer) }
}

// The search's lower bound is true of the baskets whose copies have all been read.
spec fn is_bound_among(supplies: [Supply], search: Search, quotes: Quotes) -> Bool {
  every catalog: Catalog {
    every other: Basket {
      if quotes.is_from(catalog) and other.is_priced_by(catalog) and was_all_read(other, supplies) {
        other.total >= search.lower_bound
      }
    }
  }
}

proof fn rivals_cover_baskets(supplies: [Supply], market: Market, search: Search, quotes: Quotes) {
  require market.titles.size == supplies.size
  require every title, supply in supplies {
    market.titles[title].map(each => each.offer) == supply.copies
  }

  claim if supplies.size > 0 and search.has_true_bound(market, quotes) {
    is_bound_among(supplies, search, quotes)
  }

  if supplies.size > 0 and search.has_true_bound(market, quotes) {
    prove every catalog: Catalog {
      every other: Basket {
        if quotes.is_from(catalog)
            and other.is_priced_by(catalog)
            and was_all_read(other, supplies) {
          other.total >= search.lower_bound
        }
      }
    } by {
      chosen = other.purchases.map(bought => bought.offer)
      has_a_rival(chosen, other.parcels, other.total, market, quotes, catalog)
    }
  }
}

// Any basket pays the lowest prices, and one with a copy that wasn't read pays its extra price too.
proof fn prices_bound_baskets(supplies: [Supply]) {
  claim every catalog: Catalog {
    every other: Basket {
      if catalog.is_in_price_order()
          and are_from(supplies, catalog)
          and competes(other, supplies, catalog) {
        other.total >= lowest_prices(supplies) and every at, supply in supplies {
          supply.copies.has(other.purchases[at].offer)
            or (not supply.is_complete
              and other.total
                >= lowest_prices(supplies) + supply.last_price - supply.lowest_price())
        }
      }
    }
  } by {
    chosen = other.purchases.map(bought => bought.offer)

    // The shelf is in price order, so a copy that wasn't read is no cheaper than the last that was.
    prove every at, supply in supplies {
      supply.copies.has(chosen[at]) or chosen[at].price >= supply.last_price
    }

    pays_lowest_prices(chosen, supplies, supplies.size)
  }
}

proof fn pays_lowest_prices(chosen: [Offer], supplies: [Supply], end: Int) {
  require 0 <= end <= supplies.size and chosen.size == supplies.size
  require every at, offer in chosen { offer.price >= supplies[at].lowest_price() }

  spec extra = chosen[..end].sum(offer => offer.price) - lowest_prices(supplies[..end])
  claim extra >= 0
  claim every at in 0..end { extra >= chosen[at].price - supplies[at].lowest_price() }

  if end > 0 { pays_lowest_prices(chosen, supplies, end - 1) }
}
