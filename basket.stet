// Finds the cheapest basket of used books, shipping included.

part src/basket_proof

import ./src/asker { Asker }
import ./src/bill { Parcel, adds_up, are_charged_by, bill_of }
import ./src/books { Kurus, Offer, Want }
import ./src/budget { Limits }
import ./src/catalog { Catalog }
import ./src/improvement { improve, start_search }
import ./src/outcome { Outcome, Stopped }
import ./src/plan { Plan, ships }
import ./src/reader { are_distinct, find_supplies }
import ./src/storefront { Problem, Storefront, Trouble }
import ./src/supply { Supply, pages_of, wants_of, were_read }
import ./src/titles { are_split, choose_titles, is_never_outranked, keep_titles }

// So every page is either one that the first basket needs, or comes under the claims of `find_plan`
// or `improve`.
claim never uses Storefront.offers except [find_supplies, titles.find_plan, improve]

pub data Purchase { title: Text, offer: Offer }

pub data Basket {
  // These three lists are in the order that the titles were asked for.
  purchases: List<Purchase>,
  // These have no acceptable copy.
  unavailable: List<Text>,
  // No basket that ships has one of these along with the earlier titles that are bought.
  unshippable: List<Text>,
  parcels: List<Parcel>,
  // The purchases' prices, plus the parcels' shipping.
  total: Kurus,
  // No basket of the same titles that ships, within the buyer's limits, costs less than this.
  lower_bound: Kurus,
  outcome: Outcome,
}

// The titles that have a suitable copy in the catalog.
spec fn obtainable(wants: [Want], catalog: Catalog) -> [Want] {
  wants.filter(want => catalog.can_supply(want))
}

// The titles that it should buy, given those that it calls unshippable.
spec fn Basket.kept(self, wants: [Want], catalog: Catalog) -> [Want] {
  obtainable(wants, catalog).filter(want => not @unshippable.has(want.title))
}

// It buys a suitable copy of each of these titles, and nothing else.
spec fn Basket.buys(self, wants: [Want], catalog: Catalog) -> Bool {
  @purchases.size == wants.size and every at, bought in @purchases {
    bought.title == wants[at].title and catalog.suits(wants[at], bought.offer)
  }
}

// It calls unavailable just the titles that have no suitable copy in the catalog. Each of the
// others is unshippable, or has a suitable copy bought.
spec fn Basket.fills(self, wants: [Want], catalog: Catalog) -> Bool {
  left_out = obtainable(wants, catalog).filter(want => @unshippable.has(want.title))
  @unavailable == wants.filter(want => not catalog.can_supply(want)).map(want => want.title)
    and @unshippable == left_out.map(want => want.title)
    and @buys(@kept(wants, catalog), catalog)
}

// Any basket that ships, and has an unshippable title, lacks an earlier title that's kept. That's
// so whatever it costs, and whether or not its offers were read or its parcels were quoted.
spec fn are_unshippable(titles: [Text], wants: [Want], catalog: Catalog) -> Bool {
  every other: Plan {
    if catalog.suits_all(wants, other) and ships(other, catalog) {
      every at, want in wants {
        if titles.has(want.title) and other[at] is not none {
          any earlier in 0..at {
            other[earlier] is none and not titles.has(wants[earlier].title)
          }
        }
      }
    }
  }
}

// The catalog accepts each parcel, at that shipping for just those copies, and the total adds up.
pub spec fn Basket.is_priced_by(self, catalog: Catalog) -> Bool {
  adds_up(@purchases.map(bought => bought.offer), @parcels, @total)
    and are_charged_by(@parcels, catalog)
}

// No basket of these titles that ships costs less than `amount`, whether or not its offers were
// read or its parcels were quoted.
spec fn nothing_beats(amount: Int, wants: [Want], catalog: Catalog) -> Bool {
  every other: Basket {
    if other.buys(wants, catalog) and other.is_priced_by(catalog) { other.total >= amount }
  }
}

// It names no title twice, and has no range of editions that runs backward.
spec fn can_be_meant(wants: [Want]) -> Bool {
  every at, want in wants {
    not wants[..at].any(earlier => earlier.title == want.title)
      and if want.oldest_edition is some(oldest) and want.newest_edition is some(newest) {
        oldest <= newest
      } else {
        true
      }
  }
}

// The storefront has been asked about a parcel with a copy of this title, and has refused it.
pub spec fn was_refused(title: Text, catalog: Catalog) -> Bool {
  any Storefront.quote(_, copies) returned quote {
    quote == :refused and any offer in copies { catalog.shelf(title).has(offer) }
  }
}

// Chooses one copy of each title that can be had and shipped. Being stopped is a failure only if
// there's no basket yet.
export fn find(wants: [Want], limits: Limits = Limits {}) -> Basket
    fails Problem | Trouble | Stopped {
  // Each title is either bought or reported, just once, and nothing else is.
  claim if succeeds {
    every title: Text {
      result.purchases.count(bought => bought.title == title)
          + result.unavailable.count_of(title)
          + result.unshippable.count_of(title)
        == if wants.any(want => want.title == title) { 1 } else { 0 }
    }
  }

  // Nobody gets a copy that they ruled out.
  claim if succeeds {
    every bought in result.purchases {
      wants.any(want => want.title == bought.title and bought.offer.is_within_limits(want))
    }
  }

  claim if succeeds {
    adds_up(result.purchases.map(bought => bought.offer), result.parcels, result.total)
  }

  // No title that can be had is called unavailable, and each copy is really on sale.
  claim every catalog: Catalog {
    if succeeds and catalog.gave_the_offers() { result.fills(wants, catalog) }
  }

  // No title is left out on a guess, or to make room for a later one.
  claim every catalog: Catalog {
    if succeeds and catalog.gave_the_offers() and catalog.gave_the_quotes() {
      are_unshippable(result.unshippable, obtainable(wants, catalog), catalog)
    }
  }

  // No parcel is one that its seller refuses. No shipping is made up, or is some other parcel's.
  claim every catalog: Catalog {
    if succeeds and catalog.gave_the_quotes() { result.is_priced_by(catalog) }
  }

  // The lower bound is true, however early the search stops.
  claim every catalog: Catalog {
    if succeeds and catalog.gave_the_answers() {
      nothing_beats(result.lower_bound, result.kept(wants, catalog), catalog)
    }
  }

  // A buyer who is told that the basket is the cheapest couldn't have paid less.
  claim every catalog: Catalog {
    if succeeds and catalog.gave_the_answers() and result.outcome == :cheapest {
      nothing_beats(result.total, result.kept(wants, catalog), catalog)
    }
  }

  claim if succeeds {
    (result.outcome == :cheapest) == (result.lower_bound == result.total)
  }

  claim if succeeds { can_be_meant(wants) }

  // No title costs the storefront more pages than it allows, whether or not the call fails.
  claim every title: Text { limits.max_pages == 0 or pages_of(title) <= limits.max_pages }

  // The page limit is only blamed if there is one.
  claim if succeeds and result.outcome == :page_limit { limits.max_pages > 0 }
  claim if fails Stopped { reason: :page_limit, .. } { limits.max_pages > 0 }

  // An error blames no title that nobody refused, unless it has had all its pages.
  claim if fails Stopped(stopped) and stopped.are_out_of_pages {
    every title in stopped.titles { limits.max_pages > 0 and pages_of(title) == limits.max_pages }
  }

  claim every catalog: Catalog {
    if fails Stopped(stopped) and not stopped.are_out_of_pages and catalog.gave_the_offers() {
      every title in stopped.titles { was_refused(title, catalog) }
    }
  }

  check_wants(wants)
  proof counted_once(wants)
  var listings = Set<Int>()
  (found, unavailable) = find_supplies(wants, edit listings, limits.max_pages)
  var supplies = found
  proof counted_once(wants_of(supplies))
  var asker = Asker.new(limits, supplies.size)
  plan = choose_titles(edit supplies, edit listings, edit asker)
  spec decided = supplies
  (chosen, unshippable) = keep_titles(edit supplies, plan)
  spec kept = supplies

  prove every catalog: Catalog {
    if catalog.gave_the_offers() { wants_of(decided) == obtainable(wants, catalog) }
  }

  prove every catalog: Catalog {
    if catalog.gave_the_offers() and catalog.gave_the_quotes() {
      are_unshippable(unshippable, obtainable(wants, catalog), catalog)
    }
  } by {
    unshippable_unless_outranked(unshippable, plan, decided, catalog)
  }

  var search = start_search(supplies, chosen, edit asker)
  stop = improve(edit search, edit supplies, edit listings, edit asker)

  prove every catalog: Catalog {
    if catalog.gave_the_answers() {
      nothing_beats(search.lower_bound, wants_of(supplies), catalog)
    }
  }

  prove every catalog: Catalog {
    if catalog.gave_the_offers() {
      are_split(obtainable(wants, catalog), wants_of(supplies), unshippable)
    }
  }

  purchases = purchases_of(supplies, search.best.copies)
  prove every title: Text {
    purchases.count(bought => bought.title == title)
      == kept.count(supply => supply.want.title == title)
  }

  bill = bill_of(purchases.map(bought => bought.offer), edit asker.quotes)
  lower_bound = search.lower_bound
  outcome = if lower_bound == bill.total {
    Outcome.cheapest
  } else {
    stop else panic("a search that ends closes the gap")
  }

  Basket {
    purchases,
    unavailable,
    unshippable,
    parcels: bill.parcels,
    total: bill.total,
    lower_bound,
    outcome,
  }
}

fn check_wants(wants: [Want]) {
  claim if succeeds {
    every title: Text { wants.count(want => want.title == title) <= 1 }
  }

  claim succeeds == can_be_meant(wants)

  var titles = Set<Text>()
  for at, want in wants {
    invariant every title: Text {
      wants[..at].count(each => each.title == title) == Int(titles.has(title))
    }

    if titles.has(want.title) { fail Problem.repeated_title(want.title) }
    titles.add(want.title)

    // This is a slip, and calling the title unavailable would hide it.
    if want.oldest_edition is some(oldest)
        and want.newest_edition is some(newest)
        and oldest > newest {
      fail Problem.backward_editions(want.title)
    }
  }
}

fn purchases_of(supplies: [Supply], chosen: [Offer]) -> List<Purchase> {
  proved require were_read(chosen, supplies)
  claim result.size == supplies.size
  claim every at, bought in result {
    bought.title == supplies[at].want.title and supplies[at].copies.has(bought.offer)
  }

  List.filled_by(supplies.size, at => {
    Purchase { title: supplies[at].want.title, offer: chosen[at] }
  })
}
