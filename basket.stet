// Finds the cheapest basket of used books, shipping included.

import ./src/bill { Bill, Parcel }
import ./src/books { Kurus, Offer, Want }
import ./src/market { Market }
import ./src/quotes { Quotes }
import ./src/search { Best, search }
import ./src/storefront { Problem, Trouble }
import ./src/supply { Supply }

pub data Purchase { title: Text, offer: Offer }

pub data Basket {
  // Both lists are in the order that the titles were asked for.
  purchases: List<Purchase>,
  unavailable: List<Text>,
  parcels: List<Parcel>,
  // The purchases' prices, plus the parcels' shipping.
  total: Kurus,
  // No basket of the same titles, within the buyer's limits, costs less than this.
  lower_bound: Kurus,
}

// Chooses one copy of each title that can be had.
export fn find(wants: [Want]) -> Basket fails Problem | Trouble {
  check_wants(wants)

  var listings = Set<Int>(), supplies = List<Supply>(), unavailable = List<Text>()
  for want in wants {
    match Supply.find(want, edit listings) {
      some(supply) => supplies.push(supply)
      none => unavailable.push(want.title)
    }
  }

  // The first basket has the cheapest copy of each title.
  var quotes = Quotes.new()
  cheapest = supplies.map(supply => supply.copies[0])
  first = Bill.below(Int.max_value(), cheapest, edit quotes) else fail Problem.total_too_large
  var best = Best { picks: List.filled(supplies.size, 0), total: first.total }

  // A copy is no use if its extra price is as much as all of that basket's shipping.
  shipping = first.parcels.sum(parcel => parcel.shipping)
  for edit supply in supplies {
    supply.read_below(supply.copies[0].price + shipping, edit listings)
  }

  market = Market.new(supplies.map(supply => supply.copies))
  search(market, edit best, edit quotes)

  chosen = market.offers(best.picks)
  bill =
    Bill.below(Int.max_value(), chosen, edit quotes) else panic("it's no dearer than the first")
  purchases = List.filled_by(chosen.size, at => Purchase {
    title: supplies[at].want.title,
    offer: chosen[at],
  })

  Basket {
    purchases,
    unavailable,
    parcels: bill.parcels,
    total: bill.total,
    lower_bound: best.total,
  }
}

fn check_wants(wants: [Want]) {
  var titles = Set<Text>()
  for want in wants {
    if titles.has(want.title) { fail Problem.repeated_title(want.title) }
    titles.add(want.title)

    // This is a slip, and calling the title unavailable would hide it.
    if want.oldest_edition is some(oldest)
        and want.newest_edition is some(newest)
        and oldest > newest {
      fail Problem.backward_editions(want.title)
    }
  }
}
