// Finds the cheapest basket of used books, shipping included.

import ./src/bill { Bill, Parcel }
import ./src/books { Kurus, Offer, Want }
import ./src/quotes { Quotes }
import ./src/storefront { Problem, Trouble }
import ./src/supply { Supply }

pub data Purchase { title: Text, offer: Offer }

pub data Basket {
  // Both lists are in the order that the titles were asked for.
  purchases: List<Purchase>,
  unavailable: List<Text>,
  parcels: List<Parcel>,
  // The purchases' prices, plus the parcels' shipping.
  total: Kurus,
  // No basket of the same titles, within the buyer's limits, costs less than this.
  lower_bound: Kurus,
}

// Chooses one copy of each title that can be had.
export fn find(wants: [Want]) -> Basket fails Problem | Trouble {
  check_wants(wants)

  var listings = Set<Int>(), supplies = List<Supply>(), unavailable = List<Text>()
  for want in wants {
    match Supply.find(want, edit listings) {
      some(supply) => supplies.push(supply)
      none => unavailable.push(want.title)
    }
  }

  var quotes = Quotes.new()
  chosen = supplies.map(supply => supply.copies[0])
  bill = Bill.below(Int.max_value(), chosen, edit quotes) else fail Problem.total_too_large
  purchases = supplies.map(supply => Purchase { title: supply.want.title, offer: supply.copies[0] })
  lower_bound = chosen.sum(offer => offer.price)
  Basket { purchases, unavailable, parcels: bill.parcels, total: bill.total, lower_bound }
}

fn check_wants(wants: [Want]) {
  var titles = Set<Text>()
  for want in wants {
    if titles.has(want.title) { fail Problem.repeated_title(want.title) }
    titles.add(want.title)

    // This is a slip, and calling the title unavailable would hide it.
    if want.oldest_edition is some(oldest)
        and want.newest_edition is some(newest)
        and oldest > newest {
      fail Problem.backward_editions(want.title)
    }
  }
}
