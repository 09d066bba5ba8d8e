// Finds the cheapest basket of used books, shipping included.

import ./src/bill { Bill, Parcel }
import ./src/books { Kurus, Offer, Want }
import ./src/budget { Budget, LimitReached, Limits }
import ./src/market { Market }
import ./src/merge { merge_parcels }
import ./src/quotes { Quotes }
import ./src/search { Best, Search }
import ./src/storefront { Problem, Trouble }
import ./src/supply { Supply }

pub data Purchase { title: Text, offer: Offer }

// Either the basket is the cheapest, or this is what stopped the search before it could tell.
pub type Outcome = cheapest | quote_limit | step_limit | memory_limit | out_of_time

pub data Basket {
  // Both lists are in the order that the titles were asked for.
  purchases: List<Purchase>,
  unavailable: List<Text>,
  parcels: List<Parcel>,
  // The purchases' prices, plus the parcels' shipping.
  total: Kurus,
  // No basket of the same titles, within the buyer's limits, costs less than this.
  lower_bound: Kurus,
  outcome: Outcome,
}

// Chooses one copy of each title that can be had. Running out of time is a failure only if there's
// no basket yet.
export fn find(wants: [Want], limits: Limits = Limits {}) -> Basket fails Problem | Trouble {
  check_wants(wants)

  var listings = Set<Int>(), supplies = List<Supply>(), unavailable = List<Text>()
  for want in wants {
    match Supply.find(want, edit listings) {
      some(supply) => supplies.push(supply)
      none => unavailable.push(want.title)
    }
  }

  var search = start_search(supplies, limits)
  stop = stop_of(() => {
    read_useful_offers(edit supplies, search.best.total - search.lower_bound, edit listings)
    market = Market.new(supplies.map(supply => supply.copies))
    merge_parcels(edit search, market)
    search.run(market)
  })

  chosen = List.filled_by(supplies.size, at => supplies[at].copies[search.best.picks[at]])
  bill = bill_of(chosen, edit search.quotes)
  Basket {
    purchases: List.filled_by(chosen.size, at => Purchase {
      title: supplies[at].want.title,
      offer: chosen[at],
    }),
    unavailable,
    parcels: bill.parcels,
    total: bill.total,
    lower_bound: search.lower_bound,
    outcome: if search.lower_bound == bill.total {
      :cheapest
    } else {
      stop else panic("a search that ends closes the gap")
    },
  }
}

fn check_wants(wants: [Want]) {
  var titles = Set<Text>()
  for want in wants {
    if titles.has(want.title) { fail Problem.repeated_title(want.title) }
    titles.add(want.title)

    // This is a slip, and calling the title unavailable would hide it.
    if want.oldest_edition is some(oldest)
        and want.newest_edition is some(newest)
        and oldest > newest {
      fail Problem.backward_editions(want.title)
    }
  }
}

// Starts from the cheapest copy of each title. Their prices alone are the first lower bound.
fn start_search(supplies: [Supply], limits: Limits) -> Search {
  var quotes = Quotes.new(max(limits.max_quotes, supplies.size))
  cheapest = supplies.map(supply => supply.copies[0])
  best = Best { picks: List.filled(supplies.size, 0), total: bill_of(cheapest, edit quotes).total }
  Search {
    quotes,
    budget: Budget.new(limits),
    best,
    lower_bound: cheapest.sum(offer => offer.price),
  }
}

// This is for the first basket, and for one whose quotes are all known.
fn bill_of(chosen: [Offer], edit quotes: Quotes) -> Bill {
  bill = Bill.below(Int.max_value(), chosen, edit quotes) catch LimitReached(_) {
    panic("the limit allows a quote for each title")
  }

  bill else fail Problem.total_too_large
}

// A copy is no use if its extra price is as much as all the shipping of the first basket.
fn read_useful_offers(edit supplies: [Supply], shipping: Kurus, edit listings: Set<Int>) {
  for edit supply in supplies {
    supply.read_below(supply.copies[0].price + shipping, edit listings)
  }
}

// Runs some work, and returns what cut it short, if anything did.
fn stop_of(work: fn() fails LimitReached | Trouble | Problem) -> Outcome? {
  work() catch e {
    match e {
      LimitReached(:quotes) => return :quote_limit
      LimitReached(:steps) => return :step_limit
      LimitReached(:memory) => return :memory_limit
      Trouble(:out_of_time) => return :out_of_time
      Trouble(:broken) => fail Trouble.broken
      Problem(problem) => fail problem
    }
  }

  none
}
