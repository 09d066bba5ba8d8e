// The branch and bound.
//
// It visits the sellers in turn, and branches on which parcel to buy from each. A parcel is final
// once its seller's turn is over, so its quote is exact. Nothing is assumed about the parcels still
// to come, except that shipping is never negative. A partial basket is dropped for two reasons:
// - Its bound, which is what it has spent plus the lowest prices left for its missing titles, has
//   reached the cutoff.
// - Another has the same titles for no more money. Any way to finish one also finishes the other.

import ./books { Kurus, Offer }
import ./market { Market, Picks, Stock }
import ./quotes { Quotes }

// The cheapest whole basket so far.
pub data Best { picks: Picks, total: Kurus }

// Which titles a partial basket has.
type Bought = List<Bool>

// The picks of the titles that it hasn't bought mean nothing.
data Partial { picks: Picks, spent: Kurus }

// The cheapest known way to buy each set of titles.
type Frontier = Map<Bought, Partial>

// One seller's turn.
data Turn {
  market: read Market,
  stock: List<Stock>,
  // The partial baskets from the sellers before this one.
  frontier: read Frontier,
}

// A partial basket whose last parcel is being packed.
data Draft { bought: Bought, picks: Picks, parcel: List<Offer> }

type Search {
  // Only baskets that cost less than this are of interest.
  cutoff: Kurus,
  // The partial baskets that have a parcel from the current seller.
  additions: Frontier,
}

// Makes `best` the cheapest basket there is.
pub fn search(market: Market, edit best: Best, edit quotes: Quotes) {
  title_count = market.titles.size
  var state = Search { cutoff: best.total, additions: Map() }
  var frontier: Frontier = Map()
  frontier[List.filled(title_count, false)] = Partial {
    picks: List.filled(title_count, 0),
    spent: 0,
  }

  var draft = Draft { bought: [], picks: [], parcel: [] }
  for number in 0..market.seller_count {
    stock = List.filled_by(title_count, title => market.stock(title, number))
    frontier.retain(
      (bought, partial) => bound_below(state.cutoff, bought, partial.spent, stock) is not none
    )
    turn = Turn { market, stock, frontier }
    for bought, partial in frontier {
      bound = bound_below(state.cutoff, bought, partial.spent, turn.stock) else continue
      draft.bought.clear()
      draft.bought.extend(bought)
      draft.picks.clear()
      draft.picks.extend(partial.picks)
      state.pack(turn, edit draft, 0, partial.spent, bound, edit best, edit quotes)
    }

    for (bought, partial) in replace(edit state.additions, Map()).into_list() {
      frontier.put(bought, partial)
    }
  }
}

// Returns the least that a partial basket could cost once it's finished, or none if it can't be
// finished for less than `cutoff`.
fn bound_below(cutoff: Kurus, bought: [Bool], spent: Kurus, stock: [Stock]) -> Kurus? {
  if spent >= cutoff { return none }
  var bound = spent
  for title, is_bought in bought {
    if is_bought { continue }
    floor = try stock[title].floor
    if floor >= cutoff - bound { return none }
    bound += floor
  }

  bound
}

// Tries each way to add the titles from `first` on to the draft's parcel. `spent` and `bound`
// include the prices of what's already in it.
fn Search.pack(
  edit self,
  turn: Turn,
  edit draft: Draft,
  first: Size,
  spent: Kurus,
  bound: Kurus,
  edit best: Best,
  edit quotes: Quotes,
) {
  var title = first
  while title < turn.stock.size and (draft.bought[title] or turn.stock[title].own.is_empty()) {
    title += 1
  }

  if title == turn.stock.size {
    return @ship(turn, draft, spent, bound, edit best, edit quotes)
  }

  stock = turn.stock[title]
  floor = stock.floor else panic("a title that's in stock has a price")
  if stock.later_floor is some(price) and price - floor < @cutoff - bound {
    @pack(turn, edit draft, title + 1, spent, bound + (price - floor), edit best, edit quotes)
  }

  // A dearer copy is worth a try too, since it may earn free shipping or weigh less.
  for position in stock.own {
    offer = turn.market.titles[title][position].offer
    if offer.price - floor >= @cutoff - bound { break }
    draft.bought[title] = true
    draft.picks[title] = position
    draft.parcel.push(offer)
    @pack(
      turn,
      edit draft,
      title + 1,
      spent + offer.price,
      bound + (offer.price - floor),
      edit best,
      edit quotes,
    )
    _ = draft.parcel.pop()
    draft.bought[title] = false
  }
}

// Gets a quote for the draft's parcel, and keeps the result unless it's ruled out.
fn Search.ship(
  edit self,
  turn: Turn,
  draft: Draft,
  spent: Kurus,
  bound: Kurus,
  edit best: Best,
  edit quotes: Quotes,
) {
  // With no parcel, the draft is already in the frontier.
  if draft.parcel.is_empty() { return }

  // The draft is of use only if its shipping is less than this.
  var allowance = @cutoff - bound
  if @additions.get(draft.bought) is some(rival) {
    allowance = min(allowance, rival.spent - spent)
  } else if turn.frontier.get(draft.bought) is some(rival) {
    allowance = min(allowance, rival.spent - spent)
  }

  if allowance <= 0 { return }
  shipping = quotes.shipping(draft.parcel)
  if shipping >= allowance { return }

  if draft.bought.has(false) {
    @additions[draft.bought] = Partial { picks: draft.picks, spent: spent + shipping }
  } else {
    best = Best { picks: draft.picks, total: spent + shipping }
    @cutoff = best.total
  }
}
