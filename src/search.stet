// The branch and bound.
//
// It visits the sellers in turn, and branches on which parcel to buy from each. A parcel is final
// once its seller's turn is over, so its quote is exact. Nothing is assumed about the parcels still
// to come, except that shipping is never negative. A partial basket is dropped for two reasons:
// - Its bound, which is what it has spent plus the lowest prices left for its missing titles, has
//   reached the cutoff.
// - Another has the same titles for no more money. Any way to finish one also finishes the other.

import ./books { Kurus, Offer }
import ./budget { Budget }
import ./market { Market, Picks, Stock }
import ./quotes { Quotes }

// The cheapest whole basket so far.
pub data Best { picks: Picks, total: Kurus }

// A search edits this as it goes, so it's up to date whenever a limit cuts the search short.
pub data Search {
  quotes: Quotes,
  budget: Budget,
  best: Best,
  // Every basket that costs less than this has been ruled out.
  lower_bound: Kurus,
}

// Which titles a partial basket has.
type Bought = List<Bool>

// The picks of the titles that it hasn't bought mean nothing.
data Partial { picks: Picks, spent: Kurus }

// The cheapest known way to buy each set of titles.
type Frontier = Map<Bought, Partial>

// What stays fixed during one seller's turn.
data Turn {
  market: read Market,
  ceiling: Kurus,
  stock: List<Stock>,
  // The partial baskets from the sellers before this one.
  frontier: read Frontier,
}

// A partial basket whose last parcel is being packed.
data Draft { bought: Bought, picks: Picks, parcel: List<Offer> }

// A search that's cut short has ruled out nothing. So it's run in rounds, which each rule out the
// baskets below a higher ceiling. These are the ceilings, in 64ths of the way from the first lower
// bound to the best basket. The low ones prune so much that they cost little.
const round_heights: List<Int> = [2, 4, 8, 16, 32, 48]

// Raises the lower bound and improves the best basket, until the two meet.
pub fn Search.run(edit self, market: Market) {
  floor = @lower_bound
  for height in round_heights {
    ceiling = floor + (@best.total - floor) / 64 * height
    if ceiling > @lower_bound { @rule_out_below(ceiling, market) }
  }

  if @best.total > @lower_bound { @rule_out_below(@best.total, market) }
}

// Finds the cheapest basket if it costs less than `ceiling`.
fn Search.rule_out_below(edit self, ceiling: Kurus, market: Market) {
  title_count = market.titles.size
  empty = Partial { picks: List.filled(title_count, 0), spent: 0 }
  var frontier: Frontier = Map.of_pairs([(List.filled(title_count, false), empty)])
  for number in 0..market.seller_count {
    if frontier.is_empty() { break }
    @budget.spend(market.copy_count)
    stock = List.filled_by(title_count, title => market.stock(title, number))
    cutoff = @cutoff(ceiling)
    frontier.retain(
      (bought, partial) => bound_below(cutoff, bought, partial.spent, stock) is not none
    )
    additions = @take_turn(Turn { market, ceiling, stock, frontier })
    for (bought, partial) in additions.into_list() { frontier.put(bought, partial) }
  }

  @lower_bound = @cutoff(ceiling)
}

// Only baskets that cost less than this are of interest.
fn Search.cutoff(self, ceiling: Kurus) -> Kurus { min(ceiling, @best.total) }

// Returns the least that a partial basket could cost once it's finished, or none if it can't be
// finished for less than `cutoff`.
fn bound_below(cutoff: Kurus, bought: [Bool], spent: Kurus, stock: [Stock]) -> Kurus? {
  if spent >= cutoff { return none }
  var bound = spent
  for title, is_bought in bought {
    if is_bought { continue }
    floor = try stock[title].floor
    if floor >= cutoff - bound { return none }
    bound += floor
  }

  bound
}

// Returns the partial baskets that have a parcel from this seller, and that beat the frontier's.
fn Search.take_turn(edit self, turn: Turn) -> Frontier {
  var additions: Frontier = Map(), draft = Draft { bought: [], picks: [], parcel: [] }
  for bought, partial in turn.frontier {
    @budget.spend(bought.size)
    bound = bound_below(@cutoff(turn.ceiling), bought, partial.spent, turn.stock) else continue
    draft.bought.clear()
    draft.bought.extend(bought)
    draft.picks.clear()
    draft.picks.extend(partial.picks)
    @pack(turn, edit draft, 0, partial.spent, bound, edit additions)
  }

  additions
}

// Tries each way to add the titles from `first` on to the draft's parcel. `spent` and `bound`
// include the prices of what's already in it.
fn Search.pack(
  edit self,
  turn: Turn,
  edit draft: Draft,
  first: Size,
  spent: Kurus,
  bound: Kurus,
  edit additions: Frontier,
) {
  var title = first
  while title < turn.stock.size and (draft.bought[title] or turn.stock[title].own.is_empty()) {
    title += 1
  }

  @budget.spend(title - first + 1)
  if title == turn.stock.size { return @ship(turn, draft, spent, bound, edit additions) }

  stock = turn.stock[title]
  floor = stock.floor else panic("a title that's in stock has a price")
  if stock.later_floor is some(price) and price - floor < @cutoff(turn.ceiling) - bound {
    @pack(turn, edit draft, title + 1, spent, bound + (price - floor), edit additions)
  }

  // A dearer copy is worth a try too, since it may earn free shipping or weigh less.
  for position in stock.own {
    offer = turn.market.titles[title][position].offer
    extra = offer.price - floor
    if extra >= @cutoff(turn.ceiling) - bound { break }
    draft.bought[title] = true
    draft.picks[title] = position
    draft.parcel.push(offer)
    @pack(turn, edit draft, title + 1, spent + offer.price, bound + extra, edit additions)
    _ = draft.parcel.pop()
    draft.bought[title] = false
  }
}

// Gets a quote for the draft's parcel, and keeps the result unless it's ruled out.
fn Search.ship(
  edit self,
  turn: Turn,
  draft: Draft,
  spent: Kurus,
  bound: Kurus,
  edit additions: Frontier,
) {
  // With no parcel, the draft is already in the frontier.
  if draft.parcel.is_empty() { return }
  @budget.spend(draft.bought.size)

  // The draft is of use only if its shipping is less than this.
  var allowance = @cutoff(turn.ceiling) - bound
  if (additions.get(draft.bought) else turn.frontier.get(draft.bought)) is some(other) {
    allowance = min(allowance, other.spent - spent)
  }

  if allowance <= 0 { return }
  shipping = @quotes.shipping(draft.parcel)
  if shipping >= allowance { return }

  if draft.bought.has(false) {
    @budget.check_room(turn.frontier.size + additions.size + 1, partial_bytes(draft.bought.size))
    additions[draft.bought] = Partial { picks: draft.picks, spent: spent + shipping }
  } else {
    @best = Best { picks: draft.picks, total: spent + shipping }
  }
}

// A flag and a pick for each title, and an estimate for the lists and the Map that hold them.
fn partial_bytes(title_count: Size) -> Int { 9 * title_count + 200 }
