// The branch and bound.
//
// It visits the sellers in turn, and branches on which parcel to buy from each. A parcel is final
// once its seller's turn is over, so its quote is exact. Nothing is assumed about the parcels still
// to come, except that shipping is never negative. A partial basket is dropped for two reasons:
// - Its bound, which is what it has spent plus the lowest prices left for its missing titles, has
//   reached the cutoff.
// - Another has the same titles for no more money. Any way to finish one also finishes the other.

part search_proof

import ./asker { Asker }
import ./books { Kurus, Offer }
import ./market { Market, Picks, Stock }
import ./quotes { Quotes }
import ./rival { Rival, bound_is_low, floors_missing, is_stocked, passing_by, starts_empty }

// The cheapest whole basket so far. It holds the copies themselves, so it means the same in any
// market.
pub data Best { copies: List<Offer>, total: Kurus }

pub fn Best.keep_cheaper(edit self, other: Best) {
  if other.total < @total { self = other }
}

// It's still the earlier basket, or it's a cheaper one from this market.
pub spec fn Best.follows(self, earlier: Best, market: Market) -> Bool {
  self == earlier or (@total < earlier.total and market.sells(@copies))
}

// A search edits this as it goes, so it's up to date whenever a limit cuts the search short.
pub data Search {
  best: Best,
  // Every basket that costs less than this has been ruled out.
  lower_bound: Kurus,
}

// Which titles a partial basket has.
type Bought = List<Bool>

// The picks of the titles that it hasn't bought mean nothing.
data Partial { picks: Picks, spent: Kurus }

// The cheapest known way to buy each set of titles.
type Frontier = Map<Bought, Partial>

// What stays fixed during one seller's turn.
data Turn {
  market: read Market,
  number: Size,
  ceiling: Kurus,
  stock: List<Stock>,
  // The partial baskets from the sellers before this one.
  frontier: read Frontier,
}

// A partial basket whose last parcel is being packed.
data Draft {
  bought: Bought,
  picks: Picks,
  parcel: List<Offer>,
  // What this turn's earlier parcels will add to the frontier. As a parameter of `pack`, it would
  // take more stack at each level.
  additions: Frontier = Map(),
}

// A search that's cut short has ruled out nothing. So it's run in rounds, which each rule out the
// baskets below a higher ceiling. These are the ceilings, in 64ths of the way from the first lower
// bound to the best basket. The low ones prune so much that they cost little.
const round_heights: List<Int> = [2, 4, 8, 16, 32, 48]

// Raises the lower bound and improves the best basket, until the two meet or the bound reaches
// `top`. `floor` is the first lower bound, so a search that's run again skips the rounds that it
// has had.
pub fn Search.run(edit self, market: Market, floor: Kurus, top: Kurus, edit asker: Asker) {
  claim if (old self).has_true_bound(market, old asker.quotes) {
    @has_true_bound(market, asker.quotes)
  }

  claim if succeeds { @lower_bound >= min(top, @best.total) }
  claim @lower_bound <= max(old @lower_bound, old @best.total)
  claim @best.follows(old @best, market)
  claim asker.quotes.grows_from(old asker.quotes)

  for height in round_heights {
    ceiling = min(floor + (@best.total - floor) / 64 * height, top)
    if ceiling > @lower_bound { @rule_out_below(ceiling, market, edit asker) }
  }

  if @cutoff(top) > @lower_bound { @rule_out_below(@cutoff(top), market, edit asker) }
}

// No basket costs less than the lower bound, whatever the parcels that haven't been quoted cost.
pub spec fn Search.has_true_bound(self, market: Market, quotes: Quotes) -> Bool {
  every rival: Rival {
    if rival.is_from(market) { rival.is_out(quotes, @lower_bound) }
  }
}

// Finds the cheapest basket if it costs less than `ceiling`.
fn Search.rule_out_below(edit self, ceiling: Kurus, market: Market, edit asker: Asker) {
  claim if succeeds {
    @has_true_bound(market, asker.quotes) and @lower_bound == min(ceiling, @best.total)
  }

  claim if fails { @follows(old self, market) }
  claim @best.follows(old @best, market)
  claim asker.quotes.grows_from(old asker.quotes)

  title_count = market.titles.size
  var frontier: Frontier = Map()
  nothing = List.filled(title_count, false)
  frontier[nothing] = Partial { picks: List.filled(title_count, 0), spent: 0 }
  prove every rival: Rival {
    if rival.is_from(market) { leads_to(frontier, rival, 0) }
  } by {
    starts_empty(rival, nothing)
  }

  for number in 0..market.seller_count {
    invariant title_count == 0 or are_unfinished(frontier)
    invariant every rival: Rival {
      if rival.is_from(market) {
        rival.is_out(asker.quotes, @cutoff(ceiling)) or leads_to(frontier, rival, number)
      }
    }

    if frontier.is_empty() { break }
    asker.budget.spend(market.copy_count)
    stock = market.all_stock(number)
    cutoff = @cutoff(ceiling)

    prune(edit frontier, cutoff, stock)

    // The last seller has the most parcels, and if it has a cap, no large one lowers the cutoff.
    // Its small ones go first, so that as few of the large ones are quoted as can be.
    if asker.quotes.has_refusal and number == market.seller_count - 1 {
      asker.budget.spend(frontier.size * title_count)
      frontier = fullest_first(frontier)
    }

    proof pruning_is_safe(stock, number)

    additions = @take_turn(Turn { market, number, ceiling, stock, frontier }, edit asker)
    absorb(edit frontier, additions)
  }

  @lower_bound = @cutoff(ceiling)

  // By now a rival has every title, and no partial basket does.
  prove every rival: Rival {
    if rival.is_from(market) { not leads_to(frontier, rival, market.seller_count) }
  }
}

// Only baskets that cost less than this are of interest.
fn Search.cutoff(self, ceiling: Kurus) -> Kurus { min(ceiling, @best.total) }

// Drops the partial baskets whose bounds have reached the cutoff.
fn prune(edit frontier: Frontier, cutoff: Kurus, stock: [Stock]) {
  claim every bought, _ in frontier { (old frontier).has(bought) }
  claim every bought, partial in old frontier {
    if can_finish_below(cutoff, bought, partial.spent, stock) { frontier.get(bought) == partial }
  }

  frontier.retain(
    (bought, partial) => bound_below(cutoff, bought, partial.spent, stock) is not none
  )
}

// Returns the same partial baskets, starting with those that lack the fewest titles.
fn fullest_first(frontier: Frontier) -> Frontier {
  claim every bought: Bought { result.get(bought) == frontier.get(bought) }

  var order = frontier.keys()
  order.sort_by_int(bought => bought.count(is_bought => not is_bought))
  var sorted: Frontier = Map()
  for bought in order { sorted[bought] = frontier[bought] }
  sorted
}

fn absorb(edit frontier: Frontier, additions: Frontier) {
  claim every bought: Bought {
    frontier.get(bought) == (additions.get(bought) else (old frontier).get(bought))
  }

  for bought, partial in additions { frontier[bought] = partial }
}

// Returns the least that a partial basket could cost once it's finished, or none if it can't be
// finished for less than `cutoff`.
fn bound_below(cutoff: Kurus, bought: [Bool], spent: Kurus, stock: [Stock]) -> Kurus? {
  claim if can_finish_below(cutoff, bought, spent, stock) { result is not none }
  claim if result is some(least) { least == spent + floors_missing(bought, stock, 0) }

  if spent >= cutoff { return none }
  var bound = spent
  for title, is_bought in bought {
    if is_bought { continue }
    floor = try stock[title].floor
    if floor >= cutoff - bound { return none }
    bound += floor
  }

  bound
}

// Returns the partial baskets that have a parcel from this seller, and that beat the frontier's.
fn Search.take_turn(edit self, turn: Turn, edit asker: Asker) -> Frontier {
  claim @follows(old self, turn.market)
  claim asker.quotes.grows_from(old asker.quotes)
  claim if succeeds { are_unfinished(result) }
  claim if succeeds {
    every rival: Rival {
      if turn.is_open_to(rival) {
        is_accounted_for(rival, turn, result, asker.quotes, @best.total)
      }
    }
  }

  var draft = Draft { bought: [], picks: [], parcel: [] }
  proof passing_a_seller(turn)

  for bought, partial in turn.frontier {
    invariant every rival: Rival {
      if turn.is_open_to(rival)
          and not (rival.buys_in(turn.number) and _rest.has(rival.bought(turn.number))) {
        is_accounted_for(rival, turn, draft.additions, asker.quotes, @best.total)
      }
    }

    asker.budget.spend(bought.size)

    bound = bound_below(@cutoff(turn.ceiling), bought, partial.spent, turn.stock) else continue
    draft.bought.clear()
    draft.bought.extend(bought)
    draft.picks.clear()
    draft.picks.extend(partial.picks)
    proof opening_a_parcel(turn, draft, partial.spent, bound)

    @pack(turn, edit draft, 0, partial.spent, bound, edit asker)
  }

  draft.additions
}

// Tries each way to add the titles from `first` on to the draft's parcel. `spent` and `bound`
// include the prices of what's already in it.
// allow(deep-input): It goes one level deeper for each wanted title that this seller has.
fn Search.pack(
  edit self,
  turn: Turn,
  edit draft: Draft,
  first: Size,
  spent: Kurus,
  bound: Kurus,
  edit asker: Asker,
) {
  require spent <= bound
  claim @follows(old self, turn.market)
  claim asker.quotes.grows_from(old asker.quotes)
  claim terminates
  claim if succeeds {
    draft.bought == old draft.bought and draft.parcel == old draft.parcel
  }

  claim if are_unfinished(old draft.additions) { are_unfinished(draft.additions) }
  claim if succeeds {
    every rival: Rival {
      if is_accounted_for(rival, turn, old draft.additions, old asker.quotes, old @best.total)
          or is_packing(rival, turn, old draft.bought, old draft.parcel, first, spent, bound) {
        is_accounted_for(rival, turn, draft.additions, asker.quotes, @best.total)
      }
    }
  }

  var title = first
  while title < turn.stock.size and (draft.bought[title] or turn.stock[title].own.is_empty()) {
    invariant every rival: Rival {
      if is_packing(rival, turn, draft.bought, draft.parcel, first, spent, bound) {
        is_packing(rival, turn, draft.bought, draft.parcel, title, spent, bound)
      }
    }

    title += 1
  }

  asker.budget.spend(title - first + 1)
  if title == turn.stock.size { return @ship(turn, edit draft, spent, bound, edit asker) }

  stock = turn.stock[title]
  floor = stock.floor else panic("a title that's in stock has a price")
  asker.budget.spend(stock.own.size)

  if stock.later_floor is some(price) and price - floor < @cutoff(turn.ceiling) - bound {
    @pack(turn, edit draft, title + 1, spent, bound + (price - floor), edit asker)
  }

  // A dearer copy is worth a try too, since it may earn free shipping or weigh less.
  for at, choice in stock.own {
    invariant @follows(old self, turn.market)
      and asker.quotes.keeps(old asker.quotes)
      and draft.bought == old draft.bought
      and draft.parcel == old draft.parcel
    invariant every rival: Rival {
      if is_accounted_for(rival, turn, old draft.additions, old asker.quotes, old @best.total)
          or (is_packing(rival, turn, old draft.bought, old draft.parcel, title, spent, bound)
            and (rival.copies[title].turn != turn.number
              or stock.own[..at].any(tried => tried.offer == rival.copies[title].offer))) {
        is_accounted_for(rival, turn, draft.additions, asker.quotes, @best.total)
      }
    }

    extra = choice.offer.price - floor

    if extra >= @cutoff(turn.ceiling) - bound { continue }
    draft.bought[title] = true
    draft.picks[title] = choice.position
    draft.parcel.push(choice.offer)
    @pack(turn, edit draft, title + 1, spent + choice.offer.price, bound + extra, edit asker)
    _ = draft.parcel.pop()
    draft.bought[title] = false
  }
}

// Gets a quote for the draft's parcel, and keeps the result unless it's refused or ruled out.
fn Search.ship(
  edit self,
  turn: Turn,
  edit draft: Draft,
  spent: Kurus,
  bound: Kurus,
  edit asker: Asker,
) {
  require spent <= bound
  claim @follows(old self, turn.market)
  claim asker.quotes.grows_from(old asker.quotes)
  claim if are_unfinished(old draft.additions) { are_unfinished(draft.additions) }
  claim if succeeds {
    every rival: Rival {
      if is_accounted_for(rival, turn, old draft.additions, old asker.quotes, old @best.total)
          or is_packing(rival, turn, draft.bought, draft.parcel, turn.stock.size, spent, bound) {
        is_accounted_for(rival, turn, draft.additions, asker.quotes, @best.total)
      }
    }
  }

  // A quote that finishes a basket is never wasted: the best is then at least as cheap.
  claim if not draft.bought.has(false)
      and not (old asker.quotes).known.has(draft.parcel)
      and asker.quotes.known.get(draft.parcel) is some(:fee(fee)) {
    @best.total <= spent + fee
  }

  prove every rival: Rival {
    if is_packing(rival, turn, draft.bought, draft.parcel, turn.stock.size, spent, bound) {
      draft.bought == rival.bought(turn.number + 1)
    }
  }

  // With no parcel, the draft is already in the frontier.
  if draft.parcel.is_empty() { return }
  asker.budget.spend(draft.bought.size)

  // This round needs the draft only if its shipping is less than this.
  var allowance = @cutoff(turn.ceiling) - bound
  if (draft.additions.get(draft.bought) else turn.frontier.get(draft.bought)) is some(other) {
    allowance = min(allowance, other.spent - spent)
  }

  if allowance <= 0 { return }
  partial_count = turn.frontier.size + draft.additions.size
  asker.budget.check_memory(asker.quotes.bytes + partial_count * partial_bytes(draft.bought.size))
  :fee(shipping) = asker.ask(draft.parcel) else return

  if draft.bought.has(false) {
    if shipping >= allowance { return }
    draft.additions[draft.bought] = Partial { picks: draft.picks, spent: spent + shipping }
  } else if shipping < @best.total - spent {
    // It's kept even above the ceiling, since the search may be stopped before a later round.
    @best = Best { copies: turn.market.offers(draft.picks), total: spent + shipping }
  }
}

// A flag and a pick for each title, and an estimate for the lists and the Map that hold them.
fn partial_bytes(title_count: Size) -> Int { 9 * title_count + 200 }
