// Why the search misses nothing.
//
// Take any rival basket. At each seller's turn, either it's out, or the frontier has a partial
// basket with the titles that the rival has bought so far, for no more money. After the last turn
// the rival has every title, and no partial basket does. So the rival is out.

part of search

spec fn can_finish_below(cutoff: Int, bought: [Bool], spent: Int, stock: [Stock]) -> Bool {
  bought.size == stock.size
    and spent + floors_missing(bought, stock, 0) < cutoff
    and every title, is_bought in bought { is_bought or stock[title].floor is not none }
}

// A search only finds cheaper baskets, until a round ends.
spec fn Search.follows(self, earlier: Search, market: Market) -> Bool {
  @best.follows(earlier.best, market) and @lower_bound == earlier.lower_bound
}

spec fn are_unfinished(frontier: Frontier) -> Bool {
  every bought, _ in frontier { bought.has(false) }
}

// The frontier is doing at least as well as the rival, as a turn begins.
spec fn leads_to(frontier: Frontier, rival: Rival, turn: Int) -> Bool {
  frontier.get(rival.bought(turn)) is some(partial) and partial.spent <= rival.spent(turn)
}

spec fn Turn.is_open_to(self, rival: Rival) -> Bool {
  is_stocked(rival, @stock, @number) and leads_to(@frontier, rival, @number)
}

// The rival needs no more attention in this turn: it's out, or the next frontier will lead to it.
spec fn is_accounted_for(
  rival: Rival,
  turn: Turn,
  additions: Frontier,
  quotes: Quotes,
  best: Int,
) -> Bool {
  bought = rival.bought(turn.number + 1)
  rival.is_out(quotes, min(turn.ceiling, best))
    or ((additions.get(bought) else turn.frontier.get(bought)) is some(partial)
      and partial.spent <= rival.spent(turn.number + 1))
}

// A draft has packed just what the rival buys in this turn, among the titles before `next`, and is
// doing at least as well.
spec fn is_packing(
  rival: Rival,
  turn: Turn,
  bought: [Bool],
  parcel: [Offer],
  next: Int,
  spent: Int,
  bound: Int,
) -> Bool {
  number = turn.number
  is_stocked(rival, turn.stock, number)
    and rival.buys_in(number)
    and 0 <= next <= rival.copies.size
    and bought.size == rival.copies.size
    and parcel == rival.parcel(number, next)
    and spent + rival.prices_due(number, next) + rival.fees[number] <= rival.spent(number + 1)
    and bound + rival.premium(turn.stock, number, next) + rival.fees[number] <= rival.cost()
    and every title, each in rival.copies {
      bought[title] == (each.turn < number or (each.turn == number and title < next))
    }
}

// The lemmas below each follow one move of the search.

proof fn pruning_is_safe(stock: [Stock], turn: Int) {
  claim every rival: Rival {
    if is_stocked(rival, stock, turn) {
      rival.spent(turn) + floors_missing(rival.bought(turn), stock, 0) <= rival.cost()
    }
  }
}

proof fn passing_a_seller(turn: Turn) {
  claim every rival: Rival {
    if turn.is_open_to(rival) and not rival.buys_in(turn.number) {
      leads_to(turn.frontier, rival, turn.number + 1)
    }
  } by {
    passing_by(rival, turn.number)
  }
}

proof fn opening_a_parcel(turn: Turn, draft: Draft, spent: Int, bound: Int) {
  require draft.parcel.is_empty() and bound == spent + floors_missing(draft.bought, turn.stock, 0)
  claim every rival: Rival {
    if is_stocked(rival, turn.stock, turn.number)
        and rival.buys_in(turn.number)
        and rival.bought(turn.number) == draft.bought
        and spent <= rival.spent(turn.number) {
      is_packing(rival, turn, draft.bought, draft.parcel, 0, spent, bound)
    }
  } by {
    bound_is_low(rival, turn.stock, turn.number)
  }
}
