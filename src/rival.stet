// The terms in which the search is proved to miss nothing. None of this is built.

import ./books { Kurus, Offer }
import ./market { Candidate, Market, Stock }
import ./quotes { Quotes }

// Any basket at all, with whatever its sellers might charge to ship it.
pub spec data Rival {
  // One for each title.
  copies: List<Candidate>,
  // One for each seller's turn.
  fees: List<Kurus>,
}

pub spec fn Rival.cost(self) -> Int { @copies.sum(each => each.offer.price) + @fees.sum() }

// It doesn't cost less than the cutoff, unless the quotes show that its fees are wrong, or that it
// doesn't ship.
pub spec fn Rival.is_out(self, quotes: Quotes, cutoff: Int) -> Bool {
  @cost() >= cutoff or not @agrees_with(quotes)
}

pub spec fn Rival.is_from(self, market: Market) -> Bool {
  @copies.size == market.titles.size
    and @copies.size > 0
    and @fees.size == market.seller_count
    and every title, each in @copies { market.titles[title].has(each) and each.turn < @fees.size }
}

pub spec fn Rival.agrees_with(self, quotes: Quotes) -> Bool {
  every turn, fee in @fees {
    if quotes.known.get(@parcel(turn, @copies.size)) is some(quoted) { quoted == :fee(fee) }
  }
}

// What it buys from one seller, among the titles before `end`.
pub spec fn Rival.parcel(self, turn: Int, end: Int) -> [Offer] {
  if end <= 0 or end > @copies.size { return [] }
  last = @copies[end - 1]
  if last.turn == turn { @parcel(turn, end - 1) + [last.offer] } else { @parcel(turn, end - 1) }
}

// More quotes never bring a rival back.
proof fn disagreement_lasts(rival: Rival, earlier: Quotes, later: Quotes) {
  about rival.agrees_with(later), later.keeps(earlier)
  claim if later.keeps(earlier) and rival.agrees_with(later) { rival.agrees_with(earlier) }
}

// The titles that it has bought before a turn.
pub spec fn Rival.bought(self, turn: Int) -> [Bool] { @copies.map(each => each.turn < turn) }

// What it has spent before a turn.
pub spec fn Rival.spent(self, turn: Int) -> Int {
  if turn < 0 or turn > @fees.size { return 0 }
  @cost() - @prices_left(turn, 0) - @fees[turn..].sum()
}

pub spec fn Rival.buys_in(self, turn: Int) -> Bool { @parcel(turn, @copies.size).size > 0 }

// These four each add something up over the titles from `first` on.

// What the rival pays for its copies in this turn and later ones.
pub spec fn Rival.prices_left(self, turn: Int, first: Int) -> Int {
  claim result >= 0
  decreases @copies.size - first

  each = @copies.get(first) else return 0
  @prices_left(turn, first + 1) + if each.turn >= turn { each.offer.price } else { 0 }
}

// What it pays for them in just this turn.
pub spec fn Rival.prices_due(self, turn: Int, first: Int) -> Int {
  @prices_left(turn, first) - @prices_left(turn + 1, first)
}

// How much of what's left is above the lowest prices.
pub spec fn Rival.premium(self, stock: [Stock], turn: Int, first: Int) -> Int {
  claim result >= 0
  decreases @copies.size - first

  each = @copies.get(first) else return 0
  extra = if each.turn >= turn { max(each.offer.price - floor_of(stock, first), 0) } else { 0 }
  @premium(stock, turn, first + 1) + extra
}

// The lowest prices of the titles that aren't bought.
pub spec fn floors_missing(bought: [Bool], stock: [Stock], first: Int) -> Int {
  claim result >= 0
  decreases bought.size - first

  is_bought = bought.get(first) else return 0
  floors_missing(bought, stock, first + 1) + if is_bought { 0 } else { floor_of(stock, first) }
}

spec fn floor_of(stock: [Stock], title: Int) -> Int {
  if stock.get(title) is some(left) and left.floor is some(floor) { floor } else { 0 }
}

pub spec fn is_stocked(rival: Rival, stock: [Stock], turn: Int) -> Bool {
  0 <= turn < rival.fees.size
    and stock.size == rival.copies.size
    and every title, each in rival.copies { stock[title].allows_for(each, turn) }
}

pub proof fn starts_empty(rival: Rival, nothing: [Bool]) {
  require nothing.size == rival.copies.size and not nothing.has(true)
  claim rival.bought(0) == nothing and rival.spent(0) == 0
}

// A turn in which the rival buys nothing doesn't help it.
pub proof fn passing_by(rival: Rival, turn: Int) {
  require 0 <= turn < rival.fees.size and not rival.buys_in(turn)
  claim rival.bought(turn + 1) == rival.bought(turn) and rival.spent(turn + 1) >= rival.spent(turn)
}

// Pruning by prices is safe: the bound of the rival's own partial basket is within its cost.
pub proof fn bound_is_low(rival: Rival, stock: [Stock], turn: Int) {
  require is_stocked(rival, stock, turn)
  claim rival.spent(turn)
      + floors_missing(rival.bought(turn), stock, 0)
      + rival.premium(stock, turn, 0)
      + rival.fees[turn]
    <= rival.cost()

  prices_are_floors_and_premium(rival, stock, turn, 0)
}

proof fn prices_are_floors_and_premium(rival: Rival, stock: [Stock], turn: Int, first: Int) {
  require is_stocked(rival, stock, turn) and 0 <= first
  claim rival.prices_left(turn, first)
    == floors_missing(rival.bought(turn), stock, first) + rival.premium(stock, turn, first)
  decreases rival.copies.size - first

  if first < rival.copies.size { prices_are_floors_and_premium(rival, stock, turn, first + 1) }
}
