// Keeps spare copies from using up the quotes.
//
// A seller's copies of a title are spares, but for the cheapest. One may earn free shipping or get
// a parcel accepted, so they can't be ignored. But they multiply the parcels: a dozen titles make
// 4,095 without them, and half a million with one each. So while there are spares, the quotes are
// rationed. Work that reaches the ration breaks off, is done in the smaller shop that has no
// spares, and then goes on with what quotes are left. No parcel is quoted twice, so starting again
// only costs steps.

import ./asker { Asker }
import ./books { Offer }
import ./budget { default_max_quotes }
import ./market { Market }
import ./plan { Plan, is_decided }
import ./reader { Reading }
import ./repair { place_titles }
import ./search { Best, Search }

// This leaves the smaller shop half the default quotes, and some more. It's the same under any
// limit, so a higher limit only adds questions, and never gives a dearer basket.
const ration = default_max_quotes * 2 / 5

// With no spares, there's no smaller shop to save quotes for.
fn ration_for(copies: [List<Offer>], smaller: [List<Offer>]) -> Size? {
  if smaller == copies { none } else { ration }
}

// Takes each title's copies, cheapest first.
fn without_spares(copies: [List<Offer>]) -> List<List<Offer>> {
  claim result.size == copies.size
  claim every title, kept in result {
    every offer in kept { copies[title].has(offer) }
  }

  copies.map(offers => {
    var sellers = Set<Int>(), cheapest = List<Offer>()
    for offer in offers {
      if not sellers.has(offer.seller) { cheapest.push(offer) }
      sellers.add(offer.seller)
    }

    cheapest
  })
}

// Adds titles to a plan that ships. A seller may refuse every mix of its spares, so at the ration
// this looks for room in the smaller shop. That rules nothing out, and no title is given up until
// the spares have been tried too.
pub fn place_despite_spares(
  edit plan: Plan,
  copies: [List<Offer>],
  reading: Reading,
  edit asker: Asker,
) {
  claim asker.quotes.adds_only_answers(old asker.quotes)
  claim plan.size == old plan.size
  claim if succeeds and reading == :ended { is_decided(plan, plan.size, copies, asker.quotes) }

  smaller = without_spares(copies)
  is_done = asker.within_ration(ration_for(copies, smaller), (edit rationed) => {
    place_titles(edit plan, copies, reading, edit rationed)
  })

  if is_done { return }
  place_titles(edit plan, smaller, reading, edit asker)

  // While there are pages to come, those are tried before any more spares are.
  if reading != :goes_on { place_titles(edit plan, copies, reading, edit asker) }
}

// Raises the lower bound and improves the best basket, until the two meet. At the ration, this
// looks for a cheaper basket in the smaller shop before it goes on.
pub fn search_despite_spares(
  edit search: Search,
  market: Market,
  copies: [List<Offer>],
  edit asker: Asker,
) {
  proved require market.is_of(copies)
  claim if (old search).has_true_bound(market, old asker.quotes) {
    search.has_true_bound(market, asker.quotes)
  }

  claim search.best.follows(old search.best, market)
  claim if succeeds { search.lower_bound >= search.best.total }
  claim search.lower_bound <= max(old search.lower_bound, old search.best.total)
  claim asker.quotes.adds_only_answers(old asker.quotes)

  start = copy search
  smaller = without_spares(copies)
  is_done = asker.within_ration(ration_for(copies, smaller), (edit rationed) => {
    search.run(market, start.lower_bound, search.best.total, edit rationed)
  })

  if is_done { return }
  search_smaller_shop(edit search.best, start, Market.new(smaller), edit asker)
  search.run(market, start.lower_bound, search.best.total, edit asker)
}

// The smaller shop gets a search of its own, since its bound says nothing about the whole shop.
// That begins where the whole search did, so that its rounds are those that the smaller shop would
// have had by itself, and take as few quotes.
fn search_smaller_shop(edit best: Best, take search: Search, market: Market, edit asker: Asker) {
  proved require best.total <= search.best.total
  claim best.follows(old best, market)
  claim asker.quotes.grows_from(old asker.quotes)

  search.run(market, search.lower_bound, best.total, edit asker) catch e {
    best.keep_cheaper(search.best)
    fail e
  }

  best.keep_cheaper(search.best)
}
