// Improves on the first basket that ships, by reading further, merging parcels and then searching.

part improvement_proof

import /basket { Basket }
import ./asker { Asker }
import ./bill { bill_of }
import ./books { Kurus, Offer }
import ./catalog { Catalog }
import ./market { Market }
import ./merge { merge_parcels }
import ./outcome { Outcome, outcome_of }
import ./quotes { Quotes }
import ./reader { Reader, add_only_offers, are_distinct, count_their_pages, has_a_page_left }
import ./rival { Rival }
import ./rival_proof { has_a_rival }
import ./search { Best, Search }
import ./spares { search_despite_spares }
import ./storefront { Problem, Storefront }
import ./supply { Supply, are_from, copies_of, lowest_prices, wants_of, were_read }

// Starts from a basket that ships. The prices of the cheapest copies are the first lower bound.
pub fn start_search(supplies: [Supply], chosen: [Offer], edit asker: Asker) -> Search {
  proved require chosen.size == supplies.size
  claim if succeeds { is_unstarted(result, supplies) }
  claim asker.quotes.adds_only_answers(old asker.quotes)

  total = bill_of(chosen, edit asker.quotes).total
  for at, offer in chosen {
    if not supplies[at].copies.has(offer) { panic("a plan has only copies that were read") }
  }

  proof pays_lowest_prices(chosen, supplies, supplies.size)

  Search {
    best: Best { copies: chosen, total },
    lower_bound: supplies.sum(supply => supply.copies[0].price),
  }
}

// Looks for cheaper baskets, and returns what cut that short, if anything did.
pub fn improve(
  edit search: Search,
  edit supplies: [Supply],
  edit listings: Set<Int>,
  edit asker: Asker,
) -> Outcome? {
  proved require are_distinct(wants_of(supplies)) and is_unstarted(search, supplies)
  claim before Storefront.offers(title, _) { has_a_page_left(title, old supplies) }
  claim if succeeds and result == :page_limit { supplies.any(supply => supply.has_had_its_pages()) }
  claim count_their_pages(supplies, old supplies)

  // Time may run out at any further page, so none is asked for until a merge has run to its end.
  claim before Storefront.offers(_, _) { merge_parcels returned _ }

  claim if succeeds {
    result != :cheapest and were_read(search.best.copies, supplies)
  }

  claim asker.quotes.adds_only_answers(old asker.quotes)
  claim every catalog: Catalog {
    if succeeds
        and catalog.gave_the_answers()
        and are_from(old supplies, catalog)
        and (old asker.quotes).is_from(catalog) {
      every other: Basket {
        if competes(other, supplies, catalog) { other.total >= search.lower_bound }
      }
    }
  } by {
    prices_bound_baskets(supplies)
  }

  claim every catalog: Catalog {
    if succeeds and catalog.gave_the_offers() and are_from(old supplies, catalog) {
      are_from(supplies, catalog)
    }
  }

  floor = search.lower_bound
  var stop: Outcome? = none
  {
    read_and_merge(edit search, edit supplies, edit listings, edit asker)
    search_among(supplies, edit search, edit asker)
  } catch e {
    stop = outcome_of(() => fail e)
  }

  is_lowered = allow_for_unread(edit search.lower_bound, supplies, floor)
  if stop is none and is_lowered { Outcome.page_limit } else { stop }
}

// Reads every offer that could matter and that the page limit allows. It merges parcels before the
// first page, and again at each pause.
fn read_and_merge(
  edit search: Search,
  edit supplies: [Supply],
  edit listings: Set<Int>,
  edit asker: Asker,
) {
  proved require are_distinct(wants_of(supplies)) and were_read(search.best.copies, supplies)
  claim were_read(search.best.copies, supplies)
  claim count_their_pages(supplies, old supplies)
  claim lowest_prices(supplies) == lowest_prices(old supplies)
  claim if succeeds {
    every supply in supplies {
      supply.is_read_to(old search.best.total - search.lower_bound) or supply.has_had_its_pages()
    }
  }

  claim fails Problem or add_only_offers(supplies, old supplies)
  claim search.lower_bound == old search.lower_bound and search.best.total <= old search.best.total
  claim asker.quotes.adds_only_answers(old asker.quotes)

  // A copy is no use if its extra price is all that the first basket that ships has above the
  // lowest prices.
  gap = search.best.total - search.lower_bound
  var reader = Reader.new(:cheaper_basket(gap), supplies)
  while reader.reading(supplies) == :goes_on {
    invariant count_their_pages(supplies, old supplies)
    invariant reader.overlooks_none_of(supplies) and were_read(search.best.copies, supplies)

    merge_parcels(edit search, market_of(supplies), edit asker)
    reader.read_until_pause(edit supplies, edit listings)
  }
}

fn search_among(supplies: [Supply], edit search: Search, edit asker: Asker) {
  proved require search.lower_bound == lowest_prices(supplies)
  claim if were_read(old search.best.copies, supplies) { were_read(search.best.copies, supplies) }
  claim if market_of(supplies) returns market { search.has_true_bound(market, asker.quotes) }
  claim supplies.is_empty() or is_bound_among(supplies, search, asker.quotes) by {
    rivals_cover_baskets(supplies, market_of(supplies), search, asker.quotes)
  }

  claim search.lower_bound <= max(old search.lower_bound, old search.best.total)
  claim asker.quotes.adds_only_answers(old asker.quotes)

  market = market_of(supplies)
  prove every rival: Rival {
    if rival.is_from(market) { rival.cost() >= search.lower_bound }
  } by {
    pays_lowest_prices(rival.copies.map(each => each.offer), supplies, supplies.size)
  }

  merge_parcels(edit search, market, edit asker)
  search_despite_spares(edit search, market, copies_of(supplies), edit asker)
}

// The search only rules out baskets of the copies that were read. A copy that the page limit held
// back may cost no more than the last offer before it, and its basket may ship free. This lowers
// the bound to allow for that, and says whether it had to. `floor` is the sum of the lowest prices.
fn allow_for_unread(edit lower_bound: Kurus, supplies: [Supply], floor: Kurus) -> Bool {
  claim lower_bound <= old lower_bound and result == (lower_bound < old lower_bound)
  claim every supply in supplies { supply.is_read_to(lower_bound - floor) }
  claim if result {
    any supply in supplies { not supply.is_read_to(old lower_bound - floor) }
  }

  ruled_out = lower_bound
  for supply in supplies {
    if supply.needs_page(lower_bound - floor) {
      lower_bound = floor + (supply.last_price - supply.copies[0].price)
    }
  }

  lower_bound < ruled_out
}

fn market_of(supplies: [Supply]) -> Market { Market.new(copies_of(supplies)) }
