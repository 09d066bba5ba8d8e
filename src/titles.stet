// Decides which titles to keep, by finding a first basket that ships.

part titles_proof

import /basket { was_refused }
import ./asker { Asker }
import ./books { Kurus, Offer, Want }
import ./catalog { Catalog }
import ./outcome { Stopped, outcome_of }
import ./plan { Plan, is_decided, outranks_at, ships }
import ./quotes { Quotes }
import ./reader { Reader, add_only_offers, are_distinct, count_their_pages }
import ./repair { try_copies }
import ./spares { place_despite_spares }
import ./storefront { Problem, Storefront }
import ./supply { Supply, are_from, copies_of, wants_of }

// Returns a basket that ships, with just the titles that are kept.
pub fn choose_titles(edit supplies: [Supply], edit listings: Set<Int>, edit asker: Asker) -> Plan {
  proved require are_distinct(wants_of(supplies)) and asker.quotes.known.is_empty()
  claim if fails Stopped { reason: :page_limit, .. } {
    supplies.any(supply => supply.has_had_its_pages())
  }

  claim if fails Stopped(stopped) { not stopped.are_out_of_pages }
  claim every catalog: Catalog {
    if fails Stopped(stopped) and catalog.gave_the_offers() and are_from(old supplies, catalog) {
      every title in stopped.titles { was_refused(title, catalog) }
    }
  }

  claim count_their_pages(supplies, old supplies)
  claim if succeeds { result.size == supplies.size }
  claim every catalog: Catalog {
    if succeeds and catalog.gave_the_quotes() { asker.quotes.is_from(catalog) }
  }

  claim every catalog: Catalog {
    if succeeds and catalog.gave_the_offers() and are_from(old supplies, catalog) {
      are_from(supplies, catalog)
        and (not catalog.gave_the_quotes() or is_never_outranked(result, supplies, catalog))
    }
  }

  found = find_plan(edit supplies, edit listings, edit asker) catch e {
    fail Stopped { reason: outcome_of(() => fail e), titles: only_refused(supplies, asker.quotes) }
  }

  found else fail Stopped { reason: :page_limit, titles: only_refused(supplies, asker.quotes) }
}

// Reads on until a basket of all the titles ships, and tries the copies that it has at each pause.
// A title is only left out once there's nothing more to read. So it returns none if the page limit
// holds back a page, and no basket of the copies that were read ships with every title.
fn find_plan(edit supplies: [Supply], edit listings: Set<Int>, edit asker: Asker) -> Plan? {
  proved require are_distinct(wants_of(supplies))
  claim if succeeds and result is none { supplies.any(supply => supply.has_had_its_pages()) }
  claim count_their_pages(supplies, old supplies)

  // Time may run out at any further page, so the copies that have been read are tried first.
  claim before Storefront.offers(_, _) { try_copies returned _ }

  claim if succeeds and result is some(found) { found.size == supplies.size }
  claim asker.quotes.adds_only_answers(old asker.quotes)
  claim fails Problem or add_only_offers(supplies, old supplies)
  claim every catalog: Catalog {
    if succeeds
        and result is some(found)
        and catalog.gave_the_offers()
        and are_from(old supplies, catalog) {
      not asker.quotes.is_from(catalog) or is_never_outranked(found, supplies, catalog)
    }
  }

  var plan = first_plan(supplies, edit asker.quotes)
  var reader = Reader.new(:basket_that_ships, supplies)
  while plan.has(none) {
    invariant count_their_pages(supplies, old supplies)
    invariant add_only_offers(supplies, old supplies)
    invariant reader.overlooks_none_of(supplies)

    reading = reader.reading(supplies)
    place_despite_spares(edit plan, copies_of(supplies), reading, edit asker)
    if not plan.has(none) { break }
    if reading == :ended {
      proof nothing_is_unread(plan, supplies, copies_of(supplies), asker.quotes)
      break
    }

    if reading == :held_back { return none }
    reader.read_until_pause(edit supplies, edit listings)
  }

  plan
}

// Quotes each parcel of the basket that has the cheapest copies, and keeps those that are accepted.
// It asks for no more once that basket's total is too large.
fn first_plan(supplies: [Supply], edit quotes: Quotes) -> Plan {
  claim if succeeds { result.size == supplies.size }
  claim quotes.adds_only_answers(old quotes)

  cheapest = supplies.map(supply => supply.copies[0])
  var total: Kurus = 0, refusers = Set<Int>()
  for offer in cheapest { total = add_to_total(total, offer.price) }
  for seller, parcel in cheapest.group_by(offer => offer.seller) {
    match quotes.ask(parcel) {
      :refused => refusers.add(seller)
      // Once a parcel is refused, this basket won't be bought, so its total needn't fit.
      :fee(shipping) => if refusers.is_empty() { total = add_to_total(total, shipping) }
    }
  }

  cheapest.map(offer => if refusers.has(offer.seller) { none } else { some(offer) })
}

fn add_to_total(total: Kurus, amount: Kurus) -> Kurus {
  if amount >= Int.max_value() - total { fail Problem.total_too_large }
  total + amount
}

// Returns the titles that were in a refused parcel, and in no accepted one.
fn only_refused(supplies: [Supply], quotes: Quotes) -> List<Text> {
  claim every title in result {
    any supply in supplies {
      supply.want.title == title and any offer in supply.copies { is_in_a_refusal(offer, quotes) }
    }
  }

  var refused = Set<Offer>(), accepted = Set<Offer>()
  for copies, quote in quotes.known {
    invariant every offer in refused { is_in_a_refusal(offer, quotes) }

    if quote == :refused { refused.extend(copies) } else { accepted.extend(copies) }
  }

  supplies
    .filter(supply => supply.copies.any(offer => refused.has(offer)))
    .filter(supply => not supply.copies.any(offer => accepted.has(offer)))
    .map(supply => supply.want.title)
}

// Drops the supplies of the titles that the plan lacks. Returns its copies, and those titles.
pub fn keep_titles(edit supplies: List<Supply>, plan: Plan) -> (List<Offer>, List<Text>) {
  proved require plan.size == supplies.size and are_distinct(wants_of(supplies))
  claim every supply in supplies { (old supplies).has(supply) }
  claim result.0.size == supplies.size and are_distinct(wants_of(supplies))
  claim are_split(wants_of(old supplies), wants_of(supplies), result.1)
  claim every at, supply in old supplies { result.1.has(supply.want.title) == (plan[at] is none) }
  claim every title: Text {
    supplies.count(supply => supply.want.title == title) + result.1.count_of(title)
      == (old supplies).count(supply => supply.want.title == title)
  }

  var chosen = List<Offer>(), unshippable = List<Text>()
  all = replace(edit supplies, [])
  spec wants = wants_of(all)
  for at, supply in take all {
    invariant every other, want in wants {
      unshippable.has(want.title) == (other < at and plan[other] is none)
    }

    invariant are_split(wants[..at], wants_of(supplies), unshippable)

    if plan[at] is some(offer) {
      chosen.push(offer)
      supplies.push(supply)
    } else {
      unshippable.push(supply.want.title)
    }
  }

  (chosen, unshippable)
}
