// Reads a title's offers from the storefront, no further than they're needed.

import ./books { Kurus, Offer, Want }
import ./catalog { Catalog }
import ./storefront { Problem, Storefront }

// A title has had all its pages, with no acceptable copy and no empty page among them.
pub data OutOfPages {}

// The acceptable copies of one title that have been read so far, cheapest first.
pub type Supply {
  pub readonly want: Want,
  pub readonly copies: List<Offer> = [],
  // These two also cover the offers that weren't acceptable.
  offers_read: Size = 0,
  pub readonly last_price: Kurus = 0,
  pub readonly is_complete: Bool = false,
  pub readonly pages_asked: Size = 0,
  // Zero means no limit.
  pub readonly max_pages: Size,
}
  claim @max_pages == 0 or @pages_asked <= @max_pages
  claim every offer in @copies { offer.is_within_limits(@want) }
  claim every offer in @copies { @copies[0].price <= offer.price <= @last_price }

// How many pages of a title the storefront has been asked for so far, whether or not it answered.
pub spec fn pages_of(title: Text) -> Int { Storefront.offers(title).calls.size }

pub spec fn Supply.lowest_price(self) -> Int { @copies.first()?.price else 0 }

// Any unread copy costs at least `extra` more than the cheapest.
pub spec fn Supply.is_read_to(self, extra: Int) -> Bool {
  @is_complete or @last_price >= @lowest_price() + extra
}

// It has just the acceptable copies among the offers that it has read, and knows where it stopped.
pub spec fn Supply.is_from(self, catalog: Catalog) -> Bool {
  shelf = catalog.shelf(@want.title)
  @offers_read <= shelf.size
    and (not @is_complete or @offers_read == shelf.size)
    and @last_price == (shelf.get(@offers_read - 1)?.price else 0)
    and every offer in @copies { shelf.has(offer) }
    and every at in 0..@offers_read {
      not shelf[at].is_within_limits(@want) or @copies.has(shelf[at])
    }
}

// Reads until it has the cheapest acceptable copy, and returns none if there isn't one. It fails
// with OutOfPages if the page limit stops it before it can tell. `listings` has the id of every
// offer that has been read, for any title.
pub fn Supply.find(want: Want, edit listings: Set<Int>, max_pages: Size = 0) -> Supply? {
  claim if succeeds and result is some(supply) { supply.want == want and supply.copies.size > 0 }
  claim if succeeds and result is some(supply) {
    supply.max_pages == max_pages and supply.pages_asked == pages_of(want.title)
  }

  claim every title: Text { title == want.title or pages_of(title) == 0 }
  claim max_pages == 0 or pages_of(want.title) <= max_pages
  claim if fails OutOfPages(_) { max_pages > 0 and pages_of(want.title) == max_pages }
  claim every catalog: Catalog {
    if succeeds and catalog.gave_the_offers() {
      match result {
        some(supply) => supply.is_from(catalog) and catalog.can_supply(want)
        none => not catalog.can_supply(want)
      }
    }
  }

  var supply = Supply { want, max_pages }
  while supply.copies.is_empty() {
    invariant supply.max_pages == max_pages and supply.pages_asked == pages_of(want.title)
    invariant every catalog: Catalog {
      if catalog.gave_the_offers() { supply.is_from(catalog) }
    }

    if supply.is_complete { return none }

    // The next page may have an acceptable copy, so the title can't be called unavailable.
    if supply.has_had_its_pages() { fail OutOfPages {} }
    supply.read_page(edit listings)
  }

  supply
}

// Says whether an unread copy could cost less than `extra` more than the cheapest.
pub fn Supply.needs_page(self, extra: Int) -> Bool {
  claim result == not @is_read_to(extra)

  not @is_complete and @last_price - @copies[0].price < extra
}

pub fn Supply.has_had_its_pages(self) -> Bool { 0 < @max_pages <= @pages_asked }

pub fn Supply.read_page(edit self, edit listings: Set<Int>) {
  proved require not @has_had_its_pages()
  claim @max_pages == old @max_pages and @pages_asked == old @pages_asked + 1
  claim every title: Text { pages_of(title) == Int(title == old @want.title) }
  claim @want == old @want and (old @copies).is_prefix_of(@copies)
  claim every catalog: Catalog {
    if catalog.gave_the_offers() and (old self).is_from(catalog) {
      fails Problem or @is_from(catalog)
    }
  }

  @pages_asked += 1
  page = Storefront.offers(@want.title, @offers_read)
  @is_complete = page.is_empty()
  for offer in page {
    // Out of order, a cheap copy could be among those that are never read.
    if offer.price < @last_price { fail Problem.out_of_order(offer.listing) }

    // Under two titles, one copy could be bought twice. Under one, the pages have shifted.
    if listings.has(offer.listing) { fail Problem.repeated_listing(offer.listing) }

    listings.add(offer.listing)
    @offers_read += 1
    @last_price = offer.price
    if @want.accepts(offer) { @copies.push(offer) }
  }
}

pub fn copies_of(supplies: [Supply]) -> List<List<Offer>> { supplies.map(supply => supply.copies) }

pub spec fn wants_of(supplies: [Supply]) -> [Want] { supplies.map(supply => supply.want) }

pub spec fn have_copies(supplies: [Supply]) -> Bool {
  every supply in supplies { supply.copies.size > 0 }
}

// There's one of these for each supply, and it's among that supply's copies.
pub spec fn were_read(chosen: [Offer], supplies: [Supply]) -> Bool {
  chosen.size == supplies.size and every at, supply in supplies { supply.copies.has(chosen[at]) }
}

pub spec fn lowest_prices(supplies: [Supply]) -> Int {
  supplies.sum(supply => supply.lowest_price())
}

pub spec fn are_from(supplies: [Supply], catalog: Catalog) -> Bool {
  every supply in supplies { supply.is_from(catalog) }
}
