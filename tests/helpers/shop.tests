// A storefront for tests.

import /src/books { Condition, Edition, Kurus, Offer }
import /src/storefront { Quote, Storefront, Trouble }

// How a seller charges for a parcel, and which it refuses.
pub data Tariff {
  fee: Kurus = 0,
  per_book: Kurus = 0,
  free_from: Kurus? = none,
  // Up to this much is added, by a hash of the copies. So a larger parcel may cost less.
  whim: Kurus = 0,
  minimum: Kurus = 0,
  max_books: Size? = none,
  // This many parcels in a hundred are refused, by the same hash.
  percent_refused: Size = 0,
}

pub data Shop {
  // Each title's offers, in the order that they're given out.
  shelves: Map<Text, List<Offer>> = Map(),
  tariffs: Map<Int, Tariff> = Map(),
  // What goes wrong when a seller is asked for a quote.
  troubles: Map<Int, Trouble> = Map(),
  page_size: Size = 2,
  listing_count: Size = 0,
}

// Puts a copy on sale. Listings are numbered from 1.
pub fn Shop.list(
  edit self,
  title: Str,
  seller: Int,
  price: Kurus,
  condition: Condition = :good,
  edition: Edition? = none,
) {
  @listing_count += 1
  edit shelf = @shelves.get_or_insert(title, [])
  at = shelf.partition_point(offer => offer.price <= price)
  shelf.insert(at, Offer { listing: @listing_count, seller, price, condition, edition })
}

pub fn Shop.page(self, title: Str, skip: Size) -> List<Offer> {
  shelf = @shelves.get(title) else return []
  copy shelf[skip..].first_items(@page_size)
}

pub fn Shop.shipping(self, seller: Int, copies: [Offer]) -> Quote {
  tariff = @tariffs.get(seller) else return :fee(0)
  hash = copies.sum(offer => (offer.listing * 7919).pow(2) % 10_007)
  if hash % 100 < tariff.percent_refused { return :refused }
  if tariff.max_books is some(most) and copies.size > most { return :refused }

  worth = copies.sum(offer => i128(offer.price))
  if worth < tariff.minimum { return :refused }
  if tariff.free_from is some(least) and worth >= least { return :fee(0) }
  :fee(tariff.fee + tariff.per_book * copies.size + hash % (tariff.whim + 1))
}

pub Shop is Storefront {
  fn offers(self, title: Str, skip: Size) -> List<Offer> { @page(title, skip) }

  fn quote(self, seller: Int, copies: [Offer]) -> Quote {
    if @troubles.get(seller) is some(trouble) { fail trouble }
    @shipping(seller, copies)
  }

  fn is_out_of_time(self) -> Bool { false }
}
