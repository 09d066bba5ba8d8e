// What a search returns when it's stopped.

import /basket { find }
import /src/books { Want }
import /src/budget { Limits }
import /src/outcome { Stopped }
import /src/storefront { Storefront, Trouble }
import ./helpers/lists { numbered_titles }
import ./helpers/shop { Shop, Tariff }

const titles: List<Text> = ["Huzur", "Yaban", "Kar", "Aylak Adam"]

// Six sellers each have all four titles, and each title is cheapest at a different one. Those
// copies cost 200 lira, and shipping them costs 180.
fn shop() -> Shop {
  var shop = Shop {}
  for seller in 0..6 {
    shop.tariffs[seller] = Tariff { fee: 45_00 }
    for at, title in titles {
      shop.list(title, seller, 50_00 + 10_00 * ((seller + 6 - at) % 6))
    }
  }

  shop
}

with Storefront = shop()

fn wants() -> List<Want> { titles.map(title => Want { title }) }

test "with no limit in the way, the basket is the cheapest" {
  basket = find(wants())
  expect (basket.outcome, basket.total, basket.lower_bound) == (:cheapest, 305_00, 305_00)
}

test "with nothing to spend, the basket has the cheapest copies" {
  basket = find(wants(), Limits { max_quotes: 0, max_steps: 0, max_bytes: 0 })
  expect (basket.outcome, basket.total, basket.lower_bound) == (:step_limit, 380_00, 200_00)
}

test "no more quotes are asked for than the limit" {
  max_quotes = each(4..15)
  expect find(wants(), Limits { max_quotes }).outcome == :quote_limit
  expect Storefront.quote.calls.size == max_quotes
}

test "the lower bound rises as a search is allowed more steps" {
  bounds = List.filled_by(100, n => find(wants(), Limits { max_steps: 50 * n }).lower_bound)
  expect bounds.is_sorted() and Set.of(bounds).size >= 5
}

test "running out of time before the first basket is a failure" {
  seller = each(0..4)
  Storefront.troubles[seller] = :out_of_time
  expect find(wants()) fails Stopped { reason: :out_of_time, titles: [], are_out_of_pages: false }
}

test "running out of time afterward gives the best basket so far" {
  Storefront.is_out_of_time.answer_next(true)
  basket = find(wants())
  expect (basket.outcome, basket.total, basket.lower_bound) == (:out_of_time, 380_00, 200_00)
}

test "a quote that runs out of time stops the search, and one that breaks fails it" {
  Storefront.troubles[5] = :out_of_time
  expect find(wants()).outcome == :out_of_time

  Storefront.troubles[5] = :broken
  expect find(wants()) fails Trouble.broken
}

test "parcels are merged even if there's no room to branch" {
  basket = find(wants(), Limits { max_bytes: 2000 })
  expect (basket.outcome, basket.total, basket.parcels.size) == (:memory_limit, 305_00, 1)
}

test "remembered quotes count against the memory limit" {
  // One seller has two copies of each title, so there are many parcels and no partial baskets.
  long_list = numbered_titles(100)
  for want in long_list {
    Storefront.list(want.title, 0, 50_00)
    Storefront.list(want.title, 0, 50_01)
  }

  expect find(long_list, Limits { max_bytes: 100_000 }).outcome == :memory_limit
  expect Storefront.quote.calls.size < 25
}

test "a stopped search returns a cheaper basket that it has had quoted" {
  for seller, fee in [64_00, 10_00, 70_00] {
    Storefront.list("Sinekli Bakkal", seller, 100_00 + seller)
    Storefront.tariffs[seller] = Tariff { fee }
  }

  basket = find([Want { title: "Sinekli Bakkal" }], Limits { max_quotes: 2 })
  expect Storefront.quote.calls.map(call => call.args.seller) == [0, 1]
  expect (basket.outcome, basket.total) == (:quote_limit, 110_01)
}

test "merging asks for no quote once the memory is used up" {
  expect find(wants(), Limits { max_bytes: 0 }).outcome == :memory_limit
  expect Storefront.quote.calls.size == titles.size
}

// Each title gets a seller with one copy and a seller with two, whose turn comes after all the
// small ones. So there are few parcels, and a partial basket for each set of titles.
fn Shop.list_from_small_sellers(edit self, wanted: [Want]) {
  for at, want in wanted {
    for seller in [2 * at, 2 * at + 1, 2 * at + 1] {
      @list(want.title, seller, 50_00)
      @tariffs[seller] = Tariff { fee: 45_00 }
    }
  }
}

test "partial baskets count against the memory limit" {
  long_list = numbered_titles(14)
  Storefront.list_from_small_sellers(long_list)
  expect find(long_list, Limits { max_bytes: 1_000_000 }).outcome == :memory_limit
  expect find(long_list, Limits { max_bytes: 10_000_000 }).outcome == :cheapest
}

test "a long search keeps asking if time is up" {
  long_list = numbered_titles(14)
  Storefront.list_from_small_sellers(long_list)
  expect find(long_list, Limits { max_steps: 1_000_000 }).outcome == :step_limit
  expect Storefront.is_out_of_time.calls.size == 5
}
