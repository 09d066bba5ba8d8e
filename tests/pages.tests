// What a search returns when its pages of offers are slow.

import /basket { find }
import /src/budget { Limits }
import /src/outcome { Stopped }
import /src/storefront { Storefront, Trouble }
import ./helpers/lists { any_copy_of, sellers }
import ./helpers/recorder { Recorder }
import ./helpers/shop { Shop }
import ./helpers/stops { stops_by_time_or_at }

with Storefront = Recorder { shop: Shop {} }

// Seller 3 has both titles on their first pages.
fn Recorder.list_two_titles(edit self) {
  @list("A", [(1, 10_00), (3, 12_00), (4, 14_00)])
  @list("B", [(2, 10_00), (3, 12_00), (5, 14_00)])
}

test "parcels are merged before a further page is asked for" {
  Storefront.list_two_titles()
  Storefront.patience = :pages(2)

  basket = find(any_copy_of(["A", "B"]))
  expect sellers(basket) == [3, 3]
  expect (basket.outcome, basket.total, basket.lower_bound) == (:out_of_time, 74_00, 20_00)
}

test "reading goes on after a merge, and finds a seller who ships free" {
  Storefront.list_two_titles()
  for title in ["A", "B"] { Storefront.shop.list(title, 6, 20_00) }

  basket = find(any_copy_of(["A", "B"]))
  expect sellers(basket) == [6, 6]
  expect (basket.outcome, basket.total) == (:cheapest, 40_00)
}

test "time that runs out at a first page blames no title" {
  Storefront.list_two_titles()
  Storefront.patience = :pages(2)
  expect find(any_copy_of(["C", "A", "B"])) fails Stopped {
    reason: :out_of_time,
    titles: [],
    are_out_of_pages: false,
  }
}

test "a further page that breaks fails the call" {
  Storefront.list_two_titles()
  Storefront.patience = :pages(2)
  Storefront.trouble = :broken
  expect find(any_copy_of(["A", "B"])) fails Trouble.broken
}

test "merging counts against the limit on quotes" {
  Storefront.list_two_titles()

  basket = find(any_copy_of(["A", "B"]), Limits { max_quotes: 2 })
  expect Storefront.quote.calls.size == 2
  expect sellers(basket) == [1, 2]
  expect (basket.outcome, basket.total) == (:quote_limit, 120_00)
}

test "further pages are read in sweeps, and parcels are merged again on the way" {
  for n in 0..100 {
    Storefront.list("A", [(if n == 2 { 3 } else { 100 + n }, 10_00 + n)])
    Storefront.list("B", [(if n == 2 { 3 } else { 200 + n }, 10_00 + n)])
  }

  Storefront.patience = :pages(10)

  basket = find(any_copy_of(["A", "B"]))
  expect Storefront.titles_asked() == "ABABABABAB"
  expect sellers(basket) == [3, 3]
  expect (basket.outcome, basket.total) == (:out_of_time, 70_04)
}

test "two parcels are enough for a merge, and merging goes on until none saves anything" {
  for at, title in ["A", "B", "C", "D"] {
    Storefront.list(title, [(1 + at, 10_00)])
    Storefront.list(title, [(5 + at / 2, 12_00)])
  }

  Storefront.patience = :pages(4)

  basket = find(any_copy_of(["A", "B", "C", "D"]))
  expect sellers(basket) == [5, 5, 6, 6] and basket.parcels.size == 2
  expect (basket.outcome, basket.total) == (:out_of_time, 148_00)
}

test "parcels are merged once more when reading ends" {
  Storefront.list("A", [(1, 10_00), (4, 11_00), (3, 12_00), (6, 500_00)])
  Storefront.list("B", [(2, 10_00), (5, 11_00), (3, 12_00), (7, 500_00)])

  // The branch and bound would spend the third quote on a small seller.
  basket = find(any_copy_of(["A", "B"]), Limits { max_quotes: 3 })
  expect Storefront.pages().size == 4
  expect (basket.outcome, basket.total) == (:quote_limit, 74_00)
}

test "a search that's stopped while it merges asks for no further page" {
  Storefront.list_two_titles()

  // The first basket takes two pages and two quotes.
  limits = Limits { max_quotes: 2, max_steps: 1, max_bytes: 1 }
  stop = each(stops_by_time_or_at(:questions(4), limits))
  Storefront.patience = stop.patience

  basket = find(any_copy_of(["A", "B"]), stop.limits)
  expect (basket.outcome, basket.total, basket.lower_bound) == (stop.reason, 120_00, 20_00)
  expect Storefront.offers.calls.size == 2 and Storefront.quote.calls.size == 2
}
