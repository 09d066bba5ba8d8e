// What a search returns when sellers refuse parcels.

import /basket { find }
import /src/books { Want }
import /src/budget { Limits }
import /src/outcome { Stopped }
import /src/storefront { Problem, Storefront }
import ./helpers/lists { any_copy_of, numbered_titles, sellers, titles }
import ./helpers/recorder { Recorder }
import ./helpers/shop { Shop, Tariff }
import ./helpers/stops { stops_by_time_or_at }

with Storefront = Recorder { shop: Shop {} }

test "a cheaper basket isn't chosen if its parcel is refused" {
  Storefront.list("A", [(1, 10_00), (2, 11_00), (3, 12_00)])
  Storefront.shop.tariffs[2] = Tariff { minimum: 11_01 }
  Storefront.shop.tariffs[3] = Tariff { fee: 20_00, minimum: 12_00 }

  basket = find(any_copy_of(["A"]))
  expect (basket.outcome, basket.total, basket.lower_bound) == (:cheapest, 32_00, 32_00)
}

test "a merge whose parcel is refused isn't made" {
  Storefront.list("A", [(1, 10_00), (3, 11_00), (4, 12_00)])
  Storefront.list("B", [(2, 10_00), (3, 11_00), (4, 12_00)])
  Storefront.shop.tariffs[3].max_books = 1
  Storefront.shop.page_size = 3
  Storefront.patience = :pages(2)

  basket = find(any_copy_of(["A", "B"]))
  expect sellers(basket) == [4, 4]
  expect (basket.outcome, basket.total) == (:out_of_time, 74_00)
}

test "a refusal counts as a quote, and isn't asked for again" {
  Storefront.list("A", [(1, 10_00), (3, 11_00)])
  Storefront.list("B", [(2, 10_00), (3, 11_00)])
  Storefront.shop.tariffs[3].max_books = 1

  basket = find(any_copy_of(["A", "B"]), Limits { max_quotes: 3 })
  expect (basket.outcome, basket.total) == (:quote_limit, 120_00)
  expect Storefront.quote.calls.map(call => call.args.seller) == [1, 2, 3]
}

// The cheapest copy of A is refused, and seller 2 has both titles on their first pages.
fn Recorder.list_a_refused_copy(edit self) {
  @list("A", [(1, 10_00), (2, 30_00), (3, 31_00)])
  @list("B", [(4, 10_00), (2, 30_00), (5, 31_00)])
  @shop.tariffs[1].minimum = 100_00
}

test "another copy is bought when the first basket doesn't ship" {
  Storefront.list_a_refused_copy()

  basket = find(any_copy_of(["A", "B"]))
  expect sellers(basket) == [2, 2]
  expect (basket.outcome, basket.total) == (:cheapest, 110_00)
}

test "other copies are tried, and the basket is merged, before a further page is asked for" {
  Storefront.list_a_refused_copy()
  Storefront.patience = :pages(2)

  basket = find(any_copy_of(["A", "B"]))
  expect sellers(basket) == [2, 2]
  expect (basket.outcome, basket.total) == (:out_of_time, 110_00)
}

test "the first basket is quoted whatever the limits, and trying other copies counts against them" {
  Storefront.list_a_refused_copy()

  // The first basket takes two pages and two quotes.
  limits = Limits { max_quotes: each(0, 2), max_steps: 0, max_bytes: 0 }
  stop = each(stops_by_time_or_at(:questions(4), limits))
  Storefront.patience = stop.patience

  expect find(any_copy_of(["A", "B"]), stop.limits) fails Stopped {
    reason: stop.reason,
    titles: ["A"],
    are_out_of_pages: false,
  }

  expect Storefront.quote.calls.size == 2 and Storefront.offers.calls.size == 2
}

// Seller 1 has the only copy of A, and only the dearest copy of B brings that up to its minimum.
fn Recorder.list_a_dear_companion(edit self) {
  @list("A", [(1, 40_00)])
  @list("B", [(2, 10_00), (3, 11_00), (4, 12_00), (5, 13_00), (1, 300_00)])
  @shop.tariffs[1].minimum = 100_00
}

test "a dear copy is read and bought if it brings a parcel up to its minimum" {
  Storefront.list_a_dear_companion()

  basket = find(any_copy_of(["A", "B"]))
  expect sellers(basket) == [1, 1]
  expect (basket.outcome, basket.total) == (:cheapest, 390_00)
}

test "no title is left out on a guess, when time runs out at a page" {
  Storefront.list_a_dear_companion()
  Storefront.patience = :pages(3)
  expect find(any_copy_of(["A", "B"])) fails Stopped {
    reason: :out_of_time,
    titles: ["A"],
    are_out_of_pages: false,
  }
}

test "a seller with a cap ships the books that save the most" {
  Storefront.list("A", [(1, 10_00), (2, 15_00)])
  Storefront.list("B", [(1, 10_00), (2, 20_00)])
  Storefront.list("C", [(1, 10_00), (2, 25_00)])
  for seller in [1, 2] { Storefront.shop.tariffs[seller].max_books = 2 }

  basket = find(any_copy_of(["A", "B", "C"]))
  expect sellers(basket) == [2, 1, 1]
  expect (basket.outcome, basket.total) == (:cheapest, 135_00)
}

test "until a basket ships, pages are read in sweeps and their copies are tried on the way" {
  for n in 0..100 {
    Storefront.list("A", [(if n == 6 { 2 } else { 1 }, 10_00 + n)])
    Storefront.list("B", [(3, 10_00 + n)])
  }

  Storefront.shop.tariffs[1].minimum = 100_00
  Storefront.patience = :pages(8)

  basket = find(any_copy_of(["A", "B"]))
  expect Storefront.titles_asked() == "ABABABAB"
  expect (basket.outcome, basket.total) == (:out_of_time, 120_06)
}

test "a copy that ships is found, however many refused copies come first" {
  depth = each(1, 50, 1200, 12_000)
  Storefront.shop.page_size = each(1, 20, 20_000)
  for n in 0..depth { Storefront.list("A", [(1, 10_00 + n)]) }
  Storefront.list("A", [(2, 900_00)])
  Storefront.shop.tariffs[1].minimum = 500_00

  basket = find(any_copy_of(["A"]))
  expect (basket.outcome, basket.total) == (:cheapest, 950_00)
}

test "a title that can't be shipped doesn't cost the buyer the others" {
  Storefront.list("A", [(1, 40_00)])
  Storefront.list("B", [(2, 10_00)])
  Storefront.shop.tariffs[1].minimum = 100_00

  basket = find(any_copy_of(["A", "B", "C"]))
  expect titles(basket) == ["B"] and basket.unshippable == ["A"] and basket.unavailable == ["C"]
  expect (basket.outcome, basket.total) == (:cheapest, 60_00)

  empty = find(any_copy_of(["A"]))
  expect empty.purchases.is_empty() and empty.parcels.is_empty() and empty.unshippable == ["A"]
  expect (empty.outcome, empty.total) == (:cheapest, 0)
}

test "earlier titles win, whatever they cost" {
  Storefront.list("A", [(1, 80_00)])
  Storefront.list("B", [(1, 20_00)])
  Storefront.list("C", [(2, 10_00)])
  Storefront.shop.tariffs[1].max_books = 1
  (first, second, total) = each(("A", "B", 190_00), ("B", "A", 130_00))

  basket = find(any_copy_of([first, second, "C"]))
  expect titles(basket) == [first, "C"] and basket.unshippable == [second]
  expect (basket.outcome, basket.total) == (:cheapest, total)
}

test "a title is kept if it only ships with a later one" {
  for (title, price) in [("A", 60_00), ("B", 60_00), ("C", 10_00)] {
    Storefront.list(title, [(1, price)])
  }

  Storefront.shop.tariffs[1] = Tariff { fee: 50_00, minimum: 100_00, max_books: 2 }

  basket = find(any_copy_of(["C", "A", "B"]))
  expect titles(basket) == ["A", "B"] and basket.unshippable == ["C"]
  expect (basket.outcome, basket.total) == (:cheapest, 170_00)
}

test "a total that's too large fails the call, and doesn't make a title unshippable" {
  Storefront.list("A", [(1, 10_00), (2, 20_00)])
  Storefront.shop.tariffs[1].minimum = 100_00
  Storefront.shop.tariffs[2].fee = Int.max_value()
  expect find(any_copy_of(["A"])) fails Problem.total_too_large
}

test "the first basket's total fails the call only if it's too large before a parcel is refused" {
  Storefront.list("A", [(1, 10_00)])
  Storefront.list("B", [(2, 10_00), (1, 90_00)])
  Storefront.shop.tariffs[1].minimum = 100_00
  Storefront.shop.tariffs[2].fee = Int.max_value()

  expect find(any_copy_of(["B", "A"])) fails Problem.total_too_large
  expect Storefront.quote.calls.size == 1
  expect find(any_copy_of(["A", "B"])).total == 150_00
}

test "a parcel is brought up to its minimum before a further page is asked for" {
  // Each seller has the cheapest copies of half the titles, and ships no fewer than eleven books.
  wants = numbered_titles(12)
  for at, want in wants {
    Storefront.list(want.title, [(at % 2, 100_00), (1 - at % 2, 100_01), (0, 100_02), (1, 100_02)])
  }

  for seller in [0, 1] { Storefront.shop.tariffs[seller].minimum = 1100_00 }
  Storefront.shop.page_size = 4
  Storefront.patience = :pages(12)

  basket = find(wants)
  expect (basket.outcome, basket.total, basket.parcels.size) == (:out_of_time, 1250_06, 1)
}

test "a title is moved to make room for another before a further page is asked for" {
  Storefront.list("A", [(1, 10_00), (2, 20_00)])
  Storefront.list("B", [(1, 10_00)])
  Storefront.shop.tariffs[1].max_books = 1
  Storefront.patience = :pages(2)
  expect sellers(find(any_copy_of(["A", "B"]))) == [2, 1]
}

// Seller 1 has the cheapest copy of A, and a million parcels that it's in.
fn Recorder.list_a_large_seller(edit self) -> List<Want> {
  others = numbered_titles(10)
  @list("A", [(1, 10_00)])
  for want in others {
    @list(want.title, [(2, 10_00), (1, 200_00), (1, 200_01), (1, 200_02)])
  }

  @shop.page_size = 4
  any_copy_of(["A"]) + others
}

test "a large seller who refuses everything doesn't use up the quotes before the next page" {
  wants = Storefront.list_a_large_seller()
  Storefront.shop.tariffs[1].max_books = 0
  Storefront.list("A", [(1, 11_00), (1, 12_00), (1, 13_00), (2, 20_00)])

  basket = find(wants, Limits { max_quotes: 400 })
  expect (basket.outcome, basket.total) == (:cheapest, 170_00)
}

test "the one small parcel that a large seller accepts is found" {
  wants = Storefront.list_a_large_seller()
  for title in ["title 8", "title 9"] { Storefront.list(title, [(1, 300_00)]) }
  Storefront.shop.tariffs[1] = Tariff { minimum: 610_00, max_books: 3 }

  basket = find(wants, Limits { max_quotes: 2000 })
  expect basket.unshippable.is_empty() and basket.total == 740_00
}

test "no parcel is quoted that would leave an earlier title with no seller" {
  wants = numbered_titles(16)
  for want in wants { Storefront.list(want.title, [(1, 10_00)]) }
  Storefront.shop.tariffs[1].max_books = 3

  basket = find(wants)
  expect basket.unshippable == wants[3..].map(want => want.title)
  expect (basket.outcome, basket.total) == (:cheapest, 80_00)
}

// Each seller has all twelve titles, and there's room for only ten books among them.
fn Recorder.list_with_too_little_room(edit self) -> List<Want> {
  wants = numbered_titles(12)
  for seller in 0..5 {
    for want in wants { @list(want.title, [(seller, 10_00)]) }
    @shop.tariffs[seller].max_books = 2
  }

  wants
}

test "the same titles aren't shared out among the same sellers in every order" {
  basket = find(Storefront.list_with_too_little_room())
  expect basket.unshippable == ["title 10", "title 11"]
  expect (basket.outcome, basket.total) == (:cheapest, 350_00)
}

test "remembered dead ends count against the memory limit" {
  wants = Storefront.list_with_too_little_room()
  expect find(wants, Limits { max_bytes: 200_000 }) fails Stopped { reason: :memory_limit, .. }

  // The quotes alone would have fitted.
  expect Storefront.quote.calls.sum(call => 64 + 48 * call.args.copies.size) < 200_000
}
