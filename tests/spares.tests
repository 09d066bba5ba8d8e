// What a search returns when a seller has several copies of a title.

import /basket { find }
import /src/books { Want }
import /src/budget { Limits }
import /src/storefront { Storefront }
import ./helpers/lists { numbered_titles, sellers }
import ./helpers/recorder { Recorder }
import ./helpers/shop { Shop, Tariff }

// Seller 1 has the cheapest copies of twelve titles, and sellers 2 and 3 each ship half of them
// free.
fn shop_with_a_dealer(copies_each: Size) -> Shop {
  var shop = Shop { page_size: 3 }
  shop.tariffs[1] = Tariff { fee: 80_00 }
  for at, want in numbered_titles(12) {
    for n in 0..copies_each { shop.list(want.title, 1, 10_00 + 1_00 * n) }
    shop.list(want.title, 2 + at / 6, 12_00)
  }

  shop
}

test "a dealer's spare copies don't make the buyer pay more" {
  (copies_each, outcome) = each((1, "cheapest"), (2, "quote_limit"))
  basket = with Storefront = shop_with_a_dealer(copies_each) { find(numbered_titles(12)) }
  expect (basket.total, basket.outcome.name) == (144_00, outcome)
  expect sellers(basket) == List.filled(6, 2) + List.filled(6, 3)
}

test "spare copies that are refused don't use up the quotes before there's a basket that ships" {
  var shop = shop_with_a_dealer(1)
  shop.page_size = each(1000, 100_000)
  for n in 0..49_990 { shop.list("Huzur", 4, n / 100) }
  shop.list("Huzur", 5, 10_00)
  shop.tariffs[4] = Tariff { minimum: 100_00 }

  basket = with Storefront = shop { find(numbered_titles(12) + [Want { title: "Huzur" }]) }
  expect basket.total == 154_00
}

test "spare copies don't use up the quotes on the parcels that could hold a title" {
  // Seller 4 has the only Huzur, and ships it only with three of the last four titles.
  var shop = shop_with_a_dealer(1)
  shop.page_size = 100
  shop.list("Huzur", 4, 20_00)
  shop.tariffs[4] = Tariff { minimum: 620_00, max_books: 4 }
  for at, want in numbered_titles(12) {
    for n in 0..7 {
      shop.list(want.title, 4, n + if at < 8 { 150_00 } else { 200_00 })
    }
  }

  wants = numbered_titles(12) + [Want { title: "Huzur" }]
  basket = with Storefront = shop { find(wants, Limits { max_pages: each(0, 1) }) }
  expect basket.total == 620_00 + 9 * 12_00
}

test "a spare copy is still bought if it's the only way, or the cheapest" {
  var shop = Shop { page_size: 1000 }
  for n in 0..30_000 { shop.list("Huzur", 1, 10_00 + n) }
  shop.tariffs[1] = each(Tariff { minimum: 309_99 }, Tariff { fee: 400_00, free_from: 309_99 })

  basket = with Storefront = shop { find([Want { title: "Huzur" }]) }
  expect (basket.outcome, basket.total) == (:cheapest, 309_99)
}

test "a limit or the time may stop the search of the smaller shop, which keeps what it has found" {
  shop = shop_with_a_dealer(2)
  var earlier = with Storefront = shop { find(numbered_titles(12), Limits { max_quotes: 19_999 }) }
  for max_quotes in 20_000..25_000 by 500 {
    var recorder = Recorder { shop, patience: :questions(max_quotes + 100) }
    late = with Storefront = edit recorder { find(numbered_titles(12)) }
    expect late.outcome == :out_of_time and late.lower_bound <= 144_00

    limited = with Storefront = shop { find(numbered_titles(12), Limits { max_quotes }) }
    expect limited.outcome == :quote_limit and limited.total <= earlier.total
    expect earlier.lower_bound <= limited.lower_bound <= 144_00
    earlier = limited
  }

  expect earlier.total == 144_00
}
