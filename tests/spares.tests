// What a search returns when a seller has several copies of a title.

import /basket { Basket, find }
import /src/books { Want }
import /src/shop { Shop, Tariff }
import /src/storefront { Storefront }

fn numbered_titles(count: Size) -> List<Want> {
  List.filled_by(count, number => Want { title: "title {number}" })
}

fn sellers(basket: Basket) -> List<Int> { basket.purchases.map(bought => bought.offer.seller) }

// Seller 1 has the cheapest copies of twelve titles, and sellers 2 and 3 each ship half of them
// free.
fn shop_with_a_dealer(copies_each: Size) -> Shop {
  var shop = Shop { page_size: 3 }
  shop.tariffs[1] = Tariff { fee: 80_00 }
  for at, want in numbered_titles(12) {
    for n in 0..copies_each { shop.list(want.title, 1, 10_00 + 1_00 * n) }
    shop.list(want.title, 2 + at / 6, 12_00)
  }

  shop
}

test "a dealer's spare copies don't make the buyer pay more" {
  (copies_each, outcome) = each((1, "cheapest"), (2, "quote_limit"))
  basket = with Storefront = shop_with_a_dealer(copies_each) { find(numbered_titles(12)) }
  expect (basket.total, basket.outcome.name) == (144_00, outcome)
  expect sellers(basket) == List.filled(6, 2) + List.filled(6, 3)
}

test "nor do spare copies that are refused, before there's a basket that ships" {
  var shop = shop_with_a_dealer(1)
  shop.page_size = each(1000, 100_000)
  for n in 0..49_990 { shop.list("Huzur", 4, n / 100) }
  shop.list("Huzur", 5, 10_00)
  shop.tariffs[4] = Tariff { minimum: 100_00 }

  basket = with Storefront = shop { find(numbered_titles(12) + [Want { title: "Huzur" }]) }
  expect basket.total == 154_00
}
