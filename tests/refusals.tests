// What a search returns when sellers refuse parcels.

import /basket { Basket, find }
import /src/books { Kurus, Want }
import /src/budget { Limits }
import /src/shop { Shop, SlowShop, Tariff }
import /src/storefront { Storefront }

with Storefront = SlowShop { shop: Shop {}, max_pages: 1000 }

// Puts copies on sale, from sellers who charge 50 lira for any parcel that they accept.
fn SlowShop.list(edit self, title: Str, offers: [(Int, Kurus)]) {
  for (seller, price) in offers {
    @shop.list(title, seller, price)
    _ = @shop.tariffs.get_or_insert(seller, Tariff { fee: 50_00 })
  }
}

fn any_copy_of(titles: [Str]) -> List<Want> { titles.map(title => Want { title }) }

fn sellers(basket: Basket) -> List<Int> { basket.purchases.map(bought => bought.offer.seller) }

test "a cheaper basket isn't chosen if its parcel is refused" {
  Storefront.list("A", [(1, 10_00), (2, 11_00), (3, 12_00)])
  Storefront.shop.tariffs[2] = Tariff { minimum: 11_01 }
  Storefront.shop.tariffs[3] = Tariff { fee: 20_00, minimum: 12_00 }

  basket = find(any_copy_of(["A"]))
  expect (basket.outcome, basket.total, basket.lower_bound) == (:cheapest, 32_00, 32_00)
}

test "a merge whose parcel is refused isn't made" {
  Storefront.list("A", [(1, 10_00), (3, 11_00), (4, 12_00)])
  Storefront.list("B", [(2, 10_00), (3, 11_00), (4, 12_00)])
  Storefront.shop.tariffs[3].max_books = 1
  Storefront.shop.page_size = 3
  Storefront.max_pages = 2

  basket = find(any_copy_of(["A", "B"]))
  expect sellers(basket) == [4, 4]
  expect (basket.outcome, basket.total) == (:out_of_time, 74_00)
}

test "a refusal counts as a quote, and isn't asked for again" {
  Storefront.list("A", [(1, 10_00), (3, 11_00)])
  Storefront.list("B", [(2, 10_00), (3, 11_00)])
  Storefront.shop.tariffs[3].max_books = 1

  basket = find(any_copy_of(["A", "B"]), Limits { max_quotes: 3 })
  expect (basket.outcome, basket.total) == (:quote_limit, 120_00)
  expect Storefront.quote.calls.map(call => call.args.seller) == [1, 2, 3]
}
