import ./src/shop { Shop, Tariff }
import ./src/storefront { Storefront }

with Storefront = Shop {}

fn any_copy_of(titles: [Str]) -> List<Want> { titles.map(title => Want { title }) }

fn listings(basket: Basket) -> List<Int> { basket.purchases.map(bought => bought.offer.listing) }

test "an empty list costs nothing, and asks for nothing" {
  basket = find([])
  expect basket.purchases.is_empty() and basket.parcels.is_empty() and basket.total == 0
  expect Storefront.quote never called
}

test "books from one seller share a parcel, which is quoted as a whole" {
  Storefront.list("Huzur", 1, 80_50)
  Storefront.list("Yaban", 2, 45_00)
  Storefront.list("Kar", 1, 60_25)
  Storefront.tariffs[1] = Tariff { fee: 39_90, per_book: 5_01 }
  Storefront.tariffs[2] = Tariff { fee: 54_99 }

  basket = find(any_copy_of(["Huzur", "Yaban", "Kar"]))
  expect basket.parcels.map(parcel => (parcel.seller, parcel.copies.size, parcel.shipping))
    == [(1, 2, 49_92), (2, 1, 54_99)]

  expect basket.total == 290_66
}

test "a title is unavailable if it isn't listed, or if no copy meets the limits" {
  Storefront.list("Huzur", 1, 10_00, :poor, 2)
  Storefront.list("Huzur", 1, 20_00, :good, 1)
  Storefront.list("Huzur", 1, 30_00, :good, 2)
  Storefront.list("Yaban", 1, 10_00, :fair)

  basket = find([
    Want { title: "Yaban", worst_condition: :good },
    Want { title: "Huzur", worst_condition: :fair, oldest_edition: 2 },
    Want { title: "Kar" },
  ])

  expect listings(basket) == [3]
  expect basket.unavailable == ["Yaban", "Kar"]
}

test "a list that can't be meant is refused" {
  expect find(any_copy_of(["Kar", "Huzur", "Kar"])) fails Problem.repeated_title("Kar")

  backward = Want { title: "Kar", oldest_edition: 3, newest_edition: 2 }
  expect find([backward]) fails Problem.backward_editions("Kar")
}

test "a total that doesn't fit is refused, whether it's from prices or from shipping" {
  Storefront.list("Huzur", 1, Int.max_value() - 10)
  Storefront.list("Yaban", 2, 11)
  expect find(any_copy_of(["Huzur", "Yaban"])) fails Problem.total_too_large

  Storefront.tariffs[1] = Tariff { fee: 11 }
  expect find(any_copy_of(["Huzur"])) fails Problem.total_too_large
}
