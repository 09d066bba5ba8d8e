import ./tests/helpers/lists { any_copy_of, listings }
import ./tests/helpers/shop { Shop, Tariff }

with Storefront = Shop {}

test "an empty list costs nothing, and asks for nothing" {
  basket = find([])
  expect basket.purchases.is_empty() and basket.parcels.is_empty() and basket.total == 0
  expect Storefront.quote never called
}

test "books from one seller share a parcel, which is quoted as a whole" {
  Storefront.list("Huzur", 1, 80_50)
  Storefront.list("Yaban", 2, 45_00)
  Storefront.list("Kar", 1, 60_25)
  Storefront.tariffs[1] = Tariff { fee: 39_90, per_book: 5_01 }
  Storefront.tariffs[2] = Tariff { fee: 54_99 }

  basket = find(any_copy_of(["Huzur", "Yaban", "Kar"]))
  expect basket.parcels.map(parcel => (parcel.seller, parcel.copies.size, parcel.shipping))
    == [(1, 2, 49_92), (2, 1, 54_99)]

  expect basket.total == 290_66
}

test "a title is unavailable if it isn't listed, or if no copy meets the limits" {
  Storefront.list("Huzur", 1, 10_00, :poor, 2)
  Storefront.list("Huzur", 1, 20_00, :good, 1)
  Storefront.list("Huzur", 1, 30_00, :good, 2)
  Storefront.list("Yaban", 1, 10_00, :fair)

  basket = find([
    Want { title: "Yaban", worst_condition: :good },
    Want { title: "Huzur", worst_condition: :fair, oldest_edition: 2 },
    Want { title: "Kar" },
  ])

  expect listings(basket) == [3]
  expect basket.unavailable == ["Yaban", "Kar"]
}

test "a list that can't be meant is refused" {
  expect find(any_copy_of(["Kar", "Huzur", "Kar"])) fails Problem.repeated_title("Kar")

  backward = Want { title: "Kar", oldest_edition: 3, newest_edition: 2 }
  expect find([backward]) fails Problem.backward_editions("Kar")
}

test "a total that doesn't fit is refused, whether it's from prices or from shipping" {
  Storefront.list("Huzur", 1, Int.max_value() - 10)
  Storefront.list("Yaban", 2, 11)
  expect find(any_copy_of(["Huzur", "Yaban"])) fails Problem.total_too_large

  Storefront.tariffs[1] = Tariff { fee: 11 }
  expect find(any_copy_of(["Huzur"])) fails Problem.total_too_large
}

test "the largest total is one less than the largest Int" {
  Storefront.list("Huzur", 1, Int.max_value() - 10)
  Storefront.tariffs[1] = Tariff { fee: 9 }
  expect find(any_copy_of(["Huzur"])).total == Int.max_value() - 1

  Storefront.tariffs[1] = Tariff { fee: 10 }
  expect find(any_copy_of(["Huzur"])) fails Problem.total_too_large
}

test "dearer books from one seller beat a delivery fee for each" {
  for seller, title in ["Huzur", "Yaban", "Kar"] {
    Storefront.list(title, seller, 50_00)
    Storefront.list(title, 9, 70_00)
  }

  for seller in [0, 1, 2, 9] { Storefront.tariffs[seller] = Tariff { fee: 45_00 } }

  basket = find(any_copy_of(["Huzur", "Yaban", "Kar"]))
  expect listings(basket) == [2, 4, 6]
  expect basket.total == 255_00 and basket.lower_bound == 255_00
}

test "a seller's dearer copy is chosen if it just earns free shipping" {
  Storefront.list("Huzur", 1, 100_00)
  Storefront.list("Yaban", 1, 90_00)
  Storefront.list("Yaban", 1, 99_99)
  Storefront.list("Yaban", 1, 100_00)
  Storefront.list("Yaban", 1, 100_01)
  Storefront.tariffs[1] = Tariff { fee: 45_00, free_from: 200_00 }

  basket = find(any_copy_of(["Huzur", "Yaban"]))
  expect listings(basket) == [1, 4] and basket.total == 200_00
}

test "a copy that saves one kuruş is found on a later page" {
  for seller in 1..=6 {
    Storefront.list("Huzur", seller, 100_00)
    Storefront.tariffs[seller] = Tariff { fee: 45_00 }
  }

  Storefront.list("Huzur", 7, 144_99)
  expect find(any_copy_of(["Huzur"])).total == 144_99
}

test "a title can be had, however many unacceptable offers come first" {
  depth = each(1, 250, 1200, 12_000)
  Storefront.page_size = each(1, 20, 20_000)
  for n in 0..depth { Storefront.list("Huzur", 1, 10_00 + n, :poor) }
  Storefront.list("Huzur", 2, 900_00, :fair)

  basket = find([Want { title: "Huzur", worst_condition: :fair }])
  expect listings(basket) == [depth + 1] and basket.unavailable.is_empty()
}

test "a copy that ships free is found, however many cheaper copies come first" {
  depth = each(1, 50, 1200, 12_000)
  Storefront.page_size = each(1, 20, 20_000)
  Storefront.tariffs[1] = Tariff { fee: 200_00 }
  for n in 0..depth { Storefront.list("Huzur", 1, 10_00 + n) }
  Storefront.list("Huzur", 2, 209_99)

  basket = find(any_copy_of(["Huzur"]))
  expect listings(basket) == [depth + 1]
  expect (basket.outcome, basket.total, basket.lower_bound) == (:cheapest, 209_99, 209_99)
}

test "a bad offer is refused, even if there's a basket by the time that it's read" {
  Storefront.page_size = 1
  Storefront.tariffs[1] = Tariff { fee: 45_00 }
  for title in ["Huzur", "Yaban"] {
    for price in [50_00, 51_00] { Storefront.list(title, 1, price) }
  }

  // This is one copy under two titles, which could otherwise be bought for both.
  for listing in [1, 2] {
    Storefront.shelves["Yaban"][1].listing = listing
    expect find(any_copy_of(["Huzur", "Yaban"])) fails Problem.repeated_listing(listing)
  }

  Storefront.shelves["Huzur"][1].price = 49_99
  expect find(any_copy_of(["Huzur", "Yaban"])) fails Problem.out_of_order(2)
}

test "one copy isn't bought for two titles" {
  Storefront.list("Huzur", 1, 50_00)
  Storefront.shelves["Huzur (ciltli)"] = Storefront.shelves["Huzur"]
  expect find(any_copy_of(["Huzur", "Huzur (ciltli)"])) fails Problem.repeated_listing(1)
}

test "a tie goes to the basket that was found first, whatever its condition" {
  fee = each(0, 5_00)
  Storefront.list("Huzur", 1, 50_00, :poor)
  Storefront.list("Huzur", 2, 60_00 - fee, :like_new)
  Storefront.tariffs[1] = Tariff { fee: 10_00 }
  Storefront.tariffs[2] = Tariff { fee }
  expect listings(find(any_copy_of(["Huzur"]))) == [1]

  // This one is found by the search, and isn't the first basket.
  Storefront.tariffs[1] = Tariff { fee: 20_00 }
  Storefront.list("Huzur", 2, 60_00 - fee, :poor)
  Storefront.shelves["Huzur"].swap(1, 2)
  expect listings(find(any_copy_of(["Huzur"]))) == [3]
}

test "offers that are too dear to matter aren't read or quoted" {
  Storefront.tariffs[1] = Tariff { fee: 45_00 }
  for seller in 1..=100 { Storefront.list("Huzur", seller, 45_00 * seller) }

  expect find(any_copy_of(["Huzur"])).total == 90_00
  expect Storefront.offers.calls.size == 1 and Storefront.quote.calls.size == 1
}

test "copies and quotes near the largest Int are passed over" {
  Storefront.page_size = 10
  for title in ["Huzur", "Yaban"] {
    Storefront.list(title, 1, 10)
    Storefront.list(title, 2, 11)
    Storefront.list(title, 3, Int.max_value())
  }

  Storefront.tariffs[1] = Tariff { fee: 50 }
  Storefront.tariffs[2] = Tariff { fee: Int.max_value() }
  expect find(any_copy_of(["Huzur", "Yaban"])).total == 70
}

test "no parcel is quoted twice" {
  for title in ["Huzur", "Yaban", "Kar"] {
    for seller in 1..=3 { Storefront.list(title, seller, 50_00 + seller) }
  }

  for seller in 1..=3 {
    Storefront.tariffs[seller] = Tariff { per_book: 50_00 - 1_00 * seller }
  }

  _ = find(any_copy_of(["Huzur", "Yaban", "Kar"]))
  asked = Storefront.quote.calls.map(call => call.args.copies.map(offer => offer.listing))
  expect asked.size > 3 and Set.of(asked).size == asked.size
}
