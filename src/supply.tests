import /tests/helpers/shop { Shop }

// Has ten copies of Huzur, at 10 to 100 kuruş. The three cheapest are poor.
fn shop() -> Shop {
  var shop = Shop {}
  for n in 1..=10 {
    shop.list("Huzur", n, 10 * n, if n <= 3 { :poor } else { :good })
  }

  shop
}

with Storefront = shop()

test "pages are read as far as the first acceptable copy, and then as far as a price" {
  var listings = Set<Int>()
  want = Want { title: "Huzur", worst_condition: :fair }
  var supply = Supply.find(want, edit listings) else panic("it's on sale")
  expect supply.copies.map(offer => offer.price) == [40]
  expect Storefront.offers.calls.size == 2

  while supply.needs_page(21) { supply.read_page(edit listings) }
  expect supply.copies.map(offer => offer.price) == [40, 50, 60, 70, 80]

  while supply.needs_page(1000) { supply.read_page(edit listings) }
  expect supply.copies.size == 7 and supply.is_complete
}

test "a title with no acceptable copy has no supply" {
  var listings = Set<Int>()
  want = each(Want { title: "Huzur", worst_condition: :like_new }, Want { title: "Yaban" })
  expect Supply.find(want, edit listings) is none
}

test "offers out of price order are refused, within a page or across two" {
  at = each(0, 1)
  Storefront.shelves["Huzur"].swap(at, at + 1)
  var listings = Set<Int>()
  want = Want { title: "Huzur", worst_condition: :fair }
  expect Supply.find(want, edit listings) fails Problem.out_of_order(at + 1)
}

test "a listing that was offered under another title is refused" {
  var listings = Set.of([2])
  expect Supply.find(Want { title: "Huzur" }, edit listings) fails Problem.repeated_listing(2)
}
