// What a search asks for and returns when each title may have only so many pages.

import /basket { Basket, find }
import /src/books { Want }
import /src/budget { Limits }
import /src/outcome { Stopped }
import /src/storefront { Storefront }
import ./helpers/lists { any_copy_of, good_copies_of, sellers }
import ./helpers/recorder { Recorder }
import ./helpers/shop { Shop, Tariff }

with Storefront = Recorder { shop: Shop { page_size: 3 } }

// Seller 3 has both titles on their first pages, and the second pages are dear.
fn Recorder.list_two_titles(edit self) {
  @list("A", [(1, 10_00), (3, 12_00), (4, 70_00), (5, 80_00)])
  @list("B", [(2, 10_00), (3, 12_00), (6, 70_00), (7, 80_00)])
}

// These come before the title's other offers, and fill a page for every three.
fn Recorder.list_poor_copies(edit self, title: Str, count: Size) {
  for n in 0..count { @shop.list(title, 8, 5_00 + 1_00 * (n % 3), :poor) }
  @shop.tariffs[8] = Tariff { fee: 50_00 }
}

fn expect_both_from_seller_3(basket: Basket) {
  expect sellers(basket) == [3, 3]
  expect (basket.outcome, basket.total, basket.lower_bound) == (:cheapest, 74_00, 74_00)
}

test "each title gets as many pages as the limit allows, and zero is no limit" {
  Storefront.list_two_titles()
  (max_pages, asked) = each((1, "AB"), (2, "ABAB"), (3, "ABABAB"), (4, "ABABAB"), (0, "ABABAB"))

  expect_both_from_seller_3(find(any_copy_of(["A", "B"]), Limits { max_pages }))
  expect Storefront.titles_asked() == asked
}

test "a page with no acceptable copy counts, and the other titles go on" {
  Storefront.list_two_titles()
  Storefront.list_poor_copies("A", 3)

  wants = good_copies_of(["A"]) + any_copy_of(["B"])
  expect_both_from_seller_3(find(wants, Limits { max_pages: 2 }))
  expect Storefront.titles_asked() == "AABB"
}

test "one page is enough to show that nobody has a title" {
  Storefront.list_two_titles()

  basket = find(any_copy_of(["A", "B", "C"]), Limits { max_pages: 1 })
  expect_both_from_seller_3(basket)
  expect basket.unavailable == ["C"] and Storefront.titles_asked() == "ABC"
}

test "the search goes on among the copies that it has read" {
  Storefront.list("A", [(1, 10_00), (2, 20_00), (3, 30_00), (4, 40_00)])
  Storefront.shop.tariffs[2].fee = 0

  basket = find(any_copy_of(["A"]), Limits { max_pages: 1 })
  expect sellers(basket) == [2] and Storefront.titles_asked() == "A"
  expect (basket.outcome, basket.total) == (:cheapest, 20_00)
}

test "a basket isn't called cheapest while an unread copy could save one kuruş" {
  Storefront.list("A", [(1, 10_00), (2, 20_00), (3, 30_00), (4, 30_00)])
  Storefront.shop.tariffs[4].fee = 0

  Storefront.shop.tariffs[2].fee = 10_01
  dearer = find(any_copy_of(["A"]), Limits { max_pages: 1 })
  expect (dearer.outcome, dearer.total, dearer.lower_bound) == (:page_limit, 30_01, 30_00)

  Storefront.shop.tariffs[2].fee = 10_00
  tied = find(any_copy_of(["A"]), Limits { max_pages: 1 })
  expect (tied.outcome, tied.total, tied.lower_bound) == (:cheapest, 30_00, 30_00)
}

test "a search that another limit stops says so, and its bound still allows for unread copies" {
  Storefront.list("A", [(1, 10_00), (2, 11_00), (3, 30_00), (4, 30_00)])
  Storefront.list("B", [(5, 10_00), (6, 11_00), (7, 12_00), (8, 12_00)])
  Storefront.shop.tariffs[2].fee = 40_00

  // Five quotes rule out every basket of the copies that were read, up to 40 lira.
  basket = find(any_copy_of(["A", "B"]), Limits { max_pages: 1, max_quotes: 5 })
  expect (basket.outcome, basket.lower_bound) == (:quote_limit, 22_00)
}

test "an offer near the largest Int may be the last that's read" {
  Storefront.list("A", [(1, 10_00), (2, 20_00), (3, Int.max_value())])
  Storefront.list("B", [(1, 10_00), (2, 20_00), (3, Int.max_value())])

  basket = find(any_copy_of(["A", "B"]), Limits { max_pages: 1 })
  expect (basket.outcome, basket.total) == (:cheapest, 70_00)
}

test "a title isn't called unavailable because its pages ran out" {
  Storefront.list_two_titles()
  Storefront.list("C", [(3, 12_00)])
  Storefront.list_poor_copies("B", 6)

  expect find(good_copies_of(["A", "B", "C"]), Limits { max_pages: 2 }) fails Stopped {
    reason: :page_limit,
    titles: ["B"],
    are_out_of_pages: true,
  }

  expect Storefront.titles_asked() == "ABBC" and Storefront.quote never called
}

// Only A has a good copy on its first page.
fn Recorder.list_two_buried_copies(edit self) -> List<Want> {
  @list("A", [(1, 10_00)])
  for title in ["B", "C"] {
    @list_poor_copies(title, 3)
    @list(title, [(2, 10_00)])
  }

  good_copies_of(["A", "B", "C"])
}

test "the error names each title whose pages ran out, and a search without them gets a basket" {
  wants = Storefront.list_two_buried_copies()

  expect find(wants, Limits { max_pages: 1 }) fails Stopped {
    reason: :page_limit,
    titles: ["B", "C"],
    are_out_of_pages: true,
  }

  expect Storefront.titles_asked() == "ABC" and Storefront.quote never called
  expect find(wants[..1], Limits { max_pages: 1 }).total == 60_00
  expect find(wants, Limits { max_pages: 2 }).total == 130_00
}

test "time that runs out at a first page names only the titles whose pages had run out" {
  wants = Storefront.list_two_buried_copies()

  Storefront.patience = :pages(1)
  expect find(wants) fails Stopped { reason: :out_of_time, titles: [], are_out_of_pages: false }

  Storefront.has_failed = false
  Storefront.patience = :pages(2)
  expect find(wants, Limits { max_pages: 1 }) fails Stopped {
    reason: :out_of_time,
    titles: ["B"],
    are_out_of_pages: true,
  }
}

test "it takes an empty page to show that a title has no acceptable copy" {
  Storefront.list_poor_copies("A", 1)

  wants = good_copies_of(["A"])
  expect find(wants, Limits { max_pages: 1 }) fails Stopped {
    reason: :page_limit,
    titles: ["A"],
    are_out_of_pages: true,
  }

  expect find(wants, Limits { max_pages: 2 }).unavailable == ["A"]
}

test "another copy on the first pages is bought when the cheapest is refused" {
  Storefront.list_two_titles()
  Storefront.shop.tariffs[1].minimum = 100_00

  expect_both_from_seller_3(find(any_copy_of(["A", "B"]), Limits { max_pages: 1 }))
  expect Storefront.titles_asked() == "AB"
}

test "a title is unshippable only if the limit lets every title's offers end" {
  Storefront.list("A", [(1, 40_00)])
  Storefront.list("B", [(2, 10_00)])
  Storefront.shop.tariffs[1].minimum = 100_00

  basket = find(any_copy_of(["A", "B"]), Limits { max_pages: 2 })
  expect sellers(basket) == [2] and basket.unshippable == ["A"]
  expect (basket.outcome, basket.total) == (:cheapest, 60_00)
  expect Storefront.titles_asked() == "ABAB"

  expect find(any_copy_of(["A", "B"]), Limits { max_pages: 1 }) fails Stopped {
    reason: :page_limit,
    titles: ["A"],
    are_out_of_pages: false,
  }
}

test "a title isn't left out while another's unread copy could get it accepted" {
  Storefront.list("A", [(1, 40_00)])
  for n in 0..6 { Storefront.list("B", [(2, 10_00 + n)]) }
  Storefront.list("B", [(1, 300_00)])
  Storefront.shop.tariffs[1].minimum = 100_00

  expect find(any_copy_of(["A", "B"]), Limits { max_pages: 2 }) fails Stopped {
    reason: :page_limit,
    titles: ["A"],
    are_out_of_pages: false,
  }

  expect sellers(find(any_copy_of(["A", "B"]), Limits { max_pages: 3 })) == [1, 1]
}

// Seller 1 has the only copy of A, and three copies of each of six other titles. It ships only the
// dearest of those 4,096 parcels, which a quick try doesn't get to.
fn Recorder.list_a_hard_parcel(edit self) -> List<Want> {
  others: List<Text> = ["B", "C", "D", "E", "F", "G"]
  @list("A", [(1, 10_00)])
  for title in others {
    @list(title, [(2, 10_00), (1, 20_00), (1, 21_00), (1, 22_00)])
  }

  @shop.tariffs[1].minimum = 142_00
  @shop.page_size = 4
  any_copy_of(["A"]) + any_copy_of(others)
}

test "every basket of the copies that were read is tried, unless another limit stops that" {
  wants = Storefront.list_a_hard_parcel()
  expect find(wants, Limits { max_pages: 1 }).total == 192_00
  expect find(wants, Limits { max_pages: 1, max_quotes: 1000 }) fails Stopped {
    reason: :quote_limit,
    titles: ["A"],
    are_out_of_pages: false,
  }
}

test "once one title can't be placed, the quotes aren't used up on the others" {
  wants = any_copy_of(["H"]) + Storefront.list_a_hard_parcel()
  Storefront.list("H", [(3, 10_00)])
  Storefront.shop.tariffs[3].minimum = 100_00

  expect find(wants, Limits { max_pages: 1, max_quotes: 1000 }) fails Stopped {
    reason: :page_limit,
    titles: ["H", "A"],
    are_out_of_pages: false,
  }
}

test "until a basket ships, the other titles go on, and get no extra sweep for a page held back" {
  Storefront.list_poor_copies("A", 6)
  Storefront.list("A", [(2, 10_00), (3, 11_00), (4, 500_00), (5, 500_00)])
  Storefront.list("B", [(1, 10_00), (1, 11_00), (1, 12_00), (6, 13_00)])
  for seller in 10..20 { Storefront.list("B", [(seller, 500_00)]) }
  Storefront.shop.tariffs[1].minimum = 100_00
  (max_pages, asked) = each((0, "AAABAB"), (3, "AAABB"))

  basket = find(good_copies_of(["A", "B"]), Limits { max_pages })
  expect sellers(basket) == [2, 6] and basket.outcome == :cheapest
  expect Storefront.titles_asked() == asked
}

test "until a basket ships, a title goes on even if a page that's held back would have spared it" {
  Storefront.list_poor_copies("A", 8)
  Storefront.list("A", [(1, 10_00)])
  Storefront.list("B", [(2, 10_00)])
  for seller in [3, 4, 5, 6, 7, 1] { Storefront.list("B", [(seller, 300_00)]) }
  Storefront.shop.tariffs[1].minimum = 100_00

  // Within three pages the two shops look the same, and one needs B's third page for any basket.
  (has_a_fourth_page, max_pages, asked, total) = each(
    (false, 0, "AAABABBB", 360_00),
    (false, 3, "AAABBB", 360_00),
    (true, 3, "AAABBB", 360_00),
    (true, 0, "AAABABA", 70_01),
  )

  if has_a_fourth_page { Storefront.list("A", [(2, 10_01)]) }
  expect find(good_copies_of(["A", "B"]), Limits { max_pages }).total == total
  expect Storefront.titles_asked() == asked
}
