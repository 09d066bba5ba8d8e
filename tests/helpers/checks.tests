// Checks a basket against its shop, and against a model's answer.

import /basket { Basket }
import /src/outcome { Outcome }
import /tests/models/answer { Answer, acceptable_copies, cost }
import ./worlds { World }

// Checks the rules that hold of any basket, whether or not it's the cheapest.
pub fn expect_sound(world: World, answer: Answer, basket: Basket) {
  expect basket.purchases.map(bought => bought.title) == answer.kept.map(want => want.title)
  expect basket.unshippable == answer.unshippable
  expect basket.unavailable
    == world.wants
      .filter(want => acceptable_copies(world.shop, want).is_empty())
      .map(want => want.title)
  for at, bought in basket.purchases {
    expect acceptable_copies(world.shop, answer.kept[at]).has(bought.offer)
  }

  chosen = basket.purchases.map(bought => bought.offer)
  expect basket.total == cost(world.shop, chosen)
  expect basket.parcels.size == Set.of(chosen.map(offer => offer.seller)).size
  expect Map.of(basket.parcels, parcel => (parcel.seller, parcel.copies))
    == chosen.group_by(offer => offer.seller)
  for parcel in basket.parcels {
    expect world.shop.shipping(parcel.seller, parcel.copies) == :fee(parcel.shipping)
  }
}

// `reason` is the one thing that may have cut the search short.
pub fn expect_honest(world: World, answer: Answer, basket: Basket, reason: Outcome) {
  expect_sound(world, answer, basket)
  expect basket.lower_bound <= answer.least
  expect basket.outcome == if basket.lower_bound == basket.total { :cheapest } else { reason }
}
