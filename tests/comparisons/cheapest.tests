// Compares a search that nothing stops with the models, in made-up shops.

import /basket { find }
import /src/storefront { Storefront }
import /tests/helpers/checks { expect_sound }
import /tests/helpers/recorder { Recorder }
import /tests/helpers/worlds {
  World, deep_world, dozen_world, paged_world, small_world, with_refusals,
}
import /tests/models/answer {
  Answer, acceptable_copies, answer_for, answer_from, costs_by_baskets, costs_by_parcels,
}

test "the two models agree" {
  seed = each(0..500)
  for world in [small_world(seed), with_refusals(small_world(seed), seed)] {
    expect costs_by_parcels(world) == costs_by_baskets(world)
  }
}

fn expect_cheapest(world: World, answer: Answer) {
  basket = with Storefront = world.shop { find(world.wants) }
  expect_sound(world, answer, basket)
  expect (basket.outcome, basket.total, basket.lower_bound)
    == (:cheapest, answer.least, answer.least)
}

test "the basket is the cheapest of all" {
  world = small_world(each(0..2000))
  expect_cheapest(world, answer_from(costs_by_baskets(world), world))
}

test "the basket is the cheapest for a dozen titles" {
  world = dozen_world(each(0..60))
  expect_cheapest(world, answer_for(world))
}

test "the basket is the cheapest among hundreds of offers" {
  world = deep_world(each(0..60))
  expect_cheapest(world, answer_for(world))
}

test "where parcels are refused, the right titles are bought as cheaply as they can be" {
  seed = each(0..4000)
  world = with_refusals(small_world(seed), seed)
  expect_cheapest(world, answer_for(world))
}

test "where larger shops refuse parcels, the right titles are bought as cheaply as they can be" {
  seed = each(0..60)
  for plain in [dozen_world(seed), deep_world(seed), paged_world(seed)] {
    world = with_refusals(plain, seed)
    expect_cheapest(world, answer_for(world))
  }
}

test "each quote is for a new parcel, of one seller's copies in the order of the list" {
  seed = each(0..40)
  world = if each(false, true) { with_refusals(dozen_world(seed), seed) } else { dozen_world(seed) }
  var recorder = Recorder { shop: world.shop }
  _ = with Storefront = edit recorder { find(world.wants) }

  expect Set.of(recorder.parcels()).size == recorder.parcels().size
  shelves = world.wants.map(want => acceptable_copies(world.shop, want))
  for copies in recorder.parcels() {
    expect Set.of(copies.map(offer => offer.seller)).size == 1
    expect copies == shelves.filter_map(shelf => shelf.first_where(offer => copies.has(offer)))
  }
}
