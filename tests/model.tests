// Compares the library with a model that bills every possible basket, in small made-up shops.

import random
import /basket { Basket, Outcome, find }
import /src/books { Condition, Edition, Offer, Want }
import /src/budget { Limits }
import /src/shop { Shop, Tariff }
import /src/storefront { Storefront }

data World { shop: Shop, wants: List<Want> }

fn some_edition(edit rng: random.Rng, odds: Int) -> Edition? {
  if rng.below(odds) == 0 { 1 + rng.below(3) } else { none }
}

// Amounts are often tiny, so that ties and misses by one kuruş are common.
fn world(seed: Int) -> World {
  var rng = random.new(seed)
  scale = [3, 10, 100, 100_00][rng.below(4)]
  seller_count = 1 + rng.below(6)

  var shop = Shop { page_size: 1 + rng.below(3) }
  for seller in 0..seller_count {
    shop.tariffs[seller] = Tariff {
      fee: rng.below(scale),
      per_book: rng.below(2) * rng.below(scale) / 3,
      free_from: if rng.below(2) == 0 { rng.below(3 * scale) } else { none },
      whim: rng.below(2) * scale,
    }
  }

  var wants = List<Want>()
  for number in 0..1 + rng.below(6) {
    title = "title {number}"
    for _ in 0..rng.below(7) {
      seller = rng.below(seller_count)
      price = rng.below(scale)
      condition = Condition.all[rng.below(5)]
      shop.list(title, seller, price, condition, some_edition(edit rng, 1 + number % 2))
    }

    worst_condition = Condition.all[rng.below(3) / 2 * rng.below(5)]
    oldest_edition = some_edition(edit rng, 8)
    newest_edition = some_edition(edit rng, 8).map(edition => max(edition, oldest_edition else 1))
    wants.push(Want { title, worst_condition, oldest_edition, newest_edition })
  }

  World { shop, wants }
}

fn acceptable_copies(shop: Shop, want: Want) -> List<Offer> {
  shelf = shop.shelves.get(want.title) else return []
  shelf.filter(offer => {
    Condition.all[Int(want.worst_condition)..].has(offer.condition)
      and (offer.edition else 0) >= (want.oldest_edition else 0)
      and (offer.edition else 99) <= (want.newest_edition else 99)
  })
}

fn cost(shop: Shop, chosen: [Offer]) -> Int {
  var total = chosen.sum(offer => offer.price)
  for seller, copies in chosen.group_by(offer => offer.seller) {
    total += shop.shipping(seller, copies)
  }

  total
}

fn least_cost(world: World) -> Int {
  var baskets: List<List<Offer>> = [[]]
  for want in world.wants {
    copies = acceptable_copies(world.shop, want)
    if copies.is_empty() { continue }
    baskets = baskets.flat_map(chosen => copies.map(offer => chosen + [offer]))
  }

  baskets.map(chosen => cost(world.shop, chosen)).min() else panic("there's always one basket")
}

// Checks the rules that hold of any basket, whether or not it's the cheapest.
fn expect_sound(world: World, basket: Basket) {
  obtainable = world.wants.filter(want => not acceptable_copies(world.shop, want).is_empty())
  expect basket.purchases.map(bought => bought.title) == obtainable.map(want => want.title)
  expect basket.unavailable
    == world.wants.filter(want => not obtainable.has(want)).map(want => want.title)
  for at, bought in basket.purchases {
    expect acceptable_copies(world.shop, obtainable[at]).has(bought.offer)
  }

  chosen = basket.purchases.map(bought => bought.offer)
  expect basket.total == cost(world.shop, chosen)
  expect basket.parcels.size == Set.of(chosen.map(offer => offer.seller)).size
  expect Map.of(basket.parcels, parcel => (parcel.seller, parcel.copies))
    == chosen.group_by(offer => offer.seller)
  for parcel in basket.parcels {
    expect parcel.shipping == world.shop.shipping(parcel.seller, parcel.copies)
  }
}

test "the basket is the cheapest of all" {
  made_up = world(each(0..2000))
  basket = with Storefront = made_up.shop { find(made_up.wants) }
  expect_sound(made_up, basket)
  expect basket.total == least_cost(made_up) and basket.lower_bound == basket.total
  expect basket.outcome == :cheapest
}

test "a search that's cut short claims no more than is true" {
  seed = each(0..3000)
  made_up = world(seed)
  (limits, stop) = match seed % 3 {
    0 => (Limits { max_quotes: seed % 20 }, Outcome.quote_limit)
    1 => (Limits { max_steps: seed }, Outcome.step_limit)
    else => (Limits { max_bytes: seed }, Outcome.memory_limit)
  }

  basket = with Storefront = made_up.shop { find(made_up.wants, limits) }
  expect_sound(made_up, basket)
  expect basket.lower_bound <= least_cost(made_up)
  expect basket.outcome == if basket.lower_bound == basket.total { :cheapest } else { stop }
}
