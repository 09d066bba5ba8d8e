// Makes up shops and reading lists.

import random
import /src/books { Condition, Edition, Want }
import ./shop { Shop, Tariff }

pub data World { shop: Shop, wants: List<Want> }

// The least and the most of each thing.
data Shape {
  titles: (Int, Int),
  sellers: (Int, Int),
  offers_each: (Int, Int),
  page_size: (Int, Int),
}

fn some_count(edit rng: random.Rng, range: (Int, Int)) -> Int {
  range.0 + rng.below(range.1 - range.0 + 1)
}

fn some_edition(edit rng: random.Rng, odds: Int) -> Edition? {
  if rng.below(odds) == 0 { 1 + rng.below(3) } else { none }
}

// Has few enough baskets to bill them all.
pub fn small_world(seed: Int) -> World {
  world(seed, Shape { titles: (1, 6), sellers: (1, 6), offers_each: (0, 6), page_size: (1, 3) })
}

// Has a student's reading list, from sellers who each have a few of its titles.
pub fn dozen_world(seed: Int) -> World {
  shape = Shape { titles: (12, 13), sellers: (8, 30), offers_each: (2, 9), page_size: (1, 20) }
  world(seed, shape)
}

// Has a few titles, whose offers run to many pages or to one long one.
pub fn deep_world(seed: Int) -> World {
  shape = Shape { titles: (1, 3), sellers: (60, 90), offers_each: (50, 300), page_size: (1, 400) }
  world(seed, shape)
}

// Has several titles that each run to many short pages, and sellers who could merge their parcels.
pub fn paged_world(seed: Int) -> World {
  world(seed, Shape { titles: (4, 8), sellers: (15, 40), offers_each: (2, 24), page_size: (1, 3) })
}

// Has a dealer or two with several cheap copies of every title, and small sellers who ship for
// less.
pub fn dealer_world(seed: Int) -> World {
  var rng = random.new(seed)
  dealers = 1 + rng.below(2)
  seller_count = dealers + some_count(edit rng, (3, 8))

  var shop = Shop { page_size: some_count(edit rng, (1, 20)) }
  for seller in 0..seller_count {
    shop.tariffs[seller] = Tariff {
      fee: if seller < dealers { 60_00 + rng.below(40_00) } else { rng.below(10_00) },
      free_from: if rng.below(2) == 0 { rng.below(300_00) } else { none },
      whim: rng.below(2) * 5_00,
    }
  }

  var wants = List<Want>()
  for number in 0..some_count(edit rng, (10, 13)) {
    title = "title {number}"
    for seller in 0..seller_count {
      (count, lowest) = if seller < dealers {
        (2 + rng.below(3), 8_00)
      } else {
        (rng.below(2), 11_00)
      }

      for _ in 0..count {
        shop.list(title, seller, lowest + 50 * rng.below(8), Condition.all[rng.below(5)])
      }
    }

    wants.push(Want { title, worst_condition: Condition.all[rng.below(2)] })
  }

  World { shop, wants }
}

// Has most of a world's sellers refuse some parcels: for a minimum, for a cap, or on a whim.
pub fn with_refusals(take world: World, seed: Int) -> World {
  var rng = random.new(seed)
  dearest = world.shop.shelves.values().flat_map(shelf => shelf.map(offer => offer.price)).max()
  odds = 1 + rng.below(3)
  for _, edit tariff in world.shop.tariffs {
    if rng.below(odds) == 0 { tariff.minimum = rng.below(2 * (dearest else 0) + 2) }
    if rng.below(odds) == 0 { tariff.max_books = 1 + rng.below(3) }
    if rng.below(odds) == 0 { tariff.percent_refused = rng.below(90) }
  }

  world
}

// One in ten has many pages, and the rest are small.
pub fn paged_or_small_world(seed: Int, has_refusals: Bool = false) -> World {
  world = if seed % 10 == 0 { paged_world(seed) } else { small_world(seed) }
  if has_refusals { with_refusals(world, seed) } else { world }
}

// Amounts are often tiny, so that ties and misses by one kuruş are common.
fn world(seed: Int, shape: Shape) -> World {
  var rng = random.new(seed)
  scale = [3, 10, 100, 100_00][rng.below(4)]
  seller_count = some_count(edit rng, shape.sellers)

  var shop = Shop { page_size: some_count(edit rng, shape.page_size) }
  for seller in 0..seller_count {
    shop.tariffs[seller] = Tariff {
      fee: rng.below(scale),
      per_book: rng.below(2) * rng.below(scale) / 3,
      free_from: if rng.below(2) == 0 { rng.below(3 * scale) } else { none },
      whim: rng.below(2) * scale,
    }
  }

  var wants = List<Want>()
  for number in 0..some_count(edit rng, shape.titles) {
    title = "title {number}"
    for _ in 0..some_count(edit rng, shape.offers_each) {
      seller = rng.below(seller_count)
      price = rng.below(scale)
      condition = Condition.all[rng.below(5)]
      shop.list(title, seller, price, condition, some_edition(edit rng, 1 + number % 2))
    }

    worst_condition = Condition.all[rng.below(3) / 2 * rng.below(5)]
    oldest_edition = some_edition(edit rng, 8)
    newest_edition = some_edition(edit rng, 8).map(edition => max(edition, oldest_edition else 1))
    wants.push(Want { title, worst_condition, oldest_edition, newest_edition })
  }

  World { shop, wants }
}
