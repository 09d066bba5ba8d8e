// Compares made-up shops that have spare copies with the same shops without them.

import /basket { find }
import /src/budget { Limits, default_max_quotes }
import /src/outcome { Stopped }
import /src/storefront { Storefront }
import /tests/helpers/worlds { World, dealer_world, with_refusals }
import /tests/models/answer { acceptable_copies, cost }

// The world as it would be with only each seller's cheapest acceptable copy of each title.
fn smaller_world(world: World) -> World {
  var smaller = copy world
  for want in world.wants {
    copies = acceptable_copies(world.shop, want)
    smaller.shop.shelves[want.title] =
      copies.filter(offer => copies.first_where(other => other.seller == offer.seller) == offer)
  }

  smaller
}

test "at the quote limit, a basket costs no more than it would without any spare copies" {
  set_time_limit(120s)
  var compared = 0
  for seed in 0..60 {
    world = if seed % 2 == 0 { dealer_world(seed) } else { with_refusals(dealer_world(seed), seed) }
    basket = with Storefront = world.shop { find(world.wants) } catch Stopped(_) { continue }
    kept = world.wants.filter(want => not basket.unshippable.has(want.title))
    best = with Storefront = smaller_world(world).shop {
      find(kept, Limits { max_quotes: default_max_quotes / 2 })
    }

    expect basket.total == cost(world.shop, basket.purchases.map(bought => bought.offer))
    if basket.outcome == :quote_limit
        and best.outcome == :cheapest
        and best.unshippable.is_empty() {
      expect basket.total <= best.total and basket.lower_bound <= best.total
      compared += 1
    }
  }

  expect compared >= 30
}
