// A model of merging parcels.

import /basket { Basket }
import /src/bill { Parcel }
import /src/books { Offer }
import /tests/helpers/recorder { Page }
import /tests/helpers/shop { Shop }
import /tests/helpers/worlds { World }
import ./answer { acceptable_copies, cost }

// The basket's copies are on these pages, and no merge among those pages' copies saves anything.
pub fn is_merged_among(pages: [Page], world: World, basket: Basket) -> Bool {
  shelves = copies_on(pages, world)
  for title, bought in basket.purchases {
    if not shelves[title].has(bought.offer) { return false }
  }

  for seller, _ in world.shop.tariffs {
    merged = merged_by(seller, basket, shelves) else continue
    if cost(world.shop, merged) is some(total) and total < basket.total { return false }
  }

  true
}

// Returns the acceptable copies on these pages, for each title that can be had.
fn copies_on(pages: [Page], world: World) -> List<List<Offer>> {
  var seen = Shop {}
  for (title, skip) in pages {
    shelf = world.shop.shelves.get(title) else continue
    seen.shelves.get_or_insert(title, []).extend(shelf[skip..].first_items(world.shop.page_size))
  }

  world.wants.map(want => acceptable_copies(seen, want)).filter(copies => not copies.is_empty())
}

// A seller takes over each parcel whose titles it has, at its cheapest copies, if their extra price
// is less than that parcel's shipping. It's a merge if two parcels or more become one.
fn merged_by(seller: Int, basket: Basket, shelves: [List<Offer>]) -> List<Offer>? {
  var chosen = basket.purchases.map(bought => bought.offer), merged = 0
  for parcel in basket.parcels {
    if parcel.seller != seller {
      chosen = taken_over(parcel, seller, chosen, shelves) else continue
    }

    merged += 1
  }

  if merged >= 2 { chosen } else { none }
}

fn taken_over(
  parcel: Parcel,
  seller: Int,
  chosen: [Offer],
  shelves: [List<Offer>],
) -> List<Offer>? {
  var moved = copy chosen, extra = 0
  for title, offer in chosen {
    if offer.seller != parcel.seller { continue }
    moved[title] = try shelves[title].first_where(other => other.seller == seller)
    extra += max(moved[title].price - offer.price, 0)
  }

  if extra < parcel.shipping { moved } else { none }
}
