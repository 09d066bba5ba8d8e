// Two models of which titles to keep and the least that they cost. Neither rules anything out.

import /src/books { Condition, Offer, Want }
import /tests/helpers/shop { Shop }
import /tests/helpers/worlds { World }

pub fn acceptable_copies(shop: Shop, want: Want) -> List<Offer> {
  shelf = shop.shelves.get(want.title) else return []
  shelf.filter(offer => {
    Condition.all[Int(want.worst_condition)..].has(offer.condition)
      and (offer.edition else 0) >= (want.oldest_edition else 0)
      and (offer.edition else 99) <= (want.newest_edition else 99)
  })
}

// Returns none if the basket doesn't ship.
pub fn cost(shop: Shop, chosen: [Offer]) -> Int? {
  var total = chosen.sum(offer => offer.price)
  for seller, copies in chosen.group_by(offer => offer.seller) {
    :fee(fee) = shop.shipping(seller, copies) else return none
    total += fee
  }

  total
}

fn obtainable(world: World) -> List<Want> {
  world.wants.filter(want => not acceptable_copies(world.shop, want).is_empty())
}

// For each set of the obtainable titles, one bit to a title, the least that a basket of just those
// costs. It's none if no such basket ships.
pub type Costs = List<Int?>

pub fn costs_by_baskets(world: World) -> Costs {
  wants = obtainable(world)
  var baskets: List<(Int, List<Offer>)> = [(0, [])]
  for title, want in wants {
    copies = acceptable_copies(world.shop, want)
    baskets += baskets.flat_map(
      ((titles, chosen)) => copies.map(offer => (titles | (1 << title), chosen + [offer]))
    )
  }

  var least: Costs = List.filled(1 << wants.size, none)
  for (titles, chosen) in baskets {
    if cost(world.shop, chosen) is some(total) {
      least[titles] = min(total, least[titles] else total)
    }
  }

  least
}

// Returns the same as `costs_by_baskets`, where there are too many baskets to list. It bills every
// parcel that each seller could send.
pub fn costs_by_parcels(world: World) -> Costs {
  shelves = obtainable(world).map(want => acceptable_copies(world.shop, want))
  var least: Costs = List.filled(1 << shelves.size, none)
  least[0] = 0
  for seller, _ in world.shop.tariffs {
    earlier = copy least
    for (titles, copies) in parcels_from(seller, shelves) {
      price = cost(world.shop, copies) else continue
      for others, spent in earlier {
        if spent is some(amount) and (others & titles) == 0 {
          least[others | titles] = min(amount + price, least[others | titles] else amount + price)
        }
      }
    }
  }

  least
}

fn parcels_from(seller: Int, shelves: [List<Offer>]) -> List<(Int, List<Offer>)> {
  var parcels: List<(Int, List<Offer>)> = [(0, [])]
  for title, shelf in shelves {
    own = shelf.filter(offer => offer.seller == seller)
    parcels += parcels.flat_map(
      ((titles, copies)) => own.map(offer => (titles | (1 << title), copies + [offer]))
    )
  }

  parcels
}

// What a search should come to.
pub data Answer { kept: List<Want>, unshippable: List<Text>, least: Int }

// A title is kept if some basket that ships has it, along with every title kept before it.
pub fn answer_from(costs: Costs, world: World) -> Answer {
  shipped = List.filled_by(costs.size, titles => titles).filter(titles => costs[titles] is not none)
  var kept = List<Want>(), unshippable = List<Text>(), kept_titles = 0
  for title, want in obtainable(world) {
    needed = kept_titles | (1 << title)
    if shipped.any(titles => (titles & needed) == needed) {
      kept.push(want)
      kept_titles = needed
    } else {
      unshippable.push(want.title)
    }
  }

  Answer { kept, unshippable, least: costs[kept_titles] else panic("the kept titles ship") }
}

pub fn answer_for(world: World) -> Answer { answer_from(costs_by_parcels(world), world) }
