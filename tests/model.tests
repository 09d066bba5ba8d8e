// Compares the library with models that rule nothing out, in made-up shops.

import /basket { Basket, Outcome, find }
import /src/books { Condition, Kurus, Offer, Want }
import /src/budget { Limits }
import /src/shop { FailingShop, Shop }
import /src/storefront { Storefront, Trouble }
import ./worlds { World, deep_world, dozen_world, small_world }

fn acceptable_copies(shop: Shop, want: Want) -> List<Offer> {
  shelf = shop.shelves.get(want.title) else return []
  shelf.filter(offer => {
    Condition.all[Int(want.worst_condition)..].has(offer.condition)
      and (offer.edition else 0) >= (want.oldest_edition else 0)
      and (offer.edition else 99) <= (want.newest_edition else 99)
  })
}

fn cost(shop: Shop, chosen: [Offer]) -> Int {
  var total = chosen.sum(offer => offer.price)
  for seller, copies in chosen.group_by(offer => offer.seller) {
    total += shop.shipping(seller, copies)
  }

  total
}

fn least_cost(world: World) -> Int {
  var baskets: List<List<Offer>> = [[]]
  for want in world.wants {
    copies = acceptable_copies(world.shop, want)
    if copies.is_empty() { continue }
    baskets = baskets.flat_map(chosen => copies.map(offer => chosen + [offer]))
  }

  baskets.map(chosen => cost(world.shop, chosen)).min() else panic("there's always one basket")
}

// Returns the same as `least_cost`, where there are too many baskets to list. It bills every parcel
// that each seller could send, and keeps the least cost of each set of titles, one bit to a title.
fn least_cost_by_parcels(world: World) -> Int {
  shelves = world.wants
    .map(want => acceptable_copies(world.shop, want))
    .filter(copies => not copies.is_empty())

  var least: List<Int?> = List.filled(1 << shelves.size, none)
  least[0] = 0
  for seller, _ in world.shop.tariffs {
    earlier = copy least
    for (titles, copies) in parcels_from(seller, shelves) {
      price = cost(world.shop, copies)
      for others, spent in earlier {
        if spent is some(amount) and (others & titles) == 0 {
          least[others | titles] = min(amount + price, least[others | titles] else amount + price)
        }
      }
    }
  }

  least[least.size - 1] else panic("there's always one basket")
}

fn parcels_from(seller: Int, shelves: [List<Offer>]) -> List<(Int, List<Offer>)> {
  var parcels: List<(Int, List<Offer>)> = [(0, [])]
  for title, shelf in shelves {
    own = shelf.filter(offer => offer.seller == seller)
    parcels += parcels.flat_map(
      ((titles, copies)) => own.map(offer => (titles | (1 << title), copies + [offer]))
    )
  }

  parcels
}

// Checks the rules that hold of any basket, whether or not it's the cheapest.
fn expect_sound(world: World, basket: Basket) {
  obtainable = world.wants.filter(want => not acceptable_copies(world.shop, want).is_empty())
  expect basket.purchases.map(bought => bought.title) == obtainable.map(want => want.title)
  expect basket.unavailable
    == world.wants.filter(want => not obtainable.has(want)).map(want => want.title)
  for at, bought in basket.purchases {
    expect acceptable_copies(world.shop, obtainable[at]).has(bought.offer)
  }

  chosen = basket.purchases.map(bought => bought.offer)
  expect basket.total == cost(world.shop, chosen)
  expect basket.parcels.size == Set.of(chosen.map(offer => offer.seller)).size
  expect Map.of(basket.parcels, parcel => (parcel.seller, parcel.copies))
    == chosen.group_by(offer => offer.seller)
  for parcel in basket.parcels {
    expect parcel.shipping == world.shop.shipping(parcel.seller, parcel.copies)
  }
}

fn expect_cheapest(world: World, least: Int) {
  basket = with Storefront = world.shop { find(world.wants) }
  expect_sound(world, basket)
  expect (basket.outcome, basket.total, basket.lower_bound) == (:cheapest, least, least)
}

// `stop` is the one thing that may have cut the search short.
fn expect_honest(world: World, least: Int, basket: Basket, stop: Outcome) {
  expect_sound(world, basket)
  expect basket.lower_bound <= least
  expect basket.outcome == if basket.lower_bound == basket.total { :cheapest } else { stop }
}

test "the two models agree" {
  world = small_world(each(0..500))
  expect least_cost_by_parcels(world) == least_cost(world)
}

test "the basket is the cheapest of all" {
  world = small_world(each(0..2000))
  expect_cheapest(world, least_cost(world))
}

test "the basket is the cheapest for a dozen titles" {
  world = dozen_world(each(0..60))
  expect_cheapest(world, least_cost_by_parcels(world))
}

test "the basket is the cheapest among hundreds of offers" {
  world = deep_world(each(0..60))
  expect_cheapest(world, least_cost_by_parcels(world))
}

test "a search that's cut short claims no more than is true" {
  seed = each(0..3000)
  world = small_world(seed)
  (limits, stop) = match seed % 3 {
    0 => (Limits { max_quotes: seed % 20 }, Outcome.quote_limit)
    1 => (Limits { max_steps: seed }, Outcome.step_limit)
    else => (Limits { max_bytes: seed }, Outcome.memory_limit)
  }

  basket = with Storefront = world.shop { find(world.wants, limits) }
  expect_honest(world, least_cost(world), basket, stop)
}

test "a search for a dozen titles that's cut short claims no more than is true" {
  world = dozen_world(each(0..20))
  least = least_cost_by_parcels(world)
  for doublings in 0..10 {
    for (limits, stop) in [
      (Limits { max_quotes: 12 << doublings }, Outcome.quote_limit),
      (Limits { max_steps: 1000 << doublings }, Outcome.step_limit),
      (Limits { max_bytes: 1000 << doublings }, Outcome.memory_limit),
    ] {
      basket = with Storefront = world.shop { find(world.wants, limits) }
      expect_honest(world, least, basket, stop)
    }
  }
}

// Counts the questions that there's no basket without: each title's pages as far as an acceptable
// copy or an empty page, and a quote from each seller of those copies.
fn first_questions(world: World) -> Size {
  var pages = 0, sellers = Set<Int>()
  for want in world.wants {
    shelf = world.shop.shelves.get(want.title) else []
    if acceptable_copies(world.shop, want).first() is some(first) {
      pages += (shelf.find(first) else panic("it's from this shelf")) / world.shop.page_size + 1
      sellers.add(first.seller)
    } else {
      pages += shelf.size.ceil_div(world.shop.page_size) + 1
    }
  }

  pages + sellers.size
}

// Lets the search have one more answer each time, until it has all that it asks for.
fn expect_honest_in_trouble(world: World, trouble: Trouble) {
  least = least_cost_by_parcels(world)
  needed = first_questions(world)
  var answers = 0
  loop {
    var shop = FailingShop { shop: world.shop, answers_left: answers, trouble }
    answers += 1
    basket = with Storefront = edit shop { find(world.wants) } catch Trouble(reported) {
      expect reported == trouble and shop.has_failed
      expect trouble == :broken or answers <= needed
      continue
    }

    expect answers > needed
    expect_honest(world, least, basket, :out_of_time)
    if not shop.has_failed {
      expect basket.outcome == :cheapest
      return
    }

    expect trouble == :out_of_time
  }
}

test "a search claims no more than is true, whenever time runs out or the storefront breaks" {
  expect_honest_in_trouble(small_world(each(0..300)), each(Trouble.all))
}

test "a search for a dozen titles claims no more than is true, whenever trouble comes" {
  expect_honest_in_trouble(dozen_world(each(0..8)), each(Trouble.all))
}

// Keeps the parcels that it has quoted, and runs out of time after `max_quotes` of them.
data Recorder { shop: Shop, max_quotes: Size, parcels: List<List<Offer>> = [] }

Recorder is Storefront {
  fn offers(self, title: Str, skip: Size) -> List<Offer> {
    with Storefront = @shop { Storefront.offers(title, skip) }
  }

  fn quote(edit self, seller: Int, copies: [Offer]) -> Kurus {
    if @parcels.size == @max_quotes { fail Trouble.out_of_time }
    @parcels.push(copies)
    @shop.shipping(seller, copies)
  }

  fn is_out_of_time(self) -> Bool { false }
}

test "each quote is for a new parcel, of one seller's copies in the order of the list" {
  world = dozen_world(each(0..40))
  var recorder = Recorder { shop: world.shop, max_quotes: 1_000_000 }
  _ = with Storefront = edit recorder { find(world.wants) }

  expect Set.of(recorder.parcels).size == recorder.parcels.size
  shelves = world.wants.map(want => acceptable_copies(world.shop, want))
  for copies in recorder.parcels {
    expect Set.of(copies.map(offer => offer.seller)).size == 1
    expect copies == shelves.filter_map(shelf => shelf.first_where(offer => copies.has(offer)))
  }
}

test "a search that's stopped keeps what it has found, whether by time or by a limit" {
  world = dozen_world(each(0..20))
  var earlier = with Storefront = world.shop { find(world.wants, Limits { max_steps: 0 }) }
  for max_quotes in 13..100 by 5 {
    var recorder = Recorder { shop: world.shop, max_quotes }
    late = with Storefront = edit recorder { find(world.wants) }
    limited = with Storefront = world.shop { find(world.wants, Limits { max_quotes }) }

    expect Basket { ..late, outcome: limited.outcome } == limited
    expect limited.total <= earlier.total and limited.lower_bound >= earlier.lower_bound
    earlier = limited
  }
}

// A quote for a parcel that has every title is the price of a whole basket.
fn expect_no_better_quote(basket: Basket, recorder: Recorder) {
  for copies in recorder.parcels {
    if copies.size == basket.purchases.size { expect basket.total <= cost(recorder.shop, copies) }
  }
}

test "no whole basket that was quoted is cheaper than the one returned, wherever a search stops" {
  seed = each(0..400)
  world = if seed % 20 == 0 { deep_world(seed) } else { small_world(seed) }
  for n in 0..20 {
    for (max_quotes, limits) in [
      (world.wants.size + n, Limits {}),
      (1_000_000, Limits { max_quotes: n }),
      (1_000_000, Limits { max_steps: 20 * n * n }),
      (1_000_000, Limits { max_bytes: 200 * n }),
    ] {
      var recorder = Recorder { shop: world.shop, max_quotes }
      basket = with Storefront = edit recorder { find(world.wants, limits) }
      expect_no_better_quote(basket, recorder)
    }
  }
}
