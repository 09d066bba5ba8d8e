// Compares searches that a limit or the storefront stops with the models, in made-up shops.

import /basket { Basket, find }
import /src/budget { Limits }
import /src/outcome { Stopped }
import /src/storefront { Storefront, Trouble }
import /tests/helpers/checks { expect_honest }
import /tests/helpers/recorder { Patience, Recorder }
import /tests/helpers/stops { stops_at, stops_by_time_or_at }
import /tests/helpers/worlds {
  World, deep_world, dozen_world, paged_or_small_world, small_world, with_refusals,
}
import /tests/models/answer { answer_for, answer_from, cost, costs_by_baskets }
import /tests/models/blame { refused_titles, titles_out_of_pages }
import /tests/models/reading { allowed_pages, first_basket, first_pages }

test "a search that's cut short claims no more than is true" {
  seed = each(0..3000)
  world = small_world(seed)
  stop = stops_at(Limits { max_quotes: seed % 20, max_steps: seed, max_bytes: seed })[seed % 3]
  basket = with Storefront = world.shop { find(world.wants, stop.limits) }
  expect_honest(world, answer_from(costs_by_baskets(world), world), basket, stop.reason)
}

test "a search for a dozen titles that's cut short claims no more than is true" {
  world = dozen_world(each(0..20))
  answer = answer_for(world)
  for doublings in 0..10 {
    limits = Limits {
      max_quotes: 12 << doublings,
      max_steps: 1000 << doublings,
      max_bytes: 1000 << doublings,
    }

    for stop in stops_at(limits) {
      basket = with Storefront = world.shop { find(world.wants, stop.limits) }
      expect_honest(world, answer, basket, stop.reason)
    }
  }
}

// Counts the questions that there's no basket without: the first pages, and a quote from each
// seller of the first basket.
fn first_questions(world: World) -> Size {
  first_pages(world).size + Set.of(first_basket(world).map(offer => offer.seller)).size
}

// Lets the search have one more answer each time, until it has all that it asks for.
fn expect_honest_in_trouble(world: World, trouble: Trouble) {
  answer = answer_for(world)
  needed = first_questions(world)
  var answers = 0
  loop {
    var recorder = Recorder { shop: world.shop, patience: :questions(answers), trouble }
    answers += 1
    basket = with Storefront = edit recorder { find(world.wants) } catch e {
      reported = match e {
        Stopped { reason: :out_of_time, .. } => Trouble.out_of_time
        Trouble(:broken) => Trouble.broken
        else => panic("it failed for another reason")
      }

      expect reported == trouble and recorder.has_failed
      expect trouble == :broken or answers <= needed
      continue
    }

    expect answers > needed
    expect_honest(world, answer, basket, :out_of_time)
    if not recorder.has_failed {
      expect basket.outcome == :cheapest
      return
    }

    expect trouble == :out_of_time
  }
}

test "a search claims no more than is true, whenever time runs out or the storefront breaks" {
  expect_honest_in_trouble(small_world(each(0..300)), each(Trouble.all))
}

test "a search for a dozen titles claims no more than is true, whenever trouble comes" {
  expect_honest_in_trouble(dozen_world(each(0..8)), each(Trouble.all))
}

test "a search that's stopped keeps what it has found, whether by time or by a limit" {
  world = dozen_world(each(0..20))
  var earlier = with Storefront = world.shop { find(world.wants, Limits { max_steps: 0 }) }
  for max_quotes in 13..100 by 5 {
    var recorder = Recorder { shop: world.shop, patience: :quotes(max_quotes) }
    late = with Storefront = edit recorder { find(world.wants) }
    limited = with Storefront = world.shop { find(world.wants, Limits { max_quotes }) }

    expect Basket { ..late, outcome: limited.outcome } == limited
    expect limited.total <= earlier.total and limited.lower_bound >= earlier.lower_bound
    earlier = limited
  }
}

// A quote for a parcel of just the titles that are bought is the price of a whole basket.
fn expect_no_better_quote(basket: Basket, recorder: Recorder) {
  for copies in recorder.parcels() {
    is_whole = copies.size == basket.purchases.size
      and basket.purchases.all(
        bought => recorder.shop.shelves[bought.title].any(offer => copies.has(offer))
      )
    if is_whole and cost(recorder.shop, copies) is some(total) { expect basket.total <= total }
  }
}

test "no whole basket that was quoted is cheaper than the one returned, wherever a search stops" {
  seed = each(0..400)
  world = if seed % 20 == 0 { deep_world(seed) } else { small_world(seed) }
  for n in 0..20 {
    limits = Limits { max_quotes: n, max_steps: 20 * n * n, max_bytes: 200 * n }
    for stop in stops_by_time_or_at(:quotes(world.wants.size + n), limits) {
      var recorder = Recorder { shop: world.shop, patience: stop.patience }
      basket = with Storefront = edit recorder { find(world.wants, stop.limits) }
      expect_no_better_quote(basket, recorder)
    }
  }
}

test "where parcels are refused, a stopped search has the right titles, or fails and says why" {
  seed = each(0..400)
  world = with_refusals(if seed % 20 == 0 { dozen_world(seed) } else { small_world(seed) }, seed)
  answer = answer_for(world)
  first = first_basket(world)
  for n in 0..20 {
    limits = Limits { max_quotes: n * n / 4, max_steps: 3 * n * n * n, max_bytes: 20 * n * n }
    for stop in stops_by_time_or_at(:quotes(first.size + n), limits) {
      var recorder = Recorder { shop: world.shop, patience: stop.patience }
      basket = with Storefront = edit recorder {
        find(world.wants, stop.limits)
      } catch Stopped(stopped) {
        expect cost(world.shop, first) is none
        expect stopped
          == Stopped { reason: stop.reason, titles: refused_titles(world, recorder.parcels()) }
        expect first
          .group_by(offer => offer.seller)
          .all((_, copies) => recorder.parcels().has(copies))
        continue
      }

      expect_honest(world, answer, basket, stop.reason)
      expect_no_better_quote(basket, recorder)
    }
  }
}

fn expect_titles_in_the_way(world: World, limits: Limits, patience: Patience) {
  var recorder = Recorder { shop: world.shop, patience }
  _ = with Storefront = edit recorder { find(world.wants, limits) } catch Stopped(stopped) {
    pages = recorder.pages()
    parcels = recorder.parcels()
    out_of_pages = titles_out_of_pages(world, limits.max_pages, pages)
    expect stopped.titles == out_of_pages + refused_titles(world, parcels)
    expect stopped.are_out_of_pages == (out_of_pages.size > 0)
    if out_of_pages.is_empty() { return }

    // One error names them all, unless time runs out first.
    expect parcels.is_empty()
    is_all_read = pages == allowed_pages(first_pages(world), limits.max_pages)
    expect stopped.reason == if is_all_read { :page_limit } else { :out_of_time }
    expect is_all_read or recorder.has_failed
  }
}

test "whatever stops a search, the error names just the titles that are in the way" {
  world = paged_or_small_world(each(0..300), each(false, true))
  for max_pages in 0..=3 {
    expect_titles_in_the_way(world, Limits { max_pages }, :endless)
    for n in 0..30 {
      expect_titles_in_the_way(world, Limits { max_pages }, :questions(n))
    }

    for n in 0..8 {
      limits = Limits {
        max_quotes: n * n / 2,
        max_steps: 10 * n * n * n,
        max_bytes: 100 * n * n,
        max_pages,
      }

      for stop in stops_at(limits) { expect_titles_in_the_way(world, stop.limits, stop.patience) }
    }
  }
}
