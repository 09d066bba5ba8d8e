// Compares the library with models that rule nothing out, in made-up shops.

import /basket { Basket, Stopped, find }
import /src/budget { Limits, default_max_quotes }
import /src/storefront { Storefront, Trouble }
import ./helpers/checks { expect_honest, expect_sound }
import ./helpers/recorder { Page, Patience, Question, Recorder }
import ./helpers/stops { stops_at, stops_by_time_or_at }
import ./helpers/worlds {
  World, dealer_world, deep_world, dozen_world, paged_world, small_world, with_refusals,
}
import ./models/answer {
  Answer, acceptable_copies, answer_for, answer_from, cost, costs_by_baskets, costs_by_parcels,
}
import ./models/blame { refused_titles, titles_out_of_pages }
import ./models/merging { is_merged_among }
import ./models/reading {
  allowed_pages, cut_to, first_basket, first_pages, first_total, pages_in_turns, unfinished,
}

fn expect_cheapest(world: World, answer: Answer) {
  basket = with Storefront = world.shop { find(world.wants) }
  expect_sound(world, answer, basket)
  expect (basket.outcome, basket.total, basket.lower_bound)
    == (:cheapest, answer.least, answer.least)
}

test "the two models agree" {
  seed = each(0..500)
  for world in [small_world(seed), with_refusals(small_world(seed), seed)] {
    expect costs_by_parcels(world) == costs_by_baskets(world)
  }
}

test "the basket is the cheapest of all" {
  world = small_world(each(0..2000))
  expect_cheapest(world, answer_from(costs_by_baskets(world), world))
}

test "the basket is the cheapest for a dozen titles" {
  world = dozen_world(each(0..60))
  expect_cheapest(world, answer_for(world))
}

test "the basket is the cheapest among hundreds of offers" {
  world = deep_world(each(0..60))
  expect_cheapest(world, answer_for(world))
}

test "a search that's cut short claims no more than is true" {
  seed = each(0..3000)
  world = small_world(seed)
  stop = stops_at(Limits { max_quotes: seed % 20, max_steps: seed, max_bytes: seed })[seed % 3]
  basket = with Storefront = world.shop { find(world.wants, stop.limits) }
  expect_honest(world, answer_from(costs_by_baskets(world), world), basket, stop.reason)
}

test "a search for a dozen titles that's cut short claims no more than is true" {
  world = dozen_world(each(0..20))
  answer = answer_for(world)
  for doublings in 0..10 {
    limits = Limits {
      max_quotes: 12 << doublings,
      max_steps: 1000 << doublings,
      max_bytes: 1000 << doublings,
    }

    for stop in stops_at(limits) {
      basket = with Storefront = world.shop { find(world.wants, stop.limits) }
      expect_honest(world, answer, basket, stop.reason)
    }
  }
}

// Counts the questions that there's no basket without: the first pages, and a quote from each
// seller of the first basket.
fn first_questions(world: World) -> Size {
  first_pages(world).size + Set.of(first_basket(world).map(offer => offer.seller)).size
}

// Lets the search have one more answer each time, until it has all that it asks for.
fn expect_honest_in_trouble(world: World, trouble: Trouble) {
  answer = answer_for(world)
  needed = first_questions(world)
  var answers = 0
  loop {
    var recorder = Recorder { shop: world.shop, patience: :questions(answers), trouble }
    answers += 1
    basket = with Storefront = edit recorder { find(world.wants) } catch e {
      reported = match e {
        Stopped { reason: :out_of_time, .. } => Trouble.out_of_time
        Trouble(:broken) => Trouble.broken
        else => panic("it failed for another reason")
      }

      expect reported == trouble and recorder.has_failed
      expect trouble == :broken or answers <= needed
      continue
    }

    expect answers > needed
    expect_honest(world, answer, basket, :out_of_time)
    if not recorder.has_failed {
      expect basket.outcome == :cheapest
      return
    }

    expect trouble == :out_of_time
  }
}

test "a search claims no more than is true, whenever time runs out or the storefront breaks" {
  expect_honest_in_trouble(small_world(each(0..300)), each(Trouble.all))
}

test "a search for a dozen titles claims no more than is true, whenever trouble comes" {
  expect_honest_in_trouble(dozen_world(each(0..8)), each(Trouble.all))
}

test "each quote is for a new parcel, of one seller's copies in the order of the list" {
  seed = each(0..40)
  world = if each(false, true) { with_refusals(dozen_world(seed), seed) } else { dozen_world(seed) }
  var recorder = Recorder { shop: world.shop }
  _ = with Storefront = edit recorder { find(world.wants) }

  expect Set.of(recorder.parcels()).size == recorder.parcels().size
  shelves = world.wants.map(want => acceptable_copies(world.shop, want))
  for copies in recorder.parcels() {
    expect Set.of(copies.map(offer => offer.seller)).size == 1
    expect copies == shelves.filter_map(shelf => shelf.first_where(offer => copies.has(offer)))
  }
}

test "a search that's stopped keeps what it has found, whether by time or by a limit" {
  world = dozen_world(each(0..20))
  var earlier = with Storefront = world.shop { find(world.wants, Limits { max_steps: 0 }) }
  for max_quotes in 13..100 by 5 {
    var recorder = Recorder { shop: world.shop, patience: :quotes(max_quotes) }
    late = with Storefront = edit recorder { find(world.wants) }
    limited = with Storefront = world.shop { find(world.wants, Limits { max_quotes }) }

    expect Basket { ..late, outcome: limited.outcome } == limited
    expect limited.total <= earlier.total and limited.lower_bound >= earlier.lower_bound
    earlier = limited
  }
}

// A quote for a parcel of just the titles that are bought is the price of a whole basket.
fn expect_no_better_quote(basket: Basket, recorder: Recorder) {
  for copies in recorder.parcels() {
    is_whole = copies.size == basket.purchases.size
      and basket.purchases.all(
        bought => recorder.shop.shelves[bought.title].any(offer => copies.has(offer))
      )
    if is_whole and cost(recorder.shop, copies) is some(total) { expect basket.total <= total }
  }
}

test "no whole basket that was quoted is cheaper than the one returned, wherever a search stops" {
  seed = each(0..400)
  world = if seed % 20 == 0 { deep_world(seed) } else { small_world(seed) }
  for n in 0..20 {
    limits = Limits { max_quotes: n, max_steps: 20 * n * n, max_bytes: 200 * n }
    for stop in stops_by_time_or_at(:quotes(world.wants.size + n), limits) {
      var recorder = Recorder { shop: world.shop, patience: stop.patience }
      basket = with Storefront = edit recorder { find(world.wants, stop.limits) }
      expect_no_better_quote(basket, recorder)
    }
  }
}

fn expect_pages_in_turns(world: World) {
  var recorder = Recorder { shop: world.shop }
  _ = with Storefront = edit recorder { find(world.wants) }
  expect recorder.pages() == pages_in_turns(world)
}

test "further pages are read in turns, and no further than they could matter" {
  seed = each(0..600)
  expect_pages_in_turns(if seed % 10 == 0 { paged_world(seed) } else { small_world(seed) })
}

// Lets time run out at each further page in turn.
fn expect_merged_at_each_page(world: World) {
  answer = answer_for(world)
  first = first_pages(world).size
  var earlier_total = first_total(world)
  for max_pages in first..pages_in_turns(world).size {
    var recorder = Recorder { shop: world.shop, patience: :pages(max_pages) }
    basket = with Storefront = edit recorder { find(world.wants) }
    expect_honest(world, answer, basket, :out_of_time)
    expect basket.total <= earlier_total
    earlier_total = basket.total

    // The last merge had all the first pages, and more than half of those that have been read.
    fewest = max(first, max_pages / 2 + 1)
    counts = List.filled_by(max_pages + 1 - fewest, more => fewest + more)
    expect counts.any(count => is_merged_among(recorder.pages()[..count], world, basket))
  }
}

test "whichever further page time runs out at, parcels are merged among most of those read" {
  seed = each(0..600)
  expect_merged_at_each_page(if seed % 10 == 0 { paged_world(seed) } else { small_world(seed) })
}

test "where parcels are refused, the right titles are bought as cheaply as they can be" {
  seed = each(0..4000)
  world = with_refusals(small_world(seed), seed)
  expect_cheapest(world, answer_for(world))
}

test "the same goes for a dozen titles, for hundreds of offers and for many pages" {
  seed = each(0..60)
  for plain in [dozen_world(seed), deep_world(seed), paged_world(seed)] {
    world = with_refusals(plain, seed)
    expect_cheapest(world, answer_for(world))
  }
}

test "where parcels are refused, a stopped search has the right titles, or fails and says why" {
  seed = each(0..400)
  world = with_refusals(if seed % 20 == 0 { dozen_world(seed) } else { small_world(seed) }, seed)
  answer = answer_for(world)
  first = first_basket(world)
  for n in 0..20 {
    limits = Limits { max_quotes: n * n / 4, max_steps: 3 * n * n * n, max_bytes: 20 * n * n }
    for stop in stops_by_time_or_at(:quotes(first.size + n), limits) {
      var recorder = Recorder { shop: world.shop, patience: stop.patience }
      basket = with Storefront = edit recorder {
        find(world.wants, stop.limits)
      } catch Stopped(stopped) {
        expect cost(world.shop, first) is none
        expect stopped
          == Stopped { reason: stop.reason, titles: refused_titles(world, recorder.parcels()) }
        expect first
          .group_by(offer => offer.seller)
          .all((_, copies) => recorder.parcels().has(copies))
        continue
      }

      expect_honest(world, answer, basket, stop.reason)
      expect_no_better_quote(basket, recorder)
    }
  }
}

test "where parcels are refused, a basket is merged by the time that any later page is asked for" {
  seed = each(0..400)
  world = with_refusals(if seed % 10 == 0 { paged_world(seed) } else { small_world(seed) }, seed)
  answer = answer_for(world)
  var max_pages = first_pages(world).size, had_basket = false
  loop {
    var recorder = Recorder { shop: world.shop, patience: :pages(max_pages) }
    max_pages += 1
    basket = with Storefront = edit recorder { find(world.wants) } catch Stopped(stopped) {
      expect stopped.reason == :out_of_time and recorder.has_failed and not had_basket
      continue
    }

    expect_honest(world, answer, basket, :out_of_time)
    if not had_basket {
      expect is_merged_among(recorder.pages(), world, basket) or not recorder.has_failed
    }

    had_basket = true
    if not recorder.has_failed { return }
  }
}

// The rest is about the page limit.

fn paged_or_small_world(seed: Int, has_refusals: Bool) -> World {
  world = if seed % 10 == 0 { paged_world(seed) } else { small_world(seed) }
  if has_refusals { with_refusals(world, seed) } else { world }
}

// It has no basket if the page limit failed the call.
data Run { questions: List<Question>, pages: List<Page>, basket: Basket? }

fn run_with(max_pages: Size, world: World) -> Run {
  var recorder = Recorder { shop: world.shop }
  basket = with Storefront = edit recorder {
    find(world.wants, Limits { max_pages })
  } catch Stopped { reason: :page_limit, .. } {
    return Run { questions: recorder.questions, pages: recorder.pages(), basket: none }
  }

  Run { questions: recorder.questions, pages: recorder.pages(), basket }
}

test "a page limit is never passed, and changes nothing unless it holds back a page" {
  world = paged_or_small_world(each(0..600), each(false, true))
  free = run_with(0, world)
  for max_pages in [1, 2, 3, 4, 7, 25] {
    limited = run_with(max_pages, world)
    expect allowed_pages(limited.pages, max_pages) == limited.pages
    if allowed_pages(free.pages, max_pages) == free.pages { expect limited == free }
  }
}

fn has_a_basket_after(page_count: Size, world: World) -> Bool {
  var recorder = Recorder { shop: world.shop, patience: :pages(page_count) }
  _ = with Storefront = edit recorder { find(world.wants) } catch Stopped(_) { return false }
  true
}

test "under a page limit, the pages are those of a search without it, less those held back" {
  world = paged_or_small_world(each(0..600), each(false, true))
  free = run_with(0, world).pages
  for max_pages in 1..=5 {
    limited = run_with(max_pages, world).pages
    allowed = allowed_pages(free, max_pages)
    first_held = free.find_where(page => not allowed.has(page)) else free.size
    expect limited[..first_held] == free[..first_held]

    // Until a basket ships, what the other titles need depends on the page that's held back.
    if has_a_basket_after(first_held, world) { expect limited == allowed }
  }
}

fn expect_best_of_allowed_pages(max_pages: Size, world: World, answer: Answer) {
  seen = cut_to(max_pages, world)
  best = answer_for(seen)
  open = unfinished(max_pages, world)
  would_guess = open.any(want => acceptable_copies(seen.shop, want).is_empty())
    or (open.size > 0 and best.unshippable.size > 0)

  found = run_with(max_pages, world).basket
  expect (found is none) == would_guess
  basket = found else return
  expect_honest(world, answer, basket, :page_limit)
  expect basket.total == best.least

  // An unread copy could cost what the last offer did, and its whole basket could ship free.
  lowest = first_basket(world).sum(offer => offer.price)
  unread_totals = open.map(want => {
    last = seen.shop.shelves[want.title].last() else panic("it has a copy")
    lowest + last.price - acceptable_copies(seen.shop, want)[0].price
  })

  expect basket.lower_bound == (unread_totals + [best.least]).min()
}

test "a page limit gives the best basket of the pages allowed, and fails only to avoid a guess" {
  world = paged_or_small_world(each(0..1000), each(false, true))
  answer = answer_for(world)
  for max_pages in 1..=5 { expect_best_of_allowed_pages(max_pages, world, answer) }
}

test "the same goes for a dozen titles under a page limit" {
  seed = each(0..20)
  world = if each(false, true) { with_refusals(dozen_world(seed), seed) } else { dozen_world(seed) }
  answer = answer_for(world)
  for max_pages in 1..=3 { expect_best_of_allowed_pages(max_pages, world, answer) }
}

test "a search under a page limit claims no more than is true, whatever else stops it" {
  seed = each(0..400)
  world = paged_or_small_world(seed, each(false, true))
  answer = answer_for(world)
  max_pages = 1 + seed % 3
  for n in 0..12 {
    limits = Limits {
      max_quotes: n * n / 4,
      max_steps: 3 * n * n * n,
      max_bytes: 50 * n * n,
      max_pages,
    }

    for stop in stops_by_time_or_at(:quotes(world.wants.size + n), limits) {
      var recorder = Recorder { shop: world.shop, patience: stop.patience }
      basket = with Storefront = edit recorder {
        find(world.wants, stop.limits)
      } catch Stopped(stopped) {
        expect stopped.reason == stop.reason
          or (stopped.reason == :page_limit and run_with(max_pages, world).basket is none)
        continue
      }

      if basket.outcome == :page_limit {
        expect basket == run_with(max_pages, world).basket
      } else {
        expect_honest(world, answer, basket, stop.reason)
      }
    }
  }
}

// The rest is about the titles that an error names.

fn expect_titles_in_the_way(world: World, limits: Limits, patience: Patience) {
  var recorder = Recorder { shop: world.shop, patience }
  _ = with Storefront = edit recorder { find(world.wants, limits) } catch Stopped(stopped) {
    pages = recorder.pages()
    parcels = recorder.parcels()
    out_of_pages = titles_out_of_pages(world, limits.max_pages, pages)
    expect stopped.titles == out_of_pages + refused_titles(world, parcels)
    expect stopped.are_out_of_pages == (out_of_pages.size > 0)
    if out_of_pages.is_empty() { return }

    // One error names them all, unless time runs out first.
    expect parcels.is_empty()
    is_all_read = pages == allowed_pages(first_pages(world), limits.max_pages)
    expect stopped.reason == if is_all_read { :page_limit } else { :out_of_time }
    expect is_all_read or recorder.has_failed
  }
}

test "whatever stops a search, the error names just the titles that are in the way" {
  world = paged_or_small_world(each(0..300), each(false, true))
  for max_pages in 0..=3 {
    expect_titles_in_the_way(world, Limits { max_pages }, :endless)
    for n in 0..30 {
      expect_titles_in_the_way(world, Limits { max_pages }, :questions(n))
    }

    for n in 0..8 {
      limits = Limits {
        max_quotes: n * n / 2,
        max_steps: 10 * n * n * n,
        max_bytes: 100 * n * n,
        max_pages,
      }

      for stop in stops_at(limits) { expect_titles_in_the_way(world, stop.limits, stop.patience) }
    }
  }
}

// The rest is about spare copies.

// The world as it would be with only each seller's cheapest acceptable copy of each title.
fn smaller_world(world: World) -> World {
  var smaller = copy world
  for want in world.wants {
    copies = acceptable_copies(world.shop, want)
    smaller.shop.shelves[want.title] =
      copies.filter(offer => copies.first_where(other => other.seller == offer.seller) == offer)
  }

  smaller
}

test "at the quote limit, a basket costs no more than it would without any spare copies" {
  set_time_limit(120s)
  var compared = 0
  for seed in 0..60 {
    world = if seed % 2 == 0 { dealer_world(seed) } else { with_refusals(dealer_world(seed), seed) }
    basket = with Storefront = world.shop { find(world.wants) } catch Stopped(_) { continue }
    kept = world.wants.filter(want => not basket.unshippable.has(want.title))
    best = with Storefront = smaller_world(world).shop {
      find(kept, Limits { max_quotes: default_max_quotes / 2 })
    }

    expect basket.total == cost(world.shop, basket.purchases.map(bought => bought.offer))
    if basket.outcome == :quote_limit
        and best.outcome == :cheapest
        and best.unshippable.is_empty() {
      expect basket.total <= best.total and basket.lower_bound <= best.total
      compared += 1
    }
  }

  expect compared >= 30
}
