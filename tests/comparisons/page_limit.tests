// Compares searches under a page limit with those without one, and with the models, in made-up
// shops.

import /basket { Basket, find }
import /src/budget { Limits }
import /src/outcome { Stopped }
import /src/storefront { Storefront }
import /tests/helpers/checks { expect_honest }
import /tests/helpers/recorder { Page, Question, Recorder }
import /tests/helpers/stops { stops_by_time_or_at }
import /tests/helpers/worlds { World, dozen_world, paged_or_small_world, with_refusals }
import /tests/models/answer { Answer, acceptable_copies, answer_for }
import /tests/models/reading { allowed_pages, cut_to, first_basket, unfinished }

// It has no basket if the page limit failed the call.
data Run { questions: List<Question>, pages: List<Page>, basket: Basket? }

fn run_with(max_pages: Size, world: World) -> Run {
  var recorder = Recorder { shop: world.shop }
  basket = with Storefront = edit recorder {
    find(world.wants, Limits { max_pages })
  } catch Stopped { reason: :page_limit, .. } {
    return Run { questions: recorder.questions, pages: recorder.pages(), basket: none }
  }

  Run { questions: recorder.questions, pages: recorder.pages(), basket }
}

test "a page limit is never passed, and changes nothing unless it holds back a page" {
  world = paged_or_small_world(each(0..600), each(false, true))
  free = run_with(0, world)
  for max_pages in [1, 2, 3, 4, 7, 25] {
    limited = run_with(max_pages, world)
    expect allowed_pages(limited.pages, max_pages) == limited.pages
    if allowed_pages(free.pages, max_pages) == free.pages { expect limited == free }
  }
}

fn has_a_basket_after(page_count: Size, world: World) -> Bool {
  var recorder = Recorder { shop: world.shop, patience: :pages(page_count) }
  _ = with Storefront = edit recorder { find(world.wants) } catch Stopped(_) { return false }
  true
}

test "under a page limit, the pages are those of a search without it, less those held back" {
  world = paged_or_small_world(each(0..600), each(false, true))
  free = run_with(0, world).pages
  for max_pages in 1..=5 {
    limited = run_with(max_pages, world).pages
    allowed = allowed_pages(free, max_pages)
    first_held = free.find_where(page => not allowed.has(page)) else free.size
    expect limited[..first_held] == free[..first_held]

    // Until a basket ships, what the other titles need depends on the page that's held back.
    if has_a_basket_after(first_held, world) { expect limited == allowed }
  }
}

fn expect_best_of_allowed_pages(max_pages: Size, world: World, answer: Answer) {
  seen = cut_to(max_pages, world)
  best = answer_for(seen)
  open = unfinished(max_pages, world)
  would_guess = open.any(want => acceptable_copies(seen.shop, want).is_empty())
    or (open.size > 0 and best.unshippable.size > 0)

  found = run_with(max_pages, world).basket
  expect (found is none) == would_guess
  basket = found else return
  expect_honest(world, answer, basket, :page_limit)
  expect basket.total == best.least

  // An unread copy could cost what the last offer did, and its whole basket could ship free.
  lowest = first_basket(world).sum(offer => offer.price)
  unread_totals = open.map(want => {
    last = seen.shop.shelves[want.title].last() else panic("it has a copy")
    lowest + last.price - acceptable_copies(seen.shop, want)[0].price
  })

  expect basket.lower_bound == (unread_totals + [best.least]).min()
}

test "a page limit gives the best basket of the pages allowed, and fails only to avoid a guess" {
  world = paged_or_small_world(each(0..1000), each(false, true))
  answer = answer_for(world)
  for max_pages in 1..=5 { expect_best_of_allowed_pages(max_pages, world, answer) }
}

test "a page limit gives a dozen titles the best basket allowed, and fails only to avoid a guess" {
  seed = each(0..20)
  world = if each(false, true) { with_refusals(dozen_world(seed), seed) } else { dozen_world(seed) }
  answer = answer_for(world)
  for max_pages in 1..=3 { expect_best_of_allowed_pages(max_pages, world, answer) }
}

test "a search under a page limit claims no more than is true, whatever else stops it" {
  seed = each(0..400)
  world = paged_or_small_world(seed, each(false, true))
  answer = answer_for(world)
  max_pages = 1 + seed % 3
  for n in 0..12 {
    limits = Limits {
      max_quotes: n * n / 4,
      max_steps: 3 * n * n * n,
      max_bytes: 50 * n * n,
      max_pages,
    }

    for stop in stops_by_time_or_at(:quotes(world.wants.size + n), limits) {
      var recorder = Recorder { shop: world.shop, patience: stop.patience }
      basket = with Storefront = edit recorder {
        find(world.wants, stop.limits)
      } catch Stopped(stopped) {
        expect stopped.reason == stop.reason
          or (stopped.reason == :page_limit and run_with(max_pages, world).basket is none)
        continue
      }

      if basket.outcome == :page_limit {
        expect basket == run_with(max_pages, world).basket
      } else {
        expect_honest(world, answer, basket, stop.reason)
      }
    }
  }
}
