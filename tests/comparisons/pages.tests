// Compares the pages that are read, and the merges between them, with the models, in made-up shops.

import /basket { find }
import /src/outcome { Stopped }
import /src/storefront { Storefront }
import /tests/helpers/checks { expect_honest }
import /tests/helpers/recorder { Recorder }
import /tests/helpers/worlds { World, paged_or_small_world }
import /tests/models/answer { answer_for }
import /tests/models/merging { is_merged_among }
import /tests/models/reading { first_pages, first_total, pages_in_sweeps }

fn expect_pages_in_sweeps(world: World) {
  var recorder = Recorder { shop: world.shop }
  _ = with Storefront = edit recorder { find(world.wants) }
  expect recorder.pages() == pages_in_sweeps(world)
}

test "further pages are read in sweeps, and no further than they could matter" {
  expect_pages_in_sweeps(paged_or_small_world(each(0..600)))
}

// Lets time run out at one further page after another.
fn expect_merged_at_each_page(world: World) {
  answer = answer_for(world)
  first = first_pages(world).size
  var earlier_total = first_total(world)
  for max_pages in first..pages_in_sweeps(world).size {
    var recorder = Recorder { shop: world.shop, patience: :pages(max_pages) }
    basket = with Storefront = edit recorder { find(world.wants) }
    expect_honest(world, answer, basket, :out_of_time)
    expect basket.total <= earlier_total
    earlier_total = basket.total

    // The last merge had all the first pages, and more than half of those that have been read.
    fewest = max(first, max_pages / 2 + 1)
    counts = List.filled_by(max_pages + 1 - fewest, more => fewest + more)
    expect counts.any(count => is_merged_among(recorder.pages()[..count], world, basket))
  }
}

test "whichever further page time runs out at, parcels are merged among most of those read" {
  expect_merged_at_each_page(paged_or_small_world(each(0..600)))
}

test "where parcels are refused, a basket is merged by the time that any later page is asked for" {
  world = paged_or_small_world(each(0..400), has_refusals: true)
  answer = answer_for(world)
  var max_pages = first_pages(world).size, had_basket = false
  loop {
    var recorder = Recorder { shop: world.shop, patience: :pages(max_pages) }
    max_pages += 1
    basket = with Storefront = edit recorder { find(world.wants) } catch Stopped(stopped) {
      expect stopped.reason == :out_of_time and recorder.has_failed and not had_basket
      continue
    }

    expect_honest(world, answer, basket, :out_of_time)
    if not had_basket {
      expect is_merged_among(recorder.pages(), world, basket) or not recorder.has_failed
    }

    had_basket = true
    if not recorder.has_failed { return }
  }
}
