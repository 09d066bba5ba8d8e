// Decides which title's page to read next.
//
// A title's first pages go as far as its cheapest acceptable copy. Further pages are read in sweeps
// down the list, with a page for each title that still needs one. Pages may be slow, so a Reader
// pauses whenever their number has doubled, and its caller makes what it can of the copies so far.

import ./books { Want }
import ./catalog { Catalog }
import ./outcome { Outcome, Stopped, outcome_of }
import ./storefront { Problem }
import ./supply { OutOfPages, Supply, are_from, have_copies, lowest_prices, pages_of, wants_of }

// Returns the supplies of the titles that can be had, and the other titles. If a title's pages run
// out first, it goes on to the later ones before it fails, so that one error names them all.
pub fn find_supplies(
  wants: [Want],
  edit listings: Set<Int>,
  max_pages: Size,
) -> (List<Supply>, List<Text>) {
  proved require are_distinct(wants)
  claim every title: Text { max_pages == 0 or pages_of(title) <= max_pages }
  claim if fails Stopped { reason: :page_limit, .. } { max_pages > 0 }
  claim if fails Stopped(stopped) {
    every title in stopped.titles {
      stopped.are_out_of_pages and max_pages > 0 and pages_of(title) == max_pages
    }
  }

  claim if succeeds {
    every supply in result.0 {
      supply.max_pages == max_pages and supply.pages_asked == pages_of(supply.want.title)
    }
  }

  claim if succeeds {
    every supply in result.0 { wants.has(supply.want) }
  }

  claim if succeeds {
    every title: Text {
      result.0.count(supply => supply.want.title == title) + result.1.count_of(title)
        == wants.count(want => want.title == title)
    }
  }

  claim every catalog: Catalog {
    if succeeds and catalog.gave_the_offers() { are_sorted_out(wants, result.0, result.1, catalog) }
  }

  var supplies = List<Supply>(), unavailable = List<Text>(), out_of_pages = List<Text>()
  for at, want in wants {
    invariant every title: Text { max_pages == 0 or pages_of(title) <= max_pages }
    invariant every later in at..wants.size { pages_of(wants[later].title) == 0 }
    invariant every title in out_of_pages { max_pages > 0 and pages_of(title) == max_pages }
    invariant every supply in supplies {
      wants[..at].has(supply.want)
        and supply.max_pages == max_pages
        and supply.pages_asked == pages_of(supply.want.title)
    }

    invariant every catalog: Catalog {
      if catalog.gave_the_offers() and out_of_pages.is_empty() {
        are_sorted_out(wants[..at], supplies, unavailable, catalog)
      }
    }

    found = Supply.find(want, edit listings, max_pages) catch e {
      match e {
        OutOfPages(_) => out_of_pages.push(want.title)
        else => fail stopped_at_first_pages(outcome_of(() => fail e), out_of_pages)
      }

      continue
    }

    match found {
      some(supply) => supplies.push(supply)
      none => unavailable.push(want.title)
    }
  }

  if not out_of_pages.is_empty() { fail stopped_at_first_pages(:page_limit, out_of_pages) }
  (supplies, unavailable)
}

fn stopped_at_first_pages(reason: Outcome, out_of_pages: [Text]) -> Stopped {
  Stopped { reason, titles: out_of_pages, are_out_of_pages: not out_of_pages.is_empty() }
}

// What further pages are read for.
pub type Goal =
  // Any offer might get a parcel accepted, however dear it is.
  | basket_that_ships
  // A copy is no use if it costs this much more than its title's cheapest.
  | cheaper_basket(Int)

// A title that has had its pages drops out of the sweeps once there's a basket. Until then it stays
// in, and each page that's held back counts as read. Otherwise the page limit would give the other
// titles extra sweeps before the pause that could have ended them.
fn Goal.keeps_in_sweeps(self, supply: Supply) -> Bool {
  claim result == not @is_done_with(supply)

  match self {
    :basket_that_ships => not supply.is_complete
    :cheaper_basket(extra) => supply.needs_page(extra) and not supply.has_had_its_pages()
  }
}

// Whether there are more pages to come, and if not, whether the page limit holds any back.
pub type Reading = goes_on | ended | held_back

pub type Reader {
  pub readonly goal: Goal,
  // The positions of the titles that are still in the sweeps, starting with the next.
  waiting: Deque<Size>,
  pages: Int,
}

pub fn Reader.new(goal: Goal, supplies: [Supply]) -> Reader {
  claim result.goal == goal and result.overlooks_none_of(supplies)

  var waiting = Deque<Size>()
  for title, supply in supplies {
    if goal.keeps_in_sweeps(supply) { waiting.push_back(title) }
  }

  // Each title has had at least one page. Counting just one can only bring a pause forward.
  Reader { goal, waiting, pages: supplies.size }
}

pub fn Reader.reading(self, supplies: [Supply]) -> Reading {
  claim if result == :held_back { supplies.any(supply => supply.has_had_its_pages()) }
  claim if result != :goes_on and @overlooks_none_of(supplies) {
    every supply in supplies {
      @goal.is_done_with(supply) or (result == :held_back and supply.has_had_its_pages())
    }
  }

  if @waiting.is_empty() { return :ended }
  if @waiting.all(title => supplies[title].has_had_its_pages()) { :held_back } else { :goes_on }
}

// Reads until the number of pages has doubled, or there are no more to be had.
pub fn Reader.read_until_pause(edit self, edit supplies: [Supply], edit listings: Set<Int>) {
  proved require are_distinct(wants_of(supplies)) and @overlooks_none_of(supplies)
  claim @goal == old @goal
  claim if succeeds { @overlooks_none_of(supplies) }
  claim count_their_pages(supplies, old supplies)
  claim every at, supply in supplies { (old supplies)[at].copies.is_prefix_of(supply.copies) }
  claim if have_copies(old supplies) {
    have_copies(supplies) and lowest_prices(supplies) == lowest_prices(old supplies)
  }

  claim fails Problem or add_only_offers(supplies, old supplies)

  pause = 2 * @pages
  while @pages < pause and @reading(supplies) == :goes_on {
    invariant count_their_pages(supplies, old supplies)
    invariant add_only_offers(supplies, old supplies)
    invariant @overlooks_none_of(supplies)

    // Other copies are only tried between whole sweeps, but a merge is made as soon as it's due.
    count = match @goal {
      :basket_that_ships => @waiting.size
      :cheaper_basket(_) => min(@waiting.size, pause - @pages)
    }

    for _ in 0..count {
      invariant count_their_pages(supplies, old supplies)
      invariant add_only_offers(supplies, old supplies)
      invariant @overlooks_none_of(supplies)

      title = @waiting.pop_front() else panic("that many were waiting")
      if not supplies[title].has_had_its_pages() { supplies[title].read_page(edit listings) }
      if @goal.keeps_in_sweeps(supplies[title]) { @waiting.push_back(title) }
    }

    @pages += count
  }
}

// No page that could be had of this title would help.
pub spec fn Goal.is_done_with(self, supply: Supply) -> Bool {
  match self {
    :basket_that_ships => supply.is_complete
    :cheaper_basket(extra) => supply.is_read_to(extra) or supply.has_had_its_pages()
  }
}

pub spec fn Reader.overlooks_none_of(self, supplies: [Supply]) -> Bool {
  every at, supply in supplies { @waiting.has(at) or @goal.is_done_with(supply) }
}

// Nothing has been added since `earlier` but what the storefront offered.
pub spec fn add_only_offers(supplies: [Supply], earlier: [Supply]) -> Bool {
  every catalog: Catalog {
    if catalog.gave_the_offers() and are_from(earlier, catalog) { are_from(supplies, catalog) }
  }
}

pub spec fn are_distinct(wants: [Want]) -> Bool {
  every at, want in wants {
    every earlier in 0..at { wants[earlier].title != want.title }
  }
}

// The titles that can be had each have a supply, in order, and the rest are unavailable.
pub spec fn are_sorted_out(
  wants: [Want],
  supplies: [Supply],
  unavailable: [Text],
  catalog: Catalog,
) -> Bool {
  wants_of(supplies) == wants.filter(want => catalog.can_supply(want))
    and unavailable == wants.filter(want => not catalog.can_supply(want)).map(want => want.title)
    and are_from(supplies, catalog)
}

// They're for the same wants as earlier. Each page that's been asked for since is of one of their
// titles, and its supply has counted it.
pub spec fn count_their_pages(supplies: [Supply], earlier: [Supply]) -> Bool {
  have_same_wants(supplies, earlier)
    and (every at, supply in supplies {
      supply.max_pages == earlier[at].max_pages
        and supply.pages_asked == earlier[at].pages_asked + pages_of(supply.want.title)
    })
    and every title: Text {
      pages_of(title) == 0 or earlier.any(supply => supply.want.title == title)
    }
}

spec fn have_same_wants(supplies: [Supply], earlier: [Supply]) -> Bool {
  supplies.size == earlier.size and every at, supply in supplies { supply.want == earlier[at].want }
}

// The title has a supply that's allowed one more page, on top of those asked for since `earlier`.
pub spec fn has_a_page_left(title: Text, earlier: [Supply]) -> Bool {
  any supply in earlier {
    supply.want.title == title
      and (supply.max_pages == 0 or supply.pages_asked + pages_of(title) < supply.max_pages)
  }
}
