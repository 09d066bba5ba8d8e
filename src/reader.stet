// Decides which title's page to read next.

import ./books { Want }
import ./catalog { Catalog }
import ./outcome { Outcome, Stopped, outcome_of }
import ./supply { OutOfPages, Supply, are_from, pages_of, wants_of }

// Returns the supplies of the titles that can be had, and the other titles. If a title's pages run
// out first, it goes on to the later ones before it fails, so that one error names them all.
pub fn find_supplies(
  wants: [Want],
  edit listings: Set<Int>,
  max_pages: Size,
) -> (List<Supply>, List<Text>) {
  proved require are_distinct(wants)
  claim every title: Text { max_pages == 0 or pages_of(title) <= max_pages }
  claim if fails Stopped { reason: :page_limit, .. } { max_pages > 0 }
  claim if fails Stopped(stopped) {
    every title in stopped.titles {
      stopped.are_out_of_pages and max_pages > 0 and pages_of(title) == max_pages
    }
  }

  claim if succeeds {
    every supply in result.0 {
      supply.max_pages == max_pages and supply.pages_asked == pages_of(supply.want.title)
    }
  }

  claim if succeeds {
    every supply in result.0 { wants.has(supply.want) }
  }

  claim if succeeds {
    every title: Text {
      result.0.count(supply => supply.want.title == title) + result.1.count_of(title)
        == wants.count(want => want.title == title)
    }
  }

  claim every catalog: Catalog {
    if succeeds and catalog.gave_the_offers() { are_sorted_out(wants, result.0, result.1, catalog) }
  }

  var supplies = List<Supply>(), unavailable = List<Text>(), out_of_pages = List<Text>()
  for at, want in wants {
    invariant every title: Text { max_pages == 0 or pages_of(title) <= max_pages }
    invariant every later in at..wants.size { pages_of(wants[later].title) == 0 }
    invariant every title in out_of_pages { max_pages > 0 and pages_of(title) == max_pages }
    invariant every supply in supplies {
      wants[..at].has(supply.want)
        and supply.max_pages == max_pages
        and supply.pages_asked == pages_of(supply.want.title)
    }

    invariant every catalog: Catalog {
      if catalog.gave_the_offers() and out_of_pages.is_empty() {
        are_sorted_out(wants[..at], supplies, unavailable, catalog)
      }
    }

    found = Supply.find(want, edit listings, max_pages) catch e {
      match e {
        OutOfPages(_) => out_of_pages.push(want.title)
        else => fail stopped_at_first_pages(outcome_of(() => fail e), out_of_pages)
      }

      continue
    }

    match found {
      some(supply) => supplies.push(supply)
      none => unavailable.push(want.title)
    }
  }

  if not out_of_pages.is_empty() { fail stopped_at_first_pages(:page_limit, out_of_pages) }
  (supplies, unavailable)
}

fn stopped_at_first_pages(reason: Outcome, out_of_pages: [Text]) -> Stopped {
  Stopped { reason, titles: out_of_pages, are_out_of_pages: not out_of_pages.is_empty() }
}

pub spec fn are_distinct(wants: [Want]) -> Bool {
  every at, want in wants {
    every earlier in 0..at { wants[earlier].title != want.title }
  }
}

// The titles that can be had each have a supply, in order, and the rest are unavailable.
pub spec fn are_sorted_out(
  wants: [Want],
  supplies: [Supply],
  unavailable: [Text],
  catalog: Catalog,
) -> Bool {
  wants_of(supplies) == wants.filter(want => catalog.can_supply(want))
    and unavailable == wants.filter(want => not catalog.can_supply(want)).map(want => want.title)
    and are_from(supplies, catalog)
}

// They're for the same wants as earlier. Each page that's been asked for since is of one of their
// titles, and its supply has counted it.
pub spec fn count_their_pages(supplies: [Supply], earlier: [Supply]) -> Bool {
  have_same_wants(supplies, earlier)
    and (every at, supply in supplies {
      supply.max_pages == earlier[at].max_pages
        and supply.pages_asked == earlier[at].pages_asked + pages_of(supply.want.title)
    })
    and every title: Text {
      pages_of(title) == 0 or earlier.any(supply => supply.want.title == title)
    }
}

spec fn have_same_wants(supplies: [Supply], earlier: [Supply]) -> Bool {
  supplies.size == earlier.size and every at, supply in supplies { supply.want == earlier[at].want }
}

// The title has a supply that's allowed one more page, on top of those asked for since `earlier`.
pub spec fn has_a_page_left(title: Text, earlier: [Supply]) -> Bool {
  any supply in earlier {
    supply.want.title == title
      and (supply.max_pages == 0 or supply.pages_asked + pages_of(title) < supply.max_pages)
  }
}
