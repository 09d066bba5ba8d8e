// A model of which pages are read, with a page limit or without one.

import /src/books { Offer, Want }
import /tests/helpers/recorder { Page }
import /tests/helpers/worlds { World }
import ./answer { acceptable_copies, cost }

// Each title's pages, as far as an acceptable copy or an empty page.
pub fn first_pages(world: World) -> List<Page> {
  var pages = List<Page>()
  for want in world.wants {
    shelf = world.shop.shelves.get(want.title) else []
    count = if acceptable_copies(world.shop, want).first() is some(first) {
      (shelf.find(first) else panic("it's from this shelf")) / world.shop.page_size + 1
    } else {
      shelf.size.ceil_div(world.shop.page_size) + 1
    }

    for number in 0..count {
      pages.push((want.title, min(number * world.shop.page_size, shelf.size)))
    }
  }

  pages
}

pub fn first_basket(world: World) -> List<Offer> {
  world.wants.filter_map(want => acceptable_copies(world.shop, want).first())
}

pub fn first_total(world: World) -> Int {
  cost(world.shop, first_basket(world)) else panic("nobody refuses a parcel in this world")
}

// All the pages that a search needs, in order. After the first pages, each sweep down the list
// reads a page of each title. A title drops out at an empty page, or at an offer whose extra price
// is all the first basket's shipping.
pub fn pages_in_sweeps(world: World) -> List<Page> {
  shipping = first_total(world) - first_basket(world).sum(offer => offer.price)
  var pages = first_pages(world)
  loop {
    count = pages.size
    for want in world.wants {
      cheapest = acceptable_copies(world.shop, want).first() else continue
      shelf = world.shop.shelves[want.title]
      (_, skip) = pages.last_where(page => page.0 == want.title) else panic("it has a first page")
      end = min(skip + world.shop.page_size, shelf.size)
      if end > skip and shelf[end - 1].price - cheapest.price < shipping {
        pages.push((want.title, end))
      }
    }

    if pages.size == count { return pages }
  }
}

// Drops each title's pages after its first `max_pages`.
pub fn allowed_pages(pages: [Page], max_pages: Size) -> List<Page> {
  var allowed = List<Page>()
  for page in pages {
    if allowed.count(earlier => earlier.0 == page.0) < max_pages { allowed.push(page) }
  }

  allowed
}

// The world as it would be if each title had only so many pages of offers.
pub fn cut_to(max_pages: Size, take world: World) -> World {
  size = max_pages * world.shop.page_size
  for _, edit shelf in world.shop.shelves { shelf.truncate(size) }
  world
}

// The titles whose empty page isn't among their first `max_pages`.
pub fn unfinished(max_pages: Size, world: World) -> List<Want> {
  world.wants.filter(want => {
    (world.shop.shelves.get(want.title)?.size else 0) > (max_pages - 1) * world.shop.page_size
  })
}
