// A model of the titles that an error names.

import /src/books { Offer }
import /tests/helpers/recorder { Page }
import /tests/helpers/worlds { World }
import ./answer { acceptable_copies, cost }
import ./reading { cut_to, unfinished }

// The titles that were in a refused parcel, and in no accepted one.
pub fn refused_titles(world: World, parcels: [List<Offer>]) -> List<Text> {
  world.wants.map(want => want.title).filter(title => {
    shelf = world.shop.shelves.get(title) else []
    its_parcels = parcels.filter(copies => copies.any(offer => shelf.has(offer)))
    its_parcels.size > 0 and its_parcels.all(copies => cost(world.shop, copies) is none)
  })
}

// The titles that had all their pages, with no acceptable copy and no empty page among them.
pub fn titles_out_of_pages(world: World, max_pages: Size, pages: [Page]) -> List<Text> {
  if max_pages == 0 { return [] }
  seen = cut_to(max_pages, world)
  unfinished(max_pages, world)
    .filter(want => acceptable_copies(seen.shop, want).is_empty())
    .map(want => want.title)
    .filter(title => pages.count(page => page.0 == title) == max_pages)
}
