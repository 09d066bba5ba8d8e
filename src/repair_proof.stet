// Why a title is only left out when it has to be.
//
// Take any rival plan that has the required titles. Some draft has used up the same titles and
// sellers as the rival's first few parcels. Whichever title is chosen next, the rival has a parcel
// for it, and that's among those that are tried. So a plan is found unless the rival is refused.

part of repair

// Each copy is listed under its seller, and no other is.
spec fn is_stock_of(stock: Map<Int, List<Held>>, copies: [List<Offer>]) -> Bool {
  (every seller, own in stock {
    every held in own { held.offer.seller == seller }
  })
    and every title, offers in copies {
      every offer in offers {
        stock.get(offer.seller) is some(own) and is_listed(title, offer, own, 0)
      }
    }
}

spec fn is_listed(title: Int, offer: Offer, own: [Held], first: Int) -> Bool {
  any at, held in own { at >= first and held.title == title and held.offer == offer }
}

spec fn has_titles(plan: [Offer?], required: [Bool]) -> Bool {
  plan.size == required.size
    and every title, pick in plan { not required[title] or pick is not none }
}

// The rival is one that this task would find, if it ships.
spec fn Task.covers(self, rival: [Offer?]) -> Bool {
  @max_books is none
    and @max_tries is none
    and is_among(rival, @copies)
    and has_titles(rival, @required)
}

// The rival buys just these titles from these sellers.
spec fn has_reached(rival: [Offer?], progress: Progress) -> Bool {
  progress.bought.size == rival.size and every title, pick in rival {
    progress.bought[title] == (pick is some(offer) and progress.sellers.has(offer.seller))
  }
}

spec fn are_dead(ends: Set<Progress>, task: Task, quotes: Quotes) -> Bool {
  every progress in ends {
    every rival: Plan {
      if task.covers(rival) and has_reached(rival, progress) { is_refused(rival, quotes) }
    }
  }
}

// The rival buys the picks' titles from these sellers. From the last of them, `seller`, it has the
// same copies, and may have more of that seller's stock from `first` on.
spec fn is_packing(
  rival: [Offer?],
  task: Task,
  picks: [Offer?],
  sellers: [Int],
  seller: Int,
  first: Int,
) -> Bool {
  picks.size == rival.size
    and sellers.has(seller)
    and task.stock.get(seller) is some(own)
    and every title, pick in picks {
      match (pick, rival[title]) {
        (some(offer), some(theirs)) => sellers.has(theirs.seller)
          and (theirs == offer or (theirs.seller != seller and offer.seller != seller))
        (some(_), none) => false
        (none, some(theirs)) => not sellers.has(theirs.seller)
          or (theirs.seller == seller and is_listed(title, theirs, own, first))
        (none, none) => true
      }
    }
}

// What each level of the search relies on.
spec fn Draft.is_sound(self, task: Task, quotes: Quotes) -> Bool {
  @picks.size == task.required.size
    and is_stock_of(task.stock, task.copies)
    and are_dead(@dead_ends, task, quotes)
    and every pick in @picks {
      if pick is some(offer) { @sellers.has(offer.seller) }
    }
}

// The rival buys just the same copies from this seller.
spec fn is_packed(rival: [Offer?], picks: [Offer?], seller: Int) -> Bool {
  picks.size == rival.size and every title, pick in picks {
    pick == rival[title] or not (is_sold_by(seller, pick) or is_sold_by(seller, rival[title]))
  }
}

spec fn is_sold_by(seller: Int, pick: Offer?) -> Bool {
  pick is some(offer) and offer.seller == seller
}

proof fn same_parcel(rival: [Offer?], picks: [Offer?], seller: Int) {
  require is_packed(rival, picks, seller)
  claim parcel(seller, rival) == parcel(seller, picks)

  if rival.size > 0 {
    same_parcel(rival[..rival.size - 1], picks[..picks.size - 1], seller)
  }
}
