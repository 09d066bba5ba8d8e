// Why a title is only left out when it has to be.
//
// Take any other plan that has the required titles. Some attempt has used up the same titles and
// sellers as that plan's first few parcels. Whichever title is chosen next, the other plan has a
// parcel for it, and that's among those that are tried. So a plan is found unless the other is
// refused.

part of repair

// Each copy is listed under its seller, and no other is.
spec fn are_holdings_of(holdings: Map<Int, List<Held>>, copies: [List<Offer>]) -> Bool {
  (every seller, own in holdings {
    every held in own { held.offer.seller == seller }
  })
    and every title, offers in copies {
      every offer in offers {
        holdings.get(offer.seller) is some(own) and is_listed(title, offer, own, 0)
      }
    }
}

spec fn is_listed(title: Int, offer: Offer, own: [Held], first: Int) -> Bool {
  any at, held in own { at >= first and held.title == title and held.offer == offer }
}

spec fn has_titles(plan: [Offer?], required: [Bool]) -> Bool {
  plan.size == required.size
    and every title, pick in plan { not required[title] or pick is not none }
}

// The other plan is one that this task would find, if it ships.
spec fn Task.covers(self, other: [Offer?]) -> Bool {
  @max_books is none
    and @max_tries is none
    and is_among(other, @copies)
    and has_titles(other, @required)
}

// The other plan buys just these titles from these sellers.
spec fn has_reached(other: [Offer?], progress: Progress) -> Bool {
  progress.bought.size == other.size and every title, pick in other {
    progress.bought[title] == (pick is some(offer) and progress.sellers.has(offer.seller))
  }
}

spec fn are_dead(ends: Set<Progress>, task: Task, quotes: Quotes) -> Bool {
  every progress in ends {
    every other: Plan {
      if task.covers(other) and has_reached(other, progress) { is_refused(other, quotes) }
    }
  }
}

// The other plan buys the chosen titles from these sellers. From the last of them, `seller`, it has
// the same copies, and may have more of that seller's holdings from `first` on.
spec fn extends_parcel(
  other: [Offer?],
  task: Task,
  chosen: [Offer?],
  sellers: [Int],
  seller: Int,
  first: Int,
) -> Bool {
  chosen.size == other.size
    and sellers.has(seller)
    and task.holdings.get(seller) is some(own)
    and every title, pick in chosen {
      match (pick, other[title]) {
        (some(offer), some(theirs)) => sellers.has(theirs.seller)
          and (theirs == offer or (theirs.seller != seller and offer.seller != seller))
        (some(_), none) => false
        (none, some(theirs)) => not sellers.has(theirs.seller)
          or (theirs.seller == seller and is_listed(title, theirs, own, first))
        (none, none) => true
      }
    }
}

// What each level of the search relies on.
spec fn Attempt.is_sound(self, task: Task, quotes: Quotes) -> Bool {
  @chosen.size == task.required.size
    and are_holdings_of(task.holdings, task.copies)
    and are_dead(@dead_ends, task, quotes)
    and every pick in @chosen {
      if pick is some(offer) { @sellers.has(offer.seller) }
    }
}

// The other plan buys just the same copies from this seller.
spec fn has_same_parcel(other: [Offer?], chosen: [Offer?], seller: Int) -> Bool {
  chosen.size == other.size and every title, pick in chosen {
    pick == other[title] or not (is_sold_by(seller, pick) or is_sold_by(seller, other[title]))
  }
}

spec fn is_sold_by(seller: Int, pick: Offer?) -> Bool {
  pick is some(offer) and offer.seller == seller
}

proof fn same_parcel(other: [Offer?], chosen: [Offer?], seller: Int) {
  require has_same_parcel(other, chosen, seller)
  claim parcel(seller, other) == parcel(seller, chosen)

  if other.size > 0 {
    same_parcel(other[..other.size - 1], chosen[..chosen.size - 1], seller)
  }
}
