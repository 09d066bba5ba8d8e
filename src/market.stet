// The copies that a search chooses among, arranged so that it can visit one seller at a time.

import ./books { Kurus, Offer }

// A seller's turn is its place in the order that sellers are visited.
pub data Candidate { offer: Offer, turn: Size }

// For each title, the position of one of its candidates.
pub type Picks = List<Size>

pub type Market {
  // Each title's candidates, cheapest first.
  pub readonly titles: List<List<Candidate>>,
  pub readonly seller_count: Size,
  pub readonly copy_count: Size,
}
  claim every candidates in @titles {
    every each in candidates { each.turn < @seller_count }
  }

  // So a turn's parcel is a seller's parcel.
  claim every these in @titles {
    every those in @titles {
      every one in these {
        every other in those {
          (one.turn == other.turn) == (one.offer.seller == other.offer.seller)
        }
      }
    }
  }

// Takes each title's copies, cheapest first.
pub fn Market.new(copies: [List<Offer>]) -> Market {
  claim result.is_of(copies)

  var counts = Map<Int, Int>()
  for offers in copies {
    for offer in offers { counts.increment(offer.seller) }
  }

  // The large sellers have by far the most parcels. By leaving them until last, when there's little
  // doubt about the rest of the basket, the search rules out most of those without a quote.
  sellers = counts.keys().sorted_by(seller => counts[seller])
  var turns = Map<Int, Size>()
  for turn, seller in sellers {
    invariant every known, its_turn in turns {
      its_turn < sellers.size and sellers[its_turn] == known
    }

    turns[seller] = turn
  }

  titles = copies.map(offers => offers.map(offer => Candidate { offer, turn: turns[offer.seller] }))
  Market { titles, seller_count: sellers.size, copy_count: copies.sum(offers => offers.size) }
}

pub spec fn Market.is_of(self, copies: [List<Offer>]) -> Bool {
  @titles.size == copies.size
    and every title, offers in copies { @titles[title].map(each => each.offer) == offers }
}

// There's one of these for each title, and it's among that title's candidates.
pub spec fn Market.sells(self, offers: [Offer]) -> Bool {
  offers.size == @titles.size
    and every title, offer in offers { @titles[title].any(each => each.offer == offer) }
}

pub fn Market.offers(self, picks: [Size]) -> List<Offer> {
  claim @sells(result)

  List.filled_by(@titles.size, title => @titles[title][picks[title]].offer)
}

pub fn Market.picks(self, offers: [Offer]) -> Picks {
  List.filled_by(@titles.size, title => {
    @titles[title].find_where(each => each.offer == offers[title]) else panic("it's a candidate")
  })
}

// One of a title's candidates, and its position among them.
pub data Choice { position: Size, offer: Offer }

// What's left of one title when a seller's turn comes.
pub data Stock {
  // This seller's own copies.
  own: List<Choice>,
  // The lowest price from this seller or a later one.
  floor: Kurus?,
  // The lowest price from a later one.
  later_floor: Kurus?,
}

// Returns each title's stock.
pub fn Market.all_stock(self, turn: Size) -> List<Stock> {
  claim result.size == @titles.size
  claim every title, candidates in @titles {
    every candidate in candidates { result[title].allows_for(candidate, turn) }
  }

  List.filled_by(@titles.size, title => @stock(title, turn))
}

fn Market.stock(self, title: Size, turn: Size) -> Stock {
  claim every candidate in @titles[title] { result.allows_for(candidate, turn) }

  var stock = Stock { own: [], floor: none, later_floor: none }
  for position, candidate in @titles[title] {
    if candidate.turn < turn { continue }
    price = candidate.offer.price
    stock.floor = min(price, stock.floor else price)
    if candidate.turn == turn {
      stock.own.push(Choice { position, offer: candidate.offer })
    } else {
      stock.later_floor = min(price, stock.later_floor else price)
    }
  }

  stock
}

pub spec fn Stock.allows_for(self, candidate: Candidate, turn: Int) -> Bool {
  if candidate.turn < turn { return true }
  price = candidate.offer.price
  @floor is some(floor)
    and floor <= price
    and if candidate.turn == turn {
      @own.any(choice => choice.offer == candidate.offer)
    } else {
      @later_floor is some(later) and later <= price
    }
}
