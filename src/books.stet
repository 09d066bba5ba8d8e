// What a buyer asks for, and what sellers offer.

// An amount of money. There are 100 kuruş in a lira.
pub type Kurus = Int where it >= 0

// The first edition is 1.
pub type Edition = Int where it >= 1

// The cases run from worst to best.
pub type Condition = poor | fair | good | very_good | like_new

// One copy that's for sale.
pub data Offer {
  // The storefront's id for this copy, which no other copy has.
  listing: Int,
  seller: Int,
  price: Kurus,
  condition: Condition,
  // None if the seller didn't say.
  edition: Edition? = none,
}

// A title that the buyer wants, and the limits that its copy has to meet. Each limit is inclusive.
pub data Want {
  // Whatever the storefront knows the title by. Only the storefront interprets it.
  title: Text,
  worst_condition: Condition = :poor,
  oldest_edition: Edition? = none,
  newest_edition: Edition? = none,
}

pub fn Want.accepts(self, offer: Offer) -> Bool {
  claim result == offer.is_within_limits(self)

  if Int(offer.condition) < Int(@worst_condition) { return false }

  // An unknown edition may be the very one that the buyer ruled out.
  edition = offer.edition else return @oldest_edition is none and @newest_edition is none
  if @oldest_edition is some(oldest) and edition < oldest { return false }
  if @newest_edition is some(newest) and edition > newest { return false }
  true
}

// The buyer's limits, stated apart from the code that applies them.
pub spec fn Offer.is_within_limits(self, want: Want) -> Bool {
  is_good_enough = match want.worst_condition {
    :poor => true
    :fair => @condition != :poor
    :good => @condition is :good | :very_good | :like_new
    :very_good => @condition is :very_good | :like_new
    :like_new => @condition == :like_new
  }

  is_new_enough = match want.oldest_edition {
    some(oldest) => @edition is some(edition) and edition >= oldest
    none => true
  }

  is_old_enough = match want.newest_edition {
    some(newest) => @edition is some(edition) and edition <= newest
    none => true
  }

  is_good_enough and is_new_enough and is_old_enough
}
