// How a search ends.

import ./budget { LimitReached }
import ./storefront { Problem, Trouble }

// Either the basket is the cheapest, or this is what stopped the search before it could tell.
pub type Outcome = cheapest | quote_limit | step_limit | memory_limit | page_limit | out_of_time

// A limit or the time ran out before there was a basket to return.
pub data Stopped {
  reason: Outcome,
  // The titles that are in the way, in the order that they were asked for.
  titles: List<Text>,
  // If this is true, their pages ran out before an acceptable copy or an empty page. Otherwise each
  // was in a refused parcel, and in no accepted one. No parcel is quoted once pages run out like
  // that, so there are never both kinds.
  are_out_of_pages: Bool = false,
}

// Says which limit a failure reached, or that time ran out. Any other failure passes on, since it
// fails the call even if there's a basket. A failure `e` is passed in as `() => fail e`.
pub fn outcome_of(failure: fn() -> never fails LimitReached | Trouble | Problem) -> Outcome {
  claim if succeeds { result != :cheapest and result != :page_limit }

  failure() catch e {
    match e {
      LimitReached(:quotes) => :quote_limit
      LimitReached(:steps) => :step_limit
      LimitReached(:memory) => :memory_limit
      LimitReached(:ration) => panic("Asker.within_ration catches this")
      Trouble(:out_of_time) => :out_of_time
      Trouble(:broken) => fail Trouble.broken
      Problem(problem) => fail problem
    }
  }
}
