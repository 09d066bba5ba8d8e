// What every part of a search shares: the quotes so far, and what's left of the limits.

import ./books { Offer }
import ./budget { Budget, LimitReached, Limits }
import ./quotes { Quotes }
import ./storefront { Quote, Trouble }

pub type Asker { pub quotes: Quotes, pub budget: Budget, ration: Size? = none }

pub fn Asker.new(limits: Limits, title_count: Size) -> Asker {
  Asker { quotes: Quotes.new(max(limits.max_quotes, title_count)), budget: Budget.new(limits) }
}

// Runs some work, but breaks it off if it needs more than `ration` quotes, counting those from
// before. Returns whether it got to its end. Reaching one of the caller's limits is still a
// failure.
pub fn Asker.within_ration(
  edit self,
  ration: Size?,
  work: fn(edit Asker) fails LimitReached | Trouble,
) -> Bool {
  @ration = ration
  work(edit self) catch e {
    @ration = none
    if e is LimitReached(:ration) { return false }
    fail e
  }

  @ration = none
  true
}

pub fn Asker.ask(edit self, copies: [Offer]) -> Quote { @quotes.ask(copies, @ration) }
