// What every part of a search shares: the quotes so far, and what's left of the limits.

import ./budget { Budget, Limits }
import ./quotes { Quotes }

pub data Asker { quotes: Quotes, budget: Budget }

pub fn Asker.new(limits: Limits, title_count: Size) -> Asker {
  Asker { quotes: Quotes.new(max(limits.max_quotes, title_count)), budget: Budget.new(limits) }
}
