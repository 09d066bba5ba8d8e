// Limits how much a search may do. The problem is NP-hard, so a long list can outlast any limit.

import ./storefront { Storefront, Trouble }

export const default_max_quotes = 50_000
export const default_max_steps = 1_000_000_000
export const default_max_bytes = 64 * 1024 * 1024

pub data Limits {
  // It's raised to the number of titles that can be had, so that each parcel of the first basket
  // can be quoted. If one is refused, the limit may still be reached with no basket.
  max_quotes: Size = default_max_quotes,
  // A step is one look at a title or a copy, and takes a few nanoseconds.
  max_steps: Size = default_max_steps,
  // Roughly how much memory the partial baskets and remembered quotes may take.
  max_bytes: Size = default_max_bytes,
  // The most pages to ask for of any one title. Zero means no limit.
  max_pages: Size = 0,
}

// The first three are the caller's limits. A ration only breaks off one piece of work.
pub type LimitReached = quotes | steps | memory | ration

// This is about a millisecond of work.
const steps_between_time_checks = 200_000

pub type Budget { limits: Limits, steps: Size = 0, next_time_check: Int = 0 }

pub fn Budget.new(limits: Limits) -> Budget { Budget { limits } }

pub fn Budget.spend(edit self, steps: Size) fails LimitReached | Trouble {
  if steps > @limits.max_steps - @steps { fail LimitReached.steps }
  @steps += steps
  if @steps >= @next_time_check {
    @next_time_check = @steps + steps_between_time_checks
    if Storefront.is_out_of_time() { fail Trouble.out_of_time }
  }
}

pub fn Budget.check_memory(self, bytes: Int) fails LimitReached {
  if bytes > @limits.max_bytes { fail :memory }
}
