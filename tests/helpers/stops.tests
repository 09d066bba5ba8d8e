// The ways to stop a search.

import /src/budget { Limits }
import /src/outcome { Outcome }
import ./recorder { Patience }

// Give the search these limits, and its storefront this patience. If that stops it, this is the
// reason that it should give.
pub data Stop { reason: Outcome, limits: Limits, patience: Patience = :endless }

// Returns each of the limits on quotes, steps and memory by itself. Any page limit goes with each.
pub fn stops_at(limits: Limits) -> List<Stop> {
  usual = Limits { max_pages: limits.max_pages }
  [
    Stop { reason: :quote_limit, limits: Limits { ..usual, max_quotes: limits.max_quotes } },
    Stop { reason: :step_limit, limits: Limits { ..usual, max_steps: limits.max_steps } },
    Stop { reason: :memory_limit, limits: Limits { ..usual, max_bytes: limits.max_bytes } },
  ]
}

// Adds to those a stop by time, which runs out when the storefront's patience does.
pub fn stops_by_time_or_at(patience: Patience, limits: Limits) -> List<Stop> {
  usual = Limits { max_pages: limits.max_pages }
  stops_at(limits) + [Stop { reason: :out_of_time, limits: usual, patience }]
}
