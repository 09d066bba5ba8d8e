// Looks for a basket that ships, when the first one doesn't. Any will do, whatever it costs.

import ./books { Offer }
import ./budget { Budget }
import ./quotes { Quotes }

// A basket that may lack some titles. It has a place for each.
pub type Plan = List<Offer?>

// Asks sellers about parcels, within the limits that the rest of the search has to keep to as well.
pub data Asker { quotes: Quotes, budget: Budget }

// Looking up a parcel takes about as long as this many steps, whatever its size.
const steps_per_parcel = 20

fn Asker.is_accepted(edit self, parcel: [Offer]) -> Bool {
  @budget.spend(steps_per_parcel + parcel.size)
  @budget.check_memory(@quotes.bytes)
  @quotes.ask(parcel) != :refused
}

// Adds what titles it can to a plan that ships. It rules nothing out, so it's free to guess.
pub fn try_copies(edit plan: Plan, copies: [List<Offer>], edit asker: Asker) {
  claim asker.quotes.adds_only_answers(old asker.quotes)

  asker.fill(edit plan, List.filled(plan.size, true), copies)
}

// Gives each required title that's missing the cheapest copy that its seller will ship, along with
// what it already has in the plan.
fn Asker.fill(edit self, edit plan: Plan, required: [Bool], copies: [List<Offer>]) {
  @budget.spend(plan.size)
  var parcels = Map<Int, List<Held>>()
  for title, pick in plan {
    if pick is some(offer) {
      parcels.get_or_insert(offer.seller, []).push(Held { title, offer })
    }
  }

  for title, is_required in required {
    if not is_required or plan[title] is not none { continue }
    for offer in copies[title] {
      edit parcel = parcels.get_or_insert(offer.seller, [])
      at = parcel.partition_point(held => held.title < title)
      parcel.insert(at, Held { title, offer })
      if @is_accepted(parcel.map(held => held.offer)) {
        plan[title] = offer
        break
      }

      _ = parcel.remove(at)
    }
  }
}

// A copy, and its title's position in the list.
data Held { title: Size, offer: Offer }
