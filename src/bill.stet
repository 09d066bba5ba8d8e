// Packs chosen copies into parcels, and adds up what they cost.

import ./books { Kurus, Offer }
import ./quotes { Quotes }

// All that's bought from one seller, and the storefront's quote for shipping it.
pub data Parcel { seller: Int, copies: List<Offer>, shipping: Kurus }

pub data Bill { parcels: List<Parcel>, total: Kurus }

// Returns none, and asks for no more quotes, as soon as the total reaches `ceiling`.
pub fn Bill.below(ceiling: Kurus, chosen: [Offer], edit quotes: Quotes) -> Bill? {
  var total = 0
  for offer in chosen {
    if offer.price >= ceiling - total { return none }
    total += offer.price
  }

  var parcels = List<Parcel>()
  for offer in chosen {
    seller = offer.seller
    if parcels.any(parcel => parcel.seller == seller) { continue }
    copies = chosen.filter(other => other.seller == seller)
    shipping = quotes.shipping(copies)
    if shipping >= ceiling - total { return none }
    total += shipping
    parcels.push(Parcel { seller, copies, shipping })
  }

  if total < ceiling { Bill { parcels, total } } else { none }
}
