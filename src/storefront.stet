// What the library asks of the program that calls it.

import ./books { Kurus, Offer }

// Why the storefront gave no answer.
pub type Trouble = out_of_time | broken

// What a seller says to a parcel. A refusal says nothing about any other parcel, larger or smaller.
pub type Quote = fee(Kurus) | refused

// Its answers have to agree with each other for the length of one search.
pub port Storefront {
  // Returns the next page of a title's offers, cheapest first, leaving out the first `skip` of
  // them. A page may be any size, and an empty one means that there are no more.
  offers(title: Str, skip: Size) -> List<Offer> fails Trouble

  // Returns what a seller charges to ship exactly these copies together, or that it won't.
  quote(seller: Int, copies: [Offer]) -> Quote fails Trouble

  // Says whether the caller wants an answer now.
  is_out_of_time() -> Bool
}

// Why a request can't be answered, when the storefront has answered all that it was asked.
pub type Problem =
  | repeated_title(Text)
  | backward_editions(Text)
  // These two hold a listing's id.
  | out_of_order(Int)
  | repeated_listing(Int)
  | total_too_large
