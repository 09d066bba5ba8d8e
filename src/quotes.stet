// Remembers shipping quotes, so that the storefront is asked about each parcel only once.

import ./books { Offer }
import ./budget { LimitReached }
import ./catalog { Catalog }
import ./storefront { Quote, Storefront }

// A parcel's copies name its seller, so they're enough for a key.
pub type Quotes {
  pub readonly known: Map<List<Offer>, Quote>,
  max_count: Size,
  // An estimate of the memory that the known quotes take.
  pub readonly bytes: Size = 0,
  pub readonly has_refusal: Bool = false,
}

const bytes_per_quote = 64
const bytes_per_copy = 48

pub fn Quotes.new(max_count: Size) -> Quotes { Quotes { known: Map(), max_count } }

// Returns the quote for one seller's parcel. List its copies in the order of the buyer's titles.
pub fn Quotes.ask(edit self, copies: [Offer], ration: Size? = none) -> Quote {
  require not copies.is_empty()

  claim if succeeds { @known.get(copies) == result }
  claim @grows_from(old self)

  // A quote is either remembered, or is the storefront's answer for just these copies.
  claim if succeeds and not (old @known).has(copies) {
    any Storefront.quote(seller, asked) returned quote {
      seller == copies[0].seller and asked == copies and quote == result
    }
  }

  claim every other, _ in @known { other == copies or (old @known).has(other) }

  if @known.get(copies) is some(quote) { return quote }
  if @known.size >= @max_count { fail LimitReached.quotes }
  if ration is some(most) and @known.size >= most { fail LimitReached.ration }

  quote = Storefront.quote(copies[0].seller, copies)
  @known[copies] = quote
  if quote == :refused { @has_refusal = true }
  @bytes += bytes_per_quote + bytes_per_copy * copies.size
  quote
}

pub spec fn Quotes.keeps(self, earlier: Quotes) -> Bool {
  every copies, quote in earlier.known { @known.get(copies) == quote }
}

// It has all the earlier quotes, and any others are the storefront's.
pub spec fn Quotes.grows_from(self, earlier: Quotes) -> Bool {
  @keeps(earlier) and @adds_only_answers(earlier)
}

pub spec fn Quotes.is_from(self, catalog: Catalog) -> Bool {
  every copies, quote in @known {
    copies.size > 0 and quote == catalog.quote(copies[0].seller, copies)
  }
}

// Nothing has been remembered since `earlier` but what the storefront said.
pub spec fn Quotes.adds_only_answers(self, earlier: Quotes) -> Bool {
  (every catalog: Catalog {
    if catalog.gave_the_quotes() and earlier.is_from(catalog) { @is_from(catalog) }
  })
    and every copies, quote in @known {
      earlier.known.get(copies) == quote or was_answered(copies, quote)
    }
}

spec fn was_answered(copies: [Offer], quote: Quote) -> Bool {
  any Storefront.quote(_, asked) returned answer { asked == copies and answer == quote }
}
