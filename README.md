# basket

Finds the cheapest basket of used books, shipping included, for a storefront written in Go.

You give it a buyer's titles, each with limits on condition and edition. It reads your offers in price order, and asks you to quote whole parcels, so free-shipping deals and any other tariff work. It returns the best basket that it found, a lower bound on the cost, and the titles that can't be had. Money is in whole kuruş.

## Build it and run the demo
You need Go 1.24 or later, and a C compiler for cgo.

    stet release basket.stet --lib c -o hosts/go/lib
    cd hosts/go
    go run ./cmd/demo

The demo buys a reading list from four sellers. It takes a dearer İnce Memed, which just earns free shipping:

    Kadıköy Sahaf
      Calculus          310,00 TL
      Tutunamayanlar    129,50 TL
      İnce Memed         62,50 TL
      shipping            0,00 TL
    Beyazıt Kitap
      Huzur              70,00 TL
      Çalıkuşu           35,25 TL
      shipping           54,90 TL
    Unavailable: Aylak Adam
    Total: 662,15 TL, and no basket is cheaper

## Call it from Go
The Go module in hosts/go is named `basket`. Point a `replace` line in your go.mod at that folder, and implement two methods, as hosts/go/shop does:

```go
type Storefront interface {
	// The next page of a title's offers, cheapest first. An empty page ends them.
	Offers(ctx context.Context, title string, skip int) ([]basket.Offer, error)
	// What a seller charges to ship exactly these copies together.
	Quote(ctx context.Context, seller int64, copies []basket.Offer) (basket.Kurus, error)
}
```

```go
found, err := basket.Find(ctx, store, []basket.Want{
	{Title: "Calculus", OldestEdition: 8, WorstCondition: basket.Good},
	{Title: "Huzur"},
}, basket.Limits{})
if err != nil {
	log.Fatal(err)
}
fmt.Println(found.Total, found.LowerBound, found.Outcome == basket.Cheapest)
```

Your answers have to agree with each other until `Find` returns, so read from one snapshot. No parcel is quoted twice in a call, and any number of goroutines may call at once.

A search that reaches a limit, or whose context ends, still returns its best basket. `Outcome` then says what stopped it, and `Total - LowerBound` is the most that the buyer could be overpaying. The default limits are 50,000 quotes, a billion steps (a few seconds) and about 64 MiB, apart from the offers themselves.

These are from made-up marketplaces, with the default limits and a storefront in memory:

| Titles | Offers of each | Sellers | Quotes | Time | Outcome |
|-:|-:|-:|-:|-:|-|
| 12 | 30 | 200 | 250 | under 0.1 s | cheapest |
| 12 | 500 | 2,000 | 3,000 | 0.2 s | cheapest |
| 12 | 5,000 | 20,000 | under 1,000 | 1.3 s | step limit, 4 to 10% above the bound |
| 16 | 30 | 200 | 400 | 0.3 to 2 s | cheapest |
| 20 | 30 | 200 | 400 | 3 to 4 s | memory limit, 5% above the bound |

## What's proved
- Each title is either bought or called unavailable, exactly once, and nothing else is bought.
- Each copy that's bought meets the buyer's limits on condition and edition.
- Each seller's copies are in one parcel, and the total is exactly their prices plus the parcels' shipping. A parcel's shipping is the remembered quote for just those copies, and a quote is only remembered as the storefront gave it.
- No basket of the acceptable offers that the search was given costs less than its lower bound, however early it stops. That holds whatever the parcels that weren't quoted would cost.
- A basket is called cheapest exactly when its total equals the lower bound that's returned.

## What's only tested
- That the search is given every offer that could matter, and that a title is called unavailable only if it has no acceptable copy. It's proved that reading goes on until a copy's extra price would cancel the first basket's shipping, but not that every acceptable copy is kept.
- That `Find` returns the search's own bound, and that a search that isn't stopped ends with the cheapest basket in hand. If it didn't, the call would panic rather than say so.
- The limits, the refusals of bad input, and all the Go and C code.

The tests compare thousands of small shops with a model that bills every possible basket, under tariffs in which a larger parcel may cost less. The order of prices, repeated listings and the range of each number are checked on every call.

## Where things are
| File | What it has |
|-|-|
| basket.stet | `find`, which ties the rest together |
| src/books.stet, src/storefront.stet | The data, and what's asked of the storefront |
| src/supply.stet, src/quotes.stet, src/bill.stet | Reading offers, remembering quotes, and adding up a basket |
| src/market.stet, src/merge.stet, src/search.stet | The order of sellers, a quick first improvement, and the branch and bound |
| src/budget.stet | The limits |
| src/rival.stet, src/search_proof.stet | The proof that the search misses nothing |
| hosts/go/ | The Go package, its tests, a sample storefront and the demo |
