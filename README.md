# basket

Finds the cheapest basket of used books, shipping included, for a storefront written in Go.

You give it a buyer's titles, each with limits on condition and edition. It reads your offers in price order, and asks you to quote whole parcels, so free-shipping deals and any other tariff work. It returns the best basket that it found, a lower bound on the cost, and the titles that can't be had or can't be shipped. Money is in whole kuruş.

## Build it and run the demo
You need Go 1.24 or later, and a C compiler for cgo.

    stet release basket.stet --lib c -o hosts/go/lib
    cd hosts/go
    go run ./cmd/demo

The demo buys a reading list from four sellers. It takes a dearer İnce Memed, which just earns free shipping. The only Yaban is at a seller with a 150 TL minimum, who refuses it even with the other book that it could add:

    Kadıköy Sahaf
      Calculus          310,00 TL
      Tutunamayanlar    129,50 TL
      İnce Memed         62,50 TL
      shipping            0,00 TL
    Beyazıt Kitap
      Huzur              70,00 TL
      Çalıkuşu           35,25 TL
      shipping           54,90 TL
    Unavailable: Aylak Adam
    Unshippable: Yaban
    Total: 662,15 TL, and no basket is cheaper

## Call it from Go
The Go module in hosts/go is named `basket`. Point a `replace` line in your go.mod at that folder, and implement two methods, as hosts/go/shop does. If you vendor your dependencies, build the library first, and run `go mod vendor` again after each new build of it.

```go
type Storefront interface {
	// The next page of a title's offers, cheapest first. An empty page ends them.
	Offers(ctx context.Context, title string, skip int) ([]basket.Offer, error)
	// What a seller charges to ship exactly these copies together, or basket.ErrRefused.
	Quote(ctx context.Context, seller int64, copies []basket.Offer) (basket.Kurus, error)
}
```

```go
found, err := basket.Find(ctx, store, []basket.Want{
	{Title: "Calculus", OldestEdition: 8, WorstCondition: basket.Good},
	{Title: "Huzur"},
}, basket.Limits{})
if err != nil {
	log.Fatal(err)
}
fmt.Println(found.Total, found.LowerBound, found.Outcome == basket.Cheapest)
```

Your answers have to agree with each other until `Find` returns, so read from one snapshot. Your methods run on the goroutine that called `Find`, as plain Go calls, and each costs about 20 µs on top of its own work. No parcel is quoted twice in a call.

Any number of goroutines may call at once. While no more than 5,000 calls are under way, none waits for another. Beyond that a call may wait its turn, and if its context ends first, it fails as out of time, with no titles.
- Each search that's running holds a thread, so the system has to allow 5,000 more of those. The package raises Go's own limit by 10,000 as it loads, which leaves your code all the threads that it had. The limit on memory is for each search.
- Your methods may call `Find` themselves, and such calls have turns of their own, on up to about 1,700 more threads. That takes the same goroutine. If a method waits for a `Find` on another one, give that a deadline, since it may be in line behind the call that's waiting for it.

A search that reaches a limit, or whose context ends, still returns its best basket if it has one. `Outcome` then says what stopped it, and `Total - LowerBound` is the most that the buyer could be overpaying. The default limits are 50,000 quotes, a billion steps and about 64 MiB, apart from the offers themselves, with no limit on pages. Those steps take a few seconds, or most of a minute for a list of 50,000 titles.

Your pages may be slow. Once it has a first basket, the search merges parcels among the copies that it has read, before it asks for another page. It then reads a page of each title in turn, and merges again by the time that the number of pages has doubled. With 12 titles of 200 offers, pages of 20 that take 20 ms and a 2 s deadline, eight made-up lists ended with two to four parcels, 1 to 7% above the cheapest basket.

The figures on this page are from made-up marketplaces in which **a title's lowest price is 40 to 160 TL, and a parcel costs 40 to 80 TL,** plus up to 5 TL a book. Cheaper books are harder, as the next section shows. These have the default limits and a storefront in memory. Each has a few large sellers, with up to ten or so copies of each title at 500 offers:

| Titles | Offers of each | Sellers | Quotes | Time | Outcome |
|-:|-:|-:|-:|-:|-|
| 12 | 30 | 200 | 250 | 0.1 s | cheapest |
| 12 | 3 | 1 | 50,000 | 1 s | quote limit, 7% above the bound |
| 12 | 500 | 2,000 | 2,000 to 50,000 | 0.2 to 6 s | cheapest, or for 1 list in 12, quote limit and up to 6% above the bound |
| 12 | 2,000 | 8,000 | 10,000 | 4 s | step limit, up to 6% above the bound |
| 12 | 5,000 | 20,000 | 30 | 0.3 s | step limit, about 10% above the bound |
| 16 | 30 | 200 | 400 | 3 s | cheapest |
| 20 | 30 | 200 | 400 | 5 s | memory limit, 5% above the bound |

## Cheap books, and spare copies
The search rules baskets out by their books' prices, so it rules out little when books cost less than their delivery. A dealer's spare copies make that worse, since any mix of them might ship free, and has to be quoted. So after 20,000 quotes, the search turns to a smaller shop, which has only each seller's cheapest acceptable copy of each title. It then goes back to the spares.

**A basket returned at the default quote limit costs no more than that smaller shop's cheapest basket of the same titles,** provided that 25,000 quotes would settle that shop. Under a page limit, that's among the copies that were read. The rule can fail if over half the quotes go on showing that a title can't be shipped.

These are for 12 titles of 200 offers from 800 sellers, with shipping as above. Every smaller shop here was settled in under 20,000 quotes, and every list took under 5 s:

| A title's lowest price | Cheapest, if nobody refuses | Cheapest, with minimums and caps | The rest stop at the quote limit |
|-|-:|-:|-|
| 40 to 160 TL | 99 of 100 | 97 of 100 | up to 6% above the bound |
| 20 to 80 TL | 12 of 20 | 9 of 20 | up to 15% above the bound |
| 10 to 40 TL | 2 of 20 | 2 of 20 | about 25% above the bound, and up to 44% |

## When a seller refuses a parcel
Return `basket.ErrRefused` from `Quote`, wrapped if you like. The sample shop does that for a minimum order and a cap on books:

```go
if worth < tariff.Minimum || (tariff.MaxBooks > 0 && len(copies) > tariff.MaxBooks) {
	return 0, basket.ErrRefused
}
```

A refusal is about exactly those copies, and counts as a quote. The search goes on among the baskets that ship, which are those with no refused parcel. If none has every title, earlier titles in the list win, whatever they cost, and the others are in `found.Unshippable`. Every offer of every title is read before a title is left out, so allow time for all the pages.

If a limit or the context stops the search before it knows which titles to keep and has a basket of them, the call fails:

```go
var stopped *basket.StoppedError
if errors.As(err, &stopped) {
	// Why it stopped, and the titles that are in the way, if any. Offer to search without them.
	fmt.Println(stopped.Reason, stopped.Titles)
}
```

Each of those titles was in a refused parcel and in no accepted one, unless `stopped.OutOfPages` says that their pages ran out under the page limit.

These figures are for 12 titles of 200 offers from 800 sellers, of whom a third have a 150 TL minimum and a third ship three books at most:
- About 97 lists in 100 are settled within the default limits, where 99 are if nobody refuses. Adding a title whose only copy is refused changed the outcome of none of 60 lists.
- The rest return a basket with "quote limit". Nothing says that a seller who refuses four books will refuse five, so a large seller with a cap has to be asked about each parcel that could be cheaper. Where the largest seller had the cap, 5 lists of 60 needed 49,000 to 800,000 quotes from it alone.
- With pages of 20 that take 20 ms, quotes that take 2 ms and a 2 s deadline, eight lists ended with two to five parcels, 1 to 8% above the cheapest basket.

Showing that a title can't be shipped takes a quote for each parcel that could hold it. So the call may fail at a limit if a large seller refuses the only copy, or if thousands of titles are refused.

## Limiting the pages
To spare your database, set the most pages to ask for of any one title. Every page counts, including the first and an empty one. Zero means no limit, and a negative number gives `ErrAborted`.

```go
found, err := basket.Find(ctx, store, wants, basket.Limits{MaxPages: 2})
```

The search goes on among the copies that it has read, and returns the best basket of those, unless another limit or the context stops it. The lower bound still covers the offers that weren't read. So `Outcome` is `basket.Cheapest` if they're too dear to matter, and otherwise `basket.PageLimit`. These are the averages of 40 made-up lists of 12 titles, with 200 offers each from 800 sellers, in pages of 20:

| `MaxPages` | Pages | Above the cheapest basket | Above the bound | Outcome |
|-:|-:|-:|-:|-|
| 0 | 132 | 0% | 0% | cheapest |
| 1 | 12 | 4.9% | 25% | page limit |
| 2 | 24 | 1.2% | 20% | page limit |
| 3 | 36 | 0.1% | 17% | page limit |

**A page limit can fail the call,** since a title is never left out on a guess. The error is a `*StoppedError` whose `Reason` is `basket.PageLimit`, and a higher limit gets further. That happens in two ways:
- A title's pages run out before an acceptable copy or an empty page. With a limit of one, that's any title whose first page has only copies that the buyer ruled out. The later titles' first pages are still read, so the error's `Titles` are all such titles, and `OutOfPages` is true. No quote is asked for.
- No basket of the copies that were read ships with every title, and some title's pages ran out before its empty one. So a title can't be called unshippable unless the limit lets every title be read to its end.

## What's proved
These hold of any basket that's returned, however early the search stopped. They're claims on `find` in basket.stet.
- Each title is bought, unavailable or unshippable, exactly once, and nothing else is bought. It's called unavailable exactly when the storefront has no acceptable copy of it.
- A title is unshippable only if no basket that ships has it along with the earlier titles that were bought. That covers the offers that were never read, and baskets of any cost.
- Each copy that's bought is one of the storefront's offers for that title, and meets the buyer's limits on condition and edition.
- Each seller's copies are in one parcel, which the storefront accepts, and whose shipping is its quote for just those copies. The total is exactly the prices plus that shipping.
- No basket of the same titles that meets the buyer's limits and ships costs less than the lower bound. That covers the offers that were never read, and whatever the parcels that were never quoted would cost.
- A basket is called cheapest exactly when its total equals the lower bound, and then no such basket is cheaper.
- A list that names a title twice, or whose oldest edition is after its newest, gets no basket.

These are about pages and errors, and hold of calls that fail too.
- The storefront is never asked for more pages of a title than the limit.
- With no page limit, neither a basket nor an error gives "page limit" as its reason.
- An error names a title only if the storefront refused a parcel with a copy of it, or was asked for as many of its pages as the limit allows. It says which. That it names just the right ones among those is only tested.
- If a parcel of the cheapest copies is refused, the search tries other copies that it has read before it asks for another page. Once it has a basket that ships, it runs its step of merging parcels before it asks for another. Only that order is proved, by claims on `find_plan` and `improve`. What the trying and the merging achieve is only tested.

### Where the proofs stop
- **They take the storefront at its word,** as src/catalog.stet spells out. Its pages have to come from one list for each title, in price order, with an empty page only at the end. Each parcel has to have one answer, which is a refusal or a fee that isn't negative. If a cheap offer hides behind dear ones that aren't read, nothing notices.
- **A basket has one parcel from each seller,** with its copies in the order of the buyer's list. Other ways to pack it aren't compared.
- **They don't promise a basket, or a cheap one.** A call may fail at a limit even though every title could be shipped. And unless a basket is called cheapest, nothing is proved about how far above the lower bound it is.
- **They end at the Stet function.** The Go and C code is only tested.

## What's checked on every call
- The offers that are read are in price order and repeat no listing, so one copy can't be bought for two titles.
- Each number from the caller is in its range, and the total fits in 64 bits.
- A search that isn't stopped, and that lacks no page that could matter, ends with a basket whose total equals the bound. If it didn't, the call would panic, which Go reports as `ErrAborted`.

## What's only tested
- That a fair request gets a basket, and that a dozen titles are settled within the default limits, in a few made-up marketplaces with up to 500 offers of each, or 200 where sellers refuse parcels.
- That a basket at the quote limit costs no more than it would without spare copies.
- That a search that's stopped without a basket gives the right reason and titles, and has quoted all of the first basket unless time ran out.
- That merging goes on until no merge saves anything, that it's done again as pages are read, and that titles take turns and are read no further than they could matter.
- That a stopped search returns the best basket that it found, with the right reason, and keeps to its limits. Just one step inside the branch and bound is proved: when a new quote finishes a basket, the best total on record is then no higher than that basket's.
- That a page limit changes no question and no result unless it holds back a page, that the other titles go on, that the basket is the best of the copies that were read, and that the limit fails a call only in the two ways above.
- That a storefront's error fails the call, that no parcel is quoted twice even if it's refused, and how ties fall.
- All the Go and C code, including 12,000 calls at once, and callers that are built with the race detector or from vendored dependencies.

The tests compare the library with two models that rule nothing out, under tariffs in which a larger parcel may cost less. One bills every basket of thousands of small shops. The other bills every parcel, in shops with a dozen titles or with hundreds of offers for each. Both go down the list to find the titles to keep, in shops that refuse parcels for a minimum, for a cap or at random. Searches are also cut short by each limit, and by a storefront that runs out of time or breaks at each question in turn. Two more models say which pages are read, and whether a merge would still save anything when time runs out at each of them. Under a page limit, the answer is compared with the model's for a shop that has only the pages allowed. The Go tests have a model of their own, a title with 100,000 offers, and a list of 60,000 titles that has to stop promptly.

## Where things are
| File | What it has |
|-|-|
| basket.stet | `find`, which ties the rest together, and decides when to read and when to merge |
| src/books.stet, src/storefront.stet | The data, and what's asked of the storefront |
| src/supply.stet, src/quotes.stet, src/bill.stet | Reading offers, remembering quotes, and adding up a basket |
| src/market.stet, src/merge.stet, src/search.stet | The order of sellers, merging parcels, and the branch and bound |
| src/plan.stet, src/repair.stet | Finding a basket that ships, and which titles to keep |
| src/spares.stet | Keeping spare copies from using up the quotes |
| src/budget.stet | The limits |
| src/catalog.stet | What the proofs assume of the storefront |
| src/rival.stet, src/search_proof.stet | The proof that the search misses nothing |
| src/repair_proof.stet | The proof that no title is left out that could be shipped |
| src/rival_proof.stet, src/basket_proof.stet | The proof that its bound holds for all that's on sale |
| tests/ | Made-up shops, the models, and the tests of the limits, the page limit, slow pages, refusals and spare copies |
| test/, slow/ | Scripts that run the Go tests, and build a caller in each way. The gate doesn't run slow/ |
| hosts/go/ | The Go package, its tests, a sample storefront and the demo |
