# basket

This library finds the cheapest basket of used books, shipping included, for a storefront written in Go.

You give it a buyer's titles, each with limits on condition and edition. It reads your offers in price order, and asks you to quote whole parcels, so it works with free-shipping deals, minimum orders and any other tariff. It returns the best basket that it found, a lower bound on the cost, and the titles that can't be had or can't be shipped. Money is in whole kuruş.

## Find a basket
You need Stet, Go 1.24 or later, and a C compiler for cgo. Run this in the library's folder to build it, which takes about a minute:

    stet release basket.stet --lib c -o hosts/go/lib

Then make a module for your storefront, and point it at the Go package:

```sh
library=$PWD/hosts/go
mkdir ../storefront
cd ../storefront
go mod init storefront
go mod edit -require basket@v0.0.0 -replace basket="$library"
```

A storefront has two methods, one for offers and one for shipping. Save this one as main.go:

```go
package main

import (
	"context"
	"errors"
	"fmt"
	"log"
	"time"

	"basket"
)

// store has each title's offers, cheapest first.
type store map[string][]basket.Offer

// Offers returns a page of any size, leaving out the first skip offers. An empty page ends them.
func (s store) Offers(_ context.Context, title string, skip int) ([]basket.Offer, error) {
	rest := s[title][skip:]
	return rest[:min(20, len(rest))], nil
}

// Quote returns what a seller charges to ship exactly these copies together.
func (s store) Quote(_ context.Context, seller int64, copies []basket.Offer) (basket.Kurus, error) {
	var worth basket.Kurus
	for _, offer := range copies {
		worth += offer.Price
	}
	if seller == 4 && worth < 100_00 {
		return 0, basket.ErrRefused // This seller has a minimum order.
	}
	if worth >= 150_00 {
		return 0, nil
	}
	return 50_00, nil
}

func main() {
	books := store{
		"Huzur": {
			{Listing: 1, Seller: 1, Price: 20_00, Condition: basket.Poor},
			{Listing: 2, Seller: 1, Price: 60_00, Condition: basket.Good},
			{Listing: 3, Seller: 3, Price: 85_00, Condition: basket.VeryGood},
		},
		"Kar": {
			{Listing: 4, Seller: 2, Price: 45_00, Condition: basket.Fair, Edition: 3},
			{Listing: 5, Seller: 3, Price: 70_50, Condition: basket.Good, Edition: 2},
		},
		"Yaban": {{Listing: 6, Seller: 4, Price: 30_00, Condition: basket.Good}},
	}
	wants := []basket.Want{
		{Title: "Huzur", WorstCondition: basket.Good},
		{Title: "Kar", OldestEdition: 2},
		{Title: "Yaban"},
		{Title: "Aylak Adam"},
	}

	ctx, cancel := context.WithTimeout(context.Background(), 2*time.Second)
	defer cancel()
	found, err := basket.Find(ctx, books, wants, basket.Limits{})
	var stopped *basket.StoppedError
	if errors.As(err, &stopped) {
		log.Fatalf("Stopped (%s), with %q in the way", stopped.Reason, stopped.Titles)
	} else if err != nil {
		log.Fatal(err)
	}

	for _, bought := range found.Purchases {
		fmt.Printf("%s from seller %d: %v\n", bought.Title, bought.Offer.Seller, bought.Offer.Price)
	}
	for _, parcel := range found.Parcels {
		fmt.Printf("Shipping from seller %d: %v\n", parcel.Seller, parcel.Shipping)
	}
	fmt.Printf("Unavailable: %q\nUnshippable: %q\n", found.Unavailable, found.Unshippable)
	fmt.Printf("Total: %v (%s)\n", found.Total, found.Outcome)
}
```

Run it with `go run .`, and it prints:

```text
Huzur from seller 3: 85,00 TL
Kar from seller 3: 70,50 TL
Shipping from seller 3: 0,00 TL
Unavailable: ["Aylak Adam"]
Unshippable: ["Yaban"]
Total: 155,50 TL (cheapest)
```

Seller 3's copies are dearer, but together they ship free. Nobody has Aylak Adam, and the only Yaban is below its seller's minimum. There's a larger demo in hosts/go/cmd/demo.

## What a caller has to know
### Your storefront
- Your answers have to agree with each other until `Find` returns, so read from one snapshot. The call fails if it reads offers out of price order, or the same listing twice, even under two titles.
- No price or quote may be negative, so a coupon can't be a quote. A value that's out of range ends the call with `ErrAborted`.
- An error from your methods fails the call even if there's a basket already, unless the context has ended too.
- Your methods run on the goroutine that called `Find`, and no parcel is quoted twice in a call.
- If you vendor your dependencies, build the library first, and run `go mod vendor` again after each new build of it.

### Refused parcels
Each seller sends one parcel. To refuse it, return `basket.ErrRefused` from `Quote`, wrapped if you like. A refusal is about exactly those copies, and counts as a quote.

A basket *ships* if none of its parcels is refused. If no such basket has every title, earlier titles in the list win, whatever they cost, and the others are `Unshippable`. Before a title is left out, every offer of every title is read, and each parcel that could hold it is quoted. So the call may fail at a limit or a deadline if pages are slow, if a large seller refuses the only copy, or if thousands of titles are refused.

### Limits
A field of `Limits` that's zero has its default.

| Field | Default | What it limits |
|-|-|-|
| `MaxQuotes` | 50,000 | The quotes that are asked for. It's raised to the number of titles that can be had. |
| `MaxSteps` | A billion | The search's own work, at a few nanoseconds a step |
| `MaxBytes` | 64 MiB | Roughly the memory for one search, apart from the offers themselves |
| `MaxPages` | No limit | The pages of any one title, counting the first and an empty one |

A search that reaches a limit, or whose context ends, still returns its best basket. `Outcome` then says what stopped it, and `Total - LowerBound` is the most that the buyer could be overpaying.

If it's stopped before it knows which titles to keep and has a basket of them that ships, the call fails with a `*StoppedError`. Its `Reason` says what stopped it, and its `Titles` are those in the way, if any, so you can offer a search without them. Each was in a refused parcel and in no accepted one, unless `OutOfPages` is true.

Under a page limit, the search goes on to the best basket of the copies that it has read. The lower bound still covers the unread offers, so the outcome is "cheapest" if they're too dear to matter, and otherwise "page limit". **A page limit can also fail the call,** in two ways, since a title is never left out on a guess:
- A title's pages run out before an acceptable copy or an empty page. The error names all such titles, `OutOfPages` is true, and no quote is asked for.
- No basket of the copies that were read ships with every title, and some title's pages ran out before its empty one.

### Cheap books and spare copies
The search rules baskets out by their books' prices, so it often reaches the quote limit when books cost less than their delivery. A seller's spare copies of a title make that worse, since any mix of them might ship free. So after 20,000 quotes, it searches a smaller shop, which has only each seller's cheapest acceptable copy of each title, and then goes back to the spares.

**A basket returned at the default quote limit costs no more than that smaller shop's cheapest basket of the same titles,** provided that 25,000 quotes are enough to finish searching that shop. Under a page limit, that's among the copies that were read. There's one exception. If over half the quotes go on showing that a title can't be shipped, the buyer still gets the best basket found, with "quote limit", though it may cost more.

### Many calls at once
Any number of goroutines may call `Find`. While no more than 5,000 calls are under way, none waits for another. Beyond that a call may wait for a slot, and if its context ends first, it fails promptly as out of time, with no titles.
- Each running search holds a thread, so the system has to allow 5,000 more of those. The package raises Go's own limit by 10,000 as it loads.
- Your methods may call `Find` on their own goroutine. Such calls have slots of their own, on up to about 1,700 more threads. If a method waits for a `Find` on another goroutine, give that a deadline, since it may be in line behind the call that's waiting for it.

## What's proved
These hold of any basket that's returned, however early the search stopped. They're claims on `find` in basket.stet.
- Each title is bought, unavailable or unshippable, exactly once, and nothing else is bought. It's called unavailable exactly when the storefront has no acceptable copy of it.
- A title is unshippable only if no basket that ships has it along with the earlier titles that were bought. That covers the offers that were never read, and baskets of any cost.
- Each copy that's bought is one of the storefront's offers for that title, and meets the buyer's limits on condition and edition.
- Each seller's copies are in one parcel, which the storefront accepts, and whose shipping is its quote for just those copies. The total is exactly the prices plus that shipping.
- No basket of the same titles that meets the buyer's limits and ships costs less than the lower bound. That covers the offers that were never read, and the parcels that were never quoted.
- A basket is called cheapest exactly when its total equals the lower bound.
- A list that names a title twice, or whose oldest edition is after its newest, gets no basket.

These hold of calls that fail too.
- The storefront is never asked for more pages of a title than the limit. With no page limit, neither a basket nor an error gives "page limit" as its reason.
- A `StoppedError` names a title only if the storefront refused a parcel with a copy of it, or was asked for as many of its pages as the limit allows. It says which.
- If a parcel of the cheapest copies is refused, the search tries other copies that it has read before it asks for another page. Once it has a basket that ships, it runs its step of merging parcels before it asks for another. Only that order is proved, by claims on `find_plan` and `improve`.

The proofs have four limits.
- **They take the storefront at its word,** as src/catalog.stet spells out. Its pages have to come from one list for each title, in price order, with an empty page only at the end, and each parcel has to have one answer. If a cheap offer hides behind dear ones that aren't read, nothing notices.
- **A basket has one parcel from each seller,** with its copies in the order of the buyer's list. Other ways to pack it aren't compared.
- **They don't promise a basket, or a cheap one.** A call may fail at a limit even though every title could be shipped. Unless a basket is called cheapest, nothing is proved about how far above the lower bound it is.
- **They end at the Stet function.** The Go and C code is only tested.

## What's checked on every call
- The offers that are read are in price order and repeat no listing, so one copy can't be bought for two titles.
- Each number from the caller is in its range, and the total fits in 64 bits.
- The first basket that ships has only copies that were read. A search that isn't stopped, and that lacks no page that could matter, ends with a total that equals the bound. If either were false, the call would end with `ErrAborted`.

## What's only tested
- A fair request gets a basket. Where titles start at 40 to 160 TL, a dozen nearly always get the cheapest within the default limits, with up to 500 offers of each, or 200 where sellers refuse parcels.
- The rule on spare copies holds.
- A stopped search keeps to its limits on quotes, steps and memory. It returns the best basket that it found, or fails with just the right titles, and gives the right reason.
- Merging goes on until no merge saves anything, and is done again as pages are read. Further pages are spread evenly over the titles, and go no further than they could matter.
- A page limit changes nothing unless it holds back a page, gives the best basket of the copies that were read, and fails a call only in the two ways above.
- A storefront's error fails the call, no parcel is quoted twice, and a tie goes to the basket that was found first.
- The Go package works with 12,000 calls at once, under the race detector and from vendored dependencies.

Most of these are compared with slow models that rule nothing out, in thousands of made-up shops, with searches cut short by each limit and at each question.

## Measurements
These are from made-up marketplaces in which **a title's lowest price is 40 to 160 TL, and a parcel costs 40 to 80 TL,** plus up to 5 TL a book. Each has a few large sellers, with up to ten or so copies of each title at 500 offers. Unless it says otherwise, a figure is for the default limits and a storefront in memory.

| Titles | Offers of each | Sellers | Quotes | Time | Outcome |
|-:|-:|-:|-:|-:|-|
| 12 | 30 | 200 | 250 | 0.1 s | cheapest |
| 12 | 3 | 1 | 50,000 | 1 s | quote limit, 7% above the bound |
| 12 | 500 | 2,000 | 2,000 to 50,000 | 0.2 to 6 s | cheapest, or for 1 list in 12, quote limit and up to 6% above the bound |
| 12 | 2,000 | 8,000 | 10,000 | 4 s | step limit, up to 6% above the bound |
| 12 | 5,000 | 20,000 | 30 | 0.3 s | step limit, about 10% above the bound |
| 16 | 30 | 200 | 400 | 3 s | cheapest |
| 20 | 30 | 200 | 400 | 5 s | memory limit, 5% above the bound |

A billion steps take a few seconds, or most of a minute for a list of 50,000 titles. Each call to your storefront costs about 20 µs on top of its own work.

The other figures are for 12 titles of 200 offers from 800 sellers, in pages of 20. Where sellers have minimums and caps, a third have a 150 TL minimum, and a third ship three books at most.

**Cheaper books** reach the quote limit more often. Every list here took under 5 s, and its smaller shop took under 20,000 quotes.

| A title's lowest price | Cheapest, if nobody refuses | Cheapest, with minimums and caps | The rest stop at the quote limit |
|-|-:|-:|-|
| 40 to 160 TL | 99 of 100 | 97 of 100 | up to 6% above the bound |
| 20 to 80 TL | 12 of 20 | 9 of 20 | up to 15% above the bound |
| 10 to 40 TL | 2 of 20 | 2 of 20 | about 25% above the bound, and up to 44% |

**A large seller with a cap** has to be asked about each parcel that could be cheaper. Where the largest seller had the cap, 5 lists of 60 needed 49,000 to 800,000 quotes from it alone. Adding a title whose only copy is refused, by a seller with nothing else, changed the outcome of none of 60 lists.

**A slow storefront** still gets a good basket. With pages that take 20 ms and a 2 s deadline, eight lists ended with two to four parcels, 1 to 7% above the cheapest basket. With minimums, caps and quotes that take 2 ms as well, they ended with two to five parcels, 1 to 8% above it.

**A page limit** costs the buyer little. These are the averages of 40 lists.

| `MaxPages` | Pages | Above the cheapest basket | Above the bound | Outcome |
|-:|-:|-:|-:|-|
| 0 | 132 | 0% | 0% | cheapest |
| 1 | 12 | 4.9% | 25% | page limit |
| 2 | 24 | 1.2% | 20% | page limit |
| 3 | 36 | 0.1% | 17% | page limit |

## Changing the library
AGENTS.md says where the code and the tests are, and how to run them. NOTES.md has the finer rules.
