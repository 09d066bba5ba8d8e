# Reviews

## 2027-01-07, at 64459a8
I called a release build from Go. I found no wrong total, bound or title, no page over the limit, and no panic.
- 60,000 small shops, each with no page limit and limits of 1 to 4, against a model that bills every basket. They had ties, random refusals, odd titles, negative ids and tight limits on quotes, steps and memory.
- Marketplaces with cheap and dear books, and with minimums and caps on some or all sellers. Also 200 identical sellers, more titles than sellers can ship, ids that differ only in their high bits, 3,000 titles, and 1,800 calls in a row with an eye on memory.

### Bugs
**1. A dozen cheap books usually aren't settled within the default limits.**
- Input: `marketplace(seed, 12, 200, 800)` or `fussyMarketplace(seed, 12, 200, 800, int64(seed))` from the Go tests, for seeds 0 to 19, with every offer's price divided by 2 or 4, and `Limits{}`. Shipping is unchanged, at 40 to 80 TL a parcel.
- Right answer: "cheapest", for all but a few. NOTES.md says that a dozen titles with hundreds of offers each should be settled, and README.md says that 99 lists in 100 are, or 96 with refusals, and names no prices. Books that cost less than their delivery are the spec's own case.
- What it did: it stopped at "quote limit" this often.

  | A title's lowest price | Nobody refuses | With minimums and caps |
  |-|-:|-:|
  | 40 to 160 TL, as in the tests | 0 of 20 | 0 of 20 |
  | 20 to 80 TL | 8 of 20 | 11 of 20 |
  | 10 to 40 TL | 18 of 20 | 18 of 20 |

  NOTES.md excuses "a seller with many similar copies", but these are the sellers and copies behind README.md's figures. With no seller having over two copies of a title, 12 of 20 still stop in the last row, with nobody refusing. With one copy each, none does.

  The outcome is honest, but the buyer can pay more. `fussyMarketplace` with seed 6 and prices divided by 4 gives 536,69 TL, where adding `MaxPages: 2` gives 492,96 TL. In that row, a limit of 2, 3 or 5 pages beat no limit in 13 of the 20 lists with refusals, and 6 of those without. `marketplace` with seed 1 gives 485,42 TL, and takes 2.2 million quotes to settle at 468,88 TL.

**2. Under a page limit, a title can get a page that it wouldn't get without one, though no parcel is refused.** This one is slight, since the page is within the limit.
- Input: pages of one offer, 50 TL a parcel, and `Limits{MaxQuotes: 2, MaxPages: 3}`. Sellers 1, 2 and 3 have A at 10, 11 and 12 TL. Seller 8 has poor copies of B at 5 and 6 TL, and sellers 2 and 4 have good ones at 10 and 20 TL. The list is A, and then B in good condition or better.
- Right answer: two pages of A, which is what it gets without `MaxPages`. The ticket says "none gets a page that it wouldn't get today". The third question in NOTES.md admits an exception, but says that it takes a refused parcel.
- What it did: it asked for three pages of A. It happens with the limits on steps and memory too, in 6 of the 240,000 searches under a page limit.

### Known gaps, for the owner to decide
Each is named in NOTES.md or README.md. I tried them, and each leaves a buyer with no basket.
- **One title with no acceptable copy on its pages fails the whole list.** With `MaxPages: 1`, A and B on sale, and C wanted in good condition with only one poor copy, the call fails. So did 8 of 40 made-up lists (12 titles of 200 offers) that wanted everything like new. The ticket says that the search goes on and returns a basket.
- **That error names the wrong titles.** It reads `page limit, with no parcel accepted for ["A" "B"]`, though no quote was asked for and C is the trouble. README.md's sample says to offer a search without those titles, which drops the two good books and fails again.
- **Under a page limit, refusals fail the whole list.** Twelve titles of 200 offers, plus one whose only copy is refused, fail at limits of 1, 3 and 10, and get a basket at 11, which spares no page. If every seller has a 150 TL minimum, and the lowest prices are 20 to 60 TL, all 6 lists that I tried fail at a limit of 1. They all get a basket without it.
- **The default quote limit can fail a list that ships in full,** and not only one with an unshippable title, as README.md suggests. Take a seller with a 150 TL minimum and a cap of four books. It has the last title's only copy, at 20 TL, and two copies of each of the other eleven: at 25 and 26 TL for the first seven, and 45 and 46 TL for the last four. Each of the eleven also has a seller of its own, at 20 TL. The call fails, though that copy ships with any three of the dear titles. With a 300 TL minimum everywhere, 2 of 6 lists of cheap books (12 titles of 30 offers) failed too, with no titles in the error. A higher limit bought all twelve.
- **A small seller is enough to use up the quotes on unshippable titles.** If the only seller has two copies of each of twelve titles, and a cap of three books, the call fails at the default limit. The rules give the first three titles.

## 2027-01-07, second review, at a6a3426
The code is the same as above, so those bugs are still open. I called a release build from Go 1.26, and looked mostly at the Go package, the clock and the gaps that weren't tried above. I found no wrong total, bound or title from a storefront that keeps to one snapshot.
- Thousands of calls at once, calls beside busy goroutines, and 4,800 calls with a cancel at a random moment, from a storefront that overwrites its slices. Builds with `-race`, without optimization, and from a vendor folder.
- 100,000 small shops with prices and quotes from zero to 2^63 - 1, refusals and page limits, against a model with big integers.
- The same 40 lists reversed, with pages of 1 and of 1,000, and under rising quote limits. A dozen titles with 100 to 900 offers each, from 20 to 50,000 sellers, or with a seller for each copy. All 52 of those were settled.
- 1,200 lists with refusals under the 2 s deadline in NOTES.md, including cheap books and "like new". All got a basket.
- Memory. A process that reached the 64 MiB limit peaked at 70 to 100 MiB, and 20,000 aborted calls leaked nothing.

### Bugs
**1. Ten thousand calls that are waiting on the storefront kill the whole process.**
- Input: 10,000 goroutines each call `Find` with `smallShop()` and `twoTitles` from the Go tests, `Limits{}` and a 10 s deadline. `Offers` sleeps for 2 s, as a database might at the start of term.
- Right answer: 190,67 TL for each, or at worst an error. README.md and the comment on `Find` say that any number of goroutines may call at once.
- What it did: `runtime: program exceeds 10000-thread limit` and `fatal error: thread exhaustion`, which `recover` can't catch. With 9,000 calls, all got their baskets, and the process still had 9,009 threads afterward. The same 10,000 goroutines, calling `Offers` without `Find`, need 7 threads.

**2. In a program that's built with `-race`, a search that's stopped without a basket kills the process.**
- Input: a shop with one poor copy of A, and a list of just A. Call `Find` with a context that's already canceled. Or ask for A in good condition, with `MaxPages: 1`. Build the caller with `go build -race`.
- Right answer: a `*StoppedError`, as a plain build gives: `basket: context canceled`, or `basket: page limit`.
- What it did: `fatal error: checkptr: misaligned pointer conversion`, at convert.go:64, called from find.go:92. `go test -race .` in hosts/go dies the same way. So a storefront can't run its own tests of timeouts or limits under the race detector. With `-gcflags=all=-d=checkptr=0` added, my 4,800 calls passed, and no race was reported.

**3. A merge that saves money isn't made, if the new seller is cheaper for one book of a parcel and dearer for others.** This one is slight, since it only shows in a search that's stopped.
- Input: pages of three offers, 50 TL a parcel, and a context that ends when the ninth page is asked for. The list is A, B, C and D.

  | Title | Sellers | Prices in TL |
  |-|-|-|
  | A | 3, 2, 1 | 10, 11, 40 |
  | B | 1, 4, 5, 2 | 10, 11, 12, 35 |
  | C | 6, 1, 7, 2 | 10, 11, 12, 36 |
  | D | 2 | 10 |

- Right answer: all four from seller 2, for 142,00 TL. Every offer has been read, and a merge is due, since the pages have doubled. Seller 2 has the titles of seller 1's parcel for 82 TL against 61 TL. That extra price of 21 TL is less than the parcel's shipping, so NOTES.md says that it takes them over.
- What it did: it returned A, B and C from seller 1 and D from seller 2, for 171,00 TL, "out of time". With seller 2's C at 35,99 TL it does merge, for 141,99 TL. The tests' model of a merge leaves out the saving on A too, so they can't see this. If that's what "extra price" was meant to say, NOTES.md should say so.

### Known gaps, for the owner to decide
All but the last are named in NOTES.md or README.md.
- **One unshippable title fails the whole list under a deadline.** Take README.md's slow storefront, with pages of 20 ms, quotes of 2 ms and 2 s in all, and twelve titles of 200 offers from sellers with minimums and caps. Add a last title whose only copy is refused. All 20 lists failed, though the other twelve titles ship. The error does name that title.
- **When time runs out at a page, a cheaper seller that's already been read may not have been tried.** The only title is at seller 1 for 10 TL plus 50 TL, and at seller 2 for 11 TL with free shipping. If time runs out at the second page, the buyer pays 60,00 TL. With the slow storefront and no refusals, `MaxPages: 2` beat no limit in 30 of 40 lists, at 1.6% above the cheapest basket against 3.7%. With a seller for each copy it won all 40, at 0% against 7.8%.
- **An error from one small seller's quote loses the basket.** With 12 titles of 200 offers, and `Quote` failing for just seller 400 of 800, 16 of 40 lists failed. None of their cheapest baskets used that seller.
- **One odd listing fails the list, even if it's far too dear to buy.** Seller 1 has A and B at 10 TL each, and a 500 TL omnibus is listed under both: `ErrRepeatedListing`. A 900 TL copy with an unknown condition, behind a sound one at 10 TL, gives `basket: the library stopped: Where at the boundary`, which names no listing, title or field.
- **A copy that sells between two pages can make a title "unavailable", with no warning.** A has 20 poor copies and then a good one, and the buyer wants a good one. If a poor copy sells after the first page of 20, A is called unavailable, with "cheapest". If one is listed instead, the call fails. README.md does say to read from one snapshot.
- **A seller with a cap is never asked for two parcels.** The only seller has four titles at 10 TL, a cap of three books and a fee of 50 TL. The fourth is called unshippable. If another seller has it at 400 TL, with the same fee, the answer is 530,00 TL, "cheapest", where two parcels from the first would cost 140,00 TL.
- **A caller that vendors its modules can't build.** With the `replace` line from README.md, `go run .` works. After `go mod vendor` it fails with `lib/basket.h: No such file or directory`.
