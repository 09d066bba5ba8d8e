# Reviews

## 2027-01-07, at 64459a8
I called a release build from Go. I found no wrong total, bound or title, no page over the limit, and no panic.
- 60,000 small shops, each with no page limit and limits of 1 to 4, against a model that bills every basket. They had ties, random refusals, odd titles, negative ids and tight limits on quotes, steps and memory.
- Marketplaces with cheap and dear books, and with minimums and caps on some or all sellers. Also 200 identical sellers, more titles than sellers can ship, ids that differ only in their high bits, 3,000 titles, and 1,800 calls in a row with an eye on memory.

### Bugs
**1. A dozen cheap books usually aren't settled within the default limits.**
- Input: `marketplace(seed, 12, 200, 800)` or `fussyMarketplace(seed, 12, 200, 800, int64(seed))` from the Go tests, for seeds 0 to 19, with every offer's price divided by 2 or 4, and `Limits{}`. Shipping is unchanged, at 40 to 80 TL a parcel.
- Right answer: "cheapest", for all but a few. NOTES.md says that a dozen titles with hundreds of offers each should be settled, and README.md says that 99 lists in 100 are, or 96 with refusals, and names no prices. Books that cost less than their delivery are the spec's own case.
- What it did: it stopped at "quote limit" this often.

  | A title's lowest price | Nobody refuses | With minimums and caps |
  |-|-:|-:|
  | 40 to 160 TL, as in the tests | 0 of 20 | 0 of 20 |
  | 20 to 80 TL | 8 of 20 | 11 of 20 |
  | 10 to 40 TL | 18 of 20 | 18 of 20 |

  NOTES.md excuses "a seller with many similar copies", but these are the sellers and copies behind README.md's figures. With no seller having over two copies of a title, 12 of 20 still stop in the last row, with nobody refusing. With one copy each, none does.

  The outcome is honest, but the buyer can pay more. `fussyMarketplace` with seed 6 and prices divided by 4 gives 536,69 TL, where adding `MaxPages: 2` gives 492,96 TL. In that row, a limit of 2, 3 or 5 pages beat no limit in 13 of the 20 lists with refusals, and 6 of those without. `marketplace` with seed 1 gives 485,42 TL, and takes 2.2 million quotes to settle at 468,88 TL.

**2. Under a page limit, a title can get a page that it wouldn't get without one, though no parcel is refused.** This one is slight, since the page is within the limit.
- Input: pages of one offer, 50 TL a parcel, and `Limits{MaxQuotes: 2, MaxPages: 3}`. Sellers 1, 2 and 3 have A at 10, 11 and 12 TL. Seller 8 has poor copies of B at 5 and 6 TL, and sellers 2 and 4 have good ones at 10 and 20 TL. The list is A, and then B in good condition or better.
- Right answer: two pages of A, which is what it gets without `MaxPages`. The ticket says "none gets a page that it wouldn't get today". The third question in NOTES.md admits an exception, but says that it takes a refused parcel.
- What it did: it asked for three pages of A. It happens with the limits on steps and memory too, in 6 of the 240,000 searches under a page limit.

### Known gaps, for the owner to decide
Each is named in NOTES.md or README.md. I tried them, and each leaves a buyer with no basket.
- **One title with no acceptable copy on its pages fails the whole list.** With `MaxPages: 1`, A and B on sale, and C wanted in good condition with only one poor copy, the call fails. So did 8 of 40 made-up lists (12 titles of 200 offers) that wanted everything like new. The ticket says that the search goes on and returns a basket.
- **That error names the wrong titles.** It reads `page limit, with no parcel accepted for ["A" "B"]`, though no quote was asked for and C is the trouble. README.md's sample says to offer a search without those titles, which drops the two good books and fails again.
- **Under a page limit, refusals fail the whole list.** Twelve titles of 200 offers, plus one whose only copy is refused, fail at limits of 1, 3 and 10, and get a basket at 11, which spares no page. If every seller has a 150 TL minimum, and the lowest prices are 20 to 60 TL, all 6 lists that I tried fail at a limit of 1. They all get a basket without it.
- **The default quote limit can fail a list that ships in full,** and not only one with an unshippable title, as README.md suggests. Take a seller with a 150 TL minimum and a cap of four books. It has the last title's only copy, at 20 TL, and two copies of each of the other eleven: at 25 and 26 TL for the first seven, and 45 and 46 TL for the last four. Each of the eleven also has a seller of its own, at 20 TL. The call fails, though that copy ships with any three of the dear titles. With a 300 TL minimum everywhere, 2 of 6 lists of cheap books (12 titles of 30 offers) failed too, with no titles in the error. A higher limit bought all twelve.
- **A small seller is enough to use up the quotes on unshippable titles.** If the only seller has two copies of each of twelve titles, and a cap of three books, the call fails at the default limit. The rules give the first three titles.
