# Notes

## Rules that must always hold
1. Each title is bought, unavailable or unshippable, exactly once. It's unavailable only if it has no acceptable copy. It's unshippable only if no basket that ships, from offers read or unread, has it along with the earlier titles that I got.
2. I never get a copy in a worse condition than I asked for, or in an edition that I ruled out.
3. The storefront has accepted and priced each parcel that I'm given. The total is the prices of my books plus its quote for each parcel as it's packed, to the kuruş.
4. No basket of my titles that meets my limits and ships costs less than the lower bound. This and rules 1 and 3 hold however early a search stops.
5. I'm told that my basket is the cheapest only when no offer, read or unread, makes a cheaper one of the same titles that ships.
6. If time runs out while I wait for a further page, and I get a basket, its parcels have already been merged among the offers on the first pages.
7. The storefront is never asked for more pages of a title than the page limit allows.
8. With no page limit, or one that holds back no page, the questions and the result are those of a search that has no such limit.
9. An error never names a title that nobody refused and whose pages didn't run out.
10. No number of calls at once brings my storefront down.

## Other rules
- Each seller sends one parcel, and may refuse it. A refusal says nothing about any other parcel, larger or smaller. It counts as a quote, and isn't asked for again. A basket ships if none of its parcels is refused.
- In Go, a refusal is `ErrRefused`, or an error that wraps it, from `Quote`. It's an answer even if the context has ended. From `Offers` it's an error like any other.
- Going down the list, a title is kept if some basket that ships has it along with every title kept before it. That basket may have later titles too. So earlier titles win, whatever they cost.
- Just the kept titles are bought. The others that have an acceptable copy are unshippable, in list order. If none is kept, the empty basket is the cheapest.
- If a limit or the context stops a search before it knows the kept titles and has a basket of them that ships, the call fails. The error says what stopped it.
- Whatever stopped the search, the error names just the titles that are in the way, in list order, and says which of two kinds they are. Either their pages ran out before an acceptable copy or an empty page, or they were in a refused parcel and in no accepted one. There may be none.
- A negative quote is refused, so a coupon can't be one. Book prices could otherwise rule nothing out.
- Editions are numbered from 1. An edition limit is an oldest, a newest or both.
- A copy whose edition isn't given only suits a buyer who has no edition limit.
- A list is refused if it names a title twice, or if a title's oldest edition is after its newest.
- A search fails if the offers that it reads are out of price order, or have a listing twice. That includes a listing under two wanted titles, as an omnibus would be. Offers that are too dear to matter may never be read, and so aren't checked.
- A negative price, quote, edition or limit, an unknown condition, or a title that isn't UTF-8 ends the call with `ErrAborted`. So does running out of stack, which takes tens of thousands of titles from one seller, or thousands that have to be moved to make room for one.
- A parcel's copies are quoted and returned in the order of the buyer's list.
- The first basket has the cheapest acceptable copy of each title. All its parcels are quoted, whatever the limits.
- If the first basket doesn't ship, other copies that have been read are tried before a further page is asked for. That try needn't cover every basket, and counts against the limits. It's made again after each turn of pages that has doubled their number, counting those that the page limit held back, and when reading ends.
- Any offer might get a parcel accepted, so every offer of every title is read before a title is called unshippable.
- A total of 2^63 - 1 kuruş or more may fail the call, if it's the first basket's or that of the first found that ships, even if another basket is fine. It never makes a title unshippable.
- The first pages are those that the first basket needed, and any other is a further page. Further pages are read in turns, one for each title that still needs one, in the order of the list. A title needs none once its offers end. Nor does it once there's a basket that ships, and its offers are so dear that, with the cheapest copies of the other titles, they'd cost as much as the first such basket.
- The page limit is for each title, and zero means none. Every page that's asked for counts, including a first page and an empty one. A title that has had its pages gets no more, and the others go on in turn for as long as they need pages.
- The others go on even while no basket ships. That can give a title a page that it wouldn't get without the page limit, and so can another limit's stopping the search. Both are fine within the page limit.
- The page limit may fail a call, since a title is never called unavailable or unshippable on a guess.
- The page limit doesn't stop a search, which finds the cheapest basket of the copies that it has read. An unread copy may cost as little as its title's last offer that was read, and ship free, so the lower bound allows for that. If the bound is then below the total, the outcome is "page limit", unless another limit or the context stopped the search.
- If a title has had its pages with no acceptable copy and no empty page, the later titles' first pages are still read, within the limit. The call then fails with "page limit", and asks for no quote. If time runs out first, it fails as out of time, and names the titles whose pages had run out by then. A short page doesn't show that the offers have ended.
- If the page limit holds back a page, and no basket of the copies that were read ships with every title that has an acceptable copy, the call fails with "page limit".
- In a merge, one seller takes over each parcel whose titles it has, at its cheapest copies, if their extra price is less than that parcel's shipping. A cheaper copy counts as no extra price, so it doesn't offset a dearer one. Two parcels are enough, and one may be its own. The merge that saves the most is made, until none saves anything. One whose parcel is refused isn't made.
- Parcels are merged among the copies that have been read: before the next page once a basket ships, again at the latest when the number of pages read has doubled, and when reading ends. Each time starts from the best basket so far.
- Merging counts against the limits, and stops when the context ends. Reading offers doesn't count, but a search that reaches its limit on quotes, steps or memory asks for no more pages.
- A seller's acceptable copies of a title are spares, but for the cheapest, or the first listed of those that tie. The smaller shop is the one with no spares. A basket returned at the default quote limit costs no more than the smaller shop's cheapest of the same titles, provided that half the quotes would settle that shop. Under a page limit, that's among the copies that were read. There's one exception. If over half the quotes go on showing that a title can't be shipped, the buyer still gets the best basket found, with "quote limit", though it may cost more.
- Spares wait once 20,000 quotes have been asked for, whatever the limit. The search then does the smaller shop, and goes back to the spares with the quotes that are left. While no basket ships, it reads the remaining pages before it goes back to them.
- The next rule's figures hold where a title's lowest price is 40 to 160 TL, and a parcel costs 40 to 80 TL. At half those prices about half the lists reach the quote limit, and at a quarter about nine in ten do. They still get a basket, under the rule on spares.
- A dozen titles with hundreds of offers each should be settled within the default limits. So should a dozen with 200 offers each where a third of the sellers have a 150 TL minimum and a third ship three books at most, even if one title's only copy is refused by a seller with no other wanted title. Without that title they get a basket within 2 s, with pages of 20 that take 20 ms and quotes that take 2 ms. A few such lists may reach the quote limit, since a large seller with a cap has to be asked about each parcel that could be cheaper. A larger shop, or a seller with many similar copies, may reach a limit too. The outcome says so.
- A search that's stopped after it has a basket returns the cheapest that it has priced as a whole. Parcels that it quoted for different baskets might make a cheaper one.
- A storefront's error fails the call even if there's a basket already, unless the context has ended too. A context has ended once its deadline has passed, even if its `Err` is still nil.
- While no more than 5,000 calls are under way, none waits for another. Beyond that a call may wait its turn. If its context ends first, it fails promptly as out of time, with no titles.
- A storefront's panic passes up through `Find`.
- Among baskets that cost the same, the first that's found is kept. A better condition doesn't break a tie.
