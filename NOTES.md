# Notes

## Open questions about the spec
None.

## Rules that must always hold
1. I get each title that can be had exactly once, and I'm told of each that can't.
2. I never get a copy in a worse condition than I asked for, or in an edition that I ruled out.
3. The total is the prices of my books plus the storefront's quote for each parcel as it's packed, to the kuruş.
4. No basket that meets my limits costs less than the lower bound. This and rule 3 hold however early a search stops.
5. I'm told that my basket is the cheapest only when no offer, read or unread, makes a cheaper one.
6. If time runs out while I wait for a further page, my parcels have already been merged among the offers on the first pages.

## Other rules
- Each seller sends one parcel, and for now can't refuse one. The largest int64 won't do as a refusal: in the first basket it fails the call, even if another basket is fine.
- A negative quote is refused, so a coupon can't be one. Book prices could otherwise rule nothing out.
- Editions are numbered from 1. An edition limit is an oldest, a newest or both.
- A copy whose edition isn't given only suits a buyer who has no edition limit.
- A list is refused if it names a title twice, or if a title's oldest edition is after its newest.
- A search fails if the offers that it reads are out of price order, or have a listing twice. That includes a listing under two wanted titles, as an omnibus would be. Offers that are too dear to matter may never be read, and so aren't checked.
- A negative price, quote, edition or limit, an unknown condition, or a title that isn't UTF-8 ends the call with `ErrAborted`. So does running out of stack, which takes tens of thousands of titles from one seller.
- A parcel's copies are quoted and returned in the order of the buyer's list.
- The first basket has the cheapest acceptable copy of each title. It's always quoted, whatever the limits. The call fails if the context ends before that, or if that basket's total is 2^63 - 1 kuruş or more.
- The first pages are those that the first basket needed, and any other is a further page. Further pages are read in turns, one for each title that still needs one, in the order of the list. A title needs none once its offers end, or cost more than its cheapest acceptable copy by all the first basket's shipping.
- In a merge, one seller takes over each parcel whose titles it has, at its cheapest copies, if their extra price is less than that parcel's shipping. Two parcels are enough, and one may be its own. The merge that saves the most is made, until none saves anything.
- Parcels are merged among the copies that have been read: before the first further page, again at the latest when the number of pages read has doubled, and when reading ends. Each time starts from the best basket so far.
- Merging counts against the limits, and stops when the context ends. Reading offers doesn't count, but a search that reaches a limit asks for no more pages.
- A dozen titles with hundreds of offers each should be settled within the default limits. A larger shop, or a seller with many similar copies, may reach a limit and say so.
- A stopped search returns the cheapest basket that it has priced as a whole. Parcels that it quoted for different baskets might make a cheaper one.
- A storefront's error fails the call even if there's a basket already, unless the context has ended too. A context has ended once its deadline has passed, even if its `Err` is still nil.
- A storefront's panic passes up through `Find`.
- Among baskets that cost the same, the first that's found is kept. A better condition doesn't break a tie.
