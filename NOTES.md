# Notes

## Rules that must always hold
1. Each title is bought, unavailable or unshippable, exactly once. It's unavailable only if it has no acceptable copy. It's unshippable only if no basket that ships, from offers read or unread, has it along with the earlier titles that I got.
2. I never get a copy in a worse condition than I asked for, or in an edition that I ruled out.
3. The storefront has accepted and priced each parcel that I'm given. The total is the prices of my books plus its quote for each parcel as it's packed, to the kuruş.
4. No basket of my titles that meets my limits and ships costs less than the lower bound. This and rules 1 and 3 hold however early a search stops.
5. I'm told that my basket is the cheapest only when no offer, read or unread, makes a cheaper one of the same titles that ships.
6. If time runs out while I wait for a further page, and I get a basket, its parcels have already been merged among the offers on the first pages.
7. The storefront is never asked for more pages of a title than the page limit allows.
8. With no page limit, or one that holds back no page, the questions and the result are those of a search that has no such limit.
9. An error never names a title that nobody refused and whose pages didn't run out.
10. No number of calls at once brings my storefront down.

## Other rules
These add to what SPEC.md and README.md say.

### Requests and errors
- Editions are numbered from 1, and an edition limit is an oldest, a newest or both. A copy whose edition isn't given only suits a buyer who has no edition limit.
- Titles are compared exactly, so "Kar" and "kar" are two.
- A negative price, quote, edition or limit, an unknown condition, or a title that isn't UTF-8 ends the call with `ErrAborted`. So does running out of stack, which takes tens of thousands of titles from one seller, or thousands that have to be moved to make room for one.
- Each offer that's read is checked, even if the buyer ruled it out. Those that are too dear to matter may never be read.
- A total of 2^63 - 1 kuruş or more may fail the call, if it's the first basket's or that of the first found that ships, even if another basket is fine. It never makes a title unshippable.
- A refusal is an answer even if the context has ended. From `Offers`, `ErrRefused` is an error like any other. A storefront's panic passes up through `Find`.
- A context has ended once its deadline has passed, even if its `Err` is still nil.

### Choosing a basket
- The first basket has the cheapest acceptable copy of each title. All its parcels are quoted, whatever the limits.
- If it doesn't ship, other copies that have been read are tried before a further page is asked for. That try needn't cover every basket, and counts against the limits. It's made again after each sweep that has doubled the number of pages, counting those that the page limit held back, and when reading ends.
- Going down the list, a title is kept if some basket that ships has it along with every title kept before it. That basket may have later titles too. Just the kept titles are bought, and if there are none, the empty basket is the cheapest.
- In a merge, one seller takes over each parcel whose titles it has, at its cheapest copies, if their extra price is less than that parcel's shipping. A cheaper copy counts as no extra price, so it doesn't offset a dearer one. Two parcels are enough, and one may be its own. Starting from the best basket so far, the merge that ships and saves the most is made, until none saves anything. That's done among the copies that have been read: before the next page once a basket ships, again at the latest when the number of pages has doubled, and when reading ends.
- Among baskets that cost the same, the first that's found is kept, whatever its condition. Among a seller's copies that cost the same, the smaller shop has the first listed.
- Spare copies wait at 20,000 quotes, whatever the limit. While no basket ships, the remaining pages are read before the search goes back to them.
- Titles, and a parcel's copies, are always in the order of the buyer's list, whether in a quote, a basket or an error.

### Pages and limits
- The first pages are those that the first basket needed. Further pages are read in sweeps down the list, with one for each title that still needs one. A title needs none after an empty page, though a short page isn't enough. Nor does it once there's a basket that ships, and its offers are so dear that, with the cheapest copies of the other titles, they'd cost as much as the first such basket.
- When a title reaches the page limit, the others go on for as long as they need pages, from their first pages onward, and even while no basket ships. So a title may get a page that it wouldn't without the page limit, as it also may if another limit stops the search. The lower bound allows for an unread copy that costs as little as its title's last offer that was read, and ships free. If another limit or the context stops the search too, that's the reason given, and an error names the titles whose pages had run out by then.
- Merging counts against the limits, and stops when the context ends. Reading doesn't count, but a search that's stopped asks for no more pages. It returns the cheapest basket that it has priced as a whole, though parcels that it quoted for different baskets might make a cheaper one.
- Where a title's lowest price is 40 to 160 TL and a parcel costs 40 to 80 TL, a dozen titles with hundreds of offers each should get the cheapest basket within the default limits. So should all but a few lists with 200 offers each under README.md's minimums and caps, even if one title's only copy is refused by a seller with no other wanted title. Without that title, those get a basket within 2 s from README.md's slow storefront. A larger shop, or a seller with many similar copies, may reach a limit.
