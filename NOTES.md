# Notes

## Open questions about the spec
- How slow is a page of offers? We take pages to be quick, and read every offer that could matter before improving on the first basket. A deadline that comes during that reading leaves the buyer with up to a parcel for each title. The alternative is to merge parcels from the first pages, and then read on.

## Rules that must always hold
1. I get each title that can be had exactly once, and I'm told of each that can't.
2. I never get a copy in a worse condition than I asked for, or in an edition that I ruled out.
3. The total is the prices of my books plus the storefront's quote for each parcel as it's packed, to the kuruş.
4. No basket that meets my limits costs less than the lower bound.
5. If I'm told that my basket is the cheapest, there's no cheaper one.

## Other rules
- Each seller sends one parcel, and for now can't refuse one. The largest int64 won't do as a refusal: in the first basket it fails the call, even if another basket is fine.
- A negative quote is refused, so a coupon can't be one. Book prices could otherwise rule nothing out.
- Editions are numbered from 1. An edition limit is an oldest, a newest or both.
- A copy whose edition isn't given only suits a buyer who has no edition limit.
- A list is refused if it names a title twice, or if a title's oldest edition is after its newest.
- A search fails if the offers that it reads are out of price order, or have a listing twice. That includes a listing under two wanted titles, as an omnibus would be. Offers that are too dear to matter may never be read, and so aren't checked.
- A negative price, quote, edition or limit, an unknown condition, or a title that isn't UTF-8 ends the call with `ErrAborted`. So does running out of stack, which takes tens of thousands of titles from one seller.
- A parcel's copies are quoted and returned in the order of the buyer's list.
- The first basket has the cheapest acceptable copy of each title. It's always quoted, whatever the limits. The call fails if the context ends before that, or if that basket's total is 2^63 - 1 kuruş or more.
- The limits don't cover reading offers. Only the context stops that.
- A dozen titles with hundreds of offers each should be settled within the default limits. A larger shop, or a seller with many similar copies, may reach a limit and say so.
- A stopped search returns the cheapest basket that it has priced as a whole. Parcels that it quoted for different baskets might make a cheaper one.
- A storefront's error fails the call even if there's a basket already, unless the context has ended too. A context has ended once its deadline has passed, even if its `Err` is still nil.
- A storefront's panic passes up through `Find`.
- Among baskets that cost the same, the first that's found is kept. A better condition doesn't break a tie.
