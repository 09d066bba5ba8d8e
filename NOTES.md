# Notes

## Open questions about the spec
- May a seller's books be split into two parcels when that's cheaper? We assume not: each seller sends one parcel.
- Can a seller refuse a parcel, as with a minimum order? The spec says that the storefront quotes "any" parcel, so there's no way to refuse one.
- Can a quote be negative, as a coupon would be? We refuse one, since book prices could then rule nothing out.
- What is an edition limit? We take editions to be numbered from 1, and let the buyer give an oldest, a newest or both.

## Rules that must always hold
1. I get each title that can be had exactly once, and I'm told of each that can't.
2. I never get a copy in a worse condition than I asked for, or in an edition that I ruled out.
3. The total is the prices of my books plus the storefront's quote for each parcel as it's packed, to the kuruş.
4. No basket that meets my limits costs less than the lower bound.
5. If I'm told that my basket is the cheapest, there's no cheaper one.
