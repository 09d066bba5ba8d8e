// What several test files check a search against, including a model that rules nothing out.

package basket_test

import (
	"context"
	"math"
	"slices"
	"testing"
	"time"

	"basket"
	"basket/shop"
)

// Stopping takes a few hundredths of a second, so this leaves room for a slow machine.
const longestStop = 3 * time.Second

// checkedFind runs a search, and checks its basket against the shop and the titles that it should leave out.
func checkedFind(ctx context.Context, t *testing.T, s *shop.Shop, wants []basket.Want, limits basket.Limits, unshippable ...string) basket.Basket {
	t.Helper()
	got, err := basket.Find(ctx, s, wants, limits)
	if err != nil {
		t.Error(err)
	}

	purchases, unavailable := got.Purchases, []string{}
	for _, want := range wants {
		if copies := acceptable(s, want); len(copies) == 0 {
			unavailable = append(unavailable, want.Title)
		} else if slices.Contains(unshippable, want.Title) {
			continue
		} else if len(purchases) > 0 && purchases[0].Title == want.Title && slices.Contains(copies, purchases[0].Offer) {
			purchases = purchases[1:]
		} else {
			t.Errorf("no acceptable copy was bought for %+v", want)
		}
	}
	if !slices.Equal(got.Unavailable, unavailable) {
		t.Errorf("%q can't be had, but got %q", unavailable, got.Unavailable)
	}
	if !slices.Equal(got.Unshippable, unshippable) {
		t.Errorf("%q can't be shipped, but got %q", unshippable, got.Unshippable)
	}

	var total basket.Kurus
	parcels := map[int64][]basket.Offer{}
	for _, bought := range got.Purchases {
		total += bought.Offer.Price
		parcels[bought.Offer.Seller] = append(parcels[bought.Offer.Seller], bought.Offer)
	}
	for seller, copies := range parcels {
		shipping, err := s.Quote(ctx, seller, copies)
		if err != nil {
			t.Errorf("%+v: %v", copies, err)
		}
		total += shipping
	}

	if len(got.Purchases)+len(got.Unavailable)+len(unshippable) != len(wants) || got.Total != total ||
		got.LowerBound > total || (got.Outcome == basket.Cheapest) != (got.LowerBound == total) {
		t.Errorf("the books and parcels cost %v, but got %+v", total, got)
	}
	return got
}

// acceptable returns a title's copies that meet the buyer's limits.
func acceptable(s *shop.Shop, want basket.Want) (copies []basket.Offer) {
	for _, offer := range s.Shelves[want.Title] {
		isNewEnough := offer.Edition >= want.OldestEdition
		isOldEnough := want.NewestEdition == 0 || (offer.Edition != 0 && offer.Edition <= want.NewestEdition)
		if offer.Condition >= want.WorstCondition && isNewEnough && isOldEnough {
			copies = append(copies, offer)
		}
	}
	return copies
}

// leastCost rules nothing out. It bills every parcel that each seller could send, and keeps the
// least cost of each set of titles, one bit to a title.
func leastCost(t *testing.T, s *shop.Shop, wants []basket.Want) basket.Kurus {
	type parcel struct {
		titles int
		copies []basket.Offer
	}
	parcels := map[int64][]parcel{}
	obtainable := 0
	for title, want := range wants {
		for _, offer := range acceptable(s, want) {
			obtainable |= 1 << title
			for _, p := range append([]parcel{{}}, parcels[offer.Seller]...) {
				if p.titles&(1<<title) == 0 {
					larger := parcel{p.titles | 1<<title, append(slices.Clone(p.copies), offer)}
					parcels[offer.Seller] = append(parcels[offer.Seller], larger)
				}
			}
		}
	}

	const unreached = math.MaxInt64 / 2
	least := slices.Repeat([]basket.Kurus{unreached}, 1<<len(wants))
	least[0] = 0
	for seller, own := range parcels {
		earlier := slices.Clone(least)
		for _, p := range own {
			cost, err := s.Quote(t.Context(), seller, p.copies)
			if err != nil {
				continue
			}
			for _, offer := range p.copies {
				cost += offer.Price
			}
			for others, spent := range earlier {
				if others&p.titles == 0 {
					least[others|p.titles] = min(least[others|p.titles], spent+cost)
				}
			}
		}
	}
	return least[obtainable]
}
