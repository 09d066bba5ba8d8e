package basket_test

import (
	"math"
	"math/rand/v2"
	"slices"
	"testing"

	"basket"
	"basket/shop"
)

// acceptable returns a title's copies that meet the buyer's limits.
func acceptable(s *shop.Shop, want basket.Want) (copies []basket.Offer) {
	for _, offer := range s.Shelves[want.Title] {
		isNewEnough := offer.Edition >= want.OldestEdition
		isOldEnough := want.NewestEdition == 0 || (offer.Edition != 0 && offer.Edition <= want.NewestEdition)
		if offer.Condition >= want.WorstCondition && isNewEnough && isOldEnough {
			copies = append(copies, offer)
		}
	}
	return copies
}

// leastCost rules nothing out. It bills every parcel that each seller could send, and keeps the
// least cost of each set of titles, one bit to a title.
func leastCost(t *testing.T, s *shop.Shop, wants []basket.Want) basket.Kurus {
	type parcel struct {
		titles int
		copies []basket.Offer
	}
	parcels := map[int64][]parcel{}
	obtainable := 0
	for title, want := range wants {
		for _, offer := range acceptable(s, want) {
			obtainable |= 1 << title
			for _, p := range append([]parcel{{}}, parcels[offer.Seller]...) {
				if p.titles&(1<<title) == 0 {
					larger := parcel{p.titles | 1<<title, append(slices.Clone(p.copies), offer)}
					parcels[offer.Seller] = append(parcels[offer.Seller], larger)
				}
			}
		}
	}

	const unreached = math.MaxInt64 / 2
	least := slices.Repeat([]basket.Kurus{unreached}, 1<<len(wants))
	least[0] = 0
	for seller, own := range parcels {
		earlier := slices.Clone(least)
		for _, p := range own {
			cost, err := s.Quote(t.Context(), seller, p.copies)
			if err != nil {
				continue
			}
			for _, offer := range p.copies {
				cost += offer.Price
			}
			for others, spent := range earlier {
				if others&p.titles == 0 {
					least[others|p.titles] = min(least[others|p.titles], spent+cost)
				}
			}
		}
	}
	return least[obtainable]
}

func TestADozenBooksCostWhatTheModelSays(t *testing.T) {
	for seed := range uint64(20) {
		s, wants := marketplace(seed, 12, 30, 200)
		rng := rand.New(rand.NewPCG(seed, 2))
		for i, want := range wants {
			for at := range s.Shelves[want.Title] {
				s.Shelves[want.Title][at].Edition = rng.IntN(6)
			}
			wants[i].WorstCondition = basket.Condition(rng.IntN(5))
			wants[i].OldestEdition = rng.IntN(2) * rng.IntN(4)
			wants[i].NewestEdition = rng.IntN(2) * (3 + rng.IntN(2))
		}

		least := leastCost(t, s, wants)
		if got := find(t.Context(), t, s, wants, basket.Limits{}); got.Outcome != basket.Cheapest || got.Total != least {
			t.Errorf("seed %d: got %s at %v, and the least is %v", seed, got.Outcome, got.Total, least)
		}
		for steps := int64(1000); steps <= 1_000_000; steps *= 10 {
			if got := find(t.Context(), t, s, wants, basket.Limits{MaxSteps: steps}); got.LowerBound > least {
				t.Errorf("seed %d, %d steps: the bound is %v, and the least is %v", seed, steps, got.LowerBound, least)
			}
		}
	}
}
