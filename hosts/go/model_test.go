package basket_test

import (
	"math/rand/v2"
	"testing"

	"basket"
)

func TestADozenBooksCostWhatTheModelSays(t *testing.T) {
	skipIfShort(t)
	for seed := range uint64(20) {
		s, wants := marketplace(seed, 12, 30, 200)
		rng := rand.New(rand.NewPCG(seed, 2))
		for i, want := range wants {
			for at := range s.Shelves[want.Title] {
				s.Shelves[want.Title][at].Edition = rng.IntN(6)
			}
			wants[i].WorstCondition = basket.Condition(rng.IntN(5))
			wants[i].OldestEdition = rng.IntN(2) * rng.IntN(4)
			wants[i].NewestEdition = rng.IntN(2) * (3 + rng.IntN(2))
		}

		least := leastCost(t, s, wants)
		if got := checkedFind(t.Context(), t, s, wants, basket.Limits{}); got.Outcome != basket.Cheapest || got.Total != least {
			t.Errorf("seed %d: got %s at %v, and the least is %v", seed, got.Outcome, got.Total, least)
		}
		for steps := int64(1000); steps <= 1_000_000; steps *= 10 {
			if got := checkedFind(t.Context(), t, s, wants, basket.Limits{MaxSteps: steps}); got.LowerBound > least {
				t.Errorf("seed %d, %d steps: the bound is %v, and the least is %v", seed, steps, got.LowerBound, least)
			}
		}
	}
}
