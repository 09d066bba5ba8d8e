package basket_test

import (
	"fmt"
	"testing"

	"basket"
	"basket/shop"
)

// popularBooks has 12 titles with 200 offers each, at the usual prices divided by `divisor`.
func popularBooks(seed uint64, isFussy bool, divisor basket.Kurus) (*shop.Shop, []basket.Want) {
	s, wants := marketplace(seed, 12, 200, 800)
	if isFussy {
		s, wants = fussyMarketplace(seed, 12, 200, 800, int64(seed))
	}
	for _, shelf := range s.Shelves {
		for at := range shelf {
			shelf[at].Price /= divisor
		}
	}
	return s, wants
}

func TestADozenCheapBooksCostNoMoreForTheSpareCopies(t *testing.T) {
	skipIfShort(t)
	for _, c := range []struct {
		seed    uint64
		isFussy bool
		most    basket.Kurus
	}{{7, false, 429_27}, {6, true, 480_13}, {12, true, 514_02}} {
		t.Run(fmt.Sprint(c.seed), func(t *testing.T) {
			t.Parallel()
			s, wants := popularBooks(c.seed, c.isFussy, 4)
			if got := checkedFind(t.Context(), t, s, wants, basket.Limits{}); got.Total > c.most {
				t.Errorf("got %v, and without the spare copies it's %v", got.Total, c.most)
			}
		})
	}
}

func TestADozenBooksAtTheUsualPricesAreSettledDespiteTheSpareCopies(t *testing.T) {
	skipIfShort(t)
	for seed := range uint64(20) {
		t.Run(fmt.Sprint(seed), func(t *testing.T) {
			t.Parallel()
			for _, isFussy := range []bool{false, true} {
				s, wants := popularBooks(seed, isFussy, 1)
				if got := checkedFind(t.Context(), t, s, wants, basket.Limits{}); got.Outcome != basket.Cheapest {
					t.Errorf("with refusals %v: got %s", isFussy, got.Outcome)
				}
			}
		})
	}
}
