package basket_test

import (
	"fmt"
	"math"
	"reflect"
	"testing"

	"basket"
	"basket/shop"
)

// popularBooks has 12 titles with 200 offers each, at the usual prices divided by `divisor`.
func popularBooks(seed uint64, isFussy bool, divisor basket.Kurus) (*shop.Shop, []basket.Want) {
	s, wants := marketplace(seed, 12, 200, 800)
	if isFussy {
		s, wants = fussyMarketplace(seed, 12, 200, 800, int64(seed))
	}
	for _, shelf := range s.Shelves {
		for at := range shelf {
			shelf[at].Price /= divisor
		}
	}
	return s, wants
}

func TestADozenCheapBooksCostNoMoreForTheSpareCopies(t *testing.T) {
	skipIfShort(t)
	for _, c := range []struct {
		seed    uint64
		isFussy bool
		most    basket.Kurus
	}{{7, false, 429_27}, {6, true, 480_13}, {12, true, 514_02}} {
		t.Run(fmt.Sprint(c.seed), func(t *testing.T) {
			t.Parallel()
			s, wants := popularBooks(c.seed, c.isFussy, 4)
			if got := checkedFind(t.Context(), t, s, wants, basket.Limits{}); got.Total > c.most {
				t.Errorf("got %v, and without the spare copies it's %v", got.Total, c.most)
			}
		})
	}
}

func TestADozenBooksAtTheUsualPricesAreSettledDespiteTheSpareCopies(t *testing.T) {
	skipIfShort(t)
	for seed := range uint64(20) {
		t.Run(fmt.Sprint(seed), func(t *testing.T) {
			t.Parallel()
			for _, isFussy := range []bool{false, true} {
				s, wants := popularBooks(seed, isFussy, 1)
				if got := checkedFind(t.Context(), t, s, wants, basket.Limits{}); got.Outcome != basket.Cheapest {
					t.Errorf("with refusals %v: got %s", isFussy, got.Outcome)
				}
			}
		})
	}
}

// refusingDealerShop has X and twelve other titles. Seller 4 has the only X, and refuses every
// parcel. It has the twelve too, and each of its spare copies adds to the parcels that could hold X.
func refusingDealerShop(spares int) (*shop.Shop, []basket.Want) {
	s, titles := shop.New(), []string{"X"}
	s.Tariffs = map[int64]shop.Tariff{1: {Fee: 80_00}, 2: {}, 3: {}, 4: {Minimum: math.MaxInt64}}
	listAt(s, "X", 4, 10_00)
	for at := range 12 {
		title := fmt.Sprint("title ", at)
		titles = append(titles, title)
		listAt(s, title, 1, 10_00)
		listAt(s, title, 1, 11_00)
		listAt(s, title, int64(2+at/6), 12_00)
		listAt(s, title, 4, 500_00)
		if at < spares {
			listAt(s, title, 4, 500_00)
		}
	}
	return s, goodCopiesOf(titles...)
}

// This is the exception to the rule on spare copies.
func TestAnUnshippableTitleMayLeaveTooFewQuotesForTheSmallerShop(t *testing.T) {
	skipIfShort(t)
	t.Parallel()
	for spares, total := range map[int]basket.Kurus{5: 144_00, 6: 200_00} {
		s, wants := refusingDealerShop(spares)
		if got := checkedFind(t.Context(), t, s, wants, basket.Limits{}, "X"); got.Outcome != basket.QuoteLimit || got.Total != total {
			t.Errorf("%d spares: got %s at %v", spares, got.Outcome, got.Total)
		}
	}

	s, wants := refusingDealerShop(7)
	_, err := basket.Find(t.Context(), s, wants, basket.Limits{})
	if !reflect.DeepEqual(err, &basket.StoppedError{Reason: basket.QuoteLimit, Titles: []string{"X"}}) {
		t.Errorf("7 spares: got %v", err)
	}
}
