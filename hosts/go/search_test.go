package basket_test

import (
	"context"
	"errors"
	"fmt"
	"math"
	"reflect"
	"sync"
	"testing"
	"time"

	"basket"
	"basket/shop"
)

func TestADozenPopularBooksAreSettledWithinTheDefaultLimits(t *testing.T) {
	skipIfShort(t)
	for _, size := range []struct{ offersEach, sellers int }{{30, 200}, {50, 50}, {500, 2000}} {
		for seed := range uint64(3) {
			s, wants := marketplace(seed, 12, size.offersEach, size.sellers)
			if got := checkedFind(t.Context(), t, s, wants, basket.Limits{}); got.Outcome != basket.Cheapest {
				t.Errorf("%+v, seed %d: got %s", size, seed, got.Outcome)
			}
		}
	}
}

func TestLongListsEndWithMergedParcels(t *testing.T) {
	skipIfShort(t)
	t.Parallel()
	for _, titles := range []int{50, 1000} {
		s, wants := marketplace(1, titles, 30, 500)
		first := checkedFind(t.Context(), t, s, wants, basket.Limits{MaxSteps: 1})
		got := checkedFind(t.Context(), t, s, wants, basket.Limits{})
		if got.Total >= first.Total || len(got.Parcels) >= len(first.Parcels) {
			t.Errorf("%d titles: got %v, and the cheapest copies come to %v", titles, got.Total, first.Total)
		}
	}
}

func TestTheLastOfAHundredThousandOffersIsFound(t *testing.T) {
	skipIfShort(t)
	t.Parallel()
	s := shop.New()
	s.Tariffs[1] = shop.Tariff{Fee: 2000_00}
	for n := range basket.Kurus(100_000) {
		s.List("Huzur", basket.Offer{Seller: 1, Price: n})
	}
	s.List("Huzur", basket.Offer{Seller: 2, Price: 1999_99, Condition: basket.Good})

	// Each copy needs a quote to rule it out, which is more than the default limit allows.
	limits := basket.Limits{MaxQuotes: 100_001}

	// It's the only acceptable copy, and then it's the cheapest of them all by one kuruş.
	for _, worst := range []basket.Condition{basket.Good, basket.Poor} {
		got := checkedFind(t.Context(), t, s, []basket.Want{{Title: "Huzur", WorstCondition: worst}}, limits)
		if got.Outcome != basket.Cheapest || got.Total != 1999_99 {
			t.Errorf("from condition %d: got %+v", worst, got)
		}
	}
}

// The search goes a level deeper for each title that one seller has. How deep it can go depends on
// the thread's stack, but running out mustn't end the process or spoil the next call.
func TestRunningOutOfStackOnlyEndsTheCall(t *testing.T) {
	skipIfShort(t)
	t.Parallel()
	s := shop.New()
	s.Tariffs[1] = shop.Tariff{Fee: 45_00}
	wants := make([]basket.Want, 200_000)
	for i := range wants {
		wants[i].Title = fmt.Sprint("title ", i)
		s.List(wants[i].Title, basket.Offer{Seller: 1, Price: 50_00})
	}

	got, err := basket.Find(t.Context(), s, wants, basket.Limits{})
	if !errors.Is(err, basket.ErrAborted) && got.Total != 200_000*50_00+45_00 {
		t.Errorf("got %v, %v", got.Total, err)
	}
	if got := checkedFind(t.Context(), t, s, wants[:1000], basket.Limits{}); got.Outcome != basket.Cheapest {
		t.Errorf("the next call got %s", got.Outcome)
	}
}

func TestEachLimitStopsTheSearch(t *testing.T) {
	s, wants := marketplace(1, 12, 30, 200)
	least := checkedFind(t.Context(), t, s, wants, basket.Limits{}).Total
	for outcome, limits := range map[basket.Outcome]basket.Limits{
		basket.Cheapest:    {MaxQuotes: math.MaxInt64, MaxSteps: math.MaxInt64, MaxBytes: math.MaxInt64, MaxPages: math.MaxInt64},
		basket.QuoteLimit:  {MaxQuotes: 50},
		basket.StepLimit:   {MaxSteps: 100_000},
		basket.MemoryLimit: {MaxBytes: 10_000},
		basket.PageLimit:   {MaxPages: 1},
	} {
		got := checkedFind(t.Context(), t, s, wants, limits)
		if got.Outcome != outcome || got.LowerBound > least || got.Total < least {
			t.Errorf("%+v: got %s, from %v to %v, and the least is %v", limits, got.Outcome, got.LowerBound, got.Total, least)
		}
	}

	if _, err := basket.Find(t.Context(), s, wants, basket.Limits{MaxSteps: -1}); !errors.Is(err, basket.ErrAborted) {
		t.Errorf("a negative limit gave %v", err)
	}
}

func TestADeadlineGivesTheBestSoFar(t *testing.T) {
	s, wants := marketplace(1, 60, 30, 500)
	ctx, cancel := context.WithTimeout(t.Context(), time.Second)
	defer cancel()
	endless := basket.Limits{MaxQuotes: math.MaxInt64, MaxSteps: math.MaxInt64, MaxBytes: math.MaxInt64}
	if got := checkedFind(ctx, t, s, wants, endless); got.Outcome != basket.OutOfTime {
		t.Errorf("got %s", got.Outcome)
	}
}

func TestAQuoteThatIsCutOffGivesTheBestSoFar(t *testing.T) {
	s, wants := marketplace(1, 12, 30, 200)
	ctx, cancel := context.WithCancel(t.Context())
	defer cancel()
	quotes := 0
	got, err := basket.Find(ctx, hooked{s, func() error {
		if quotes++; quotes < 40 {
			return nil
		}
		cancel()
		return errors.New("connection closed")
	}}, wants, basket.Limits{})
	if err != nil || got.Outcome != basket.OutOfTime || len(got.Purchases) != 12 || quotes != 40 {
		t.Errorf("got %+v, %v, after %d quotes", got, err, quotes)
	}
}

func TestAnErrorFailsTheCallThoughThereIsABasket(t *testing.T) {
	s, wants := marketplace(1, 12, 30, 200)
	down, quotes := errors.New("the carrier is down"), 0
	_, err := basket.Find(t.Context(), hooked{s, func() error {
		if quotes++; quotes < 40 {
			return nil
		}
		return down
	}}, wants, basket.Limits{})
	if !errors.Is(err, down) || quotes != 40 {
		t.Errorf("got %v, after %d quotes", err, quotes)
	}
}

func TestSearchesAtTheSameTimeKeepToTheirOwnShops(t *testing.T) {
	var group sync.WaitGroup
	for seed := range uint64(16) {
		s, wants := marketplace(seed, 7, 20, 30)
		alone := checkedFind(t.Context(), t, s, wants, basket.Limits{})
		group.Add(1)
		go func() {
			defer group.Done()
			for range 20 {
				if got := checkedFind(t.Context(), t, s, wants, basket.Limits{}); !reflect.DeepEqual(got, alone) {
					t.Errorf("got %+v, and alone it was %+v", got, alone)
				}
			}
		}()
	}
	group.Wait()
}
