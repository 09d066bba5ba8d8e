package basket_test

import (
	"context"
	"errors"
	"fmt"
	"reflect"
	"slices"
	"testing"
	"time"

	"basket"
	"basket/shop"
)

// explaining is a storefront that wraps each refusal, and returns a fee with it that means nothing.
type explaining struct{ basket.Storefront }

func (e explaining) Quote(ctx context.Context, seller int64, copies []basket.Offer) (basket.Kurus, error) {
	fee, err := e.Storefront.Quote(ctx, seller, copies)
	if err != nil {
		return -1, fmt.Errorf("seller %d says: %w", seller, err)
	}
	return fee, nil
}

func TestARefusedParcelIsPassedOver(t *testing.T) {
	for tariff, total := range map[shop.Tariff]basket.Kurus{
		{Minimum: 22_00, MaxBooks: 2}: 22_00,
		{Minimum: 22_01}:              120_00,
		{MaxBooks: 1}:                 71_00,
	} {
		s := shop.New()
		s.Tariffs[3] = tariff
		for seller, title := range []string{"A", "B"} {
			listAt(s, title, int64(seller), 10_00)
			listAt(s, title, 3, 11_00)
		}

		for _, store := range []basket.Storefront{s, explaining{s}} {
			got, err := basket.Find(t.Context(), store, anyCopyOf("A", "B"), basket.Limits{})
			if err != nil || got.Outcome != basket.Cheapest || got.Total != total {
				t.Errorf("%+v: got %+v, %v", tariff, got, err)
			}
		}
	}
}

func TestAPageCannotBeRefused(t *testing.T) {
	store := pageHooked{smallShop(), func() error { return basket.ErrRefused }}
	if got, err := basket.Find(t.Context(), store, twoTitles, basket.Limits{}); !errors.Is(err, basket.ErrRefused) {
		t.Errorf("got %+v, %v", got, err)
	}
}

func TestALimitBeforeABasketShipsFailsTheCall(t *testing.T) {
	s := shop.New()
	s.Tariffs[1] = shop.Tariff{Minimum: 100_00}
	listAt(s, "A", 1, 10_00)
	listAt(s, "A", 2, 30_00)
	listAt(s, "B", 4, 10_00)

	for reason, limits := range map[basket.Outcome]basket.Limits{
		basket.QuoteLimit:  {MaxQuotes: 2},
		basket.StepLimit:   {MaxSteps: 1},
		basket.MemoryLimit: {MaxBytes: 1},
	} {
		_, err := basket.Find(t.Context(), s, anyCopyOf("A", "B", "C"), limits)
		if !reflect.DeepEqual(err, &basket.StoppedError{Reason: reason, Titles: []string{"A"}}) ||
			err.Error() != "basket: "+string(reason)+`, with no parcel accepted for ["A"]` {
			t.Errorf("%+v: got %v", limits, err)
		}
	}
}

func TestUnshippableTitlesCrossOver(t *testing.T) {
	s := shop.New()
	s.Tariffs[1] = shop.Tariff{Minimum: 100_00}
	listAt(s, "Çalıkuşu", 1, 40_00)
	listAt(s, "Huzur", 2, 10_00)
	listAt(s, "Aylak Adam", 1, 40_00)

	got, err := basket.Find(t.Context(), s, anyCopyOf("Çalıkuşu", "Huzur", "Kar", "Aylak Adam"), basket.Limits{})
	huzur := basket.Offer{Listing: 2, Seller: 2, Price: 10_00, Condition: basket.Good}
	want := basket.Basket{
		Purchases:   []basket.Purchase{{Title: "Huzur", Offer: huzur}},
		Unavailable: []string{"Kar"},
		Unshippable: []string{"Çalıkuşu", "Aylak Adam"},
		Parcels:     []basket.Parcel{{Seller: 2, Copies: []basket.Offer{huzur}, Shipping: 50_00}},
		Total:       60_00,
		LowerBound:  60_00,
		Outcome:     basket.Cheapest,
	}
	if err != nil || !reflect.DeepEqual(got, want) {
		t.Fatalf("got %+v, %v\nwant %+v", got, err, want)
	}
}

// withRareTitle adds a title whose only copy is refused, by a seller who has nothing else.
func withRareTitle(s *shop.Shop, wants []basket.Want, at int) []basket.Want {
	s.Tariffs[-1] = shop.Tariff{Minimum: 150_00}
	listAt(s, "rare", -1, 40_00)
	return slices.Insert(slices.Clone(wants), at, basket.Want{Title: "rare"})
}

func TestADozenBooksFromFussySellersCostWhatTheModelSays(t *testing.T) {
	skipIfShort(t)
	t.Parallel()
	for seed := range uint64(9) {
		s, wants := fussyMarketplace(seed, 12, 30, 200, int64(seed))
		least := leastCost(t, s, wants)
		if got := checkedFind(t.Context(), t, s, wants, basket.Limits{}); got.Outcome != basket.Cheapest || got.Total != least {
			t.Errorf("seed %d: got %s at %v, and the least is %v", seed, got.Outcome, got.Total, least)
		}
	}
}

func TestADozenPopularBooksFromFussySellersAreSettledWithinTheDefaultLimits(t *testing.T) {
	skipIfShort(t)
	t.Parallel()
	for seed, rareAt := range []int{0, 6, 12} {
		s, wants := fussyMarketplace(uint64(seed), 12, 200, 800, int64(seed))
		got := checkedFind(t.Context(), t, s, wants, basket.Limits{})
		withRare := checkedFind(t.Context(), t, s, withRareTitle(s, wants, rareAt), basket.Limits{}, "rare")
		if got.Outcome != basket.Cheapest || withRare.Outcome != basket.Cheapest || withRare.Total != got.Total {
			t.Errorf("seed %d: got %s at %v, and then %s at %v", seed, got.Outcome, got.Total, withRare.Outcome, withRare.Total)
		}
	}
}

// This list takes over 100,000 quotes if the largest seller's large parcels are tried first.
func TestALargeSellerWithACapDoesNotUseUpTheQuotes(t *testing.T) {
	s, wants := fussyMarketplace(8, 12, 200, 800, 0)
	if got := checkedFind(t.Context(), t, s, wants, basket.Limits{}); got.Outcome != basket.Cheapest {
		t.Errorf("got %s", got.Outcome)
	}
}

// Each answer brings the deadline forward by what it would take, so that the test needn't wait.
func TestFussySellersAndASlowStorefrontGiveABasketInTwoSeconds(t *testing.T) {
	for seed := range uint64(40) {
		s, wants := fussyMarketplace(seed, 12, 200, 800, int64(seed))
		ctx := &lateContext{t.Context(), time.Now().Add(2 * time.Second)}
		taking := func(delay time.Duration) func() error {
			return func() error { ctx.deadline = ctx.deadline.Add(-delay); return nil }
		}

		store := hooked{pageHooked{s, taking(20 * time.Millisecond)}, taking(2 * time.Millisecond)}
		if got, err := basket.Find(ctx, store, wants, basket.Limits{}); err != nil || len(got.Purchases) != 12 {
			t.Errorf("seed %d: got %+v, %v", seed, got, err)
		}
	}
}

func TestALongListFromFussySellersGetsABasket(t *testing.T) {
	skipIfShort(t)
	s, wants := fussyMarketplace(1, 1000, 30, 500, 0)
	checkedFind(t.Context(), t, s, withRareTitle(s, wants, 500), basket.Limits{}, "rare")
}
