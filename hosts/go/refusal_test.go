package basket_test

import (
	"context"
	"errors"
	"fmt"
	"reflect"
	"testing"

	"basket"
	"basket/shop"
)

// listAt puts a copy on sale, from a seller who charges 50 TL for any parcel that it accepts.
func listAt(s *shop.Shop, title string, seller int64, price basket.Kurus) {
	s.List(title, basket.Offer{Seller: seller, Price: price})
	if _, ok := s.Tariffs[seller]; !ok {
		s.Tariffs[seller] = shop.Tariff{Fee: 50_00}
	}
}

func anyCopyOf(titles ...string) (wants []basket.Want) {
	for _, title := range titles {
		wants = append(wants, basket.Want{Title: title})
	}
	return wants
}

// explaining is a storefront that wraps each refusal, and returns a fee with it that means nothing.
type explaining struct{ basket.Storefront }

func (e explaining) Quote(ctx context.Context, seller int64, copies []basket.Offer) (basket.Kurus, error) {
	fee, err := e.Storefront.Quote(ctx, seller, copies)
	if err != nil {
		return -1, fmt.Errorf("seller %d says: %w", seller, err)
	}
	return fee, nil
}

func TestARefusedParcelIsPassedOver(t *testing.T) {
	for tariff, total := range map[shop.Tariff]basket.Kurus{
		{Minimum: 22_00, MaxBooks: 2}: 22_00,
		{Minimum: 22_01}:              120_00,
		{MaxBooks: 1}:                 71_00,
	} {
		s := shop.New()
		s.Tariffs[3] = tariff
		for seller, title := range []string{"A", "B"} {
			listAt(s, title, int64(seller), 10_00)
			listAt(s, title, 3, 11_00)
		}

		for _, store := range []basket.Storefront{s, explaining{s}} {
			got, err := basket.Find(t.Context(), store, anyCopyOf("A", "B"), basket.Limits{})
			if err != nil || got.Outcome != basket.Cheapest || got.Total != total {
				t.Errorf("%+v: got %+v, %v", tariff, got, err)
			}
		}
	}
}

func TestAPageCannotBeRefused(t *testing.T) {
	store := pageHooked{smallShop(), func() error { return basket.ErrRefused }}
	if got, err := basket.Find(t.Context(), store, twoTitles, basket.Limits{}); !errors.Is(err, basket.ErrRefused) {
		t.Errorf("got %+v, %v", got, err)
	}
}

func TestALimitBeforeABasketShipsFailsTheCall(t *testing.T) {
	s := shop.New()
	s.Tariffs[1] = shop.Tariff{Minimum: 100_00}
	listAt(s, "A", 1, 10_00)
	listAt(s, "A", 2, 30_00)
	listAt(s, "B", 4, 10_00)

	for reason, limits := range map[basket.Outcome]basket.Limits{
		basket.QuoteLimit:  {MaxQuotes: 2},
		basket.StepLimit:   {MaxSteps: 1},
		basket.MemoryLimit: {MaxBytes: 1},
	} {
		_, err := basket.Find(t.Context(), s, anyCopyOf("A", "B", "C"), limits)
		if !reflect.DeepEqual(err, &basket.StoppedError{Reason: reason, Titles: []string{"A"}}) ||
			err.Error() != "basket: "+string(reason)+`, with no parcel accepted for ["A"]` {
			t.Errorf("%+v: got %v", limits, err)
		}
	}
}

func TestUnshippableTitlesCrossOver(t *testing.T) {
	s := shop.New()
	s.Tariffs[1] = shop.Tariff{Minimum: 100_00}
	listAt(s, "Çalıkuşu", 1, 40_00)
	listAt(s, "Huzur", 2, 10_00)
	listAt(s, "Aylak Adam", 1, 40_00)

	got, err := basket.Find(t.Context(), s, anyCopyOf("Çalıkuşu", "Huzur", "Kar", "Aylak Adam"), basket.Limits{})
	huzur := basket.Offer{Listing: 2, Seller: 2, Price: 10_00}
	want := basket.Basket{
		Purchases:   []basket.Purchase{{Title: "Huzur", Offer: huzur}},
		Unavailable: []string{"Kar"},
		Unshippable: []string{"Çalıkuşu", "Aylak Adam"},
		Parcels:     []basket.Parcel{{Seller: 2, Copies: []basket.Offer{huzur}, Shipping: 50_00}},
		Total:       60_00,
		LowerBound:  60_00,
		Outcome:     basket.Cheapest,
	}
	if err != nil || !reflect.DeepEqual(got, want) {
		t.Fatalf("got %+v, %v\nwant %+v", got, err, want)
	}
}
