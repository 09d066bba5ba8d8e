package basket_test

import (
	"context"
	"errors"
	"math"
	"reflect"
	"strings"
	"testing"

	"basket"
	"basket/shop"
)

func TestEveryFieldCrossesOver(t *testing.T) {
	got, err := basket.Find(t.Context(), smallShop(), []basket.Want{
		{Title: "İnce Memed", WorstCondition: basket.LikeNew, OldestEdition: 2, NewestEdition: 4},
		{Title: "Çalıkuşu"},
		{Title: ""},
		{Title: "Huzur", WorstCondition: basket.VeryGood},
	}, basket.Limits{})

	memed := basket.Offer{Listing: 2, Seller: 7, Price: 95_00, Condition: basket.LikeNew, Edition: 4}
	huzur := basket.Offer{Listing: 3, Seller: 7, Price: 60_25, Condition: basket.VeryGood}
	want := basket.Basket{
		Purchases:   []basket.Purchase{{Title: "İnce Memed", Offer: memed}, {Title: "Huzur", Offer: huzur}},
		Unavailable: []string{"Çalıkuşu", ""},
		Parcels:     []basket.Parcel{{Seller: 7, Copies: []basket.Offer{memed, huzur}, Shipping: 49_92}},
		Total:       205_17,
		LowerBound:  205_17,
		Outcome:     basket.Cheapest,
	}
	if err != nil || !reflect.DeepEqual(got, want) {
		t.Fatalf("got %+v, %v\nwant %+v", got, err, want)
	}
}

func TestLargeNumbersCrossOver(t *testing.T) {
	offer := basket.Offer{Listing: math.MaxInt64, Seller: math.MinInt64, Price: 1<<61 + 1, Edition: math.MaxInt - 1}
	s := shop.New()
	s.Shelves["Kar"] = []basket.Offer{offer}
	s.Tariffs[offer.Seller] = shop.Tariff{Fee: 1<<60 + 1}
	got, err := basket.Find(t.Context(), s, []basket.Want{
		{Title: "Kar", OldestEdition: offer.Edition, NewestEdition: offer.Edition},
	}, basket.Limits{})

	want := basket.Basket{
		Purchases:   []basket.Purchase{{Title: "Kar", Offer: offer}},
		Unavailable: []string{},
		Parcels:     []basket.Parcel{{Seller: offer.Seller, Copies: []basket.Offer{offer}, Shipping: 1<<60 + 1}},
		Total:       3<<60 + 2,
		LowerBound:  3<<60 + 2,
		Outcome:     basket.Cheapest,
	}
	if err != nil || !reflect.DeepEqual(got, want) {
		t.Fatalf("got %+v, %v\nwant %+v", got, err, want)
	}
}

func TestAnEmptyListCostsNothing(t *testing.T) {
	got, err := basket.Find(t.Context(), smallShop(), nil, basket.Limits{})
	if err != nil || got.Total != 0 || len(got.Purchases) != 0 {
		t.Fatalf("got %+v, %v", got, err)
	}
}

func TestBadListsAreRefused(t *testing.T) {
	for _, c := range []struct {
		wants []basket.Want
		err   error
		text  string
	}{
		{[]basket.Want{{Title: "Kar"}, {Title: "Kar"}}, basket.ErrRepeatedTitle, `"Kar"`},
		{[]basket.Want{{Title: "Kar", OldestEdition: 3, NewestEdition: 2}}, basket.ErrBackwardEditions, `"Kar"`},
		{[]basket.Want{{Title: "Kar", OldestEdition: -1}}, basket.ErrAborted, "valid Edition"},
		{[]basket.Want{{Title: "Kar", WorstCondition: 5}}, basket.ErrAborted, "at the boundary"},
		{[]basket.Want{{Title: "\xff"}}, basket.ErrAborted, "at the boundary"},
	} {
		_, err := basket.Find(t.Context(), smallShop(), c.wants, basket.Limits{})
		if !errors.Is(err, c.err) || !strings.Contains(err.Error(), c.text) {
			t.Errorf("%+v: got %v, want %v with %s", c.wants, err, c.err, c.text)
		}
	}
}

func TestBadAnswersAreRefused(t *testing.T) {
	for _, c := range []struct {
		spoil func(s *shop.Shop)
		err   error
		text  string
	}{
		{func(s *shop.Shop) { s.Shelves["İnce Memed"][1].Price = 1 }, basket.ErrOutOfOrder, "listing 2"},
		{func(s *shop.Shop) { s.Shelves["Huzur"][0].Listing = 1 }, basket.ErrRepeatedListing, "listing 1"},
		{func(s *shop.Shop) { s.Shelves["Huzur"][0].Price = math.MaxInt64 }, basket.ErrTotalTooLarge, ""},
		{func(s *shop.Shop) { s.Shelves["Huzur"][0].Price = -1 }, basket.ErrAborted, "valid Kurus"},
		{func(s *shop.Shop) { s.Shelves["Huzur"][0].Condition = 5 }, basket.ErrAborted, "at the boundary"},
		{func(s *shop.Shop) { s.Tariffs[7] = shop.Tariff{Fee: -1} }, basket.ErrAborted, "valid Kurus"},
	} {
		s := smallShop()
		c.spoil(s)
		_, err := basket.Find(t.Context(), s, twoTitles, basket.Limits{})
		if !errors.Is(err, c.err) || !strings.Contains(err.Error(), c.text) {
			t.Errorf("got %v, want %v with %q", err, c.err, c.text)
		}
	}
}

func TestTheStorefrontsErrorComesBack(t *testing.T) {
	down := errors.New("the carrier is down")
	_, err := basket.Find(t.Context(), hooked{smallShop(), func() error { return down }}, twoTitles, basket.Limits{})
	if !errors.Is(err, down) {
		t.Fatalf("got %v", err)
	}
}

// If it passed for the end of the offers, a title could be called unavailable, or a dear basket the
// cheapest. The first two pages are read before there's a basket, and the other two afterward.
func TestAPageThatFailsIsNotTheLastPage(t *testing.T) {
	for failing := 1; failing <= 4; failing++ {
		for _, timeIsUp := range []bool{false, true} {
			ctx, cancel := context.WithCancel(t.Context())
			defer cancel()
			down, pages := errors.New("the database is down"), 0
			got, err := basket.Find(ctx, pageHooked{smallShop(), func() error {
				if pages++; pages < failing {
					return nil
				}
				if timeIsUp {
					cancel()
				}
				return down
			}}, twoTitles, basket.Limits{})

			isRight := errors.Is(err, down)
			if timeIsUp && failing <= 2 {
				isRight = errors.Is(err, context.Canceled)
			} else if timeIsUp {
				isRight = err == nil && got.Outcome == basket.OutOfTime && got.Total == 190_67 && got.LowerBound == 140_75
			}
			if !isRight {
				t.Errorf("page %d, with time up %v: got %+v, %v", failing, timeIsUp, got, err)
			}
		}
	}
}

func TestTheStorefrontsPanicComesBack(t *testing.T) {
	defer func() {
		if got := recover(); got != "no tariff" {
			t.Fatalf("got %v", got)
		}
	}()
	basket.Find(t.Context(), hooked{smallShop(), func() error { panic("no tariff") }}, twoTitles, basket.Limits{})
}

func TestAContextThatHasEndedGivesNoBasket(t *testing.T) {
	ctx, cancel := context.WithCancel(t.Context())
	cancel()
	if _, err := basket.Find(ctx, smallShop(), twoTitles, basket.Limits{}); !errors.Is(err, context.Canceled) {
		t.Fatalf("got %v", err)
	}
}

func TestAContextThatEndsBeforeAQuoteBlamesNoTitle(t *testing.T) {
	ctx, cancel := context.WithCancel(t.Context())
	defer cancel()
	store := hooked{smallShop(), func() error { cancel(); return errors.New("connection closed") }}
	_, err := basket.Find(ctx, store, twoTitles, basket.Limits{})

	want := &basket.StoppedError{Reason: basket.OutOfTime, Err: context.Canceled, Titles: []string{}}
	if !reflect.DeepEqual(err, want) || err.Error() != "basket: context canceled" {
		t.Fatalf("got %v", err)
	}
}

func TestAStorefrontMaySearchWhileItAnswers(t *testing.T) {
	outer := smallShop()
	outer.Shelves["Huzur"][0].Seller = 8 // Its free parcel is quoted after the inner search.
	got, err := basket.Find(t.Context(), hooked{outer, func() error {
		_, err := basket.Find(t.Context(), smallShop(), twoTitles, basket.Limits{})
		return err
	}}, twoTitles, basket.Limits{})
	if err != nil || got.Total != 185_66 {
		t.Fatalf("got %+v, %v", got, err)
	}
}
