package basket_test

import (
	"context"
	"errors"
	"reflect"
	"testing"

	"basket"
	"basket/shop"
)

// pageCounter is a storefront that counts the pages that it's asked for, by title.
type pageCounter struct {
	basket.Storefront
	pages map[string]int64
}

func (c pageCounter) Offers(ctx context.Context, title string, skip int) ([]basket.Offer, error) {
	c.pages[title]++
	return c.Storefront.Offers(ctx, title, skip)
}

func TestADozenPopularBooksKeepToThePageLimit(t *testing.T) {
	skipIfShort(t)
	s, wants := fussyMarketplace(1, 12, 200, 800, 1)
	free := pageCounter{s, map[string]int64{}}
	cheapest, err := basket.Find(t.Context(), free, wants, basket.Limits{})
	if err != nil || cheapest.Outcome != basket.Cheapest {
		t.Fatalf("got %+v, %v", cheapest, err)
	}

	for _, most := range []int64{1, 2, 5, 11} {
		limited := pageCounter{s, map[string]int64{}}
		got, err := basket.Find(t.Context(), limited, wants, basket.Limits{MaxPages: most})
		if err != nil || got.LowerBound > cheapest.Total || got.Total < cheapest.Total || len(got.Purchases) != 12 {
			t.Errorf("%d pages: got %+v, %v, and the least is %v", most, got, err, cheapest.Total)
		}
		for title, pages := range free.pages {
			if limited.pages[title] != min(pages, most) {
				t.Errorf("%d pages: %s had %d, and %d with no limit", most, title, limited.pages[title], pages)
			}
		}
	}
}

func TestThePageLimitFailsTheCallRatherThanLeaveOutATitle(t *testing.T) {
	s := shop.New()
	s.Tariffs[1] = shop.Tariff{Minimum: 100_00}
	listAt(s, "A", 1, 40_00)
	listAt(s, "B", 2, 10_00)

	_, err := basket.Find(t.Context(), s, anyCopyOf("A", "B"), basket.Limits{MaxPages: 1})
	if !reflect.DeepEqual(err, &basket.StoppedError{Reason: basket.PageLimit, Titles: []string{"A"}}) ||
		err.Error() != `basket: page limit, with no parcel accepted for ["A"]` {
		t.Errorf("got %v", err)
	}
	checkedFind(t.Context(), t, s, anyCopyOf("A", "B"), basket.Limits{MaxPages: 2}, "A")
}

func TestTheErrorSaysWhichTitlesRanOutOfPages(t *testing.T) {
	s, wants := shop.New(), anyCopyOf("A", "B", "C")
	listAt(s, "A", 1, 10_00)
	for i := 1; i < len(wants); i++ {
		s.List(wants[i].Title, basket.Offer{Seller: 8, Price: 5_00, Condition: basket.Poor})
		wants[i].WorstCondition = basket.Good
	}

	_, err := basket.Find(t.Context(), s, wants, basket.Limits{MaxPages: 1})
	if !reflect.DeepEqual(err, &basket.StoppedError{Reason: basket.PageLimit, Titles: []string{"B", "C"}, OutOfPages: true}) ||
		err.Error() != `basket: page limit, and the pages ran out for ["B" "C"]` {
		t.Errorf("got %v", err)
	}
}

func TestANegativePageLimitIsRefusedBeforeAnyQuestion(t *testing.T) {
	store := beforeEach(smallShop(), func() error { t.Error("the storefront was asked"); return nil })
	_, forQuotes := basket.Find(t.Context(), store, twoTitles, basket.Limits{MaxQuotes: -1})
	_, forPages := basket.Find(t.Context(), store, twoTitles, basket.Limits{MaxPages: -1})
	if !errors.Is(forPages, basket.ErrAborted) || forPages.Error() != forQuotes.Error() {
		t.Errorf("got %v, and for quotes %v", forPages, forQuotes)
	}
}
