// Edge cases, with exactly what the storefront is asked in each.

package basket_test

import (
	"context"
	"errors"
	"fmt"
	"reflect"
	"slices"
	"strings"
	"testing"

	"basket"
	"basket/shop"
)

// recorder is a storefront that writes down each question. A page has three offers, unless
// pageSizes has another number for its skip.
type recorder struct {
	basket.Storefront
	pageSizes map[int]int
	questions []string
}

func (r *recorder) Offers(ctx context.Context, title string, skip int) ([]basket.Offer, error) {
	r.questions = append(r.questions, fmt.Sprintf("%s from %d", title, skip))
	size, ok := r.pageSizes[skip]
	if !ok {
		size = 3
	}
	page, err := r.Storefront.Offers(ctx, title, skip)
	return page[:min(size, len(page))], err
}

func (r *recorder) Quote(ctx context.Context, seller int64, copies []basket.Offer) (basket.Kurus, error) {
	r.questions = append(r.questions, fmt.Sprint("seller ", seller))
	return r.Storefront.Quote(ctx, seller, copies)
}

func (r *recorder) expectQuestions(t *testing.T, want ...string) {
	t.Helper()
	if !slices.Equal(r.questions, want) {
		t.Errorf("it was asked %q, want %q", r.questions, want)
	}
}

// expectCheapest checks a basket's total, and the seller of each of its parcels.
func expectCheapest(t *testing.T, got basket.Basket, err error, total basket.Kurus, sellers ...int64) {
	t.Helper()
	isFrom := func(parcel basket.Parcel, seller int64) bool { return parcel.Seller == seller }
	if err != nil || got.Outcome != basket.Cheapest || got.Total != total || !slices.EqualFunc(got.Parcels, sellers, isFrom) {
		t.Errorf("got %+v, %v", got, err)
	}
}

func TestPagesMayDifferInSize(t *testing.T) {
	s := shop.New()
	s.Tariffs[6] = shop.Tariff{}
	for at, price := range []basket.Kurus{10_00, 11_00, 12_00, 13_00, 14_00, 20_00} {
		listAt(s, "A", int64(at+1), price)
	}

	store := &recorder{Storefront: s, pageSizes: map[int]int{0: 1, 1: 3, 4: 2}}
	got, err := basket.Find(t.Context(), store, goodCopiesOf("A"), basket.Limits{})
	expectCheapest(t, got, err, 20_00, 6)
	store.expectQuestions(t, "A from 0", "seller 1", "A from 1", "A from 4", "A from 6",
		"seller 2", "seller 3", "seller 4", "seller 5", "seller 6")
}

func TestARefusalCountsThoughTheContextEndsDuringIt(t *testing.T) {
	s := shop.New()
	s.Tariffs[1] = shop.Tariff{Fee: 50_00, Minimum: 100_00}
	listAt(s, "A", 1, 40_00)
	listAt(s, "B", 2, 10_00)

	ctx, cancel := context.WithCancel(t.Context())
	defer cancel()
	store := &recorder{Storefront: hooked{s, func() error { cancel(); return nil }}}
	_, err := basket.Find(ctx, store, goodCopiesOf("A", "B"), basket.Limits{})
	if !reflect.DeepEqual(err, &basket.StoppedError{Reason: basket.OutOfTime, Err: context.Canceled, Titles: []string{"A"}}) {
		t.Errorf("got %v", err)
	}
	store.expectQuestions(t, "A from 0", "B from 0", "seller 1")
}

func TestAnEmptyListNeedsNoTime(t *testing.T) {
	ctx, cancel := context.WithCancel(t.Context())
	cancel()
	store := &recorder{Storefront: smallShop()}
	got, err := basket.Find(ctx, store, nil, basket.Limits{})
	expectCheapest(t, got, err, 0)
	store.expectQuestions(t)
}

func TestTheStorefrontsErrorComesBeforeThePageLimit(t *testing.T) {
	s := shop.New()
	for _, price := range []basket.Kurus{5_00, 6_00, 7_00} {
		s.List("A", basket.Offer{Seller: 8, Price: price, Condition: basket.Poor})
	}
	listAt(s, "A", 1, 10_00)

	down, pages := errors.New("the database is down"), 0
	store := &recorder{Storefront: pageHooked{s, func() error {
		if pages++; pages == 1 {
			return nil
		}
		return down
	}}}
	_, err := basket.Find(t.Context(), store, goodCopiesOf("A", "B"), basket.Limits{MaxPages: 1})
	var stopped *basket.StoppedError
	if !errors.Is(err, down) || errors.As(err, &stopped) {
		t.Errorf("got %v", err)
	}
	store.expectQuestions(t, "A from 0", "B from 0")
}

func TestAnOfferOutOfOrderFailsTheCallOnlyIfItIsRead(t *testing.T) {
	withThirdOfferAt := func(third basket.Kurus) *recorder {
		s := shop.New()
		for at, price := range []basket.Kurus{10_00, 30_00, third, third} {
			listAt(s, "A", int64(at+1), price)
		}
		s.Shelves["A"][3].Price = 5_00
		return &recorder{Storefront: s}
	}

	store := withThirdOfferAt(60_00)
	got, err := basket.Find(t.Context(), store, goodCopiesOf("A"), basket.Limits{})
	expectCheapest(t, got, err, 60_00, 1)
	store.expectQuestions(t, "A from 0", "seller 1", "seller 2")

	store = withThirdOfferAt(59_99)
	_, err = basket.Find(t.Context(), store, goodCopiesOf("A"), basket.Limits{})
	if !errors.Is(err, basket.ErrOutOfOrder) || !strings.HasSuffix(err.Error(), "listing 4") {
		t.Errorf("got %v", err)
	}
	store.expectQuestions(t, "A from 0", "seller 1", "A from 3")
}

func TestTitlesThatDifferInCaseAreTwoTitles(t *testing.T) {
	s := shop.New()
	s.Tariffs[1] = shop.Tariff{}
	listAt(s, "Kar", 1, 0)
	listAt(s, "kar", 1, 0)

	store := &recorder{Storefront: s}
	got, err := basket.Find(t.Context(), store, goodCopiesOf("Kar", "kar"), basket.Limits{})
	expectCheapest(t, got, err, 0, 1)
	if len(got.Purchases) != 2 {
		t.Errorf("got %+v", got.Purchases)
	}
	store.expectQuestions(t, "Kar from 0", "kar from 0", "seller 1")
}

func TestACopyThatIsRuledOutIsStillChecked(t *testing.T) {
	s := shop.New()
	listAt(s, "A", 1, 10_00)
	s.List("A", basket.Offer{Seller: 2, Price: 20_00, Condition: basket.Poor, Edition: -1})

	store := &recorder{Storefront: s}
	if _, err := basket.Find(t.Context(), store, goodCopiesOf("A"), basket.Limits{}); !errors.Is(err, basket.ErrAborted) {
		t.Errorf("got %v", err)
	}
	store.expectQuestions(t, "A from 0")
}
