package basket_test

import (
	"context"
	"iter"
	"slices"
	"testing"

	"basket"
	"basket/shop"
)

// cursorShop opens a cursor on each title when it's first asked for, as a database's client might.
type cursorShop struct {
	*shop.Shop
	cursors map[string]func() ([]basket.Offer, bool)
	stops   []func()
}

func (s *cursorShop) Offers(_ context.Context, title string, _ int) ([]basket.Offer, error) {
	if s.cursors[title] == nil {
		next, stop := iter.Pull(slices.Chunk(s.Shelves[title], 5))
		s.cursors[title], s.stops = next, append(s.stops, stop)
	}
	page, _ := s.cursors[title]()
	return page, nil
}

func TestAStorefrontMayPageWithIteratorsAndStopThemAfterward(t *testing.T) {
	s, wants := marketplace(1, 2, 300, 200)
	store := &cursorShop{Shop: s, cursors: map[string]func() ([]basket.Offer, bool){}}
	got, err := basket.Find(t.Context(), store, wants, basket.Limits{})
	for _, stop := range store.stops {
		stop()
	}
	if err != nil || got.Total != leastCost(t, s, wants) {
		t.Errorf("got %+v, %v", got, err)
	}
}
