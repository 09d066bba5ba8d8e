package basket_test

import (
	"context"
	"iter"
	"runtime"
	"runtime/debug"
	"slices"
	"strings"
	"testing"
	"time"

	"basket"
	"basket/shop"
)

// cursorShop opens a cursor on each title when it's first asked for, as a database's client might.
type cursorShop struct {
	*shop.Shop
	cursors map[string]func() ([]basket.Offer, bool)
	stops   []func()
}

func (s *cursorShop) Offers(_ context.Context, title string, _ int) ([]basket.Offer, error) {
	if s.cursors[title] == nil {
		next, stop := iter.Pull(slices.Chunk(s.Shelves[title], 5))
		s.cursors[title], s.stops = next, append(s.stops, stop)
	}
	page, _ := s.cursors[title]()
	return page, nil
}

func TestAStorefrontMayPageWithIteratorsAndStopThemAfterward(t *testing.T) {
	s, wants := marketplace(1, 2, 300, 200)
	store := &cursorShop{Shop: s, cursors: map[string]func() ([]basket.Offer, bool){}}
	got, err := basket.Find(t.Context(), store, wants, basket.Limits{})
	for _, stop := range store.stops {
		stop()
	}
	if err != nil || got.Total != leastCost(t, s, wants) {
		t.Errorf("got %+v, %v", got, err)
	}
}

// findWithHook runs a hook in each call that Find makes to the caller's code.
func findWithHook(t *testing.T, hook func()) {
	store := beforeEach(smallShop(), func() error { hook(); return nil })
	got, err := basket.Find(hookedContext{t.Context(), hook}, store, twoTitles, basket.Limits{})
	if err != nil || got.Total != 190_67 {
		t.Errorf("got %+v, %v", got, err)
	}
}

// Go has rules of its own for code that C calls, and the caller's code mustn't come under them.
func TestTheCallersCodeRunsOnItsGoroutineWithNoCInBetween(t *testing.T) {
	findWithHook(t, func() {
		if stack := string(debug.Stack()); !strings.Contains(stack, t.Name()+"(") || strings.Contains(stack, "_Cfunc_") {
			t.Fatalf("it was called from %s", stack)
		}
	})

	// This is fatal if Find has locked the goroutine to its thread.
	next, stop := iter.Pull(slices.Values(make([]int, 1000)))
	defer stop()
	findWithHook(t, func() { next() })
}

func TestAPanicOrAGoexitAtAnyPointLeavesNothingRunning(t *testing.T) {
	calls := 0
	findWithHook(t, func() { calls++ })
	goroutines := runtime.NumGoroutine()

	for last := range calls {
		for raised, leave := range map[any]func(){"no tariff": func() { panic("no tariff") }, nil: runtime.Goexit} {
			recovered, left := make(chan any), last
			go func() {
				defer func() { recovered <- recover() }()
				findWithHook(t, func() {
					if left--; left < 0 {
						leave()
					}
				})
				t.Errorf("call %d: Find returned", last)
			}()
			if got := <-recovered; got != raised || left != -1 {
				t.Errorf("call %d: got %v, and %d more calls", last, got, -1-left)
			}
		}
	}

	for start := time.Now(); runtime.NumGoroutine() > goroutines; time.Sleep(time.Millisecond) {
		if time.Since(start) > 10*time.Second {
			t.Fatalf("%d goroutines are left", runtime.NumGoroutine()-goroutines)
		}
	}
}
