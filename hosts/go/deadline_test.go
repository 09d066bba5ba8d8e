package basket_test

import (
	"context"
	"errors"
	"net"
	"reflect"
	"testing"
	"time"

	"basket"
)

// lateContext has a deadline, but never hears that it has passed. A real context is in that state
// for a moment, until its timer has run.
type lateContext struct {
	context.Context
	deadline time.Time
}

func (c *lateContext) Deadline() (time.Time, bool) { return c.deadline, true }

func TestAConnectionThatTimesOutAtTheDeadlineGivesTheBestSoFar(t *testing.T) {
	carrier, silent := net.Pipe()
	defer carrier.Close()
	defer silent.Close()

	s, wants := marketplace(1, 12, 30, 200)
	ctx, quotes := &lateContext{t.Context(), time.Now().Add(time.Second)}, 0
	got, err := basket.Find(ctx, hooked{s, func() error {
		if quotes++; quotes < 40 {
			return nil
		}
		carrier.SetDeadline(ctx.deadline)
		_, err := carrier.Read(make([]byte, 1))
		return err
	}}, wants, basket.Limits{})
	if err != nil || got.Outcome != basket.OutOfTime || len(got.Purchases) != 12 {
		t.Errorf("got %+v, %v", got, err)
	}
}

// beforeEach returns a storefront that runs a hook before each page and each quote.
func beforeEach(store basket.Storefront, hook func() error) basket.Storefront {
	return hooked{pageHooked{store, hook}, hook}
}

// At each question in turn, time runs out by a cancel and by the deadline, and the storefront either
// still answers or fails. Before the deadline, the same failure is the storefront's own.
func TestADeadlineStopsASearchJustAsACancelDoes(t *testing.T) {
	s, wants := marketplace(1, 5, 30, 20)
	cutOff := errors.New("connection closed")
	for last := 1; ; last++ {
		var questions int
		search := func(ctx context.Context, end func(), reply error) (basket.Basket, error) {
			questions = 0
			return basket.Find(ctx, beforeEach(s, func() error {
				if questions++; questions < last {
					return nil
				}
				end()
				return reply
			}), wants, basket.Limits{})
		}

		for _, reply := range []error{nil, cutOff} {
			ctx, cancel := context.WithCancel(t.Context())
			want, wantErr := search(ctx, cancel, reply)
			cancel()

			late := &lateContext{t.Context(), time.Now().Add(time.Hour)}
			got, err := search(late, func() { late.deadline = time.Now() }, reply)
			if !reflect.DeepEqual(got, want) || questions > last ||
				(err == nil) != (wantErr == nil) || (err != nil && !errors.Is(err, context.DeadlineExceeded)) {
				t.Fatalf("question %d, reply %v: got %q, %v, and a cancel gives %q, %v",
					last, reply, got.Outcome, err, want.Outcome, wantErr)
			}
		}

		_, err := search(&lateContext{t.Context(), time.Now().Add(time.Hour)}, func() {}, cutOff)
		if questions < last {
			return
		}
		if !errors.Is(err, cutOff) {
			t.Fatalf("question %d failed with time to spare, and gave %v", last, err)
		}
	}
}
