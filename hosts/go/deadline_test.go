package basket_test

import (
	"context"
	"errors"
	"fmt"
	"net"
	"reflect"
	"testing"
	"time"

	"basket"
	"basket/shop"
)

func TestAConnectionThatTimesOutAtTheDeadlineGivesTheBestSoFar(t *testing.T) {
	carrier, silent := net.Pipe()
	defer carrier.Close()
	defer silent.Close()

	s, wants := marketplace(1, 12, 30, 200)
	ctx, quotes := &lateContext{t.Context(), time.Now().Add(time.Second)}, 0
	got, err := basket.Find(ctx, hooked{s, func() error {
		if quotes++; quotes < 40 {
			return nil
		}
		carrier.SetDeadline(ctx.deadline)
		_, err := carrier.Read(make([]byte, 1))
		return err
	}}, wants, basket.Limits{})
	if err != nil || got.Outcome != basket.OutOfTime || len(got.Purchases) != 12 {
		t.Errorf("got %+v, %v", got, err)
	}
}

// The first page of each title has an acceptable copy, so the thirteenth is the first further page.
func TestADeadlineAtAFurtherPageLeavesMergedParcels(t *testing.T) {
	s, wants := marketplace(1, 12, 200, 800)
	earlier := checkedFind(t.Context(), t, s, wants, basket.Limits{MaxSteps: 1})
	for _, given := range []int{12, 100} {
		ctx, pages := &lateContext{t.Context(), time.Now().Add(time.Hour)}, 0
		got, err := basket.Find(ctx, pageHooked{s, func() error {
			if pages++; pages <= given {
				return nil
			}
			ctx.deadline = time.Now()
			return context.DeadlineExceeded
		}}, wants, basket.Limits{})
		if err != nil || got.Outcome != basket.OutOfTime || got.Total >= earlier.Total || len(got.Parcels) >= len(earlier.Parcels) {
			t.Errorf("after %d pages: got %+v, %v, and with fewer it was %v", given, got, err, earlier.Total)
		}
		earlier = got
	}
}

// At one question after another, time runs out by a cancel and by the deadline, and the storefront either
// still answers or fails. Before the deadline, the same failure is the storefront's own.
func TestADeadlineStopsASearchJustAsACancelDoes(t *testing.T) {
	s, wants := marketplace(1, 5, 30, 20)
	cutOff := errors.New("connection closed")
	for last := 1; ; last++ {
		var questions int
		search := func(ctx context.Context, end func(), reply error) (basket.Basket, error) {
			questions = 0
			return basket.Find(ctx, beforeEach(s, func() error {
				if questions++; questions < last {
					return nil
				}
				end()
				return reply
			}), wants, basket.Limits{})
		}

		for _, reply := range []error{nil, cutOff} {
			ctx, cancel := context.WithCancel(t.Context())
			want, wantErr := search(ctx, cancel, reply)
			cancel()

			late := &lateContext{t.Context(), time.Now().Add(time.Hour)}
			got, err := search(late, func() { late.deadline = time.Now() }, reply)
			if !reflect.DeepEqual(got, want) || questions > last ||
				(err == nil) != (wantErr == nil) || (err != nil && !errors.Is(err, context.DeadlineExceeded)) {
				t.Fatalf("question %d, reply %v: got %q, %v, and a cancel gives %q, %v",
					last, reply, got.Outcome, err, want.Outcome, wantErr)
			}
		}

		_, err := search(&lateContext{t.Context(), time.Now().Add(time.Hour)}, func() {}, cutOff)
		if questions < last {
			return
		}
		if !errors.Is(err, cutOff) || questions > last {
			t.Fatalf("question %d failed with time to spare, and gave %v after %d questions", last, err, questions)
		}
	}
}

// spreadOut makes a shop whose copies are dealt out evenly, among both the titles and the sellers.
func spreadOut(copies, titles, sellers int) (*shop.Shop, []basket.Want) {
	s, wants := shop.New(), make([]basket.Want, titles)
	for n := range copies {
		title, seller := fmt.Sprint("title ", n%titles), int64(n%sellers)
		wants[n%titles].Title = title
		s.List(title, basket.Offer{Seller: seller, Price: 50_00})
		s.Tariffs[seller] = shop.Tariff{Fee: 45_00}
	}
	return s, wants
}

func TestAVeryLongListStopsSoonAfterItIsCanceled(t *testing.T) {
	skipIfShort(t)
	const size = 60_000
	s, wants := spreadOut(size, size, size)
	ctx, cancel := context.WithCancel(t.Context())
	defer cancel()

	var canceled time.Time
	quotes := 0
	got, err := basket.Find(ctx, hooked{s, func() error {
		if quotes++; quotes == size {
			cancel()
			canceled = time.Now()
		}
		return nil
	}}, wants, basket.Limits{})
	if took := time.Since(canceled); err != nil || got.Total != size*95_00 || took > longestStop {
		t.Errorf("got %v, %v, %v after the cancel", got.Total, err, took)
	}
}

// A search can't be stopped while it isn't looking at its context, so that mustn't last long.
func TestASearchCanAlwaysBeStoppedSoonWhateverTheShapeOfTheShop(t *testing.T) {
	skipIfShort(t)
	const size = 60_000
	for _, titles := range []int{1, 12, 250, size} {
		for _, sellers := range []int{7, 251, size} {
			s, wants := spreadOut(size, titles, sellers)
			lastLook, longest := time.Now(), time.Duration(0)
			look := func() { lastLook, longest = time.Now(), max(longest, time.Since(lastLook)) }

			_, err := basket.Find(hookedContext{t.Context(), look}, s, wants, basket.Limits{MaxQuotes: 5000, MaxSteps: 10_000_000})
			if look(); err != nil || longest > longestStop {
				t.Errorf("%d titles, %d sellers: got %v, and it went %v without a look", titles, sellers, err, longest)
			}
		}
	}
}
