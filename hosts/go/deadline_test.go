package basket_test

import (
	"context"
	"net"
	"testing"
	"time"

	"basket"
)

// lateContext has a deadline, but never hears that it has passed. A real context is in that state
// for a moment, until its timer has run.
type lateContext struct {
	context.Context
	deadline time.Time
}

func (c *lateContext) Deadline() (time.Time, bool) { return c.deadline, true }

func TestAConnectionThatTimesOutAtTheDeadlineGivesTheBestSoFar(t *testing.T) {
	carrier, silent := net.Pipe()
	defer carrier.Close()
	defer silent.Close()

	s, wants := marketplace(1, 12, 30, 200)
	ctx, quotes := &lateContext{t.Context(), time.Now().Add(time.Second)}, 0
	got, err := basket.Find(ctx, hooked{s, func() error {
		if quotes++; quotes < 40 {
			return nil
		}
		carrier.SetDeadline(ctx.deadline)
		_, err := carrier.Read(make([]byte, 1))
		return err
	}}, wants, basket.Limits{})
	if err != nil || got.Outcome != basket.OutOfTime || len(got.Purchases) != 12 {
		t.Errorf("got %+v, %v", got, err)
	}
}
