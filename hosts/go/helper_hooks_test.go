// Storefronts and contexts that let a test act in the middle of a search.

package basket_test

import (
	"context"
	"time"

	"basket"
)

// hooked is a storefront that runs a hook before each quote, and fails if the hook does.
type hooked struct {
	basket.Storefront
	hook func() error
}

func (h hooked) Quote(ctx context.Context, seller int64, copies []basket.Offer) (basket.Kurus, error) {
	if err := h.hook(); err != nil {
		return 0, err
	}
	return h.Storefront.Quote(ctx, seller, copies)
}

// pageHooked is a storefront that runs a hook before each page, and fails if the hook does.
type pageHooked struct {
	basket.Storefront
	hook func() error
}

func (h pageHooked) Offers(ctx context.Context, title string, skip int) ([]basket.Offer, error) {
	if err := h.hook(); err != nil {
		return nil, err
	}
	return h.Storefront.Offers(ctx, title, skip)
}

// beforeEach returns a storefront that runs a hook before each page and each quote.
func beforeEach(store basket.Storefront, hook func() error) basket.Storefront {
	return hooked{pageHooked{store, hook}, hook}
}

// hookedContext runs a hook whenever it's asked if it has ended.
type hookedContext struct {
	context.Context
	hook func()
}

func (c hookedContext) Err() error {
	c.hook()
	return c.Context.Err()
}

// lateContext has a deadline, but never hears that it has passed. A real context is in that state
// for a moment, until its timer has run.
type lateContext struct {
	context.Context
	deadline time.Time
}

func (c *lateContext) Deadline() (time.Time, bool) { return c.deadline, true }
