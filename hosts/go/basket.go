// Package basket finds the cheapest basket of used books, shipping included.
//
// The choosing is done by a library written in Stet, which has to be built into lib/ first.
package basket

import (
	"context"
	"errors"
	"fmt"
)

// Kurus is an amount of money. There are 100 kuruş in a lira.
type Kurus int64

// String writes an amount that isn't negative as lira, such as "12,50 TL".
func (k Kurus) String() string { return fmt.Sprintf("%d,%02d TL", k/100, k%100) }

// Condition is the state of a copy.
type Condition uint8

// The conditions run from worst to best.
const (
	Poor Condition = iota
	Fair
	Good
	VeryGood
	LikeNew
)

// Offer is one copy that's for sale.
type Offer struct {
	Listing   int64 // The storefront's id for this copy, which no other copy has.
	Seller    int64
	Price     Kurus
	Condition Condition
	Edition   int // The first is 1, and 0 means that the seller didn't say.
}

// Want is a title that the buyer wants. Each limit is inclusive, and its zero value allows anything.
type Want struct {
	Title          string // Whatever the storefront knows the title by, in UTF-8.
	WorstCondition Condition
	OldestEdition  int
	NewestEdition  int
}

// Storefront is what Find asks of its caller. Find calls it on the caller's goroutine, and its
// answers have to agree with each other until Find returns.
type Storefront interface {
	// Offers returns the next page of a title's offers, cheapest first, leaving out the first
	// skip of them. A page may be any size, and an empty one means that there are no more.
	Offers(ctx context.Context, title string, skip int) ([]Offer, error)

	// Quote returns what a seller charges to ship exactly these copies together, or ErrRefused if
	// the seller won't.
	Quote(ctx context.Context, seller int64, copies []Offer) (Kurus, error)
}

// ErrRefused, or an error that wraps it, is how Quote says that a seller won't ship exactly those
// copies together. It says nothing about any other parcel, larger or smaller, and the search goes on.
var ErrRefused = errors.New("basket: the seller refuses this parcel")

// Limits bounds the work of one search. A field that's zero has its default.
type Limits struct {
	MaxQuotes int64 // Default 50,000. It's raised to the number of titles that can be had, if it's lower.
	MaxSteps  int64 // Default 1,000,000,000. A step takes a few nanoseconds.
	MaxBytes  int64 // Default 64 MiB. Roughly the memory for partial baskets and quotes.
	MaxPages  int64 // Default no limit. The most pages to ask for of any one title, counting an empty one.
}

// Outcome says that a basket is the cheapest, or what stopped the search before it could tell.
type Outcome string

const (
	Cheapest    Outcome = "cheapest"
	QuoteLimit  Outcome = "quote limit"
	StepLimit   Outcome = "step limit"
	MemoryLimit Outcome = "memory limit"
	PageLimit   Outcome = "page limit"
	OutOfTime   Outcome = "out of time"
)

// Purchase is the copy that was chosen for a title.
type Purchase struct {
	Title string
	Offer Offer
}

// Parcel is all that's bought from one seller, and the storefront's quote for shipping it.
type Parcel struct {
	Seller   int64
	Copies   []Offer
	Shipping Kurus
}

// Basket has one copy of each title that can be had and shipped.
type Basket struct {
	Purchases   []Purchase // In the order that the titles were asked for.
	Unavailable []string   // The titles that have no copy within the buyer's limits.
	Unshippable []string   // Those that no basket can ship along with the earlier purchases, or nil.
	Parcels     []Parcel
	Total       Kurus // The purchases' prices, plus the parcels' shipping.
	LowerBound  Kurus // No basket of the same titles that ships, within the buyer's limits, costs less.
	Outcome     Outcome
}

// StoppedError means that a limit or the context stopped a search before it had a basket to return.
type StoppedError struct {
	Reason Outcome // Which limit it was, or OutOfTime.
	Err    error   // The context's error if the reason is OutOfTime, and otherwise nil.

	// The titles that are in the way, if any, in the order that they were asked for. A search
	// without them may get further.
	Titles []string

	// If this is true, those titles' pages ran out before an acceptable copy or an empty page.
	// Otherwise each was in a refused parcel, and in no accepted one. There are never both kinds.
	OutOfPages bool
}

func (e *StoppedError) Error() string {
	text := "basket: " + string(e.Reason)
	if e.Err != nil {
		text = "basket: " + e.Err.Error()
	}
	if e.OutOfPages {
		text += fmt.Sprintf(", and the pages ran out for %q", e.Titles)
	} else if len(e.Titles) > 0 {
		text += fmt.Sprintf(", with no parcel accepted for %q", e.Titles)
	}
	return text
}

func (e *StoppedError) Unwrap() error { return e.Err }

// Find's other errors wrap one of these, or the storefront's own error.
var (
	ErrRepeatedTitle    = errors.New("basket: a title is wanted more than once")
	ErrBackwardEditions = errors.New("basket: the oldest edition allowed is after the newest")
	ErrOutOfOrder       = errors.New("basket: an offer came after a dearer one")
	ErrRepeatedListing  = errors.New("basket: a listing was offered more than once")
	ErrTotalTooLarge    = errors.New("basket: the total doesn't fit in 64 bits")

	// ErrAborted means that the library met a value that its types rule out, such as a negative
	// price, or that it ran out of memory or stack. The error's text says which.
	ErrAborted = errors.New("basket: the library stopped")
)
