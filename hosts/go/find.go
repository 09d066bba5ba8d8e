package basket

// #cgo LDFLAGS: ${SRCDIR}/lib/libbasket.a
// #include "bridge.h"
import "C"

import (
	"context"
	"embed"
	"errors"
	"fmt"
	"runtime"
	"runtime/cgo"
	"time"
	"unsafe"
)

// Go overlooks the files in lib/ unless they're embedded: vendoring would leave them out, and the
// build cache would miss a new build of them. The linker drops this unused copy.
//
//go:embed lib
var _ embed.FS

// Find chooses one copy of each title that can be had. If sellers won't ship them all, earlier
// titles win. Any number of goroutines may call it at once, though beyond 5,000 a call may have to wait.
//
// If it reaches a limit or ctx ends, it returns the best basket so far, whose Outcome says why it
// stopped. If there's no basket yet, the error is a *StoppedError.
func Find(ctx context.Context, store Storefront, wants []Want, limits Limits) (Basket, error) {
	pool, err := takeSlot(ctx)
	if err != nil {
		return Basket{}, &StoppedError{Reason: OutOfTime, Err: err, Titles: []string{}}
	}
	defer func() { <-pool }()

	c := &call{ctx: ctx, store: store, questions: make(chan func() C.Reply), replies: make(chan C.Reply)}

	// The library gets a goroutine of its own, so that the caller's code isn't called from C. There
	// it would be locked to a thread, where using an iterator from iter.Pull can end the process.
	var found Basket
	go func() {
		defer close(c.questions)
		found, err = c.search(wants, limits)
	}()

	// If the storefront panics, this tells the library that it's broken, and waits for it to stop.
	defer func() {
		close(c.replies)
		for range c.questions {
		}
	}()

	for question := range c.questions {
		c.replies <- question()
	}
	return found, err
}

// A call is the state of one Find. Only one of its two goroutines runs at a time, so it needs no lock.
type call struct {
	ctx       context.Context
	store     Storefront
	questions chan func() C.Reply // What the library needs run on the caller's goroutine.
	replies   chan C.Reply
	pinner    runtime.Pinner // Holds the Go memory that the library has been lent.
	err       error          // Why the storefront gave no answer.
}

// search runs the library.
func (c *call) search(wants []Want, limits Limits) (Basket, error) {
	defer c.pinner.Unpin()
	handle := cgo.NewHandle(c)
	defer handle.Delete()

	// The reason for an abort is kept by the thread.
	runtime.LockOSThread()
	defer runtime.UnlockOSThread()

	// All that the library allocates is in this heap, including its result.
	heap := (*C.basket_Heap)(C.calloc(1, C.sizeof_basket_Heap))
	defer C.free(unsafe.Pointer(heap))
	defer C.basket_free_heap(heap)

	// Go takes this for mere bytes, and needn't align it as C expects.
	result := (*C.basket_BasketOrProblemOrStoppedOrTrouble)(C.calloc(1, C.sizeof_basket_BasketOrProblemOrStoppedOrTrouble))
	defer C.free(unsafe.Pointer(result))

	status := C.find_with(C.uintptr_t(handle), heap, wantsToC(wants, &c.pinner), limitsToC(limits), result)
	if status != C.basket_RETURNED {
		return Basket{}, fmt.Errorf("%w: %s", ErrAborted, C.GoString(C.basket_stopped()))
	}
	if result.kind == C.basket_BasketOrProblemOrStoppedOrTrouble_ok {
		return basketFromC(payload[C.basket_Basket](result.anon0[:])), nil
	}

	failure := payload[C.basket_ProblemOrStoppedOrTrouble](result.anon0[:])
	switch failure.kind {
	case C.basket_ProblemOrStoppedOrTrouble_Problem:
		return Basket{}, problemFromC(payload[C.basket_Problem](failure.anon0[:]))
	case C.basket_ProblemOrStoppedOrTrouble_Stopped:
		return Basket{}, stoppedFromC(payload[C.basket_Stopped](failure.anon0[:]), c.err)
	}
	return Basket{}, c.err
}

// ask has the caller's goroutine put one question to the storefront, and waits for the reply.
func (c *call) ask(question func() error) C.Reply {
	c.questions <- func() C.Reply { return c.answer(question) }
	if reply, ok := <-c.replies; ok {
		return reply
	}
	return C.BROKEN
}

// answer puts one question to the storefront, unless time is up.
func (c *call) answer(question func() error) C.Reply {
	if whyEnded(c.ctx) == nil {
		if c.err = question(); c.err == nil {
			return C.ANSWERED
		}
	}

	// A storefront that's cut off may report that by any error, so the context decides.
	if err := whyEnded(c.ctx); err != nil {
		c.err = err
		return C.OUT_OF_TIME
	}
	return C.BROKEN
}

// whyEnded is like ctx.Err, but doesn't wait for the context's timer. A connection that was given
// the same deadline can time out a moment before that has run.
func whyEnded(ctx context.Context) error {
	if err := ctx.Err(); err != nil {
		return err
	}
	if deadline, ok := ctx.Deadline(); ok && !time.Now().Before(deadline) {
		return context.DeadlineExceeded
	}
	return nil
}

//export goOffers
func goOffers(handle C.uintptr_t, title C.basket_Str, skip C.int64_t, page *C.basket_OfferList) C.Reply {
	c := cgo.Handle(handle).Value().(*call)
	return c.ask(func() error {
		name := stringFromC(title.data, title.size)
		offers, err := c.store.Offers(c.ctx, name, int(skip))
		if err != nil {
			return fmt.Errorf("basket: reading the offers for %q: %w", name, err)
		}
		*page = offersToC(offers, &c.pinner)
		return nil
	})
}

//export goQuote
func goQuote(handle C.uintptr_t, seller C.int64_t, copies C.basket_OfferSlice, fee *C.int64_t, kind *C.uint8_t) C.Reply {
	c := cgo.Handle(handle).Value().(*call)
	return c.ask(func() error {
		quote, err := c.store.Quote(c.ctx, int64(seller), listFromC(copies.data, copies.size, offerFromC))
		if errors.Is(err, ErrRefused) {
			*kind = C.basket_Quote_refused
			return nil
		}
		if err != nil {
			return fmt.Errorf("basket: asking seller %d for a quote: %w", seller, err)
		}
		*kind, *fee = C.basket_Quote_fee, C.int64_t(quote)
		return nil
	})
}

//export goIsOutOfTime
func goIsOutOfTime(handle C.uintptr_t) C.bool {
	c := cgo.Handle(handle).Value().(*call)
	return c.ask(func() error { return nil }) != C.ANSWERED
}
