package basket

// #include "bridge.h"
import "C"

import (
	"cmp"
	"fmt"
	"runtime"
	"strings"
	"unsafe"
)

// Values go in unchecked, since the library tests each one against its type.

func wantsToC(wants []Want, pinner *runtime.Pinner) C.basket_WantSlice {
	list := make([]C.basket_Want, len(wants))
	for i, want := range wants {
		title := unsafe.StringData(want.Title)
		pinner.Pin(title)
		list[i] = C.basket_Want{
			title:           C.basket_Text{data: (*C.char)(unsafe.Pointer(title)), size: C.size_t(len(want.Title))},
			worst_condition: C.basket_Condition(want.WorstCondition),
			oldest_edition:  editionToC(want.OldestEdition),
			newest_edition:  editionToC(want.NewestEdition),
		}
	}
	return C.basket_WantSlice{data: unsafe.SliceData(list), size: C.size_t(len(list))}
}

func offersToC(offers []Offer, pinner *runtime.Pinner) C.basket_OfferList {
	list := make([]C.basket_Offer, len(offers))
	for i, offer := range offers {
		list[i] = C.basket_Offer{
			listing:   C.int64_t(offer.Listing),
			seller:    C.int64_t(offer.Seller),
			price:     C.int64_t(offer.Price),
			condition: C.basket_Condition(offer.Condition),
			edition:   editionToC(offer.Edition),
		}
	}
	pinner.Pin(unsafe.SliceData(list))
	return C.basket_OfferList{data: unsafe.SliceData(list), size: C.size_t(len(list))}
}

func limitsToC(limits Limits) C.basket_Limits {
	// The library takes up to 2^56, which is as good as no limit, so math.MaxInt64 may mean that too.
	size := func(limit, byDefault int64) C.int64_t { return C.int64_t(min(cmp.Or(limit, byDefault), 1<<56)) }
	return C.basket_Limits{
		max_quotes: size(limits.MaxQuotes, C.basket_default_max_quotes),
		max_steps:  size(limits.MaxSteps, C.basket_default_max_steps),
		max_bytes:  size(limits.MaxBytes, C.basket_default_max_bytes),
		max_pages:  size(limits.MaxPages, 0),
	}
}

func editionToC(edition int) C.basket_IntOrNone {
	return C.basket_IntOrNone{is_some: edition != 0, value: C.int64_t(edition)}
}

// Values come out as copies, since the library's memory is freed when Find returns.

// payload returns what a variant's case holds. cgo only shows that as bytes, which Go may put at any
// address, so they're copied to where a T is aligned.
func payload[T any](union []byte) (held T) {
	copy(unsafe.Slice((*byte)(unsafe.Pointer(&held)), unsafe.Sizeof(held)), union)
	return held
}

func listFromC[From, To any](data *From, size C.size_t, convert func(From) To) []To {
	list := make([]To, size)
	for i, item := range unsafe.Slice(data, size) {
		list[i] = convert(item)
	}
	return list
}

func stringFromC(data *C.char, size C.size_t) string {
	return strings.Clone(unsafe.String((*byte)(unsafe.Pointer(data)), size))
}

func textFromC(text C.basket_Text) string { return stringFromC(text.data, text.size) }

func offerFromC(from C.basket_Offer) Offer {
	offer := Offer{
		Listing:   int64(from.listing),
		Seller:    int64(from.seller),
		Price:     Kurus(from.price),
		Condition: Condition(from.condition),
	}
	if from.edition.is_some {
		offer.Edition = int(from.edition.value)
	}
	return offer
}

func purchaseFromC(from C.basket_Purchase) Purchase {
	return Purchase{Title: textFromC(from.title), Offer: offerFromC(from.offer)}
}

func parcelFromC(from C.basket_Parcel) Parcel {
	return Parcel{
		Seller:   int64(from.seller),
		Copies:   listFromC(from.copies.data, from.copies.size, offerFromC),
		Shipping: Kurus(from.shipping),
	}
}

var outcomes = map[C.basket_Outcome]Outcome{
	C.basket_Outcome_cheapest:     Cheapest,
	C.basket_Outcome_quote_limit:  QuoteLimit,
	C.basket_Outcome_step_limit:   StepLimit,
	C.basket_Outcome_memory_limit: MemoryLimit,
	C.basket_Outcome_page_limit:   PageLimit,
	C.basket_Outcome_out_of_time:  OutOfTime,
}

func basketFromC(from C.basket_Basket) Basket {
	found := Basket{
		Purchases:   listFromC(from.purchases.data, from.purchases.size, purchaseFromC),
		Unavailable: listFromC(from.unavailable.data, from.unavailable.size, textFromC),
		Parcels:     listFromC(from.parcels.data, from.parcels.size, parcelFromC),
		Total:       Kurus(from.total),
		LowerBound:  Kurus(from.lower_bound),
		Outcome:     outcomes[from.outcome],
	}
	if from.unshippable.size > 0 {
		found.Unshippable = listFromC(from.unshippable.data, from.unshippable.size, textFromC)
	}
	return found
}

// contextErr is why the context ended, if it did.
func stoppedFromC(from C.basket_Stopped, contextErr error) error {
	return &StoppedError{
		Reason:     outcomes[from.reason],
		Titles:     listFromC(from.titles.data, from.titles.size, textFromC),
		OutOfPages: bool(from.are_out_of_pages),
		Err:        contextErr,
	}
}

func problemFromC(problem C.basket_Problem) error {
	held := problem.anon0[:]
	switch problem.kind {
	case C.basket_Problem_repeated_title:
		return fmt.Errorf("%w: %q", ErrRepeatedTitle, textFromC(payload[C.basket_Text](held)))
	case C.basket_Problem_backward_editions:
		return fmt.Errorf("%w: %q", ErrBackwardEditions, textFromC(payload[C.basket_Text](held)))
	case C.basket_Problem_out_of_order:
		return fmt.Errorf("%w: listing %d", ErrOutOfOrder, payload[int64](held))
	case C.basket_Problem_repeated_listing:
		return fmt.Errorf("%w: listing %d", ErrRepeatedListing, payload[int64](held))
	case C.basket_Problem_total_too_large:
		return ErrTotalTooLarge
	}
	panic(fmt.Sprintf("basket: the library has a problem that Go doesn't know: %d", problem.kind))
}
