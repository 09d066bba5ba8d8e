package basket

import (
	"context"
	"math"
	"reflect"
	"runtime"
	"runtime/debug"
	"sync"
	"time"
)

// A search holds a thread even while it waits for the storefront, and Go ends a process that has too
// many. So each search needs a slot, and waits if none is free.
const maxSearches = 5000

// The pool at depth 0 is for any call. But its searches may all be waiting for calls that their
// storefronts have made, so each depth of such calls has a pool of its own to fall back on. Each is
// a quarter the size of the one before.
var pools struct {
	sync.Mutex
	byDepth []chan struct{}
}

func poolAt(depth int) chan struct{} {
	pools.Lock()
	defer pools.Unlock()
	for len(pools.byDepth) <= depth {
		size := max(maxSearches>>(2*len(pools.byDepth)), 1)
		pools.byDepth = append(pools.byDepth, make(chan struct{}, size))
	}
	return pools.byDepth[depth]
}

// A storefront may need a thread for each search too, as a driver in C does. So the pools, which
// come to less than twice maxSearches, mustn't use up the threads that the program was allowed.
func init() {
	debug.SetMaxThreads(debug.SetMaxThreads(math.MaxInt32) + 2*maxSearches)
}

// takeSlot waits for a slot, unless the context ends first. Receive from its pool to give it back.
func takeSlot(ctx context.Context) (pool <-chan struct{}, err error) {
	shared := poolAt(0)
	select {
	case shared <- struct{}{}:
		return shared, nil
	default:
	}

	var late <-chan time.Time
	if deadline, ok := ctx.Deadline(); ok {
		late = time.After(time.Until(deadline))
	}

	own := poolAt(depth())
	select {
	case shared <- struct{}{}:
		return shared, nil
	case own <- struct{}{}:
		return own, nil
	case <-ctx.Done():
		return nil, ctx.Err()
	case <-late:
		return nil, context.DeadlineExceeded
	}
}

// depth counts the calls of Find on this goroutine that are waiting for their storefronts.
func depth() (count int) {
	var stack []uintptr
	for len(stack) == cap(stack) {
		stack = make([]uintptr, 2*len(stack)+64)
		stack = stack[:runtime.Callers(0, stack)]
	}

	name := runtime.FuncForPC(reflect.ValueOf((*call).answer).Pointer()).Name()
	for frames, more := runtime.CallersFrames(stack), true; more; {
		var frame runtime.Frame
		if frame, more = frames.Next(); frame.Function == name {
			count++
		}
	}
	return count
}
