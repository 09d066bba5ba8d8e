// Thousands of calls at once. Go keeps a crowd's threads, which would slow the other tests down. So
// each test's name here has to begin with TestCrowd, by which test/hosts.sh and slow/race.sh run them
// in a process of their own.

package basket_test

import (
	"context"
	"reflect"
	"runtime"
	"sync"
	"sync/atomic"
	"testing"
	"time"

	"basket"
	"basket/shop"
)

// oneCopyShop runs a hook before each page.
func oneCopyShop(hook func() error) basket.Storefront {
	s := shop.New()
	listAt(s, "A", 1, 10_00)
	return pageHooked{s, hook}
}

// buyTheCopy runs a hook at the first page, and checks the basket.
func buyTheCopy(t *testing.T, hook func()) {
	once := sync.OnceValue(func() error { hook(); return nil })
	got, err := basket.Find(t.Context(), oneCopyShop(once), anyCopyOf("A"), basket.Limits{})
	if err != nil || got.Total != 60_00 || got.Outcome != basket.Cheapest {
		t.Errorf("got %+v, %v", got, err)
	}
}

// crowd runs a function on many goroutines at once, and returns one that waits for them all.
func crowd(size int, run func()) (wait func()) {
	var group sync.WaitGroup
	group.Add(size)
	for range size {
		go func() {
			defer group.Done()
			run()
		}()
	}
	return group.Wait
}

// heldCrowd starts many calls, and returns once at least 5,000 are held at their first pages, and
// no more are arriving.
func heldCrowd(t *testing.T, size int, afterward func()) (release func()) {
	var held atomic.Int64
	isFull, goOn := make(chan struct{}), make(chan struct{})
	wait := crowd(size, func() {
		buyTheCopy(t, func() {
			if held.Add(1) == 5000 {
				close(isFull)
			}
			<-goOn
			afterward()
		})
	})

	select {
	case <-isFull:
	case <-time.After(time.Minute):
		t.Errorf("only %d calls reached the storefront", held.Load())
	}
	for earlier := int64(-1); held.Load() > earlier; time.Sleep(300 * time.Millisecond) {
		earlier = held.Load()
	}
	return func() { close(goOn); wait() }
}

func TestCrowdGetsItsBasketsFromASlowStorefront(t *testing.T) {
	skipIfShort(t)
	crowd(12_000, func() { buyTheCopy(t, func() { time.Sleep(2 * time.Second) }) })()
}

func TestCrowdHoldsUpNoCallOnceItsContextEnds(t *testing.T) {
	skipIfShort(t)
	defer heldCrowd(t, 12_000, func() {})()

	const patience = 100 * time.Millisecond
	expectOutOfTime := func(ctx context.Context, why error) {
		start := time.Now()
		slow := oneCopyShop(func() error { time.Sleep(2 * patience); return why })
		_, err := basket.Find(ctx, slow, anyCopyOf("A"), basket.Limits{})

		want := &basket.StoppedError{Reason: basket.OutOfTime, Err: why, Titles: []string{}}
		if took := time.Since(start); !reflect.DeepEqual(err, want) || took > longestStop {
			t.Errorf("got %v after %v", err, took)
		}
	}

	timed, cancel := context.WithTimeout(t.Context(), patience)
	defer cancel()
	expectOutOfTime(timed, context.DeadlineExceeded)
	expectOutOfTime(&lateContext{t.Context(), time.Now().Add(patience)}, context.DeadlineExceeded)

	canceled, cancel := context.WithCancel(t.Context())
	time.AfterFunc(patience, cancel)
	expectOutOfTime(canceled, context.Canceled)
	expectOutOfTime(canceled, context.Canceled)
}

func TestCrowdGetsItsBasketsWhateverItsStorefrontWaitsFor(t *testing.T) {
	skipIfShort(t)
	var searchWithin func(depth int)
	searchWithin = func(depth int) {
		if depth > 0 {
			buyTheCopy(t, func() { time.Sleep(10 * time.Millisecond); searchWithin(depth - 1) })
		}
	}

	for name, wait := range map[string]func(){
		"a system call or a driver in C, which holds a thread": func() {
			runtime.LockOSThread()
			defer runtime.UnlockOSThread()
			time.Sleep(time.Second)
		},
		"a search of its own, and searches within that": func() { searchWithin(2) },
	} {
		t.Run(name, func(t *testing.T) { heldCrowd(t, 6000, wait)() })
	}
}

func TestCrowdDoesNotWaitForCallsThatHaveEnded(t *testing.T) {
	skipIfShort(t)
	canceled, cancel := context.WithCancel(t.Context())
	cancel()
	crowd(1000, func() {
		fine := oneCopyShop(func() error { return nil })
		basket.Find(canceled, fine, anyCopyOf("A"), basket.Limits{})
		basket.Find(t.Context(), fine, anyCopyOf("A", "A"), basket.Limits{})
		basket.Find(t.Context(), fine, anyCopyOf("A"), basket.Limits{MaxPages: -1})
		basket.Find(t.Context(), oneCopyShop(func() error { return basket.ErrRefused }), anyCopyOf("A"), basket.Limits{})

		defer func() { recover() }()
		basket.Find(t.Context(), oneCopyShop(func() error { panic("no shelf") }), anyCopyOf("A"), basket.Limits{})
	})()

	heldCrowd(t, 5000, func() {})()
}
