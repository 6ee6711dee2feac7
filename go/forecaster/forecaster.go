// Package forecaster learns a service's weekly rhythm from its request counts, and says how much
// traffic to expect in the coming hour. It never reads the clock, so history can be replayed.
package forecaster

// #cgo LDFLAGS: ${SRCDIR}/lib/libforecaster.a
// #include <stdlib.h>
// #include "lib/forecaster.h"
import "C"

import (
	_ "embed"
	"errors"
	"fmt"
	"runtime"
	"sync"
	"time"
	"unicode/utf8"
	"unsafe"
)

// Go's build cache doesn't look at an archive in LDFLAGS, so this makes it notice a new one.
//
//go:embed lib/libforecaster.a
var _ string

// The reasons why Observe refuses a reading. A refused reading changes nothing.
var (
	ErrNegativeCount = errors.New("forecaster: the count of requests is negative")
	ErrNoDuration    = errors.New("forecaster: the reading doesn't end after it starts")
	ErrTooLong       = errors.New("forecaster: the reading is longer than an hour")
	ErrInFuture      = errors.New("forecaster: the reading ends in the future")
	ErrOutOfOrder    = errors.New("forecaster: the reading starts before the last one ended")
)

// The reasons why there's no forecast. ErrHistoryTooOld is also an ErrNotEnoughHistory.
var (
	ErrNotEnoughHistory = errors.New("forecaster: not enough history")
	ErrHistoryTooOld    = fmt.Errorf("%w: nothing has been measured for over a week", ErrNotEnoughHistory)
	ErrHourIsPast       = errors.New("forecaster: that hour ended before the last reading did")
)

var (
	ErrUnknownZone = errors.New("forecaster: unknown time zone")
	ErrBadTime     = errors.New("forecaster: a time is outside the years 1 to 9999")
	ErrClosed      = errors.New("forecaster: closed")

	// ErrBroken means that the library ran out of memory or hit a bug, and lost its history.
	ErrBroken = errors.New("forecaster: broken")
)

var refusals = map[C.forecaster_Refusal]error{
	C.forecaster_Refusal_negative_count: ErrNegativeCount,
	C.forecaster_Refusal_no_duration:    ErrNoDuration,
	C.forecaster_Refusal_too_long:       ErrTooLong,
	C.forecaster_Refusal_in_future:      ErrInFuture,
	C.forecaster_Refusal_out_of_order:   ErrOutOfOrder,
}

var noForecasts = map[C.forecaster_NoForecast]error{
	C.forecaster_NoForecast_not_enough_history: ErrNotEnoughHistory,
	C.forecaster_NoForecast_history_too_old:    ErrHistoryTooOld,
	C.forecaster_NoForecast_hour_is_past:       ErrHourIsPast,
}

// A Reading is the number of requests that arrived from Start up to End.
type Reading struct {
	Start, End time.Time
	Requests   int64
}

// A Verdict is what the library made of a quarter hour.
type Verdict string

const (
	Unjudged  Verdict = "unjudged" // There was no earlier week to compare it with.
	Ordinary  Verdict = "ordinary"
	Spike     Verdict = "spike"
	Dip       Verdict = "dip"
	NewNormal Verdict = "new normal" // It was unusual, but has lasted, and is now expected.
	Planned   Verdict = "planned"    // It was in an event, so nothing was learned from it.
)

var verdicts = map[C.forecaster_Verdict]Verdict{
	C.forecaster_Verdict_unjudged:   Unjudged,
	C.forecaster_Verdict_ordinary:   Ordinary,
	C.forecaster_Verdict_spike:      Spike,
	C.forecaster_Verdict_dip:        Dip,
	C.forecaster_Verdict_new_normal: NewNormal,
	C.forecaster_Verdict_planned:    Planned,
}

// A Judgment is of the quarter hour that begins at Start. Its Requests are scaled up if readings
// only covered a part of it.
type Judgment struct {
	Start    time.Time
	Requests float64
	Verdict  Verdict
}

// A Forecast is in requests for the whole hour. About 95% of ordinary hours fall from Low to High.
type Forecast struct {
	Low, Expected, High float64
}

// A Forecaster holds one service's history. Any number of goroutines may use it at once.
type Forecaster struct {
	mutex sync.Mutex

	// Both are in C's memory, since the library keeps pointers to them. They're nil once closed.
	heap   *C.forecaster_Heap
	handle *C.forecaster_ForecasterOrNone
}

// New returns a Forecaster with no history. Its week follows the clocks of an IANA zone, such as
// "Europe/Berlin" or "UTC". Close it when you're done.
func New(zone string) (*Forecaster, error) {
	unknown := fmt.Errorf("%w %q", ErrUnknownZone, zone)
	if !utf8.ValidString(zone) {
		return nil, unknown
	}

	f := &Forecaster{heap: allocate[C.forecaster_Heap](), handle: allocate[C.forecaster_ForecasterOrNone]()}
	name := C.forecaster_Str{data: C.CString(zone), size: C.size_t(len(zone))}
	defer C.free(unsafe.Pointer(name.data))

	err := f.call(func() C.forecaster_TryStatus {
		return C.forecaster_try_Forecaster_new(f.heap, name, f.handle)
	})
	if err == nil && !f.handle.is_some {
		err = unknown
	}
	if err != nil {
		f.Close()
		return nil, err
	}
	return f, nil
}

// Observe learns from a reading of up to an hour, and returns a judgment of each quarter hour that
// it finishes. Give readings in order, and give none for a time when the metrics were down. The
// time now is only used to refuse a reading from the future.
func (f *Forecaster) Observe(reading Reading, now time.Time) ([]Judgment, error) {
	if !inRange(reading.Start) || !inRange(reading.End) || !inRange(now) {
		return nil, ErrBadTime
	}
	input := C.forecaster_Reading{
		start:    moment(reading.Start),
		end:      moment(reading.End),
		requests: C.int64_t(reading.Requests),
	}

	f.mutex.Lock()
	defer f.mutex.Unlock()
	var result C.forecaster_JudgmentListOrRefusal
	if err := f.call(func() C.forecaster_TryStatus {
		return C.forecaster_try_Forecaster_observe(f.heap, &f.handle.value, &input, moment(now), &result)
	}); err != nil {
		return nil, err
	}
	if result.kind != C.forecaster_JudgmentListOrRefusal_ok {
		return nil, refusals[*(*C.forecaster_Refusal)(unsafe.Pointer(&result.anon0))]
	}

	list := (*C.forecaster_JudgmentList)(unsafe.Pointer(&result.anon0))
	var judgments []Judgment
	for _, each := range unsafe.Slice(list.data, list.size) {
		judgments = append(judgments, Judgment{timeOf(each.start), float64(each.requests), verdicts[each.verdict]})
	}
	return judgments, f.call(func() C.forecaster_TryStatus {
		return C.forecaster_try_drop_JudgmentList(f.heap, list)
	})
}

// Forecast returns the load of the hour that begins at now. On any error the Forecast is nil, so
// that "I don't know" can't be mistaken for "no traffic".
func (f *Forecaster) Forecast(now time.Time) (*Forecast, error) {
	if !inRange(now) {
		return nil, ErrBadTime
	}

	f.mutex.Lock()
	defer f.mutex.Unlock()
	var result C.forecaster_ForecastOrNoForecast
	if err := f.call(func() C.forecaster_TryStatus {
		return C.forecaster_try_Forecaster_forecast(f.heap, &f.handle.value, moment(now), &result)
	}); err != nil {
		return nil, err
	}
	if result.kind != C.forecaster_ForecastOrNoForecast_ok {
		return nil, noForecasts[*(*C.forecaster_NoForecast)(unsafe.Pointer(&result.anon0))]
	}
	hour := (*C.forecaster_Forecast)(unsafe.Pointer(&result.anon0))
	return &Forecast{Low: float64(hour.low), Expected: float64(hour.expected), High: float64(hour.high)}, nil
}

// Close frees the history. It's safe to call twice.
func (f *Forecaster) Close() {
	f.mutex.Lock()
	defer f.mutex.Unlock()
	if f.heap == nil {
		return
	}
	C.forecaster_free_heap(f.heap)
	C.free(unsafe.Pointer(f.heap))
	C.free(unsafe.Pointer(f.handle))
	f.heap, f.handle = nil, nil
}

// call makes one call of the library. Its caller has to have f to itself.
func (f *Forecaster) call(try func() C.forecaster_TryStatus) error {
	if f.heap == nil {
		return ErrClosed
	}

	// The reason why a call stopped is kept by its thread.
	runtime.LockOSThread()
	defer runtime.UnlockOSThread()
	switch try() {
	case C.forecaster_RETURNED:
		return nil
	case C.forecaster_HEAP_LOST:
		return ErrBroken
	default:
		return fmt.Errorf("%w: %s", ErrBroken, C.GoString(C.forecaster_stopped()))
	}
}

// allocate returns a zeroed T in C's memory. C.malloc never returns nil in cgo.
func allocate[T any]() *T {
	var zero T
	value := (*T)(C.malloc(C.size_t(unsafe.Sizeof(zero))))
	clear(unsafe.Slice((*byte)(unsafe.Pointer(value)), unsafe.Sizeof(zero)))
	return value
}

// A time that the library can't hold would stop the call, which costs all of the history.
func inRange(t time.Time) bool {
	year := t.UTC().Year()
	return 1 <= year && year <= 9999
}

func moment(t time.Time) C.forecaster_Moment { return C.forecaster_Moment(t.UnixMicro()) }

func timeOf(m C.forecaster_Moment) time.Time { return time.UnixMicro(int64(m)).UTC() }
