package forecaster

// #include "lib/forecaster.h"
import "C"

import (
	"errors"
	"time"
	"unsafe"
)

// The reasons why Announce refuses an event. It gives the first that applies, and changes nothing.
var (
	ErrOffQuarter    = errors.New("forecaster: the event doesn't start and end on a quarter hour")
	ErrBadLength     = errors.New("forecaster: the event isn't from 15 minutes to 21 days long")
	ErrBadFactor     = errors.New("forecaster: the event's factor isn't a number from 0 to 1,000")
	ErrBadWeekday    = errors.New("forecaster: there's no such weekday")
	ErrTooLate       = errors.New("forecaster: readings have reached the end of the event's first quarter")
	ErrOverlap       = errors.New("forecaster: the event overlaps another")
	ErrTooManyEvents = errors.New("forecaster: there are already 1,000 events")
)

// ErrUnknownEvent is why Cancel refuses.
var ErrUnknownEvent = errors.New("forecaster: no event starts at that time")

var eventRefusals = map[C.forecaster_EventRefusal]error{
	C.forecaster_EventRefusal_off_quarter: ErrOffQuarter,
	C.forecaster_EventRefusal_bad_length:  ErrBadLength,
	C.forecaster_EventRefusal_bad_factor:  ErrBadFactor,
	C.forecaster_EventRefusal_bad_weekday: ErrBadWeekday,
	C.forecaster_EventRefusal_too_late:    ErrTooLate,
	C.forecaster_EventRefusal_overlap:     ErrOverlap,
	C.forecaster_EventRefusal_too_many:    ErrTooManyEvents,
	C.forecaster_EventRefusal_unknown:     ErrUnknownEvent,
}

// An Event is a sale, a holiday or maintenance, from Start up to End.
type Event struct {
	Start, End time.Time

	// Factor multiplies the traffic that would otherwise be expected. Always set it, since 0 means
	// no traffic, and 1 no change.
	Factor float64

	// Like is the weekday whose pattern the event follows, or nil for its own days'.
	Like *time.Weekday
}

// A FinishedEvent is as it was announced, except that one that was cancelled ends where its last
// finished quarter did.
type FinishedEvent struct {
	Event

	// ActualFactor is the one that should have been announced: the event's total requests over its
	// total base. It's nil if that base was under 20, and 0 if no traffic came.
	ActualFactor *float64
}

// Announce adds an event, which is forecast by its factor and isn't learned from. It's finished
// once readings reach its end.
func (f *Forecaster) Announce(event Event) error {
	if !inRange(event.Start) || !inRange(event.End) {
		return ErrBadTime
	}
	if !isExact(event.Start) || !isExact(event.End) {
		return ErrOffQuarter
	}
	input := C.forecaster_Event{start: moment(event.Start), end: moment(event.End), factor: C.double(event.Factor)}
	if event.Like != nil {
		input.like = C.forecaster_IntOrNone{is_some: true, value: C.int64_t(*event.Like)}
	}

	return f.changeEvents(func(result *C.forecaster_NothingOrEventRefusal) C.forecaster_TryStatus {
		return C.forecaster_try_Forecaster_announce(f.heap, &f.handle.value, &input, result)
	})
}

// Cancel removes the event that begins at start, which frees its unfinished quarters. If it had any
// others, it's finished at once.
func (f *Forecaster) Cancel(start time.Time) error {
	if !inRange(start) {
		return ErrBadTime
	}
	if !isExact(start) {
		return ErrUnknownEvent
	}

	return f.changeEvents(func(result *C.forecaster_NothingOrEventRefusal) C.forecaster_TryStatus {
		return C.forecaster_try_Forecaster_cancel(f.heap, &f.handle.value, moment(start), result)
	})
}

// Events lists the announced events in order of start, with their times in UTC.
func (f *Forecaster) Events() ([]Event, error) {
	f.mutex.Lock()
	defer f.mutex.Unlock()
	var list C.forecaster_EventList
	if err := f.call(func() C.forecaster_TryStatus {
		return C.forecaster_try_Forecaster_events(f.heap, &f.handle.value, &list)
	}); err != nil {
		return nil, err
	}

	var events []Event
	for _, each := range unsafe.Slice(list.data, list.size) {
		events = append(events, eventOf(each))
	}
	return events, f.call(func() C.forecaster_TryStatus {
		return C.forecaster_try_drop_EventList(f.heap, &list)
	})
}

// FinishedEvents lists the latest 100 finished events, oldest first, with their times in UTC.
func (f *Forecaster) FinishedEvents() ([]FinishedEvent, error) {
	f.mutex.Lock()
	defer f.mutex.Unlock()
	var list C.forecaster_FinishedList
	if err := f.call(func() C.forecaster_TryStatus {
		return C.forecaster_try_Forecaster_finished_events(f.heap, &f.handle.value, &list)
	}); err != nil {
		return nil, err
	}

	var events []FinishedEvent
	for _, each := range unsafe.Slice(list.data, list.size) {
		event := FinishedEvent{Event: eventOf(each.event)}
		if each.actual_factor.is_some {
			factor := float64(each.actual_factor.value)
			event.ActualFactor = &factor
		}
		events = append(events, event)
	}
	return events, f.call(func() C.forecaster_TryStatus {
		return C.forecaster_try_drop_FinishedList(f.heap, &list)
	})
}

func eventOf(given C.forecaster_Event) Event {
	event := Event{Start: timeOf(given.start), End: timeOf(given.end), Factor: float64(given.factor)}
	if given.like.is_some {
		weekday := time.Weekday(given.like.value)
		event.Like = &weekday
	}
	return event
}

func (f *Forecaster) changeEvents(try func(*C.forecaster_NothingOrEventRefusal) C.forecaster_TryStatus) error {
	f.mutex.Lock()
	defer f.mutex.Unlock()
	var result C.forecaster_NothingOrEventRefusal
	if err := f.call(func() C.forecaster_TryStatus { return try(&result) }); err != nil {
		return err
	}
	if result.kind != C.forecaster_NothingOrEventRefusal_ok {
		return eventRefusals[*(*C.forecaster_EventRefusal)(unsafe.Pointer(&result.anon0))]
	}
	return nil
}

// The library counts microseconds, so it would take a time just after a quarter hour to be on it.
func isExact(t time.Time) bool { return t.Nanosecond()%1000 == 0 }
