package forecaster

import (
	"math"
	"reflect"
	"slices"
	"sync"
	"sync/atomic"
	"testing"
	"time"
)

const (
	quarter = 15 * time.Minute
	day     = 24 * time.Hour
)

func like(weekday time.Weekday) *time.Weekday { return &weekday }

func wantEvents(t *testing.T, f *Forecaster, want ...Event) {
	t.Helper()
	got, err := f.Events()
	wantError(t, err, nil)
	if !reflect.DeepEqual(got, want) {
		t.Fatalf("got %v, want %v", got, want)
	}
}

func actual(factor float64) *float64 { return &factor }

func wantFinished(t *testing.T, f *Forecaster, want ...FinishedEvent) {
	t.Helper()
	got, err := f.FinishedEvents()
	wantError(t, err, nil)
	if !slices.EqualFunc(got, want, isAbout) {
		t.Fatalf("got %v, want %v", got, want)
	}
}

func isAbout(got, want FinishedEvent) bool {
	if got.ActualFactor == nil || want.ActualFactor == nil {
		return reflect.DeepEqual(got, want)
	}
	return reflect.DeepEqual(got.Event, want.Event) &&
		math.Abs(*got.ActualFactor-*want.ActualFactor) <= *want.ActualFactor/1000
}

func TestSale(t *testing.T) {
	f, start := trained(t)
	wantError(t, f.Announce(Event{Start: start, End: start.Add(3 * day), Factor: 3}), nil)
	wantExpected(t, f, start, 18_000)

	now := start.Add(quarter)
	judgments, err := f.Observe(Reading{start, now, 7500}, now)
	if err != nil || len(judgments) != 1 || judgments[0] != (Judgment{start, 7500, "planned"}) {
		t.Fatalf("got %v and %v", judgments, err)
	}
	wantExpected(t, f, now, 30_000)
	wantExpected(t, f, replay(t, f, now, 3*day-quarter, 500), 6000)
	wantEvents(t, f)
}

func TestFinishedEvents(t *testing.T) {
	f, start := trained(t)
	sale := Event{start, start.Add(day), 6, like(time.Sunday)}
	maintenance := Event{sale.End, sale.End.Add(time.Hour), 0, nil}
	unread := Event{maintenance.End, maintenance.End.Add(time.Hour), 2, nil}
	cancelled := Event{unread.End, unread.End.Add(day), 4, nil}
	for _, event := range []Event{cancelled, sale, unread, maintenance} {
		wantError(t, f.Announce(event), nil)
	}
	wantFinished(t, f)

	replay(t, f, sale.Start, day, 300)
	replay(t, f, maintenance.Start, time.Hour, 0)
	replay(t, f, cancelled.Start, 20*time.Minute, 200)
	wantError(t, f.Cancel(cancelled.Start), nil)
	wantError(t, f.Cancel(sale.Start), ErrUnknownEvent)
	cancelled.End = cancelled.Start.Add(quarter)
	wantFinished(t, f, []FinishedEvent{
		{sale, actual(3)}, {maintenance, actual(0)}, {unread, nil}, {cancelled, actual(2)},
	}...)
	wantEvents(t, f)

	f.Close()
	_, err := f.FinishedEvents()
	wantError(t, err, ErrClosed)
}

func TestEachWeekdayCanBeBorrowed(t *testing.T) {
	f, now := fresh(t), monday
	for range 14 {
		now = replay(t, f, now, day, 100*int64(now.Weekday()+1))
	}
	noon := now.Add(12 * time.Hour)
	for weekday := time.Sunday; weekday <= time.Saturday; weekday++ {
		wantError(t, f.Announce(Event{noon, noon.Add(time.Hour), 1, like(weekday)}), nil)
		wantExpected(t, f, noon, 6000*float64(weekday+1))
		wantError(t, f.Cancel(noon.In(time.FixedZone("", 3600))), nil)
	}
}

func TestRefusedEventsChangeNothing(t *testing.T) {
	f, now := trained(t)
	next, far := now.Add(day), now.AddDate(50_000, 0, 0)
	sale, holiday := Event{next, next.Add(day), 3, nil}, Event{now, next, 1, like(time.Sunday)}
	wantError(t, f.Announce(sale), nil)
	for _, each := range []struct {
		event Event
		want  error
	}{
		{Event{now, far, 2, nil}, ErrBadTime},
		{Event{far, now, 2, nil}, ErrBadTime},
		{Event{now.Add(5 * time.Minute), next, 2, nil}, ErrOffQuarter},
		{Event{now.Add(time.Nanosecond), next, 2, nil}, ErrOffQuarter},
		{Event{now, next.Add(time.Nanosecond), 2, nil}, ErrOffQuarter},
		{Event{now, now, 2, nil}, ErrBadLength},
		{Event{now, next, math.NaN(), like(7)}, ErrBadFactor},
		{Event{now, next, 2, like(7)}, ErrBadWeekday},
		{Event{now, next, 2, like(-1)}, ErrBadWeekday},
		{Event{now.Add(-quarter), next, 2, nil}, ErrTooLate},
		{Event{now, next.Add(quarter), 2, nil}, ErrOverlap},
	} {
		wantError(t, f.Announce(each.event), each.want)
	}
	wantError(t, f.Cancel(now), ErrUnknownEvent)
	wantError(t, f.Cancel(next.Add(time.Nanosecond)), ErrUnknownEvent)
	wantError(t, f.Cancel(far), ErrBadTime)
	wantExpected(t, f, now, 6000)

	wantError(t, f.Announce(holiday), nil)
	wantEvents(t, f, holiday, sale)

	f.Close()
	wantError(t, f.Announce(sale), ErrClosed)
	wantError(t, f.Cancel(next), ErrClosed)
	_, err := f.Events()
	wantError(t, err, ErrClosed)
}

// That's 57 years of events, and the first of them gets the largest counts.
func TestMostAndLongestEvents(t *testing.T) {
	f, now := trained(t)
	var events []Event
	start := now
	for range 1000 {
		event := Event{start, start.Add(3 * week), 1000, like(time.Sunday)}
		wantError(t, f.Announce(event), nil)
		events, start = append(events, event), event.End
	}
	wantError(t, f.Announce(Event{start, start.Add(day), 1, nil}), ErrTooManyEvents)

	for ; now.Before(events[0].End); now = now.Add(quarter) {
		wantObserve(t, f, Reading{now, now.Add(quarter), math.MaxInt64}, now.Add(quarter), nil)
		if hour, err := f.Forecast(now); err != nil || math.IsInf(hour.High, 0) {
			t.Fatalf("got %+v and %v", hour, err)
		}
	}
	wantExpected(t, f, now, 6_000_000)
	wantEvents(t, f, events[1:]...)
	wantFinished(t, f, FinishedEvent{events[0], actual(math.MaxInt64 / 1500.0)})

	// One reading finishes all the rest.
	replay(t, f, start, time.Minute, 100)
	var latest []FinishedEvent
	for _, event := range events[900:] {
		latest = append(latest, FinishedEvent{event, nil})
	}
	wantFinished(t, f, latest...)
}

// Several goroutines announce and cancel the same event, while others read.
func TestEventsFromGoroutinesAtOnce(t *testing.T) {
	f, now := trained(t)
	var announced atomic.Int32
	var group sync.WaitGroup
	for range 8 {
		group.Add(1)
		go func() {
			defer group.Done()
			for range 200 {
				if f.Announce(Event{now, now.Add(day), 3, nil}) == nil {
					announced.Add(1)
				}
				if events, err := f.Events(); err != nil || len(events) > 1 {
					t.Errorf("got %v and %v", events, err)
				}
				hour, err := f.Forecast(now)
				if err != nil || (math.Round(hour.Expected) != 6000 && math.Round(hour.Expected) != 18_000) {
					t.Errorf("got %+v and %v", hour, err)
				}
				if f.Cancel(now) == nil {
					announced.Add(-1)
				}
			}
		}()
	}
	group.Wait()
	if announced.Load() != 0 {
		t.Fatalf("%d more announcements than cancellations were accepted", announced.Load())
	}
	wantEvents(t, f)
}

// Several goroutines race to report the same readings, and list the events that those finish.
func TestFinishingFromGoroutinesAtOnce(t *testing.T) {
	f, now := trained(t)
	var want []FinishedEvent
	for range 100 {
		event := Event{now, now.Add(quarter), 6, nil}
		wantError(t, f.Announce(event), nil)
		want, now = append(want, FinishedEvent{event, actual(3)}), event.End
	}

	var group sync.WaitGroup
	for range 8 {
		group.Add(1)
		go func() {
			defer group.Done()
			for at, each := range want {
				if _, err := f.Observe(Reading{each.Start, each.End, 4500}, now); err != nil && err != ErrOutOfOrder {
					t.Error(err)
				}
				got, err := f.FinishedEvents()
				if err != nil || len(got) <= at || !slices.EqualFunc(got, want[:len(got)], isAbout) {
					t.Errorf("got %v and %v", got, err)
				}
			}
		}()
	}
	group.Wait()
	wantFinished(t, f, want...)
}
