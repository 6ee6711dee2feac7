package forecaster

import (
	"errors"
	"math"
	"slices"
	"sync"
	"sync/atomic"
	"testing"
	"time"
)

const week = 7 * 24 * time.Hour

var monday = time.Date(2026, 1, 5, 0, 0, 0, 0, time.UTC)

// replay reports a steady load a minute at a time, and returns when it ended.
func replay(t *testing.T, f *Forecaster, from time.Time, length time.Duration, perMinute int64) time.Time {
	t.Helper()
	end := from.Add(length)
	for now := from; now.Before(end); now = now.Add(time.Minute) {
		next := now.Add(time.Minute)
		wantObserve(t, f, Reading{now, next, perMinute}, next, nil)
	}
	return end
}

// trained returns a Forecaster that has seen three weeks of 6,000 requests an hour, and their end.
func trained(t *testing.T) (*Forecaster, time.Time) {
	f := fresh(t)
	return f, replay(t, f, monday, 3*week, 100)
}

func fresh(t *testing.T) *Forecaster {
	f, err := New("Europe/Berlin")
	wantError(t, err, nil)
	t.Cleanup(f.Close)
	return f
}

func wantError(t *testing.T, got, want error) {
	t.Helper()
	if !errors.Is(got, want) {
		t.Fatalf("got the error %v, want %v", got, want)
	}
}

func wantObserve(t *testing.T, f *Forecaster, reading Reading, now time.Time, want error) {
	t.Helper()
	_, err := f.Observe(reading, now)
	wantError(t, err, want)
}

func wantExpected(t *testing.T, f *Forecaster, now time.Time, want float64) {
	t.Helper()
	hour, err := f.Forecast(now)
	wantError(t, err, nil)
	if !(math.Abs(hour.Expected-want) <= want/1000) {
		t.Fatalf("got %+v, want %v expected", hour, want)
	}
}

func wantNoForecast(t *testing.T, f *Forecaster, now time.Time, want error) {
	t.Helper()
	hour, err := f.Forecast(now)
	wantError(t, err, want)
	if hour != nil {
		t.Fatalf("got %+v beside an error", hour)
	}
}

func TestSaysWhenItDoesNotKnow(t *testing.T) {
	f := fresh(t)
	wantNoForecast(t, f, monday, ErrNotEnoughHistory)
	now := replay(t, f, monday, week, 100)
	wantNoForecast(t, f, now, ErrNotEnoughHistory)
	now = replay(t, f, now, week, 100)
	wantExpected(t, f, now, 6000)

	wantExpected(t, f, now.Add(week/2), 6000)
	wantNoForecast(t, f, now.Add(2*week), ErrHistoryTooOld)
	wantNoForecast(t, f, now.Add(2*week), ErrNotEnoughHistory)
	wantNoForecast(t, f, time.Time{}, ErrHourIsPast)
}

func TestBand(t *testing.T) {
	f, now := trained(t)
	for hour := range int64(48) {
		now = replay(t, f, now, time.Hour, 90+10*(hour%3))
	}
	hour, err := f.Forecast(now)
	wantError(t, err, nil)
	if !(5000 < hour.Low && hour.Low < hour.Expected && hour.Expected < hour.High && hour.High < 7000) {
		t.Fatalf("got %+v", hour)
	}
}

func TestSpikeDoesNotComeBack(t *testing.T) {
	f, start := trained(t)
	now := start.Add(30 * time.Minute)
	judgments, err := f.Observe(Reading{start, now, 1_000_000}, now)
	wantError(t, err, nil)
	want := []Judgment{{start, 500_000, Spike}, {start.Add(15 * time.Minute), 500_000, Spike}}
	if !slices.Equal(judgments, want) {
		t.Fatalf("got %v, want %v", judgments, want)
	}
	wantExpected(t, f, replay(t, f, now, week-30*time.Minute, 100), 6000)
}

func TestOtherVerdicts(t *testing.T) {
	learned, now := trained(t)
	for index, each := range []struct {
		f        *Forecaster
		requests int64
		want     Verdict
	}{{fresh(t), 1500, Unjudged}, {learned, 1500, Ordinary}, {learned, 0, Dip}} {
		start := now.Add(time.Duration(index) * 15 * time.Minute)
		end := start.Add(15 * time.Minute)
		judgments, err := each.f.Observe(Reading{start, end, each.requests}, end)
		wantError(t, err, nil)
		if want := []Judgment{{start, float64(each.requests), each.want}}; !slices.Equal(judgments, want) {
			t.Fatalf("got %v, want %v", judgments, want)
		}
	}
}

func TestLastingRise(t *testing.T) {
	f, now := trained(t)
	now = replay(t, f, now, 24*time.Hour-time.Minute, 300)
	judgments, err := f.Observe(Reading{now, now.Add(time.Minute), 300}, now)
	if err != nil || len(judgments) != 1 || judgments[0].Verdict != NewNormal {
		t.Fatalf("got %v and %v", judgments, err)
	}
	wantExpected(t, f, now.Add(week/2), 18_000)
}

func TestBadInputCostsNoHistory(t *testing.T) {
	f, now := trained(t)
	next, far := now.Add(time.Minute), now.AddDate(50_000, 0, 0)
	wantObserve(t, f, Reading{now, next, -1}, next, ErrNegativeCount)
	wantObserve(t, f, Reading{now, now, 1}, next, ErrNoDuration)
	wantObserve(t, f, Reading{time.Time{}, next, 1}, next, ErrTooLong)
	wantObserve(t, f, Reading{now.Add(week), next.Add(week), 1}, next, ErrInFuture)
	wantObserve(t, f, Reading{now.Add(-time.Minute), now, 100}, next, ErrOutOfOrder)
	wantObserve(t, f, Reading{far, far.Add(time.Minute), 1}, next, ErrBadTime)
	wantObserve(t, f, Reading{now, next, 1}, far, ErrBadTime)
	wantNoForecast(t, f, far, ErrBadTime)

	wantExpected(t, f, replay(t, f, now, time.Hour, 100), 6000)
}

func TestUnknownZones(t *testing.T) {
	for _, zone := range []string{"", "Mars/Olympus_Mons", "\xff", "UTC\x00"} {
		_, err := New(zone)
		wantError(t, err, ErrUnknownZone)
	}
}

func TestClosed(t *testing.T) {
	f, now := trained(t)
	f.Close()
	wantObserve(t, f, Reading{now, now.Add(time.Minute), 1}, now, ErrClosed)
	wantNoForecast(t, f, now, ErrClosed)
}

// Several goroutines offer the same reading while they forecast, and just one gets it in.
func TestGoroutinesAtOnce(t *testing.T) {
	f, now := trained(t)
	for range 500 {
		reading := Reading{now, now.Add(time.Minute), 100}
		var accepted atomic.Int32
		var group sync.WaitGroup
		for range 8 {
			group.Add(1)
			go func() {
				defer group.Done()
				if _, err := f.Observe(reading, reading.End); err == nil {
					accepted.Add(1)
				}
				if hour, err := f.Forecast(reading.End); err != nil || math.Abs(hour.Expected-6000) > 1 {
					t.Errorf("got %+v and %v", hour, err)
				}
			}()
		}
		group.Wait()
		if accepted.Load() != 1 {
			t.Fatalf("a reading was accepted %d times", accepted.Load())
		}
		now = reading.End
	}
}
