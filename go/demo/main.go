// Demo plays an autoscaling daemon through seven invented weeks, and prints what it does at ten to
// nine each Monday, just before the rush.
package main

import (
	"errors"
	"fmt"
	"io"
	"log"
	"math"
	"math/rand/v2"
	"os"
	"time"

	"nexthour/forecaster"
)

const (
	week              = 7 * 24 * time.Hour
	requestsPerServer = 20_000 // in an hour
)

var start = time.Date(2026, 1, 5, 0, 0, 0, 0, time.UTC) // a Monday

func main() {
	if err := run(os.Stdout); err != nil {
		log.Fatal(err)
	}
}

func run(out io.Writer) error {
	f, err := forecaster.New("UTC")
	if err != nil {
		return err
	}
	defer f.Close()

	noise := rand.New(rand.NewPCG(1, 2))
	verdict := forecaster.Ordinary
	for now := start; now.Before(start.Add(7 * week)); now = now.Add(time.Minute) {
		if now.Weekday() == time.Monday && now.Hour() == 8 && now.Minute() == 50 {
			if err := plan(out, f, now); err != nil {
				return err
			}
		}
		if metricsAreDown(now) {
			continue // Report nothing. A count of zero would mean that nobody came.
		}

		end := now.Add(time.Minute)
		requests := int64(perMinute(now) * math.Exp(0.15*noise.NormFloat64()))
		judgments, err := f.Observe(forecaster.Reading{Start: now, End: end, Requests: requests}, end)
		if err != nil {
			return err
		}
		for _, each := range judgments {
			if each.Verdict != verdict && each.Verdict != forecaster.Ordinary && each.Verdict != forecaster.Unjudged {
				fmt.Fprintf(out, "%s  judged: %s\n", stamp(each.Start), each.Verdict)
			}
			verdict = each.Verdict
		}
	}
	return nil
}

// plan sizes the fleet for the top of the band, and leaves it alone if there's no forecast.
func plan(out io.Writer, f *forecaster.Forecaster, now time.Time) error {
	hour, err := f.Forecast(now)
	if errors.Is(err, forecaster.ErrNotEnoughHistory) {
		fmt.Fprintf(out, "%s  not enough history, so keep the servers as they are\n", stamp(now))
		return nil
	}
	if err != nil {
		return err
	}
	fmt.Fprintf(out, "%s  expect %.0fk requests (%.0fk to %.0fk), so run %.0f servers\n", stamp(now),
		hour.Expected/1000, hour.Low/1000, hour.High/1000, math.Ceil(hour.High/requestsPerServer))
	return nil
}

func stamp(t time.Time) string { return t.Format("Mon Jan 02 15:04") }

// The invented traffic has a freak spike in the third Monday's rush, and doubles for good on the
// sixth Wednesday.
func perMinute(now time.Time) float64 {
	fromPeak := (float64(now.Hour()) + float64(now.Minute())/60 - 13) / 4
	load := 150 + 1200*math.Exp(-fromPeak*fromPeak)
	if now.Weekday() == time.Monday && 9 <= now.Hour() && now.Hour() < 11 {
		load += 2000
	}
	if during(now, 2*week+9*time.Hour, 45*time.Minute) {
		load *= 20
	}
	if now.After(start.Add(5*week + 48*time.Hour)) {
		load *= 2
	}
	return load
}

// The metrics are lost from the fourth Saturday until the fifth Tuesday.
func metricsAreDown(now time.Time) bool { return during(now, 4*week-48*time.Hour, 72*time.Hour) }

func during(now time.Time, from, length time.Duration) bool {
	elapsed := now.Sub(start)
	return from <= elapsed && elapsed < from+length
}
