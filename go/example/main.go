// Example replays three weeks of an office's traffic, and forecasts Monday's first open hour.
package main

import (
	"errors"
	"fmt"
	"log"
	"math/rand/v2"
	"time"

	"nexthour/forecaster"
)

func main() {
	f, err := forecaster.New("UTC") // Give the zone that your users live by, such as "Europe/Berlin".
	if err != nil {
		log.Fatal(err)
	}
	defer f.Close()

	// Report the past weeks in order. A daemon then goes on to report each new scrape.
	now := time.Date(2026, time.January, 26, 9, 0, 0, 0, time.UTC)
	for start := now.AddDate(0, 0, -21); start.Before(now); start = start.Add(15 * time.Minute) {
		reading := forecaster.Reading{Start: start, End: start.Add(15 * time.Minute), Requests: requestsAt(start)}
		if _, err := f.Observe(reading, now); err != nil {
			log.Print(err)
		}
	}

	hour, err := f.Forecast(now)
	switch {
	case errors.Is(err, forecaster.ErrNotEnoughHistory):
		fmt.Println("no forecast yet, so leave the servers alone")
	case err != nil:
		log.Print(err)
	default:
		fmt.Printf("expect %.0f requests, and have room for %.0f\n", hour.Expected, hour.High)
	}
}

var noise = rand.New(rand.NewPCG(1, 2))

// requestsAt stands in for your metrics. It's about 1,000 from 09:00 to 17:00 on weekdays.
func requestsAt(t time.Time) int64 {
	if t.Weekday() == time.Saturday || t.Weekday() == time.Sunday || t.Hour() < 9 || t.Hour() >= 17 {
		return 0
	}
	return 900 + noise.Int64N(201)
}
