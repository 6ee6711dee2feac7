# Next Hour Load Forecaster

A library for an autoscaler that's written in Go. Give it timestamped request counts, and it learns the service's level, trend and weekly pattern by exponential smoothing. It returns the requests to expect in the coming hour, with a band drawn from its own recent errors. The library is written in Stet, and go/forecaster calls it through cgo.

## Build it, and run the demo
You need Stet, Go 1.24 or later, and a C compiler.

```sh
stet release forecaster.stet --lib c -o go/forecaster/lib
cd go && go run ./demo
```

The demo replays seven invented weeks, and sizes a fleet just before each Monday's rush. It has a twentyfold spike on 19 January, no metrics from 31 January to 2 February, and twice the traffic from 11 February on.

```
Mon Jan 05 08:50  not enough history, so keep the servers as they are
Mon Jan 12 08:50  not enough history, so keep the servers as they are
Mon Jan 19 08:50  expect 138k requests (130k to 147k), so run 8 servers
Mon Jan 19 09:00  judged: spike
Mon Jan 26 08:50  expect 140k requests (133k to 147k), so run 8 servers
Mon Feb 02 08:50  expect 141k requests (128k to 154k), so run 8 servers
Mon Feb 09 08:50  expect 139k requests (133k to 146k), so run 8 servers
Wed Feb 11 00:00  judged: spike
Wed Feb 11 23:45  judged: new normal
Mon Feb 16 08:50  expect 282k requests (269k to 297k), so run 15 servers
```

## Call it
In your own module, with the path of this project's go/ folder:

```sh
go mod edit -require nexthour@v0.0.0 -replace nexthour=PATH/go
```

```go
package main

import (
	"errors"
	"fmt"
	"log"
	"time"

	"nexthour/forecaster"
)

func main() {
	f, err := forecaster.New("Europe/Berlin") // the zone that your users live by
	if err != nil {
		log.Fatal(err)
	}
	defer f.Close()

	// After each scrape, report the requests since the one before. If a scrape fails, report nothing.
	now := time.Now()
	reading := forecaster.Reading{Start: now.Add(-time.Minute), End: now, Requests: 1200}
	if _, err := f.Observe(reading, now); err != nil {
		log.Print(err)
	}

	hour, err := f.Forecast(now)
	switch {
	case errors.Is(err, forecaster.ErrNotEnoughHistory):
		fmt.Println("no forecast yet, so leave the servers alone")
	case err != nil:
		log.Print(err)
	default:
		fmt.Printf("expect %.0f requests, and have room for %.0f\n", hour.Expected, hour.High)
	}
}
```

- **Readings** can be of any length up to an hour, and have to come in order, without overlap. They're added up into quarter hours, and `Observe` returns its verdict on each quarter that it finishes.
- **History** is kept in memory. After a restart, replay the last four or five weeks from your metrics. A reading takes about half a microsecond, a forecast about five, and memory doesn't grow.
- Any number of goroutines may share a Forecaster.

## How it decides
| What happens | What it does |
|-|-|
| Too little history | It returns `ErrNotEnoughHistory` until two weeks have agreed on every quarter of the hour that you ask about. It does the same after a week with no metrics. |
| A gap | Nothing is learned from it. Forecasts go on, and the band widens. |
| A spike or a dip | That's a quarter that misses the usual load by seven times the typical miss, and by a factor of at least 1.35, or more at small counts. Nothing is learned from it, but the band stretches to cover it while it goes on. |
| A rise that lasts | The forecast follows it after two hours, and after a day it's the new level. If it changes the shape of the day, it's followed until the pattern learns it, in its second week. |
| A fall that lasts | It's the new level after two days. |
| A new weekly peak | It joins the pattern on its second week running. A weekly dip takes three. |
| A smaller change | It's followed within hours, and smoothed into the level over days. |

The band runs from the 2.5th to the 97.5th percentile of the last week's hour-ahead errors, so about 95% of ordinary hours fall in it. It doesn't allow for a spike that hasn't begun.

## What's proved, and what isn't
Proved of the Stet code, for every call that returns:
- A quarter that's judged a spike or a dip leaves the level, trend, pattern and recorded errors exactly as they were. Any forecast that's given for over a day later is the one that there would have been without it, until more readings come. If those show that it lasts or recurs, it's accepted, as above.
- A quarter that lies wholly in a gap is never given a load, and the pattern only changes at the times of the week that were read.
- There's no forecast unless each quarter of the hour has been seen twice, at least six days apart.
- A reading is refused just when it's negative, has no duration, is over an hour long, ends over five minutes in the future, or starts before the last one ended. A refused one changes nothing.

Checked on every call: 0 ≤ low ≤ expected ≤ high.

Only tested, mostly on invented weeks: which quarters are judged spikes, that lasting rises are accepted, that a forecast does come after two weeks, how accurate it is, how often the band holds, the scaling of a partly read quarter, finding a time's place in the local week, and all of the Go code. It hasn't been tried on real traffic.
