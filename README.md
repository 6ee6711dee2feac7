# Next Hour Load Forecaster

A library for an autoscaler that's written in Go. Give it timestamped request counts, and it learns the service's level, trend and weekly pattern by exponential smoothing. It returns the requests to expect in the coming hour, with a band drawn from its own recent errors. The library is written in Stet, and go/forecaster calls it through cgo.

## Build it, and run the demo
You need Stet, Go 1.24 or later, and a C compiler.

```sh
stet release forecaster.stet --lib c -o go/forecaster/lib
cd go && go run ./demo
```

The demo replays seven invented weeks, and sizes a fleet just before each Monday's rush. It has a twentyfold spike on 19 January, no metrics from 31 January to 2 February, and twice the traffic from 11 February on.

```
Mon Jan 05 08:50  not enough history, so keep the servers as they are
Mon Jan 12 08:50  not enough history, so keep the servers as they are
Mon Jan 19 08:50  expect 138k requests (130k to 147k), so run 8 servers
Mon Jan 19 09:00  judged: spike
Mon Jan 26 08:50  expect 140k requests (133k to 147k), so run 8 servers
Mon Feb 02 08:50  expect 141k requests (128k to 154k), so run 8 servers
Mon Feb 09 08:50  expect 139k requests (133k to 146k), so run 8 servers
Wed Feb 11 00:00  judged: spike
Wed Feb 11 23:45  judged: new normal
Mon Feb 16 08:50  expect 282k requests (269k to 297k), so run 15 servers
```

## Call it
In your own module, with the path of this project's go/ folder:

```sh
go mod edit -require nexthour@v0.0.0 -replace nexthour=PATH/go
```

```go
package main

import (
	"errors"
	"fmt"
	"log"
	"time"

	"nexthour/forecaster"
)

func main() {
	f, err := forecaster.New("Europe/Berlin") // the zone that your users live by
	if err != nil {
		log.Fatal(err)
	}
	defer f.Close()

	lastScrape := time.Now()
	time.Sleep(time.Second)

	// After each scrape, report the requests since the last one that worked, and start the reading
	// at that one's own time. If a scrape fails, report nothing.
	now := time.Now()
	reading := forecaster.Reading{Start: lastScrape, End: now, Requests: 20}
	if _, err := f.Observe(reading, now); err != nil {
		log.Print(err)
	}
	lastScrape = now

	hour, err := f.Forecast(now)
	switch {
	case errors.Is(err, forecaster.ErrNotEnoughHistory):
		fmt.Println("no forecast yet, so leave the servers alone")
	case err != nil:
		log.Print(err)
	default:
		fmt.Printf("expect %.0f requests, and have room for %.0f\n", hour.Expected, hour.High)
	}
}
```

- **Readings** can be of any length up to an hour, and have to come in order, without overlap. They're added up into quarter hours, and `Observe` returns its verdict on each quarter that it finishes.
- **History** is kept in memory. After a restart, replay the last four or five weeks from your metrics. A reading takes about half a microsecond, a forecast about five, and memory doesn't grow.
- Any number of goroutines may share a Forecaster.

## How it decides
| What happens | What it does |
|-|-|
| Too little history | It returns `ErrNotEnoughHistory` until two weeks have agreed on every quarter of the hour that you ask about. It does the same after a week with no metrics. |
| A gap | Nothing is learned from it. Forecasts go on, and the band widens. |
| A spike or a dip | That's a quarter that misses the usual load by seven times the typical miss, and by a factor of at least 1.35, or more at small counts. Nothing is learned from it, but the band stretches to cover it while it goes on. |
| A rise that lasts | The forecast follows it after two hours, and after a day it's the new level. If it changes the shape of the day, it's followed until the pattern learns it, in its second week. |
| A fall that lasts | It's the new level after two days. |
| A new weekly peak | It joins the pattern on its second week running. A weekly dip takes three. |
| A smaller change | It's followed within hours, and smoothed into the level over days. |

Those hours and days only count quarters with enough traffic to show the change, so a service that's closed at night takes longer. A run of spikes ends when traffic is back to usual, or after a day with no more of them. Once it has gone on for over 24 hours by the clock, times that usually have no traffic don't count toward that day, so a closed weekend doesn't undo a rise. Report zeros while you're closed, since a time that's never measured isn't known to be closed.

The band runs from the 2.5th to the 97.5th percentile of the last week's hour-ahead errors, so about 95% of ordinary hours fall in it. Times at which no traffic was expected and none came count toward neither the band nor the typical miss. If the week had few others, the band reaches further back. It doesn't allow for a spike that hasn't begun.

## What its limits cost you
- **A rise is followed after two hours, and believed after a day.** Expected is too low for those two hours, though High covers the rise once its first quarter is in. A surge that lasts a day becomes the level, and keeps spare servers for two days after it.
- **A rise that begins on Friday is still missed early on Monday,** if you close at weekends. It can't be told from a freak, so Monday's first two hours are forecast at the old load.
- **Two freaks exactly a week apart are taken for a weekly peak.** You run spare servers at that time for the next three weeks.
- **Dips are kept out, and a fall takes two days.** You keep spare servers for that long. A longer holiday becomes the level, so the first two hours after it are forecast too low, and the first quarter has a narrow band too.
- **The second week may move the level.** A holiday of over a day in the first week makes the second look like a rise, and those hours are forecast too low for a while in the fourth. Start from ordinary weeks if you can.
- **If the daemon's own clock jumps ahead,** and it reports a reading from then, every true reading after it is refused and there's no forecast. Start a new Forecaster, and replay your history.
- **A freak can still inflate a noisy service's hour,** if a rise that's near the size of the noise begins just a week later. That hour can be forecast at about twice its traffic for a few weeks.

## What's proved, and what isn't
These are proved of the Stet calls that Go makes, after any series of readings. Each says where its proof stops.

- **Readings.** A reading is refused just when it's negative, has no duration, is over an hour long, ends over five minutes in the future, or starts before the last one ended. A refused one changes nothing.
- **Loads and gaps.** A quarter is judged just when the readings have passed it and cover at least five minutes of it, and only once. Its load is its share of each reading's requests, scaled up from the time that was read. So a gap is given no load, and no request is counted twice, apart from rounding. The judgments that `Observe` returns are all that's learned from.
- **The week.** A quarter's place in the week is the weekday and time that the zone's clocks show, from the year 1 until mid-December 9999. The pattern only changes at the times of the week that were just read, or, at a new normal, those that were read during the rise or fall or have a newly learned weekly peak or dip. The zone's rules are taken on trust, and that a forecast uses the right part of the pattern is only tested.
- **Freaks.** A quarter that's judged a spike or a dip leaves the level, trend, pattern and recorded errors exactly as they were. Once the last run of them has ended or is over a day old, any forecast that there would have been with gaps in place of the runs is still given, with the same band. The exception is a run of spikes that went on for over 24 hours, while it's open and the service has a closed time. Otherwise that holds as more readings come, up to and including next week's forecast of that time. The proof stops when that time of the week is next read, unless it's another freak, or when anything is accepted as a new normal. From then on the freak's load can count toward a weekly peak, and toward the measure of noise.
- **Rises.** After two hours of spikes, the forecast is the one for their going on, until the run ends or a day passes without one. That a longer run then waits out closed times is only tested, as is which times are closed. A whole day is only left as spikes if it's like last week, or if no one factor explains three quarters of it. Whatever its shape, a rise isn't a spike two weeks running, unless the usual load has meanwhile risen to near the first week's. These only say which verdict and which forecast is chosen. That the forecast then rises at all is only tested, as are the level or pattern that a new normal leads to, that a rise is only counted once, and what counts as "like last week" and "explains".
- **No forecast too soon.** There's none unless each quarter of the hour has been measured twice, at least six days apart, and last within five weeks. Something has to have been measured in the last week, and 96 ordinary quarters have to have each ended an unbroken hour of them. Which error is given is only tested.
- **A forecast does come.** Given those last two conditions, there is one for any hour that isn't over, if each of its quarters was judged ordinary in the five weeks before it ends. A quarter is judged against earlier weeks if its time of the week was last seen from six days to five weeks before, and it's no freak if it's within half the tolerance of the usual load. That two real weeks agree so well is only tested.
- **The band.** 0 ≤ low ≤ expected ≤ high, and all three are finite. No hour is scored across a gap or a freak. The band's width is only tested, and so is leaving empty hours out of it.
- **No lost history.** `Observe` and `Forecast` never panic, on a NaN or anything else, unless memory runs out or one of Stet's own functions, such as a logarithm or a quantile, gives an answer outside its range. The prover can't follow those, so their answers are checked on every call.

Also only tested, mostly on invented weeks: the usual load and the tolerance that a spike is judged by, how accurate a forecast is, how far the trend is carried, when a fall is accepted, how often the band holds, and all of the Go code. It hasn't been tried on real traffic.
