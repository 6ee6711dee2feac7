# Next Hour Load Forecaster

This library tells an autoscaler how many requests to expect in the coming hour, so that servers can start before the traffic comes. Your Go program reports timestamped request counts, and the library learns the service's weekly rhythm from them by exponential smoothing. Collecting the counts, and starting or stopping servers, remain your program's job. The library is written in Stet, whose compiler proves some of its rules, and the package go/forecaster calls it through cgo.

## The words that this page uses
- A **reading** is a count of the requests between two times, which you report.
- A **quarter** is a quarter of an hour by the clock, such as 09:00 to 09:15. Readings are added up into quarters, and a quarter is finished once they reach its end. Its **load** is its number of requests.
- A **gap** is a quarter with under five minutes of readings. A count of zero is no gap, but real traffic.
- A **time of the week** is a quarter that comes round each week, such as Monday at 09:00.
- The **level** is how busy the service is overall, and the **trend** is how fast the level is changing. The **pattern** is how each time of the week compares with the level. Together they give a quarter's **usual load**.
- A time of the week is **closed** if it usually has no traffic, and **quiet** if it's closed or has little traffic beside the busiest hours. Any other is **busy**.
- Each finished quarter is **judged**, and gets a **verdict**. It's a **spike** if it's far above its usual load, a **dip** if it's far below, and **ordinary** if it's neither.
- A **run** is a series of spikes, or of dips. One that soon ends was a **freak**. One that goes on is a **rise** or a **fall**, and becomes the **new normal** when the level or the pattern takes it in.
- A **weekly peak** or **weekly dip** is a spike or a dip that comes back at the same time each week.
- A forecast has three numbers. **Expected** is the likeliest count for the whole hour, and the **band** from **Low** to **High** is the range that the count should fall in.
- An **event** is a sale, a holiday or maintenance that you announce beforehand. Its quarters are judged **planned**.

## Build it, and get a forecast
You need Stet, Go 1.24 or later, and a C compiler. From this folder, build the library and run the example:

```sh
stet release forecaster.stet --lib c -o go/forecaster/lib
cd go && go run ./example
```

The library needs two weeks of history, so the example replays three invented weeks before it asks. This is all of go/example/main.go:

```go
package main

import (
	"errors"
	"fmt"
	"log"
	"math/rand/v2"
	"time"

	"nexthour/forecaster"
)

func main() {
	f, err := forecaster.New("UTC") // Give the zone that your users live by, such as "Europe/Berlin".
	if err != nil {
		log.Fatal(err)
	}
	defer f.Close()

	// Report the past weeks in order. A daemon then goes on to report each new scrape.
	now := time.Date(2026, time.January, 26, 9, 0, 0, 0, time.UTC)
	for start := now.AddDate(0, 0, -21); start.Before(now); start = start.Add(15 * time.Minute) {
		reading := forecaster.Reading{Start: start, End: start.Add(15 * time.Minute), Requests: requestsAt(start)}
		if _, err := f.Observe(reading, now); err != nil {
			log.Print(err)
		}
	}

	hour, err := f.Forecast(now)
	switch {
	case errors.Is(err, forecaster.ErrNotEnoughHistory):
		fmt.Println("no forecast yet, so leave the servers alone")
	case err != nil:
		log.Print(err)
	default:
		fmt.Printf("expect %.0f requests, and have room for %.0f\n", hour.Expected, hour.High)
	}
}

var noise = rand.New(rand.NewPCG(1, 2))

// requestsAt stands in for your metrics. It's about 1,000 from 09:00 to 17:00 on weekdays.
func requestsAt(t time.Time) int64 {
	if t.Weekday() == time.Saturday || t.Weekday() == time.Sunday || t.Hour() < 9 || t.Hour() >= 17 {
		return 0
	}
	return 900 + noise.Int64N(201)
}
```

It prints:

```
expect 4032 requests, and have room for 4375
```

To use the library from your own module, run this there, with the path of this project's go/ folder:

```sh
go mod edit -require nexthour@v0.0.0 -replace nexthour=PATH/go
```

- **After each scrape,** report the requests since the last one that worked, and start the reading at that one's own time. If a scrape fails, report nothing.
- **Readings** can be of any length up to an hour, and have to come in order, without overlap. `Observe` returns its verdict on each quarter that it finishes.
- **History** is kept in memory. After a restart, replay the last four or five weeks from your metrics.
- **Calls are quick.** A reading takes about half a microsecond, and a forecast about five. Memory doesn't grow, apart from a few bytes for each event that the library has to remember.
- **Any number of goroutines** may share a Forecaster.

## Watch it size a fleet
Run `go run ./demo` in the go/ folder. The demo replays seven invented weeks, and sizes a fleet just before each Monday's rush. It has a twentyfold spike on 19 January, no metrics from 31 January to 2 February, and twice the traffic from 11 February on.

```
Mon Jan 05 08:50  not enough history, so keep the servers as they are
Mon Jan 12 08:50  not enough history, so keep the servers as they are
Mon Jan 19 08:50  expect 139k requests (130k to 147k), so run 8 servers
Mon Jan 19 09:00  judged: spike
Mon Jan 26 08:50  expect 140k requests (133k to 147k), so run 8 servers
Mon Feb 02 08:50  expect 141k requests (128k to 154k), so run 8 servers
Mon Feb 09 08:50  expect 139k requests (133k to 146k), so run 8 servers
Wed Feb 11 00:00  judged: spike
Wed Feb 11 23:45  judged: new normal
Mon Feb 16 08:50  expect 282k requests (269k to 297k), so run 15 servers
```

## Announce a sale, a holiday or maintenance
An event's factor says how many times the normal traffic you expect. `Like` says that its days will be like another weekday.

```go
berlin, err := time.LoadLocation("Europe/Berlin")
if err != nil {
	log.Fatal(err)
}
friday := time.Date(2027, 11, 26, 0, 0, 0, 0, berlin)
christmasEve := time.Date(2027, 12, 24, 0, 0, 0, 0, berlin)
sunday := time.Sunday

sale := forecaster.Event{Start: friday, End: friday.AddDate(0, 0, 3), Factor: 3}
holiday := forecaster.Event{Start: christmasEve, End: christmasEve.AddDate(0, 0, 1), Factor: 1, Like: &sunday}
for _, event := range []forecaster.Event{sale, holiday} {
	if err := f.Announce(event); err != nil {
		log.Print(err)
	}
}
```

Always set `Factor`, since 0 means no traffic, as for maintenance. `f.Events()` lists the events in order of start, and each leaves that list once readings reach its end. `f.Cancel(sale.Start)` frees an event's unfinished quarters, or returns `ErrUnknownEvent`. `Announce` returns the first of these that applies, and then changes nothing:

| Error | Why |
|-|-|
| `ErrOffQuarter` | Its start or end isn't on a quarter hour. |
| `ErrBadLength` | It isn't from 15 minutes to 21 days long. |
| `ErrBadFactor` | Its factor isn't a number from 0 to 1,000. |
| `ErrBadWeekday` | There's no such weekday. |
| `ErrTooLate` | Readings have reached the end of its first quarter. |
| `ErrOverlap` | It overlaps another. Touching is fine. |
| `ErrTooManyEvents` | There are already 1,000. |

- **The plan** for a quarter is your factor times its *base*, the load that would be expected without the event. With `Like`, the base comes from that weekday at the same local time, and both days need enough history. The base leaves out any run of spikes or dips, except a rise that has gone on for over 24 hours.
- **Your guess is corrected** by the event's last four judged quarters. The corrected load is the base times their total requests over their total base. If that total base is under 20, it's the plan plus any excess of their mean load over their mean plan. Expected takes the larger of the plan and the corrected load, and the band covers both. One event never corrects another.
- **Nothing is learned from an event.** Its quarters are judged `Planned`, and the band widens as in a gap. They count as metrics, so a long holiday isn't a week of silence, but they aren't history for their time of the week.

## See what the factor really was
Once an event is over, you can compare your guess with the traffic that came.

```go
finished, err := f.FinishedEvents()
if err != nil {
	log.Print(err)
}
for _, event := range finished {
	if event.ActualFactor == nil {
		fmt.Printf("%v: too little base to tell\n", event.Start)
		continue
	}
	fmt.Printf("%v: announced %g, and %.2f came\n", event.Start, event.Factor, *event.ActualFactor)
}
```

An event is finished once readings reach its end. The latest 100 are listed, oldest first, each with its `Start`, `End`, `Factor` and `Like` as announced. An entry never changes. Finished events aren't in `f.Events()`, don't count toward its 1,000, and can't be cancelled. The list makes no difference to any forecast, verdict or refusal.

- **The actual factor** is the one that you should have announced: the whole event's total requests over its total base. With `Like`, that's the borrowed base. It's nil if the total base is under 20, and 0 if there was a base and no traffic came.
- **Gaps are in neither total,** and nor are quarters with too little history. So if your metrics were down for most of a sale, its factor only tells of the rest.
- **A cancelled event** is finished at once, and its `End` is where its last finished quarter ended. If it had none, it isn't listed.

## How it decides
| What happens | What it does |
|-|-|
| Too little history | It returns `ErrNotEnoughHistory` until two weeks have agreed on every quarter of the hour that you ask about. It does the same after a week with no metrics. |
| A gap | Nothing is learned from it. Forecasts go on, and the band widens. |
| A spike or a dip | That's a quarter that misses its usual load by over the *tolerance*, which is seven times the typical miss of an ordinary quarter. It's never under a factor of 1.35, and is more at small counts. Nothing is learned from such a quarter, but the band stretches to cover it while it goes on. |
| A rise that lasts | The forecast follows it after two hours, and after a day it's the new level. If it changes the shape of the day, it's followed until the pattern learns it, in its second week. |
| An outage in a rise | After up to two hours of dips, the rise stands as it would after a gap. A longer outage ends it. |
| A freak in a rise | A freak of up to two hours is left out when the rise is carried over a weekend or into an event. |
| A fall that lasts | It's the new level after two days, or about three weeks if you close at weekends. One that's only seen at quiet times never is, and is learned as weekly dips are. |
| A new weekly peak | It joins the pattern on its second week running. A weekly dip takes three. |
| A smaller change | It's followed within hours, and smoothed into the level over days. |

Those hours and days only count quarters with enough traffic to show the change, so a service that's closed at night takes longer. A run of spikes ends when traffic is back to usual, or after a day with no more of them. Once it has gone on for over 24 hours by the clock, it waits out events and quiet times, which don't count toward that day, so a holiday or a weekend doesn't undo a rise. Spikes at quiet times are counted and sized apart, so stray requests neither make a freak last nor resize a rise.

**A time of the week is quiet if its usual load is under an eighth of what the week's busiest eight hours all reach,** or is no traffic at all. So 60 requests a quarter are quiet beside open hours of 1,000, and 200 aren't. A quiet time that stays as usual doesn't end a rise at busy ones. Report your counts while you're closed, zeros too, since a time that's never measured isn't quiet.

Each ordinary hour is scored by how far it was from its forecast. The band runs from the 2.5th to the 97.5th percentile of the last week's scores, so about 95% of ordinary hours fall in it. Times at which no traffic was expected and none came count toward neither the band nor the typical miss. If the week had few others, the band reaches further back. It doesn't allow for a spike that hasn't begun.

## What its limits cost you
### You can be short of servers when traffic rises
- **A rise is only followed after two hours.** Expected is too low for those two hours, though High covers the rise once its first quarter is in.
- **A rise that begins on Friday is still missed early on Monday,** if you close at weekends. It can't be told from a freak, so Monday's first two hours are forecast at the old load.
- **An outage of over two hours ends a rise** that isn't yet the level, and it then has to begin again. Announce maintenance, or report nothing while you're down.
- **A lasting change that begins during an event is only noticed after it.** A rise is then forecast too low for the first two hours, like any other.
- **A rise of about tenfold that's spread over a week is learned unevenly.** In its third and fourth weeks, one morning can be forecast at a sixth of its traffic, High too, and another at twice. Keep a floor under your fleet until then.
- **The second week may move the level.** A holiday of over a day in the first week makes the second look like a rise, and those hours are forecast too low for a while in the fourth. Start from ordinary weeks if you can.

### You can be short of servers because of nights and health checks
- **Nights that have an eighth of the day's load or more aren't quiet.** If they alone fall, a weekend of them can become the level, and mornings are forecast too low for up to two weeks. If they stay as usual while the days rise, each morning's first two hours are missed for as long.
- **A deep fall by day can leave the nights no longer quiet,** and their own fall then lowers the mornings. An office that opens four days a week went from 1,000 requests a quarter by day and 120 by night to 200 and 60. After the fall was learned, its mornings were forecast up to 40% too low, and about 20% too low three weeks later.
- **If a health check doubles a week before the days do,** mornings are forecast up to about 30% too low in the days' first week, and up to 25% too high for some weeks more.
- **A steady health check narrows the band of the busy hours.** With 10% noise in those, the band holds about 80% of them, and with 20% about two thirds. Leave the check out of your counts, or allow more room than High.

### You can be short of servers after a closure or a silence
- **A holiday of over two days that you don't announce can become the level.** The first two hours after it are then forecast too low, and the first quarter has a narrow band too.
- **A closure that you don't announce costs mornings once it covers the same weekday three times.** That weekday then opens with a forecast of zero, High too, for two weeks. Announce it, with a factor of 0.
- **A factor alone gives a closed time no traffic.** A sale on a closed Saturday opens with no servers, until its own quarters correct it. Say that it's like a day when you're open.
- **One reading ends a long silence, even a zero at a closed time.** You then get the old forecast, however traffic has changed meanwhile. After a week without metrics, wait for two open hours before you shut servers down.

### You can be left with no forecast
- **If the daemon's own clock jumps ahead,** and it reports a reading from then, every true reading after it is refused and there's no forecast. Start a new Forecaster, and replay your history.
- **Maintenance at the same time for five weeks running costs that time its forecast** for the two weeks after. Move it to another hour at least once a month.

### You can run spare servers
- **Dips are kept out, and a fall takes two days, or about three weeks if you close at weekends.** You keep spare servers for that long, and an event's actual factor reads too low.
- **A surge that lasts a day becomes the level,** and keeps spare servers for as long as a fall takes.
- **A surge of over 24 hours is a rise,** even if you then close. If you only open on Mondays and Tuesdays, and surge on both, you start next Monday with servers for the surge, until its first ordinary quarter.
- **Quiet times say nothing of busy ones.** A freak that lasts until closing keeps spare servers when you open the next day, until the first ordinary quarter, but not after a weekend. After a rise by day alone, quiet times are forecast too high for three weeks, and that can lower the actual factor of an event that covers them.
- **A whole day of spikes at quiet times can become the level of the busy ones.** A crawler that takes a Saturday from 2 requests a quarter to 100 has Monday morning forecast at 50 times its traffic, and keeps spare servers for three weeks. Leave crawlers out of your counts, or replay your history without that day.
- **Two freaks exactly a week apart are taken for a weekly peak.** You run spare servers at that time for the next three weeks. So are two that only have events or gaps at that time in the weeks between them, up to five weeks apart.
- **A freak can pass for a weekly peak in a rise's second week,** if it multiplies traffic by about as much as the rise did, and an event or a gap cut the rise short in its first. That hour then keeps spare servers for three weeks.
- **A new weekly peak grows with the level.** So a freak can still inflate a noisy service's hour, if a rise that's near the size of the noise begins just a week later. That hour can be forecast at about twice its traffic for a few weeks.
- **After six weeks or more of very fast growth, the forecast may never settle.** If steady traffic doubles each week and then stops growing, the forecast can stay at 1.4 to 4 times the load for good. Start a new Forecaster, and replay the weeks since growth stopped.
- **A sale that's announced as one event a day can get its factor twice,** if its crowd spills past those events. Their time counts toward the 24 hours that make a run a rise, so the crowd passes for one, and the next day's event multiplies it. At a factor of 3 you run servers for up to nine times the usual traffic, and that day's actual factor reads as low as 1. Announce it as one event.

### Events need some care
- **After a restart, announce your events again before you replay, past ones too.** Otherwise their traffic is learned from. Neither list survives a restart, so keep your own. If you cancelled one partway, announce just the quarters that it had finished. Actual factors are worked out afresh, so an event in the first two weeks that you replay has none.
- **An entry doesn't say how much of its event was measured.** If your metrics were down for a sale's open hours, its actual factor only tells of the night, so keep your own note of such gaps.
- **A reading that crosses an event's start or end is spread evenly over both sides.** Some of the event's requests are then judged as if they came outside it. Keep readings short, or cut them on the quarter hour.
- **In a long event that a rise waits out,** a forecast can take about 40 microseconds.

## What's proved, and what's only tested
A proved rule holds for every input, while a tested one has only been tried on invented traffic. In short, it's proved that a refused call changes nothing, that a gap is never given a load, that a quarter that's judged a spike, a dip or planned leaves the level and the pattern as they were, and that there's no forecast without enough history. How accurate the forecasts are is only tested, and the library hasn't been tried on real traffic.

`stet prove --thorough` checks the proofs, and `stet test --thorough --scripts` runs the tests, Go's included.

### What's proved
These rules are proved of the Stet code that Go calls, after any series of readings, announcements and cancellations. Each says where its proof stops. Wherever a call is refused, which error it gives is only tested.

- **Readings.** A reading is refused just when it's negative, has no duration, is over an hour long, ends over five minutes in the future, or starts before the last one ended. A refused one changes nothing.
- **Loads and gaps.** A quarter is judged just when the readings have passed it and cover at least five minutes of it, and only once. Its load is its share of each reading's requests, scaled up from the time that was read. So a gap is given no load, and no request is counted twice, apart from rounding. The judgments that `Observe` returns are all that's learned from.
- **The week.** A quarter's place in the week is the weekday and time that the zone's clocks show, from the year 1 until mid-December 9999. The pattern only changes at the times of the week that were just read. A new normal may also change those that were read during the rise or fall, or that have a newly learned weekly peak or dip. The zone's rules are taken on trust, and that a forecast uses the right part of the pattern is only tested.
- **Freaks.** A quarter that's judged a spike or a dip leaves the level, trend, pattern and recorded errors as they were. Once the last run of them has ended, or has had nothing added for over a day, you get any forecast and band that you'd have got with gaps in their place. That includes next week's forecast of the freak's own time. The proof leaves out three cases:
  - A rise of over 24 hours that has a quiet time or an event to wait out. That a freak isn't carried on with such a rise, and that stray requests don't make one, is only tested.
  - Anything after a new normal is accepted, or after the freak's time of the week is next read and isn't a freak. From then on the freak can count toward a weekly peak, and toward the measure of noise. That it stays out of a rise a week later is only tested.
  - An event whose correction the freaks changed.
- **Rises.** If the latest eight judged quarters were all spikes, each within a day of the last, the forecast outside events assumes that they go on, for up to a day. A day's worth of such spikes becomes the new normal, unless it's like last week or no one factor explains three quarters of it. A time of the week isn't a spike two weeks running, unless its usual load has meanwhile risen to near the first week's. The rest is only tested:
  - That a rise carries on through quiet times, short outages and events, at what size, and which times are quiet.
  - That the forecast then rises at all, what level or pattern a new normal leads to, and that a rise is only counted once.
  - What counts as "like last week" and "explains".
- **No forecast too soon.** There's none unless each quarter of the hour has been measured twice, at least six days apart, and last within five weeks, all outside events. The same goes for a time of the week that an event borrows. Something has to have been measured in the last week. And 96 hours have to have been scored for the band, where any four ordinary quarters in a row count as one.
- **A forecast does come.** With a measurement in the last week and those 96 hours, any hour that isn't over is forecast, if each of its times of the week, and any that it borrows, was judged ordinary in the five weeks before it ends. A quarter outside events is judged against earlier weeks if its time of the week was last seen from six days to five weeks before. It's no freak if it misses the usual load by at most half of what starts a spike or a dip. That two real weeks agree so well is only tested.
- **Announcing.** An event is refused just when it breaks one of the seven rules, and a cancellation just when no announced event has that start. A refusal changes nothing, and otherwise just that event joins or leaves the list. The list is in order, with no overlaps. An event stays in it until readings reach its end or it's cancelled, and no longer. That `Events` returns this list is only tested.
- **An event's traffic.** A quarter is judged planned just when it's in an event, and then leaves all that's been learned as it was. How much traffic came in planned quarters changes no verdict, and no forecast or band from the end of the last event that has begun. The proof assumes that it doesn't change which past events a rise waits out. That's only tested, as are the plan, the corrected load, and that announcing nothing leaves every answer as it was.
- **Finished events.** A reading lists just the events whose end it reaches, as they were announced. A cancellation lists its event up to its last finished quarter, just if it had one. The list is in order, and no time is in two entries, or in both an entry and an announced event. An entry never changes, and only leaves when there are 100 later ones. What's in the list makes no difference to a forecast. The actual factor is only tested.
- **The band.** 0 ≤ low ≤ expected ≤ high, and all three are finite. No hour is scored across a gap, a freak or an event. The band's width is only tested, and so is leaving empty hours out of it.
- **No panics.** `Observe`, `Forecast`, `Announce`, `Cancel` and `FinishedEvents` never panic, on a NaN or anything else, unless memory runs out or one of Stet's own functions, such as a logarithm or a quantile, gives an answer outside its range. The prover can't follow those, so their answers are checked on every call. A clock that jumps ahead can still cost you the history, as above.

### What else is only tested
No proof covers how accurate a forecast is, how far the trend is carried, or how often the band holds. Nor does one cover the usual load and the tolerance that a spike is judged by, when a fall is accepted, or that a fall at quiet times leaves the busy ones alone. All of the Go code is only tested too.
