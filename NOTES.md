# Notes

## Open questions
- **How long must a rise last?** The spec doesn't say. Here the forecast follows it after two hours, and it's the new normal after a day. A peak that comes at the same time two weeks running is the new normal too, so two freak spikes exactly a week apart are taken for a weekly peak, and forecast for the next three weeks.
- **What about freak dips?** The spec only speaks of spikes. Since servers may be shut down on a forecast, an outage or a holiday is kept out in the same way, and a fall has to last longer than a rise to be believed. But a holiday of two days or more does become the level: after a long weekend at 40%, Monday starts at 40% with a narrow band, until two hours of spikes correct it. Waiting longer would keep spare servers after a real fall.
- **Should a rise outlive a weekend with no traffic?** Here it doesn't, so that a freak late on Friday can't be Monday's forecast. If an office's traffic doubles on Thursday, Monday's first two hours are forecast at the old load, and an hour that had a freak the Thursday before gets the rise twice, for three weeks. Its falls are only learned as weekly dips. The alternative is to count only hours that usually have traffic toward the day that ends a run.
- **Should the band be drawn from busy hours alone?** Here empty hours count as perfect forecasts. For a noisy office that's open 40 hours a week, the band held 66% to 83% of those hours. After a launch from no traffic it can have no width. Leaving empty hours out would widen it, and delay the first forecast.
- **Should the second week be able to move the level?** Here it can, so an early rise is accepted. But a holiday of over a day in the first week makes the second look like a rise, and those hours are forecast too low for a while in the fourth. The alternative is no change of level until two weeks have agreed.
- **What if the daemon's own clock jumps ahead?** A reading is only checked against the `now` that comes with it. If both are a year ahead, every true reading after it is refused and there's no forecast, until the daemon starts a new Forecaster and replays its history. The library can't tell that from a year's gap.

## Rules that must always hold
1. A reading that's judged a freak spike doesn't come back as next week's forecast, whatever my opening hours.
2. A rise that lasts becomes the new normal, and a closed weekend doesn't undo it.
3. A gap in my metrics is never taken for zero traffic.
4. A gap never shifts the weekly pattern: Monday at nine stays Monday at nine.
5. Until it has enough history, it tells me so, and gives me no number to act on.
6. The band holds the expected load, never goes below zero, and is as wide as the recent errors of the hours that have traffic.
7. A reading that's refused changes nothing, and no request is counted twice.
8. No reading, however wild, costs me the history or gives me an infinite forecast.

## Other rules
- A quarter with under five minutes of readings is a gap. One with more is scaled up to the whole quarter.
- A reading is spread evenly over its time. A burst too brief to make its whole quarter unusual is ordinary traffic.
- A count of zero is real traffic, and is judged like any other.
- A change of level multiplies every time of the week alike, so one that has no traffic is still forecast none.
- The week follows the zone's local clock, by rules that are built into the library. When the clocks go back, the repeated hour is only learned from once.
- A time of the week that's never measured is never forecast, and one that goes unmeasured for five weeks has to be learned again.
- If the first two weeks disagree about a quarter, it has no forecast until later weeks settle it. That takes one more week if the freak was in the second, and two if it was a spike in the first.
- There's no forecast until a day's worth of hours has been scored for the band. Empty hours count toward that.
- A quarter or an hour is empty if under half a request was expected, and none came. An hour that's partly open isn't.
- A band is drawn from at least 96 hours that had traffic, one for each quarter that ended one, even if some are over a week old. It makes do with fewer until there have been that many, and has no width until there's one.
- An hour that ended before the last reading did isn't forecast.
- The trend is carried at most two days past the last quarter that was learned from.
- A run of spikes or dips goes on while quarters miss by half the usual test. Gaps, and quarters too quiet to show it, neither end it nor count toward its lasting, but it's over after a day with nothing added.
- Closed times don't count toward that day, measured or not, for a run of spikes whose latest quarter began over 24 hours after its first. If the clocks change meanwhile, the count can be an hour out.
- A time of the week is closed if under half a request is usual in its quarter. One that has never been measured, or not for five weeks, isn't.
- A run isn't added again to a time of the week that has learned it. If such a time is still unusual, traffic has changed again, and that change is followed at once.
- "Weeks running" skips a week in which that quarter wasn't measured. The pattern takes the mildest of those weeks.
- A time of the week that has learned from a run isn't moved past its last load when that run becomes the new level. Nor is one that took an earlier part of the same change for a weekly peak or dip, before a weekend, a gap or a lull cut the run short.
- A new weekly peak is taken for the start of a rise if the quarters since then are mostly spikes. So a real one that's of the rise's own size, and just before it, is learned again.
- The level falls by at most 95% at a time. A fall that changes the shape of the day is only learned as weekly dips are, and is overestimated until then.
- A run that's like the same time last week doesn't move the level, unless the level jumped within the past week.
- A quarter's usual load is capped at 1e28 requests, which is more than can be measured, and the band isn't widened past about 5e36.
- Go refuses times outside the years 1 to 9999.
