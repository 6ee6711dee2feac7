# Notes

## Rules that must always hold
1. A reading that's judged a freak spike doesn't come back as next week's forecast, whatever my opening hours, and even if it meets a rise or stray requests. The exception is a freak that looks just like a new weekly peak under a rise, which is taken for that peak. It comes in the rise's second week, after an event or a gap cut the first short, and multiplies traffic by about as much as the rise did.
2. A rise that lasts becomes the new normal, and neither quiet times nor a short outage undo it.
3. A fall that's only seen at my quiet times never becomes the level of my busy ones.
4. A gap in my metrics is never taken for zero traffic, and never shifts the weekly pattern: Monday at nine stays Monday at nine.
5. Until it has enough history, it tells me so, and gives me no number to act on, even in an event.
6. The band holds the expected load, never goes below zero, and is as wide as the recent errors of the hours that have traffic.
7. A reading, an announcement or a cancellation that's refused changes nothing.
8. No request is counted twice.
9. No reading, however wild, costs me the history or gives me an infinite forecast.
10. How much traffic came in an event's quarters makes no difference to any forecast or verdict for a time after it. That traffic is their even share of each reading.
11. Each finished event is listed once, and its entry never changes, until 100 later ones push it out.

## Other rules
### Readings and history
- A burst too brief to make its whole quarter unusual is ordinary traffic, since a reading is spread evenly over its time.
- The zones' rules are built into the library. When the clocks go back, the repeated hour is only learned from once.
- A time of the week that's unmeasured or planned for five weeks has to be learned again.
- If the first two weeks disagree about a quarter, it has no forecast until later weeks settle it. That takes one more week if the freak was in the second, and two if it was a spike in the first.
- An hour that ended before the last reading did isn't forecast.
- The trend is carried at most two days past the last quarter that was learned from.
- Go refuses times outside the years 1 to 9999, before any other refusal. A time that's a nanosecond off a quarter hour isn't on it.

### The band and the noise
- A quarter or an hour is empty if under half a request was expected, and none came. An hour that's partly open isn't. Empty hours count toward the 96 that have to be scored before there's a forecast.
- A band is drawn from at least 96 hours that had traffic, one for each quarter that ended one, even if some are over a week old. It makes do with fewer until there have been that many, and has no width until there's one.
- Noise is taken to be large until about 200 ordinary quarters with traffic have measured it. At first a spike has to be about twice the usual load, and a service that's seldom open stays near that for weeks.
- A quarter's usual, planned or corrected load is capped at 1e28 requests, which is more than can be measured, and the band isn't widened past about 5e36.

### Quiet times
- A time of the week is closed if under half a request is usual in its quarter, and is then quiet too. One that has never been measured, or not for five weeks, is neither. A busy time that was a spike or a dip stays busy until it's next read.
- The load under which a time is quiet moves with the level, and is otherwise worked out once a day. An ordinary quarter at a quiet time teaches its own time of the week, and not the level or the trend. It can raise the next few hours' forecasts, and only lower those of quiet times.

### Runs
- A run of spikes or dips goes on while quarters miss by half the tolerance, or by all of it at a closed time or one that learned the rise ahead of others. Gaps, planned quarters, and quarters with too little traffic to show it, neither end it nor count toward its lasting. A run of dips, like one of spikes, is over after a day with nothing added.
- A run's size, its day with nothing added and its 24 hours are each kept apart for busy times, closed times and other quiet ones. A time is forecast by the part of its own kind, or else by the busiest. A part that an ordinary quarter ends no longer counts toward a new level.
- A run's size is that of its last few quarters, and starts afresh after a pause of over four hours. In an event, or after a day with nothing added, it's the median of its last 19, less any of the highest nine that are spikes on top of the rest. So a second rise needs ten quarters to be carried on.
- Any spike ends a run of dips. A run of dips only ends one of spikes once over eight of its quarters were busy ones, and until then counts as a gap in it.
- A run of spikes has gone on for over 24 hours once its latest quarter began over 24 hours after its first. It then waits out quiet times and events whether or not they're measured. If the clocks change meanwhile, its day with nothing added can be an hour out.

### A new level
- A change of level multiplies every time of the week alike, so one that has no traffic is still forecast none.
- A fall's size is the median of its busy quarters, and over two hours of them have to agree with it. Its quiet quarters still count toward its two days.
- The level falls by at most 95% at a time. A fall that changes the shape of the day is only learned as weekly dips are, and is overestimated until then.
- A run that's like the same time last week doesn't move the level, unless the level jumped within the past week.
- A service that's open for under 24 hours a week has its rises learned by the pattern, in their second week, and not as a new level.

### Weekly peaks and dips, and changes that meet them
- "Weeks running" skips a week in which that quarter wasn't measured, or was planned. A peak's weeks also skip one in which it was a dip during a run of spikes. The pattern takes the mildest week of a dip. Of a peak it takes the second, unless that's a spike on top of the first. Then it takes the first, and the second counts as the first week of a higher peak.
- If a rise explains that second week, its time is forecast with the rise, and the first week's load doesn't size the rise. A time that has learned a rise ahead of the others doesn't end it by being ordinary.
- A run isn't added again to a time of the week that has learned it, and when the run becomes the new level, that time isn't moved past its last load. Nor is one that took an earlier part of the same change for a weekly peak or dip, before a weekend, a gap or a lull cut the run short.
- If a time that has learned a run is still unusual, traffic has changed again, and that change is followed at once.
- A new weekly peak is taken for the start of a rise if, of the quarters since then that could show the rise, no fewer were spikes than weren't. Quiet ones that stayed as usual don't count. So a real peak of the rise's own size, just before it, isn't multiplied, and has to be learned again.

### Events
- A planned quarter with too little history has no base. The correction skips it like a gap, and takes the last four that have one.
- In an event, the band doesn't stretch to cover a run's going on or ending.
- A rise still waits out the finished quarters of an event that's cancelled or over, but an hour that reaches back into them is forecast without the event.
- An actual factor takes each quarter's requests and base as they were when it was judged, so one that was partly read is scaled up.
- An actual factor can be over 1,000, though that can't be announced.
- An event that falls wholly in a gap, or before the first reading, is still listed as finished. A cancelled event's finished quarters include any that were gaps.
