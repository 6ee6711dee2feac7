# Notes

## Open questions
- **How long must a rise last?** The spec doesn't say. Here the forecast follows it after two hours, and it's the new normal after a day. A peak that comes at the same time two weeks running is the new normal too, so two freak spikes exactly a week apart are taken for a weekly peak.
- **What about freak dips?** The spec only speaks of spikes. Since servers may be shut down on a forecast, an outage or a holiday is kept out in the same way, and a fall has to last longer than a rise to be believed.

## Rules that must always hold
1. A reading that's judged a freak spike doesn't come back as next week's forecast.
2. A rise that lasts becomes the new normal.
3. A gap in my metrics is never taken for zero traffic.
4. A gap never shifts the weekly pattern: Monday at nine stays Monday at nine.
5. Until it has enough history, it tells me so, and gives me no number to act on.
6. The band holds the expected load, never goes below zero, and is as wide as the recent errors.
7. A reading that's refused changes nothing, and no request is counted twice.
