# Reviews

## 6 January 2027, at 7425ee7
Three bugs, all seen through the Go package on a release build.

"The shop" and "the office" are in UTC, with 1,000 requests a quarter from 09:00 to 17:00, Monday to Friday. The shop has 400 in those hours at weekends, and 200 otherwise. The office reports zero outside its hours. "The quiet office" has 2 a quarter there, as from a health check. Week 1 begins on Monday 5 January 2026. Readings are whole quarters, events are announced first, and each forecast is asked for at the time named.

### Bugs, worst first
**1. A freak spike during a rise comes back all through a later event, and spoils its actual factor.** The office doubles from Thursday of week 6 on. That Friday's 16:45 quarter has 40,000 requests, and is judged a spike.

| Then | Right | Given |
|-|-|-|
| An event with factor 1 covers weeks 7 to 9, and traffic stays doubled | Fridays at 16:00 are forecast at 8,000, and the actual factor is 1 | 84,000 in week 7, and still in week 9. The actual factor is 0.095 |
| The ticket's case 6: an event with factor 1 covers Monday of week 7, with 6,000 a quarter | An actual factor of 3 | 0.286. Monday at 09:00 is forecast at 84,000, and so is its Low |
| No event | Monday of week 7 at 09:00 is forecast at 8,000 | 84,000 |

The right answers are the ones that it gives without the freak. SPEC.md and rule 1 of NOTES.md say that a freak mustn't come back as next week's forecast. An operator who announces 0.286 next time opens with a tenth of the servers that she needs. With the freak at 16:00 instead, the event's first Friday at 16:00 is forecast at 17,500.

**2. A few requests at night set the size of a rise for the morning, and for a whole event.** The quiet office doubles from Thursday of week 6 on, so it has 4 a quarter out of hours. That Saturday and Sunday, the quarters at 00:00, 03:00 and every third hour have 9, which is 80 more requests in all.
- Monday of week 7 at 09:00 should be forecast at about 8,000, since every busy quarter of the rise was just double. It's forecast at 17,926.
- Let an event with factor 3 cover that Monday, and let just three times the doubled traffic come. It should be forecast at 24,000 an hour, with an actual factor of 3, as in the ticket's case 6. It's forecast at 53,775 at 09:00, and the same at 16:00. Its actual factor is 1.34.
- Plain random arrivals are enough. With Poisson counts and no added requests, Monday at 09:00 was forecast over 12,000 in 51 of 100 histories, and at up to 22,354. The actual factor was over 25% out in 68 of them. That count includes the first gap below, which makes it 6.

**3. After a surge or a fall, a service that's quiet at weekends keeps spare servers for three weeks, where README.md says two days.** It says that those days only count quarters with traffic, so for the office they're six working days.
- The office triples from Monday to Wednesday of week 6 only. Monday of week 8 at 09:00 should be forecast at 4,000. It's 12,000, with a Low of 12,000, and Wednesday of week 9 is still forecast at 12,000.
- The office falls to 30% from week 6 on. Friday of week 8 at 09:00 should be forecast at 1,200, and it's 4,000. A sale that triples the traffic on Wednesday of week 8 gets an actual factor of 0.9.
- The quiet office has 100 a quarter for just the Saturday of week 6. Friday of week 9 at 09:00 is still forecast at 9,973, for 4,000.

A test, "a run of dips doesn't outlive the weekend", suggests that this is deliberate. But the owner settled that a fall takes two days, and README.md gives no such cost.

### Gaps for the owner to decide
README.md or NOTES.md allows each of these, and each could hurt.
1. **Should a trickle count as closed?** The quiet office doubles from Thursday of week 6 on. Monday at 09:00 is forecast at 4,008, with a High of 4,522, and 8,000 come. Expected stays there until 11:00. So two requests a quarter let a weekend undo a rise. An event on that Monday gets an actual factor of 6 in place of 3.
2. **Should a day of quiet hours move the level of the busy ones?** After that one Saturday at 100 a quarter, as from a crawler, the quiet office's Monday at 09:00 is forecast at 200,000, for 4,000.
3. **Should freaks four weeks apart make a weekly peak?** The shop has 20,000 on Tuesday at 10:00 in weeks 5 and 9, and an event covers weeks 6 to 8. Week 10 is forecast at 23,000 for that hour, Low included, and 4,000 come.
4. **Should weekly maintenance cost its hour's forecast?** The shop announces Wednesday from 02:00 to 03:00 in weeks 6 to 10. That hour has not enough history in weeks 11 and 12.
5. **Should an entry say how much of its event was measured?** If the shop's metrics are down from 09:00 to 17:00 on a sale day, and its night is as usual, the sale is listed with an actual factor of 1 and no warning.

Limits that the owner has already settled behaved as README.md says: a rise that begins on Friday, an unannounced long holiday, a clock that jumps ahead, and one event a day.

### Also tried, with no bug found
- Five shapes of week with noise: lasting rises of 1.4 to 10 times, outages of up to two weeks, and growth of -5% to 40% a week.
- 400 single freaks, outages and gaps at drawn times. Over 26 noisy weeks, the band held 94% to 96% of busy hours.
- 60 weeks in seven zones, with their clock changes, and bad zone names. Only Casablanca disagreed with Go's clock, from 20 September 2026. Go's zone rules were older than the library's.
- A total base of just 20, cancelling twice and announcing the rest again, and 1,000 events from eight goroutines.
- The largest count, forecasts for the years 1 and 9999, and a call after `Close`.
