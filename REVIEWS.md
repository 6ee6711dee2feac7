# Reviews

## 6 January 2027, at 7425ee7
Three bugs, all seen through the Go package on a release build.

"The shop" and "the office" are in UTC, with 1,000 requests a quarter from 09:00 to 17:00, Monday to Friday. The shop has 400 in those hours at weekends, and 200 otherwise. The office reports zero outside its hours. "The quiet office" has 2 a quarter there, as from a health check. Week 1 begins on Monday 5 January 2026. Readings are whole quarters, events are announced first, and each forecast is asked for at the time named.

### Bugs, worst first
**1. A freak spike during a rise comes back all through a later event, and spoils its actual factor.** The office doubles from Thursday of week 6 on. That Friday's 16:45 quarter has 40,000 requests, and is judged a spike.

| Then | Right | Given |
|-|-|-|
| An event with factor 1 covers weeks 7 to 9, and traffic stays doubled | Fridays at 16:00 are forecast at 8,000, and the actual factor is 1 | 84,000 in week 7, and still in week 9. The actual factor is 0.095 |
| The ticket's case 6: an event with factor 1 covers Monday of week 7, with 6,000 a quarter | An actual factor of 3 | 0.286. Monday at 09:00 is forecast at 84,000, and so is its Low |
| No event | Monday of week 7 at 09:00 is forecast at 8,000 | 84,000 |

The right answers are the ones that it gives without the freak. SPEC.md and rule 1 of NOTES.md say that a freak mustn't come back as next week's forecast. An operator who announces 0.286 next time opens with a tenth of the servers that she needs. With the freak at 16:00 instead, the event's first Friday at 16:00 is forecast at 17,500.

**2. A few requests at night set the size of a rise for the morning, and for a whole event.** The quiet office doubles from Thursday of week 6 on, so it has 4 a quarter out of hours. That Saturday and Sunday, the quarters at 00:00, 03:00 and every third hour have 9, which is 80 more requests in all.
- Monday of week 7 at 09:00 should be forecast at about 8,000, since every busy quarter of the rise was just double. It's forecast at 17,926.
- Let an event with factor 3 cover that Monday, and let just three times the doubled traffic come. It should be forecast at 24,000 an hour, with an actual factor of 3, as in the ticket's case 6. It's forecast at 53,775 at 09:00, and the same at 16:00. Its actual factor is 1.34.
- Plain random arrivals are enough. With Poisson counts and no added requests, Monday at 09:00 was forecast over 12,000 in 51 of 100 histories, and at up to 22,354. The actual factor was over 25% out in 68 of them. That count includes the first gap below, which makes it 6.

**3. After a surge or a fall, a service that's quiet at weekends keeps spare servers for three weeks, where README.md says two days.** It says that those days only count quarters with traffic, so for the office they're six working days.
- The office triples from Monday to Wednesday of week 6 only. Monday of week 8 at 09:00 should be forecast at 4,000. It's 12,000, with a Low of 12,000, and Wednesday of week 9 is still forecast at 12,000.
- The office falls to 30% from week 6 on. Friday of week 8 at 09:00 should be forecast at 1,200, and it's 4,000. A sale that triples the traffic on Wednesday of week 8 gets an actual factor of 0.9.
- The quiet office has 100 a quarter for just the Saturday of week 6. Friday of week 9 at 09:00 is still forecast at 9,973, for 4,000.

A test, "a run of dips doesn't outlive the weekend", suggests that this is deliberate. But the owner settled that a fall takes two days, and README.md gives no such cost.

### Gaps for the owner to decide
README.md or NOTES.md allows each of these, and each could hurt.
1. **Should a trickle count as closed?** The quiet office doubles from Thursday of week 6 on. Monday at 09:00 is forecast at 4,008, with a High of 4,522, and 8,000 come. Expected stays there until 11:00. So two requests a quarter let a weekend undo a rise. An event on that Monday gets an actual factor of 6 in place of 3.
2. **Should a day of quiet hours move the level of the busy ones?** After that one Saturday at 100 a quarter, as from a crawler, the quiet office's Monday at 09:00 is forecast at 200,000, for 4,000.
3. **Should freaks four weeks apart make a weekly peak?** The shop has 20,000 on Tuesday at 10:00 in weeks 5 and 9, and an event covers weeks 6 to 8. Week 10 is forecast at 23,000 for that hour, Low included, and 4,000 come.
4. **Should weekly maintenance cost its hour's forecast?** The shop announces Wednesday from 02:00 to 03:00 in weeks 6 to 10. That hour has not enough history in weeks 11 and 12.
5. **Should an entry say how much of its event was measured?** If the shop's metrics are down from 09:00 to 17:00 on a sale day, and its night is as usual, the sale is listed with an actual factor of 1 and no warning.

Limits that the owner has already settled behaved as README.md says: a rise that begins on Friday, an unannounced long holiday, a clock that jumps ahead, and one event a day.

### Also tried, with no bug found
- Five shapes of week with noise: lasting rises of 1.4 to 10 times, outages of up to two weeks, and growth of -5% to 40% a week.
- 400 single freaks, outages and gaps at drawn times. Over 26 noisy weeks, the band held 94% to 96% of busy hours.
- 60 weeks in seven zones, with their clock changes, and bad zone names. Only Casablanca disagreed with Go's clock, from 20 September 2026. Go's zone rules were older than the library's.
- A total base of just 20, cancelling twice and announcing the rest again, and 1,000 events from eight goroutines.
- The largest count, forecasts for the years 1 and 9999, and a call after `Close`.

## 6 January 2027, a second review, at 834cb67
Five more bugs, all seen through the Go package on a release build. It looked where the first review didn't: at changes to the shape of the week, growth that stops, and one change on top of another.

The shop, the office, the weeks and the readings are as above. "The watched office" has 60 requests a quarter out of hours, as from a health check every 15 seconds.

### Bugs, worst first
**1. Less traffic out of hours has every morning forecast too low for two weeks.** From week 6 on, the watched office is checked once a minute, so it has 15 a quarter out of hours. Its open hours never change.
- Each weekday at 09:00 should be forecast at 4,000, as it has always been. NOTES.md says that a fall that changes the shape of the day is only learned as weekly dips are, and is overestimated until then.
- All ten mornings of weeks 7 and 8 are forecast at 1,000, with a High of 1,000. On the first Monday, Expected stays there until 11:00.
- If the check is turned off instead, Monday of week 7 is forecast at 172 and Friday of week 8 at 171, High included.
- An event with factor 3 covers 09:00 to 17:00 on Wednesday of week 7, and 3,000 a quarter come. It should open at 12,000 and get an actual factor of 3. It opens at 3,000, and gets 12.
- With Poisson counts, each of 50 histories had at least eight mornings whose High was under 2,000.

**2. After fast growth stops, the forecast never settles.** The office's traffic doubles each week through weeks 6 to 13: it's multiplied by 2 to the power of the weeks since week 6 began, fractions included. From week 14 on, every open quarter has just 256,000 requests. So Wednesday at 09:00 should come to be forecast at 1,024,000, as it is by a new Forecaster that's given the last five weeks.

| Week | 16 | 17 | 18 | 19 | 20 | 21 | 118 | 119 | 120 |
|-|-|-|-|-|-|-|-|-|-|
| Expected, in millions | 1.66 | 2.55 | 3.93 | 1.58 | 2.42 | 3.73 | 1.58 | 2.42 | 3.73 |

After two years of identical weeks, every open hour is still over 40% too high. Six weeks of doubling are enough, even from 10 requests a quarter. So are twelve weeks of 50% growth, if the office closes at 13:00. It takes steady traffic: it happened in 20 of 20 histories with Poisson counts, in 9 with a further 3% of noise, and in 1 with 5%.

**3. Three requests on Saturday bring Friday's freak back in the next week.** The office has 20,000 a quarter from 15:00 to 17:00 on Friday of week 6, and 3 requests in Saturday's 16:00 quarter. Unlike in the first review's bug 1, traffic never rises.

| Then | Right | Given |
|-|-|-|
| No event | Monday of week 7 at 09:00 is forecast at 4,000 | 80,012, until its first quarter is in |
| An event with factor 3 covers that Monday, and traffic triples | 12,000 an hour, an actual factor of 3, and 4,000 on Tuesday at 09:00 | 240,036 at 09:00 and still at 16:00, an actual factor of 0.15, and 80,012 on Tuesday |

The right answers are the ones that it gives with 2 requests on Saturday. SPEC.md and rule 1 of NOTES.md say that a freak mustn't come back. README.md allows it for a surge of over 24 hours, but this one lasted two.

**4. A 15-minute outage undoes a rise.** In the ticket's case 6, the office doubles from Thursday of week 6 on. Let it report zero for that Friday's 12:00 quarter.
- Friday at 12:15, and Monday of week 7 at 09:00, should be forecast at 8,000, as they are if that quarter is a gap. README.md says that dips are kept out, and that a run of spikes ends when traffic is back to usual, or after a day with no more. Neither has happened.
- Both are forecast at 4,000, with a High of 4,000, with or without the event. So the daemon halves its servers just as the service comes back.
- Monday's event gets an actual factor of 6, where the ticket asks for "3, and not 6".

**5. A rise that took a week is lost again on one morning, in its third and fourth weeks.** The office grows tenfold through week 6: it's multiplied by 10 to the power of the share of that week that has passed. From week 7 on, every open quarter has 10,000. Tuesday at 09:00 should be forecast at 40,000, since a rise that lasts is the new normal. It's 6,431 in week 8 and 6,491 in week 9, with a High of under 7,300. Growth of two to five times didn't do this.

### Gaps for the owner to decide
README.md or NOTES.md allows each of these, and each could hurt.
1. **Should a rise by day alone be missed every morning?** The watched office's open hours triple from week 6 on, and its health check stays as it is. The first two hours of all ten mornings of weeks 6 and 7 are forecast at 4,000, and 12,000 come. README.md gives a rise's cost as two hours in all.
2. **Should a long closure cost ten mornings?** The office reports zero through weeks 6 to 8, unannounced. The first two hours of every morning of weeks 9 and 10 are forecast at 0, and at 09:00 High is 0 too. README.md only warns of "the first two hours after it". A closure of 16 days costs no morning.
3. **Should a steady health check narrow the band of the busy hours?** With 10% noise in its open quarters, the office's band holds 94% of its open hours, and the quiet office's holds 80%. With 20% noise that's 94% and 65%, and 17% of the quiet office's open hours are over High.
4. **Should one closed quarter end a long silence?** The office has no metrics from week 6 until Monday of week 10 at 08:45, and has tripled meanwhile. After one reading of zero, "not enough history" becomes a forecast of 4,000 with a High of 4,000, and 12,000 come.

README.md also says that it's proved that eight judged spikes in a row are followed. The claim only covers spikes that are each within a day of the last. Four spikes, a gap of 26 hours and four more aren't followed, as NOTES.md says.

### Also tried, with no bug found
- 6,000 drawn pairs of rises and falls, up to ten days apart, on four shapes of week. The three that never close were right again within two weeks. Two falls can keep the office too high for over five weeks, which looks like the first review's bug 3.
- One day to six weeks of zeros, earlier opening, weekends that close or triple, and holidays and surges in the first two weeks. Each settled in the end.
- Readings of 1, 7, 50 and 60 minutes of the same smooth traffic. Every forecast was within 4%.
- Twenty years of readings, refusals, events and forecasts, with no growth in memory or in the time of a call.
- 5,000 Forecasters at once, and 9,000 opened and closed. Go still recovers from a nil pointer, and still gets SIGTERM.
