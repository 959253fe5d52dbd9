# Reviews

## 2027-01-07, after nights were added (722dac4)

**No bug found.**

### What I tried
- A new model, written outside the project, against the built program's JSON: about 6,000 random timesheets with nights, and 1,950 teams made of them. They crossed month ends, a year's end and a leap day. Every line, lot, refusal, suggestion and roster agreed.
- 400 timesheets without nights, against the program from before nights. All three commands printed the same. Cutting one in two, and opening the second part with the first's closing balance, changed neither the last balance nor the advice.
- Malformed spans and numbers, repeated dates and fields, nights where they aren't allowed, files cut short, doubled or in another encoding, control characters in names, bad options and a full disk. Each got a right answer or a clear refusal.
- Nights on the calendar's first and last days, and README.md's library example.
- Sizes: 2,000 testers, 200,000 spans in a day, and statements to the year 9999 each take under 2 s. Credit that "never" expires is costly for a team, but finishes: eight testers who each hold a lot until 9999-12-31 take 3 s and 1.5 GB.

### For the owner to decide
The ticket, README.md or NOTES.md allows each of these, but each could hurt someone. They start from examples/mina.json with `crunch_outer_hours` of `07:00-04:00`, and dates are in 2027.

1. **A break at or after midnight loses the rest of an approved night.** On 03-11, `["09:00-12:30", "13:00-03:00"]` has 17:30 credited. With a quarter-hour's break, `["09:00-12:30", "13:00-00:15", "00:30-03:00"]` has 14:45 and not 17:15, and 2:30 is shown as outside the outer hours. Writing the last span under 03-12 loses it too. There's no true way to write such a night and be credited for it. Should there be?
2. **A slip in an end time is now a night, and earns credit.** `["09:00-05:30"]` on 03-11, meant as 17:30, used to be refused. It now has 19:00 credited in place of 8:30, and 11:00 earned in crunch. The only hint is "1:30 outside the outer hours". On 03-12, an ordinary date, `["09:00-12:30", "13:00-05:30"]` earns 2:30 in place of nothing. Should a very long span be refused, or warned of?
3. **A night that's repeated in the next timesheet is credited twice.** Take `outer_hours` of `00:00-24:00` and no `opening`, with `["10:00-02:00"]` on the crunch date 03-31 and `["00:00-02:00", "10:00-18:00"]` on 04-01. One timesheet for those two days closes at 8:00. Two, the second opened with the first's closing balance, close at 10:00, with no warning. It can happen only where two dates' outer hours overlap.
4. **Within one timesheet, such a repeat isn't pointed out.** With those outer hours, `["09:00-12:30", "13:00-03:00"]` on 03-11 and `["02:00-10:00"]` on 03-12, the line for 03-12 has 7:00 credited and 1:00 used, and doesn't say where its eighth hour went. This is the open question in NOTES.md. One of the two entries is probably a mistake, so I'd refuse the timesheet.
5. **A booking that's longer than the time taken hides a loss.** With `"off": ["12:00-20:00"]` planned on 03-18, `suggest` says that 5:50 off on 03-23 leaves nothing lost. If Mina takes that, but works `08:00-12:00` on 03-18, 4:00 still expires on 04-12, unless she asks for advice again.
6. **Ten minutes off can cost a colleague a whole day.** A has 0:10 that expires on 03-18, B has 8:00 that expires on 03-19, and only 03-18 is free. `team --cover 1` gives A the place, and B loses 8:00. The plan does show that loss.
