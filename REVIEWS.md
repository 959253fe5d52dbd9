# Reviews

## 2027-01-07, after nights were added (722dac4)

**No bug found.**

### What I tried
- A new model, written outside the project, against the built program's JSON: about 6,000 random timesheets with nights, and 1,950 teams made of them. They crossed month ends, a year's end and a leap day. Every line, lot, refusal, suggestion and roster agreed.
- 400 timesheets without nights, against the program from before nights. All three commands printed the same. Cutting one in two, and opening the second part with the first's closing balance, changed neither the last balance nor the advice.
- Malformed spans and numbers, repeated dates and fields, nights where they aren't allowed, files cut short, doubled or in another encoding, control characters in names, bad options and a full disk. Each got a right answer or a clear refusal.
- Nights on the calendar's first and last days, and README.md's library example.
- Sizes: 2,000 testers, 200,000 spans in a day, and statements to the year 9999 each take under 2 s. Credit that "never" expires is costly for a team, but finishes: eight testers who each hold a lot until 9999-12-31 take 3 s and 1.5 GB.

### For the owner to decide
The ticket, README.md or NOTES.md allows each of these, but each could hurt someone. They start from examples/mina.json with `crunch_outer_hours` of `07:00-04:00`, and dates are in 2027.

1. **A break at or after midnight loses the rest of an approved night.** On 03-11, `["09:00-12:30", "13:00-03:00"]` has 17:30 credited. With a quarter-hour's break, `["09:00-12:30", "13:00-00:15", "00:30-03:00"]` has 14:45 and not 17:15, and 2:30 is shown as outside the outer hours. Writing the last span under 03-12 loses it too. There's no true way to write such a night and be credited for it. Should there be?
2. **A slip in an end time is now a night, and earns credit.** `["09:00-05:30"]` on 03-11, meant as 17:30, used to be refused. It now has 19:00 credited in place of 8:30, and 11:00 earned in crunch. The only hint is "1:30 outside the outer hours". On 03-12, an ordinary date, `["09:00-12:30", "13:00-05:30"]` earns 2:30 in place of nothing. Should a very long span be refused, or warned of?
3. **A night that's repeated in the next timesheet is credited twice.** Take `outer_hours` of `00:00-24:00` and no `opening`, with `["10:00-02:00"]` on the crunch date 03-31 and `["00:00-02:00", "10:00-18:00"]` on 04-01. One timesheet for those two days closes at 8:00. Two, the second opened with the first's closing balance, close at 10:00, with no warning. It can happen only where two dates' outer hours overlap.
4. **Within one timesheet, such a repeat isn't pointed out.** With those outer hours, `["09:00-12:30", "13:00-03:00"]` on 03-11 and `["02:00-10:00"]` on 03-12, the line for 03-12 has 7:00 credited and 1:00 used, and doesn't say where its eighth hour went. This is the open question in NOTES.md. One of the two entries is probably a mistake, so I'd refuse the timesheet.
5. **A booking that's longer than the time taken hides a loss.** With `"off": ["12:00-20:00"]` planned on 03-18, `suggest` says that 5:50 off on 03-23 leaves nothing lost. If Mina takes that, but works `08:00-12:00` on 03-18, 4:00 still expires on 04-12, unless she asks for advice again.
6. **Ten minutes off can cost a colleague a whole day.** A has 0:10 that expires on 03-18, B has 8:00 that expires on 03-19, and only 03-18 is free. `team --cover 1` gives A the place, and B loses 8:00. The plan does show that loss.

## 2027-01-08, a second look at the same code (653b745)

**No bug found.**

### What I tried
- Living out the advice. For 900 random teams with nights, bookings and payouts, I wrote each tester's next 80 days as worked, with the suggested time off and without it. The real statements had just the forecast losses and the same last balance, or refused the first payout that was warned of.
- Planning again after following the plan for 1 to 12 days. In the 827 of those teams with no payout refused by then, the new plan was the rest of the old one.
- Other spellings of dates, numbers and spans, a repeated key hidden by an escape, `null`s, a byte order mark and CRLF. Links, a folder, `-` twice, and the program's own JSON as its input. Each got a right answer or a clear refusal.
- The library, by tests that I didn't commit: an empty team, the longest possible day, generated days counted minute by minute, and spans printed and read back.
- Large teams with long histories. 500 testers with five years each take 0.4 s. Item 13 is the one slow case.

### For the owner to decide
Nothing in SPEC.md, README.md or NOTES.md rules these out, but each could hurt someone. Items 1 to 6 above are still open. As there, they start from examples/mina.json with `crunch_outer_hours` of `07:00-04:00`, and dates are in 2027.

7. **Ending a timesheet on the month's last working day can skip the cap.** Take one for Friday 07-30 alone, with 30:00 of ordinary credit and the target met. Open the next on 08-01 with its closing balance, and on 08-02 she still has 30:00. One timesheet for the same days forfeits 20:00 on Saturday 07-31, and leaves 10:00. A closing balance has no date, so the gap isn't noticed. Should it have one?
8. **Last year's number in a crunch date takes the approval away.** With `["09:00-12:30", "13:00-03:00"]` on 03-11, and `2026-03-11` typed in `crunch_dates`, the line has 10:30 credited in place of 17:30, and earns no lot. The date is ignored since it's before `from`, and the hours are just shown as outside.
9. **The same slip in `--cover-on` gives time off on the date that it was meant to protect.** For Mina and Ben, `--cover 1 --cover-on 2026-03-18=2` gives Mina 03-18 off. With 2027 it gives that day to nobody. Should a date that isn't after `through` be refused?
10. **One tester can be her own cover.** Give `team --cover 1` two copies of a timesheet, with `"Mina"` and `"Mina "`, or with `Zoë` in its two Unicode forms. She gets 03-18 off, and the roster has 1 at work when nobody is. Should names that look alike be refused?
11. **Approving just the night takes away the day.** With `crunch_outer_hours` of `20:00-04:00`, that 03-11 has 7:00 credited and 1:00 used for 17:30 of work, which is less than with no approval. Without the payout of 03-17, she closes owing 19:10. Should crunch outer hours have to take in the ordinary ones?
12. **A night can now cross a clock change.** `20:00-04:00` is always 8:00, though it lasts 7:00 when the clocks go forward and 9:00 when they go back. Writing the repeated hour twice doesn't help, since overlaps count once.
13. **One lot that "never" expires slows the whole team's plan.** If just one tester has an opening lot of 100:00 until 9999-12-31, `team` takes 7 s for 50 testers and 27 s for 200. For 1,000 I stopped it after 150 s, and without that lot they take under 0.1 s. If 24 testers each have one, it takes 16 s and 4.4 GB. I didn't count this as a bug, since SPEC.md has crunch credit expire, and it takes minutes only for many hundreds of testers under one cover. Lots until 2099 take under 1 s for 200. If such lots are real, it needs mending.
