# Notes

## Open questions about the spec
None.

## Rules that must always hold
1. My opening balance plus the minutes I earned, less those used, paid and forfeited, is exactly my closing balance.
2. My time off draws first on the credit that expires soonest.
3. Extra evening work never erases a core period that I missed.
4. Each minute that I work within the outer hours is credited once, and no other minute is. No timesheet shows a minute under two dates, and under one policy no two timesheets credit it to different dates. A break at any hour costs me only its own minutes, and approving a date never lowers my credited time.
5. Only an approved date earns crunch credit, in one lot at most. What I earn in its night goes into that lot, and expires with it.
6. I lose only crunch credit whose last day has ended, and ordinary credit above the cap when a month ends. Any credit first makes up time that I owe, so I never lose credit while I owe time.
7. I'm never paid for credit that I don't have.
8. Any statement's `closing` can open my next timesheet, and cutting a timesheet in two that way never changes my last balance.
9. A suggested day off, alone or in a team's plan, is one that I'd otherwise work, and it costs me only credit that I'd otherwise lose.
10. If I work as the advice assumes, alone or in a team's plan, the first payout that it warns of is the first to be refused. If it warns of none, none is refused, with or without the suggested time off.
11. In a team's plan, every date with suggested time off still has its cover at work. I lose credit only if no free time of mine up to then could be spared, and none can be on a short date, even if I'm already away for part of it. With no cover needed, my advice is just what `suggest` gives.

## Other rules

### Credit
- Time off draws on the lots that expire by the month's last day, then on ordinary credit above the cap, then on later lots, and last on the ordinary credit that carries over. Of lots that expire together, the one that the bank has held longer is drawn first, and opening lots in the order given.
- A tester can owe time without limit. An opening balance that both owes time and has lots is netted before the first statement.
- Any shortfall against the target is "used", whether or not the time off was approved. Approved time off that's made up on the same day uses nothing, and a missed core period costs no credit by itself.
- A day's work is posted first, then its payout, and last what's forfeited. Minutes are paid only when the manager records a payout, so what's forfeited is never paid by itself.
- The cap doesn't count crunch lots. It isn't applied to a statement that ends before its month does, or to the opening balance until the first month ends.
- Work outside the outer hours still counts as attending any core hours there.
- A printed statement leaves out the days that have no target and on which nothing happened.

### Refusals
- A timesheet is refused whole if it has an unknown field, or two entries for a date.
- Only `worked` and `crunch_outer_hours` may end at `00:00`. In `core`, `off` and `outer_hours` that's an end before the start, so write `24:00`. The same goes for a `+` span, where `24:00` is the end of the next date.
- Text that isn't JSON at all has no entry to name, so a syntax error gives its line and column, or its byte in a one-line file.
- If a timesheet has several mistakes, a wrong `as_of` comes first, then those in its entries' dates, its opening lots, crunch outer hours that are too narrow, a likely slip, and a minute under two dates. Of several slips or overlaps, the first in the file is named. A payout is only judged if there are none of these, and a booking only if the statements are accepted.
- `suggest` refuses a booking outside the outer hours however far ahead it is, even on a day with no target.
- If `team` has several things to refuse, a wrong command line comes first, then the first unreadable file, then the first timesheet that `suggest` would refuse. Last comes the first file that clashes with an earlier one, by `through` and then by `tester`.
- A repeated `--cover-on` date is refused even if the numbers agree, or the date is outside the roster's range. If `--cover` is repeated, the last one counts.

### Advice
- Suggestions take the earliest working days after `through` that aren't crunch dates. The last may be part of a day, so that no safe credit is spent.
- A tester counts as at work on a crunch date if they have a target, and goes on counting after their own credit is safe. A date's cover applies to weekends and holidays too.
- The roster's "who's off" is the suggested time off alone. Booked time off only lowers the number at work.
