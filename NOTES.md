# Notes

## Open questions about the spec
None.

## Rules that must always hold
1. My opening balance plus the minutes I earned, less those used, paid and forfeited, is exactly my closing balance.
2. My time off draws first on the credit that expires soonest.
3. Extra evening work never erases a core period that I missed.
4. Each minute that I work within the outer hours counts once, and no other minute counts. No timesheet shows a minute under two dates. Only approved dates earn crunch credit.
5. I lose only crunch credit whose last day has ended, and ordinary credit above the cap when a month ends. I never lose credit while I owe time.
6. I'm never paid for credit that I don't have.
7. A suggested day off is one that I'd otherwise work, and it costs me only credit that I'd otherwise lose.
8. If I work as the advice assumes, the first payout that it warns of is the first to be refused. If it warns of none, none is refused, with or without the suggested time off.
9. A date earns one lot at most, and a statement's closing balance can open the next timesheet.
10. In a team's plan, every date with suggested time off still has its cover at work. Rules 7 and 8 hold of my advice there too.
11. In a team's plan, I lose credit only if no free time of mine up to then could be spared. None can be on a short date, even if I'm already away for part of it.
12. With no cover needed, my advice in a team's plan is just what `suggest` gives.
13. What I earn on an approved night goes into that date's lot, and expires with it. Like any credit, it first makes up time that I owe.
14. A timesheet that was accepted before, and still is, gets the same figures.
15. Approving a date never lowers my credited time. Under one policy no minute is credited to two dates, even if they're in different timesheets.
16. A break costs me only its own minutes, at whatever hour I take it.
17. Cutting my timesheet in two, with the first part's `closing` opening the second, never changes my last balance.

## Other rules
- Ordinary credit above the cap counts as credit that expires, since it's lost when the month ends. So time off draws on lots that expire by the month's last day, then on ordinary credit above the cap, then on later lots, and last on the ordinary credit that carries over.
- A tester can owe time, without limit. Any credit makes it up first, even crunch time.
- A missed core period costs no credit, and stays on the statement however long the day was. Only a shortfall against the day's target costs credit.
- Minutes are paid only when the manager records a payout. Expired lots and credit above the cap are forfeited, and never paid by themselves.
- A working day with no record is an absence: it uses the day's target, and its core hours are missed.
- A crunch date before `from` is ignored, so that one list can serve many timesheets.
- If a timesheet has several mistakes, a wrong `as_of` comes first, then those in its other dates and its opening lots, crunch outer hours that are too narrow, a likely slip, and a minute under two dates. Of several slips or overlaps, the first in the file is named. A payout is only judged if there are none of these.
- Only `worked` and `crunch_outer_hours` may end at `00:00`. In `core`, `off` and `outer_hours` that's an end before the start, so write `24:00`. The same goes for a `+` span, where `24:00` is the end of the next date.
- Any shortfall against the target is "used", whether or not the time off was approved. Approved time off that's made up on the same day uses nothing.
- Work outside the outer hours earns nothing, but the statement shows it. It still counts as attending any core hours there.
- A day's work is posted first, then its payout, and last what's forfeited. Of lots that expire together, the one that the bank has held longer is drawn first, and opening lots in the order given.
- The cap doesn't count crunch lots. It isn't applied to a statement that ends before its month does, or to the opening balance until the first month ends.
- An opening balance that both owes time and has lots is netted before the first statement, soonest lot first.
- A timesheet is refused whole if it has an unknown field, two entries for a date, an entry before `from`, work after `through`, two opening lots earned on one date, or an opening lot that expired before `from` or wasn't earned before it. So is one with a payout above that day's balance, or a lot that would expire after the year 9999.
- An error inside an entry names the entry's date, as it's written. Text that isn't JSON at all has no entries, so a syntax error gives its line and column, or its byte in a one-line file.
- A printed statement leaves out the days that have no target and on which nothing happened.
- Suggestions assume that each future target is met exactly, apart from booked time off, so they count on no more credit being earned.
- Suggestions take the earliest working days after `through` that aren't crunch dates. The last may be part of a day, so that no safe credit is spent.
- `suggest` refuses a booking outside the outer hours however far ahead it is, even on a day with no target. If the statements are refused too, their reason is given first.
- A tester counts as at work on a crunch date if they have a target, and goes on counting after their own credit is safe. A date's cover applies to weekends and holidays too.
- The roster's "who's off" is the suggested time off alone. Booked time off only lowers the number at work.
- If `team` has several things to refuse, a wrong command line comes first, then the first unreadable file, then the first timesheet that `suggest` would refuse. Last comes the first file that clashes with an earlier one, by `through` and then by `tester`.
- A repeated `--cover-on` date is refused even if the numbers agree, or the date is outside the roster's range. If `--cover` is repeated, the last one counts.
