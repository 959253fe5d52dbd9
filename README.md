# Flexible Hours Bank

A library, with a small command, that credits a tester's working time against daily targets and core hours. Time above the target goes to an ordinary balance, which is capped when each month ends. On an approved crunch date it goes to a lot of its own, which expires unless it's taken off. The library produces monthly statements, and suggests days off that would use credit before it's lost, for one tester or for a whole team.

## Running it

    stet release -o out/hours
    out/hours statement examples/mina.json
    out/hours statement examples/mina.json --month 2027-03 --json
    out/hours suggest examples/mina.json

The first command builds it. [This is the statement](examples/mina-statement.txt), and this is the advice:

    Mina: looking ahead from 2027-03-17

    At risk: 13:50
      Fri 2027-04-09  1:20
      Sat 2027-04-10  6:30
      Mon 2027-04-12  6:00

    Suggested time off: 13:50
      Thu 2027-03-18  8:00  whole day
      Tue 2027-03-23  5:50  part of the day

    With this time off, nothing is lost.

If a planned payout is more than the balance that it would meet, the advice begins with a warning, such as this one for 12000 typed in place of 120:

    Payouts above the balance, counted below as paid: 200:00
      Thu 2027-03-25  200:00  the balance would be 23:50

That balance comes after the day's booked time off and before its forfeits. It assumes no more credit earned, no suggested time off, and every earlier payout made in full, so it can be negative. Credit may yet be earned, so the exit code is still 0. The library's advice and the JSON always have `uncovered_payouts`, a list of `date`, `minutes` and `balance`.

Give `-` for a timesheet on standard input. The exit code is 1 if the timesheet is refused or doesn't cover `--month`, 2 for a wrong command line or a file that can't be read, and 3 if output was lost.

## Planning for a team

    out/hours team --cover N [--cover-on DATE=N]... [--json] FILE...

Each file is one tester's timesheet. `--cover` is how many testers must be at work on each date, and `--cover-on` replaces it for one date. For Mina and two copies of her timesheet, `--cover 2` begins with this roster:

    Team: looking ahead from 2027-03-17

    Day             At work  Needed  Suggested time off
    Thu 2027-03-18        2       2  Mina 8:00
    Tue 2027-03-23        2       2  Ben 8:00
    Wed 2027-03-24        2       2  Cho 8:00
    Thu 2027-03-25        2       2  Mina 5:50
    Fri 2027-03-26        2       2  Ben 5:50
    Mon 2027-03-29        2       2  Cho 5:50

A tester is at work on a date if their target is above zero and they have no time off that day, booked or suggested, however brief. A date is *short* if fewer than its cover would be at work with no suggestions. Nobody is given time off on a short date.

The dates after `through` are taken in order. A tester wants time off if `suggest` could use that date for them and, given their time off so far, they'd still lose credit on that date or later. They want the lesser of that loss and the day's unbooked target, and get all of it or none.

- A tester who has part of that day booked off is already away, so gets it.
- The others get it one by one, as long as the cover still holds. First is the one whose next loss is soonest. Ties go to the one with the most still to lose, and then to the file given first.

Another order may sometimes lose less. For instance, a tester with ten minutes to lose can take the one place that would have saved a colleague's whole day.

The roster runs to the last date on which anyone has credit at risk, and a `--cover-on` date outside its range is ignored. It has a row for each date with suggested time off, and for each short date on which anyone has a target, which says `short by 1` or more. If it has no rows, "No time off is suggested." is printed in its place.

Each tester's advice follows, in the order of the files. What's at risk and the payout warnings are as `suggest` gives them, and the days off and what's still lost are the team plan's. If a tester loses more than with their own `suggest`, their advice ends with a line such as `Of that, lost to keep cover: 7:50`.

The JSON has `roster`, a list of `date`, `at_work`, `needed` and `off` (a list of `tester` and `minutes`), and `testers`, a list of `tester`, `advice` and `lost_to_cover`.

The exit code is 0 even if a date is short. It's 1 if `suggest` would refuse a timesheet, or two differ in `through` or have the same `tester`, and the message names the files. It's 2 for no files, an unreadable file, no `--cover`, a cover that isn't a whole number from 0 up, or a bad or repeated `--cover-on` date. A refusal prints no plan.

## The timesheet

A timesheet is one tester's JSON file, such as [examples/mina.json](examples/mina.json). Amounts are whole minutes. A span is written `"09:00-12:30"`, and lies within one date unless it's [a night or has a `+`](#writing-a-night).

| Field | Meaning |
|-|-|
| `tester` | The name to print. |
| `from`, `through` | The first and last days to account for. Entries for later days are plans, which only `suggest` and `team` read. |
| `policy.week` | For each weekday that's worked, its `target` and any `core` spans. |
| `policy.outer_hours` | The span in which work earns credit. |
| `policy.crunch_outer_hours` | Optional. Replaces that span on crunch dates, and may end on the next morning. It must take in all of `outer_hours` on the crunch date itself, even if there are no crunch dates. |
| `policy.carryover_cap` | The most ordinary credit that's kept when a month ends. |
| `policy.crunch_lasts_days` | A lot can be used through this many days after the day it's earned. |
| `opening` | Optional. The `ordinary` balance and the `lots` to start with, each earned on a different date. If it has `as_of`, that must be the day before `from`. In the JSON, a statement's `closing` has the same form, with its last day as `as_of`. |
| `crunch_dates` | The approved crunch dates. |
| `days` | An entry for each date, with any of the fields below. A working day with no entry is an absence. |

| In an entry | Meaning |
|-|-|
| `worked` | The spans that were worked, without breaks. They may end on the next morning, or with a `+`, begin then too. |
| `off`, `day_off` | Approved time off, as spans or as `true` for the whole day. It excuses core hours. In a plan, give just the time that would have been worked. |
| `duty` | A `target` and `core` in place of the weekday's. For a holiday or a sick day, write `{"target": 0}`. |
| `paid` | Credit to pay out that day. |

`suggest` refuses a timesheet if an entry after `through` has an `off` span with any minute outside that date's outer hours, unless the entry has `"day_off": true`. It names the earliest such date. A booking within the outer hours still counts in full, up to the day's target. So `12:00-20:00` counts as 8:00, and if you work that morning you use less, and can lose credit that the advice didn't list.

### Writing a night

A `worked` span, or `crunch_outer_hours`, that ends earlier on the clock than it starts ends on the next morning. With `"crunch_outer_hours": "07:00-04:00"`, this crunch date has 17:30 credited:

    "2027-03-11": {"worked": ["09:00-12:30", "13:00-03:00"]}

Work that resumes after midnight stays under the same date, with a `+`. Both of that span's times are on the next date's clock, and it must end later than it starts. Only `worked` takes a `+`. With a quarter-hour's break, the same night has 17:15 credited:

    "2027-03-11": {"worked": ["09:00-12:30", "13:00-00:15", "+00:30-03:00"]}

A night is the work of the date on which it starts, and is shown on that date's line. It has that date's target, outer hours and crunch approval, and does nothing toward the next date's target or core hours. If the next date's own spans repeat any minute of it, the timesheet is refused. Spans that only touch are fine, and overlaps within one entry count once.

- `22:00-00:00` means `22:00-24:00`. A span with equal ends, or that starts at `24:00`, is refused. So is a `core`, `off` or `outer_hours` span that ends before it starts.
- A single `worked` span is refused as a likely slip if it runs past midnight, lasts more than 12 hours, and ends after its date's outer hours do, as when `09:00-05:30` is typed for 17:30. If it's true, split it at midnight: `["09:00-24:00", "+00:00-05:30"]`.
- Without a `+`, `00:30-03:00` means the morning of the date that it's written under.
- Outer hours of `07:00-04:00` don't take in the crunch date's own early morning, for work or for a planned booking.

[NOTES.md](NOTES.md) has the finer rules.

## Limits

- An `opening` without `as_of` isn't checked, so a gap or an overlap between two timesheets goes unnoticed. And a timesheet can't see a night before `from`, so a first morning that repeats one isn't refused. The two timesheets may then both show those minutes, though at most one credits them.
- A slip in an end time that ends within the outer hours is taken as a night. With crunch outer hours of `07:00-04:00`, `09:00-03:30` typed for 15:30 has 18:30 credited.
- Clock changes are ignored, so `20:00-04:00` is always 8:00. A crunch date or a `--cover-on` date that a mistyped year puts in the past is ignored too, with no warning.
- Names are compared exactly, so `"Mina"` and `"Mina "` are two testers.
- Credit that lasts for centuries makes advice slow, above all for a large team.

## The library

Only src/main.stet reads or writes anything. A program beside it can build a `Timesheet` as a record, or read one:

```stet
import io
import ./advice { suggest }
import ./statement { statements }
import ./timesheet { Timesheet }

fn main() {
  sheet = Timesheet.from_json(io.read("examples/mina.json"))
  for month in statements(sheet) { Console.print("{month.through}: {month.closing.total()} minutes") }
  for day in suggest(sheet).days_off { Console.print("take {day.minutes} minutes on {day.date}") }
}
```

To carry on from a statement, open the next timesheet with `Opening { ordinary: month.closing.ordinary, lots: month.closing.lots, as_of: month.through }`. `statements` fails with a `timesheet.Mistake` for a wrong date, policy or span, as the command does.

For a team, make an `advice.Outlook` of each timesheet, which fails if `suggest` would. Then pass the list to `team.plan_team`, as in `plan_team(sheets.map(sheet => Outlook(sheet)), Cover { usual: 2 })`. It fails with a `Clash` if two timesheets differ in `through` or have the same `tester`.

A `Span` holds clock times in minutes, so the night `13:00-03:00` is `Span { start: 13 * 60, end: 3 * 60 }`. The types of `core`, `off` and `outer_hours` don't allow one. `+00:30-03:00` is `Span { start: 30, end: 3 * 60, is_next_day: true }`, which only the type of `worked` allows.

Beneath those, `attendance.assess` judges one day, and `bank.Bank` holds the credit.

## What's proved, and what's only tested

The proofs start from one `Timesheet` record for each tester, and end at the records that `statements`, `suggest` and `plan_team` return. Reading the file and printing the answer are only tested. src/statement_rules.stet, src/advice_rules.stet and src/team_rules.stet say exactly what's claimed.

**Proved of the statements:**

- In every statement, the opening balance plus the minutes earned, less those used, paid and forfeited, is the closing balance. Each of those totals is the sum of the statement's lines. The first opens with the timesheet's balance, and each later one with the closing balance before it.
- There's a statement for each calendar month, and exactly one line for each date from `from` to `through`, in order. A line has that date's target, crunch approval and payout, and a date's own `duty` replaces its weekday's.
- A minute of core hours is missed exactly when that date's own entry has it neither as worked nor as time off, and it's listed once. Work at any other time doesn't change that. Nor does the night before, even if it runs on through those hours.
- A worked minute is credited once if it's within the outer hours of the date that it's written under, and is otherwise shown as outside them. That includes a night's minutes after midnight, with or without a `+`.
- No accepted timesheet has the same worked minute under two dates.
- Approving a date never lowers its credited time. Under one policy no minute is credited to two dates, even if they're in different timesheets.
- A shortfall against the target uses credit. What's above the target is crunch credit on a crunch date, and ordinary credit on any other. Either kind first makes up time that's owed.
- Time off, payouts and an opening balance that owes time all draw first on the credit that expires soonest. That includes ordinary credit above the cap, which expires with the month.
- A date's crunch credit, its night's included, expires `crunch_lasts_days` after that date, and no lot's dates change.
- What's forfeited is just what's left of the lots whose last day has come, and at a month's end the ordinary credit above the cap.
- The lots in a closing balance are ones that the next day's timesheet accepts as its opening lots. No two were earned on the same date.
- Nobody who ends a day owing time lost credit or was paid that day.
- A day is refused exactly when its payout is more than the balance, or its lot would expire after the year 9999.
- A timesheet is refused if it has an opening balance that's dated any day but the one before `from`, an entry before `from`, work after `through`, crunch outer hours that leave out any of the usual ones, a span that's a likely slip, a minute under two dates, two opening lots earned on one date, or an opening lot that expired before `from` or wasn't earned before it. Otherwise it's accepted, if it has no payouts and no lot that would expire after 9999.

**Proved of the advice.** It assumes that booked time off uses its whole length, up to the day's target, that the rest of each future target is worked exactly, and that every planned payout is made in full. If less is spent, or more is earned, credit can be lost that the advice didn't list.

- Advice is refused just when the statements are, or when a planned `off` span has a minute outside its date's outer hours and the entry isn't a `day_off`. That the refusal names the earliest such date is only tested.
- A suggested day off is after `through`, isn't a crunch date, and takes no more of that day's target than is still unbooked.
- Every loss is listed on its date, both what's at risk without the days off and what's still lost with them.
- The days off cost only credit that would be lost. Once the last loss is past, the balance is the same whether or not they were taken.
- No other choice of time off loses less, if it too avoids crunch dates.
- A planned payout gets a warning just when the balance wouldn't cover it, however far ahead it is. The warnings are in order of date, each with its amount and that balance.
- The same payouts are covered whether or not the days off are taken.

These rules are proved of a forecast, the formula `gone_by`, and not of the statements that come later. It's only tested that those statements bear the advice out, with the days off and without them: they show the same losses, and the first payout that they refuse, if any, is the first that was warned of.

**Proved of a team's plan,** with the same assumptions and the same forecast:

- There's a plan just when every timesheet would get advice, all have the same `through`, and no two have the same `tester`.
- Every date with suggested time off still has its cover at work.
- Each tester's advice keeps the rules above for days off, losses and payouts, apart from losing the least. So their time off is time that they'd otherwise work, and costs only credit that they'd otherwise lose.
- A tester loses credit only if, up to then, they've been given all their free time on every date when they could be spared. Whether they could depends on who else was given that date, so another plan may lose less.
- With no cover needed on any date, everyone's advice is just what `suggest` gives.
- `lost_to_cover` is what the tester still loses, less what they'd still lose with their own `suggest`.
- The roster has just the rows described above, in order. Each has that date's cover, and the number at work and who's off by the testers' advice.
- When more testers want a date than can be spared, they're put in order, and nobody who'd be at work is let go ahead of their turn. That the order is the right one (the soonest loss, then the most to lose, then the first file) is only tested.

**Only tested,** on generated timesheets and by examples:

- Which of two lots that expire on the same day is drawn first. A model that moves one minute at a time checks that, along with the rest of each statement and the advice.
- That a break at any hour can be written, and costs only its own minutes.
- That cutting a timesheet in two, with the first part's `closing` opening the second, leaves the last balance the same.
- That a whole timesheet is accepted when its payouts are all covered, and the dates and figures in a refusal.
- That the suggested days are the earliest free ones.
- That a tester in a team gets all the time off that they want on a date, or none. The model checks that, along with the rest of the team's plan.
- The printed reports. They're read back, to check that they show each figure and that a statement adds up.

That an error in an entry names its date is tested on generated files. The rest of reading and writing JSON, `--month`, the team's options, which files a refusal names and the exit codes are tested by examples alone.

**Checked at run time:** the ranges of a timesheet's numbers and which of its spans may be nights or have a `+`, as it's read, and that sums don't overflow. It isn't proved that the program always finishes or never panics, though it's tested on damaged input.
