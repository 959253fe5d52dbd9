# Flexible Hours Bank

Game testers work long weeks before a release, and expect the time back afterward. This program keeps the account. From a manager's record of when a tester worked, it prints a statement of the time that they've earned, used and lost. It also suggests days off that would use that time before it expires, for one tester or for a whole team. It's a Stet library, with a small command that drives it.

## A first statement

A *timesheet* is a JSON file that has one tester's terms and the hours that they worked. This is Mina's, [examples/mina.json](examples/mina.json):

```json
{
  "tester": "Mina",
  "from": "2027-03-01",
  "through": "2027-03-17",
  "policy": {
    "week": {
      "monday": {"target": 480, "core": ["10:00-12:00", "14:00-16:00"]},
      "tuesday": {"target": 480, "core": ["10:00-12:00", "14:00-16:00"]},
      "wednesday": {"target": 480, "core": ["10:00-12:00", "14:00-16:00"]},
      "thursday": {"target": 480, "core": ["10:00-12:00", "14:00-16:00"]},
      "friday": {"target": 480, "core": ["10:00-12:00", "14:00-16:00"]}
    },
    "outer_hours": "07:00-20:00",
    "crunch_outer_hours": "07:00-24:00",
    "carryover_cap": 600,
    "crunch_lasts_days": 30
  },
  "opening": {
    "ordinary": 540,
    "lots": [{"earned": "2027-02-03", "expires": "2027-03-05", "minutes": 45}]
  },
  "crunch_dates": ["2027-03-08", "2027-03-09", "2027-03-10", "2027-03-11", "2027-03-13", "2027-03-22"],
  "days": {
    "2027-03-01": {"worked": ["09:00-12:30", "13:00-17:30"]},
    "2027-03-02": {"worked": ["08:30-12:30", "13:00-18:00"]},
    "2027-03-03": {"worked": ["09:00-12:30", "13:00-17:30"]},
    "2027-03-04": {"worked": ["10:40-12:30", "13:00-20:30"]},
    "2027-03-05": {"worked": ["09:00-12:30", "13:00-17:30"]},
    "2027-03-08": {"worked": ["09:00-12:30", "13:00-21:30"]},
    "2027-03-09": {"worked": ["09:00-12:30", "13:00-23:00"]},
    "2027-03-10": {"worked": ["09:00-12:30", "13:00-22:00"]},
    "2027-03-11": {"worked": ["09:00-12:30", "13:00-24:00"]},
    "2027-03-12": {"worked": ["09:00-12:30", "13:00-17:30"]},
    "2027-03-13": {"worked": ["10:00-16:00"]},
    "2027-03-15": {"day_off": true},
    "2027-03-16": {"worked": ["08:00-12:30"], "off": ["13:00-17:30"]},
    "2027-03-17": {"worked": ["09:00-12:30", "13:00-17:30"], "paid": 120},
    "2027-03-19": {"duty": {"target": 0}}
  }
}
```

Build the command with `stet release -o out/hours`, and then ask it for her statement:

```console
$ out/hours statement examples/mina.json
Mina: 2027-03-01 to 2027-03-17

Day             Target  Credited  Balance  Notes
Mon 2027-03-01    8:00      8:00     9:45
Tue 2027-03-02    8:00      9:00    10:45  1:00 earned
Wed 2027-03-03    8:00      8:00    10:45
Thu 2027-03-04    8:00      8:50    11:35  missed core 10:00-10:40; 0:50 earned; 0:30 outside the outer hours
Fri 2027-03-05    8:00      8:00    10:50  0:45 expired
Mon 2027-03-08    8:00     12:00    14:50  4:00 earned in crunch
Tue 2027-03-09    8:00     13:30    20:20  5:30 earned in crunch
Wed 2027-03-10    8:00     12:30    24:50  4:30 earned in crunch
Thu 2027-03-11    8:00     14:30    31:20  6:30 earned in crunch
Fri 2027-03-12    8:00      8:00    31:20
Sat 2027-03-13    0:00      6:00    37:20  6:00 earned in crunch
Mon 2027-03-15    8:00      0:00    29:20  8:00 used
Tue 2027-03-16    8:00      4:30    25:50  3:30 used
Wed 2027-03-17    8:00      8:00    23:50  2:00 paid

Opening balance              9:45
+ Earned, ordinary           1:50
+ Earned in crunch          26:30
- Used                      11:30
- Paid                       2:00
- Forfeited, expired         0:45
- Forfeited, above the cap   0:00
Closing balance             23:50
  Ordinary                  10:00
  Crunch of 2027-03-10       1:20  use by 2027-04-09
  Crunch of 2027-03-11       6:30  use by 2027-04-10
  Crunch of 2027-03-13       6:00  use by 2027-04-12

Core hours missed: 0:40
```

The timesheet gives amounts in minutes, and the statement shows them as hours and minutes. This is what its words mean:

- The *target* is how long a tester should work on a day. Work above the target earns credit, and a shortfall uses it. The *balance* is all the credit that they hold, and is negative if they owe time.
- The *outer hours* are the part of the day in which work is credited. On March 4 Mina worked until 20:30, and the last half hour earned nothing.
- The *core hours* are when everyone must attend. Mina missed 40 minutes of them on that same day, and staying late didn't erase that.
- *Ordinary credit* is what's earned on a normal day. When a month ends, any that's above the *cap* is forfeited. Mina's cap is 10:00.
- A *crunch date* is one on which the manager has approved long hours, and it may have wider outer hours. What's earned on it is kept apart as a *lot*, which is forfeited if it isn't used in time. Mina's lots last for 30 days.
- Time off uses the credit that expires soonest. So does a *payout*, which is credit that the manager pays for, as on March 17.

There's a statement for each month that the timesheet covers, and `--month` chooses one of them. With `--json`, any command prints JSON, with its amounts in minutes. In place of a file's name, `-` reads the timesheet from standard input.

```sh
out/hours statement examples/mina.json --month 2027-03 --json
```

## Suggesting days off

`suggest` looks ahead from the timesheet's last day, `through`. It lists the credit that's at risk of being lost, and the days off that would use it:

```console
$ out/hours suggest examples/mina.json
Mina: looking ahead from 2027-03-17

At risk: 13:50
  Fri 2027-04-09  1:20
  Sat 2027-04-10  6:30
  Mon 2027-04-12  6:00

Suggested time off: 13:50
  Thu 2027-03-18  8:00  whole day
  Tue 2027-03-23  5:50  part of the day

With this time off, nothing is lost.
```

An entry for a later day is a plan, such as time off that's already booked, or a payout. If a planned payout is more than the balance that it would meet, the advice begins with a warning. Here Mina's last entry is replaced by a payout of 12000 minutes, typed in place of 120:

```console
$ sed 's/"2027-03-19".*/"2027-03-25": {"paid": 12000}/' examples/mina.json | out/hours suggest -
Mina: looking ahead from 2027-03-17

Payouts above the balance, counted below as paid: 200:00
  Thu 2027-03-25  200:00  the balance would be 23:50

No credit is at risk.
```

That balance comes after the day's booked time off and before its forfeits. It assumes no more credit earned, no suggested time off, and every earlier payout made in full, so it can be negative. Credit may yet be earned, so the exit code is still 0. The library's advice and the JSON always have `uncovered_payouts`, a list of `date`, `minutes` and `balance`.

## Writing a timesheet

Amounts in a timesheet are whole minutes. A *span* is a stretch of time, which is written `"09:00-12:30"`, and lies within one date unless it's [a night or has a `+`](#writing-a-night).

| Field | Meaning |
|-|-|
| `tester` | The name to print. |
| `from`, `through` | The first and last days to account for. Entries for later days are plans, which only `suggest` and `team` read. |
| `policy.week` | For each weekday that's worked, its `target` and any `core` spans. |
| `policy.outer_hours` | The span in which work earns credit. |
| `policy.crunch_outer_hours` | Optional. Replaces that span on crunch dates, and may end on the next morning. It must take in all of `outer_hours` on the crunch date itself, even if there are no crunch dates. |
| `policy.carryover_cap` | The most ordinary credit that's kept when a month ends. |
| `policy.crunch_lasts_days` | A lot can be used through this many days after the day it's earned. |
| `opening` | Optional. The `ordinary` balance and the `lots` to start with, each earned on a different date. If it has `as_of`, that must be the day before `from`. In the JSON, a statement's `closing` has the same form, with its last day as `as_of`. |
| `crunch_dates` | The approved crunch dates. Any before `from` are ignored, so that one list can serve many timesheets. |
| `days` | An entry for each date, with any of the fields below. A working day with no entry is an absence, which uses its target and misses its core hours. |

| In an entry | Meaning |
|-|-|
| `worked` | The spans that were worked, without breaks. They may end on the next morning, or with a `+`, begin then too. |
| `off`, `day_off` | Approved time off, as spans or as `true` for the whole day. It excuses core hours. In a plan, give just the time that would have been worked. |
| `duty` | A `target` and `core` in place of the weekday's. For a holiday or a sick day, write `{"target": 0}`. |
| `paid` | Credit to pay out that day. Up to `through`, it's refused if it's more than the balance. |

A timesheet with a mistake is refused whole, and an error inside an entry names the entry's date.

`suggest` refuses a timesheet if an entry after `through` has an `off` span with any minute outside that date's outer hours, unless the entry has `"day_off": true`. It names the earliest such date. A booking within the outer hours still counts in full, up to the day's target. So `12:00-20:00` counts as 8:00, and if you work that morning you use less, and can lose credit that the advice didn't list.

### Writing a night

A `worked` span, or `crunch_outer_hours`, that ends earlier on the clock than it starts ends on the next morning. With `"crunch_outer_hours": "07:00-04:00"`, this crunch date has 17:30 credited:

    "2027-03-11": {"worked": ["09:00-12:30", "13:00-03:00"]}

Work that resumes after midnight stays under the same date, with a `+`. Both of that span's times are on the next date's clock, and it must end later than it starts. Only `worked` takes a `+`. With a quarter-hour's break, the same night has 17:15 credited:

    "2027-03-11": {"worked": ["09:00-12:30", "13:00-00:15", "+00:30-03:00"]}

A night is the work of the date on which it starts, and is shown on that date's line. It has that date's target, outer hours and crunch approval, and does nothing toward the next date's target or core hours. If the next date's own spans repeat any minute of it, the timesheet is refused. Spans that only touch are fine, and overlaps within one entry count once.

- `22:00-00:00` means `22:00-24:00`. A span with equal ends, or that starts at `24:00`, is refused. So is a `core`, `off` or `outer_hours` span that ends before it starts.
- A single `worked` span is refused as a likely slip if it runs past midnight, lasts more than 12 hours, and ends after its date's outer hours do, as when `09:00-05:30` is typed for 17:30. If it's true, split it at midnight: `["09:00-24:00", "+00:00-05:30"]`.
- Without a `+`, `00:30-03:00` means the morning of the date that it's written under.
- Outer hours of `07:00-04:00` don't take in the crunch date's own early morning, for work or for a planned booking.

## Planning for a team

`team` suggests days off for several testers, while keeping enough of them at work. It takes one timesheet for each tester. `--cover N` is how many must be at work on each date, and `--cover-on DATE=N`, which can be given for several dates, replaces it for one.

Ben and Cho have the same credit at risk as Mina. If two of the three must be at work, the plan begins with this roster:

```console
$ out/hours team --cover 2 examples/mina.json examples/ben.json examples/cho.json | head -n 9
Team: looking ahead from 2027-03-17

Day             At work  Needed  Suggested time off
Thu 2027-03-18        2       2  Mina 8:00
Tue 2027-03-23        2       2  Ben 8:00
Wed 2027-03-24        2       2  Cho 8:00
Thu 2027-03-25        2       2  Mina 5:50
Fri 2027-03-26        2       2  Ben 5:50
Mon 2027-03-29        2       2  Cho 5:50
```

A tester is at work on a date if their target is above zero and they have no time off that day, booked or suggested, however brief. A date is *short* if fewer than its cover would be at work with no suggestions. Nobody is given time off on a short date.

The dates after `through` are taken in order. A tester wants time off if `suggest` could use that date for them and, given their time off so far, they'd still lose credit on that date or later. They want the lesser of that loss and the day's unbooked target, and get all of it or none.

- A tester who has part of that day booked off is already away, so gets it.
- The others get it one by one, as long as the cover still holds. First is the one whose next loss is soonest. Ties go to the one with the most still to lose, and then to the file given first.

Another order may sometimes lose less. For instance, a tester with ten minutes to lose can take the one place that would have saved a colleague's whole day.

The roster runs to the last date on which anyone has credit at risk, and a `--cover-on` date outside its range is ignored. It has a row for each date with suggested time off, and for each short date on which anyone has a target, which says `short by 1` or more. If it has no rows, "No time off is suggested." is printed in its place.

Each tester's advice follows, in the order of the files. What's at risk and the payout warnings are as `suggest` gives them, and the days off and what's still lost are the team plan's. If a tester loses more than with their own `suggest`, their advice ends with a line such as `Of that, lost to keep cover: 7:50`.

The JSON has `roster`, a list of `date`, `at_work`, `needed` and `off` (a list of `tester` and `minutes`), and `testers`, a list of `tester`, `advice` and `lost_to_cover`.

## Exit codes

| Code | Meaning |
|-|-|
| 0 | The answer was printed, even if it warns of a payout or shows a short date. |
| 1 | A timesheet was refused, or doesn't cover `--month`. `team` refuses a timesheet that `suggest` would, and two that differ in `through` or have the same `tester`, and its message names the files. A refusal prints no statement, advice or plan. |
| 2 | The command line is wrong, or a file can't be read. For `team` that includes no files, no `--cover`, a cover that isn't a whole number from 0 up, and a bad or repeated `--cover-on` date. |
| 3 | Output was lost, as on a full disk. |
| 141 | The output went to a pipe that was closed. |

## Limits

- An `opening` without `as_of` isn't checked, so a gap or an overlap between two timesheets goes unnoticed. And a timesheet can't see a night before `from`, so a first morning that repeats one isn't refused. The two timesheets may then both show those minutes, though at most one credits them.
- A slip in an end time that ends within the outer hours is taken as a night. With crunch outer hours of `07:00-04:00`, `09:00-03:30` typed for 15:30 has 18:30 credited.
- Clock changes are ignored, so `20:00-04:00` is always 8:00. A crunch date or a `--cover-on` date that a mistyped year puts in the past is ignored too, with no warning.
- Names are compared exactly, so `"Mina"` and `"Mina "` are two testers.
- Credit that lasts for centuries makes advice slow, above all for a large team.

[NOTES.md](NOTES.md) has the finer rules.

## The library

Only src/main.stet reads or writes anything. A program beside it can build a `Timesheet` as a record, or read one. To try this one, save it as src/example.stet, and run `stet run src/example.stet`:

```stet
import io
import ./advice { suggest }
import ./statement { statements }
import ./timesheet { Timesheet }

fn main() {
  sheet = Timesheet.from_json(io.read("examples/mina.json"))
  for month in statements(sheet) { Console.print("{month.through}: {month.closing.total()} minutes") }
  for day in suggest(sheet).days_off { Console.print("take {day.minutes} minutes on {day.date}") }
}
```

To carry on from a statement, open the next timesheet with `Opening { ordinary: month.closing.ordinary, lots: month.closing.lots, as_of: month.through }`. `statements` fails with a `timesheet.Mistake` for a wrong date, policy or span, as the command does.

For a team, make an `advice.Outlook` of each timesheet, which fails if `suggest` would. Then pass the list to `team.plan_team`, as in `plan_team(sheets.map(sheet => Outlook(sheet)), Cover { usual: 2 })`. It fails with a `Clash` if two timesheets differ in `through` or have the same `tester`.

A `Span` holds clock times in minutes, so the night `13:00-03:00` is `Span { start: 13 * 60, end: 3 * 60 }`. The types of `core`, `off` and `outer_hours` don't allow one. `+00:30-03:00` is `Span { start: 30, end: 3 * 60, is_next_day: true }`, which only the type of `worked` allows.

Beneath those, `attendance.assess` judges one day, and `bank.Bank` holds the credit.

## What's proved, and what's only tested

A rule that's *proved* has been shown by Stet's compiler to hold for every input. One that's *tested* has been tried on examples or on generated inputs. `stet prove --thorough` checks the first kind, and `stet test --thorough --scripts` the second.

The proofs start from one `Timesheet` record for each tester, and end at the records that `statements`, `suggest` and `plan_team` return. Reading the file and printing the answer are only tested. The files in src/ whose names end in `_rules.stet` say exactly what's claimed.

### Proved of the statements

- In every statement, the opening balance plus the minutes earned, less those used, paid and forfeited, is the closing balance. Each of those totals is the sum of the statement's lines. The first opens with the timesheet's balance, and each later one with the closing balance before it.
- There's a statement for each calendar month, and exactly one line for each date from `from` to `through`, in order. A line has that date's target, crunch approval and payout, and a date's own `duty` replaces its weekday's.
- A minute of core hours is missed exactly when that date's own entry has it neither as worked nor as time off, and it's listed once. Work at any other time doesn't change that. Nor does the night before, even if it runs on through those hours.
- A worked minute is credited once if it's within the outer hours of the date that it's written under, and is otherwise shown as outside them. That includes a night's minutes after midnight, with or without a `+`.
- No accepted timesheet has the same worked minute under two dates.
- Approving a date never lowers its credited time. Under one policy no minute is credited to two dates, even if they're in different timesheets.
- A shortfall against the target uses credit. What's above the target is crunch credit on a crunch date, and ordinary credit on any other. Either kind first makes up time that's owed.
- Time off, payouts and an opening balance that owes time all draw first on the credit that expires soonest. That includes ordinary credit above the cap, which expires with the month.
- A date's crunch credit, its night's included, expires `crunch_lasts_days` after that date, and no lot's dates change.
- What's forfeited is just what's left of the lots whose last day has come, and at a month's end the ordinary credit above the cap.
- The lots in a closing balance are ones that the next day's timesheet accepts as its opening lots. No two were earned on the same date.
- Nobody who ends a day owing time lost credit or was paid that day.
- A day is refused exactly when its payout is more than the balance, or its lot would expire after the year 9999.
- A timesheet is refused if it has an opening balance that's dated any day but the one before `from`, an entry before `from`, work after `through`, crunch outer hours that leave out any of the usual ones, a span that's a likely slip, a minute under two dates, two opening lots earned on one date, or an opening lot that expired before `from` or wasn't earned before it. Otherwise it's accepted, if it has no payouts and no lot that would expire after 9999.

### Proved of the advice

The advice assumes that booked time off uses its whole length, up to the day's target, that the rest of each future target is worked exactly, and that every planned payout is made in full. If less is spent, or more is earned, credit can be lost that the advice didn't list.

- Advice is refused just when the statements are, or when a planned `off` span has a minute outside its date's outer hours and the entry isn't a `day_off`. That the refusal names the earliest such date is only tested.
- A suggested day off is after `through`, isn't a crunch date, and takes no more of that day's target than is still unbooked.
- Every loss is listed on its date, both what's at risk without the days off and what's still lost with them.
- The days off cost only credit that would be lost. Once the last loss is past, the balance is the same whether or not they were taken.
- No other choice of time off loses less, if it too avoids crunch dates.
- A planned payout gets a warning just when the balance wouldn't cover it, however far ahead it is. The warnings are in order of date, each with its amount and that balance.
- The same payouts are covered whether or not the days off are taken.

These rules are proved of a forecast, the formula `gone_by`, and not of the statements that come later. It's only tested that those statements bear the advice out, with the days off and without them: they show the same losses, and the first payout that they refuse, if any, is the first that was warned of.

### Proved of a team's plan

These rules have the same assumptions, and are about the same forecast.

- There's a plan just when every timesheet would get advice, all have the same `through`, and no two have the same `tester`.
- Every date with suggested time off still has its cover at work.
- Each tester's advice keeps the rules above for days off, losses and payouts, apart from losing the least. So their time off is time that they'd otherwise work, and costs only credit that they'd otherwise lose.
- A tester loses credit only if, up to then, they've been given all their free time on every date when they could be spared. Whether they could depends on who else was given that date, so another plan may lose less.
- With no cover needed on any date, everyone's advice is just what `suggest` gives.
- `lost_to_cover` is what the tester still loses, less what they'd still lose with their own `suggest`.
- The roster has just the rows described above, in order. Each has that date's cover, and the number at work and who's off by the testers' advice.
- When more testers want a date than can be spared, they're put in order, and nobody who'd be at work is let go ahead of their turn. That the order is the right one (the soonest loss, then the most to lose, then the first file) is only tested.

### Only tested

These rules are tested on generated timesheets and by examples.

- Lots that expire on the same day are drawn in the order that NOTES.md gives. A model that moves one minute at a time checks that, along with the rest of each statement and the advice.
- A break can be written at any hour, and costs only its own minutes.
- Cutting a timesheet in two, with the first part's `closing` opening the second, leaves the last balance the same.
- A whole timesheet is accepted when its payouts are all covered, and a refusal has the right dates and figures.
- The suggested days are the earliest free ones.
- A tester in a team gets all the time off that they want on a date, or none. The model checks that, along with the rest of the team's plan.
- The printed reports show each figure, and a printed statement adds up.

That an error in an entry names its date is tested on generated files. The rest of reading and writing JSON, `--month`, the team's options, which of several mistakes is named, which files a refusal names and the exit codes are tested by examples alone.

### Checked at run time

As a timesheet is read, the program checks the ranges of its numbers, and which of its spans may be nights or have a `+`. It also checks that sums don't overflow. It isn't proved that the program always finishes or never panics, though it's tested on damaged input.

## Finding your way in src/

| For | Read | Its tests |
|-|-|-|
| The timesheet, and why one is refused | timesheet.stet, mistakes.stet | timesheet.tests, mistakes.tests |
| One day's work | span.stet, attendance.stet | span.tests, attendance.tests, nights.tests |
| Statements | bank.stet, statement.stet, statement_json.stet | bank.tests, statement.tests, carrying_on.tests |
| Advice | advice.stet, which uses bookings.stet, forecast.stet, planner.stet and payouts.stet | advice.tests |
| A team's plan | team.stet | team.tests |
| The command and its reports | main.stet, report.stet | main.tests, report.tests |

src/proofs/ has the longer lemmas, and model.tests has the slow model. Tests take their timesheets from helpers.tests, from mina.tests, which varies Mina's, and from story.tests, which generates them with the help of corrections.tests. The scripts in test/ run the built command, on large inputs and on this page's examples.
