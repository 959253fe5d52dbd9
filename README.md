# Flexible Hours Bank

A library, with a small command, that credits a tester's working time against daily targets and core hours. Time above the target goes to an ordinary balance, which is capped when each month ends. On an approved crunch date it goes to a lot of its own, which expires unless it's taken off. The library produces monthly statements, and suggests days off that would use credit before it's lost.

## Running it

    stet release -o out/hours
    out/hours statement examples/mina.json
    out/hours statement examples/mina.json --month 2027-03 --json
    out/hours suggest examples/mina.json

The first command builds it. [This is the statement](examples/mina-statement.txt), and this is the advice:

    Mina: looking ahead from 2027-03-17

    At risk: 13:50
      Fri 2027-04-09  1:20
      Sat 2027-04-10  6:30
      Mon 2027-04-12  6:00

    Suggested time off: 13:50
      Thu 2027-03-18  8:00  whole day
      Tue 2027-03-23  5:50  part of the day

    With this time off, nothing is lost.

Give `-` for a timesheet on standard input. The exit code is 1 if the timesheet is refused or doesn't cover `--month`, 2 for a wrong command line or a file that can't be read, and 3 if output was lost.

## The timesheet

A timesheet is one tester's JSON file, such as [examples/mina.json](examples/mina.json). Amounts are whole minutes. A span is written `"09:00-12:30"`, and lies within one date, so split a night at `24:00`.

| Field | Meaning |
|-|-|
| `tester` | The name to print. |
| `from`, `through` | The first and last days to account for. Entries for later days are plans, which only `suggest` reads. |
| `policy.week` | For each weekday that's worked, its `target` and any `core` spans. |
| `policy.outer_hours` | The span in which work earns credit. |
| `policy.crunch_outer_hours` | Optional. Replaces that span on crunch dates. |
| `policy.carryover_cap` | The most ordinary credit that's kept when a month ends. |
| `policy.crunch_lasts_days` | A lot can be used through this many days after the day it's earned. |
| `opening` | Optional. The `ordinary` balance and the `lots` to start with. A statement's `closing` has the same form. |
| `crunch_dates` | The approved crunch dates. |
| `days` | An entry for each date, with any of the fields below. A working day with no entry is an absence. |

| In an entry | Meaning |
|-|-|
| `worked` | The spans that were worked, without breaks. |
| `off`, `day_off` | Approved time off, as spans or as `true` for the whole day. It excuses core hours. |
| `duty` | A `target` and `core` in place of the weekday's. For a holiday or a sick day, write `{"target": 0}`. |
| `paid` | Credit to pay out that day. |

[NOTES.md](NOTES.md) has the finer rules, and the questions that the spec leaves open.

## The library

Only src/main.stet reads or writes anything. A program beside it can build a `Timesheet` as a record, or read one:

```stet
import io
import ./advice { suggest }
import ./statement { statements }
import ./timesheet { Timesheet }

fn main() {
  sheet = Timesheet.from_json(io.read("examples/mina.json"))
  for month in statements(sheet) { Console.print("{month.through}: {month.closing.total()} minutes") }
  for day in suggest(sheet).days_off { Console.print("take {day.minutes} minutes on {day.date}") }
}
```

Beneath those, `attendance.assess` judges one day, and `bank.Bank` holds the credit.

## What's proved, and what's only tested

These are proved, for every call that returns:

- In every statement, the opening balance plus the minutes earned, less those used, paid and forfeited, is the closing balance. The first opens with the timesheet's balance, and each later one with the closing balance before it.
- When the bank gives time off, it draws first on the credit that expires soonest. That includes ordinary credit above the cap, which expires with the month.
- A minute of core hours is missed exactly when it's neither worked nor approved as time off. Work at any other time doesn't change that.
- Each minute worked within the outer hours is credited once, and no other is. What's above the target is crunch credit on a crunch date, and ordinary credit on any other.
- When the bank closes a day, it forfeits just the lots whose last day has come, and at a month's end the ordinary credit above the cap. Nobody loses credit while they owe time.
- The bank refuses a payout exactly when it's more than the balance.

These are only tested, by examples and against a model that moves one minute at a time:

- Finding each date's target, hours and entry, passing them to the bank, and giving each lot its expiry date.
- That a payout draws in the same order as time off.
- That suggested days off fall on free working days, cost only credit that would be lost, and save all that can be saved.

Reading JSON, each separate total of a statement, and the printed reports are tested by examples alone. The ranges of a timesheet's numbers are checked as it's read, and sums are checked for overflow at run time.
