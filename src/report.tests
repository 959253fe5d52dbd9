// Reads the printed reports back, as a tester would.
import ./advice { Outlook, suggest }
import ./bank { Overdrawn }
import ./helpers { lot_of, on, sheet_for, spans_of, squeezed_lines }
import ./statement { Totals, statements }
import ./story { Crew, Plan, Story }
import ./team { plan_team }
import ./timesheet { Duty, Entry, Opening, Timesheet }

fn paragraphs(text: Str) -> List<List<Text>> {
  lines = squeezed_lines(text)
  lines.split_where(line => line.is_empty()).map(paragraph => copy paragraph)
}

fn read_hours(word: Str) -> Int {
  if word.strip_prefix("-") is some(rest) { return -read_hours(rest) }
  (whole, some(part)) = word.cut(':') else panic("that isn't a number of hours")
  (whole.to_int() else panic("those aren't hours")) * 60
    + (part.to_int() else panic("those aren't minutes"))
}

fn amount_after(label: Str, rows: [Text]) -> Int {
  [amount] =
    rows.filter_map(row => row.strip_prefix("{label} ")) else panic("that row isn't there once")
  read_hours(amount)
}

fn named_day(date: Date) -> Text {
  days_since_a_monday = date.day_number() - on("03-01").day_number()
  name = "MonTueWedThuFriSatSun"[days_since_a_monday.floor_mod(7) * 3..][..3]
  "{name} {date}"
}

// Returns none for a day that's left out.
fn expected_row(line: Line) -> Text? {
  day = line.attendance
  var notes = day.missed_core.map(span => "missed core {span}")
  if day.earned_ordinary != 0 { notes.push("{hours(day.earned_ordinary)} earned") }
  if day.earned_crunch != 0 { notes.push("{hours(day.earned_crunch)} earned in crunch") }
  if day.uncredited != 0 {
    notes.push("{hours(day.uncredited)} outside the outer hours")
  }

  if day.used != 0 { notes.push("{hours(day.used)} used") }
  if line.paid != 0 { notes.push("{hours(line.paid)} paid") }
  if line.forfeit.expired != 0 { notes.push("{hours(line.forfeit.expired)} expired") }
  if line.forfeit.over_cap != 0 {
    notes.push("{hours(line.forfeit.over_cap)} forfeited above the cap")
  }

  if line.target == 0 and notes.is_empty() { return none }
  numbers = "{hours(line.target)} {hours(day.credited)} {hours(line.balance)}"
  Text("{named_day(line.date)} {numbers} {notes.join("; ")}".trim())
}

fn expect_printed(month: Statement) {
  [title, days, sums, footer] =
    paragraphs(statement_text("Mina", month)) else panic("a statement has four paragraphs")
  expect title == ["Mina: {month.from} to {month.through}"]
  expect days[1..] == month.lines.filter_map(line => expected_row(line))

  printed = Totals {
    earned_ordinary: amount_after("+ Earned, ordinary", sums),
    earned_crunch: amount_after("+ Earned in crunch", sums),
    used: amount_after("- Used", sums),
    paid: amount_after("- Paid", sums),
    expired: amount_after("- Forfeited, expired", sums),
    over_cap: amount_after("- Forfeited, above the cap", sums),
  }

  expect printed == month.totals
  closing = amount_after("Closing balance", sums)
  expect closing == month.closing.total()
  expect amount_after("Opening balance", sums)
      + printed.earned_ordinary
      + printed.earned_crunch
      - printed.used
      - printed.paid
      - printed.expired
      - printed.over_cap
    == closing
  expect amount_after("Ordinary", sums) == month.closing.ordinary
  expect sums[9..] == month.closing.lots.map(
    lot => "Crunch of {lot.earned} {hours(lot.minutes)} use by {lot.expires}"
  )

  var missed = 0
  for line in month.lines {
    for span in line.attendance.missed_core { missed += span.end - span.start }
  }

  expect amount_after("Core hours missed:", footer) == missed
}

test "hours read back as the same minutes" (minutes: i32) {
  expect read_hours(hours(minutes)) == minutes
}

test "a printed statement has every figure, and adds up" (story: Story) {
  months = statements(story.sheet_for_statements()) catch Overdrawn { .. } { return }
  for month in months { expect_printed(month) }
}

test "a month's end with every kind of movement is printed in full" {
  var sheet = sheet_for("03-26", "03-31")
  sheet.opening = Opening { ordinary: 900, lots: [lot_of(45, "03-26")] }
  sheet.crunch_dates.add(on("03-27"))
  sheet.days = Map.of_pairs([
    (on("03-26"), Entry { worked: spans_of("10:20-15:00 15:30-20:15") }),
    (
      on("03-27"),
      Entry {
        worked: spans_of("09:00-11:00"),
        duty: Duty { target: 60, core: spans_of("10:00-11:05") },
      },
    ),
    (on("03-29"), Entry { worked: spans_of("09:00-16:00") }),
    (on("03-30"), Entry { worked: spans_of("09:00-17:00"), paid: 25 }),
    (on("03-31"), Entry { worked: spans_of("09:00-17:00") }),
  ])
  expect statement_text("Mina", statements(sheet)[0]) == """
    Mina: 2027-03-26 to 2027-03-31

    Day             Target  Credited  Balance  Notes
    Fri 2027-03-26    8:00      9:10    16:10  missed core 10:00-10:20; missed core 15:00-15:30; 1:10 earned; 0:15 outside the outer hours; 0:45 expired
    Sat 2027-03-27    1:00      2:00    17:10  missed core 11:00-11:05; 1:00 earned in crunch
    Mon 2027-03-29    8:00      7:00    16:10  1:00 used
    Tue 2027-03-30    8:00      8:00    15:45  0:25 paid
    Wed 2027-03-31    8:00      8:00    11:00  4:45 forfeited above the cap

    Opening balance             15:45
    + Earned, ordinary           1:10
    + Earned in crunch           1:00
    - Used                       1:00
    - Paid                       0:25
    - Forfeited, expired         0:45
    - Forfeited, above the cap   4:45
    Closing balance             11:00
      Ordinary                  10:00
      Crunch of 2027-03-27       1:00  use by 2027-04-26

    Core hours missed: 0:55

    """
}

fn expected_losses(title: Str, losses: [Loss]) -> List<Text> {
  var rows: List<Text> = ["{title}: {hours(losses.sum(loss => loss.minutes))}"]
  for loss in losses { rows.push("{named_day(loss.date)} {hours(loss.minutes)}") }
  rows
}

fn expected_payouts(payouts: [UncoveredPayout]) -> List<Text> {
  total = payouts.sum(payout => payout.minutes)
  var rows: List<Text> = ["Payouts above the balance, counted below as paid: {hours(total)}"]
  for UncoveredPayout { date, minutes, balance } in payouts {
    rows.push("{named_day(date)} {hours(minutes)} the balance would be {hours(balance)}")
  }

  rows
}

test "printed advice has every warning, loss and day off" (story: Story, plans: List<Plan>) {
  expect_printed_advice(story.sheet_for_advice())
  expect_printed_advice(story.sheet_for_advice(plans))
}

fn expect_printed_advice(sheet: Timesheet) {
  advice = suggest(sheet) catch Overdrawn { .. } { return }
  var expected: List<List<Text>> = [["Mina: looking ahead from {sheet.through}"]]
  if not advice.uncovered_payouts.is_empty() {
    expected.push(expected_payouts(advice.uncovered_payouts))
  }

  if advice.at_risk.is_empty() {
    expected.push(["No credit is at risk."])
  } else {
    expected.push(expected_losses("At risk", advice.at_risk))
    var off: List<Text> = ["Suggested time off: {hours(advice.days_off.sum(day => day.minutes))}"]
    for day in advice.days_off {
      extent = if day.is_whole_day { "whole day" } else { "part of the day" }
      off.push("{named_day(day.date)} {hours(day.minutes)} {extent}")
    }

    if off.size > 1 { expected.push(off) }
    expected.push(
      if advice.still_lost.is_empty() {
        ["With this time off, nothing is lost."]
      } else {
        expected_losses("Can't be taken off in time", advice.still_lost)
      }
    )
  }

  expect paragraphs(advice_text("Mina", sheet.through, advice)) == expected
}

fn expected_roster(roster: [RosterDay]) -> List<Text> {
  if roster.is_empty() { return ["No time off is suggested."] }
  var rows: List<Text> = ["Day At work Needed Suggested time off"]
  for RosterDay { date, at_work, needed, off } in roster {
    names = off.map(each_one => "{each_one.tester} {hours(each_one.minutes)}").join(", ")
    last = if off.is_empty() { "short by {needed - at_work}" } else { names }
    rows.push("{named_day(date)} {at_work} {needed} {last}")
  }

  rows
}

test "a printed team plan has every row, and each tester's advice" (crew: Crew) {
  sheets = crew.sheets()
  as_of = sheets.first()?.through else return
  plan = plan_team(sheets.map(sheet => Outlook(sheet)), crew.cover(sheets))
  var expected: List<List<Text>> = [
    ["Team: looking ahead from {as_of}"],
    expected_roster(plan.roster),
  ]
  for member in plan.testers {
    expected += paragraphs(advice_text(member.tester, as_of, member.advice))
    if member.lost_to_cover != 0 {
      expected.push(["Of that, lost to keep cover: {hours(member.lost_to_cover)}"])
    }
  }

  expect paragraphs(team_text(as_of, plan)) == expected
}
