// Words the library's results for people.
import printf
import time { Date }
import unicode
import ./advice { Advice, Loss, UncoveredPayout }
import ./bank { Bank }
import ./statement { Line, Statement }
import ./team { RosterDay, TeamPlan }

const weekday_names = ["Mon", "Tue", "Wed", "Thu", "Fri", "Sat", "Sun"]

pub fn statement_text(tester: Str, month: Statement) -> Text {
  title = "{printf.replace_control_chars(tester)}: {month.from} to {month.through}\n"
  missed = month.lines.sum(line => line.attendance.missed_core.sum(span => span.minutes()))
  "{title}\n{days_table(month.lines)}\n{balance_table(month)}\nCore hours missed: {hours(missed)}\n"
}

fn days_table(lines: [Line]) -> Text {
  var rows: List<List<Text>> = [["Day", "Target", "Credited", "Balance", "Notes"]]
  for line in lines {
    notes = notes_on(line)
    credited = line.attendance.credited
    if line.target == 0 and credited == 0 and notes.is_empty() { continue }
    rows.push([
      day_text(line.date),
      hours(line.target),
      hours(credited),
      hours(line.balance),
      notes.join("; "),
    ])
  }

  unicode.format_table(rows, [:left, :right, :right, :right])
}

fn notes_on(line: Line) -> List<Text> {
  var notes = line.attendance.missed_core.map(span => "missed core {span}")
  amounts = [
    (line.attendance.earned_ordinary, "earned"),
    (line.attendance.earned_crunch, "earned in crunch"),
    (line.attendance.uncredited, "outside the outer hours"),
    (line.attendance.used, "used"),
    (line.paid, "paid"),
    (line.forfeit.expired, "expired"),
    (line.forfeit.over_cap, "forfeited above the cap"),
  ]
  for (minutes, what) in amounts {
    if minutes > 0 { notes.push("{hours(minutes)} {what}") }
  }

  notes
}

fn balance_table(month: Statement) -> Text {
  totals = month.totals
  movements: List<List<Text>> = [
    ["+ Earned, ordinary", hours(totals.earned_ordinary)],
    ["+ Earned in crunch", hours(totals.earned_crunch)],
    ["- Used", hours(totals.used)],
    ["- Paid", hours(totals.paid)],
    ["- Forfeited, expired", hours(totals.expired)],
    ["- Forfeited, above the cap", hours(totals.over_cap)],
  ]
  opening: List<List<Text>> = [["Opening balance", hours(month.opening.total())]]
  unicode.format_table(opening + movements + closing_rows(month.closing), [:left, :right])
}

fn closing_rows(bank: Bank) -> List<List<Text>> {
  var rows: List<List<Text>> = [
    ["Closing balance", hours(bank.total())],
    ["  Ordinary", hours(bank.ordinary)],
  ]
  for lot in bank.lots {
    rows.push(["  Crunch of {lot.earned}", hours(lot.minutes), "use by {lot.expires}"])
  }

  rows
}

pub fn advice_text(tester: Str, as_of: Date, advice: Advice) -> Text {
  var text = "{printf.replace_control_chars(tester)}: looking ahead from {as_of}\n"
  if not advice.uncovered_payouts.is_empty() { text.add(payouts_text(advice.uncovered_payouts)) }
  if advice.at_risk.is_empty() { return "{text}\nNo credit is at risk.\n" }

  text.add(losses_text("At risk", advice.at_risk))
  if not advice.days_off.is_empty() {
    rows = advice.days_off.map(
      day => dated_row(day.date, day.minutes)
        + [if day.is_whole_day { "whole day" } else { "part of the day" }]
    )
    text.add(section("Suggested time off", advice.days_off.sum(day => day.minutes), rows))
  }

  if advice.still_lost.is_empty() { return "{text}\nWith this time off, nothing is lost.\n" }
  text + losses_text("Can't be taken off in time", advice.still_lost)
}

pub fn team_text(as_of: Date, plan: TeamPlan) -> Text {
  var text = "Team: looking ahead from {as_of}\n\n{roster_table(plan.roster)}"
  for member in plan.testers {
    text.add("\n{advice_text(member.tester, as_of, member.advice)}")
    if member.lost_to_cover > 0 {
      text.add("\nOf that, lost to keep cover: {hours(member.lost_to_cover)}\n")
    }
  }

  text
}

fn roster_table(roster: [RosterDay]) -> Text {
  if roster.is_empty() { return "No time off is suggested.\n" }
  var rows: List<List<Text>> = [["Day", "At work", "Needed", "Suggested time off"]]
  for day in roster {
    note = if day.at_work < day.needed {
      "short by {day.needed - day.at_work}"
    } else {
      day.off.map(off => "{off.tester} {hours(off.minutes)}").join(", ")
    }

    rows.push([day_text(day.date), "{day.at_work}", "{day.needed}", note])
  }

  unicode.format_table(rows, [:left, :right, :right])
}

fn payouts_text(payouts: [UncoveredPayout]) -> Text {
  rows = payouts.map(
    payout => dated_row(payout.date, payout.minutes)
      + ["the balance would be {hours(payout.balance)}"]
  )
  total = payouts.sum(payout => payout.minutes)
  section("Payouts above the balance, counted below as paid", total, rows)
}

fn losses_text(title: Str, losses: [Loss]) -> Text {
  rows = losses.map(loss => dated_row(loss.date, loss.minutes))
  section(title, losses.sum(loss => loss.minutes), rows)
}

fn section(title: Str, total: Int, rows: [List<Text>]) -> Text {
  "\n{title}: {hours(total)}\n{unicode.format_table(rows, [:left, :right])}"
}

fn dated_row(date: Date, minutes: Int) -> List<Text> { ["  {day_text(date)}", hours(minutes)] }

fn day_text(date: Date) -> Text { "{weekday_names[date.weekday() - 1]} {date}" }

fn hours(minutes: Int) -> Text {
  sign = if minutes < 0 { "-" } else { "" }
  "{sign}{minutes.abs() / 60}:{(minutes.abs() % 60).zero_pad(2)}"
}

expect [0, 5, -5, -60, 6001].map(minutes => hours(minutes))
  == ["0:00", "0:05", "-0:05", "-1:00", "100:01"]
