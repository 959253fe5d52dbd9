// What a correct statement says. Only claims use these, and they're kept apart from the code that
// they judge.
import time { Date, epoch_day }
import ./bank { Bank, Forfeit, at_risk, balance, comes_from, count_earned, expiring_by, month_end }
import ./span { are_apart, covered_count, covers, end_number_of }
import ./statement { Line, Statement, Totals }
import ./timesheet { Timesheet, duty_on, off_on, outer_hours_for, paid_on, worked_on }

pub spec fn adds_up(opening: Bank, totals: Totals, closing: Bank) -> Bool {
  earned = totals.earned_ordinary + totals.earned_crunch
  balance(opening) + earned - totals.used - totals.paid - totals.expired - totals.over_cap
    == balance(closing)
}

pub spec fn credited_on(sheet: Timesheet, date: Date) -> Int {
  hours = outer_hours_for(sheet, date)
  covered_count(worked_on(sheet, date), hours.start, end_number_of(hours))
}

// The line reports what the timesheet says about its date.
pub spec fn matches_timesheet(line: Line, sheet: Timesheet) -> Bool {
  day = line.attendance
  duty = duty_on(sheet, line.date)
  worked = worked_on(sheet, line.date)
  surplus = max(day.credited - duty.target, 0)
  line.target == duty.target
    and line.is_crunch == sheet.crunch_dates.has(line.date)
    and line.paid == paid_on(sheet, line.date)
    and day.credited == credited_on(sheet, line.date)
    and day.credited + day.uncredited == covered_count(worked, 0, 48 * 60)
    and day.earned_crunch == (if line.is_crunch { surplus } else { 0 })
    and day.earned_ordinary == (if line.is_crunch { 0 } else { surplus })
    and day.used == max(duty.target - day.credited, 0)
    and are_apart(day.missed_core)
    and every minute: Int {
      covers(day.missed_core, minute)
        == (covers(duty.core, minute)
          and not covers(worked, minute)
          and not covers(off_on(sheet, line.date), minute))
    }
}

pub spec fn change(line: Line) -> Int {
  earned = line.attendance.earned_ordinary + line.attendance.earned_crunch
  earned - line.attendance.used - line.paid - line.forfeit.expired - line.forfeit.over_cap
}

// The crunch credit that expires by `deadline`, once the day's work has made up any time owed.
pub spec fn crunch_due(before: Bank, line: Line, sheet: Timesheet, deadline: Date) -> Int {
  kept = max(line.attendance.earned_crunch + min(before.ordinary, 0), 0)
  is_due = epoch_day(line.date) + sheet.policy.crunch_lasts_days <= epoch_day(deadline)
  expiring_by(before.lots, deadline) + if is_due { kept } else { 0 }
}

// The same, with the ordinary credit above the cap if the month ends by then.
pub spec fn credit_due(before: Bank, line: Line, sheet: Timesheet, deadline: Date) -> Int {
  over_cap = max(before.ordinary + line.attendance.earned_ordinary - sheet.policy.carryover_cap, 0)
  crunch_due(before, line, sheet, deadline)
    + if month_end(line.date) <= deadline { over_cap } else { 0 }
}

// The day's time off and payout draw first on the credit that expires soonest. What's forfeited is
// just what expires that day and wasn't drawn.
pub spec fn draws_soonest_first(before: Bank, line: Line, after: Bank, sheet: Timesheet) -> Bool {
  spent = line.attendance.used + line.paid
  lost = line.forfeit.expired + line.forfeit.over_cap
  line.forfeit.expired == max(crunch_due(before, line, sheet, line.date) - spent, 0)
    and lost == max(credit_due(before, line, sheet, line.date) - spent, 0)
    and every deadline: Date {
      if line.date <= deadline {
        lost + at_risk(after, line.date, sheet.policy.carryover_cap, deadline)
          == max(credit_due(before, line, sheet, deadline) - spent, 0)
      }
    }
}

// A lot that's held overnight hasn't expired. Either it was held the night before, with the same
// dates, or it's this day's crunch time and lasts as long as the policy says.
pub spec fn keeps_true_lots(before: Bank, line: Line, after: Bank, sheet: Timesheet) -> Bool {
  every lot in after.lots {
    is_new = lot.earned == line.date
      and line.attendance.earned_crunch > 0
      and epoch_day(lot.expires) == epoch_day(line.date) + sheet.policy.crunch_lasts_days
    line.date < lot.expires and (is_new or comes_from(lot, before.lots))
  }
}

// Each lot was earned by that day, on a date of its own, and outlasts it. A day is an `epoch_day`.
pub spec fn can_carry_past(day: Int, bank: Bank) -> Bool {
  (every lot in bank.lots { epoch_day(lot.earned) <= day < epoch_day(lot.expires) })
    and every date: Date { count_earned(bank.lots, date) <= 1 }
}

pub spec fn is_posting(before: Bank, line: Line, after: Bank, sheet: Timesheet) -> Bool {
  opaque
  balance(after) == balance(before) + change(line)
    and line.balance == balance(after)
    and draws_soonest_first(before, line, after, sheet)
    and keeps_true_lots(before, line, after, sheet)
}

// Posting the lines one after another takes the bank from `opening` to `closing`.
pub spec fn leads_to(opening: Bank, lines: [Line], closing: Bank, sheet: Timesheet) -> Bool {
  decreases lines.size

  last = lines.last() else return opening == closing
  any eve: Bank {
    leads_to(opening, lines[..lines.size - 1], eve, sheet) and is_posting(eve, last, closing, sheet)
  }
}

// Someone who ends a day owing time neither lost credit nor was paid that day, and the cap takes
// nothing before the month ends.
pub spec fn does_no_harm(line: Line) -> Bool {
  Forfeit { expired, over_cap } = line.forfeit
  expired >= 0
    and over_cap >= 0
    and (line.balance >= 0 or expired == 0 and over_cap == 0 and line.paid == 0)
    and (over_cap == 0 or line.date.day == time.days_in_month(line.date.year, line.date.month))
}

// There's one line for each of the statement's dates, in order.
pub spec fn has_each_date_once(month: Statement) -> Bool {
  month.lines.size == epoch_day(month.through) - epoch_day(month.from) + 1
    and every at, line in month.lines { epoch_day(line.date) == epoch_day(month.from) + at }
}

pub spec fn are_totals_of(totals: Totals, lines: [Line]) -> Bool {
  totals.earned_ordinary == lines.sum(line => line.attendance.earned_ordinary)
    and totals.earned_crunch == lines.sum(line => line.attendance.earned_crunch)
    and totals.used == lines.sum(line => line.attendance.used)
    and totals.paid == lines.sum(line => line.paid)
    and totals.expired == lines.sum(line => line.forfeit.expired)
    and totals.over_cap == lines.sum(line => line.forfeit.over_cap)
}

pub spec fn is_statement_of(month: Statement, sheet: Timesheet) -> Bool {
  has_each_date_once(month)
    and are_totals_of(month.totals, month.lines)
    and leads_to(month.opening, month.lines, month.closing, sheet)
    and every line in month.lines { matches_timesheet(line, sheet) and does_no_harm(line) }
}

// The minutes by which the day's credited work is above its target, or below it if negative.
spec fn net_minutes(sheet: Timesheet, date: Date) -> Int {
  credited_on(sheet, date) - duty_on(sheet, date).target
}

pub spec fn overdraws(before: Bank, sheet: Timesheet, date: Date) -> Bool {
  paid_on(sheet, date) > max(balance(before) + net_minutes(sheet, date), 0)
}

pub spec fn earns_lot_past_calendar(sheet: Timesheet, date: Date) -> Bool {
  last_day = Date { year: 9999, month: 12, day: 31 }
  sheet.crunch_dates.has(date)
    and net_minutes(sheet, date) > 0
    and epoch_day(date) + sheet.policy.crunch_lasts_days > epoch_day(last_day)
}

// No day could be refused, whatever the balance is.
pub spec fn has_nothing_to_refuse(sheet: Timesheet) -> Bool {
  every date: Date {
    paid_on(sheet, date) == 0 and not earns_lot_past_calendar(sheet, date)
  }
}
