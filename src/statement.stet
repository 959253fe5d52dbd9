// Runs a timesheet through the bank, and reports each month.
part statement_json

import format { Flat }
import json { Json }
import time { Date, epoch_day }
import ./attendance { Attendance, DayMinutes, assess }
import ./bank {
  Bank, Forfeit, Lot, Minutes, at_risk, balance, comes_from, count_earned, expiring_by, month_end,
}
import ./mistake_rules { can_open_on, has_no_mistake }
import ./statement_rules as rules
import ./timesheet { Timesheet }

pub data Line {
  date: Date,
  target: DayMinutes,
  is_crunch: Bool,
  attendance: Attendance,
  paid: Minutes,
  forfeit: Forfeit,
  balance: Int,  // Ordinary and crunch credit together, when the day has ended.
}

pub data Totals {
  earned_ordinary: Int,
  earned_crunch: Int,
  used: Int,
  paid: Int,
  expired: Int,
  over_cap: Int,
}

// Covers a calendar month, or as much of it as the timesheet does.
pub type Statement {
  pub readonly from: Date,
  pub readonly through: Date,
  pub readonly opening: Bank,
  pub readonly totals: Totals,
  pub readonly closing: Bank,
  pub readonly lines: List<Line>,
}
  claim rules.adds_up(@opening, @totals, @closing)

pub data ExpiryOutOfRange { earned: Date }

pub ExpiryOutOfRange is Shown {
  fn text(self) -> Text {
    "crunch time earned on {@earned} would expire after the year 9999"
  }
}

// Returns a statement for each month, in order. There's always at least one.
pub fn statements(sheet: Timesheet) -> List<Statement> {
  claim if not has_no_mistake(sheet) { fails }
  claim if has_no_mistake(sheet) and rules.has_nothing_to_refuse(sheet) { succeeds }
  claim if succeeds {
    result[0].opening == Bank(sheet.opening.ordinary, sheet.opening.lots)
  }

  claim if succeeds {
    result.size > 0
      and balance(result[0].opening)
        == sheet.opening.ordinary + sheet.opening.lots.sum(lot => lot.minutes)
  }

  claim if succeeds {
    every at in 1..result.size { result[at].opening == result[at - 1].closing }
  }

  // The statements run from the timesheet's first day to its last, with no gap or overlap.
  claim if succeeds {
    result[0].from == sheet.from and result[result.size - 1].through == sheet.through
  }

  claim if succeeds {
    every at in 1..result.size {
      epoch_day(result[at].from) == epoch_day(result[at - 1].through) + 1
    }
  }

  claim if succeeds {
    every month in result {
      month.through == min(month_end(month.from), sheet.through)
        and rules.is_statement_of(month, sheet)
    }
  }

  // Each closing balance has lots that the next day's timesheet may open with.
  claim if succeeds {
    every month in result {
      every next: Date {
        if epoch_day(next) == epoch_day(month.through) + 1 { can_open_on(next, month.closing.lots) }
      }
    }
  }

  sheet.check()
  var months = List<Statement>()
  var bank = Bank(sheet.opening.ordinary, sheet.opening.lots), from = sheet.from
  spec first = bank
  loop {
    invariant if months.is_empty() {
      bank == first
    } else {
      months[0].opening == first and months[months.size - 1].closing == bank
    }

    invariant from <= sheet.through
    invariant rules.can_carry_past(epoch_day(from) - 1, bank)
    invariant every month in months {
      rules.can_carry_past(epoch_day(month.through), month.closing)
    }

    invariant if months.is_empty() {
      from == sheet.from
    } else {
      months[0].from == sheet.from
        and epoch_day(from) == epoch_day(months[months.size - 1].through) + 1
    }

    invariant every month in months {
      month.through == min(month_end(month.from), sheet.through)
        and rules.is_statement_of(month, sheet)
    }

    through = min(month_end(from), sheet.through)
    months.push(post_period(edit bank, sheet, from, through))
    if through == sheet.through { return months }
    from = through.plus_days(1) else panic("the timesheet has a later day")
    proof time.epoch_day_is_monotonic(through, sheet.through)
  }
}

fn post_period(edit bank: Bank, sheet: Timesheet, from: Date, through: Date) -> Statement {
  proved require from <= through
  claim if rules.has_nothing_to_refuse(sheet) { succeeds }
  claim if succeeds { result.opening == old bank and result.closing == bank }
  claim if succeeds {
    result.from == from and result.through == through and rules.is_statement_of(result, sheet)
  }

  claim if succeeds and rules.can_carry_past(epoch_day(from) - 1, old bank) {
    rules.can_carry_past(epoch_day(through), bank)
  }

  opening = bank
  var lines = List<Line>()
  for at, date in from.through(through) {
    invariant lines.size == at and rules.leads_to(opening, lines, bank, sheet)
    invariant balance(bank) == balance(opening) + lines.sum(line => rules.change(line))
    invariant if rules.can_carry_past(epoch_day(from) - 1, opening) {
      rules.can_carry_past(epoch_day(from) + at - 1, bank)
    }

    lines.push(post_day(edit bank, sheet, date))
  }

  Statement { from, through, opening, totals: totals_of(lines), closing: bank, lines }
}

// The day's work comes first, then any payout, and last what's forfeited at midnight.
fn post_day(edit bank: Bank, sheet: Timesheet, date: Date) -> Line {
  claim fails
    == (rules.overdraws(old bank, sheet, date) or rules.earns_lot_past_calendar(sheet, date))
  claim if succeeds { balance(bank) == balance(old bank) + rules.change(result) }
  claim if succeeds { result.balance == balance(bank) }
  claim if succeeds {
    result.date == date and rules.matches_timesheet(result, sheet)
  }

  claim if succeeds { rules.draws_soonest_first(old bank, result, bank, sheet) }
  claim if succeeds { rules.keeps_true_lots(old bank, result, bank, sheet) }
  claim if succeeds { rules.does_no_harm(result) }
  claim if succeeds and rules.can_carry_past(epoch_day(date) - 1, old bank) {
    rules.can_carry_past(epoch_day(date), bank)
  }

  cap = sheet.policy.carryover_cap
  day = sheet.workday(date)
  attendance = assess(day)
  bank.earn_ordinary(attendance.earned_ordinary)
  if attendance.earned_crunch > 0 {
    expires = date.plus_days(sheet.policy.crunch_lasts_days)
      else fail ExpiryOutOfRange { earned: date }
    bank.earn_crunch(Lot { earned: date, expires, minutes: attendance.earned_crunch })
  }

  spec credited = bank
  bank.draw(attendance.used, date, cap)
  spec drawn = bank
  paid = sheet.entry(date).paid
  bank.pay(paid, date, cap)
  spec evening = bank
  forfeit = bank.close_day(date, cap)
  line = Line {
    date,
    target: day.target,
    is_crunch: day.is_crunch,
    attendance,
    paid,
    forfeit,
    balance: bank.total(),
  }

  // The work adds to what's due by each deadline, and the time off and the payout then reduce it.
  prove every deadline: Date {
    expiring_by(credited.lots, deadline) == rules.crunch_due(old bank, line, sheet, deadline)
  }

  prove every deadline: Date {
    at_risk(credited, date, cap, deadline) == rules.credit_due(old bank, line, sheet, deadline)
  }

  // The time off and the payout draw in the same order, so they act as one draw.
  prove every deadline: Date {
    at_risk(evening, date, cap, deadline)
      == max(at_risk(credited, date, cap, deadline) - line.attendance.used - paid, 0)
  }

  // Each lot that's left goes back, step by step, to one that was held after the day's work.
  prove every lot in evening.lots { comes_from(lot, drawn.lots) }
  prove every lot in evening.lots { comes_from(lot, credited.lots) }
  prove every lot in bank.lots { comes_from(lot, credited.lots) }

  // Only this date can have gained a lot, and it had none.
  prove every other: Date {
    count_earned(bank.lots, other) <= count_earned((old bank).lots, other) + Int(other == date)
  }

  prove if rules.can_carry_past(epoch_day(date) - 1, old bank) {
    count_earned((old bank).lots, date) == 0
  }

  line
}

fn totals_of(lines: [Line]) -> Totals {
  claim rules.are_totals_of(result, lines)
  claim result.earned_ordinary
      + result.earned_crunch
      - result.used
      - result.paid
      - result.expired
      - result.over_cap
    == lines.sum(line => rules.change(line))

  Totals {
    earned_ordinary: lines.sum(line => line.attendance.earned_ordinary),
    earned_crunch: lines.sum(line => line.attendance.earned_crunch),
    used: lines.sum(line => line.attendance.used),
    paid: lines.sum(line => line.paid),
    expired: lines.sum(line => line.forfeit.expired),
    over_cap: lines.sum(line => line.forfeit.over_cap),
  }
}
