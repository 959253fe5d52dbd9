// What each day to come would lose, if no time off were suggested.
part proofs/forecast

import time { Date }
import ./advice_rules as rules
import ./attendance { DayMinutes }
import ./bank { Bank, at_risk, month_end }
import ./bookings { booked_minutes }
import ./timesheet { Timesheet, duty_on }

// A day to come. `free` is the part of its target that could still be taken off.
pub data Prospect { date: Date, target: DayMinutes, free: DayMinutes, lost: Size }

pub spec fn is_prospect(day: Prospect, sheet: Timesheet, bank: Bank, ahead: Int) -> Bool {
  rules.days_ahead(sheet, day.date) == ahead
    and day.date == rules.date_at(sheet, ahead)
    and day.target == duty_on(sheet, day.date).target
    and day.free == rules.free_on(sheet, day.date)
    and day.lost == rules.lost_on(sheet, bank, [], ahead)
}

// Nothing is left to lose after the last of these days.
pub spec fn is_forecast(days: [Prospect], sheet: Timesheet, bank: Bank) -> Bool {
  (every at, day in days { is_prospect(day, sheet, bank, at + 1) })
    and nothing_due_after(sheet, bank, days.size)
}

// Runs the bank on until it holds nothing that could be lost.
pub fn forecast(sheet: Timesheet, take bank: Bank) -> List<Prospect> {
  claim is_forecast(result, sheet, old bank)

  cap = sheet.policy.carryover_cap
  var days = List<Prospect>(), date = sheet.through
  while not bank.lots.is_empty() or bank.ordinary > cap {
    invariant rules.days_ahead(sheet, date) == days.size
    invariant every at, day in days { is_prospect(day, sheet, old bank, at + 1) }
    invariant is_left_after(bank, sheet, old bank, days.size)

    spec morning = bank
    spec ahead = days.size + 1
    date = date.plus_days(1) else panic("nothing that could be lost outlasts the calendar")
    prove date == rules.date_at(sheet, ahead) and rules.days_ahead(sheet, date) == ahead
    day = sheet.workday(date)
    booked = booked_minutes(day)
    bank.draw(booked, date, cap)

    // A planned payout isn't refused here, since it may count on credit that's yet to be earned.
    bank.draw(sheet.entry(date).paid, date, cap)
    spec evening = bank
    prove every deadline: Date {
      at_risk(evening, date, cap, deadline)
        == max(at_risk(morning, date, cap, deadline) - rules.planned(sheet, ahead), 0)
    }

    forfeit = bank.close_day(date, cap)
    prove forfeit.expired + forfeit.over_cap == rules.lost_on(sheet, old bank, [], ahead)
    proof next_day(sheet, ahead)
    prove every deadline: Date {
      at_risk(bank, date, cap, deadline)
        == at_risk(bank, rules.date_at(sheet, ahead + 1), cap, deadline)
    }

    days.push(Prospect {
      date,
      target: day.target,
      free: if day.is_crunch { 0 } else { day.target - booked },
      lost: forfeit.expired + forfeit.over_cap,
    })
  }

  prove every ahead: Int {
    if ahead > days.size {
      rules.due_by(sheet, old bank, ahead) <= rules.gone_by(sheet, old bank, [], days.size)
    }
  } by {
    dates_are_in_order(sheet, days.size + 1, ahead)
  }

  days
}
