// What correct advice says. Only claims use these, and they're kept apart from the code that they
// judge. A day to come is given as the number of days that it's `ahead` of the timesheet's last.
import time { Date, epoch_day }
import ./advice { Advice, DayOff, Loss, UncoveredPayout }
import ./bank { Bank, at_risk, balance }
import ./span { covered_count, covers, end_number_of }
import ./timesheet { Timesheet, duty_on, off_on, outer_hours_for, paid_on }

pub spec fn date_at(sheet: Timesheet, ahead: Int) -> Date {
  opaque

  time.date_of_epoch_day(epoch_day(sheet.through) + ahead)
}

pub spec fn days_ahead(sheet: Timesheet, date: Date) -> Int {
  epoch_day(date) - epoch_day(sheet.through)
}

pub spec fn booked_on(sheet: Timesheet, date: Date) -> Int {
  min(covered_count(off_on(sheet, date), 0, 24 * 60), duty_on(sheet, date).target)
}

// Part of a day to come is booked off, and it includes a minute in which work would earn nothing.
pub spec fn is_unclear_booking(sheet: Timesheet, date: Date) -> Bool {
  entry = sheet.days.get(date) else return false
  hours = outer_hours_for(sheet, date)
  date > sheet.through and not entry.day_off and any minute: Int {
    covers(entry.off, minute) and not (hours.start <= minute < end_number_of(hours))
  }
}

pub spec fn has_clear_bookings(sheet: Timesheet) -> Bool {
  every date: Date { not is_unclear_booking(sheet, date) }
}

// What the tester would otherwise work on a date that isn't a crunch date.
pub spec fn free_on(sheet: Timesheet, date: Date) -> Int {
  opaque

  if sheet.crunch_dates.has(date) {
    0
  } else {
    duty_on(sheet, date).target - booked_on(sheet, date)
  }
}

pub spec fn taken_off(sheet: Timesheet, days_off: [DayOff], ahead: Int) -> Int {
  opaque

  claim result >= 0

  days_off.sum(day => if days_ahead(sheet, day.date) == ahead { day.minutes } else { 0 })
}

pub spec fn listed_loss(sheet: Timesheet, losses: [Loss], ahead: Int) -> Int {
  opaque

  losses.sum(loss => if days_ahead(sheet, loss.date) == ahead { loss.minutes } else { 0 })
}

// A day's booked time off and its planned payout.
pub spec fn planned(sheet: Timesheet, ahead: Int) -> Int {
  opaque

  claim result >= 0

  booked_on(sheet, date_at(sheet, ahead)) + paid_on(sheet, date_at(sheet, ahead))
}

// The part of today's credit that doesn't outlast that day.
pub spec fn due_by(sheet: Timesheet, bank: Bank, ahead: Int) -> Int {
  opaque

  at_risk(bank, date_at(sheet, 1), sheet.policy.carryover_cap, date_at(sheet, ahead))
}

// How far the balance has fallen by the end of a day, if these days are taken off. Credit is spent
// soonest first, so all that's due by then is gone, whether it was spent or lost.
pub spec fn gone_by(sheet: Timesheet, bank: Bank, days_off: [DayOff], ahead: Int) -> Int {
  claim result >= 0
  decreases max(ahead, 0)

  if ahead <= 0 { return 0 }
  spent = planned(sheet, ahead) + taken_off(sheet, days_off, ahead)
  max(gone_by(sheet, bank, days_off, ahead - 1) + spent, due_by(sheet, bank, ahead))
}

// What's forfeited on a day: the fall in the balance that wasn't spent.
pub spec fn lost_on(sheet: Timesheet, bank: Bank, days_off: [DayOff], ahead: Int) -> Int {
  if ahead <= 0 { return 0 }
  spent = planned(sheet, ahead) + taken_off(sheet, days_off, ahead)
  gone_by(sheet, bank, days_off, ahead) - gone_by(sheet, bank, days_off, ahead - 1) - spent
}

// Each day off is on a later date than the last, and is time that would otherwise be worked.
pub spec fn takes_only_free_time(advice: Advice, sheet: Timesheet) -> Bool {
  days_off = advice.days_off
  (every at in 1..days_off.size {
    days_ahead(sheet, days_off[at - 1].date) < days_ahead(sheet, days_off[at].date)
  })
    and every day in days_off {
      days_ahead(sheet, day.date) > 0
        and 0 < day.minutes <= free_on(sheet, day.date)
        and day.is_whole_day == (day.minutes == duty_on(sheet, day.date).target)
    }
}

// Each loss has some minutes, and is on a later date than the last.
pub spec fn are_in_order(losses: [Loss], sheet: Timesheet) -> Bool {
  (every loss in losses { loss.minutes > 0 }) and every at in 1..losses.size {
    days_ahead(sheet, losses[at - 1].date) < days_ahead(sheet, losses[at].date)
  }
}

// The two lists have every loss, however far ahead, without the days off and with them.
pub spec fn lists_every_loss(advice: Advice, sheet: Timesheet, bank: Bank) -> Bool {
  every ahead: Int {
    listed_loss(sheet, advice.at_risk, ahead) == lost_on(sheet, bank, [], ahead)
      and listed_loss(sheet, advice.still_lost, ahead)
        == lost_on(sheet, bank, advice.days_off, ahead)
  }
}

// Once the last loss is past, the balance is the same whether or not the days were taken off.
pub spec fn spends_no_safe_credit(advice: Advice, sheet: Timesheet, bank: Bank) -> Bool {
  every ahead: Int {
    if every loss in advice.at_risk { days_ahead(sheet, loss.date) <= ahead } {
      gone_by(sheet, bank, advice.days_off, ahead) == gone_by(sheet, bank, [], ahead)
    }
  }
}

// Nothing is lost unless all the free time up to that day is taken off.
pub spec fn gives_up_last(days_off: [DayOff], sheet: Timesheet, bank: Bank) -> Bool {
  every ahead: Int {
    if lost_on(sheet, bank, days_off, ahead) > 0 {
      every sooner in 1..=ahead {
        taken_off(sheet, days_off, sooner) == free_on(sheet, date_at(sheet, sooner))
      }
    }
  }
}

// The balance that a date's payout meets: after that day's time off, and before its forfeits.
pub spec fn balance_met(sheet: Timesheet, bank: Bank, days_off: [DayOff], date: Date) -> Int {
  ahead = days_ahead(sheet, date)
  off = booked_on(sheet, date) + taken_off(sheet, days_off, ahead)
  balance(bank) - gone_by(sheet, bank, days_off, ahead - 1) - off
}

pub spec fn is_uncovered(sheet: Timesheet, bank: Bank, days_off: [DayOff], date: Date) -> Bool {
  date > sheet.through and paid_on(sheet, date) > max(balance_met(sheet, bank, days_off, date), 0)
}

// The list has just the payouts that the balance won't cover, however far ahead, in order.
pub spec fn lists_uncovered(payouts: [UncoveredPayout], sheet: Timesheet, bank: Bank) -> Bool {
  (every at in 1..payouts.size { payouts[at - 1].date < payouts[at].date })
    and (every payout in payouts {
      payout.minutes == paid_on(sheet, payout.date)
        and payout.balance == balance_met(sheet, bank, [], payout.date)
    })
    and every date: Date {
      payouts.any(payout => payout.date == date) == is_uncovered(sheet, bank, [], date)
    }
}

// Taking the days off never costs a tester a payout.
pub spec fn costs_no_payout(days_off: [DayOff], sheet: Timesheet, bank: Bank) -> Bool {
  every date: Date {
    is_uncovered(sheet, bank, days_off, date) == is_uncovered(sheet, bank, [], date)
  }
}

// All that holds of advice, even if some of the tester's free time couldn't be spared.
pub spec fn is_sound(advice: Advice, sheet: Timesheet, bank: Bank) -> Bool {
  opaque

  takes_only_free_time(advice, sheet)
    and are_in_order(advice.at_risk, sheet)
    and are_in_order(advice.still_lost, sheet)
    and lists_every_loss(advice, sheet, bank)
    and spends_no_safe_credit(advice, sheet, bank)
    and lists_uncovered(advice.uncovered_payouts, sheet, bank)
    and costs_no_payout(advice.days_off, sheet, bank)
}

pub spec fn lost_by(sheet: Timesheet, bank: Bank, days_off: [DayOff], ahead: Int) -> Int {
  decreases max(ahead, 0)

  if ahead <= 0 { return 0 }
  lost_by(sheet, bank, days_off, ahead - 1) + lost_on(sheet, bank, days_off, ahead)
}

// Days off that give up last, as the suggested ones do, save all that can be saved: by any day, no
// other choice of free time has lost less.
pub proof fn no_plan_loses_less(
  sheet: Timesheet,
  bank: Bank,
  days_off: [DayOff],
  other: [DayOff],
  ahead: Size,
) {
  require gives_up_last(days_off, sheet, bank)
  require every day in 1..=ahead {
    taken_off(sheet, other, day) <= free_on(sheet, date_at(sheet, day))
  }

  claim lost_by(sheet, bank, days_off, ahead) <= lost_by(sheet, bank, other, ahead)

  // For the induction: while they take all the free time, they've spent at least as much.
  claim if every day in 1..=ahead {
    taken_off(sheet, days_off, day) == free_on(sheet, date_at(sheet, day))
  } {
    gone_by(sheet, bank, days_off, ahead) - lost_by(sheet, bank, days_off, ahead)
      >= gone_by(sheet, bank, other, ahead) - lost_by(sheet, bank, other, ahead)
  }

  decreases ahead

  if ahead > 0 { no_plan_loses_less(sheet, bank, days_off, other, ahead - 1) }
}
