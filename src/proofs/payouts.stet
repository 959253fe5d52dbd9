// The lemmas behind payouts.stet's claims.
part of payouts

// The booked time off and the payouts, up to and including a day.
pub spec fn planned_by(sheet: Timesheet, ahead: Int) -> Int {
  decreases max(ahead, 0)

  if ahead <= 0 { return 0 }
  planned_by(sheet, ahead - 1) + rules.planned(sheet, ahead)
}

// Deducting `lost` at the start gives the true balance after each payout, or else a lower one that
// still isn't negative.
pub spec fn can_deduct_first(lost: Int, sheet: Timesheet, bank: Bank) -> Bool {
  every date: Date {
    if date > sheet.through {
      short = balance(bank) - lost - planned_by(sheet, rules.days_ahead(sheet, date))
      exact = rules.balance_met(sheet, bank, [], date) - paid_on(sheet, date)
      short == exact or 0 <= short <= exact
    }
  }
}

pub proof fn dates_ahead(sheet: Timesheet, date: Date) {
  claim (date > sheet.through) == (rules.days_ahead(sheet, date) > 0)
  claim rules.date_at(sheet, rules.days_ahead(sheet, date)) == date
}

// How far ahead the first `count` of these dates reach.
spec fn last_visited(sheet: Timesheet, dates: [Date], count: Int) -> Int {
  if 0 < count <= dates.size { rules.days_ahead(sheet, dates[count - 1]) } else { 0 }
}

// The list has just the uncovered payouts up to a day.
spec fn lists_visited(
  payouts: [UncoveredPayout],
  sheet: Timesheet,
  bank: Bank,
  ahead: Int,
) -> Bool {
  (every at in 1..payouts.size { payouts[at - 1].date < payouts[at].date })
    and (every payout in payouts {
      rules.days_ahead(sheet, payout.date) <= ahead
        and payout.minutes == paid_on(sheet, payout.date)
        and payout.balance == rules.balance_met(sheet, bank, [], payout.date)
    })
    and every date: Date {
      payouts.any(payout => payout.date == date)
        == (rules.days_ahead(sheet, date) <= ahead and rules.is_uncovered(sheet, bank, [], date))
    }
}

spec fn are_planned_dates(dates: [Date], sheet: Timesheet) -> Bool {
  (every date: Date {
    dates.has(date) == (date > sheet.through and sheet.days.has(date))
  })
    and every later in 0..dates.size {
      every sooner in 0..later { dates[sooner] < dates[later] }
    }
}

spec fn has_no_entry_between(sheet: Timesheet, sooner: Int, later: Int) -> Bool {
  every date: Date {
    if sooner < rules.days_ahead(sheet, date) < later { not sheet.days.has(date) }
  }
}

proof fn days_without_plans(sheet: Timesheet, sooner: Int, date: Date, ahead: Int) {
  require has_no_entry_between(sheet, sooner, rules.days_ahead(sheet, date))
  require 0 <= sooner <= ahead < rules.days_ahead(sheet, date)
  claim planned_by(sheet, ahead) == planned_by(sheet, sooner)
  decreases ahead

  if sooner < ahead {
    days_without_plans(sheet, sooner, date, ahead - 1)
    prove rules.days_ahead(sheet, rules.date_at(sheet, ahead)) == ahead
  }
}

proof fn next_plan(sheet: Timesheet, dates: [Date], at: Int) {
  require are_planned_dates(dates, sheet), 0 <= at < dates.size

  spec date = dates[at]
  spec last = last_visited(sheet, dates, at)
  spec ahead = rules.days_ahead(sheet, date)
  claim 0 <= last < ahead and has_no_entry_between(sheet, last, ahead)
  claim planned_by(sheet, ahead)
    == planned_by(sheet, last) + rules.booked_on(sheet, date) + paid_on(sheet, date)

  dates_ahead(sheet, date)
  days_without_plans(sheet, last, date, ahead - 1)
}

proof fn no_later_plan(sheet: Timesheet, dates: [Date]) {
  require are_planned_dates(dates, sheet)
  claim every date: Date {
    if rules.days_ahead(sheet, date) > last_visited(sheet, dates, dates.size) {
      not sheet.days.has(date)
    }
  }
}
