// The lemmas behind forecast.stet's claims.
part of forecast

// Whatever the deadline, `bank` has at risk what `start` had, less what's gone since.
spec fn is_left_after(bank: Bank, sheet: Timesheet, start: Bank, ahead: Int) -> Bool {
  cap = sheet.policy.carryover_cap
  next = rules.date_at(sheet, ahead + 1)
  every deadline: Date {
    if next <= deadline {
      at_risk(bank, next, cap, deadline) == max(
        at_risk(start, rules.date_at(sheet, 1), cap, deadline)
          - rules.gone_by(sheet, start, [], ahead),
        0,
      )
    }
  }
}

proof fn dates_are_in_order(sheet: Timesheet, sooner: Int, later: Int) {
  require sooner <= later
  claim rules.date_at(sheet, sooner) <= rules.date_at(sheet, later)
}

proof fn next_day(sheet: Timesheet, ahead: Int) {
  spec today = rules.date_at(sheet, ahead)
  spec tomorrow = rules.date_at(sheet, ahead + 1)
  claim today <= tomorrow
  claim today == month_end(today) or month_end(tomorrow) == month_end(today)

  time.epoch_day_is_monotonic(today, month_end(today))
}

pub spec fn nothing_due_after(sheet: Timesheet, bank: Bank, count: Int) -> Bool {
  every ahead: Int {
    if ahead > count {
      rules.due_by(sheet, bank, ahead) <= rules.gone_by(sheet, bank, [], count)
    }
  }
}
