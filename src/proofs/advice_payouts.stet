// The lemmas behind advice.stet's claims about payouts.
part of advice

proof fn spent_or_lost(sheet: Timesheet, bank: Bank, ahead: Int) {
  claim rules.gone_by(sheet, bank, [], ahead)
    == planned_by(sheet, ahead) + rules.lost_by(sheet, bank, [], ahead)
  decreases max(ahead, 0)

  if ahead > 0 { spent_or_lost(sheet, bank, ahead - 1) }
}

// If anything is lost from the day `first` to the day `last`, then there's credit for all that's
// lost by then, and for all that's planned by the first.
proof fn loss_leaves_enough(sheet: Timesheet, bank: Bank, first: Int, last: Int) {
  require 0 <= first - 1 <= last

  spec lost = rules.lost_by(sheet, bank, [], last)
  claim lost == rules.lost_by(sheet, bank, [], first - 1)
    or planned_by(sheet, first) + lost <= balance(bank)
  claim last < first or planned_by(sheet, first) <= planned_by(sheet, last)

  decreases last

  if first <= last {
    loss_leaves_enough(sheet, bank, first, last - 1)
    spent_or_lost(sheet, bank, last)
  }
}

proof fn forecast_has_every_loss(
  advice: Advice,
  sheet: Timesheet,
  bank: Bank,
  days: [Prospect],
  decisions: [Decision],
  ahead: Int,
) {
  require is_plan(advice, sheet, bank, days, decisions), 0 <= ahead <= Int.max_value()
  claim rules.lost_by(sheet, bank, [], ahead) == days[..min(ahead, days.size)].sum(day => day.lost)
  decreases ahead

  if ahead > 0 {
    forecast_has_every_loss(advice, sheet, bank, days, decisions, ahead - 1)
    follows_the_plan(advice, sheet, bank, days, decisions, ahead)
  }
}

// The time that's taken off up to a day is no more than what would be lost from that day on.
proof fn off_is_lost_later(
  advice: Advice,
  sheet: Timesheet,
  bank: Bank,
  days: [Prospect],
  decisions: [Decision],
  ahead: Int,
) {
  require is_plan(advice, sheet, bank, days, decisions), 0 < ahead <= Int.max_value()
  claim 0
    <= in_hand(days, decisions, ahead - 1) + rules.taken_off(sheet, advice.days_off, ahead)
    <= days.sum(day => day.lost) - rules.lost_by(sheet, bank, [], ahead - 1)

  one_day(advice, sheet, bank, days, decisions, ahead)
  forecast_has_every_loss(advice, sheet, bank, days, decisions, ahead)
}

proof fn one_payout(
  advice: Advice,
  sheet: Timesheet,
  bank: Bank,
  days: [Prospect],
  decisions: [Decision],
  date: Date,
) {
  require is_plan(advice, sheet, bank, days, decisions), date > sheet.through

  spec ahead = rules.days_ahead(sheet, date)
  spec short = balance(bank) - days.sum(day => day.lost) - planned_by(sheet, ahead)
  spec exact = rules.balance_met(sheet, bank, [], date) - paid_on(sheet, date)
  spec with_off = rules.balance_met(sheet, bank, advice.days_off, date) - paid_on(sheet, date)
  claim short <= with_off <= exact and (short == exact or short >= 0)

  dates_ahead(sheet, date)
  prove rules.planned(sheet, ahead) == rules.booked_on(sheet, date) + paid_on(sheet, date)
  spent_or_lost(sheet, bank, ahead - 1)
  follows_the_plan(advice, sheet, bank, days, decisions, ahead - 1)
  off_is_lost_later(advice, sheet, bank, days, decisions, ahead)
  forecast_has_every_loss(advice, sheet, bank, days, decisions, max(ahead, days.size))
  loss_leaves_enough(sheet, bank, ahead, max(ahead, days.size))
}

proof fn decisions_keep_the_payouts(
  advice: Advice,
  sheet: Timesheet,
  bank: Bank,
  days: [Prospect],
  decisions: [Decision],
) {
  require is_plan(advice, sheet, bank, days, decisions)
  claim can_deduct_first(days.sum(day => day.lost), sheet, bank)
  claim rules.costs_no_payout(advice.days_off, sheet, bank)

  prove every date: Date {
    if date > sheet.through {
      short =
        balance(bank) - days.sum(day => day.lost) - planned_by(sheet, rules.days_ahead(sheet, date))
      exact = rules.balance_met(sheet, bank, [], date) - paid_on(sheet, date)
      with_off = rules.balance_met(sheet, bank, advice.days_off, date) - paid_on(sheet, date)
      short <= with_off <= exact and (short == exact or short >= 0)
    }
  } by {
    one_payout(advice, sheet, bank, days, decisions, date)
  }
}
