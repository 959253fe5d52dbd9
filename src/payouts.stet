// Warns of the planned payouts that the balance won't cover.
part proofs/payouts

import time { Date }
import ./advice { UncoveredPayout }
import ./advice_rules as rules
import ./bank { Bank, balance }
import ./bookings { booked_minutes }
import ./timesheet { Timesheet, paid_on }

// `lost` is all that's at risk. It can be deducted at the start, since a payout that comes before a
// loss is covered without that credit. So only the days that have a plan need to be visited.
pub fn uncovered_payouts(sheet: Timesheet, bank: Bank, lost: Int) -> List<UncoveredPayout> {
  proved require can_deduct_first(lost, sheet, bank)
  claim rules.lists_uncovered(result, sheet, bank)

  dates = sheet.planned_dates()
  var payouts = List<UncoveredPayout>(), left = bank.total() - lost
  for at, date in dates {
    invariant left == balance(bank) - lost - planned_by(sheet, last_visited(sheet, dates, at))
    invariant lists_visited(payouts, sheet, bank, last_visited(sheet, dates, at))

    proof next_plan(sheet, dates, at)
    left -= booked_minutes(sheet.workday(date))
    paid = sheet.entry(date).paid
    prove rules.is_uncovered(sheet, bank, [], date) == (paid > max(left, 0))
    prove if paid > max(left, 0) { left == rules.balance_met(sheet, bank, [], date) }
    if paid > max(left, 0) {
      payouts.push(UncoveredPayout { date, minutes: paid, balance: left })
    }

    left -= paid
  }

  proof no_later_plan(sheet, dates)
  payouts
}
