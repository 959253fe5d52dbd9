// Suggests days off that would use credit before it's lost. All advice comes from an
// `Outlook`, which checks the bookings and makes a forecast. A `Planner` then decides each day, and
// `advise` lists what was decided, with the warnings from payouts.stet.
part proofs/advice, proofs/advice_payouts

import json { Json }
import time { Date }
import ./advice_rules as rules
import ./attendance { DayMinutes }
import ./bank { Bank, Minutes, at_risk, balance }
import ./bookings { check_bookings }
import ./forecast { Prospect, forecast, is_forecast, is_prospect, nothing_due_after }
import ./payouts { can_deduct_first, dates_ahead, planned_by, uncovered_payouts }
import ./planner {
  Decision, Planner, are_sound, decide, decided, in_hand, undenied_decisions_agree,
}
import ./statement { statements }
import ./timesheet { Timesheet, paid_on }

pub data Advice {
  uncovered_payouts: List<UncoveredPayout>,  // The rest of the advice counts these as paid.
  at_risk: List<Loss>,                       // What would be forfeited without the days off.
  days_off: List<DayOff>,
  still_lost: List<Loss>,  // What would be forfeited even with them.
}

pub Advice is Json

// A planned payout that's more than the balance it would meet, if no more credit is earned.
pub data UncoveredPayout { date: Date, minutes: Minutes, balance: Int }

pub data Loss { date: Date, minutes: Int }

// `minutes` is on top of any time off that's already booked for that date.
pub data DayOff { date: Date, minutes: DayMinutes, is_whole_day: Bool }

// The one refusal that advice adds to those of the statements.
pub type UnclearBooking = bookings.UnclearBooking

// Looks ahead from the timesheet's last day. It assumes that the tester meets each target exactly,
// apart from the time off that's booked.
pub fn suggest(take sheet: Timesheet) -> Advice {
  claim if statements(old sheet) fails { fails }
  claim if statements(old sheet) returns _ { succeeds == rules.has_clear_bookings(old sheet) }
  claim if succeeds and statements(old sheet) returns months {
    bank = months[months.size - 1].closing
    rules.is_sound(result, old sheet, bank)
      and rules.gives_up_last(result.days_off, old sheet, bank)
  }

  // A team's plan is measured against this.
  claim if succeeds and Outlook(old sheet) returns outlook { result == outlook.own_advice() }

  Outlook(sheet).own_advice()
}

// What lies ahead of a tester. It gives their own advice, or that of a team's plan, which may deny
// them some of their days off.
pub type Outlook {
  pub readonly sheet: Timesheet,
  pub readonly bank: Bank,
  pub readonly days: List<Prospect>,
}
  claim is_forecast(@days, @sheet, @bank)

// Starts from the last closing balance. Fails as `statements` does, or else for an unclear booking.
pub fn Outlook.new(take sheet: Timesheet) -> Outlook {
  claim if statements(old sheet) fails { fails }
  claim if statements(old sheet) returns _ { succeeds == rules.has_clear_bookings(old sheet) }
  claim if succeeds and statements(old sheet) returns months {
    identical(result.sheet, old sheet) and result.bank == months[months.size - 1].closing
  }

  bank = last_closing(sheet)
  check_bookings(sheet)
  days = forecast(sheet, bank)
  Outlook { sheet, bank, days }
}

// The statements can be large, so they're dropped here, before the forecast is made.
fn last_closing(sheet: Timesheet) -> Bank {
  months = statements(sheet)
  months[months.size - 1].closing
}

// The advice if no day is denied.
pub fn Outlook.own_advice(self) -> Advice {
  claim rules.is_sound(result, @sheet, @bank)
  claim rules.gives_up_last(result.days_off, @sheet, @bank)

  advise(@sheet, @bank, @days, decide(@days))
}

// How many days ahead the last loss is, with no time off.
pub fn Outlook.days_at_risk(self) -> Size {
  claim result <= @days.size and (result == 0 or rules.lost_on(@sheet, @bank, [], result) > 0)
  claim every ahead: Int {
    ahead <= result or rules.lost_on(@sheet, @bank, [], ahead) == 0
  }

  prove every ahead: Int {
    if ahead > @days.size { rules.lost_on(@sheet, @bank, [], ahead) == 0 }
  }

  if @days.find_last_where(day => day.lost > 0) is some(last) { last + 1 } else { 0 }
}

// The advice for a planner that has decided all of these days.
pub fn Outlook.advice(self, planner: Planner) -> Advice {
  proved require planner.days == @days, planner.decisions.size == @days.size
  claim rules.is_sound(result, @sheet, @bank)
  claim follows(result.days_off, planner.decisions, @sheet, @bank)
  claim if planner.decisions.all(decision => not decision.is_denied) { result == @own_advice() }

  prove if planner.decisions.all(decision => not decision.is_denied) {
    planner.decisions == decide(@days)
  } by {
    undenied_decisions_agree(@days, planner.decisions, decide(@days), @days.size)
  }

  advise(@sheet, @bank, @days, planner.decisions)
}

// These are the days off that were decided. Nothing is lost unless all the free time up to that day
// is taken off, or was denied.
pub spec fn follows(
  days_off: [DayOff],
  decisions: [Decision],
  sheet: Timesheet,
  bank: Bank,
) -> Bool {
  (every ahead: Int {
    rules.taken_off(sheet, days_off, ahead) == decided(decisions, ahead - 1).off
  })
    and every ahead: Int {
      if rules.lost_on(sheet, bank, days_off, ahead) > 0 {
        every sooner in 1..=ahead {
          rules.taken_off(sheet, days_off, sooner)
              == rules.free_on(sheet, rules.date_at(sheet, sooner))
            or decided(decisions, sooner - 1).is_denied
        }
      }
    }
}

fn advise(sheet: Timesheet, bank: Bank, days: [Prospect], decisions: [Decision]) -> Advice {
  proved require is_forecast(days, sheet, bank)
  proved require decisions.size == days.size and are_sound(decisions, days)
  claim rules.is_sound(result, sheet, bank)
  claim follows(result.days_off, decisions, sheet, bank)
  claim if decisions.all(decision => not decision.is_denied) {
    rules.gives_up_last(result.days_off, sheet, bank)
  }

  var advice = Advice { uncovered_payouts: [], at_risk: [], days_off: [], still_lost: [] }
  for at, decision in decisions {
    // The lists stay in order, since all that's in them is from earlier days.
    invariant rules.are_in_order(advice.at_risk, sheet)
      and rules.are_in_order(advice.still_lost, sheet)
    invariant lists_only(advice, sheet, at)
    invariant lists_days(advice, sheet, days, decisions, at)

    Prospect { date, target, lost, .. } = days[at]
    if lost > 0 { advice.at_risk.push(Loss { date, minutes: lost }) }
    if decision.still_lost > 0 {
      advice.still_lost.push(Loss { date, minutes: decision.still_lost })
    }

    if decision.off > 0 {
      advice.days_off.push(DayOff {
        date,
        minutes: decision.off,
        is_whole_day: decision.off == target,
      })
    }
  }

  proof decisions_keep_the_rules(advice, sheet, bank, days, decisions)
  proof decisions_keep_the_payouts(advice, sheet, bank, days, decisions)
  Advice { ..advice, uncovered_payouts: uncovered_payouts(sheet, bank, days.sum(day => day.lost)) }
}
