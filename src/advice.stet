// Suggests days off that would use credit before it's lost.
part proofs/advice, proofs/payouts

import json { Json }
import time { Date }
import ./advice_rules as rules
import ./attendance { DayMinutes }
import ./bank { Bank, Minutes, at_risk, balance }
import ./bookings { booked_minutes, check_bookings }
import ./forecast { Prospect, forecast, is_forecast, is_prospect, nothing_due_after }
import ./statement { statements }
import ./timesheet { Timesheet, paid_on }

pub data Advice {
  uncovered_payouts: List<UncoveredPayout>,  // The rest of the advice counts these as paid.
  at_risk: List<Loss>,                       // What would be forfeited without the days off.
  days_off: List<DayOff>,
  still_lost: List<Loss>,  // What would be forfeited even with them.
}

pub Advice is Json

// A planned payout that's more than the balance it would meet, if no more credit is earned.
pub data UncoveredPayout { date: Date, minutes: Minutes, balance: Int }

pub data Loss { date: Date, minutes: Int }

// `minutes` is on top of any time off that's already booked for that date.
pub data DayOff { date: Date, minutes: DayMinutes, is_whole_day: Bool }

// What `suggest` fails with, if it isn't for the statements.
pub type UnclearBooking = bookings.UnclearBooking

// `is_denied` means that the tester wanted time off, and had to work.
pub data Decision { off: DayMinutes, still_lost: Int, is_denied: Bool }

// Looks ahead from the timesheet's last day. It assumes that the tester meets each target exactly,
// apart from the time off that's booked.
pub fn suggest(take sheet: Timesheet) -> Advice {
  claim if statements(old sheet) fails { fails }
  claim if statements(old sheet) returns _ { succeeds == rules.has_clear_bookings(old sheet) }
  claim if succeeds and statements(old sheet) returns months {
    bank = months[months.size - 1].closing
    rules.is_sound(result, old sheet, bank)
      and rules.gives_up_last(result.days_off, old sheet, bank)
  }

  // A team's plan is measured against this.
  claim if succeeds and Outlook(old sheet) returns outlook { result == outlook.own_advice() }

  Outlook(sheet).own_advice()
}

// What lies ahead of a tester, for a plan that may deny them some of their days off.
pub type Outlook {
  pub readonly sheet: Timesheet,
  pub readonly bank: Bank,
  pub readonly days: List<Prospect>,
}
  claim is_forecast(@days, @sheet, @bank)

// Starts from the last closing balance. Fails as `statements` does, or else for an unclear booking.
pub fn Outlook.new(take sheet: Timesheet) -> Outlook {
  claim if statements(old sheet) fails { fails }
  claim if statements(old sheet) returns _ { succeeds == rules.has_clear_bookings(old sheet) }
  claim if succeeds and statements(old sheet) returns months {
    identical(result.sheet, old sheet) and result.bank == months[months.size - 1].closing
  }

  months = statements(sheet)
  check_bookings(sheet)
  bank = months[months.size - 1].closing
  days = forecast(sheet, bank)
  Outlook { sheet, bank, days }
}

// How many days ahead the last loss is, with no time off.
pub fn Outlook.days_at_risk(self) -> Size {
  claim result <= @days.size and (result == 0 or rules.lost_on(@sheet, @bank, [], result) > 0)
  claim every ahead: Int {
    ahead <= result or rules.lost_on(@sheet, @bank, [], ahead) == 0
  }

  prove every ahead: Int {
    if ahead > @days.size { rules.lost_on(@sheet, @bank, [], ahead) == 0 }
  }

  if @days.find_last_where(day => day.lost > 0) is some(last) { last + 1 } else { 0 }
}

// The advice for a planner that has decided all of these days.
pub fn Outlook.advice(self, planner: Planner) -> Advice {
  proved require planner.days == @days, planner.decisions.size == @days.size
  claim rules.is_sound(result, @sheet, @bank)
  claim follows(result.days_off, planner.decisions, @sheet, @bank)
  claim if planner.decisions.all(decision => not decision.is_denied) { result == @own_advice() }

  prove if planner.decisions.all(decision => not decision.is_denied) {
    planner.decisions == decide(@days)
  } by {
    undenied_decisions_agree(@days, planner.decisions, decide(@days), @days.size)
  }

  advise(@sheet, @bank, @days, planner.decisions)
}

// The advice if no day is denied.
pub fn Outlook.own_advice(self) -> Advice {
  claim rules.is_sound(result, @sheet, @bank)
  claim rules.gives_up_last(result.days_off, @sheet, @bank)

  advise(@sheet, @bank, @days, decide(@days))
}

// What was decided for a day, where the first is 0. Past the last, nothing is wanted.
pub spec fn decided(decisions: [Decision], at: Int) -> Decision {
  decisions.get(at) else Decision { off: 0, still_lost: 0, is_denied: false }
}

// These are the days off that were decided. Nothing is lost unless all the free time up to that day
// is taken off, or was denied.
pub spec fn follows(
  days_off: [DayOff],
  decisions: [Decision],
  sheet: Timesheet,
  bank: Bank,
) -> Bool {
  (every ahead: Int {
    rules.taken_off(sheet, days_off, ahead) == decided(decisions, ahead - 1).off
  })
    and every ahead: Int {
      if rules.lost_on(sheet, bank, days_off, ahead) > 0 {
        every sooner in 1..=ahead {
          rules.taken_off(sheet, days_off, sooner)
              == rules.free_on(sheet, rules.date_at(sheet, sooner))
            or decided(decisions, sooner - 1).is_denied
        }
      }
    }
}

fn advise(sheet: Timesheet, bank: Bank, days: [Prospect], decisions: [Decision]) -> Advice {
  proved require is_forecast(days, sheet, bank)
  proved require decisions.size == days.size and are_sound(decisions, days)
  claim rules.is_sound(result, sheet, bank)
  claim follows(result.days_off, decisions, sheet, bank)
  claim if decisions.all(decision => not decision.is_denied) {
    rules.gives_up_last(result.days_off, sheet, bank)
  }

  var advice = Advice { uncovered_payouts: [], at_risk: [], days_off: [], still_lost: [] }
  for at, decision in decisions {
    // The lists stay in order, since all that's in them is from earlier days.
    invariant rules.are_in_order(advice.at_risk, sheet)
      and rules.are_in_order(advice.still_lost, sheet)
    invariant lists_only(advice, sheet, at)
    invariant lists_days(advice, sheet, days, decisions, at)

    Prospect { date, target, lost, .. } = days[at]
    if lost > 0 { advice.at_risk.push(Loss { date, minutes: lost }) }
    if decision.still_lost > 0 {
      advice.still_lost.push(Loss { date, minutes: decision.still_lost })
    }

    if decision.off > 0 {
      advice.days_off.push(DayOff {
        date,
        minutes: decision.off,
        is_whole_day: decision.off == target,
      })
    }
  }

  proof decisions_keep_the_rules(advice, sheet, bank, days, decisions)
  proof decisions_keep_the_payouts(advice, sheet, bank, days, decisions)
  Advice { ..advice, uncovered_payouts: uncovered_payouts(sheet, bank, days.sum(day => day.lost)) }
}

// `lost` is all that's at risk. It can be deducted at the start, since a payout that comes before a
// loss is covered without that credit. So only the days that have a plan need to be visited.
fn uncovered_payouts(sheet: Timesheet, bank: Bank, lost: Int) -> List<UncoveredPayout> {
  proved require can_deduct_first(lost, sheet, bank)
  claim rules.lists_uncovered(result, sheet, bank)

  dates = sheet.planned_dates()
  var payouts = List<UncoveredPayout>(), left = bank.total() - lost
  for at, date in dates {
    invariant left == balance(bank) - lost - planned_by(sheet, last_visited(sheet, dates, at))
    invariant lists_visited(payouts, sheet, bank, last_visited(sheet, dates, at))

    proof next_plan(sheet, dates, at)
    left -= booked_minutes(sheet.workday(date))
    paid = sheet.entry(date).paid
    prove rules.is_uncovered(sheet, bank, [], date) == (paid > max(left, 0))
    prove if paid > max(left, 0) { left == rules.balance_met(sheet, bank, [], date) }
    if paid > max(left, 0) {
      payouts.push(UncoveredPayout { date, minutes: paid, balance: left })
    }

    left -= paid
  }

  proof no_later_plan(sheet, dates)
  payouts
}

// The time off in the first `count` days that goes toward losses after them.
spec fn in_hand(days: [Prospect], decisions: [Decision], count: Int) -> Int {
  opaque

  if not (0 <= count <= min(days.size, decisions.size)) { return 0 }
  decisions[..count].sum(decision => decision.off + decision.still_lost)
    - days[..count].sum(day => day.lost)
}

// What holds of the decisions for the first of these days, whichever were denied.
spec fn are_sound(decisions: [Decision], days: [Prospect]) -> Bool {
  decisions.size <= days.size
    and (every at, decision in decisions { decision.off <= days[at].free })
    // A day that isn't denied saves as much as it can.
    and (every at, decision in decisions {
      decision.is_denied
        or decision.off
          == min(days[at].free, days[at..].sum(day => day.lost) - in_hand(days, decisions, at))
    })
    // Nothing is given up while an earlier day still has time that could be taken off.
    and (every loss in 0..decisions.size {
      every at in 0..=loss {
        decisions[loss].still_lost == 0
          or decisions[at].off == days[at].free
          or decisions[at].is_denied
      }
    })
    // No time is taken off beyond what's still to be lost, so none comes after the last loss.
    and (every at in 0..=decisions.size {
      0 <= in_hand(days, decisions, at) <= days[at..].sum(day => day.lost)
    })
    // A day loses what the time off so far hasn't saved.
    and every at, decision in decisions {
      decision.still_lost == max(days[at].lost - in_hand(days, decisions, at) - decision.off, 0)
    }
}

// Decides the days in order. Time off draws on the credit that expires soonest, so a minute off
// saves a minute of the first loss on or after that day.
pub type Planner {
  pub readonly days: [Prospect],
  pub readonly decisions: List<Decision>,
  lost_later: Int,               // What the undecided days would lose with no time off at all.
  pub readonly unsaved: Int,     // What they'd lose with the time off so far.
  pub readonly next_loss: Size,  // How many days ahead the first minute of that would be lost.
  lost_after_next: Int,          // What the days after that one would lose.
}
  claim are_sound(@decisions, @days)
  claim @lost_later == @days[@decisions.size..].sum(day => day.lost)
  claim in_hand(@days, @decisions, @decisions.size) == @lost_later - @unsaved
  claim @unsaved == 0
    or every at, decision in @decisions { decision.off == @days[at].free or decision.is_denied }
  claim @next_loss <= @days.size and @lost_after_next == @days[@next_loss..].sum(day => day.lost)
  claim @unsaved == 0
    or @next_loss > 0
      and @lost_after_next < @unsaved <= @lost_after_next + @days[@next_loss - 1].lost

pub fn Planner.new(days: [Prospect]) -> Planner {
  claim result.days == days and result.decisions.is_empty()

  lost = days.sum(day => day.lost)
  (next_loss, lost_after_next) = find_next_loss(days, lost, 0, lost)
  Planner { days, decisions: [], lost_later: lost, unsaved: lost, next_loss, lost_after_next }
}

// What's `unsaved` is the last of the days' losses, so this moves `ahead` on to the day on which it
// begins. `lost_after` is what the days after `ahead` would lose.
fn find_next_loss(
  days: [Prospect],
  unsaved: Int,
  take ahead: Size,
  take lost_after: Int,
) -> (Size, Int) {
  proved require ahead <= days.size, lost_after == days[ahead..].sum(day => day.lost)
  claim old ahead <= result.0 <= days.size and result.1 == days[result.0..].sum(day => day.lost)
  claim unsaved <= 0 or result.1 < unsaved
  claim result.0 == old ahead or unsaved <= result.1 + days[result.0 - 1].lost

  while 0 < unsaved <= lost_after {
    invariant ahead <= days.size and lost_after == days[ahead..].sum(day => day.lost)

    lost_after -= days[ahead].lost
    ahead += 1
  }

  (ahead, lost_after)
}

// The time off that's wanted on the next day.
pub fn Planner.wanted(self) -> DayMinutes {
  day = @days.get(@decisions.size) else return 0
  min(day.free, @unsaved)
}

// The time off that was given on a day, where the first is 0.
pub fn Planner.off_on(self, at: Size) -> DayMinutes { @decisions.get(at)?.off else 0 }

// Gives the next day all the time off that's wanted, or none. Past the last, there's nothing to do.
pub fn Planner.decide_next(edit self, may_go: Bool) {
  spec next = old @decisions.size
  claim @days == old @days and @decisions.size == min(next + 1, @days.size)
  claim every at in 0..next { @decisions[at] == (old @decisions)[at] }
  claim decided(@decisions, next).off == if may_go { (old self).wanted() } else { 0 }
  claim decided(@decisions, next).is_denied == (not may_go and (old self).wanted() > 0)

  day = @days.get(@decisions.size) else return
  wanted = @wanted()
  off = if may_go { wanted } else { 0 }
  @lost_later -= day.lost
  still_lost = max(@unsaved - off - @lost_later, 0)
  @unsaved -= off + still_lost
  @decisions.push(Decision { off, still_lost, is_denied: off < wanted })
  (@next_loss, @lost_after_next) = find_next_loss(@days, @unsaved, @next_loss, @lost_after_next)
}

// Takes the earliest free days, which save all that can be saved.
fn decide(days: [Prospect]) -> List<Decision> {
  claim result.size == days.size and are_sound(result, days)
  claim result.all(decision => not decision.is_denied)
  claim every at in 0..days.size { 0 <= result[at].still_lost <= days[at].lost }
  claim result.sum(decision => decision.off + decision.still_lost) == days.sum(day => day.lost)

  var planner = Planner(days)
  for _ in days { planner.decide_next(true) }
  planner.decisions
}
