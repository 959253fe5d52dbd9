// Suggests days off that would use credit before it's lost.
import json { Json }
import time { Date }
import ./attendance { DayMinutes, Workday }
import ./bank { Bank }
import ./span { minutes_within, whole_day }
import ./statement { statements }
import ./timesheet { Timesheet }

pub data Advice {
  at_risk: List<Loss>,  // What would be forfeited without the days off.
  days_off: List<DayOff>,
  still_lost: List<Loss>,  // What would be forfeited even with them.
}

pub Advice is Json

pub data Loss { date: Date, minutes: Int }

// `minutes` is on top of any time off that's already booked for that date.
pub data DayOff { date: Date, minutes: DayMinutes, is_whole_day: Bool }

// A day to come. `free` is the part of its target that could still be taken off.
data Prospect { date: Date, target: DayMinutes, free: DayMinutes, lost: Size }

data Decision { off: DayMinutes, still_lost: Int }

// Looks ahead from the timesheet's last day. It assumes that the tester meets each target exactly,
// apart from the time off that's booked.
pub fn suggest(sheet: Timesheet) -> Advice {
  months = statements(sheet)
  days = forecast(sheet, months[months.size - 1].closing)
  var advice = Advice { at_risk: [], days_off: [], still_lost: [] }
  for at, decision in decide(days) {
    Prospect { date, target, lost, .. } = days[at]
    if lost > 0 { advice.at_risk.push(Loss { date, minutes: lost }) }
    if decision.still_lost > 0 {
      advice.still_lost.push(Loss { date, minutes: decision.still_lost })
    }

    if decision.off > 0 {
      advice.days_off.push(DayOff {
        date,
        minutes: decision.off,
        is_whole_day: decision.off == target,
      })
    }
  }

  advice
}

// Runs the bank on until it holds nothing that could be lost.
fn forecast(sheet: Timesheet, take bank: Bank) -> List<Prospect> {
  cap = sheet.policy.carryover_cap
  var days = List<Prospect>(), date = sheet.through
  while not bank.lots.is_empty() or bank.ordinary > cap {
    date = date.plus_days(1) else panic("nothing that could be lost outlasts the calendar")
    day = sheet.workday(date)
    booked = booked_minutes(day)
    bank.draw(booked, date, cap)

    // A planned payout isn't refused here, since it may count on credit that's yet to be earned.
    bank.draw(sheet.entry(date).paid, date, cap)
    forfeit = bank.close_day(date, cap)
    days.push(Prospect {
      date,
      target: day.target,
      free: if day.is_crunch { 0 } else { day.target - booked },
      lost: forfeit.expired + forfeit.over_cap,
    })
  }

  days
}

fn booked_minutes(day: Workday) -> DayMinutes {
  min(minutes_within(whole_day, day.off), day.target)
}

// Time off draws on the credit that expires soonest, so a minute off saves a minute of the first
// loss on or after that day. The earliest free days therefore save all that can be saved.
fn decide(days: [Prospect]) -> List<Decision> {
  claim result.size == days.size
  claim every at in 0..days.size {
    result[at].off <= days[at].free and 0 <= result[at].still_lost <= days[at].lost
  }

  claim result.sum(decision => decision.off + decision.still_lost) == days.sum(day => day.lost)

  // Nothing is given up while an earlier day still has time that could be taken off.
  claim every loss in 0..days.size {
    every at in 0..=loss {
      result[loss].still_lost == 0 or result[at].off == days[at].free
    }
  }

  var decisions = List<Decision>()
  var lost_later = days.sum(day => day.lost), unsaved = lost_later
  for at, day in days {
    invariant decisions.size == at and 0 <= unsaved <= lost_later
    invariant lost_later == days[at..].sum(later => later.lost)
    invariant decisions.sum(decision => decision.off + decision.still_lost) + unsaved
      == days.sum(each => each.lost)
    invariant unsaved == 0 or every done in 0..at { decisions[done].off == days[done].free }

    off = min(day.free, unsaved)
    lost_later -= day.lost
    still_lost = max(unsaved - off - lost_later, 0)
    unsaved -= off + still_lost
    decisions.push(Decision { off, still_lost })
  }

  decisions
}
