// What a timesheet with no mistake is. Only claims use these, and they're kept apart from the code
// that they judge.
import time { Date, epoch_day }
import ./bank { Lot, count_earned }
import ./span { covers, end_number_of, start_number_of }
import ./timesheet { Policy, Timesheet, outer_hours_for, worked_on }

pub spec fn has_no_mistake(sheet: Timesheet) -> Bool {
  opens_on_the_eve(sheet)
    and has_entries_in_range(sheet)
    and can_open_on(sheet.from, sheet.opening.lots)
    and has_wider_crunch_hours(sheet.policy)
    and has_no_slip(sheet)
    and has_each_minute_once(sheet)
}

pub spec fn opens_on_the_eve(sheet: Timesheet) -> Bool {
  if sheet.opening.as_of is some(as_of) { epoch_day(as_of) + 1 == epoch_day(sheet.from) }
}

pub spec fn has_entries_in_range(sheet: Timesheet) -> Bool {
  every date, entry in sheet.days {
    sheet.from <= date and (date <= sheet.through or entry.worked.is_empty())
  }
}

// Each lot was earned before that day, on a date of its own, and lasts until then.
pub spec fn can_open_on(from: Date, lots: [Lot]) -> Bool {
  (every lot in lots { lot.earned < from <= lot.expires })
    and every date: Date { count_earned(lots, date) <= 1 }
}

pub spec fn has_wider_crunch_hours(policy: Policy) -> Bool {
  hours = policy.crunch_outer_hours else return true
  hours.start <= policy.outer_hours.start and policy.outer_hours.end <= end_number_of(hours)
}

// A span that runs past midnight lasts at most 12 hours, or ends by the end of its outer hours.
pub spec fn has_no_slip(sheet: Timesheet) -> Bool {
  every date, entry in sheet.days {
    every span in entry.worked {
      if start_number_of(span) < 24 * 60 < end_number_of(span) {
        end_number_of(span)
          <= max(start_number_of(span) + 12 * 60, end_number_of(outer_hours_for(sheet, date)))
      }
    }
  }
}

// The date's entry has this `moment`, which is a minute that's numbered along the whole calendar.
pub spec fn has_moment(sheet: Timesheet, date: Date, moment: Int) -> Bool {
  covers(worked_on(sheet, date), moment - 24 * 60 * epoch_day(date))
}

pub spec fn has_each_minute_once(sheet: Timesheet) -> Bool {
  every first: Date, second: Date, moment: Int {
    if has_moment(sheet, first, moment) and has_moment(sheet, second, moment) { first == second }
  }
}

pub spec fn is_night_repeated(sheet: Timesheet, eve: Date) -> Bool {
  eve.plus_days(1) is some(date) and any minute in 0..24 * 60 {
    covers(worked_on(sheet, eve), 24 * 60 + minute) and covers(worked_on(sheet, date), minute)
  }
}

// No span outlasts the next date, so the code only has to compare each night with that date.
pub proof fn only_neighbors_overlap(sheet: Timesheet) {
  claim has_each_minute_once(sheet) == every eve: Date { not is_night_repeated(sheet, eve) }
}
