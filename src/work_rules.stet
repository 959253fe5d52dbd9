// What must hold of the time that's worked. Only claims use these, and they're kept apart from the
// code that they judge.
import time { Date, epoch_day }
import ./span { covers, end_number_of, start_number_of }
import ./statement { statements }
import ./statement_rules { credited_on }
import ./timesheet { Policy, Timesheet, outer_hours_for, worked_on }

// The date's entry has this `moment`, which is a minute that's numbered along the whole calendar.
spec fn has_moment(sheet: Timesheet, date: Date, moment: Int) -> Bool {
  covers(worked_on(sheet, date), moment - 24 * 60 * epoch_day(date))
}

pub spec fn has_each_minute_once(sheet: Timesheet) -> Bool {
  every first: Date, second: Date, moment: Int {
    if has_moment(sheet, first, moment) and has_moment(sheet, second, moment) { first == second }
  }
}

pub spec fn is_night_repeated(sheet: Timesheet, eve: Date) -> Bool {
  eve.plus_days(1) is some(date) and any minute in 0..24 * 60 {
    covers(worked_on(sheet, eve), 24 * 60 + minute) and covers(worked_on(sheet, date), minute)
  }
}

// No span outlasts the next date, so the code only has to compare each night with that date.
pub proof fn only_neighbors_overlap(sheet: Timesheet) {
  claim has_each_minute_once(sheet) == every eve: Date { not is_night_repeated(sheet, eve) }
}

// A span that runs past midnight lasts at most 12 hours, or ends by the end of its outer hours.
pub spec fn has_no_slip(sheet: Timesheet) -> Bool {
  every date, entry in sheet.days {
    every span in entry.worked {
      if start_number_of(span) < 24 * 60 < end_number_of(span) {
        end_number_of(span)
          <= max(start_number_of(span) + 12 * 60, end_number_of(outer_hours_for(sheet, date)))
      }
    }
  }
}

pub spec fn has_wider_crunch_hours(policy: Policy) -> Bool {
  hours = policy.crunch_outer_hours else return true
  hours.start <= policy.outer_hours.start and policy.outer_hours.end <= end_number_of(hours)
}

// `credited_on` is what a statement's line shows.
pub proof fn approval_lowers_no_credit(sheet: Timesheet, approved: Timesheet, date: Date) {
  require approved.policy == sheet.policy, worked_on(approved, date) == worked_on(sheet, date)
  require approved.crunch_dates.has(date)
  claim if statements(approved) returns _ {
    credited_on(approved, date) >= credited_on(sheet, date)
  }
}

spec fn is_credited(sheet: Timesheet, date: Date, moment: Int) -> Bool {
  hours = outer_hours_for(sheet, date)
  has_moment(sheet, date, moment)
    and hours.start <= moment - 24 * 60 * epoch_day(date) < end_number_of(hours)
}

// Under one policy no two dates credit the same minute, even if they're in different timesheets.
pub proof fn no_minute_is_credited_twice(sheet: Timesheet, other: Timesheet, moment: Int) {
  require other.policy == sheet.policy
  claim if statements(sheet) returns _ {
    every first: Date, second: Date {
      if is_credited(sheet, first, moment) and is_credited(other, second, moment) {
        first == second
      }
    }
  }
}
