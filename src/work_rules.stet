// Two harms that no accepted timesheet can do, whatever its spans and its policy are.
import time { Date, epoch_day }
import ./mistake_rules { has_moment }
import ./span { end_number_of }
import ./statement { statements }
import ./statement_rules { credited_on }
import ./timesheet { Timesheet, outer_hours_for, worked_on }

// `credited_on` is what a statement's line shows.
pub proof fn approval_lowers_no_credit(sheet: Timesheet, approved: Timesheet, date: Date) {
  require approved.policy == sheet.policy, worked_on(approved, date) == worked_on(sheet, date)
  require approved.crunch_dates.has(date)
  claim if statements(approved) returns _ {
    credited_on(approved, date) >= credited_on(sheet, date)
  }
}

spec fn is_credited(sheet: Timesheet, date: Date, moment: Int) -> Bool {
  hours = outer_hours_for(sheet, date)
  has_moment(sheet, date, moment)
    and hours.start <= moment - 24 * 60 * epoch_day(date) < end_number_of(hours)
}

// Under one policy no two dates credit the same minute, even if they're in different timesheets.
pub proof fn no_minute_is_credited_twice(sheet: Timesheet, other: Timesheet, moment: Int) {
  require other.policy == sheet.policy
  claim if statements(sheet) returns _ {
    every first: Date, second: Date {
      if is_credited(sheet, first, moment) and is_credited(other, second, moment) {
        first == second
      }
    }
  }
}
