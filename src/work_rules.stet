// What must hold of the time that's worked. Only claims use these, and they're kept apart from the
// code that they judge.
import time { Date, epoch_day }
import ./span { covers }
import ./timesheet { Timesheet, worked_on }

// The date's entry has this `moment`, which is a minute that's numbered along the whole calendar.
spec fn has_moment(sheet: Timesheet, date: Date, moment: Int) -> Bool {
  covers(worked_on(sheet, date), moment - 24 * 60 * epoch_day(date))
}

pub spec fn has_each_minute_once(sheet: Timesheet) -> Bool {
  every first: Date, second: Date, moment: Int {
    if has_moment(sheet, first, moment) and has_moment(sheet, second, moment) { first == second }
  }
}
