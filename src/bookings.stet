// Time off that's already booked for the days to come.
import time { Date }
import ./advice_rules as rules
import ./attendance { DayMinutes, Workday }
import ./span { Span, all_within, minutes_within, whole_day }
import ./timesheet { Timesheet }

// Time off that's booked outside the outer hours doesn't say how much would have been worked.
pub data UnclearBooking { date: Date, outer_hours: Span }

pub UnclearBooking is Shown {
  fn text(self) -> Text {
    "{@date} has time off outside its outer hours, {@outer_hours}; "
      + "give just the time that would have been worked"
  }
}

// Fails for the earliest booking that's unclear.
pub fn check_bookings(sheet: Timesheet) {
  claim succeeds == rules.has_clear_bookings(sheet)

  dates = sheet.planned_dates()
  for at, date in dates {
    invariant every done in dates[..at] { not rules.is_unclear_booking(sheet, done) }

    entry = sheet.days[date]
    outer_hours = sheet.workday(date).outer_hours
    if not entry.day_off and not all_within(outer_hours, entry.off) {
      fail UnclearBooking { date, outer_hours }
    }
  }
}

// The credit that a day's booked time off will use.
pub fn booked_minutes(day: Workday) -> DayMinutes {
  min(minutes_within(whole_day, day.off), day.target)
}
