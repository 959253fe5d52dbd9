// Short ways to write values in tests.
import time { Date }
import ./bank { Lot, Minutes }
import ./span { Span }
import ./timesheet { Duty, Entry, Policy, Timesheet, Week }

pub fn span_of(text: Str) -> Span { Span.read(text) else panic("that isn't a span") }

// Reads spans with spaces between them.
pub fn spans_of(text: Str) -> List<Span> { text.words().map(word => span_of(word)) }

// Minutes from 1440 on are the next morning's.
pub fn has_minute(spans: [Span], minute: Int) -> Bool {
  spans.any(span => if span.is_next_day {
    span.start <= minute - 1440 < span.end
  } else if span.start < span.end {
    span.start <= minute < span.end
  } else {
    span.start <= minute < 1440 or 0 <= minute - 1440 < span.end
  })
}

// Reads a day of 2027, such as 03-31. March 1 is a Monday.
pub fn on(text: Str) -> Date { Date.parse("2027-{text}") else panic("that isn't a date") }

pub fn after(date: Date, days: Int) -> Date { date.plus_days(days) else panic("that's a date") }

pub fn lot_of(minutes: Minutes, expires: Str) -> Lot {
  Lot { earned: on("01-01"), expires: on(expires), minutes }
}

// Eight hours from Monday to Friday, a cap of ten hours, and lots that last 30 days.
pub fn sheet_for(from: Str, through: Str) -> Timesheet {
  duty = Duty { target: 480, core: spans_of("10:00-12:00 14:00-16:00") }
  policy = Policy {
    week: Week { monday: duty, tuesday: duty, wednesday: duty, thursday: duty, friday: duty },
    outer_hours: span_of("07:00-20:00"),
    carryover_cap: 600,
    crunch_lasts_days: 30,
  }

  Timesheet { tester: "Mina", from: on(from), through: on(through), policy }
}

// These two look things up without the program's `workday`.
pub fn weekday_duty(week: Week, date: Date) -> Duty {
  Week { monday, tuesday, wednesday, thursday, friday, saturday, sunday } = week
  duties = [monday, tuesday, wednesday, thursday, friday, saturday, sunday]
  duties[date.weekday() - 1] else Duty { target: 0 }
}

pub fn outer_hours_on(sheet: Timesheet, date: Date) -> Span {
  usual = sheet.policy.outer_hours
  if sheet.crunch_dates.has(date) { sheet.policy.crunch_outer_hours else usual } else { usual }
}

// Records the same spans on each weekday of the timesheet.
pub fn work_weekdays(edit sheet: Timesheet, worked: Str) {
  for date in sheet.from.through(sheet.through) {
    if date.weekday() <= 5 { sheet.days[date] = Entry { worked: spans_of(worked) } }
  }
}

// A report's lines, with a single space between words.
pub fn squeezed_lines(text: Str) -> List<Text> {
  text.lines().map(line => line.words().list().join(" "))
}
