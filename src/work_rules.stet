// Which of a date's worked minutes count. Only claims use these, and they're kept apart from the
// code that they judge. A minute is numbered from the start of the date that it's written under.
import time { Date, epoch_day }
import ./span { covered_count, covers, end_of }
import ./timesheet { Timesheet, outer_hours_for, worked_on }

// The date's entry has this `moment`, which is a minute that's numbered along the whole calendar.
spec fn has_moment(sheet: Timesheet, date: Date, moment: Int) -> Bool {
  covers(worked_on(sheet, date), moment - 24 * 60 * epoch_day(date))
}

pub spec fn has_each_minute_once(sheet: Timesheet) -> Bool {
  every first: Date, second: Date, moment: Int {
    if has_moment(sheet, first, moment) and has_moment(sheet, second, moment) { first == second }
  }
}

pub spec fn is_worked_within(sheet: Timesheet, date: Date, minute: Int) -> Bool {
  hours = outer_hours_for(sheet, date)
  covers(worked_on(sheet, date), minute) and hours.start <= minute < end_of(hours)
}

// The night before has this minute too.
pub spec fn was_worked(sheet: Timesheet, date: Date, minute: Int) -> Bool {
  date.plus_days(-1) is some(eve) and covers(worked_on(sheet, eve), 24 * 60 + minute)
}

pub spec fn was_worked_within(sheet: Timesheet, date: Date, minute: Int) -> Bool {
  date.plus_days(-1) is some(eve) and is_worked_within(sheet, eve, 24 * 60 + minute)
}

spec fn is_credited(sheet: Timesheet, date: Date, minute: Int) -> Bool {
  is_worked_within(sheet, date, minute) and not was_worked_within(sheet, date, minute)
}

spec fn is_uncredited(sheet: Timesheet, date: Date, minute: Int) -> Bool {
  covers(worked_on(sheet, date), minute)
    and not is_worked_within(sheet, date, minute)
    and not was_worked(sheet, date, minute)
}

// How many of the date's minutes before `end` are credited to it.
pub spec fn credited_count(sheet: Timesheet, date: Date, end: Int) -> Int {
  opaque

  decreases max(end, 0)

  if end <= 0 { return 0 }
  credited_count(sheet, date, end - 1) + Int(is_credited(sheet, date, end - 1))
}

pub spec fn uncredited_count(sheet: Timesheet, date: Date, end: Int) -> Int {
  opaque

  decreases max(end, 0)

  if end <= 0 { return 0 }
  uncredited_count(sheet, date, end - 1) + Int(is_uncredited(sheet, date, end - 1))
}

// A minute of `date` can be written under that date, under its eve or under both. It's never
// credited twice, and never left out if either has it within its outer hours.
pub proof fn each_minute_counts_once(sheet: Timesheet, eve: Date, date: Date, minute: Int) {
  require date.plus_days(-1) == eve, 0 <= minute < 24 * 60
  claim Int(is_credited(sheet, eve, 24 * 60 + minute)) + Int(is_credited(sheet, date, minute))
    == Int(is_worked_within(sheet, eve, 24 * 60 + minute) or is_worked_within(sheet, date, minute))
}

// If no night is worked, a date's minutes are counted within that date alone.
pub proof fn days_stand_alone(sheet: Timesheet, date: Date, end: Size) {
  require every other: Date {
    every span in worked_on(sheet, other) { span.start < span.end }
  }

  spec hours = outer_hours_for(sheet, date)
  claim credited_count(sheet, date, end)
    == covered_count(worked_on(sheet, date), hours.start, min(end_of(hours), end))
  claim credited_count(sheet, date, end) + uncredited_count(sheet, date, end)
    == covered_count(worked_on(sheet, date), 0, min(24 * 60, end))

  decreases end

  if end > 0 { days_stand_alone(sheet, date, end - 1) }
}

// A night takes up the start of the next morning, so the count can begin where it ends.
pub proof fn count_credited_from(sheet: Timesheet, date: Date, from: Int, end: Size) {
  require every minute in 0..48 * 60 { was_worked_within(sheet, date, minute) == (minute < from) }
  require end <= 48 * 60

  spec hours = outer_hours_for(sheet, date)
  claim credited_count(sheet, date, end)
    == covered_count(worked_on(sheet, date), max(hours.start, from), min(end_of(hours), end))

  decreases end

  if end > 0 { count_credited_from(sheet, date, from, end - 1) }
}

pub proof fn count_uncredited_from(sheet: Timesheet, date: Date, from: Size, end: Size) {
  require every minute in 0..48 * 60 { was_worked(sheet, date, minute) == (minute < from) }
  require end <= 48 * 60

  spec hours = outer_hours_for(sheet, date)
  claim uncredited_count(sheet, date, end)
    == covered_count(worked_on(sheet, date), from, end)
      - covered_count(worked_on(sheet, date), max(hours.start, from), min(end_of(hours), end))

  decreases end

  if end > 0 { count_uncredited_from(sheet, date, from, end - 1) }
}
