// All that a manager supplies about one tester.
part mistakes

import json { Json }
import system
import time { Date }
import ./attendance { DayMinutes, Workday }
import ./bank { Lot, Minutes, SignedMinutes, count_earned }
import ./mistake_rules as rules
import ./span {
  DaySpan, DaySpans, OwnDateSpan, Span, all_within, clock_text, covers, parts_in_both,
  past_midnight, start_number_of, whole_day,
}

pub data Timesheet {
  tester: Text,
  from: Date,
  through: Date,  // The last day that has happened. Entries for later days are plans.
  policy: Policy,
  opening: Opening = Opening {},
  crunch_dates: Set<Date> = Set(),
  days: Map<Date, Entry> = Map(),
} where from <= through, "`from` can't be later than `through`"

pub data Policy {
  week: Week,
  outer_hours: DaySpan,
  crunch_outer_hours: OwnDateSpan? = none,  // Widens `outer_hours` on crunch dates.
  carryover_cap: Minutes,
  crunch_lasts_days: Size,  // A lot expires this many days after the day it's earned.
}

// A weekday that's left out has no target and no core hours.
pub data Week {
  monday: Duty? = none,
  tuesday: Duty? = none,
  wednesday: Duty? = none,
  thursday: Duty? = none,
  friday: Duty? = none,
  saturday: Duty? = none,
  sunday: Duty? = none,
}

pub data Duty { target: DayMinutes, core: DaySpans = [] }

pub data Opening {
  ordinary: SignedMinutes = 0,
  lots: List<Lot> = [],
  as_of: Date? = none,  // The last day that this balance accounts for. Without it, it's trusted.
}

pub data Entry {
  worked: List<Span> = [],
  off: DaySpans = [],     // Approved time off for part of the day.
  day_off: Bool = false,  // Approved time off for all of it.
  duty: Duty? = none,     // Replaces the weekday's duty, as on a holiday or a sick day.
  paid: Minutes = 0,
}

pub Timesheet is Json

// A misspelled field is refused, since skipping it could lose a day's work.
pub fn Timesheet.from_json(source: [u8]) -> Timesheet {
  json.decode_strict<Timesheet>(source) catch e { fail with_entry_date(e) }
}

// A JSON error's message has * in place of a Map's key, which in `days` is the entry's date.
fn with_entry_date(take error: json.Error) -> json.Error {
  if not error.path.starts_with("days.") { return error }
  (_, line) = error.logged_path().cut_text(", line ")
  place = if line is some(number) { "{error.path}, line {number}" } else { error.path }
  error.with_logged_path(system.unquoted_line(place))
}

// What the timesheet says about a date. Claims use these in place of the code that looks it up.
pub spec fn duty_on(sheet: Timesheet, date: Date) -> Duty {
  if sheet.days.get(date) is some(entry) and entry.duty is some(own) { return own }
  week = sheet.policy.week
  duties = [
    week.monday,
    week.tuesday,
    week.wednesday,
    week.thursday,
    week.friday,
    week.saturday,
    week.sunday,
  ]
  duties[date.weekday() - 1] else Duty { target: 0, core: [] }
}

pub spec fn outer_hours_for(sheet: Timesheet, date: Date) -> OwnDateSpan {
  if not sheet.crunch_dates.has(date) { return sheet.policy.outer_hours }
  sheet.policy.crunch_outer_hours else sheet.policy.outer_hours
}

pub spec fn worked_on(sheet: Timesheet, date: Date) -> [Span] {
  if sheet.days.get(date) is some(entry) { entry.worked } else { [] }
}

pub spec fn off_on(sheet: Timesheet, date: Date) -> [Span] {
  entry = sheet.days.get(date) else return []
  if entry.day_off { [Span { start: 0, end: 24 * 60 }] } else { entry.off }
}

pub spec fn paid_on(sheet: Timesheet, date: Date) -> Int {
  if sheet.days.get(date) is some(entry) { entry.paid } else { 0 }
}

pub fn Timesheet.entry(self, date: Date) -> Entry {
  claim result.paid == paid_on(self, date)

  @days.get(date) else Entry {}
}

// The dates after `through` that have an entry, in order.
pub fn Timesheet.planned_dates(self) -> List<Date> {
  claim every date: Date { result.has(date) == (date > @through and @days.has(date)) }
  claim every later in 0..result.size {
    every sooner in 0..later { result[sooner] < result[later] }
  }

  @days.keys().filter(date => date > @through).sorted()
}

pub fn Timesheet.workday(self, date: Date) -> Workday {
  claim result.is_crunch == @crunch_dates.has(date)
  claim result.target == duty_on(self, date).target and result.core == duty_on(self, date).core
  claim result.outer_hours == outer_hours_for(self, date)
  claim result.worked == worked_on(self, date) and result.off == off_on(self, date)

  entry = @entry(date)
  duty = entry.duty else @policy.week.duty(date) else Duty { target: 0 }
  is_crunch = @crunch_dates.has(date)
  Workday {
    target: duty.target,
    core: duty.core,
    outer_hours: @policy.outer_hours_on(is_crunch),
    is_crunch,
    worked: entry.worked,
    off: if entry.day_off { [whole_day] } else { entry.off },
  }
}

fn Policy.outer_hours_on(self, is_crunch: Bool) -> OwnDateSpan {
  if is_crunch and @crunch_outer_hours is some(hours) { hours } else { @outer_hours }
}

fn Week.duty(self, date: Date) -> Duty? {
  match date.weekday() {
    1 => @monday
    2 => @tuesday
    3 => @wednesday
    4 => @thursday
    5 => @friday
    6 => @saturday
    else => @sunday
  }
}
