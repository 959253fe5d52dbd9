// All that a manager supplies about one tester.
import json { Json }
import system
import time { Date, epoch_day }
import ./attendance { DayMinutes, Workday }
import ./bank { Lot, Minutes, SignedMinutes, count_earned }
import ./span {
  DaySpan, DaySpans, OwnDateSpan, Span, all_within, clock_text, covers, parts_in_both,
  past_midnight, start_number_of, whole_day,
}
import ./work_rules {
  has_each_minute_once, has_no_slip, has_wider_crunch_hours, is_night_repeated,
  only_neighbors_overlap,
}

pub data Timesheet {
  tester: Text,
  from: Date,
  through: Date,  // The last day that has happened. Entries for later days are plans.
  policy: Policy,
  opening: Opening = Opening {},
  crunch_dates: Set<Date> = Set(),
  days: Map<Date, Entry> = Map(),
} where from <= through, "`from` can't be later than `through`"

pub data Policy {
  week: Week,
  outer_hours: DaySpan,
  crunch_outer_hours: OwnDateSpan? = none,  // Widens `outer_hours` on crunch dates.
  carryover_cap: Minutes,
  crunch_lasts_days: Size,  // A lot expires this many days after the day it's earned.
}

// A weekday that's left out has no target and no core hours.
pub data Week {
  monday: Duty? = none,
  tuesday: Duty? = none,
  wednesday: Duty? = none,
  thursday: Duty? = none,
  friday: Duty? = none,
  saturday: Duty? = none,
  sunday: Duty? = none,
}

pub data Duty { target: DayMinutes, core: DaySpans = [] }

pub data Opening {
  ordinary: SignedMinutes = 0,
  lots: List<Lot> = [],
  as_of: Date? = none,  // The last day that this balance accounts for. Without it, it's trusted.
}

pub data Entry {
  worked: List<Span> = [],
  off: DaySpans = [],     // Approved time off for part of the day.
  day_off: Bool = false,  // Approved time off for all of it.
  duty: Duty? = none,     // Replaces the weekday's duty, as on a holiday or a sick day.
  paid: Minutes = 0,
}

pub Timesheet is Json

// Each of these would otherwise drop a record, count one twice or make a balance wrong.
pub type Mistake =
  | opening_of_wrong_day(as_of: Date, from: Date)
  | entry_before_start(Date)
  | work_after_end(Date)
  | opening_lot_repeated(Date)
  | opening_lot_expired(Lot)
  | opening_lot_too_new(Lot)
  | narrow_crunch_hours(crunch: Span, usual: Span)
  | likely_slip(date: Date, span: Span)
  | worked_twice(eve: Date, date: Date, span: Span)

pub Mistake is Shown {
  fn text(self) -> Text {
    match self {
      :opening_of_wrong_day(as_of, from) =>
        "`opening` is as of {as_of}, which isn't the day before `from`, {from}"
      :entry_before_start(date) => "{date} has an entry, but is before `from`"
      :work_after_end(date) => "{date} has worked spans, but is after `through`"
      :opening_lot_repeated(date) =>
        "two opening lots were earned on {date}, but a date earns one at most"
      :opening_lot_expired(lot) => "an opening lot expired on {lot.expires}, before `from`"
      :opening_lot_too_new(lot) => "an opening lot was earned on {lot.earned}, not before `from`"
      :narrow_crunch_hours(crunch, usual) =>
        "`crunch_outer_hours`, {crunch}, must take in all of `outer_hours`, {usual}, "
          + "on the crunch date itself"
      :likely_slip(date, span) =>
        "{date} has {span}, which lasts over 12 hours and ends after the outer hours; "
          + "if that's true, split it at midnight, as {clock_text(span.start)}-24:00 "
          + "and +00:00-{clock_text(span.end)}"
      :worked_twice(eve, date, span) => "{span} on {date} is also worked in the night of {eve}"
    }
  }
}

// A misspelled field is refused, since skipping it could lose a day's work.
pub fn Timesheet.from_json(source: [u8]) -> Timesheet {
  json.decode_strict<Timesheet>(source) catch e { fail with_entry_date(e) }
}

// A JSON error's message has * in place of a Map's key, which in `days` is the entry's date.
fn with_entry_date(take error: json.Error) -> json.Error {
  if not error.path.starts_with("days.") { return error }
  (_, line) = error.logged_path().cut_text(", line ")
  place = if line is some(number) { "{error.path}, line {number}" } else { error.path }
  error.with_logged_path(system.unquoted_line(place))
}

pub spec fn has_no_mistake(sheet: Timesheet) -> Bool {
  has_sound_dates(sheet)
    and has_wider_crunch_hours(sheet.policy)
    and has_no_slip(sheet)
    and has_each_minute_once(sheet)
}

// Fails with the first `Mistake`.
pub fn Timesheet.check(self) {
  claim succeeds == has_no_mistake(self)

  @check_dates()
  @policy.check()
  @check_slips()  // A slip can cause an overlap, so it's named first.
  @check_overlaps()
}

spec fn has_sound_dates(sheet: Timesheet) -> Bool {
  (every date, entry in sheet.days {
    sheet.from <= date and (date <= sheet.through or entry.worked.is_empty())
  })
    and can_open_on(sheet.from, sheet.opening.lots)
    and if sheet.opening.as_of is some(as_of) { epoch_day(as_of) + 1 == epoch_day(sheet.from) }
}

// Each lot was earned before that day, on a date of its own, and lasts until then.
pub spec fn can_open_on(from: Date, lots: [Lot]) -> Bool {
  (every lot in lots { lot.earned < from <= lot.expires })
    and every date: Date { count_earned(lots, date) <= 1 }
}

pub fn Timesheet.check_dates(self) {
  claim succeeds == has_sound_dates(self)

  // This comes first, since a wrong `from` can make the lots and the entries look wrong too.
  if @opening.as_of is some(as_of) and as_of.plus_days(1) != @from {
    fail Mistake.opening_of_wrong_day(as_of, @from)
  }

  for date, entry in @days {
    if date < @from { fail Mistake.entry_before_start(date) }
    if date > @through and not entry.worked.is_empty() { fail Mistake.work_after_end(date) }
  }

  var earned = Set<Date>()
  for at, lot in @opening.lots {
    invariant every date: Date {
      count_earned(@opening.lots[..at], date) == Int(earned.has(date))
    }

    if earned.has(lot.earned) { fail Mistake.opening_lot_repeated(lot.earned) }
    earned.add(lot.earned)
  }

  for lot in @opening.lots {
    if lot.expires < @from { fail Mistake.opening_lot_expired(lot) }
    if lot.earned >= @from { fail Mistake.opening_lot_too_new(lot) }
  }
}

fn Policy.check(self) {
  claim succeeds == has_wider_crunch_hours(self)

  if @crunch_outer_hours is some(hours) and not all_within(hours, [@outer_hours]) {
    fail Mistake.narrow_crunch_hours(hours, @outer_hours)
  }
}

fn Timesheet.check_slips(self) {
  claim succeeds == has_no_slip(self)

  for date, entry in @days {
    outer_hours = @policy.outer_hours_on(@crunch_dates.has(date))
    for span in entry.worked {
      if span.is_likely_slip(outer_hours) { fail Mistake.likely_slip(date, span) }
    }
  }
}

fn Timesheet.check_overlaps(self) {
  claim succeeds == has_each_minute_once(self)

  proof only_neighbors_overlap(self)
  for eve, entry in @days { @check_night(eve, entry.worked) }
}

fn Timesheet.check_night(self, eve: Date, worked: [Span]) {
  proved require worked == worked_on(self, eve)
  claim fails == is_night_repeated(self, eve)

  night = past_midnight(worked)
  if night.is_empty() { return }
  date = eve.plus_days(1) else return
  repeated = parts_in_both(night, @entry(date).worked)
  if repeated.first() is some(span) {
    prove covers(repeated, start_number_of(span))
    fail Mistake.worked_twice(eve, date, span)
  }
}

// What the timesheet says about a date. Claims use these in place of the code that looks it up.
pub spec fn duty_on(sheet: Timesheet, date: Date) -> Duty {
  if sheet.days.get(date) is some(entry) and entry.duty is some(own) { return own }
  week = sheet.policy.week
  duties = [
    week.monday,
    week.tuesday,
    week.wednesday,
    week.thursday,
    week.friday,
    week.saturday,
    week.sunday,
  ]
  duties[date.weekday() - 1] else Duty { target: 0, core: [] }
}

pub spec fn outer_hours_for(sheet: Timesheet, date: Date) -> OwnDateSpan {
  if not sheet.crunch_dates.has(date) { return sheet.policy.outer_hours }
  sheet.policy.crunch_outer_hours else sheet.policy.outer_hours
}

pub spec fn worked_on(sheet: Timesheet, date: Date) -> [Span] {
  if sheet.days.get(date) is some(entry) { entry.worked } else { [] }
}

pub spec fn off_on(sheet: Timesheet, date: Date) -> [Span] {
  entry = sheet.days.get(date) else return []
  if entry.day_off { [Span { start: 0, end: 24 * 60 }] } else { entry.off }
}

pub spec fn paid_on(sheet: Timesheet, date: Date) -> Int {
  if sheet.days.get(date) is some(entry) { entry.paid } else { 0 }
}

pub fn Timesheet.entry(self, date: Date) -> Entry {
  claim result.paid == paid_on(self, date)

  @days.get(date) else Entry {}
}

// The dates after `through` that have an entry, in order.
pub fn Timesheet.planned_dates(self) -> List<Date> {
  claim every date: Date { result.has(date) == (date > @through and @days.has(date)) }
  claim every later in 0..result.size {
    every sooner in 0..later { result[sooner] < result[later] }
  }

  @days.keys().filter(date => date > @through).sorted()
}

pub fn Timesheet.workday(self, date: Date) -> Workday {
  claim result.is_crunch == @crunch_dates.has(date)
  claim result.target == duty_on(self, date).target and result.core == duty_on(self, date).core
  claim result.outer_hours == outer_hours_for(self, date)
  claim result.worked == worked_on(self, date) and result.off == off_on(self, date)

  entry = @entry(date)
  duty = entry.duty else @policy.week.duty(date) else Duty { target: 0 }
  is_crunch = @crunch_dates.has(date)
  Workday {
    target: duty.target,
    core: duty.core,
    outer_hours: @policy.outer_hours_on(is_crunch),
    is_crunch,
    worked: entry.worked,
    off: if entry.day_off { [whole_day] } else { entry.off },
  }
}

fn Policy.outer_hours_on(self, is_crunch: Bool) -> OwnDateSpan {
  if is_crunch and @crunch_outer_hours is some(hours) { hours } else { @outer_hours }
}

fn Week.duty(self, date: Date) -> Duty? {
  match date.weekday() {
    1 => @monday
    2 => @tuesday
    3 => @wednesday
    4 => @thursday
    5 => @friday
    6 => @saturday
    else => @sunday
  }
}
