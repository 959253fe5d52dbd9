// Builds timesheets from generated values, so that credit is earned, used, paid and lost in them.
import time { Date }
import ./attendance { DayMinutes }
import ./bank { Lot, Overdrawn }
import ./helpers { sheet_for, span_of, spans_of }
import ./span { DaySpan, OuterHours, Span }
import ./statement { statements }
import ./team { Cover }
import ./timesheet { Duty, Entry, Opening, Timesheet, Week }

type Days = Int where 0 <= it <= 45
type DaysAhead = Int where 1 <= it <= 92
type Period = Int where 2 <= it <= 20
type Amount = Int where 1 <= it <= 1500
type Ordinary = Int where -600 <= it <= 1500

// Generated spans crowd around midnight, so these place more of them in the working day.
type Stretch = exactly(DaySpan) | morning | midday | afternoon | daytime

// Work and the crunch outer hours may also run past midnight.
type Shift =
  | by_day(Stretch)
  | exactly(Span)
  | night
  | night_and_morning
  | small_hours
  | after_a_break

// What's asked of a day.
data Demand { target: DayMinutes, core: List<Stretch> }

type Event =
  | work(List<Shift>)
  | crunch_work(List<Shift>)
  | overnight(Shift, Shift)  // A crunch night, and the next date's work.
  | long_day
  | crunch_day
  | off(List<Stretch>)
  | off_twice  // Two spans of time off that overlap.
  | day_off
  | holiday
  | own_duty(Demand)
  | no_entry
  | pay(Amount)

// Whatever is left out is as in `sheet_for`.
data Terms { week: [Demand?; 7]?, outer_hours: Stretch?, crunch_outer_hours: Shift? }

// Weeks around a leap day, with events that may also fall after the last day.
pub type Story {
  start: Days,
  length: Days,
  terms: Terms?,
  cap: Days,  // In quarters of an hour.
  lasts: Days,
  ordinary: Ordinary,
  opening_age: Few?,                 // How many days before the first the opening balance is dated.
  lots: List<(Days, Days, Amount)>,  // Each lot's age, its days left and its minutes.
  events: List<(Days, Event)>,
  period: Period,  // Events other than payouts come again after this many days.
}

// A payout or a day off in the three months after the last day.
pub type Plan = pay(DaysAhead, Amount) | day_off(DaysAhead)

pub fn after(date: Date, days: Int) -> Date { date.plus_days(days) else panic("that's a date") }

pub fn weekday_duty(week: Week, date: Date) -> Duty {
  Week { monday, tuesday, wednesday, thursday, friday, saturday, sunday } = week
  duties = [monday, tuesday, wednesday, thursday, friday, saturday, sunday]
  duties[date.weekday() - 1] else Duty { target: 0 }
}

fn Stretch.span(self) -> Span {
  match self {
    :exactly(span) => span
    :morning => span_of("08:15-12:00")
    :midday => span_of("11:00-14:30")
    :afternoon => span_of("14:30-19:00")
    :daytime => span_of("08:00-22:00")
  }
}

fn Shift.span(self) -> Span {
  match self {
    :by_day(stretch) => stretch.span()
    :exactly(span) => span
    :night => span_of("13:00-03:00")
    :night_and_morning => span_of("20:00-10:30")
    :after_a_break => span_of("+00:30-05:00")
    :small_hours => span_of("01:00-07:30")
  }
}

fn spans(stretches: [Stretch]) -> List<Span> { stretches.map(stretch => stretch.span()) }

fn Demand.duty(self) -> Duty { Duty { target: @target, core: spans(@core) } }

fn Terms.apply(self, edit sheet: Timesheet) {
  if @week is some(demands) {
    duties = demands.map(demand => demand.map(each_day => each_day.duty()))
    sheet.policy.week = Week {
      monday: duties[0],
      tuesday: duties[1],
      wednesday: duties[2],
      thursday: duties[3],
      friday: duties[4],
      saturday: duties[5],
      sunday: duties[6],
    }
  }

  if @outer_hours is some(hours) { sheet.policy.outer_hours = hours.span() }
  sheet.policy.crunch_outer_hours =
    @crunch_outer_hours.map(hours => Span { ..hours.span(), is_next_day: false })
}

// Meets the target if the outer hours allow it, starting as near to 09:00 as will fit.
pub fn work_for(target: Int, outer_hours: Span) -> List<Span> {
  if target == 0 { return [] }
  start = max(min(9 * 60, outer_hours.end - target), outer_hours.start)
  [Span { start, end: min(start + target, outer_hours.end) }]
}

fn Story.timeline(self) -> List<(Int, Event)> {
  var timeline = List<(Int, Event)>()
  for (first, event) in @events {
    last = if event is :pay(_) { first } else { 70 }
    for days in first..=last by @period { timeline.push((days, event)) }
  }

  timeline
}

// The timesheet as it was first written, which may have mistakes.
pub fn Story.draft(self) -> Timesheet {
  from = after(Date { year: 2028, month: 1, day: 25 }, @start)
  var lots = List<Lot>()
  for (age, days, minutes) in @lots {
    var earned = after(from, -1 - age)
    while lots.any(lot => lot.earned == earned) { earned = after(earned, -1) }
    lots.push(Lot { earned, expires: after(from, days), minutes })
  }

  var sheet = Timesheet {
    ..sheet_for("01-01", "01-01"),
    from,
    through: after(from, @length),
    opening: Opening {
      ordinary: @ordinary,
      lots,
      as_of: @opening_age.map(age => after(from, -age)),
    },
  }

  sheet.policy.carryover_cap = @cap * 15
  sheet.policy.crunch_lasts_days = @lasts
  sheet.policy.crunch_outer_hours = span_of("06:00-23:00")
  if @terms is some(terms) { terms.apply(edit sheet) }
  for date in from.through(sheet.through) {
    target = weekday_duty(sheet.policy.week, date).target
    if target > 0 {
      sheet.days[date] = Entry { worked: work_for(target, sheet.policy.outer_hours) }
    }
  }

  for (days, event) in @timeline() { event.apply(edit sheet, after(from, days)) }
  sheet
}

pub fn Story.sheet(self) -> Timesheet {
  var sheet = @draft()
  mend(edit sheet)
  sheet
}

// Corrects a timesheet's mistakes, as its manager might.
pub fn mend(edit sheet: Timesheet) {
  if sheet.opening.as_of is not none { sheet.opening.as_of = after(sheet.from, -1) }
  usual = sheet.policy.outer_hours
  sheet.policy.crunch_outer_hours =
    sheet.policy.crunch_outer_hours.map(hours => widened(hours, usual))
  var night_end = 0
  for date in sheet.from.through(sheet.through) {
    worked = sheet.entry(date).worked.filter_map(span => part_from(night_end, span))
    night_end = worked
        .map(span => if span.is_next_day or span.end < span.start { span.end } else { 0 })
        .max()
      else 0
    if edit sheet.days.get(date) is some(entry) { entry.worked = worked }
  }

  split_long_nights(edit sheet)
}

// Splits each span that would be taken for a slip.
pub fn split_long_nights(edit sheet: Timesheet) {
  for date in sheet.days.keys() {
    day = sheet.workday(date)
    sheet.days[date].worked = day.worked.flat_map(span => if span.is_likely_slip(day.outer_hours) {
      [Span { ..span, end: 1440 }, Span { start: 0, end: span.end, is_next_day: true }]
    } else {
      [span]
    })
  }
}

fn widened(hours: OuterHours, usual: DaySpan) -> OuterHours {
  start = min(hours.start, usual.start)
  if hours.start < hours.end { return Span { start, end: max(hours.end, usual.end) } }
  Span { start, end: if start == 0 { 1440 } else { min(hours.end, start - 1) } }
}

fn part_from(start: Int, span: Span) -> Span? {
  if span.is_next_day or start <= span.start { return span }
  if start == 1440 or span.start < span.end <= start { none } else { Span { start, end: span.end } }
}

// The same timesheet, with the time off that's planned cut down to each date's outer hours.
pub fn Story.sheet_with_clear_bookings(self) -> Timesheet {
  var sheet = @sheet()
  for date in sheet.planned_dates() {
    outer_hours = sheet.workday(date).outer_hours
    edit entry = sheet.days[date]
    if not entry.day_off {
      entry.off = entry.off.filter_map(span => overlap(span, outer_hours))
    }
  }

  sheet
}

// The same again, with more plans. Their payouts are often more than the balance.
pub fn Story.sheet_with_plans(self, plans: [Plan]) -> Timesheet {
  var sheet = @sheet_with_clear_bookings()
  for plan in plans {
    :pay(days, _) | :day_off(days) = plan
    edit entry = sheet.days.get_or_insert(after(sheet.through, days), Entry {})
    match plan {
      :pay(_, minutes) => entry.paid = minutes
      :day_off(_) => entry.day_off = true
    }
  }

  sheet
}

// A tester with no story of their own shares the last one, so that testers often tie. `backlog` is
// two more lots, which outlast the timesheet by these days.
data Colleague { story: Story?, plans: List<Plan>, backlog: [(Days, Amount); 2]? }
type Few = Int where 0 <= it <= 4

// Testers whose timesheets end on the same day. Each cover is given as how many may be away.
pub type Crew {
  story: Story,
  backlog: [(Days, Amount); 2],
  colleagues: [Colleague; 4],
  away: Few,
  away_on: List<(Days, Few)>,
}

// Leaves out anyone whose statements are refused.
pub fn Crew.sheets(self) -> List<Timesheet> {
  var sheets = List<Timesheet>(), story = @story
  for who, colleague in @colleagues {
    if colleague.story is some(own) {
      story = Story { ..own, start: @story.start, length: @story.length }
    }

    var sheet = Timesheet { ..story.sheet_with_plans(colleague.plans), tester: "Tester{who}" }
    for at, (days, minutes) in colleague.backlog else @backlog {
      earned = after(sheet.from, -1000 - at)
      sheet.opening.lots.push(Lot {
        earned,
        expires: after(sheet.through, 1 + days),
        minutes: minutes + 300,
      })
    }

    _ = statements(sheet) catch Overdrawn { .. } { continue }
    sheets.push(sheet)
  }

  sheets
}

// One date's cover can be more than the whole team.
pub fn Crew.cover(self, sheets: [Timesheet]) -> Cover {
  var cover = Cover { usual: max(sheets.size - @away, 0) }
  first = sheets.first() else return cover
  for (days, away) in @away_on {
    cover.on[after(first.through, days)] = max(sheets.size + 1 - away, 0)
  }

  cover
}

fn overlap(first: Span, second: Span) -> Span? {
  start = max(first.start, second.start)
  end = min(first.end, second.end)
  if start < end { Span { start, end } } else { none }
}

fn Event.apply(self, edit sheet: Timesheet, date: Date) {
  var entry = sheet.days.swap_remove(date) else Entry {}
  match self {
    :work(shifts) | :crunch_work(shifts) => entry.worked = shifts.map(shift => shift.span())
    :overnight(first, next) => {
      entry.worked = [first.span()]
      Event.work([next]).apply(edit sheet, after(date, 1))
    }
    :long_day | :crunch_day => entry.worked = spans_of("10:30-13:00 13:30-23:30")
    :off(stretches) => entry = Entry {
      ..entry,
      worked: spans_of("09:00-11:00"),
      off: spans(stretches),
    }
    :off_twice => entry.off = spans([:morning, :midday])
    :day_off => entry = Entry { day_off: true }
    :holiday => entry.duty = Duty { target: 0 }
    :own_duty(demand) => entry.duty = demand.duty()
    :no_entry => return
    :pay(minutes) => entry.paid = minutes / 10
  }

  if self is :crunch_day | :crunch_work(_) | :overnight(_, _) { sheet.crunch_dates.add(date) }
  if date > sheet.through { entry.worked = [] }
  sheet.days[date] = entry
}
