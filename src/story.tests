// Builds timesheets from generated values, so that credit is earned, used, paid and lost in them.
// A test takes a `Story`, and asks it for the timesheet that it needs:
// - `draft()`, to test what's refused. It may have mistakes.
// - `sheet_for_statements()`, which has none. `suggest` may still refuse one of its bookings.
// - `sheet_for_advice(plans)`, whose bookings are all clear too.
// Any of them may be refused for a payout. A test of a team takes a `Crew`.
import time { Date }
import ./attendance { DayMinutes }
import ./bank { Lot, Overdrawn }
import ./corrections { correct_bookings, correct_mistakes }
import ./helpers { after, sheet_for, span_of, spans_of, weekday_duty }
import ./span { DaySpan, Span }
import ./statement { statements }
import ./team { Cover }
import ./timesheet { Duty, Entry, Opening, Timesheet, Week }

type Days = Int where 0 <= it <= 45
type DaysAhead = Int where 1 <= it <= 92
type Few = Int where 0 <= it <= 4
type Period = Int where 2 <= it <= 20
type Amount = Int where 1 <= it <= 1500
type Ordinary = Int where -600 <= it <= 1500

// Generated spans crowd around midnight, so these place more of them in the working day.
type Stretch = exactly(DaySpan) | morning | midday | afternoon | daytime

// Work and the crunch outer hours may also run past midnight.
type Shift =
  | by_day(Stretch)
  | exactly(Span)
  | night
  | night_and_morning
  | small_hours
  | after_a_break

// What's asked of a day.
data Demand { target: DayMinutes, core: List<Stretch> }

type Event =
  | work(List<Shift>)
  | crunch_work(List<Shift>)
  | overnight(Shift, Shift)  // A crunch night, and the next date's work.
  | long_day
  | crunch_day
  | off(List<Stretch>)
  | off_twice  // Two spans of time off that overlap.
  | day_off
  | holiday
  | own_duty(Demand)
  | no_entry
  | pay(Amount)

// Whatever is left out is as in `sheet_for`.
data Terms { week: [Demand?; 7]?, outer_hours: Stretch?, crunch_outer_hours: Shift? }

// Weeks around a leap day, with events that may also fall after the last day.
pub type Story {
  start: Days,
  length: Days,
  terms: Terms?,
  cap: Days,  // In quarters of an hour.
  lasts: Days,
  ordinary: Ordinary,
  opening_age: Few?,                 // How many days before the first the opening balance is dated.
  lots: List<(Days, Days, Amount)>,  // Each lot's age, its days left and its minutes.
  events: List<(Days, Event)>,
  period: Period,  // Events other than payouts come again after this many days.
}

// A payout or a day off in the three months after the last day.
pub type Plan = pay(DaysAhead, Amount) | day_off(DaysAhead)

fn Stretch.span(self) -> Span {
  match self {
    :exactly(span) => span
    :morning => span_of("08:15-12:00")
    :midday => span_of("11:00-14:30")
    :afternoon => span_of("14:30-19:00")
    :daytime => span_of("08:00-22:00")
  }
}

fn Shift.span(self) -> Span {
  match self {
    :by_day(stretch) => stretch.span()
    :exactly(span) => span
    :night => span_of("13:00-03:00")
    :night_and_morning => span_of("20:00-10:30")
    :after_a_break => span_of("+00:30-05:00")
    :small_hours => span_of("01:00-07:30")
  }
}

fn spans(stretches: [Stretch]) -> List<Span> { stretches.map(stretch => stretch.span()) }

fn Demand.duty(self) -> Duty { Duty { target: @target, core: spans(@core) } }

fn Terms.apply(self, edit sheet: Timesheet) {
  if @week is some(demands) {
    duties = demands.map(demand => demand.map(each_day => each_day.duty()))
    sheet.policy.week = Week {
      monday: duties[0],
      tuesday: duties[1],
      wednesday: duties[2],
      thursday: duties[3],
      friday: duties[4],
      saturday: duties[5],
      sunday: duties[6],
    }
  }

  if @outer_hours is some(hours) { sheet.policy.outer_hours = hours.span() }
  sheet.policy.crunch_outer_hours =
    @crunch_outer_hours.map(hours => Span { ..hours.span(), is_next_day: false })
}

// Meets the target if the outer hours allow it, starting as near to 09:00 as will fit.
fn work_for(target: Int, outer_hours: Span) -> List<Span> {
  if target == 0 { return [] }
  start = max(min(9 * 60, outer_hours.end - target), outer_hours.start)
  [Span { start, end: min(start + target, outer_hours.end) }]
}

fn Event.apply(self, edit sheet: Timesheet, date: Date) {
  var entry = sheet.days.swap_remove(date) else Entry {}
  match self {
    :work(shifts) | :crunch_work(shifts) => entry.worked = shifts.map(shift => shift.span())
    :overnight(first, next) => {
      entry.worked = [first.span()]
      Event.work([next]).apply(edit sheet, after(date, 1))
    }
    :long_day | :crunch_day => entry.worked = spans_of("10:30-13:00 13:30-23:30")
    :off(stretches) => entry = Entry {
      ..entry,
      worked: spans_of("09:00-11:00"),
      off: spans(stretches),
    }
    :off_twice => entry.off = spans([:morning, :midday])
    :day_off => entry = Entry { day_off: true }
    :holiday => entry.duty = Duty { target: 0 }
    :own_duty(demand) => entry.duty = demand.duty()
    :no_entry => return
    :pay(minutes) => entry.paid = minutes / 10
  }

  if self is :crunch_day | :crunch_work(_) | :overnight(_, _) { sheet.crunch_dates.add(date) }
  if date > sheet.through { entry.worked = [] }
  sheet.days[date] = entry
}

fn Story.timeline(self) -> List<(Int, Event)> {
  var timeline = List<(Int, Event)>()
  for (first, event) in @events {
    last = if event is :pay(_) { first } else { 70 }
    for days in first..=last by @period { timeline.push((days, event)) }
  }

  timeline
}

pub fn Story.draft(self) -> Timesheet {
  from = after(Date { year: 2028, month: 1, day: 25 }, @start)
  var lots = List<Lot>()
  for (age, days, minutes) in @lots {
    var earned = after(from, -1 - age)
    while lots.any(lot => lot.earned == earned) { earned = after(earned, -1) }
    lots.push(Lot { earned, expires: after(from, days), minutes })
  }

  var sheet = Timesheet {
    ..sheet_for("01-01", "01-01"),
    from,
    through: after(from, @length),
    opening: Opening {
      ordinary: @ordinary,
      lots,
      as_of: @opening_age.map(age => after(from, -age)),
    },
  }

  sheet.policy.carryover_cap = @cap * 15
  sheet.policy.crunch_lasts_days = @lasts
  sheet.policy.crunch_outer_hours = span_of("06:00-23:00")
  if @terms is some(terms) { terms.apply(edit sheet) }
  for date in from.through(sheet.through) {
    target = weekday_duty(sheet.policy.week, date).target
    if target > 0 {
      sheet.days[date] = Entry { worked: work_for(target, sheet.policy.outer_hours) }
    }
  }

  for (days, event) in @timeline() { event.apply(edit sheet, after(from, days)) }
  sheet
}

pub fn Story.sheet_for_statements(self) -> Timesheet {
  var sheet = @draft()
  correct_mistakes(edit sheet)
  sheet
}

// `plans` are added to the story's own. Their payouts are often more than the balance.
pub fn Story.sheet_for_advice(self, plans: [Plan] = []) -> Timesheet {
  var sheet = @sheet_for_statements()
  correct_bookings(edit sheet)
  for plan in plans {
    :pay(days, _) | :day_off(days) = plan
    edit entry = sheet.days.get_or_insert(after(sheet.through, days), Entry {})
    match plan {
      :pay(_, minutes) => entry.paid = minutes
      :day_off(_) => entry.day_off = true
    }
  }

  sheet
}

// A tester with no story of their own shares the last one, so that testers often tie. `backlog` is
// two more lots, which outlast the timesheet by these days.
data Colleague { story: Story?, plans: List<Plan>, backlog: [(Days, Amount); 2]? }

// Testers whose timesheets end on the same day. Each cover is given as how many may be away.
pub type Crew {
  story: Story,
  backlog: [(Days, Amount); 2],
  colleagues: [Colleague; 4],
  away: Few,
  away_on: List<(Days, Few)>,
}

// Leaves out anyone whose statements are refused.
pub fn Crew.sheets(self) -> List<Timesheet> {
  var sheets = List<Timesheet>(), story = @story
  for who, colleague in @colleagues {
    if colleague.story is some(own) {
      story = Story { ..own, start: @story.start, length: @story.length }
    }

    var sheet = Timesheet { ..story.sheet_for_advice(colleague.plans), tester: "Tester{who}" }
    for at, (days, minutes) in colleague.backlog else @backlog {
      earned = after(sheet.from, -1000 - at)
      sheet.opening.lots.push(Lot {
        earned,
        expires: after(sheet.through, 1 + days),
        minutes: minutes + 300,
      })
    }

    _ = statements(sheet) catch Overdrawn { .. } { continue }
    sheets.push(sheet)
  }

  sheets
}

// One date's cover can be more than the whole team.
pub fn Crew.cover(self, sheets: [Timesheet]) -> Cover {
  var cover = Cover { usual: max(sheets.size - @away, 0) }
  first = sheets.first() else return cover
  for (days, away) in @away_on {
    cover.on[after(first.through, days)] = max(sheets.size + 1 - away, 0)
  }

  cover
}
