// What must hold of the time that's worked, whatever the spans and the policy are.
import time { Date }
import ./attendance { Attendance }
import ./helpers { has_minute, sheet_for, spans_of }
import ./span { DaySpan, OuterHours, Span }
import ./statement { statements }
import ./story { after, mend, split_long_nights }
import ./timesheet { Entry, Mistake, Timesheet }

// Each date's minutes, numbered along the whole calendar.
fn moments_worked(sheet: Timesheet, date: Date) -> Set<Int> {
  worked = sheet.entry(date).worked
  var moments = Set<Int>()
  for minute in 0..2880 {
    if has_minute(worked, minute) { moments.add(date.day_number() * 1440 + minute) }
  }

  moments
}

test "the lines show each minute at work once, or two dates that share one are named" (
  days: [List<Span>; 3],
) {
  var sheet = sheet_for("03-30", "04-01"), at_work = Set<Int>()
  for at, worked in reverse days {
    sheet.days[after(sheet.from, at)] = Entry { worked }
    at_work.add_all(moments_worked(sheet, after(sheet.from, at)))
  }

  split_long_nights(edit sheet)
  months = statements(sheet) catch Mistake(mistake) {
    [first, second] = sheet.days.keys().filter(date => "{mistake}".contains("{date}"))
      else panic("two dates are named")
    expect moments_worked(sheet, first).has_any(moments_worked(sheet, second))
    return
  }

  shown = months.flat_map(month => month.lines).map(line => line.attendance)
  expect shown.sum(day => day.credited + day.uncredited) == at_work.size
  expect sheet.days.keys().sum(date => moments_worked(sheet, date).size) == at_work.size
}

test "each minute within a date's outer hours is credited once" (
  days: [(List<Span>, Bool); 3],
  outer_hours: DaySpan,
  crunch_outer_hours: OuterHours,
) {
  var sheet = sheet_for("03-01", "03-03"), minutes = Set<Int>()
  sheet.policy.outer_hours = outer_hours
  sheet.policy.crunch_outer_hours = crunch_outer_hours
  for at, (worked, is_crunch) in days {
    sheet.days[after(sheet.from, at)] = Entry { worked }
    if is_crunch { sheet.crunch_dates.add(after(sheet.from, at)) }
  }

  mend(edit sheet)
  for at, date in sheet.from.through(sheet.through) {
    day = sheet.workday(date)
    for minute in 0..2880 {
      if has_minute(day.worked, minute) and has_minute([day.outer_hours], minute) {
        minutes.add(at * 1440 + minute)
      }
    }
  }

  expect statements(sheet)[0].lines.sum(line => line.attendance.credited) == minutes.size
}

fn clock(minute: Int) -> Text { "{(minute / 60).zero_pad(2)}:{(minute % 60).zero_pad(2)}" }

// How a manager writes a stretch of work, whose minutes from 1440 on are the next morning's.
fn written(start: Int, end: Int) -> Text {
  if end <= start { return "" }
  if end <= 1440 { return "{clock(start)}-{clock(end)}" }
  if start >= 1440 { return "+{clock(start - 1440)}-{clock(end - 1440)}" }
  if end - start <= 12 * 60 { return "{clock(start)}-{clock(end - 1440)}" }
  "{written(start, 1440)} {written(1440, end)}"
}

// A timesheet for a date and the next, with these hours made to fit together.
fn sheet_with(outer_hours: DaySpan, crunch_outer_hours: OuterHours?, is_crunch: Bool) -> Timesheet {
  var sheet = sheet_for("03-11", "03-12")
  sheet.policy.outer_hours = outer_hours
  sheet.policy.crunch_outer_hours = crunch_outer_hours
  if is_crunch { sheet.crunch_dates.add(sheet.from) }
  mend(edit sheet)
  sheet
}

fn days_with(take sheet: Timesheet, worked: Str) -> List<Attendance> {
  sheet.days[sheet.from] = Entry { worked: spans_of(worked) }
  statements(sheet)[0].lines.map(line => line.attendance)
}

type Minute = Int where 0 <= it <= 1439
type Rest = Int where 1 <= it <= 180

test "a break costs only its own minutes, at whatever hour it's taken" (
  start: Minute,
  early_by: Minute,
  rest: Rest,
  outer_hours: DaySpan,
  crunch_outer_hours: OuterHours,
  is_crunch: Bool,
) {
  sheet = sheet_with(outer_hours, crunch_outer_hours, is_crunch)
  hours = sheet.workday(sheet.from).outer_hours
  end = 2880 - early_by
  unbroken = days_with(sheet, written(start, end))
  expect unbroken[0].credited + unbroken[0].uncredited == end - start
  for stop in start..=end - rest by 30 {
    broken = days_with(sheet, "{written(start, stop)} {written(stop + rest, end)}")
    within = List.filled_by(rest, at => stop + at).count(minute => has_minute([hours], minute))
    expect broken[0].credited == unbroken[0].credited - within
    expect broken[0].uncredited == unbroken[0].uncredited - (rest - within)
    expect broken[1] == unbroken[1]
  }
}

test "an afternoon's end that's typed as the morning's is refused, unless the hours take it in" (
  start: Minute,
  outer_hours: DaySpan,
  crunch_outer_hours: OuterHours?,
  is_crunch: Bool,
) {
  sheet = sheet_with(outer_hours, crunch_outer_hours, is_crunch)
  for end in max(start, 720) + 1..min(start + 720, 1440) by 7 {
    typed = "{clock(start)}-{clock(end - 720)}"
    last_minute = end + 720 - 1
    if has_minute([sheet.workday(sheet.from).outer_hours], last_minute) {
      _ = days_with(sheet, typed)
    } else {
      expect days_with(sheet, typed) fails Mistake(mistake)
        and "{mistake}".starts_with("{sheet.from} has {typed}")
    }
  }
}

test "a span that's refused is accepted when it's split as the message says" (
  span: Span,
  outer_hours: DaySpan,
  crunch_outer_hours: OuterHours?,
  is_crunch: Bool,
) {
  sheet = sheet_with(outer_hours, crunch_outer_hours, is_crunch)
  days = days_with(sheet, "{span}") catch Mistake(mistake) {
    message = "{mistake}"
    (_, some(parts)) = message.cut_text("midnight, as ") else panic("it says how to split it")
    days_with(sheet, parts.replace(" and ", " "))
  }

  expect days[0].credited + days[0].uncredited == span.minutes()
}
