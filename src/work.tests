// What must hold of the time that's worked, whatever the spans and the policy are.
import time { Date }
import ./helpers { has_minute, sheet_for }
import ./span { DaySpan, Span }
import ./statement { statements }
import ./story { after, mend }
import ./timesheet { Entry, Mistake, Timesheet }

// Each date's minutes, numbered along the whole calendar.
fn moments_worked(sheet: Timesheet, date: Date) -> Set<Int> {
  worked = sheet.entry(date).worked
  var moments = Set<Int>()
  for minute in 0..2880 {
    if has_minute(worked, minute) { moments.add(date.day_number() * 1440 + minute) }
  }

  moments
}

test "the lines show each minute at work once, or two dates that share one are named" (
  days: [List<Span>; 3],
) {
  var sheet = sheet_for("03-30", "04-01"), at_work = Set<Int>()
  for at, worked in reverse days {
    sheet.days[after(sheet.from, at)] = Entry { worked }
    at_work.add_all(moments_worked(sheet, after(sheet.from, at)))
  }

  months = statements(sheet) catch Mistake(mistake) {
    [first, second] = sheet.days.keys().filter(date => "{mistake}".contains("{date}"))
      else panic("two dates are named")
    expect moments_worked(sheet, first).has_any(moments_worked(sheet, second))
    return
  }

  shown = months.flat_map(month => month.lines).map(line => line.attendance)
  expect shown.sum(day => day.credited + day.uncredited) == at_work.size
  expect sheet.days.keys().sum(date => moments_worked(sheet, date).size) == at_work.size
}

test "each minute within a date's outer hours is credited once" (
  days: [(List<Span>, Bool); 3],
  outer_hours: DaySpan,
  crunch_outer_hours: Span,
) {
  var sheet = sheet_for("03-01", "03-03"), minutes = Set<Int>()
  sheet.policy.outer_hours = outer_hours
  sheet.policy.crunch_outer_hours = crunch_outer_hours
  for at, (worked, is_crunch) in days {
    sheet.days[after(sheet.from, at)] = Entry { worked }
    if is_crunch { sheet.crunch_dates.add(after(sheet.from, at)) }
  }

  mend(edit sheet)
  for at, date in sheet.from.through(sheet.through) {
    day = sheet.workday(date)
    for minute in 0..2880 {
      if has_minute(day.worked, minute) and has_minute([day.outer_hours], minute) {
        minutes.add(at * 1440 + minute)
      }
    }
  }

  expect statements(sheet)[0].lines.sum(line => line.attendance.credited) == minutes.size
}
