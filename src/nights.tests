// How work past midnight is written, credited and refused. The arithmetic of one span or one day is
// tested in span.tests and attendance.tests, and whole timesheets with nights in model.tests.
import time { Date }
import server/scenarios { CommandResult, write_file }
import ./advice { suggest }
import ./attendance { Attendance }
import ./bank { Lot }
import ./corrections { correct_mistakes, split_likely_slips }
import ./helpers { after, has_minute, on, sheet_for, span_of, spans_of }
import ./main {
  balances_in_json, expect_mistake, not_a_span, printed_rows, refused, run_on, with_tool,
}
import ./mina { late_mina, mina, mina_advice, mina_statement }
import ./span { DaySpan, OwnDateSpan, Span }
import ./statement { statements }
import ./timesheet { Entry, Mistake, Opening, Timesheet }

type Minute = Int where 0 <= it <= 1439
type Rest = Int where 1 <= it <= 180

const evening_until_a_break = "09:00-12:30 13:00-00:15"

// Thursday, March 11 and the Friday, with no work yet. The crunch hours are widened if they have to
// be, and only the Thursday can be a crunch date.
fn two_days(outer_hours: DaySpan, crunch_outer_hours: OwnDateSpan?, is_crunch: Bool) -> Timesheet {
  var sheet = sheet_for("03-11", "03-12")
  sheet.policy.outer_hours = outer_hours
  sheet.policy.crunch_outer_hours = crunch_outer_hours
  if is_crunch { sheet.crunch_dates.add(sheet.from) }
  correct_mistakes(edit sheet)
  sheet
}

fn late_thursday() -> Timesheet {
  two_days(span_of("07:00-20:00"), span_of("07:00-04:00"), true)
}

// What the two days come to, with this work on the first and the next.
fn days_with(take sheet: Timesheet, first: Str, next: Str = "") -> List<Attendance> {
  sheet.days[sheet.from] = Entry { worked: spans_of(first) }
  sheet.days[sheet.through] = Entry { worked: spans_of(next) }
  statements(sheet)[0].lines.map(line => line.attendance)
}

fn clock(minute: Int) -> Text { "{(minute / 60).zero_pad(2)}:{(minute % 60).zero_pad(2)}" }

// How a manager writes a stretch of work, whose minutes from 1440 on are the next morning's.
fn written(start: Int, end: Int) -> Text {
  if end <= start { return "" }
  if end <= 1440 { return "{clock(start)}-{clock(end)}" }
  if start >= 1440 { return "+{clock(start - 1440)}-{clock(end - 1440)}" }
  if end - start <= 12 * 60 { return "{clock(start)}-{clock(end - 1440)}" }
  "{written(start, 1440)} {written(1440, end)}"
}

// Each date's minutes, numbered along the whole calendar.
fn moments_worked(sheet: Timesheet, date: Date) -> Set<Int> {
  worked = sheet.entry(date).worked
  var moments = Set<Int>()
  for minute in 0..2880 {
    if has_minute(worked, minute) { moments.add(date.day_number() * 1440 + minute) }
  }

  moments
}

// ---- How a night is written ----

test "a worked span with equal ends, a start at 24:00 or a later end is refused" with scenarios {
  input =
    late_mina.with_work("03-11", each("09:00-09:00", "00:00-00:00", "24:00-03:00", "22:00-27:00"))
  with_tool(() => {
    expect run_on("statement", input)
      == refused(`"days.2027-03-11.worked[0], line 32": ` + not_a_span)
  })
}

test "a + span that doesn't end later than it starts is refused" with scenarios {
  input = late_mina.with_work("03-11", each("+03:00-01:00", "+01:00-01:00", "+22:00-00:00"))
  with_tool(() => {
    expect run_on("statement", input)
      == refused(`"days.2027-03-11.worked[0], line 32": ` + not_a_span)
  })
}

test "only a worked span may have a +" with scenarios {
  span = "+01:00-02:00"
  (input, place) = each(
    (late_mina.with_booking("03-11", span), "days.2027-03-11.off, line 32"),
    (late_mina.with_monday_core(span), "policy.week.monday.core"),
    (late_mina.with_outer_hours(span), "policy.outer_hours"),
    (late_mina.with_crunch_hours(span), "policy.crunch_outer_hours"),
  )
  with_tool(() => {
    expect run_on("statement", input)
      == refused("\"{place}\": can't have a +, which is only for `worked`")
  })
}

test "time off, core hours and the usual outer hours can't be a night" with scenarios {
  night = "22:00-03:00"
  (input, message) = each(
    (late_mina.with_booking("03-11", night), `"days.2027-03-11.off, line 32": must be spans`),
    (late_mina.with_monday_core(night), `"policy.week.monday.core": must be spans`),
    (late_mina.with_outer_hours(night), `"policy.outer_hours": must be a span`),
  )
  with_tool(() => {
    expect run_on("statement", input)
      == refused("{message} within one day, such as 09:00-17:30 or 22:00-24:00")
  })
}

// ---- What a night earns ----

test "outer hours that pass midnight change nothing until work does" with scenarios {
  input = each(late_mina, late_mina.with_work("03-11", "09:00-12:30 13:00-00:00"))
  with_tool(() => {
    expect run_on("statement", input) == CommandResult { stdout: mina_statement }
    expect run_on("suggest", input) == CommandResult { stdout: mina_advice }
  })
}

test "an approved night goes into its date's lot, and is advised on" with scenarios {
  input = late_mina.with_work("03-11", "09:00-12:30 13:00-03:00")
  with_tool(() => {
    rows = printed_rows("statement", input)
    expect rows.has("Thu 2027-03-11 8:00 17:30 34:20 9:30 earned in crunch")
    expect rows.has("Fri 2027-03-12 8:00 8:00 34:20")
    expect rows.has("Closing balance 26:50")
    expect rows.has("Crunch of 2027-03-11 9:30 use by 2027-04-10")

    advice = printed_rows("suggest", input)
    expect advice.has("At risk: 16:50")
    expect advice[7..11] == [
      "Suggested time off: 16:50",
      "Thu 2027-03-18 8:00 whole day",
      "Tue 2027-03-23 8:00 whole day",
      "Wed 2027-03-24 0:50 part of the day",
    ]
  })
}

test "a team's plan counts a night's credit" with scenarios {
  input = late_mina.with_work("03-11", "09:00-12:30 13:00-03:00")
  with_tool(() => {
    write_file("ben.json", late_mina.named("Ben").text)
    expect printed_rows("team --cover 1 ben.json", input)[3..9] == [
      "Thu 2027-03-18 1 1 Mina 8:00",
      "Tue 2027-03-23 1 1 Ben 8:00",
      "Wed 2027-03-24 1 1 Mina 8:00",
      "Thu 2027-03-25 1 1 Ben 5:50",
      "Fri 2027-03-26 1 1 Mina 0:50",
      "",
    ]
  })
}

test "a night's end beyond the outer hours is shown on the date that it starts" with scenarios {
  (source, figures, closing) = each(
    (late_mina, "8:00 39:20 8:00 earned in crunch; 1:30", "25:50"),
    (mina, "4:00 35:20 4:00 earned in crunch; 5:30", "21:50"),
  )
  with_tool(() => {
    rows = printed_rows("statement", source.with_work("03-13", "20:00-05:30"))
    expect rows.has("Sat 2027-03-13 0:00 {figures} outside the outer hours")
    expect not rows.any(row => row.contains("2027-03-14"))
    expect rows.has("Closing balance {closing}")
  })
}

test "outer hours that pass midnight leave out their own date's early morning" with scenarios {
  booked = late_mina.with_booking("03-22", "01:00-02:00")
  with_tool(() => {
    expect printed_rows("statement", late_mina.with_work("03-13", "01:00-03:00 10:00-16:00"))
      .has("Sat 2027-03-13 0:00 6:00 37:20 6:00 earned in crunch; 2:00 outside the outer hours")
    expect run_on("statement", booked) == CommandResult { stdout: mina_statement }
    expect run_on("suggest", booked) == refused(
      "2027-03-22 has time off outside its outer hours, 07:00-04:00; "
        + "give just the time that would have been worked"
    )
    expect suggest(late_mina.with_booking("03-22", "20:00-24:00").sheet())
      == suggest(mina.with_booking("03-22", "20:00-24:00").sheet())
  })
}

test "a night's credit makes up any time owed, and the rest expires with its date's lot" {
  var sheet = sheet_for("03-13", "03-14")
  (owed, lasts) = (each(0, 45), each(0, 1))
  sheet.opening.ordinary = -owed
  sheet.policy.crunch_lasts_days = lasts
  sheet.policy.crunch_outer_hours = span_of("07:00-04:00")
  sheet.crunch_dates.add(on("03-13"))
  sheet.days[on("03-13")] = Entry { worked: spans_of("22:00-03:00") }
  expect statements(sheet)[0].lines[lasts].forfeit.expired == 300 - owed
}

test "each minute within a date's outer hours is credited once" (
  days: [(List<Span>, Bool); 3],
  outer_hours: DaySpan,
  crunch_outer_hours: OwnDateSpan,
) {
  var sheet = sheet_for("03-01", "03-03"), minutes = Set<Int>()
  sheet.policy.outer_hours = outer_hours
  sheet.policy.crunch_outer_hours = crunch_outer_hours
  for at, (worked, is_crunch) in days {
    sheet.days[after(sheet.from, at)] = Entry { worked }
    if is_crunch { sheet.crunch_dates.add(after(sheet.from, at)) }
  }

  correct_mistakes(edit sheet)
  for at, date in sheet.from.through(sheet.through) {
    day = sheet.workday(date)
    for minute in 0..2880 {
      if has_minute(day.worked, minute) and has_minute([day.outer_hours], minute) {
        minutes.add(at * 1440 + minute)
      }
    }
  }

  expect statements(sheet)[0].lines.sum(line => line.attendance.credited) == minutes.size
}

// ---- A night belongs to the date on which it starts ----

test "a night doesn't get the next date's crunch approval" with scenarios {
  with_tool(() => {
    rows = printed_rows("statement", late_mina.with_work("03-12", "09:00-12:30 13:00-01:00"))
    expect rows.has("Fri 2027-03-12 8:00 10:30 33:50 2:30 earned; 5:00 outside the outer hours")
    expect rows.has("Sat 2027-03-13 0:00 6:00 39:50 6:00 earned in crunch")
    expect rows.has("Closing balance 26:20")
  })
}

test "a night erases no missed core hours" with scenarios {
  notes = "missed core 10:00-12:00; missed core 14:00-15:00; 3:00 earned in crunch"
  with_tool(() => {
    rows = printed_rows("statement", late_mina.with_work("03-11", "15:00-02:00"))
    expect rows.has("Thu 2027-03-11 8:00 11:00 27:50 {notes}")
    expect rows.has("Closing balance 20:20")
  })
}

test "a night does nothing toward the next date's target or core hours" {
  night = each("20:00-24:00 +00:00-17:00", "23:00-11:00", "+09:00-17:00")
  friday = days_with(late_thursday(), night)[1]
  expect friday.used == 480 and friday.missed_core == spans_of("10:00-12:00 14:00-16:00")
}

test "a night on the last day of a month and of the timesheet stays in that month" {
  last = on("03-31")
  sheet = Timesheet {
    ..late_mina.sheet(),
    from: last,
    through: last,
    opening: Opening {},
    crunch_dates: Set.of([last]),
    days: Map.of_pairs([(last, Entry { worked: spans_of("10:00-02:00") })]),
  }

  months = statements(sheet)
  expect months.size == 1 and months[0].lines.map(line => line.attendance.credited) == [16 * 60]
  expect months[0].closing.lots == [Lot { earned: last, expires: on("04-30"), minutes: 480 }]
  expect suggest(sheet).days_off.map(day => (day.date, Int(day.minutes))) == [(on("04-01"), 480)]
}

test "the calendar's first and last days can each have a night" {
  date = each(Date { year: 0, month: 1, day: 1 }, Date { year: 9999, month: 12, day: 31 })
  var sheet = Timesheet { ..sheet_for("03-01", "03-01"), from: date, through: date }
  sheet.days[date] = Entry { worked: [Span { start: 19 * 60, end: 3 * 60 }] }
  day = statements(sheet)[0].lines[0].attendance
  expect (day.credited, day.uncredited) == (60, 420)
}

// ---- Work that resumes after midnight ----

test "work after a break past midnight is part of the approved night" with scenarios {
  input = late_mina.with_work("03-11", "{evening_until_a_break} +00:30-03:00")
  with_tool(() => {
    rows = printed_rows("statement", input)
    expect rows.has("Thu 2027-03-11 8:00 17:15 34:05 9:15 earned in crunch")
    expect rows.has("Fri 2027-03-12 8:00 8:00 34:05")
    expect rows.has("Closing balance 26:35")
    expect rows.has("Crunch of 2027-03-11 9:15 use by 2027-04-10")
    expect printed_rows("suggest", input)[8..12] == [
      "Thu 2027-03-18 8:00 whole day",
      "Tue 2027-03-23 8:00 whole day",
      "Wed 2027-03-24 0:35 part of the day",
      "",
    ]
  })
}

test "a + span has its night's outer hours, and one without is that date's morning" with scenarios {
  (last, figures) = each(
    ("+00:30-05:00", "18:15 35:05 10:15 earned in crunch; 1:00"),
    ("00:30-03:00", "14:45 31:35 6:45 earned in crunch; 2:30"),
  )
  with_tool(() => {
    expect printed_rows("statement", late_mina.with_work("03-11", "{evening_until_a_break} {last}"))
      .has("Thu 2027-03-11 8:00 {figures} outside the outer hours")
  })
}

test "a + span has the approval of the date that it's under, and not the next's" with scenarios {
  with_tool(() => {
    saturday = printed_rows("statement", late_mina.with_work("03-13", "+01:00-03:00"))
    expect saturday.has("Sat 2027-03-13 0:00 2:00 33:20 2:00 earned in crunch")
    expect not saturday.any(row => row.contains("2027-03-14"))
    expect saturday.has("Closing balance 19:50")

    friday = printed_rows(
      "statement",
      late_mina.with_work("03-12", "09:00-12:30 13:00-17:30 +01:00-03:00"),
    )
    expect friday.has("Fri 2027-03-12 8:00 8:00 31:20 2:00 outside the outer hours")
    expect friday.has("Sat 2027-03-13 0:00 6:00 37:20 6:00 earned in crunch")
  })
}

test "an hour that's in both a night and its + span counts once" with scenarios {
  input = late_mina.with_work("03-11", "09:00-12:30 13:00-03:00 +02:00-04:00")
  with_tool(() => {
    rows = printed_rows("statement", input)
    expect rows.has("Thu 2027-03-11 8:00 18:30 35:20 10:30 earned in crunch")
    expect rows.has("Closing balance 27:50")
  })
}

test "a + span on a month's last day goes into that day's lot, beside the cap" with scenarios {
  input = late_mina.starting_on("03-31")
    .ending_on("03-31")
    .with_field("crunch_dates", `["2027-03-31"]`)
    .with_field("opening", `{"ordinary": 660}`)
    .with_only_work("03-31", "09:00-17:00 +01:00-03:00")
  lot = `{"earned":"2027-03-31","expires":"2027-04-30","minutes":120}`
  with_tool(() => {
    expect printed_rows("statement", input)
      .has("Wed 2027-03-31 8:00 10:00 12:00 2:00 earned in crunch; 1:00 forfeited above the cap")
    expect balances_in_json("closing", input)
      == [`{"ordinary":600,"lots":[` + lot + `],"as_of":"2027-03-31"}`]
  })
}

test "a break costs only its own minutes, at whatever hour it's taken" (
  start: Minute,
  early_by: Minute,
  rest: Rest,
  outer_hours: DaySpan,
  crunch_outer_hours: OwnDateSpan,
  is_crunch: Bool,
) {
  sheet = two_days(outer_hours, crunch_outer_hours, is_crunch)
  hours = sheet.workday(sheet.from).outer_hours
  end = 2880 - early_by
  unbroken = days_with(sheet, written(start, end))
  expect unbroken[0].credited + unbroken[0].uncredited == end - start
  for stop in start..=end - rest by 30 {
    broken = days_with(sheet, "{written(start, stop)} {written(stop + rest, end)}")
    within = List.filled_by(rest, at => stop + at).count(minute => has_minute([hours], minute))
    expect broken[0].credited == unbroken[0].credited - within
    expect broken[0].uncredited == unbroken[0].uncredited - (rest - within)
    expect broken[1] == unbroken[1]
  }
}

// ---- A minute under two dates ----

test "an hour that's worked under two dates is refused" with scenarios {
  input = late_mina.with_work("03-11", "20:00-08:00").with_work("03-12", "07:00-15:00")
  with_tool(() => {
    expect_mistake(input, "07:00-08:00 on 2027-03-12 is also worked in the night of 2027-03-11")
  })
}

test "the next date's work may begin just as the night ends" with scenarios {
  input = late_mina.with_work("03-11", "20:00-08:00").with_work("03-12", "08:00-16:00")
  with_tool(() => {
    rows = printed_rows("statement", input)
    notes = "missed core 10:00-12:00; missed core 14:00-16:00; 4:00 outside the outer hours"
    expect rows.has("Thu 2027-03-11 8:00 8:00 24:50 {notes}")
    expect rows.has("Fri 2027-03-12 8:00 8:00 24:50")
    expect rows.has("Closing balance 17:20")
  })
}

test "the next date's work may fill a night's break, but not repeat its + span" with scenarios {
  night = late_mina.with_work("03-11", "{evening_until_a_break} +00:30-03:00")
  with_tool(() => {
    rows = printed_rows("statement", night.with_work("03-12", "00:15-00:30 09:00-17:00"))
    expect rows.has("Fri 2027-03-12 8:00 8:00 34:05 0:15 outside the outer hours")
    expect rows.has("Closing balance 26:35")
    expect_mistake(
      night.with_work("03-12", "02:59-10:00"),
      "02:59-03:00 on 2027-03-12 is also worked in the night of 2027-03-11",
    )
  })
}

test "a morning that repeats the night is refused, whichever date's outer hours take it in" {
  (night, next) = each(
    ("20:00-05:00", "00:00-05:30"),
    ("23:00-11:00", "09:00-17:00"),
    ("20:00-05:00", "04:59-05:00"),
  )
  expect days_with(late_thursday(), night, next) fails Mistake(:worked_twice(_, _, _))
}

test "a minute under two dates is refused across a month's end" {
  var sheet = sheet_for("03-31", "04-01")
  sheet.days[on("03-31")] = Entry { worked: spans_of("23:00-10:30") }
  sheet.days[on("04-01")] = Entry { worked: spans_of("09:00-17:00") }
  expect statements(sheet) fails Mistake(mistake)
    and mistake == :worked_twice(on("03-31"), on("04-01"), span_of("09:00-10:30"))
}

test "the lines show each minute at work once, or two dates that share one are named" (
  days: [List<Span>; 3],
) {
  var sheet = sheet_for("03-30", "04-01"), at_work = Set<Int>()
  for at, worked in reverse days {
    sheet.days[after(sheet.from, at)] = Entry { worked }
    at_work.add_all(moments_worked(sheet, after(sheet.from, at)))
  }

  split_likely_slips(edit sheet)
  months = statements(sheet) catch Mistake(mistake) {
    [first, second] = sheet.days.keys().filter(date => "{mistake}".contains("{date}"))
      else panic("two dates are named")
    expect moments_worked(sheet, first).has_any(moments_worked(sheet, second))
    return
  }

  shown = months.flat_map(month => month.lines).map(line => line.attendance)
  expect shown.sum(day => day.credited + day.uncredited) == at_work.size
  expect sheet.days.keys().sum(date => moments_worked(sheet, date).size) == at_work.size
}

// ---- A slip that looks like a night ----

test "a night of over 12 hours that outlasts its outer hours is refused" with scenarios {
  (date, start, end) = each(
    ("03-11", "09:00", "05:30"),
    ("03-11", "13:00", "04:01"),
    ("03-12", "13:00", "05:00"),
    ("03-12", "13:00", "01:01"),
    ("03-13", "17:30", "13:00"),
  )
  message = "2027-{date} has {start}-{end}, which lasts over 12 hours and ends after the outer "
    + "hours; if that's true, split it at midnight, as {start}-24:00 and +00:00-{end}"
  with_tool(() => expect_mistake(late_mina.with_work(date, "{start}-{end}"), message))
}

test "a long span is accepted if it's split, or ends by the outer hours or by midnight" {
  (date, worked, credited, outside) = each(
    ("03-11", "13:00-04:00", 15 * 60, 0),
    ("03-11", "09:00-24:00 +00:00-05:30", 19 * 60, 90),
    ("03-12", "13:00-01:00", 7 * 60, 5 * 60),
    ("03-12", "09:00-00:00", 11 * 60, 4 * 60),
    ("03-13", "17:30-24:00 +00:00-13:00", 10 * 60 + 30, 9 * 60),
  )
  month = statements(late_mina.with_work(date, worked).sheet())[0]
  day = month.lines[on(date).day - 1].attendance
  expect day.credited == credited and day.uncredited == outside
}

test "a slip is named ahead of the overlap that it causes" {
  expect days_with(late_thursday(), "17:30-13:00", "09:00-17:00") fails Mistake(:likely_slip(_, _))
}

test "an afternoon's end that's typed as the morning's is refused, unless the hours take it in" (
  start: Minute,
  outer_hours: DaySpan,
  crunch_outer_hours: OwnDateSpan?,
  is_crunch: Bool,
) {
  sheet = two_days(outer_hours, crunch_outer_hours, is_crunch)
  for end in max(start, 720) + 1..min(start + 720, 1440) by 7 {
    typed = "{clock(start)}-{clock(end - 720)}"
    last_minute = end + 720 - 1
    if has_minute([sheet.workday(sheet.from).outer_hours], last_minute) {
      _ = days_with(sheet, typed)
    } else {
      expect days_with(sheet, typed) fails Mistake(mistake)
        and "{mistake}".starts_with("{sheet.from} has {typed}")
    }
  }
}

test "a span that's refused is accepted when it's split as the message says" (
  span: Span,
  outer_hours: DaySpan,
  crunch_outer_hours: OwnDateSpan?,
  is_crunch: Bool,
) {
  sheet = two_days(outer_hours, crunch_outer_hours, is_crunch)
  days = days_with(sheet, "{span}") catch Mistake(mistake) {
    message = "{mistake}"
    (_, some(parts)) = message.cut_text("midnight, as ") else panic("it says how to split it")
    days_with(sheet, parts.replace(" and ", " "))
  }

  expect days[0].credited + days[0].uncredited == span.minutes()
}
