// Corrects a drawn timesheet, as its manager might. Timesheets are drawn freely and then corrected,
// so a test can have one either way, and many end up just short of being refused. Nothing here asks
// the program what's a mistake, or a wrong check would have its own inputs made to fit it.
import ./helpers { after, has_minute, outer_hours_on }
import ./span { DaySpan, OwnDateSpan, Span }
import ./timesheet { Timesheet }

const midnight = 24 * 60

// Afterward, `statements` can only refuse the timesheet for a payout.
pub fn correct_mistakes(edit sheet: Timesheet) {
  if sheet.opening.as_of is not none { sheet.opening.as_of = after(sheet.from, -1) }
  if sheet.policy.crunch_outer_hours is some(hours) {
    sheet.policy.crunch_outer_hours = widened_to_take_in(hours, sheet.policy.outer_hours)
  }

  trim_repeated_mornings(edit sheet)
  split_likely_slips(edit sheet)  // This is last, since it goes by the corrected hours and spans.
}

fn widened_to_take_in(hours: OwnDateSpan, usual: DaySpan) -> OwnDateSpan {
  start = min(hours.start, usual.start)
  if hours.start < hours.end { return Span { start, end: max(hours.end, usual.end) } }

  // A night outlasts the usual hours already. To stay a night it has to end earlier on the clock
  // than its new start, and if that's 00:00 it can only be the whole day.
  Span { start, end: if start == 0 { midnight } else { min(hours.end, start - 1) } }
}

// Has each date's work wait until the night before has ended.
fn trim_repeated_mornings(edit sheet: Timesheet) {
  var night_end = 0  // When the last date's work ends, on this date's clock.
  for date in sheet.from.through(sheet.through) {
    worked = sheet.entry(date).worked.filter_map(span => part_after(night_end, span))
    night_end = worked.map(span => end_on_next_date(span)).max() else 0
    if edit sheet.days.get(date) is some(entry) { entry.worked = worked }
  }
}

// Returns 0 for a span that doesn't reach the next date.
fn end_on_next_date(span: Span) -> Int {
  if span.is_next_day or span.end < span.start { span.end } else { 0 }
}

// What's left of a span from a time on its own date. No span can start at 24:00.
fn part_after(time: Int, span: Span) -> Span? {
  if span.is_next_day or time <= span.start { return span }
  is_over = span.start < span.end <= time
  if is_over or time == midnight { none } else { Span { start: time, end: span.end } }
}

// Splits each at midnight, as the refusal says to, which keeps all of its minutes.
pub fn split_likely_slips(edit sheet: Timesheet) {
  for date in sheet.days.keys() {
    outer_hours = outer_hours_on(sheet, date)
    edit entry = sheet.days[date]
    entry.worked = entry.worked.flat_map(span => if looks_like_a_slip(span, outer_hours) {
      [Span { ..span, end: midnight }, Span { start: 0, end: span.end, is_next_day: true }]
    } else {
      [span]
    })
  }
}

// The span runs past midnight, lasts over 12 hours, and has its last minute outside the hours.
fn looks_like_a_slip(span: Span, outer_hours: Span) -> Bool {
  end = midnight + span.end
  0 < span.end < span.start
    and end - span.start > 12 * 60
    and not has_minute([outer_hours], end - 1)
}

// Cuts the time off that's planned down to each date's outer hours, so that it gets advice.
pub fn correct_bookings(edit sheet: Timesheet) {
  for date in sheet.days.keys() {
    outer_hours = outer_hours_on(sheet, date)
    edit entry = sheet.days[date]
    if date > sheet.through and not entry.day_off {
      entry.off = entry.off.filter_map(span => part_within(outer_hours, span))
    }
  }
}

// A booking stays within its date, where outer hours that are a night last until midnight.
fn part_within(outer_hours: Span, booking: Span) -> Span? {
  hours_end = if outer_hours.start < outer_hours.end { outer_hours.end } else { midnight }
  start = max(booking.start, outer_hours.start)
  end = min(booking.end, hours_end)
  if start < end { Span { start, end } } else { none }
}
