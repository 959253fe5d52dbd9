// Why a timesheet is refused, and in what order:
// 1. `Timesheet.from_json` refuses a file that doesn't fit the records' types.
// 2. `Timesheet.check`, below, refuses the first `Mistake`.
// 3. `statements` then posts the days in order, and refuses the first whose lot would outlast the
//    calendar, or whose payout is above the balance.
// 4. Only for advice, `check_bookings` refuses time off that's planned outside the outer hours.
part of timesheet

// Each of these would otherwise drop a record, count one twice or make a balance wrong.
pub type Mistake =
  | opening_of_wrong_day(as_of: Date, from: Date)
  | entry_before_start(Date)
  | work_after_end(Date)
  | opening_lot_repeated(Date)
  | opening_lot_expired(Lot)
  | opening_lot_too_new(Lot)
  | narrow_crunch_hours(crunch: Span, usual: Span)
  | likely_slip(date: Date, span: Span)
  | worked_twice(eve: Date, date: Date, span: Span)

pub Mistake is Shown {
  fn text(self) -> Text {
    match self {
      :opening_of_wrong_day(as_of, from) =>
        "`opening` is as of {as_of}, which isn't the day before `from`, {from}"
      :entry_before_start(date) => "{date} has an entry, but is before `from`"
      :work_after_end(date) => "{date} has worked spans, but is after `through`"
      :opening_lot_repeated(date) =>
        "two opening lots were earned on {date}, but a date earns one at most"
      :opening_lot_expired(lot) => "an opening lot expired on {lot.expires}, before `from`"
      :opening_lot_too_new(lot) => "an opening lot was earned on {lot.earned}, not before `from`"
      :narrow_crunch_hours(crunch, usual) =>
        "`crunch_outer_hours`, {crunch}, must take in all of `outer_hours`, {usual}, "
          + "on the crunch date itself"
      :likely_slip(date, span) =>
        "{date} has {span}, which lasts over 12 hours and ends after the outer hours; "
          + "if that's true, split it at midnight, as {clock_text(span.start)}-24:00 "
          + "and +00:00-{clock_text(span.end)}"
      :worked_twice(eve, date, span) => "{span} on {date} is also worked in the night of {eve}"
    }
  }
}

// Fails with the first `Mistake`.
pub fn Timesheet.check(self) {
  claim succeeds == rules.has_no_mistake(self)

  @check_opening_date()  // A wrong `from` can make the entries and the lots look wrong too.
  @check_entry_dates()
  @check_opening_lots()
  @check_crunch_hours()
  @check_slips()  // A slip can cause an overlap, so it's named first.
  @check_overlaps()
}

fn Timesheet.check_opening_date(self) {
  claim succeeds == rules.opens_on_the_eve(self)

  if @opening.as_of is some(as_of) and as_of.plus_days(1) != @from {
    fail Mistake.opening_of_wrong_day(as_of, @from)
  }
}

fn Timesheet.check_entry_dates(self) {
  claim succeeds == rules.has_entries_in_range(self)

  for date, entry in @days {
    if date < @from { fail Mistake.entry_before_start(date) }
    if date > @through and not entry.worked.is_empty() { fail Mistake.work_after_end(date) }
  }
}

fn Timesheet.check_opening_lots(self) {
  claim succeeds == rules.can_open_on(@from, @opening.lots)

  var earned = Set<Date>()
  for at, lot in @opening.lots {
    invariant every date: Date {
      count_earned(@opening.lots[..at], date) == Int(earned.has(date))
    }

    if earned.has(lot.earned) { fail Mistake.opening_lot_repeated(lot.earned) }
    earned.add(lot.earned)
  }

  for lot in @opening.lots {
    if lot.expires < @from { fail Mistake.opening_lot_expired(lot) }
    if lot.earned >= @from { fail Mistake.opening_lot_too_new(lot) }
  }
}

fn Timesheet.check_crunch_hours(self) {
  claim succeeds == rules.has_wider_crunch_hours(@policy)

  usual = @policy.outer_hours
  if @policy.crunch_outer_hours is some(hours) and not all_within(hours, [usual]) {
    fail Mistake.narrow_crunch_hours(hours, usual)
  }
}

fn Timesheet.check_slips(self) {
  claim succeeds == rules.has_no_slip(self)

  for date, entry in @days {
    outer_hours = @policy.outer_hours_on(@crunch_dates.has(date))
    for span in entry.worked {
      if is_likely_slip(span, outer_hours) { fail Mistake.likely_slip(date, span) }
    }
  }
}

// Typing 05:30 for 17:30 puts a span's end on the next morning, which makes it this much too long.
const half_a_day = 12 * 60

// So a night that lasts longer than that is only believed if the outer hours last until it ends.
fn is_likely_slip(span: Span, outer_hours: OwnDateSpan) -> Bool {
  span.runs_past_midnight()
    and span.minutes() > half_a_day
    and span.end_number() > outer_hours.end_number()
}

fn Timesheet.check_overlaps(self) {
  claim succeeds == rules.has_each_minute_once(self)

  proof rules.only_neighbors_overlap(self)
  for eve, entry in @days { @check_night(eve, entry.worked) }
}

fn Timesheet.check_night(self, eve: Date, worked: [Span]) {
  proved require worked == worked_on(self, eve)
  claim fails == rules.is_night_repeated(self, eve)

  night = past_midnight(worked)
  if night.is_empty() { return }
  date = eve.plus_days(1) else return
  repeated = parts_in_both(night, @entry(date).worked)
  if repeated.first() is some(span) {
    prove covers(repeated, start_number_of(span))
    fail Mistake.worked_twice(eve, date, span)
  }
}
