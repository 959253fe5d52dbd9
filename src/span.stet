// Stretches of time that are written under a date, such as 09:00-12:30, or the night 13:00-03:00.
// A span holds clock times, `start` and `end`, which begin again at midnight. Its arithmetic uses
// minute numbers, which count on from the start of that date, so 03:00 on the next morning is 1620.

pub const minutes_per_day = 24 * 60

// Minutes since midnight, by the clock on the wall.
pub type ClockTime = Int where 0 <= it <= minutes_per_day

// Includes the minute that begins at `start`, but not the one that begins at `end`. A night has
// an `end` that's earlier on the clock, and ends on the next morning. If `is_next_day`, which is
// written as in +00:30-03:00, both times are on the next date's clock.
pub data Span { start: ClockTime, end: ClockTime, is_next_day: Bool = false }
  where start < end or end < start < minutes_per_day and not is_next_day

// Any span without a +. It starts on the date that it's written under, and may be a night.
pub type OwnDateSpan = Span where not it.is_next_day, "can't have a +, which is only for `worked`"

// A span that ends on that date too, so its clock times are also its minute numbers.
pub type DaySpan = OwnDateSpan
  where it.start < it.end, "must be a span within one day, such as 09:00-17:30 or 22:00-24:00"

// Each of these is a DaySpan. The conditions are repeated on the list so that an error names the
// whole field, such as `off`, and looks for a + in all of its spans first. With a List<DaySpan> it
// would name the first wrong item.
pub type DaySpans = List<Span>
  where it.all(span => not span.is_next_day), "can't have a +, which is only for `worked`",
    it.all(span => span.start < span.end),
    "must be spans within one day, such as 09:00-17:30 or 22:00-24:00"

pub const whole_day = Span { start: 0, end: minutes_per_day }

fn Span.is_night(self) -> Bool { @end < @start }

// The number of the span's first minute.
fn Span.start_number(self) -> Int {
  if @is_next_day { @start + minutes_per_day } else { @start }
}

// The number of the first minute after the span.
pub fn Span.end_number(self) -> Int {
  if @is_night() or @is_next_day { @end + minutes_per_day } else { @end }
}

pub fn Span.minutes(self) -> Int { @end_number() - @start_number() }

// 22:00-00:00 is written as a night, but stops at midnight. A + span doesn't start before it.
pub fn Span.runs_past_midnight(self) -> Bool { @is_night() and @end > 0 }

pub Span is Shown {
  fn text(self) -> Text {
    sign = if @is_next_day { "+" } else { "" }
    "{sign}{clock_text(@start)}-{clock_text(@end)}"
  }
}

pub Span is FromText {
  misfit = "must be a span such as 09:00-17:30 or 22:00-24:00, or 22:00-03:00 for a night's work, "
    + "or +00:30-03:00 for its part after midnight"

  fn read(text: Str) -> Span? {
    is_next_day = text.starts_with("+")
    (first, second) = text.trim_prefix("+").cut('-')
    start = try read_clock(first)
    end = try read_clock(try second)
    is_night = end < start < minutes_per_day and not is_next_day
    if start < end or is_night { Span { start, end, is_next_day } } else { none }
  }
}

pub fn clock_text(at: ClockTime) -> Text { "{(at / 60).zero_pad(2)}:{(at % 60).zero_pad(2)}" }

fn read_clock(text: Str) -> ClockTime? {
  (hour_digits, some(minute_digits)) = text.cut(':') else return none
  if hour_digits.size > 2 or minute_digits.size != 2 { return none }
  hour = try hour_digits.parse_digits(10)
  minute = try minute_digits.parse_digits(10)
  if hour > 24 or minute > 59 { return none }
  ClockTime.of(hour * 60 + minute)
}

// Claims use these in place of the code's `start_number` and `end_number`.
pub spec fn start_number_of(span: Span) -> Int { span.start + 24 * 60 * Int(span.is_next_day) }

pub spec fn end_number_of(span: Span) -> Int {
  if span.start < span.end {
    start_number_of(span) + span.end - span.start
  } else {
    24 * 60 + span.end
  }
}

pub spec fn covers(spans: [Span], minute: Int) -> Bool {
  any span in spans { start_number_of(span) <= minute < end_number_of(span) }
}

// The spans are in order, and no two share a minute.
pub spec fn are_apart(spans: [Span]) -> Bool {
  every later in 0..spans.size {
    every sooner in 0..later {
      end_number_of(spans[sooner]) <= start_number_of(spans[later])
    }
  }
}

// How many of the minutes numbered from `first` up to `limit` are in at least one of the spans.
pub spec fn covered_count(spans: [Span], first: Int, limit: Int) -> Int {
  claim 0 <= result <= max(limit - first, 0)
  decreases max(limit - first, 0)

  if limit <= first { return 0 }
  covered_count(spans, first, limit - 1) + if covers(spans, limit - 1) { 1 } else { 0 }
}

// Returns the parts of `period` that no span covers, in order. The spans may be in any order, and
// may overlap.
pub fn gaps(period: DaySpan, spans: [Span]) -> List<Span> {
  claim every minute: Int {
    covers(result, minute) == (period.start <= minute < period.end and not covers(spans, minute))
  }

  claim are_apart(result)
  claim result.sum(gap => gap.minutes())
    == period.minutes() - covered_count(spans, period.start, period.end)

  sorted = spans.sorted_by(span => span.start_number())
  var found = List<Span>(), reached = period.start
  for at, span in sorted {
    invariant every done in sorted[..at] { min(end_number_of(done), period.end) <= reached }
    invariant every minute: Int {
      covers(found, minute) == (period.start <= minute < reached and not covers(spans, minute))
    }

    invariant found.sum(gap => gap.minutes())
      == reached - period.start - covered_count(spans, period.start, reached)

    gap_end = max(reached, min(span.start_number(), period.end))
    span_end = max(reached, min(span.end_number(), period.end))

    // The gap adds no covered minutes, and the span then adds each of its own.
    proof count_of_gap(spans, period.start, reached, gap_end)
    proof count_of_run(spans, period.start, gap_end, span_end)
    if reached < gap_end { found.push(Span { start: reached, end: gap_end }) }
    reached = span_end
  }

  proof count_of_gap(spans, period.start, reached, period.end)
  if reached < period.end { found.push(Span { start: reached, end: period.end }) }
  found
}

// Returns the parts of a date, up to its midnight, that both lists cover.
pub fn parts_in_both(first: [Span], second: [Span]) -> List<Span> {
  claim every minute: Int {
    covers(result, minute)
      == (minute < 24 * 60 and covers(first, minute) and covers(second, minute))
  }

  // A minute is in both lists just when it's in the gaps of neither. Going by the gaps takes a sort
  // of each list, where comparing every pair of spans would be too slow for long ones.
  gaps(whole_day, gaps(whole_day, first) + gaps(whole_day, second))
}

// Returns what the spans cover of the next date, as that date would write it.
pub fn past_midnight(spans: [Span]) -> List<Span> {
  claim every minute in 0..24 * 60 { covers(result, minute) == covers(spans, 24 * 60 + minute) }

  spans
    .filter(span => span.end_number() > minutes_per_day)
    .map(span => Span { start: if span.is_next_day { span.start } else { 0 }, end: span.end })
}

// How many of the period's minutes the spans cover. Each counts once, however many spans it's in.
pub fn minutes_within(period: OwnDateSpan, spans: [Span]) -> Int {
  claim result == covered_count(spans, period.start, end_number_of(period))

  count_across_midnight(period.start, period.end_number(), spans)
}

// How many minutes the spans cover, on their own date and the next together.
pub fn total_minutes(spans: [Span]) -> Int { count_across_midnight(0, 2 * minutes_per_day, spans) }

// Minutes are counted from a period's gaps, and `gaps` works on one date's clock. So the part
// before midnight is counted as it is, and the rest as the next date would write it.
fn count_across_midnight(start: ClockTime, end_number: Int, spans: [Span]) -> Int {
  require start < minutes_per_day, start < end_number <= 2 * minutes_per_day
  claim result == covered_count(spans, start, end_number)

  own_date = count_within_one_day(Span { start, end: min(end_number, minutes_per_day) }, spans)
  if end_number <= minutes_per_day { return own_date }
  morning = Span { start: 0, end: end_number - minutes_per_day }
  own_date + count_within_one_day(morning, past_midnight(spans))
}

fn count_within_one_day(period: DaySpan, spans: [Span]) -> Int {
  claim result == covered_count(spans, period.start, period.end)

  if spans.is_empty() { return 0 }
  period.minutes() - gaps(period, spans).sum(gap => gap.minutes())
}

pub fn all_within(period: OwnDateSpan, spans: [Span]) -> Bool {
  claim result == every minute: Int {
    if covers(spans, minute) { period.start <= minute < end_number_of(period) }
  }

  prove every span in spans {
    covers(spans, start_number_of(span)) and covers(spans, end_number_of(span) - 1)
  }

  spans.all(
    span => period.start <= span.start_number() and span.end_number() <= period.end_number()
  )
}

proof fn count_of_gap(spans: [Span], first: Int, middle: Int, limit: Int) {
  require first <= middle <= limit, every minute in middle..limit { not covers(spans, minute) }
  claim covered_count(spans, first, limit) == covered_count(spans, first, middle)
  decreases limit - middle

  if middle < limit { count_of_gap(spans, first, middle, limit - 1) }
}

proof fn count_of_run(spans: [Span], first: Int, middle: Int, limit: Int) {
  require first <= middle <= limit, every minute in middle..limit { covers(spans, minute) }
  claim covered_count(spans, first, limit) == covered_count(spans, first, middle) + limit - middle
  decreases limit - middle

  if middle < limit { count_of_run(spans, first, middle, limit - 1) }
}
