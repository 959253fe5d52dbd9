// Stretches of time that start on a date, such as 09:00-12:30, or the night 13:00-03:00. Minutes
// are numbered from the start of that date, so those of the next morning begin at 1440.

pub const minutes_per_day = 24 * 60

// Minutes since midnight, by the clock on the wall.
pub type ClockTime = Int where 0 <= it <= minutes_per_day

// Includes the minute that begins at `start`, but not the one that begins at `end`. A night has
// an `end` that's earlier on the clock, and ends on the next morning. If `is_next_day`, which is
// written as in +00:30-03:00, both times are on the next date's clock.
pub data Span { start: ClockTime, end: ClockTime, is_next_day: Bool = false }
  where start < end or end < start < minutes_per_day and not is_next_day

pub type OuterHours = Span where not it.is_next_day, "can't have a +, which is only for `worked`"

pub type DaySpan = OuterHours
  where it.start < it.end, "must be a span within one day, such as 09:00-17:30 or 22:00-24:00"

pub type DaySpans = List<Span>
  where it.all(span => not span.is_next_day), "can't have a +, which is only for `worked`",
    it.all(span => span.start < span.end),
    "must be spans within one day, such as 09:00-17:30 or 22:00-24:00"

pub const whole_day = Span { start: 0, end: minutes_per_day }

fn Span.is_night(self) -> Bool { @end < @start }

// The number of the span's first minute.
fn Span.begin(self) -> Int {
  if @is_next_day { @start + minutes_per_day } else { @start }
}

// The number of the first minute after the span.
fn Span.finish(self) -> Int {
  if @is_night() or @is_next_day { @end + minutes_per_day } else { @end }
}

pub fn Span.minutes(self) -> Int { @finish() - @begin() }

// An afternoon's end that's typed as the morning's makes a night of more than 12 hours.
pub fn Span.is_likely_slip(self, outer_hours: OuterHours) -> Bool {
  @is_night() and @end > 0 and @minutes() > 12 * 60 and @finish() > outer_hours.finish()
}

pub Span is Shown {
  fn text(self) -> Text {
    sign = if @is_next_day { "+" } else { "" }
    "{sign}{clock_text(@start)}-{clock_text(@end)}"
  }
}

pub Span is FromText {
  misfit = "must be a span such as 09:00-17:30 or 22:00-24:00, or 22:00-03:00 for a night's work, "
    + "or +00:30-03:00 for its part after midnight"

  fn read(text: Str) -> Span? {
    is_next_day = text.starts_with("+")
    (first, second) = text.trim_prefix("+").cut('-')
    start = try read_clock(first)
    end = try read_clock(try second)
    is_night = end < start < minutes_per_day and not is_next_day
    if start < end or is_night { Span { start, end, is_next_day } } else { none }
  }
}

pub fn clock_text(at: ClockTime) -> Text { "{(at / 60).zero_pad(2)}:{(at % 60).zero_pad(2)}" }

fn read_clock(text: Str) -> ClockTime? {
  (hour_digits, some(minute_digits)) = text.cut(':') else return none
  if hour_digits.size > 2 or minute_digits.size != 2 { return none }
  hour = try hour_digits.parse_digits(10)
  minute = try minute_digits.parse_digits(10)
  if hour > 24 or minute > 59 { return none }
  ClockTime.of(hour * 60 + minute)
}

// Claims use these in place of the code's `begin` and `finish`.
pub spec fn start_of(span: Span) -> Int { span.start + 24 * 60 * Int(span.is_next_day) }

pub spec fn end_of(span: Span) -> Int {
  if span.start < span.end { start_of(span) + span.end - span.start } else { 24 * 60 + span.end }
}

pub spec fn covers(spans: [Span], minute: Int) -> Bool {
  any span in spans { start_of(span) <= minute < end_of(span) }
}

// The spans are in order, and no two share a minute.
pub spec fn are_apart(spans: [Span]) -> Bool {
  every later in 0..spans.size {
    every sooner in 0..later { end_of(spans[sooner]) <= start_of(spans[later]) }
  }
}

// How many of the minutes from `start` up to `end` are in at least one of the spans.
pub spec fn covered_count(spans: [Span], start: Int, end: Int) -> Int {
  claim 0 <= result <= max(end - start, 0)
  decreases max(end - start, 0)

  if end <= start { return 0 }
  covered_count(spans, start, end - 1) + if covers(spans, end - 1) { 1 } else { 0 }
}

// Returns the parts of `period` that no span covers, in order. The spans may be in any order, and
// may overlap.
pub fn gaps(period: DaySpan, spans: [Span]) -> List<Span> {
  claim every minute: Int {
    covers(result, minute) == (period.start <= minute < period.end and not covers(spans, minute))
  }

  claim are_apart(result)
  claim result.sum(gap => gap.minutes())
    == period.minutes() - covered_count(spans, period.start, period.end)

  sorted = spans.sorted_by(span => span.begin())
  var found = List<Span>(), reached = period.start
  for at, span in sorted {
    invariant every done in sorted[..at] { min(end_of(done), period.end) <= reached }
    invariant every minute: Int {
      covers(found, minute) == (period.start <= minute < reached and not covers(spans, minute))
    }

    invariant found.sum(gap => gap.minutes())
      == reached - period.start - covered_count(spans, period.start, reached)

    gap_end = max(reached, min(span.begin(), period.end))
    span_end = max(reached, min(span.finish(), period.end))

    // The gap adds no covered minutes, and the span then adds each of its own.
    proof count_of_gap(spans, period.start, reached, gap_end)
    proof count_of_run(spans, period.start, gap_end, span_end)
    if reached < gap_end { found.push(Span { start: reached, end: gap_end }) }
    reached = span_end
  }

  proof count_of_gap(spans, period.start, reached, period.end)
  if reached < period.end { found.push(Span { start: reached, end: period.end }) }
  found
}

// Returns the parts of a date, up to its midnight, that both lists cover.
pub fn overlaps(first: [Span], second: [Span]) -> List<Span> {
  claim every minute: Int {
    covers(result, minute)
      == (minute < 24 * 60 and covers(first, minute) and covers(second, minute))
  }

  gaps(whole_day, gaps(whole_day, first) + gaps(whole_day, second))
}

// Returns what the spans cover of the next date, as that date would write it.
pub fn past_midnight(spans: [Span]) -> List<Span> {
  claim every minute in 0..24 * 60 { covers(result, minute) == covers(spans, 24 * 60 + minute) }

  spans
    .filter(span => span.finish() > minutes_per_day)
    .map(span => Span { start: if span.is_next_day { span.start } else { 0 }, end: span.end })
}

// Counts a minute once, however many spans it's in.
pub fn minutes_within(period: OuterHours, spans: [Span]) -> Int {
  claim result == covered_count(spans, period.start, end_of(period))

  minutes_between(period.start, period.finish(), spans)
}

pub fn minutes_covered(spans: [Span]) -> Int { minutes_between(0, 2 * minutes_per_day, spans) }

fn minutes_between(start: ClockTime, end: Int, spans: [Span]) -> Int {
  require start < minutes_per_day, start < end <= 2 * minutes_per_day
  claim result == covered_count(spans, start, end)

  same_day = minutes_by_day(Span { start, end: min(end, minutes_per_day) }, spans)
  if end <= minutes_per_day { return same_day }
  same_day + minutes_by_day(Span { start: 0, end: end - minutes_per_day }, past_midnight(spans))
}

fn minutes_by_day(period: DaySpan, spans: [Span]) -> Int {
  claim result == covered_count(spans, period.start, period.end)

  if spans.is_empty() { return 0 }
  period.minutes() - gaps(period, spans).sum(gap => gap.minutes())
}

pub fn all_within(period: OuterHours, spans: [Span]) -> Bool {
  claim result == every minute: Int {
    if covers(spans, minute) { period.start <= minute < end_of(period) }
  }

  prove every span in spans {
    covers(spans, start_of(span)) and covers(spans, end_of(span) - 1)
  }

  spans.all(span => period.start <= span.begin() and span.finish() <= period.finish())
}

proof fn count_of_gap(spans: [Span], start: Int, middle: Int, end: Int) {
  require start <= middle <= end, every minute in middle..end { not covers(spans, minute) }
  claim covered_count(spans, start, end) == covered_count(spans, start, middle)
  decreases end - middle

  if middle < end { count_of_gap(spans, start, middle, end - 1) }
}

proof fn count_of_run(spans: [Span], start: Int, middle: Int, end: Int) {
  require start <= middle <= end, every minute in middle..end { covers(spans, minute) }
  claim covered_count(spans, start, end) == covered_count(spans, start, middle) + end - middle
  decreases end - middle

  if middle < end { count_of_run(spans, start, middle, end - 1) }
}
