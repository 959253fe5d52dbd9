import ./helpers { has_minute, span_of, spans_of }

test "a span is read from clock times" {
  expect Span.read("9:00-17:30") == Span { start: 540, end: 1050 }
  expect Span.read("00:00-24:00") == whole_day
  expect "{Span { start: 545, end: 1440 }}" == "09:05-24:00"
}

test "a span that ends earlier on the clock ends on the next morning" {
  expect Span.read("13:00-03:00") == Span { start: 780, end: 180 }
  expect spans_of("13:00-03:00 22:00-00:00 00:01-00:00 23:59-23:58").map(span => span.minutes())
    == [840, 120, 1439, 1439]
}

test "a span that begins with + has both its times on the next date" {
  expect Span.read("+00:30-03:00") == Span { start: 30, end: 180, is_next_day: true }
  expect spans_of("+0:30-03:00 +00:00-24:00").map(span => span.minutes()) == [150, 1440]
  expect past_midnight(spans_of("09:00-00:00 13:00-00:15 +00:30-03:00"))
    == spans_of("00:00-00:15 00:30-03:00")
}

test "a span that is malformed or empty, or starts at 24:00, is refused" {
  text = each(
    "",
    "09:00",
    "9-17",
    "09:0-10:00",
    "09:60-11:00",
    "++9:00-10:00",
    "9:00-+10:00",
    "+03:00-01:00",
    "+01:00-01:00",
    "+22:00-00:00",
    "+24:00-24:00",
    ":00-10:00",
    "09:00-09:00",
    "00:00-00:00",
    "24:00-00:00",
    "24:00-03:00",
    "24:00-24:00",
    "22:00-24:01",
    "22:00-26:00",
  )
  expect Span.read(text) is none
}

test "a span reads back from its text" (span: Span) { expect Span.read("{span}") == span }

test "spans may overlap, touch, nest and come in any order" {
  period = span_of("08:00-18:00")
  spans = spans_of("17:00-23:00 09:00-12:00 10:00-11:00 12:00-13:00 09:00-12:00 05:00-06:00")
  expect gaps(period, spans) == spans_of("08:00-09:00 13:00-17:00")
  expect minutes_within(period, spans) == 300
  expect gaps(period, []) == [period]
}

test "gaps agree with a look at every minute" (period: DaySpan, spans: List<Span>) {
  found = gaps(period, spans)
  var covered = 0
  for minute in 0..1440 {
    is_inside = period.start <= minute < period.end
    is_covered = has_minute(spans, minute)
    if is_inside and is_covered { covered += 1 }
    expect found.count(gap => gap.start <= minute < gap.end)
      == if is_inside and not is_covered { 1 } else { 0 }
  }

  expect minutes_within(period, spans) == covered
}

test "a period that may be a night agrees with a look at every minute" (
  period: OwnDateSpan,
  spans: List<Span>,
) {
  var inside = 0, outside = 0
  for minute in 0..2880 {
    if not has_minute(spans, minute) { continue }
    if has_minute([period], minute) { inside += 1 } else { outside += 1 }
  }

  expect minutes_within(period, spans) == inside
  expect all_within(period, spans) == (outside == 0)
}
