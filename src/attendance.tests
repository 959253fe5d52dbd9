import ./helpers { span_of, spans_of }

fn workday(worked: Str) -> Workday {
  Workday {
    target: 480,
    core: spans_of("10:00-12:00 14:00-16:00"),
    outer_hours: span_of("07:00-20:00"),
    is_crunch: false,
    worked: spans_of(worked),
    off: [],
  }
}

test "only work within the outer hours earns credit" {
  expect assess(workday("06:30-12:00 13:00-21:00")) == Attendance {
    credited: 720,
    uncredited: 90,
    earned_ordinary: 240,
    earned_crunch: 0,
    used: 0,
    missed_core: [],
  }
}

test "a crunch date meets its target before it earns crunch credit" {
  long = assess(Workday { ..workday("09:00-19:00"), is_crunch: true })
  expect (long.earned_ordinary, long.earned_crunch, long.used) == (0, 120, 0)
  short = assess(Workday { ..workday("09:00-16:00"), is_crunch: true })
  expect (short.earned_ordinary, short.earned_crunch, short.used) == (0, 0, 60)
}

test "a long evening earns credit, and the missed core period stays missed" {
  late = assess(workday("10:45-20:00"))
  expect late.earned_ordinary == 75
  expect late.missed_core == spans_of("10:00-10:45")
}

test "approved time off excuses the core hours that it covers, and still uses credit" {
  early = assess(Workday { ..workday("08:00-12:00"), off: spans_of("15:00-18:00") })
  expect early.used == 240
  expect early.missed_core == spans_of("14:00-15:00")
}

test "core periods may overlap, and lie outside the outer hours" {
  odd = Workday { ..workday("06:00-07:00"), core: spans_of("08:00-10:00 06:00-09:00") }
  expect assess(odd).missed_core == spans_of("07:00-10:00")
}

test "a night is credited as far as the outer hours reach" {
  (outer_hours, credited) =
    each(("07:00-20:00", 420), ("07:00-00:00", 660), ("07:00-02:00", 780), ("07:00-04:00", 840))
  night = assess(Workday { ..workday("13:00-03:00"), outer_hours: span_of(outer_hours) })
  expect (night.credited, night.uncredited) == (credited, 840 - credited)
}

test "a night doesn't attend the core hours of its own date's morning" {
  expect assess(workday("15:00-14:30")).missed_core == spans_of("10:00-12:00 14:00-15:00")
}

test "nor does a + span" {
  expect assess(workday("+10:00-16:00")).missed_core == spans_of("10:00-12:00 14:00-16:00")
}

test "more than 24 hours can be outside a date's outer hours" {
  longest = assess(workday("00:00-24:00 23:59-23:58"))
  expect (longest.credited, longest.uncredited) == (13 * 60, 35 * 60 - 2)
}
