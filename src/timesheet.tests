import ./helpers { lot_of, on, sheet_for, span_of, spans_of }

const source = `
  {
    "tester": "Mina", "from": "2027-03-01", "through": "2027-03-31",
    "policy": {
      "week": {"monday": {"target": 480, "core": ["10:00-16:00"]}},
      "outer_hours": "07:00-20:00", "carryover_cap": 600, "crunch_lasts_days": 30
    },
    "opening": {"ordinary": -5, "lots": [{"earned": "2027-01-01", "expires": "2027-03-09", "minutes": 90}]},
    "crunch_dates": ["2027-03-01"],
    "days": {"2027-03-01": {"worked": ["09:00-19:00"]}, "2027-03-08": {"day_off": true}}
  }
  `

test "a timesheet is read from JSON" {
  sheet = Timesheet.from_json(source)
  expect sheet.opening == Opening { ordinary: -5, lots: [lot_of(90, "03-09")] }
  expect sheet.workday(on("03-01")) == Workday {
    target: 480,
    core: spans_of("10:00-16:00"),
    outer_hours: span_of("07:00-20:00"),
    is_crunch: true,
    worked: spans_of("09:00-19:00"),
    off: [],
  }

  expect sheet.workday(on("03-08")).off == [whole_day]
}

test "wrong names, repeated dates and numbers out of range are refused" {
  (right, wrong) = each(
    ("worked", "wroked"),
    ("2027-03-08", "2027-03-01"),
    ("2027-03-31", "2027-02-28"),
    ("2027-03-09", "2026-12-31"),
    ("480", "1441"),
    ("600", "-1"),
    (": 90", ": 0"),
    (": 30", ": -1"),
    ("-5", "-9223372036854775808"),
  )
  expect Timesheet.from_json(source.replace(right, wrong)) fails json.Error { .. }
}

test "each weekday has its own duty" {
  var sheet = sheet_for("03-01", "03-07")
  sheet.policy.week = Week {
    monday: Duty { target: 1 },
    tuesday: Duty { target: 2 },
    wednesday: Duty { target: 3 },
    thursday: Duty { target: 4 },
    friday: Duty { target: 5 },
    saturday: Duty { target: 6 },
    sunday: Duty { target: 7 },
  }

  for date in sheet.from.through(sheet.through) { expect sheet.workday(date).target == date.day }
}

test "a holiday has no target and no core hours" {
  var sheet = sheet_for("03-01", "03-07")
  sheet.days[on("03-02")] = Entry { duty: Duty { target: 0 } }
  holiday = sheet.workday(on("03-02"))
  expect holiday.target == 0 and holiday.core.is_empty()
}

test "a date's own duty brings its own core hours, on a weekday or a weekend" {
  var sheet = sheet_for("03-01", "03-07")
  date = on(each("03-02", "03-06"))
  sheet.days[date] = Entry { duty: Duty { target: 240, core: spans_of("08:00-09:00") } }
  expect sheet.workday(date).target == 240 and sheet.workday(date).core == spans_of("08:00-09:00")
}

test "crunch dates may have wider outer hours" {
  var sheet = sheet_for("03-01", "03-07")
  sheet.policy.crunch_outer_hours = whole_day
  sheet.crunch_dates.add(on("03-02"))
  expect sheet.workday(on("03-01")).outer_hours == span_of("07:00-20:00")
  expect sheet.workday(on("03-02")).outer_hours == whole_day
}

const wrong_entries: List<Text> = [
  `null`,
  `{"wroked": []}`,
  `{"worked": ["09:00-10:00", "13:00-13:00"]}`,
  `{"off": ["09:00-10:00", "13:00-12:00"]}`,
  `{"duty": {"target": 0, "core": ["13:00-12:00"]}}`,
  `{"worked": ["\ud800"]}`,
  `{"off": "09:00-10:00"}`,
  `{"duty": {"target": 0, "core": ["+01:00-02:00"]}}`,
  `{"day_off": 1}`,
  `{"duty": {}}`,
  `{"duty": {"target": 1441}}`,
  `{"duty": {"target": 0, "core": ["noon"]}}`,
  `{"duty": {"target": 0, "croe": []}}`,
  `{"paid": -1}`,
  `{"paid": 1, "paid": 1}`,
]

test "whatever is wrong in an entry, the error has that date, no other, and the reason" (
  date: Date,
  others: Set<Date>,
  position: u8,
  is_on_one_line: Bool,
) {
  sound = others.filter(other => other != date).keys()
  for wrong in wrong_entries {
    var entries = sound.map(other => "\"{other}\": \{}")
    entries.insert(Int(position) % (entries.size + 1), "\"{date}\": {wrong}")
    lines = "{source.cut_text(`"days"`).0}\"days\": \{{entries.join(",\n")}}}"
    text = if is_on_one_line { lines.replace("\n", " ") } else { lines }
    expect Timesheet.from_json(text) fails json.Error(e)
      and "{e}".contains("{date}")
      and not sound.any(other => "{e}".contains("{other}"))
      and "{e}".ends_with(e.reason)
  }
}

test "only worked spans and the crunch outer hours may end on the next morning" {
  night = each("22:00-03:00", "22:00-00:00")
  crunch_hours = "\"crunch_outer_hours\": \"{night}\", \"outer_hours\""
  text = source.replace("09:00-19:00", night).replace(`"outer_hours"`, crunch_hours)
  day = Timesheet.from_json(text).workday(on("03-01"))
  expect day.worked == spans_of(night) and day.outer_hours == span_of(night)

  for wrong in [
    source.replace("10:00-16:00", night),
    source.replace("07:00-20:00", night),
    source.replace(`"day_off"`, "\"off\": [\"{night}\"], \"day_off\""),
  ] {
    expect Timesheet.from_json(wrong) fails json.Error { .. }
  }
}
