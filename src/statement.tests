import server/scenarios
import ./bank { Overdrawn }
import ./helpers { lot_of, on, sheet_for, spans_of, work_weekdays }
import ./main { printed_rows, with_tool }
import ./mina { mina }
import ./timesheet { Entry, Opening }

test "a release month and the month after it" {
  var sheet = sheet_for("03-01", "04-09")
  sheet.opening = Opening { ordinary: 550, lots: [lot_of(45, "03-02")] }
  work_weekdays(edit sheet, "09:00-17:00")
  sheet.crunch_dates = Set.of([on("03-05"), on("03-06")])
  sheet.days[on("03-04")] = Entry { worked: spans_of("09:00-19:00") }
  sheet.days[on("03-05")] = Entry { worked: spans_of("09:00-20:00") }
  sheet.days[on("03-06")] = Entry { worked: spans_of("09:00-19:00") }
  sheet.days[on("03-13")] = Entry { paid: 30 }
  sheet.days[on("04-02")] = Entry { day_off: true }

  months = statements(sheet)
  expect months.map(month => (month.from, month.through))
    == [(on("03-01"), on("03-31")), (on("04-01"), on("04-09"))]
  expect months[0].totals == Totals {
    earned_ordinary: 120,
    earned_crunch: 780,
    used: 0,
    paid: 30,
    expired: 45,
    over_cap: 40,
  }

  expect months[0].closing == Bank(600, [
    Lot { earned: on("03-05"), expires: on("04-04"), minutes: 180 },
    Lot { earned: on("03-06"), expires: on("04-05"), minutes: 600 },
  ])
  expect (months[1].totals.used, months[1].totals.expired) == (480, 300)
  expect months[1].closing == Bank(600, [])
}

test "a lot can be used on the day that it expires" {
  var sheet = sheet_for("03-01", "03-01")
  sheet.opening.lots = [lot_of(500, "03-01")]
  sheet.days[on("03-01")] = Entry { day_off: true }
  month = statements(sheet)[0]
  expect (month.totals.used, month.totals.expired, month.closing.total()) == (480, 20, 0)
}

test "a working day with no entry is an absence" {
  line = statements(sheet_for("03-01", "03-01"))[0].lines[0]
  expect line.balance == -480
  expect line.attendance.missed_core == spans_of("10:00-12:00 14:00-16:00")
}

test "time off that's made up on the same day uses nothing" with scenarios {
  entry = `{"worked": ["07:00-13:00", "17:30-19:30"], "off": ["13:00-17:30"]}`
  with_tool(() => {
    rows = printed_rows("statement", mina.with_entry("03-16", entry))
    expect rows.has("Tue 2027-03-16 8:00 8:00 29:20")
    expect rows.has("Closing balance 27:20")
  })
}

test "a payout may include that day's work, and no more" {
  var sheet = sheet_for("03-01", "03-01")
  sheet.days[on("03-01")] = Entry { worked: spans_of("09:00-18:00"), paid: 60 }
  expect statements(sheet)[0].closing.total() == 0
  sheet.days[on("03-01")].paid = 61
  expect statements(sheet) fails Overdrawn { requested: 61, balance: 60, .. }
}

test "the cap applies on February 29 in a leap year, and not on the day before" {
  leap_day = Date { year: 2028, month: 2, day: 29 }
  var sheet = sheet_for("03-01", "03-01")
  sheet = Timesheet { ..sheet, from: leap_day.with_day(28), through: leap_day }
  sheet.opening.ordinary = 700
  work_weekdays(edit sheet, "09:00-17:00")
  expect statements(sheet)[0].lines.map(line => line.forfeit.over_cap) == [0, 100]
}

test "the calendar's last day has a statement, but a lot can't outlast it" {
  last = Date { year: 9999, month: 12, day: 31 }
  var sheet = Timesheet { ..sheet_for("03-01", "03-01"), from: last, through: last }
  work_weekdays(edit sheet, "09:00-18:00")
  expect statements(sheet)[0].closing.total() == 60
  sheet.crunch_dates.add(last)
  expect statements(sheet) fails ExpiryOutOfRange { .. }
}

test "a statement in JSON isn't read back if it's misdated, or doesn't add up" {
  written = json.encode(statements(mina.sheet())[0])
  misdated = written.replace(`"as_of":"2027-03-17"`, `"as_of":"2027-03-16"`)
  expect json.decode<Statement>(misdated) fails json.Error(e)
    and e.reason == "its closing balance must be as of its last day"
  less_used = written.replace(`"used":690`, `"used":689`)
  expect json.decode<Statement>(less_used) fails json.Error { .. }
}
