// Which timesheets are refused as mistaken, and for which mistake. Likely slips and minutes under
// two dates are tested in nights.tests.
import json
import time { Date }
import server/scenarios
import ./bank { Lot }
import ./helpers { after, lot_of, on, sheet_for, spans_of }
import ./main { expect_mistake, printed_rows, refused, run_on, with_tool }
import ./mina { mina }
import ./statement { statements }
import ./timesheet { Entry, Mistake, Opening, Timesheet }

test "of six mistakes the first is named, and then the next as each is undone" with scenarios {
  payout = mina.with_payout(9999)
  overlap = payout.with_work("03-02", "08:30-12:30 22:00-09:30")
  slip = overlap.with_work("03-12", "13:00-05:00")
  narrow = slip.with_crunch_hours("08:00-24:00")
  early = narrow.with_entry("02-26", `{}`)
  misdated = early.with_as_of("02-27")
  with_tool(() => {
    expect_mistake(
      misdated,
      "`opening` is as of 2027-02-27, which isn't the day before `from`, 2027-03-01",
    )
    expect_mistake(early, "2027-02-26 has an entry, but is before `from`")
    expect_mistake(
      narrow,
      "`crunch_outer_hours`, 08:00-24:00, must take in all of `outer_hours`, 07:00-20:00, "
        + "on the crunch date itself",
    )
    expect_mistake(
      slip,
      "2027-03-12 has 13:00-05:00, which lasts over 12 hours and ends after the outer hours; "
        + "if that's true, split it at midnight, as 13:00-24:00 and +00:00-05:00",
    )
    expect_mistake(overlap, "09:00-09:30 on 2027-03-03 is also worked in the night of 2027-03-02")
    expect run_on("statement", payout)
      == refused("can't pay 9999 minutes on 2027-03-17, when the balance is 1550")
  })
}

test "an opening balance of the wrong day is named ahead of its lots, even at the calendar's ends" {
  (as_of, from) = each(
    (on("02-26"), on("03-01")),
    (Date { year: 9999, month: 12, day: 31 }, Date { year: 9999, month: 12, day: 31 }),
    (Date { year: 0, month: 1, day: 1 }, Date { year: 0, month: 1, day: 1 }),
  )
  opening = Opening { lots: [lot_of(5, "02-28")], as_of }
  sheet = Timesheet { ..sheet_for("03-01", "03-01"), from, through: from, opening }
  expect sheet.check() fails mistake and mistake == :opening_of_wrong_day(as_of, from)
}

test "a record that wouldn't be counted is refused" {
  var sheet = sheet_for("03-01", "03-07")
  sheet.days[on("03-08")] = Entry { day_off: true }
  sheet.check()
  sheet.days[on("03-08")] = Entry { worked: spans_of("09:00-17:00") }
  expect sheet.check() fails :work_after_end(_)
  sheet.days = Map.of_pairs([(on("02-28"), Entry {})])
  expect sheet.check() fails :entry_before_start(_)
}

test "an opening lot was earned before the first day, and lasts until then" {
  var sheet = sheet_for("03-01", "03-07")
  sheet.opening.lots = [lot_of(5, "03-01")]
  sheet.check()
  sheet.opening.lots = [lot_of(5, "02-28")]
  expect sheet.check() fails :opening_lot_expired(_)
  sheet.opening.lots = [Lot { earned: on("03-01"), expires: on("04-01"), minutes: 5 }]
  expect sheet.check() fails :opening_lot_too_new(_)
}

test "a repeated opening lot is named as that, even if it has expired" {
  var sheet = sheet_for("03-01", "03-07")
  sheet.opening.lots = [lot_of(5, "02-28"), lot_of(6, "03-01")]
  expect sheet.check() fails :opening_lot_repeated(date) and date == on("01-01")
}

test "two opening lots that were earned on one date are refused" with scenarios {
  own = Lot { earned: on("02-03"), expires: on("03-05"), minutes: 45 }
  second = Lot { ..own, expires: on("03-31"), minutes: 60 }
  pasted = mina.with_field("lots", json.encode([own, second]))
  redated = mina.with_field("lots", json.encode([own, Lot { ..second, earned: on("02-04") }]))
  expect statements(redated.sheet())[0].opening.total() == 10 * 60 + 45
  with_tool(() => {
    expect run_on(each("statement", "suggest"), pasted)
      == refused("two opening lots were earned on 2027-02-03, but a date earns one at most")
  })
}

test "opening lots are refused just when two share a date, whatever their amounts and expiry" (
  lots: List<(u8, u8, u8)>,
  ordinary: i16,
) {
  var sheet = sheet_for("03-01", "03-01")
  sheet.opening.ordinary = ordinary
  sheet.opening.lots = lots.map(((age, days_left, minutes)) => Lot {
    earned: after(sheet.from, -1 - Int(age) % 20),
    expires: after(sheet.from, days_left),
    minutes: Int(minutes) + 1,
  })

  dates = sheet.opening.lots.map(lot => lot.earned)
  repeated = dates.filter(date => dates.count(other => other == date) > 1)
  _ = statements(sheet) catch Mistake(mistake) {
    expect repeated.any(date => "{mistake}".contains("{date}"))
    return
  }

  expect repeated.is_empty()
}

test "crunch outer hours that leave out any of the usual ones are refused" with scenarios {
  (crunch, usual) = each(
    ("20:00-04:00", "07:00-20:00"),
    ("07:01-24:00", "07:00-20:00"),
    ("07:00-19:59", "07:00-20:00"),
    ("07:00-04:00", "00:00-24:00"),
  )
  input = mina.with_outer_hours(usual).with_crunch_hours(crunch)
  message = "`crunch_outer_hours`, {crunch}, must take in all of `outer_hours`, {usual}, "
    + "on the crunch date itself"
  with_tool(() => expect_mistake(input, message))

  unapproved = Timesheet { ..input.sheet(), crunch_dates: Set() }
  expect statements(unapproved) fails Mistake(mistake) and "{mistake}" == message
}

test "crunch outer hours may be the usual ones, or wider" with scenarios {
  (crunch, closing) = each(("07:00-20:00", "13:20"), ("06:00-05:00", "23:50"))
  with_tool(() => {
    expect printed_rows("statement", mina.with_crunch_hours(crunch))
      .has("Closing balance {closing}")
  })
}
