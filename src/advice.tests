import ./bank { Lot, Overdrawn, SignedMinutes }
import ./helpers { after, lot_of, on, sheet_for, span_of, spans_of, work_weekdays }
import ./mina { mina }
import ./span { minutes_within, whole_day }
import ./statement { Line }
import ./story { Plan, Story }
import ./timesheet { Duty, Entry, Opening }

// Ends on Sunday, March 7, with this balance. Each lot is given its own day of January.
fn sheet_with_balance(ordinary: SignedMinutes, lots: [Lot]) -> Timesheet {
  dated = List.filled_by(lots.size, at => Lot { ..lots[at], earned: after(on("01-01"), at) })
  Timesheet { ..sheet_for("03-07", "03-07"), opening: Opening { ordinary, lots: dated } }
}

fn whole(date: Str) -> DayOff { DayOff { date: on(date), minutes: 480, is_whole_day: true } }

fn part(date: Str, minutes: DayMinutes) -> DayOff {
  DayOff { date: on(date), minutes, is_whole_day: false }
}

fn loss(date: Str, minutes: Int) -> Loss { Loss { date: on(date), minutes } }

// ---- Losses and days off ----

test "credit that carries over needs no day off" {
  expect suggest(sheet_with_balance(each(-100, 0, 600), []))
    == Advice { uncovered_payouts: [], at_risk: [], days_off: [], still_lost: [] }
}

test "days off use the lots and the credit above the cap, and nothing else" {
  expect suggest(sheet_with_balance(700, [lot_of(500, "03-20"), lot_of(400, "05-01")])) == Advice {
    uncovered_payouts: [],
    at_risk: [loss("03-20", 500), loss("03-31", 100), loss("05-01", 400)],
    days_off: [whole("03-08"), whole("03-09"), part("03-10", 40)],
    still_lost: [],
  }
}

test "crunch dates, holidays, booked days and weekends are passed over" {
  var sheet = sheet_with_balance(0, [lot_of(1920, "03-31")])
  sheet.crunch_dates.add(on("03-08"))
  sheet.days[on("03-09")] = Entry { duty: Duty { target: 0 } }
  sheet.days[on("03-10")] = Entry { day_off: true }
  sheet.days[on("03-11")] = Entry { off: spans_of("09:00-12:00") }
  expect suggest(sheet).days_off == [part("03-11", 300), whole("03-12"), whole("03-15")]
}

test "credit that can't be used in time is reported, and later lots are still saved" {
  expect suggest(sheet_with_balance(0, [lot_of(1000, "03-09"), lot_of(60, "03-10")])) == Advice {
    uncovered_payouts: [],
    at_risk: [loss("03-09", 1000), loss("03-10", 60)],
    days_off: [whole("03-08"), whole("03-09"), part("03-10", 60)],
    still_lost: [loss("03-09", 40)],
  }
}

test "a day that's denied gets no time off, and later days save what they still can" {
  sheet = sheet_with_balance(0, [lot_of(600, "03-09"), lot_of(60, "03-31")])
  outlook = Outlook(sheet)
  var planner = Planner(outlook.days)
  for day in outlook.days { planner.decide_next(day.date != on("03-08")) }
  expect outlook.advice(planner) == Advice {
    ..suggest(sheet),
    days_off: [whole("03-09"), part("03-10", 60)],
    still_lost: [loss("03-09", 120)],
  }
}

test "the forecast can reach the calendar's last day" {
  last = Date { year: 9999, month: 12, day: 31 }
  eve = last.with_day(each(30, 31))
  var sheet = Timesheet {
    ..sheet_with_balance(700, [Lot { earned: on("01-01"), expires: last, minutes: 5 }]),
    from: eve,
    through: eve,
  }

  work_weekdays(edit sheet, "09:00-17:00")
  expect suggest(sheet).at_risk.sum(lost => lost.minutes) == if eve == last { 0 } else { 105 }
}

// ---- Booked time off ----

test "booked time off that overlaps is counted once" {
  var sheet = sheet_with_balance(0, [lot_of(600, "03-08")])
  sheet.days[on("03-08")] = Entry { off: spans_of("09:00-12:00 11:00-13:00 09:00-10:00") }
  expect suggest(sheet) == Advice {
    uncovered_payouts: [],
    at_risk: [loss("03-08", 360)],
    days_off: [part("03-08", 240)],
    still_lost: [loss("03-08", 120)],
  }
}

test "time off that's booked within that date's outer hours counts in full" {
  (date, off) = each(("03-23", "16:00-20:00"), ("03-22", "20:00-24:00"))
  expect suggest(mina.with_booking(date, off).sheet()).at_risk
    == [Loss { date: on("04-10"), minutes: 230 }, Loss { date: on("04-12"), minutes: 360 }]
}

test "credit that's set aside for a later day off or payout isn't at risk" {
  var sheet = sheet_with_balance(0, [lot_of(600, "03-31")])
  sheet.days[on("03-30")] = Entry { day_off: true }
  sheet.days[on("03-31")] = Entry { paid: 100 }
  expect suggest(sheet).days_off == [part("03-08", 20)]
  sheet.days[on("03-31")].paid = 121
  expect suggest(sheet).days_off.is_empty()
}

test "the earliest unclear booking is named, and past days and whole days off are exempt" {
  var sheet = sheet_with_balance(0, [])
  late = Entry { off: spans_of("09:00-10:00 12:00-24:00") }
  sheet.days[on("03-07")] = late
  sheet.days[on("03-08")] = Entry { ..late, day_off: true }
  sheet.days[on("03-09")] = Entry { off: spans_of("07:00-20:00") }
  _ = suggest(sheet)

  sheet.policy.crunch_outer_hours = span_of("07:00-23:00")
  sheet.crunch_dates.add(on("03-13"))
  sheet.days[on("12-01")] = late
  sheet.days[on("03-13")] = late
  expect suggest(sheet) fails UnclearBooking(refusal)
    and refusal == UnclearBooking { date: on("03-13"), outer_hours: span_of("07:00-23:00") }
}

// ---- Planned payouts ----

test "a payout meets the balance after that day's time off, and before its forfeits" {
  covered = mina.with_entry("03-25", `{"day_off": true, "paid": 950}`)
  expect suggest(covered.sheet()).uncovered_payouts.is_empty()
  too_much = mina.with_entry("03-25", `{"day_off": true, "paid": 951}`)
  expect suggest(too_much.sheet()).uncovered_payouts
    == [UncoveredPayout { date: on("03-25"), minutes: 951, balance: 950 }]

  advice = suggest(mina.with_entry("04-12", `{"paid": 960}`).sheet())
  expect advice.uncovered_payouts.is_empty()
  expect advice.at_risk
    == [Loss { date: on("04-09"), minutes: 80 }, Loss { date: on("04-10"), minutes: 390 }]
}

test "payouts after the last loss are listed by date, and the rest of the advice is the same" {
  out_of_order = mina
    .with_entry("06-01", `{"paid": 601}`)
    .with_entry("06-03", `{"paid": 0}`)
    .with_entry("06-02", `{"paid": 60}`)
  expect suggest(out_of_order.sheet()) == Advice {
    ..suggest(mina.sheet()),
    uncovered_payouts: [
      UncoveredPayout { date: on("06-01"), minutes: 601, balance: 600 },
      UncoveredPayout { date: on("06-02"), minutes: 60, balance: -1 },
    ],
  }
}

test "a payout is checked however far ahead it is, even with nothing at risk" {
  last = Date { year: 9999, month: 12, day: 31 }
  var sheet = sheet_with_balance(600, [])
  sheet.days[last] = Entry { paid: 121 }
  sheet.days[on("12-01")] = Entry { day_off: true }
  expect suggest(sheet).uncovered_payouts
    == [UncoveredPayout { date: last, minutes: 121, balance: 120 }]
}

// ---- Living out the advice ----

// The statements' lines for the next three months, if all that's used is the time that's booked and
// these days off.
fn lines_ahead(sheet: Timesheet, days_off: [DayOff]) -> List<Line> {
  var lived = Timesheet { ..sheet, through: after(sheet.through, 92) }
  for date in after(sheet.through, 1).through(lived.through) {
    day = sheet.workday(date)
    booked = minutes_within(whole_day, day.off)
    suggested = days_off.sum(off => if off.date == date { off.minutes } else { 0 })

    // Nothing is worked on these days, so each uses its whole target.
    edit entry = lived.days.get_or_insert(date, Entry {})
    entry.duty = Duty { target: min(booked, day.target) + suggested }
  }

  statements(lived).flat_map(month => month.lines).filter(line => line.date > sheet.through)
}

fn losses_in(lines: [Line]) -> List<Loss> {
  lines
    .map(line => Loss { date: line.date, minutes: line.forfeit.expired + line.forfeit.over_cap })
    .filter(lost => lost.minutes > 0)
}

test "later statements bear the advice out, and following it gets no payout refused" (
  story: Story,
) {
  sheet = story.sheet_for_advice()
  ignored = lines_ahead(sheet, []) catch Overdrawn { .. } { return }
  advice = suggest(sheet)
  followed = lines_ahead(sheet, advice.days_off)
  expect losses_in(ignored) == advice.at_risk
  expect losses_in(followed) == advice.still_lost
  expect followed.last()?.balance == ignored.last()?.balance
  for at, line in followed { expect line.balance >= min(ignored[at].balance, 0) }
}

test "the first payout that's warned of is the first refused, with or without the days off" (
  story: Story,
  plans: List<Plan>,
) {
  sheet = story.sheet_for_advice(plans)
  advice = suggest(sheet) catch Overdrawn { .. } { return }
  for days_off in [[], advice.days_off] {
    if advice.uncovered_payouts.first() is some(UncoveredPayout { date, minutes, balance }) {
      expect lines_ahead(sheet, days_off) fails Overdrawn(refusal)
        and refusal == Overdrawn { date, requested: minutes, balance }
    } else {
      _ = lines_ahead(sheet, days_off)
    }
  }
}
