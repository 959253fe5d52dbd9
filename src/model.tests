// Compares the library with a slow model of the rules, which moves one minute at a time.
import time { Date }
import ./advice { Advice, DayOff, Loss, Outlook, UnclearBooking, UncoveredPayout, suggest }
import ./bank { Lot, Overdrawn }
import ./helpers { after, has_minute, outer_hours_on, weekday_duty }
import ./span { Span }
import ./statement { Line, Statement, Totals, statements }
import ./story { Crew, Plan, Story }
import ./team { Cover, RosterDay, TeamPlan, TesterAdvice, TimeOff, plan_team }
import ./timesheet { Duty, Entry, Mistake, Opening, Timesheet }

// One minute of crunch credit. Lots are numbered in the order that they reach the bank.
data Token { lot: Int, earned: Date, expires: Date }

// The crunch minute that's next to be drawn is at the end of the list.
data Model { ordinary: Int, crunch: List<Token>, cap: Int, lots_seen: Int = 0 }

// What a day comes to.
data Outcome {
  date: Date,
  target: Int,
  is_crunch: Bool,
  credited: Int = 0,
  uncredited: Int = 0,
  ordinary: Int = 0,
  crunch: Int = 0,
  used: Int = 0,
  paid: Int = 0,
  expired: Int = 0,
  over_cap: Int = 0,
  missed: List<Int> = [],
  balance: Int = 0,
}

fn Model.open(sheet: Timesheet) -> Model {
  var model = Model {
    ordinary: sheet.opening.ordinary,
    crunch: [],
    cap: sheet.policy.carryover_cap,
  }

  for lot in sheet.opening.lots.sorted_by(lot => lot.expires) {
    model.add_crunch(lot.minutes, lot.earned, lot.expires)
  }

  model
}

fn Model.add_crunch(edit self, minutes: Int, earned: Date, expires: Date) {
  @lots_seen += 1
  for _ in 0..minutes {
    if @ordinary < 0 {
      @ordinary += 1
    } else {
      @crunch.push(Token { lot: @lots_seen, earned, expires })
    }
  }

  @crunch.sort_by(token => (token.expires, token.lot))
  @crunch.reverse()
}

fn Model.holdings(self) -> Opening {
  tokens = @crunch.reversed()
  lots = tokens
    .chunks_by(token => token.lot)
    .map(same => Lot { earned: same[0].earned, expires: same[0].expires, minutes: same.size })

  Opening { ordinary: @ordinary, lots }
}

fn Model.spend(edit self, minutes: Int, today: Date) {
  for _ in 0..minutes {
    is_crunch_next = @crunch.last() is some(Token { expires, .. })
      and (@ordinary <= @cap or (expires.year, expires.month) == (today.year, today.month))
    if is_crunch_next { _ = @crunch.pop() } else { @ordinary -= 1 }
  }
}

// Returns the crunch credit and the ordinary credit that are lost.
fn Model.midnight(edit self, today: Date) -> (Int, Int) {
  var expired = 0, over_cap = 0
  while @crunch.last()?.expires == today {
    _ = @crunch.pop()
    expired += 1
  }

  while after(today, 1).day == 1 and @ordinary > @cap {
    @ordinary -= 1
    over_cap += 1
  }

  (expired, over_cap)
}

fn duty_on(sheet: Timesheet, date: Date) -> Duty {
  if sheet.days.get(date) is some(entry) and entry.duty is some(duty) { return duty }
  weekday_duty(sheet.policy.week, date)
}

fn target_on(sheet: Timesheet, date: Date) -> Int { duty_on(sheet, date).target }

fn Model.live(edit self, sheet: Timesheet, date: Date) -> Outcome {
  entry = sheet.days.get(date) else Entry {}
  is_crunch = sheet.crunch_dates.has(date)
  outer = outer_hours_on(sheet, date)
  Duty { target, core } = duty_on(sheet, date)
  var day = Outcome { date, target, is_crunch, used: target, paid: entry.paid }
  for minute in 0..2880 {
    if not has_minute(entry.worked, minute) {
      if has_minute(core, minute) and not entry.day_off and not has_minute(entry.off, minute) {
        day.missed.push(minute)
      }

      continue
    }

    if not has_minute([outer], minute) {
      day.uncredited += 1
    } else {
      day.credited += 1
      if day.used > 0 {
        day.used -= 1
      } else if is_crunch {
        day.crunch += 1
      } else {
        day.ordinary += 1
      }
    }
  }

  @ordinary += day.ordinary
  if day.crunch > 0 {
    @add_crunch(day.crunch, date, after(date, sheet.policy.crunch_lasts_days))
  }

  @spend(day.used + day.paid, date)
  if day.paid > 0 and @ordinary < 0 {
    fail Overdrawn { date, requested: day.paid, balance: @ordinary + day.paid }
  }

  (expired, over_cap) = @midnight(date)
  Outcome { ..day, expired, over_cap, balance: @ordinary + @crunch.size }
}

fn minutes_of(spans: [Span]) -> List<Int> {
  spans.flat_map(span => List.filled_by(span.end - span.start, at => span.start + at))
}

data Month {
  from: Date,
  through: Date,
  opening: Opening,
  days: List<Outcome>,
  totals: Totals,
  closing: Opening,
}

// Lives through the whole timesheet. It fails as the library should if a payout is too large.
fn Model.months(edit self, sheet: Timesheet) -> List<Month> {
  var months = List<Month>(), opening = @holdings(), days = List<Outcome>()
  for date in sheet.from.through(sheet.through) {
    days.push(@live(sheet, date))
    if date < sheet.through and after(date, 1).day != 1 { continue }
    totals = Totals {
      earned_ordinary: days.sum(day => day.ordinary),
      earned_crunch: days.sum(day => day.crunch),
      used: days.sum(day => day.used),
      paid: days.sum(day => day.paid),
      expired: days.sum(day => day.expired),
      over_cap: days.sum(day => day.over_cap),
    }

    months.push(Month {
      from: days[0].date,
      through: date,
      opening,
      days,
      totals,
      closing: @holdings(),
    })

    opening = @holdings()
    days = []
  }

  months
}

fn outcome_of(line: Line) -> Outcome {
  Outcome {
    date: line.date,
    target: line.target,
    is_crunch: line.is_crunch,
    credited: line.attendance.credited,
    uncredited: line.attendance.uncredited,
    ordinary: line.attendance.earned_ordinary,
    crunch: line.attendance.earned_crunch,
    used: line.attendance.used,
    paid: line.paid,
    expired: line.forfeit.expired,
    over_cap: line.forfeit.over_cap,
    missed: minutes_of(line.attendance.missed_core),
    balance: line.balance,
  }
}

fn month_of(statement: Statement) -> Month {
  Month {
    from: statement.from,
    through: statement.through,
    opening: Opening { ordinary: statement.opening.ordinary, lots: statement.opening.lots },
    days: statement.lines.map(line => outcome_of(line)),
    totals: statement.totals,
    closing: Opening { ordinary: statement.closing.ordinary, lots: statement.closing.lots },
  }
}

fn is_slip(span: Span, outer_hours: Span) -> Bool {
  if not has_minute([span], 1439) or not has_minute([span], 1440) { return false }
  minutes = List.filled_by(2880, minute => minute).filter(minute => has_minute([span], minute))
  minutes.size > 720 and not has_minute([outer_hours], minutes[minutes.size - 1])
}

fn has_mistake(sheet: Timesheet) -> Bool {
  if sheet.opening.as_of is some(as_of) and after(as_of, 1) != sheet.from { return true }
  if sheet.policy.crunch_outer_hours is some(hours)
      and minutes_of([sheet.policy.outer_hours]).any(minute => not has_minute([hours], minute)) {
    return true
  }

  var moments = Set<Int>()
  for date, entry in sheet.days {
    if entry.worked.any(span => is_slip(span, outer_hours_on(sheet, date))) { return true }
    for minute in 0..2880 {
      if not has_minute(entry.worked, minute) { continue }
      moment = date.day_number() * 1440 + minute
      if moments.has(moment) { return true }
      moments.add(moment)
    }
  }

  false
}

test "statements agree with the model" (story: Story) {
  var sheet = story.draft()
  if has_mistake(sheet) {
    expect statements(sheet) fails Mistake(_)
    sheet = story.sheet_for_statements()
  }

  var model = Model.open(sheet)
  expected = model.months(sheet) catch refusal {
    expect statements(sheet) fails Overdrawn(actual) and actual == refusal
    return
  }

  expect statements(sheet).map(statement => month_of(statement)) == expected
}

// How the next three months go.
data Future { losses: List<(Date, Int)>, uncovered: List<UncoveredPayout>, balance: Int }

fn Future.lost(self) -> Int { @losses.sum(((_, minutes)) => minutes) }

fn booked_on(sheet: Timesheet, date: Date) -> Int {
  entry = sheet.days.get(date) else Entry {}
  booked = if entry.day_off { 1440 } else { Set.of(minutes_of(entry.off)).size }
  min(booked, target_on(sheet, date))
}

fn free_on(sheet: Timesheet, date: Date) -> Int {
  if sheet.crunch_dates.has(date) { 0 } else { target_on(sheet, date) - booked_on(sheet, date) }
}

fn future(take model: Model, sheet: Timesheet, extra_off: fn(Date) -> Int) -> Future {
  var losses = List<(Date, Int)>(), uncovered = List<UncoveredPayout>()
  for date in after(sheet.through, 1).through(after(sheet.through, 92)) {
    paid = sheet.days.get(date)?.paid else 0
    model.spend(booked_on(sheet, date) + extra_off(date), date)
    balance = model.ordinary + model.crunch.size
    if paid > 0 and paid > balance {
      uncovered.push(UncoveredPayout { date, minutes: paid, balance })
    }

    model.spend(paid, date)
    (expired, over_cap) = model.midnight(date)
    if expired + over_cap > 0 { losses.push((date, expired + over_cap)) }
  }

  Future { losses, uncovered, balance: model.ordinary + model.crunch.size }
}

test "suggested days off save all that can be saved, and cost nothing else" (story: Story) {
  sheet = story.sheet_for_advice()
  var model = Model.open(sheet)
  _ = model.months(sheet) catch _ {
    expect suggest(sheet) fails Overdrawn { .. }
    return
  }

  advice = suggest(sheet)
  for day in advice.days_off {
    expect day.date > sheet.through and 0 < day.minutes <= free_on(sheet, day.date)
    expect day.is_whole_day == (day.minutes == target_on(sheet, day.date))
  }

  suggested = Map.of(advice.days_off, day => (day.date, day.minutes))
  ignored = future(model, sheet, _ => 0)
  followed = future(model, sheet, date => suggested.get(date) else 0)
  never_working = future(model, sheet, date => free_on(sheet, date))
  expect advice.at_risk.map(loss => (loss.date, loss.minutes)) == ignored.losses
  expect advice.still_lost.map(loss => (loss.date, loss.minutes)) == followed.losses
  expect followed.balance == ignored.balance
  expect followed.lost() == never_working.lost()
}

test "the advice lists each payout that the model can't cover" (story: Story, plans: List<Plan>) {
  sheet = story.sheet_for_advice(plans)
  var model = Model.open(sheet)
  _ = model.months(sheet) catch _ { return }
  expect suggest(sheet).uncovered_payouts == future(model, sheet, _ => 0).uncovered
}

fn first_unclear_booking(sheet: Timesheet) -> Date? {
  for date in after(sheet.through, 1).through(after(sheet.through, 92)) {
    entry = sheet.days.get(date) else continue
    outer = outer_hours_on(sheet, date)
    is_outside = minutes_of(entry.off).any(minute => not has_minute([outer], minute))
    if is_outside and not entry.day_off { return date }
  }

  none
}

test "advice is refused for the first booking with a minute outside the outer hours" (
  story: Story,
) {
  sheet = story.sheet_for_statements()
  _ = statements(sheet) catch Overdrawn { .. } { return }
  if first_unclear_booking(sheet) is some(date) {
    expect suggest(sheet) fails UnclearBooking(refusal)
      and refusal == UnclearBooking { date, outer_hours: outer_hours_on(sheet, date) }
  } else {
    _ = suggest(sheet)
  }
}

// A tester in the model of a team's plan, with the time off that they've been given so far.
data Mate { sheet: Timesheet, model: Model, off: Map<Date, Int> = Map() }

fn Mate.new(sheet: Timesheet) -> Mate {
  var model = Model.open(sheet)
  _ = model.months(sheet)
  Mate { sheet, model }
}

fn Mate.losses_from(self, first: Date) -> List<(Date, Int)> {
  future(@model, @sheet, date => @off.get(date) else 0).losses.filter(((date, _)) => date >= first)
}

fn Mate.is_at_work(self, date: Date) -> Bool {
  target_on(@sheet, date) > 0 and booked_on(@sheet, date) == 0 and not @off.has(date)
}

fn Mate.advice(self) -> TesterAdvice {
  own = suggest(@sheet)
  still_lost = @losses_from(@sheet.through).map(((date, minutes)) => Loss { date, minutes })
  days_off = @off.map((date, minutes) => DayOff {
    date,
    minutes,
    is_whole_day: minutes == target_on(@sheet, date),
  })

  TesterAdvice {
    tester: @sheet.tester,
    advice: Advice { ..own, days_off, still_lost },
    lost_to_cover: still_lost.sum(loss => loss.minutes) - own.still_lost.sum(loss => loss.minutes),
  }
}

// Tries each tester's wish in turn, and takes it back if it breaks the cover.
fn share_out(edit mates: List<Mate>, date: Date, needed: Int) {
  var wishes = List<(Date, Int, Int)>()
  for who, mate in mates {
    if free_on(mate.sheet, date) == 0 { continue }
    losses = mate.losses_from(date)
    if losses.first() is some((next, _)) {
      wishes.push((next, -losses.sum(((_, minutes)) => minutes), who))
    }
  }

  for (_, minus_loss, who) in wishes.sorted() {
    mates[who].off[date] = min(-minus_loss, free_on(mates[who].sheet, date))
    if mates.count(mate => mate.is_at_work(date)) < needed { _ = mates[who].off.swap_remove(date) }
  }
}

fn model_plan(sheets: [Timesheet], cover: Cover) -> TeamPlan {
  var mates = sheets.map(sheet => Mate(sheet)), roster = List<RosterDay>()
  at_risk = mates.flat_map(mate => mate.losses_from(mate.sheet.through))
  if at_risk.max() is some((last, _)) {
    for date in after(sheets[0].through, 1).through(last) {
      needed = cover.on.get(date) else cover.usual
      is_short = mates.count(mate => mate.is_at_work(date)) < needed
      if not is_short { share_out(edit mates, date, needed) }
      off = mates.filter_map(mate => TimeOff {
        tester: mate.sheet.tester,
        minutes: try mate.off.get(date),
      })

      if off.size > 0 or is_short and sheets.any(sheet => target_on(sheet, date) > 0) {
        at_work = mates.count(mate => mate.is_at_work(date))
        roster.push(RosterDay { date, at_work, needed, off })
      }
    }
  }

  TeamPlan { roster, testers: mates.map(mate => mate.advice()) }
}

test "a team's plan agrees with the model" (crew: Crew) {
  set_time_limit(120s)
  sheets = crew.sheets()
  cover = crew.cover(sheets)
  expect plan_team(sheets.map(sheet => Outlook(sheet)), cover) == model_plan(sheets, cover)
}

test "a team's plan keeps its cover, costs no safe credit, and wastes no spare time" (crew: Crew) {
  set_time_limit(120s)
  sheets = crew.sheets()
  cover = crew.cover(sheets)
  plan = plan_team(sheets.map(sheet => Outlook(sheet)), cover)
  mates = List.filled_by(sheets.size, who => Mate {
    ..Mate(sheets[who]),
    off: Map.of(plan.testers[who].advice.days_off, day => (day.date, day.minutes)),
  })

  for mate in mates {
    ignored = future(mate.model, mate.sheet, _ => 0)
    followed = future(mate.model, mate.sheet, date => mate.off.get(date) else 0)
    expect followed.balance == ignored.balance and followed.uncovered == ignored.uncovered
    for date in after(mate.sheet.through, 1).through(after(mate.sheet.through, 92)) {
      needed = cover.on.get(date) else cover.usual
      others = mates.count(other => other.is_at_work(date)) - Int(mate.is_at_work(date))
      off = mate.off.get(date) else 0
      expect off <= free_on(mate.sheet, date) and (off == 0 or others >= needed)
      if followed.losses.any(((lost, _)) => lost >= date) {
        expect off == free_on(mate.sheet, date) or others < needed
      }
    }
  }
}

test "with no cover needed, a team's advice is each tester's own" (crew: Crew) {
  sheets = crew.sheets()
  expect plan_team(sheets.map(sheet => Outlook(sheet)), Cover { usual: 0 }).testers
    == sheets.map(sheet => TesterAdvice {
      tester: sheet.tester,
      advice: suggest(sheet),
      lost_to_cover: 0,
    })
}
