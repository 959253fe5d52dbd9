import ./advice { UncoveredPayout, suggest }
import ./helpers { on }
import ./mina { mina }

// A copy of Mina's timesheet, under this name.
fn tester(name: Str) -> Timesheet { mina.named(name).sheet() }

const ben = mina.named("Ben")

fn plan_for(sheets: [Timesheet], usual: Headcount, except: [(Str, Headcount)] = []) -> TeamPlan {
  cover = Cover { usual, on: Map.of(except, ((date, needed)) => (on(date), needed)) }
  plan_team(sheets.map(sheet => Outlook(sheet)), cover)
}

fn short_date(date: Date) -> Text { "{date.month.zero_pad(2)}-{date.day.zero_pad(2)}" }

// Each tester's days off, with their minutes.
fn days_off(plan: TeamPlan) -> List<Text> {
  plan.testers.map(
    each_one => each_one.advice.days_off
      .map(day => "{short_date(day.date)} {day.minutes}")
      .join(", ")
  )
}

fn lost_to_cover(plan: TeamPlan) -> List<Int> {
  plan.testers.map(each_one => each_one.lost_to_cover)
}

test "testers with the same credit take turns, and nothing is lost" {
  plan = plan_for([tester("Mina"), tester("Ben"), tester("Cho")], 2)
  expect plan.testers.map(each_one => each_one.tester) == ["Mina", "Ben", "Cho"]
  expect days_off(plan) == ["03-18 480, 03-25 350", "03-23 480, 03-26 350", "03-24 480, 03-29 350"]
  expect plan.testers.all(each_one => each_one.advice.still_lost.is_empty())
  expect lost_to_cover(plan) == [0, 0, 0]
}

test "a date's own cover replaces the usual one" {
  plan = plan_for([tester("Mina"), tester("Ben"), tester("Cho")], 2, [("03-18", 3), ("03-23", 1)])
  expect days_off(plan) == ["03-23 480, 03-25 350", "03-23 480, 03-26 350", "03-24 480, 03-29 350"]
}

test "with no cover needed, everyone gets their own advice" {
  plan = plan_for([tester("Mina"), tester("Ben"), tester("Cho")], 0)
  expect plan.testers.all(each_one => each_one.advice == suggest(tester("Mina")))
}

test "someone who's away for part of a day gets the rest of it, unless the date is short" {
  team = [tester("Mina"), ben.with_booking("03-18", "09:00-10:00").sheet(), tester("Cho")]
  plan = plan_for(team, 2)
  expect days_off(plan) == ["03-23 480, 03-25 350", "03-18 420, 03-26 350", "03-24 480, 03-29 350"]
  expect not plan.testers[1].advice.days_off[0].is_whole_day

  short = plan_for(team, 2, [("03-18", 3)])
  expect days_off(short) == ["03-23 480, 03-26 350", "03-25 480, 03-30 290", "03-24 480, 03-29 350"]
}

test "credit that cover leaves no time for is lost to cover" {
  team = [tester("Mina"), tester("Ben")]
  plan = plan_for(team, 2, [("04-12", 1)])
  at_risk = suggest(team[0]).at_risk
  expect days_off(plan) == ["04-12 360", ""]
  expect plan.testers.map(each_one => each_one.advice.still_lost) == [copy at_risk[..2], at_risk]
  expect lost_to_cover(plan) == [470, 830]
  expect lost_to_cover(plan_for(team, 2)) == [830, 830]
}

test "credit that would be lost anyway isn't lost to cover" {
  tight = mina.with_field("crunch_lasts_days", "8").sheet()
  expect minutes_lost(suggest(tight)) == 300
  expect lost_to_cover(plan_for([tight], 1)) == [830 - 300]
}

test "the soonest loss goes first, and then the most to lose" {
  var busier = ben.with_work("03-13", "10:00-17:00").sheet()
  expect days_off(plan_for([tester("Mina"), busier], 1))
    == ["03-23 480, 03-25 350", "03-18 480, 03-24 410"]
  busier.policy.crunch_lasts_days = 31
  expect days_off(plan_for([tester("Mina"), busier], 1))
    == ["03-18 480, 03-24 350", "03-23 480, 03-25 410"]
}

test "someone with nothing at risk keeps their warnings, and still gives cover" {
  plan = plan_for([tester("Mina"), ben.with_entry("03-25", `{"paid": 12000}`).sheet()], 1)
  expect days_off(plan) == ["03-18 480, 03-23 350", ""]
  expect plan.testers[1].advice == Advice {
    uncovered_payouts: [UncoveredPayout { date: on("03-25"), minutes: 12000, balance: 1430 }],
    at_risk: [],
    days_off: [],
    still_lost: [],
  }
}

test "a team of nobody has an empty plan" {
  expect plan_for([], 1) == TeamPlan { roster: [], testers: [] }
}

test "the first timesheet that clashes with an earlier one is refused" {
  later = Timesheet { ..tester(each("Cho", "Ben")), through: on("03-18") }
  expect plan_for([tester("Mina"), tester("Ben"), later, tester("Mina")], 1) fails Clash(clash)
    and clash == Clash { first: 0, second: 2, reason: :different_through(on("03-17"), on("03-18")) }
  expect plan_for(
    [tester("Mina"), tester("Ben"), tester("ben"), tester("Ben"), later],
    1,
  ) fails Clash(twice) and twice == Clash { first: 1, second: 3, reason: :same_tester("Ben") }
}

// Each row's date, its number at work and its cover, and who's off.
fn rows(plan: TeamPlan) -> List<Text> {
  plan.roster.map(row => {
    off = row.off.map(each_one => " {each_one.tester} {each_one.minutes}").join(",")
    "{short_date(row.date)} {row.at_work}/{row.needed}{off}"
  })
}

const last_three_rows: List<Text> = ["03-25 2/2 Mina 350", "03-26 2/2 Ben 350", "03-29 2/2 Cho 350"]

test "the roster has each date with time off, and who's off in the team's order" {
  team = [tester("Mina"), tester("Ben"), tester("Cho")]
  expect rows(plan_for(team, 2, [("03-18", 3), ("03-23", 1)]))
    == ["03-23 1/1 Mina 480, Ben 480", "03-24 2/2 Cho 480"] + last_three_rows
  expect rows(plan_for(team, 0))
    == ["03-18 0/0 Mina 480, Ben 480, Cho 480", "03-23 0/0 Mina 350, Ben 350, Cho 350"]
  expect rows(plan_for(team[..2], 2, [("04-12", 1)])) == ["04-12 1/1 Mina 360"]
  expect rows(plan_for(team[..2], 2)).is_empty()
}

test "the briefest booking counts as away, and can leave a date short" {
  team = [tester("Mina"), ben.with_booking("03-18", "09:00-10:00").sheet(), tester("Cho")]
  expect rows(plan_for(team, 2))
    == ["03-18 2/2 Ben 420", "03-23 2/2 Mina 480", "03-24 2/2 Cho 480"] + last_three_rows
  expect rows(plan_for(team, 2, [("03-18", 3)])) == [
    "03-18 2/3",
    "03-23 2/2 Mina 480",
    "03-24 2/2 Cho 480",
    "03-25 2/2 Ben 480",
    "03-26 2/2 Mina 350",
    "03-29 2/2 Cho 350",
    "03-30 2/2 Ben 290",
  ]
  minute = ben.with_booking("03-18", "19:59-20:00").sheet()
  expect rows(plan_for([tester("Mina"), minute], 2)) == ["03-18 1/2"]
}

test "a short date is listed if anyone has a target, up to the last date with credit at risk" {
  // Ben's payout comes after Mina's last loss, and uses all the credit that he could lose.
  safe = ben.with_field("crunch_lasts_days", "90")
    .with_entry("03-20", `{"duty": {"target": 60}, "day_off": true}`)
    .with_entry("05-03", `{"paid": 1000}`)
    .sheet()
  dates: [(Str, Headcount)] = [
    ("03-17", 9),
    ("03-19", 9),
    ("03-20", 9),
    ("03-22", 9),
    ("04-12", 9),
    ("04-13", 9),
  ]
  expect rows(plan_for([tester("Mina"), safe], 1, dates))
    == ["03-18 1/1 Mina 480", "03-20 0/9", "03-22 2/9", "03-23 1/1 Mina 350", "04-12 2/9"]
  expect rows(plan_for([safe], 9)).is_empty()
}
