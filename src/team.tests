import ./advice { UncoveredPayout, suggest }
import ./helpers { on, spans_of }
import ./timesheet { Entry }

const mina_json: Str = embed "../examples/mina.json"

// A copy of Mina's timesheet. Alone, she has 1:20 at risk on 04-09, 6:30 on 04-10 and 6:00 on
// 04-12.
fn tester(name: Str) -> Timesheet { Timesheet { ..Timesheet.from_json(mina_json), tester: name } }

fn ben_with(date: Str, entry: Entry) -> Timesheet {
  var ben = tester("Ben")
  ben.days[on(date)] = entry
  ben
}

fn plan_for(sheets: [Timesheet], usual: Headcount, except: [(Str, Headcount)] = []) -> TeamPlan {
  cover = Cover { usual, on: Map.of(except, ((date, needed)) => (on(date), needed)) }
  plan_team(sheets.map(sheet => Outlook(sheet)), cover)
}

fn short_date(date: Date) -> Text { "{date.month.zero_pad(2)}-{date.day.zero_pad(2)}" }

// Each tester's days off, with their minutes.
fn days_off(plan: TeamPlan) -> List<Text> {
  plan.testers.map(
    each_one => each_one.advice.days_off
      .map(day => "{short_date(day.date)} {day.minutes}")
      .join(", ")
  )
}

fn lost_to_cover(plan: TeamPlan) -> List<Int> {
  plan.testers.map(each_one => each_one.lost_to_cover)
}

test "testers with the same credit take turns, and nothing is lost" {
  plan = plan_for([tester("Mina"), tester("Ben"), tester("Cho")], 2)
  expect plan.testers.map(each_one => each_one.tester) == ["Mina", "Ben", "Cho"]
  expect days_off(plan) == ["03-18 480, 03-25 350", "03-23 480, 03-26 350", "03-24 480, 03-29 350"]
  expect plan.testers.all(each_one => each_one.advice.still_lost.is_empty())
  expect lost_to_cover(plan) == [0, 0, 0]
}

test "a date's own cover replaces the usual one" {
  plan = plan_for([tester("Mina"), tester("Ben"), tester("Cho")], 2, [("03-18", 3), ("03-23", 1)])
  expect days_off(plan) == ["03-23 480, 03-25 350", "03-23 480, 03-26 350", "03-24 480, 03-29 350"]
}

test "with no cover needed, everyone gets their own advice" {
  plan = plan_for([tester("Mina"), tester("Ben"), tester("Cho")], 0)
  expect plan.testers.all(each_one => each_one.advice == suggest(tester("Mina")))
}

test "someone who's away for part of a day gets the rest of it, unless the date is short" {
  team = [tester("Mina"), ben_with("03-18", Entry { off: spans_of("09:00-10:00") }), tester("Cho")]
  plan = plan_for(team, 2)
  expect days_off(plan) == ["03-23 480, 03-25 350", "03-18 420, 03-26 350", "03-24 480, 03-29 350"]
  expect not plan.testers[1].advice.days_off[0].is_whole_day

  short = plan_for(team, 2, [("03-18", 3)])
  expect days_off(short) == ["03-23 480, 03-26 350", "03-25 480, 03-30 290", "03-24 480, 03-29 350"]
}

test "credit that cover leaves no time for is lost to cover" {
  team = [tester("Mina"), tester("Ben")]
  plan = plan_for(team, 2, [("04-12", 1)])
  at_risk = suggest(team[0]).at_risk
  expect days_off(plan) == ["04-12 360", ""]
  expect plan.testers.map(each_one => each_one.advice.still_lost) == [copy at_risk[..2], at_risk]
  expect lost_to_cover(plan) == [470, 830]
  expect lost_to_cover(plan_for(team, 2)) == [830, 830]
}

test "credit that would be lost anyway isn't lost to cover" {
  var mina = tester("Mina")
  mina.policy.crunch_lasts_days = 8
  expect minutes_lost(suggest(mina)) == 300
  expect lost_to_cover(plan_for([mina], 1)) == [830 - 300]
}

test "the soonest loss goes first, and then the most to lose" {
  var ben = ben_with("03-13", Entry { worked: spans_of("10:00-17:00") })
  expect days_off(plan_for([tester("Mina"), ben], 1))
    == ["03-23 480, 03-25 350", "03-18 480, 03-24 410"]
  ben.policy.crunch_lasts_days = 31
  expect days_off(plan_for([tester("Mina"), ben], 1))
    == ["03-18 480, 03-24 350", "03-23 480, 03-25 410"]
}

test "someone with nothing at risk keeps their warnings, and still gives cover" {
  plan = plan_for([tester("Mina"), ben_with("03-25", Entry { paid: 12000 })], 1)
  expect days_off(plan) == ["03-18 480, 03-23 350", ""]
  expect plan.testers[1].advice == Advice {
    uncovered_payouts: [UncoveredPayout { date: on("03-25"), minutes: 12000, balance: 1430 }],
    at_risk: [],
    days_off: [],
    still_lost: [],
  }
}

test "a team of nobody has an empty plan" { expect plan_for([], 1).testers.is_empty() }
