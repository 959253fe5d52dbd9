// Plans a team's time off, keeping enough testers at work.
import json { Json }
import time { Date }
import ./advice { Advice, Outlook, Planner }
import ./attendance { DayMinutes }
import ./timesheet { Timesheet }

pub type Headcount = Int where it >= 0

// How many testers must be at work. `on` replaces `usual` for its dates.
pub data Cover { usual: Headcount, on: Map<Date, Headcount> = Map() }

pub data TeamPlan { roster: List<RosterDay>, testers: List<TesterAdvice> }

pub TeamPlan is Json

// A date with suggested time off, or a short one. `at_work` counts the suggestions as taken.
pub data RosterDay { date: Date, at_work: Int, needed: Headcount, off: List<TimeOff> }

pub data TimeOff { tester: Text, minutes: DayMinutes }

// `lost_to_cover` is how much more the tester loses than with their own `suggest`.
pub data TesterAdvice { tester: Text, advice: Advice, lost_to_cover: Int }

// Two timesheets that can't be in one plan, by their positions in the team.
pub data Clash { first: Size, second: Size, reason: ClashReason }

pub type ClashReason = different_through(Date, Date) | same_tester(Text)

pub ClashReason is Shown {
  fn text(self) -> Text {
    match self {
      :different_through(first, second) => "they differ in `through`, {first} and {second}"
      :same_tester(tester) => "they have the same `tester`, {tester}"
    }
  }
}

// What one tester asks of a day. A lower `rank` goes first.
data Request { is_due_at_work: Bool, wants_off: Bool, rank: (Int, Int) }

// The order of `team` settles ties, and is the order of the testers in the plan.
pub fn plan_team(team: [Outlook], cover: Cover) -> TeamPlan {
  check_team(team)
  planners = decide_days(team, cover)
  testers = List.filled_by(team.size, who => advice_for(team[who], planners[who]))
  TeamPlan { roster: roster(team, planners, cover), testers }
}

fn check_team(team: [Outlook]) {
  var positions = Map<Text, Size>()
  for second, outlook in team {
    Timesheet { tester, through, .. } = outlook.sheet
    if through != team[0].sheet.through {
      fail Clash { first: 0, second, reason: :different_through(team[0].sheet.through, through) }
    }

    if positions.get(tester) is some(first) {
      fail Clash { first, second, reason: :same_tester(tester) }
    }

    positions[tester] = second
  }
}

fn Cover.needed(self, date: Date) -> Headcount { @on.get(date) else @usual }

// Whether the tester would be at work with no suggested time off.
fn is_due_at_work(sheet: Timesheet, date: Date) -> Bool {
  day = sheet.workday(date)
  day.target > 0 and day.off.is_empty()
}

// Returns a planner for each tester, with all of its days decided.
fn decide_days(team: [Outlook], cover: Cover) -> List<Planner> {
  var planners = team.map(outlook => Planner(outlook.days))
  longest = team.max_by(outlook => outlook.days.size) else return planners
  for day in longest.days {
    requests = List.filled_by(team.size, who => request(team[who].sheet, planners[who], day.date))
    may_go = who_goes(requests, cover.needed(day.date))
    for who, edit planner in planners { planner.decide_next(may_go[who]) }
  }

  planners
}

fn request(sheet: Timesheet, planner: Planner, date: Date) -> Request {
  Request {
    is_due_at_work: is_due_at_work(sheet, date),
    wants_off: planner.wanted() > 0,
    rank: (planner.next_loss, -planner.unsaved),
  }
}

// Says of each request whether it's granted.
fn who_goes(requests: [Request], needed: Headcount) -> List<Bool> {
  spare = requests.count(request => request.is_due_at_work) - needed
  if spare < 0 { return List.filled(requests.size, false) }

  // Someone who's away for part of the day already costs no more cover.
  var goes = requests.map(request => request.wants_off and not request.is_due_at_work)
  queue = List
    .filled_by(requests.size, who => who)
    .filter(who => requests[who].wants_off and requests[who].is_due_at_work)
    .sorted_by(who => requests[who].rank)
  for who in queue.first_items(spare) { goes[who] = true }
  goes
}

fn advice_for(outlook: Outlook, planner: Planner) -> TesterAdvice {
  advice = outlook.advice(planner)
  TesterAdvice {
    tester: outlook.sheet.tester,
    advice,
    lost_to_cover: minutes_lost(advice) - minutes_lost(outlook.own_advice()),
  }
}

fn minutes_lost(advice: Advice) -> Int { advice.still_lost.sum(loss => loss.minutes) }

// Runs to the last date on which anyone has credit at risk.
fn roster(team: [Outlook], planners: [Planner], cover: Cover) -> List<RosterDay> {
  var rows = List<RosterDay>()
  latest = team.max_by(outlook => days_at_risk(outlook)) else return rows
  for at, day in latest.days[..days_at_risk(latest)] {
    row = roster_day(team, planners.map(planner => planner.off_on(at)), day.date, cover)
    is_short = row.at_work < row.needed
    if not row.off.is_empty()
        or is_short and team.any(outlook => outlook.sheet.workday(day.date).target > 0) {
      rows.push(row)
    }
  }

  rows
}

// How many days ahead the last loss is, with no time off.
fn days_at_risk(outlook: Outlook) -> Size {
  if outlook.days.find_last_where(day => day.lost > 0) is some(last) { last + 1 } else { 0 }
}

// `minutes_off` has each tester's suggested time off.
fn roster_day(team: [Outlook], minutes_off: [DayMinutes], date: Date, cover: Cover) -> RosterDay {
  var row = RosterDay { date, at_work: 0, needed: cover.needed(date), off: [] }
  for who, outlook in team {
    if minutes_off[who] > 0 {
      row.off.push(TimeOff { tester: outlook.sheet.tester, minutes: minutes_off[who] })
    } else if is_due_at_work(outlook.sheet, date) {
      row.at_work += 1
    }
  }

  row
}
