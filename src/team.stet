// Plans a team's time off, keeping enough testers at work.
part proofs/team

import json { Json }
import time { Date }
import ./advice { Advice, Outlook, follows }
import ./advice_rules { date_at, days_ahead, is_sound }
import ./attendance { DayMinutes }
import ./planner { Decision, Planner, decided }
import ./team_rules as rules
import ./timesheet { Timesheet }

pub type Headcount = Int where it >= 0

// How many testers must be at work. `on` replaces `usual` for its dates.
pub data Cover { usual: Headcount, on: Map<Date, Headcount> = Map() }

pub data TeamPlan { roster: List<RosterDay>, testers: List<TesterAdvice> }

pub TeamPlan is Json

// A date with suggested time off, or a short one. `at_work` counts the suggestions as taken.
pub data RosterDay { date: Date, at_work: Int, needed: Headcount, off: List<TimeOff> }

pub data TimeOff { tester: Text, minutes: DayMinutes }

// `lost_to_cover` is how much more the tester loses than with their own `suggest`.
pub data TesterAdvice { tester: Text, advice: Advice, lost_to_cover: Int }

// Two timesheets that can't be in one plan, by their positions in the team.
pub data Clash { first: Size, second: Size, reason: ClashReason }

pub type ClashReason = different_through(Date, Date) | same_tester(Text)

pub ClashReason is Shown {
  fn text(self) -> Text {
    match self {
      :different_through(first, second) => "they differ in `through`, {first} and {second}"
      :same_tester(tester) => "they have the same `tester`, {tester}"
    }
  }
}

// What one tester asks of a day. A lower `rank` goes first.
data Request { is_due_at_work: Bool, wants_off: Bool, rank: (Int, Int) }

// The order of `team` settles ties, and is the order of the testers in the plan.
pub fn plan_team(team: [Outlook], cover: Cover) -> TeamPlan {
  claim succeeds == rules.is_one_team(team)
  claim if succeeds { rules.advises_each(team, result.testers) }
  claim if succeeds { rules.keeps_cover(team, result.testers, cover) }
  claim if succeeds { rules.loses_only_for_cover(team, result.testers, cover) }
  claim if succeeds { rules.is_roster(result.roster, team, result.testers, cover) }
  claim if succeeds {
    every who, outlook in team {
      member = result.testers[who]
      own = outlook.own_advice()
      member.lost_to_cover == rules.total_lost(member.advice) - rules.total_lost(own)
        and (not rules.needs_nobody(cover) or member.advice == own)
    }
  }

  check_team(team)
  planners = decide_days(team, cover)
  testers = List.filled_by(team.size, who => advice_for(team[who], planners[who]))
  proof fair_dates_keep_the_rules(team, planners, testers, cover)
  prove if rules.needs_nobody(cover) {
    every who in 0..team.size {
      planners[who].decisions.all(decision => not decision.is_denied)
    }
  } by {
    no_cover_denies_nothing(team, planners, cover)
  }

  TeamPlan { roster: roster(team, planners, cover, proof_only(testers)), testers }
}

fn check_team(team: [Outlook]) {
  claim succeeds == rules.is_one_team(team)

  var positions = Map<Text, Size>()
  for second, outlook in team {
    invariant every done in 0..second { positions.has(team[done].sheet.tester) }
    invariant every name, done in positions { done < second and team[done].sheet.tester == name }

    Timesheet { tester, through, .. } = outlook.sheet
    if through != team[0].sheet.through {
      fail Clash { first: 0, second, reason: :different_through(team[0].sheet.through, through) }
    }

    if positions.get(tester) is some(first) {
      fail Clash { first, second, reason: :same_tester(tester) }
    }

    positions[tester] = second
  }
}

fn Cover.needed(self, date: Date) -> Headcount { @on.get(date) else @usual }

// Whether the tester would be at work with no suggested time off.
fn is_due_at_work(sheet: Timesheet, date: Date) -> Bool {
  claim result == rules.is_due(sheet, date)

  day = sheet.workday(date)
  day.target > 0 and day.off.is_empty()
}

// Returns a planner for each tester, with all of its days decided.
fn decide_days(team: [Outlook], cover: Cover) -> List<Planner> {
  proved require rules.is_one_team(team)
  claim are_finished(team, result)
  claim every date: Date { is_fair_on(team, result, cover, date) }

  var planners = team.map(outlook => Planner(outlook.days))
  prove every date: Date { is_fair_on(team, planners, cover, date) } by {
    undecided_date_is_fair(team, planners, cover, date)
  }

  longest = team.max_by(outlook => outlook.days.size) else return planners
  for at, day in longest.days {
    invariant have_decided(team, planners, at)
    invariant every date: Date { is_fair_on(team, planners, cover, date) }

    spec before = planners
    decide_date(team, edit planners, day.date, cover)
    prove every date: Date { is_fair_on(team, planners, cover, date) } by {
      if date != day.date { date_stays_fair(team, before, planners, cover, date) }
    }
  }

  planners
}

// Decides the next day of each planner, which is this date.
fn decide_date(team: [Outlook], edit planners: List<Planner>, date: Date, cover: Cover) {
  proved require team.size > 0, all_end_on(team, team[0].sheet.through)

  spec ahead = days_ahead(team[0].sheet, date)
  proved require ahead > 0, have_decided(team, planners, ahead - 1)
  claim have_decided(team, planners, ahead) and is_fair_on(team, planners, cover, date)
  claim every other: Date {
    every who in 0..team.size {
      other == date
        or decision_on(team, planners, who, other) == decision_on(team, old planners, who, other)
    }
  }

  requests = List.filled_by(team.size, who => request(team[who].sheet, planners[who], date))
  may_go = who_goes(requests, cover.needed(date))
  for who, edit planner in planners { planner.decide_next(may_go[who]) }
  prove every who in 0..team.size {
    decision = decision_on(team, planners, who, date)
    (decision.off > 0) == may_go[who]
      and decision.is_denied == (requests[who].wants_off and not may_go[who])
  }

  prove every who in 0..team.size {
    stays(team, planners, who, date) == is_left(requests, may_go, who)
  }

  proof count_same(
    range_list(0, team.size),
    who => stays(team, planners, who, date),
    who => is_left(requests, may_go, who),
  )
  prove staying(team, planners, date) == left_at_work(requests, may_go)
}

fn request(sheet: Timesheet, planner: Planner, date: Date) -> Request {
  Request {
    is_due_at_work: is_due_at_work(sheet, date),
    wants_off: planner.wanted() > 0,
    rank: (planner.next_loss, -planner.unsaved),
  }
}

spec fn is_left(requests: [Request], goes: [Bool], who: Int) -> Bool {
  0 <= who < min(requests.size, goes.size) and requests[who].is_due_at_work and not goes[who]
}

spec fn left_at_work(requests: [Request], goes: [Bool]) -> Int {
  range_list(0, requests.size).count(who => is_left(requests, goes, who))
}

// Says of each request whether it's granted.
fn who_goes(requests: [Request], needed: Headcount) -> List<Bool> {
  claim result.size == requests.size

  // Just those go who want to, and whom the rest can spare.
  claim every who, request in requests {
    others = left_at_work(requests, result) - Int(is_left(requests, result, who))
    result[who] == (request.wants_off and others >= needed)
  }

  // Nobody leaves work ahead of someone who comes first and is kept there.
  claim every gone, first in requests {
    every kept, second in requests {
      if first.is_due_at_work and result[gone] and second.wants_off and not result[kept] {
        first.rank < second.rank or first.rank == second.rank and gone < kept
      }
    }
  }

  queue = List
    .filled_by(requests.size, who => who)
    .filter(who => requests[who].wants_off)
    .sorted_by(who => requests[who].rank)
  var goes = List.filled(requests.size, false)
  var at_work = requests.count(request => request.is_due_at_work)
  for at, who in queue {
    invariant goes.size == requests.size and at_work == left_at_work(requests, goes)
    invariant every other in 0..requests.size { not goes[other] or queue[..at].has(other) }
    invariant every done in queue[..at] {
      goes[done] == (at_work - Int(is_left(requests, goes, done)) >= needed)
    }

    invariant every later in 0..at {
      every sooner in 0..later {
        goes[queue[sooner]] or not (goes[queue[later]] and requests[queue[later]].is_due_at_work)
      }
    }

    // Someone who's away for part of the day already costs no more cover.
    others = at_work - Int(requests[who].is_due_at_work)
    if others >= needed {
      spec before = goes
      goes[who] = true
      at_work = others
      proof count_differs_at(
        range_list(0, requests.size),
        who,
        other => is_left(requests, goes, other),
        other => is_left(requests, before, other),
      )
    }
  }

  goes
}

fn advice_for(outlook: Outlook, planner: Planner) -> TesterAdvice {
  proved require planner.days == outlook.days, planner.decisions.size == outlook.days.size
  claim result.tester == outlook.sheet.tester
    and is_sound(result.advice, outlook.sheet, outlook.bank)
  claim follows(result.advice.days_off, planner.decisions, outlook.sheet, outlook.bank)
  claim result.lost_to_cover
    == rules.total_lost(result.advice) - rules.total_lost(outlook.own_advice())
  claim if planner.decisions.all(decision => not decision.is_denied) {
    result.advice == outlook.own_advice()
  }

  advice = outlook.advice(planner)
  TesterAdvice {
    tester: outlook.sheet.tester,
    advice,
    lost_to_cover: minutes_lost(advice) - minutes_lost(outlook.own_advice()),
  }
}

fn minutes_lost(advice: Advice) -> Int { advice.still_lost.sum(loss => loss.minutes) }

// Runs to the last date on which anyone has credit at risk.
fn roster(
  team: [Outlook],
  planners: [Planner],
  cover: Cover,
  testers: ProofOnly<[TesterAdvice]>,
) -> List<RosterDay> {
  proved require rules.is_one_team(team), follow_planners(team, planners, testers)
  claim rules.is_roster(result, team, testers, cover)

  var rows = List<RosterDay>()
  latest = team.max_by(outlook => outlook.days_at_risk()) else return rows
  days = latest.days[..latest.days_at_risk()]
  for at, day in days {
    invariant every row in rows {
      days_ahead(latest.sheet, row.date) <= at and rules.is_true_row(row, team, testers, cover)
    }

    invariant every date: Date {
      rows.any(row => row.date == date)
        == (1 <= days_ahead(latest.sheet, date) <= at
          and rules.needs_row(team, testers, cover, date))
    }

    prove days_ahead(latest.sheet, day.date) == at + 1
    minutes_off = planners.map(planner => planner.off_on(at))
    if roster_day(team, minutes_off, day.date, cover, testers) is some(row) { rows.push(row) }
  }

  rows
}

// Returns none if the date needs no row. `minutes_off` has each tester's suggested time off.
fn roster_day(
  team: [Outlook],
  minutes_off: [DayMinutes],
  date: Date,
  cover: Cover,
  testers: ProofOnly<[TesterAdvice]>,
) -> RosterDay? {
  proved require minutes_off.size == team.size
  proved require every who, minutes in minutes_off {
    minutes == rules.suggested(team, testers, who, date)
  }

  claim (result is not none) == rules.needs_row(team, testers, cover, date)
  claim if result is some(row) {
    row.date == date and rules.is_true_row(row, team, testers, cover)
  }

  var at_work = 0, off = List<TimeOff>()
  for who, outlook in team {
    invariant at_work
      == range_list(0, who).count(done => rules.is_at_work(team, testers, done, date))
    invariant lists_off(
      off,
      team,
      minutes_off,
      range_list(0, who).filter(done => rules.suggested(team, testers, done, date) > 0),
    )

    if minutes_off[who] > 0 {
      off.push(TimeOff { tester: outlook.sheet.tester, minutes: minutes_off[who] })
    } else if is_due_at_work(outlook.sheet, date) {
      at_work += 1
    }
  }

  needed = cover.needed(date)
  is_short_workday =
    at_work < needed and team.any(outlook => outlook.sheet.workday(date).target > 0)
  if off.is_empty() and not is_short_workday { return none }
  RosterDay { date, at_work, needed, off }
}
