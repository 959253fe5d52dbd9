// The lemmas behind team.stet's claims.
part of team

// What a tester's planner decided for a date.
spec fn decision_on(team: [Outlook], planners: [Planner], who: Int, date: Date) -> Decision {
  if not (0 <= who < min(team.size, planners.size)) { return decided([], 0) }
  decided(planners[who].decisions, days_ahead(team[who].sheet, date) - 1)
}

spec fn stays(team: [Outlook], planners: [Planner], who: Int, date: Date) -> Bool {
  0 <= who < team.size
    and rules.is_due(team[who].sheet, date)
    and decision_on(team, planners, who, date).off == 0
}

spec fn staying(team: [Outlook], planners: [Planner], date: Date) -> Int {
  opaque

  range_list(0, team.size).count(who => stays(team, planners, who, date))
}

// Time off leaves the date its cover, and is denied only if it wouldn't.
spec fn is_fair_on(team: [Outlook], planners: [Planner], cover: Cover, date: Date) -> Bool {
  opaque

  every who in 0..team.size {
    decision = decision_on(team, planners, who, date)
    others = staying(team, planners, date) - Int(stays(team, planners, who, date))
    (decision.off == 0 or others >= rules.needed_on(cover, date))
      and (not decision.is_denied or others < rules.needed_on(cover, date))
  }
}

spec fn all_end_on(team: [Outlook], through: Date) -> Bool {
  every outlook in team { outlook.sheet.through == through }
}

// Each tester's planner has decided their first `count` days, or all that they have.
spec fn have_decided(team: [Outlook], planners: [Planner], count: Int) -> Bool {
  planners.size == team.size and every who, planner in planners {
    planner.days == team[who].days and planner.decisions.size == min(count, planner.days.size)
  }
}

spec fn are_finished(team: [Outlook], planners: [Planner]) -> Bool {
  planners.size == team.size and every who, planner in planners {
    planner.days == team[who].days and planner.decisions.size == planner.days.size
  }
}

proof fn undecided_date_is_fair(team: [Outlook], planners: [Planner], cover: Cover, date: Date) {
  require have_decided(team, planners, 0)
  claim is_fair_on(team, planners, cover, date)
}

proof fn date_stays_fair(
  team: [Outlook],
  before: [Planner],
  after: [Planner],
  cover: Cover,
  date: Date,
) {
  require is_fair_on(team, before, cover, date)
  require every who in 0..team.size {
    decision_on(team, after, who, date) == decision_on(team, before, who, date)
  }

  claim is_fair_on(team, after, cover, date)

  count_same(
    range_list(0, team.size),
    who => stays(team, after, who, date),
    who => stays(team, before, who, date),
  )
}

spec fn follow_planners(team: [Outlook], planners: [Planner], testers: [TesterAdvice]) -> Bool {
  planners.size == team.size and testers.size == team.size and every who, outlook in team {
    follows(testers[who].advice.days_off, planners[who].decisions, outlook.sheet, outlook.bank)
  }
}

// The advice shows the same testers at work as the planners do.
proof fn same_at_work(team: [Outlook], planners: [Planner], testers: [TesterAdvice], date: Date) {
  require follow_planners(team, planners, testers)
  claim every who in 0..team.size {
    rules.suggested(team, testers, who, date) == decision_on(team, planners, who, date).off
  }

  claim rules.at_work(team, testers, date) == staying(team, planners, date)

  prove every who in 0..team.size {
    rules.suggested(team, testers, who, date) == decision_on(team, planners, who, date).off
  }
}

proof fn fair_dates_keep_the_rules(
  team: [Outlook],
  planners: [Planner],
  testers: [TesterAdvice],
  cover: Cover,
) {
  require follow_planners(team, planners, testers)
  require every date: Date { is_fair_on(team, planners, cover, date) }
  claim rules.keeps_cover(team, testers, cover)
  claim rules.loses_only_for_cover(team, testers, cover)

  prove every date: Date {
    every who in 0..team.size {
      (rules.suggested(team, testers, who, date) == 0
          or rules.at_work(team, testers, date) >= rules.needed_on(cover, date))
        and (not decision_on(team, planners, who, date).is_denied
          or not rules.can_spare(team, testers, cover, who, date))
        and date_at(team[who].sheet, days_ahead(team[who].sheet, date)) == date
    }
  } by {
    same_at_work(team, planners, testers, date)
    prove is_fair_on(team, planners, cover, date)
  }
}

proof fn no_cover_denies_nothing(team: [Outlook], planners: [Planner], cover: Cover) {
  require are_finished(team, planners), rules.needs_nobody(cover)
  require every date: Date { is_fair_on(team, planners, cover, date) }
  claim every who in 0..team.size {
    planners[who].decisions.all(decision => not decision.is_denied)
  }

  prove every who in 0..team.size {
    every at, decision in planners[who].decisions { not decision.is_denied }
  } by {
    spec date = team[who].days[at].date
    prove staying(team, planners, date) >= Int(stays(team, planners, who, date))
  }
}

// `off` has the testers at these positions, with their minutes.
spec fn lists_off(
  off: [TimeOff],
  team: [Outlook],
  minutes_off: [DayMinutes],
  positions: [Int],
) -> Bool {
  off.size == positions.size and every at, who in positions {
    0 <= who < min(team.size, minutes_off.size)
      and off[at].tester == team[who].sheet.tester
      and off[at].minutes == minutes_off[who]
  }
}
