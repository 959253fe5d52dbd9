// What a correct team plan says. Only claims use these, and they're kept apart from the code that
// they judge. `who` is a tester's position, both in the team and in the plan.
import time { Date }
import ./advice { Advice, Outlook }
import ./advice_rules { days_ahead, free_on, is_sound, lost_on, taken_off }
import ./team { Cover, RosterDay, TesterAdvice }
import ./timesheet { Timesheet, duty_on, off_on }

pub spec fn is_one_team(team: [Outlook]) -> Bool {
  every second in 0..team.size {
    every first in 0..second {
      team[first].sheet.through == team[second].sheet.through
        and team[first].sheet.tester != team[second].sheet.tester
    }
  }
}

pub spec fn needed_on(cover: Cover, date: Date) -> Int {
  if cover.on.has(date) { cover.on[date] } else { cover.usual }
}

pub spec fn needs_nobody(cover: Cover) -> Bool {
  every date: Date { needed_on(cover, date) == 0 }
}

// The tester has a target, and has booked no time off.
pub spec fn is_due(sheet: Timesheet, date: Date) -> Bool {
  opaque

  duty_on(sheet, date).target > 0 and off_on(sheet, date).size == 0
}

pub spec fn suggested(team: [Outlook], testers: [TesterAdvice], who: Int, date: Date) -> Int {
  if not (0 <= who < min(team.size, testers.size)) { return 0 }
  sheet = team[who].sheet
  taken_off(sheet, testers[who].advice.days_off, days_ahead(sheet, date))
}

pub spec fn is_at_work(team: [Outlook], testers: [TesterAdvice], who: Int, date: Date) -> Bool {
  0 <= who < team.size
    and is_due(team[who].sheet, date)
    and suggested(team, testers, who, date) == 0
}

pub spec fn at_work(team: [Outlook], testers: [TesterAdvice], date: Date) -> Int {
  opaque

  range_list(0, team.size).count(who => is_at_work(team, testers, who, date))
}

pub spec fn total_lost(advice: Advice) -> Int { advice.still_lost.sum(loss => loss.minutes) }

// Each tester has advice under their own name, and it keeps the rules for one tester.
pub spec fn advises_each(team: [Outlook], testers: [TesterAdvice]) -> Bool {
  testers.size == team.size and every who, outlook in team {
    testers[who].tester == outlook.sheet.tester
      and is_sound(testers[who].advice, outlook.sheet, outlook.bank)
  }
}

// Every date with suggested time off still has its cover at work.
pub spec fn keeps_cover(team: [Outlook], testers: [TesterAdvice], cover: Cover) -> Bool {
  every date: Date {
    every who in 0..team.size {
      if suggested(team, testers, who, date) > 0 {
        at_work(team, testers, date) >= needed_on(cover, date)
      }
    }
  }
}

// The others at work are enough for the cover.
pub spec fn can_spare(
  team: [Outlook],
  testers: [TesterAdvice],
  cover: Cover,
  who: Int,
  date: Date,
) -> Bool {
  at_work(team, testers, date) - Int(is_at_work(team, testers, who, date)) >= needed_on(cover, date)
}

// Nobody loses credit unless they take off all the free time that could be spared up to then.
pub spec fn loses_only_for_cover(team: [Outlook], testers: [TesterAdvice], cover: Cover) -> Bool {
  testers.size == team.size and every who, outlook in team {
    every ahead: Int {
      if lost_on(outlook.sheet, outlook.bank, testers[who].advice.days_off, ahead) > 0 {
        every date: Date {
          if 1 <= days_ahead(outlook.sheet, date) <= ahead
              and can_spare(team, testers, cover, who, date) {
            suggested(team, testers, who, date) == free_on(outlook.sheet, date)
          }
        }
      }
    }
  }
}

// The date is after `through`, and someone has credit at risk on it or later.
pub spec fn is_in_range(team: [Outlook], date: Date) -> Bool {
  any outlook in team {
    any ahead: Int {
      1 <= days_ahead(outlook.sheet, date) <= ahead
        and lost_on(outlook.sheet, outlook.bank, [], ahead) > 0
    }
  }
}

// The positions of the testers who have suggested time off.
pub spec fn who_is_off(team: [Outlook], testers: [TesterAdvice], date: Date) -> [Int] {
  range_list(0, team.size).filter(who => suggested(team, testers, who, date) > 0)
}

pub spec fn needs_row(team: [Outlook], testers: [TesterAdvice], cover: Cover, date: Date) -> Bool {
  opaque

  who_is_off(team, testers, date).size > 0
    or at_work(team, testers, date) < needed_on(cover, date)
      and any outlook in team { duty_on(outlook.sheet, date).target > 0 }
}

// The row agrees with the testers' advice.
pub spec fn is_true_row(
  row: RosterDay,
  team: [Outlook],
  testers: [TesterAdvice],
  cover: Cover,
) -> Bool {
  opaque

  off = who_is_off(team, testers, row.date)
  row.at_work == at_work(team, testers, row.date)
    and row.needed == needed_on(cover, row.date)
    and row.off.size == off.size
    and every at, who in off {
      0 <= who < team.size
        and row.off[at].tester == team[who].sheet.tester
        and row.off[at].minutes == suggested(team, testers, who, row.date)
    }
}

// The roster has just the dates in range that need a row, in order.
pub spec fn is_roster(
  rows: [RosterDay],
  team: [Outlook],
  testers: [TesterAdvice],
  cover: Cover,
) -> Bool {
  (every at in 1..rows.size { rows[at - 1].date < rows[at].date })
    and (every row in rows { is_true_row(row, team, testers, cover) })
    and every date: Date {
      rows.any(row => row.date == date)
        == (is_in_range(team, date) and needs_row(team, testers, cover, date))
    }
}
