// What a correct statement says. Only claims use these, and they're kept apart from the code that
// they judge.
import time { epoch_day }
import ./span { are_apart, covered_count, covers }
import ./statement { Line, Statement, Totals }
import ./timesheet { Timesheet, duty_on, off_on, outer_hours_for, paid_on, worked_on }

// The line reports what the timesheet says about its date.
pub spec fn matches_timesheet(line: Line, sheet: Timesheet) -> Bool {
  day = line.attendance
  duty = duty_on(sheet, line.date)
  worked = worked_on(sheet, line.date)
  outer_hours = outer_hours_for(sheet, line.date)
  surplus = max(day.credited - duty.target, 0)
  line.target == duty.target
    and line.is_crunch == sheet.crunch_dates.has(line.date)
    and line.paid == paid_on(sheet, line.date)
    and day.credited == covered_count(worked, outer_hours.start, outer_hours.end)
    and day.credited + day.uncredited == covered_count(worked, 0, 24 * 60)
    and day.earned_crunch == (if line.is_crunch { surplus } else { 0 })
    and day.earned_ordinary == (if line.is_crunch { 0 } else { surplus })
    and day.used == max(duty.target - day.credited, 0)
    and are_apart(day.missed_core)
    and every minute: Int {
      covers(day.missed_core, minute)
        == (covers(duty.core, minute)
          and not covers(worked, minute)
          and not covers(off_on(sheet, line.date), minute))
    }
}

// There's one line for each of the statement's dates, in order.
pub spec fn has_each_date_once(month: Statement) -> Bool {
  month.lines.size == epoch_day(month.through) - epoch_day(month.from) + 1
    and every at, line in month.lines { epoch_day(line.date) == epoch_day(month.from) + at }
}

pub spec fn are_totals_of(totals: Totals, lines: [Line]) -> Bool {
  totals.earned_ordinary == lines.sum(line => line.attendance.earned_ordinary)
    and totals.earned_crunch == lines.sum(line => line.attendance.earned_crunch)
    and totals.used == lines.sum(line => line.attendance.used)
    and totals.paid == lines.sum(line => line.paid)
    and totals.expired == lines.sum(line => line.forfeit.expired)
    and totals.over_cap == lines.sum(line => line.forfeit.over_cap)
}

pub spec fn is_statement_of(month: Statement, sheet: Timesheet) -> Bool {
  has_each_date_once(month)
    and are_totals_of(month.totals, month.lines)
    and every line in month.lines { matches_timesheet(line, sheet) }
}
