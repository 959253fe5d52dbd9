// Sets one day's work against what was asked of it.
import ./span {
  DaySpans, OwnDateSpan, Span, are_apart, covered_count, covers, end_number_of, gaps,
  minutes_per_day, minutes_within, total_minutes, whole_day,
}

pub type DayMinutes = Int where 0 <= it <= minutes_per_day

// A date's work can last from its own early morning until late on the next date.
pub type WorkedMinutes = Int where 0 <= it <= 2 * minutes_per_day

pub data Workday {
  target: DayMinutes,
  core: DaySpans,
  outer_hours: OwnDateSpan,
  is_crunch: Bool,
  worked: List<Span>,
  off: DaySpans,  // Approved time off, which excuses core hours.
}

pub data Attendance {
  credited: DayMinutes,       // Worked within the outer hours.
  uncredited: WorkedMinutes,  // Worked outside them.
  earned_ordinary: DayMinutes,
  earned_crunch: DayMinutes,
  used: DayMinutes,  // The shortfall against the target, approved or not.
  missed_core: List<Span>,
}

pub fn assess(day: Workday) -> Attendance {
  claim result.credited
    == covered_count(day.worked, day.outer_hours.start, end_number_of(day.outer_hours))
  claim result.credited + result.uncredited == covered_count(day.worked, 0, 48 * 60)
  claim result.earned_ordinary + result.earned_crunch == max(result.credited - day.target, 0)
  claim result.used == max(day.target - result.credited, 0)
  claim if day.is_crunch { result.earned_ordinary == 0 } else { result.earned_crunch == 0 }
  claim every minute: Int {
    covers(result.missed_core, minute)
      == (covers(day.core, minute)
        and not covers(day.worked, minute)
        and not covers(day.off, minute))
  }

  // No missed minute is listed twice.
  claim are_apart(result.missed_core)

  credited = minutes_within(day.outer_hours, day.worked)
  surplus = max(credited - day.target, 0)
  Attendance {
    credited,
    uncredited: total_minutes(day.worked) - credited,
    earned_ordinary: if day.is_crunch { 0 } else { surplus },
    earned_crunch: if day.is_crunch { surplus } else { 0 },
    used: max(day.target - credited, 0),
    missed_core: missed_core(day),
  }
}

fn missed_core(day: Workday) -> List<Span> {
  outside_core = gaps(whole_day, day.core)
  gaps(whole_day, outside_core + day.worked + day.off)
}

// Extra work at another time of day never erases a missed minute of core hours.
pub proof fn extra_work_erases_nothing(day: Workday, longer: Workday, extra: Span, minute: Int) {
  require longer.core == day.core, longer.off == day.off, longer.worked == day.worked + [extra]
  require not covers([extra], minute)
  claim covers(assess(longer).missed_core, minute) == covers(assess(day).missed_core, minute)
}
