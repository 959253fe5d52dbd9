// Decides how much of each day in a forecast to take off.
import ./attendance { DayMinutes }
import ./forecast { Prospect }

// `is_denied` means that the tester wanted time off, and had to work.
pub data Decision { off: DayMinutes, still_lost: Int, is_denied: Bool }

// What was decided for a day, where the first is 0. Past the last, nothing is wanted.
pub spec fn decided(decisions: [Decision], at: Int) -> Decision {
  decisions.get(at) else Decision { off: 0, still_lost: 0, is_denied: false }
}

// The time off in the first `count` days that goes toward losses after them.
pub spec fn in_hand(days: [Prospect], decisions: [Decision], count: Int) -> Int {
  opaque

  if not (0 <= count <= min(days.size, decisions.size)) { return 0 }
  decisions[..count].sum(decision => decision.off + decision.still_lost)
    - days[..count].sum(day => day.lost)
}

// What holds of the decisions for the first of these days, whichever were denied.
pub spec fn are_sound(decisions: [Decision], days: [Prospect]) -> Bool {
  decisions.size <= days.size
    and (every at, decision in decisions { decision.off <= days[at].free })
    // A day that isn't denied saves as much as it can.
    and (every at, decision in decisions {
      decision.is_denied
        or decision.off
          == min(days[at].free, days[at..].sum(day => day.lost) - in_hand(days, decisions, at))
    })
    // Nothing is given up while an earlier day still has time that could be taken off.
    and (every loss in 0..decisions.size {
      every at in 0..=loss {
        decisions[loss].still_lost == 0
          or decisions[at].off == days[at].free
          or decisions[at].is_denied
      }
    })
    // No time is taken off beyond what's still to be lost, so none comes after the last loss.
    and (every at in 0..=decisions.size {
      0 <= in_hand(days, decisions, at) <= days[at..].sum(day => day.lost)
    })
    // A day loses what the time off so far hasn't saved.
    and every at, decision in decisions {
      decision.still_lost == max(days[at].lost - in_hand(days, decisions, at) - decision.off, 0)
    }
}

// Decides the days in order. Time off draws on the credit that expires soonest, so a minute off
// saves a minute of the first loss on or after that day.
pub type Planner {
  pub readonly days: [Prospect],
  pub readonly decisions: List<Decision>,
  lost_later: Int,               // What the undecided days would lose with no time off at all.
  pub readonly unsaved: Int,     // What they'd lose with the time off so far.
  pub readonly next_loss: Size,  // How many days ahead the first minute of that would be lost.
  lost_after_next: Int,          // What the days after that one would lose.
}
  claim are_sound(@decisions, @days)
  claim @lost_later == @days[@decisions.size..].sum(day => day.lost)
  claim in_hand(@days, @decisions, @decisions.size) == @lost_later - @unsaved
  claim @unsaved == 0
    or every at, decision in @decisions { decision.off == @days[at].free or decision.is_denied }
  claim @next_loss <= @days.size and @lost_after_next == @days[@next_loss..].sum(day => day.lost)
  claim @unsaved == 0
    or @next_loss > 0
      and @lost_after_next < @unsaved <= @lost_after_next + @days[@next_loss - 1].lost

pub fn Planner.new(days: [Prospect]) -> Planner {
  claim result.days == days and result.decisions.is_empty()

  lost = days.sum(day => day.lost)
  (next_loss, lost_after_next) = find_next_loss(days, lost, 0, lost)
  Planner { days, decisions: [], lost_later: lost, unsaved: lost, next_loss, lost_after_next }
}

// What's `unsaved` is the last of the days' losses, so this moves `ahead` on to the day on which it
// begins. `lost_after` is what the days after `ahead` would lose.
fn find_next_loss(
  days: [Prospect],
  unsaved: Int,
  take ahead: Size,
  take lost_after: Int,
) -> (Size, Int) {
  proved require ahead <= days.size, lost_after == days[ahead..].sum(day => day.lost)
  claim old ahead <= result.0 <= days.size and result.1 == days[result.0..].sum(day => day.lost)
  claim unsaved <= 0 or result.1 < unsaved
  claim result.0 == old ahead or unsaved <= result.1 + days[result.0 - 1].lost

  while 0 < unsaved <= lost_after {
    invariant ahead <= days.size and lost_after == days[ahead..].sum(day => day.lost)

    lost_after -= days[ahead].lost
    ahead += 1
  }

  (ahead, lost_after)
}

// The time off that's wanted on the next day.
pub fn Planner.wanted(self) -> DayMinutes {
  day = @days.get(@decisions.size) else return 0
  min(day.free, @unsaved)
}

// The time off that was given on a day, where the first is 0.
pub fn Planner.off_on(self, at: Size) -> DayMinutes { @decisions.get(at)?.off else 0 }

// Gives the next day all the time off that's wanted, or none. Past the last, there's nothing to do.
pub fn Planner.decide_next(edit self, may_go: Bool) {
  spec next = old @decisions.size
  claim @days == old @days and @decisions.size == min(next + 1, @days.size)
  claim every at in 0..next { @decisions[at] == (old @decisions)[at] }
  claim decided(@decisions, next).off == if may_go { (old self).wanted() } else { 0 }
  claim decided(@decisions, next).is_denied == (not may_go and (old self).wanted() > 0)

  day = @days.get(@decisions.size) else return
  wanted = @wanted()
  off = if may_go { wanted } else { 0 }
  @lost_later -= day.lost
  still_lost = max(@unsaved - off - @lost_later, 0)
  @unsaved -= off + still_lost
  @decisions.push(Decision { off, still_lost, is_denied: off < wanted })
  (@next_loss, @lost_after_next) = find_next_loss(@days, @unsaved, @next_loss, @lost_after_next)
}

// Takes the earliest free days, which save all that can be saved.
pub fn decide(days: [Prospect]) -> List<Decision> {
  claim result.size == days.size and are_sound(result, days)
  claim result.all(decision => not decision.is_denied)
  claim every at in 0..days.size { 0 <= result[at].still_lost <= days[at].lost }
  claim result.sum(decision => decision.off + decision.still_lost) == days.sum(day => day.lost)

  var planner = Planner(days)
  for _ in days { planner.decide_next(true) }
  planner.decisions
}

// There's only one way to decide the days if none is denied.
pub proof fn undenied_decisions_agree(
  days: [Prospect],
  one: [Decision],
  other: [Decision],
  count: Int,
) {
  require one.size == days.size, are_sound(one, days), one.all(decision => not decision.is_denied)
  require other.size == days.size,
    are_sound(other, days),
    other.all(decision => not decision.is_denied)
  require 0 <= count <= days.size
  claim every at in 0..count { one[at] == other[at] }
  claim in_hand(days, one, count) == in_hand(days, other, count)
  decreases count

  if count > 0 { undenied_decisions_agree(days, one, other, count - 1) }
}
