// The lemmas behind advice.stet's claims.
part of advice

// The advice lists just the first `count` days and what was decided for them.
spec fn lists_days(
  advice: Advice,
  sheet: Timesheet,
  days: [Prospect],
  decisions: [Decision],
  count: Int,
) -> Bool {
  count <= min(days.size, decisions.size) and every ahead: Int {
    if 1 <= ahead <= count {
      rules.listed_loss(sheet, advice.at_risk, ahead) == days[ahead - 1].lost
        and rules.taken_off(sheet, advice.days_off, ahead) == decisions[ahead - 1].off
        and rules.listed_loss(sheet, advice.still_lost, ahead) == decisions[ahead - 1].still_lost
    } else {
      rules.listed_loss(sheet, advice.at_risk, ahead) == 0
        and rules.taken_off(sheet, advice.days_off, ahead) == 0
        and rules.listed_loss(sheet, advice.still_lost, ahead) == 0
    }
  }
}

spec fn lists_only(advice: Advice, sheet: Timesheet, count: Int) -> Bool {
  (every loss in advice.at_risk { 1 <= rules.days_ahead(sheet, loss.date) <= count })
    and (every day in advice.days_off { 1 <= rules.days_ahead(sheet, day.date) <= count })
    and every loss in advice.still_lost { 1 <= rules.days_ahead(sheet, loss.date) <= count }
}

proof fn unlisted_day(advice: Advice, sheet: Timesheet, count: Int, ahead: Int) {
  require lists_only(advice, sheet, count), ahead < 1 or ahead > count
  claim rules.listed_loss(sheet, advice.at_risk, ahead) == 0
  claim rules.taken_off(sheet, advice.days_off, ahead) == 0
  claim rules.listed_loss(sheet, advice.still_lost, ahead) == 0
}

proof fn day_past_the_forecast(sheet: Timesheet, bank: Bank, count: Int, ahead: Int) {
  require nothing_due_after(sheet, bank, count), 0 <= count < ahead <= Int.max_value()
  claim rules.due_by(sheet, bank, ahead) <= rules.gone_by(sheet, bank, [], count)
}

// All that `forecast`, a Planner and the loop in `advise` establish.
spec fn is_plan(
  advice: Advice,
  sheet: Timesheet,
  bank: Bank,
  days: [Prospect],
  decisions: [Decision],
) -> Bool {
  opaque

  decisions.size == days.size
    and is_forecast(days, sheet, bank)
    and are_sound(decisions, days)
    and lists_days(advice, sheet, days, decisions, days.size)
    and lists_only(advice, sheet, days.size)
}

// What's needed of one day. Within the forecast, it follows the decision for that day. Beyond it,
// nothing is taken off and nothing falls due.
proof fn one_day(
  advice: Advice,
  sheet: Timesheet,
  bank: Bank,
  days: [Prospect],
  decisions: [Decision],
  ahead: Int,
) {
  require is_plan(advice, sheet, bank, days, decisions)

  spec lost = rules.listed_loss(sheet, advice.at_risk, ahead)
  spec off = rules.taken_off(sheet, advice.days_off, ahead)
  spec still_lost = rules.listed_loss(sheet, advice.still_lost, ahead)
  spec held = in_hand(days, decisions, ahead - 1)
  claim held >= 0 and still_lost == max(lost - held - off, 0)
  claim in_hand(days, decisions, ahead) == held + off + still_lost - lost
  claim if 1 <= ahead <= days.size {
    lost == rules.lost_on(sheet, bank, [], ahead)
  } else {
    lost == 0 and off == 0 and held == 0
  }

  claim if ahead > days.size {
    rules.due_by(sheet, bank, ahead) <= rules.gone_by(sheet, bank, [], days.size)
  }

  // Taking the two cases apart saves a long search.
  if 1 <= ahead <= days.size {
    prove lost == days[ahead - 1].lost
      and off == decisions[ahead - 1].off
      and still_lost == decisions[ahead - 1].still_lost
    prove is_prospect(days[ahead - 1], sheet, bank, ahead)
    prove held >= 0 and still_lost == max(lost - held - off, 0)
    in_hand_step(days, decisions, ahead - 1)
  } else {
    unlisted_day(advice, sheet, days.size, ahead)
    if ahead > days.size { day_past_the_forecast(sheet, bank, days.size, ahead) }
    prove in_hand(days, decisions, days.size) == 0
    prove held == 0 and in_hand(days, decisions, ahead) == 0
  }
}

proof fn in_hand_step(days: [Prospect], decisions: [Decision], at: Int) {
  require 0 <= at < days.size, decisions.size == days.size
  claim in_hand(days, decisions, at + 1)
    == in_hand(days, decisions, at) + decisions[at].off + decisions[at].still_lost - days[at].lost
}

// With the days off, the balance is lower by just the time that's in hand.
proof fn follows_the_plan(
  advice: Advice,
  sheet: Timesheet,
  bank: Bank,
  days: [Prospect],
  decisions: [Decision],
  ahead: Int,
) {
  require is_plan(advice, sheet, bank, days, decisions)
  require Int.min_value() <= ahead <= Int.max_value()
  claim rules.gone_by(sheet, bank, advice.days_off, ahead)
    == rules.gone_by(sheet, bank, [], ahead) + in_hand(days, decisions, ahead)
  claim if ahead >= days.size {
    rules.gone_by(sheet, bank, [], ahead) >= rules.gone_by(sheet, bank, [], days.size)
  }

  claim rules.listed_loss(sheet, advice.at_risk, ahead) == rules.lost_on(sheet, bank, [], ahead)
  claim rules.listed_loss(sheet, advice.still_lost, ahead)
    == rules.lost_on(sheet, bank, advice.days_off, ahead)
  decreases max(ahead, 0)

  one_day(advice, sheet, bank, days, decisions, ahead)
  if ahead > 0 {
    follows_the_plan(advice, sheet, bank, days, decisions, ahead - 1)
  }
}

proof fn decisions_keep_the_rules(
  advice: Advice,
  sheet: Timesheet,
  bank: Bank,
  days: [Prospect],
  decisions: [Decision],
) {
  require is_plan(advice, sheet, bank, days, decisions)
  claim rules.lists_every_loss(advice, sheet, bank)
  claim rules.spends_no_safe_credit(advice, sheet, bank)
  claim follows(advice.days_off, decisions, sheet, bank)
  claim if decisions.all(decision => not decision.is_denied) {
    rules.gives_up_last(advice.days_off, sheet, bank)
  }

  prove every ahead: Int {
    rules.listed_loss(sheet, advice.at_risk, ahead) == rules.lost_on(sheet, bank, [], ahead)
      and rules.listed_loss(sheet, advice.still_lost, ahead)
        == rules.lost_on(sheet, bank, advice.days_off, ahead)
      and rules.gone_by(sheet, bank, advice.days_off, ahead)
        == rules.gone_by(sheet, bank, [], ahead) + in_hand(days, decisions, ahead)
  } by {
    follows_the_plan(advice, sheet, bank, days, decisions, ahead)
  }

  prove every ahead: Int {
    if every loss in advice.at_risk { rules.days_ahead(sheet, loss.date) <= ahead } {
      in_hand(days, decisions, ahead) == 0
    }
  } by {
    nothing_is_left_in_hand(advice, sheet, bank, days, decisions, ahead)
  }
}

proof fn nothing_is_left_in_hand(
  advice: Advice,
  sheet: Timesheet,
  bank: Bank,
  days: [Prospect],
  decisions: [Decision],
  ahead: Int,
) {
  require is_plan(advice, sheet, bank, days, decisions)
  require every loss in advice.at_risk { rules.days_ahead(sheet, loss.date) <= ahead }
  claim in_hand(days, decisions, ahead) == 0

  if 0 <= ahead <= days.size {
    prove every at in ahead..days.size { days[at].lost == 0 } by {
      prove rules.listed_loss(sheet, advice.at_risk, at + 1) == 0
    }
  }
}
