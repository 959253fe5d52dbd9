// One tester's credit: an ordinary balance, and lots of crunch credit that expire.
import json { Json }
import time { Date }

// The minutes in the calendar's ten thousand years. No amount that's given can mean more, and sums
// of such amounts stay far from overflow.
const max_minutes = 3_652_425 * 24 * 60

pub type Minutes = Int where 0 <= it <= max_minutes
pub type SignedMinutes = Int where -max_minutes <= it <= max_minutes

// What's left of one day's crunch time. It can be used up to and including the day it expires.
pub data Lot { earned: Date, expires: Date, minutes: Minutes }
  where minutes > 0, "a lot must have some minutes",
    earned <= expires, "a lot can't expire before it's earned"

pub Lot is Json

// `ordinary` is negative when the tester owes time.
pub type Bank { pub readonly ordinary: Int, pub readonly lots: List<Lot> }
  // allow(slow-guard): a bank is only written as JSON, and comes back in as an Opening
  claim is_soonest_first(@lots)
  // Nobody owes time while holding credit that could expire.
  claim @ordinary >= 0 or @lots.is_empty()

// It's written in the same form as a timesheet's undated opening balance.
pub Bank is Json

pub data Forfeit { expired: Int, over_cap: Int }

pub data Overdrawn { date: Date, requested: Int, balance: Int }

Overdrawn is Shown {
  fn text(self) -> Text {
    "can't pay {@requested} minutes on {@date}, when the balance is {@balance}"
  }
}

spec fn is_soonest_first(lots: [Lot]) -> Bool {
  every later in 0..lots.size {
    every sooner in 0..later { lots[sooner].expires <= lots[later].expires }
  }
}

pub spec fn balance(bank: Bank) -> Int { bank.ordinary + bank.lots.sum(lot => lot.minutes) }

// The minutes in the lots that expire on or before `deadline`.
pub spec fn expiring_by(lots: [Lot], deadline: Date) -> Int {
  lots.sum(lot => if lot.expires <= deadline { lot.minutes } else { 0 })
}

pub spec fn count_earned(lots: [Lot], date: Date) -> Int { lots.count(lot => lot.earned == date) }

spec fn adds_no_lot(before: [Lot], after: [Lot]) -> Bool {
  every date: Date { count_earned(after, date) <= count_earned(before, date) }
}

// The credit that would be gone by the end of `deadline`, if nothing were earned or used.
pub spec fn at_risk(bank: Bank, today: Date, cap: Int, deadline: Date) -> Int {
  over_cap = if month_end(today) <= deadline { max(bank.ordinary - cap, 0) } else { 0 }
  expiring_by(bank.lots, deadline) + over_cap
}

// `left` is `lots` without some minutes from the front. No lot's dates change, and no lot is
// touched until those before it are used up.
pub spec fn is_rest_of(left: [Lot], lots: [Lot]) -> Bool {
  used_up = lots.size - left.size
  used_up >= 0 and every at in 0..left.size {
    lot = lots[used_up + at]
    left[at].earned == lot.earned
      and left[at].expires == lot.expires
      and (left[at].minutes == lot.minutes or at == 0 and left[at].minutes < lot.minutes)
  }
}

// The lot is what's left of one of `lots`.
pub spec fn comes_from(held: Lot, lots: [Lot]) -> Bool {
  any lot in lots {
    lot.earned == held.earned and lot.expires == held.expires and held.minutes <= lot.minutes
  }
}

pub fn month_end(date: Date) -> Date {
  claim result.year == date.year and result.month == date.month
  claim result.day == time.days_in_month(date.year, date.month)

  date.year_month().last_day()
}

// If time is owed, the lots make it up, beginning with the one that expires soonest.
pub fn Bank.new(ordinary: SignedMinutes, lots: [Lot]) -> Bank {
  claim balance(result) == ordinary + lots.sum(lot => lot.minutes)
  claim if ordinary >= 0 {
    result.ordinary == ordinary and is_permutation(result.lots, lots)
  }

  claim if ordinary < 0 { result.ordinary == min(balance(result), 0) }
  claim every held in result.lots { comes_from(held, lots) }
  claim adds_no_lot(lots, result.lots)
  claim every deadline: Date {
    expiring_by(result.lots, deadline) == max(expiring_by(lots, deadline) - max(-ordinary, 0), 0)
  }

  var sorted = lots.sorted_by(lot => lot.expires)
  made_up = min(max(-ordinary, 0), sorted.sum(lot => lot.minutes))
  draw_on_lots(edit sorted, made_up)
  Bank { ordinary: ordinary + made_up, lots: sorted }
}

pub fn Bank.crunch(self) -> Int { @lots.sum(lot => lot.minutes) }

pub fn Bank.total(self) -> Int {
  claim result == balance(self)

  @ordinary + @crunch()
}

pub fn Bank.earn_ordinary(edit self, minutes: Minutes) {
  claim balance(self) == balance(old self) + minutes and @lots == old @lots

  @ordinary += minutes
}

// Makes up any time that's owed, and keeps the rest as a lot of its own.
pub fn Bank.earn_crunch(edit self, lot: Lot) {
  claim balance(self) == balance(old self) + lot.minutes
  claim if old @ordinary >= 0 { @ordinary == old @ordinary and @lots.has(lot) }
  claim every kept in old @lots { @lots.has(kept) }
  claim if old @ordinary < 0 { @ordinary == min(old @ordinary + lot.minutes, 0) }
  claim every held in @lots {
    (old @lots).has(held) or held.earned == lot.earned and held.expires == lot.expires
  }

  claim every deadline: Date {
    kept = if lot.expires <= deadline { max(lot.minutes + min(old @ordinary, 0), 0) } else { 0 }
    expiring_by(@lots, deadline) == expiring_by(old @lots, deadline) + kept
  }

  claim every date: Date {
    count_earned(@lots, date) <= count_earned(old @lots, date) + Int(date == lot.earned)
  }

  made_up = min(max(-@ordinary, 0), lot.minutes)
  @ordinary += made_up
  if made_up == lot.minutes { return }

  position = @lots.partition_point(held => held.expires <= lot.expires)
  @lots.insert(position, Lot { ..lot, minutes: lot.minutes - made_up })
}

// Takes time off. What the credit doesn't cover is owed.
pub fn Bank.draw(edit self, minutes: Minutes, today: Date, cap: Minutes) {
  claim balance(self) == balance(old self) - minutes

  // Whatever the deadline, no minute comes from later credit while any that's due by then is left.
  claim every deadline: Date {
    at_risk(self, today, cap, deadline) == max(at_risk(old self, today, cap, deadline) - minutes, 0)
  }

  // A lot that expires with the month goes before the credit above the cap.
  claim expiring_by(@lots, month_end(today))
    == max(expiring_by(old @lots, month_end(today)) - minutes, 0)
  claim is_rest_of(@lots, old @lots) and adds_no_lot(old @lots, @lots)

  // Ordinary credit above the cap is lost when this month ends, so its turn comes after the lots
  // that expire by then, and before the others.
  last_day = month_end(today)
  due = @lots.sum(lot => if lot.expires <= last_day { lot.minutes } else { 0 })
  from_over_cap = min(max(minutes - due, 0), max(@ordinary - cap, 0))
  from_lots = min(minutes - from_over_cap, @crunch())
  draw_on_lots(edit @lots, from_lots)
  @ordinary -= minutes - from_lots
}

// Pays out credit, in the same order as time off draws on it.
pub fn Bank.pay(edit self, minutes: Minutes, today: Date, cap: Minutes) {
  claim fails == (minutes > 0 and minutes > balance(old self))
  claim if fails { identical(self, old self) } else { balance(self) == balance(old self) - minutes }

  // A payout never leaves anyone owing time.
  claim if succeeds and minutes > 0 { @ordinary >= 0 }

  claim if succeeds {
    every deadline: Date {
      at_risk(self, today, cap, deadline)
        == max(at_risk(old self, today, cap, deadline) - minutes, 0)
    }
  }

  claim if succeeds {
    expiring_by(@lots, month_end(today))
      == max(expiring_by(old @lots, month_end(today)) - minutes, 0)
  }

  claim is_rest_of(@lots, old @lots) and adds_no_lot(old @lots, @lots)

  if minutes == 0 { return }
  if minutes > @total() {
    fail Overdrawn { date: today, requested: minutes, balance: @total() }
  }

  @draw(minutes, today, cap)
}

// Forfeits what can't be carried into tomorrow.
pub fn Bank.close_day(edit self, today: Date, cap: Minutes) -> Forfeit {
  claim result.expired == expiring_by(old @lots, today)
  claim @lots == (old @lots).filter(lot => lot.expires > today) and adds_no_lot(old @lots, @lots)
  claim @ordinary == if today == month_end(today) { min(old @ordinary, cap) } else { old @ordinary }
  claim result.over_cap == old @ordinary - @ordinary
  claim balance(self) == balance(old self) - result.expired - result.over_cap

  // What's forfeited is all that was due today, and nothing that's due later.
  claim result.expired + result.over_cap == at_risk(old self, today, cap, today)
  claim every deadline: Date {
    if today <= deadline {
      at_risk(self, today, cap, deadline)
        == at_risk(old self, today, cap, deadline) - result.expired - result.over_cap
    }
  }

  // Nobody loses credit and is left owing time.
  claim if @ordinary < 0 { result.expired == 0 and result.over_cap == 0 }

  expired = @lots.sum(lot => if lot.expires <= today { lot.minutes } else { 0 })
  @lots.retain(lot => lot.expires > today)
  over_cap = if today == month_end(today) { max(@ordinary - cap, 0) } else { 0 }
  @ordinary -= over_cap
  Forfeit { expired, over_cap }
}

// Takes the minutes from the front of the list, and drops the lots that are used up.
fn draw_on_lots(edit lots: List<Lot>, minutes: Int) {
  proved require is_soonest_first(lots), 0 <= minutes <= lots.sum(lot => lot.minutes)
  claim is_soonest_first(lots) and is_rest_of(lots, old lots) and adds_no_lot(old lots, lots)
  claim lots.sum(lot => lot.minutes) == (old lots).sum(lot => lot.minutes) - minutes
  claim every deadline: Date {
    expiring_by(lots, deadline) == max(expiring_by(old lots, deadline) - minutes, 0)
  }

  claim if minutes == 0 { lots == old lots }

  var used_up = 0, left = minutes
  while used_up < lots.size and lots[used_up].minutes <= left {
    invariant left == minutes - lots[..used_up].sum(lot => lot.minutes)
    invariant every deadline: Date {
      max(expiring_by(lots[used_up..], deadline) - left, 0)
        == max(expiring_by(lots, deadline) - minutes, 0)
    }

    left -= lots[used_up].minutes
    used_up += 1
  }

  lots.remove_range(0, used_up)
  if left > 0 { lots[0].minutes -= left }
}
