import ./helpers { lot_of, on }

const cap = 600

test "time off takes this month's lots, credit above the cap, later lots, and then the rest" {
  var bank = Bank(700, [lot_of(60, "04-01"), lot_of(30, "03-31"), lot_of(20, "03-10")])
  bank.draw(25, on("03-05"), cap)
  expect bank == Bank(700, [lot_of(25, "03-31"), lot_of(60, "04-01")])
  bank.draw(75, on("03-05"), cap)
  expect bank == Bank(650, [lot_of(60, "04-01")])
  bank.draw(60, on("03-05"), cap)
  expect bank == Bank(600, [lot_of(50, "04-01")])
  bank.draw(700, on("03-05"), cap)
  expect bank == Bank(-50, [])
}

test "a new lot goes after those that expire by the same day, and before later ones" {
  var bank = Bank(0, [lot_of(1, "03-10"), lot_of(2, "06-01")])
  bank.earn_crunch(lot_of(3, "03-10"))
  expect bank.lots == [lot_of(1, "03-10"), lot_of(3, "03-10"), lot_of(2, "06-01")]
}

test "crunch time makes up time that is owed" {
  var bank = Bank(-100, [])
  bank.earn_crunch(lot_of(60, "06-01"))
  expect bank == Bank(-40, [])
  bank.earn_crunch(lot_of(60, "06-02"))
  expect bank == Bank(0, [lot_of(20, "06-02")])
  expect Bank(-70, [lot_of(60, "06-02"), lot_of(50, "06-01")]).lots == [lot_of(40, "06-02")]
}

test "a lot lasts through its last day, and the cap applies only when the month ends" {
  var bank = Bank(700, [lot_of(20, "02-27"), lot_of(900, "03-01")])
  expect bank.close_day(on("02-26"), cap) == Forfeit { expired: 0, over_cap: 0 }
  expect bank.close_day(on("02-27"), cap) == Forfeit { expired: 20, over_cap: 0 }
  expect bank.close_day(on("02-28"), cap) == Forfeit { expired: 0, over_cap: 100 }
  expect bank == Bank(600, [lot_of(900, "03-01")])
}

test "a payout takes the credit that expires soonest, and never more than there is" {
  var bank = Bank(100, [lot_of(60, "06-01")])
  expect bank.pay(161, on("03-05"), cap) fails Overdrawn { requested: 161, balance: 160, .. }
  bank.pay(70, on("03-05"), cap)
  expect bank == Bank(90, [])
  bank.pay(90, on("03-05"), cap)
  expect bank.total() == 0
}
