// A statement's JSON is its own fields, with one addition: `closing` also has `as_of`, the
// statement's last day, for the next timesheet to check. A Bank has no date, so the statement is
// written and read through a copy whose closing balance has one.
part of statement

data BankWithAsOf { bank: Flat<Bank>, as_of: Date }  // `Flat` writes its fields beside `as_of`.

pub type StatementWithAsOf {
  from: Date,
  through: Date,
  opening: Bank,
  totals: Totals,
  closing: BankWithAsOf,
  lines: List<Line>,
}
  // This is Statement's claim. The reader tests it here, so JSON that doesn't add up is refused.
  claim rules.adds_up(@opening, @totals, @closing.bank.value)

pub StatementWithAsOf is Json

pub Statement is StandIn {
  rejection = "its closing balance must be as of its last day"

  fn stand_in(self) -> StatementWithAsOf {
    Statement { from, through, opening, totals, closing, lines } = self
    dated = BankWithAsOf { bank: Flat(closing), as_of: through }
    StatementWithAsOf { from, through, opening, totals, closing: dated, lines }
  }

  fn from_stand_in(take written: StatementWithAsOf) -> Statement? {
    StatementWithAsOf { from, through, opening, totals, closing, lines } = take written
    if closing.as_of != through { return none }
    Statement { from, through, opening, totals, closing: closing.bank.value, lines }
  }
}
