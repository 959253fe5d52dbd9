// Mina's timesheet from examples/, which most tests of examples start from. Each method makes one
// change to the file's text, so a test can give it a value that no `Timesheet` could hold. Dates
// are days of 2027, such as 03-31.
import json
import ./timesheet { Timesheet }

pub data SheetFile { text: Text }

const source: Str = embed "../examples/mina.json"

// Alone, she has 1:20 at risk on 04-09, 6:30 on 04-10 and 6:00 on 04-12.
pub const mina = SheetFile { text: source }

// The same, with crunch outer hours that last until 04:00.
pub const late_mina = mina.with_crunch_hours("07:00-04:00")

pub const mina_statement: Str = embed "../examples/mina-statement.txt"
pub const mina_advice: Str = embed "../examples/mina-advice.txt"

pub fn SheetFile.sheet(self) -> Timesheet { Timesheet.from_json(@text) }

pub fn SheetFile.named(self, tester: Str) -> SheetFile { @with_field("tester", json.quote(tester)) }

pub fn SheetFile.starting_on(self, date: Str) -> SheetFile { @with_field("from", quoted(date)) }

pub fn SheetFile.ending_on(self, date: Str) -> SheetFile { @with_field("through", quoted(date)) }

pub fn SheetFile.with_outer_hours(self, span: Str) -> SheetFile {
  @with_field("outer_hours", json.quote(span))
}

pub fn SheetFile.with_crunch_hours(self, span: Str) -> SheetFile {
  @with_field("crunch_outer_hours", json.quote(span))
}

pub fn SheetFile.with_monday_core(self, span: Str) -> SheetFile {
  @with_field("core", json.encode([span]))
}

// Dates her opening balance.
pub fn SheetFile.with_as_of(self, date: Str) -> SheetFile {
  @with_first_member("opening", "\"as_of\": {quoted(date)}")
}

// Replaces her payout of 03-17.
pub fn SheetFile.with_payout(self, minutes: Int) -> SheetFile { @with_field("paid", "{minutes}") }

// Replaces a date's entry with this JSON. A new date goes ahead of all the others.
pub fn SheetFile.with_entry(self, date: Str, entry: Str) -> SheetFile {
  if @text.contains("{quoted(date)}: ") { return @with_field("2027-{date}", entry) }
  @with_first_member("days", "{quoted(date)}: {entry}")
}

// Replaces a date's entry with these worked spans, which have spaces between them.
pub fn SheetFile.with_work(self, date: Str, worked: Str) -> SheetFile {
  @with_entry(date, entry_of("worked", worked))
}

// The same, and drops every other entry.
pub fn SheetFile.with_only_work(self, date: Str, worked: Str) -> SheetFile {
  @with_field("days", "\{{quoted(date)}: {entry_of("worked", worked)}}")
}

// Replaces a date's entry with this span of time off.
pub fn SheetFile.with_booking(self, date: Str, off: Str) -> SheetFile {
  @with_entry(date, entry_of("off", off))
}

pub fn SheetFile.on_one_line(self) -> SheetFile { SheetFile { text: @text.replace("\n", "") } }

// Gives the first field of this name a new value, which is JSON.
pub fn SheetFile.with_field(self, name: Str, value: Str) -> SheetFile {
  key = "\"{name}\": "
  (before, some(rest)) = @text.cut_text(key) else panic("the file has no such field")
  SheetFile { text: "{before}{key}{value}{rest[value_size(rest)..]}" }
}

fn SheetFile.with_first_member(self, object: Str, member: Str) -> SheetFile {
  start = "\"{object}\": \{"
  (before, some(rest)) = @text.cut_text(start) else panic("the file has no such object")
  SheetFile { text: "{before}{start}{member}, {rest}" }
}

// A value ends at the first comma or closing bracket that's outside its own brackets.
fn value_size(text: Str) -> Int {
  var depth = 0
  for at, byte in text.bytes {
    if depth == 0 and byte is ',' | ']' | '}' | '\n' { return at }
    if byte is '[' | '{' { depth += 1 } else if byte is ']' | '}' { depth -= 1 }
  }

  panic("that value has no end")
}

fn quoted(date: Str) -> Text { "\"2027-{date}\"" }

fn entry_of(field: Str, spans: Str) -> Text {
  json.object().put(field, spans.words().map(span => Text(span))).finish()
}
