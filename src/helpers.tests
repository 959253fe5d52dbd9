// Short ways to write values in tests.
import time { Date }
import ./bank { Lot, Minutes }
import ./span { Span }

pub fn span_of(text: Str) -> Span { Span.read(text) else panic("that isn't a span") }

// Reads spans with spaces between them.
pub fn spans_of(text: Str) -> List<Span> { text.words().map(word => span_of(word)) }

// Reads a day of 2027, such as 03-31. March 1 is a Monday.
pub fn on(text: Str) -> Date { Date.parse("2027-{text}") else panic("that isn't a date") }

pub fn lot_of(minutes: Minutes, expires: Str) -> Lot {
  Lot { earned: on("01-01"), expires: on(expires), minutes }
}
