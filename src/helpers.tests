// Short ways to write values in tests.
import ./span { Span }

pub fn span_of(text: Str) -> Span { Span.read(text) else panic("that isn't a span") }

// Reads spans with spaces between them.
pub fn spans_of(text: Str) -> List<Span> { text.words().map(word => span_of(word)) }
