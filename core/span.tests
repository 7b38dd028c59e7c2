// Other modules' tests get this by importing it from ./span.
pub fn bytes(start: Int, end: Int) -> Span { Span { start, end } }
