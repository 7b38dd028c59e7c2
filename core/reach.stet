// The bytes that a task's windows let it reach.
import ./span { Span }
import ./window { Window }

// The spans are in order, and no two of them touch.
pub type Reach { pub readonly spans: List<Span> = [] }

pub fn Reach.of(windows: [Window]) -> Reach {
  var spans = List<Span>()
  for window in windows { window.each_run(window.enabled, run => spans.push(run)) }
  spans.sort_by(span => span.start)

  var kept = 0
  for index in 0..spans.size {
    span = spans[index]
    if kept > 0 and span.start <= spans[kept - 1].end {
      spans[kept - 1].end = max(spans[kept - 1].end, span.end)
    } else {
      spans[kept] = span
      kept += 1
    }
  }

  spans.truncate(kept)
  Reach { spans }
}

pub fn Reach.size(self) -> Int { @spans.sum(span => span.size()) }

// Returns the unbroken run of reachable bytes that has this one, if it can be reached.
pub fn Reach.run_at(self, offset: Int) -> Span? {
  @spans.first_where(span => span.start <= offset < span.end)
}

// Visits each part of a span that can't be reached.
pub fn Reach.each_missing(self, span: Span, visit: fn(Span)) {
  var at = span.start
  for reached in @spans {
    if reached.start >= span.end { break }
    if at < reached.start { visit(Span { start: at, end: reached.start }) }
    at = max(at, reached.end)
  }

  if at < span.end { visit(Span { start: at, end: span.end }) }
}

// Counts the bytes of a span that can't be reached.
pub fn Reach.missing_size(self, span: Span) -> Int {
  var total = 0
  @each_missing(span, part => { total += part.size() })
  total
}

// Visits each run of bytes that this can reach and the other can't.
pub fn Reach.each_beyond(self, other: Reach, visit: fn(Span)) {
  for span in @spans { other.each_missing(span, visit) }
}
