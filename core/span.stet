import ./align { align_up }

// A run of bytes, from start up to but not including end.
pub data Span { start: Int, end: Int }

pub fn Span.size(self) -> Int { @end - @start }

pub fn Span.is_empty(self) -> Bool { @end <= @start }

pub fn Span.contains(self, inner: Span) -> Bool { @start <= inner.start and inner.end <= @end }

// The bytes that are in both. If there are none, the result's size may be negative.
pub fn Span.overlap(self, other: Span) -> Span {
  Span { start: max(@start, other.start), end: min(@end, other.end) }
}

pub fn Span.meets(self, other: Span) -> Bool { not @overlap(other).is_empty() }

// Whether a block of this size and alignment fits.
pub fn Span.has_room(self, size: Int, alignment: Int) -> Bool {
  align_up(@start, alignment) + size <= @end
}

// The least span that contains both.
pub fn Span.hull(self, other: Span) -> Span {
  Span { start: min(@start, other.start), end: max(@end, other.end) }
}

pub spec fn Span.has(self, offset: Int) -> Bool { @start <= offset < @end }

// Whether any of these spans has the byte at this offset.
pub spec fn covers(spans: [Span], offset: Int) -> Bool {
  any span in spans { span.has(offset) }
}
