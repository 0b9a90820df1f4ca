// Ranges of frames, channels, blocks or positions in a list.

// It includes its start, but not its end.
pub data Span { start: Int, end: Int }

pub fn up_to(end: Int) -> Span { Span { start: 0, end } }

pub fn Span.size(self) -> Int { @end - @start }
pub fn Span.shifted(self, by: Int) -> Span { Span { start: @start + by, end: @end + by } }

// The part of the span between these bounds. If there's none, its size isn't positive.
pub fn Span.clipped(self, start: Int, end: Int) -> Span {
  Span { start: max(@start, start), end: min(@end, end) }
}

pub fn Span.covering(self, other: Span) -> Span {
  Span { start: min(@start, other.start), end: max(@end, other.end) }
}

// Cuts the span into parts of this size, of which the last may be shorter.
pub fn Span.divided(self, part_size: Int) -> List<Span> {
  require part_size > 0
  claim if @start <= @end { @is_divided_into(result) }

  List.filled_by(@size().ceil_div(part_size), i => {
    start = @start + i * part_size
    Span { start, end: min(start + part_size, @end) }
  })
}

// Whether the parts follow one another from the span's start to its end.
pub spec fn Span.is_divided_into(self, parts: [Span]) -> Bool {
  @end == @reached(parts, parts.size) and every i, part in parts {
    @start <= part.start < part.end <= @end and part.start == @reached(parts, i)
  }
}

// Where the first few parts end.
pub spec fn Span.reached(self, parts: [Span], count: Int) -> Int {
  parts.get(count - 1)?.end else @start
}
