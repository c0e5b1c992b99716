// Parts of a trip.

// The positions of two stops in a trip.
pub data Span { from: Int, to: Int }

// One of the spans has some of the road between these two stops.
pub spec fn touches(spans: [Span], from: Int, to: Int) -> Bool {
  any span in spans { span.from < to and from < span.to }
}

// Returns the parts that are left when the others are cut out. A part keeps the stops at its ends.
pub fn Span.without(self, others: [Span]) -> List<Span> {
  var parts = List<Span>(), from = @from
  for other in others.sorted_by(span => span.from) {
    parts.push(Span { from, to: min(other.from, @to) })
    from = max(from, other.to)
  }

  parts.push(Span { from, to: @to })
  parts.filter(part => part.from < part.to)
}

// Widens the span until it `is_enough`, and then drops the added stops that it can do without.
// Returns none if even the whole trip, of `size` stops, isn't enough.
pub fn Span.widened(self, size: Int, is_enough: fn(Span) -> Bool) -> Span? {
  require 0 <= @from <= @to < size

  claim if result is some(wider) {
    0 <= wider.from <= @from and @to <= wider.to < size and is_enough(wider)
  }

  claim if result is none { not is_enough(Span { from: 0, to: size - 1 }) }

  var from = @from, to = @to
  while not is_enough(Span { from, to }) {
    if from == 0 and to == size - 1 { return none }
    (from, to) = (max(from - 1, 0), min(to + 1, size - 1))
  }

  while from < @from and is_enough(Span { from: from + 1, to }) { from += 1 }
  while to > @to and is_enough(Span { from, to: to - 1 }) { to -= 1 }
  Span { from, to }
}
