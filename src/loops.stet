// Where a line passes a stop twice, the speed check gives the run before the stop the first pass,
// and the run after it the second. A bus can't have both, so this looks for one pass that suits
// both.
import ./feed { Times }
import ./fit
import ./spans { Span }
import ./speed { Kmh }

// `passes` has the distances along the line at which the stop may be, in rising order.
pub data Candidate { passes: List<Size>, times: Times? } where not passes.is_empty()

// A stop's latest pass that isn't ruled out yet, and the stops that ruled out the later ones.
data Choice { pass: Int, reasons: Span }

// Returns a part of the trip that's impossible whichever passes are meant, or none if some choice
// of passes is in order and within the limit.
//
// Each stop starts on its last pass. It moves back only when it has to, because the bus can't get
// there in time or a later stop is behind it, so a stop that runs out of passes has none that
// works.
pub fn impossible_span(stops: [Candidate], limit: Kmh) -> Span? {
  var choices = List.filled_by(stops.size, i => {
    Choice { pass: stops[i].passes.size - 1, reasons: Span { from: i, to: i } }
  })

  var has_moved = true
  while has_moved {
    has_moved = false
    for index in 0..stops.size {
      while obstacle(stops, choices, index, limit) is some(other) {
        (own, theirs) = (choices[index].reasons, choices[other].reasons)
        reasons = Span { from: min(own.from, theirs.from), to: max(own.to, theirs.to) }
        if choices[index].pass == 0 { return reasons }
        choices[index] = Choice { pass: choices[index].pass - 1, reasons }
        has_moved = true
      }
    }
  }

  none
}

// Returns the nearest stop that rules out the pass which this one is on.
fn obstacle(stops: [Candidate], choices: [Choice], index: Int, limit: Kmh) -> Int? {
  here = stops[index].passes[choices[index].pass]
  if stops[index].times is some(times) {
    for before in reverse 0..index {
      left = stops[before].times else continue
      meters = here - stops[before].passes[choices[before].pass]
      if speed.is_impossible(meters, times.arrival - left.departure, limit) { return before }
    }
  }

  for after in index + 1..stops.size {
    if here - fit.slack > stops[after].passes[choices[after].pass] { return after }
  }

  none
}
