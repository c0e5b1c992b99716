// Tests a trip's running times, given where its stops are along its route.
import ./faults { Evidence, Run }
import ./feed { Call, Times }
import ./legs
import ./loops
import ./placing { Placement }
import ./spans { Span }
import ./speed { Kmh }

// What's wrong with the calls in `span`.
pub data TripFault { span: Span, evidence: Evidence }

// A stop that has no place is passed over in judging speeds.
pub fn check(calls: [Call], placement: Placement, limit: Kmh) -> List<TripFault> {
  require placement.places.size == calls.size

  // A run, and the figures that are shown for it, are over the limit, even with the extra minute.
  claim every fault in result {
    if fault.evidence is :too_fast(run) {
      legs.is_too_fast(calls, placement.places, fault.span.from, fault.span.to, limit)
        and speed.exceeds(run.meters, run.arrives - run.leaves + 60, limit)
    }
  }

  // Wherever the trip is too fast between two stops, a fault has some of the road between them.
  claim every to in 0..calls.size {
    every from in 0..to {
      if legs.is_too_fast(calls, placement.places, from, to, limit) {
        any fault in result { fault.span.from < to and from < fault.span.to }
      }
    }
  }

  verdict = legs.judge(calls, placement.places, limit)
  found = verdict.steps_back.map(span => step_back(calls, span))
    + verdict.too_fast.map(span => too_fast(calls, placement, span, limit))
  found + on_every_pass(calls, placement, found.map(fault => fault.span), limit)
}

// Looks for times that suit none of a loop's passes. It keeps out of the spans that are `reported`,
// since a fault there would rule out every pass, and be reported twice.
fn on_every_pass(
  calls: [Call],
  placement: Placement,
  reported: [Span],
  limit: Kmh,
) -> List<TripFault> {
  claim every fault in result { fault.evidence is :too_fast_on_every_pass }

  if placement.open_passes.is_empty() { return [] }

  var found = List<TripFault>(), parts = Span { from: 0, to: calls.size - 1 }.without(reported)
  while parts.pop() is some(part) {
    span = impossible_part(calls, placement.open_passes, part, limit, _ => true) else continue
    wider = with_its_causes(calls, placement.passes, span, limit, i => part.from <= i <= part.to)
    found.push(TripFault { span: wider, evidence: :too_fast_on_every_pass })
    parts += part.without([wider])
  }

  found.sorted_by(fault => fault.span.from)
}

fn times_of(call: Call) -> Times {
  call.times else panic("a span ends at stops that have times")
}

fn step_back(calls: [Call], span: Span) -> TripFault {
  (left, reached) = (times_of(calls[span.from]), times_of(calls[span.to]))
  evidence: Evidence = if span.from == span.to {
    :time_goes_back(left.arrival, left.departure)
  } else {
    :time_goes_back(left.departure, reached.arrival)
  }

  TripFault { span, evidence }
}

fn too_fast(calls: [Call], placement: Placement, span: Span, limit: Kmh) -> TripFault {
  if not placement.passes.is_empty() {
    wider =
      with_its_causes(calls, placement.passes, span, limit, i => i == span.from or i == span.to)
    if wider != span {
      return TripFault { span: wider, evidence: :too_fast_on_every_pass }
    }
  }

  (some(start), some(end)) = (placement.places[span.from], placement.places[span.to])
    else panic("a run is between stops that have places")
  run = Run {
    meters: end.earliest - start.latest,
    leaves: times_of(calls[span.from]).departure,
    arrives: times_of(calls[span.to]).arrival,
  }

  TripFault { span, evidence: :too_fast(run) }
}

// A misplaced stop can push other stops onto the wrong pass of a loop, and make the road between
// them look too fast. So this widens an impossible span until it's impossible by itself, wherever
// the stops outside it may be.
fn with_its_causes(
  calls: [Call],
  passes: [List<Size>],
  span: Span,
  limit: Kmh,
  uses_time: fn(Int) -> Bool,
) -> Span {
  span.widened(
    calls.size,
    part => impossible_part(calls, passes, part, limit, uses_time) is not none,
  ) else panic("a trip is impossible if a part of it is")
}

// Looks at the calls `within` a span, and at the times of those that `uses_time` picks.
fn impossible_part(
  calls: [Call],
  passes: [List<Size>],
  within: Span,
  limit: Kmh,
  uses_time: fn(Int) -> Bool,
) -> Span? {
  var candidates = List<loops.Candidate>(), call_indexes = List<Int>()
  for index in within.from..within.to + 1 {
    if passes[index].is_empty() { continue }
    times: Times? = if uses_time(index) { calls[index].times } else { none }
    candidates.push(loops.Candidate { passes: passes[index], times })
    call_indexes.push(index)
  }

  span = try loops.impossible_span(candidates, limit)
  Span { from: call_indexes[span.from], to: call_indexes[span.to] }
}
