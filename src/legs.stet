// Cuts a trip into legs wherever its times go back, and judges the speeds within each leg.
//
// Throughout, `places` has an item for each call, which is none if the stop doesn't fit its line.
import ./feed { Call, Times }
import ./fit { Place }
import ./spans { Span, touches }
import ./speed { Kmh, Visit }

// The bus reaches `to` before it has left `from`, or leaves one stop before it has come.
pub spec fn goes_back(calls: [Call], from: Int, to: Int) -> Bool {
  0 <= from <= to < calls.size
    and calls[from].times is some(left)
    and calls[to].times is some(reached)
    and if from == to { left.departure < left.arrival } else { reached.arrival < left.departure }
}

// Both stops have times and places, and the run between them is too fast even with an extra minute.
pub spec fn is_too_fast(calls: [Call], places: [Place?], from: Int, to: Int, limit: Kmh) -> Bool {
  0 <= from < to < calls.size
    and places.size == calls.size
    and calls[from].times is some(left)
    and calls[to].times is some(reached)
    and places[from] is some(start)
    and places[to] is some(end)
    and speed.exceeds(end.earliest - start.latest, reached.arrival - left.departure + 60, limit)
}

pub data Verdict { steps_back: List<Span>, too_fast: List<Span> }

pub fn judge(calls: [Call], places: [Place?], limit: Kmh) -> Verdict {
  require places.size == calls.size

  // Nothing is made up, and no speed is measured across a time that goes back.
  claim every step in result.steps_back { goes_back(calls, step.from, step.to) }
  claim every run in result.too_fast {
    is_too_fast(calls, places, run.from, run.to, limit)
      and not touches(result.steps_back, run.from, run.to)
  }

  // Wherever a time goes back, that's reported, at the stop or on some of the road between the two.
  claim every at in 0..calls.size {
    if goes_back(calls, at, at) { result.steps_back.has(Span { from: at, to: at }) }
  }

  claim every to in 0..calls.size {
    every from in 0..to {
      if goes_back(calls, from, to) { touches(result.steps_back, from, to) }
    }
  }

  // Wherever the trip is too fast between two stops, some of the road between them is reported.
  claim every to in 0..calls.size {
    every from in 0..to {
      if is_too_fast(calls, places, from, to, limit) {
        touches(result.too_fast, from, to) or touches(result.steps_back, from, to)
      }
    }
  }

  steps = steps_back(calls)
  var too_fast = List<Span>(), start = 0
  for index, step in steps {
    invariant start == if index == 0 { 0 } else { steps[index - 1].to }
    invariant every run in too_fast {
      is_too_fast(calls, places, run.from, run.to, limit) and not touches(steps, run.from, run.to)
    }

    invariant every to in 0..calls.size {
      every from in 0..to {
        if from < start and is_too_fast(calls, places, from, to, limit) {
          touches(too_fast, from, to) or touches(steps, from, to)
        }
      }
    }

    too_fast += too_fast_in(calls, places, start, step.from + 1, limit)
    start = step.to
  }

  too_fast += too_fast_in(calls, places, start, calls.size, limit)
  Verdict { steps_back: steps, too_fast }
}

// Compares each time with the one before it.
fn steps_back(calls: [Call]) -> List<Span> {
  claim every step in result { goes_back(calls, step.from, step.to) }
  claim every j in 0..result.size {
    every i in 0..j { result[i].to <= result[j].from }
  }

  claim every at in 0..calls.size {
    if goes_back(calls, at, at) { result.has(Span { from: at, to: at }) }
  }

  claim every to in 0..calls.size {
    every from in 0..to {
      if goes_back(calls, from, to) { touches(result, from, to) }
    }
  }

  var steps = List<Span>(), previous: (Int, Times)? = none
  for index, call in calls {
    invariant match previous {
      none => steps.is_empty() and every i in 0..index { calls[i].times is none }
      some((before, left)) => 0 <= before < index
        and calls[before].times == left
        and (every step in steps { step.to <= before })
        and (every i in before + 1..index { calls[i].times is none })
        and every i in 0..before {
          if calls[i].times is some(earlier) and left.departure < earlier.departure {
            touches(steps, i, before + 1)
          }
        }
    }

    times = call.times else continue
    if previous is some((before, left)) and times.arrival < left.departure {
      steps.push(Span { from: before, to: index })
    }

    if times.departure < times.arrival { steps.push(Span { from: index, to: index }) }
    previous = (index, times)
  }

  steps
}

// Judges the calls from `start` up to `end`, passing over those that have no time or no place.
fn too_fast_in(calls: [Call], places: [Place?], start: Int, end: Int, limit: Kmh) -> List<Span> {
  require places.size == calls.size, 0 <= start <= end <= calls.size

  claim every run in result {
    start <= run.from and run.to < end and is_too_fast(calls, places, run.from, run.to, limit)
  }

  claim every to in start..end {
    every from in start..to {
      if is_too_fast(calls, places, from, to, limit) { touches(result, from, to) }
    }
  }

  var visits = List<Visit>(), indexes = List<Int>()
  for index in start..end {
    invariant visits.size == indexes.size
    invariant every k in 0..visits.size {
      start <= indexes[k] < index and is_visit(calls[indexes[k]], places[indexes[k]], visits[k])
    }

    invariant every j in 0..indexes.size {
      every i in 0..j { indexes[i] < indexes[j] }
    }

    invariant every i in start..index {
      if calls[i].times is not none and places[i] is not none { indexes.has(i) }
    }

    times = calls[index].times else continue
    Place { earliest, latest } = places[index] else continue
    visits.push(Visit { earliest, latest, arrival: times.arrival, departure: times.departure })
    indexes.push(index)
  }

  speed.too_fast_spans(visits, limit)
    .map(span => { Span { from: indexes[span.from], to: indexes[span.to] } })
}

spec fn is_visit(call: Call, place: Place?, visit: Visit) -> Bool {
  call.times is some(times)
    and place is some(found)
    and visit.earliest == found.earliest
    and visit.latest == found.latest
    and visit.arrival == times.arrival
    and visit.departure == times.departure
}

// A real bus at a stop: where it is, and the seconds at which it comes and goes.
pub data RealVisit { meters: Int, arrival: Size, departure: Size }

// If a real bus keeps to the limit, no run in its rounded timetable is too fast, whichever of its
// stops have lost their times or their places. A `shift` of 0 rounds down, 30 rounds to the nearest
// minute, and 59 rounds up.
pub proof fn a_real_trip_is_never_too_fast(
  run: [RealVisit],
  calls: [Call],
  places: [Place?],
  shift: Int,
  limit: Kmh,
) {
  require 0 <= shift < 60, run.size == calls.size, places.size == calls.size
  require every i in 0..run.size {
    (if places[i] is some(place) { place.earliest <= run[i].meters <= place.latest })
      and if calls[i].times is some(times) {
        times.arrival == (run[i].arrival + shift) / 60 * 60
          and times.departure == (run[i].departure + shift) / 60 * 60
      }
  }

  require every to in 0..run.size {
    every from in 0..to {
      seconds = run[to].arrival - run[from].departure
      not speed.exceeds(run[to].meters - run[from].meters, seconds, limit)
    }
  }

  claim judge(calls, places, limit).too_fast.is_empty()
}
