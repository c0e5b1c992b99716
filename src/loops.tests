// Each stop has its passes in half kilometers, and the minutes since the last timed stop, if any.
type HalfKilometers = Int where 0 <= it <= 12
type Passes = List<HalfKilometers> where 1 <= it.size <= 3
type Minutes = Int where 0 <= it <= 3
type ModelStops = List<(Passes, Minutes?)> where it.size <= 6

// Tries every choice of passes. At 60 km/h, a bus covers two half kilometers in a minute.
fn can_be_run(stops: [(List<Int>, Int?)], done: List<(Int, Int?)>) -> Bool {
  (passes, minute) = stops.first() else return true
  passes.any(pass => {
    is_allowed = done.all(((earlier, left)) => {
      is_late = minute is some(now) and left is some(then) and pass - earlier > 2 * (now - then + 1)
      earlier <= pass and not is_late
    })

    is_allowed and can_be_run(stops[1..], done + [(pass, minute)])
  })
}

test "a trip is impossible only if every choice of passes is, and so is the span" (
  drawn: ModelStops,
) {
  var model = List<(List<Int>, Int?)>(), stops = List<Candidate>(), minute = 0
  for (passes, minutes) in drawn {
    minute += minutes else 0
    model.push((passes.map(pass => Int(pass)), minutes.map(_ => minute)))
    stops.push(Candidate {
      passes: passes.map(pass => Size(pass * 500)).sorted(),
      times: minutes.map(_ => Times { arrival: minute * 60, departure: minute * 60 }),
    })
  }

  found = impossible_span(stops, 60)
  expect (found is none) == can_be_run(model, [])
  if found is some(span) { expect not can_be_run(model[span.from..span.to + 1], []) }
}
