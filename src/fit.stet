// Chooses one pass of the line for each stop, so that the stops come in travel order.
//
// Throughout, `passes` has a list for each stop, of the distances along the line at which the line
// comes by. Taking each stop's nearest pass would go wrong wherever a loop meets itself.
import ./spans { Span }

// Two bays of one station may be surveyed the wrong way round, so a stop can be this many meters
// behind an earlier one.
pub const slack = 30

pub spec fn is_fit(passes: [List<Size>], places: [Size]) -> Bool {
  places.size == passes.size
    and (every i in 0..places.size { passes[i].has(places[i]) })
    and every j in 0..places.size {
      every i in 0..j { places[i] - 30 <= places[j] }
    }
}

// Returns the first pass that can follow stops which got as far as `reach`.
fn first_pass(choices: [Size], reach: Size) -> Size? {
  claim if result is some(first) { choices.has(first) and reach - slack <= first }
  claim every pass in choices {
    if reach - slack <= pass { result is some(first) and first <= pass }
  }

  choices.filter(pass => reach - slack <= pass).min()
}

// Returns the last pass that can come before stops which are as early as `floor`.
fn last_pass(choices: [Size], floor: Size) -> Size? {
  claim if result is some(last) { choices.has(last) and last - slack <= floor }
  claim every pass in choices {
    if pass - slack <= floor { result is some(last) and pass <= last }
  }

  choices.filter(pass => pass - slack <= floor).max()
}

// Puts each stop as early as it can go, or returns none if the stops can't be put in order.
pub fn earliest(passes: [List<Size>]) -> List<Size>? {
  claim if result is some(places) { is_fit(passes, places) }
  claim every other: List<Size> {
    if is_fit(passes, other) {
      result is some(places) and every i in 0..places.size { places[i] <= other[i] }
    }
  }

  var places = List<Size>(), reach: Size = 0
  for at, choices in passes {
    invariant every i in 0..at { passes[i].has(places[i]) and places[i] <= reach }

    invariant every other: List<Size> {
      if is_fit(passes, other) {
        (every i in 0..at { places[i] <= other[i] })
          and every j in at..passes.size { reach - 30 <= other[j] }
      }
    }

    place = try first_pass(choices, reach)
    places.push(place)
    reach = max(reach, place)
  }

  places
}

// Puts each stop as late as it can go, or returns none if the stops can't be put in order.
pub fn latest(passes: [List<Size>]) -> List<Size>? {
  claim if result is some(places) { is_fit(passes, places) }
  claim every other: List<Size> {
    if is_fit(passes, other) {
      result is some(places) and every i in 0..places.size { other[i] <= places[i] }
    }
  }

  var places = List<Size>.filled(passes.size, 0), floor: Size = Size.largest()
  for at, choices in reverse passes {
    invariant every i in at..passes.size { passes[i].has(places[i]) and floor <= places[i] }

    invariant every other: List<Size> {
      if is_fit(passes, other) {
        (every i in at..passes.size { other[i] <= places[i] })
          and every j in 0..at { other[j] - 30 <= floor }
      }
    }

    places[at] = try last_pass(choices, floor)
    floor = min(floor, places[at])
  }

  places
}

// How far along the line a stop is, at the least and at the most.
pub data Place { earliest: Size, latest: Size }

// Returns a place for each stop, or none if the stops can't be put in order.
pub fn all_stops(passes: [List<Size>]) -> List<Place>? {
  claim if result is some(places) { is_fit(passes, places.map(place => place.earliest)) }
  claim if result is some(places) { is_fit(passes, places.map(place => place.latest)) }

  // If there's any way to fit the stops in order, they're all placed, and that way is allowed for.
  claim every other: List<Size> {
    if is_fit(passes, other) {
      result is some(places)
        and every i in 0..places.size { places[i].earliest <= other[i] <= places[i].latest }
    }
  }

  (lows, highs) = (try earliest(passes), try latest(passes))
  List.filled_by(passes.size, i => Place { earliest: lows[i], latest: highs[i] })
}

// Places as many stops as can be in order, and gives none for the others.
pub fn most_stops(passes: [List<Size>]) -> List<Place?> {
  claim result.size == passes.size

  // No stop is left out if there's any way to fit them all.
  claim every other: List<Size> {
    if is_fit(passes, other) {
      every i in 0..result.size {
        result[i] is some(place) and place.earliest <= other[i] <= place.latest
      }
    }
  }

  if all_stops(passes) is some(places) { return places.map(place => some(place)) }

  kept = longest_chain(passes)
  kept_places = all_stops(kept.map(stop => copy passes[stop])) else panic("a chain is in order")
  var places = List<Place?>.filled(passes.size, none)
  for index, stop in kept { places[stop] = kept_places[index] }
  places
}

// Returns a run of stops around the one `at` that can't be put in order even by themselves, so any
// stop that's to blame is among them. It's none if all the stops can be put in order.
pub fn clash_around(passes: [List<Size>], at: Int) -> Span? {
  require 0 <= at < passes.size

  claim if result is some(span) { 0 <= span.from <= at <= span.to < passes.size }
  claim if result is some(span) {
    every places: List<Size> { not is_fit(passes[span.from..span.to + 1], places) }
  }

  claim if result is none { earliest(passes) is not none }

  Span { from: at, to: at }.widened(passes.size, span => {
    earliest(passes[span.from..span.to + 1]) is none
  })
}

// The last stop of a chain of stops that are in order. `before` is the position of another Link.
data Link { stop: Int, reach: Size, before: Int? }

// Returns the positions of the most stops that can be in order.
fn longest_chain(passes: [List<Size>]) -> List<Int> {
  // best[n] is the chain of n + 1 stops that leaves the most line for the stops after it.
  var links = List<Link>(), best = List<Int>()
  for stop, choices in passes {
    for length in reverse 0..best.size + 1 {
      before: Int? = if length == 0 { none } else { best[length - 1] }
      reach_before: Size = before.map(link => links[link].reach) else 0
      reach = max(reach_before, first_pass(choices, reach_before) else continue)
      if length < best.size and links[best[length]].reach <= reach { continue }

      if length < best.size { best[length] = links.size } else { best.push(links.size) }
      links.push(Link { stop, reach, before })
    }
  }

  var chain = List<Int>(), next: Int? = best.last()
  while next is some(link) {
    chain.push(links[link].stop)
    next = links[link].before
  }

  chain.reversed()
}
