// Shows each stop's place, or "-" if it's left out.
fn fitted(passes: List<List<Size>>) -> Text {
  most_stops(passes)
    .map(found => {
      place = found else return "-"
      if place.earliest == place.latest {
        "{place.earliest}"
      } else {
        "{place.earliest}..{place.latest}"
      }
    })
    .join(" ")
}

test "the order of the stops says which pass of a corner is meant" {
  expect fitted([[0], [1000, 5000], [3000], [1000, 5000], [6000]]) == "0 1000 3000 5000 6000"
  expect fitted([[0], [3000], [1000, 5000], [6000]]) == "0 3000 5000 6000"
  expect fitted([[0, 4000], [2000], [0, 4000]]) == "0 2000 4000"
}

test "where the order doesn't say, both passes are allowed for" {
  expect fitted([[0], [1000, 5000], [6000]]) == "0 1000..5000 6000"
}

test "a stop can be a little behind the earlier ones, but that doesn't add up" {
  expect fitted([[0], [500], [470], [900]]) == "0 500 470 900"
  expect fitted([[0], [500], [469], [900]]) == "0 - 469 900"
  expect fitted([[500], [480], [460], [440]]).count("-") == 2
}

test "one stray stop doesn't take the others with it" {
  expect fitted([[0], [9000], [2000], [3000], [4000]]) == "0 - 2000 3000 4000"
  expect fitted([[1000], [2000], [3000], [0], [4000]]) == "1000 2000 3000 - 4000"
  expect fitted([[0], [], [2000]]) == "0 - 2000"
  expect fitted([[], []]) == "- -" and fitted([]) == ""
}

// Tries every way to place or leave out each stop.
fn most_that_fit(passes: [List<Size>], placed: List<Size>) -> Int {
  choices = passes.first() else return placed.size
  var most = most_that_fit(passes[1..], placed)
  for pass in choices {
    if placed.all(before => before - 30 <= pass) {
      most = max(most, most_that_fit(passes[1..], placed + [pass]))
    }
  }

  most
}

type Step = Int where 0 <= it <= 9
type FewSteps = List<Step> where it.size <= 3
type FewStops = List<FewSteps> where it.size <= 7

test "as few stops as possible are left out" (stops: FewStops) {
  passes = stops.map(steps => steps.map(step => Size(step * 15)))
  expect most_stops(passes).count(place => place is not none) == most_that_fit(passes, [])
}
