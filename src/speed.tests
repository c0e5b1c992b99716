// Each pair is a distance in meters and a time in minutes. The limit is 60 km/h, or 1 km a minute.
fn spans(stops: [(Int, Int)]) -> List<(Int, Int)> {
  visits = stops.map(((meters, minute)) => {
    Visit { earliest: meters, latest: meters, arrival: minute * 60, departure: minute * 60 }
  })

  too_fast_spans(visits, 60).map(span => (span.from, span.to))
}

test "a run gets one extra minute, and no more" {
  expect spans([(0, 0), (1000, 0)]).is_empty()
  expect spans([(0, 0), (1001, 0)]) == [(0, 1)]
  expect spans([(0, 0), (6000, 5)]).is_empty()
  expect spans([(0, 0), (6001, 5)]) == [(0, 1)]
}

test "the extra minute doesn't add up from stop to stop" {
  expect spans([(0, 0), (1400, 1), (2800, 2)]).is_empty()
  expect spans([(0, 0), (1400, 1), (2800, 2), (4200, 3)]) == [(0, 3)]
}

test "a span is as short as it can be" {
  expect spans([(0, 0), (1400, 1), (9000, 2), (9500, 3), (20_000, 4)]) == [(1, 2), (3, 4)]
}

test "time spent waiting at a stop isn't running time" {
  first = Visit { earliest: 0, latest: 0, arrival: 0, departure: 600 }
  second = Visit { earliest: 3000, latest: 3000, arrival: 660, departure: 1200 }
  expect too_fast_spans([first, second], 60) == [Span { from: 0, to: 1 }]
}

expect spans([]).is_empty() and spans([(5000, 0)]).is_empty()
expect needed(6001, 300) == 61 and needed(6000, 300) == 60
