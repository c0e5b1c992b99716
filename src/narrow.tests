import ./messy { Messy }
import ./report
import ./samples { Sample, main_street }

// The findings' numbers and their order may change.
fn faults_in(rows: [List<Text>]) -> List<Text> {
  rows.filter(row => not row[5].is_empty()).map(row => row[2..].join("|")).sorted()
}

test "a route's faults are exactly its rows from the whole list" (feed: Messy) {
  sample = feed.sample()
  whole = sample.rows()
  for route in ["r0", "r1", "r2"] {
    expect faults_in(sample.rows(route)) == faults_in(whole.filter(row => row[3] == route))
  }
}

test "a route keeps each line about the files, and each overlap of one of its trips" (feed: Messy) {
  sample = feed.sample()
  whole = sample.rows().filter(row => row[5].is_empty())
  for route in ["r0", "r1", "r2"] {
    // The two rows of an overlap have the same detail.
    expected = whole.filter(row => {
      row[2] == "In the files" or whole.any(own => own[3] == route and own[6] == row[6])
    })

    left = sample.rows(route).filter(row => row[5].is_empty())
    expect left.map(row => row[2..].join("|")) == expected.map(row => row[2..].join("|"))
  }
}

test "a route's trips are still named if they're each paired with another route's" {
  var sample = main_street()
  sample.trip("long", "A@8:00 A@10:00", block: "7", route: "2")
  sample.trip("a", "A@8:10 A@8:30", block: "7")
  sample.trip("b", "A@8:20 A@8:40", block: "7")
  sample.trip("other", "A@9:00 A@9:10", block: "7", route: "3")
  expect sample.rows("1").map(row => copy row[4]) == ["long", "a", "long", "b"]
}

test "a turnaround between two routes is for the one that arrives" {
  var sample = main_street()
  sample.trip("in", "B@8:00 A@8:10", block: "7")
  sample.trip("out", "E@8:10 D@8:20", block: "7", route: "2")
  expect sample.rows("1").map(row => row[2..5].join("|")) == ["Short turnaround|1|in"]
  expect sample.rows("2").is_empty()
}

test "another route's trip between two of this route's makes up no turnaround" {
  var sample = main_street()
  sample.trip("a", "B@8:00 A@8:10", block: "7")
  sample.trip("link", "A@8:10 E@8:11", block: "7", route: "2")
  sample.trip("b", "E@8:11 D@8:20", block: "7")
  expect sample.rows("1").is_empty()
}

// The lines about the files are left out, since they're for every route.
fn route_report(sample: Sample, route: Text?) -> Text {
  schedule = sample.read()
  found = Findings { ..to_route(route, schedule, sample.findings()), problems: [] }
  report.text("f", schedule, found, route: route)
}

test "a route that shares no vehicle is reported as if it were the whole feed" (feed: Messy) {
  for route in 0..3 {
    alone = route_report(feed.of_routes([route]), none).cut('\n')
    expect route_report(feed.of_routes([0, 1, 2]), "r{route}")
      == "{alone.0} on route r{route}\n{alone.1 else ""}"
  }
}
