// The feeds that the tests share, and ways to build one and to look at what's found in it.
import csv
import ./check
import ./feed { Feed }
import ./gtfs { File }
import ./listing
import ./narrow
import ./report

const meters_per_degree = 111_194.926_644_558_73

const weekdays = "monday,tuesday,wednesday,thursday,friday,saturday,sunday"

// Writes the latitude and the longitude of a place that's given in meters from 0, 0 on the equator.
pub fn coordinates(east: Int, north: Int) -> Text {
  "{F64(north) / meters_per_degree},{F64(east) / meters_per_degree}"
}

pub data Sample { files: Map<File, Text> }

pub fn Sample.new() -> Sample {
  Sample {
    files: Map.of_pairs([
      (File.stops, "stop_id,stop_name,stop_lat,stop_lon\n"),
      (File.trips, "route_id,trip_id,shape_id,service_id,block_id\n"),
      (
        File.calendar,
        "service_id,{weekdays},start_date,end_date\ndaily,1,1,1,1,1,1,1,20270104,20270131\n",
      ),
      (File.calendar_dates, "service_id,date,exception_type\n"),
      (File.vehicle_assignments, "vehicle_id,block_id,trip_id,service_id,date\n"),
      (File.shapes, "shape_id,shape_pt_sequence,shape_pt_lat,shape_pt_lon\n"),
      (File.stop_times, "trip_id,stop_sequence,stop_id,arrival_time,departure_time\n"),
    ]),
  }
}

pub fn Sample.row(edit self, file: File, row: Str) { @files.get_or_insert(file, "").add("{row}\n") }

pub fn Sample.stop(edit self, id: Str, east: Int, north: Int = 0) {
  @row(:stops, "{id},,{coordinates(east, north)}")
}

pub fn Sample.shape(edit self, id: Str, corners: [(Int, Int)]) {
  for sequence, (east, north) in corners {
    @row(:shapes, "{id},{sequence},{coordinates(east, north)}")
  }
}

// `days` is like "1111100", from Monday to Sunday. January 4, 2027 is a Monday.
pub fn Sample.service(
  edit self,
  id: Str,
  days: Str,
  first: Str = "20270104",
  last: Str = "20270131",
) {
  @row(:calendar, "{id},{days.char_list().map(day => "{day}").join(",")},{first},{last}")
}

// `calls` is like "A@8:00 B C@8:10-8:12", where B has no time, and the bus waits at C.
pub fn Sample.trip(
  edit self,
  id: Str,
  calls: Str,
  shape: Str = "",
  service: Str = "daily",
  block: Str = "",
  route: Str = "1",
) {
  @row(:trips, "{route},{id},{shape},{service},{block}")
  for sequence, call in calls.words().list() {
    (stop, times) = call.cut('@')
    (arrival, departure) = (times else "").cut('-')
    @row(:stop_times, "{id},{sequence},{stop},{arrival},{departure else arrival}")
  }
}

pub fn Sample.read(self) -> Feed {
  gtfs.read(Map.of_pairs(@files.map((file, text) => (file, copy text.bytes))))
}

// At 60 km/h, a bus covers a kilometer in each minute.
pub const limits = check.Limits { max_speed: 60, max_offset: 100, max_gap_minutes: 180 }

pub fn Sample.findings(self) -> check.Findings { check.findings(@read(), limits) }

pub fn Sample.whole_report(self) -> Text {
  schedule = @read()
  report.text("sample", schedule, check.findings(schedule, limits))
}

pub fn Sample.notes(self) -> List<Text> {
  @whole_report().lines().filter(line => line.starts_with("Note:")).map(line => "{line}")
}

// Returns the report's lines, without its first line, its notes, its blank lines and its indents.
pub fn Sample.report(self) -> List<Text> {
  text = @whole_report()
  text.lines()[1..]
    .filter(line => not line.is_empty() and not line.starts_with("Note:"))
    .map(line => "{line.trim()}")
}

// Whether the report has this id as a word of its own, so that s1 isn't found in s10.
pub fn Sample.names(self, stop: Str) -> Bool {
  @report().any(line => line.words().any(word => word.trim_suffix(",").trim_suffix(":") == stop))
}

// Returns the cells of the list that has these findings, without its header.
pub fn Sample.rows_for(self, findings: check.Findings) -> List<List<Text>> {
  csv.rows(listing.text("f", @read(), findings), ',')
}

pub fn Sample.rows(self, route: Text? = none) -> List<List<Text>> {
  @rows_for(narrow.to_route(route, @read(), @findings()))
}

// Five stops, A to E, that are a kilometer apart on a straight road.
pub fn main_street() -> Sample {
  var sample = Sample.new()
  for index, id in ["A", "B", "C", "D", "E"] { sample.stop(id, index * 1000) }
  sample
}

// The report on one trip along the main street.
pub fn report_of(calls: Str) -> List<Text> {
  var sample = main_street()
  sample.trip("t", calls)
  sample.report()
}

pub fn clean_feed() -> Sample {
  var sample = main_street()
  sample.shape("S", [(0, 0), (4000, 0)])
  sample.trip("t", "A@8:00 B@8:03 C@8:06", shape: "S", block: "7")
  sample
}

// A clean feed in which every file has rows, and every optional column that's read is in use.
pub fn whole_feed() -> Sample {
  var sample = main_street()
  sample.shape("S", [(0, 0), (2000, 0), (4000, 0)])
  sample.trip("t", "A@8:00 B C@8:06-8:07 D@8:10", shape: "S", block: "7")
  sample.trip("u", "D@23:55 A@0:05", block: "7")
  sample.trip("often", "A@9:00 E@9:10")
  sample.row(:agency, "agency_name,agency_timezone\nBuses,Europe/London")
  sample.row(:calendar_dates, "daily,20270105,2")
  sample.row(:frequencies, "trip_id,headway_secs\noften,600")
  for row in ["bus,7,,daily,", "van,,u,,20270106"] { sample.row(:vehicle_assignments, row) }
  sample
}

// Six stops up the meridian, and a service that runs on weekdays. The last two stops are far off.
pub fn meridian() -> Sample {
  var sample = Sample.new()
  sample.row(:stops, "A,,51.50,0\nB,,51.51,0\nC,,51.52,0\nD,,51.53,0\nE,,51.60,0\nF,,51.61,0")
  sample.service("W", "1111100", last: "20270129")
  sample
}

// Each trip is its route, its id, its block and its calls.
pub fn on_meridian(trips: [(Str, Str, Str, Str)]) -> Sample {
  var sample = meridian()
  for (route, id, block, calls) in trips {
    sample.trip(id, calls, service: "W", block: block, route: route)
  }

  sample
}

// Mill Lane is off two shapes, by different distances.
pub fn mill_lane() -> Sample {
  var sample = Sample.new()
  sample.row(:stops, "A,,51.50,0\nB,Mill Lane,51.52,0.004\nC,,51.54,0")
  sample.row(:shapes, "L,1,51.5,0\nL,2,51.54,0\nM,1,51.5,-0.001\nM,2,51.54,-0.001")
  sample.trip("t1", "A@8:00 B@8:05 C@8:10", shape: "L", block: "a")
  sample.trip("t2", "A@9:00 B@9:05 C@9:10", shape: "M", block: "b", route: "2")
  sample.trip("t3", "A@10:00 B@10:00 C@10:01", shape: "L", block: "c")
  sample
}
