// Small feeds for the tests. They lie on the equator, so that places can be given in meters.
import ./check
import ./feed { Feed }
import ./gtfs { File }
import ./report

const meters_per_degree = 111_194.926_644_558_73

const weekdays = "monday,tuesday,wednesday,thursday,friday,saturday,sunday"

// Writes a latitude and a longitude.
pub fn coordinates(east: Int, north: Int) -> Text {
  "{F64(north) / meters_per_degree},{F64(east) / meters_per_degree}"
}

pub data Sample { files: Map<File, Text> }

pub fn Sample.new() -> Sample {
  Sample {
    files: Map.of_pairs([
      (File.stops, "stop_id,stop_name,stop_lat,stop_lon\n"),
      (File.trips, "route_id,trip_id,shape_id,service_id,block_id\n"),
      (
        File.calendar,
        "service_id,{weekdays},start_date,end_date\ndaily,1,1,1,1,1,1,1,20270104,20270131\n",
      ),
      (File.calendar_dates, "service_id,date,exception_type\n"),
      (File.vehicle_assignments, "vehicle_id,block_id,trip_id,service_id,date\n"),
      (File.shapes, "shape_id,shape_pt_sequence,shape_pt_lat,shape_pt_lon\n"),
      (File.stop_times, "trip_id,stop_sequence,stop_id,arrival_time,departure_time\n"),
    ]),
  }
}

pub fn Sample.row(edit self, file: File, row: Str) { @files.get_or_insert(file, "").add("{row}\n") }

pub fn Sample.stop(edit self, id: Str, east: Int, north: Int = 0) {
  @row(:stops, "{id},,{coordinates(east, north)}")
}

pub fn Sample.shape(edit self, id: Str, corners: [(Int, Int)]) {
  for sequence, (east, north) in corners {
    @row(:shapes, "{id},{sequence},{coordinates(east, north)}")
  }
}

// `days` is like "1111100", from Monday to Sunday. January 4, 2027 is a Monday.
pub fn Sample.service(
  edit self,
  id: Str,
  days: Str,
  first: Str = "20270104",
  last: Str = "20270131",
) {
  @row(:calendar, "{id},{days.char_list().map(day => "{day}").join(",")},{first},{last}")
}

// `calls` is like "A@8:00 B C@8:10-8:12", where B has no time, and the bus waits at C.
pub fn Sample.trip(
  edit self,
  id: Str,
  calls: Str,
  shape: Str = "",
  service: Str = "daily",
  block: Str = "",
  route: Str = "1",
) {
  @row(:trips, "{route},{id},{shape},{service},{block}")
  for sequence, call in calls.words().list() {
    (stop, times) = call.cut('@')
    (arrival, departure) = (times else "").cut('-')
    @row(:stop_times, "{id},{sequence},{stop},{arrival},{departure else arrival}")
  }
}

pub fn Sample.read(self) -> Feed {
  gtfs.read(Map.of_pairs(@files.map((file, text) => (file, copy text.bytes))))
}

// At 60 km/h, a bus covers a kilometer in each minute.
pub const limits = check.Limits { max_speed: 60, max_offset: 100, max_gap_minutes: 180 }

pub fn Sample.findings(self) -> check.Findings { check.findings(@read(), limits) }

pub fn Sample.whole_report(self) -> Text {
  schedule = @read()
  report.text("sample", schedule, check.findings(schedule, limits))
}

pub fn Sample.notes(self) -> List<Text> {
  @whole_report().lines().filter(line => line.starts_with("Note:")).map(line => "{line}")
}

// Returns the report's lines, without its first line, its notes, its blank lines and its indents.
pub fn Sample.report(self) -> List<Text> {
  text = @whole_report()
  text.lines()[1..]
    .filter(line => not line.is_empty() and not line.starts_with("Note:"))
    .map(line => "{line.trim()}")
}

// Whether the report has this id as a word of its own, so that s1 isn't found in s10.
pub fn Sample.names(self, stop: Str) -> Bool {
  @report().any(line => line.words().any(word => word.trim_suffix(",").trim_suffix(":") == stop))
}

// Five stops, A to E, that are a kilometer apart on a straight road.
pub fn main_street() -> Sample {
  var sample = Sample.new()
  for index, id in ["A", "B", "C", "D", "E"] { sample.stop(id, index * 1000) }
  sample
}
