// Damages a clean feed at random, in the ways that leave part of it unreadable. A change that
// leaves a well-formed feed, such as a lost row or a wrong digit, can't always be noticed.
import ./check
import ./gtfs { File }
import ./samples { Sample, main_street }
import ./sheet

// Every file has rows, and every optional column that's read is in use.
fn whole_feed() -> Sample {
  var sample = main_street()
  sample.shape("S", [(0, 0), (2000, 0), (4000, 0)])
  sample.trip("t", "A@8:00 B C@8:06-8:07 D@8:10", shape: "S", block: "7")
  sample.trip("u", "D@23:55 A@0:05", block: "7")
  sample.trip("often", "A@9:00 E@9:10")
  sample.row(:agency, "agency_name,agency_timezone\nBuses,Europe/London")
  sample.row(:calendar_dates, "daily,20270105,2")
  sample.row(:frequencies, "trip_id,headway_secs\noften,600")
  for row in ["bus,7,,daily,", "van,,u,,20270106"] { sample.row(:vehicle_assignments, row) }
  sample
}

type Damage =
  | gibberish  // This goes in a cell that has to be a number, a time, a date or another row's id.
  | not_utf8
  | open_quote
  | lone_cr
  | extra_cell
  | lost_cell
  | cut_short
  | joined_rows
  | repeated_column
  | lost_column_name
  | lost_header
  | emptied  // Nothing is left, or just a byte-order mark or blank lines.

// The numbers are taken modulo what the file has.
data Hit { damage: Damage, row: u16, column: u16 }

// Whether any text will do in a column. A row that names a trip is for that trip, whatever its
// block.
fn is_free(file: File, column: Str, names_a_trip: Bool) -> Bool {
  match column {
    "stop_name" | "route_id" | "vehicle_id" | "agency_name" | "headway_secs" => true
    "stop_id" => file is :stops
    "shape_id" => file is :shapes
    "service_id" => file is :calendar_dates
    "block_id" => names_a_trip
    else => false
  }
}

fn damaged(file: File, text: Str, hit: Hit) -> List<u8> {
  var rows: List<List<Text>> = text.lines().map(line => line.split(',').map(cell => "{cell}"))
  header = copy rows[0]
  (any_row, row) = (Int(hit.row) % rows.size, 1 + Int(hit.row) % (rows.size - 1))
  (columns, column) = (List.filled_by(header.size, at => at), Int(hit.column) % header.size)
  match hit.damage {
    :gibberish => {
      names_a_trip = header.find("trip_id") is some(at) and not rows[row][at].is_empty()
      strict = columns.filter(at => not is_free(file, header[at], names_a_trip))
      rows[row][strict[Int(hit.column) % strict.size]] = "?"
    }
    :not_utf8 => rows[any_row][column].add("~")  // This is made into a bad byte below.
    :open_quote => rows[any_row][column].insert(0, "\"")
    :lone_cr => rows[any_row][column].insert(0, "\r ")
    :extra_cell => rows[row].push("x")
    :lost_cell => _ = rows[row].remove(column)
    :cut_short => {
      rows.truncate(row + 1)
      rows[row].truncate(max(column, 1))
    }
    :joined_rows => rows[row] += copy rows[row]
    :repeated_column => for edit cells in rows { cells.push(copy cells[column]) }
    :lost_column_name => {
      used = columns.filter(at => not rows[row][at].is_empty())
      rows[0][used[Int(hit.column) % used.size]] = ""
    }
    :lost_header => _ = rows.remove(0)
    :emptied => return copy ["", "\u{feff}", "\r\n", " ,\n\n"][(hit.row +% hit.column) % 4].bytes
  }

  rows.map(cells => "{cells.join(",")}\n").join("").bytes.map(b => if b == '~' { 0xe9 } else { b })
}

fn findings_after(hits: [(File, Hit)]) -> check.Findings {
  sample = whole_feed()
  var files = Map.of_pairs(sample.files.map((file, text) => (file, copy text.bytes)))
  for (file, hit) in hits { files[file] = damaged(file, sample.files[file], hit) }
  check.findings(gtfs.read(files), samples.limits)
}

fn is_called_clean(hits: [(File, Hit)]) -> Bool {
  findings = findings_after(hits) catch sheet.Unreadable { .. } { return false }
  findings.count() == 0
}

test "the feed that's damaged has every file, and is clean before" {
  expect File.all.all(file => whole_feed().files.has(file))
  expect is_called_clean([])
}

test "each kind of damage is noticed in each column of each file" {
  (file, damage) = (each(File.all), each(Damage.all))
  for column in 0..whole_feed().files[file].lines()[0].split(',').count() {
    for row in 0..2 {
      expect not is_called_clean([(file, Hit { damage, row: u16(row), column: u16(column) })])
    }
  }
}

type Hits = List<(File, Hit)> where 1 <= it.size <= 3

test "a feed that's damaged at random isn't called clean" (hits: Hits) {
  expect not is_called_clean(hits)
}

test "damage to a stop's or a shape's row is all that's reported, so long as its id is left" {
  file = each(File.stops, File.shapes)
  damage =
    each(Damage.gibberish, :not_utf8, :open_quote, :lone_cr, :extra_cell, :lost_cell, :joined_rows)
  lines = whole_feed().files[file].lines().map(line => "{line}")
  for row in 1..lines.size {
    for column in 1..lines[0].split(',').count() {
      findings = findings_after([(file, Hit { damage, row: u16(row), column: u16(column) })])
      in_file = findings.problems.count(problem => problem.file == file.file_name())
      expect in_file > 0 and findings.count() == in_file
    }
  }
}
