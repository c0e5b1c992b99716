// The command line. This is the only module that reads files or prints.
import cli
import file_details
import io
import system
import ./accept
import ./check
import ./feed { Feed }
import ./gtfs
import ./listing
import ./narrow
import ./placing
import ./report
import ./sheet
import ./speed

type Folders = List<cli.File> where it.size > 0

// Finds impossible speeds, stops out of order and vehicles due in two places at once.
// Each FOLDER holds one operator's GTFS files, unzipped.
data Options {
  folders: Folders,
  max_speed: speed.Kmh = 120,  // the fastest that a bus can go, in km/h
  max_offset: Size = 100,      // the farthest that a stop can be from its line, in meters
  max_gap: u16 = 180,          // the longest from one of a trip's times to the next, in minutes
  min_turnaround: u16 = 0,     // the least time that a bus stands between trips, in minutes
  list: Bool,                  // print CSV with a row for each faulty trip, in place of the reports
  accept: cli.File?,           // leave out the faults that match these rows, kept from a list
  route: Text?,                // show just the findings for the trips that have this route_id
  trip: Text?,                 // show where this trip's stops are placed, in place of the findings
}
  where trip is none or folders.size == 1, "--trip takes just one FOLDER",
    trip is none or not list, "--trip can't be used with --list",
    trip is none or accept is none, "--trip can't be used with --accept",
    route is none or folders.size == 1, "--route takes just one FOLDER",
    trip is none or route is none, "--trip can't be used with --route"

Options is cli.Cli {
  folders as "FOLDER",
  max_speed as "--max-speed KMH",
  max_offset as "--max-offset METERS",
  max_gap as "--max-gap MINUTES",
  min_turnaround as "--min-turnaround MINUTES",
  accept as "--accept FILE",
  route as "--route ID",
  trip as "--trip ID"
}

// The last use of any other option counts, but one of these would drop what an earlier one named.
const single_options: [Str] = ["--accept", "--route", "--trip"]

// cli can only refuse repeats of all the options or none, and its help says that a List can be
// repeated. So these are counted here.
fn read_options() -> Options {
  options = cli.read<Options>("buscheck")

  // cli has refused any value that looks like an option, unless it's joined to its name by `=`.
  words = Env.args()
  before_operands = words[..(words.find_where(word => word == "--") else words.size)]
  for option in single_options {
    if before_operands.count(word => word.cut('=').0 == option) > 1 {
      fail cli.invalid("buscheck", system.unquoted_line("{option} can only be given once"))
    }
  }

  options
}

fn Options.limits(self) -> check.Limits {
  check.Limits {
    max_speed: @max_speed,
    max_offset: @max_offset,
    max_gap_minutes: @max_gap,
    min_turnaround_minutes: @min_turnaround,
  }
}

// A run's exit code is that of its worst outcome.
table Outcome | exit_code: u8 {
  clean       | 0
  findings    | 1
  unchecked   | 2
  output_lost | 3
}

fn Outcome.or_worse(self, other: Outcome) -> Outcome {
  if other.exit_code > @exit_code { other } else { self }
}

// A link that leads nowhere reads like a missing file, but the feed was meant to have that file.
fn read_if_present(path: Path, file: gtfs.File) -> List<u8>? {
  io.read(path) catch io.Error { reason: :missing, .. } {
    _ = file_details.link_target(path) catch io.Error { reason: :missing, .. } { return none }
    fail sheet.Unreadable { message: "{file.file_name()} is a link to a missing file" }
  }
}

fn read_feed(folder: Path) -> Feed {
  details = io.stat(folder) else fail sheet.Unreadable { message: "no such folder" }
  if details.kind is not :folder {
    fail sheet.Unreadable { message: "this isn't a folder. If it's a zip file, unzip it first" }
  }

  var files = gtfs.Files()
  for file in gtfs.File.all {
    files[file] = read_if_present("{folder}/{file.file_name()}", file) else continue
  }

  gtfs.read(files)
}

// The failure for a folder that gets a message in place of a report.
data Unchecked { message: Text }

fn load(folder: cli.File) -> Feed {
  read_feed(folder.path()) catch e {
    fail match e {
      sheet.Unreadable(reason) => Unchecked { message: "{folder}: {reason.message}" }
      io.Error(reason) => Unchecked { message: reason.unquoted() }
    }
  }
}

// A trip whose row is garbled could be on any route.
fn may_have_route(schedule: Feed, route: Text) -> Bool {
  schedule.has_garbled_trip or schedule.trips.any(trip => trip.route == route)
}

fn findings_to_show(
  name: Str,
  schedule: Feed,
  options: Options,
  known: accept.Known?,
) -> accept.Sifted {
  // Accepting comes first, so that a row which another route needs isn't said to match nothing.
  accept.Sifted { findings, accepted } =
    accept.sift(known, name, schedule, check.findings(schedule, options.limits()))
  accept.Sifted { findings: narrow.to_route(options.route, schedule, findings), accepted }
}

// `text` is the folder's report, or its rows of the list.
data Checked { text: Text, outcome: Outcome }

fn check_folder(folder: cli.File, options: Options, known: accept.Known?) -> Checked {
  // A folder is called clean only if it was loaded, and none of its rows was wrong.
  claim if succeeds and result.outcome is :clean {
    any load(_) returned schedule { schedule.problems.is_empty() }
  }

  // Nor is it if anything was found for its vehicles, or on its roads unless that was accepted.
  claim if succeeds and result.outcome is :clean and options.route is none {
    any check.findings(_, _) returned found {
      (found.stretches.is_empty() or known is not none) and found.conflicts.is_empty()
    }
  }

  // Nor if anything on its roads is left, once what's accepted is taken out.
  claim if succeeds and result.outcome is :clean and options.route is none {
    any accept.sift(_, _, _, _) returned sifted { sifted.findings.stretches.is_empty() }
  }

  // A route is called clean only if it has a trip, and none of its trips is in an overlap, or has a
  // fault that wasn't accepted.
  claim if succeeds and result.outcome is :clean and options.route is some(id) {
    any load(_) returned schedule {
      (any trip in schedule.trips { trip.route == id })
        and (any check.findings(_, _) returned found {
          (known is not none or narrow.has_no_fault(id, schedule, found))
            and narrow.has_no_overlap(id, schedule, found)
        })
        and any accept.sift(_, _, _, _) returned sifted {
          narrow.has_no_fault(id, schedule, sifted.findings)
        }
    }
  }

  (name, schedule) = ("{folder}", load(folder))
  if options.route is some(id) and not may_have_route(schedule, id) {
    fail Unchecked { message: "{name}: there's no route \"{id}\"" }
  }

  accept.Sifted { findings, accepted } = findings_to_show(name, schedule, options, known)
  text = if options.list {
    listing.text(name, schedule, findings)
  } else {
    report.text(name, schedule, findings, accepted, options.route)
  }

  Checked { text, outcome: if findings.count() == 0 { :clean } else { :findings } }
}

fn complain(outcome: Outcome, message: Str) -> Outcome {
  _ = io.report(outcome.exit_code, "buscheck: {system.unquoted_line(message)}")
  outcome
}

// Returns `outcome`, unless the text can't be written.
fn print(text: Str, outcome: Outcome) -> Outcome {
  io.write_stdout(text) catch e {
    return complain(:output_lost, "the report is incomplete: {e}")
  }

  outcome
}

// Prints each folder's report or rows as soon as it's checked, and returns the worst outcome.
fn check_folders(options: Options, known: accept.Known?) -> Outcome {
  if options.list and print(listing.header, :clean) is :output_lost { return :output_lost }

  var worst = Outcome.clean, has_printed = false
  for folder in options.folders {
    checked = check_folder(folder, options, known) catch e {
      worst = worst.or_worse(complain(:unchecked, e.message))
      continue
    }

    text = if has_printed and not options.list { "\n" + checked.text } else { checked.text }
    worst = worst.or_worse(print(text, checked.outcome))
    if worst is :output_lost { break }
    has_printed = true
  }

  worst
}

fn show_trip(folder: cli.File, id: Str, max_offset: Size) -> Outcome {
  schedule = load(folder) catch e { return complain(:unchecked, e.message) }
  trip = schedule.trips.first_where(trip => trip.id == id)
    else return complain(:unchecked, "{folder}: there's no trip \"{id}\"")
  placement = placing.place(schedule, placing.Pattern.of(trip), max_offset)
  print(report.trip_table(schedule, trip, placement.places), :clean)
}

fn main() -> u8 {
  // A later folder that's clean can't hide an earlier one that isn't, or that wasn't checked.
  claim if result == 0 {
    check_folder never failed
      and (every check_folder(_, _, _) returned checked { checked.outcome is :clean })
      and (every show_trip(_, _, _) returned outcome { outcome is :clean })
      and every print(_, _) returned outcome { outcome is :clean }
  }

  // Nothing is checked or printed unless the accepted rows could be used.
  claim if accept.read failed _ {
    check_folder never called and show_trip never called and print never called and result == 2
  }

  options = read_options() catch e { return cli.report(e) }
  if options.trip is some(id) {
    return show_trip(options.folders[0], id, options.max_offset).exit_code
  }

  known = options.accept.map(file => accept.read("{file}", io.read(file.path()))) catch e {
    match e {
      accept.Refused(refused) => for message in refused.messages {
        _ = complain(:unchecked, message)
      }
      io.Error(reason) => _ = complain(:unchecked, reason.unquoted())
    }

    return Outcome.unchecked.exit_code
  }

  check_folders(options, known).exit_code
}
