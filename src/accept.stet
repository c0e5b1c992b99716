// Reads the rows that a planner has kept from a list, and takes their faults out of the findings.
import ./check { Findings }
import ./faults { Case, Fault, has_case }
import ./feed { Feed, StopId }
import ./listing { Entry }
import ./report
import ./sheet
import ./stretches { Stretch }

// One folder's rows, with the lines that each is on.
type Rows = Map<Entry, List<Int>>

pub type Known { file: Text, by_folder: Map<Text, Rows> }

// The failure for a file that has anything wrong with it, since a misread row could match too much.
pub data Refused { messages: List<Text> }

const columns: [Str] = ["folder", "kind", "route", "trip", "stops", "detail"]

pub fn read(file: Str, contents: [u8]) -> Known {
  var by_folder = Map<Text, Rows>(), problems = sheet.Problems.new()
  rows = sheet.open(file, contents, columns, edit problems) catch e {
    fail Refused { messages: [e.message] }
  }

  // The other columns are the planner's own, so they aren't checked.
  _ = rows.each_row(none, edit problems, (edit row) => {
    (folder, entry) = (folder_key(row.required("folder")), entry_in(row))
    by_folder.get_or_insert(folder, Rows()).get_or_insert(entry, []).push(row.line())
  })

  messages = problems.list().map(problem => report.problem_line(problem))
  if not messages.is_empty() { fail Refused { messages } }
  Known { file, by_folder }
}

fn entry_in(row: sheet.Row) -> Entry {
  kind = row.required("kind")
  if not faults.Kind.all.any(each => each.title == kind) {
    fail row.mistake("kind", "can't be accepted")
  }

  as_listed(Entry {
    kind,
    route: row.cell("route"),
    trip: row.cell("trip"),
    stops: row.required("stops"),
    detail: row.cell("detail"),
  })
}

// Cells are compared as the list shows them. That also puts back a ' that a spreadsheet has
// dropped.
fn as_listed(entry: Entry) -> Entry {
  Entry {
    kind: entry.kind,
    route: listing.safe_cell(entry.route),
    trip: listing.safe_cell(entry.trip),
    stops: listing.safe_cell(entry.stops),
    detail: listing.safe_cell(entry.detail),
  }
}

// A cell loses the spaces around it when it's read, so a folder's name has to as well.
fn folder_key(name: Str) -> Text { listing.safe_cell(name.trim_chars(" ").trim_end_chars("/")) }

// The list's rows that were matched, each by its stops and its case, and the accepted rows that
// matched them, each by the first line that it's on.
data Matches { listed: Set<(List<StopId>, Case)> = Set(), used: Set<Int> = Set() }

// What's left of a folder's findings, and what was taken out.
pub data Sifted { findings: Findings, accepted: report.Accepted = report.Accepted {} }

spec fn matches(row: Entry, listed: Entry) -> Bool {
  row.kind == listed.kind
    and row.stops == listed.stops
    and (row.route == "" or row.route == listed.route)
    and (row.trip == "" or row.trip == listed.trip)
    and (row.detail == "" or row.detail == listed.detail)
}

spec fn is_matched(rows: Rows, listed: Entry) -> Bool {
  any row, _ in rows { matches(row, listed) }
}

pub fn sift(known: Known?, folder: Str, schedule: Feed, take found: Findings) -> Sifted {
  // No row can hide a conflict, or a row that couldn't be read.
  claim result.findings.problems == (old found).problems
  claim result.findings.conflicts == (old found).conflicts

  // Nothing is hidden in a folder that has no rows.
  claim if not (known is some(given) and given.by_folder.has(folder_key(folder))) {
    identical(result.findings, old found)
  }

  // Where it has some, each trip's fault stays, with its figures, unless one of them matches it.
  claim if known is some(given) and given.by_folder.get(folder_key(folder)) is some(own) {
    every stretch in (old found).stretches {
      every fault in stretch.faults {
        every trip, case in fault.trips {
          is_matched(own, listed_row(schedule, fault.stops, case))
            or any kept in result.findings.stretches {
              has_case(kept.faults, fault.stops, trip, case)
            }
        }
      }
    }
  }

  // And none that's left is matched.
  claim if known is some(given) and given.by_folder.get(folder_key(folder)) is some(own) {
    every stretch in result.findings.stretches {
      every fault in stretch.faults {
        every _, case in fault.trips {
          not is_matched(own, listed_row(schedule, fault.stops, case))
        }
      }
    }
  }

  accepting = known else return Sifted { findings: found }
  rows = accepting.by_folder.get(folder_key(folder)) else return Sifted { findings: found }

  Matches { listed, used } = find_matches(rows, schedule, found.stretches)
  found.stretches =
    stretches.keeping(found.stretches, (stops, _, case) => not listed.has((copy stops, case)))
  accepted = report.Accepted {
    hidden: listed.map(((_, case)) => case.trip),
    file: accepting.file,
    unused_lines: unused_lines(rows, used),
  }

  Sifted { findings: found, accepted }
}

fn find_matches(rows: Rows, schedule: Feed, all: [Stretch]) -> Matches {
  // A trip's fault is among them exactly when a row matches its row of the list.
  claim every (stops, case) in result.listed { is_matched(rows, listed_row(schedule, stops, case)) }
  claim every stretch in all {
    every fault in stretch.faults {
      every _, case in fault.trips {
        if is_matched(rows, listed_row(schedule, fault.stops, case)) {
          result.listed.has((fault.stops, case))
        }
      }
    }
  }

  var found = Matches {}
  for index, stretch in all {
    invariant every done in all[..index] {
      every fault in done.faults {
        every _, case in fault.trips {
          if is_matched(rows, listed_row(schedule, fault.stops, case)) {
            found.listed.has((fault.stops, case))
          }
        }
      }
    }

    spec before = found.listed
    for at, fault in stretch.faults {
      invariant every (stops, case) in found.listed {
        is_matched(rows, listed_row(schedule, stops, case))
      }

      invariant every earlier in before { found.listed.has(earlier) }
      invariant every done in stretch.faults[..at] {
        every _, case in done.trips {
          if is_matched(rows, listed_row(schedule, done.stops, case)) {
            found.listed.has((done.stops, case))
          }
        }
      }

      found.add(rows, schedule, fault)
    }
  }

  found
}

fn Matches.add(edit self, rows: Rows, schedule: Feed, fault: Fault) {
  claim every earlier in old @listed { @listed.has(earlier) }
  claim every (stops, case) in @listed {
    (old @listed).has((stops, case)) or is_matched(rows, listed_row(schedule, stops, case))
  }

  claim every _, case in fault.trips {
    if is_matched(rows, listed_row(schedule, fault.stops, case)) {
      @listed.has((fault.stops, case))
    }
  }

  for _, case in fault.trips {
    invariant every (stops, own) in @listed {
      (old @listed).has((stops, own)) or is_matched(rows, listed_row(schedule, stops, own))
    }

    // Each trip that's done has been added if it matches.
    invariant every done, own in fault.trips {
      if not _rest.has(done) and is_matched(rows, listed_row(schedule, fault.stops, own)) {
        @listed.has((fault.stops, own))
      }
    }

    matching = matching_rows(rows, listed_row(schedule, fault.stops, case))
    if not matching.is_empty() { @listed.add((fault.stops, case)) }
    for row in matching { @used.add(rows[row][0]) }
  }
}

fn listed_row(schedule: Feed, stops: [StopId], case: Case) -> Entry {
  as_listed(listing.case_entry(schedule, stops, case))
}

// There may be very many rows, so this looks up each of the eight that could match.
fn matching_rows(rows: Rows, listed: Entry) -> List<Entry> {
  claim every row in result { rows.has(row) and matches(row, listed) }
  claim every row, _ in rows {
    if matches(row, listed) { result.has(row) }
  }

  var found = List<Entry>(), row = copy listed
  for detail in [listed.detail[..], ""] {
    row.detail = detail
    for route in [listed.route[..], ""] {
      row.route = route
      for trip in [listed.trip[..], ""] {
        row.trip = trip
        if rows.has(row) { found.push(row) }
      }
    }
  }

  found
}

fn unused_lines(rows: Rows, used: Set<Int>) -> List<Int> {
  var lines = List<Int>()
  for _, numbers in rows {
    if not used.has(numbers[0]) { lines.extend(numbers) }
  }

  lines.sorted()
}
