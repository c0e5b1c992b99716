// Reads the rows that a planner has kept from a list, and takes their faults out of the findings.
import ./faults
import ./listing { Entry }
import ./report
import ./sheet

// One folder's rows, with the lines that each is on.
type Rows = Map<Entry, List<Int>>

pub type Known { file: Text, by_folder: Map<Text, Rows> }

// The failure for a file that has anything wrong with it, since a damaged row could match too much.
pub data Refused { messages: List<Text> }

const columns: [Str] = ["folder", "kind", "route", "trip", "stops", "detail"]

pub fn read(file: Str, contents: [u8]) -> Known {
  var by_folder = Map<Text, Rows>(), problems = sheet.Problems.new()
  sheet.each_row(file, contents, columns, none, edit problems, (edit row) => {
    (folder, entry) = (folder_key(row.required("folder")), entry_in(row))
    by_folder.get_or_insert(folder, Rows()).get_or_insert(entry, []).push(row.line())
  }, ignores_other_columns: true) catch e {
    fail Refused { messages: [e.message] }
  }

  messages = problems.list().map(problem => report.problem_line(problem))
  if not messages.is_empty() { fail Refused { messages } }
  Known { file, by_folder }
}

fn entry_in(row: sheet.Row) -> Entry {
  kind = row.required("kind")
  if not faults.Kind.all.any(each => each.title == kind) {
    fail row.mistake("kind", "can't be accepted")
  }

  as_listed(Entry {
    kind,
    route: row.cell("route"),
    trip: row.cell("trip"),
    stops: row.required("stops"),
    detail: row.cell("detail"),
  })
}

// Cells are compared as the list shows them. That also puts back a ' that a spreadsheet has
// dropped.
fn as_listed(entry: Entry) -> Entry {
  Entry {
    kind: entry.kind,
    route: listing.safe_cell(entry.route),
    trip: listing.safe_cell(entry.trip),
    stops: listing.safe_cell(entry.stops),
    detail: listing.safe_cell(entry.detail),
  }
}

// A cell loses the spaces around it when it's read, so a folder's name has to as well.
fn folder_key(name: Str) -> Text { listing.safe_cell(name.trim_chars(" ").trim_end_chars("/")) }
