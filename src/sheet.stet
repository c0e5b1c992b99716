// Reads a CSV file, such as one of a feed's, and keeps a list of the rows that are wrong.
//
// A row that's reported and not used is "rejected". That's either because it's "garbled", which
// means that its cells can't be matched with the columns, or because of what a cell says.
import csv
import system

// `rows` counts the rows with the same mistake, and `line` is the first of them.
pub data Problem { file: Text, line: Int, message: Text, rows: Int = 1 }

pub type Problems { by_message: Map<(Text, Text), Problem> }

pub fn Problems.new() -> Problems { Problems { by_message: Map() } }

pub fn Problems.add(edit self, file: Str, line: Int, message: Str) {
  first = Problem { file, line, message, rows: 0 }
  edit problem = @by_message.get_or_insert((first.file, first.message), first)
  problem.line = min(problem.line, line)
  problem.rows += 1
}

pub fn Problems.list(self) -> List<Problem> {
  @by_message.values().sorted_by(problem => (problem.file[..], problem.line))
}

// What's known of a file's rejected rows, so that other rows aren't blamed for naming them. A
// garbled row's id is a guess.
pub data Rejected { ids: Set<Text> = Set(), has_garbled_row: Bool = false }

fn Rejected.add_id(edit self, id: Str) {
  if not id.is_empty() { @ids.add(id) }
}

// The failure for a feed that can't be checked at all.
pub data Unreadable { message: Text }

// The failure for a row that has to be rejected.
pub data BadRow { message: Text }

pub type Row {
  reader: csv.LineReader,
  columns: List<Text> = [],
  unnamed: List<Int> = [],  // The positions of the columns whose names are blank.
  complaints: List<Text> = [],
}

fn Row.new() -> Row {
  options = csv.Options {
    leniency: csv.Leniency { quotes: :allow_stray, trim_around_quotes: true },
    max_row_bytes: system.no_limit,
  }

  Row { reader: csv.line_reader_with(options) }
}

pub fn Row.line(self) -> Int { @reader.line }

// A cell is blank if the file doesn't have its column.
pub fn Row.cell(self, column: Str) -> Str {
  position = @columns.find_where(name => name == column) else return ""
  (@reader.row.get(position) else return "").trim()
}

pub fn Row.required(self, column: Str) -> Str {
  text = @cell(column)
  if text.is_empty() { fail BadRow { message: "{column} is blank" } }
  text
}

// Says what's wrong with a cell, as in `stop_lat "north" isn't a latitude`.
pub fn Row.mistake(self, column: Str, what: Str) -> BadRow {
  BadRow { message: "{column} \"{@cell(column)}\" {what}" }
}

pub fn Row.whole_number(self, column: Str) -> u64 {
  @required(column).to_u64() else fail @mistake(column, "isn't a whole number")
}

// Reports a mistake in a row that's still of some use.
pub fn Row.complain(edit self, mistake: BadRow) { @complaints.push(mistake.message) }

// Returns false for a line with nothing in its cells.
fn Row.load(edit self, line: [u8]) -> Bool {
  without_cr = line.strip_suffix("\r") else line
  var outcome = if without_cr.utf8() is some(text) {
    @reader.add_line(text)
  } else {
    @complain(BadRow { message: "the row isn't UTF-8" })
    @reader.add_line(without_cr.utf8_lossy())
  }

  // GTFS has no line breaks in cells, so a quote that's left open spoils only its own line.
  if @reader.is_mid_row() { outcome = @reader.end() }
  match outcome {
    :row => @reader.row.any(cell => not cell.is_blank())
    :need_input => false
    :invalid(reason) => fail BadRow { message: "{reason.message()}" }
  }
}

// Reads a cell of a line that's garbled, by counting its commas.
fn Row.guess(self, line: [u8], column: Str) -> Text {
  position = @columns.find_where(name => name == column) else return ""
  cell = line.split(',').get(position) else return ""
  cell.trim().trim_chars("\"").utf8_lossy()
}

fn Row.check_width(edit self) {
  cells = @reader.row.size
  if cells < @columns.size {
    @complain(BadRow { message: "the row has fewer cells than the header" })
  } else if cells > @columns.size {
    // Even if the extra cells are blank, a stray comma may have moved the others along.
    fail BadRow { message: "the row has more cells than the header" }
  }
}

// A spreadsheet may add columns with no name, which only matter if there's something in them.
fn Row.check_unnamed_columns(edit self) {
  if @unnamed.any(position => @reader.row.get(position) is some(cell) and not cell.is_blank()) {
    @complain(BadRow { message: "the row has a cell in a column with no name" })
  }
}

type Line = blank | garbled | matched

// Loads a line below the header.
fn Row.load_cells(edit self, line: [u8]) -> Line {
  {
    if not @load(line) { return :blank }
    @check_width()
  } catch e {
    @complain(e)
    return :garbled
  }

  @check_unnamed_columns()
  :matched
}

// Reads the first line that isn't blank as the header, and returns the lines below it.
fn Row.load_header(edit self, contents: [u8]) -> [u8] {
  var rest = contents
  while @columns.is_empty() and not rest.is_empty() {
    (line, below) = rest.cut('\n')
    if @load(line) {
      @columns = @reader.row.map(name => name.trim().lower_ascii())
    }

    rest = below else []
  }

  rest
}

// The names in a file's header. It has none if that can't be read, which `open` reports.
pub fn column_names(contents: [u8]) -> List<Text> {
  var row = Row.new()
  _ = row.load_header(contents) catch BadRow { .. } { return [] }
  row.columns.filter(name => not name.is_empty())
}

// A file whose header has been read. `row` is loaded with each line of `body` in turn.
pub type Sheet { file: Str, body: [u8], row: Row }

// An empty file is a problem, but isn't unreadable. It opens as a sheet with no rows.
pub fn open(file: Str, contents: [u8], required_columns: [Str], edit problems: Problems) -> Sheet {
  var row = Row.new()
  body = row.load_header(contents) catch e { fail Unreadable { message: "{file}: {e.message}" } }
  var opened = Sheet { file, body, row }
  if opened.row.columns.is_empty() {
    problems.add(file, 1, "the file is empty, without even a header")
  } else {
    for column in required_columns { opened.require_column(column) }
  }

  opened.report_complaints(edit problems)
  opened
}

fn Sheet.require_column(self, column: Str) {
  count = @row.columns.count(name => name == column)
  if count == 0 {
    fail Unreadable { message: "{@file} has no column {column}" }
  }

  if count > 1 {
    fail Unreadable { message: "{@file} has the column {column} twice" }
  }
}

// Reports the columns that are repeated, and has `each_row` report a cell in one with no name.
pub fn Sheet.check_other_columns(edit self, edit problems: Problems) {
  var seen = Set<Text>()
  for position, name in @row.columns {
    if name.is_empty() {
      @row.unnamed.push(position)
    } else if not seen.add(name) {
      problems.add(@file, @row.line(), "the column {name} is repeated, and only the first is read")
    }
  }
}

// Calls `handle` for each row. A row that's garbled, or that it fails on, is rejected.
pub fn Sheet.each_row(
  take self,
  id_column: Str?,
  edit problems: Problems,
  handle: fn(edit Row) fails BadRow,
) -> Rejected {
  var rejected = Rejected {}
  body = @body
  for line in body.split('\n') {
    match @row.load_cells(line) {
      :blank => {}
      :garbled => {
        rejected.has_garbled_row = true
        if id_column is some(column) { rejected.add_id(@row.guess(line, column)) }
      }
      :matched => handle(edit @row) catch e {
        @row.complain(e)
        if id_column is some(column) { rejected.add_id(@row.cell(column)) }
      }
    }

    @report_complaints(edit problems)
  }

  rejected
}

fn Sheet.report_complaints(edit self, edit problems: Problems) {
  for message in @row.complaints { problems.add(@file, @row.line(), message) }
  @row.complaints.clear()
}
