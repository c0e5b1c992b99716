// Reads a CSV file, such as one of a feed's, and keeps a list of the rows that are wrong.
//
// A row that's reported and not used is "rejected". That's either because it's "garbled", which
// means that its cells can't be matched with the columns, or because of what a cell says.
import csv
import system

// `rows` counts the rows with the same mistake, and `line` is the first of them.
pub data Problem { file: Text, line: Int, message: Text, rows: Int = 1 }

pub type Problems { by_message: Map<(Text, Text), Problem> }

pub fn Problems.new() -> Problems { Problems { by_message: Map() } }

pub fn Problems.add(edit self, file: Str, line: Int, message: Str) {
  first = Problem { file, line, message, rows: 0 }
  edit problem = @by_message.get_or_insert((first.file, first.message), first)
  problem.line = min(problem.line, line)
  problem.rows += 1
}

pub fn Problems.list(self) -> List<Problem> {
  @by_message.values().sorted_by(problem => (problem.file[..], problem.line))
}

// What's known of a file's rejected rows, so that other rows aren't blamed for naming them. A
// garbled row's id is a guess.
pub data Rejected { ids: Set<Text> = Set(), has_garbled_row: Bool = false }

fn Rejected.add_id(edit self, id: Str) {
  if not id.is_empty() { @ids.add(id) }
}

// The failure for a feed that can't be checked at all.
pub data Unreadable { message: Text }

// The failure for a row that has to be rejected.
pub data BadRow { message: Text }

pub type Row {
  reader: csv.LineReader,
  columns: List<Text> = [],
  unnamed: List<Int> = [],  // The positions of the columns whose names are blank.
  complaints: List<Text> = [],
}

fn Row.new() -> Row {
  options = csv.Options {
    leniency: csv.Leniency { quotes: :allow_stray, trim_around_quotes: true },
    max_row_bytes: system.no_limit,
  }

  Row { reader: csv.line_reader_with(options) }
}

pub fn Row.line(self) -> Int { @reader.line }

// A cell is blank if the file doesn't have its column.
pub fn Row.cell(self, column: Str) -> Str {
  position = @columns.find_where(name => name == column) else return ""
  (@reader.row.get(position) else return "").trim()
}

pub fn Row.required(self, column: Str) -> Str {
  text = @cell(column)
  if text.is_empty() { fail BadRow { message: "{column} is blank" } }
  text
}

// Says what's wrong with a cell, as in `stop_lat "north" isn't a latitude`.
pub fn Row.mistake(self, column: Str, what: Str) -> BadRow {
  BadRow { message: "{column} \"{@cell(column)}\" {what}" }
}

pub fn Row.whole_number(self, column: Str) -> u64 {
  @required(column).to_u64() else fail @mistake(column, "isn't a whole number")
}

// Reports a mistake in a row that's still of some use.
pub fn Row.complain(edit self, mistake: BadRow) { @complaints.push(mistake.message) }

// Returns false for a line with nothing in its cells.
fn Row.load(edit self, line: [u8]) -> Bool {
  without_cr = line.strip_suffix("\r") else line
  var outcome = if without_cr.utf8() is some(text) {
    @reader.add_line(text)
  } else {
    @complain(BadRow { message: "the row isn't UTF-8" })
    @reader.add_line(without_cr.utf8_lossy())
  }

  // GTFS has no line breaks in cells, so a quote that's left open spoils only its own line.
  if @reader.is_mid_row() { outcome = @reader.end() }
  match outcome {
    :row => @reader.row.any(cell => not cell.is_blank())
    :need_input => false
    :invalid(reason) => fail BadRow { message: "{reason.message()}" }
  }
}

// Reads a cell of a line that's garbled, by counting its commas.
fn Row.guess(self, line: [u8], column: Str) -> Text {
  position = @columns.find_where(name => name == column) else return ""
  cell = line.split(',').get(position) else return ""
  cell.trim().trim_chars("\"").utf8_lossy()
}

fn Row.check_width(edit self) {
  cells = @reader.row.size
  if cells < @columns.size {
    @complain(BadRow { message: "the row has fewer cells than the header" })
  } else if cells > @columns.size {
    // Even if the extra cells are blank, a stray comma may have moved the others along.
    fail BadRow { message: "the row has more cells than the header" }
  }
}

// A spreadsheet may add columns with no name, which only matter if there's something in them.
fn Row.check_unnamed_columns(edit self) {
  if @unnamed.any(position => @reader.row.get(position) is some(cell) and not cell.is_blank()) {
    @complain(BadRow { message: "the row has a cell in a column with no name" })
  }
}

type Line = blank | garbled | matched

// Loads a line below the header.
fn Row.load_cells(edit self, line: [u8]) -> Line {
  {
    if not @load(line) { return :blank }
    @check_width()
  } catch e {
    @complain(e)
    return :garbled
  }

  @check_unnamed_columns()
  :matched
}

fn Row.as_names(self) -> List<Text> { @reader.row.map(name => name.trim().lower_ascii()) }

fn Row.use_as_header(edit self, file: Str, required_columns: [Str]) {
  @columns = @as_names()
  for column in required_columns {
    count = @columns.count(name => name == column)
    if count == 0 { fail Unreadable { message: "{file} has no column {column}" } }
    if count > 1 {
      fail Unreadable { message: "{file} has the column {column} twice" }
    }
  }
}

fn Row.check_other_columns(edit self) {
  var seen = Set<Text>()
  for position, name in copy @columns {
    if name.is_empty() {
      @unnamed.push(position)
    } else if not seen.add(name) {
      @complain(BadRow { message: "the column {name} is repeated, and only the first is read" })
    }
  }
}

// The names in a file's header. It has none if that can't be read, which `each_row` reports.
pub fn column_names(contents: [u8]) -> List<Text> {
  var row = Row.new()
  for line in contents.split('\n') {
    is_filled = row.load(line) catch BadRow { .. } { return [] }
    if is_filled { return row.as_names().filter(name => not name.is_empty()) }
  }

  []
}

// Calls `handle` for each row. A row that's garbled, or that it fails on, is rejected.
// With `ignores_other_columns`, it's no problem if such a column is repeated or has no name.
pub fn each_row(
  file: Str,
  contents: [u8],
  required_columns: [Str],
  id_column: Str?,
  edit problems: Problems,
  handle: fn(edit Row) fails BadRow,
  ignores_other_columns: Bool = false,
) -> Rejected {
  var row = Row.new(), rejected = Rejected {}
  for line in contents.split('\n') {
    if row.columns.is_empty() {
      is_filled = row.load(line) catch e { fail Unreadable { message: "{file}: {e.message}" } }
      if is_filled {
        row.use_as_header(file, required_columns)
        if not ignores_other_columns { row.check_other_columns() }
      }
    } else {
      match row.load_cells(line) {
        :blank => {}
        :garbled => {
          rejected.has_garbled_row = true
          if id_column is some(column) { rejected.add_id(row.guess(line, column)) }
        }
        :matched => handle(edit row) catch e {
          row.complain(e)
          if id_column is some(column) { rejected.add_id(row.cell(column)) }
        }
      }
    }

    for message in row.complaints { problems.add(file, row.line(), message) }
    row.complaints.clear()
  }

  if row.columns.is_empty() {
    problems.add(file, 1, "the file is empty, without even a header")
  }

  rejected
}
