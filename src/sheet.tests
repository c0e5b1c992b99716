// Reads a file as a feed's are read.
fn each_row_of(
  contents: [u8],
  edit problems: Problems,
  handle: fn(edit Row) fails BadRow,
) -> Rejected {
  var rows = open("a.txt", contents, ["id"], edit problems)
  rows.check_other_columns(edit problems)
  rows.each_row("id", edit problems, handle)
}

// Returns each row's id and number, and then each problem.
fn read(contents: [u8]) -> List<Text> {
  var problems = Problems.new(), lines = List<Text>()
  _ = each_row_of(contents, edit problems, (edit row) => {
    lines.push("{row.required("id")}={row.whole_number("n")}")
  })

  lines + problems.list().map(problem => "line {problem.line} x{problem.rows}: {problem.message}")
}

test "columns are found by name, however a spreadsheet saved them" {
  expect read("\u{feff}N, id ,other\r\n1, a ,\r\n\r\n,,\r\n2,\"b,c\",x") == ["a=1", "b,c=2"]
}

test "lines are counted from the top of the file, even above the header" {
  expect read(concat(["\n,\r\nid,n,N,", [u8(0xe9)], "\n\na,x,,"])) == [
    "line 3 x1: the row isn't UTF-8",
    "line 3 x1: the column n is repeated, and only the first is read",
    "line 5 x1: n \"x\" isn't a whole number",
  ]
}

test "a file can have no rows, but has to have a header" {
  expect read("id,n\n").is_empty()
  expect read("") == ["line 1 x1: the file is empty, without even a header"]
}

test "a bad row is reported, and the rest are read" {
  expect read("id,n\n\"a,1\nb,2\n,3\nc,4,5\nd,-1\ne,6,\nf,7\n") == [
    "b=2",
    "f=7",
    "line 2 x1: a quote isn't closed",
    "line 4 x1: id is blank",
    "line 5 x2: the row has more cells than the header",
    "line 6 x1: n \"-1\" isn't a whole number",
  ]
}

table Cell     | written: Str {
  empty        | ""
  spaces       | "  "
  quoted_blank | `""`
  filled       | "x"
  quoted_comma | `"x,y"`
}

type Cells = List<Cell> where 1 <= it.size <= 6
type Header = List<Cell> where it.size <= 3

test "a row that isn't blank is read if it fits under the header, and is reported if it doesn't" (
  names: Header,
  rows: [Cells],
) {
  var contents = (["id"] + names.map(name => name.written)).join(",")
  var fitting = List<Int>(), too_wide = 0
  for index, cells in rows {
    contents.add("\n{cells.map(cell => cell.written).join(",")}")
    if not cells.any(cell => cell is :filled | :quoted_comma) { continue }
    if cells.size > 1 + names.size { too_wide += 1 } else { fitting.push(index + 2) }
  }

  var problems = Problems.new(), handled = List<Int>()
  _ = each_row_of(contents, edit problems, (edit row) => handled.push(row.line()))
  expect handled == fitting
  reported = problems.list().filter(problem => problem.message.contains("more cells"))
  expect reported.sum(problem => problem.rows) == too_wide
}

test "a row that's short or isn't UTF-8 is reported, and still read" {
  expect read("id,n,x\na,1") == ["a=1", "line 2 x1: the row has fewer cells than the header"]
  expect read(concat(["id,n\na", [u8(0xe9)], ",1"]))
    == ["a\u{fffd}=1", "line 2 x1: the row isn't UTF-8"]
}

test "a garbled row's id is guessed, wherever its column is" {
  var problems = Problems.new()
  contents = "n,id,x\n1,a,\n2,\"b\",3,4\n3, c ,\"\r\n\"4\n"
  rejected = each_row_of(contents, edit problems, (edit _) => {})
  expect rejected == Rejected { ids: Set.of(["b", "c"]), has_garbled_row: true }
}

test "a row that's rejected for what a cell says has its id kept, and isn't garbled" {
  var problems = Problems.new()
  rejected =
    each_row_of("id,n\na,1\nb,x\n,x\n", edit problems, (edit row) => { _ = row.whole_number("n") })

  expect rejected == Rejected { ids: Set.of(["b"]) }
}

test "a mistake that's repeated is listed once" {
  expect read("id,n\n\na,x\nb,x\nc,x\n") == ["line 3 x3: n \"x\" isn't a whole number"]
}

test "an optional column that's repeated is reported, and the first is read" {
  expect read("id,n,N\na,1,2")
    == ["a=1", "line 1 x1: the column n is repeated, and only the first is read"]
}

test "columns with no name are reported only if they hold something" {
  expect read("id,n,,\na,1,, ") == ["a=1"]
  expect read("id,,n\na,7,1") == ["a=1", "line 2 x1: the row has a cell in a column with no name"]
}

test "a file with a bad header can't be read" {
  expect read("name,n\n") fails Unreadable { message: "a.txt has no column id" }
  expect read("id,id\n") fails Unreadable { message: "a.txt has the column id twice" }
  expect read("\"id\n") fails Unreadable { message: "a.txt: a quote isn't closed" }
}
