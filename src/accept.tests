fn refusal(contents: [u8]) -> List<Text> {
  _ = read("k.csv", contents) catch e { return e.messages }
  []
}

test "columns come in any order, and the others are ignored, even if repeated or unnamed" {
  contents = "\u{feff}why,Kind,stops,folder,trip,route,detail,why,\r\n"
    + "a,Long gap,B,f/,t,1,,b,c\r\n\r\n,Long gap, B ,f,t,1,,,\r\n"
  entry = Entry { kind: "Long gap", route: "1", trip: "t", stops: "B", detail: "" }
  known = read("k.csv", contents)
  expect known.by_folder.keys() == ["f"] and known.by_folder["f"].keys() == [entry]
  expect known.by_folder["f"][entry] == [2, 4]
}

test "each of the seven kinds can be accepted" {
  kind = each(
    "Too fast",
    "Time goes back",
    "Long gap",
    "Off the line",
    "Out of order",
    "Drawn backwards",
    "Short turnaround",
  )
  expect refusal("{listing.header}f,,{kind},,,B,").is_empty()
}

test "any other kind is refused" {
  kind = each("In the files", "In two places at once", "long gap", "Too slow")
  expect refusal("{listing.header}f,,{kind},,,B,")
    == ["k.csv line 2: kind \"{kind}\" can't be accepted"]
}

test "each row that's damaged or lacks a cell that it needs is named" {
  rows = """
    ,1,Long gap,1,t,B,
    f,1,,1,t,B,
    f,1,Long gap,1,t, ,
    f,1,Long gap,1,t,B,
    f,1,Long gap,1,t,B
    f,1,Long gap,1,t,B,Long gap at B: 08:03, then 15:00
    f,1,Long gap,1,t,B,"Long gap
    f,1,Long gap,1,t,B,
    """
  expect refusal(concat([listing.header, rows, [u8(0xe9)]])) == [
    "k.csv line 2: folder is blank",
    "k.csv line 3: kind is blank",
    "k.csv line 4: stops is blank",
    "k.csv line 6: the row has fewer cells than the header",
    "k.csv line 7: the row has more cells than the header",
    "k.csv line 8: a quote isn't closed",
    "k.csv line 9: the row isn't UTF-8",
  ]
}

test "every column but the finding is needed, once" {
  column = each("folder", "kind", "route", "trip", "stops", "detail")
  expect refusal(listing.header.replace(column, "why")) == ["k.csv has no column {column}"]
  expect refusal("{column},{listing.header}") == ["k.csv has the column {column} twice"]
  expect refusal(listing.header.replace("finding,", "")).is_empty()
  expect refusal("") == ["k.csv line 1: the file is empty, without even a header"]
}
