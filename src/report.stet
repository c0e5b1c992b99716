// Puts findings into words.
import printf
import ./check { Findings }
import ./feed { Feed }
import ./sheet

pub fn text(name: Str, schedule: Feed, findings: Findings) -> Text {
  count = if findings.count() == 0 { "no findings" } else { findings.count().with_noun("finding") }
  var lines: List<Text> = ["{name}: {count} in {schedule.trips.size.with_noun("trip")}"]
  if not findings.problems.is_empty() {
    lines += ["", "In the files"]
    for problem in findings.problems { lines.push("  {problem_line(problem)}") }
  }

  printable(lines)
}

// Names come from other people's files, so they mustn't be able to control the terminal.
fn printable(lines: [Text]) -> Text {
  lines.map(line => "{printf.replace_control_chars(line)}\n").join("")
}

fn problem_line(problem: sheet.Problem) -> Text {
  others = if problem.rows > 1 { " (and {(problem.rows - 1).with_noun("more row")})" } else { "" }
  "{problem.file} line {problem.line}: {problem.message}{others}"
}
