// Picks lines out of a printed report.

pub fn lines_under(report: Str, heading: Str) -> List<Str> {
  (_, some(rest)) = report.cut_text("== {heading} ==\n") else panic("every heading is printed")
  rest.cut_text("\n\n").0.lines().filter(line => line != "None.")
}

// The same lines, without their indents and dates.
pub fn entries_under(report: Str, heading: Str) -> List<Text> {
  lines_under(report, heading).map(line => undated(line))
}

// A section's entries, without their indents and dates. It's named as in "tank BBT".
pub fn history(report: Str, section: Str) -> List<Text> {
  (_, some(rest)) = report.cut_text("\n{section}\n") else panic("every section has a history")
  lines = rest.lines()
  count = lines.find_where(line => not line.starts_with(" ")) else panic("a blank line follows")
  lines[..count].map(line => undated(line))
}

fn undated(line: Str) -> Text { line.trim().replace("2027-01-04 ", "") }
