// Finds the warnings and remarks in a report's text, as its user does. They go by their place and
// not by their words, so a new warning is found too.

pub fn warnings_in(report: Str) -> List<Text> {
  notes_in(report).filter(line => not is_remark(line))
}

// Returns the warnings and the remarks, which lie between the rate's time and the condition number.
pub fn notes_in(report: Str) -> List<Text> {
  lines = report.lines()
  time = lines.find_where(line => line.contains("is the true rate at")) else panic("it's there")
  end = lines.find_where(line => line.starts_with("The condition")) else panic("it's there")
  lines[time + 1..end].map(line => "{line}")
}

fn is_remark(line: Str) -> Bool { line.contains("at its bound") }

// The warnings about a loose rate or half-life all say this.
pub fn says_loose(warning: Str) -> Bool { warning.contains("uncertain by over 10%") }
