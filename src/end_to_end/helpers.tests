// The tests in this folder run the real main on a simulated machine, and each file has one subject.
// These are the helpers that they share.
import server/scenarios { CommandResult, run_command, write_file }

pub fn run_with_route(map: Str, route: Str, options: Str = "") -> CommandResult {
  write_file("my.map", map)
  write_file("my.route", route)
  run_command("my.map --route my.route {options}".trim())
}

pub fn refused(message: Str) -> CommandResult {
  CommandResult { exit_code: 2, stderr: "speedroute: {message}\n" }
}

// Returns the lines of the first table with this heading, beginning with the heading's own.
fn table_under(heading: Str, output: Str) -> List<Str>? {
  lines = output.lines()
  top = try lines.find_where(line => single_spaced(line).starts_with(heading))
  copy lines[top..].split_where(line => line.is_blank())[0]
}

fn single_spaced(line: Str) -> Text { line.words().list().join(" ") }

// Returns the rows of the first table with this heading, with single spaces.
pub fn rows_under(heading: Str, output: Str) -> List<Text> {
  lines = table_under(heading, output) else return []
  lines[1..].map(line => single_spaced(line))
}

// Returns the Move column of the first route's table, as a route.
pub fn move_column(output: Str) -> Text {
  lines = table_under("Target Takes", output) else return ""
  from = lines[0].find_bytes("Move") else panic("it's in the heading")
  to = lines[0].find_bytes("Notes") else panic("it's in the heading")
  lines[1..].map(row => "{row[from..min(to, row.size)]}\n").join("")
}
