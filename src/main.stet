// speedroute MAP [--budget STEPS]
//
// Reads a practice map, and prints the fastest route through it for this runner, and the tricks
// that she'd gain most by practicing.
import cli
import io
import system
import ./budget { Budget }
import ./map_file { BadMap }
import ./practice
import ./report
import ./route { TooLong }
import ./search { search }

type Steps = Int where 1 <= it <= 1_000_000_000_000_000

// Plans a speedrun route from a practice map and your own record at each trick.
data Options {
  map: cli.FileOrDash,          // the map, or - for standard input
  budget: Steps = 100_000_000,  // steps for the route search, and as many for the tricks
}

Options is cli.Cli { map as "MAP", budget as "--budget STEPS" }

table Ending    | exit_code: u8 {
  route_printed | 0
  no_route      | 1
  bad_input     | 2
  output_lost   | 3
  out_of_budget | 4
}

data NotUtf8 {}
data Answer { text: Text, ending: Ending }

fn answer(options: Options) -> Answer {
  bytes = io.reader_or_stdin(options.map.path()).read_all()
  world = map_file.parse(bytes.utf8() else fail NotUtf8 {})
  var budget = Budget.new(options.budget)
  outcome = search(world, edit budget)

  verdict = "{report.verdict(outcome)}\n"
  route = outcome.route else {
    if not outcome.is_finished { return Answer { text: verdict, ending: :out_of_budget } }
    return Answer { text: verdict + report.obstacles_text(world), ending: :no_route }
  }

  ranking = practice.rank_tricks(world, route, options.budget)
  advice = report.practice_text(world, ranking, is_fastest: outcome.is_finished)
  Answer { text: verdict + report.route_text(world, route) + advice, ending: :route_printed }
}

// Prints the message on standard error, with any control characters escaped.
fn complain(ending: Ending, message: Str) -> u8 {
  io.report(ending.exit_code, "speedroute: {system.unquoted_line(message)}")
}

fn main() -> u8 {
  options = cli.read<Options>("speedroute") catch e { return cli.report(e) }
  Answer { text, ending } = answer(options) catch e {
    return complain(:bad_input, match e {
      io.Error(reason) => "{reason}"
      NotUtf8(_) => "the map isn't UTF-8 text"
      BadMap { line: some(line), message } => "line {line}: {message}"
      BadMap { line: none, message } => message
      TooLong(_) => "a route on this map takes too long to count (over 30 million years)"
    })
  }

  io.with_stdout(add => add(text)) catch e {
    return complain(:output_lost, "the output is incomplete: {e.text()}")
  }

  ending.exit_code
}
