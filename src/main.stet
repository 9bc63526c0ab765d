// speedroute MAP [--budget STEPS] [--route FILE]
//
// Reads a practice map, and prints the fastest route through it for this runner, and the tricks
// that she'd gain most by practicing. Given her own route, it plans from that and compares the two.
import cli
import io
import system
import ./budget { Budget }
import ./comparison
import ./map_file { BadMap }
import ./practice { Plan }
import ./report
import ./route { Route, TooLong }
import ./route_file { BadRoute }
import ./search { Outcome, search }
import ./world { World }

type Steps = Int where 1 <= it <= 1_000_000_000_000_000

// Plans a speedrun route from a practice map and your own record at each trick.
data Options {
  map: cli.FileOrDash,          // the map, or - for standard input
  budget: Steps = 100_000_000,  // steps for the route search, and as many for the tricks
  route: cli.FileOrDash?,       // your own route, to time and to beat, or - for standard input
}
  where map.path() is not none or route is none or route?.path() is not none,
    "the map and the route can't both be read from standard input"

Options is cli.Cli {
  map as "MAP", budget as "--budget STEPS", route as "--route FILE"
}

table Ending    | exit_code: u8 {
  route_printed | 0
  no_route      | 1
  bad_input     | 2
  output_lost   | 3
  out_of_budget | 4
}

data NotUtf8 { input: Text }
data Answer { text: Text, ending: Ending }

// The output and the exit code say what the search found, and no more.
spec fn tells(output: [u8], exit_code: u8, outcome: Outcome) -> Bool {
  match (outcome.route is not none, outcome.is_finished) {
    (true, true) => exit_code == 0 and output.starts_with("Fastest route\n")
    (true, false) => exit_code == 0 and output.starts_with("Best route found before the budget")
    (false, true) => exit_code == 1 and output.starts_with("No route exists\n")
    (false, false) => exit_code == 4 and output.starts_with("No route found before the budget")
  }
}

fn answer(options: Options) -> Answer {
  world = map_file.parse(read_text(options.map, "map"))
  own = options.route.map(file => route_file.parse(world, read_text(file, "route")))
  describe(world, plan(world, options.budget, own), options.budget, own)
}

fn read_text(file: cli.FileOrDash, input: Str) -> Text {
  io.reader_or_stdin(file.path()).read_all().into_text() else fail NotUtf8 { input }
}

fn plan(world: World, steps: Steps, own: Route?) -> Outcome {
  claim before search(searched, budget) { searched == world and budget.steps_left == steps }
  claim if succeeds { last search returned outcome and result == outcome }

  var budget = Budget.new(steps)
  search(world, edit budget, known: own?.moves() else [])
}

fn describe(world: World, outcome: Outcome, steps: Steps, own: Route?) -> Answer {
  claim if succeeds { tells(result.text, result.ending.exit_code, outcome) }

  // The route that's printed is the search's, or a faster one that was found for a trick. The
  // advice is hedged unless the search finished.
  claim if succeeds and outcome.route is some(found) {
    Plan { route, ranking } = practice.rank_tricks(world, found, steps)
    advice = report.practice_text(world, ranking, is_fastest: outcome.is_finished)
    result.text
        == "{report.verdict(outcome)}\n"
          + report.route_text(world, route)
          + advice
          + comparison.text(world, route, own)
      and (route == found or practice.improves_on(world, route, found))
      and practice.is_best_found(world, route)
  }

  verdict = "{report.verdict(outcome)}\n"
  found = outcome.route else {
    if not outcome.is_finished { return Answer { text: verdict, ending: :out_of_budget } }
    return Answer { text: verdict + report.obstacles_text(world), ending: :no_route }
  }

  Plan { route, ranking } = practice.rank_tricks(world, found, steps)
  advice = report.practice_text(world, ranking, is_fastest: outcome.is_finished)
  text = verdict + report.route_text(world, route) + advice + comparison.text(world, route, own)
  Answer { text, ending: :route_printed }
}

// Prints the message on standard error, with any control characters escaped.
fn complain(ending: Ending, message: Str) -> u8 {
  io.report(ending.exit_code, "speedroute: {system.unquoted_line(message)}")
}

fn main() -> u8 {
  // The route is planned once, on the map that was read and with the budget that was asked for.
  claim plan.calls.size <= 1
  claim before plan(world, steps) {
    last map_file.parse returned parsed
      and world == parsed
      and any cli.read<Options> returned options { steps == options.budget }
  }

  claim before describe(world, outcome) {
    last plan(planned) returned found and world == planned and outcome == found
  }

  // Its description is all that's printed, and sets the exit code unless the output is lost.
  claim every describe(_, outcome) returned told {
    if io.with_stdout failed _ {
      result == 3
    } else {
      io.printed() == told.text.bytes and tells(told.text, result, outcome)
    }
  }

  claim if answer failed _ { result == 2 and io.printed() == "" }
  claim cli.read<Options> failed _ or answer failed _ or describe returned _

  options = cli.read<Options>("speedroute") catch e { return cli.report(e) }
  Answer { text, ending } = answer(options) catch e {
    return complain(:bad_input, match e {
      io.Error(reason) => "{reason}"
      NotUtf8 { input } => "the {input} isn't UTF-8 text"
      BadMap { line: some(line), message } => "line {line}: {message}"
      BadMap { line: none, message } => message
      BadRoute { line: some(line), message } => "route line {line}: {message}"
      BadRoute { line: none, message } => message
      TooLong(_) => "a route on this map takes too long to count (over 30 million years)"
    })
  }

  io.with_stdout(add => add(text)) catch e {
    return complain(:output_lost, "the output is incomplete: {e.text()}")
  }

  ending.exit_code
}
