// speedroute MAP [--budget STEPS] [--route FILE] [--save FILE] [--without TRICK]...
//
// Reads a practice map, and prints the fastest route through it for this runner, and the tricks
// that she'd gain most by practicing. Given her own route, it plans from that and compares the two.
import cli
import io
import system
import ./comparison
import ./left_out { NoSuchTrick, is_without, leave_out }
import ./legality { is_legal, terms_of }
import ./map_file { BadMap }
import ./planner { Plan, is_hers_or_faster, plan }
import ./report
import ./route { Route, TooLong, is_timed_right }
import ./route_file { BadRoute }
import ./save_file { SaveFile, WouldReplace }
import ./world { World }

type Steps = Int where 1 <= it <= 1_000_000_000_000_000

// Plans a speedrun route from a practice map and your own record at each trick.
data Options {
  map: cli.FileOrDash,          // the map, or - for standard input
  budget: Steps = 100_000_000,  // steps for the route search, and as many for the tricks
  route: cli.FileOrDash?,       // your own route, to time and to beat
  save: cli.File?,              // write the planned route there, in the form that --route reads
  without: List<Text>,          // leave this trick out, whatever your record at it
}
  where map.path() is not none or route is none or route?.path() is not none,
    "the map and the route can't both be read from standard input"

Options is cli.Cli {
  map as "MAP",
  budget as "--budget STEPS",
  route as "--route FILE",
  save as "--save FILE",
  without as "--without TRICK"
}

table Ending    | exit_code: u8 {
  route_printed | 0
  no_route      | 1
  bad_input     | 2
  output_lost   | 3
  out_of_budget | 4
}

data NotUtf8 { input: Text }
data Answer { text: Text, ending: Ending }

// The output and the exit code say what the search found, and no more.
spec fn tells(output: [u8], exit_code: u8, planned: Plan) -> Bool {
  match (planned.route is not none, planned.is_finished) {
    (true, true) => exit_code == 0 and output.starts_with("Fastest route\n")
    (true, false) => exit_code == 0 and output.starts_with("Best route found before the budget")
    (false, true) => exit_code == 1 and output.starts_with("No route exists\n")
    (false, false) => exit_code == 4 and output.starts_with("No route found before the budget")
  }
}

// No passage or pickup on the route takes a trick that has one of these names.
spec fn avoids(world: World, route: Route, names: [Text]) -> Bool {
  every step in route.steps {
    if terms_of(world, step.move) is some(terms) and terms.risk is some(risk) {
      world.tricks.get(Int(risk.trick)) is some(trick) and not names.has(trick.name)
    }
  }
}

fn answer(options: Options) -> Answer {
  (bytes, destination) = read_map(options)

  // Saving over the map is reported before any mistake in the input, and over another file after.
  if destination is some(file) { file.refuse_the_map() }
  map = map_file.parse(bytes.utf8() else fail NotUtf8 { input: "map" })
  world = leave_out(map, options.without)
  own = options.route.map(file => read_route(world, file))
  if destination is some(file) { file.refuse_any_but_a_route() }

  planned = plan(world, options.budget, own)
  told = describe(world, planned, own)

  // It's saved first, so that a long search isn't lost to a reader that goes away.
  if destination is some(file) and planned.route is some(route) {
    file.replace(route_file.write(world, route)) catch e {
      _ = complain(:output_lost, "the route wasn't saved: {e.text()}")
      return Answer { ..told, ending: :output_lost }
    }
  }

  told
}

fn read_map(options: Options) -> (List<u8>, SaveFile?) {
  path = options.map.path()
  save = options.save else return (io.reader_or_stdin(path).read_all(), none)
  (bytes, destination) = save_file.read_map(path, save.path())
  (bytes, destination)
}

fn read_route(world: World, file: cli.FileOrDash) -> Route {
  bytes = io.reader_or_stdin(file.path()).read_all()
  route_file.parse(world, bytes.utf8() else fail NotUtf8 { input: "route" })
}

fn describe(world: World, planned: Plan, own: Route?) -> Answer {
  claim if succeeds { tells(result.text, result.ending.exit_code, planned) }

  // It prints the planned route, and advice that's hedged unless the search finished.
  claim if succeeds and planned.route is some(route) {
    result.text
      == "{report.verdict(planned)}\n{report.without_text(world)}"
        + report.route_text(world, route)
        + report.practice_text(world, planned.ranking, is_fastest: planned.is_finished)
        + comparison.text(world, route, own)
  }

  heading = "{report.verdict(planned)}\n{report.without_text(world)}"
  route = planned.route else {
    if not planned.is_finished { return Answer { text: heading, ending: :out_of_budget } }
    return Answer { text: heading + report.obstacles_text(world), ending: :no_route }
  }

  advice = report.practice_text(world, planned.ranking, is_fastest: planned.is_finished)
  text = heading + report.route_text(world, route) + advice + comparison.text(world, route, own)
  Answer { text, ending: :route_printed }
}

// The library says that an option's dash is for input or output, but --route only reads.
fn print_help(request: cli.Error) {
  for line in request.help {
    Console.print("{line}".replace("standard input or output", "standard input"))
  }
}

// Prints the message on standard error, with any control characters escaped.
fn complain(ending: Ending, message: Str) -> u8 {
  io.report(ending.exit_code, "speedroute: {system.unquoted_line(message)}")
}

fn main() -> u8 {
  // The route is planned once, on the map that was read, with the tricks left out and the budget
  // that were asked for.
  claim plan.calls.size <= 1
  claim before plan(world, steps) {
    last map_file.parse returned parsed and any cli.read<Options> returned options {
      is_without(world, parsed, options.without) and steps == options.budget
    }
  }

  claim before describe(world, described) {
    last plan(planned_on) returned planned and world == planned_on and described == planned
  }

  // If she gave a route, it's the one that's compared. She can run it, and it's timed by the rules.
  claim before describe(_, _, own) {
    any cli.read<Options> returned options { (own is none) == (options.route is none) }
  }

  claim before describe(world, _, own) {
    if own is some(hers) {
      last read_route returned given
        and hers == given
        and is_legal(world, hers.moves())
        and every step in hers.steps { is_timed_right(world, step) }
    }
  }

  claim every describe(_, planned, own) returned _ {
    if own is some(hers) { is_hers_or_faster(planned.route, hers) }
  }

  // Whatever the budget, the planned route takes no trick that's named after --without.
  claim every cli.read<Options> returned options {
    every describe(world, planned) returned _ {
      if planned.route is some(route) { avoids(world, route, options.without) }
    }
  }

  // The only thing that's saved is the route that's printed.
  claim never uses files except [files.read, io.save]
  claim before io.save(_, saved, _) {
    any route_file.write(_, _) returned text { saved == text.bytes }
  }

  claim before route_file.write(written_for, route) {
    any describe(world, planned) returned _ { written_for == world and planned.route == route }
  }

  // The latest look at the file that's replaced found that it isn't the map, and nothing to keep.
  claim before io.save(path, _, _) {
    last io.stat(looked_up) returned found
      and looked_up == path
      and last save_file.is_map(compared) returned false
      and compared == found
      and last save_file.reason_to_keep(opened, judged) returned none
      and opened == path
      and judged == found
  }

  // Its description is all that's printed, and sets the exit code unless the output is lost or the
  // route can't be saved.
  claim every describe(_, planned) returned told {
    if io.with_stdout failed _ {
      result == 3
    } else {
      io.printed() == told.text.bytes
        and if SaveFile.replace failed _ { result == 3 } else { tells(told.text, result, planned) }
    }
  }

  claim if answer failed _ { result == 2 and io.printed() == "" and io.save never called }
  claim cli.read<Options> failed _ or answer failed _ or describe returned _

  options = cli.read<Options>("speedroute", prints_help: false) catch e {
    if e.reason is not :help { return cli.report(e) }
    print_help(e)
    return 0
  }

  Answer { text, ending } = answer(options) catch e {
    return complain(:bad_input, match e {
      io.Error(reason) => "{reason}"
      NotUtf8 { input } => "the {input} isn't UTF-8 text"
      WouldReplace(:the_map) => "--save would replace the map"
      WouldReplace(:not_a_route) => "--save would replace a file that isn't a route"
      WouldReplace(:unreadable(why)) => "--save would replace a file that can't be read: {why}"
      BadMap { line: some(line), message } => "line {line}: {message}"
      BadMap { line: none, message } => message
      NoSuchTrick { name } => "--without: the map has no trick \"{name}\""
      BadRoute { line: some(line), message } => "route line {line}: {message}"
      BadRoute { line: none, message } => message
      TooLong(_) => "a route on this map takes too long to count (over 30 million years)"
    })
  }

  io.with_stdout(add => add(text)) catch e {
    return complain(:output_lost, "the output is incomplete: {e.text()}")
  }

  ending.exit_code
}
