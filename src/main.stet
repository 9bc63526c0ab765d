// speedroute MAP [--budget STEPS] [--route FILE] [--save FILE] [--without TRICK]...
//
// Reads a practice map, and prints the fastest route through it for this runner, and the tricks
// that she'd gain most by practicing. Given her own route, it plans from that and compares the two.
import cli
import io
import system
import ./comparison
import ./left_out { NoSuchTrick, is_without, leave_out }
import ./legality { is_legal, terms_of }
import ./map_file { BadMap }
import ./planner { Plan, is_hers_or_faster, plan }
import ./report
import ./route { Route, TooLong, is_timed_right }
import ./route_file { BadRoute }
import ./world { World }

type Steps = Int where 1 <= it <= 1_000_000_000_000_000

// Plans a speedrun route from a practice map and your own record at each trick.
data Options {
  map: cli.FileOrDash,          // the map, or - for standard input
  budget: Steps = 100_000_000,  // steps for the route search, and as many for the tricks
  route: cli.FileOrDash?,       // your own route, to time and to beat
  save: cli.File?,              // write the planned route there, in the form that --route reads
  without: List<Text>,          // leave this trick out, whatever your record at it
}
  where map.path() is not none or route is none or route?.path() is not none,
    "the map and the route can't both be read from standard input"

Options is cli.Cli {
  map as "MAP",
  budget as "--budget STEPS",
  route as "--route FILE",
  save as "--save FILE",
  without as "--without TRICK"
}

table Ending    | exit_code: u8 {
  route_printed | 0
  no_route      | 1
  bad_input     | 2
  output_lost   | 3
  out_of_budget | 4
}

data NotUtf8 { input: Text }
data NotARoute {}

// What --save would destroy, such as "the map".
data WouldReplace { what: Text }

data Answer { text: Text, ending: Ending }

// The output and the exit code say what the search found, and no more.
spec fn tells(output: [u8], exit_code: u8, planned: Plan) -> Bool {
  match (planned.route is not none, planned.is_finished) {
    (true, true) => exit_code == 0 and output.starts_with("Fastest route\n")
    (true, false) => exit_code == 0 and output.starts_with("Best route found before the budget")
    (false, true) => exit_code == 1 and output.starts_with("No route exists\n")
    (false, false) => exit_code == 4 and output.starts_with("No route found before the budget")
  }
}

// No passage or pickup on the route takes a trick that has one of these names.
spec fn avoids(world: World, route: Route, names: [Text]) -> Bool {
  every step in route.steps {
    if terms_of(world, step.move) is some(terms) and terms.risk is some(risk) {
      world.tricks.get(Int(risk.trick)) is some(trick) and not names.has(trick.name)
    }
  }
}

fn answer(options: Options) -> Answer {
  (bytes, map_stat) = read_map(options)

  // A file that can't be looked up is one that can't be written, which is reported with the route.
  if options.save is some(file) and (is_map(file, map_stat) catch _ { false }) {
    fail WouldReplace { what: "the map" }
  }

  map = map_file.parse(bytes.utf8() else fail NotUtf8 { input: "map" })
  world = leave_out(map, options.without)
  own = options.route.map(file => read_route(world, file))
  if options.save is some(file) and (file_to_keep(file) catch _ { none }) is some(what) {
    fail WouldReplace { what }
  }

  planned = plan(world, options.budget, own)
  told = describe(world, planned, own)

  // It's saved first, so that a long search isn't lost to a reader that goes away.
  if options.save is some(file) and planned.route is some(route) {
    save(file, route_file.write(world, route), map_stat) catch e {
      _ = complain(:output_lost, "the route wasn't saved: {e.text()}")
      return Answer { ..told, ending: :output_lost }
    }
  }

  told
}

// If there's a route to save, this also says which file the map is, where that can be told.
fn read_map(options: Options) -> (List<u8>, io.Stat?) {
  path = options.map.path()
  if options.save is none { return (io.reader_or_stdin(path).read_all(), none) }
  if path is some(named) { return (io.reader(named).read_all(), io.stat(named)) }
  redirected = io.open_stdin() else return (io.read_stdin(), none)
  (redirected.read_all(), redirected.stat())
}

fn is_map(file: cli.File, map_stat: io.Stat?) -> Bool {
  map = map_stat else return false
  io.stat(file.path()) is some(found) and found.is_same_file(map)
}

// Says what's there if it's an ordinary file that isn't known to be a route. It may be a large one
// that was named by mistake, so it's only read as far as the first line that no route could have.
fn file_to_keep(file: cli.File) -> Text? {
  if io.stat(file.path())?.kind != :file { return none }
  io.open(file.path()).each_line(line => {
    if not route_file.is_route_line(line) { fail NotARoute {} }
  }) catch e {
    return match e {
      NotARoute(_) => "a file that isn't a route"
      io.Error(reason) => "a file that can't be read: {reason}"
    }
  }

  none
}

fn read_route(world: World, file: cli.FileOrDash) -> Route {
  bytes = io.reader_or_stdin(file.path()).read_all()
  route_file.parse(world, bytes.utf8() else fail NotUtf8 { input: "route" })
}

// It looks again, since the file may have changed during the search, or the look before it failed.
fn save(file: cli.File, text: Str, map_stat: io.Stat?) {
  if is_map(file, map_stat) or file_to_keep(file) is not none {
    fail io.error(file.path(), :changed)
  }

  io.save(file.path(), text)
}

fn describe(world: World, planned: Plan, own: Route?) -> Answer {
  claim if succeeds { tells(result.text, result.ending.exit_code, planned) }

  // It prints the planned route, and advice that's hedged unless the search finished.
  claim if succeeds and planned.route is some(route) {
    result.text
      == "{report.verdict(planned)}\n{report.without_text(world)}"
        + report.route_text(world, route)
        + report.practice_text(world, planned.ranking, is_fastest: planned.is_finished)
        + comparison.text(world, route, own)
  }

  heading = "{report.verdict(planned)}\n{report.without_text(world)}"
  route = planned.route else {
    if not planned.is_finished { return Answer { text: heading, ending: :out_of_budget } }
    return Answer { text: heading + report.obstacles_text(world), ending: :no_route }
  }

  advice = report.practice_text(world, planned.ranking, is_fastest: planned.is_finished)
  text = heading + report.route_text(world, route) + advice + comparison.text(world, route, own)
  Answer { text, ending: :route_printed }
}

// The library says that an option's dash is for input or output, but --route only reads.
fn print_help(request: cli.Error) {
  for line in request.help {
    Console.print("{line}".replace("standard input or output", "standard input"))
  }
}

// Prints the message on standard error, with any control characters escaped.
fn complain(ending: Ending, message: Str) -> u8 {
  io.report(ending.exit_code, "speedroute: {system.unquoted_line(message)}")
}

fn main() -> u8 {
  // The route is planned once, on the map that was read, with the tricks left out and the budget
  // that were asked for.
  claim plan.calls.size <= 1
  claim before plan(world, steps) {
    last map_file.parse returned parsed and any cli.read<Options> returned options {
      is_without(world, parsed, options.without) and steps == options.budget
    }
  }

  claim before describe(world, described) {
    last plan(planned_on) returned planned and world == planned_on and described == planned
  }

  // If she gave a route, it's the one that's compared. She can run it, and it's timed by the rules.
  claim before describe(_, _, own) {
    any cli.read<Options> returned options { (own is none) == (options.route is none) }
  }

  claim before describe(world, _, own) {
    if own is some(hers) {
      last read_route returned given
        and hers == given
        and is_legal(world, hers.moves())
        and every step in hers.steps { is_timed_right(world, step) }
    }
  }

  claim every describe(_, planned, own) returned _ {
    if own is some(hers) { is_hers_or_faster(planned.route, hers) }
  }

  // Whatever the budget, the planned route takes no trick that's named after --without.
  claim every cli.read<Options> returned options {
    every describe(world, planned) returned _ {
      if planned.route is some(route) { avoids(world, route, options.without) }
    }
  }

  // The only thing that's saved is the route that's printed, and not over the map.
  claim never uses files except [files.read, io.save]
  claim before io.save(_, saved, _) {
    last is_map returned false and any route_file.write(_, _) returned text { saved == text.bytes }
  }

  // Nor is it saved over any other file, unless the latest look at that file found a route.
  claim before io.save(path, _, _) {
    last file_to_keep(file) returned none and path == file.path()
  }

  claim before route_file.write(written_for, route) {
    any describe(world, planned) returned _ { written_for == world and planned.route == route }
  }

  // Its description is all that's printed, and sets the exit code unless the output is lost or the
  // route can't be saved.
  claim every describe(_, planned) returned told {
    if io.with_stdout failed _ {
      result == 3
    } else {
      io.printed() == told.text.bytes
        and if save failed _ { result == 3 } else { tells(told.text, result, planned) }
    }
  }

  claim if answer failed _ { result == 2 and io.printed() == "" and io.save never called }
  claim cli.read<Options> failed _ or answer failed _ or describe returned _

  options = cli.read<Options>("speedroute", prints_help: false) catch e {
    if e.reason is not :help { return cli.report(e) }
    print_help(e)
    return 0
  }

  Answer { text, ending, .. } = answer(options) catch e {
    return complain(:bad_input, match e {
      io.Error(reason) => "{reason}"
      NotUtf8 { input } => "the {input} isn't UTF-8 text"
      WouldReplace { what } => "--save would replace {what}"
      BadMap { line: some(line), message } => "line {line}: {message}"
      BadMap { line: none, message } => message
      NoSuchTrick { name } => "--without: the map has no trick \"{name}\""
      BadRoute { line: some(line), message } => "route line {line}: {message}"
      BadRoute { line: none, message } => message
      TooLong(_) => "a route on this map takes too long to count (over 30 million years)"
    })
  }

  io.with_stdout(add => add(text)) catch e {
    return complain(:output_lost, "the output is incomplete: {e.text()}")
  }

  ending.exit_code
}
