// Writes what the search found, for the runner to read.
import unicode
import ./atlas { Atlas }
import ./move_words
import ./planner { Plan }
import ./practice { Advice }
import ./reach { Reach }
import ./route { Route, Step }
import ./runner { Runner }
import ./times
import ./ways { Ways }
import ./world { Amount, Move, World }

pub fn verdict(plan: Plan) -> Str {
  claim result.starts_with("Fastest") == (plan.is_finished and plan.route is not none)
  claim result.starts_with("No route exists") == (plan.is_finished and plan.route is none)

  match (plan.route is not none, plan.is_finished) {
    (true, true) => "Fastest route"
    (true, false) => "Best route found before the budget ran out (a larger --budget may beat it)"
    (false, true) => "No route exists"
    (false, false) => "No route found before the budget ran out (a larger --budget may find one)"
  }
}

// Returns the line that follows the verdict, which is nothing if no trick is left out.
pub fn without_text(world: World) -> Text {
  names = world.tricks.filter(trick => trick.is_left_out).map(trick => trick.name)
  if names.is_empty() { "" } else { "Without: {names.join(", ")}\n" }
}

// Says what stands in the way, on a map that has no route.
pub fn obstacles_text(world: World) -> Text {
  reach = Reach.new(world, Atlas.new(world))
  var missing = reach.missing_objectives(world).map(id => "{world.pickups[id].name}")
  if reach.missing_finish(world) is some(room) {
    missing.push("the finish in {world.rooms[room].name}")
  }

  var text = if missing.is_empty() {
    "Look for too few items, or a one-way passage with no way back.\n"
  } else {
    "Out of reach: {missing.join(", ")}\n"
  }

  unlanded = world.tricks
    .filter(trick => trick.rate.landed == 0 and not trick.is_left_out)
    .map(trick => trick.name)
  if not unlanded.is_empty() {
    text.add("Never landed, so left out: {unlanded.join(", ")}\n")
  }

  text
}

pub fn route_text(world: World, route: Route) -> Text {
  expected = times.format(route.expected_time())
  var text = "Time: {expected} expected, {times.format(route.clean_time())} with no misses\n"
  objectives = route.steps.filter_map(step => objective_name(world, step.move))
  if not objectives.is_empty() { text.add("Objectives: {objectives.join(", ")}\n") }
  if route.steps.is_empty() { return text }

  var rows: List<List<Text>> = [["Target", "Takes", "Move", "Notes"]]
  ways = Ways.new(world)
  var runner = Runner.at_start(world)
  for step in route.steps {
    takes = times.format(step.clean_time + step.retry_time)
    move = move_words.for_table(world, ways, runner, step.move)
    rows.push([times.format(step.target), takes, move, notes(world, step)])
    if not runner.play(world, step.move) { panic("a route keeps the rules") }
  }

  "{text}\n{unicode.format_table(rows, [:right, :right])}"
}

fn objective_name(world: World, move: Move) -> Text? {
  :collect(id) = move else return none
  if world.pickups[id].is_objective { world.pickups[id].name } else { none }
}

fn notes(world: World, step: Step) -> Text {
  terms = world.terms(step.move)
  var parts = List<Text>()
  if terms.risk is some(risk) {
    trick = world.tricks[risk.trick]
    parts.push(
      "{trick.name} at {trick.rate.percent_text()}, retries {times.format(step.retry_time)}"
    )
  }

  if not terms.needs.is_empty() { parts.push("needs {amounts_text(world, terms.needs)}") }
  if not terms.spends.is_empty() { parts.push("spends {amounts_text(world, terms.spends)}") }
  if step.move is :collect(id) and not world.pickups[id].gives.is_empty() {
    parts.push("gives {amounts_text(world, world.pickups[id].gives)}")
  }

  if step.move is :walk(id) and world.rooms[world.passages[id].to].reload is not none {
    parts.push("checkpoint")
  }

  parts.join("; ")
}

fn amounts_text(world: World, amounts: [Amount]) -> Text {
  amounts.map(amount => world.amount_text(amount)).join(", ")
}

// `is_fastest` says whether the route that the savings are measured from is known to be the
// fastest.
pub fn practice_text(world: World, ranking: [Advice], is_fastest: Bool) -> Text {
  claim before advice_row(_, _, advice, said_fastest) {
    said_fastest == is_fastest and ranking.has(advice)
  }

  // It begins with a warning, unless every search finished.
  claim if is_fastest and ranking.all(advice => advice.is_finished) {
    result.is_empty()
      or result == "\nMastering any one trick wouldn't save time.\n"
      or result.starts_with("\nTricks most worth practicing\n")
  } else {
    ranking.is_empty()
      or result == "\nNo trick worth practicing was found before the budget ran out.\n"
      or result.starts_with("\nTricks most worth practicing (the budget ran out")
  }

  if ranking.is_empty() { return "" }
  var rows: List<List<Text>> = [["", "Trick", "Record", "Costs now", "Mastery saves", "Notes"]]
  for at, advice in ranking.filter(advice => advice.saving > 0) {
    rows.push(advice_row(world, at + 1, advice, is_fastest))
  }

  is_complete = is_fastest and ranking.all(advice => advice.is_finished)
  if rows.size == 1 {
    if is_complete { return "\nMastering any one trick wouldn't save time.\n" }
    return "\nNo trick worth practicing was found before the budget ran out.\n"
  }

  caveat = if is_complete {
    ""
  } else {
    " (the budget ran out, so some may be missing or out of order)"
  }

  ranks = unicode.format_table(rows, [:right, :left, :right, :right, :right])
  "\nTricks most worth practicing{caveat}\n{ranks}"
}

fn advice_row(world: World, rank: Int, advice: Advice, is_fastest: Bool) -> List<Text> {
  // A saving is a bare time only if both of the searches behind it finished.
  spec time = times.format(advice.saving)
  claim if not is_fastest { result[4] == "about {time}" }
  claim if is_fastest and not advice.is_finished { result[4] == "at least {time}" }
  claim if is_fastest and advice.is_finished { result[4] == time }
  claim if advice.wins_from is some(note) {
    plain = "by another route, which wins from {note.percent}%"
    result[5] == if note.is_lowest { plain } else { "{plain} or less" }
  }

  trick = world.tricks[advice.trick]
  [
    "{rank}.",
    trick.name,
    trick.rate.percent_text(),
    times.format(advice.retry_time),
    hedge(is_fastest, advice.is_finished) + times.format(advice.saving),
    if advice.wins_from is some(note) {
      "by another route, which wins from {note.percent}%{if note.is_lowest { "" } else { " or less" }}"
    } else {
      ""
    },
  ]
}

table hedge(is_fastest: Bool, is_finished: Bool) -> Str {
  true  | true  => ""
  true  | false => "at least "
  false | _     => "about "
}
