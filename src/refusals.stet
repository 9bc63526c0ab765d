// Tells the runner why a move of her own route was refused. Runner decides whether it is.
import ./runner { Runner }
import ./world { Amount, Move, PassageId, RoomId, Terms, World }

// Says why she can't make this move next.
pub fn of_move(world: World, runner: Runner, move: Move) -> Text {
  match move {
    :walk(id) => {
      passage = world.passages[id]
      "that way to {world.rooms[passage.to].name} {unmet(world, runner, passage.terms)}"
    }
    :collect(id) => {
      pickup = world.pickups[id]
      if pickup.room != runner.room {
        "{whereabouts(world, runner)}, but {pickup.name} is in {world.rooms[pickup.room].name}"
      } else if runner.is_collected[Int(id)] {
        "you've already picked up {pickup.name}"
      } else {
        "{pickup.name} {unmet(world, runner, pickup.terms)}"
      }
    }
    :return_to(asked) => {
      room = runner.checkpoint else return "you haven't been to a checkpoint yet"
      "your checkpoint is {world.rooms[room].name}, and not {world.rooms[asked].name}"
    }
  }
}

// Says why she can't use any of the ways from her room to this one.
pub fn of_every_way(world: World, runner: Runner, to: RoomId, ways: [PassageId]) -> Text {
  if ways.is_empty() { return of_missing_way(world, runner, to, 0) }
  if ways is [only] { return of_move(world, runner, :walk(only)) }
  reasons = List.filled_by(ways.size, at => {
    "way {at + 1} {unmet(world, runner, world.passages[ways[at]].terms)}"
  })

  "you can't use any way to {world.rooms[to].name}: {reasons.join("; ")}"
}

// Says that there are only `count` ways from her room to this one.
pub fn of_missing_way(world: World, runner: Runner, to: RoomId, count: Size) -> Text {
  passages = match count {
    0 => "no passage leads"
    1 => "only 1 passage leads"
    else => "only {count} passages lead"
  }

  "{whereabouts(world, runner)}, and {passages} from there to {world.rooms[to].name}"
}

// Says why the run isn't done.
pub fn of_stopping(world: World, runner: Runner) -> Text {
  var left = List<Text>()
  for id, pickup in world.pickups {
    if pickup.is_objective and not runner.is_collected[id] { left.push(pickup.name) }
  }

  if not left.is_empty() {
    return "the route stops with objectives left: {left.join(", ")}"
  }

  finish = world.finish else panic("without a finish, the objectives are all that a run takes")
  "the route stops in {world.rooms[runner.room].name}, but the finish is {world.rooms[finish].name}"
}

fn whereabouts(world: World, runner: Runner) -> Text { "you're in {world.rooms[runner.room].name}" }

// Lists all that the terms ask for and she doesn't have.
fn unmet(world: World, runner: Runner, terms: Terms) -> Text {
  var parts = terms.needs.filter_map(need => shortfall(world, runner, "needs", need))
    + terms.spends.filter_map(spend => shortfall(world, runner, "spends", spend))
  if terms.risk is some(risk) and world.retry_time(terms) is none {
    trick = world.tricks[risk.trick]
    reason = if trick.is_left_out { "you've left it out" } else { "you've never landed it" }
    parts.push("takes the trick {trick.name} ({reason})")
  }

  parts.join(" and ")
}

fn shortfall(world: World, runner: Runner, verb: Str, amount: Amount) -> Text? {
  count = runner.inventory.count(amount.item)
  if count >= amount.count { return none }
  has = if world.items[amount.item].is_ability { "don't have it" } else { "have {count}" }
  "{verb} {world.amount_text(amount)} (you {has})"
}
