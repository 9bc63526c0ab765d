// Sets the runner's own route beside the planned one.
import ./report
import ./route { Route }
import ./times
import ./world { PickupId, TrickId, World }

// Returns what follows the usual report, which is nothing if she gave no route.
pub fn text(world: World, planned: Route, given: Route?) -> Text {
  claim if given is none { result == "" }
  claim if given is some(own) {
    (own.moves() == planned.moves()) == (result == "\nThe planned route is yours.\n")
  }

  own = given else return ""
  if own.moves() == planned.moves() { return "\nThe planned route is yours.\n" }
  lag = times.format(own.expected_time() - planned.expected_time())
  "\nYour route is {lag} slower\n"
    + report.route_text(world, own)
    + differences(world, planned, own)
}

// What a route does with each of the map's pickups and tricks.
type Usage {
  is_collected: SideTable<PickupId, Bool>,
  is_used: SideTable<TrickId, Bool>,
  retry_times: SideTable<TrickId, Int>,
}

fn Usage.new(world: World, route: Route) -> Usage {
  var usage = Usage {
    is_collected: SideTable<PickupId, Bool>.filled(world.pickups, false),
    is_used: SideTable<TrickId, Bool>.filled(world.tricks, false),
    retry_times: SideTable<TrickId, Int>.filled(world.tricks, 0),
  }

  for step in route.steps {
    if step.move is :collect(id) { usage.is_collected[id] = true }
    risk = world.terms(step.move).risk else continue
    usage.is_used[risk.trick] = true
    usage.retry_times[risk.trick] += step.retry_time
  }

  usage
}

fn differences(world: World, planned: Route, own: Route) -> Text {
  (plan, hers) = (Usage.new(world, planned), Usage.new(world, own))
  (pickups, tricks) = (world.pickups.map(each => each.name), world.tricks.map(each => each.name))
  lines = line("Your misses cost", costs_of_misses(world, hers))
    + line(
      "Only the plan picks up",
      only(pickups, plan.is_collected.items, hers.is_collected.items),
    )
    + line("Only you pick up", only(pickups, hers.is_collected.items, plan.is_collected.items))
    + line("Only the plan uses", only(tricks, plan.is_used.items, hers.is_used.items))
    + line("Only you use", only(tricks, hers.is_used.items, plan.is_used.items))
  if lines.is_empty() { "" } else { "\n{lines}" }
}

// The largest comes first, and ties stay in the map's order.
fn costs_of_misses(world: World, usage: Usage) -> List<Text> {
  var costs = List<(Text, Int)>()
  for id: TrickId, trick in world.tricks {
    if usage.retry_times[id] > 0 { costs.push((trick.name, usage.retry_times[id])) }
  }

  costs.sort_by(((_, time)) => -time)
  costs.map(((name, time)) => "{name} {times.format(time)}")
}

// Returns the names that are flagged in the first list and not in the other.
fn only(names: [Text], flags: [Bool], other_flags: [Bool]) -> List<Text> {
  var listed = List<Text>()
  for at, name in names {
    if flags[at] and not other_flags[at] { listed.push(name) }
  }

  listed
}

fn line(label: Str, list: [Text]) -> Text {
  if list.is_empty() { "" } else { "{label}: {list.join(", ")}\n" }
}
