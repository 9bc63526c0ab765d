// Finds the fastest route by ever wider sweeps. The narrow ones find a good route quickly, so
// there's one to show if the budget runs out, and its time lets the wider ones skip most states.
// If the first finds no route, as on a long game with a toll, `fall_back` has what's tried next.
import ./atlas { Atlas }
import ./bound { Bound }
import ./budget { Budget, OutOfBudget }
import ./legality { is_legal }
import ./optimality { a_route_meets_its_time, time_taken }
import ./route { Route, is_timed_right, max_time, replay }
import ./stages { Stages }
import ./sweep { Record, Tactic, is_true_record, is_unbeaten, keeps_or_beats, sweep }
import ./world { Move, World }

// If the search finished, the route is the fastest, or there's none at all. If it didn't, the route
// is just the best that was found.
pub type Outcome { pub readonly route: Route?, pub readonly is_finished: Bool }

// The condition that's only tested: no lower bound that a search worked out is ever too high.
pub spec fn had_safe_bounds() -> Bool {
  every Bound.new(world) returned made {
    if made is some(bound) { bound.is_never_too_high(world) }
  }
}

// If the `known` moves are a route, the search starts with that as the one to beat.
pub fn search(world: World, edit budget: Budget, known: [Move] = []) -> Outcome {
  claim if succeeds and result.route is some(route) {
    is_legal(world, route.moves()) and every step in route.steps { is_timed_right(world, step) }
  }

  // Whatever the budget, it returns the known route, move for move, or a strictly faster one.
  claim if succeeds and is_legal(world, known) {
    result.route is some(route)
      and (route.moves() == known or route.expected_time() < time_taken(world, known))
  }

  claim if succeeds and result.route is some(route) {
    route.expected_time() == time_taken(world, route.moves())
  }

  claim if succeeds and result.is_finished {
    Budget.spend never failed and (last sweep returned true or Bound.new returned none)
  }

  // If it finished, no legal route is faster than its own, and it only has none if there are none.
  claim if succeeds and result.is_finished and had_safe_bounds() {
    every rival: List<Move> {
      if is_legal(world, rival) and time_taken(world, rival) <= max_time {
        result.route is some(route) and route.expected_time() <= time_taken(world, rival)
      }
    }
  }

  var record =
    replay(world, known).map(route => Record { moves: known, time: route.expected_time() })
  var is_finished = true
  sweep_until_done(world, edit record, edit budget) catch OutOfBudget {} { is_finished = false }
  best = record else return Outcome { route: none, is_finished }
  route = replay(world, best.moves) else panic("the search only makes legal moves")
  Outcome { route, is_finished }
}

fn sweep_until_done(world: World, edit record: Record?, edit budget: Budget) {
  proved require is_true_record(world, record)
  claim is_true_record(world, record) and keeps_or_beats(record, old record)
  claim if succeeds {
    Budget.spend never failed and (last sweep returned true or Bound.new returned none)
  }

  claim if succeeds and had_safe_bounds() { is_unbeaten(world, record) }

  atlas = Atlas.new(world)
  bound = Bound.new(world, atlas, edit budget) else {
    prove every rival: List<Move> { not is_legal(world, rival) } by {
      if is_legal(world, rival) { a_route_meets_its_time(world, rival, 0) }
    }

    return
  }

  if sweep(world, atlas, bound, width: 1, tactic: :hurry, edit record, edit budget) { return }
  if record is none {
    fall_back(world, atlas, bound, edit record, edit budget)
  } else {
    widen(world, atlas, bound, :hurry, edit record, edit budget)
  }
}

// The first sweep hurried, and found no route. There are two usual reasons, with a remedy for each.
//
// 1. She passed a point of no return without enough for a later toll. So one narrow sweep collects
//    everything on the way. Its route is slow, but it's one to show if the budget runs out.
// 2. The layers filled with stranded states, which skipped ahead and can't get back. So the wider
//    sweeps test for those. The test is slow, so they drop it once they have a record, and that's
//    why the slow route is set aside while they run.
fn fall_back(world: World, atlas: Atlas, bound: Bound, edit record: Record?, edit budget: Budget) {
  proved require atlas.is_of(world), record is none
  claim is_true_record(world, record)
  claim if succeeds { Budget.spend never failed and last sweep returned true }
  claim if succeeds and bound.is_never_too_high(world) { is_unbeaten(world, record) }

  tactic = Tactic.collect_everything(Stages.new(atlas))
  _ = sweep(world, atlas, bound, width: 1, tactic, edit record, edit budget)
  set_aside = record.take()
  widen(world, atlas, bound, :hurry_warily, edit record, edit budget) catch OutOfBudget {} {
    if is_faster(set_aside, record) { record = set_aside }
    fail OutOfBudget {}
  }
}

fn is_faster(record: Record?, other: Record?) -> Bool {
  record is some(this) and (other is none or other is some(that) and this.time < that.time)
}

// Follows the first sweep with wider and wider ones, until one has room to try everything.
fn widen(
  world: World,
  atlas: Atlas,
  bound: Bound,
  tactic: Tactic,
  edit record: Record?,
  edit budget: Budget,
) {
  proved require atlas.is_of(world), is_true_record(world, record)
  claim is_true_record(world, record) and keeps_or_beats(record, old record)
  claim if succeeds { Budget.spend never failed and last sweep returned true }
  claim if succeeds and bound.is_never_too_high(world) { is_unbeaten(world, record) }

  var width = 4
  while not sweep(world, atlas, bound, width, tactic, edit record, edit budget) { width *= 4 }
}
