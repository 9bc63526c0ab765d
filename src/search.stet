// Finds the fastest route by ever wider sweeps. The narrow ones find a good route quickly, so
// there's one to show if the budget runs out, and its time lets the wider ones skip most states.
import ./atlas { Atlas }
import ./bound { Bound }
import ./budget { Budget, OutOfBudget }
import ./legality { is_legal }
import ./route { Route, is_timed_right, replay }
import ./sweep { Record, is_true_record, sweep }
import ./world { Move, World }

// If the search finished, the route is the fastest, or there's none at all. If it didn't, the route
// is just the best that was found.
pub type Outcome { pub readonly route: Route?, pub readonly is_finished: Bool }

// If the `known` moves are a route, the search starts with that as the one to beat.
pub fn search(world: World, edit budget: Budget, known: [Move] = []) -> Outcome {
  claim if succeeds and result.route is some(route) {
    is_legal(world, route.moves()) and every step in route.steps { is_timed_right(world, step) }
  }

  claim if succeeds and result.is_finished {
    Budget.spend never failed and (last sweep returned true or Bound.new returned none)
  }

  var record =
    replay(world, known).map(route => Record { moves: known, time: route.expected_time() })
  var is_finished = true
  sweep_until_done(world, edit record, edit budget) catch OutOfBudget {} { is_finished = false }
  best = record else return Outcome { route: none, is_finished }
  route = replay(world, best.moves) else panic("the search only makes legal moves")
  Outcome { route, is_finished }
}

fn sweep_until_done(world: World, edit record: Record?, edit budget: Budget) {
  proved require is_true_record(world, record)
  claim is_true_record(world, record)
  claim if succeeds {
    Budget.spend never failed and (last sweep returned true or Bound.new returned none)
  }

  atlas = Atlas.new(world)
  bound = Bound.new(world, atlas, edit budget) else return
  var width = 1
  while not sweep(world, atlas, bound, width, edit record, edit budget) { width *= 4 }
}
