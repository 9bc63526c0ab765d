// Finds the fastest route by ever wider sweeps. The narrow ones find a good route quickly, so
// there's one to show if the budget runs out, and its time lets the wider ones skip most states.
import ./atlas { Atlas }
import ./bound { Bound }
import ./budget { Budget, OutOfBudget }
import ./legality { is_legal }
import ./optimality { a_route_meets_its_time, time_taken }
import ./route { Route, is_timed_right, max_time, replay }
import ./stages { Stages }
import ./sweep { Record, is_true_record, is_unbeaten, keeps_or_beats, sweep }
import ./world { Move, World }

// If the search finished, the route is the fastest, or there's none at all. If it didn't, the route
// is just the best that was found.
pub type Outcome { pub readonly route: Route?, pub readonly is_finished: Bool }

// The condition that's only tested: no lower bound that a search worked out is ever too high.
pub spec fn had_safe_bounds() -> Bool {
  every Bound.new(world) returned made {
    if made is some(bound) { bound.is_never_too_high(world) }
  }
}

// If the `known` moves are a route, the search starts with that as the one to beat.
pub fn search(world: World, edit budget: Budget, known: [Move] = []) -> Outcome {
  claim if succeeds and result.route is some(route) {
    is_legal(world, route.moves()) and every step in route.steps { is_timed_right(world, step) }
  }

  // Whatever the budget, it returns the known route, move for move, or a strictly faster one.
  claim if succeeds and is_legal(world, known) {
    result.route is some(route)
      and (route.moves() == known or route.expected_time() < time_taken(world, known))
  }

  claim if succeeds and result.route is some(route) {
    route.expected_time() == time_taken(world, route.moves())
  }

  claim if succeeds and result.is_finished {
    Budget.spend never failed and (last sweep returned true or Bound.new returned none)
  }

  // If it finished, no legal route is faster than its own, and it only has none if there are none.
  claim if succeeds and result.is_finished and had_safe_bounds() {
    every rival: List<Move> {
      if is_legal(world, rival) and time_taken(world, rival) <= max_time {
        result.route is some(route) and route.expected_time() <= time_taken(world, rival)
      }
    }
  }

  var record =
    replay(world, known).map(route => Record { moves: known, time: route.expected_time() })
  var is_finished = true, spare: Record? = none
  sweep_until_done(world, edit record, edit spare, edit budget) catch OutOfBudget {} {
    is_finished = false
    if spare is some(slow) and (record is none or record is some(best) and slow.time < best.time) {
      record = spare
    }
  }

  best = record else return Outcome { route: none, is_finished }
  route = replay(world, best.moves) else panic("the search only makes legal moves")
  Outcome { route, is_finished }
}

// `spare` is for a route to fall back on if the budget runs out. It isn't made the record, since
// the sweeps only look out for stranded states while they have none.
fn sweep_until_done(world: World, edit record: Record?, edit spare: Record?, edit budget: Budget) {
  proved require is_true_record(world, record), spare is none
  claim is_true_record(world, spare)
  claim is_true_record(world, record) and keeps_or_beats(record, old record)
  claim if succeeds {
    Budget.spend never failed and (last sweep returned true or Bound.new returned none)
  }

  claim if succeeds and had_safe_bounds() { is_unbeaten(world, record) }

  atlas = Atlas.new(world)
  bound = Bound.new(world, atlas, edit budget) else {
    prove every rival: List<Move> { not is_legal(world, rival) } by {
      if is_legal(world, rival) { a_route_meets_its_time(world, rival, 0) }
    }

    return
  }

  var width = 1
  while not sweep(world, atlas, bound, width, edit record, edit budget) {
    // Hurrying may have left behind what she needs, so try collecting everything on the way.
    if width == 1 and record is none {
      _ = sweep(world, atlas, bound, width, edit spare, edit budget, Stages.new(atlas))
    }

    width *= 4
  }
}
