// Ranks tricks by the time that she'd gain if she never missed them. Each is planned for afresh,
// since mastering a trick can make another route the fastest.
import ./budget { Budget }
import ./legality { is_legal }
import ./optimality { time_taken }
import ./rates { Rate }
import ./route { Route, replay }
import ./search { search }
import ./world { Move, Trick, TrickId, World }

pub data Advice {
  trick: TrickId,
  retry_time: Int,  // what its misses cost on today's route
  saving: Int,
  is_finished: Bool,      // whether the search with it mastered finished
  reroute_percent: Int?,  // the success rate from which the route that saves this is the better one
}

// No search so far, whatever it was for, has returned moves that she could run faster today.
pub spec fn is_best_found(world: World, route: Route) -> Bool {
  every search returned outcome {
    if outcome.route is some(found) and is_legal(world, found.moves()) {
      route.expected_time() <= time_taken(world, found.moves())
    }
  }
}

// Returns advice on each trick that she sometimes misses, with the largest saving first. The
// searches share the budget, and what one doesn't use goes to the later ones.
pub fn rank_tricks(world: World, route: Route, steps: Size) -> List<Advice> {
  claim if succeeds {
    every at in 1..result.size { result[at - 1].saving >= result[at].saving }
  }

  // No trick is left out, and no advice is altered on its way to the report.
  claim if succeeds {
    every id, trick in world.tricks {
      if trick.rate.landed < trick.rate.attempts {
        any advice in result { Int(advice.trick) == id }
      }
    }
  }

  claim if succeeds {
    every advice in result {
      any advise returned given { given == advice }
    }
  }

  var tricks = List<TrickId>()
  for id: TrickId, trick in world.tricks {
    invariant every i in 0..Int(id) {
      if world.tricks[i].rate.landed < world.tricks[i].rate.attempts {
        any listed in tricks { Int(listed) == i }
      }
    }

    if trick.rate.landed < trick.rate.attempts { tricks.push(id) }
  }

  var ranking = List<Advice>(), steps_left = steps
  for at, trick in tricks {
    invariant ranking.size == at and every i in 0..at { ranking[i].trick == tricks[i] }

    share = steps_left / (tricks.size - at)
    var budget = Budget.new(share)
    ranking.push(advise(world, route, trick, edit budget))
    steps_left -= share - budget.steps_left
  }

  ranking.sort_by(advice => -advice.saving)
  ranking
}

fn advise(world: World, route: Route, trick: TrickId, edit budget: Budget) -> Advice {
  claim if succeeds { result.trick == trick }

  // A saving is certain only if the one search, with that trick mastered, finished.
  claim search.search.calls.size <= 1
  claim before search(mastered) { mastered == with_percent(world, trick, 100) }
  claim if succeeds {
    last search returned outcome and result.is_finished == outcome.is_finished
  }

  // "Wins from" compares today's route with the one that the search found.
  claim if succeeds and result.reroute_percent is some(percent) {
    last search returned outcome
      and outcome.route is some(best)
      and wins_from(world, trick, percent, route.moves(), best.moves())
  }

  moves = route.moves()
  tries = route.steps.filter(step => world.terms(step.move).risk?.trick == trick)
  retry_time = tries.sum(step => step.retry_time)
  outcome = search(with_percent(world, trick, 100), edit budget, known: moves)
  best = outcome.route else panic("today's route still works with a trick mastered")

  // If today's route isn't the fastest, the new one may be quicker even without practice. That part
  // of the gain isn't the trick's.
  unpracticed = time_of(world, best.moves()) else route.expected_time()
  rerouted_saving = min(unpracticed, route.expected_time()) - best.expected_time()
  Advice {
    trick,
    retry_time,
    saving: max(retry_time, rerouted_saving),
    is_finished: outcome.is_finished,
    reroute_percent: if rerouted_saving > retry_time {
      break_even(world, trick, moves, best.moves())
    } else {
      none
    },
  }
}

// Returns the lowest whole percentage, above her record, at which the new moves beat today's.
fn break_even(world: World, trick: TrickId, today: [Move], new: [Move]) -> Int {
  claim if succeeds { wins_from(world, trick, result, today, new) }

  rate = world.tricks[trick].rate
  var practiced = copy world
  for percent in rate.landed * 100 / rate.attempts + 1..=100 {
    invariant identical(with_percent(practiced, trick, 0), with_percent(world, trick, 0))

    // No lower percentage above her record has won.
    invariant every lower in 0..percent {
      if is_above(rate, lower) { not wins_at(world, trick, lower, today, new) }
    }

    practiced = with_percent(practiced, trick, percent)
    if time_of(practiced, new) is some(time)
        and time_of(practiced, today) is some(to_beat)
        and time < to_beat {
      return percent
    }
  }

  panic("the new moves are quicker at 100%")
}

spec fn wins_from(world: World, trick: TrickId, percent: Int, today: [Move], new: [Move]) -> Bool {
  record = world.tricks[trick].rate
  is_above(record, percent)
    and percent <= 100
    and wins_at(world, trick, percent, today, new)
    and every lower in 0..percent {
      if is_above(record, lower) { not wins_at(world, trick, lower, today, new) }
    }
}

spec fn is_above(record: Rate, percent: Int) -> Bool {
  percent * record.attempts > record.landed * 100
}

// With the trick at this percentage, both lists of moves are routes, and the new one is quicker.
spec fn wins_at(world: World, trick: TrickId, percent: Int, today: [Move], new: [Move]) -> Bool {
  practiced = with_percent(world, trick, percent)
  time_of(practiced, new) returns some(time)
    and time_of(practiced, today) returns some(to_beat)
    and time < to_beat
}

fn time_of(world: World, moves: [Move]) -> Int? { replay(world, moves)?.expected_time() }

fn with_percent(take world: World, trick: TrickId, percent: Int) -> World {
  claim result == World { ..old world, tricks: result.tricks }
  claim result.tricks == (old world).tricks.with_item_at(Int(trick), Trick {
    ..(old world).tricks[trick],
    rate: Rate { landed: percent, attempts: 100 },
  })

  world.tricks[trick].rate = Rate { landed: percent, attempts: 100 }
  world
}
