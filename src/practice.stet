// Ranks tricks by the time that she'd gain if she never missed them. Each is planned for afresh,
// since mastering a trick can make another route the fastest.
import ./budget { Budget }
import ./rates { Rate }
import ./route { Route, replay }
import ./search { search }
import ./world { Move, TrickId, World }

pub data Advice {
  trick: TrickId,
  retry_time: Int,  // what its misses cost on today's route
  saving: Int,
  is_finished: Bool,      // whether the search with it mastered finished
  reroute_percent: Int?,  // the success rate from which the route that saves this is the better one
}

// Returns advice on each trick that she sometimes misses, with the largest saving first. The
// searches share the budget, and what one doesn't use goes to the later ones.
pub fn rank_tricks(world: World, route: Route, steps: Size) -> List<Advice> {
  claim if succeeds {
    every at in 1..result.size { result[at - 1].saving >= result[at].saving }
  }

  var tricks = List<TrickId>()
  for id: TrickId, trick in world.tricks {
    if trick.rate.landed < trick.rate.attempts { tricks.push(id) }
  }

  var ranking = List<Advice>(), steps_left = steps
  for at, trick in tricks {
    share = steps_left / (tricks.size - at)
    var budget = Budget.new(share)
    ranking.push(advise(world, route, trick, edit budget))
    steps_left -= share - budget.steps_left
  }

  ranking.sort_by(advice => -advice.saving)
  ranking
}

fn advise(world: World, route: Route, trick: TrickId, edit budget: Budget) -> Advice {
  moves = route.moves()
  tries = route.steps.filter(step => world.terms(step.move).risk?.trick == trick)
  retry_time = tries.sum(step => step.retry_time)
  outcome = search(with_percent(world, trick, 100), edit budget, known: moves)
  best = outcome.route else panic("today's route still works with a trick mastered")

  // If today's route isn't the fastest, the new one may be quicker even without practice. That part
  // of the gain isn't the trick's.
  unpracticed = time_of(world, best.moves()) else route.expected_time()
  rerouted_saving = min(unpracticed, route.expected_time()) - best.expected_time()
  Advice {
    trick,
    retry_time,
    saving: max(retry_time, rerouted_saving),
    is_finished: outcome.is_finished,
    reroute_percent: if rerouted_saving > retry_time {
      break_even(world, trick, moves, best.moves())
    } else {
      none
    },
  }
}

// Returns the lowest whole percentage, above her record, at which the new moves beat today's.
fn break_even(world: World, trick: TrickId, today: [Move], new: [Move]) -> Int {
  rate = world.tricks[trick].rate
  var practiced = copy world
  for percent in rate.landed * 100 / rate.attempts + 1..=100 {
    practiced = with_percent(practiced, trick, percent)
    if time_of(practiced, new) is some(time)
        and time_of(practiced, today) is some(to_beat)
        and time < to_beat {
      return percent
    }
  }

  panic("the new moves are quicker at 100%")
}

fn time_of(world: World, moves: [Move]) -> Int? { replay(world, moves)?.expected_time() }

fn with_percent(take world: World, trick: TrickId, percent: Int) -> World {
  world.tricks[trick].rate = Rate { landed: percent, attempts: 100 }
  world
}
