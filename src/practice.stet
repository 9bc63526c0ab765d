// Ranks tricks by the time that she'd gain if she never missed them. Each is planned for afresh,
// since mastering a trick can make another route the fastest.
import ./budget { Budget }
import ./legality { is_legal }
import ./optimality { time_taken }
import ./rates { Rate }
import ./route { Route, is_timed_right, replay }
import ./search { search }
import ./world { Move, Trick, TrickId, World }

pub data Advice {
  trick: TrickId,
  retry_time: Int,  // what its misses cost on today's route
  saving: Int,
  is_finished: Bool,      // whether the search with it mastered finished
  reroute_percent: Int?,  // the success rate from which the route that saves this is the better one
}

// The route to run today, and advice that's measured from it, with the largest saving first.
pub data Plan { route: Route, ranking: List<Advice> }

// The best moves that a search found with one trick mastered, and their time then. Most tricks
// don't change the route, so their trials share its moves.
data Trial { trick: TrickId, moves: Frozen<List<Move>>, time: Int, is_finished: Bool }

// No search so far, whatever it was for, has returned moves that she could run faster today.
pub spec fn is_best_found(world: World, route: Route) -> Bool {
  every search returned outcome {
    if outcome.route is some(found) and is_legal(world, found.moves()) {
      route.expected_time() <= time_taken(world, found.moves())
    }
  }
}

// Ranks each trick that she sometimes misses, unless it's left out. The searches share the budget,
// and what one doesn't use goes to the later ones. If `route` isn't the fastest, one of them may
// come across a route that's quicker even without practice, and then that's the one to run.
pub fn rank_tricks(world: World, route: Route, steps: Size) -> Plan {
  claim if succeeds { is_best_found(world, result.route) }
  claim if succeeds {
    result.route == route or improves_on(world, result.route, route)
  }

  claim if succeeds {
    every at in 1..result.ranking.size {
      result.ranking[at - 1].saving >= result.ranking[at].saving
    }
  }

  // A trick that's left out isn't ranked.
  claim if succeeds {
    every advice in result.ranking { world.tricks.get(Int(advice.trick))?.is_left_out == false }
  }

  // No other trick is passed over, and no advice is altered on its way to the report.
  claim if succeeds {
    every id, trick in world.tricks {
      if trick.rate.landed < trick.rate.attempts and not trick.is_left_out {
        any advice in result.ranking { Int(advice.trick) == id }
      }
    }
  }

  claim if succeeds {
    every advice in result.ranking {
      any advise(_, today) returned given { given == advice and today == result.route }
    }
  }

  claim before advise(advised, _, trial) {
    advised == world
      and any try_mastering(searched) returned tried { searched == world and tried == trial }
  }

  var tricks = List<TrickId>()
  for id: TrickId, trick in world.tricks {
    invariant every i in 0..Int(id) {
      if world.tricks[i].rate.landed < world.tricks[i].rate.attempts
          and not world.tricks[i].is_left_out {
        any listed in tricks { Int(listed) == i }
      }
    }

    if trick.rate.landed < trick.rate.attempts and not trick.is_left_out { tricks.push(id) }
  }

  var today = route, known = Frozen.of(route.moves())
  var trials = List<Trial>(), steps_left = steps
  for at, trick in tricks {
    invariant trials.size == at and every i in 0..at { trials[i].trick == tricks[i] }
    invariant is_best_found(world, today)
    invariant today == route or improves_on(world, today, route)

    share = steps_left / (tricks.size - at)
    var budget = Budget.new(share)
    trial = try_mastering(world, trick, known, edit budget)
    steps_left -= share - budget.steps_left
    if replay(world, trial.moves.value) is some(found)
        and found.expected_time() < today.expected_time() {
      today = found
      known = trial.moves
    }

    trials.push(trial)
  }

  var ranking = List<Advice>()
  for at, trial in trials {
    invariant ranking.size == at and every i in 0..at { ranking[i].trick == tricks[i] }

    ranking.push(advise(world, today, trial))
  }

  ranking.sort_by(advice => -advice.saving)
  Plan { route: today, ranking }
}

pub spec fn improves_on(world: World, new: Route, before: Route) -> Bool {
  new.expected_time() < before.expected_time()
    and is_legal(world, new.moves())
    and every step in new.steps { is_timed_right(world, step) }
}

fn try_mastering(
  world: World,
  trick: TrickId,
  known: Frozen<List<Move>>,
  edit budget: Budget,
) -> Trial {
  claim if succeeds { result.trick == trick }

  // It tells what the one search, with that trick mastered, found.
  claim search.search.calls.size <= 1
  claim before search(mastered) { mastered == with_percent(world, trick, 100) }
  claim if succeeds {
    last search returned outcome
      and result.is_finished == outcome.is_finished
      and outcome.route is some(best)
      and result.moves.value == best.moves()
  }

  outcome = search(with_percent(world, trick, 100), edit budget, known: known.value)
  best = outcome.route else panic("today's route still works with a trick mastered")
  moves = best.moves()
  Trial {
    trick,
    moves: if moves == known.value { known } else { Frozen.of(moves) },
    time: best.expected_time(),
    is_finished: outcome.is_finished,
  }
}

fn advise(world: World, route: Route, trial: Trial) -> Advice {
  claim if succeeds {
    result.trick == trial.trick and result.is_finished == trial.is_finished
  }

  // "Wins from" compares today's route with the one that the search found.
  claim if succeeds and result.reroute_percent is some(percent) {
    wins_from(world, trial.trick, percent, route.moves(), trial.moves.value)
  }

  tries = route.steps.filter(step => world.terms(step.move).risk?.trick == trial.trick)
  retry_time = tries.sum(step => step.retry_time)
  rerouted_saving = route.expected_time() - trial.time
  Advice {
    trick: trial.trick,
    retry_time,
    saving: max(retry_time, rerouted_saving),
    is_finished: trial.is_finished,
    reroute_percent: if rerouted_saving > retry_time {
      break_even(world, trial.trick, route.moves(), trial.moves.value)
    } else {
      none
    },
  }
}

// Returns the lowest whole percentage, above her record, at which the new moves beat today's.
fn break_even(world: World, trick: TrickId, today: [Move], new: [Move]) -> Int {
  claim if succeeds { wins_from(world, trick, result, today, new) }

  rate = world.tricks[trick].rate
  var practiced = copy world
  for percent in rate.landed * 100 / rate.attempts + 1..=100 {
    invariant identical(with_percent(practiced, trick, 0), with_percent(world, trick, 0))

    // No lower percentage above her record has won.
    invariant every lower in 0..percent {
      if is_above(rate, lower) { not wins_at(world, trick, lower, today, new) }
    }

    practiced = with_percent(practiced, trick, percent)
    if time_of(practiced, new) is some(time)
        and time_of(practiced, today) is some(to_beat)
        and time < to_beat {
      return percent
    }
  }

  panic("the new moves are quicker at 100%")
}

spec fn wins_from(world: World, trick: TrickId, percent: Int, today: [Move], new: [Move]) -> Bool {
  record = world.tricks[trick].rate
  is_above(record, percent)
    and percent <= 100
    and wins_at(world, trick, percent, today, new)
    and every lower in 0..percent {
      if is_above(record, lower) { not wins_at(world, trick, lower, today, new) }
    }
}

spec fn is_above(record: Rate, percent: Int) -> Bool {
  percent * record.attempts > record.landed * 100
}

// With the trick at this percentage, both lists of moves are routes, and the new one is quicker.
spec fn wins_at(world: World, trick: TrickId, percent: Int, today: [Move], new: [Move]) -> Bool {
  practiced = with_percent(world, trick, percent)
  time_of(practiced, new) returns some(time)
    and time_of(practiced, today) returns some(to_beat)
    and time < to_beat
}

fn time_of(world: World, moves: [Move]) -> Int? { replay(world, moves)?.expected_time() }

fn with_percent(take world: World, trick: TrickId, percent: Int) -> World {
  claim result == World { ..old world, tricks: result.tricks }
  claim result.tricks == (old world).tricks.with_item_at(Int(trick), Trick {
    ..(old world).tricks[trick],
    rate: Rate { landed: percent, attempts: 100 },
  })

  world.tricks[trick].rate = Rate { landed: percent, attempts: 100 }
  world
}
