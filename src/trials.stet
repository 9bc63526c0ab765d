// Tries out each trick, by planning afresh as if she had mastered it, since that can make another
// route the fastest. practice.stet turns the trials into advice.
import ./budget { Budget }
import ./legality { is_legal }
import ./mastery { with_mastered }
import ./optimality { time_taken }
import ./route { Route, is_timed_right, replay }
import ./search { search }
import ./shortcuts { Shortcuts }
import ./world { Move, TrickId, World }

// The best moves that a search found with one trick mastered, and their time then. Most tricks
// don't change the route, so their trials share its moves.
pub data Trial { trick: TrickId, moves: Frozen<List<Move>>, time: Int, is_finished: Bool }

pub spec fn Trial.is_runnable(self, world: World) -> Bool {
  is_legal(with_mastered(world, @trick), @moves.value)
}

// No search so far, whatever it was for, has returned moves that she could run faster today.
pub spec fn is_best_found(world: World, route: Route) -> Bool {
  every search returned outcome {
    if outcome.route is some(found) and is_legal(world, found.moves()) {
      route.expected_time() <= time_taken(world, found.moves())
    }
  }
}

pub spec fn improves_on(world: World, new: Route, before: Route) -> Bool {
  new.expected_time() < before.expected_time()
    and is_legal(world, new.moves())
    and every step in new.steps { is_timed_right(world, step) }
}

// Returns the route to run today, and a trial of each trick that she could practice. If `found`
// isn't the fastest, a trial may come across a route that's quicker even without practice, and then
// that's the one to run.
pub fn try_each_trick(world: World, found: Route, edit budget: Budget) -> (Route, List<Trial>) {
  claim if succeeds { is_best_found(world, result.0) }
  claim if succeeds { result.0 == found or improves_on(world, result.0, found) }
  claim if succeeds {
    are_the_tricks_to_practice(world, result.1.map(trial => trial.trick))
  }

  claim if succeeds {
    every trial in result.1 {
      trial.is_runnable(world)
        and any try_mastering(searched) returned given { searched == world and given == trial }
    }
  }

  tricks = tricks_to_practice(world)
  var today = found, trials = List<Trial>()
  for at, trick in tricks {
    var share = budget.take_share(jobs_left: tricks.size - at)
    trial = try_mastering(world, trick, today, edit share)
    budget.give_back(share)
    if trial.faster_route_today(world, today) is some(faster) { today = faster }
    trials.push(trial)
  }

  (today, trials)
}

// No trick that's left out is listed, and every other that she sometimes misses is.
pub spec fn are_the_tricks_to_practice(world: World, tricks: [TrickId]) -> Bool {
  (every listed in tricks { world.tricks.get(Int(listed))?.is_left_out == false })
    and every id, trick in world.tricks {
      if trick.rate.landed < trick.rate.attempts and not trick.is_left_out {
        any listed in tricks { Int(listed) == id }
      }
    }
}

fn tricks_to_practice(world: World) -> List<TrickId> {
  claim are_the_tricks_to_practice(world, result)

  var tricks = List<TrickId>()
  for id: TrickId, trick in world.tricks {
    if trick.rate.landed < trick.rate.attempts and not trick.is_left_out { tricks.push(id) }
  }

  tricks
}

pub fn try_mastering(world: World, trick: TrickId, today: Route, edit budget: Budget) -> Trial {
  claim if succeeds { result.trick == trick and result.is_runnable(world) }

  // It tells what the one search, with that trick mastered, found.
  claim search.search.calls.size <= 1
  claim before search(mastered) { mastered == with_mastered(world, trick) }
  claim if succeeds {
    last search returned outcome
      and result.is_finished == outcome.is_finished
      and outcome.route is some(best)
      and result.moves.value == best.moves()
  }

  outcome = search(with_mastered(world, trick), edit budget, known: today.moves())
  best = outcome.route else panic("today's route still works with a trick mastered")
  Trial {
    trick,
    moves: if best.moves() == today.moves() { today.shared_moves } else { best.shared_moves },
    time: best.expected_time(),
    is_finished: outcome.is_finished,
  }
}

// Returns the trial's route, timed by her record as it is, if even then it beats today's.
fn Trial.faster_route_today(self, world: World, today: Route) -> Route? {
  route = try replay(world, @moves.value)
  if route.expected_time() < today.expected_time() { route } else { none }
}

// A share can be too small for a search even to begin, so trials that didn't finish are backed up
// by the shortcuts along today's route.
pub fn find_shortcuts(
  world: World,
  today: Route,
  trials: [Trial],
  edit budget: Budget,
) -> Shortcuts {
  var shortcuts = Shortcuts.new(world)
  if not trials.all(trial => trial.is_finished) { shortcuts.add_along(world, today, edit budget) }
  shortcuts
}

// It's for the same trick and is just as certain, and has the search's moves unless it's quicker.
pub spec fn Trial.is_at_least(self, searched: Trial) -> Bool {
  self == searched
    or (@trick == searched.trick
      and not @is_finished
      and not searched.is_finished
      and @time < searched.time)
}

// Returns the trial with its shortcuts in place of its moves, if it's unfinished and they're
// quicker.
pub fn Trial.or_shortcuts(
  self,
  world: World,
  today: [Move],
  shortcuts: Shortcuts,
  edit budget: Budget,
) -> Trial {
  claim if succeeds { result.is_at_least(self) }
  claim if succeeds and @is_runnable(world) { result.is_runnable(world) }

  if @is_finished or not shortcuts.has_any(@trick) { return self }
  route =
    shortcuts.route_with(with_mastered(world, @trick), @trick, today, edit budget) else return self
  if route.expected_time() >= @time { return self }
  Trial { ..self, moves: route.shared_moves, time: route.expected_time() }
}
