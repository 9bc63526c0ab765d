// Ranks tricks by the time that she'd gain if she never missed them. Each is planned for afresh,
// since mastering a trick can make another route the fastest.
import ./budget { Budget }
import ./legality { is_legal }
import ./mastery { with_mastered }
import ./optimality { time_taken }
import ./route { Route, is_timed_right, replay }
import ./search { had_safe_bounds, search }
import ./shortcuts { Shortcuts }
import ./wins_from { WinsFrom, is_beaten_at, is_unbeaten_between, search_lower_percents }
import ./world { Move, TrickId, World }

pub data Advice {
  trick: TrickId,
  retry_time: Int,  // what its misses cost on today's route
  saving: Int,
  is_finished: Bool,     // whether the search with it mastered finished
  wins_from: WinsFrom?,  // none unless it takes another route to save this much
}

// The route to run today, and advice that's measured from it, with the largest saving first.
// `steps_left` is what the searches didn't use.
pub data Plan { route: Route, ranking: List<Advice>, steps_left: Size }

// The best moves that a search found with one trick mastered, and their time then. Most tricks
// don't change the route, so their trials share its moves.
data Trial { trick: TrickId, moves: Frozen<List<Move>>, time: Int, is_finished: Bool }

// No search so far, whatever it was for, has returned moves that she could run faster today.
pub spec fn is_best_found(world: World, route: Route) -> Bool {
  every search returned outcome {
    if outcome.route is some(found) and is_legal(world, found.moves()) {
      route.expected_time() <= time_taken(world, found.moves())
    }
  }
}

// Ranks each trick that she sometimes misses, unless it's left out. The searches share the budget,
// and what one doesn't use goes to the later ones. If `route` isn't the fastest, one of them may
// come across a route that's quicker even without practice, and then that's the one to run.
pub fn rank_tricks(world: World, route: Route, steps: Size) -> Plan {
  claim if succeeds { is_best_found(world, result.route) }
  claim if succeeds {
    result.route == route or improves_on(world, result.route, route)
  }

  claim if succeeds {
    every at in 1..result.ranking.size {
      result.ranking[at - 1].saving >= result.ranking[at].saving
    }
  }

  // A trick that's left out isn't ranked.
  claim if succeeds {
    every advice in result.ranking { world.tricks.get(Int(advice.trick))?.is_left_out == false }
  }

  // No other trick is passed over, and no advice is altered on its way to the report.
  claim if succeeds {
    every id, trick in world.tricks {
      if trick.rate.landed < trick.rate.attempts and not trick.is_left_out {
        any advice in result.ranking { Int(advice.trick) == id }
      }
    }
  }

  claim if succeeds {
    every advice in result.ranking {
      any advise(_, today) returned given { given == advice and today == result.route }
    }
  }

  claim if succeeds {
    every advice in result.ranking {
      advice.has_true_note(world, result.route) and advice.has_lowest_note(world, result.route)
    }
  }

  claim before advise(advised, _, trial) {
    advised == world and any try_mastering(searched) returned tried {
      searched == world and trial.is_at_least(tried)
    }
  }

  var tricks = List<TrickId>()
  for id: TrickId, trick in world.tricks {
    invariant every listed in tricks { world.tricks.get(Int(listed))?.is_left_out == false }
    invariant every i in 0..Int(id) {
      if world.tricks[i].rate.landed < world.tricks[i].rate.attempts
          and not world.tricks[i].is_left_out {
        any listed in tricks { Int(listed) == i }
      }
    }

    if trick.rate.landed < trick.rate.attempts and not trick.is_left_out { tricks.push(id) }
  }

  var today = route
  var trials = List<Trial>(), searches = Budget.new(steps)
  for at, trick in tricks {
    invariant trials.size == at and every i in 0..at { trials[i].trick == tricks[i] }
    invariant every tried in trials {
      is_legal(with_mastered(world, tried.trick), tried.moves.value)
        and any try_mastering(searched) returned given { searched == world and given == tried }
    }

    invariant is_best_found(world, today)
    invariant today == route or improves_on(world, today, route)

    var share = searches.take_share(jobs_left: tricks.size - at)
    trial = try_mastering(world, trick, today, edit share)
    searches.give_back(share)
    if replay(world, trial.moves.value) is some(found)
        and found.expected_time() < today.expected_time() {
      today = found
    }

    trials.push(trial)
  }

  // A share can be too small for a search even to begin, so those that didn't finish are backed up
  // by the shortcuts along today's route. Looking for them takes no steps from any search.
  var budget = Budget.new(steps), shortcuts = Shortcuts.new(world)
  if not trials.all(trial => trial.is_finished) { shortcuts.add_along(world, today, edit budget) }

  var ranking = List<Advice>()
  for at, trial in trials {
    invariant ranking.size == at and every i in 0..at { ranking[i].trick == tricks[i] }
    invariant every advice in ranking {
      advice.has_true_note(world, today) and advice.has_lowest_note(world, today)
    }

    invariant every advice in ranking {
      world.tricks.get(Int(advice.trick))?.is_left_out == false
        and any advise(_, measured_from) returned given {
          given == advice and measured_from == today
        }
    }

    best = trial.or_shortcuts(world, today.moves(), shortcuts, edit budget)
    ranking.push(advise(world, today, best))
  }

  ranking.sort_by(advice => -advice.saving)
  Plan { route: today, ranking, steps_left: searches.steps_left }
}

pub spec fn improves_on(world: World, new: Route, before: Route) -> Bool {
  new.expected_time() < before.expected_time()
    and is_legal(world, new.moves())
    and every step in new.steps { is_timed_right(world, step) }
}

fn try_mastering(world: World, trick: TrickId, today: Route, edit budget: Budget) -> Trial {
  claim if succeeds {
    result.trick == trick and is_legal(with_mastered(world, trick), result.moves.value)
  }

  // It tells what the one search, with that trick mastered, found.
  claim search.search.calls.size <= 1
  claim before search(mastered) { mastered == with_mastered(world, trick) }
  claim if succeeds {
    last search returned outcome
      and result.is_finished == outcome.is_finished
      and outcome.route is some(best)
      and result.moves.value == best.moves()
  }

  outcome = search(with_mastered(world, trick), edit budget, known: today.moves())
  best = outcome.route else panic("today's route still works with a trick mastered")
  Trial {
    trick,
    moves: if best.moves() == today.moves() { today.shared_moves } else { best.shared_moves },
    time: best.expected_time(),
    is_finished: outcome.is_finished,
  }
}

// It's for the same trick and is just as certain, and has the search's moves unless it's quicker.
spec fn Trial.is_at_least(self, searched: Trial) -> Bool {
  self == searched
    or (@trick == searched.trick
      and not @is_finished
      and not searched.is_finished
      and @time < searched.time)
}

fn Trial.or_shortcuts(
  self,
  world: World,
  today: [Move],
  shortcuts: Shortcuts,
  edit budget: Budget,
) -> Trial {
  claim if succeeds { result.is_at_least(self) }
  claim if succeeds and is_legal(with_mastered(world, @trick), @moves.value) {
    is_legal(with_mastered(world, @trick), result.moves.value)
  }

  if @is_finished or not shortcuts.has_any(@trick) { return self }
  route =
    shortcuts.route_with(with_mastered(world, @trick), @trick, today, edit budget) else return self
  if route.expected_time() >= @time { return self }
  Trial { ..self, moves: route.shared_moves, time: route.expected_time() }
}

fn advise(world: World, route: Route, trial: Trial) -> Advice {
  claim if succeeds {
    result.trick == trial.trick and result.is_finished == trial.is_finished
  }

  claim if succeeds and is_legal(with_mastered(world, trial.trick), trial.moves.value) {
    result.has_true_note(world, route) and result.has_lowest_note(world, route)
  }

  tries = route.steps.filter(step => world.terms(step.move).risk?.trick == trial.trick)
  retry_time = tries.sum(step => step.retry_time)
  rerouted_saving = route.expected_time() - trial.time
  Advice {
    trick: trial.trick,
    retry_time,
    saving: max(retry_time, rerouted_saving),
    is_finished: trial.is_finished,
    wins_from: if rerouted_saving > retry_time {
      WinsFrom.of_rival(world, trial.trick, route.moves(), trial.moves.value)
    } else {
      none
    },
  }
}

// Lowers each "wins from" to where any route first wins, as far as the steps allow. The top of the
// ranking goes last, since what one note doesn't use goes to the later ones.
pub fn settle_notes(world: World, route: Route, ranking: [Advice], steps: Size) -> List<Advice> {
  // No trick is lost or moved, and the same ones have notes.
  claim if succeeds {
    result.size == ranking.size
      and every at, advice in ranking { result[at].differs_only_in_note(advice) }
  }

  claim if succeeds {
    every at, advice in ranking {
      not advice.has_true_note(world, route) or result[at].has_true_note(world, route)
    }
  }

  // Unless a note says "or less", no route wins between her record and its percentage.
  claim if succeeds and had_safe_bounds() {
    every advice in result { advice.has_lowest_note(world, route) }
  }

  today = route.moves()
  var settled = copy ranking, budget = Budget.new(steps)
  var notes_left = ranking.count(advice => advice.wins_from is not none)
  for at, advice in reverse ranking {
    invariant settled.size == ranking.size
    invariant every i in 0..at { settled[i] == ranking[i] }
    invariant every i in at..ranking.size {
      settled[i].differs_only_in_note(ranking[i])
        and (not ranking[i].has_true_note(world, route) or settled[i].has_true_note(world, route))
        and (not had_safe_bounds() or settled[i].has_lowest_note(world, route))
    }

    note = advice.wins_from else continue
    var share = budget.take_share(jobs_left: notes_left)
    settled[at].wins_from =
      search_lower_percents(world, advice.trick, today, note.percent, edit share)
    budget.give_back(share)
    notes_left -= 1
  }

  settled
}

spec fn Advice.differs_only_in_note(self, other: Advice) -> Bool {
  self == Advice { ..other, wins_from: @wins_from }
    and (@wins_from is none) == (other.wins_from is none)
}

// Some route does win at the note's percentage.
spec fn Advice.has_true_note(self, world: World, route: Route) -> Bool {
  note = @wins_from else return true
  is_beaten_at(world, @trick, note.percent, route.moves())
}

spec fn Advice.has_lowest_note(self, world: World, route: Route) -> Bool {
  note = @wins_from else return true
  not note.is_lowest or is_unbeaten_between(world, @trick, 0, note.percent, route.moves())
}
