// Turns the trials into advice, and ranks the tricks by the time that she'd gain if she never
// missed them.
import ./budget { Budget }
import ./route { Route }
import ./search { had_safe_bounds }
import ./shortcuts { Shortcuts }
import ./trials { Trial }
import ./wins_from { WinsFrom, is_beaten_at, is_unbeaten_between, search_lower_percents }
import ./world { TrickId, World }

pub data Advice {
  trick: TrickId,
  retry_time: Int,  // what its misses cost on today's route
  saving: Int,
  is_finished: Bool,     // whether the search with it mastered finished
  wins_from: WinsFrom?,  // none unless it takes another route to save this much
}

pub spec fn is_ranked(ranking: [Advice]) -> Bool {
  every at in 1..ranking.size { ranking[at - 1].saving >= ranking[at].saving }
}

// Returns the advice from each trial, with the largest saving first. The budget is for putting the
// shortcuts to use.
pub fn rank_tricks(
  world: World,
  today: Route,
  trials: [Trial],
  shortcuts: Shortcuts,
  edit budget: Budget,
) -> List<Advice> {
  claim if succeeds { is_ranked(result) }

  // No trick is added or passed over, and no advice is altered on its way to the report.
  claim if succeeds {
    (every advice in result {
      any trial in trials { trial.trick == advice.trick }
    })
      and every trial in trials {
        any advice in result { advice.trick == trial.trick }
      }
  }

  claim if succeeds {
    every advice in result {
      any advise(_, measured_from) returned given { given == advice and measured_from == today }
    }
  }

  claim if succeeds and every trial in trials { trial.is_runnable(world) } {
    every advice in result {
      advice.has_true_note(world, today) and advice.has_lowest_note(world, today)
    }
  }

  claim before advise(advised, _, best) {
    advised == world and any trial in trials { best.is_at_least(trial) }
  }

  var ranking = List<Advice>()
  for trial in trials {
    best = trial.or_shortcuts(world, today.moves(), shortcuts, edit budget)
    ranking.push(advise(world, today, best))
  }

  ranking.sort_by(advice => -advice.saving)
  ranking
}

fn advise(world: World, route: Route, trial: Trial) -> Advice {
  claim if succeeds {
    result.trick == trial.trick and result.is_finished == trial.is_finished
  }

  claim if succeeds and trial.is_runnable(world) {
    result.has_true_note(world, route) and result.has_lowest_note(world, route)
  }

  tries = route.steps.filter(step => world.terms(step.move).risk?.trick == trial.trick)
  retry_time = tries.sum(step => step.retry_time)
  rerouted_saving = route.expected_time() - trial.time
  Advice {
    trick: trial.trick,
    retry_time,
    saving: max(retry_time, rerouted_saving),
    is_finished: trial.is_finished,
    wins_from: if rerouted_saving > retry_time {
      WinsFrom.of_rival(world, trial.trick, route.moves(), trial.moves.value)
    } else {
      none
    },
  }
}

// Lowers each "wins from" to where any route first wins, as far as the steps allow. The top of the
// ranking goes last, since what one note doesn't use goes to the later ones.
pub fn settle_notes(
  world: World,
  route: Route,
  ranking: [Advice],
  edit budget: Budget,
) -> List<Advice> {
  // No trick is lost or moved, and the same ones have notes.
  claim if succeeds {
    result.size == ranking.size
      and every at, advice in ranking { result[at].differs_only_in_note(advice) }
  }

  claim if succeeds {
    every at, advice in ranking {
      not advice.has_true_note(world, route) or result[at].has_true_note(world, route)
    }
  }

  // Unless a note says "or less", no route wins between her record and its percentage.
  claim if succeeds and had_safe_bounds() {
    every advice in result { advice.has_lowest_note(world, route) }
  }

  today = route.moves()
  var settled = copy ranking
  var notes_left = ranking.count(advice => advice.wins_from is not none)
  for at, advice in reverse ranking {
    invariant settled.size == ranking.size
    invariant every i in 0..at { settled[i] == ranking[i] }
    invariant every i in at..ranking.size {
      settled[i].differs_only_in_note(ranking[i])
        and (not ranking[i].has_true_note(world, route) or settled[i].has_true_note(world, route))
        and (not had_safe_bounds() or settled[i].has_lowest_note(world, route))
    }

    note = advice.wins_from else continue
    var share = budget.take_share(jobs_left: notes_left)
    settled[at].wins_from =
      search_lower_percents(world, advice.trick, today, note.percent, edit share)
    budget.give_back(share)
    notes_left -= 1
  }

  settled
}

spec fn Advice.differs_only_in_note(self, other: Advice) -> Bool {
  self == Advice { ..other, wins_from: @wins_from }
    and (@wins_from is none) == (other.wins_from is none)
}

// Some route does win at the note's percentage.
pub spec fn Advice.has_true_note(self, world: World, route: Route) -> Bool {
  note = @wins_from else return true
  is_beaten_at(world, @trick, note.percent, route.moves())
}

pub spec fn Advice.has_lowest_note(self, world: World, route: Route) -> Bool {
  note = @wins_from else return true
  not note.is_lowest or is_unbeaten_between(world, @trick, 0, note.percent, route.moves())
}
