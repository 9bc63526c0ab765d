// Runs all of the searches, in order: for the route, for each trick, for shortcuts, and for each
// "wins from".
import ./budget { Budget }
import ./legality { is_legal }
import ./optimality { time_taken }
import ./practice { Advice, is_ranked, rank_tricks, settle_notes }
import ./route { Route }
import ./search { Outcome, had_safe_bounds, search }
import ./trials {
  are_the_tricks_to_practice, find_shortcuts, improves_on, is_best_found, try_each_trick,
}
import ./world { World }

pub type Plan {
  pub readonly route: Route?,          // the one to run today
  pub readonly is_finished: Bool,      // whether the search for that route finished
  pub readonly ranking: List<Advice>,  // measured from that route, with the largest saving first
}

// There's a planned route, and it's hers, move for move, unless it's strictly faster.
pub spec fn is_hers_or_faster(planned: Route?, own: Route) -> Bool {
  planned is some(route)
    and ((route.moves() == own.moves() and route.expected_time() == own.expected_time())
      or route.expected_time() < own.expected_time())
}

// If she gave a route of her own, that's the one to beat.
pub fn plan(world: World, steps: Size, own: Route?) -> Plan {
  claim find_route.calls.size <= 1
  claim before find_route(searched, allowed, to_beat) {
    searched == world and allowed == steps and to_beat == own
  }

  // The route is the search's, or a faster one that was found for a trick.
  claim if succeeds {
    last find_route returned outcome
      and result.is_finished == outcome.is_finished
      and if outcome.route is some(found) {
        result.route is some(route)
          and (route == found or improves_on(world, route, found))
          and (outcome.is_finished or is_best_found(world, route))
      } else {
        result.route is none
      }
  }

  claim before plan_practice(practiced, _, _, allowed) { practiced == world and allowed == steps }
  claim if succeeds and result.route is not none {
    last plan_practice returned planned and result == planned
  }

  outcome = find_route(world, steps, own)
  found = outcome.route
    else return Plan { route: none, is_finished: outcome.is_finished, ranking: [] }
  plan_practice(world, found, outcome.is_finished, steps)
}

fn find_route(world: World, steps: Size, own: Route?) -> Outcome {
  claim before search(searched, budget) { searched == world and budget.steps_left == steps }
  claim if succeeds { last search returned outcome and result == outcome }
  claim if succeeds
      and own is some(hers)
      and is_legal(world, hers.moves())
      and hers.expected_time() == time_taken(world, hers.moves()) {
    is_hers_or_faster(result.route, hers)
  }

  var budget = Budget.new(steps)
  search(world, edit budget, known: own?.moves() else [])
}

// The tricks get as many steps as the route had, and so do their shortcuts.
fn plan_practice(world: World, found: Route, is_finished: Bool, steps: Size) -> Plan {
  claim if succeeds {
    result.is_finished == is_finished
      and result.route is some(route)
      and (route == found or improves_on(world, route, found))
      and (is_finished or is_best_found(world, route))
  }

  // The advice is from this map's trials, is measured from the planned route, and isn't altered.
  claim before try_each_trick(tried_on, _, budget) {
    tried_on == world and budget.steps_left == steps
  }

  claim before rank_tricks(ranked_on, today, trials) {
    ranked_on == world and last try_each_trick returned tried and tried == (today, trials)
  }

  claim before settle_notes(settled_on, today, ranking, budget) {
    is_finished
      and settled_on == world
      and (any try_each_trick(_, _, left) returned tried { tried.0 == today and left == budget })
      and last rank_tricks returned ranked
      and ranked == ranking
  }

  claim if succeeds {
    (last try_each_trick returned tried and result.route == tried.0)
      and if is_finished {
        last settle_notes returned settled and result.ranking == settled
      } else {
        last rank_tricks returned ranked and result.ranking == ranked
      }
  }

  claim if succeeds {
    is_ranked(result.ranking)
      and are_the_tricks_to_practice(world, result.ranking.map(advice => advice.trick))
  }

  claim if succeeds and result.route is some(route) {
    every advice in result.ranking {
      advice.has_true_note(world, route)
        and (advice.has_lowest_note(world, route) or (is_finished and not had_safe_bounds()))
    }
  }

  var for_tricks = Budget.new(steps), for_shortcuts = Budget.new(steps)
  (today, trials) = try_each_trick(world, found, edit for_tricks)
  shortcuts = find_shortcuts(world, today, trials, edit for_shortcuts)
  var ranking = rank_tricks(world, today, trials, shortcuts, edit for_shortcuts)

  // The notes get the steps that the tricks left. But unless the route is known to be the fastest,
  // searching for them could turn up a faster one, too late to rank the tricks by it.
  if is_finished {
    ranking = settle_notes(world, today, ranking, edit for_tricks)
  }

  Plan { route: today, is_finished, ranking }
}
