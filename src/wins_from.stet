// Finds a trick's "wins from": how often she has to land it before another route beats today's.
//
// That takes two stages. `WinsFrom.of_rival` times just the route that's best once the trick is
// mastered, which needs no steps. Some other route may win sooner, so if there are steps to spare,
// `search_lower_percents` then searches each percentage below that one.
import ./budget { Budget }
import ./legality { is_legal }
import ./mastery {
  Percent, practice_closes_no_way, practice_slows_no_route, with_mastered, with_percent,
}
import ./optimality { time_taken }
import ./rates { Rate }
import ./route { max_time }
import ./search { had_safe_bounds, search }
import ./times { Millis }
import ./world { Move, TrickId, World }

// Some route beats the planned one at this percentage. Unless it's known to be the lowest above her
// record, one may at a lower percentage too.
pub data WinsFrom { percent: Percent, is_lowest: Bool }

spec fn is_above(record: Rate, percent: Int) -> Bool {
  percent * record.attempts > record.landed * 100
}

// With the trick at this percentage, the rival moves take less time than today's.
spec fn is_quicker(
  world: World,
  trick: TrickId,
  percent: Percent,
  rival: [Move],
  today: [Move],
) -> Bool {
  practiced = with_percent(world, trick, percent)
  time_taken(practiced, rival) < time_taken(practiced, today)
}

spec fn is_countable(world: World, moves: [Move]) -> Bool {
  is_legal(world, moves) and time_taken(world, moves) <= max_time
}

// The percentage is above her record, and with the trick at that, some route is quicker than
// today's.
pub spec fn is_beaten_at(world: World, trick: TrickId, percent: Percent, today: [Move]) -> Bool {
  record = world.tricks.get(Int(trick))?.rate else return false
  is_above(record, percent) and any rival: List<Move> {
    is_legal(with_percent(world, trick, percent), rival)
      and is_quicker(world, trick, percent, rival, today)
  }
}

// No route is quicker at a percentage that's above her record, from `low` up to but not at `high`.
pub spec fn is_unbeaten_between(
  world: World,
  trick: TrickId,
  low: Int,
  high: Int,
  today: [Move],
) -> Bool {
  record = world.tricks.get(Int(trick))?.rate else return true
  every percent: Percent, rival: List<Move> {
    if low <= percent < high
        and is_above(record, percent)
        and is_countable(with_percent(world, trick, percent), rival) {
      not is_quicker(world, trick, percent, rival, today)
    }
  }
}

// The rival has to be quicker than today's route once the trick is mastered. Without a search, its
// percentage is only known to be the lowest if it's the first above her record.
pub fn WinsFrom.of_rival(world: World, trick: TrickId, today: [Move], rival: [Move]) -> WinsFrom {
  claim if is_legal(with_mastered(world, trick), rival) {
    is_beaten_at(world, trick, result.percent, today)
  }

  claim if result.is_lowest { is_unbeaten_between(world, trick, 0, result.percent, today) }

  percent = break_even(world, trick, today, rival)
  WinsFrom { percent, is_lowest: percent == first_above(world.tricks[trick].rate) }
}

// Returns the lowest whole percentage, above her record, at which the rival route beats today's.
fn break_even(world: World, trick: TrickId, today: [Move], rival: [Move]) -> Percent {
  claim is_above(world.tricks[trick].rate, result)
    and is_quicker(world, trick, result, rival, today)
  claim if is_legal(with_mastered(world, trick), rival) {
    is_beaten_at(world, trick, result, today)
  }

  claim every percent: Percent {
    if percent < result and is_above(world.tricks[trick].rate, percent) {
      not is_quicker(world, trick, percent, rival, today)
    }
  }

  (planned, other) = (Timing.new(world, trick, today), Timing.new(world, trick, rival))
  for percent in first_above(world.tricks[trick].rate)..=100 {
    proof practice_closes_no_way(with_mastered(world, trick), trick, percent, rival)
    if other.at(percent) < planned.at(percent) { return percent }
  }

  panic("the rival route is quicker at some percentage")
}

// Starts from a percentage at which some route wins, and searches each lower one for any that does.
// None can be skipped just because no route wins at a higher one: if today's route takes the trick
// too, it gains as she improves, and rounding alone can put another route ahead of it and back.
pub fn search_lower_percents(
  world: World,
  trick: TrickId,
  today: [Move],
  from: Percent,
  edit budget: Budget,
) -> WinsFrom {
  claim if succeeds and is_beaten_at(world, trick, from, today) {
    is_beaten_at(world, trick, result.percent, today)
  }

  claim if succeeds and result.is_lowest and had_safe_bounds() {
    is_unbeaten_between(world, trick, 0, result.percent, today)
  }

  planned = Timing.new(world, trick, today)

  // The floor is the fastest time at a higher percentage, so no route is quicker at this one.
  var lowest = from, floor = 0
  for percent in reverse first_above(world.tricks[trick].rate)..from {
    invariant lowest == from or is_beaten_at(world, trick, lowest, today)
    invariant not had_safe_bounds() or is_unbeaten_between(world, trick, percent, lowest, today)
    invariant not had_safe_bounds() or every lesser: Percent, rival: List<Move> {
      if lesser <= percent and is_countable(with_percent(world, trick, lesser), rival) {
        floor <= time_taken(with_percent(world, trick, lesser), rival)
      }
    }

    to_beat = planned.at(percent)
    if percent >= lowest or to_beat <= floor { continue }

    // This pays for the passes that a search makes before it counts any steps.
    budget.spend(world.size() + world.tricks.size + today.size) catch _ {
      return WinsFrom { percent: lowest, is_lowest: false }
    }

    outcome = search(with_percent(copy world, trick, percent), edit budget, known: today)
    best = outcome.route else panic("today's route still works with more practice")

    // Any route at a lower percentage is one at this percentage too, and no slower.
    prove every lesser: Percent, rival: List<Move> {
      if lesser <= percent and is_legal(with_percent(world, trick, lesser), rival) {
        is_legal(with_percent(world, trick, percent), rival)
          and time_taken(with_percent(world, trick, percent), rival)
            <= time_taken(with_percent(world, trick, lesser), rival)
      }
    } by {
      practice_closes_no_way(with_percent(world, trick, lesser), trick, percent, rival)
      practice_slows_no_route(world, trick, lesser, percent, rival)
    }

    if outcome.is_finished { floor = best.expected_time() }
    if best.expected_time() < to_beat {
      proof practice_closes_no_way(with_percent(world, trick, percent), trick, 100, best.moves())
      lowest = break_even(world, trick, today, best.moves())
    } else if not outcome.is_finished {
      return WinsFrom { percent: lowest, is_lowest: false }
    }
  }

  WinsFrom { percent: lowest, is_lowest: true }
}

fn first_above(record: Rate) -> Int { record.landed * 100 / record.attempts + 1 }

// A route's time, split into what doesn't depend on one trick, and the cost of a miss at each of
// the places where it takes that trick.
type Timing { fixed: Int, misses: List<Millis> }

fn Timing.new(world: World, trick: TrickId, moves: [Move]) -> Timing {
  require Int(trick) < world.tricks.size
  claim every percent: Percent {
    result.exactly_at(percent) == time_taken(with_percent(world, trick, percent), moves)
  }

  var timing = Timing { fixed: 0, misses: [] }
  for at, move in moves {
    invariant every percent: Percent {
      timing.exactly_at(percent) == time_taken(with_percent(world, trick, percent), moves[..at])
    }

    terms = world.terms(move)
    timing.fixed += terms.time
    if terms.risk is some(risk) and risk.trick == trick {
      timing.misses.push(risk.miss)
    } else {
      timing.fixed += world.retry_time(terms) else panic("she can attempt the other tricks")
    }
  }

  timing
}

spec fn Timing.exactly_at(self, percent: Percent) -> Int {
  @fixed + @misses.sum(miss => Rate { landed: percent, attempts: 100 }.retry_time(miss) else 0)
}

fn Timing.at(self, percent: Percent) -> Int {
  claim result == @exactly_at(percent)

  rate = Rate { landed: percent, attempts: 100 }
  @fixed + @misses.sum(miss => rate.retry_time(miss) else panic("she lands it sometimes"))
}
