// A route with its target times. The only way to make one is to replay its moves by the rules.
import ./legality { held, is_complete, is_legal, may_follow, terms_of }
import ./optimality { time_taken }
import ./runner { Runner }
import ./world { Move, World }

// About 30 million years. It leaves room in an Int to add one more move, or an estimate.
pub const max_time = 1_000_000_000_000_000_000

// A route's expected time is over max_time.
pub data TooLong {}

// The target is what the timer should show when the move is done.
pub data Step { move: Move, clean_time: Size, retry_time: Size, target: Int }

pub type Route {
  pub readonly steps: List<Step>,
  pub readonly shared_moves: Frozen<List<Move>>,  // so that many can keep them without a copy
}
  claim @shared_moves.value == @steps.map(step => step.move)
  claim every at, step in @steps {
    step.target == @steps[..at + 1].sum(each => each.clean_time + each.retry_time)
  }

pub fn Route.moves(self) -> [Move] { @shared_moves.value }
pub fn Route.expected_time(self) -> Int { @steps.last()?.target else 0 }
pub fn Route.clean_time(self) -> Int { @steps.sum(step => step.clean_time) }

// The step takes the time that the map gives, and is charged the retries that her record predicts.
pub spec fn is_timed_right(world: World, step: Step) -> Bool {
  if step.move is :return_to(room) {
    return world.rooms.get(Int(room))?.reload == step.clean_time and step.retry_time == 0
  }

  terms = terms_of(world, step.move) else return false
  if step.clean_time != terms.time { return false }
  risk = terms.risk else return step.retry_time == 0
  world.tricks.get(Int(risk.trick))?.rate.retry_time(risk.miss) == step.retry_time
}

// Returns none if the moves break a rule, or don't complete the run.
pub fn replay(world: World, moves: [Move]) -> Route? {
  claim if succeeds { (result is not none) == is_legal(world, moves) }
  claim if succeeds and result is some(route) {
    route.moves() == moves and every step in route.steps { is_timed_right(world, step) }
  }

  claim if succeeds and result is some(route) { route.expected_time() == time_taken(world, moves) }
  claim if fails { time_taken(world, moves) > max_time }

  var runner = Runner.at_start(world), steps = List<Step>(), clock = 0
  for at, move in moves {
    invariant runner.is_on(world) and runner.moves == moves[..at]
    invariant every i in 0..at { may_follow(world, moves[..i], moves[i]) }
    invariant steps.map(step => step.move) == moves[..at]
    invariant clock == steps.sum(each => each.clean_time + each.retry_time)
    invariant clock == time_taken(world, moves[..at])

    if not runner.play(world, move) { return none }
    terms = world.terms(move)
    retry_time = world.retry_time(terms) else panic("she can attempt any legal move")
    clock += terms.time + retry_time
    if clock > max_time { fail TooLong {} }
    steps.push(Step { move, clean_time: terms.time, retry_time, target: clock })
  }

  if runner.is_done(world) { Route { steps, shared_moves: Frozen.of(moves) } } else { none }
}
