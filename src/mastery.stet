// The map as it would be if she got better at one trick, and the others stayed as they are.
import ./legality { is_legal }
import ./optimality { time_taken }
import ./rates { Rate }
import ./world { Move, Trick, TrickId, World }

pub type Percent = Int where 1 <= it <= 100

pub fn with_percent(take world: World, trick: TrickId, percent: Percent) -> World {
  claim result == World { ..old world, tricks: result.tricks }
  claim result.tricks == (old world).tricks.with_item_at(Int(trick), Trick {
    ..(old world).tricks[trick],
    rate: Rate { landed: percent, attempts: 100 },
  })

  world.tricks[trick].rate = Rate { landed: percent, attempts: 100 }
  world
}

// She has mastered a trick if she never misses it.
pub fn with_mastered(take world: World, trick: TrickId) -> World {
  claim result == with_percent(old world, trick, 100)

  with_percent(world, trick, 100)
}

pub proof fn practice_closes_no_way(world: World, trick: TrickId, percent: Percent, moves: [Move]) {
  require Int(trick) < world.tricks.size
  claim if is_legal(world, moves) { is_legal(with_percent(world, trick, percent), moves) }
}

pub proof fn practice_slows_no_route(
  world: World,
  trick: TrickId,
  lesser: Percent,
  greater: Percent,
  moves: [Move],
) {
  require Int(trick) < world.tricks.size
  decreases moves.size
  claim if lesser <= greater {
    time_taken(with_percent(world, trick, greater), moves)
      <= time_taken(with_percent(world, trick, lesser), moves)
  }

  if not moves.is_empty() {
    practice_slows_no_route(world, trick, lesser, greater, moves[..moves.size - 1])
  }
}
