// What it means for a route to be the fastest, and why a search may pass over some of the ways to
// begin one. Like legality.stet, this is only for claims.
import ./inventory { total }
import ./legality {
  checkpoint_after, held, is_complete, is_legal, may_follow, room_after, terms_of,
}
import ./world { Move, PickupId, World }

// The time that a move is expected to take, with its retries.
pub spec fn move_time(world: World, move: Move) -> Int {
  claim result >= 0

  if move is :return_to(room) { return world.rooms.get(Int(room))?.reload else 0 }
  terms = terms_of(world, move) else return 0
  risk = terms.risk else return terms.time
  terms.time + (world.tricks.get(Int(risk.trick))?.rate.retry_time(risk.miss) else 0)
}

pub spec fn time_taken(world: World, moves: [Move]) -> Int {
  claim result >= 0

  moves.sum(move => move_time(world, move))
}

// The moves keep the rules, though they may not complete the run.
pub spec fn is_playable(world: World, moves: [Move]) -> Bool {
  every at, move in moves { may_follow(world, moves[..at], move) }
}

// Whether she has collected each of the map's pickups.
pub spec fn flags_after(world: World, moves: [Move]) -> [Bool] {
  claim result.size == world.pickups.size
  claim every id: PickupId {
    if result.get(Int(id)) is some(flag) { flag == moves.has(:collect(id)) }
  }

  range_list(0, world.pickups.size)
    .map(id => moves.any(move => move is :collect(got) and Int(got) == id))
}

// All that the flagged pickups give of one item.
pub spec fn gifts(world: World, flags: [Bool], item: Int) -> Int {
  claim result >= 0

  is_last_flagged = flags.last() else return 0
  earlier = gifts(world, flags[..flags.size - 1], item)
  pickup = world.pickups.get(flags.size - 1) else return earlier
  earlier + if is_last_flagged { total(pickup.gives, item) } else { 0 }
}

pub proof fn gifts_with_one_more(world: World, flags: [Bool], id: Int) {
  require 0 <= id < flags.size, flags.size <= world.pickups.size
  claim every item in 0..world.items.size {
    gifts(world, flags.with_item_at(id, true), item)
      == gifts(world, flags, item)
        + if flags[id] { 0 } else { total(world.pickups[id].gives, item) }
  }
}

pub spec fn capped(world: World, item: Int, count: Int) -> Int {
  min(count, world.items.get(item)?.capacity else count)
}

pub spec fn is_never_spent(world: World, item: Int) -> Bool {
  (every passage in world.passages { total(passage.terms.spends, item) == 0 })
    and every pickup in world.pickups { total(pickup.terms.spends, item) == 0 }
}

// What she holds of such an item depends only on which pickups she has, and not on her way to them.
pub proof fn she_keeps_what_is_never_spent(world: World, moves: [Move], item: Int) {
  require is_playable(world, moves), 0 <= item < world.items.size, is_never_spent(world, item)
  decreases moves.size
  claim held(world, moves, item) == capped(
    world,
    item,
    total(world.starts_with, item) + gifts(world, flags_after(world, moves), item),
  )

  if moves.last() is some(last) {
    earlier = moves[..moves.size - 1]
    she_keeps_what_is_never_spent(world, earlier, item)
    flags = flags_after(world, earlier)
    if last is :collect(id) { gifts_with_one_more(world, flags, Int(id)) }
  }
}

// Any number of moves, for a claim to range over.
pub spec data Opening { moves: List<Move> }

// A run that's over by this time on the clock, after at most this many more moves. Moves can take
// no time, so it's their number that shows a search to be getting closer.
pub spec data Aim { deadline: Int, moves_left: Int }

pub spec fn Aim.after_a_move(self) -> Aim { Aim { ..self, moves_left: @moves_left - 1 } }

// After the moves that are done, there's a legal way to meet the aim.
pub spec fn can_meet(world: World, done: [Move], aim: Aim) -> Bool {
  opaque

  decreases aim.moves_left + 1

  if aim.moves_left < 0 or time_taken(world, done) > aim.deadline { return false }
  is_complete(world, done) or any move: Move {
    may_follow(world, done, move) and can_meet(world, done + [move], aim.after_a_move())
  }
}

// Each part of a legal route can go on to meet that route's time.
pub proof fn a_route_meets_its_time(world: World, moves: [Move], done: Int) {
  require is_legal(world, moves), 0 <= done <= moves.size
  decreases moves.size - done
  claim can_meet(world, moves[..done], Aim {
    deadline: time_taken(world, moves),
    moves_left: moves.size - done,
  })

  if done < moves.size { a_route_meets_its_time(world, moves, done + 1) }
}

// She's in the same place no later, with as much of everything, the same objectives, and no other
// pickup used up.
pub spec fn is_as_good(world: World, mine: [Move], other: [Move]) -> Bool {
  room_after(world, mine) == room_after(world, other)
    and checkpoint_after(world, mine) == checkpoint_after(world, other)
    and time_taken(world, mine) <= time_taken(world, other)
    and (every item in 0..world.items.size { held(world, mine, item) >= held(world, other, item) })
    and every id: PickupId {
      if world.pickups.get(Int(id))?.is_objective == true {
        mine.has(:collect(id)) == other.has(:collect(id))
      } else {
        not mine.has(:collect(id)) or other.has(:collect(id))
      }
    }
}

// Holding more never closes a way.
pub proof fn as_good_meets_as_much(world: World, mine: [Move], other: [Move], aim: Aim) {
  require is_as_good(world, mine, other), can_meet(world, other, aim)
  decreases aim.moves_left + 1
  claim can_meet(world, mine, aim)

  prove every move: Move {
    if may_follow(world, other, move) and can_meet(world, other + [move], aim.after_a_move()) {
      may_follow(world, mine, move) and can_meet(world, mine + [move], aim.after_a_move())
    }
  } by {
    as_good_meets_as_much(world, mine + [move], other + [move], aim.after_a_move())
  }
}

pub proof fn as_good_meets_every_aim(world: World, mine: [Move], other: [Move]) {
  claim if is_as_good(world, mine, other) {
    every aim: Aim {
      not can_meet(world, other, aim) or can_meet(world, mine, aim)
    }
  }

  if is_as_good(world, mine, other) {
    prove every aim: Aim {
      if can_meet(world, other, aim) { can_meet(world, mine, aim) }
    } by {
      as_good_meets_as_much(world, mine, other, aim)
    }
  }
}
