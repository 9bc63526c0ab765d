// What it means for a list of moves to be a legal route. These definitions are only for claims, and
// work everything out from the moves so far, as a person who checked a route by hand would.
import ./inventory { topped_up, total }
import ./world { Amount, Move, RoomId, Terms, World }

// The terms of a passage or a pickup. A return to a checkpoint has none.
pub spec fn terms_of(world: World, move: Move) -> Terms? {
  match move {
    :walk(id) => world.passages.get(Int(id))?.terms
    :collect(id) => world.pickups.get(Int(id))?.terms
    :return_to(_) => none
  }
}

spec fn spent(world: World, move: Move, item: Int) -> Int {
  if terms_of(world, move) is some(terms) { total(terms.spends, item) } else { 0 }
}

spec fn given(world: World, move: Move, item: Int) -> Int {
  if move is :collect(id) and world.pickups.get(Int(id)) is some(pickup) {
    total(pickup.gives, item)
  } else {
    0
  }
}

// How many of an item she holds after these moves. Nothing here stops it from being negative.
pub spec fn held(world: World, moves: [Move], item: Int) -> Int {
  if not 0 <= item < world.items.size { return 0 }
  last = moves.last() else return topped_up(world, item, 0, total(world.starts_with, item))
  left = held(world, moves[..moves.size - 1], item) - spent(world, last, item)
  topped_up(world, item, left, given(world, last, item))
}

pub spec fn room_after(world: World, moves: [Move]) -> RoomId {
  last = moves.last() else return world.start
  match last {
    :walk(id) if world.passages.get(Int(id)) is some(passage) => passage.to
    :return_to(room) => room
    else => room_after(world, moves[..moves.size - 1])
  }
}

// The last checkpoint room that she has been in.
pub spec fn checkpoint_after(world: World, moves: [Move]) -> RoomId? {
  here = room_after(world, moves)
  if world.rooms.get(Int(here)) is some(room) and room.reload is not none { return here }
  if moves.is_empty() { none } else { checkpoint_after(world, moves[..moves.size - 1]) }
}

// She holds what the move needs, and pays for it before she's given anything.
pub spec fn is_equipped(world: World, done: [Move], move: Move) -> Bool {
  terms = terms_of(world, move) else return true
  (every need in terms.needs { held(world, done, Int(need.item)) >= need.count })
    and every item in 0..world.items.size { held(world, done, item) >= total(terms.spends, item) }
}

pub spec fn is_in_place(world: World, done: [Move], move: Move) -> Bool {
  match move {
    :walk(id) => world.passages.get(Int(id))?.from == room_after(world, done)
    :collect(id) => world.pickups.get(Int(id))?.room == room_after(world, done)
    :return_to(room) => checkpoint_after(world, done) == room
  }
}

// The move has no trick that she has never landed, or has left out.
pub spec fn can_attempt(world: World, move: Move) -> Bool {
  terms = terms_of(world, move) else return true
  risk = terms.risk else return true
  world.tricks.get(Int(risk.trick)) is some(trick)
    and trick.rate.landed > 0
    and not trick.is_left_out
}

pub spec fn may_follow(world: World, done: [Move], move: Move) -> Bool {
  is_in_place(world, done, move)
    and is_equipped(world, done, move)
    and can_attempt(world, move)
    and not (move is :collect(_) and done.has(move))
}

pub spec fn is_complete(world: World, moves: [Move]) -> Bool {
  (world.finish is none or world.finish == room_after(world, moves))
    and every id, pickup in world.pickups {
      if pickup.is_objective {
        any move in moves { move is :collect(got) and Int(got) == id }
      }
    }
}

pub spec fn is_legal(world: World, moves: [Move]) -> Bool {
  (every at, move in moves { may_follow(world, moves[..at], move) }) and is_complete(world, moves)
}

// The rest says what must never happen on a legal route, without the terms that define one.

pub proof fn no_passage_is_used_unequipped(world: World, moves: [Move], at: Size) {
  require is_legal(world, moves), at < moves.size
  claim if moves[at] is :walk(id) {
    world.passages.get(Int(id)) is some(passage) and every need in passage.terms.needs {
      held(world, moves[..at], Int(need.item)) >= need.count
    }
  }
}

pub proof fn no_count_goes_negative(world: World, moves: [Move], done: Size, item: Size) {
  require is_legal(world, moves), done <= moves.size, item < world.items.size
  claim held(world, moves[..done], item) >= 0

  if done > 0 { no_count_goes_negative(world, moves, done - 1, item) }
}

pub proof fn no_pickup_is_collected_twice(world: World, moves: [Move], first: Size, second: Size) {
  require is_legal(world, moves), first < second < moves.size
  claim not (moves[first] is :collect(a) and moves[second] is :collect(b) and a == b)
}
