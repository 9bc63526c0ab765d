// What the runner could get to if nothing were ever spent, and she could go back to any room that
// she has seen. That's quick to work out, and no real route gets to anything else.
part proofs/reach

import bitset { BitSet }
import ./atlas { Atlas }
import ./inventory { Inventory }
import ./legality { checkpoint_after, held, can_attempt, may_follow, room_after, terms_of }
import ./optimality { Aim, Opening, can_meet, capped, flags_after, gifts, gifts_with_one_more }
import ./waiting { Wait, Waiting }
import ./world { Amount, Move, PassageId, PickupId, RoomId, World }

pub type Reach {
  pub readonly rooms: SideTable<RoomId, Bool>,
  pub readonly passages: SideTable<PassageId, Bool>,
  pub readonly pickups: SideTable<PickupId, Bool>,
}

// If a pickup is `skipped`, it's what she could get to before she collects that one.
pub fn Reach.new(world: World, atlas: Atlas, skipped: PickupId? = none) -> Reach {
  claim every aim: Aim {
    if atlas.is_of(world) and skipped is none and can_meet(world, [], aim) {
      result.has_every_goal(world)
    }
  }

  Reach.from(world, atlas, [world.start], Inventory.at_start(world), BitSet.new(), skipped)
}

// These are her room and her checkpoint, her inventory and her pickups, after the moves.
pub spec fn is_position_after(
  world: World,
  done: [Move],
  rooms: [RoomId],
  inventory: Inventory,
  collected: BitSet,
) -> Bool {
  rooms.has(room_after(world, done))
    and (if checkpoint_after(world, done) is some(room) { rooms.has(room) })
    and inventory.counts.size == world.items.size
    and (every item, count in inventory.counts { count == held(world, done, item) })
    and every id, flag in flags_after(world, done) { flag == collected.has(id) }
}

pub spec fn can_complete_from(
  world: World,
  rooms: [RoomId],
  inventory: Inventory,
  collected: BitSet,
) -> Bool {
  any done: Opening, aim: Aim {
    is_position_after(world, done.moves, rooms, inventory, collected)
      and can_meet(world, done.moves, aim)
  }
}

pub spec fn Reach.has_every_goal(self, world: World) -> Bool {
  (if world.finish is some(room) { @rooms.get(room) == true })
    and every id, pickup in world.pickups {
      not pickup.is_objective or @pickups.items.get(id) == true
    }
}

// Starts partway through a run. The pickups that she has already collected count as reached.
pub fn Reach.from(
  world: World,
  atlas: Atlas,
  rooms: [RoomId],
  take inventory: Inventory,
  collected: BitSet,
  skipped: PickupId? = none,
) -> Reach {
  // If the run can be completed from here, nothing that it needs is said to be out of reach.
  claim if atlas.is_of(world)
      and skipped is none
      and can_complete_from(world, rooms, old inventory, collected) {
    result.has_every_goal(world)
  }

  spec at_first = inventory
  var reach = Reach {
    rooms: SideTable<RoomId, Bool>.filled(world.rooms, false),
    passages: SideTable<PassageId, Bool>.filled(world.passages, false),
    pickups: SideTable { items: List.filled_by(world.pickups.size, id => collected.has(id)) },
  }

  var untried = List<Move>(), waiting = Waiting.new(world)
  spec had = reach.pickups.items
  for room in rooms { reach.enter(atlas, room, edit untried) }

  while untried.pop() is some(move) {
    // She holds all that the reached pickups give, and each way out is untried or waiting.
    invariant reach.has_gathered(world, had, at_first, inventory)
    invariant skipped is not none or reach.has_edges_in(world, atlas, untried, waiting, inventory)

    if inventory.lack(world.terms(move)) is some(lacks) {
      waiting.add(Wait { move, lacks })
    } else if move is :walk(id) {
      reach.passages[id] = true
      reach.enter(atlas, world.passages[id].to, edit untried)
    } else if move is :collect(id) and skipped != id {
      proof gifts_with_one_more(world, reach.pickups.items, Int(id))
      reach.pickups[id] = true
      gain(world, world.pickups[id].gives, edit inventory, edit waiting, edit untried)
    }
  }

  proof if atlas.is_of(world) and skipped is none {
    every_goal_is_reached(world, reach, inventory, rooms, at_first, collected, had)
  }

  reach
}

// Adds to her inventory, and has her try again each move that was waiting for that much.
fn gain(
  world: World,
  gives: [Amount],
  edit inventory: Inventory,
  edit waiting: Waiting,
  edit untried: List<Move>,
) {
  claim every move in old untried { untried.has(move) }
  claim every wait: Wait {
    if is_waiting(world, old waiting, old inventory, wait) {
      untried.has(wait.move) or is_waiting(world, waiting, inventory, wait)
    }
  }

  inventory.add(world, gives)
  for at, gift in gives {
    invariant every wait: Wait {
      if (old waiting).has(wait) {
        untried.has(wait.move)
          or (waiting.has(wait) and every given in gives[..at] {
            given.item != wait.lacks.item or is_short_of(inventory, [wait.lacks])
          })
      }
    }

    waiting.release(gift.item, inventory.count(gift.item), edit untried)
  }
}

fn Reach.enter(edit self, atlas: Atlas, room: RoomId, edit untried: List<Move>) {
  claim @rooms.items == (old @rooms.items).with_item_at(Int(room), true)
  claim @rooms.get(room) == true
  claim every move in old untried { untried.has(move) }
  claim if not (old @rooms)[room] {
    (every exit in atlas.exits[room] { untried.has(:walk(exit.passage)) })
      and every stop in atlas.stops[room] {
        @pickups.get(stop.pickup) == true or untried.has(:collect(stop.pickup))
      }
  }

  if @rooms[room] { return }
  @rooms[room] = true
  for exit in atlas.exits[room] { untried.push(:walk(exit.passage)) }
  for stop in atlas.stops[room] {
    if not @pickups[stop.pickup] { untried.push(:collect(stop.pickup)) }
  }
}

pub fn Reach.missing_objectives(self, world: World) -> List<PickupId> {
  var missing = List<PickupId>()
  for id: PickupId, pickup in world.pickups {
    if pickup.is_objective and not @pickups[id] { missing.push(id) }
  }

  missing
}

pub fn Reach.missing_finish(self, world: World) -> RoomId? {
  finish = try world.finish
  if @rooms[finish] { none } else { finish }
}

// If this is false, no route exists.
pub fn Reach.has_everything(self, world: World) -> Bool {
  claim result == @has_every_goal(world)

  @missing_objectives(world).is_empty() and @missing_finish(world) is none
}
