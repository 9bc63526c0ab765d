// What the runner could get to if nothing were ever spent, and she could go back to any room that
// she has seen. That's quick to work out, and no real route gets to anything else.
import bitset { BitSet }
import ./atlas { Atlas }
import ./inventory { Inventory }
import ./world { Move, PassageId, PickupId, RoomId, World }

pub type Reach {
  pub readonly rooms: SideTable<RoomId, Bool>,
  pub readonly passages: SideTable<PassageId, Bool>,
  pub readonly pickups: SideTable<PickupId, Bool>,
}

// With `without`, it's what she could get to before she collects that pickup.
pub fn Reach.new(world: World, atlas: Atlas, without: PickupId? = none) -> Reach {
  Reach.from(world, atlas, [world.start], Inventory.at_start(world), BitSet.new(), without)
}

// Starts partway through a run. The pickups that she has already collected count as reached.
pub fn Reach.from(
  world: World,
  atlas: Atlas,
  rooms: [RoomId],
  take inventory: Inventory,
  collected: BitSet,
  without: PickupId? = none,
) -> Reach {
  var reach = Reach {
    rooms: SideTable<RoomId, Bool>.filled(world.rooms, false),
    passages: SideTable<PassageId, Bool>.filled(world.passages, false),
    pickups: SideTable { items: List.filled_by(world.pickups.size, id => collected.has(id)) },
  }

  var untried = List<Move>(), blocked = List<Move>(), has_gained = false
  for room in rooms { reach.enter(atlas, room, edit untried) }
  while untried.pop() is some(move) {
    match move {
      :walk(id) if inventory.can_meet(world.passages[id].terms) => {
        reach.passages[id] = true
        reach.enter(atlas, world.passages[id].to, edit untried)
      }
      :collect(id) if without != id and inventory.can_meet(world.pickups[id].terms) => {
        reach.pickups[id] = true
        inventory.add(world, world.pickups[id].gives)
        has_gained = true
      }
      else => blocked.push(move)
    }

    if untried.is_empty() and has_gained {
      swap(edit untried, edit blocked)
      has_gained = false
    }
  }

  reach
}

fn Reach.enter(edit self, atlas: Atlas, room: RoomId, edit untried: List<Move>) {
  if @rooms[room] { return }
  @rooms[room] = true
  for exit in atlas.exits[room] { untried.push(:walk(exit.passage)) }
  for stop in atlas.stops[room] {
    if not @pickups[stop.pickup] { untried.push(:collect(stop.pickup)) }
  }
}

pub fn Reach.missing_objectives(self, world: World) -> List<PickupId> {
  var missing = List<PickupId>()
  for id: PickupId, pickup in world.pickups {
    if pickup.is_objective and not @pickups[id] { missing.push(id) }
  }

  missing
}

pub fn Reach.missing_finish(self, world: World) -> RoomId? {
  finish = try world.finish
  if @rooms[finish] { none } else { finish }
}

// If this is false, no route exists.
pub fn Reach.has_everything(self, world: World) -> Bool {
  @missing_objectives(world).is_empty() and @missing_finish(world) is none
}
