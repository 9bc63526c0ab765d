// What the runner could get to if nothing were ever spent, and she could go back to any room that
// she has seen. That's quick to work out, and no real route gets to anything else.
import ./atlas { Atlas }
import ./inventory { Inventory }
import ./world { Move, PassageId, PickupId, RoomId, World }

pub type Reach {
  pub readonly rooms: SideTable<RoomId, Bool>,
  pub readonly passages: SideTable<PassageId, Bool>,
  pub readonly pickups: SideTable<PickupId, Bool>,
}

// With `without`, it's what she could get to before she collects that pickup.
pub fn Reach.new(world: World, atlas: Atlas, without: PickupId? = none) -> Reach {
  var reach = Reach {
    rooms: SideTable<RoomId, Bool>.filled(world.rooms, false),
    passages: SideTable<PassageId, Bool>.filled(world.passages, false),
    pickups: SideTable<PickupId, Bool>.filled(world.pickups, false),
  }

  var inventory = Inventory.at_start(world), untried = List<Move>(), blocked = List<Move>()
  reach.enter(atlas, world.start, edit untried)
  while untried.pop() is some(move) {
    match move {
      :walk(id) if inventory.can_meet(world.passages[id].terms) => {
        reach.passages[id] = true
        reach.enter(atlas, world.passages[id].to, edit untried)
      }
      :collect(id) if without != id and inventory.can_meet(world.pickups[id].terms) => {
        reach.pickups[id] = true
        inventory.add(world, world.pickups[id].gives)
        if not world.pickups[id].gives.is_empty() { untried.append(replace(edit blocked, [])) }
      }
      else => blocked.push(move)
    }
  }

  reach
}

fn Reach.enter(edit self, atlas: Atlas, room: RoomId, edit untried: List<Move>) {
  if @rooms[room] { return }
  @rooms[room] = true
  for exit in atlas.exits[room] { untried.push(:walk(exit.passage)) }
  for stop in atlas.stops[room] { untried.push(:collect(stop.pickup)) }
}

pub fn Reach.missing_objectives(self, world: World) -> List<PickupId> {
  var missing = List<PickupId>()
  for id: PickupId, pickup in world.pickups {
    if pickup.is_objective and not @pickups[id] { missing.push(id) }
  }

  missing
}

pub fn Reach.missing_finish(self, world: World) -> RoomId? {
  finish = try world.finish
  if @rooms[finish] { none } else { finish }
}

// If this is false, no route exists.
pub fn Reach.has_everything(self, world: World) -> Bool {
  @missing_objectives(world).is_empty() and @missing_finish(world) is none
}
