// The passages that lead from one room to another, which a route has to choose among.
import ./atlas { expected_time }
import ./runner { Runner }
import ./world { PassageId, RoomId, World }

pub type Ways { by_rooms: Map<(RoomId, RoomId), List<PassageId>> }

pub fn Ways.new(world: World) -> Ways {
  var by_rooms = Map<(RoomId, RoomId), List<PassageId>>()
  for id: PassageId, passage in world.passages {
    if not passage.is_repeat {
      by_rooms.get_or_insert((passage.from, passage.to), []).push(id)
    }
  }

  Ways { by_rooms }
}

// They're in the map's order, whether or not she can use them.
pub fn Ways.between(self, from: RoomId, to: RoomId) -> [PassageId] {
  @by_rooms.get((from, to)) else []
}

// Returns the ways between the same rooms as this one, including itself.
pub fn Ways.beside(self, world: World, id: PassageId) -> [PassageId] {
  @between(world.passages[id].from, world.passages[id].to)
}

// Of these ways out of her room, returns the one with the least expected time that she can use just
// now, and the first on a tie.
pub fn quickest(world: World, runner: Runner, ways: [PassageId]) -> PassageId? {
  ways.filter(id => runner.is_ready_for(world, world.passages[id].terms)).min_by(id => {
    expected_time(world, world.passages[id].terms) else panic("she can attempt its trick")
  })
}
