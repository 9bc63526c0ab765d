// What the runner can try in each room, and what it's expected to take. Anything with a trick that
// she has never landed is left out.
import ./world { PassageId, PickupId, RoomId, Terms, World }

pub data Exit { passage: PassageId, to: RoomId, time: Size }
pub data Stop { pickup: PickupId, time: Size }

pub type Atlas {
  pub readonly exits: SideTable<RoomId, List<Exit>>,
  pub readonly stops: SideTable<RoomId, List<Stop>>,
}

pub fn Atlas.new(world: World) -> Atlas {
  var exits = SideTable<RoomId, List<Exit>>.filled(world.rooms, [])
  for id: PassageId, passage in world.passages {
    time = expected_time(world, passage.terms) else continue
    exits[passage.from].push(Exit { passage: id, to: passage.to, time })
  }

  var stops = SideTable<RoomId, List<Stop>>.filled(world.rooms, [])
  for id: PickupId, pickup in world.pickups {
    time = expected_time(world, pickup.terms) else continue
    stops[pickup.room].push(Stop { pickup: id, time })
  }

  Atlas { exits, stops }
}

fn expected_time(world: World, terms: Terms) -> Size? { terms.time + (try world.retry_time(terms)) }
