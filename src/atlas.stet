// What the runner can try in each room, and what it's expected to take. Anything with a trick that
// she can't attempt isn't listed.
import ./legality { can_attempt }
import ./optimality { is_never_spent, move_time }
import ./world { ItemId, PassageId, PickupId, RoomId, Terms, World }

pub data Exit { passage: PassageId, to: RoomId, time: Size }
pub data Stop { pickup: PickupId, time: Size }

pub type Atlas {
  pub readonly exits: SideTable<RoomId, List<Exit>>,
  pub readonly stops: SideTable<RoomId, List<Stop>>,
  pub readonly spendable: List<ItemId>,  // the items that some passage or pickup spends
}

pub spec fn Exit.is_from(self, world: World, room: Int) -> Bool {
  world.passages.get(Int(@passage)) is some(passage)
    and Int(passage.from) == room
    and passage.to == @to
    and can_attempt(world, :walk(@passage))
    and @time == move_time(world, :walk(@passage))
}

pub spec fn Stop.is_in(self, world: World, room: Int) -> Bool {
  world.pickups.get(Int(@pickup)) is some(pickup)
    and Int(pickup.room) == room
    and can_attempt(world, :collect(@pickup))
    and @time == move_time(world, :collect(@pickup))
}

// It has each passage and pickup that she can attempt, in the right room, and nothing else.
pub spec fn Atlas.is_of(self, world: World) -> Bool {
  (every room, exits in @exits.items {
    every exit in exits { exit.is_from(world, room) }
  })
    and (every room, stops in @stops.items {
      every stop in stops { stop.is_in(world, room) }
    })
    and (every id: PassageId { is_exit_listed(world, @exits, id) })
    and (every id: PickupId { is_stop_listed(world, @stops, id) })
    and has_every_spent_item(world, @spendable)
}

pub spec fn has_every_spent_item(world: World, items: [ItemId]) -> Bool {
  every item in 0..world.items.size {
    is_never_spent(world, item) or any listed in items { Int(listed) == item }
  }
}

spec fn is_exit_listed(world: World, exits: SideTable<RoomId, List<Exit>>, id: PassageId) -> Bool {
  passage = world.passages.get(Int(id)) else return true
  not can_attempt(world, :walk(id))
    or (exits.get(passage.from) is some(listed) and any exit in listed { exit.passage == id })
}

spec fn is_stop_listed(world: World, stops: SideTable<RoomId, List<Stop>>, id: PickupId) -> Bool {
  pickup = world.pickups.get(Int(id)) else return true
  not can_attempt(world, :collect(id))
    or (stops.get(pickup.room) is some(listed) and any stop in listed { stop.pickup == id })
}

pub fn Atlas.new(world: World) -> Atlas {
  claim result.is_of(world)

  var exits = SideTable<RoomId, List<Exit>>.filled(world.rooms, [])
  for id: PassageId, passage in world.passages {
    invariant every room, listed in exits.items {
      every exit in listed { exit.is_from(world, room) }
    }

    invariant every earlier: PassageId {
      Int(earlier) >= Int(id) or is_exit_listed(world, exits, earlier)
    }

    time = expected_time(world, passage.terms) else continue
    exits[passage.from].push(Exit { passage: id, to: passage.to, time })
  }

  var stops = SideTable<RoomId, List<Stop>>.filled(world.rooms, [])
  for id: PickupId, pickup in world.pickups {
    invariant every room, listed in stops.items {
      every stop in listed { stop.is_in(world, room) }
    }

    invariant every earlier: PickupId {
      Int(earlier) >= Int(id) or is_stop_listed(world, stops, earlier)
    }

    time = expected_time(world, pickup.terms) else continue
    stops[pickup.room].push(Stop { pickup: id, time })
  }

  Atlas { exits, stops, spendable: spendable_items(world) }
}

fn spendable_items(world: World) -> List<ItemId> {
  claim has_every_spent_item(world, result)

  var items = Set<ItemId>()
  for at, passage in world.passages {
    invariant every earlier in world.passages[..at] {
      every spend in earlier.terms.spends { items.has(spend.item) }
    }

    add_spent(edit items, passage.terms)
  }

  for at, pickup in world.pickups {
    invariant every passage in world.passages {
      every spend in passage.terms.spends { items.has(spend.item) }
    }

    invariant every earlier in world.pickups[..at] {
      every spend in earlier.terms.spends { items.has(spend.item) }
    }

    add_spent(edit items, pickup.terms)
  }

  items.keys()
}

fn add_spent(edit items: Set<ItemId>, terms: Terms) {
  claim every item in old items { items.has(item) }
  claim every spend in terms.spends { items.has(spend.item) }

  for spend in terms.spends { items.add(spend.item) }
}

// Returns none if the terms have a trick that she can't attempt.
pub fn expected_time(world: World, terms: Terms) -> Size? {
  terms.time + (try world.retry_time(terms))
}
