// Plays moves one at a time, and refuses any that the rules don't allow.
import ./inventory { Inventory }
import ./legality { checkpoint_after, held, is_complete, may_follow, room_after }
import ./world { Move, RoomId, Terms, World }

pub type Runner {
  pub readonly moves: List<Move>,
  pub readonly room: RoomId,
  pub readonly checkpoint: RoomId?,
  pub readonly inventory: Inventory,
  pub readonly is_collected: List<Bool>,
}

// Her state is the one that her moves lead to.
pub spec fn Runner.is_on(self, world: World) -> Bool {
  @room == room_after(world, @moves)
    and @checkpoint == checkpoint_after(world, @moves)
    and (if @checkpoint is some(room) { world.rooms.get(Int(room))?.reload is not none })
    and @inventory.counts.size == world.items.size
    and @is_collected.size == world.pickups.size
    and (every item, count in @inventory.counts { count == held(world, @moves, item) })
    and every id, flag in @is_collected {
      flag == any move in @moves { move is :collect(got) and Int(got) == id }
    }
}

pub fn Runner.at_start(world: World) -> Runner {
  claim result.is_on(world) and result.moves.is_empty()

  Runner {
    moves: [],
    room: world.start,
    checkpoint: world.checkpoint_on_entering(world.start, none),
    inventory: Inventory.at_start(world),
    is_collected: List.filled(world.pickups.size, false),
  }
}

// Returns false, and changes nothing, if the move isn't allowed.
pub fn Runner.play(edit self, world: World, move: Move) -> Bool {
  proved require @is_on(world)
  claim @is_on(world)
  claim result == may_follow(world, old @moves, move)
  claim @moves == if result { old @moves + [move] } else { old @moves }

  match move {
    :walk(id) => {
      passage = world.passages[id]
      if passage.from != @room { return false }
      @inventory = after_meeting(world, passage.terms, @inventory) else return false
      @room = passage.to
      @checkpoint = world.checkpoint_on_entering(passage.to, @checkpoint)
    }
    :collect(id) => {
      pickup = world.pickups[id]
      if pickup.room != @room or @is_collected[Int(id)] { return false }
      @inventory = after_meeting(world, pickup.terms, @inventory) else return false
      @inventory.add(world, pickup.gives)
      @is_collected[Int(id)] = true
    }
    :return_to(room) => {
      if @checkpoint != room { return false }
      @room = room
    }
  }

  @moves.push(move)
  true
}

// She holds what the terms ask for, and can attempt their trick. It's asked of every way to a
// room, so unlike `play` it doesn't copy her inventory.
pub fn Runner.is_ready_for(self, world: World, terms: Terms) -> Bool {
  world.retry_time(terms) is not none and @inventory.lack(terms) is none
}

pub fn Runner.is_done(self, world: World) -> Bool {
  proved require @is_on(world)
  claim result == is_complete(world, @moves)

  for id, pickup in world.pickups {
    if pickup.is_objective and not @is_collected[id] { return false }
  }

  world.finish is none or world.finish == @room
}

fn after_meeting(world: World, terms: Terms, inventory: Inventory) -> Inventory? {
  if world.retry_time(terms) is none or not inventory.has_all(terms.needs) { return none }
  inventory.after_spending(terms.spends)
}
