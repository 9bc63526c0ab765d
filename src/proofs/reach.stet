// Why a run can't be completed if something is out of reach.
part of reach

proof fn she_holds_what_she_can_carry(world: World, done: [Move], item: Int) {
  claim capped(world, item, held(world, done, item)) == held(world, done, item)
}

// She would have no more than `most` of any item, even with every pickup that's reached.
spec fn Reach.is_supplied(self, world: World, done: [Move], most: Inventory) -> Bool {
  most.counts.size == world.items.size and every item, count in most.counts {
    to_come = gifts(world, @pickups.items, item) - gifts(world, flags_after(world, done), item)
    count >= capped(world, item, held(world, done, item) + to_come)
  }
}

// Where she is, where she could return to, and what she has collected are all reached.
spec fn Reach.includes(self, world: World, done: [Move]) -> Bool {
  @rooms.get(room_after(world, done)) == true
    and (if checkpoint_after(world, done) is some(room) { @rooms.get(room) == true })
    and @pickups.items.size == world.pickups.size
    and every id, flag in flags_after(world, done) { not flag or @pickups.items[id] }
}

// She can attempt the move, and it leads from a room that's reached to something that isn't.
spec fn Reach.is_edge(self, world: World, move: Move) -> Bool {
  can_attempt(world, move) and match move {
    :walk(id) => world.passages.get(Int(id)) is some(passage)
      and @rooms.get(passage.from) == true
      and @rooms.get(passage.to) != true
    :collect(id) => world.pickups.get(Int(id)) is some(pickup)
      and @rooms.get(pickup.room) == true
      and @pickups.get(id) != true
    :return_to(_) => false
  }
}

spec fn Reach.has_edges_in(
  self,
  world: World,
  atlas: Atlas,
  untried: [Move],
  waiting: Waiting,
  most: Inventory,
) -> Bool {
  not atlas.is_of(world) or every move: Move {
    not @is_edge(world, move)
      or untried.has(move)
      or any wait: Wait { wait.move == move and is_waiting(world, waiting, most, wait) }
  }
}

// Her inventory has gone from `at_first` to `now` by every pickup that's reached, besides those she
// `had`.
spec fn Reach.has_gathered(
  self,
  world: World,
  had: [Bool],
  at_first: Inventory,
  now: Inventory,
) -> Bool {
  @pickups.items.size == had.size
    and (every id, flag in had { not flag or @pickups.items[id] })
    and now.counts.size == at_first.counts.size
    and every item, count in now.counts {
      gained = gifts(world, @pickups.items, item) - gifts(world, had, item)
      at_first.counts.size != world.items.size
        or count >= capped(world, item, at_first.counts[item] + gained)
    }
}

spec fn is_short_of(most: Inventory, amounts: [Amount]) -> Bool {
  any amount in amounts {
    most.counts.get(Int(amount.item)) is some(count) and count < amount.count
  }
}

spec fn is_blocked(world: World, most: Inventory, move: Move) -> Bool {
  terms_of(world, move) is some(terms)
    and (is_short_of(most, terms.needs) or is_short_of(most, terms.spends))
}

// The move is filed under something that it asks for, and that she's still short of.
spec fn is_waiting(world: World, waiting: Waiting, most: Inventory, wait: Wait) -> Bool {
  waiting.has(wait)
    and is_short_of(most, [wait.lacks])
    and terms_of(world, wait.move) is some(terms)
    and (terms.needs.has(wait.lacks) or terms.spends.has(wait.lacks))
}

proof fn she_has_enough(world: World, reach: Reach, most: Inventory, done: [Move], move: Move) {
  require reach.includes(world, done), reach.is_supplied(world, done, most)
  require may_follow(world, done, move)
  claim not is_blocked(world, most, move)

  prove every item, count in most.counts { count >= held(world, done, item) } by {
    she_holds_what_she_can_carry(world, done, item)
  }
}

proof fn she_stays_within(world: World, reach: Reach, most: Inventory, done: [Move], move: Move) {
  require reach.includes(world, done), reach.is_supplied(world, done, most)
  require may_follow(world, done, move), not reach.is_edge(world, move)
  claim reach.includes(world, done + [move]), reach.is_supplied(world, done + [move], most)

  flags = flags_after(world, done)
  if move is :collect(id) {
    prove flags_after(world, done + [move]) == flags.with_item_at(Int(id), true)
    gifts_with_one_more(world, flags, Int(id))
  }
}

proof fn no_route_leaves(world: World, reach: Reach, most: Inventory, done: [Move], aim: Aim) {
  require reach.includes(world, done), reach.is_supplied(world, done, most)
  require every move: Move {
    not reach.is_edge(world, move) or is_blocked(world, most, move)
  }

  require can_meet(world, done, aim)
  decreases aim.moves_left + 1
  claim reach.has_every_goal(world)

  prove every move: Move {
    if may_follow(world, done, move) and can_meet(world, done + [move], aim.after_a_move()) {
      reach.has_every_goal(world)
    }
  } by {
    she_has_enough(world, reach, most, done, move)
    she_stays_within(world, reach, most, done, move)
    no_route_leaves(world, reach, most, done + [move], aim.after_a_move())
  }
}

proof fn every_goal_is_reached(
  world: World,
  reach: Reach,
  most: Inventory,
  rooms: [RoomId],
  at_first: Inventory,
  collected: BitSet,
  had: [Bool],
) {
  require had.size == world.pickups.size, every id, flag in had { flag == collected.has(id) }
  require reach.has_gathered(world, had, at_first, most),
    every room in rooms { reach.rooms.get(room) == true }
  require every move: Move {
    not reach.is_edge(world, move) or is_blocked(world, most, move)
  }

  claim if can_complete_from(world, rooms, at_first, collected) { reach.has_every_goal(world) }

  prove every done: Opening, aim: Aim {
    if is_position_after(world, done.moves, rooms, at_first, collected)
        and can_meet(world, done.moves, aim) {
      reach.has_every_goal(world)
    }
  } by {
    no_route_leaves(world, reach, most, done.moves, aim)
  }
}
