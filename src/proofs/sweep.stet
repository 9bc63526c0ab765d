// The terms for the sweep's claims, and the lemmas behind them.
part of sweep

spec fn moves_along(trail: Frozen<Trail>?) -> [Move] {
  last = trail else return []
  moves_along(last.before) + [last.move]
}

spec fn State.moves(self) -> [Move] { moves_along(@trail) }

// The moves keep the rules, and leave her in this state.
spec fn State.is_after(self, world: World, done: [Move]) -> Bool {
  is_playable(world, done)
    and @room == room_after(world, done)
    and @checkpoint == checkpoint_after(world, done)
    and @time == time_taken(world, done)
    and @inventory.counts.size == world.items.size
    and every item, count in @inventory.counts { count == held(world, done, item) }
}

// The moves collect just these pickups.
spec fn collects(world: World, done: [Move], collected: BitSet) -> Bool {
  every id, flag in flags_after(world, done) { flag == collected.has(id) }
}

// The state and the pickups are the ones that its own trail leads to.
spec fn State.is_real(self, world: World, collected: BitSet) -> Bool {
  opaque

  @is_after(world, @moves()) and collects(world, @moves(), collected)
}

spec fn Sweep.has_real_layer(self) -> Bool {
  every entry in @next_layer { entry.state.is_real(@world, entry.collected) }
}

// No state that's settled is later than this.
spec fn Sweep.has_settled_by(self, time: Int) -> Bool {
  every states in @settled.items {
    every state in states { state.time <= time }
  }
}

spec fn Sweep.has_real_rooms(self) -> Bool {
  every room, states in @settled.items {
    every state in states {
      state.is_real(@world, @collected) and Int(state.room) == room and @visited.has(state.room)
    }
  }
}

// What holds while a set of pickups is explored. The states are real, and are settled in order of
// time.
spec fn Sweep.is_in_order(self) -> Bool {
  @atlas.is_of(@world)
    and @has_real_layer()
    and @has_real_rooms()
    and @has_objectives == has_every_objective(@world, @collected)
    and is_heap(@queue.items(), is_earlier)
    and every state in @queue.items() {
      state.is_real(@world, @collected) and @has_settled_by(state.time)
    }
}

// What holds between one set of pickups and the next.
spec fn Sweep.is_idle(self) -> Bool {
  @atlas.is_of(@world)
    and @has_real_layer()
    and @queue.is_empty()
    and every states in @settled.items { states.is_empty() }
}

proof fn ends_a_route(world: World, collected: BitSet, state: State) {
  require state.is_real(world, collected)
  claim is_complete(world, state.moves())
    == (has_every_objective(world, collected)
      and (world.finish is none or world.finish == state.room))
  claim is_legal(world, state.moves()) == is_complete(world, state.moves())
}
