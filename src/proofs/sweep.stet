// The terms for the sweep's claims, and the lemmas behind them.
part of sweep

spec fn moves_along(trail: Frozen<Trail>?) -> [Move] {
  last = trail else return []
  moves_along(last.before) + [last.move]
}

spec fn State.moves(self) -> [Move] { moves_along(@trail) }

// The moves keep the rules, and leave her in this state.
spec fn State.is_after(self, world: World, done: [Move]) -> Bool {
  is_playable(world, done)
    and @room == room_after(world, done)
    and @checkpoint == checkpoint_after(world, done)
    and @time == time_taken(world, done)
    and @inventory.counts.size == world.items.size
    and every item, count in @inventory.counts { count == held(world, done, item) }
}

// The moves collect just these pickups.
spec fn collects(world: World, done: [Move], collected: BitSet) -> Bool {
  every id, flag in flags_after(world, done) { flag == collected.has(id) }
}

// The state and the pickups are the ones that its own trail leads to.
spec fn State.is_real(self, world: World, collected: BitSet) -> Bool {
  opaque

  @is_after(world, @moves()) and collects(world, @moves(), collected)
}

spec fn Sweep.has_real_layer(self) -> Bool {
  every entry in @next_layer { entry.state.is_real(@world, entry.collected) }
}

spec fn Sweep.has_real_states(self) -> Bool {
  @atlas.is_of(@world)
    and @has_real_layer()
    and @has_objectives == has_every_objective(@world, @collected)
    and every state in @queue.items() { state.is_real(@world, @collected) }
}

proof fn ends_a_route(world: World, collected: BitSet, state: State) {
  require state.is_real(world, collected)
  claim is_complete(world, state.moves())
    == (has_every_objective(world, collected)
      and (world.finish is none or world.finish == state.room))
  claim is_legal(world, state.moves()) == is_complete(world, state.moves())
}
