// The terms for the sweep's claims, and the lemmas behind them.
//
// Take any aim that a route can meet. While a set of pickups is explored, the aim stays covered: a
// state that's queued or settled can meet it, or else it's dealt with. It's dealt with if the
// record meets it, if a state in the next layer can, or if the sweep has admitted to dropping a
// state. What a settled state can meet is also covered with one move fewer, so once the queue is
// empty, the aim has to be dealt with. After the last layer, that leaves only the record or the
// admission.
part of sweep

spec fn moves_along(trail: Frozen<Trail>?) -> [Move] {
  last = trail else return []
  moves_along(last.before) + [last.move]
}

spec fn State.moves(self) -> [Move] { moves_along(@trail) }

// The moves keep the rules, and leave her in this state.
spec fn State.is_after(self, world: World, done: [Move]) -> Bool {
  is_playable(world, done)
    and @room == room_after(world, done)
    and @checkpoint == checkpoint_after(world, done)
    and @time == time_taken(world, done)
    and @inventory.counts.size == world.items.size
    and every item, count in @inventory.counts { count == held(world, done, item) }
}

// The moves collect just these pickups.
spec fn collects(world: World, done: [Move], collected: BitSet) -> Bool {
  every id, flag in flags_after(world, done) { flag == collected.has(id) }
}

// The state, its todo and the pickups are the ones that its own trail leads to.
spec fn State.is_real(self, world: World, bound: Bound, collected: BitSet) -> Bool {
  opaque

  @is_after(world, @moves())
    and collects(world, @moves(), collected)
    and bound.is_todo_after(@todo, @moves())
}

// The next layer's states are real, and it's only cut off once one has been dropped.
spec fn Sweep.has_real_layer(self) -> Bool {
  (@cutoff == no_limit or @has_dropped)
    and every entry in @next_layer { entry.state.is_real(@world, @bound, entry.collected) }
}

// No state that's settled is later than this.
spec fn Sweep.has_settled_by(self, time: Int) -> Bool {
  every states in @settled.items {
    every state in states { state.time <= time }
  }
}

spec fn Sweep.has_real_rooms(self) -> Bool {
  every room, states in @settled.items {
    every state in states {
      state.is_real(@world, @bound, @collected)
        and Int(state.room) == room
        and @visited.has(state.room)
    }
  }
}

// What holds while a set of pickups is explored. The states are real, and are settled in order of
// time.
spec fn Sweep.is_in_order(self) -> Bool {
  @atlas.is_of(@world)
    and @has_real_layer()
    and @has_real_rooms()
    and @has_objectives == has_every_objective(@world, @collected)
    and is_heap(@queue.items(), is_earlier)
    and every state in @queue.items() {
      state.is_real(@world, @bound, @collected) and @has_settled_by(state.time)
    }
}

// What holds between one set of pickups and the next.
spec fn Sweep.is_idle(self) -> Bool {
  @atlas.is_of(@world)
    and @has_real_layer()
    and @queue.is_empty()
    and every states in @settled.items { states.is_empty() }
}

proof fn ends_a_route(world: World, bound: Bound, collected: BitSet, state: State) {
  require state.is_real(world, bound, collected)
  claim is_complete(world, state.moves())
    == (has_every_objective(world, collected)
      and (world.finish is none or world.finish == state.room))
  claim is_legal(world, state.moves()) == is_complete(world, state.moves())
}

spec fn State.can_end_by(self, world: World, deadline: Int) -> Bool {
  any aim: Aim { aim.deadline == deadline and can_meet(world, @moves(), aim) }
}

// This layer needn't look any further for a run that ends by the deadline.
spec fn Sweep.has_dealt_with(self, deadline: Int) -> Bool {
  @has_dropped
    or not @bound.is_never_too_high(@world)
    or @time_to_beat <= deadline
    or any entry in @next_layer { entry.state.can_end_by(@world, deadline) }
}

spec fn Sweep.has_settled(self, aim: Aim) -> Bool {
  any states in @settled.items {
    any state in states { can_meet(@world, state.moves(), aim) }
  }
}

// The aim is dealt with, or a state that's queued or settled can meet it.
spec fn Sweep.covers(self, aim: Aim) -> Bool {
  opaque

  @has_dealt_with(aim.deadline)
    or @has_settled(aim)
    or any state in @queue.items() { can_meet(@world, state.moves(), aim) }
}

// Nothing is lost by forgetting these moves.
spec fn Sweep.covers_all_from(self, done: [Move]) -> Bool {
  every aim: Aim { not can_meet(@world, done, aim) or @covers(aim) }
}

spec fn Sweep.covers_as_much_as(self, before: Sweep) -> Bool {
  every aim: Aim { not before.covers(aim) or @covers(aim) }
}

spec fn Sweep.has_tried(self, done: [Move], move: Move) -> Bool {
  not may_follow(@world, done, move) or @covers_all_from(done + [move])
}

// Whatever a settled state can meet is also covered from a move further on.
spec fn Sweep.has_left_no_state_untried(self) -> Bool {
  every aim: Aim { not @has_settled(aim) or @covers(aim.after_a_move()) }
}

// With an empty queue, a settled state can only lead to another so many times.
proof fn nothing_is_left(pass: Sweep, aim: Aim) {
  require pass.queue.is_empty(), pass.has_left_no_state_untried(), pass.covers(aim)
  decreases aim.moves_left + 1
  claim pass.has_dealt_with(aim.deadline)

  if pass.has_settled(aim) { nothing_is_left(pass, aim.after_a_move()) }
}

// The time to beat is this record's.
spec fn Sweep.is_against(self, record: Record?) -> Bool {
  is_true_record(@world, record) and @time_to_beat == (record?.time else no_limit)
}

spec fn can_any_end_by(world: World, groups: [(BitSet, List<State>)], deadline: Int) -> Bool {
  any (_, states) in groups {
    any state in states { state.can_end_by(world, deadline) }
  }
}

// Exploring from these states has to leave the aim dealt with.
spec fn Sweep.is_owed(self, starts: [State], aim: Aim) -> Bool {
  @has_dealt_with(aim.deadline) or any state in starts { can_meet(@world, state.moves(), aim) }
}

proof fn outdone_is_covered(pass: Sweep, state: State, done: [Move], earlier: [State]) {
  require pass.atlas.is_of(pass.world), pass.has_real_rooms(), pass.has_settled_by(state.time)
  require pass.settled.get(state.room) is some(states) and identical(states[..], earlier)
  require state.is_after(pass.world, done), collects(pass.world, done, pass.collected)
  claim every other in earlier {
    if other.checkpoint == state.checkpoint and every item in pass.atlas.spendable {
      (state.inventory.counts.get(Int(item)) else 0)
        <= (other.inventory.counts.get(Int(item)) else 0)
    } {
      pass.covers_all_from(done)
    }
  } by {
    prove flags_after(pass.world, other.moves()) == flags_after(pass.world, done)
    prove every item in 0..pass.world.items.size {
      if is_never_spent(pass.world, item) {
        held(pass.world, other.moves(), item) == held(pass.world, done, item)
      }
    } by {
      she_keeps_what_is_never_spent(pass.world, other.moves(), item)
      she_keeps_what_is_never_spent(pass.world, done, item)
    }

    prove is_as_good(pass.world, other.moves(), done)
    as_good_meets_every_aim(pass.world, other.moves(), done)
  }
}

proof fn one_move_leads_on(pass: Sweep, done: [Move]) {
  require not is_complete(pass.world, done), every move: Move { pass.has_tried(done, move) }
  claim every aim: Aim {
    not can_meet(pass.world, done, aim) or pass.covers(aim.after_a_move())
  }
}

proof fn no_route_is_faster(pass: Sweep, record: Record?) {
  require pass.is_against(record)
  require every aim: Aim {
    not can_meet(pass.world, [], aim) or pass.time_to_beat <= aim.deadline
  }

  claim is_unbeaten(pass.world, record)

  prove every rival: List<Move> {
    if is_legal(pass.world, rival) { pass.time_to_beat <= time_taken(pass.world, rival) }
  } by {
    a_route_meets_its_time(pass.world, rival, 0)
  }
}
