// One pass of the search, which keeps only a limited number of states at a time.
//
// A pickup is never given back, so the states fall into layers by how many pickups she has, and
// each layer only leads to the next. Among the states with one set of pickups, Dijkstra's algorithm
// finds the quickest ways to the other pickups. If a pass never has to drop a state for lack of
// room, it has ruled out every faster route. proofs/sweep.stet says why.
//
// A Tactic chooses the states that a full layer keeps. search.stet's `fall_back` says why there are
// several: on a map with a toll, the states that hurry may all be too poor to pay it.
part proofs/sweep

import bitset { BitSet }
import ./atlas { Atlas, Exit, Stop }
import ./bound { Bound, Todo }
import ./budget { Budget }
import ./inventory { Inventory }
import ./legality { checkpoint_after, held, is_complete, is_legal, may_follow, room_after }
import ./optimality {
  Aim, Opening, a_route_meets_its_time, as_good_meets_every_aim, can_meet, flags_after, is_as_good,
  is_never_spent, is_playable, she_keeps_what_is_never_spent, time_taken,
}
import ./reach { Reach }
import ./route { TooLong, max_time }
import ./stages { Stages }
import ./world { Move, PassageId, PickupId, RoomId, Terms, World }

const no_limit = Int.max_value()

// A layer's entries are most of a search's memory, so they're charged by their size: this much, and
// a step for each item. That lets the budget limit memory as well as time.
const steps_per_entry = 16

// A map can name any number of items, so a move or a comparison is charged a further step for each
// run of this many counts that it goes through.
const counts_per_step = 64

// The moves that led to a state, last first. States share the part that they have in common.
type Trail { move: Move, before: Frozen<Trail>? }

type State {
  room: RoomId,
  checkpoint: RoomId?,
  inventory: Frozen<Inventory>,
  todo: Todo,
  time: Int,
  trail: Frozen<Trail>?,
}

// Which states a layer keeps when it has no room for them all.
pub type Tactic =
  | hurry                       // those that could end soonest
  | hurry_warily                // the same, but none that's stranded, until there's a route to beat
  | collect_everything(Stages)  // those that have left the least of the map behind

// A rank means nothing by itself. It only orders one sweep's states, with the lowest kept first.
fn Tactic.rank(self, state: State, soonest_end: Int) -> Int {
  match self {
    :hurry | :hurry_warily => soonest_end
    :collect_everything(stages) => stages.of(state.room)
  }
}

// A state that begins a layer. A full layer keeps the lowest ranks, and of those the first found.
type Entry { collected: BitSet, state: State, rank: Int }

// The fastest moves that any pass has found so far.
pub data Record { moves: List<Move>, time: Int }

pub spec fn is_true_record(world: World, record: Record?) -> Bool {
  best = record else return true
  is_legal(world, best.moves) and best.time == time_taken(world, best.moves)
}

// A record only ever gives way to one that's strictly faster.
pub spec fn keeps_or_beats(record: Record?, before: Record?) -> Bool {
  earlier = before else return true
  record is some(best) and (best == earlier or best.time < earlier.time)
}

// No legal route is faster than the record. With no record, there's no route that can be counted.
pub spec fn is_unbeaten(world: World, record: Record?) -> Bool {
  every rival: List<Move> {
    if is_legal(world, rival) and time_taken(world, rival) <= max_time {
      record is some(best) and best.time <= time_taken(world, rival)
    }
  }
}

type Sweep {
  world: read World,
  atlas: read Atlas,
  bound: read Bound,
  width: Size,
  tactic: read Tactic,
  time_to_beat: Int,
  has_dropped: Bool = false,
  next_layer: List<Entry> = [],
  cutoff: Int = no_limit,  // A rank that's too high for the next layer, once it's full.

  // The rest are for the set of pickups that's being explored.
  collected: BitSet = BitSet.new(),
  has_objectives: Bool = false,
  queue: Heap<State> = Heap(),
  settled: SideTable<RoomId, List<State>>,
  visited: List<RoomId> = [],  // the rooms that have a settled state
}

// Looks for moves that beat the record, with at most `width` states in each layer and in each room.
// Returns whether that was enough to try everything. The record is kept even if the budget runs
// out.
pub fn sweep(
  world: World,
  atlas: Atlas,
  bound: Bound,
  width: Size,
  tactic: Tactic,
  edit record: Record?,
  edit budget: Budget,
) -> Bool {
  proved require atlas.is_of(world), is_true_record(world, record)
  claim is_true_record(world, record) and keeps_or_beats(record, old record)
  claim if succeeds { Budget.spend never failed }
  claim if succeeds and result and bound.is_never_too_high(world) { is_unbeaten(world, record) }

  var pass = Sweep {
    world,
    atlas,
    bound,
    width,
    tactic,
    time_to_beat: record?.time else no_limit,
    settled: SideTable<RoomId, List<State>>.filled(world.rooms, []),
  }

  pass.explore(BitSet.new(), [first_state(world, bound)], edit record, edit budget)
  while not pass.next_layer.is_empty() {
    invariant pass.is_idle() and pass.is_against(record)
    invariant every aim: Aim {
      not can_meet(world, [], aim) or pass.has_dealt_with(aim.deadline)
    }

    layer = pass.take_layer()
    spec groups = layer
    for at, (collected, starts) in take layer {
      invariant every aim: Aim {
        not can_meet(world, [], aim)
          or pass.has_dealt_with(aim.deadline)
          or can_any_end_by(world, groups[at..], aim.deadline)
      }

      pass.explore(collected, starts, edit record, edit budget)
    }
  }

  proof if not pass.has_dropped and bound.is_never_too_high(world) {
    no_route_is_faster(pass, record)
  }

  not pass.has_dropped
}

fn first_state(world: World, bound: Bound) -> State {
  claim result.moves().is_empty() and result.is_after(world, []) and result.todo == bound.at_start

  State {
    room: world.start,
    checkpoint: world.checkpoint_on_entering(world.start, none),
    inventory: Frozen.of(Inventory.at_start(world)),
    todo: bound.at_start,
    time: 0,
    trail: none,
  }
}

// Returns the next layer's states, grouped by their pickups.
fn Sweep.take_layer(edit self) -> List<(BitSet, List<State>)> {
  proved require @has_real_layer()
  claim @next_layer.is_empty() and @cutoff == no_limit
  claim every (collected, starts) in result {
    every state in starts { state.is_real(@world, @bound, collected) }
  }

  claim every aim: Aim {
    if (old self).has_dealt_with(aim.deadline) {
      @has_dealt_with(aim.deadline) or can_any_end_by(@world, result, aim.deadline)
    }
  }

  @trim_layer()
  @cutoff = no_limit
  var groups = Map<List<u64>, List<State>>()
  spec entries = @next_layer
  for at, entry in replace(edit @next_layer, []) {
    invariant every done in entries[..at] {
      groups.get(done.collected.key()) is some(states)
        and any state in states { identical(state, done.state) }
    }

    invariant every words, states in groups {
      every state in states { state.is_real(@world, @bound, BitSet.of_words(words)) }
    }

    groups.get_or_insert(entry.collected.key(), []).push(entry.state)
  }

  groups.map((words, states) => (BitSet.of_words(words), states))
}

fn Sweep.trim_layer(edit self) {
  proved require @has_real_layer()
  claim @has_real_layer()
  claim @has_dropped or identical(self, old self)

  if @next_layer.size <= @width { return }
  @next_layer.sort_by_int(entry => entry.rank)
  @cutoff = @next_layer[@width].rank
  @next_layer.truncate(@width)
  @has_dropped = true
}

// Visits the states that she can reach from `starts` with no further pickup, quickest first.
fn Sweep.explore(
  edit self,
  take collected: BitSet,
  starts: [State],
  edit record: Record?,
  edit budget: Budget,
) {
  proved require @is_idle(), @is_against(record)
  proved require every state in starts { state.is_real(@world, @bound, collected) }
  claim is_true_record(@world, record) and keeps_or_beats(record, old record)
  claim if succeeds { @is_idle() and @is_against(record) }
  claim every aim: Aim {
    if succeeds and (old self).is_owed(starts, aim) { @has_dealt_with(aim.deadline) }
  }

  claim if succeeds { Budget.spend never failed }

  budget.spend(starts.size)
  @collected = collected
  @has_objectives = has_every_objective(@world, @collected)
  for at, state in starts {
    invariant every queued in starts[..at] {
      any other in @queue.items() { identical(other, queued) }
    }

    @queue.push(state, is_earlier)
  }

  while @queue.pop(is_earlier) is some(state) {
    invariant @is_in_order() and @is_against(record) and @has_left_no_state_untried()
    invariant every aim: Aim { not (old self).is_owed(starts, aim) or @covers(aim) }

    @visit(state, edit record, edit budget)
  }

  prove every aim: Aim {
    if @covers(aim) { @has_dealt_with(aim.deadline) }
  } by {
    nothing_is_left(self, aim)
  }

  for at, room in @visited {
    invariant every states in @settled.items {
      every state in states { @visited[at..].has(state.room) }
    }

    invariant @has_real_rooms()

    @settled[room].clear()
  }

  @visited.clear()
}

fn Sweep.visit(edit self, state: State, edit record: Record?, edit budget: Budget) {
  proved require @has_settled_by(state.time),
    every other in @queue.items() { state.time <= other.time }
  proved require @is_in_order(), state.is_real(@world, @bound, @collected), @is_against(record)
  claim is_true_record(@world, record) and keeps_or_beats(record, old record)
  claim if succeeds { @is_in_order() and @is_against(record) }
  claim if succeeds {
    @covers_as_much_as(old self) and @covers_all_from(state.moves())
  }

  claim every aim: Aim {
    if succeeds and @has_settled(aim) { (old self).has_settled(aim) or @covers(aim.after_a_move()) }
  }

  claim if succeeds { Budget.spend never failed }

  if state.time >= @time_to_beat or @is_outdone(state, edit budget) { return }
  if @has_objectives and (@world.finish is none or @world.finish == state.room) {
    record = Record { moves: moves_of(state.trail), time: state.time }
    @time_to_beat = state.time
  } else if @settled[state.room].size == @width {
    @has_dropped = true
  } else {
    if @settled[state.room].is_empty() { @visited.push(state.room) }
    @settled[state.room].push(state)
    @try_every_move(state, edit budget)

    // She isn't done here.
    proof ends_a_route(@world, @bound, @collected, state)

    // So any route through this state takes one of those moves.
    proof one_move_leads_on(self, state.moves())
  }
}

fn Sweep.try_every_move(edit self, state: State, edit budget: Budget) {
  proved require @is_in_order(),
    state.is_real(@world, @bound, @collected),
    @has_settled_by(state.time),
    @covers_all_from(state.moves())
  claim if succeeds { @is_in_order() and @covers_as_much_as(old self) }
  claim if succeeds {
    every move: Move { @has_tried(state.moves(), move) }
  }

  claim if succeeds { Budget.spend never failed }

  (world, atlas) = (@world, @atlas)
  budget.spend(atlas.exits[state.room].size + atlas.stops[state.room].size + 1)

  spec done = state.moves()
  for at, exit in atlas.exits[state.room] {
    invariant @is_in_order() and @covers_as_much_as(old self)
    invariant every tried in atlas.exits[state.room][..at] {
      @has_tried(done, :walk(tried.passage))
    }

    budget.spend(steps_to_count(world, world.passages[exit.passage].terms, is_pickup: false))
    next = state.after_exit(world, exit) else continue
    @enqueue(next, :walk(exit.passage), edit budget)
  }

  prove every id: PassageId { @has_tried(done, :walk(id)) }
  if state.checkpoint is some(room) and room != state.room {
    time = state.time_after(world.terms(:return_to(room)).time)
    @enqueue(State { ..state, room, time }, :return_to(room), edit budget)
  } else {
    proof as_good_meets_every_aim(world, done, done + [:return_to(state.room)])
  }

  prove every id: RoomId { @has_tried(done, :return_to(id)) }
  prove every id: PassageId { @has_tried(done, :walk(id)) }
  spec before_stops = self
  for at, stop in atlas.stops[state.room] {
    invariant @is_in_order() and @covers_as_much_as(before_stops)
    invariant every tried in atlas.stops[state.room][..at] {
      @has_tried(done, :collect(tried.pickup))
    }

    if @collected.has(Int(stop.pickup)) { continue }
    proof as_good_meets_every_aim(world, done, done + [:collect(stop.pickup)])
    budget.spend(steps_to_count(world, world.pickups[stop.pickup].terms, is_pickup: true))
    next = state.after_stop(world, stop) else continue
    @add_to_next_layer(next, stop.pickup, edit budget)
  }

  prove every id: PickupId { @has_tried(done, :collect(id)) }
}

// A move goes through what it needs, and through her whole inventory if it may change that.
fn steps_to_count(world: World, terms: Terms, is_pickup: Bool) -> Size {
  changed = if is_pickup or not terms.spends.is_empty() { world.items.size } else { 0 }
  (terms.needs.size + changed) / counts_per_step
}

fn Sweep.enqueue(edit self, take state: State, move: Move, edit budget: Budget) {
  spec done = (old state).moves() + [move]
  proved require @has_settled_by(state.time)
  proved require @is_in_order(), state.is_after(@world, done), collects(@world, done, @collected)
  proved require @bound.is_todo_after(state.todo, done)
  claim if succeeds { @is_in_order() }
  claim if succeeds { @covers_as_much_as(old self) and @covers_all_from(done) }

  if @is_outdone(state, edit budget) or @rank_if_kept(state) is none { return }
  state.extend_trail(move)
  @queue.push(state, is_earlier)
}

fn Sweep.add_to_next_layer(edit self, take state: State, pickup: PickupId, edit budget: Budget) {
  proved require @has_real_layer(), collects(@world, state.moves(), @collected)
  spec done = (old state).moves() + [:collect(pickup)]
  proved require @atlas.is_of(@world),
    state.is_after(@world, done),
    @bound.is_todo_after(state.todo, state.moves())
  claim if succeeds { @has_real_layer() }
  claim if succeeds { @covers_as_much_as(old self) and @covers_all_from(done) }

  state.todo = @bound.after_collecting(state.todo, pickup)
  rank = @rank_if_kept(state) else return
  budget.spend(steps_per_entry + @world.items.size)
  var collected = copy @collected
  collected.add(Int(pickup))

  is_wary = @tactic is :hurry_warily and @time_to_beat == no_limit
  if is_wary and @is_stranded(collected, state, edit budget) { return }
  state.extend_trail(:collect(pickup))
  @next_layer.push(Entry { collected, state, rank })
  if @next_layer.size >= 2 * @width { @trim_layer() }
}

// Returns none if the state can't beat the record, or would be dropped from a full layer.
fn Sweep.rank_if_kept(self, state: State) -> Int? {
  claim every done: Opening {
    if result is none
        and @has_real_layer()
        and state.is_after(@world, done.moves)
        and @bound.is_todo_after(state.todo, done.moves) {
      @covers_all_from(done.moves)
    }
  }

  soonest_end = state.time + (try @bound.time_left(state.todo, state.room, state.checkpoint))
  rank = @tactic.rank(state, soonest_end)
  if soonest_end < @time_to_beat and rank < @cutoff { rank } else { none }
}

// An objective or the finish is out of reach from here, even if she never spent anything again.
fn Sweep.is_stranded(self, collected: BitSet, state: State, edit budget: Budget) -> Bool {
  proved require @atlas.is_of(@world)
  claim every done: Opening, aim: Aim {
    if succeeds
        and result
        and state.is_after(@world, done.moves)
        and collects(@world, done.moves, collected) {
      not can_meet(@world, done.moves, aim)
    }
  }

  budget.spend(@world.size())
  rooms = [state.room, state.checkpoint else state.room]
  not Reach.from(@world, @atlas, rooms, state.inventory.value, collected).has_everything(@world)
}

// She has already been here, no later, with the same checkpoint and at least as much of everything.
// Holding more never closes a way, so this state can't lead anywhere sooner. Both have the
// same pickups, so they can only differ in what's spendable.
fn Sweep.is_outdone(self, state: State, edit budget: Budget) -> Bool {
  proved require @atlas.is_of(@world), @has_real_rooms(), @has_settled_by(state.time)
  claim every done: Opening {
    if succeeds
        and result
        and state.is_after(@world, done.moves)
        and collects(@world, done.moves, @collected) {
      @covers_all_from(done.moves)
    }
  } by {
    if succeeds
        and state.is_after(@world, done.moves)
        and collects(@world, done.moves, @collected) {
      outdone_is_covered(self, state, done.moves, @settled[state.room])
    }
  }

  earlier = @settled[state.room]
  budget.spend(earlier.size)
  spendable = @atlas.spendable
  for other in earlier {
    if other.checkpoint != state.checkpoint { continue }
    budget.spend(spendable.size / counts_per_step)
    if other.inventory.has_as_many(spendable, state.inventory) { return true }
  }

  false
}

fn State.after_exit(self, world: World, exit: Exit) -> State? {
  spec move = Move.walk(exit.passage)
  proved require @is_after(world, @moves()), exit.is_from(world, Int(@room))
  claim if succeeds { (result is not none) == may_follow(world, @moves(), move) }
  claim if succeeds and result is some(next) {
    next.moves() == @moves() and next.todo == @todo and next.is_after(world, @moves() + [move])
  }

  State {
    room: exit.to,
    checkpoint: world.checkpoint_on_entering(exit.to, @checkpoint),
    inventory: try @inventory_after(world.passages[exit.passage].terms),
    todo: @todo,
    time: @time_after(exit.time),
    trail: @trail,
  }
}

// Returns none if she can't collect the pickup, or would gain nothing by it.
fn State.after_stop(self, world: World, stop: Stop) -> State? {
  spec move = Move.collect(stop.pickup)
  proved require @is_after(world, @moves()), stop.is_in(world, Int(@room)), not @moves().has(move)
  claim if succeeds and result is none and may_follow(world, @moves(), move) {
    is_as_good(world, @moves(), @moves() + [move])
  }

  claim if succeeds and result is some(next) {
    next.moves() == @moves() and next.todo == @todo and next.is_after(world, @moves() + [move])
  }

  pickup = world.pickups[stop.pickup]
  var inventory = try @inventory_after(pickup.terms)
  if not pickup.gives.is_empty() {
    inventory.edit_value(items => items.add(world, pickup.gives))
  }

  if not pickup.is_objective and @inventory.covers(inventory) { return none }
  State { ..self, inventory, time: @time_after(stop.time) }
}

fn State.inventory_after(self, terms: Terms) -> Frozen<Inventory>? {
  if not @inventory.has_all(terms.needs) { return none }
  if terms.spends.is_empty() { return @inventory }
  Frozen.of(try @inventory.after_spending(terms.spends))
}

fn State.time_after(self, time: Size) -> Int {
  if @time + time > max_time { fail TooLong {} }
  @time + time
}

fn State.extend_trail(edit self, move: Move) {
  @trail = Frozen.of(Trail { move, before: @trail.take() })
}

fn is_earlier(a: State, b: State) -> Bool { a.time < b.time }

fn has_every_objective(world: World, collected: BitSet) -> Bool {
  claim result == every id, pickup in world.pickups { not pickup.is_objective or collected.has(id) }

  for id, pickup in world.pickups {
    if pickup.is_objective and not collected.has(id) { return false }
  }

  true
}

fn moves_of(trail: Frozen<Trail>?) -> List<Move> {
  claim result == moves_along(trail)

  var moves = List<Move>(), rest = trail
  while rest is some(last) {
    invariant moves_along(rest) + moves.reversed() == moves_along(trail)

    moves.push(last.move)
    rest = last.before
  }

  moves.reverse()
  moves
}
