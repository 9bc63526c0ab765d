// One pass of the search, which keeps only a limited number of states at a time.
//
// A pickup is never given back, so the states fall into layers by how many pickups she has, and
// each layer only leads to the next. Among the states with one set of pickups, Dijkstra's algorithm
// finds the quickest ways to the other pickups. If a pass never has to drop a state for lack of
// room, it has ruled out every faster route.
part proofs/sweep

import bitset { BitSet }
import ./atlas { Atlas, Exit, Stop }
import ./bound { Bound, Todo }
import ./budget { Budget }
import ./inventory { Inventory }
import ./legality { checkpoint_after, held, is_complete, is_legal, may_follow, room_after }
import ./optimality { Opening, flags_after, is_as_good, is_playable, time_taken }
import ./reach { Reach }
import ./route { TooLong, max_time }
import ./world { Move, PickupId, RoomId, Terms, World }

const no_limit = Int.max_value()

// A layer's entries are most of a search's memory, so they're charged by their size: this much, and
// a step for each item. That lets the budget limit memory as well as time.
const steps_per_entry = 16

// The moves that led to a state, last first. States share the part that they have in common.
type Trail { move: Move, before: Frozen<Trail>? }

type State {
  room: RoomId,
  checkpoint: RoomId?,
  inventory: Frozen<Inventory>,
  todo: Todo,
  time: Int,
  trail: Frozen<Trail>?,
}

// A state that begins a layer, with the soonest that it could lead to the end of the run.
type Entry { collected: BitSet, state: State, best_case: Int }

// The fastest moves that any pass has found so far.
pub data Record { moves: List<Move>, time: Int }

pub spec fn is_true_record(world: World, record: Record?) -> Bool {
  best = record else return true
  is_legal(world, best.moves) and best.time == time_taken(world, best.moves)
}

type Sweep {
  world: read World,
  atlas: read Atlas,
  bound: read Bound,
  width: Size,
  time_to_beat: Int,
  has_dropped: Bool = false,
  next_layer: List<Entry> = [],
  cutoff: Int = no_limit,  // A best case that's too late for the next layer, once it's full.

  // The rest are for the set of pickups that's being explored.
  collected: BitSet = BitSet.new(),
  has_objectives: Bool = false,
  queue: Heap<State> = Heap(),
  settled: SideTable<RoomId, List<State>>,
  visited: List<RoomId> = [],  // the rooms that have a settled state
}

// Looks for moves that beat the record, with at most `width` states in each layer and in each room.
// Returns whether that was enough to try everything. The record is kept even if the budget runs
// out.
pub fn sweep(
  world: World,
  atlas: Atlas,
  bound: Bound,
  width: Size,
  edit record: Record?,
  edit budget: Budget,
) -> Bool {
  proved require atlas.is_of(world), is_true_record(world, record)
  claim is_true_record(world, record)
  claim if succeeds { Budget.spend never failed }

  var pass = Sweep {
    world,
    atlas,
    bound,
    width,
    time_to_beat: record?.time else no_limit,
    settled: SideTable<RoomId, List<State>>.filled(world.rooms, []),
  }

  pass.explore(BitSet.new(), [first_state(world, bound)], edit record, edit budget)
  while not pass.next_layer.is_empty() {
    invariant pass.is_idle() and is_true_record(world, record)

    for (collected, starts) in pass.take_layer() {
      invariant pass.is_idle() and is_true_record(world, record)

      pass.explore(collected, starts, edit record, edit budget)
    }
  }

  not pass.has_dropped
}

fn first_state(world: World, bound: Bound) -> State {
  claim result.moves().is_empty() and result.is_after(world, [])

  State {
    room: world.start,
    checkpoint: world.checkpoint_on_entering(world.start, none),
    inventory: Frozen.of(Inventory.at_start(world)),
    todo: bound.at_start,
    time: 0,
    trail: none,
  }
}

// Returns the next layer's states, grouped by their pickups.
fn Sweep.take_layer(edit self) -> List<(BitSet, List<State>)> {
  proved require @has_real_layer()
  claim @next_layer.is_empty()
  claim every (collected, starts) in result {
    every state in starts { state.is_real(@world, collected) }
  }

  @trim_layer()
  @cutoff = no_limit
  var groups = Map<List<u64>, List<State>>()
  for entry in replace(edit @next_layer, []) {
    invariant every words, states in groups {
      every state in states { state.is_real(@world, BitSet.of_words(words)) }
    }

    groups.get_or_insert(entry.collected.key(), []).push(entry.state)
  }

  groups.map((words, states) => (BitSet.of_words(words), states))
}

fn Sweep.trim_layer(edit self) {
  proved require @has_real_layer()
  claim @has_real_layer()

  if @next_layer.size <= @width { return }
  @next_layer.sort_by_int(entry => entry.best_case)
  @cutoff = @next_layer[@width].best_case
  @next_layer.truncate(@width)
  @has_dropped = true
}

// Visits the states that she can reach from `starts` with no further pickup, quickest first.
fn Sweep.explore(
  edit self,
  collected: BitSet,
  starts: [State],
  edit record: Record?,
  edit budget: Budget,
) {
  proved require @is_idle(), is_true_record(@world, record)
  proved require every state in starts { state.is_real(@world, collected) }
  claim is_true_record(@world, record)
  claim if succeeds { @is_idle() }
  claim if succeeds { Budget.spend never failed }

  budget.spend(starts.size)
  @collected = collected
  @has_objectives = has_every_objective(@world, collected)
  for state in starts {
    invariant @is_in_order() and every states in @settled.items { states.is_empty() }

    @queue.push(state, is_earlier)
  }

  while @queue.pop(is_earlier) is some(state) {
    invariant @is_in_order() and is_true_record(@world, record)

    @visit(state, edit record, edit budget)
  }

  for at, room in @visited {
    invariant every states in @settled.items {
      every state in states { @visited[at..].has(state.room) }
    }

    invariant @has_real_rooms()

    @settled[room].clear()
  }

  @visited.clear()
}

fn Sweep.visit(edit self, state: State, edit record: Record?, edit budget: Budget) {
  proved require @has_settled_by(state.time),
    every other in @queue.items() { state.time <= other.time }
  proved require @is_in_order(), state.is_real(@world, @collected), is_true_record(@world, record)
  claim is_true_record(@world, record)
  claim if succeeds { @is_in_order() }
  claim if succeeds { Budget.spend never failed }

  if state.time >= @time_to_beat or @is_outdone(state, edit budget) { return }
  if @has_objectives and (@world.finish is none or @world.finish == state.room) {
    proof ends_a_route(@world, @collected, state)
    record = Record { moves: moves_of(state.trail), time: state.time }
    @time_to_beat = state.time
  } else if @settled[state.room].size == @width {
    @has_dropped = true
  } else {
    if @settled[state.room].is_empty() { @visited.push(state.room) }
    @settled[state.room].push(state)
    @try_every_move(state, edit budget)
  }
}

fn Sweep.try_every_move(edit self, state: State, edit budget: Budget) {
  proved require @is_in_order(), state.is_real(@world, @collected), @has_settled_by(state.time)
  claim if succeeds { @is_in_order() }
  claim if succeeds { Budget.spend never failed }

  (world, atlas) = (@world, @atlas)
  budget.spend(atlas.exits[state.room].size + atlas.stops[state.room].size + 1)

  for exit in atlas.exits[state.room] {
    invariant @is_in_order()

    next = state.after_exit(world, exit) else continue
    @enqueue(next, :walk(exit.passage), edit budget)
  }

  if state.checkpoint is some(room) and room != state.room {
    time = state.time_after(world.terms(:return_to(room)).time)
    @enqueue(State { ..state, room, time }, :return_to(room), edit budget)
  }

  for stop in atlas.stops[state.room] {
    invariant @is_in_order()

    if @collected.has(Int(stop.pickup)) { continue }
    next = state.after_stop(world, stop) else continue
    @add_to_next_layer(next, stop.pickup, edit budget)
  }
}

fn Sweep.enqueue(edit self, take state: State, move: Move, edit budget: Budget) {
  spec done = (old state).moves() + [move]
  proved require @has_settled_by(state.time)
  proved require @is_in_order(), state.is_after(@world, done), collects(@world, done, @collected)
  claim if succeeds { @is_in_order() }

  if @is_outdone(state, edit budget) or @best_case(state) is none { return }
  state.extend_trail(move)
  @queue.push(state, is_earlier)
}

fn Sweep.add_to_next_layer(edit self, take state: State, pickup: PickupId, edit budget: Budget) {
  proved require @has_real_layer(), collects(@world, state.moves(), @collected)
  proved require state.is_after(@world, state.moves() + [:collect(pickup)])
  claim if succeeds { @has_real_layer() }

  state.todo = @bound.after_collecting(state.todo, pickup)
  best_case = @best_case(state) else return
  budget.spend(steps_per_entry + @world.items.size)
  var collected = copy @collected
  collected.add(Int(pickup))

  // States that skipped ahead and can't get back can fill a narrow sweep. The test for them is
  // slow, so it's only made while there's no route, after the first sweep has failed to find one.
  is_wary = @width > 1 and @time_to_beat == no_limit
  if is_wary and @is_stranded(collected, state, edit budget) { return }
  state.extend_trail(:collect(pickup))
  @next_layer.push(Entry { collected, state, best_case })
  if @next_layer.size >= 2 * @width { @trim_layer() }
}

// Returns the soonest that a run through this state could end, or none if that's too late to
// matter.
fn Sweep.best_case(self, state: State) -> Int? {
  time = state.time + (try @bound.time_left(state.todo, state.room, state.checkpoint))
  if time < min(@time_to_beat, @cutoff) { time } else { none }
}

// An objective or the finish is out of reach from here, even if she never spent anything again.
fn Sweep.is_stranded(self, collected: BitSet, state: State, edit budget: Budget) -> Bool {
  budget.spend(@world.size())
  rooms = [state.room, state.checkpoint else state.room]
  not Reach.from(@world, @atlas, rooms, state.inventory.value, collected).has_everything(@world)
}

// She has already been here, no later, with the same checkpoint and at least as much of everything.
// Holding more never closes a way, so this state can't lead anywhere sooner.
fn Sweep.is_outdone(self, state: State, edit budget: Budget) -> Bool {
  proved require @has_real_rooms(), @has_settled_by(state.time)
  claim every done: Opening {
    if succeeds
        and result
        and state.is_after(@world, done.moves)
        and collects(@world, done.moves, @collected) {
      any other in @settled[state.room] { is_as_good(@world, other.moves(), done.moves) }
    }
  }

  earlier = @settled[state.room]
  budget.spend(earlier.size)
  earlier.any(
    other => other.checkpoint == state.checkpoint and other.inventory.covers(state.inventory)
  )
}

fn State.after_exit(self, world: World, exit: Exit) -> State? {
  spec move = Move.walk(exit.passage)
  proved require @is_after(world, @moves()), exit.is_from(world, Int(@room))
  claim if succeeds { (result is not none) == may_follow(world, @moves(), move) }
  claim if succeeds and result is some(next) {
    next.moves() == @moves() and next.is_after(world, @moves() + [move])
  }

  State {
    room: exit.to,
    checkpoint: world.checkpoint_on_entering(exit.to, @checkpoint),
    inventory: try @inventory_after(world.passages[exit.passage].terms),
    todo: @todo,
    time: @time_after(exit.time),
    trail: @trail,
  }
}

// Returns none if she can't collect the pickup, or would gain nothing by it.
fn State.after_stop(self, world: World, stop: Stop) -> State? {
  spec move = Move.collect(stop.pickup)
  proved require @is_after(world, @moves()), stop.is_in(world, Int(@room)), not @moves().has(move)
  claim if succeeds and result is some(next) {
    next.moves() == @moves() and next.is_after(world, @moves() + [move])
  }

  pickup = world.pickups[stop.pickup]
  var inventory = try @inventory_after(pickup.terms)
  if not pickup.gives.is_empty() {
    inventory.edit_value(items => items.add(world, pickup.gives))
  }

  if not pickup.is_objective and @inventory.covers(inventory) { return none }
  State { ..self, inventory, time: @time_after(stop.time) }
}

fn State.inventory_after(self, terms: Terms) -> Frozen<Inventory>? {
  if not @inventory.has_all(terms.needs) { return none }
  if terms.spends.is_empty() { return @inventory }
  Frozen.of(try @inventory.after_spending(terms.spends))
}

fn State.time_after(self, time: Size) -> Int {
  if @time + time > max_time { fail TooLong {} }
  @time + time
}

fn State.extend_trail(edit self, move: Move) {
  @trail = Frozen.of(Trail { move, before: @trail.take() })
}

fn is_earlier(a: State, b: State) -> Bool { a.time < b.time }

fn has_every_objective(world: World, collected: BitSet) -> Bool {
  claim result == every id, pickup in world.pickups { not pickup.is_objective or collected.has(id) }

  for id, pickup in world.pickups {
    if pickup.is_objective and not collected.has(id) { return false }
  }

  true
}

fn moves_of(trail: Frozen<Trail>?) -> List<Move> {
  claim result == moves_along(trail)

  var moves = List<Move>(), rest = trail
  while rest is some(last) {
    invariant moves_along(rest) + moves.reversed() == moves_along(trail)

    moves.push(last.move)
    rest = last.before
  }

  moves.reverse()
  moves
}
