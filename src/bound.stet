// A lower bound on the time that's left in a run. The search skips any state that can't beat its
// record even at this pace, so a bound that was ever too high could lose the fastest route.
//
// It's the time to collect the goals that are left, plus the larger of two bounds on travel:
// - the best order for a few of them, the waypoints, from a table of every subset (Held-Karp)
// - the sum of the shortest legs that lead to each of them, which matters when there are many
import ./atlas { Atlas }
import ./budget { Budget }
import ./goals { Distances, Goal, find_goals, unreachable }
import ./legality { checkpoint_after, room_after }
import ./optimality { Aim, Opening, can_meet, is_playable, time_taken }
import ./reach { Reach }
import ./world { Move, PickupId, RoomId, World }

// The table for this many has a million entries.
pub const max_waypoints = 16

// What's left to do, or one pickup's part of that.
pub type Todo { waypoints: u32 = 0, collecting: Int = 0, legs: Int = 0 }

pub type Bound {
  pub readonly at_start: Todo,
  parts: SideTable<PickupId, Todo>,
  longest_leg: Int,
  to_waypoints: List<Distances>,
  to_finish: Distances?,

  // Row `set`, column `first`: the least travel from that waypoint through the rest of the set to
  // the finish.
  tours: List<Int>,
}

// It's `at_start`, less the part of each pickup that the moves collect.
pub spec fn Bound.is_todo_after(self, todo: Todo, moves: [Move]) -> Bool {
  last = moves.last() else return todo == @at_start
  earlier = moves[..moves.size - 1]
  :collect(id) = last else return @is_todo_after(todo, earlier)
  part = @parts.get(id) else return false
  any before: Todo {
    @is_todo_after(before, earlier)
      and todo.waypoints == before.waypoints & ~part.waypoints
      and todo.collecting == before.collecting - part.collecting
      and todo.legs == before.legs - part.legs
  }
}

// Wherever she can get to, it never says that more time is left than really is. This is only
// tested, and the search's claims take it as a condition.
pub spec fn Bound.is_never_too_high(self, world: World) -> Bool {
  opaque

  every done: Opening, todo: Todo, aim: Aim {
    moves = done.moves
    (room, checkpoint) = (room_after(world, moves), checkpoint_after(world, moves))
    if is_playable(world, moves) and @is_todo_after(todo, moves) and can_meet(world, moves, aim) {
      if @time_left(todo, room, checkpoint) returns estimate {
        estimate is some(left) and time_taken(world, moves) + left <= aim.deadline
      }
    }
  }
}

// Returns none if it's plain that no route exists.
pub fn Bound.new(
  world: World,
  atlas: Atlas,
  edit budget: Budget,
  waypoint_limit: Size = max_waypoints,
) -> Bound? {
  claim if succeeds { Budget.spend never failed }
  claim if succeeds and result is none and atlas.is_of(world) {
    every aim: Aim { not can_meet(world, [], aim) }
  }

  reach = Reach.new(world, atlas)
  if not reach.has_everything(world) { return none }
  goals = find_goals(world, atlas, edit budget)
  legs = legs_between(goals, world, atlas, edit budget)
  waypoints = spread_out(legs, waypoint_limit)

  var bound = Bound {
    at_start: Todo {},
    parts: SideTable<PickupId, Todo>.filled(world.pickups, Todo {}),
    longest_leg: 0,
    to_waypoints: waypoints.map(
      at => Distances.to(goals[at].room, world, atlas, goals[at].before, edit budget)
    ),
    to_finish: world.finish.map(room => Distances.to(room, world, atlas, reach, edit budget)),
    tours: [],
  }

  for at, goal in goals {
    bound.add_goal(goal, waypoints.find(at), shortest_leg_to(at, legs))
  }

  budget.spend(waypoints.size << waypoints.size)
  bound.fill_tours(
    waypoints.map(at => goals[at]),
    waypoints.map(to => waypoints.map(from => legs[to][from])),
  )
  bound
}

// Row `to`, column `from` is the least travel from one goal to another.
fn legs_between(goals: [Goal], world: World, atlas: Atlas, edit budget: Budget) -> List<List<Int>> {
  goals.map(to => {
    distances = Distances.to(to.room, world, atlas, to.before, edit budget)
    goals.map(from => if to.before.pickups[from.pickup] {
      distances.from_goal(from)
    } else {
      unreachable
    })
  })
}

// A goal that no other can lead to has to come first, and so has no leg.
fn shortest_leg_to(goal: Size, legs: [List<Int>]) -> Int {
  legs[goal].filter(leg => leg < unreachable).min() else 0
}

// Chooses goals that are far from each other, since those say most about the length of a route.
fn spread_out(legs: [List<Int>], limit: Size) -> List<Size> {
  var chosen = List<Size>(), gaps = List.filled(legs.size, unreachable)
  while chosen.size < min(limit, legs.size) {
    next = gaps.find_max_by(gap => gap) else panic("there's a goal left to choose")
    chosen.push(next)
    for other, edit gap in gaps { gap = min(gap, min(legs[next][other], legs[other][next])) }
    gaps[next] = -1
  }

  chosen
}

fn Bound.add_goal(edit self, goal: Goal, waypoint: Size?, leg: Int) {
  part = Todo {
    waypoints: if waypoint is some(at) { bit(at) } else { 0 },
    collecting: goal.time,
    legs: leg,
  }

  @parts[goal.pickup] = part
  @at_start.waypoints |= part.waypoints
  @at_start.collecting += part.collecting
  @at_start.legs += leg
  @longest_leg = max(@longest_leg, leg)
}

fn Bound.fill_tours(edit self, waypoints: [Goal], legs: [List<Int>]) {
  count = waypoints.size
  @tours = List.filled(count << count, unreachable)
  for first, goal in waypoints {
    @tours[Int(bit(first)) * count + first] = @to_finish?.from_goal(goal) else 0
  }

  // For each waypoint, those that she can't get to until she has it.
  unlocked_by = waypoints.map(key => waypoints.map(other => not key.before.pickups[other.pickup]))
  for set in 1..bit(count) {
    for first in 0..count {
      rest = set & ~bit(first)
      if rest == set or rest == 0 { continue }
      var least = unreachable
      for next in 0..count {
        if (rest & bit(next)) == 0 { continue }
        if unlocked_by[next][first] {
          least = unreachable
          break
        }

        least = min(least, legs[next][first] + @tours[Int(rest) * count + next])
      }

      @tours[Int(set) * count + first] = least
    }
  }
}

fn bit(waypoint: Size) -> u32 { u32(1) << waypoint }

pub fn Bound.after_collecting(self, todo: Todo, pickup: PickupId) -> Todo {
  part = @parts[pickup]
  Todo {
    waypoints: todo.waypoints & ~part.waypoints,
    collecting: todo.collecting - part.collecting,
    legs: todo.legs - part.legs,
  }
}

// Returns none if the run can't be completed from here.
pub fn Bound.time_left(self, todo: Todo, room: RoomId, checkpoint: RoomId?) -> Int? {
  var tour = unreachable
  if todo.waypoints == 0 { tour = @to_finish?.from(room, checkpoint) else 0 }
  row = Int(todo.waypoints) * @to_waypoints.size
  for first, distances in @to_waypoints {
    rest = @tours[row + first]
    if rest < tour { tour = min(tour, distances.from(room, checkpoint) + rest) }
  }

  if tour == unreachable { return none }

  // She may already be partway along one of the legs.
  todo.collecting + max(tour, todo.legs - @longest_leg)
}
