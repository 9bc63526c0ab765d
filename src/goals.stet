// The pickups that every route has to collect, and the least time that it can take to travel to
// them. These times ignore what she spends, so a real route is never quicker.
import graph { Network }
import ./atlas { Atlas }
import ./budget { Budget }
import ./reach { Reach }
import ./world { PickupId, RoomId, World }

// The time to a place that she can't get to. Three of these still fit in an Int.
pub const unreachable = 1 << 61

pub type Goal {
  pub readonly pickup: PickupId,
  pub readonly room: RoomId,
  pub readonly time: Size,     // to collect it, once she's there
  pub readonly before: Reach,  // what she can get to while she doesn't have it
}

// Returns the objectives, and each other pickup that the run can't be completed without.
pub fn find_goals(world: World, atlas: Atlas, edit budget: Budget) -> List<Goal> {
  var goals = List<Goal>()
  for room: RoomId, _ in world.rooms {
    for stop in atlas.stops[room] {
      budget.spend(world.size())
      before = Reach.new(world, atlas, skipped: stop.pickup)
      if before.has_everything(world) { continue }
      goals.push(Goal { pickup: stop.pickup, room, time: stop.time, before })
    }
  }

  goals
}

type Times = SideTable<RoomId, Int>

// The least times from each room to one target.
pub type Distances {
  on_foot: Times,
  by_return_to: Times,    // beginning with a return to this room
  by_return_from: Times,  // beginning with a return to any checkpoint that she could have here
}

// They only use the passages that are in `reach`.
pub fn Distances.to(
  target: RoomId,
  world: World,
  atlas: Atlas,
  reach: Reach,
  edit budget: Budget,
) -> Distances {
  budget.spend(world.size())
  on_foot = walking_times(target, world, atlas, reach)
  var by_return_to = Times.filled(world.rooms, unreachable)
  for id: RoomId, room in world.rooms {
    if room.reload is some(reload) { by_return_to[id] = min(reload + on_foot[id], unreachable) }
  }

  Distances { on_foot, by_return_from: best_returns(world, atlas, by_return_to), by_return_to }
}

fn walking_times(target: RoomId, world: World, atlas: Atlas, reach: Reach) -> Times {
  var backward = List<(Int, Int)>(), costs = List<u32>()
  for from: RoomId, _ in world.rooms {
    for exit in atlas.exits[from] {
      if not reach.passages[exit.passage] { continue }
      backward.push((Int(exit.to), Int(from)))

      // A passage that takes over 49 days counts as less, which is safe in a least time.
      costs.push(u32(min(exit.time, u32.max_value())))
    }
  }

  network =
    Network.from_edges(world.rooms.size, backward) else panic("a map has under 2^30 passages")

  // allow(slow-guard): it only loops over the one target
  paths = network.shortest_paths([Int(target)], costs)
  SideTable { items: List.filled_by(world.rooms.size, room => paths.cost(room) else unreachable) }
}

// Each checkpoint's time spreads to the rooms that she can walk to without entering another. The
// best goes first, so that no room is visited twice.
fn best_returns(world: World, atlas: Atlas, by_return_to: Times) -> Times {
  var checkpoints = List<RoomId>(), best = Times.filled(world.rooms, unreachable)
  for id: RoomId, _ in world.rooms {
    if by_return_to[id] < unreachable { checkpoints.push(id) }
  }

  for checkpoint in checkpoints.sorted_by(id => by_return_to[id]) {
    var pending: List<RoomId> = [checkpoint]
    while pending.pop() is some(room) {
      if best[room] < unreachable { continue }
      best[room] = by_return_to[checkpoint]
      for exit in atlas.exits[room] {
        if world.rooms[exit.to].reload is none { pending.push(exit.to) }
      }
    }
  }

  best
}

// Only the checkpoint that she has now can help. A return to one that she enters on the way would
// just go around in a circle.
pub fn Distances.from(self, room: RoomId, checkpoint: RoomId?) -> Int {
  if checkpoint is some(saved) { min(@on_foot[room], @by_return_to[saved]) } else { @on_foot[room] }
}

// For a later part of the run, where her checkpoint isn't known yet.
pub fn Distances.from_goal(self, goal: Goal) -> Int {
  min(@on_foot[goal.room], @by_return_from[goal.room])
}
