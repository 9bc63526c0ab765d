import ./map_file
import ./model { Sketch }
import ./random_maps { random_quest, random_sketch }
import ./search { search }

fn bound_of(world: World, waypoint_limit: Size) -> Bound? {
  var budget = Budget.new(1_000_000)
  Bound.new(world, Atlas.new(world), edit budget, waypoint_limit)
}

fn time_from_start(text: Str, waypoint_limit: Size = max_waypoints) -> Int? {
  world = map_file.parse(text)
  bound = try bound_of(world, waypoint_limit)
  bound.time_left(bound.at_start, world.start, none)
}

const keep = """
  room gate, shed, tower
  ability hook
  start gate
  passage gate <-> shed 10
  passage gate <-> tower 3 needs hook
  pickup hook in shed 1 gives hook
  objective flag in tower 2
  """

test "counts the trip for an ability that an objective depends on, and puts it first" {
  expect time_from_start(keep) == 26_000
  expect time_from_start("{keep}\nfinish gate") == 29_000
  expect time_from_start("{keep}\ncheckpoint gate reload 4") == 20_000
  expect time_from_start("{keep}\npickup spare in gate 0 gives hook") == 5_000
}

test "goals that aren't waypoints still count" {
  text = """
    room a, b, c
    start a
    passage a <-> b 5
    passage b <-> c 5
    objective x in a 1
    objective y in b 1
    objective z in c 1
    """
  expect time_from_start(text, waypoint_limit: 0) == 13_000
}

test "there's no bound if there's plainly no route" {
  expect time_from_start("{keep}\nroom moon\nfinish moon") is none
}

test "never says more than is really left, anywhere along a fastest route" {
  waypoint_limit = each(0, 1, 2, max_waypoints)
  for seed in 2_000..3_000 {
    sketch = random_sketch(seed)
    total = sketch.fastest_time() else continue
    world = map_file.parse(sketch.text())
    var budget = Budget.new(1_000_000)
    route = search(world, edit budget).route else panic("the model found a route")
    expect route.expected_time() == total

    bound = bound_of(world, waypoint_limit) else panic("the model found a route")
    var todo = bound.at_start
    var room = world.start
    var checkpoint = world.checkpoint_on_entering(room, none)
    expect bound.time_left(todo, room, checkpoint) is some(left) and left <= total
    for step in route.steps {
      match step.move {
        :walk(id) => room = world.passages[id].to
        :collect(id) => todo = bound.after_collecting(todo, id)
        :return_to(id) => room = id
      }

      checkpoint = world.checkpoint_on_entering(room, checkpoint)
      expect bound.time_left(todo, room, checkpoint) is some(left) and left <= total - step.target
    }
  }
}

// This is `is_never_too_high`, the condition that the search's proof rests on.
fn expect_never_too_high(sketch: Sketch, waypoint_limits: [Size]) {
  (world, times_left) = (map_file.parse(sketch.text()), sketch.times_left())
  if times_left.is_empty() { return }
  for limit in waypoint_limits {
    var budget = Budget.new(10_000_000)
    bound = Bound.new(world, Atlas.new(world), edit budget, limit) else panic("there's a route")
    for position, really_left in times_left {
      var todo = bound.at_start
      for id, is_collected in position.collected {
        if is_collected { todo = bound.after_collecting(todo, PickupId(id)) }
      }

      checkpoint = position.checkpoint.map(room => RoomId(room))
      expect bound.time_left(todo, RoomId(position.room), checkpoint) is some(left)
        and left <= really_left
    }
  }
}

test "never says more than is really left, wherever she can get to" {
  for seed in 7_000..9_000 {
    expect_never_too_high(random_sketch(seed), [0, 1, 2, 3, max_waypoints])
  }
}

test "never says more than is really left, on generated maps" (seed: u32) {
  expect_never_too_high(random_sketch(seed), [0, 2, max_waypoints])
}

test "never says more than is really left, with more goals than waypoints" {
  set_time_limit(120s)
  for seed in 0..16 {
    expect_never_too_high(random_quest(seed), [0, 5, max_waypoints])
  }
}
