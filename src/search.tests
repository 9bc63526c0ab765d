import random
import ./map_file
import ./random_maps { random_market, random_sketch, random_toll_road }

fn search_with(steps: Size, text: Str) -> Outcome {
  var budget = Budget.new(steps)
  search(map_file.parse(text), edit budget)
}

// Describes the fastest route by the rooms that it enters and the pickups that it collects.
fn fastest(text: Str) -> Text {
  world = map_file.parse(text)
  outcome = search_with(1_000_000, text)
  expect outcome.is_finished
  route = outcome.route else return "no route"
  names = route.moves().map(move => match move {
    :walk(id) => "{world.rooms[world.passages[id].to].name}"
    :collect(id) => "+{world.pickups[id].name}"
    :return_to(id) => "^{world.rooms[id].name}"
  })

  "{names.join(" ")} in {route.expected_time()}"
}

const corridor = """
  room left, mid, right
  start mid
  passage mid <-> left 1
  passage mid <-> right 5
  objective far in right 0
  objective near in left 0
  """

test "orders the objectives, and ends at the last unless there's a finish" {
  expect fastest(corridor) == "left +near mid right +far in 7000"
  expect fastest("{corridor}\nfinish left") == "right +far mid left +near in 11000"
}

test "fetches an ability only if its shortcut repays the detour" {
  text =
    "room a, b\nability dash\nstart a\nfinish b\npassage a -> b 10\npassage a -> b 2 needs dash"
  expect fastest("{text}\npickup boots in a 7 gives dash") == "+boots b in 9000"
  expect fastest("{text}\npickup boots in a 9 gives dash") == "b in 10000"
}

test "takes a trick only if her record makes it pay" {
  text = "room a, b\nstart a\nfinish b\npassage a -> b 10\npassage a -> b 4 trick clip"
  expect fastest("trick clip 1/2\n{text}") == "b in 8000"
  expect fastest("trick clip {each("1/3", "0/3")}\n{text}") == "b in 10000"
}

test "saves a bomb for the wall where it gains most, though that's slower at first" {
  text = """
    room a, b, c
    item bomb
    start a with bomb
    finish c
    passage a -> b 1 spends bomb
    passage a -> b 3
    passage b -> c 1 spends bomb
    passage b -> c 9
    """
  expect fastest(text) == "b c in 4000"
}

test "goes out of its way to set a checkpoint, and returns to it" {
  text = """
    room door, shrine, pit
    checkpoint shrine reload 2
    start door
    finish door
    passage door <-> shrine 1
    passage door <-> pit 20
    objective gem in pit 0
    """
  expect fastest(text) == "shrine door pit +gem ^shrine door in 25000"
}

test "walks the whole way to keep every bomb for the last door" {
  // The room before that door is reached in 1 + bombs ways, and the slowest of them is the best.
  bombs = each(3, 20, 70, 300)
  var text = "item bomb\nroom r0, end\nstart r0 with {bombs} bomb\nfinish end\n"
  for to in 1..=bombs {
    step = "passage r{to - 1} -> r{to}"
    text.add("room r{to}\n{step} 1 spends bomb\n{step} 2\n")
  }

  text.add("passage r{bombs} -> end 1 spends {bombs} bomb\npassage r{bombs} -> end {5 * bombs}")
  outcome = search_with(100_000_000, text)
  expect outcome.is_finished and outcome.route?.expected_time() == (2 * bombs + 1) * 1000
}

test "one key doesn't open two doors, however often she passes it" {
  text = """
    room a, b, c
    item key
    start a
    finish c
    pickup key in a 0 gives key
    passage a -> b 0 spends key
    passage b -> a 0
    passage b -> c 0 spends key
    """
  expect fastest(text) == "no route"
}

test "too small a budget is never finished, and a larger one only improves the route" {
  var was = Outcome { route: none, is_finished: false }, has_unproven_route = false
  for steps in 0..200 {
    now = search_with(steps, "{corridor}\nfinish left")
    if was.is_finished { expect now.is_finished }
    if was.route is some(route) {
      expect now.route is some(next) and next.expected_time() <= route.expected_time()
    }

    if now.is_finished { expect steps > 0 and now.route?.expected_time() == 11_000 }
    if now.route is not none and not now.is_finished { has_unproven_route = true }
    was = now
  }

  expect was.is_finished and has_unproven_route
}

test "finds the model's fastest time on random maps" {
  var with_route = 0, with_return = 0
  for seed in 0..2_000 {
    sketch = random_sketch(seed)
    outcome = search_with(10_000_000, sketch.text())
    expect outcome.is_finished
    expect (seed, outcome.route?.expected_time()) == (seed, sketch.fastest_time())

    route = outcome.route else continue
    with_route += 1
    if route.moves().any(move => move is :return_to(_)) { with_return += 1 }
  }

  // The maps are varied enough to be worth comparing.
  expect 800 < with_route < 1_600 and with_return > 100
}

test "finds the model's fastest time on maps that overfill the narrow sweeps" {
  for seed in 0..40 {
    for sketch in [random_toll_road(seed), random_market(seed)] {
      outcome = search_with(10_000_000, sketch.text())
      expect outcome.is_finished
      expect (seed, outcome.route?.expected_time()) == (seed, sketch.fastest_time())
    }
  }
}

test "whatever the budget, only the fastest time is called finished" (seed: u32, steps: u8) {
  sketch = random_sketch(seed)
  outcome = search_with(Int(steps) * 4, sketch.text())
  if outcome.is_finished {
    expect outcome.route?.expected_time() == sketch.fastest_time()
  }
}

test "a tempting way with no way back doesn't keep it from finding a route" {
  // The trinkets past the drop are quick to collect in any order, and so fill every narrow sweep.
  var text = """
    room top, cellar, far
    ability rope
    start top
    passage top -> cellar 0
    passage cellar -> top 0 needs rope
    passage top <-> far 60
    pickup rope in far 0 gives rope
    pickup spare-rope in far 0 gives rope
    objective roof in top 0 needs rope
    item coin
    """
  for trinket in 0..30 {
    text.add("\npickup trinket-{trinket} in cellar 0 gives coin")
  }

  expect search_with(20_000, text).route?.expected_time() == 120_000
}

test "a long game with a toll gets a route that's as fast as taking every coin" {
  set_time_limit(120s)
  var text = "item coin\nroom r0\nstart r0\n"
  for level in 0..60 {
    text.add("room r{level + 1}\npassage r{level} -> r{level + 1} 30\n")
    for time in 1..=10 {
      text.add("pickup c{level}-{time} in r{level} {time} gives coin\n")
    }
  }

  toll = each(1, 60, 300, 420, 599, 600)
  outcome = search_with(3_000_000, "{text}objective gate in r60 5 spends {toll} coin")
  expect outcome.route is some(route) and route.expected_time() <= 5_105_000
}

// Returns a map of one-way levels, and the time that it takes to collect everything on it. Coins
// may take longer than a level, or be in side rooms or in pits with no way out. Some doors and the
// last objective take most of the coins so far, and the lines are in any order.
fn long_game(seed: Int) -> (Text, Int) {
  var rng = random.new(seed), rooms = List<Text>(), lines = List<Text>(), purse = 0, seconds = 5
  (levels, slowest) = (20 + rng.below(30), 5 + rng.below(80))
  for level in 0..levels {
    rooms += ["r{level}", "side{level}", "pit{level}"]
    (to_side, to_next) = (rng.below(60), rng.below(40))
    lines.push("passage r{level} <-> side{level} {to_side}")
    lines.push("passage r{level} -> pit{level} 0\npickup bait{level} in pit{level} 0 gives coin")
    for coin in 0..1 + rng.below(8) {
      (room, time, pile) = (["r", "side"][rng.below(2)], rng.below(slowest), 1 + rng.below(3))
      lines.push("pickup c{level}-{coin} in {room}{level} {time} gives {pile} coin")
      purse += pile
      seconds += time
    }

    toll = if rng.chance(0.1) { purse - rng.below(purse / 3 + 1) } else { 0 }
    clause = if toll > 0 { "spends {toll} coin" } else { "" }
    lines.push("passage r{level} -> r{level + 1} {to_next} {clause}")
    purse -= toll
    seconds += 2 * to_side + to_next
  }

  verb = ["needs", "spends"][rng.below(2)]
  lines.push("pickup last in r{levels} 0 gives coin")
  lines.push("objective gate in r{levels} 5 {verb} {purse + 1 - rng.below(purse / 3 + 1)} coin")
  rng.shuffle(edit rooms)
  rng.shuffle(edit lines)
  ("item coin\nroom r{levels}, {rooms.join(", ")}\nstart r0\n{lines.join("\n")}", seconds * 1000)
}

test "if collecting everything level by level is a route, one that's as fast is found" {
  set_time_limit(120s)
  for seed in 0..12 {
    (text, time) = long_game(seed)
    found = search_with(2_000_000, text).route?.expected_time()
    expect (seed, found is some(taken) and taken <= time) == (seed, true)
  }
}
