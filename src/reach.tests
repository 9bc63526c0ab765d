import ./map_file
import ./random_maps { random_quest, random_sketch }
import ./world { Terms }

const dungeon = """
  room gate, hall, crypt, attic
  item key
  trick climb 0/4
  start gate
  finish crypt
  passage gate -> crypt 1 spends 2 key
  passage gate -> hall 1 spends key
  passage gate -> attic 1 trick climb
  pickup first in gate 1 gives key
  objective second in hall 1 gives key
  """

test "each find opens what was blocked, and nothing is spent" {
  world = map_file.parse(dungeon)
  reach = Reach.new(world, Atlas.new(world))
  expect reach.rooms.items == [true, true, true, false]
  expect reach.passages.items == [true, true, false]
  expect reach.has_everything(world)
}

test "without a pickup, she misses all that it leads to" {
  world = map_file.parse(dungeon)
  reach = Reach.new(world, Atlas.new(world), skipped: PickupId(0))
  expect reach.missing_objectives(world) == [PickupId(1)]
  expect reach.missing_finish(world) == RoomId(2)
  expect not reach.has_everything(world)
}

// Tries every passage and pickup over and over, until none of them adds anything.
fn slow_reach(world: World, skipped: PickupId?) -> (List<Bool>, List<Bool>, List<Bool>) {
  var rooms = world.rooms.map(_ => false), inventory = Inventory.at_start(world)
  var passages = world.passages.map(_ => false), pickups = world.pickups.map(_ => false)
  rooms[Int(world.start)] = true
  for _ in 0..world.size() {
    for id, passage in world.passages {
      if not rooms[Int(passage.from)] or not can_do(world, inventory, passage.terms) { continue }
      passages[id] = true
      rooms[Int(passage.to)] = true
    }

    for id, pickup in world.pickups {
      if pickups[id] or skipped == PickupId(id) { continue }
      if not rooms[Int(pickup.room)] or not can_do(world, inventory, pickup.terms) { continue }
      pickups[id] = true
      inventory.add(world, pickup.gives)
    }
  }

  (rooms, passages, pickups)
}

fn can_do(world: World, inventory: Inventory, terms: Terms) -> Bool {
  world.retry_time(terms) is not none
    and (terms.needs + terms.spends).all(amount => inventory.count(amount.item) >= amount.count)
}

test "reaches just what trying everything again and again would, on random maps" {
  for seed in 0..1_000 {
    sketch = if seed < 20 { random_quest(seed) } else { random_sketch(seed) }
    world = map_file.parse(sketch.text())
    for id in 0..=world.pickups.size {
      skipped = if id < world.pickups.size { some(PickupId(id)) } else { none }
      reach = Reach.new(world, Atlas.new(world), skipped)
      expect (reach.rooms.items, reach.passages.items, reach.pickups.items)
        == slow_reach(world, skipped)
    }
  }
}
