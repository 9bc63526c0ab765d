import ./map_file

const dungeon = """
  room gate, hall, crypt, attic
  item key
  trick climb 0/4
  start gate
  finish crypt
  passage gate -> crypt 1 spends 2 key
  passage gate -> hall 1 spends key
  passage gate -> attic 1 trick climb
  pickup first in gate 1 gives key
  objective second in hall 1 gives key
  """

test "each find opens what was blocked, and nothing is spent" {
  world = map_file.parse(dungeon)
  reach = Reach.new(world, Atlas.new(world))
  expect reach.rooms.items == [true, true, true, false]
  expect reach.passages.items == [true, true, false]
  expect reach.has_everything(world)
}

test "without a pickup, she misses all that it leads to" {
  world = map_file.parse(dungeon)
  reach = Reach.new(world, Atlas.new(world), without: PickupId(0))
  expect reach.missing_objectives(world) == [PickupId(1)]
  expect reach.missing_finish(world) == RoomId(2)
  expect not reach.has_everything(world)
}
