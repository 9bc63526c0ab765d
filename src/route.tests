import ./map_file
import ./world { PassageId, PickupId, RoomId }

const ledge = """
  room floor, ledge
  checkpoint floor reload 3
  trick hop 1/3
  start floor
  finish floor
  passage floor -> ledge 2 trick hop miss 1.5
  objective gem in ledge 0.25
  """

const climb: Move = :walk(PassageId(0))
const grab: Move = :collect(PickupId(0))
const warp: Move = :return_to(RoomId(0))

test "each target is the time so far, with retries and reloads" {
  route = replay(map_file.parse(ledge), [climb, grab, warp]) else panic("that's legal")
  expect route.steps == [
    Step { move: climb, clean_time: 2_000, retry_time: 3_000, target: 5_000 },
    Step { move: grab, clean_time: 250, retry_time: 0, target: 5_250 },
    Step { move: warp, clean_time: 3_000, retry_time: 0, target: 8_250 },
  ]
  expect route.expected_time() == 8_250 and route.clean_time() == 5_250
}

test "moves that break a rule or stop short aren't a route" {
  world = map_file.parse(ledge)
  expect replay(world, [climb, grab, grab, warp]) is none
  expect replay(world, [climb, grab]) is none
  expect replay(world, [climb, warp]) is none
}

test "a run that starts at its finish takes no time" {
  world = map_file.parse("room a\nstart a\nfinish a")
  expect replay(world, []) is some(route) and route.expected_time() == 0
}

test "a time that's too long to count is a failure, and doesn't overflow" {
  world =
    map_file.parse("room a\ntrick t 1/1000000\nstart a\nfinish a\npassage a -> a 24:00:00 trick t")
  expect replay(world, List.filled(12_000, climb)) fails TooLong {}
}
