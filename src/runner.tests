import ./map_file
import ./world { PassageId, PickupId }

const tower = """
  room yard, hall, roof
  checkpoint hall reload 2
  ability hook
  item bomb
  trick leap 0/5
  start yard
  finish hall
  passage yard -> hall 1
  passage hall -> roof 1 needs hook
  passage hall -> hall 1 spends bomb
  passage hall -> roof 1 trick leap
  pickup chest in hall 1 gives hook, bomb
  objective flag in roof 1
  pickup trade in hall 1 spends bomb gives 2 bomb
  """

table Action | move: Move {
  enter      | :walk(PassageId(0))
  climb      | :walk(PassageId(1))
  blast      | :walk(PassageId(2))
  leap       | :walk(PassageId(3))
  chest      | :collect(PickupId(0))
  flag       | :collect(PickupId(1))
  trade      | :collect(PickupId(2))
  to_hall    | :return_to(RoomId(1))
  to_yard    | :return_to(RoomId(0))
}

type Ending = refused(Action) | unfinished | done

fn play(actions: [Action]) -> Ending {
  world = map_file.parse(tower) catch _ { panic("the tower is a map") }
  var runner = Runner.at_start(world)
  for action in actions {
    if not runner.play(world, action.move) { return :refused(action) }
  }

  if runner.is_done(world) { :done } else { :unfinished }
}

test "a run is done with every objective, at the finish" {
  expect play([:enter, :chest, :climb, :flag, :to_hall]) == :done
  expect play([:enter, :chest, :climb, :flag]) == :unfinished
  expect play([:enter]) == :unfinished
}

test "a move begins where she is" {
  expect play([:chest]) == :refused(:chest)
  expect play([:enter, :enter]) == :refused(:enter)
}

test "she has to hold what a move needs or spends" {
  expect play([:enter, :climb]) == :refused(:climb)
  expect play([:enter, :chest, :blast]) == :unfinished
  expect play([:enter, :chest, :blast, :blast]) == :refused(:blast)
  expect play([:enter, :trade]) == :refused(:trade)
}

test "a pickup is gone once it's collected, even after a return" {
  expect play([:enter, :chest, :to_hall, :chest]) == :refused(:chest)
}

test "she can only return to the last checkpoint that she entered" {
  expect play([:to_hall]) == :refused(:to_hall)
  expect play([:enter, :to_yard]) == :refused(:to_yard)
}

test "a trick that she has never landed is no way through" {
  expect play([:enter, :leap]) == :refused(:leap)
}
