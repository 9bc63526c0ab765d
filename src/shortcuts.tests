import ./map_file
import ./mastery { with_mastered }
import ./search { search }

const corridor = """
  room a, b, c, d, side
  ability dash
  item bomb
  trick t 0/5
  start a with bomb
  passage a -> b 100
  passage b -> c 100
  passage c -> d 100
  objective gem in d 0
  """

// Returns the seconds that the trick's shortcuts save on the fastest route, with these lines added.
fn saving(lines: [Text], steps: Size = 10_000) -> Int {
  world = map_file.parse("{corridor}\n{lines.join("\n")}")
  var plenty = Budget.new(1_000_000), budget = Budget.new(steps), shortcuts = Shortcuts.new(world)
  today = search(world, edit plenty).route else panic("the map has a route")
  shortcuts.add_along(world, today, edit budget)
  mastered = with_mastered(copy world, TrickId(0))
  route = shortcuts.route_with(mastered, TrickId(0), today.moves(), edit budget) else return 0
  (today.expected_time() - route.expected_time()) / 1000
}

test "a shortcut can skip several rooms, or go through one that's off the route" {
  expect saving(["passage a -> d 1 trick t"]) == 299
  expect saving(["passage a -> side 1 trick t", "passage side -> c 2"]) == 197
  expect saving(["passage b -> side 2", "passage side -> d 1 trick t"]) == 197
}

test "a trick's shortcuts add up, unless they overlap" {
  (first, last) = ("passage a -> b 40 trick t", "passage c -> d 40 trick t")
  expect saving([first, last]) == 120
  expect saving([first, last, "passage a -> d 200 trick t"]) == 120
  expect saving([first, last, "passage a -> d 100 trick t"]) == 200
}

test "a shortcut that she isn't equipped for doesn't hide one that she is" {
  plain = "passage a -> b 40 trick t"
  expect saving([plain, "passage a -> b 1 trick t needs dash"]) == 60
  expect saving([plain, "passage a -> b 1 trick t spends bomb"]) == 99
  expect saving([
    plain,
    "passage a -> b 1 trick t spends bomb",
    "objective wall in d 0 spends bomb",
  ]) == 60
}

test "a shortcut doesn't skip an objective, or a checkpoint that she returns to" {
  ways: List<Text> = ["passage a -> d 1 trick t", "passage b -> d 1 trick t"]
  expect saving(ways + ["checkpoint b reload 1"]) == 299
  expect saving(ways + ["checkpoint b reload 1", "finish b"]) == 199
  expect saving(ways + ["objective coin in b 0"]) == 199
}

test "a shortcut can begin partway around a loop to a checkpoint" {
  around: List<Text> = [
    "room far",
    "checkpoint side reload 1",
    "finish side",
    "passage b -> side 10",
    "passage side -> far 10",
    "passage far -> b 10",
  ]
  expect saving(around + ["passage side -> d 1 trick t"]) == 219
}

test "with no steps, it finds none" { expect saving(["passage a -> d 1 trick t"], steps: 0) == 0 }
