import ./map_file

const declarations = """
  room a, b
  ability dash
  item bomb
  trick hop 1/4
  trick clip 0/4
  start a with bomb
  finish b
  """

fn ways_between(from: Int, to: Int, passages: Str) -> List<Int> {
  ways = Ways.new(map_file.parse("{declarations}\n{passages}"))
  ways.between(RoomId(from), RoomId(to)).map(id => Int(id))
}

test "ways are in the map's order, however they're written and whether or not she can use them" {
  passages = "passage a -> b 9 trick clip\npassage b -> a 1\npassage b <-> a 5\npassage a -> b 1"
  expect ways_between(0, 1, passages) == [0, 3, 4]
  expect ways_between(1, 0, passages) == [1, 2]
  expect ways_between(0, 0, passages) == []
}

test "a two-way passage from a room to itself is one way" {
  expect ways_between(0, 0, "passage a <-> a 1\npassage a -> a 1") == [0, 2]
}

// Returns the position of the one that she'd take, of passages from a to b on these terms.
fn choice(terms: [Text]) -> Int? {
  world = map_file.parse(declarations + terms.map(each => "\npassage a -> b {each}").join(""))
  ways = Ways.new(world)
  quickest(world, Runner.at_start(world), ways.between(RoomId(0), RoomId(1))).map(id => Int(id))
}

test "the quickest way counts its retries, and is the first on a tie" {
  expect choice(["5", "1 trick hop miss 1"]) == 1
  expect choice(["1 trick hop miss 2", "5"]) == 1
  expect choice(["9", "1 trick hop miss 1", "4"]) == 1
  expect choice(["9", "4", "1 trick hop miss 1"]) == 1
}

test "the quickest way is one that she can use just then" {
  closed = each("1 needs dash", "1 spends 2 bomb", "1 trick clip miss 0")
  expect choice([closed, "3", "2 spends bomb"]) == 2
  expect choice([closed]) is none
}
