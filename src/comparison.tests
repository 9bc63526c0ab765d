import ./map_file
import ./route_file

const yard = """
  room a
  trick zig 1/2
  trick hop 1/2
  trick solid 5/5
  trick dive 1/2
  start a
  finish a
  passage a -> a 1 trick hop
  passage a -> a 2 trick zig
  passage a -> a 1 trick solid
  passage a -> a 60
  pickup pear in a 1
  pickup apple in a 1
  pickup fig in a 3 trick dive
  """

fn differences_of(planned: Str, own: Str) -> Text {
  world = map_file.parse(yard)
  differences(world, route_file.parse(world, planned), route_file.parse(world, own))
}

test "her misses are totaled by trick, largest first, and ties go in the map's order" {
  route = "go to a way 1\ngo to a way 1\ngo to a way 2\ngo to a way 3\npick up fig"
  expect differences_of(route, route)
    == "\nYour misses cost: dive 0:03.000, zig 0:02.000, hop 0:02.000\n"
}

test "pickups that only one route collects are named in the map's order" {
  fruit = "pick up apple\npick up pear"
  expect differences_of(fruit, "") == "\nOnly the plan picks up: pear, apple\n"
  expect differences_of("pick up pear", fruit) == "\nOnly you pick up: apple\n"
}

test "a trick is used whether it's on a passage or a pickup, and even if she never misses it" {
  expect differences_of("pick up fig\ngo to a way 1\ngo to a way 2", "go to a way 3")
    == "\nOnly the plan picks up: fig\nOnly the plan uses: zig, hop, dive\nOnly you use: solid\n"
}

test "with nothing to list, her table is the end" {
  world = map_file.parse(yard)
  expect text(world, route_file.parse(world, ""), route_file.parse(world, "go to a way 4")) == """

    Your route is 1:00.000 slower
    Time: 1:00.000 expected, 1:00.000 with no misses

      Target     Takes  Move           Notes
    1:00.000  1:00.000  go to a way 4

    """
}
