import ./map_file

const yard = """
  room a
  ability dash
  trick hop 1/2
  trick clip 0/2
  trick solid 2/2
  start a
  finish a
  """

fn flags(names: [Text]) -> List<Bool> {
  leave_out(map_file.parse(yard), names).tricks.map(trick => trick.is_left_out)
}

test "just the named tricks are left out, whatever her record and however often they're named" {
  expect flags(["hop"]) == [true, false, false]
  expect flags(["solid", "clip", "solid"]) == [false, true, true]
}

test "with no names, the map is as it was read" {
  world = map_file.parse(yard)
  expect leave_out(world, []) == world
}

test "the first name that isn't a trick is refused" {
  name = each("dash", "a", "Hop", "hop,clip", "")
  expect flags(["hop", name, "other"]) fails NoSuchTrick { name: refused } and refused == name
}
