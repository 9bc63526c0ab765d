// Leaves tricks out of a map, for a race or a category that doesn't allow them.
import ./world { Trick, World }

pub data NoSuchTrick { name: Text }

// The passages and pickups that take these tricks stay on the map, closed to her, so that the ways
// between two rooms keep their numbers.
pub fn leave_out(take world: World, names: [Text]) -> World {
  declared = Set.of(world.tricks.map(trick => trick.name))
  if names.first_where(name => not declared.has(name)) is some(name) { fail NoSuchTrick { name } }

  named = Set.of(names)
  world.tricks = world.tricks.map(trick => Trick { ..trick, is_left_out: named.has(trick.name) })
  world
}
