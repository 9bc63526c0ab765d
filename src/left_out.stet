// Leaves tricks out of a map, for a race or a category that doesn't allow them.
import ./world { Trick, World }

pub data NoSuchTrick { name: Text }

// It's the map, with just the named tricks left out and nothing else changed.
pub spec fn is_without(world: World, map: World, names: [Text]) -> Bool {
  world == World { ..map, tricks: world.tricks }
    and world.tricks.size == map.tricks.size
    and every id, trick in map.tricks {
      world.tricks[id] == Trick { ..trick, is_left_out: names.has(trick.name) }
    }
}

// The passages and pickups that take these tricks stay on the map, closed to her, so that the ways
// between two rooms keep their numbers.
pub fn leave_out(take world: World, names: [Text]) -> World {
  claim fails == any name in names {
    every trick in (old world).tricks { trick.name != name }
  }

  claim if succeeds { is_without(result, old world, names) }

  declared = Set.of(world.tricks.map(trick => trick.name))
  if names.first_where(name => not declared.has(name)) is some(name) { fail NoSuchTrick { name } }

  named = Set.of(names)
  world.tricks = world.tricks.map(trick => Trick { ..trick, is_left_out: named.has(trick.name) })
  world
}
