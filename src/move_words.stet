// The words for a move, as the Move column and a route file both have them.
//
// A plain "go to ROOM" means the quickest way that she can use just then. A table and a file add
// "way N" by different rules, since they have to read back in different settings.
import ./runner { Runner }
import ./ways { Ways, quickest }
import ./words { Words }
import ./world { Move, PassageId, World }

// A table is read during a run, and only has to hold for this map and this --without. So it numbers
// a way just where the plain words would mean another, with the runner as she is before the move.
pub fn for_table(world: World, ways: Ways, runner: Runner, move: Move) -> Text {
  if move is :walk(id) and quickest(world, runner, ways.beside(world, id)) != id {
    return numbered(world, ways, id)
  }

  plain(world, move)
}

// A file is kept for days when her records or her --without make another way the quickest. So it
// numbers a way wherever there's a choice.
pub fn for_file(world: World, ways: Ways, move: Move) -> Text {
  if move is :walk(id) and ways.beside(world, id).size > 1 { return numbered(world, ways, id) }
  plain(world, move)
}

fn plain(world: World, move: Move) -> Text {
  match move {
    :walk(id) => "go to {world.rooms[world.passages[id].to].name}"
    :collect(id) if world.pickups[id].is_objective => "OBJECTIVE {world.pickups[id].name}"
    :collect(id) => "pick up {world.pickups[id].name}"
    :return_to(id) => "RETURN to {world.rooms[id].name}"
  }
}

fn numbered(world: World, ways: Ways, id: PassageId) -> Text {
  at = ways.beside(world, id).find(id) else panic("a repeat gains nothing, so no route has one")
  "{plain(world, :walk(id))} way {at + 1}"
}

// `object` is the kind of thing that's named after the verb.
pub table Verb | object: Str {
  walk         | "room"
  collect      | "pickup or objective"
  return_to    | "room"
}

// Reads a whole line as a move, and returns what `look_up` makes of its verb and name, and any
// number after "way". The name is looked up at once, so that the first mistake is the one reported.
pub fn read_line<T: Owned, E>(edit words: Words, look_up: fn(Verb, Str) -> T fails E) -> (T, Int?) {
  verb = read_verb(edit words)
  meaning = look_up(verb, words.name(verb.object))
  way: Int? = if verb is :walk and words.skip("way") { words.count() } else { none }
  words.end()
  (meaning, way)
}

fn read_verb(edit words: Words) -> Verb {
  if words.skip("go") {
    words.keyword("to")
    :walk
  } else if words.skip("pick") {
    words.keyword("up")
    :collect
  } else if words.skip("OBJECTIVE") or words.skip("objective") {
    :collect
  } else if words.skip("RETURN") or words.skip("return") {
    words.keyword("to")
    :return_to
  } else {
    fail words.unexpected(`"go to", "pick up", "OBJECTIVE" or "RETURN to"`)
  }
}
