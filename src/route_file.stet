// Reads and writes a route, with a move on each line. README.md describes the format.
import ./legality { is_legal }
import ./optimality { time_taken }
import ./refusals
import ./report
import ./route { Route, is_timed_right, replay }
import ./runner { Runner }
import ./ways { Ways, quickest }
import ./words { Mistake, Words }
import ./world { Move, PassageId, PickupId, RoomId, World }

// The line is none if the route stops short.
pub data BadRoute { line: Int?, message: Text }

// Plays each line as it's read, since the passage that a line means depends on the moves before it.
pub fn parse(world: World, text: Str) -> Route {
  claim if succeeds {
    is_legal(world, result.moves()) and every step in result.steps { is_timed_right(world, step) }
  }

  claim if succeeds { result.expected_time() == time_taken(world, result.moves()) }

  reader = Reader.new(world)
  var runner = Runner.at_start(world)
  var objectives_left = world.pickups.count(pickup => pickup.is_objective)
  for index, line in text.trim_prefix("\u{feff}").lines() {
    var words = Words.new(line)
    if words.peek() is none { continue }
    if world.finish is none and objectives_left == 0 {
      message = "the run ended at your last objective, since the map has no finish"
      fail BadRoute { line: index + 1, message }
    }

    move = reader.read_move(runner, edit words) catch e {
      fail BadRoute { line: index + 1, message: e.message }
    }

    if not runner.play(world, move) {
      fail BadRoute { line: index + 1, message: refusals.of_move(world, runner, move) }
    }

    if move is :collect(id) and world.pickups[id].is_objective { objectives_left -= 1 }
  }

  replay(world, runner.moves)
    else fail BadRoute { line: none, message: refusals.of_stopping(world, runner) }
}

// The text may replace the only copy of her route, so it's read back before it's returned.
pub fn write(world: World, route: Route) -> Text {
  claim if succeeds {
    parse(world, result) returns read_back and read_back == route
  }

  ways = Ways.new(world)
  text = route.steps.map(step => "{move_line(world, ways, step.move)}\n").join("")
  read_back = parse(world, text) catch _ { panic("a planned route is one that she could give") }
  if read_back != route { panic("a saved route reads back as it was") }
  text
}

fn move_line(world: World, ways: Ways, move: Move) -> Text {
  if move is :walk(id) and ways.beside(world, id).size > 1 {
    return report.numbered_walk_text(world, ways, id)
  }

  report.move_text(world, move)
}

// The line is blank, a comment, or has the form of a move, whatever names it uses.
pub fn is_route_line(line: [u8]) -> Bool {
  var words = Words.new(line.utf8() else return false)
  if words.peek() is none { return true }
  skip_move(edit words) catch _ { return false }
  words.peek() is none
}

fn skip_move(edit words: Words) {
  verb = read_verb(edit words)
  _ = words.name("room or pickup")
  if verb is :walk { _ = read_way(edit words) }
}

type Verb = walk | collect | return_to

fn read_verb(edit words: Words) -> Verb {
  if words.skip("go") {
    words.keyword("to")
    :walk
  } else if words.skip("pick") {
    words.keyword("up")
    :collect
  } else if words.skip("OBJECTIVE") or words.skip("objective") {
    :collect
  } else if words.skip("RETURN") or words.skip("return") {
    words.keyword("to")
    :return_to
  } else {
    fail words.unexpected(`"go to", "pick up", "OBJECTIVE" or "RETURN to"`)
  }
}

fn read_way(edit words: Words) -> Int? {
  if words.skip("way") { words.count() } else { none }
}

type Reader {
  world: read World,
  ways: Ways,
  rooms: Map<Text, RoomId>,
  pickups: Map<Text, PickupId>,
}

fn Reader.new(world: World) -> Reader {
  var rooms = Map<Text, RoomId>(), pickups = Map<Text, PickupId>()
  for id: RoomId, room in world.rooms { rooms.put(room.name, id) }
  for id: PickupId, pickup in world.pickups { pickups.put(pickup.name, id) }
  Reader { world, ways: Ways.new(world), rooms, pickups }
}

fn Reader.read_move(self, runner: Runner, edit words: Words) -> Move {
  move: Move = match read_verb(edit words) {
    :walk => {
      room = @room(edit words)
      number = read_way(edit words)
      words.end()
      :walk(@way_to(room, number, runner))
    }
    :collect => :collect(@pickup(edit words))
    :return_to => :return_to(@room(edit words))
  }

  words.end()
  move
}

// Returns the way with this number, even if she can't use it, or else the quickest that she can.
fn Reader.way_to(self, room: RoomId, number: Int?, runner: Runner) -> PassageId {
  ways = @ways.between(runner.room, room)
  if number is some(nth) {
    return ways.get(nth - 1)
      else fail Mistake { message: refusals.of_missing_way(@world, runner, room, ways.size) }
  }

  quickest(@world, runner, ways)
    else fail Mistake { message: refusals.of_every_way(@world, runner, room, ways) }
}

fn Reader.room(self, edit words: Words) -> RoomId {
  name = words.name("room")
  @rooms.get(name) else fail Mistake { message: "the map has no room \"{name}\"" }
}

fn Reader.pickup(self, edit words: Words) -> PickupId {
  name = words.name("pickup or objective")
  @pickups.get(name) else fail Mistake { message: "the map has no pickup or objective \"{name}\"" }
}
