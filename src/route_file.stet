// Reads and writes a route, with a move on each line. README.md describes the format.
import ./legality { is_legal }
import ./move_words { Verb }
import ./optimality { time_taken }
import ./refusals
import ./route { Route, is_timed_right, replay }
import ./runner { Runner }
import ./ways { Ways, quickest }
import ./words { Mistake, Words }
import ./world { Move, PassageId, PickupId, RoomId, World }

// The line is none if the route stops short.
pub data BadRoute { line: Int?, message: Text }

// Plays each line as it's read, since the passage that a line means depends on the moves before it.
pub fn parse(world: World, text: Str) -> Route {
  claim if succeeds {
    is_legal(world, result.moves()) and every step in result.steps { is_timed_right(world, step) }
  }

  claim if succeeds { result.expected_time() == time_taken(world, result.moves()) }

  reader = Reader.new(world)
  var runner = Runner.at_start(world)
  var objectives_left = world.pickups.count(pickup => pickup.is_objective)
  for index, line in text.trim_prefix("\u{feff}").lines() {
    var words = Words.new(line)
    if words.peek() is none { continue }
    if world.finish is none and objectives_left == 0 {
      message = "the run ended at your last objective, since the map has no finish"
      fail BadRoute { line: index + 1, message }
    }

    move = reader.read_move(runner, edit words) catch e {
      fail BadRoute { line: index + 1, message: e.message }
    }

    if not runner.play(world, move) {
      fail BadRoute { line: index + 1, message: refusals.of_move(world, runner, move) }
    }

    if move is :collect(id) and world.pickups[id].is_objective { objectives_left -= 1 }
  }

  replay(world, runner.moves)
    else fail BadRoute { line: none, message: refusals.of_stopping(world, runner) }
}

// The text may replace the only copy of her route, so it's read back before it's returned.
pub fn write(world: World, route: Route) -> Text {
  claim if succeeds {
    parse(world, result) returns read_back and read_back == route
  }

  ways = Ways.new(world)
  text = route.steps.map(step => "{move_words.for_file(world, ways, step.move)}\n").join("")
  read_back = parse(world, text) catch _ { panic("a planned route is one that she could give") }
  if read_back != route { panic("a saved route reads back as it was") }
  text
}

// The line is blank, a comment, or has the form of a move, whatever names it uses.
pub fn is_route_line(line: [u8]) -> Bool {
  var words = Words.new(line.utf8() else return false)
  if words.peek() is none { return true }
  _ = move_words.read_line(edit words, (verb, _) => verb) catch _ { return false }
  true
}

type Reader {
  world: read World,
  ways: Ways,
  rooms: Map<Text, RoomId>,
  pickups: Map<Text, PickupId>,
}

fn Reader.new(world: World) -> Reader {
  var rooms = Map<Text, RoomId>(), pickups = Map<Text, PickupId>()
  for id: RoomId, room in world.rooms { rooms.put(room.name, id) }
  for id: PickupId, pickup in world.pickups { pickups.put(pickup.name, id) }
  Reader { world, ways: Ways.new(world), rooms, pickups }
}

// What a line's verb and name stand for. A walk only names a room, so its way is still to choose.
type Meaning = walk_to(RoomId) | move(Move)

fn Reader.read_move(self, runner: Runner, edit words: Words) -> Move {
  (meaning, way) = move_words.read_line(edit words, (verb, name) => @look_up(verb, name))
  match meaning {
    :walk_to(room) => :walk(@way_to(room, way, runner))
    :move(move) => move
  }
}

fn Reader.look_up(self, verb: Verb, name: Str) -> Meaning {
  match verb {
    :walk => :walk_to(@room(name))
    :collect => :move(:collect(@pickup(name)))
    :return_to => :move(:return_to(@room(name)))
  }
}

// Returns the way with this number, even if she can't use it, or else the quickest that she can.
fn Reader.way_to(self, room: RoomId, number: Int?, runner: Runner) -> PassageId {
  ways = @ways.between(runner.room, room)
  if number is some(nth) {
    return ways.get(nth - 1)
      else fail Mistake { message: refusals.of_missing_way(@world, runner, room, ways.size) }
  }

  quickest(@world, runner, ways)
    else fail Mistake { message: refusals.of_every_way(@world, runner, room, ways) }
}

fn Reader.room(self, name: Str) -> RoomId {
  @rooms.get(name) else fail Mistake { message: "the map has no room \"{name}\"" }
}

fn Reader.pickup(self, name: Str) -> PickupId {
  @pickups.get(name) else fail Mistake { message: "the map has no pickup or objective \"{name}\"" }
}
