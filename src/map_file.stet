// Reads the text of a map. README.md describes the format.
import ./times { Millis }
import ./words { Mistake, Words }
import ./world {
  Amount, Count, Item, ItemId, Passage, Pickup, Risk, Room, RoomId, Terms, Trick, TrickId, World,
}

// The line is none if the mistake is in the map as a whole.
pub data BadMap { line: Int?, message: Text }

pub fn parse(text: Str) -> World {
  var reader = Reader {}
  for index, line in text.trim_prefix("\u{feff}").lines() {
    var words = Words.new(line)
    if words.peek() is none { continue }
    reader.read_line(edit words) catch e { fail BadMap { line: index + 1, message: e.message } }
  }

  if not reader.has_start {
    fail BadMap { line: none, message: "the map has no \"start\" line" }
  }

  if reader.world.finish is none and not reader.world.pickups.any(pickup => pickup.is_objective) {
    fail BadMap { line: none, message: "the map has no \"objective\" or \"finish\" line" }
  }

  reader.world
}

// The names of one kind of thing, each with its position in the World's list of them.
type Names { kind: Text, positions: Map<Text, Size> = Map() }

fn Names.declare(edit self, edit words: Words) -> Text {
  name = words.name(@kind)
  if @positions.has(name) {
    fail Mistake { message: "the {@kind} \"{name}\" is declared twice" }
  }

  @positions.put(name, @positions.size)
  name
}

fn Names.look_up(self, edit words: Words) -> Size {
  name = words.name(@kind)
  @positions.get(name)
    else fail Mistake { message: "the {@kind} \"{name}\" isn't declared above this line" }
}

type Reader {
  world: World = World {},
  has_start: Bool = false,
  room_names: Names = Names { kind: "room" },
  item_names: Names = Names { kind: "item or ability" },
  trick_names: Names = Names { kind: "trick" },
  pickup_names: Names = Names { kind: "pickup or objective" },
}

type Keyword =
  | room
  | checkpoint
  | ability
  | item
  | trick
  | start
  | finish
  | passage
  | pickup
  | objective

fn Reader.read_line(edit self, edit words: Words) {
  keyword = Keyword.all.first_where(each => words.peek() == each.name)
    else fail words.unexpected("one of {Keyword.all.map(each => each.name).join(", ")}")
  words.keyword(keyword.name)

  match keyword {
    :room => @read_rooms(edit words)
    :checkpoint => @read_checkpoint(edit words)
    :ability => @read_abilities(edit words)
    :item => @read_item(edit words)
    :trick =>
      @world.tricks.push(Trick { name: @trick_names.declare(edit words), rate: words.rate() })
    :start => @read_start(edit words)
    :finish => @read_finish(edit words)
    :passage => @read_passage(edit words)
    :pickup => @read_pickup(edit words, is_objective: false)
    :objective => @read_pickup(edit words, is_objective: true)
  }

  words.end()
}

fn Reader.read_rooms(edit self, edit words: Words) {
  loop {
    @world.rooms.push(Room { name: @room_names.declare(edit words) })
    if not words.skip(",") { break }
  }
}

fn Reader.read_checkpoint(edit self, edit words: Words) {
  id = @room(edit words)
  edit room = @world.rooms[id]
  if room.reload is not none {
    fail Mistake { message: "\"{room.name}\" is already a checkpoint" }
  }

  words.keyword("reload")
  room.reload = words.time()
}

fn Reader.read_abilities(edit self, edit words: Words) {
  loop {
    @world.items.push(Item { name: @declare_item(edit words), capacity: 1, is_ability: true })
    if not words.skip(",") { break }
  }
}

fn Reader.read_item(edit self, edit words: Words) {
  name = @declare_item(edit words)
  capacity: Count? = if words.skip("max") { words.count() } else { none }
  @world.items.push(Item { name, capacity, is_ability: false })
}

// A number before an item is its count, so it can't also be a name.
fn Reader.declare_item(edit self, edit words: Words) -> Text {
  if words.is_at_number() { fail words.unexpected("a name that isn't a number") }
  @item_names.declare(edit words)
}

fn Reader.read_start(edit self, edit words: Words) {
  if @has_start { fail Mistake { message: "the map already has a start" } }
  @has_start = true
  @world.start = @room(edit words)
  if words.skip("with") { @world.starts_with = @amounts(edit words) }
}

fn Reader.read_finish(edit self, edit words: Words) {
  if @world.finish is not none { fail Mistake { message: "the map already has a finish" } }
  @world.finish = @room(edit words)
}

fn Reader.read_passage(edit self, edit words: Words) {
  from = @room(edit words)
  is_two_way = words.skip("<->")
  if not is_two_way and not words.skip("->") { fail words.unexpected("-> or <->") }
  to = @room(edit words)
  Clauses { terms, gives } = @clauses(edit words)
  if not gives.is_empty() {
    fail Mistake { message: "a passage can't give anything, so put a pickup in its room" }
  }

  @world.passages.push(Passage { from, to, terms })
  if is_two_way {
    @world.passages.push(Passage { from: to, to: from, terms, is_repeat: from == to })
  }
}

fn Reader.read_pickup(edit self, edit words: Words, is_objective: Bool) {
  name = @pickup_names.declare(edit words)
  words.keyword("in")
  room = @room(edit words)
  Clauses { terms, gives } = @clauses(edit words)
  @world.pickups.push(Pickup { name, room, terms, gives, is_objective })
}

type Clauses { terms: Terms, gives: List<Amount> }

// Reads a time and the clauses after it, which come in any order, but only once each.
fn Reader.clauses(self, edit words: Words) -> Clauses {
  var terms = Terms { time: words.time() }, gives = List<Amount>()
  while words.peek() is not none {
    if terms.needs.is_empty() and words.skip("needs") {
      terms.needs = @amounts(edit words)
    } else if terms.spends.is_empty() and words.skip("spends") {
      terms.spends = @amounts(edit words)
    } else if gives.is_empty() and words.skip("gives") {
      gives = @amounts(edit words)
    } else if terms.risk is none and words.skip("trick") {
      terms.risk = @risk(edit words, terms.time)
    } else {
      fail words.unexpected("needs, spends, gives or trick, each at most once")
    }
  }

  if terms.spends.first_where(amount => @world.items[amount.item].is_ability) is some(amount) {
    name = @world.items[amount.item].name
    fail Mistake { message: "\"{name}\" is an ability, so it can be needed but not spent" }
  }

  Clauses { terms, gives }
}

// Unless the line says otherwise, a miss costs as much as a try that lands.
fn Reader.risk(self, edit words: Words, time: Millis) -> Risk {
  trick = TrickId(@trick_names.look_up(edit words))
  Risk { trick, miss: if words.skip("miss") { words.time() } else { time } }
}

// Reads a list such as "dash, 2 bomb".
fn Reader.amounts(self, edit words: Words) -> List<Amount> {
  var amounts = List<Amount>()
  loop {
    count: Count = if words.is_at_number() { words.count() } else { 1 }
    id = ItemId(@item_names.look_up(edit words))
    item = @world.items[id]
    if amounts.any(amount => amount.item == id) {
      fail Mistake { message: "\"{item.name}\" is listed twice" }
    }

    if item.capacity is some(capacity) and count > capacity {
      fail Mistake { message: "the runner can hold at most {capacity} of \"{item.name}\"" }
    }

    amounts.push(Amount { item: id, count })
    if not words.skip(",") { return amounts }
  }
}

fn Reader.room(self, edit words: Words) -> RoomId { RoomId(@room_names.look_up(edit words)) }
