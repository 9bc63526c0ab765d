// A practice map, as the runner describes it.
import ./rates { Rate }
import ./times { Millis }

pub type RoomId = index of World.rooms
pub type ItemId = index of World.items
pub type TrickId = index of World.tricks
pub type PassageId = index of World.passages
pub type PickupId = index of World.pickups

pub type Count = Int where 1 <= it <= 1_000_000_000

// A room with a reload time is a checkpoint.
pub data Room { name: Text, reload: Millis? = none }

// An ability is an item with a capacity of one, which nothing spends.
pub data Item { name: Text, capacity: Count?, is_ability: Bool }

// She can't attempt a trick that she has never landed, or one that she has left out of this run.
pub data Trick { name: Text, rate: Rate, is_left_out: Bool = false }

pub data Amount { item: ItemId, count: Count }

// A trick that has to be landed, and the time that each miss costs.
pub data Risk { trick: TrickId, miss: Millis }

// What a passage or a pickup asks of the runner. She keeps what it needs, and loses what it spends.
pub data Terms {
  time: Millis,
  needs: List<Amount> = [],
  spends: List<Amount> = [],
  risk: Risk? = none,
}

// A passage goes one way. A map's two-way passage is two of these, so if it leads from a room to
// itself, the second is only a repeat of the first. No route takes a repeat, and it has no number
// as a way. It's kept because a search is charged for it, so dropping it would change what a small
// budget finds.
pub data Passage { from: RoomId, to: RoomId, terms: Terms, is_repeat: Bool = false }

pub data Pickup { name: Text, room: RoomId, terms: Terms, gives: List<Amount>, is_objective: Bool }

pub data World {
  rooms: List<Room> = [],
  items: List<Item> = [],
  tricks: List<Trick> = [],
  passages: List<Passage> = [],
  pickups: List<Pickup> = [],
  start: RoomId = RoomId(0),
  starts_with: List<Amount> = [],
  finish: RoomId? = none,  // Without one, the run ends at its last objective.
}

// One thing that the runner does.
pub type Move = walk(PassageId) | collect(PickupId) | return_to(RoomId)

// Returns the time that she can expect to lose to misses, or none if the terms have a trick that
// she can't attempt.
pub fn World.retry_time(self, terms: Terms) -> Size? {
  risk = terms.risk else return 0
  trick = @tricks[risk.trick]
  if trick.is_left_out { none } else { trick.rate.retry_time(risk.miss) }
}

// Returns the checkpoint that she has after she enters a room.
pub fn World.checkpoint_on_entering(self, room: RoomId, before: RoomId?) -> RoomId? {
  if @rooms[room].reload is none { before } else { room }
}

// A return to a checkpoint asks for nothing but its reload time.
pub fn World.terms(self, move: Move) -> Terms {
  match move {
    :walk(id) => @passages[id].terms
    :collect(id) => @pickups[id].terms
    :return_to(id) => Terms { time: @rooms[id].reload else panic("a return is to a checkpoint") }
  }
}

// Writes an amount as a map does, such as "dash" or "2 bomb".
pub fn World.amount_text(self, amount: Amount) -> Text {
  item = @items[amount.item]
  if item.is_ability { item.name } else { "{amount.count} {item.name}" }
}

// The steps that a search is charged for one pass over the map.
pub fn World.size(self) -> Size { @rooms.size + @passages.size + @pickups.size + @items.size }
