import ./rates { Rate }

const declarations = """
  room hall, vault  # Everything after a hash is a comment.
  ability dash
  item bomb max 3
  trick clip 3/10
  """

test "reads every kind of line" {
  text = """
    {declarations}
    item coin

    checkpoint vault reload 4
    start vault with 2 bomb,dash
    finish hall
    passage hall <-> vault 1.5 trick clip needs dash
    pickup purse in hall 0 gives 50 coin
    objective boss in vault 1:00 spends bomb trick clip miss 20
    """
  (hall, vault, clip) = (RoomId(0), RoomId(1), TrickId(0))
  dash = Amount { item: ItemId(0), count: 1 }
  bomb = Amount { item: ItemId(1), count: 1 }
  door = Terms { time: 1_500, needs: [dash], risk: Risk { trick: clip, miss: 1_500 } }
  fight = Terms { time: 60_000, spends: [bomb], risk: Risk { trick: clip, miss: 20_000 } }
  coins = Amount { item: ItemId(2), count: 50 }

  expect parse(text) == World {
    rooms: [Room { name: "hall" }, Room { name: "vault", reload: 4_000 }],
    items: [
      Item { name: "dash", capacity: 1, is_ability: true },
      Item { name: "bomb", capacity: 3, is_ability: false },
      Item { name: "coin", capacity: none, is_ability: false },
    ],
    tricks: [Trick { name: "clip", rate: Rate { landed: 3, attempts: 10 } }],
    passages: [
      Passage { from: hall, to: vault, terms: door },
      Passage { from: vault, to: hall, terms: door },
    ],
    pickups: [
      Pickup {
        name: "purse",
        room: hall,
        terms: Terms { time: 0 },
        gives: [coins],
        is_objective: false,
      },
      Pickup { name: "boss", room: vault, terms: fight, gives: [], is_objective: true },
    ],
    start: vault,
    starts_with: [Amount { ..bomb, count: 2 }, dash],
    finish: hall,
  }
}

test "accepts a file from Windows, and any script in a name" {
  world = parse("\u{feff}room 1-1, 城\r\nstart 1-1\r\nfinish 城\r\n")
  expect world.rooms.map(room => room.name) == ["1-1", "城"]
}

// Returns the message for these lines, the last of which has to be the one that's refused.
fn refusal(lines: Str) -> Text {
  text = "{declarations}\n{lines}"
  _ = parse(text) catch e {
    expect e.line == text.lines().size
    return e.message
  }

  "it was accepted"
}

test "a name has to be declared, once" {
  expect refusal("start attic") == `the room "attic" isn't declared above this line`
  expect refusal("start hall with key")
    == `the item or ability "key" isn't declared above this line`
  expect refusal("pickup a in hall 1 trick hop") == `the trick "hop" isn't declared above this line`
  expect refusal("room attic, hall") == `the room "hall" is declared twice`
  expect refusal("item dash") == `the item or ability "dash" is declared twice`
  expect refusal("pickup a in hall 1\nobjective a in vault 1")
    == `the pickup or objective "a" is declared twice`
}

test "a line that can't be read says what was expected" {
  expect refusal("door hall").starts_with("expected one of room, checkpoint, ability, item, ")
  expect refusal("room attic cellar") == `expected the end of the line, but found "cellar"`
  expect refusal("room attic,") == "expected the name of the room, but the line ends"
  expect refusal("room a\u{1b}b").starts_with("expected the name of the room, but found")
  expect refusal("item 7") == `expected a name that isn't a number, but found "7"`
  expect refusal("passage hall to vault 1") == `expected -> or <->, but found "to"`
  expect refusal("pickup a hall 1") == `expected "in", but found "hall"`
  expect refusal("passage hall -> vault -1").starts_with("expected a time such as")
  expect refusal("trick hop 5/4").starts_with("expected a record such as")
  expect refusal("start hall with {each(0, -1, 1_000_000_001)} bomb")
    .starts_with("expected a count")
  expect refusal("passage hall -> vault 1 needs dash needs bomb")
    == `expected needs, spends, gives or trick, each at most once, but found "needs"`
}

test "a line that makes no sense is refused" {
  expect refusal("start hall\nstart vault") == "the map already has a start"
  expect refusal("finish hall\nfinish vault") == "the map already has a finish"
  expect refusal("checkpoint hall reload 1\ncheckpoint hall reload 2")
    == `"hall" is already a checkpoint`
  expect refusal("start hall with 4 bomb") == `the runner can hold at most 3 of "bomb"`
  expect refusal("start hall with bomb, bomb") == `"bomb" is listed twice`
  expect refusal("passage hall -> vault 1 spends dash")
    == `"dash" is an ability, so it can be needed but not spent`
  expect refusal("passage hall -> vault 1 gives bomb").starts_with("a passage can't give anything")
}

test "a map needs a start and a goal" {
  expect parse("") fails BadMap { line: none, message: `the map has no "start" line` }
  expect parse("room a\nstart a\npickup p in a 1") fails BadMap {
    line: none,
    message: `the map has no "objective" or "finish" line`,
  }
}
