// The maps and routes that tests of more than one subject use.

pub const crater: [u8] = embed "../examples/crater.map"

pub const keep = """
  room gate, hall, tower, loft, crypt
  checkpoint gate reload 3
  ability dash
  item bomb max 2
  trick parry 1/2
  trick ledge 3/4
  trick clip 1/5
  start gate
  finish gate
  passage gate <-> hall 10
  passage hall -> tower 20
  passage hall -> tower 6 trick ledge miss 3
  passage tower -> loft 1
  passage loft -> hall 4
  passage hall <-> crypt 30
  passage hall <-> crypt 8 needs dash
  passage hall -> crypt 4 trick clip miss 5
  passage crypt -> tower 2 spends bomb
  pickup boots in loft 2 gives dash
  pickup bag in hall 4 gives 2 bomb
  objective bell in tower 5
  objective lich in crypt 15 trick parry miss 6
  """

pub const keep_route = """
  # What I run today
  go to hall
  pick up bag
  go to crypt
  objective lich

  go to tower   # through the wall
  pick up bell
  return to gate
  """

pub const sky = """
  room hub, east, west
  start hub
  finish hub
  passage hub <-> east 5
  passage hub <-> west 7
  objective sun in east 1
  objective moon in west 2
  """

pub const wall = """
  room yard, cave, vault
  item bomb
  start yard with 1 bomb
  passage yard -> cave 4 spends bomb
  passage yard -> cave 9
  passage cave -> vault 3 spends bomb
  objective idol in vault 2
  """

pub const wall_report = """
  Fastest route
  Time: 0:14.000 expected, 0:14.000 with no misses
  Objectives: idol

    Target     Takes  Move              Notes
  0:09.000  0:09.000  go to cave way 2
  0:12.000  0:03.000  go to vault       spends 1 bomb
  0:14.000  0:02.000  OBJECTIVE idol

  """

// On a budget of 20, the search for the route pays the first toll and runs out. The one with the
// hop mastered keeps the coin for the second toll, and that's quicker even at 50%.
pub const two_tolls = """
  room a, b, c
  item coin
  trick hop 1/2
  start a with coin
  finish c
  passage a -> b 1 spends coin
  passage a -> b 0.5 trick hop miss 2
  passage b -> c 1 spends coin
  passage b -> c 30
  """

// The clip leads to a toll road. A narrow sweep pays the first toll, and so can't pay the second.
pub const clip_and_toll = """
  room a, b, c, d
  item coin
  trick clip 0/5
  start a with coin
  finish d
  passage a -> d 60
  passage a -> b 1 trick clip
  passage b -> c 1 spends coin
  passage b -> c 2
  passage c -> d 1 spends coin
  passage c -> d 30
  """
