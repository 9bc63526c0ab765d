import ./left_out { leave_out }
import ./map_file

const tower = """
  room yard, hall, roof, way
  checkpoint hall reload 2
  ability hook
  item bomb
  trick leap 0/5
  start yard
  passage yard <-> hall 1
  passage hall -> roof 1 trick leap
  passage hall -> roof 9 needs hook
  passage hall -> roof 3 spends bomb
  passage hall -> way 1 needs hook spends 2 bomb trick leap
  pickup chest in hall 1 gives hook, bomb
  pickup trade in hall 1 needs 2 bomb
  objective flag in roof 1
  objective bell in hall 1
  """

fn time_of(text: Str, more_map: Str = "") -> Int {
  parse(map_file.parse("{tower}\n{more_map}"), text).expected_time()
}

fn refusal(text: Str, more_map: Str = "") -> Text {
  _ = time_of(text, more_map) catch BadRoute { line, message } {
    return if line is some(number) { "{number}: {message}" } else { message }
  }

  "accepted"
}

const opening = "go to hall\npick up chest\nOBJECTIVE bell\n"

test "reads every kind of move, with comments and spacing as in a map" {
  (objective, warp) = (each("OBJECTIVE", "objective", "pick up"), each("RETURN", "return"))
  text = "\u{feff}# mine\r\n\r\n  go \t to hall#first\r\n{objective} chest\ngo to roof way 2\n"
    + "{objective} flag\n{warp} to hall\n{objective} bell"
  expect parse(map_file.parse(tower), text).moves() == [
    :walk(PassageId(0)),
    :collect(PickupId(0)),
    :walk(PassageId(3)),
    :collect(PickupId(2)),
    :return_to(RoomId(1)),
    :collect(PickupId(3)),
  ]
}

test "the same line takes another way once she has spent what the quickest takes" {
  expect time_of("{opening}go to roof\nOBJECTIVE flag") == 7_000
  expect time_of("{opening}go to roof\nRETURN to hall\ngo to roof\nOBJECTIVE flag") == 18_000
}

test "a way's number counts those that she can't use, and may be given for the only way" {
  expect time_of("{opening}go to roof way 3\nOBJECTIVE flag") == 7_000
  expect time_of("go to hall way 1\ngo to yard way 1\n{opening}go to roof\nOBJECTIVE flag") == 9_000
}

test "a malformed line is refused" {
  moves = `"go to", "pick up", "OBJECTIVE" or "RETURN to"`
  word = each("Objective", "Return", "GO", "walk")
  expect refusal("# mine\n\n{word} to hall") == "3: expected {moves}, but found \"{word}\""
  expect refusal("go hall") == `1: expected "to", but found "hall"`
  expect refusal("pick chest") == `1: expected "up", but found "chest"`
  expect refusal("RETURN to") == "1: expected the name of the room, but the line ends"
  expect refusal("go to attic") == `1: the map has no room "attic"`
  expect refusal("pick up hook") == `1: the map has no pickup or objective "hook"`
  expect refusal("go to roof now") == `1: expected the end of the line, but found "now"`
  expect refusal("pick up chest, bell") == `1: expected the end of the line, but found ","`
  expect refusal("go to hall way 0") == `1: expected a count from 1 to a billion, but found "0"`
}

test "a name is looked up before the rest of its line is read, and a way is chosen after" {
  expect refusal("go to attic way 0") == `1: the map has no room "attic"`
  expect refusal("pick up hook now") == `1: the map has no pickup or objective "hook"`
  expect refusal("go to hall way 2 now") == `1: expected the end of the line, but found "now"`
}

test "a move from somewhere else says where she is" {
  expect refusal("go to roof") == "1: you're in yard, and no passage leads from there to roof"
  expect refusal("go to hall way 2")
    == "1: you're in yard, and only 1 passage leads from there to hall"
  expect refusal("go to hall\ngo to roof way 4")
    == "2: you're in hall, and only 3 passages lead from there to roof"
  expect refusal("pick up chest") == "1: you're in yard, but chest is in hall"
}

test "a return to anywhere else says where her checkpoint is" {
  expect refusal("RETURN to hall") == "1: you haven't been to a checkpoint yet"
  expect refusal("go to hall\nRETURN to yard") == "2: your checkpoint is hall, and not yard"
}

test "a move that she isn't equipped for says all that she lacks" {
  leap = "takes the trick leap (you've never landed it)"
  expect refusal("{opening}go to roof way 1") == "4: that way to roof {leap}"
  expect refusal("{opening}pick up trade") == "4: trade needs 2 bomb (you have 1)"
  expect refusal("go to hall\ngo to way")
    == "2: that way to way needs hook (you don't have it)"
      + " and spends 2 bomb (you have 0) and {leap}"
  expect refusal("go to hall\ngo to roof")
    == "2: you can't use any way to roof: way 1 {leap};"
      + " way 2 needs hook (you don't have it); way 3 spends 1 bomb (you have 0)"
}

test "the first bad line is the one that's named, whichever way it's bad" {
  expect refusal("{opening}pick up chest\nnonsense") == "4: you've already picked up chest"
  expect refusal("{opening}nonsense\npick up chest").starts_with("4: expected")
}

test "she can only go on after her last objective if the map has a finish" {
  run = "{opening}go to roof\nOBJECTIVE flag\n# done\n"
  expect refusal(run) == "accepted"
  expect refusal("{run}RETURN to hall")
    == "7: the run ended at your last objective, since the map has no finish"
  expect refusal("{run}RETURN to hall\ngo to yard\ngo to hall", "finish hall") == "accepted"
}

test "a route that stops short names the objectives left, or else the finish" {
  expect refusal("", "finish hall") == "the route stops with objectives left: flag, bell"
  expect refusal(opening) == "the route stops with objectives left: flag"
  expect refusal("{opening}go to roof\nOBJECTIVE flag", "finish yard")
    == "the route stops in roof, but the finish is yard"
}

fn rewritten(text: Str, more_map: Str = "") -> Text {
  world = map_file.parse("{tower}\n{more_map}")
  write(world, parse(world, text))
}

test "writes each move as it's printed, and numbers a way only where there are several" {
  text = "go to hall way 1\nobjective chest # mine\n\ngo to roof\npick up flag\nreturn to hall\n"
  expect rewritten("{text}pick up bell")
    == "go to hall\npick up chest\ngo to roof way 3\nOBJECTIVE flag\nRETURN to hall\nOBJECTIVE bell\n"
}

test "a way is numbered even if she can't use the others" {
  expect rewritten("{opening}go to roof\nOBJECTIVE flag", "passage yard -> hall 1 trick leap")
    .starts_with("go to hall way 1\n")
}

test "odd names, and a passage from a room to itself, are read back" {
  world = map_file.parse("""
    room way, 2, 城
    start way
    passage way <-> way 1
    passage way <-> 2 1
    passage way -> 2 1
    passage 2 -> 城 1
    objective up in 城 1
    """)
  text = "go to way\ngo to 2 way 2\ngo to 城\nOBJECTIVE up\n"
  expect write(world, parse(world, text)) == text
}

const gap = """
  room a, b
  trick hop 1/1
  trick clip 0/1
  start a
  finish b
  passage a -> b 1 trick hop
  passage a -> b 9
  passage b -> a 1 trick clip
  pickup gem in b 1 trick hop
  """

fn gap_without_tricks() -> World { leave_out(map_file.parse(gap), ["hop", "clip"]) }

test "a way with a trick that's left out is passed over, and keeps its number" {
  world = gap_without_tricks()
  expect write(world, parse(world, "go to b")) == "go to b way 2\n"
}

test "a move with a trick that's left out is refused, whatever her record" {
  world = gap_without_tricks()
  expect parse(world, "go to b way 1") fails BadRoute {
    line: 1,
    message: "that way to b takes the trick hop (you've left it out)",
  }

  expect parse(world, "go to b\npick up gem") fails BadRoute {
    line: 2,
    message: "gem takes the trick hop (you've left it out)",
  }

  expect parse(world, "go to b\ngo to a") fails BadRoute {
    line: 2,
    message: "that way to a takes the trick clip (you've left it out)",
  }
}
