// The planned route and its verdict, and the whole report beside the model's.
import server/scenarios { CommandResult, run_command }
import ../main { with_tool }
import ../model { Sketch, timer }
import ../random_maps { random_quest, random_race, random_sketch }
import ./helpers { rows_under }

test "prints the example's route and its tricks" with scenarios {
  with_tool(() => {
    expect run_command("crater.map") == CommandResult {
      stdout: """
        Fastest route
        Time: 1:56.331 expected, 1:48.500 with no misses
        Objectives: dragon, idol

          Target     Takes  Move               Notes
        0:06.000  0:06.000  go to shaft
        0:12.286  0:06.286  go to armory       wall-jump at 70%, retries 0:01.286
        0:15.286  0:03.000  pick up boots      gives dash
        0:19.286  0:04.000  RETURN to landing
        0:27.286  0:08.000  go to lake
        0:34.286  0:07.000  go to forge        needs dash; checkpoint
        0:35.786  0:01.500  pick up bomb-bag   gives 3 bomb
        0:47.786  0:12.000  go to lair
        1:14.331  0:26.545  OBJECTIVE dragon   quick-kill at 55%, retries 0:06.545; spends 2 bomb
        1:20.331  0:06.000  RETURN to forge
        1:27.331  0:07.000  go to lake         needs dash
        1:35.331  0:08.000  go to landing      checkpoint
        1:41.331  0:06.000  go to shaft
        1:50.331  0:09.000  go to vault        spends 1 bomb
        1:52.331  0:02.000  OBJECTIVE idol
        1:56.331  0:04.000  RETURN to landing

        Tricks most worth practicing
            Trick       Record  Costs now  Mastery saves  Notes
        1.  vault-clip      0%   0:00.000       0:07.000  by another route, which wins from 42%
        2.  quick-kill     55%   0:06.545       0:06.545
        3.  wall-jump      70%   0:01.286       0:01.286

        """,
    }
  })
}

test "a target can pass an hour, and a record with any miss isn't shown as 100%" with scenarios {
  map = """
    room camp, dunes, tomb, crypt
    item bomb max 2
    trick slide 999/1000
    start camp with 1 bomb
    passage camp -> dunes 59:30 trick slide miss 16:39
    passage dunes -> tomb 10 spends 2 bomb
    passage tomb -> crypt 5 spends bomb
    passage tomb -> crypt 1:00
    passage dunes -> tomb 2:00
    pickup crate in dunes 2.5 gives 2 bomb
    objective mask in crypt 4
    """
  with_tool(() => {
    expect run_command("-", input: map) == CommandResult {
      stdout: """
        Fastest route
        Time: 1:00:47.500 expected, 1:00:46.500 with no misses
        Objectives: mask

             Target      Takes  Move            Notes
          59:31.000  59:31.000  go to dunes     slide at >99%, retries 0:01.000
          59:33.500   0:02.500  pick up crate   gives 2 bomb
          59:43.500   0:10.000  go to tomb      spends 2 bomb
        1:00:43.500   1:00.000  go to crypt
        1:00:47.500   0:04.000  OBJECTIVE mask

        Tricks most worth practicing
            Trick  Record  Costs now  Mastery saves  Notes
        1.  slide    >99%   0:01.000       0:01.000

        """,
    }
  })
}

test "a route can be empty" with scenarios {
  with_tool(() => {
    expect run_command("-", input: "room a\nstart a\nfinish a") == CommandResult {
      stdout: "Fastest route\nTime: 0:00.000 expected, 0:00.000 with no misses\n",
    }
  })
}

test "if there's no route, it says what's in the way" with scenarios {
  with_tool(() => {
    rooms = "room a, b\nstart a\nobjective gem in b 1"
    expect run_command("-", input: "{rooms}\nfinish b\ntrick hop 0%\npassage a -> b 1 trick hop")
      == CommandResult {
        exit_code: 1,
        stdout: "No route exists\nOut of reach: gem, the finish in b\nNever landed, so left out: hop\n",
      }

    expect run_command("-", input: "{rooms}\nfinish a\npassage a -> b 1") == CommandResult {
      exit_code: 1,
      stdout: "No route exists\nLook for too few items, or a one-way passage with no way back.\n",
    }
  })
}

test "if one key would have to open two doors, no route exists" with scenarios {
  map = """
    room a, b, c
    item key
    start a with key
    finish c
    passage a -> b 1 spends key
    passage b -> c 1 spends key
    """
  with_tool(() => {
    expect run_command("-", input: map) == CommandResult {
      exit_code: 1,
      stdout: """
        No route exists
        Look for too few items, or a one-way passage with no way back.

        """,
    }
  })
}

test "as the budget grows, it finds nothing, then a route, and only then the fastest"
    with scenarios {
  with_tool(() => {
    var endings = List<(Text, Int)>()
    for budget in 1..3_000 by 100 {
      run = run_command("crater.map --budget {budget}")
      endings.push((run.stdout.lines()[0], run.exit_code))
      expect run.stdout.lower_ascii().contains("fastest") == run.stdout.starts_with("Fastest")
    }

    endings.dedup()
    expect endings == [
      ("No route found before the budget ran out (a larger --budget may find one)", 4),
      ("Best route found before the budget ran out (a larger --budget may beat it)", 0),
      ("Fastest route", 0),
    ]
  })
}

test "if the budget runs out before a toll is paid, the route takes every coin" with scenarios {
  var map = "room l0, l1, l2, l3, l4\nitem coin\nstart l0\n"
  for level in 0..4 {
    map.add("passage l{level} -> l{level + 1} 30\n")
    for time in 1..=3 {
      map.add("pickup c{level}-{time} in l{level} {time} gives coin\n")
    }
  }

  map.add("objective gate in l4 5 spends 10 coin\n")
  with_tool(() => {
    expect run_command("- --budget 4000", input: map) == CommandResult {
      stdout: """
        Best route found before the budget ran out (a larger --budget may beat it)
        Time: 2:29.000 expected, 2:29.000 with no misses
        Objectives: gate

          Target     Takes  Move            Notes
        0:01.000  0:01.000  pick up c0-1    gives 1 coin
        0:03.000  0:02.000  pick up c0-2    gives 1 coin
        0:06.000  0:03.000  pick up c0-3    gives 1 coin
        0:36.000  0:30.000  go to l1
        0:37.000  0:01.000  pick up c1-1    gives 1 coin
        0:39.000  0:02.000  pick up c1-2    gives 1 coin
        0:42.000  0:03.000  pick up c1-3    gives 1 coin
        1:12.000  0:30.000  go to l2
        1:13.000  0:01.000  pick up c2-1    gives 1 coin
        1:15.000  0:02.000  pick up c2-2    gives 1 coin
        1:18.000  0:03.000  pick up c2-3    gives 1 coin
        1:48.000  0:30.000  go to l3
        1:49.000  0:01.000  pick up c3-1    gives 1 coin
        1:51.000  0:02.000  pick up c3-2    gives 1 coin
        1:54.000  0:03.000  pick up c3-3    gives 1 coin
        2:24.000  0:30.000  go to l4
        2:29.000  0:05.000  OBJECTIVE gate  spends 10 coin

        """,
    }
  })
}

fn expect_the_models_answer(sketch: Sketch) {
  run = run_command("-{sketch.options()}", input: sketch.text())
  var lines = run.stdout.lines()
  if not sketch.left_out.is_empty() {
    expect lines.remove(1) == "Without: {sketch.left_out.map(trick => "t{trick}").join(", ")}"
  }

  fastest = sketch.fastest_time() else {
    expect run.exit_code == 1 and lines[0] == "No route exists"
    for prize in 0..sketch.prizes.size {
      expect not (lines[1].contains("p{prize}") and sketch.can_collect(prize))
    }

    return
  }

  expect run.exit_code == 0 and lines[0] == "Fastest route"
  times = sketch.follow(rows_under("Target Takes", run.stdout))
  expect times?.0 == fastest
  expect lines[1] == "Time: {timer(fastest)} expected, {timer(times?.1 else 0)} with no misses"

  var savings = List<(Int, Text)>()
  for trick in 0..sketch.landed.size {
    mastered = sketch.with_mastered(trick)
    saving = fastest - (mastered.fastest_time() else panic("practice closes no way"))
    if saving > 0 { savings.push((saving, "t{trick} {timer(saving)}")) }
  }

  ranked = rows_under("Trick Record", run.stdout).map(row => {
    cells = row.words().list()
    "{cells[1]} {cells[4]}"
  })

  expect ranked == savings.sorted_by(each => -each.0).map(each => each.1)
}

test "on random maps, she can run the route as it's printed, and the savings are the model's"
    with scenarios {
  with_tool(() => {
    for seed in 10_000..10_600 { expect_the_models_answer(random_sketch(seed)) }
    for seed in 0..4 { expect_the_models_answer(random_quest(seed)) }
  })
}

test "on random maps with tricks left out, the route and the savings are the model's"
    with scenarios {
  with_tool(() => {
    for seed in 20_000..20_600 { expect_the_models_answer(random_race(seed)) }
  })
}
