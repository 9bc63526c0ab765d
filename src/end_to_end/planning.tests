// The planned route and its verdict, and the whole report beside the model's.
import server/scenarios { CommandResult, run_command }
import ../main { with_tool }
import ../model { Sketch, timer }
import ../random_maps { random_quest, random_race, random_sketch }
import ./helpers { rows_under }

test "prints the example's route and its tricks" with scenarios {
  with_tool(() => {
    expect run_command("crater.map") == CommandResult {
      stdout: """
        Fastest route
        Time: 1:56.331 expected, 1:48.500 with no misses
        Objectives: dragon, idol

          Target     Takes  Move               Notes
        0:06.000  0:06.000  go to shaft
        0:12.286  0:06.286  go to armory       wall-jump at 70%, retries 0:01.286
        0:15.286  0:03.000  pick up boots      gives dash
        0:19.286  0:04.000  RETURN to landing
        0:27.286  0:08.000  go to lake
        0:34.286  0:07.000  go to forge        needs dash; checkpoint
        0:35.786  0:01.500  pick up bomb-bag   gives 3 bomb
        0:47.786  0:12.000  go to lair
        1:14.331  0:26.545  OBJECTIVE dragon   quick-kill at 55%, retries 0:06.545; spends 2 bomb
        1:20.331  0:06.000  RETURN to forge
        1:27.331  0:07.000  go to lake         needs dash
        1:35.331  0:08.000  go to landing      checkpoint
        1:41.331  0:06.000  go to shaft
        1:50.331  0:09.000  go to vault        spends 1 bomb
        1:52.331  0:02.000  OBJECTIVE idol
        1:56.331  0:04.000  RETURN to landing

        Tricks most worth practicing
            Trick       Record  Costs now  Mastery saves  Notes
        1.  vault-clip      0%   0:00.000       0:07.000  by another route, which wins from 42%
        2.  quick-kill     55%   0:06.545       0:06.545
        3.  wall-jump      70%   0:01.286       0:01.286

        """,
    }
  })
}

test "a route can be empty" with scenarios {
  with_tool(() => {
    expect run_command("-", input: "room a\nstart a\nfinish a") == CommandResult {
      stdout: "Fastest route\nTime: 0:00.000 expected, 0:00.000 with no misses\n",
    }
  })
}

test "if there's no route, it says what's in the way" with scenarios {
  with_tool(() => {
    rooms = "room a, b\nstart a\nobjective gem in b 1"
    expect run_command("-", input: "{rooms}\nfinish b\ntrick hop 0%\npassage a -> b 1 trick hop")
      == CommandResult {
        exit_code: 1,
        stdout: "No route exists\nOut of reach: gem, the finish in b\nNever landed, so left out: hop\n",
      }

    expect run_command("-", input: "{rooms}\nfinish a\npassage a -> b 1") == CommandResult {
      exit_code: 1,
      stdout: "No route exists\nLook for too few items, or a one-way passage with no way back.\n",
    }
  })
}

test "as the budget grows, it finds nothing, then a route, and only then the fastest"
    with scenarios {
  with_tool(() => {
    var endings = List<(Text, Int)>()
    for budget in 1..3_000 by 100 {
      run = run_command("crater.map --budget {budget}")
      endings.push((run.stdout.lines()[0], run.exit_code))
      expect run.stdout.lower_ascii().contains("fastest") == run.stdout.starts_with("Fastest")
    }

    endings.dedup()
    expect endings == [
      ("No route found before the budget ran out (a larger --budget may find one)", 4),
      ("Best route found before the budget ran out (a larger --budget may beat it)", 0),
      ("Fastest route", 0),
    ]
  })
}

fn expect_the_models_answer(sketch: Sketch) {
  run = run_command("-{sketch.options()}", input: sketch.text())
  var lines = run.stdout.lines()
  if not sketch.left_out.is_empty() {
    expect lines.remove(1) == "Without: {sketch.left_out.map(trick => "t{trick}").join(", ")}"
  }

  fastest = sketch.fastest_time() else {
    expect run.exit_code == 1 and lines[0] == "No route exists"
    for prize in 0..sketch.prizes.size {
      expect not (lines[1].contains("p{prize}") and sketch.can_collect(prize))
    }

    return
  }

  expect run.exit_code == 0 and lines[0] == "Fastest route"
  times = sketch.follow(rows_under("Target Takes", run.stdout))
  expect times?.0 == fastest
  expect lines[1] == "Time: {timer(fastest)} expected, {timer(times?.1 else 0)} with no misses"

  var savings = List<(Int, Text)>()
  for trick in 0..sketch.landed.size {
    mastered = sketch.with_mastered(trick)
    saving = fastest - (mastered.fastest_time() else panic("practice closes no way"))
    if saving > 0 { savings.push((saving, "t{trick} {timer(saving)}")) }
  }

  ranked = rows_under("Trick Record", run.stdout).map(row => {
    cells = row.words().list()
    "{cells[1]} {cells[4]}"
  })

  expect ranked == savings.sorted_by(each => -each.0).map(each => each.1)
}

test "on random maps, she can run the route as it's printed, and the savings are the model's"
    with scenarios {
  with_tool(() => {
    for seed in 10_000..10_600 { expect_the_models_answer(random_sketch(seed)) }
    for seed in 0..4 { expect_the_models_answer(random_quest(seed)) }
  })
}

test "on random maps with tricks left out, the route and the savings are the model's"
    with scenarios {
  with_tool(() => {
    for seed in 20_000..20_600 { expect_the_models_answer(random_race(seed)) }
  })
}
