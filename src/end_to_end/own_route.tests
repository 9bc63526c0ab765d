// --route, which times her own route and compares it with the planned one.
import server/scenarios { CommandResult, read_file, run_command, write_file }
import ../main { with_tool }
import ../model { Sketch, timer }
import ../random_maps { random_race, random_sketch }
import ../sample_maps { keep, keep_route, sky, wall }
import ./helpers { refused, rows_under, run_with_route }

test "a slower route of her own is timed after the usual report" with scenarios {
  with_tool(() => {
    expect run_with_route(keep, keep_route) == CommandResult {
      stdout: """
        Fastest route
        Time: 1:01.000 expected, 0:54.000 with no misses
        Objectives: bell, lich

          Target     Takes  Move            Notes
        0:10.000  0:10.000  go to hall
        0:17.000  0:07.000  go to tower     ledge at 75%, retries 0:01.000
        0:22.000  0:05.000  OBJECTIVE bell
        0:23.000  0:01.000  go to loft
        0:25.000  0:02.000  pick up boots   gives dash
        0:29.000  0:04.000  go to hall
        0:37.000  0:08.000  go to crypt     needs dash
        0:58.000  0:21.000  OBJECTIVE lich  parry at 50%, retries 0:06.000
        1:01.000  0:03.000  RETURN to gate

        Tricks most worth practicing
            Trick  Record  Costs now  Mastery saves  Notes
        1.  clip      20%   0:00.000       0:12.000  by another route, which wins from 30%
        2.  parry     50%   0:06.000       0:06.000
        3.  ledge     75%   0:01.000       0:01.000

        Your route is 0:08.000 slower
        Time: 1:09.000 expected, 0:43.000 with no misses
        Objectives: lich, bell

          Target     Takes  Move            Notes
        0:10.000  0:10.000  go to hall
        0:14.000  0:04.000  pick up bag     gives 2 bomb
        0:38.000  0:24.000  go to crypt     clip at 20%, retries 0:20.000
        0:59.000  0:21.000  OBJECTIVE lich  parry at 50%, retries 0:06.000
        1:01.000  0:02.000  go to tower     spends 1 bomb
        1:06.000  0:05.000  OBJECTIVE bell
        1:09.000  0:03.000  RETURN to gate

        Your misses cost: clip 0:20.000, parry 0:06.000
        Only the plan picks up: boots
        Only you pick up: bag
        Only the plan uses: ledge
        Only you use: clip

        """,
    }
  })
}

test "with no budget to beat it, the planned route is hers" with scenarios {
  with_tool(() => {
    write_file("keep.map", keep)
    route = keep_route.replace("go to crypt", "go to crypt way 1")
    expect run_command("keep.map --route - --budget 1", input: route) == CommandResult {
      stdout: """
        Best route found before the budget ran out (a larger --budget may beat it)
        Time: 1:15.000 expected, 1:09.000 with no misses
        Objectives: lich, bell

          Target     Takes  Move               Notes
        0:10.000  0:10.000  go to hall
        0:14.000  0:04.000  pick up bag        gives 2 bomb
        0:44.000  0:30.000  go to crypt way 1
        1:05.000  0:21.000  OBJECTIVE lich     parry at 50%, retries 0:06.000
        1:07.000  0:02.000  go to tower        spends 1 bomb
        1:12.000  0:05.000  OBJECTIVE bell
        1:15.000  0:03.000  RETURN to gate

        Tricks most worth practicing (the budget ran out, so some may be missing or out of order)
            Trick  Record  Costs now   Mastery saves  Notes
        1.  parry     50%   0:06.000  about 0:06.000

        The planned route is yours.

        """,
    }
  })
}

test "of two routes that tie, the planned one is hers" with scenarios {
  sun = "go to east\nOBJECTIVE sun\ngo to hub\n"
  moon = "go to west\nOBJECTIVE moon\ngo to hub\n"
  with_tool(() => {
    expect run_with_route(sky, sun + moon).stdout.lines()[2] == "Objectives: sun, moon"
    expect run_with_route(sky, moon + sun) == CommandResult {
      stdout: """
        Fastest route
        Time: 0:27.000 expected, 0:27.000 with no misses
        Objectives: moon, sun

          Target     Takes  Move            Notes
        0:07.000  0:07.000  go to west
        0:09.000  0:02.000  OBJECTIVE moon
        0:16.000  0:07.000  go to hub
        0:21.000  0:05.000  go to east
        0:22.000  0:01.000  OBJECTIVE sun
        0:27.000  0:05.000  go to hub

        The planned route is yours.

        """,
    }
  })
}

test "her route can be empty" with scenarios {
  with_tool(() => {
    expect run_with_route("room a\nstart a\nfinish a", "").stdout
      .ends_with("with no misses\n\nThe planned route is yours.\n")
  })
}

test "a route that she couldn't run is refused, whatever the budget" with scenarios {
  with_tool(() => {
    for options in ["", "--budget 1"] {
      expect run_with_route(wall, "go to cave\ngo to vault\nOBJECTIVE idol\n", options)
        == refused("route line 2: that way to vault spends 1 bomb (you have 0)")
      expect run_with_route(keep, keep_route.replace("bag", "bag\n\npick up bag"), options)
        == refused("route line 5: you've already picked up bag")
      expect run_with_route(sky, "go to east\nOBJECTIVE sun\ngo to hub\n", options)
        == refused("the route stops with objectives left: moon")
    }
  })
}

test "a route that can't be read is refused" with scenarios {
  with_tool(() => {
    write_file("binary.route", [u8(0xff)])
    expect run_command("crater.map --route binary.route") == refused("the route isn't UTF-8 text")
    expect run_command("crater.map --route x") == refused(`"x": no such file or folder`)
    expect run_with_route("", "nonsense") == refused(`the map has no "start" line`)
    expect not run_with_route(sky, "go to \u{1b}[2J").stderr.contains("\u{1b}")

    both = run_command("- --route -", input: "room a\nstart a\nfinish a")
    expect both.exit_code == 2 and both.stdout == ""
    expect both.stderr.contains("the map and the route can't both be read from standard input")
  })
}

type Reception = refused | stopped_short | kept | beaten

// Gives a random route of her own, and saves the planned one over it.
fn expect_the_models_comparison(sketch: Sketch, seed: Int, budget: Int) -> Reception {
  // Half of the routes are written with no thought for what's left out.
  route =
    (if seed % 8 < 4 { sketch } else { Sketch { ..sketch, left_out: [] } }).random_route(seed + 1)
  run = run_with_route(sketch.text(), route, "--budget {budget} --save my.route{sketch.options()}")
  saved = read_file("my.route") else panic("it was there before")
  verdict = sketch.judge(route)
  :timed(own) = verdict else {
    expect run.exit_code == 2 and run.stdout == "" and saved == route
    :refused(line) = verdict else {
      expect run.stderr.starts_with("speedroute: the route stops ")
      return :stopped_short
    }

    expect run.stderr.starts_with("speedroute: route line {line}: ")
    return :refused
  }

  :timed(plan) = sketch.judge(saved) else panic("she can run a saved route")
  expect run.exit_code == 0 and rows_under("Target Takes", run.stdout) == plan.rows
  expect sketch.numbers_just_the_choices(saved)
  if run.stdout.starts_with("Fastest") { expect plan.clock == sketch.fastest_time() }
  if plan.clock >= own.clock {
    expect plan == own and run.stdout.ends_with("\n\nThe planned route is yours.\n")
    return :kept
  }

  hers = run.stdout.cut_text("\n\nYour route is {timer(own.clock - plan.clock)} slower\n").1
  expect hers is some(text) and rows_under("Target Takes", text) == own.rows
  paragraphs = (hers else "").split_text("\n\n").list()
  expect (paragraphs.get(2) else "").lines().map(line => "{line}") == model.differences(plan, own)
  :beaten
}

// Compares this many random maps, on budgets from none to plenty. Returns how often the rarest
// reception came up, to show that the routes are varied enough to be worth comparing.
fn compare_random_routes(count: Size, sketch_of: fn(Int) -> Sketch) -> Int {
  budgets = [1, 100, 300, 1_000_000]
  receptions = List.filled_by(count, seed => {
    expect_the_models_comparison(sketch_of(seed), seed, budgets[seed % 4])
  })

  Reception.all.map(kind => receptions.count(each => each == kind)).min() else 0
}

test "on random maps, her route is judged, compared and saved as the model says, on any budget"
    with scenarios {
  set_time_limit(120s)
  with_tool(() => { expect compare_random_routes(1_600, random_sketch) > 100 })
}

test "on random maps with tricks left out, her route is judged, compared and saved as the model says"
    with scenarios {
  set_time_limit(120s)
  with_tool(() => { expect compare_random_routes(1_200, random_race) > 50 })
}
