// --without, which leaves tricks out of the planned route and of her own.
import server/scenarios { CommandResult, read_file, run_command, write_file }
import ../main { with_tool }
import ../model { Sketch }
import ../random_maps { random_race }
import ./helpers { refused, run_with_route }

test "a trick that's left out is off the route, and isn't ranked" with scenarios {
  with_tool(() => {
    expect run_command("crater.map --without wall-jump") == CommandResult {
      stdout: """
        Fastest route
        Without: wall-jump
        Time: 2:04.045 expected, 1:57.500 with no misses
        Objectives: dragon, idol

          Target     Takes  Move               Notes
        0:06.000  0:06.000  go to shaft
        0:20.000  0:14.000  go to armory
        0:23.000  0:03.000  pick up boots      gives dash
        0:27.000  0:04.000  RETURN to landing
        0:35.000  0:08.000  go to lake
        0:42.000  0:07.000  go to forge        needs dash; checkpoint
        0:43.500  0:01.500  pick up bomb-bag   gives 3 bomb
        0:55.500  0:12.000  go to lair
        1:22.045  0:26.545  OBJECTIVE dragon   quick-kill at 55%, retries 0:06.545; spends 2 bomb
        1:28.045  0:06.000  RETURN to forge
        1:35.045  0:07.000  go to lake         needs dash
        1:43.045  0:08.000  go to landing      checkpoint
        1:49.045  0:06.000  go to shaft
        1:58.045  0:09.000  go to vault        spends 1 bomb
        2:00.045  0:02.000  OBJECTIVE idol
        2:04.045  0:04.000  RETURN to landing

        Tricks most worth practicing
            Trick       Record  Costs now  Mastery saves  Notes
        1.  vault-clip      0%   0:00.000       0:07.000  by another route, which wins from 42%
        2.  quick-kill     55%   0:06.545       0:06.545

        """,
    }
  })
}

const moat = """
  room yard, moat, keep
  ability wings
  trick glide 100%
  trick swim 1/4
  trick grab 9/10
  trick spare 1/2
  start yard
  passage yard -> keep 5 trick glide
  passage yard -> keep 3 needs wings
  passage yard -> moat 4
  passage moat -> keep 4 trick swim miss 6
  passage moat -> keep 16
  pickup feather in yard 4 gives wings trick grab miss 9
  objective crown in keep 2
  """

test "tricks are left out whatever her record, and named once each in the map's order"
    with scenarios {
  with_tool(() => {
    write_file("moat.map", moat)
    run = run_command("moat.map --without spare --without grab --without glide --without grab")
    expect run == CommandResult {
      stdout: """
        Fastest route
        Without: glide, grab, spare
        Time: 0:22.000 expected, 0:22.000 with no misses
        Objectives: crown

          Target     Takes  Move             Notes
        0:04.000  0:04.000  go to moat
        0:20.000  0:16.000  go to keep
        0:22.000  0:02.000  OBJECTIVE crown

        Tricks most worth practicing
            Trick  Record  Costs now  Mastery saves  Notes
        1.  swim      25%   0:00.000       0:12.000  by another route, which wins from 34%

        """,
    }
  })
}

const hop = """
  room a, b, c
  trick hop 1/2
  start a
  finish c
  passage a -> c 2 trick hop
  passage a -> b 3
  passage b -> c 4
  """

test "if she only misses tricks that are left out, nothing is said about practice" with scenarios {
  with_tool(() => {
    expect run_command("--without hop -", input: hop) == CommandResult {
      stdout: """
        Fastest route
        Without: hop
        Time: 0:07.000 expected, 0:07.000 with no misses

          Target     Takes  Move     Notes
        0:03.000  0:03.000  go to b
        0:07.000  0:04.000  go to c

        """,
    }
  })
}

test "an objective that takes a trick that's left out is still required" with scenarios {
  with_tool(() => {
    expect run_command("crater.map --without quick-kill") == CommandResult {
      exit_code: 1,
      stdout: """
        No route exists
        Without: quick-kill
        Out of reach: dragon
        Never landed, so left out: vault-clip

        """,
    }

    expect run_command("crater.map --without vault-clip --without quick-kill") == CommandResult {
      exit_code: 1,
      stdout: """
        No route exists
        Without: quick-kill, vault-clip
        Out of reach: dragon

        """,
    }
  })
}

test "what's left out is named even if the budget runs out" with scenarios {
  with_tool(() => {
    expect run_command("crater.map --budget 1 --without lake-skip") == CommandResult {
      exit_code: 4,
      stdout: """
        No route found before the budget ran out (a larger --budget may find one)
        Without: lake-skip

        """,
    }
  })
}

test "a name that isn't one of the map's tricks is refused" with scenarios {
  with_tool(() => {
    expect run_command("crater.map --without wall-jump --without dash")
      == refused(`--without: the map has no trick "dash"`)
    expect run_command("- --without dash", input: "") == refused(`the map has no "start" line`)
    expect run_with_route(hop, "nonsense", "--without skip")
      == refused(`--without: the map has no trick "skip"`)
    expect not run_command("crater.map --without \u{1b}[2J").stderr.contains("\u{1b}")
  })
}

const crater_route = """
  # my run
  go to lake
  go to forge
  pick up bomb-bag
  go to lair
  objective dragon
  go to forge
  go to lake
  go to landing
  go to shaft
  go to vault
  pick up idol
  return to landing
  """

test "her route is compared with the plan that's left" with scenarios {
  with_tool(() => {
    write_file("my.route", crater_route)
    run = run_command("crater.map --route my.route --without vault-clip --without lake-skip")
    expect run == CommandResult {
      stdout: """
        Fastest route
        Without: lake-skip, vault-clip
        Time: 1:56.331 expected, 1:48.500 with no misses
        Objectives: dragon, idol

          Target     Takes  Move               Notes
        0:06.000  0:06.000  go to shaft
        0:12.286  0:06.286  go to armory       wall-jump at 70%, retries 0:01.286
        0:15.286  0:03.000  pick up boots      gives dash
        0:19.286  0:04.000  RETURN to landing
        0:27.286  0:08.000  go to lake
        0:34.286  0:07.000  go to forge        needs dash; checkpoint
        0:35.786  0:01.500  pick up bomb-bag   gives 3 bomb
        0:47.786  0:12.000  go to lair
        1:14.331  0:26.545  OBJECTIVE dragon   quick-kill at 55%, retries 0:06.545; spends 2 bomb
        1:20.331  0:06.000  RETURN to forge
        1:27.331  0:07.000  go to lake         needs dash
        1:35.331  0:08.000  go to landing      checkpoint
        1:41.331  0:06.000  go to shaft
        1:50.331  0:09.000  go to vault        spends 1 bomb
        1:52.331  0:02.000  OBJECTIVE idol
        1:56.331  0:04.000  RETURN to landing

        Tricks most worth practicing
            Trick       Record  Costs now  Mastery saves  Notes
        1.  quick-kill     55%   0:06.545       0:06.545
        2.  wall-jump      70%   0:01.286       0:01.286

        Your route is 0:22.714 slower
        Time: 2:19.045 expected, 2:12.500 with no misses
        Objectives: dragon, idol

          Target     Takes  Move               Notes
        0:08.000  0:08.000  go to lake
        0:33.000  0:25.000  go to forge        checkpoint
        0:34.500  0:01.500  pick up bomb-bag   gives 3 bomb
        0:46.500  0:12.000  go to lair
        1:13.045  0:26.545  OBJECTIVE dragon   quick-kill at 55%, retries 0:06.545; spends 2 bomb
        1:25.045  0:12.000  go to forge        checkpoint
        1:50.045  0:25.000  go to lake
        1:58.045  0:08.000  go to landing      checkpoint
        2:04.045  0:06.000  go to shaft
        2:13.045  0:09.000  go to vault        spends 1 bomb
        2:15.045  0:02.000  OBJECTIVE idol
        2:19.045  0:04.000  RETURN to landing

        Your misses cost: quick-kill 0:06.545
        Only the plan picks up: boots
        Only the plan uses: wall-jump

        """,
    }
  })
}

const ledge = """
  room a, b
  trick hop 1/2
  start a
  finish b
  passage a -> b 1 trick hop
  passage a -> b 9
  """

test "her route is refused if it takes a trick that's left out, and isn't saved over"
    with scenarios {
  with_tool(() => {
    for budget in [1, 1_000] {
      expect run_with_route(
        ledge,
        "go to b way 1",
        "--without hop --budget {budget} --save my.route",
      ) == refused("route line 1: that way to b takes the trick hop (you've left it out)")
      expect read_file("my.route") == "go to b way 1"
    }
  })
}

test "the line that takes a trick that's left out is counted with her comments" with scenarios {
  map = "room a, b\ntrick hop 1/2\nstart a\nfinish b\npassage a -> b 1\npassage a -> b 2 trick hop"
  with_tool(() => {
    expect run_with_route(map, "# my run\ngo to b way 2\n", "--without hop")
      == refused("route line 2: that way to b takes the trick hop (you've left it out)")
  })
}

test "a route that's saved with a trick left out is the same moves once it's allowed"
    with scenarios {
  with_tool(() => {
    race = run_with_route(ledge, "go to b", "--without hop --save race.route").stdout
    expect race.ends_with("0:09.000  0:09.000  go to b\n\nThe planned route is yours.\n")
    expect read_file("race.route") == "go to b way 2\n"
    expect run_command("my.map --route race.route").stdout
      .contains("\nYour route is 0:07.000 slower\nTime: 0:09.000 expected")
  })
}

// Deletes each line that declares or takes one of the tricks. An objective is kept, in a room that
// nothing leads to.
fn map_without(sketch: Sketch) -> Text {
  var text = "room nowhere\n"
  for line in sketch.text().lines() {
    if not sketch.left_out.any(trick => line.contains("trick t{trick} ")) {
      text.add("{line}\n")
    } else if line.words().list() is ["objective", name, ..] {
      text.add("objective {name} in nowhere 0\n")
    }
  }

  text
}

test "on random maps, the report is the one for a map that never had those tricks" with scenarios {
  with_tool(() => {
    var reroutes = 0
    for seed in 30_000..30_600 {
      sketch = random_race(seed)
      run = run_command("-{sketch.options()}", input: sketch.text())
      var lines = run.stdout.split('\n').list()
      expect lines.remove(1).starts_with("Without: ")
      expect CommandResult { ..run, stdout: lines.join("\n") }
        == run_command("-", input: map_without(sketch))
      if run.stdout.contains("wins from") { reroutes += 1 }
    }

    expect reroutes > 5
  })
}
