// These tests run the real main on a simulated machine.
import server/scenarios { CommandResult, read_file, run_command, start_command, write_file }
import ./end_to_end/helpers { move_column, refused, rows_under, run_with_route }
import ./model { Sketch }
import ./sample_maps { crater }

// Runs the scene on a machine that has the tool and crater.map.
pub fn with_tool(scene: fn()) {
  scenarios.run(main, autostart: false, () => {
    write_file("crater.map", crater)
    scene()
  })
}

test "bad input is refused with a reason" with scenarios {
  with_tool(() => {
    write_file("binary.map", [u8(0xff)])
    expect run_command("binary.map") == refused("the map isn't UTF-8 text")
    expect run_command("x") == refused(`"x": no such file or folder`)
    expect run_command("-", input: "") == refused(`the map has no "start" line`)
    expect run_command("-", input: "room a\n\nstart b")
      == refused(`line 3: the room "b" isn't declared above this line`)
    expect not run_command("-", input: "room \u{1b}[2J").stderr.contains("\u{1b}")
    expect run_command("crater.map --budget 0").exit_code == 2
    expect run_command("").exit_code == 2
  })
}

test "the help offers - only for input" with scenarios {
  with_tool(() => {
    help = run_command("--help").stdout
    expect help.lines().count(line => line.contains("- for standard input")) == 2
    expect not help.contains("output")
  })
}

test "a route that's too long to count is refused" with scenarios {
  map = "trick t 1/1000000\nroom r0\nstart r0\n"
    + List
      .filled_by(12_000, at => "room r{at + 1}\npassage r{at} -> r{at + 1} 24:00:00 trick t\n")
      .join("")
  with_tool(() => {
    expect run_command("-", input: "{map}finish r12000")
      == refused("a route on this map takes too long to count (over 30 million years)")
  })
}

test "a reader that goes away ends the tool with 141" with scenarios {
  with_tool(() => {
    process = start_command("crater.map")
    process.close_output()
    expect process.wait_for_exit(1m) == 141
  })
}

const bomb = """
  room a, b, c
  item bomb
  start a with bomb
  finish c
  passage a -> b 5
  passage a -> b 4 spends bomb
  passage b -> c 1 spends bomb
  passage b -> c 60
  """

const bomb_report = """
  Fastest route
  Time: 0:06.000 expected, 0:06.000 with no misses

    Target     Takes  Move           Notes
  0:05.000  0:05.000  go to b way 1
  0:06.000  0:01.000  go to c        spends 1 bomb

  """

test "a move says which way it takes if it isn't the quickest, and is saved as before"
    with scenarios {
  with_tool(() => {
    write_file(
      "old.route",
      "# From before I renamed the rooms\ngo to hall way 3\n\npick up bag  # slow\n"
        + "objective lich\nRETURN to gate\n",
    )
    write_file("bomb.map", bomb)
    expect run_command("bomb.map --save old.route") == CommandResult { stdout: bomb_report }
    expect read_file("old.route") == "go to b way 1\ngo to c way 1\n"
    expect run_command("bomb.map --route old.route")
      == CommandResult { stdout: "{bomb_report}\nThe planned route is yours.\n" }
  })
}

test "her own table says which way she takes too" with scenarios {
  with_tool(() => {
    expect run_with_route(bomb, "go to b way 1\ngo to c way 2\n") == CommandResult {
      stdout: bomb_report + """

        Your route is 0:59.000 slower
        Time: 1:05.000 expected, 1:05.000 with no misses

          Target     Takes  Move           Notes
        0:05.000  0:05.000  go to b way 1
        1:05.000  1:00.000  go to c way 2

        """,
    }
  })
}

test "a way that's left out is no reason to number another, but counts in its number"
    with scenarios {
  with_tool(() => {
    map = bomb.replace("finish c", "finish c\ntrick hop 1/1\npassage a -> b 1 trick hop")
      + "\npassage b -> c 0 trick hop"
    expect move_column(run_command("- --without hop", input: map).stdout).words().list().join(" ")
      == "go to b way 2 go to c"
  })
}

// Returns how many of the tables had to number a way.
fn expect_each_table_to_read_back(sketch: Sketch, seed: Int) -> Int {
  (map, options) = (sketch.text(), "--budget 20000{sketch.options()}")
  hers = if sketch.prizes.is_empty() { "" } else { sketch.random_route(seed) }
  tables = [
    run_command("- {options}", input: map).stdout,
    copy run_with_route(map, hers, options).stdout.cut_text("\nYour route is ").1 else "",
  ]
  for printed in tables.filter(each => each.contains("Target ")) {
    // On this budget nothing is searched, so the first table is the one for the given route.
    again = run_with_route(map, move_column(printed), "--budget 1{sketch.options()}")
    expect (seed, rows_under("Target Takes", again.stdout))
      == (seed, rows_under("Target Takes", printed))
  }

  tables.count(printed => printed.contains(" way "))
}

test "on random maps, a printed Move column reads back as the same moves with the same targets"
    with scenarios {
  set_time_limit(120s)
  with_tool(() => {
    numbered = List.filled_by(600, seed => {
      expect_each_table_to_read_back(
        match seed % 10 {
          0 => model.random_toll_road(seed)
          1..=5 => model.random_sketch(seed)
          else => model.random_race(seed)
        },
        seed,
      )
    })

    expect numbered.sum() > 60
  })
}
