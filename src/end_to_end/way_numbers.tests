// Where a printed or saved move says "way N", so that it reads back as the same move.
import server/scenarios { CommandResult, read_file, run_command, write_file }
import ../main { with_tool }
import ../model { Sketch }
import ../random_maps { random_race, random_sketch, random_toll_road }
import ./helpers { move_column, rows_under, run_with_route }

const bomb = """
  room a, b, c
  item bomb
  start a with bomb
  finish c
  passage a -> b 5
  passage a -> b 4 spends bomb
  passage b -> c 1 spends bomb
  passage b -> c 60
  """

const bomb_report = """
  Fastest route
  Time: 0:06.000 expected, 0:06.000 with no misses

    Target     Takes  Move           Notes
  0:05.000  0:05.000  go to b way 1
  0:06.000  0:01.000  go to c        spends 1 bomb

  """

test "a way is numbered in a table if it isn't the quickest, and in a file if there's a choice"
    with scenarios {
  with_tool(() => {
    write_file(
      "old.route",
      "# From before I renamed the rooms\ngo to hall way 3\n\npick up bag  # slow\n"
        + "objective lich\nRETURN to gate\n",
    )
    write_file("bomb.map", bomb)
    expect run_command("bomb.map --save old.route") == CommandResult { stdout: bomb_report }
    expect read_file("old.route") == "go to b way 1\ngo to c way 1\n"
    expect run_command("bomb.map --route old.route")
      == CommandResult { stdout: "{bomb_report}\nThe planned route is yours.\n" }
  })
}

test "her own table says which way she takes too" with scenarios {
  with_tool(() => {
    expect run_with_route(bomb, "go to b way 1\ngo to c way 2\n") == CommandResult {
      stdout: bomb_report + """

        Your route is 0:59.000 slower
        Time: 1:05.000 expected, 1:05.000 with no misses

          Target     Takes  Move           Notes
        0:05.000  0:05.000  go to b way 1
        1:05.000  1:00.000  go to c way 2

        """,
    }
  })
}

test "a way that's left out is no reason to number another, but counts in its number"
    with scenarios {
  with_tool(() => {
    map = bomb.replace("finish c", "finish c\ntrick hop 1/1\npassage a -> b 1 trick hop")
      + "\npassage b -> c 0 trick hop"
    expect move_column(run_command("- --without hop", input: map).stdout).words().list().join(" ")
      == "go to b way 2 go to c"
  })
}

// Returns how many of the tables had to number a way.
fn expect_each_table_to_read_back(sketch: Sketch, seed: Int) -> Int {
  (map, options) = (sketch.text(), "--budget 20000{sketch.options()}")
  hers = if sketch.prizes.is_empty() { "" } else { sketch.random_route(seed) }
  tables = [
    run_command("- {options}", input: map).stdout,
    copy run_with_route(map, hers, options).stdout.cut_text("\nYour route is ").1 else "",
  ]
  for printed in tables.filter(each => each.contains("Target ")) {
    // On this budget nothing is searched, so the first table is the one for the given route.
    again = run_with_route(map, move_column(printed), "--budget 1{sketch.options()}")
    expect (seed, rows_under("Target Takes", again.stdout))
      == (seed, rows_under("Target Takes", printed))
  }

  tables.count(printed => printed.contains(" way "))
}

test "on random maps, a printed Move column reads back as the same moves with the same targets"
    with scenarios {
  set_time_limit(120s)
  with_tool(() => {
    numbered = List.filled_by(600, seed => {
      expect_each_table_to_read_back(
        match seed % 10 {
          0 => random_toll_road(seed)
          1..=5 => random_sketch(seed)
          else => random_race(seed)
        },
        seed,
      )
    })

    expect numbered.sum() > 60
  })
}
