// The ranking of tricks, above all when the budget runs out.
import server/scenarios { CommandResult, read_file, run_command }
import ../main { with_tool }
import ../model { Sketch }
import ../random_maps { random_ledges, random_playground, random_race }
import ../sample_maps { clip_and_toll, two_tolls }
import ../times
import ./helpers { rows_under }

test "says so when practice wouldn't help" with scenarios {
  with_tool(() => {
    map = "room a, b\ntrick t 1/2\nstart a\nfinish b\npassage a -> b 1\npassage a -> b 2 trick t"
    expect run_command("-", input: map).stdout
      .ends_with("\n\nMastering any one trick wouldn't save time.\n")
  })
}

test "savings are hedged unless their searches finished" with scenarios {
  with_tool(() => {
    var savings = List<Text>()
    for budget in 1..8_000 by 50 {
      lines = run_command("crater.map --budget {budget}").stdout.lines().map(line => "{line}")
      row = lines.first_where(line => line.contains(". ") and line.contains("quick-kill"))
        else continue
      is_exact = not row.contains("about") and not row.contains("at least")
      expect is_exact or lines.any(line => line.contains("some may be missing or out of order"))
      expect row.contains("about") == (lines[0] != "Fastest route")
      savings.push(row.words().list()[4..].join(" "))
    }

    savings.dedup()
    expect savings == ["about 0:06.545", "at least 0:06.545", "0:06.545"]
  })
}

test "a saving by another route is hedged until no better route is left" with scenarios {
  with_tool(() => {
    var advice = List<Text>()
    for budget in 1..120 {
      run = run_command("- --budget {budget}", input: clip_and_toll)
      if not run.stdout.starts_with("Fastest") { continue }
      after_route = run.stdout.cut_text("go to d").1 else panic("the route is one move")
      advice.push(after_route.words().list().join(" "))
    }

    title = "Tricks most worth practicing"
    warning = "(the budget ran out, so some may be missing or out of order)"
    columns = "Trick Record Costs now Mastery saves Notes 1. clip 0% 0:00.000"
    advice.dedup()
    expect advice == [
      "No trick worth practicing was found before the budget ran out.",
      "{title} {warning} {columns} at least 0:28.000 by another route, which wins from 4% or less",
      "{title} {columns} 0:56.000 by another route, which wins from 2% or less",
      "{title} {columns} 0:56.000 by another route, which wins from 2%",
    ]
  })
}

test "a faster route that a trick's search comes across is the one that's printed" with scenarios {
  with_tool(() => {
    output = run_command("- --budget 20", input: two_tolls).stdout
    expect output.starts_with("Best route found before the budget ran out")
    expect output.lines()[1] == "Time: 0:03.500 expected, 0:01.500 with no misses"
    expect rows_under("Trick Record", output) == ["1. hop 50% 0:02.000 about 0:02.000"]
  })
}

test "a trick with no steps for a search saves what its shortcuts add up to" with scenarios {
  var map = """
    room a, b, c, d, side
    trick clip 0/5
    start a
    finish d
    passage a -> b 100
    passage b -> c 100
    passage c -> d 100
    passage a -> b 40 trick clip miss 60
    passage c -> side 10
    passage side -> d 20 trick clip miss 60
    """
  for at in 0..30 { map.add("\ntrick idle{at} 0/5") }

  with_tool(() => {
    expect run_command("- --budget 300", input: map) == CommandResult {
      stdout: """
        Fastest route
        Time: 5:00.000 expected, 5:00.000 with no misses

          Target     Takes  Move     Notes
        1:40.000  1:40.000  go to b
        3:20.000  1:40.000  go to c
        5:00.000  1:40.000  go to d

        Tricks most worth practicing (the budget ran out, so some may be missing or out of order)
            Trick  Record  Costs now      Mastery saves  Notes
        1.  clip       0%   0:00.000  at least 2:10.000  by another route, which wins from 49% or less

        """,
    }
  })
}

test "a hundred tricks don't hide the best one, wherever it's declared" with scenarios {
  set_time_limit(120s)
  with_tool(() => {
    (best, has_others) = (each(0, 50, 99), each(false, true))
    var map = "room a, b\nstart a\nfinish b\npassage a -> b 600\n"
    for at in 0..16 { map.add("objective o{at} in a 1\n") }
    for at in 0..100 {
      map.add("trick t{at} 0/5\n")
      if at == best { map.add("passage a -> b 1 trick t{at}\n") }
      if at != best and has_others { map.add("passage a -> b 590 trick t{at}\n") }
    }

    // A search of this map takes just over a million steps.
    ranked = rows_under("Trick Record", run_command("- --budget 2000000", input: map).stdout)
    expect ranked.size == if has_others { 100 } else { 1 }
    expect ranked[0].replace("at least ", "")
      == "1. t{best} 0% 0:00.000 9:59.000 by another route, which wins from 1%"
  })
}

// Returns how many of the map's tricks have a shortcut, though they had no steps for a search.
fn expect_no_shortcut_hidden(sketch: Sketch) -> Int {
  crowd = List.filled_by(300, at => "trick idle{at} 0%\n").join("")
  run = run_command("- --budget 2000 --save plan{sketch.options()}", input: sketch.text() + crowd)
  if not run.stdout.starts_with("Fastest") { return 0 }
  today = sketch.fastest_time() else panic("there's a route")
  saved = read_file("plan") else panic("the plan was saved")
  var shortcuts = 0
  for trick in 0..sketch.landed.size {
    row = rows_under("Trick Record", run.stdout).first_where(each => each.contains(". t{trick} "))
    cells = (row else "").replace("at least ", "").words().list().map(cell => "{cell}")
    saving = cells.get(4).map(cell => times.parse(cell) else panic("it's a time")) else 0
    at_best = sketch.with_mastered(trick).fastest_time() else today
    expect today - sketch.time_with_a_shortcut(trick, saved) <= saving <= today - at_best
    if row is some(text) and text.contains("at least") and text.contains("wins") { shortcuts += 1 }
  }

  shortcuts
}

test "on random maps with a crowd of tricks, each saves at least what its best shortcut does"
    with scenarios {
  set_time_limit(120s)
  with_tool(() => {
    shortcuts = List.filled_by(500, seed => {
      expect_no_shortcut_hidden(match seed % 5 {
        0 => random_ledges(seed)
        1 => random_race(seed)
        else => random_playground(seed)
      })
    })

    expect shortcuts.sum() > 100
  })
}
