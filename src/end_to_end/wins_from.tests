// The "wins from" note on a trick that pays by another route.
import server/scenarios { CommandResult, read_file, run_command }
import ../main { with_tool }
import ../model { Sketch }
import ../random_maps { random_ledges, random_race, random_sketch }
import ./helpers { rows_under }

// Returns the first row of the ranking, on a map with these passages from a to b.
fn top_advice(trick: Str, passages: [Text]) -> Text {
  ways = passages.map(each => "passage a -> b {each}\n").join("")
  output = run_command("-", input: "room a, b\ntrick {trick}\nstart a\nfinish b\n{ways}").stdout
  rows_under("Trick Record", output)[0]
}

test "a trick wins from where any route does, and not just the one that's best once it's mastered"
    with scenarios {
  with_tool(() => {
    expect top_advice("t 0/5", ["60", "10 trick t miss 200", "11 trick t miss 1"])
      == "1. t 0% 0:00.000 0:50.000 by another route, which wins from 3%"
    expect top_advice("dive 1/2", [
      "20 trick dive miss 2",
      "14 trick dive miss 100",
      "15 trick dive miss 30",
    ]) == "1. dive 50% 0:02.000 0:08.000 by another route, which wins from 85%"
  })
}

test "with too few steps to search, a note is for the route that mastery gives" with scenarios {
  map = """
    room a, b
    trick t 0/5
    start a
    finish b
    passage a -> b 60
    passage a -> b 10 trick t miss 200
    passage a -> b 11 trick t miss 1
    """
  with_tool(() => {
    expect run_command("- --budget 18", input: map) == CommandResult {
      stdout: """
        Fastest route
        Time: 1:00.000 expected, 1:00.000 with no misses

          Target     Takes  Move     Notes
        1:00.000  1:00.000  go to b

        Tricks most worth practicing
            Trick  Record  Costs now  Mastery saves  Notes
        1.  t          0%   0:00.000       0:50.000  by another route, which wins from 81% or less

        """,
    }
  })
}

type Note = lowest | lowest_with_gaps | or_less

// Returns the kind of each note, on each of the budgets.
fn expect_the_models_notes(sketch: Sketch, budgets: [Int]) -> List<Note> {
  var notes = List<Note>(), known = Map<(Int, Text), List<Int>>()
  for budget in budgets {
    run = run_command("- --budget {budget} --save plan{sketch.options()}", input: sketch.text())
    for row in rows_under("Trick Record", run.stdout) {
      (_, some(note)) = row.cut_text("wins from ") else continue
      (digits, ending) = note.cut('%')
      trick = row.words().list()[1][1..].to_int() else panic("a trick is t and a number")
      saved = read_file("plan") else panic("the plan was saved")
      wins =
        copy known.get_or_insert_by((trick, saved), () => sketch.winning_percents(trick, saved))
      if ending == " or less" {
        expect budget < 1_000_000 and wins.has(digits.to_int() else 0)
        notes.push(:or_less)
      } else {
        expect (sketch.text(), "{note}") == (sketch.text(), "{wins[0]}%")
        notes.push(if wins.size == 101 - wins[0] { :lowest } else { :lowest_with_gaps })
      }
    }
  }

  notes
}

test "on random maps, no route wins below \"wins from\", unless a small budget makes it \"or less\""
    with scenarios {
  set_time_limit(120s)
  with_tool(() => {
    var notes = List<Note>()
    for seed in 0..300 {
      notes += expect_the_models_notes(random_ledges(seed), [60, 300, 1_000_000])
      notes += expect_the_models_notes(random_sketch(seed), [400, 1_000_000])
      notes += expect_the_models_notes(random_race(seed), [1_000_000])
    }

    // Rounding can make a route win at one percentage, and not at a higher one.
    for kind in Note.all { expect notes.count(each => each == kind) > 3 }
  })
}
