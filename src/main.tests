// These tests run the real main on a simulated machine, and are about the command line and its
// streams. end_to_end/ has a file for each other subject.
import server/scenarios { run_command, start_command, write_file }
import ./end_to_end/helpers { refused }
import ./sample_maps { crater }

// Runs the scene on a machine that has the tool and crater.map.
pub fn with_tool(scene: fn()) {
  scenarios.run(main, autostart: false, () => {
    write_file("crater.map", crater)
    scene()
  })
}

test "bad input is refused with a reason" with scenarios {
  with_tool(() => {
    write_file("binary.map", [u8(0xff)])
    expect run_command("binary.map") == refused("the map isn't UTF-8 text")
    expect run_command("x") == refused(`"x": no such file or folder`)
    expect run_command("-", input: "") == refused(`the map has no "start" line`)
    expect run_command("-", input: "room a\n\nstart b")
      == refused(`line 3: the room "b" isn't declared above this line`)
    expect not run_command("-", input: "room \u{1b}[2J").stderr.contains("\u{1b}")
    expect run_command("crater.map --budget 0").exit_code == 2
    expect run_command("").exit_code == 2
  })
}

test "only a map's first mistake is reported" with scenarios {
  map = "room a, b\nability dash\n\nstart a with dash\npassage a -> b 1 spends dash\nfinish c\n"
  with_tool(() => {
    expect run_command("-", input: map)
      == refused(`line 5: "dash" is an ability, so it can be needed but not spent`)
  })
}

test "the help offers - only for input" with scenarios {
  with_tool(() => {
    help = run_command("--help").stdout
    expect help.lines().count(line => line.contains("- for standard input")) == 2
    expect not help.contains("output")
  })
}

test "a route that's too long to count is refused" with scenarios {
  map = "trick t 1/1000000\nroom r0\nstart r0\n"
    + List
      .filled_by(12_000, at => "room r{at + 1}\npassage r{at} -> r{at + 1} 24:00:00 trick t\n")
      .join("")
  with_tool(() => {
    expect run_command("-", input: "{map}finish r12000")
      == refused("a route on this map takes too long to count (over 30 million years)")
  })
}

test "a reader that goes away ends the tool with 141" with scenarios {
  with_tool(() => {
    process = start_command("crater.map")
    process.close_output()
    expect process.wait_for_exit(1m) == 141
  })
}
