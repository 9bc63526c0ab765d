// --save: what's written, what happens when that fails, and which files are never replaced.
import file_details
import random
import server/scenarios {
  CommandResult, check_all_or_nothing, check_concurrent, main_host, read_file, read_file_bytes,
  run_command, start_command, write_file,
}
import ../main { with_tool }
import ../sample_maps { crater, keep, keep_route, sky, two_tolls, wall, wall_report }
import ./helpers { refused, run_with_route }

test "a saved route is read back as her own, and can be saved over" with scenarios {
  with_tool(() => {
    saved = "go to cave way 2\ngo to vault\nOBJECTIVE idol\n"
    write_file("wall.map", wall)
    expect run_command("wall.map --save best.route") == CommandResult { stdout: wall_report }
    expect read_file("best.route") == saved
    expect run_command("wall.map --route best.route --save best.route")
      == CommandResult { stdout: "{wall_report}\nThe planned route is yours.\n" }
    expect read_file("best.route") == saved
  })
}

test "it's the planned route that's saved, and the report is the same" with scenarios {
  with_tool(() => {
    expect run_with_route(keep, keep_route) == run_with_route(keep, keep_route, "--save my.route")
    expect read_file("my.route") == """
      go to hall
      go to tower way 2
      OBJECTIVE bell
      go to loft
      pick up boots
      go to hall
      go to crypt way 2
      OBJECTIVE lich
      RETURN to gate

      """
  })
}

test "if a trick's search finds a faster route, that's the one that's saved" with scenarios {
  with_tool(() => {
    expect run_command("- --budget 20 --save r", input: two_tolls).exit_code == 0
    expect read_file("r") == "go to b way 2\ngo to c way 1\n"
  })
}

test "with no route to save, the file is untouched" with scenarios {
  with_tool(() => {
    write_file("r", "go to old")
    for file in ["r", "new"] {
      expect run_command("- --save {file}", input: "room a, b\nstart a\nfinish b").exit_code == 1
      expect run_command("crater.map --route r --save {file}").exit_code == 2
      expect run_command("crater.map --budget 1 --save {file}").exit_code == 4
    }

    expect read_file("r") == "go to old" and read_file("new") is none
  })
}

test "a device is written to, whatever it holds" with scenarios {
  with_tool(() => {
    write_file("/dev/printer", "ready\n")
    expect run_command("- --save /dev/printer", input: wall)
      == CommandResult { stdout: wall_report }
    expect read_file("/dev/printer") == "ready\ngo to cave way 2\ngo to vault\nOBJECTIVE idol\n"
  })
}

test "if the route can't be saved, the report is still printed" with scenarios {
  with_tool(() => {
    write_file("r", "go to old")
    main_host().edit_disk(disk => { disk.free_bytes = 0 })
    expect run_command("- --save r", input: wall) == CommandResult {
      exit_code: 3,
      stdout: wall_report,
      stderr: "speedroute: the route wasn't saved: \"r\": the disk is full\n",
    }

    expect read_file("r") == "go to old"
  })
}

test "a file in a missing folder isn't refused before the search" with scenarios {
  map = "room a, b\ntrick hop 1/2\nstart a\nfinish b\npassage a -> b 1\npassage a -> b 2 trick hop"
  with_tool(() => {
    expect run_command("- --save missing/best.route", input: map) == CommandResult {
      exit_code: 3,
      stdout: """
        Fastest route
        Time: 0:01.000 expected, 0:01.000 with no misses

          Target     Takes  Move     Notes
        0:01.000  0:01.000  go to b

        Mastering any one trick wouldn't save time.

        """,
      stderr: "speedroute: the route wasn't saved: \"missing/best.route\": no such file or folder\n",
    }
  })
}

test "her route is replaced whole or not at all, whatever fails" with scenarios {
  with_tool(() => {
    write_file("keep.map", keep)
    write_file("r", keep_route)
    check_all_or_nothing("keep.map --route r --save r")
  })
}

test "two runs can save to one file at the same time" with scenarios {
  with_tool(() => {
    write_file("keep.map", keep)
    check_concurrent("keep.map --save r", "crater.map --save r")
  })
}

test "the route is saved even if the reader goes away" with scenarios {
  with_tool(() => {
    process = start_command("crater.map --save r")
    process.close_output()
    expect process.wait_for_exit(1m) == 141
    expect run_command("crater.map --route r").stdout.ends_with("The planned route is yours.\n")
  })
}

test "saving to standard output or over the map is refused" with scenarios {
  with_tool(() => {
    expect run_command("crater.map --save ./crater.map") == refused("--save would replace the map")
    expect read_file("crater.map") == crater.utf8()
    for dash in ["--save -", "--save=-"] {
      run = run_command("crater.map {dash}")
      expect run.exit_code == 2 and run.stdout == "" and read_file("-") is none
    }
  })
}

const pond = "# Another game\nroom shore, isle\nstart shore\npassage shore -> isle 12\n"
  + "objective pearl in isle 3\n"

fn would_replace(reason: Str = "isn't a route") -> CommandResult {
  refused("--save would replace a file that {reason}")
}

test "another map isn't saved over, and nor is one that came through a pipe" with scenarios {
  with_tool(() => {
    write_file("pond.map", pond)
    expect run_command("crater.map --save pond.map") == would_replace()
    expect run_command("- --save pond.map", input: pond) == would_replace()
    expect read_file("pond.map") == pond
  })
}

test "a file that can't be read, or isn't text, isn't saved over" with scenarios {
  with_tool(() => {
    write_file("binary", concat(["# ", [u8(0xff)]]))
    expect run_command("crater.map --save binary") == would_replace()

    write_file("r", "go to old")
    main_host().edit_disk(disk => {
      with Fs, Disk, FileInfo, FileControl = edit disk { file_details.chmod("r", 0o200) }
    })

    expect run_command("crater.map --save r")
      == would_replace(`can't be read: "r": access is denied`)
    expect read_file("r") == "go to old"
  })
}

test "a file that isn't a route is refused after the other mistakes, and before the search"
    with scenarios {
  with_tool(() => {
    write_file("pond.map", pond)
    expect run_with_route("", "", "--save pond.map") == refused(`the map has no "start" line`)
    expect run_with_route(sky, "", "--save pond.map --without hop")
      == refused(`--without: the map has no trick "hop"`)
    expect run_with_route(sky, "", "--save pond.map")
      == refused("the route stops with objectives left: sun, moon")
    expect run_command("crater.map --budget 1 --save pond.map") == would_replace()
    expect run_command("- --save pond.map", input: "room a, b\nstart a\nfinish b")
      == would_replace()
  })
}

// Lines that a route for some map could have, and lines that none could.
const route_lines: List<Text> = [
  "",
  " \t",
  "# room a, b",
  "go to hall",
  "go to way",
  "go to way way 3",
  " go\tto 城#way",
  "pick up bag  # slow",
  "pick up up",
  "objective lich",
  "OBJECTIVE in",
  "return to gate",
  "RETURN to ->",
]

const other_lines: List<Text> = [
  "Dear diary",
  "Fastest route",
  "0:06.000  0:06.000  go to shaft",
  "go",
  "go to",
  "go hall",
  "Go to hall",
  "go to the shop",
  "go to hall way",
  "go to hall way 0",
  "go to hall way 2 now",
  "go to ,",
  "go to \u{0}",
  "pick bag",
  "pick up milk, eggs",
  "pick up bag way 1",
  "objective",
  "return 0",
  "return to gate way 1",
  "go to hall\rgo to gate",
]

test "a file is saved over exactly when each of its lines could be in a route" with scenarios {
  with_tool(() => {
    write_file("wall.map", wall)
    strays = other_lines + keep.lines().map(line => "{line}")
    for seed in 0..strays.size * 8 {
      var rng = random.new(seed)
      var lines = List.filled_by(rng.below(6), _ => route_lines[rng.below(route_lines.size)])
      is_route = seed % 4 == 0
      if not is_route { lines.insert(rng.below(lines.size + 1), strays[seed / 8]) }
      text = ["", "\u{feff}"][rng.below(2)] + lines.join(["\n", "\r\n"][rng.below(2)])
      write_file("file", text)
      run = run_command("{["wall.map", "-"][rng.below(2)]} --save file", input: wall)
      expect (text, run)
        == (text, if is_route { CommandResult { stdout: wall_report } } else { would_replace() })
      expect read_file("file")
        == if is_route { "go to cave way 2\ngo to vault\nOBJECTIVE idol\n" } else { text }
    }
  })
}

test "whatever bytes follow a line that isn't a move, they're kept" (bytes: List<u8>)
    with scenarios {
  with_tool(() => {
    contents = concat(["go to hall\n?", bytes])
    write_file("file", contents)
    expect run_command("crater.map --save file") == would_replace()
    expect read_file_bytes("file") == contents
  })
}
