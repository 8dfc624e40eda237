// These tests run the real main on a simulated machine. This file has the shared helpers, and
// covers the command line, the report and several levels in one run. The other subjects are in
// main_pictures.tests, main_tile_sets.tests and main_saving.tests.
import server/scenarios { CommandResult, read_file, run_command, write_file }

pub const tile_text = """
  .. grass walkable any
  ~~ water blocked  sketch
  w0 water blocked  middle
  ww water blocked  w
  we water blocked  e
  L0 water blocked  middle +lily
  """

const pond_tiles = """
  .. grass walkable any
  ~~ water blocked sketch
  w4 water blocked w
  w5 water blocked middle
  w6 water blocked e
  L5 water blocked middle +lily

  """

// One river, with a bank in each room.
pub const sketched = "room west at 0 0\n.. ~~ // bank\n\nroom east at 2 0\nww w0! ~~ ..\n"
pub const corrected = "room west at 0 0\n.. ww // bank\n\nroom east at 2 0\nw0 w0! we ..\n"

pub fn with_tool(scene: fn()) {
  with_files([("tiles", tile_text), ("river", sketched)], scene)
}

pub fn with_files(files: [(Str, [u8])], scene: fn()) {
  scenarios.run(main, autostart: false, files: files, scene)
}

// Expects these lines from `--check`, and an exit code of 1.
pub fn expect_check(tiles: Str, level: Str, report: Str) {
  write_file("tiles", tiles)
  write_file("level", level)
  expect run_command("--check tiles level") == CommandResult { exit_code: 1, stdout: "{report}\n" }
  expect read_file("level") == level
}

pub fn is_printed_as_typed(name: Str) -> Bool { safe_line(name) == "{name}\n" }

// Runs and their reports

test "a level is corrected in place, across its rooms, and then needs nothing" with scenarios {
  with_tool(() => {
    expect run_command("tiles river")
      == CommandResult { stdout: "river: 3 tiles replaced, 0 not drawn\n" }
    expect read_file("river") == corrected
    expect run_command("tiles river")
      == CommandResult { stdout: "river: 0 tiles replaced, 0 not drawn\n" }
    expect run_command("--check tiles river")
      == CommandResult { stdout: "river: 0 tiles to replace, 0 not drawn\n" }
    expect read_file("river") == corrected
  })
}

test "--check lists the changes and makes none" with scenarios {
  with_tool(() => {
    stdout = """
      river:2: room west, row 1, column 2: would replace ~~ with ww
      river:5: room east, row 1, column 1: would replace ww with w0
      river:5: room east, row 1, column 3: would replace ~~ with we
      river: 3 tiles to replace, 0 not drawn

      """
    expect run_command("--check tiles river") == CommandResult { exit_code: 1, stdout }
    expect read_file("river") == sketched
  })
}

test "shapes that aren't drawn are listed, and the rest is still corrected" with scenarios {
  with_tool(() => {
    write_file("pools", "room pools at 0 0\n.. w0 .. L0 ~~ ..")
    stdout = """
      pools:2: room pools, row 1, column 2: not drawn: water blocked e w
      pools:2: room pools, row 1, column 4: not drawn: water blocked w +lily
      pools: 1 tile replaced, 2 not drawn

      """
    expect run_command("tiles pools") == CommandResult { exit_code: 1, stdout }
    expect read_file("pools") == "room pools at 0 0\n.. w0 .. L0 we .."
  })
}

test "--check reads byte order marks, Windows line endings and tabs" with scenarios {
  tiles = "\u{feff}{pond_tiles.replace("\n", "\r\n")}"
  level = "\u{feff}room far at 2147483647 -2147483648\r\n~~\t~~ // past the range\r\n\r\n"
    + "room far at 2147483646 -2147483648\r\n..\r\nroom near at -2147483648 -2147483648\r\n\tw4"
  report = """
    level:2: room far, row 1, column 1: would replace ~~ with w4
    level:2: room far, row 1, column 2: would replace ~~ with w5
    level:7: room near, row 1, column 1: would replace w4 with w5
    level: 3 tiles to replace, 0 not drawn
    """
  with_tool(() => expect_check(tiles, level, report))
}

test "--check lists neither a pinned tile nor a loose one that fits" with scenarios {
  tiles = "{pond_tiles}w? water blocked e? w?\nw* water blocked any\n"
  level = "room a at 0 0\n.. ~~ .. ~~ w* .. ~~! .. L5! ..\n"
  report = """
    level:2: room a, row 1, column 2: would replace ~~ with w?
    level:2: room a, row 1, column 4: would replace ~~ with w4
    level: 2 tiles to replace, 0 not drawn
    """
  with_tool(() => expect_check(tiles, level, report))
}

test "a wrong command line changes nothing" with scenarios {
  with_tool(() => {
    expect run_command("river tiles") == CommandResult {
      exit_code: 2,
      stderr: "tilefix: river:1: a code can't be 'room', or hold '!' or a control character\n",
    }

    expect run_command("tiles tiles") == CommandResult {
      exit_code: 2,
      stderr: "tilefix: tiles:1: expected 'room NAME at X Y' before the first row\n",
    }

    expect run_command("gone river")
      == CommandResult { exit_code: 2, stderr: "tilefix: gone: no such file or folder\n" }
    no_level = run_command("tiles")
    expect no_level.exit_code == 2 and no_level.stdout == "" and no_level.stderr.contains("LEVEL")
    expect run_command("--help").stdout.contains("usage")
    expect read_file("tiles") == tile_text and read_file("river") == sketched
  })
}

// Rooms and several levels

test "rooms in different files are never joined, and may overlap" with scenarios {
  with_tool(() => {
    write_file("bank", "room bank at 0 0\n.. w0!\n")
    write_file("lake", "room lake at -1 0\n~~\n")
    write_file("over", "room over at 0 0\n~~\n")
    expect run_command("tiles bank lake over").exit_code == 0
    expect read_file("lake") == "room lake at -1 0\nw0\n"
    expect read_file("over") == "room over at 0 0\nw0\n"
  })
}

test "rooms are joined at the ends of the range, and the ends don't meet" with scenarios {
  with_tool(() => {
    far = """
      room a at 2147483647 2147483647
      ~~ ~~
      room a at 2147483646 2147483647
      ..
      room a at -2147483648 2147483647
      ~~
      room a at -2147483648 -2147483648
      ~~ ..
      """
    write_file("far", far)
    expect run_command("tiles far").exit_code == 0
    expect read_file("far")
      == far.replace("~~ ~~", "ww w0").replace("~~ ..", "we ..").replace("~~", "w0")
  })
}

test "the worst level sets the exit code, whichever comes first" with scenarios {
  (names, exit_code) =
    each(("pool river", 1), ("river pool", 1), ("gone pool", 2), ("pool gone", 2))
  option = each("", "--check ")
  with_tool(() => {
    write_file("river", corrected)
    write_file("pool", "room pool at 0 0\n.. w0 ..")
    expect run_command("{option}tiles {names}").exit_code == exit_code
  })
}

test "a level that can't be used is left alone, and the others are corrected" with scenarios {
  with_tool(() => {
    typo = "room a at 0 0\n~~ ~~\n~~ w9\n"
    write_file("typo", typo)
    write_file("binary", [u8(0xff)])
    expect run_command("tiles typo gone binary river") == CommandResult {
      exit_code: 2,
      stdout: "river: 3 tiles replaced, 0 not drawn\n",
      stderr: """
        tilefix: typo:3: 'w9' isn't in the tile set
        tilefix: gone: no such file or folder
        tilefix: binary: it isn't UTF-8 text

        """,
    }

    expect read_file("typo") == typo and read_file("gone") is none
    expect read_file("river") == corrected
  })
}

test "each level that can be used gets its own report, in the order given" with scenarios {
  typo = "room a at 0 0\n~~ ~~\n~~ w9\n"
  listed = "east:2: room a, row 1, column 3: not drawn: water blocked w +lily"
  with_files([("tiles", pond_tiles), ("typo", typo)], () => {
    write_file("west", "room a at 0 0\n.. ~~ ~~\n")
    write_file("east", "room a at 0 0\n~~ .. L5\n")
    expect run_command("tiles west typo gone east") == CommandResult {
      exit_code: 2,
      stdout: "west: 2 tiles replaced, 0 not drawn\n{listed}\neast: 1 tile replaced, 1 not drawn\n",
      stderr: "tilefix: typo:3: 'w9' isn't in the tile set\ntilefix: gone: no such file or folder\n",
    }

    expect read_file("west") == "room a at 0 0\n.. w4 w5\n"
    expect read_file("east") == "room a at 0 0\nw6 .. L5\n"
    expect read_file("typo") == typo

    stdout = """
      west: 0 tiles to replace, 0 not drawn
      {listed}
      east: 0 tiles to replace, 1 not drawn

      """
    expect run_command("--check tiles west east") == CommandResult { exit_code: 1, stdout }
  })
}

test "a level whose rooms overlap is refused at the row where they do" with scenarios {
  level = "room hall at 0 0\n.. ~~\nroom yard at 1 -1\n~~\n~~\n"
  stderr = "tilefix: level:5: room 'yard' overlaps room 'hall' at 1 0\n"
  with_files([("tiles", pond_tiles), ("level", level)], () => {
    expect run_command("tiles level") == CommandResult { exit_code: 2, stderr }
  })
}
