// These tests run the real main on a simulated machine.
import file_details
import sim
import server/scenarios {
  CommandResult, check_all_or_nothing, check_concurrent, main_host, read_file, run_command,
  write_file,
}

const tile_text = """
  .. grass walkable any
  ~~ water blocked  sketch
  w0 water blocked  middle
  ww water blocked  w
  we water blocked  e
  L0 water blocked  middle +lily
  """

// One river, with a bank in each room.
const sketched = "room west at 0 0\n.. ~~ // bank\n\nroom east at 2 0\nww w0! ~~ ..\n"
const corrected = "room west at 0 0\n.. ww // bank\n\nroom east at 2 0\nw0 w0! we ..\n"

fn with_tool(scene: fn()) {
  scenarios.run(main, autostart: false, files: [("tiles", tile_text), ("river", sketched)], scene)
}

test "a level is corrected in place, across its rooms, and then needs nothing" with scenarios {
  with_tool(() => {
    expect run_command("tiles river")
      == CommandResult { stdout: "river: 3 tiles replaced, 0 not drawn\n" }
    expect read_file("river") == corrected
    expect run_command("tiles river")
      == CommandResult { stdout: "river: 0 tiles replaced, 0 not drawn\n" }
    expect run_command("--check tiles river")
      == CommandResult { stdout: "river: 0 tiles to replace, 0 not drawn\n" }
    expect read_file("river") == corrected
  })
}

test "--check lists the changes and makes none" with scenarios {
  with_tool(() => {
    stdout = """
      river:2: room west, row 1, column 2: would replace ~~ with ww
      river:5: room east, row 1, column 1: would replace ww with w0
      river:5: room east, row 1, column 3: would replace ~~ with we
      river: 3 tiles to replace, 0 not drawn

      """
    expect run_command("--check tiles river") == CommandResult { exit_code: 1, stdout }
    expect read_file("river") == sketched
  })
}

test "shapes that aren't drawn are listed, and the rest is still corrected" with scenarios {
  with_tool(() => {
    write_file("pools", "room pools at 0 0\n.. w0 .. L0 ~~ ..")
    stdout = """
      pools:2: room pools, row 1, column 2: not drawn: water blocked e w
      pools:2: room pools, row 1, column 4: not drawn: water blocked w +lily
      pools: 1 tile replaced, 2 not drawn

      """
    expect run_command("tiles pools") == CommandResult { exit_code: 1, stdout }
    expect read_file("pools") == "room pools at 0 0\n.. w0 .. L0 we .."
  })
}

// Expects these lines from `--check`, and an exit code of 1.
fn expect_check(tiles: Str, level: Str, report: Str) {
  write_file("tiles", tiles)
  write_file("level", level)
  expect run_command("--check tiles level") == CommandResult { exit_code: 1, stdout: "{report}\n" }
  expect read_file("level") == level
}

test "a path runs on to a bridge that it joins, and the bridge still ends there" with scenarios {
  tiles = """
    path joins bridge
    .. grass walkable any
    ~~ water blocked sketch
    w4 water blocked w
    w6 water blocked e
    :: path walkable sketch
    p- path walkable n s
    p> path walkable n e s
    b< bridge walkable n s w
    b> bridge walkable n e s
    water joins bridge
    """
  level = "room west at 0 0\n.. ~~\np> b>\n.. ~~\nroom east at 2 0\n~~ ..\nb> ::\n~~ ..\n"
  report = """
    level:2: room west, row 1, column 2: would replace ~~ with w4
    level:3: room west, row 2, column 1: would replace p> with p-
    level:3: room west, row 2, column 2: would replace b> with b<
    level:4: room west, row 3, column 2: would replace ~~ with w4
    level:6: room east, row 1, column 1: would replace ~~ with w6
    level:7: room east, row 2, column 2: would replace :: with p-
    level:8: room east, row 3, column 1: would replace ~~ with w6
    level: 7 tiles to replace, 0 not drawn
    """
  with_tool(() => expect_check(tiles, level, report))
}

test "joins count for inner corners, and don't chain" with scenarios {
  tiles = """
    ~~ water blocked sketch
    w5 water blocked middle
    wb water blocked ne
    ## wall blocked sketch
    [] gate walkable any
    water joins wall
    wall joins gate
    water joins wall
    """
  report = """
    level:2: room moat, row 1, column 1: not drawn: wall blocked s
    level:2: room moat, row 1, column 2: not drawn: wall blocked s
    level:2: room moat, row 1, column 4: not drawn: wall blocked s
    level:3: room moat, row 2, column 1: would replace ~~ with w5
    level:3: room moat, row 2, column 2: would replace ~~ with wb
    level:3: room moat, row 2, column 3: not drawn: water blocked n
    level:3: room moat, row 2, column 4: not drawn: water blocked nw
    level: 2 tiles to replace, 5 not drawn
    """
  with_tool(() => expect_check(tiles, "room moat at 0 0\n## ## [] ##\n~~ ~~ ~~ ~~\n", report))
}

test "a side that names a terrain is used against it, and nowhere else" with scenarios {
  tiles = """
    .. grass walkable any
    ,, sand walkable any
    ## wall blocked any
    ~~ water blocked sketch
    w8 water blocked n
    s8 water blocked n:sand
    R? water blocked n? +rock
    wb water blocked ne
    sb water blocked ne:sand
    w4 water blocked w
    s7 water blocked n:sand w
    w5 water blocked middle
    """
  level = """
    room shore at 0 0
    .. ,, ,, ,,  ,, ## ..
    s8 w8 s8 w8! R? ~~ w8
    room cove at 20 0
    w5! ,,
    wb  s8
    room corner at 30 0
    .. ,,
    .. ~~
    """
  report = """
    level:3: room shore, row 2, column 1: would replace s8 with w8
    level:3: room shore, row 2, column 2: would replace w8 with s8
    level:3: room shore, row 2, column 6: would replace ~~ with w8
    level:6: room cove, row 2, column 1: would replace wb with sb
    level:9: room corner, row 2, column 2: would replace ~~ with s7
    level: 5 tiles to replace, 0 not drawn
    """
  with_tool(() => expect_check(tiles, level, report))
}

const beach_tiles = """
  .. grass walkable any
  ,, sand walkable any
  ~~ water blocked sketch
  w7 water blocked n w
  w8 water blocked n
  w9 water blocked n e
  s8 water blocked n:sand
  s9 water blocked n:sand e
  L8 water blocked n +lily
  L5 water blocked middle +lily
  """

const beach = """
  room beach at 0 0
  .. ,, ,, ,, ,, ,,
  .. ~~ ~~ L5 s9 ,,
  room pool at 10 0
  .. ,, ..
  .. ~~ ..
  """

test "a cell that gets a stand-in counts as both replaced and not drawn" with scenarios {
  report = """
    level:3: room beach, row 2, column 2: would replace ~~ with w7
    level:3: room beach, row 2, column 2: not drawn: water blocked n:sand w
    level:3: room beach, row 2, column 3: would replace ~~ with s8
    level:3: room beach, row 2, column 4: would replace L5 with L8
    level:3: room beach, row 2, column 4: not drawn: water blocked n:sand +lily
    level:3: room beach, row 2, column 5: would replace s9 with w9
    level:3: room beach, row 2, column 5: not drawn: water blocked n:sand e:sand
    level:6: room pool, row 2, column 2: not drawn: water blocked n:sand e w
    level: 4 tiles to replace, 4 not drawn
    """
  with_tool(() => expect_check(beach_tiles, beach, report))
}

test "a stand-in stays, and is listed on every run until its picture is drawn" with scenarios {
  listed = """
    level:3: room beach, row 2, column 2: not drawn: water blocked n:sand w
    level:3: room beach, row 2, column 4: not drawn: water blocked n:sand +lily
    level:3: room beach, row 2, column 5: not drawn: water blocked n:sand e:sand
    level:6: room pool, row 2, column 2: not drawn: water blocked n:sand e w
    """
  once_drawn = """
    level:3: room beach, row 2, column 2: would replace w7 with s7
    level:3: room beach, row 2, column 4: not drawn: water blocked n:sand +lily
    level:3: room beach, row 2, column 5: not drawn: water blocked n:sand e:sand
    level:6: room pool, row 2, column 2: not drawn: water blocked n:sand e w
    level: 1 tile to replace, 3 not drawn
    """
  saved = beach.replace("~~ ~~ L5 s9", "w7 s8 L8 w9")
  with_tool(() => {
    write_file("tiles", beach_tiles)
    write_file("level", beach)
    for count in [4, 0] {
      stdout = "{listed}\nlevel: {count} tiles replaced, 4 not drawn\n"
      expect run_command("tiles level") == CommandResult { exit_code: 1, stdout }
      expect read_file("level") == saved
    }

    expect_check("{beach_tiles}\ns7 water blocked n:sand w", saved, once_drawn)
  })
}

test "a rare picture is used wherever no ordinary one fits as closely" with scenarios {
  tiles = """
    .. grass walkable any
    ~~ water blocked sketch
    w? water blocked n?
    wR water blocked n rare
    L5 water blocked middle +lily
    L8 water blocked n rare +lily
    """
  report = """
    level:3: room shore, row 2, column 1: would replace ~~ with wR
    level:3: room shore, row 2, column 2: would replace ~~ with wR
    level:3: room shore, row 2, column 3: would replace L5 with L8
    level:3: room shore, row 2, column 4: would replace ~~ with wR
    level: 4 tiles to replace, 0 not drawn
    """
  with_tool(() => expect_check(tiles, "room shore at 0 0\n.. .. .. ..\n~~ ~~ L5 ~~\n", report))
}

test "a sketched lake of 900 cells gets a few fish, and then needs nothing" with scenarios {
  tiles = """
    ~~ water blocked sketch
    w5 water blocked middle
    wm water blocked middle
    wF water blocked middle rare
    """
  row = "~~ ".repeat(29) + "~~\n"
  with_tool(() => {
    write_file("tiles", tiles)
    write_file("level", "room lake at 0 0\n{row.repeat(30)}")
    expect run_command("tiles level")
      == CommandResult { stdout: "level: 900 tiles replaced, 0 not drawn\n" }
    expect read_file("level") is some(lake) and 15 <= lake.count("wF") <= 45
    expect run_command("--check tiles level")
      == CommandResult { stdout: "level: 0 tiles to replace, 0 not drawn\n" }
  })
}

test "beside a rare picture, even in the next room, an ordinary one is repeated" with scenarios {
  tiles = """
    ~~ water blocked sketch
    wF water blocked middle rare
    wG water blocked middle rare
    w5 water blocked middle
    """
  level = "room west at 0 0\n~~ ~~\n~~ wF!\n~~ ~~\nroom east at 2 0\n~~\n~~\n~~\n"
  report = """
    level:2: room west, row 1, column 1: would replace ~~ with w5
    level:2: room west, row 1, column 2: would replace ~~ with w5
    level:3: room west, row 2, column 1: would replace ~~ with w5
    level:4: room west, row 3, column 1: would replace ~~ with w5
    level:4: room west, row 3, column 2: would replace ~~ with w5
    level:6: room east, row 1, column 1: would replace ~~ with w5
    level:7: room east, row 2, column 1: would replace ~~ with w5
    level:8: room east, row 3, column 1: would replace ~~ with w5
    level: 8 tiles to replace, 0 not drawn
    """
  with_tool(() => expect_check(tiles, level, report))
}

const lily_tiles = """
  ,, sand walkable any
  ~~ water blocked sketch
  w5 water blocked middle
  wF water blocked middle rare
  LL water blocked sketch +lily
  S8 water blocked n:sand +lily
  L8 water blocked n rare +lily
  """

test "fish turn up below lilies that get an ordinary picture against the sand" with scenarios {
  report = """
    level:3: room a, row 2, column 1: would replace LL with S8
    level:4: room a, row 3, column 1: would replace ~~ with wF
    level: 2 tiles to replace, 0 not drawn
    """
  rows = [",, ", "LL ", "~~ "].map(code => code.repeat(3000))
  with_tool(() => {
    expect_check(lily_tiles, "room a at 5 3\n,,\nLL\n~~\n", report)
    write_file("level", "room a at 0 0\n{rows.join("\n")}")
    expect run_command("tiles level").exit_code == 0
    expect read_file("level") is some(shore)
      and shore.count("S8") == 3000
      and 50 <= shore.count("wF") <= 150
  })
}

test "a fish may land beside a lily that's only sometimes rare, but not a frog that always is"
    with scenarios {
  more = ".. grass walkable any\nFF water blocked sketch +frog\nF8 water blocked n rare +frog\n"
  (typed, shore, below) = each(("LL", "L8", "wF"), ("FF", "F8", "w5"))
  report = """
    level:3: room a, row 2, column 1: would replace {typed} with {shore}
    level:4: room a, row 3, column 1: would replace ~~ with {below}
    level: 2 tiles to replace, 0 not drawn
    """
  with_tool(() => expect_check("{lily_tiles}\n{more}", "room a at 5 3\n..\n{typed}\n~~\n", report))
}

test "a code, a terrain and a decoration may be called 'rare'" with scenarios {
  tiles = """
    rare rare walkable any rare +rare
    ~~ water blocked sketch
    wR water blocked n:rare rare
    w8 water blocked n:rare
    """
  report = """
    level:3: room bank, row 2, column 1: would replace ~~ with w8
    level:3: room bank, row 2, column 2: would replace ~~ with w8
    level:3: room bank, row 2, column 3: would replace ~~ with w8
    level: 3 tiles to replace, 0 not drawn
    """
  with_tool(() => expect_check(tiles, "room bank at -1 -1\nrare rare rare\n~~ ~~ ~~\n", report))
}

test "a rare picture can stand in, and no line that's listed says 'rare'" with scenarios {
  tiles = """
    .. grass walkable any
    ,, sand walkable any
    ~~ water blocked sketch
    s8 water blocked n:sand
    wR water blocked n w rare
    wF water blocked middle rare
    """
  level = "room beach at 0 0\n.. ,, ,,\n.. ~~ wF\nroom pool at 10 0\n.. wF ..\n"
  report = """
    level:3: room beach, row 2, column 2: would replace ~~ with wR
    level:3: room beach, row 2, column 2: not drawn: water blocked n:sand w
    level:3: room beach, row 2, column 3: would replace wF with s8
    level:5: room pool, row 1, column 2: not drawn: water blocked e w
    level: 2 tiles to replace, 2 not drawn
    """
  with_tool(() => expect_check(tiles, level, report))
}

// Expects this line number and message about the tile set, and an untouched level.
fn expect_refusal(tiles: Str, level: Str, complaint: Str) {
  write_file("tiles", tiles)
  write_file("level", level)
  expect run_command("tiles level")
    == CommandResult { exit_code: 2, stderr: "tilefix: tiles:{complaint}\n" }
  expect read_file("level") == level
}

test "a tile set with a wrong join, name or 'rare' is refused, and no level is touched"
    with scenarios {
  (tiles, complaint) = each(
    (
      "s8 water blocked n:sand\nwater joins lava\n,, sand walkable any\nwater joins sand\n",
      "2: a side can't name 'sand', since 'water' joins it",
    ),
    (
      "water joins lava\n,, sand walkable any\ns8 water blocked n:sand?\n",
      "4: a side can't have both a name and a '?', as 'n:sand?' does",
    ),
    ("w5 water blocked any rare\n.. water blocked sketch rare\n", "3: a sketch tile can't be rare"),
    (
      "w9 water blocked n e rare\nw7 water blocked n rare w\n",
      "3: expected 'rare' just once, straight after the shape",
    ),
  )

  with_tool(() => {
    expect_refusal("~~ water blocked sketch\n{tiles}", "room a at 0 0\n~~\n", complaint)
  })
}

test "a tile set that has '//' for a code is refused, so no row vanishes" with scenarios {
  tiles = """
    .. grass walkable any
    // slope walkable any  // the ramp
    ~~ water blocked sketch
    w8 water blocked n
    w5 water blocked middle
    """
  level = "room a at 0 0\n.. ..\n// ..\n~~ ~~\n"
  with_tool(() => {
    expect_refusal(tiles, level, "2: '//' can't be a code, since it begins a comment")
  })
}

test "a comment that isn't a tile's line with '//' for its code is skipped in both kinds of file"
    with scenarios {
  tiles = """
    // The walkable tiles
    .. grass walkable any // slope walkable any
    //
    // // slope walkable any
    // w9 water blocked n
    //w7 water blocked n
    // todo: water blocked n:sand w
    ~~ water blocked sketch
    w8 water blocked n
    """
  report = """
    level:4: room a, row 2, column 1: would replace ~~ with w8
    level:4: room a, row 2, column 2: would replace ~~ with w8
    level: 2 tiles to replace, 0 not drawn
    """
  with_tool(() => expect_check(tiles, "room a at 0 0\n.. ..\n// .. ..\n~~ ~~\n", report))
}

test "a name that ends in a direction mark is refused, with the mark's number" with scenarios {
  tiles = ".. grass walkable any\n~~ מים\u{200f} blocked sketch\n"
  complaint = "2: the name 'מים\\xe2\\x80\\x8f' holds U+200F, which a report can't print"
  with_tool(() => expect_refusal(tiles, "room a at 0 0\n~~\n", complaint))
}

test "a code, a room or a comment may hold a direction mark, and a name a non-joiner"
    with scenarios {
  tiles = "// pasted\u{200f}\n~\u{200f} מים blocked sketch +a\u{200c}b // \u{200f}\n"
  (room, printed) = each(("a", "a"), ("a\u{200f}", "a\u{fffd}"))
  stdout = """
    level:2: room {printed}, row 1, column 1: not drawn: מים blocked middle +a\u{200c}b
    level: 0 tiles replaced, 1 not drawn

    """
  with_tool(() => {
    write_file("tiles", tiles)
    write_file("level", "room {room} at 0 0\n~\u{200f}\n")
    expect run_command("tiles level") == CommandResult { exit_code: 1, stdout }
  })
}

// Has a name in each place where a `not drawn` line can, and one in a join.
fn tiles_named(names: [Text]) -> Text {
  [terrain, decoration, faced, joined] = names else panic("the test gives four names")
  """
    t{terrain} joins j{joined}
    ~ t{terrain} blocked sketch +{decoration}
    s t{terrain} walkable n:f{faced}
    , f{faced} walkable any
    = j{joined} walkable any
    """
}

test "a name is refused exactly when a report would change it" {
  place = each(0..4)
  for number in u32(0)..0x3000 {
    char = Char.of(number) else continue
    if char is ' ' | '\t' | '\r' | '\n' { continue }
    var names: [Text; 4] = ["a"; 4]
    names[place] = "a{char}b"
    file = tiles_named(names)
    if safe_line(names[place]) == "{names[place]}\n" {
      expect tiles.parse(file).find("~") is not none
    } else {
      expect tiles.parse(file) fails Mistake { line_number, message }
        and line_number == [1, 2, 3, 1][place]
        and message.contains("U+{Int(number).hex(4).upper_ascii()}")
    }
  }
}

// Any character, or one that means something in a file or can't be seen.
type Letter = any_char(Char) | odd(Odd)

table Odd    | text: Str {
  comment    | "//"
  colon      | ":"
  question   | "?"
  plus       | "+"
  pin        | "!"
  quote      | "\"\\"
  escape     | "\u{1b}"
  next_line  | "\u{85}"
  no_break   | "\u{a0}"
  non_joiner | "\u{200c}"
  rightward  | "\u{200e}"
  separator  | "\u{2028}"
  isolate    | "\u{2067}"
  order_mark | "\u{feff}"
  unknown    | "\u{fffd}"
}

test "a 'not drawn' line, copied as printed and given a code, makes a picture that fits" (
  letters: [Letter?; 4],
) with scenarios {
  tiles = tiles_named(letters.map(letter => match letter {
    some(:any_char(char)) => "a{char}"
    some(:odd(odd)) => "a{odd.text}"
    none => "a"
  }))

  with_tool(() => {
    write_file("tiles", tiles)
    write_file("level", "room a at 0 0\n, ,\n~ =\n")
    first = run_command("tiles level")
    if first.exit_code == 2 { return }
    line = first.stdout.lines()[0].cut_text("not drawn: ").1 else panic("the sketch is listed")
    write_file("tiles", "{tiles}\nN {line}")
    expect run_command("tiles level")
      == CommandResult { stdout: "level: 1 tile replaced, 0 not drawn\n" }
    expect read_file("level") == "room a at 0 0\n, ,\nN =\n"
  })
}

test "four shore pictures fill a gap that has one of them pinned behind it" with scenarios {
  tiles = """
    .. grass walkable any
    ~~ water blocked sketch
    w5 water blocked middle
    na water blocked n
    nb water blocked n
    nc water blocked n
    nd water blocked n
    """

  // Each shore picture is its own terrain here, so a repeat along the shore is listed.
  repeats = """
    .. grass walkable any
    w5 water blocked any
    na a blocked n e s? w?
    nb b blocked n e s? w?
    nc c blocked n e? s? w
    nd d blocked n e s? w?
    """
  with_tool(() => {
    write_file("tiles", tiles)
    write_file("repeats", repeats)
    write_file("level", "room a at 0 0\n.. .. ..  ..\nna ~~ ~~  nc\nw5 w5 nd! w5\n")
    expect run_command("tiles level")
      == CommandResult { stdout: "level: 2 tiles replaced, 0 not drawn\n" }
    expect run_command("--check repeats level")
      == CommandResult { stdout: "level: 0 tiles to replace, 0 not drawn\n" }
  })
}

test "rooms in different files are never joined, and may overlap" with scenarios {
  with_tool(() => {
    write_file("bank", "room bank at 0 0\n.. w0!\n")
    write_file("lake", "room lake at -1 0\n~~\n")
    write_file("over", "room over at 0 0\n~~\n")
    expect run_command("tiles bank lake over").exit_code == 0
    expect read_file("lake") == "room lake at -1 0\nw0\n"
    expect read_file("over") == "room over at 0 0\nw0\n"
  })
}

test "rooms are joined at the ends of the range, and the ends don't meet" with scenarios {
  with_tool(() => {
    far = """
      room a at 2147483647 2147483647
      ~~ ~~
      room a at 2147483646 2147483647
      ..
      room a at -2147483648 2147483647
      ~~
      room a at -2147483648 -2147483648
      ~~ ..
      """
    write_file("far", far)
    expect run_command("tiles far").exit_code == 0
    expect read_file("far")
      == far.replace("~~ ~~", "ww w0").replace("~~ ..", "we ..").replace("~~", "w0")
  })
}

test "the worst level sets the exit code, whichever comes first" with scenarios {
  (names, exit_code) =
    each(("pool river", 1), ("river pool", 1), ("gone pool", 2), ("pool gone", 2))
  option = each("", "--check ")
  with_tool(() => {
    write_file("river", corrected)
    write_file("pool", "room pool at 0 0\n.. w0 ..")
    expect run_command("{option}tiles {names}").exit_code == exit_code
  })
}

test "a level that can't be used is left alone, and the others are corrected" with scenarios {
  with_tool(() => {
    typo = "room a at 0 0\n~~ ~~\n~~ w9\n"
    write_file("typo", typo)
    write_file("binary", [u8(0xff)])
    expect run_command("tiles typo gone binary river") == CommandResult {
      exit_code: 2,
      stdout: "river: 3 tiles replaced, 0 not drawn\n",
      stderr: """
        tilefix: typo:3: 'w9' isn't in the tile set
        tilefix: gone: no such file or folder
        tilefix: binary: it isn't UTF-8 text

        """,
    }

    expect read_file("typo") == typo and read_file("gone") is none
    expect read_file("river") == corrected
  })
}

fn set_mode(path: Path, mode: u16) {
  main_host().edit_disk(disk => {
    with Fs, Disk, FileInfo, FileControl = edit disk { file_details.chmod(path, mode) }
  })
}

test "a read-only level that needs changes is refused, unless the user is root" with scenarios {
  with_tool(() => {
    set_mode("river", 0o444)
    expect run_command("tiles river")
      == CommandResult { exit_code: 2, stderr: "tilefix: river: access is denied\n" }
    expect read_file("river") == sketched
    main_host().edit_disk(disk => { disk.ignores_modes = true })
    expect run_command("tiles river").exit_code == 0 and read_file("river") == corrected
  })
}

test "a read-only level that needs no change gets its usual report and exit code" with scenarios {
  (level, exit_code) =
    each((corrected, 0), ("room pool at 0 0\n.. w0 ..", 1), ("room typo at 0 0\nw9", 2))
  with_tool(() => {
    write_file("river", level)
    usual = run_command("tiles river")
    expect usual.exit_code == exit_code
    set_mode("river", 0o444)
    expect run_command("tiles river") == usual and read_file("river") == level
  })
}

test "in a read-only folder, only a level that needs changes is refused" with scenarios {
  scenarios.run(
    main,
    autostart: false,
    files: [("tiles", tile_text), ("done/old", corrected), ("done/new", sketched)],
    () => {
      set_mode("done", 0o555)
      expect run_command("tiles done/new done/old") == CommandResult {
        exit_code: 2,
        stdout: "done/old: 0 tiles replaced, 0 not drawn\n",
        stderr: "tilefix: done/new: access is denied\n",
      }
    },
  )
}

test "a level that can't be read is refused, even if it needs no change" with scenarios {
  with_tool(() => {
    write_file("river", corrected)
    set_mode("river", 0)
    expect run_command("tiles river")
      == CommandResult { exit_code: 2, stderr: "tilefix: river: access is denied\n" }
  })
}

test "a wrong command line changes nothing" with scenarios {
  with_tool(() => {
    expect run_command("river tiles") == CommandResult {
      exit_code: 2,
      stderr: "tilefix: river:1: a code can't be 'room', or hold '!' or a control character\n",
    }

    expect run_command("tiles tiles") == CommandResult {
      exit_code: 2,
      stderr: "tilefix: tiles:1: expected 'room NAME at X Y' before the first row\n",
    }

    expect run_command("gone river")
      == CommandResult { exit_code: 2, stderr: "tilefix: gone: no such file or folder\n" }
    expect run_command("tiles").exit_code == 2
    expect run_command("--help").stdout.contains("usage")
    expect read_file("tiles") == tile_text and read_file("river") == sketched
  })
}

test "whatever fails, a level is the old one or the new one" with scenarios {
  with_tool(() => check_all_or_nothing("tiles river"))
}

test "two runs at once act as if one ran after the other" with scenarios {
  second = each("tiles river", "--check tiles river")
  with_tool(() => check_concurrent("tiles river", second))
}

test "runs with different tile sets don't lose each other's corrections" with scenarios {
  with_tool(() => {
    write_file("west", tile_text.replace("blocked  e", "blocked  n"))
    write_file("east", tile_text.replace("blocked  w", "blocked  n"))
    check_concurrent("west river", "east river")
  })
}

// An editor takes no lock, so nothing can notice a save between the last look and the rename.
test "what the designer saves during a run is kept, but for the last instant" with scenarios {
  with_tool(() => {
    saved = "room new at 0 0\n.. ~~\n"
    var levels = List<Text?>()
    for operation in 1..=100 {
      write_file("river", sketched)
      (run, save) = sim.pause_at_file_operation(
        operation,
        1m,
        () => run_command("tiles river"),
        _ => write_file("river", saved),
      )

      expect run.exit_code == 0
      if save is none { break }
      levels.push(read_file("river"))
    }

    // The instant lasts for five file operations, none of which writes or syncs the level.
    expect levels.count(level => level == corrected) <= 5
    levels.dedup()
    expect levels == [saved.replace("~~", "ww"), corrected, saved]
  })
}
