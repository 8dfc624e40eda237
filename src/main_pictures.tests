// Which pictures a run of the real main puts in a level.
import server/scenarios { CommandResult, read_file, run_command, write_file }
import ./main { expect_check, with_tool }

const beach_tiles = """
  .. grass walkable any
  ,, sand walkable any
  ~~ water blocked sketch
  w7 water blocked n w
  w8 water blocked n
  w9 water blocked n e
  s8 water blocked n:sand
  s9 water blocked n:sand e
  L8 water blocked n +lily
  L5 water blocked middle +lily
  """

const beach = """
  room beach at 0 0
  .. ,, ,, ,, ,, ,,
  .. ~~ ~~ L5 s9 ,,
  room pool at 10 0
  .. ,, ..
  .. ~~ ..
  """

const lily_tiles = """
  ,, sand walkable any
  ~~ water blocked sketch
  w5 water blocked middle
  wF water blocked middle rare
  LL water blocked sketch +lily
  S8 water blocked n:sand +lily
  L8 water blocked n rare +lily
  """

// Joins and named sides

test "a path runs on to a bridge that it joins, and the bridge still ends there" with scenarios {
  tiles = """
    path joins bridge
    .. grass walkable any
    ~~ water blocked sketch
    w4 water blocked w
    w6 water blocked e
    :: path walkable sketch
    p- path walkable n s
    p> path walkable n e s
    b< bridge walkable n s w
    b> bridge walkable n e s
    water joins bridge
    """
  level = "room west at 0 0\n.. ~~\np> b>\n.. ~~\nroom east at 2 0\n~~ ..\nb> ::\n~~ ..\n"
  report = """
    level:2: room west, row 1, column 2: would replace ~~ with w4
    level:3: room west, row 2, column 1: would replace p> with p-
    level:3: room west, row 2, column 2: would replace b> with b<
    level:4: room west, row 3, column 2: would replace ~~ with w4
    level:6: room east, row 1, column 1: would replace ~~ with w6
    level:7: room east, row 2, column 2: would replace :: with p-
    level:8: room east, row 3, column 1: would replace ~~ with w6
    level: 7 tiles to replace, 0 not drawn
    """
  with_tool(() => expect_check(tiles, level, report))
}

test "joins count for inner corners, and don't chain" with scenarios {
  tiles = """
    ~~ water blocked sketch
    w5 water blocked middle
    wb water blocked ne
    ## wall blocked sketch
    [] gate walkable any
    water joins wall
    wall joins gate
    water joins wall
    """
  report = """
    level:2: room moat, row 1, column 1: not drawn: wall blocked s
    level:2: room moat, row 1, column 2: not drawn: wall blocked s
    level:2: room moat, row 1, column 4: not drawn: wall blocked s
    level:3: room moat, row 2, column 1: would replace ~~ with w5
    level:3: room moat, row 2, column 2: would replace ~~ with wb
    level:3: room moat, row 2, column 3: not drawn: water blocked n
    level:3: room moat, row 2, column 4: not drawn: water blocked nw
    level: 2 tiles to replace, 5 not drawn
    """
  with_tool(() => expect_check(tiles, "room moat at 0 0\n## ## [] ##\n~~ ~~ ~~ ~~\n", report))
}

test "a side that names a terrain is used against it, and nowhere else" with scenarios {
  tiles = """
    .. grass walkable any
    ,, sand walkable any
    ## wall blocked any
    ~~ water blocked sketch
    w8 water blocked n
    s8 water blocked n:sand
    R? water blocked n? +rock
    wb water blocked ne
    sb water blocked ne:sand
    w4 water blocked w
    s7 water blocked n:sand w
    w5 water blocked middle
    """
  level = """
    room shore at 0 0
    .. ,, ,, ,,  ,, ## ..
    s8 w8 s8 w8! R? ~~ w8
    room cove at 20 0
    w5! ,,
    wb  s8
    room corner at 30 0
    .. ,,
    .. ~~
    """
  report = """
    level:3: room shore, row 2, column 1: would replace s8 with w8
    level:3: room shore, row 2, column 2: would replace w8 with s8
    level:3: room shore, row 2, column 6: would replace ~~ with w8
    level:6: room cove, row 2, column 1: would replace wb with sb
    level:9: room corner, row 2, column 2: would replace ~~ with s7
    level: 5 tiles to replace, 0 not drawn
    """
  with_tool(() => expect_check(tiles, level, report))
}

// Stand-ins

test "a cell that gets a stand-in counts as both replaced and not drawn" with scenarios {
  report = """
    level:3: room beach, row 2, column 2: would replace ~~ with w7
    level:3: room beach, row 2, column 2: not drawn: water blocked n:sand w
    level:3: room beach, row 2, column 3: would replace ~~ with s8
    level:3: room beach, row 2, column 4: would replace L5 with L8
    level:3: room beach, row 2, column 4: not drawn: water blocked n:sand +lily
    level:3: room beach, row 2, column 5: would replace s9 with w9
    level:3: room beach, row 2, column 5: not drawn: water blocked n:sand e:sand
    level:6: room pool, row 2, column 2: not drawn: water blocked n:sand e w
    level: 4 tiles to replace, 4 not drawn
    """
  with_tool(() => expect_check(beach_tiles, beach, report))
}

test "a stand-in stays, and is listed on every run until its picture is drawn" with scenarios {
  listed = """
    level:3: room beach, row 2, column 2: not drawn: water blocked n:sand w
    level:3: room beach, row 2, column 4: not drawn: water blocked n:sand +lily
    level:3: room beach, row 2, column 5: not drawn: water blocked n:sand e:sand
    level:6: room pool, row 2, column 2: not drawn: water blocked n:sand e w
    """
  once_drawn = """
    level:3: room beach, row 2, column 2: would replace w7 with s7
    level:3: room beach, row 2, column 4: not drawn: water blocked n:sand +lily
    level:3: room beach, row 2, column 5: not drawn: water blocked n:sand e:sand
    level:6: room pool, row 2, column 2: not drawn: water blocked n:sand e w
    level: 1 tile to replace, 3 not drawn
    """
  saved = beach.replace("~~ ~~ L5 s9", "w7 s8 L8 w9")
  with_tool(() => {
    write_file("tiles", beach_tiles)
    write_file("level", beach)
    for count in [4, 0] {
      stdout = "{listed}\nlevel: {count} tiles replaced, 4 not drawn\n"
      expect run_command("tiles level") == CommandResult { exit_code: 1, stdout }
      expect read_file("level") == saved
    }

    expect_check("{beach_tiles}\ns7 water blocked n:sand w", saved, once_drawn)
  })
}

// Rare pictures

test "a rare picture is used wherever no ordinary one fits as closely" with scenarios {
  tiles = """
    .. grass walkable any
    ~~ water blocked sketch
    w? water blocked n?
    wR water blocked n rare
    L5 water blocked middle +lily
    L8 water blocked n rare +lily
    """
  report = """
    level:3: room shore, row 2, column 1: would replace ~~ with wR
    level:3: room shore, row 2, column 2: would replace ~~ with wR
    level:3: room shore, row 2, column 3: would replace L5 with L8
    level:3: room shore, row 2, column 4: would replace ~~ with wR
    level: 4 tiles to replace, 0 not drawn
    """
  with_tool(() => expect_check(tiles, "room shore at 0 0\n.. .. .. ..\n~~ ~~ L5 ~~\n", report))
}

test "a sketched lake of 900 cells gets a few fish, and then needs nothing" with scenarios {
  tiles = """
    ~~ water blocked sketch
    w5 water blocked middle
    wm water blocked middle
    wF water blocked middle rare
    """
  row = "~~ ".repeat(29) + "~~\n"
  with_tool(() => {
    write_file("tiles", tiles)
    write_file("level", "room lake at 0 0\n{row.repeat(30)}")
    expect run_command("tiles level")
      == CommandResult { stdout: "level: 900 tiles replaced, 0 not drawn\n" }
    expect read_file("level") is some(lake) and 15 <= lake.count("wF") <= 45
    expect run_command("--check tiles level")
      == CommandResult { stdout: "level: 0 tiles to replace, 0 not drawn\n" }
  })
}

test "beside a rare picture, even in the next room, an ordinary one is repeated" with scenarios {
  tiles = """
    ~~ water blocked sketch
    wF water blocked middle rare
    wG water blocked middle rare
    w5 water blocked middle
    """
  level = "room west at 0 0\n~~ ~~\n~~ wF!\n~~ ~~\nroom east at 2 0\n~~\n~~\n~~\n"
  report = """
    level:2: room west, row 1, column 1: would replace ~~ with w5
    level:2: room west, row 1, column 2: would replace ~~ with w5
    level:3: room west, row 2, column 1: would replace ~~ with w5
    level:4: room west, row 3, column 1: would replace ~~ with w5
    level:4: room west, row 3, column 2: would replace ~~ with w5
    level:6: room east, row 1, column 1: would replace ~~ with w5
    level:7: room east, row 2, column 1: would replace ~~ with w5
    level:8: room east, row 3, column 1: would replace ~~ with w5
    level: 8 tiles to replace, 0 not drawn
    """
  with_tool(() => expect_check(tiles, level, report))
}

test "fish turn up below lilies that get an ordinary picture against the sand" with scenarios {
  report = """
    level:3: room a, row 2, column 1: would replace LL with S8
    level:4: room a, row 3, column 1: would replace ~~ with wF
    level: 2 tiles to replace, 0 not drawn
    """
  rows = [",, ", "LL ", "~~ "].map(code => code.repeat(3000))
  with_tool(() => {
    expect_check(lily_tiles, "room a at 5 3\n,,\nLL\n~~\n", report)
    write_file("level", "room a at 0 0\n{rows.join("\n")}")
    expect run_command("tiles level").exit_code == 0
    expect read_file("level") is some(shore)
      and shore.count("S8") == 3000
      and 50 <= shore.count("wF") <= 150
  })
}

test "a fish may land beside a lily that's only sometimes rare, but not a frog that always is"
    with scenarios {
  more = ".. grass walkable any\nFF water blocked sketch +frog\nF8 water blocked n rare +frog\n"
  (typed, shore, below) = each(("LL", "L8", "wF"), ("FF", "F8", "w5"))
  report = """
    level:3: room a, row 2, column 1: would replace {typed} with {shore}
    level:4: room a, row 3, column 1: would replace ~~ with {below}
    level: 2 tiles to replace, 0 not drawn
    """
  with_tool(() => expect_check("{lily_tiles}\n{more}", "room a at 5 3\n..\n{typed}\n~~\n", report))
}

test "a code, a terrain and a decoration may be called 'rare'" with scenarios {
  tiles = """
    rare rare walkable any rare +rare
    ~~ water blocked sketch
    wR water blocked n:rare rare
    w8 water blocked n:rare
    """
  report = """
    level:3: room bank, row 2, column 1: would replace ~~ with w8
    level:3: room bank, row 2, column 2: would replace ~~ with w8
    level:3: room bank, row 2, column 3: would replace ~~ with w8
    level: 3 tiles to replace, 0 not drawn
    """
  with_tool(() => expect_check(tiles, "room bank at -1 -1\nrare rare rare\n~~ ~~ ~~\n", report))
}

test "a rare picture can stand in, and no line that's listed says 'rare'" with scenarios {
  tiles = """
    .. grass walkable any
    ,, sand walkable any
    ~~ water blocked sketch
    s8 water blocked n:sand
    wR water blocked n w rare
    wF water blocked middle rare
    """
  level = "room beach at 0 0\n.. ,, ,,\n.. ~~ wF\nroom pool at 10 0\n.. wF ..\n"
  report = """
    level:3: room beach, row 2, column 2: would replace ~~ with wR
    level:3: room beach, row 2, column 2: not drawn: water blocked n:sand w
    level:3: room beach, row 2, column 3: would replace wF with s8
    level:5: room pool, row 1, column 2: not drawn: water blocked e w
    level: 2 tiles to replace, 2 not drawn
    """
  with_tool(() => expect_check(tiles, level, report))
}

// Repeats

test "four shore pictures fill a gap that has one of them pinned behind it" with scenarios {
  tiles = """
    .. grass walkable any
    ~~ water blocked sketch
    w5 water blocked middle
    na water blocked n
    nb water blocked n
    nc water blocked n
    nd water blocked n
    """

  // Each shore picture is its own terrain here, so a repeat along the shore is listed.
  repeats = """
    .. grass walkable any
    w5 water blocked any
    na a blocked n e s? w?
    nb b blocked n e s? w?
    nc c blocked n e? s? w
    nd d blocked n e s? w?
    """
  with_tool(() => {
    write_file("tiles", tiles)
    write_file("repeats", repeats)
    write_file("level", "room a at 0 0\n.. .. ..  ..\nna ~~ ~~  nc\nw5 w5 nd! w5\n")
    expect run_command("tiles level")
      == CommandResult { stdout: "level: 2 tiles replaced, 0 not drawn\n" }
    expect run_command("--check repeats level")
      == CommandResult { stdout: "level: 0 tiles to replace, 0 not drawn\n" }
  })
}

test "gaps in a shore with pins behind it get exactly the expected pictures" with scenarios {
  tiles = """
    .. grass walkable any
    ~~ water blocked sketch
    w5 water blocked middle
    na water blocked n
    nb water blocked n
    nc water blocked n
    nd water blocked n
    """
  level = """
    room shore at 0 0
    .. .. ..  .. ..  ..  .. .. ..  ..
    na ~~ ~~  nc ~~  ~~  nb ~~ ~~  nd
    w5 w5 nd! w5 na! nd! w5 w5 nc! w5
    """
  report = """
    level:3: room shore, row 2, column 2: would replace ~~ with nb
    level:3: room shore, row 2, column 3: would replace ~~ with nd
    level:3: room shore, row 2, column 5: would replace ~~ with nd
    level:3: room shore, row 2, column 6: would replace ~~ with na
    level:3: room shore, row 2, column 8: would replace ~~ with nd
    level:3: room shore, row 2, column 9: would replace ~~ with na
    level: 6 tiles to replace, 0 not drawn
    """
  with_tool(() => expect_check(tiles, level, report))
}

test "a touch-up in a lake of eight pictures gets exactly the expected ones" with scenarios {
  tiles = """
    ~ water blocked sketch
    a water blocked middle
    b water blocked middle
    c water blocked middle
    d water blocked middle
    e water blocked middle
    f water blocked middle
    g water blocked middle
    h water blocked middle
    """
  level = """
    room lake at 0 0
    a b c d e f g h
    c ~ ~ f ~ ~ a b
    e ~ ~ h ~ b ~ d
    g h ~ b c ~ ~ f
    a b c d e f g h
    """
  report = """
    level:3: room lake, row 2, column 2: would replace ~ with g
    level:3: room lake, row 2, column 3: would replace ~ with e
    level:3: room lake, row 2, column 5: would replace ~ with b
    level:3: room lake, row 2, column 6: would replace ~ with d
    level:4: room lake, row 3, column 2: would replace ~ with f
    level:4: room lake, row 3, column 3: would replace ~ with g
    level:4: room lake, row 3, column 5: would replace ~ with d
    level:4: room lake, row 3, column 7: would replace ~ with f
    level:5: room lake, row 4, column 3: would replace ~ with a
    level:5: room lake, row 4, column 6: would replace ~ with g
    level:5: room lake, row 4, column 7: would replace ~ with d
    level: 11 tiles to replace, 0 not drawn
    """
  with_tool(() => expect_check(tiles, level, report))
}
