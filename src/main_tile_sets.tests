// Which tile sets the real main refuses, and what it says about them.
import server/scenarios { CommandResult, read_file, run_command, write_file }
import ./lines { Mistake }
import ./main { expect_check, is_printed_as_typed, with_tool }
import ./tiles

// Expects this line number and message about the tile set, and an untouched level.
fn expect_refusal(tiles: Str, level: Str, complaint: Str) {
  write_file("tiles", tiles)
  write_file("level", level)
  expect run_command("tiles level")
    == CommandResult { exit_code: 2, stderr: "tilefix: tiles:{complaint}\n" }
  expect read_file("level") == level
}

// Has a name in each place where a `not drawn` line can, and one in a join.
fn tiles_named(names: [Text]) -> Text {
  [terrain, decoration, faced, joined] = names else panic("the test gives four names")
  """
    t{terrain} joins j{joined}
    ~ t{terrain} blocked sketch +{decoration}
    s t{terrain} walkable n:f{faced}
    , f{faced} walkable any
    = j{joined} walkable any
    """
}

// Any character, or one that means something in a file or can't be seen.
type Letter = any_char(Char) | odd(Odd)

table Odd    | text: Str {
  comment    | "//"
  colon      | ":"
  question   | "?"
  plus       | "+"
  pin        | "!"
  quote      | "\"\\"
  escape     | "\u{1b}"
  next_line  | "\u{85}"
  no_break   | "\u{a0}"
  non_joiner | "\u{200c}"
  rightward  | "\u{200e}"
  separator  | "\u{2028}"
  isolate    | "\u{2067}"
  order_mark | "\u{feff}"
  unknown    | "\u{fffd}"
}

// Mistakes and comments

test "a tile set with a wrong join, name or 'rare' is refused, and no level is touched"
    with scenarios {
  (tiles, complaint) = each(
    (
      "s8 water blocked n:sand\nwater joins lava\n,, sand walkable any\nwater joins sand\n",
      "2: a side can't name 'sand', since 'water' joins it",
    ),
    (
      "water joins lava\n,, sand walkable any\ns8 water blocked n:sand?\n",
      "4: a side can't have both a name and a '?', as 'n:sand?' does",
    ),
    ("w5 water blocked any rare\n.. water blocked sketch rare\n", "3: a sketch tile can't be rare"),
    (
      "w9 water blocked n e rare\nw7 water blocked n rare w\n",
      "3: expected 'rare' just once, straight after the shape",
    ),
  )

  with_tool(() => {
    expect_refusal("~~ water blocked sketch\n{tiles}", "room a at 0 0\n~~\n", complaint)
  })
}

test "a tile set that has '//' for a code is refused, so no row vanishes" with scenarios {
  tiles = """
    .. grass walkable any
    // slope walkable any  // the ramp
    ~~ water blocked sketch
    w8 water blocked n
    w5 water blocked middle
    """
  level = "room a at 0 0\n.. ..\n// ..\n~~ ~~\n"
  with_tool(() => {
    expect_refusal(tiles, level, "2: '//' can't be a code, since it begins a comment")
  })
}

test "a comment that isn't a tile's line with '//' for its code is skipped in both kinds of file"
    with scenarios {
  tiles = """
    // The walkable tiles
    .. grass walkable any // slope walkable any
    //
    // // slope walkable any
    // w9 water blocked n
    //w7 water blocked n
    // todo: water blocked n:sand w
    ~~ water blocked sketch
    w8 water blocked n
    """
  report = """
    level:4: room a, row 2, column 1: would replace ~~ with w8
    level:4: room a, row 2, column 2: would replace ~~ with w8
    level: 2 tiles to replace, 0 not drawn
    """
  with_tool(() => expect_check(tiles, "room a at 0 0\n.. ..\n// .. ..\n~~ ~~\n", report))
}

// Names that a report can't print

test "a name that ends in a direction mark is refused, with the mark's number" with scenarios {
  tiles = ".. grass walkable any\n~~ מים\u{200f} blocked sketch\n"
  complaint = "2: the name 'מים\\xe2\\x80\\x8f' holds U+200F, which a report can't print"
  with_tool(() => expect_refusal(tiles, "room a at 0 0\n~~\n", complaint))
}

test "a code, a room or a comment may hold a direction mark, and a name a non-joiner"
    with scenarios {
  tiles = "// pasted\u{200f}\n~\u{200f} מים blocked sketch +a\u{200c}b // \u{200f}\n"
  (room, printed) = each(("a", "a"), ("a\u{200f}", "a\u{fffd}"))
  stdout = """
    level:2: room {printed}, row 1, column 1: not drawn: מים blocked middle +a\u{200c}b
    level: 0 tiles replaced, 1 not drawn

    """
  with_tool(() => {
    write_file("tiles", tiles)
    write_file("level", "room {room} at 0 0\n~\u{200f}\n")
    expect run_command("tiles level") == CommandResult { exit_code: 1, stdout }
  })
}

test "a name is refused exactly when a report would change it" {
  place = each(0..4)
  for number in u32(0)..0x3000 {
    char = Char.of(number) else continue
    if char is ' ' | '\t' | '\r' | '\n' { continue }
    var names: [Text; 4] = ["a"; 4]
    names[place] = "a{char}b"
    file = tiles_named(names)
    if is_printed_as_typed(names[place]) {
      expect tiles.parse(file).find("~") is not none
    } else {
      expect tiles.parse(file) fails Mistake { line_number, message }
        and line_number == [1, 2, 3, 1][place]
        and message.contains("U+{Int(number).hex(4).upper_ascii()}")
    }
  }
}

test "a 'not drawn' line, copied as printed and given a code, makes a picture that fits" (
  letters: [Letter?; 4],
) with scenarios {
  tiles = tiles_named(letters.map(letter => match letter {
    some(:any_char(char)) => "a{char}"
    some(:odd(odd)) => "a{odd.text}"
    none => "a"
  }))

  with_tool(() => {
    write_file("tiles", tiles)
    write_file("level", "room a at 0 0\n, ,\n~ =\n")
    first = run_command("tiles level")
    if first.exit_code == 2 { return }
    line = first.stdout.lines()[0].cut_text("not drawn: ").1 else panic("the sketch is listed")
    write_file("tiles", "{tiles}\nN {line}")
    expect run_command("tiles level")
      == CommandResult { stdout: "level: 1 tile replaced, 0 not drawn\n" }
    expect read_file("level") == "room a at 0 0\n, ,\nN =\n"
  })
}
