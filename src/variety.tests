import ./drawing { drawn, grid_of }
import ./fixer
import ./tiles

// Fixes the rows with a tile set that has a picture of this shape for each letter.
fn fixed(rows: [Str], letters: Str, shape: Str) -> List<Text> {
  pictures = letters.char_list().map(letter => "{letter} water blocked {shape}\n").join("")
  tile_set = tiles.parse(". grass walkable any\n~ water blocked sketch\n{pictures}")
  drawn(fixer.fix(tile_set, grid_of(tile_set, rows)).grid).split('/').map(row => copy row)
}

fn has_repeat(row: Str) -> Bool {
  any i in 1..row.size { row[i - 1] == row[i] }
}

test "three pictures never repeat along a straight edge, and are used about equally" {
  shore = fixed([".".repeat(600), "~".repeat(600)], "abc", "n")[1]
  expect not has_repeat(shore)
  for letter in ["a", "b", "c"] { expect 160 <= shore.count(letter) <= 240 }

  bank = fixed(List.filled(200, ".~"), "abc", "w").join("").replace(".", "")
  expect not has_repeat(bank)
}

test "five pictures never repeat in open water" {
  row = "~".repeat(40)
  lake = fixed(List.filled(40, row[..]), "abcde", "middle")
  expect not lake.any(has_repeat)
  for y in 1..40 {
    for x in 0..40 { expect lake[y][x] != lake[y - 1][x] }
  }

  expect Set.of(lake).size == 40
}

test "two pictures neither run on nor just take turns" {
  shore = fixed([".".repeat(600), "~".repeat(600)], "ab", "n")[1]
  expect has_repeat(shore) and not shore.contains("aaaa") and not shore.contains("bbbb")
}

test "a new tile differs from the designer's beside it, and from the next new one" {
  rows = [".".repeat(300), each("a~~", "b~~", "a~b~").repeat(100).first_bytes(300)]
  expect not has_repeat(fixed(rows.map(row => row[..]), "abc", "n")[1])
}

test "the designer's own repeats are kept" { expect fixed(["...", "aaa"], "abc", "n")[1] == "aaa" }

test "a lone picture is used even beside itself" { expect fixed(["a~~"], "a", "middle") == ["aaa"] }
