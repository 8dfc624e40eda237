fn words_found(file: Str) -> Text {
  var found = List<Text>()
  for line in of(file) {
    for word in line.words { found.push("{line.number}:{word.text}@{word.offset}") }
  }

  found.join(" ")
}

test "words keep their line and their place in the file" {
  expect words_found("a  bc\r\n\n\té d") == "1:a@0 1:bc@3 3:é@9 3:d@12"
  expect words_found("\u{feff}a") == "1:a@3"
  expect words_found("") == ""
}

test "a comment begins only where a word does" {
  expect words_found("// all of it\na //b c\nd//e") == "2:a@13 3:d//e@21"
}

test "a comment's first word can be read as an ordinary one, and the next '//' still ends it" {
  (text, words) = each((" //\ta b // c\r", "// a b"), ("//a // b", "//a"), ("//", "//"), (" ", ""))
  for line in of(text) { expect line.words_if_uncommented().join(" ") == words }
}
