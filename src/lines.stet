// What tile sets and level files have in common: lines of words, with comments that begin with //.

const blank = ascii_set(" \t\r")
const byte_order_mark = "\u{feff}"

// `offset` counts bytes from the start of the file.
pub data Word { text: Str, offset: Int }
pub data Line { number: Int, words: List<Word> }

// Something that a person has to correct in a file.
pub data Mistake { line_number: Int, message: Text }

pub fn Line.mistake(self, message: Str) -> Mistake { Mistake { line_number: @number, message } }

// Passes on each line that has more than blanks and a comment.
pub fn each_line<E>(file: Str, handle: fn(Line) fails E) {
  body = file.trim_prefix(byte_order_mark)
  var offset = file.size - body.size, number = 0
  for text in body.split('\n') {
    number += 1
    words = words_of(text, offset)
    if not words.is_empty() { handle(Line { number, words }) }
    offset += text.size + 1
  }
}

fn words_of(line: Str, line_offset: Int) -> List<Word> {
  var words = List<Word>(), offset = line_offset
  for text in line.split_in(blank) {
    if text.starts_with("//") { break }
    if not text.is_empty() { words.push(Word { text, offset }) }
    offset += text.size + 1
  }

  words
}
