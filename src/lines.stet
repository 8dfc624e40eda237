// What tile sets and level files have in common: lines of words, with comments that begin with //.
part proofs/lines

pub const comment_mark = "//"
const blank = ascii_set(" \t\r")
const byte_order_mark = "\u{feff}"

// `offset` counts bytes from the start of the file.
pub data Word { text: Str, offset: Int }

// `text` is the whole line, with any comment.
pub data Line { number: Int, text: Str, words: List<Word> }

// Something that a person has to correct in a file.
pub data Mistake { line_number: Int, message: Text }

pub fn Line.mistake(self, message: Str) -> Mistake { Mistake { line_number: @number, message } }

// Returns the words that the line would have if its first one couldn't begin a comment.
pub fn Line.words_if_uncommented(self) -> List<Str> {
  require not @text.bytes.has('\n')

  text = @text[@text.skip(0, blank)..]
  if text.is_empty() { return [] }
  end = text.find_in(blank) else text.size
  [text[..end]] + words_of(text[end..], 0).map(word => word.text)
}

// Yields each line of a file, even one without words. `done` counts those that it has yielded.
pub type Lines { pub readonly file: Str, pub readonly done: Int = 0, offset: Int = 0 }
  claim 0 <= @offset <= @file.size + 1 and (@done == 0) == (@offset == 0)
  claim @offset > @file.size or @offset == 0 or @file[@offset - 1] == '\n'
  claim @done
    == if @offset > @file.size { line_count(@file) } else { line_count(@file.bytes[..@offset]) - 1 }

pub fn of(file: Str) -> Lines {
  from file
  claim result.file == file and result.done == 0

  Lines { file }
}

pub Lines is Iterator {
  fn next(edit self) -> Line? {
    claim @file == old @file
    claim (result is none) == (old @done == line_count(@file))
    claim @done == if result is none { old @done } else { old @done + 1 }
    claim if result is some(line) { line.number == @done and line.is_from(@file) }

    if @offset > @file.size { return none }
    start = if @offset == 0 and @file.starts_with(byte_order_mark) {
      byte_order_mark.size
    } else {
      @offset
    }

    end = @offset + @file[@offset..].find_or_end('\n')
    words = words_of(@file[start..end], start)
    proof line_is_found(@file, @offset, end)
    prove if @done > 0 {
      every column, word in words {
        is_run_at(@file, word.offset, word.text)
          and leads_to(@file.bytes[..word.offset], @done, column)
      }
    } by {
      prove every column, word in words {
        is_run_at(@file, word.offset, word.text)
          and leads_to(@file.bytes[..word.offset], @done, column)
      } by {
        word_is_found(@file, start, end, word.offset, word.text, column)
      }
    }

    @offset = end + 1
    @done += 1
    Line { number: @done, text: @file[start..end], words }
  }
}

fn words_of(line: Str, line_offset: Int) -> List<Word> {
  proved require not line.bytes.has('\n')
  claim result.size == words_in(line).size
  claim every column, word in result {
    word.text.bytes == words_in(line)[column]
      and is_word_in(line, word.offset - line_offset, word.text, column)
  }

  var words = List<Word>(), at = 0
  while at < line.size {
    invariant at == 0 or at == line.size or is_space(line[at - 1]) or is_space(line[at])
    invariant words.size == runs_in(line.bytes[..at]).size

    // The words so far are the line's first runs, and none of them begins a comment.
    invariant every column, word in words {
      word.text.bytes == runs_in(line)[column]
        and is_word_in(line, word.offset - line_offset, word.text, column)
    }

    if blank.has(line[at]) {
      proof space_is_skipped(line, at)
      at += 1
      continue
    }

    end = at + (line[at..].find_in(blank) else line.size - at)
    text = line[at..end]
    proof run_is_found(line, at, text)
    if text.starts_with(comment_mark) { break }
    words.push(Word { text, offset: line_offset + at })
    at = end
  }

  words
}

// The rest of this file says, for claims, what a file's words are. Lines count from 0 here.

pub spec fn line_count(file: [u8]) -> Int { file.parts('\n').size }

pub spec fn words_on(file: [u8], line: Int) -> [[u8]] {
  opaque
  text = file.parts('\n').get(line) else return []
  words_in(
    if line == 0 and text.starts_with(byte_order_mark) {
      text[byte_order_mark.size..]
    } else {
      text
    }
  )
}

spec fn words_in(line: [u8]) -> [[u8]] {
  runs = runs_in(line)
  runs[..runs.find_where(run => is_comment(run)) else runs.size]
}

// Returns what lies between the spaces, even in a comment.
spec fn runs_in(text: [u8]) -> [[u8]] {
  decreases text.size

  if text.is_empty() { return [] }
  if is_space(text[0]) { return runs_in(text[1..]) }
  end = text.find_where(byte => is_space(byte)) else text.size
  [text[..end]] + runs_in(text[end..])
}

pub spec fn is_space(byte: u8) -> Bool { byte is ' ' | '\t' | '\r' | '\n' }
spec fn is_comment(run: [u8]) -> Bool { run.size >= 2 and run[0] == '/' and run[1] == '/' }

spec fn is_run(text: [u8]) -> Bool {
  text.size > 0 and every byte in text { not is_space(byte) }
}

pub spec fn is_word(text: [u8]) -> Bool { is_run(text) and not is_comment(text) }

// True if `run` is written at `offset`, with nothing but a space or the text's end on either side.
pub spec fn is_run_at(text: [u8], offset: Int, run: [u8]) -> Bool {
  end = offset + run.size
  is_run(run)
    and 0 <= offset
    and end <= text.size
    and text[offset..end] == run
    and (offset == 0 or is_space(text[offset - 1]))
    and (end == text.size or is_space(text[end]))
}

spec fn is_word_in(line: [u8], offset: Int, word: [u8], column: Int) -> Bool {
  is_word(word) and is_run_at(line, offset, word) and runs_in(line[..offset]).size == column
}

// True if a word that follows this text is in this column of this line.
pub spec fn leads_to(before: [u8], line: Int, column: Int) -> Bool {
  opaque
  line_count(before) == line + 1 and runs_in(before.parts('\n')[line]).size == column
}

// True if the line has just the words of its line in the file, and knows where each is written. No
// code is ever written on the first line, so its byte order mark needn't be counted.
pub spec fn Line.is_from(self, file: [u8]) -> Bool {
  line = @number - 1
  0 <= line < line_count(file)
    and @words.size == words_on(file, line).size
    and every column, word in @words {
      word.text.bytes == words_on(file, line)[column]
        and is_word(word.text)
        and (line == 0
          or (is_run_at(file, word.offset, word.text)
            and leads_to(file[..word.offset], line, column)))
    }
}
