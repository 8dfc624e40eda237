// Lemmas about how a text falls into lines and words.
part of lines

proof fn runs_join(left: [u8], right: [u8]) {
  require left.is_empty() or right.is_empty() or is_space(left[left.size - 1]) or is_space(right[0])
  claim runs_in(left + right) == runs_in(left) + runs_in(right)
}

proof fn line_between(above: [u8], line: [u8], below: [u8]) {
  require above.is_empty() or above[above.size - 1] == '\n'
  require not line.has('\n')
  require below.is_empty() or below[0] == '\n'
  claim (above + line + below).parts('\n')
    == above.parts('\n')[..line_count(above) - 1] + [line] + below.parts('\n')[1..]

  parts_one([], '\n')

  if not above.is_empty() {
    start = above[..above.size - 1]
    parts_join(start, '\n', line + below)
  }
}

proof fn line_is_found(file: [u8], start: Int, end: Int) {
  require 0 <= start <= end <= file.size and not file[start..end].has('\n')
  require start == 0 or file[start - 1] == '\n'
  require end == file.size or file[end] == '\n'

  spec line = line_count(file[..start]) - 1
  claim line < line_count(file) and file.parts('\n')[line] == file[start..end]
  claim end < file.size or line_count(file) == line + 1
  claim end == file.size or line_count(file[..end + 1]) == line + 2

  line_between(file[..start], file[start..end], file[end..])
  if end < file.size { line_between(file[..start], file[start..end], ['\n']) }
}

proof fn word_is_found(file: [u8], start: Int, end: Int, offset: Int, word: [u8], column: Int) {
  require 0 < start <= end <= file.size and not file[start..end].has('\n')
  require file[start - 1] == '\n' and (end == file.size or file[end] == '\n')
  require is_word_in(file[start..end], offset - start, word, column)
  claim is_run_at(file, offset, word)
  claim leads_to(file[..offset], line_count(file[..start]) - 1, column)
}

proof fn one_run(run: [u8]) {
  require is_run(run)
  claim runs_in(run) == [run]
}

proof fn space_is_skipped(line: [u8], at: Int) {
  require 0 <= at < line.size and is_space(line[at])
  claim runs_in(line[..at + 1]) == runs_in(line[..at])

  runs_join(line[..at], [line[at]])
}

proof fn run_is_found(line: [u8], at: Int, run: [u8]) {
  require is_run_at(line, at, run)
  claim runs_in(line[..at + run.size]) == runs_in(line[..at]) + [run]
  claim runs_in(line) == runs_in(line[..at]) + [run] + runs_in(line[at + run.size..])

  runs_join(line[..at], run)
  runs_join(line[..at + run.size], line[at + run.size..])
}

proof fn spaces_are_skipped(count: Int, rest: [u8]) {
  claim runs_in(repeated_byte(' ', count) + rest) == runs_in(rest)

  if count > 0 { spaces_are_skipped(count - 1, [' '] + rest) }
}

// Says how a text falls into lines and runs when it has a run, and then some spaces, in its middle.
proof fn run_between(before: [u8], run: [u8], spaces: Int, rest: [u8]) {
  require before.size > 0 and is_space(before[before.size - 1]) and is_run(run)
  require spaces > 0 or rest.is_empty() or is_space(rest[0])

  spec line = line_count(before) - 1
  spec texts = (before + run + repeated_byte(' ', spaces) + rest).parts('\n')
  claim texts.size == line + line_count(rest)
  claim every other in 0..line { texts[other] == before.parts('\n')[other] }
  claim every other in line + 1..texts.size { texts[other] == rest.parts('\n')[other - line] }
  claim runs_in(texts[line])
    == runs_in(before.parts('\n')[line]) + [run] + runs_in(rest.parts('\n')[0])

  gap = repeated_byte(' ', spaces)
  start = last_line_start(before)
  end = rest.find_or_end('\n')
  (left, right) = (before[start..], rest[..end])
  middle = left + run + gap + right
  line_between(before[..start], left, [])
  line_between([], right, rest[end..])
  line_between(before[..start], middle, rest[end..])

  // The run's line is made of the last line before it and the first line after it.
  prove texts == before.parts('\n')[..line] + [middle] + rest.parts('\n')[1..]

  one_run(run)
  runs_join(left + run, gap + right)
  spaces_are_skipped(spaces, right)
}

spec fn last_line_start(text: [u8]) -> Int {
  claim 0 <= result <= text.size and not text[result..].has('\n')
  claim result == 0 or text[result - 1] == '\n'

  if text.is_empty() or text[text.size - 1] == '\n' {
    text.size
  } else {
    last_line_start(text[..text.size - 1])
  }
}

// Replacing a word, and the spaces after it, changes no other word and moves none to another place.
pub proof fn one_word_changes(
  before: [u8],
  was: [u8],
  old_spaces: Int,
  now: [u8],
  new_spaces: Int,
  rest: [u8],
  line: Int,
  column: Int,
) {
  spec first = before + was + repeated_byte(' ', old_spaces) + rest
  spec second = before + now + repeated_byte(' ', new_spaces) + rest

  require before.size > 0 and is_space(before[before.size - 1]) and is_word(was) and is_word(now)
  require (old_spaces > 0 and new_spaces > 0) or rest.is_empty() or is_space(rest[0])
  require line > 0 and leads_to(before, line, column) and 0 <= column < words_on(first, line).size

  claim line_count(second) == line_count(first)
  claim every other: Int {
    other == line or words_on(second, other) == words_on(first, other)
  }

  claim words_on(second, line) == words_on(first, line).with_item_at(column, now)

  run_between(before, was, old_spaces, rest)
  run_between(before, now, new_spaces, rest)
  old_runs = runs_in(first.parts('\n')[line])
  new_runs = runs_in(second.parts('\n')[line])
  prove old_runs[column] == was and new_runs == old_runs.with_item_at(column, now)
  prove new_runs.find_where(run => is_comment(run)) == old_runs.find_where(run => is_comment(run))
}

// A word on a later line, or in a later column, begins after this one has ended.
pub proof fn words_are_in_order(
  file: [u8],
  offset: Int,
  word: [u8],
  line: Int,
  column: Int,
  later_offset: Int,
  later_word: [u8],
  later_line: Int,
  later_column: Int,
) {
  require is_run_at(file, offset, word) and leads_to(file[..offset], line, column)
  require is_run_at(file, later_offset, later_word)
    and leads_to(file[..later_offset], later_line, later_column)
  require 0 < line < later_line or (0 < line == later_line and column < later_column)
  claim offset + word.size < later_offset

  if later_offset < offset {
    end = later_offset + later_word.size
    run_between(file[..later_offset], later_word, 0, file[end..offset])
  }
}
