// Lemmas about how a text falls into lines and words.
part of lines

proof fn runs_join(left: [u8], right: [u8]) {
  require left.is_empty() or right.is_empty() or is_space(left[left.size - 1]) or is_space(right[0])
  claim runs_in(left + right) == runs_in(left) + runs_in(right)
}

proof fn line_between(above: [u8], line: [u8], below: [u8]) {
  require above.is_empty() or above[above.size - 1] == '\n'
  require not line.has('\n')
  require below.is_empty() or below[0] == '\n'
  claim (above + line + below).parts('\n')
    == above.parts('\n')[..line_count(above) - 1] + [line] + below.parts('\n')[1..]

  parts_one([], '\n')
  parts_one(line, '\n')
  prove (line + below).parts('\n') == [line] + below.parts('\n')[1..] by {
    if not below.is_empty() {
      parts_join(line, '\n', below[1..])
      parts_join([], '\n', below[1..])
      prove line + below == line + ['\n'] + below[1..]
    }
  }

  if not above.is_empty() {
    start = above[..above.size - 1]
    parts_join(start, '\n', [])
    parts_join(start, '\n', line + below)
    prove above == start + ['\n']
    prove above + line + below == start + ['\n'] + (line + below)
  }
}

proof fn line_is_found(file: [u8], start: Int, end: Int) {
  require 0 <= start <= end <= file.size and not file[start..end].has('\n')
  require start == 0 or file[start - 1] == '\n'
  require end == file.size or file[end] == '\n'

  spec line = line_count(file[..start]) - 1
  claim line < line_count(file) and file.parts('\n')[line] == file[start..end]
  claim end < file.size or line_count(file) == line + 1
  claim end == file.size or line_count(file[..end + 1]) == line + 2

  line_between(file[..start], file[start..end], file[end..])
  prove file == file[..start] + file[start..end] + file[end..]
  if end < file.size {
    line_between(file[..start], file[start..end], ['\n'])
    prove file[..end + 1] == file[..start] + file[start..end] + ['\n']
  }
}

proof fn word_is_found(file: [u8], start: Int, end: Int, offset: Int, word: [u8], column: Int) {
  require 0 < start <= end <= file.size and not file[start..end].has('\n')
  require file[start - 1] == '\n' and (end == file.size or file[end] == '\n')
  require is_word_in(file[start..end], offset - start, word, column)
  claim is_run_at(file, offset, word)
  claim leads_to(file[..offset], line_count(file[..start]) - 1, column)

  line_is_found(file[..offset], start, offset)
  prove file[..offset][..start] == file[..start]
  prove file[..offset][start..offset] == file[start..end][..offset - start]
}

proof fn one_run(run: [u8]) {
  require is_run(run)
  claim runs_in(run) == [run]
}

proof fn space_is_skipped(line: [u8], at: Int) {
  require 0 <= at < line.size and is_space(line[at])
  claim runs_in(line[..at + 1]) == runs_in(line[..at])

  runs_join(line[..at], [line[at]])
  prove line[..at + 1] == line[..at] + [line[at]]
}

proof fn run_is_found(line: [u8], at: Int, run: [u8]) {
  require is_run_at(line, at, run)
  claim runs_in(line[..at + run.size]) == runs_in(line[..at]) + [run]
  claim runs_in(line) == runs_in(line[..at]) + [run] + runs_in(line[at + run.size..])

  one_run(run)
  runs_join(line[..at], run)
  prove line[..at + run.size] == line[..at] + run
  runs_join(line[..at + run.size], line[at + run.size..])
  prove line == line[..at + run.size] + line[at + run.size..]
}
