// What the input files have in common: they are lines of words, and # starts a comment line.
pub module

// Why a file was refused. It has no line number if it's about the whole file.
pub data Problem { line_number: Int?, message: Text }

internal data Line { number: Int, words: List<Text> }

internal fn Line.problem(self, message: Str) -> Problem {
  Problem { line_number: @number, message }
}

internal fn is_ignored(line: [u8]) -> Bool { line.trim_start().first() is none | some('#') }

// Many editors show a lone CR as a line break, so what follows one isn't taken as part of its line.
internal fn check_ending(line: [u8], line_number: Int) fails Problem {
  if not line.trim().has('\r') { return }
  fail Problem { line_number, message: "a line has to end in LF or CR LF, and not in a lone CR" }
}

// Returns the lines that say something. Their words are safe to print or to put in a mail.
internal fn split(text: Str) -> List<Line> fails Problem {
  var lines = List<Line>()
  for index, written in text.trim_prefix("\u{FEFF}").lines() {
    if read_line(written, index + 1) is some(line) { lines.push(line) }
  }

  lines
}

// Returns none for a blank line or a comment, which needn't be UTF-8.
internal fn read_line(written: [u8], number: Int) -> Line? fails Problem {
  check_ending(written, number)
  if is_ignored(written) { return none }
  text = written.utf8() else fail Problem { line_number: number, message: "the line isn't UTF-8" }
  line = Line { number, words: text.words().map(word => Text(word)) }
  if line.words.any(word => word.char_list().any(c => c.is_unsafe_to_print())) {
    fail line.problem("the line has a control character")
  }

  line
}

test "comments and blank lines are skipped, but counted" {
  expect split("\u{FEFF}# note\r\n\r\n  a\tb#c \r\n") == [Line { number: 3, words: ["a", "b#c"] }]
}

test "a control character is refused" {
  expect split("a\nb\u{1B}[2J") fails Problem { line_number: some(2), .. }
}
