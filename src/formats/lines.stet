// What the input files have in common: they are lines of words, and # starts a comment line.
pub module

// Why a file was refused. It has no line number if it's about the whole file.
pub data Problem { line_number: Int?, message: Text }

internal data Line { number: Int, words: List<Text> }

internal fn Line.problem(self, message: Str) -> Problem {
  Problem { line_number: @number, message }
}

internal fn is_ignored(line: [u8]) -> Bool { line.trim_start().first() is none | some('#') }

// Many editors show a lone CR as a line break, so what follows one isn't taken as part of its line.
internal fn check_ending(line: [u8], line_number: Int) fails Problem {
  if not line.trim().has('\r') { return }
  fail Problem { line_number, message: "a line has to end in LF or CR LF, and not in a lone CR" }
}

// Returns the lines that say something. Their words are safe to print or to put in a mail.
internal fn split(text: Str) -> List<Line> fails Problem {
  var lines = List<Line>()
  for index, written in text.trim_prefix("\u{FEFF}").lines() {
    check_ending(written, index + 1)
    if is_ignored(written) { continue }
    line = Line { number: index + 1, words: written.words().map(word => Text(word)) }
    if line.words.any(word => word.char_list().any(c => c.is_unsafe_to_print())) {
      fail line.problem("the line has a control character")
    }

    lines.push(line)
  }

  lines
}

test "comments and blank lines are skipped, but counted" {
  expect split("\u{FEFF}# note\r\n\r\n  a\tb#c \r\n") == [Line { number: 3, words: ["a", "b#c"] }]
}

test "a control character is refused" {
  expect split("a\nb\u{1B}[2J") fails Problem { line_number: some(2), .. }
}
