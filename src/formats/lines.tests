import ./trip_log { Parser }

table Written | text: Str {
  blank       | ""
  comment     | "# note"
  indented    | " \t# note"
  record      | "2027-01-05T08:00:00Z 1 00"
}

// Windows makes CR CR LF of a CR LF that is written as text.
table Ending | text: Str {
  lf         | "\n"
  cr_lf      | "\r\n"
  cr_cr_lf   | "\r\r\n"
  cr         | "\r"
}

// Both readers' counts of the lines that say something. A count is none if the text is refused.
fn counts_in(text: Str) -> List<Int?> {
  [split(text).size catch _ { none }, count_records(text) catch _ { none }]
}

fn count_records(text: Str) -> Int fails Problem {
  var parser = Parser(), count = 0
  for line in "vehicle T\n{text}".lines() {
    if parser.read_line(line) is not none { count += 1 }
  }

  count
}

test "no line that says something is skipped, however lines end" (rows: List<(Written, Ending)>) {
  text = rows.map(((line, ending)) => line.text + ending.text).join("")
  records = rows.count(((line, _)) => line is :record)
  for count in counts_in(text) {
    expect count == records or (count is none and rows.any(((_, ending)) => ending is :cr))
  }
}
