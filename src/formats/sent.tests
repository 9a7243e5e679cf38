import faults/limit { Condition }

const example = "T1 ann@example.com coolant 2027-01-05T08:00:00.000Z 2027-01-05T08:00:30.000Z 115 above 105 for 25s"

test "a line is written as it's read" { expect parse_line(example, 1)?.line() == example }

test "addresses compare as in the fleet file, and numbers, times and durations by value" {
  (from, to) = each(
    ("example.com", "EXAMPLE.com"),
    ("08:00:00.000Z", "09:00:00+01:00"),
    ("115", "115.0"),
    ("105", "1.05e2"),
    ("25s", "25000ms"),
    (" ", " \t"),
  )

  expect parse_line(example.replace(from, to), 1) == parse_line(example, 1)
  expect parse_line(example.replace("ann", "Ann"), 1) != parse_line(example, 1)
}

test "a damaged line is refused, as is one whose last time isn't after its first" {
  (from, to) = each(
    ("T1 ", ""),
    ("T1", "T\u{0}1"),
    ("@", "."),
    ("00.000Z", "00.000"),
    ("T08:00:30", "T25:00:30"),
    ("08:00:30", "08:00:00"),
    ("08:00:30", "07:00:30"),
    ("115", "hot"),
    (" above 105 for 25s", ""),
    ("above 105", "over 105"),
    ("above 105", "outside 105 to 60"),
    ("25s", "25"),
    ("25s", "-25s"),
    ("25s", "25s again"),
    ("25s", "25s\r# note"),
  )

  expect parse_line(example.replace(from, to), 7) fails Problem { line_number: some(7), .. }
}

test "only a comment may have bytes that aren't UTF-8" {
  expect parse_line(concat(["#", [0xE9]]), 1) is none
  expect parse_line(concat([[0xE9], example]), 1) fails Problem { line_number: some(1), .. }
}

// Timestamps lie in the years 0 to 9999.
type Microseconds = Int where 0 <= it < 315_569_520_000_000_000

test "any fault reads back exactly as it was written" (
  condition: Condition,
  peak: Value,
  times: (Microseconds, Microseconds),
  duration: Microseconds,
) {
  if times.0 == times.1 or (condition is :outside(low, high) and low.units > high.units) { return }
  year_zero = time.parse("0000-01-01T00:00:00Z") else panic("that's a timestamp")
  entry = Entry {
    topic: Topic {
      vehicle: "Ö#1",
      mechanic: "Ann@a.test",
      signal: "#oil",
      limit: Limit { condition, duration: duration * 1us },
    },
    fault: Fault {
      first: year_zero + min(times.0, times.1) * 1us,
      last: year_zero + max(times.0, times.1) * 1us,
      peak,
    },
  }

  expect parse_line(entry.line(), 1) == entry
}
