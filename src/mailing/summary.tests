import decoding/value { Value }
import faults/detector { Fault }
import faults/limit { Limit }

fn number(text: Str) -> Value { Value.parse(text) else panic("that's a number") }
fn address(text: Str) -> Address { Address.parse(text) else panic("that's an address") }

fn overheating(vehicle: Str, minute: Int) -> Finding {
  first = Moment.epoch() + minute * 1m
  Finding {
    vehicle,
    signal: "coolant",
    unit: "°C",
    limit: Limit { condition: :above(number("105")), duration: 30s },
    fault: Fault { first, last: first + 90.5s, peak: number("112.5") },
  }
}

fn summaries_of(findings: [Finding]) -> List<Summary> {
  (ann, bo) = (address("ann@a.test"), address("bo@a.test"))
  summarize(findings, Map.of_pairs([("T1", ann), ("T2", bo), ("T3", ann)]))
}

test "each mechanic gets the faults of their own vehicles, in order" {
  (late, other, third, early) =
    (overheating("T1", 9), overheating("T2", 0), overheating("T3", 0), overheating("T1", 5))
  expect summaries_of([third, late, other, early])
      .map(each => (Text(each.mechanic.as_str()), each.findings))
    == [("ann@a.test", [early, late, third]), ("bo@a.test", [other])]
}

test "a mechanic with no faults gets no summary" {
  expect summaries_of([]).is_empty()
  expect summaries_of([overheating("T2", 0)]).size == 1
}

test "a fault that was found twice is listed once" {
  expect summaries_of([overheating("T1", 0), overheating("T1", 0)])[0].subject()
    == "1 sustained fault on T1"
}

test "a summary has the first and last timestamp and the peak of every fault" {
  summary = summaries_of([overheating("T1", 0), Finding { ..overheating("T3", 5), unit: none }])[0]
  expect summary.subject() == "2 sustained faults on 2 vehicles"
  expect summary.body() == """
    T1
    - coolant was above 105 °C for 1m30.5s (30s allowed)
        first: 1970-01-01T00:00:00.000Z
        last:  1970-01-01T00:01:30.500Z
        peak:  112.5 °C

    T3
    - coolant was above 105 for 1m30.5s (30s allowed)
        first: 1970-01-01T00:05:00.000Z
        last:  1970-01-01T00:06:30.500Z
        peak:  112.5

    """
}
