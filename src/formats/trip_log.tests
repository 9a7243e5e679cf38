import codec

fn read_log(text: Str) -> (Text, List<Record>) fails Problem {
  var parser = Parser.new(), records = List<Record>()
  for line in text.lines() {
    if parser.read_line(line) is some(record) { records.push(record) }
  }

  (parser.finish().vehicle, records)
}

test "a log has a vehicle, and then records" {
  (vehicle, records) = read_log("# trip\nvehicle T-1\n\n1970-01-01T01:00:01.5+01:00 0x1aB 8Cff\n")
  payload = Payload { bytes: [0x8C, 0xFF, 0, 0, 0, 0, 0, 0], size: 2 }
  expect vehicle == "T-1"
  expect records == [Record { line_number: 4, at: Moment.epoch() + 1.5s, frame: 0x1AB, payload }]
}

test "any record reads back" (frame: FrameId, payload: Payload, micros: u32) {
  at = Moment.epoch() + Int(micros) * 1us
  bytes = payload.bytes[..payload.size]
  (_, records) = read_log("vehicle T\n{at} {Int(frame).hex(1)} {codec.hex(bytes)}")
  expect records.size == 1 and records[0].at == at and records[0].frame == frame
  expect records[0].payload.bytes[..records[0].payload.size] == bytes
}

test "a log has to name its vehicle first" {
  expect read_log("# nothing") fails Problem { line_number: none, .. }
  expect read_log(each("vehicle", "vehicle A B", "2027-01-05T08:00:00Z 1 00")) fails Problem {
    line_number: some(1),
    ..,
  }
}

test "a damaged record is refused" {
  line = each(
    "2027-01-05T08:00:00Z",
    "2027-01-05T08:00:00 1 00",
    "2027-02-30T08:00:00Z 1 00",
    "2027-01-05T08:00:00Z 100000000 00",
    "2027-01-05T08:00:00Z 0x 00",
    "2027-01-05T08:00:00Z -1 00",
    "2027-01-05T08:00:00Z 1 000",
    "2027-01-05T08:00:00Z 1 0G",
    "2027-01-05T08:00:00Z 1 00 00",
    "2027-01-05T08:00:00Z 1 001122334455667788",
    "vehicle B",
  )
  expect read_log("vehicle A\n{line}") fails Problem { line_number: some(2), .. }
}

test "time may stand still within a frame, and only go back between frames" {
  start = "vehicle A\n2027-01-05T08:00:00Z 1\n2027-01-05T08:00:02Z 1\n"
  expect read_log(start + "2027-01-05T08:00:02Z 1").1.size == 3
  expect read_log(start + "2027-01-05T08:00:01Z 2").1.size == 3
  expect read_log(start + "2027-01-05T08:00:01Z 1") fails Problem { line_number: some(4), .. }
}
