import decoding/layout { Payload }
import formats/lines { Problem }
import ./merger { Merger }

// Returns the definition of a signal that is one whole byte of a frame.
fn byte_signal(name: Str, frame: Int, byte: Int, faults: Str) -> Text {
  place = "frame 0x{frame}\nstart {byte * 8}\nlength 8\norder little"
  "signal {name}\n{place}\nsigned no\nfactor 1\noffset 0\ngap 2s\n{faults}\n"
}

fn record_of(second: Int, frame: FrameId, bytes: [u8], line_number: Int = 1) -> Record {
  var payload = Payload { bytes: [0; 8], size: bytes.size }
  for at, byte in bytes { payload.bytes[at] = byte }
  Record { line_number, at: Moment.epoch() + second * 1s, frame, payload }
}

// Each record is a second, a frame and a payload.
fn scan(signals: Str, records: [(Int, FrameId, List<u8>)]) -> List<Text> {
  var trip = Trip(definitions.parse("numbering lsb0\n{signals}"))
  for index, (second, frame, bytes) in records {
    record = record_of(second, frame, bytes, index + 1)
    trip.check_size(record)
    trip.add(record)
  }

  trip.findings("T1").map(found => "{found.signal} {found.limit.condition}: {found.fault.peak}")
}

test "each signal of a frame, and each of its limits, is judged by itself" {
  signals = byte_signal("a", 1, 0, "fault above 10 for 3s\nfault above 20 for 1s")
    + byte_signal("b", 1, 1, "fault below 5 for 1s")
  expect scan(signals, [(0, 1, [11, 1]), (2, 1, [25, 2]), (4, 1, [30, 9])])
    == ["a above 10: 30", "a above 20: 30", "b below 5: 1"]
}

test "records of other frames neither end a fault nor fill its gaps" {
  signals = byte_signal("a", 1, 0, "fault above 10 for 1s") + byte_signal("b", 2, 0, "")
  expect scan(signals, [(0, 1, [11]), (1, 2, [0]), (1, 3, []), (2, 1, [12])]) == ["a above 10: 12"]
  expect scan(signals, [(0, 1, [11]), (2, 2, [99]), (4, 1, [12])]).is_empty()
}

test "a short record is rejected even for a signal with no limits" {
  expect scan(byte_signal("a", 1, 1, ""), [(0, 1, [1, 2]), (1, 1, [1])]) fails Problem {
    line_number: some(2),
    ..,
  }
}

test "a refused record isn't a sample, even of a signal that it's long enough for" {
  signals = byte_signal("a", 1, 0, "fault above 10 for 1s") + byte_signal("b", 1, 1, "")
  var merger = Merger(definitions.parse("numbering lsb0\n{signals}"), each(false, true))
  merger.add(record_of(0, 1, [11, 0]))
  expect merger.add(record_of(2, 1, [12])) fails Problem { .. }
  expect merger.finish().findings("T1").is_empty()
}
