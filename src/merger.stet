// Takes the records of a vehicle's logs, one log after another, and makes one trip of them.
import formats/definitions { Signal }
import formats/trip_log { FrameId, Record }
import ./trip { Trip, is_too_short }

pub type Merger {
  trip: Trip,

  // If the logs overlap, each frame's records are held until all have been read, and are then
  // sorted. Otherwise they go straight to the trip, and take no memory.
  pub readonly is_holding: Bool,
  held: Map<FrameId, List<Record>>,
}

pub fn Merger.new(signals: [Signal], do_logs_overlap: Bool) -> Merger {
  Merger {
    trip: Trip(signals),
    is_holding: do_logs_overlap,
    held: Map.of(signals, signal => (signal.frame, List<Record>())),
  }
}

// Fails if the record is too short for any signal of its frame.
pub fn Merger.add(edit self, record: Record) {
  @trip.check_size(record)
  if not @is_holding {
    @trip.add(record)
  } else if edit @held.get(record.frame) is some(records) {
    records.push(record)
  }
}

pub fn Merger.finish(take self) -> Trip {
  var trip = take @trip
  for _, edit records in @held {
    // This sort is stable, and is quicker than the others on a few runs that are each in order.
    records.sort_with((a, b) => a.at < b.at)
    for record in records { trip.add(record) }
  }

  trip
}
