// Takes the records of a vehicle's logs, one log after another, and makes one trip of them.
import formats/definitions { Signal }
import formats/trip_log { FrameId, Record }
import ./trip { Trip, is_too_short, reports_of, samples_of }

spec fn of_frame(frame: FrameId, records: [Record]) -> [Record] {
  records.filter(record => record.frame == frame)
}

// `ordered` has just these records, in order of time. Those with equal timestamps keep their order.
spec fn is_by_time(ordered: [Record], records: [Record]) -> Bool {
  opaque
  ordered.sorted((a, b) => a.at < b.at) and keeps_ties(ordered, records, (a, b) => a.at < b.at)
}

// For each signal's frame, `merged` has all of these records in order of time, and no others.
pub spec fn is_merge_of(merged: [Record], records: [Record], signals: [Signal]) -> Bool {
  every signal in signals {
    is_by_time(of_frame(signal.frame, merged), of_frame(signal.frame, records))
  }
}

// Any two merges give a signal the same samples and reports, so it doesn't matter whether records
// were held.
pub proof fn merges_agree(a: [Record], b: [Record], records: [Record], signal: Signal) {
  require is_merge_of(a, records, [signal]) and is_merge_of(b, records, [signal])
  claim samples_of(signal, a) == samples_of(signal, b)
  claim reports_of(signal, a) == reports_of(signal, b)

  frame = signal.frame
  stable_sorts_agree(
    of_frame(frame, a),
    of_frame(frame, b),
    of_frame(frame, records),
    (x, y) => x.at < y.at,
  )

  // Each merge's samples come from the signal's own frame alone.
  other_frames_give_nothing(signal, a)
  other_frames_give_nothing(signal, b)
}

spec fn is_each_frame_in_order(records: [Record]) -> Bool {
  every later in 0..records.size {
    every earlier in 0..later {
      if records[earlier].frame == records[later].frame { records[earlier].at <= records[later].at }
    }
  }
}

pub type Merger {
  trip: Trip,

  // If the logs overlap, each frame's records are held until all have been read, and are then
  // sorted. Otherwise they go straight to the trip, and take no memory.
  pub readonly is_holding: Bool,
  held: Map<FrameId, List<Record>>,

  pub readonly signals: ProofOnly<List<Signal>>,
  pub readonly records: ProofOnly<List<Record>> = proof_only([]),  // All that were added.
}
  claim @trip.signals == @signals
  claim every signal in @signals { @held.has(signal.frame) }
  claim every record in @records { not is_too_short(record, @signals) }
  claim if @is_holding {
    @trip.records.size == 0 and every frame, held in @held { held == of_frame(frame, @records) }
  } else {
    @trip.records == @records and is_each_frame_in_order(@records)
  }

pub fn Merger.new(signals: [Signal], do_logs_overlap: Bool) -> Merger {
  claim result.signals == signals and result.records.size == 0
  claim result.is_holding == do_logs_overlap

  Merger {
    trip: Trip(signals),
    is_holding: do_logs_overlap,
    held: Map.of(signals, signal => (signal.frame, List<Record>())),
    signals: proof_only(signals),
  }
}

// Fails if the record is too short for any signal of its frame.
pub fn Merger.add(edit self, record: Record) {
  proved require @is_holding or record.may_follow(@records)
  claim fails == is_too_short(record, @signals)
  claim @records == if succeeds { old @records + [record] } else { old @records }
  claim @signals == old @signals and @is_holding == old @is_holding

  @trip.check_size(record)
  if not @is_holding {
    @trip.add(record)
  } else if edit @held.get(record.frame) is some(records) {
    records.push(record)
  }

  @records = proof_only(@records + [record])
}

pub fn Merger.finish(take self) -> Trip {
  claim result.signals == @signals and is_merge_of(result.records, @records, @signals)

  spec all = @records
  spec signals = @signals
  is_holding = @is_holding
  var trip = take @trip, held = take @held
  if is_holding {
    frames = held.keys()
    for at, frame in frames {
      invariant trip.signals == signals
      invariant every record in trip.records { not held.has(record.frame) }
      invariant every other, records in held {
        records == of_frame(other, all) and frames[at..].has(other)
      }

      invariant every signal in signals {
        held.has(signal.frame)
          or is_by_time(of_frame(signal.frame, trip.records), of_frame(signal.frame, all))
      }

      add_by_time(edit trip, frame, held.swap_remove(frame) else panic("it's one of the keys"))
    }
  } else {
    prove every signal in signals {
      is_by_time(of_frame(signal.frame, all), of_frame(signal.frame, all))
    } by {
      ordered_frame_is_by_time(signal.frame, all)
    }
  }

  trip
}

fn add_by_time(edit trip: Trip, frame: FrameId, take records: List<Record>) {
  proved require every record in trip.records { record.frame != frame }
  proved require every record in records {
    record.frame == frame and not is_too_short(record, trip.signals)
  }

  claim trip.signals == old trip.signals
  claim is_by_time(of_frame(frame, trip.records), old records)
  claim every other: FrameId {
    other == frame or of_frame(other, trip.records) == of_frame(other, old trip.records)
  }

  claim every record in trip.records { record.frame == frame or (old trip.records).has(record) }

  // This sort is stable, and is quicker than the others on a few runs that are each in order.
  records.sort_with((a, b) => a.at < b.at)
  for at, record in records {
    invariant trip.signals == old trip.signals and trip.records == old trip.records + records[..at]

    trip.add(record)
  }

  prove of_frame(frame, trip.records) == records
}

proof fn ordered_frame_is_by_time(frame: FrameId, records: [Record]) {
  require is_each_frame_in_order(records)
  claim is_by_time(of_frame(frame, records), of_frame(frame, records))

  own = of_frame(frame, records)
  keeps_ties_by_indexes(own, own, range_list(0, own.size), (a, b) => a.at < b.at)
}

proof fn other_frames_give_nothing(signal: Signal, records: [Record]) {
  claim samples_of(signal, records) == samples_of(signal, of_frame(signal.frame, records))
  claim reports_of(signal, records) == reports_of(signal, of_frame(signal.frame, records))
}
