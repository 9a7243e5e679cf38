// Which faults are found, in one log or across several.
import server/scenarios { CommandResult, write_file }
import ./depot { Depot, coolant_with_unavailable, log_of, mixed_depot, run_preview, time_at }
import ./expected {
  Fault, drained_fault, dropped_out, no_faults, overheated_fault, preview_of, unchecked,
}

test "preview prints a mail for each mechanic with faults" with scenarios {
  mixed_depot().run(() => {
    expect run_preview("drained healthy overheated overheated")
      == preview_of([overheated_fault, drained_fault])
    expect run_preview("healthy") == CommandResult { stdout: no_faults }
    expect run_preview("").exit_code == 2
  })
}

test "a fault doesn't carry over from one vehicle to another" with scenarios {
  mixed_depot().run(() => {
    write_file("a", log_of("T1", "0:920000 10:980000"))
    write_file("b", log_of("T2", "20:930000").trim_end())
    expect run_preview("a b") == CommandResult {
      stdout: no_faults,
      stderr: unchecked("coolant", "T2") + unchecked("current", "T2"),
    }
  })
}

test "a fault carries on from one of a vehicle's logs into the next" with scenarios {
  Depot {}.run(() => {
    write_file("a", log_of("T1", "0:96 10:98 20:97"))
    write_file("b", log_of("T1", "30:9B 40:A0 50:96"))
    expect run_preview(each("a b", "b a")) == preview_of([Fault("T1", 0, 50, 120)])
  })
}

test "an early download beside the full one gives one fault" with scenarios {
  Depot {}.run(() => {
    write_file("early", log_of("T1", "0:96 10:98 20:97 30:9B"))
    write_file("full", log_of("T1", "0:96 10:98 20:97 30:9B 40:A0 50:96"))
    expect run_preview(each("full early", "early full")) == preview_of([Fault("T1", 0, 50, 120)])
  })
}

test "an in-range sample in another log ends a fault" with scenarios {
  Depot {}.run(() => {
    write_file("a", log_of("T1", "0:96 10:98 20:97 30:9B 40:A0 50:96"))
    write_file("b", log_of("T1", "15:80"))
    write_file("c", log_of("T2", "60:B0 70:B0"))
    expect run_preview("a b c") == preview_of([Fault("T1", 20, 50, 120)])
  })
}

test "one log fills a hole in another, and a gap in both still ends a fault" with scenarios {
  Depot {}.run(() => {
    write_file("a", log_of("T1", "0:96 10:97 40:98 50:96 66:A0 76:A0"))
    write_file("b", log_of("T1", "20:9B 30:96"))
    expect run_preview("a b") == preview_of([Fault("T1", 0, 50, 115)])
  })
}

test "equal timestamps go in order of each log's latest one, and then its name" with scenarios {
  Depot {}.run(() => {
    // The fault begins at 10 if the in-range sample comes first, and otherwise at 20.
    logs = each("a b", "b a")
    write_file("a", log_of("T1", "10:96 20:96 30:96 40:96 50:96"))
    write_file("b", log_of("T1", "10:80"))
    expect run_preview(logs) == preview_of([Fault("T1", 10, 50, 110)])

    write_file("b", log_of("T1", "10:80 50:96"))
    expect run_preview(logs) == preview_of([Fault("T1", 20, 50, 110)])

    // A record of any frame counts as the latest.
    write_file("b", "vehicle T1\n{time_at(51)} 7FF\n{time_at(10)} 100 80")
    expect run_preview(logs) == preview_of([Fault("T1", 20, 50, 110)])

    write_file("b", log_of("T1", "10:96 10:80 10:96"))
    expect run_preview(logs) == preview_of([Fault("T1", 10, 50, 110)])
  })
}

test "an unavailable reading doesn't start, extend or end a fault, nor is it a peak"
    with scenarios {
  Depot { signals: coolant_with_unavailable }.run(() => {
    write_file("a", log_of("T1", "0:96 5:FF 15:98 20:FB 30:97 35:FF 45:FE 50:A0 60:FF 70:FF 80:FF"))
    expect run_preview("a")
      == CommandResult { ..preview_of([Fault("T1", 0, 30, 112)]), stderr: dropped_out("T1") }
  })
}
