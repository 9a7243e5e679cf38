// Which faults are found, in one log or across several.
import server/scenarios { CommandResult, write_file }
import ./depot {
  Depot, coolant_only, coolant_with_unavailable, log_of, mixed_depot, morning, run_preview, time_at,
}
import ./expected {
  Fault, Limit, drained_fault, dropped_out, frame_not_logged, no_faults, overheated_fault,
  preview_of, unchecked,
}

test "preview prints a mail for each mechanic with faults" with scenarios {
  mixed_depot().run(() => {
    expect run_preview("drained healthy overheated overheated")
      == preview_of([overheated_fault, drained_fault])
    expect run_preview("healthy") == CommandResult { stdout: no_faults }
    expect run_preview("").exit_code == 2
  })
}

test "a fault doesn't carry over from one vehicle to another" with scenarios {
  mixed_depot().run(() => {
    write_file("a", log_of("T1", "0:920000 10:980000"))
    write_file("b", log_of("T2", "20:930000").trim_end())
    expect run_preview("a b") == CommandResult {
      stdout: no_faults,
      stderr: unchecked("coolant", "T2") + unchecked("current", "T2"),
    }
  })
}

test "a fault carries on from one of a vehicle's logs into the next" with scenarios {
  Depot {}.run(() => {
    write_file("a", log_of("T1", "0:96 10:98 20:97"))
    write_file("b", log_of("T1", "30:9B 40:A0 50:96"))
    expect run_preview(each("a b", "b a")) == preview_of([Fault("T1", 0, 50, 120)])
  })
}

test "an early download beside the full one gives one fault" with scenarios {
  Depot {}.run(() => {
    write_file("early", log_of("T1", "0:96 10:98 20:97 30:9B"))
    write_file("full", log_of("T1", "0:96 10:98 20:97 30:9B 40:A0 50:96"))
    expect run_preview(each("full early", "early full")) == preview_of([Fault("T1", 0, 50, 120)])
  })
}

test "an in-range sample in another log ends a fault" with scenarios {
  Depot {}.run(() => {
    write_file("a", log_of("T1", "0:96 10:98 20:97 30:9B 40:A0 50:96"))
    write_file("b", log_of("T1", "15:80"))
    write_file("c", log_of("T2", "60:B0 70:B0"))
    expect run_preview("a b c") == preview_of([Fault("T1", 20, 50, 120)])
  })
}

test "one log fills a hole in another, and a gap in both still ends a fault" with scenarios {
  Depot {}.run(() => {
    write_file("a", log_of("T1", "0:96 10:97 40:98 50:96 66:A0 76:A0"))
    write_file("b", log_of("T1", "20:9B 30:96"))
    expect run_preview("a b") == preview_of([Fault("T1", 0, 50, 115)])
  })
}

test "equal timestamps go in order of each log's latest one, and then its name" with scenarios {
  Depot {}.run(() => {
    // The fault begins at 10 if the in-range sample comes first, and otherwise at 20.
    logs = each("a b", "b a")
    write_file("a", log_of("T1", "10:96 20:96 30:96 40:96 50:96"))
    write_file("b", log_of("T1", "10:80"))
    expect run_preview(logs) == preview_of([Fault("T1", 10, 50, 110)])

    write_file("b", log_of("T1", "10:80 50:96"))
    expect run_preview(logs) == preview_of([Fault("T1", 20, 50, 110)])

    // A record of any frame counts as the latest.
    write_file("b", "vehicle T1\n{time_at(51)} 7FF\n{time_at(10)} 100 80")
    expect run_preview(logs) == preview_of([Fault("T1", 20, 50, 110)])

    write_file("b", log_of("T1", "10:96 10:80 10:96"))
    expect run_preview(logs) == preview_of([Fault("T1", 10, 50, 110)])
  })
}

test "an unavailable reading doesn't start, extend or end a fault, nor is it a peak"
    with scenarios {
  Depot { signals: coolant_with_unavailable }.run(() => {
    write_file("a", log_of("T1", "0:96 5:FF 15:98 20:FB 30:97 35:FF 45:FE 50:A0 60:FF 70:FF 80:FF"))
    expect run_preview("a")
      == CommandResult { ..preview_of([Fault("T1", 0, 30, 112)]), stderr: dropped_out("T1") }
  })
}

test "a millisecond over the duration makes a fault, and one over the gap ends it" with scenarios {
  signals = """
    numbering lsb0
    signal oil
      frame 0x100
      start 0
      length 8
      order little
      signed no
      factor 1
      offset 0
      unit kPa
      gap 10s
      fault below 150 for 20s
    """
  Depot { signals }.run(() => {
    readings = """
      0:64 10:5A 20:64 30:96 40:78 50:6E 60:50
      2027-01-05T08:01:00.001Z 0:82
      2027-01-05T08:01:10.002Z 0:46
      {morning} 80:46
      """
    write_file("a", log_of("T1", readings))
    expect run_preview("a") == CommandResult {
      stdout: """
        To: ann@a.test
        Subject: 1 sustained fault on T1

        T1
        - oil was below 150 kPa for 20.001s (20s allowed)
            first: 2027-01-05T08:00:40.000Z
            last:  2027-01-05T08:01:00.001Z
            peak:  80 kPa


        """,
    }
  })
}

test "the earlier of two equal peaks wins, and a domain's case makes no second mail"
    with scenarios {
  current = "signal current\nframe 0x100\nstart 11\nlength 12\norder big\nsigned yes\n"
    + "factor 0.1\noffset 0\nunit A\ngap 15s\nfault outside -80 to 120 for 5s"
  signals = coolant_only.replace("0x100", "0x2A0") + current
  Depot { signals, fleet: "T1 ann@A.test\nT3 ann@a.test\n" }.run(() => {
    write_file("a", log_of("T1", "0:000514 10:000C7C"))
    write_file("c", log_of("T3", "0:000C7C 10:000514"))
    limit = Limit { signal: "current", condition: "outside -80 to 120", unit: "A", duration: "5s" }
    expect run_preview("c a") == CommandResult {
      ..preview_of([Fault("T1", 0, 10, 130, limit: limit), Fault("T3", 0, 10, -90, limit: limit)]),
      stderr: frame_not_logged("coolant"),
    }
  })
}
