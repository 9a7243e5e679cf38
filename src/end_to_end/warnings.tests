// The warnings of signals that weren't checked, of dropouts, and of vehicles with no records.
import server/scenarios { CommandResult, checkpoint, write_file }
import ./depot {
  Depot, coolant_and_current, coolant_only, coolant_with_unavailable, hot_then_cool, log_of,
  mixed_depot, morning, nightly_depot, run_preview, run_send, time_at,
}
import ./expected {
  Fault, cut_off_problem, dropped_out, frame_not_logged, no_faults, no_records, nothing_since,
  preview_of, unchecked,
}

// The fleet file isn't in order of name.
fn four_truck_depot() -> Depot {
  Depot {
    signals: coolant_with_unavailable,
    fleet: "T4 cy@a.test\nT3 ann@a.test\nT2 bo@a.test\nT1 ann@a.test\n",
  }
}

test "a signal that no log has gets a warning" with scenarios {
  signals = coolant_and_current.replace("0x100\n  start 0", "0x101\n  start 0")
  Depot { ..mixed_depot(), signals }.run(() => {
    expect run_preview("overheated")
      == CommandResult { stdout: no_faults, stderr: frame_not_logged("coolant") }
  })
}

test "a vehicle with no records, or too few, gets a warning" with scenarios {
  Depot {}.run(() => {
    write_file("a", log_of("T1", "0:80 10:80"))
    write_file("b", log_of("T2", "0:A0 20:A0 40:A0"))
    write_file("c", log_of("T3", ""))
    warned = CommandResult { stdout: no_faults, stderr: unchecked("coolant", "T2, T3") }
    expect run_preview("c b a") == warned
    expect run_send("c b a") == warned
  })
}

test "checking takes two real samples within the gap, from any of the logs" with scenarios {
  Depot { signals: coolant_only + "unavailable 0xFF" }.run(() => {
    write_file("a", log_of("T1", each("0:80 0:80", "0:80 16:80", "0:FF 10:FF")))
    expect run_preview("a")
      == CommandResult { stdout: no_faults, stderr: unchecked("coolant", "T1") }

    write_file("a", log_of("T1", "0:80 8:FF 16:80"))
    expect run_preview("a")
      == CommandResult { stdout: no_faults, stderr: unchecked("coolant", "T1") + dropped_out("T1") }

    write_file("a", log_of("T1", "0:80"))
    write_file("b", log_of("T1", "15:80"))
    expect run_preview("a b") == CommandResult { stdout: no_faults }
  })
}

test "old samples check a signal as any others do" with scenarios {
  nightly_depot().run(() => {
    write_file("b", log_of("T2", "0:96"))
    expect run_preview("--since 2027-01-06 a b") == CommandResult {
      stdout: nothing_since("2027-01-06T00:00:00.000Z"),
      stderr: unchecked("coolant", "T2") + no_records("2027-01-06T00:00:00.000Z", "T1, T2, T3"),
    }
  })
}

test "a sensor that dies or flickers gets a warning, unless it's back within the gap"
    with scenarios {
  four_truck_depot().run(() => {
    write_file("a", log_of("T1", "0:82 10:82 20:FF 30:FF 40:FF"))
    write_file("b", log_of("T2", "0:82 5:82 10:FF 15:FF 20:82"))
    write_file("c", log_of("T3", "0:B4 10:B4 20:B4 30:FF 40:B4 50:B4 60:B4 70:FF 80:B4"))
    warned = CommandResult { stdout: no_faults, stderr: dropped_out("T1, T3") }
    expect run_preview("c b a") == warned and run_send("c b a") == warned
  })
}

test "a dropout may span two logs, but a night with no records isn't one" with scenarios {
  four_truck_depot().run(() => {
    write_file("a", log_of("T1", "{hot_then_cool} 50:FF 60:82"))
    write_file("b", log_of("T2", "2027-01-04T18:00:00Z 0:82 10:82 {morning} 0:FF 10:82 20:82"))
    write_file("c1", log_of("T3", "0:82 10:82 20:FE"))
    write_file("c2", log_of("T3", "30:82 40:82"))
    expect run_preview("a b c2 c1")
      == CommandResult { ..preview_of([Fault("T1", 0, 30, 115)]), stderr: dropped_out("T1, T3") }
  })
}

test "with --since, a dropout counts if it reaches that time" with scenarios {
  Depot { signals: coolant_with_unavailable }.run(() => {
    write_file("a", log_of("T1", "0:82 10:82 20:FF 30:82"))
    write_file("b", log_of("T2", "0:82 10:FF 20:82 30:82 40:82"))
    write_file("old", log_of("T3", "2027-01-01T08:00:00Z 0:82 10:82"))
    write_file("c", log_of("T3", "2027-01-05T09:00:00Z 0:FF 10:FF 20:FF"))
    expect run_preview("--since {time_at(30)} a b old c")
      == CommandResult { stdout: nothing_since(time_at(30)), stderr: dropped_out("T1, T3") }
  })
}

test "a start time that is mistyped gets a warning for the whole fleet" with scenarios {
  four_truck_depot().run(() => {
    write_file("a", log_of("T1", hot_then_cool))
    start = "2072-01-06T00:00:00.000Z"
    warned = CommandResult {
      stdout: nothing_since(start),
      stderr: no_records(start, "T1, T2, T3, T4"),
    }

    expect run_preview("--since 2072-01-06 a") == warned
    expect run_send("--since 2072-01-06 a") == warned
    expect run_preview("a") == preview_of([Fault("T1", 0, 30, 115)])
  })
}

test "a truck with no log or a reset clock is named, but any recent frame will do" with scenarios {
  four_truck_depot().run(() => {
    write_file("a", log_of("T1", hot_then_cool))
    write_file("b", log_of("T2", "1970-01-01T00:00:00Z {hot_then_cool}"))
    other_frame = "2027-01-05T00:00:00Z 200 00\n"
    write_file("c", log_of("T3", "2027-01-04T08:00:00Z 0:82 10:82") + other_frame)

    // The second time, T3's logs overlap.
    expect run_preview("--since 2027-01-05 {each("a b c", "a b c c")}") == CommandResult {
      ..preview_of([Fault("T1", 0, 30, 115)]),
      stderr: no_records("2027-01-05T00:00:00.000Z", "T2, T4"),
    }
  })
}

test "the warnings come in order, and leave out a truck that is held back" with scenarios {
  four_truck_depot().run(() => {
    write_file("sent", "")
    write_file("a", log_of("T1", "{hot_then_cool} 50:FF 60:82"))
    write_file("cut", log_of("T2", "2027-01-02T08:00:00Z 0:82") + "2027-01-02T08:0\n")
    write_file("b", log_of("T2", "2027-01-02T09:00:00Z 0:82 10:FF 20:82"))
    write_file("c", log_of("T3", ""))
    expect run_preview("--sent sent --since 2027-01-05 a b c cut") == CommandResult {
      ..preview_of([Fault("T1", 0, 30, 115)]),
      exit_code: 3,
      stderr: cut_off_problem
        + "faultmail: held back: T2\n"
        + unchecked("coolant", "T3")
        + dropped_out("T1")
        + no_records("2027-01-05T00:00:00.000Z", "T3, T4"),
    }
  })
}

test "a warning changes neither the mails nor the exit code" with scenarios {
  mixed_depot().run(() => {
    write_file("idle", log_of("T2", ""))
    outset = checkpoint()
    expect run_send("idle overheated") == CommandResult {
      stdout: "Mailed ann@a.test: 1 sustained fault on T1\n",
      stderr: unchecked("coolant", "T2") + unchecked("current", "T2"),
    }

    expect outset.outgoing_calls("MAIL").size == 1
  })
}
