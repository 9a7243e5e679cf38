// Which faults the sent file leaves out, and which it marks as updates.
import server/scenarios { CommandResult, read_file, write_file }
import ./depot { Depot, coolant_only, hot, hot_then_cool, log_of, mixed_depot, run_preview }
import ./expected { Fault, Limit, no_new_faults, preview_of, refused, sent_lines }

test "a fault that was mailed is left out, as is a mechanic with no others" with scenarios {
  Depot {}.run(() => {
    write_file("a", log_of("T1", "{hot_then_cool} 100:96 110:9B 120:98 130:97"))
    write_file("b", log_of("T2", hot))
    sent =
      "# mailed on Tuesday\n\n" + sent_lines([Fault("T1", 0, 30, 115), Fault("T2", 0, 30, 115)])
    write_file("sent", sent)
    expect run_preview("--sent sent a b") == preview_of([Fault("T1", 100, 130, 115)])
    expect read_file("sent") == sent

    write_file("sent", "")
    expect run_preview("--sent sent a b") == run_preview("a b")
  })
}

test "a line covers a fault however it's spelled, and may be longer and worse" with scenarios {
  Depot {}.run(() => {
    write_file("a", log_of("T1", hot))
    write_file("b", log_of("T2", "20:96 30:9B 40:98 50:97"))
    respelled = "T1 ann@A.TEST coolant 2027-01-05T09:00:00+01:00 2027-01-05T08:00:30Z 115.0 "
      + "above 105.0 for 25000ms\r\n"
    unknown = "T9 cy@a.test oil 2026-01-01T00:00:00Z 2026-01-01T00:01:00Z -3 below 1.5 for 2s"
    write_file("sent", "\u{FEFF}" + respelled + sent_lines([Fault("T2", 0, 50, 120)]) + unknown)
    expect run_preview("--sent sent a b") == CommandResult { stdout: no_new_faults }
  })
}

test "a fault that has grown longer or worse is listed whole, as an update" with scenarios {
  Depot {}.run(() => {
    write_file("a", log_of("T1", hot))
    write_file("a2", log_of("T1", "40:99 50:94"))
    write_file("c", log_of("T3", hot))
    write_file("c2", log_of("T3", "15:A5"))
    write_file("sent", sent_lines([Fault("T1", 0, 30, 115), Fault("T3", 0, 30, 115)]))
    longer = Fault("T1", 0, 50, 115, is_update: true)
    worse = Fault("T3", 0, 30, 125, is_update: true)
    expect run_preview("--sent sent a a2 c c2") == preview_of([longer, worse])
  })
}

test "a line only matches its own vehicle, mechanic, signal and limit" with scenarios {
  Depot {}.run(() => {
    write_file("a", log_of("T1", hot))
    (from, to) = each(
      ("T1", "T3"),
      ("ann", "Ann"),
      ("coolant", "oil"),
      ("above 105", "above 104"),
      ("above 105", "outside -99 to 105"),
      ("25s", "24s"),
    )

    write_file("sent", sent_lines([Fault("T1", 0, 30, 115)]).replace(from, to))
    expect run_preview("--sent sent a") == preview_of([Fault("T1", 0, 30, 115)])
  })
}

test "each limit is remembered apart, and a line that only touches is no update" with scenarios {
  Depot { signals: coolant_only + "fault above 105 for 5s" }.run(() => {
    write_file("a", log_of("T1", hot))
    write_file("b", log_of("T2", "30:96 40:9B 50:98 60:97"))
    shorter = Limit { duration: "5s" }
    write_file(
      "sent",
      sent_lines([Fault("T1", 0, 30, 115)])
        + sent_lines([Fault("T2", 30, 60, 115)]).replace("bo@", "ann@")
        + sent_lines([Fault("T2", 0, 30, 115), Fault("T2", 30, 60, 115, limit: shorter)]),
    )
    expect run_preview("--sent sent a b")
      == preview_of([Fault("T1", 0, 30, 115, limit: shorter), Fault("T2", 30, 60, 115)])
  })
}

test "peaks compare by distance from the range, and two lines don't add up" with scenarios {
  Depot { signals: coolant_only.replace("above 105", "outside 60 to 105") }.run(() => {
    readings = "0:5F 10:5A 20:5F 30:5F 40:82 100:5F 110:59 120:5F 130:5F 140:82 "
      + "200:96 210:9B 220:98 230:97 240:96 250:96"
    write_file("a", log_of("T1", readings))
    limit = Limit { condition: "outside 60 to 105" }
    mailed = [0, 100, 200, 220].map(at => Fault("T1", at, at + 30, 115, limit: limit))
    write_file("sent", sent_lines(mailed))
    lower = Fault("T1", 100, 130, 49, limit: limit, is_update: true)
    longer = Fault("T1", 200, 250, 115, limit: limit, is_update: true)
    expect run_preview("--sent sent a") == preview_of([lower, longer])
  })
}

test "a sent file that is missing or damaged refuses the run" with scenarios {
  mixed_depot().run(() => {
    expect run_preview("--sent sent overheated") == refused("sent: no such file or folder")
    expect read_file("sent") is none

    write_file("sent", "# mailed\n" + sent_lines([Fault("T2", 30, 30, 115)]))
    expect run_preview("--sent sent overheated")
      == refused("sent:2: the last time has to be after the first")

    write_file("sent", "\n\n" + sent_lines([Fault("T2", 0, 30, 115)]).first_bytes(40))
    expect run_preview("--sent sent overheated")
      == refused("sent:3: expected a vehicle, a mechanic, a signal, two times, a peak and a limit")
  })
}
