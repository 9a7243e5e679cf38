// Which faults `--since` leaves out.
import server/scenarios { CommandResult, checkpoint, read_file, run_command, write_file }
import ./depot {
  Depot, hot, hot_then_cool, log_of, morning, nightly, nightly_depot, preview_command, run_preview,
  run_send, time_at,
}
import ./expected {
  Fault, body_of, cut_off_problem, mailed_bo, no_records, nothing_since, preview_of, refused,
  sent_lines,
}

test "--since leaves out old faults, and a mechanic who has no others" with scenarios {
  Depot {}.run(() => {
    later = "2027-01-05T14:00:00Z 0:82 10:94 20:A0 30:95 40:93 50:82"
    write_file("a", log_of("T1", "{hot_then_cool} {later}"))
    write_file("b", log_of("T2", "2027-01-05T09:00:00Z {hot_then_cool}"))
    write_file("c", log_of("T3", "2027-01-04T09:00:00Z {hot_then_cool}"))
    expect run_preview("--since 2027-01-05T12:00:00Z a b c") == CommandResult {
      ..preview_of([Fault("T1", 10, 40, 120, from: "2027-01-05T14:00:00Z")]),
      stderr: no_records("2027-01-05T12:00:00.000Z", "T2, T3"),
    }
  })
}

test "a fault that begins at the very start time is listed" with scenarios {
  Depot {}.run(() => {
    write_file("a", log_of("T1", "2027-01-05T07:00:00Z {hot_then_cool} {morning} {hot_then_cool}"))
    write_file("b", log_of("T2", "2027-01-05T08:30:00Z {hot}"))
    expect run_preview("--since 2027-01-05T09:00:00+01:00 a b") == CommandResult {
      ..preview_of([
        Fault("T1", 0, 30, 115),
        Fault("T2", 0, 30, 115, from: "2027-01-05T08:30:00Z"),
      ]),
      stderr: no_records(time_at(0), "T3"),
    }
  })
}

test "a date means the start of that day in UTC" with scenarios {
  Depot {}.run(() => {
    (midnight, later) = ("2027-01-06T00:00:00Z", "2027-01-06T10:00:00Z")
    write_file("a", log_of("T1", "2027-01-05T23:59:10Z {hot_then_cool} {midnight} {hot}"))
    write_file("c", log_of("T3", "2027-01-05T10:00:00Z {hot_then_cool} {later} {hot} 40:9E 50:82"))
    expect run_preview("--since 2027-01-06 a c") == CommandResult {
      ..preview_of([Fault("T1", 0, 30, 115, from: midnight), Fault("T3", 0, 40, 118, from: later)]),
      stderr: no_records("2027-01-06T00:00:00.000Z", "T2"),
    }
  })
}

test "a fault that was still going on at the start time is listed whole" with scenarios {
  Depot {}.run(() => {
    write_file("a", log_of("T1", hot_then_cool))
    start = time_at(each(1, 15, 30))
    expect run_preview("--since {start} a") == CommandResult {
      ..preview_of([Fault("T1", 0, 30, 115)]),
      stderr: no_records(start, "T2, T3"),
    }

    just_after = "2027-01-05T08:00:30.000001Z"
    expect run_preview("--since {just_after} a") == CommandResult {
      stdout: nothing_since(just_after),
      stderr: no_records(just_after, "T2, T3"),
    }
  })
}

test "with nothing to mail, the start time is written as in a mail" with scenarios {
  Depot {}.run(() => {
    write_file("a", log_of("T1", hot_then_cool))
    day = each("2027-01-06", "9999-12-31")
    start = "{day}T00:00:00.000Z"
    nothing = CommandResult {
      stdout: nothing_since(start),
      stderr: no_records(start, "T1, T2, T3"),
    }

    expect run_preview("--since {day} a") == nothing and run_send("--since {day} a") == nothing

    write_file("a", log_of("T1", "2027-01-05T05:00:00Z {hot_then_cool} {morning} {hot_then_cool}"))
    write_file("sent", sent_lines([Fault("T1", 0, 30, 115)]))
    expect run_preview("--sent sent --since 2027-01-05T01:30:00-05:00 a") == CommandResult {
      stdout: nothing_since("2027-01-05T06:30:00.000Z", "new sustained faults"),
      stderr: no_records("2027-01-05T06:30:00.000Z", "T2, T3"),
    }
  })
}

test "--since and --sent both apply" with scenarios {
  Depot {}.run(() => {
    (nine, ten) = ("2027-01-05T09:00:00Z", "2027-01-05T10:00:00Z")
    readings = """
      2027-01-04T08:00:00Z {hot_then_cool}
      {morning} {hot_then_cool}
      {nine} {hot} 40:9F 50:82
      {ten} {hot_then_cool}
      """
    write_file("a", log_of("T1", readings))
    write_file("sent", sent_lines([Fault("T1", 0, 30, 115), Fault("T1", 0, 30, 115, from: nine)]))
    grown = Fault("T1", 0, 40, 119, from: nine, is_update: true)
    expect run_preview("--sent sent --since 2027-01-05 a") == CommandResult {
      ..preview_of([grown, Fault("T1", 0, 30, 115, from: ten)]),
      stderr: no_records("2027-01-05T00:00:00.000Z", "T2, T3"),
    }
  })
}

test "old faults aren't recorded, so a run with an earlier time mails them" with scenarios {
  Depot {}.run(() => {
    recent = Fault("T1", 0, 30, 115)
    older = Fault("T1", 0, 30, 115, from: "2027-01-04T08:00:00Z")
    oldest = Fault("T2", 0, 30, 115, from: "2027-01-03T08:00:00Z")
    write_file("a", log_of("T1", "{older.from} {hot_then_cool} {recent.from} {hot_then_cool}"))
    write_file("b", log_of("T2", "{oldest.from} {hot_then_cool}"))
    mailed_long_ago = Fault("T3", 0, 30, 115, from: "2020-01-05T08:00:00Z")
    write_file("sent", sent_lines([mailed_long_ago]))

    outset = checkpoint()
    stdout = "Mailed ann@a.test: 1 sustained fault on T1\n"
    stderr = no_records("2027-01-05T00:00:00.000Z", "T2, T3")
    expect run_send("--sent sent --since 2027-01-05 a b") == CommandResult { stdout, stderr }
    expect read_file("sent") == sent_lines([mailed_long_ago, recent])
    expect run_send("--sent sent --since 2027-01-05 a b") == CommandResult {
      stdout: nothing_since("2027-01-05T00:00:00.000Z", "new sustained faults"),
      stderr,
    }

    expect run_send("--sent sent --since 2027-01-04 a b")
      == CommandResult { stdout, stderr: no_records("2027-01-04T00:00:00.000Z", "T2, T3") }
    expect run_send("--sent sent a b") == CommandResult { stdout: mailed_bo }
    expect outset.outgoing_calls("MAIL").map(mail => mail.body.lines().join("\n") + "\n")
      == [recent, older, oldest].map(fault => body_of([fault]))
    expect read_file("sent") == sent_lines([mailed_long_ago, recent, older, oldest])
  })
}

test "an old log still refuses the run, or holds back its vehicle" with scenarios {
  nightly_depot().run(() => {
    write_file("cut", log_of("T2", "2027-01-02T08:00:00Z 0:82") + "2027-01-02T08:0\n")
    expect run_preview("--sent sent --since 2027-01-05 a cut b") == CommandResult {
      ..preview_of([Fault("T1", 0, 30, 115)]),
      exit_code: 3,
      stderr: cut_off_problem
        + "faultmail: held back: T2\n"
        + no_records("2027-01-05T00:00:00.000Z", "T3"),
    }

    result = run_preview("--since 2027-01-05 a cut b")
    expect result.exit_code == 2 and result == run_preview("a cut b")
  })
}

test "a start time that is wrong or given twice refuses the run" with scenarios {
  nightly_depot().run(() => {
    outset = checkpoint()
    command = each("{preview_command} a", nightly)
    expect run_command("{command} --since={each("2027-02-30", "2027-01-05T08:00:00", "")}")
      == refused(
        "--since has to be a timestamp such as 2027-01-05T08:00:00Z, or a date such as 2027-01-06"
      )
    expect run_command("{command} --since 2027-01-05 --since 2027-01-06")
      == refused("--since was given twice (see --help)")
    expect outset.outgoing_calls("MAIL").is_empty() and read_file("sent") == "# mailed\n"
    expect run_command("decode --signals signals --since 2027-01-05 a").exit_code == 2
  })
}
