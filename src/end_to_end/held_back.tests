// With `--sent`, a refused log holds back the vehicles that it names.
import server/scenarios { CommandResult, checkpoint, read_file, run_command, set_peer, write_file }
import ./depot { hot, log_of, nightly, nightly_depot, run_preview, run_send, time_at }
import ./expected {
  Fault, cut_off_problem, frame_not_logged, lines_for_ann, mailed_ann, mailed_bo, no_new_faults,
  preview_of, refused, sent_lines,
}

// A log of T2 whose last line was cut short.
const cut_off = "vehicle T2\n2027-01-05T08:00:40Z 100 82\n2027-01-05T08:0"

test "with --sent, a bad log holds back only its vehicle, even an unknown one" with scenarios {
  nightly_depot().run(() => {
    write_file("x", log_of("T9", hot))
    write_file("cut", cut_off)
    expect run_preview("--sent sent x a b cut cut") == CommandResult {
      ..preview_of([Fault("T1", 0, 30, 115)]),
      exit_code: 3,
      stderr: "faultmail: x: vehicle T9 isn't in the fleet file\n{cut_off_problem.repeat(2)}"
        + "faultmail: held back: T2, T9\n",
    }
  })
}

test "a vehicle that is held back is neither mailed nor recorded until it's mended" with scenarios {
  nightly_depot().run(() => {
    outset = checkpoint()
    write_file("cut", cut_off)
    stderr = cut_off_problem + "faultmail: held back: T2\n"
    expect run_command("{nightly} cut")
      == CommandResult { exit_code: 3, stdout: mailed_ann, stderr }
    expect run_send("--sent sent b cut")
      == CommandResult { exit_code: 3, stdout: no_new_faults, stderr }
    expect outset.outgoing_calls("MAIL").size == 1
    expect read_file("sent") == "# mailed\n" + lines_for_ann()

    write_file("cut", log_of("T2", "40:82"))
    expect run_command("{nightly} cut") == CommandResult { stdout: mailed_bo }
  })
}

test "warnings are as if the logs of a vehicle that is held back weren't named" with scenarios {
  nightly_depot().run(() => {
    write_file("cut", cut_off)
    write_file("idle", log_of("T1", ""))
    expect run_preview("--sent sent idle b cut").stderr
      == cut_off_problem + "faultmail: held back: T2\n" + frame_not_logged("coolant")
    expect run_preview("--sent sent a cut").stderr == cut_off_problem + "faultmail: held back: T2\n"
  })
}

test "a failed mail outranks a vehicle that is held back" with scenarios {
  nightly_depot().run(() => {
    write_file("cut", cut_off)
    set_peer("relay", :down)
    expect run_command("{nightly} cut").exit_code == 1
  })
}

test "a log with no sound `vehicle` line still refuses the whole run" with scenarios {
  nightly_depot().run(() => {
    write_file("cut", cut_off)
    text: Str? = each(none, "", "vehicle", "vehicle T 2", "2027-01-05T08:00:00Z 100 96\n")
    if text is some(contents) { write_file("nameless", contents) }

    outset = checkpoint()
    result = run_command("{nightly} cut nameless")
    expect result.exit_code == 2 and result == run_send("a b c cut nameless")
    expect result == run_preview("--sent sent a b c cut nameless")
    expect outset.outgoing_calls("MAIL").is_empty() and read_file("sent") == "# mailed\n"
  })
}

// The problem of a file that has another log's `vehicle` line where a record should be.
fn joined_problem(line: Int) -> Text {
  "faultmail: joined:{line}: expected a timestamp such as 2027-01-05T08:00:00Z\n"
}

test "two logs that are joined in one file hold back both trucks" with scenarios {
  nightly_depot().run(() => {
    // A log may begin with a byte-order mark, which joining leaves in the middle.
    write_file("joined", log_of("T1", "0:82 10:82") + each("", "\u{FEFF}") + log_of("T2", "15:82"))
    stderr = joined_problem(4) + "faultmail: held back: T1, T2\n"
    expect run_preview("--sent sent joined b c")
      == CommandResult { ..preview_of([Fault("T3", 0, 30, 115)]), exit_code: 3, stderr }

    outset = checkpoint()
    expect run_command("{nightly} joined") == CommandResult {
      exit_code: 3,
      stdout: "Mailed ann@a.test: 1 sustained fault on T3\n",
      stderr,
    }

    expect outset.outgoing_calls("MAIL").size == 1
    expect read_file("sent") == "# mailed\n" + sent_lines([Fault("T3", 0, 30, 115)])
  })
}

test "a joined log that holds back every truck leaves nothing to mail" with scenarios {
  nightly_depot().run(() => {
    write_file("joined", log_of("T1", hot) + "\u{FEFF}" + log_of("T2", "15:82"))
    expect run_preview("--sent sent joined b") == CommandResult {
      exit_code: 3,
      stdout: no_new_faults,
      stderr: joined_problem(6) + "faultmail: held back: T1, T2\n",
    }
  })
}

test "a sound `vehicle` line counts after a damaged line, and no other does" with scenarios {
  nightly_depot().run(() => {
    unsound = each("# vehicle T2", "vehicle T2 T2", "vehicle\rT2", "Vehicle T2", "82vehicle T2")
    later = log_of("T1", "15:82") + "{unsound}\n" + log_of("T4", "0:82")
    write_file("cut", "{cut_off.replace("T2", "T3")}\n{later}")
    expect run_preview("--sent sent cut a b") == CommandResult {
      ..preview_of([Fault("T2", 0, 30, 115)]),
      exit_code: 3,
      stderr: cut_off_problem + "faultmail: held back: T1, T3, T4\n",
    }
  })
}

test "a later `vehicle` line doesn't make up for a first that isn't sound" with scenarios {
  nightly_depot().run(() => {
    write_file("joined", "{time_at(0)} 100 82\nvehicle T2\n")
    expect run_command("{nightly} joined") == refused(
      "joined:1: a log has to begin with `vehicle NAME`\n"
        + "faultmail: 1 log was refused, so nothing is mailed"
    )
  })
}
