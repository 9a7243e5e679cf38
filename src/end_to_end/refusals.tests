// The options and files that refuse a whole run.
import server/scenarios { CommandResult, checkpoint, run_command, write_file }
import ./depot {
  Depot, coolant_and_current, hot, log_of, mixed_depot, overheating, run_preview, run_send,
}
import ./expected { refused }

test "an option that is given twice is refused, so that neither is passed over" with scenarios {
  mixed_depot().run(() => {
    write_file("lenient", coolant_and_current.replace("above 105", "above 200"))
    expect run_preview("--signals lenient overheated")
      == refused("--signals was given twice (see --help)")

    write_file("swapped", "T1 bo@a.test\n")
    outset = checkpoint()
    expect run_send("--fleet swapped overheated") == refused("--fleet was given twice (see --help)")
    expect outset.outgoing_calls("MAIL").is_empty()
  })
}

test "a refused file is named, with its line" with scenarios {
  mixed_depot().run(() => {
    write_file("short", log_of("T1", "0:"))
    expect run_command("decode --signals signals short") == refused(
      "short:2: signal coolant runs past the payload: it needs 1 byte, and this record has 0"
    )
    expect run_command("decode --signals short short")
      == refused("short:1: the file has to begin with `numbering lsb0` or `numbering msb0`")
    expect run_command("decode --signals signals x") == refused("x: no such file or folder")
    expect run_command("decode --signals x short") == refused("x: no such file or folder")
  })
}

test "a comment that ends in a lone CR doesn't hide the lines after it" with scenarios {
  mixed_depot().run(() => {
    complaint = "a line has to end in LF or CR LF, and not in a lone CR"
    write_file("serial", log_of("T1", overheating).replace("\n", "\r").replace("T1", "T1\n# v2.1"))
    expect run_preview("healthy serial")
      == refused("serial:2: {complaint}\nfaultmail: 1 log was refused, so nothing is mailed")

    write_file(
      "signals",
      coolant_and_current.replace("fault above", "# from the manual\rfault above"),
    )
    expect run_preview("overheated") == refused("signals:12: {complaint}")
  })
}

test "every refused log is named" with scenarios {
  mixed_depot().run(() => {
    write_file("stranger", log_of("T9", ""))
    write_file("cut", log_of("T1", "0:920000 10:92"))
    write_file("empty", "")
    expect run_preview("stranger overheated cut empty") == CommandResult {
      exit_code: 2,
      stderr: """
        faultmail: stranger: vehicle T9 isn't in the fleet file
        faultmail: cut:3: signal current runs past the payload: it needs 3 bytes, and this record has 1
        faultmail: empty: the log is empty
        faultmail: 3 logs were refused, so nothing is mailed

        """,
    }
  })
}

test "each of a vehicle's logs is accepted or refused by itself" with scenarios {
  Depot {}.run(() => {
    write_file("late", log_of("T1", "30:96 20:96"))
    write_file("good", log_of("T1", each("0:96 10:96", "0:96 50:96")))
    write_file("short", log_of("T1", "11:96 12: 5:96"))
    expect run_preview("late good short") == CommandResult {
      exit_code: 2,
      stderr: """
        faultmail: late:3: this record is older than the last one of its frame
        faultmail: short:3: signal coolant runs past the payload: it needs 1 byte, and this record has 0
        faultmail: 2 logs were refused, so nothing is mailed

        """,
    }
  })
}

test "a stranger's log and one that is out of order each refuse the run" with scenarios {
  Depot {}.run(() => {
    write_file("x", log_of("T9", hot))
    write_file("a", log_of("T1", hot))
    write_file("b", log_of("T2", "10:82 0:82"))
    expect run_preview("x a b") == CommandResult {
      exit_code: 2,
      stderr: """
        faultmail: x: vehicle T9 isn't in the fleet file
        faultmail: b:3: this record is older than the last one of its frame
        faultmail: 2 logs were refused, so nothing is mailed

        """,
    }
  })
}
