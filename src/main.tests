// Runs the real main, which only this file can name, on a simulated machine. The tests that do so
// are in end_to_end/, with a file for each subject.
import sim
import tasks
import server/scenarios {
  Behavior, CommandResult, PeerResponse, checkpoint, kill, read_file, run_command, set_disk_fault,
  set_peer, set_peer_behavior, start_command, wait, write_file,
}
import ./end_to_end/depot {
  Depot, coolant_only, hot, hot_then_cool, log_of, mixed_depot, nightly, nightly_depot, run_preview,
  run_send,
}
import ./end_to_end/expected {
  Fault, Limit, body_of, lines_for_ann, lines_for_bo, mailed_ann, mailed_bo, no_new_faults,
  preview_of, refused, sent_lines,
}

pub fn run_on_machine(settings: [Text], beside: concurrent fn(), scene: fn()) {
  scenarios.run(main, autostart: false, settings: settings, beside: beside, scene)
}

test "a fault that was mailed is left out, as is a mechanic with no others" with scenarios {
  Depot {}.run(() => {
    write_file("a", log_of("T1", "{hot_then_cool} 100:96 110:9B 120:98 130:97"))
    write_file("b", log_of("T2", hot))
    sent =
      "# mailed on Tuesday\n\n" + sent_lines([Fault("T1", 0, 30, 115), Fault("T2", 0, 30, 115)])
    write_file("sent", sent)
    expect run_preview("--sent sent a b") == preview_of([Fault("T1", 100, 130, 115)])
    expect read_file("sent") == sent

    write_file("sent", "")
    expect run_preview("--sent sent a b") == run_preview("a b")
  })
}

test "a line covers a fault however it's spelled, and may be longer and worse" with scenarios {
  Depot {}.run(() => {
    write_file("a", log_of("T1", hot))
    write_file("b", log_of("T2", "20:96 30:9B 40:98 50:97"))
    respelled = "T1 ann@A.TEST coolant 2027-01-05T09:00:00+01:00 2027-01-05T08:00:30Z 115.0 "
      + "above 105.0 for 25000ms\r\n"
    unknown = "T9 cy@a.test oil 2026-01-01T00:00:00Z 2026-01-01T00:01:00Z -3 below 1.5 for 2s"
    write_file("sent", "\u{FEFF}" + respelled + sent_lines([Fault("T2", 0, 50, 120)]) + unknown)
    expect run_preview("--sent sent a b") == CommandResult { stdout: no_new_faults }
  })
}

test "a fault that has grown longer or worse is listed whole, as an update" with scenarios {
  Depot {}.run(() => {
    write_file("a", log_of("T1", hot))
    write_file("a2", log_of("T1", "40:99 50:94"))
    write_file("c", log_of("T3", hot))
    write_file("c2", log_of("T3", "15:A5"))
    write_file("sent", sent_lines([Fault("T1", 0, 30, 115), Fault("T3", 0, 30, 115)]))
    longer = Fault("T1", 0, 50, 115, is_update: true)
    worse = Fault("T3", 0, 30, 125, is_update: true)
    expect run_preview("--sent sent a a2 c c2") == preview_of([longer, worse])
  })
}

test "a line only matches its own vehicle, mechanic, signal and limit" with scenarios {
  Depot {}.run(() => {
    write_file("a", log_of("T1", hot))
    (from, to) = each(
      ("T1", "T3"),
      ("ann", "Ann"),
      ("coolant", "oil"),
      ("above 105", "above 104"),
      ("above 105", "outside -99 to 105"),
      ("25s", "24s"),
    )

    write_file("sent", sent_lines([Fault("T1", 0, 30, 115)]).replace(from, to))
    expect run_preview("--sent sent a") == preview_of([Fault("T1", 0, 30, 115)])
  })
}

test "each limit is remembered apart, and a line that only touches is no update" with scenarios {
  Depot { signals: coolant_only + "fault above 105 for 5s" }.run(() => {
    write_file("a", log_of("T1", hot))
    write_file("b", log_of("T2", "30:96 40:9B 50:98 60:97"))
    shorter = Limit { duration: "5s" }
    write_file(
      "sent",
      sent_lines([Fault("T1", 0, 30, 115)])
        + sent_lines([Fault("T2", 30, 60, 115)]).replace("bo@", "ann@")
        + sent_lines([Fault("T2", 0, 30, 115), Fault("T2", 30, 60, 115, limit: shorter)]),
    )
    expect run_preview("--sent sent a b")
      == preview_of([Fault("T1", 0, 30, 115, limit: shorter), Fault("T2", 30, 60, 115)])
  })
}

test "peaks compare by distance from the range, and two lines don't add up" with scenarios {
  Depot { signals: coolant_only.replace("above 105", "outside 60 to 105") }.run(() => {
    readings = "0:5F 10:5A 20:5F 30:5F 40:82 100:5F 110:59 120:5F 130:5F 140:82 "
      + "200:96 210:9B 220:98 230:97 240:96 250:96"
    write_file("a", log_of("T1", readings))
    limit = Limit { condition: "outside 60 to 105" }
    mailed = [0, 100, 200, 220].map(at => Fault("T1", at, at + 30, 115, limit: limit))
    write_file("sent", sent_lines(mailed))
    lower = Fault("T1", 100, 130, 49, limit: limit, is_update: true)
    longer = Fault("T1", 200, 250, 115, limit: limit, is_update: true)
    expect run_preview("--sent sent a") == preview_of([lower, longer])
  })
}

test "a sent file that is missing or damaged refuses the run" with scenarios {
  mixed_depot().run(() => {
    expect run_preview("--sent sent overheated") == refused("sent: no such file or folder")
    expect read_file("sent") is none

    write_file("sent", "# mailed\n" + sent_lines([Fault("T2", 30, 30, 115)]))
    expect run_preview("--sent sent overheated")
      == refused("sent:2: the last time has to be after the first")

    write_file("sent", "\n\n" + sent_lines([Fault("T2", 0, 30, 115)]).first_bytes(40))
    expect run_preview("--sent sent overheated")
      == refused("sent:3: expected a vehicle, a mechanic, a signal, two times, a peak and a limit")
  })
}

test "send records what it mails, and then mails only what is new" with scenarios {
  nightly_depot().run(() => {
    outset = checkpoint()
    expect run_command(nightly) == CommandResult { stdout: mailed_ann + mailed_bo }
    recorded = "# mailed\n" + lines_for_ann() + lines_for_bo()
    expect read_file("sent") == recorded

    expect run_command(nightly) == CommandResult { stdout: no_new_faults }
    expect outset.outgoing_calls("MAIL").size == 2 and read_file("sent") == recorded

    write_file("b", log_of("T2", "{hot} 40:96"))
    expect run_command(nightly) == CommandResult { stdout: mailed_bo }
    expect outset.outgoing_calls("MAIL")[2].body.lines()
      == body_of([Fault("T2", 0, 40, 115, is_update: true)]).lines()
    expect read_file("sent") == recorded + sent_lines([Fault("T2", 0, 40, 115)])
  })
}

test "a refused mail isn't recorded, so it's tried again" with scenarios {
  nightly_depot().run(() => {
    response: PeerResponse = each(:status(550), :status(451))
    set_peer_behavior("relay", Behavior { response, path: "bo@a.test" })
    result = run_command(nightly)
    expect result.exit_code == 1 and result.stdout == mailed_ann
    expect read_file("sent") == "# mailed\n" + lines_for_ann()

    set_peer_behavior("relay", Behavior { path: "bo@a.test" })
    expect run_command(nightly) == CommandResult { stdout: mailed_bo }
  })
}

test "an unconfirmed mail isn't recorded, so it's tried again" with scenarios {
  nightly_depot().run(() => {
    set_peer("relay", :drop)
    expect run_command(nightly).exit_code == 1 and read_file("sent") == "# mailed\n"

    set_peer("relay", :ok)
    expect run_command(nightly) == CommandResult { stdout: mailed_ann + mailed_bo }
  })
}

test "send mails nobody if the sent file is missing, damaged or can't be written" with scenarios {
  nightly_depot().run(() => {
    outset = checkpoint()
    expect run_send("--sent typo a") == refused("typo: no such file or folder")
    expect read_file("typo") is none
    expect run_send("--sent fleet a")
      == refused("fleet:1: expected a vehicle, a mechanic, a signal, two times, a peak and a limit")

    set_disk_fault(each(:full, :error))
    result = run_command(nightly)
    expect result.exit_code == 2 and result.stderr.starts_with("faultmail: sent: ")
    expect outset.outgoing_calls("MAIL").is_empty() and read_file("sent") == "# mailed\n"
  })
}

test "a write that fails later names its mechanic, and the rest aren't mailed" with scenarios {
  nightly_depot().run(() => {
    outset = checkpoint()
    set_peer("relay", :slow(2s))
    running = start_command(nightly)
    wait(1s)
    set_disk_fault(:full)
    expect running.wait_for_exit(1m) == 1 and running.stdout() == mailed_ann
    expect running.stderr() == """
      faultmail: the mail to ann@a.test wasn't recorded, so it may be repeated: sent: the disk is full
      faultmail: bo@a.test wasn't mailed about T2: an earlier mail couldn't be recorded

      """

    expect outset.outgoing_calls("MAIL").size == 1 and read_file("sent") == "# mailed\n"
  })
}

test "a send is refused while another is using the file, but a preview isn't" with scenarios {
  nightly_depot().run(() => {
    outset = checkpoint()
    set_peer("relay", :slow(2s))
    running = start_command(nightly)
    wait(each(1s, 3s))
    expect run_command(nightly) == refused("sent: another `send` is using it")
    expect run_preview("--sent sent b") == run_preview("b")
    expect running.wait_for_exit(1m) == 0 and outset.outgoing_calls("MAIL").size == 2
  })
}

test "an edit that adds or removes text during a send is kept, and stops it" with scenarios {
  nightly_depot().run(() => {
    set_peer("relay", :slow(2s))
    running = start_command(nightly)
    wait(1s)
    edited: Text = each("", "# mailed\n# by hand\n")
    write_file("sent", edited)
    expect running.wait_for_exit(1m) == 1 and running.stdout() == mailed_ann
    expect running.stderr().starts_with("faultmail: the mail to ann@a.test wasn't recorded")
    expect read_file("sent") == edited
  })
}

test "an edit in place that keeps the size is kept too, and the send goes on" with scenarios {
  nightly_depot().run(() => {
    set_peer("relay", :slow(2s))
    running = start_command(nightly)
    wait(1s)
    write_file("sent", "# MAILED\n")
    expect running.wait_for_exit(1m) == 0
    expect read_file("sent") == "# MAILED\n" + lines_for_ann() + lines_for_bo()
  })
}

test "sends that start together mail each fault once" with scenarios {
  nightly_depot().run(() => {
    outset = checkpoint()
    results = simulate(only: [], () => tasks.map_index(3, _ => run_command(nightly)))
    expect results.count(result => result == CommandResult { stdout: mailed_ann + mailed_bo }) == 1
    expect outset.outgoing_calls("MAIL").size == 2
    expect read_file("sent") == "# mailed\n" + lines_for_ann() + lines_for_bo()
  })
}

const most_file_operations = 90

test "after a kill at any file operation, the next run repeats one mail at most" with scenarios {
  nightly_depot().run(() => {
    outset = checkpoint()
    operation = each(1..=most_file_operations)
    (_, killed) =
      sim.pause_at_file_operation(operation, 1m, () => run_command(nightly), _ => kill())
    if operation == most_file_operations { expect killed is none }

    expect run_command(nightly).exit_code == 0
    expect run_command(nightly) == CommandResult { stdout: no_new_faults }
    expect outset.outgoing_calls("MAIL").size <= 3
    expect outset.outgoing_calls("MAIL {each("ann", "bo")}@a.test").size >= 1
  })
}

test "whatever fails, no fault goes unmailed and no line is lost" with scenarios {
  nightly_depot().run(() => {
    outset = checkpoint()
    first = simulate(() => run_command(nightly))

    // A power cut, unlike a kill, can leave zeros in what was being added. That line is damaged, so
    // it's refused until the user deletes it.
    lines = (read_file("sent") else "").lines().map(line => Text(line))
    if lines.find_where(line => line.has(0)) is some(at) {
      expect run_command(nightly) == refused("sent:{at + 1}: the line has a control character")
      write_file("sent", lines.filter(line => not line.has(0)).map(line => "{line}\n").join(""))
    }

    second = run_command(nightly)
    expect second.exit_code == 0 and (first.exit_code != 0 or second.stdout == no_new_faults)
    expect read_file("sent") is some(text) and text.starts_with("# mailed\n")
    expect outset.outgoing_calls("MAIL ann@a.test").size >= 1
    expect outset.outgoing_calls("MAIL bo@a.test").size >= 1
  })
}
