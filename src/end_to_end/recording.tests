// What `send` adds to the sent file, even if it fails, is killed or has company.
import sim
import tasks
import server/scenarios {
  Behavior, CommandResult, PeerResponse, checkpoint, kill, read_file, run_command, set_disk_fault,
  set_peer, set_peer_behavior, start_command, wait, write_file,
}
import ./depot { hot, log_of, nightly, nightly_depot, run_preview, run_send }
import ./expected {
  Fault, body_of, lines_for_ann, lines_for_bo, mailed_ann, mailed_bo, no_new_faults, refused,
  sent_lines,
}

test "send records what it mails, and then mails only what is new" with scenarios {
  nightly_depot().run(() => {
    outset = checkpoint()
    expect run_command(nightly) == CommandResult { stdout: mailed_ann + mailed_bo }
    recorded = "# mailed\n" + lines_for_ann() + lines_for_bo()
    expect read_file("sent") == recorded

    expect run_command(nightly) == CommandResult { stdout: no_new_faults }
    expect outset.outgoing_calls("MAIL").size == 2 and read_file("sent") == recorded

    write_file("b", log_of("T2", "{hot} 40:96"))
    expect run_command(nightly) == CommandResult { stdout: mailed_bo }
    expect outset.outgoing_calls("MAIL")[2].body.lines()
      == body_of([Fault("T2", 0, 40, 115, is_update: true)]).lines()
    expect read_file("sent") == recorded + sent_lines([Fault("T2", 0, 40, 115)])
  })
}

test "a refused mail isn't recorded, so it's tried again" with scenarios {
  nightly_depot().run(() => {
    response: PeerResponse = each(:status(550), :status(451))
    set_peer_behavior("relay", Behavior { response, path: "bo@a.test" })
    result = run_command(nightly)
    expect result.exit_code == 1 and result.stdout == mailed_ann
    expect read_file("sent") == "# mailed\n" + lines_for_ann()

    set_peer_behavior("relay", Behavior { path: "bo@a.test" })
    expect run_command(nightly) == CommandResult { stdout: mailed_bo }
  })
}

test "an unconfirmed mail isn't recorded, so it's tried again" with scenarios {
  nightly_depot().run(() => {
    set_peer("relay", :drop)
    expect run_command(nightly).exit_code == 1 and read_file("sent") == "# mailed\n"

    set_peer("relay", :ok)
    expect run_command(nightly) == CommandResult { stdout: mailed_ann + mailed_bo }
  })
}

test "send mails nobody if the sent file is missing, damaged or can't be written" with scenarios {
  nightly_depot().run(() => {
    outset = checkpoint()
    expect run_send("--sent typo a") == refused("typo: no such file or folder")
    expect read_file("typo") is none
    expect run_send("--sent fleet a")
      == refused("fleet:1: expected a vehicle, a mechanic, a signal, two times, a peak and a limit")

    set_disk_fault(each(:full, :error))
    result = run_command(nightly)
    expect result.exit_code == 2 and result.stderr.starts_with("faultmail: sent: ")
    expect outset.outgoing_calls("MAIL").is_empty() and read_file("sent") == "# mailed\n"
  })
}

test "a write that fails later names its mechanic, and the rest aren't mailed" with scenarios {
  nightly_depot().run(() => {
    outset = checkpoint()
    set_peer("relay", :slow(2s))
    running = start_command(nightly)
    wait(1s)
    set_disk_fault(:full)
    expect running.wait_for_exit(1m) == 1 and running.stdout() == mailed_ann
    expect running.stderr() == """
      faultmail: the mail to ann@a.test wasn't recorded, so it may be repeated: sent: the disk is full
      faultmail: bo@a.test wasn't mailed about T2: an earlier mail couldn't be recorded

      """

    expect outset.outgoing_calls("MAIL").size == 1 and read_file("sent") == "# mailed\n"
  })
}

test "a send is refused while another is using the file, but a preview isn't" with scenarios {
  nightly_depot().run(() => {
    outset = checkpoint()
    set_peer("relay", :slow(2s))
    running = start_command(nightly)
    wait(each(1s, 3s))
    expect run_command(nightly) == refused("sent: another `send` is using it")
    expect run_preview("--sent sent b") == run_preview("b")
    expect running.wait_for_exit(1m) == 0 and outset.outgoing_calls("MAIL").size == 2
  })
}

test "an edit that adds or removes text during a send is kept, and stops it" with scenarios {
  nightly_depot().run(() => {
    set_peer("relay", :slow(2s))
    running = start_command(nightly)
    wait(1s)
    edited: Text = each("", "# mailed\n# by hand\n")
    write_file("sent", edited)
    expect running.wait_for_exit(1m) == 1 and running.stdout() == mailed_ann
    expect running.stderr().starts_with("faultmail: the mail to ann@a.test wasn't recorded")
    expect read_file("sent") == edited
  })
}

test "an edit in place that keeps the size is kept too, and the send goes on" with scenarios {
  nightly_depot().run(() => {
    set_peer("relay", :slow(2s))
    running = start_command(nightly)
    wait(1s)
    write_file("sent", "# MAILED\n")
    expect running.wait_for_exit(1m) == 0
    expect read_file("sent") == "# MAILED\n" + lines_for_ann() + lines_for_bo()
  })
}

test "sends that start together mail each fault once" with scenarios {
  nightly_depot().run(() => {
    outset = checkpoint()
    results = simulate(only: [], () => tasks.map_index(3, _ => run_command(nightly)))
    expect results.count(result => result == CommandResult { stdout: mailed_ann + mailed_bo }) == 1
    expect outset.outgoing_calls("MAIL").size == 2
    expect read_file("sent") == "# mailed\n" + lines_for_ann() + lines_for_bo()
  })
}

const most_file_operations = 90

test "after a kill at any file operation, the next run repeats one mail at most" with scenarios {
  nightly_depot().run(() => {
    outset = checkpoint()
    operation = each(1..=most_file_operations)
    (_, killed) =
      sim.pause_at_file_operation(operation, 1m, () => run_command(nightly), _ => kill())
    if operation == most_file_operations { expect killed is none }

    expect run_command(nightly).exit_code == 0
    expect run_command(nightly) == CommandResult { stdout: no_new_faults }
    expect outset.outgoing_calls("MAIL").size <= 3
    expect outset.outgoing_calls("MAIL {each("ann", "bo")}@a.test").size >= 1
  })
}

test "whatever fails, no fault goes unmailed and no line is lost" with scenarios {
  nightly_depot().run(() => {
    outset = checkpoint()
    first = simulate(() => run_command(nightly))

    // A power cut, unlike a kill, can leave zeros in what was being added. That line is damaged, so
    // it's refused until the user deletes it.
    lines = (read_file("sent") else "").lines().map(line => Text(line))
    if lines.find_where(line => line.has(0)) is some(at) {
      expect run_command(nightly) == refused("sent:{at + 1}: the line has a control character")
      write_file("sent", lines.filter(line => not line.has(0)).map(line => "{line}\n").join(""))
    }

    second = run_command(nightly)
    expect second.exit_code == 0 and (first.exit_code != 0 or second.stdout == no_new_faults)
    expect read_file("sent") is some(text) and text.starts_with("# mailed\n")
    expect outset.outgoing_calls("MAIL ann@a.test").size >= 1
    expect outset.outgoing_calls("MAIL bo@a.test").size >= 1
  })
}
