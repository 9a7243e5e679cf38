// Runs the real main, which only this file can name, on a simulated machine. The tests that do so
// are in end_to_end/, with a file for each subject.
import sim
import tasks
import server/scenarios {
  Behavior, CommandResult, PeerResponse, checkpoint, kill, listen_at, read_file, run_command,
  set_certificate_problem, set_disk_fault, set_peer, set_peer_behavior, start_command, wait, write,
  write_file,
}
import ./end_to_end/depot {
  Depot, coolant_only, hot, hot_then_cool, log_of, mixed_depot, morning, nightly, nightly_depot,
  overheating, preview_command, run_preview, run_send, send_command, time_at,
}
import ./end_to_end/expected {
  Fault, Limit, body_of, cut_off_problem, drained_fault, lines_for_ann, lines_for_bo, mailed_ann,
  mailed_bo, no_faults, no_new_faults, no_records, nothing_since, overheated_fault, preview_of,
  refused, sent_lines,
}
import ./end_to_end/unsteady_relay { Mishap, Step, relay_port }

pub fn run_on_machine(settings: [Text], beside: concurrent fn(), scene: fn()) {
  scenarios.run(main, autostart: false, settings: settings, beside: beside, scene)
}

test "send mails each mechanic their own faults, once" with scenarios {
  mixed_depot().run(() => {
    write_file("overheated3", log_of("T3", overheating))
    outset = checkpoint()
    expect run_send("overheated3 drained overheated") == CommandResult {
      stdout: "Mailed ann@a.test: 2 sustained faults on 2 vehicles\nMailed bo@a.test: 1 sustained fault on T2\n",
    }

    expect outset.outgoing_calls("MAIL").size == 2
    to_ann = outset.outgoing_calls("MAIL ann@a.test")[0]
    expect to_ann.header("from") == "depot@a.test"
    expect to_ann.header("subject") == "2 sustained faults on 2 vehicles"
    expect to_ann.body.lines()
      == body_of([overheated_fault, Fault { ..overheated_fault, vehicle: "T3" }]).lines()
    expect outset.outgoing_calls("MAIL bo@a.test")[0].body.lines()
      == body_of([drained_fault]).lines()
  })
}

test "nothing is mailed by a preview, without faults, or if any input is refused" with scenarios {
  mixed_depot().run(() => {
    outset = checkpoint()
    expect run_preview("overheated").exit_code == 0
    expect run_send("healthy") == CommandResult { stdout: no_faults }
    expect run_send("overheated missing").exit_code == 2
    expect run_command("send --signals signals --fleet fleet --from depot overheated")
      == refused("--from isn't an email address")
    expect outset.outgoing_calls("MAIL").is_empty()

    expect run_send("overheated").exit_code == 0
    expect outset.outgoing_calls("MAIL").size == 1
  })
}

test "one refused address doesn't hold up the other mechanics" with scenarios {
  mixed_depot().run(() => {
    set_peer_behavior("relay", Behavior { response: :status(550), path: "ann@a.test" })
    result = run_send("overheated drained")
    expect result.exit_code == 1 and result.stdout == "Mailed bo@a.test: 1 sustained fault on T2\n"
    expect result.stderr.starts_with(
      "faultmail: ann@a.test wasn't mailed about T1: the relay answered 550"
    )
  })
}

test "a relay that is down leaves every mechanic named as not mailed" with scenarios {
  mixed_depot().run(() => {
    set_peer("relay", :down)
    expect run_send("overheated drained") == CommandResult {
      exit_code: 1,
      stderr: "faultmail: ann@a.test wasn't mailed about T1: connection refused\n"
        + "faultmail: bo@a.test wasn't mailed about T2: connection refused\n",
    }
  })
}

test "a relay with a bad certificate gets no mail" with scenarios {
  mixed_depot().run(() => {
    set_certificate_problem("relay", :wrong_host)
    outset = checkpoint()
    expect run_send("overheated") == CommandResult {
      exit_code: 1,
      stderr: "faultmail: ann@a.test wasn't mailed about T1: "
        + "the peer's certificate doesn't have this host among its alternative names\n",
    }

    expect outset.outgoing_calls("MAIL").is_empty()
  })
}

test "a mail that the relay doesn't confirm isn't called sent" with scenarios {
  mixed_depot().run(() => {
    set_peer("relay", :drop)
    expect run_send("overheated") == CommandResult {
      exit_code: 1,
      stderr: "faultmail: ann@a.test may not have been mailed about T1: the relay didn't confirm it\n",
    }
  })
}

// Its files would be refused too, which shows that the settings are checked before they are read.
fn depot_with_settings(settings: List<Text>) -> Depot { Depot { signals: "", fleet: "", settings } }

test "the relay has to be a host and a port" with scenarios {
  settings: List<Text> = each([], ["SMTP=log"], ["SMTP=nowhere"])
  depot_with_settings(settings).run(() => {
    result = run_send("overheated")
    expect result.exit_code == 2 and result.stderr.starts_with("faultmail: SMTP")
  })
}

test "a relay without TLS has to be on this machine" with scenarios {
  depot_with_settings(["SMTP=mail.a.test:25"]).run(() => {
    expect run_send("--no-tls overheated")
      == refused("SMTP: a relay without TLS has to be on this machine")
  })
}

test "a login is refused for a relay without TLS" with scenarios {
  settings: List<Text> = ["SMTP=localhost:25", "SMTP_LOGIN=depot:hunter2@localhost"]
  depot_with_settings(settings).run(() => {
    expect run_send("--no-tls overheated")
      == refused("SMTP_LOGIN: a login needs TLS, so unset it or leave out --no-tls")
  })
}

test "any login that can't be used is named, and its password isn't shown" with scenarios {
  login = each("hunter2", "depot:hunter2", "depot:@localhost", "depot:hunter2@elsewhere.test")
  settings: List<Text> = ["SMTP=localhost:25", "SMTP_LOGIN={login}"]
  depot_with_settings(settings).run(() => {
    result = run_send(each("overheated", "--no-tls overheated"))
    expect result.exit_code == 2 and result.stderr.starts_with("faultmail: SMTP_LOGIN: ")
    expect not result.stderr.contains("hunter2")
  })
}

test "a fault that was mailed is left out, as is a mechanic with no others" with scenarios {
  Depot {}.run(() => {
    write_file("a", log_of("T1", "{hot_then_cool} 100:96 110:9B 120:98 130:97"))
    write_file("b", log_of("T2", hot))
    sent =
      "# mailed on Tuesday\n\n" + sent_lines([Fault("T1", 0, 30, 115), Fault("T2", 0, 30, 115)])
    write_file("sent", sent)
    expect run_preview("--sent sent a b") == preview_of([Fault("T1", 100, 130, 115)])
    expect read_file("sent") == sent

    write_file("sent", "")
    expect run_preview("--sent sent a b") == run_preview("a b")
  })
}

test "a line covers a fault however it's spelled, and may be longer and worse" with scenarios {
  Depot {}.run(() => {
    write_file("a", log_of("T1", hot))
    write_file("b", log_of("T2", "20:96 30:9B 40:98 50:97"))
    respelled = "T1 ann@A.TEST coolant 2027-01-05T09:00:00+01:00 2027-01-05T08:00:30Z 115.0 "
      + "above 105.0 for 25000ms\r\n"
    unknown = "T9 cy@a.test oil 2026-01-01T00:00:00Z 2026-01-01T00:01:00Z -3 below 1.5 for 2s"
    write_file("sent", "\u{FEFF}" + respelled + sent_lines([Fault("T2", 0, 50, 120)]) + unknown)
    expect run_preview("--sent sent a b") == CommandResult { stdout: no_new_faults }
  })
}

test "a fault that has grown longer or worse is listed whole, as an update" with scenarios {
  Depot {}.run(() => {
    write_file("a", log_of("T1", hot))
    write_file("a2", log_of("T1", "40:99 50:94"))
    write_file("c", log_of("T3", hot))
    write_file("c2", log_of("T3", "15:A5"))
    write_file("sent", sent_lines([Fault("T1", 0, 30, 115), Fault("T3", 0, 30, 115)]))
    longer = Fault("T1", 0, 50, 115, is_update: true)
    worse = Fault("T3", 0, 30, 125, is_update: true)
    expect run_preview("--sent sent a a2 c c2") == preview_of([longer, worse])
  })
}

test "a line only matches its own vehicle, mechanic, signal and limit" with scenarios {
  Depot {}.run(() => {
    write_file("a", log_of("T1", hot))
    (from, to) = each(
      ("T1", "T3"),
      ("ann", "Ann"),
      ("coolant", "oil"),
      ("above 105", "above 104"),
      ("above 105", "outside -99 to 105"),
      ("25s", "24s"),
    )

    write_file("sent", sent_lines([Fault("T1", 0, 30, 115)]).replace(from, to))
    expect run_preview("--sent sent a") == preview_of([Fault("T1", 0, 30, 115)])
  })
}

test "each limit is remembered apart, and a line that only touches is no update" with scenarios {
  Depot { signals: coolant_only + "fault above 105 for 5s" }.run(() => {
    write_file("a", log_of("T1", hot))
    write_file("b", log_of("T2", "30:96 40:9B 50:98 60:97"))
    shorter = Limit { duration: "5s" }
    write_file(
      "sent",
      sent_lines([Fault("T1", 0, 30, 115)])
        + sent_lines([Fault("T2", 30, 60, 115)]).replace("bo@", "ann@")
        + sent_lines([Fault("T2", 0, 30, 115), Fault("T2", 30, 60, 115, limit: shorter)]),
    )
    expect run_preview("--sent sent a b")
      == preview_of([Fault("T1", 0, 30, 115, limit: shorter), Fault("T2", 30, 60, 115)])
  })
}

test "peaks compare by distance from the range, and two lines don't add up" with scenarios {
  Depot { signals: coolant_only.replace("above 105", "outside 60 to 105") }.run(() => {
    readings = "0:5F 10:5A 20:5F 30:5F 40:82 100:5F 110:59 120:5F 130:5F 140:82 "
      + "200:96 210:9B 220:98 230:97 240:96 250:96"
    write_file("a", log_of("T1", readings))
    limit = Limit { condition: "outside 60 to 105" }
    mailed = [0, 100, 200, 220].map(at => Fault("T1", at, at + 30, 115, limit: limit))
    write_file("sent", sent_lines(mailed))
    lower = Fault("T1", 100, 130, 49, limit: limit, is_update: true)
    longer = Fault("T1", 200, 250, 115, limit: limit, is_update: true)
    expect run_preview("--sent sent a") == preview_of([lower, longer])
  })
}

test "a sent file that is missing or damaged refuses the run" with scenarios {
  mixed_depot().run(() => {
    expect run_preview("--sent sent overheated") == refused("sent: no such file or folder")
    expect read_file("sent") is none

    write_file("sent", "# mailed\n" + sent_lines([Fault("T2", 30, 30, 115)]))
    expect run_preview("--sent sent overheated")
      == refused("sent:2: the last time has to be after the first")

    write_file("sent", "\n\n" + sent_lines([Fault("T2", 0, 30, 115)]).first_bytes(40))
    expect run_preview("--sent sent overheated")
      == refused("sent:3: expected a vehicle, a mechanic, a signal, two times, a peak and a limit")
  })
}

test "send records what it mails, and then mails only what is new" with scenarios {
  nightly_depot().run(() => {
    outset = checkpoint()
    expect run_command(nightly) == CommandResult { stdout: mailed_ann + mailed_bo }
    recorded = "# mailed\n" + lines_for_ann() + lines_for_bo()
    expect read_file("sent") == recorded

    expect run_command(nightly) == CommandResult { stdout: no_new_faults }
    expect outset.outgoing_calls("MAIL").size == 2 and read_file("sent") == recorded

    write_file("b", log_of("T2", "{hot} 40:96"))
    expect run_command(nightly) == CommandResult { stdout: mailed_bo }
    expect outset.outgoing_calls("MAIL")[2].body.lines()
      == body_of([Fault("T2", 0, 40, 115, is_update: true)]).lines()
    expect read_file("sent") == recorded + sent_lines([Fault("T2", 0, 40, 115)])
  })
}

test "a refused mail isn't recorded, so it's tried again" with scenarios {
  nightly_depot().run(() => {
    response: PeerResponse = each(:status(550), :status(451))
    set_peer_behavior("relay", Behavior { response, path: "bo@a.test" })
    result = run_command(nightly)
    expect result.exit_code == 1 and result.stdout == mailed_ann
    expect read_file("sent") == "# mailed\n" + lines_for_ann()

    set_peer_behavior("relay", Behavior { path: "bo@a.test" })
    expect run_command(nightly) == CommandResult { stdout: mailed_bo }
  })
}

test "an unconfirmed mail isn't recorded, so it's tried again" with scenarios {
  nightly_depot().run(() => {
    set_peer("relay", :drop)
    expect run_command(nightly).exit_code == 1 and read_file("sent") == "# mailed\n"

    set_peer("relay", :ok)
    expect run_command(nightly) == CommandResult { stdout: mailed_ann + mailed_bo }
  })
}

test "send mails nobody if the sent file is missing, damaged or can't be written" with scenarios {
  nightly_depot().run(() => {
    outset = checkpoint()
    expect run_send("--sent typo a") == refused("typo: no such file or folder")
    expect read_file("typo") is none
    expect run_send("--sent fleet a")
      == refused("fleet:1: expected a vehicle, a mechanic, a signal, two times, a peak and a limit")

    set_disk_fault(each(:full, :error))
    result = run_command(nightly)
    expect result.exit_code == 2 and result.stderr.starts_with("faultmail: sent: ")
    expect outset.outgoing_calls("MAIL").is_empty() and read_file("sent") == "# mailed\n"
  })
}

test "a write that fails later names its mechanic, and the rest aren't mailed" with scenarios {
  nightly_depot().run(() => {
    outset = checkpoint()
    set_peer("relay", :slow(2s))
    running = start_command(nightly)
    wait(1s)
    set_disk_fault(:full)
    expect running.wait_for_exit(1m) == 1 and running.stdout() == mailed_ann
    expect running.stderr() == """
      faultmail: the mail to ann@a.test wasn't recorded, so it may be repeated: sent: the disk is full
      faultmail: bo@a.test wasn't mailed about T2: an earlier mail couldn't be recorded

      """

    expect outset.outgoing_calls("MAIL").size == 1 and read_file("sent") == "# mailed\n"
  })
}

test "a send is refused while another is using the file, but a preview isn't" with scenarios {
  nightly_depot().run(() => {
    outset = checkpoint()
    set_peer("relay", :slow(2s))
    running = start_command(nightly)
    wait(each(1s, 3s))
    expect run_command(nightly) == refused("sent: another `send` is using it")
    expect run_preview("--sent sent b") == run_preview("b")
    expect running.wait_for_exit(1m) == 0 and outset.outgoing_calls("MAIL").size == 2
  })
}

test "an edit that adds or removes text during a send is kept, and stops it" with scenarios {
  nightly_depot().run(() => {
    set_peer("relay", :slow(2s))
    running = start_command(nightly)
    wait(1s)
    edited: Text = each("", "# mailed\n# by hand\n")
    write_file("sent", edited)
    expect running.wait_for_exit(1m) == 1 and running.stdout() == mailed_ann
    expect running.stderr().starts_with("faultmail: the mail to ann@a.test wasn't recorded")
    expect read_file("sent") == edited
  })
}

test "an edit in place that keeps the size is kept too, and the send goes on" with scenarios {
  nightly_depot().run(() => {
    set_peer("relay", :slow(2s))
    running = start_command(nightly)
    wait(1s)
    write_file("sent", "# MAILED\n")
    expect running.wait_for_exit(1m) == 0
    expect read_file("sent") == "# MAILED\n" + lines_for_ann() + lines_for_bo()
  })
}

test "sends that start together mail each fault once" with scenarios {
  nightly_depot().run(() => {
    outset = checkpoint()
    results = simulate(only: [], () => tasks.map_index(3, _ => run_command(nightly)))
    expect results.count(result => result == CommandResult { stdout: mailed_ann + mailed_bo }) == 1
    expect outset.outgoing_calls("MAIL").size == 2
    expect read_file("sent") == "# mailed\n" + lines_for_ann() + lines_for_bo()
  })
}

const most_file_operations = 90

test "after a kill at any file operation, the next run repeats one mail at most" with scenarios {
  nightly_depot().run(() => {
    outset = checkpoint()
    operation = each(1..=most_file_operations)
    (_, killed) =
      sim.pause_at_file_operation(operation, 1m, () => run_command(nightly), _ => kill())
    if operation == most_file_operations { expect killed is none }

    expect run_command(nightly).exit_code == 0
    expect run_command(nightly) == CommandResult { stdout: no_new_faults }
    expect outset.outgoing_calls("MAIL").size <= 3
    expect outset.outgoing_calls("MAIL {each("ann", "bo")}@a.test").size >= 1
  })
}

test "whatever fails, no fault goes unmailed and no line is lost" with scenarios {
  nightly_depot().run(() => {
    outset = checkpoint()
    first = simulate(() => run_command(nightly))

    // A power cut, unlike a kill, can leave zeros in what was being added. That line is damaged, so
    // it's refused until the user deletes it.
    lines = (read_file("sent") else "").lines().map(line => Text(line))
    if lines.find_where(line => line.has(0)) is some(at) {
      expect run_command(nightly) == refused("sent:{at + 1}: the line has a control character")
      write_file("sent", lines.filter(line => not line.has(0)).map(line => "{line}\n").join(""))
    }

    second = run_command(nightly)
    expect second.exit_code == 0 and (first.exit_code != 0 or second.stdout == no_new_faults)
    expect read_file("sent") is some(text) and text.starts_with("# mailed\n")
    expect outset.outgoing_calls("MAIL ann@a.test").size >= 1
    expect outset.outgoing_calls("MAIL bo@a.test").size >= 1
  })
}

test "--since leaves out old faults, and a mechanic who has no others" with scenarios {
  Depot {}.run(() => {
    later = "2027-01-05T14:00:00Z 0:82 10:94 20:A0 30:95 40:93 50:82"
    write_file("a", log_of("T1", "{hot_then_cool} {later}"))
    write_file("b", log_of("T2", "2027-01-05T09:00:00Z {hot_then_cool}"))
    write_file("c", log_of("T3", "2027-01-04T09:00:00Z {hot_then_cool}"))
    expect run_preview("--since 2027-01-05T12:00:00Z a b c") == CommandResult {
      ..preview_of([Fault("T1", 10, 40, 120, from: "2027-01-05T14:00:00Z")]),
      stderr: no_records("2027-01-05T12:00:00.000Z", "T2, T3"),
    }
  })
}

test "a fault that begins at the very start time is listed" with scenarios {
  Depot {}.run(() => {
    write_file("a", log_of("T1", "2027-01-05T07:00:00Z {hot_then_cool} {morning} {hot_then_cool}"))
    write_file("b", log_of("T2", "2027-01-05T08:30:00Z {hot}"))
    expect run_preview("--since 2027-01-05T09:00:00+01:00 a b") == CommandResult {
      ..preview_of([
        Fault("T1", 0, 30, 115),
        Fault("T2", 0, 30, 115, from: "2027-01-05T08:30:00Z"),
      ]),
      stderr: no_records(time_at(0), "T3"),
    }
  })
}

test "a date means the start of that day in UTC" with scenarios {
  Depot {}.run(() => {
    (midnight, later) = ("2027-01-06T00:00:00Z", "2027-01-06T10:00:00Z")
    write_file("a", log_of("T1", "2027-01-05T23:59:10Z {hot_then_cool} {midnight} {hot}"))
    write_file("c", log_of("T3", "2027-01-05T10:00:00Z {hot_then_cool} {later} {hot} 40:9E 50:82"))
    expect run_preview("--since 2027-01-06 a c") == CommandResult {
      ..preview_of([Fault("T1", 0, 30, 115, from: midnight), Fault("T3", 0, 40, 118, from: later)]),
      stderr: no_records("2027-01-06T00:00:00.000Z", "T2"),
    }
  })
}

test "a fault that was still going on at the start time is listed whole" with scenarios {
  Depot {}.run(() => {
    write_file("a", log_of("T1", hot_then_cool))
    start = time_at(each(1, 15, 30))
    expect run_preview("--since {start} a") == CommandResult {
      ..preview_of([Fault("T1", 0, 30, 115)]),
      stderr: no_records(start, "T2, T3"),
    }

    just_after = "2027-01-05T08:00:30.000001Z"
    expect run_preview("--since {just_after} a") == CommandResult {
      stdout: nothing_since(just_after),
      stderr: no_records(just_after, "T2, T3"),
    }
  })
}

test "with nothing to mail, the start time is written as in a mail" with scenarios {
  Depot {}.run(() => {
    write_file("a", log_of("T1", hot_then_cool))
    day = each("2027-01-06", "9999-12-31")
    start = "{day}T00:00:00.000Z"
    nothing = CommandResult {
      stdout: nothing_since(start),
      stderr: no_records(start, "T1, T2, T3"),
    }

    expect run_preview("--since {day} a") == nothing and run_send("--since {day} a") == nothing

    write_file("a", log_of("T1", "2027-01-05T05:00:00Z {hot_then_cool} {morning} {hot_then_cool}"))
    write_file("sent", sent_lines([Fault("T1", 0, 30, 115)]))
    expect run_preview("--sent sent --since 2027-01-05T01:30:00-05:00 a") == CommandResult {
      stdout: nothing_since("2027-01-05T06:30:00.000Z", "new sustained faults"),
      stderr: no_records("2027-01-05T06:30:00.000Z", "T2, T3"),
    }
  })
}

test "--since and --sent both apply" with scenarios {
  Depot {}.run(() => {
    (nine, ten) = ("2027-01-05T09:00:00Z", "2027-01-05T10:00:00Z")
    readings = """
      2027-01-04T08:00:00Z {hot_then_cool}
      {morning} {hot_then_cool}
      {nine} {hot} 40:9F 50:82
      {ten} {hot_then_cool}
      """
    write_file("a", log_of("T1", readings))
    write_file("sent", sent_lines([Fault("T1", 0, 30, 115), Fault("T1", 0, 30, 115, from: nine)]))
    grown = Fault("T1", 0, 40, 119, from: nine, is_update: true)
    expect run_preview("--sent sent --since 2027-01-05 a") == CommandResult {
      ..preview_of([grown, Fault("T1", 0, 30, 115, from: ten)]),
      stderr: no_records("2027-01-05T00:00:00.000Z", "T2, T3"),
    }
  })
}

test "old faults aren't recorded, so a run with an earlier time mails them" with scenarios {
  Depot {}.run(() => {
    recent = Fault("T1", 0, 30, 115)
    older = Fault("T1", 0, 30, 115, from: "2027-01-04T08:00:00Z")
    oldest = Fault("T2", 0, 30, 115, from: "2027-01-03T08:00:00Z")
    write_file("a", log_of("T1", "{older.from} {hot_then_cool} {recent.from} {hot_then_cool}"))
    write_file("b", log_of("T2", "{oldest.from} {hot_then_cool}"))
    mailed_long_ago = Fault("T3", 0, 30, 115, from: "2020-01-05T08:00:00Z")
    write_file("sent", sent_lines([mailed_long_ago]))

    outset = checkpoint()
    stdout = "Mailed ann@a.test: 1 sustained fault on T1\n"
    stderr = no_records("2027-01-05T00:00:00.000Z", "T2, T3")
    expect run_send("--sent sent --since 2027-01-05 a b") == CommandResult { stdout, stderr }
    expect read_file("sent") == sent_lines([mailed_long_ago, recent])
    expect run_send("--sent sent --since 2027-01-05 a b") == CommandResult {
      stdout: nothing_since("2027-01-05T00:00:00.000Z", "new sustained faults"),
      stderr,
    }

    expect run_send("--sent sent --since 2027-01-04 a b")
      == CommandResult { stdout, stderr: no_records("2027-01-04T00:00:00.000Z", "T2, T3") }
    expect run_send("--sent sent a b") == CommandResult { stdout: mailed_bo }
    expect outset.outgoing_calls("MAIL").map(mail => mail.body.lines().join("\n") + "\n")
      == [recent, older, oldest].map(fault => body_of([fault]))
    expect read_file("sent") == sent_lines([mailed_long_ago, recent, older, oldest])
  })
}

test "an old log still refuses the run, or holds back its vehicle" with scenarios {
  nightly_depot().run(() => {
    write_file("cut", log_of("T2", "2027-01-02T08:00:00Z 0:82") + "2027-01-02T08:0\n")
    expect run_preview("--sent sent --since 2027-01-05 a cut b") == CommandResult {
      ..preview_of([Fault("T1", 0, 30, 115)]),
      exit_code: 3,
      stderr: cut_off_problem
        + "faultmail: held back: T2\n"
        + no_records("2027-01-05T00:00:00.000Z", "T3"),
    }

    result = run_preview("--since 2027-01-05 a cut b")
    expect result.exit_code == 2 and result == run_preview("a cut b")
  })
}

test "a start time that is wrong or given twice refuses the run" with scenarios {
  nightly_depot().run(() => {
    outset = checkpoint()
    command = each("{preview_command} a", nightly)
    expect run_command("{command} --since={each("2027-02-30", "2027-01-05T08:00:00", "")}")
      == refused(
        "--since has to be a timestamp such as 2027-01-05T08:00:00Z, or a date such as 2027-01-06"
      )
    expect run_command("{command} --since 2027-01-05 --since 2027-01-06")
      == refused("--since was given twice (see --help)")
    expect outset.outgoing_calls("MAIL").is_empty() and read_file("sent") == "# mailed\n"
    expect run_command("decode --signals signals --since 2027-01-05 a").exit_code == 2
  })
}

test "a relay that never answers MAIL FROM is waited for once" with scenarios {
  Depot { ..mixed_depot(), settings: ["SMTP=127.0.0.1:{relay_port}"] }.run(() => {
    listen_at("relay", relay_port)
    running = start_command("{send_command} --no-tls overheated drained")
    for answer in ["220 ready\r\n", "250 hello\r\n"] { _ = write("relay", answer, 1s) }

    expect running.wait_for_exit(310s) == 1
    expect running.stderr() == """
      faultmail: ann@a.test wasn't mailed about T1: the exchange with the relay failed at the sender step
      faultmail: bo@a.test wasn't mailed about T2: the exchange with the relay failed at the sender step

      """
  })
}

// Sends a mail each to Ann, Bo and Cy, and returns those who got theirs. Nobody is left unreported
// or wrongly recorded, and the relay is waited for once at most.
fn mailed_despite(step: Step, mishap: Mishap, turns: [Int]) -> List<Text> {
  depot = Depot {
    ..nightly_depot(),
    fleet: "T1 ann@a.test\nT2 bo@a.test\nT3 cy@a.test\n",
    settings: ["SMTP=127.0.0.1:{relay_port}"],
  }

  var mailed = List<Text>()
  depot.run(beside: () => unsteady_relay.serve(step, mishap, turns), () => {
    running = start_command("{nightly} --no-tls")
    exit_code = running.wait_for_exit(if step is :end_of_data { 610s } else { 310s })
    for name in ["ann", "bo", "cy"] {
      is_mailed = running.stdout().contains("Mailed {name}@")
      expect running.stderr().contains("faultmail: {name}@") == not is_mailed
      expect read_file("sent") is some(sent) and sent.contains(" {name}@") == is_mailed
      if is_mailed { mailed.push(name) }
    }

    expect exit_code == if mailed.size == 3 { 0 } else { 1 }
  })

  mailed
}

test "a relay that gives out in place of accepting the sender is tried no more" with scenarios {
  mishap: Mishap = each(:silence, :hang_up, :closing)
  expect mailed_despite(:sender, mishap, [1]).is_empty()
}

test "a relay that gives out for good after a mail is tried no more" with scenarios {
  mishap: Mishap = each(:silence, :hang_up, :closing)
  expect mailed_despite(:sender, mishap, [2, 3]) == ["ann"]
}

test "a relay that takes one mail per connection gets them all" with scenarios {
  mishap: Mishap = each(:hang_up, :closing)
  (step, turns): (Step, List<Int>) = each((:reset, [1, 2]), (:sender, [2, 4]))
  expect mailed_despite(step, mishap, turns) == ["ann", "bo", "cy"]
}

test "any other answer to the sender doesn't stop the next mail" with scenarios {
  mishap: Mishap = each(:deferral, :refusal, :nonsense)
  expect mailed_despite(:sender, mishap, [1]) == ["bo", "cy"]
}

test "no failure at a recipient or later stops the next mail" with scenarios {
  step: Step = each(:recipient, :data, :end_of_data)
  expect mailed_despite(step, each(Mishap.all), [2]) == ["ann", "cy"]
}
