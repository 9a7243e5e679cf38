// What `send` mails, its settings, and what it does when the relay goes wrong.
import server/scenarios {
  Behavior, CommandResult, checkpoint, listen_at, read_file, run_command, set_certificate_problem,
  set_peer, set_peer_behavior, start_command, write, write_file,
}
import ./depot {
  Depot, log_of, mixed_depot, nightly, nightly_depot, overheating, run_preview, run_send,
  send_command,
}
import ./expected { Fault, body_of, drained_fault, no_faults, overheated_fault, refused }
import ./unsteady_relay { Mishap, Step, relay_port }

test "send mails each mechanic their own faults, once" with scenarios {
  mixed_depot().run(() => {
    write_file("overheated3", log_of("T3", overheating))
    outset = checkpoint()
    expect run_send("overheated3 drained overheated") == CommandResult {
      stdout: "Mailed ann@a.test: 2 sustained faults on 2 vehicles\nMailed bo@a.test: 1 sustained fault on T2\n",
    }

    expect outset.outgoing_calls("MAIL").size == 2
    to_ann = outset.outgoing_calls("MAIL ann@a.test")[0]
    expect to_ann.header("from") == "depot@a.test"
    expect to_ann.header("subject") == "2 sustained faults on 2 vehicles"
    expect to_ann.body.lines()
      == body_of([overheated_fault, Fault { ..overheated_fault, vehicle: "T3" }]).lines()
    expect outset.outgoing_calls("MAIL bo@a.test")[0].body.lines()
      == body_of([drained_fault]).lines()
  })
}

test "nothing is mailed by a preview, without faults, or if any input is refused" with scenarios {
  mixed_depot().run(() => {
    outset = checkpoint()
    expect run_preview("overheated").exit_code == 0
    expect run_send("healthy") == CommandResult { stdout: no_faults }
    expect run_send("overheated missing").exit_code == 2
    expect run_command("send --signals signals --fleet fleet --from depot overheated")
      == refused("--from isn't an email address")
    expect outset.outgoing_calls("MAIL").is_empty()

    expect run_send("overheated").exit_code == 0
    expect outset.outgoing_calls("MAIL").size == 1
  })
}

// Its files would be refused too, which shows that the settings are checked before they are read.
fn depot_with_settings(settings: List<Text>) -> Depot { Depot { signals: "", fleet: "", settings } }

test "the relay has to be a host and a port" with scenarios {
  settings: List<Text> = each([], ["SMTP=log"], ["SMTP=nowhere"])
  depot_with_settings(settings).run(() => {
    result = run_send("overheated")
    expect result.exit_code == 2 and result.stderr.starts_with("faultmail: SMTP")
  })
}

test "a relay without TLS has to be on this machine" with scenarios {
  depot_with_settings(["SMTP=mail.a.test:25"]).run(() => {
    expect run_send("--no-tls overheated")
      == refused("SMTP: a relay without TLS has to be on this machine")
  })
}

test "a login is refused for a relay without TLS" with scenarios {
  settings: List<Text> = ["SMTP=localhost:25", "SMTP_LOGIN=depot:hunter2@localhost"]
  depot_with_settings(settings).run(() => {
    expect run_send("--no-tls overheated")
      == refused("SMTP_LOGIN: a login needs TLS, so unset it or leave out --no-tls")
  })
}

test "any login that can't be used is named, and its password isn't shown" with scenarios {
  login = each("hunter2", "depot:hunter2", "depot:@localhost", "depot:hunter2@elsewhere.test")
  settings: List<Text> = ["SMTP=localhost:25", "SMTP_LOGIN={login}"]
  depot_with_settings(settings).run(() => {
    result = run_send(each("overheated", "--no-tls overheated"))
    expect result.exit_code == 2 and result.stderr.starts_with("faultmail: SMTP_LOGIN: ")
    expect not result.stderr.contains("hunter2")
  })
}

test "one refused address doesn't hold up the other mechanics" with scenarios {
  mixed_depot().run(() => {
    set_peer_behavior("relay", Behavior { response: :status(550), path: "ann@a.test" })
    result = run_send("overheated drained")
    expect result.exit_code == 1 and result.stdout == "Mailed bo@a.test: 1 sustained fault on T2\n"
    expect result.stderr.starts_with(
      "faultmail: ann@a.test wasn't mailed about T1: the relay answered 550"
    )
  })
}

test "a relay that is down leaves every mechanic named as not mailed" with scenarios {
  mixed_depot().run(() => {
    set_peer("relay", :down)
    expect run_send("overheated drained") == CommandResult {
      exit_code: 1,
      stderr: "faultmail: ann@a.test wasn't mailed about T1: connection refused\n"
        + "faultmail: bo@a.test wasn't mailed about T2: connection refused\n",
    }
  })
}

test "a relay with a bad certificate gets no mail" with scenarios {
  mixed_depot().run(() => {
    set_certificate_problem("relay", :wrong_host)
    outset = checkpoint()
    expect run_send("overheated") == CommandResult {
      exit_code: 1,
      stderr: "faultmail: ann@a.test wasn't mailed about T1: "
        + "the peer's certificate doesn't have this host among its alternative names\n",
    }

    expect outset.outgoing_calls("MAIL").is_empty()
  })
}

test "a mail that the relay doesn't confirm isn't called sent" with scenarios {
  mixed_depot().run(() => {
    set_peer("relay", :drop)
    expect run_send("overheated") == CommandResult {
      exit_code: 1,
      stderr: "faultmail: ann@a.test may not have been mailed about T1: the relay didn't confirm it\n",
    }
  })
}

test "a relay that never answers MAIL FROM is waited for once" with scenarios {
  Depot { ..mixed_depot(), settings: ["SMTP=127.0.0.1:{relay_port}"] }.run(() => {
    listen_at("relay", relay_port)
    running = start_command("{send_command} --no-tls overheated drained")
    for answer in ["220 ready\r\n", "250 hello\r\n"] { _ = write("relay", answer, 1s) }

    expect running.wait_for_exit(310s) == 1
    expect running.stderr() == """
      faultmail: ann@a.test wasn't mailed about T1: the exchange with the relay failed at the sender step
      faultmail: bo@a.test wasn't mailed about T2: the exchange with the relay failed at the sender step

      """
  })
}

// Sends a mail each to Ann, Bo and Cy, and returns those who got theirs. Nobody is left unreported
// or wrongly recorded, and the relay is waited for once at most.
fn mailed_despite(step: Step, mishap: Mishap, turns: [Int]) -> List<Text> {
  depot = Depot {
    ..nightly_depot(),
    fleet: "T1 ann@a.test\nT2 bo@a.test\nT3 cy@a.test\n",
    settings: ["SMTP=127.0.0.1:{relay_port}"],
  }

  var mailed = List<Text>()
  depot.run(beside: () => unsteady_relay.serve(step, mishap, turns), () => {
    running = start_command("{nightly} --no-tls")
    exit_code = running.wait_for_exit(if step is :end_of_data { 610s } else { 310s })
    for name in ["ann", "bo", "cy"] {
      is_mailed = running.stdout().contains("Mailed {name}@")
      expect running.stderr().contains("faultmail: {name}@") == not is_mailed
      expect read_file("sent") is some(sent) and sent.contains(" {name}@") == is_mailed
      if is_mailed { mailed.push(name) }
    }

    expect exit_code == if mailed.size == 3 { 0 } else { 1 }
  })

  mailed
}

test "a relay that gives out in place of accepting the sender is tried no more" with scenarios {
  mishap: Mishap = each(:silence, :hang_up, :closing)
  expect mailed_despite(:sender, mishap, [1]).is_empty()
}

test "a relay that gives out for good after a mail is tried no more" with scenarios {
  mishap: Mishap = each(:silence, :hang_up, :closing)
  expect mailed_despite(:sender, mishap, [2, 3]) == ["ann"]
}

test "a relay that takes one mail per connection gets them all" with scenarios {
  mishap: Mishap = each(:hang_up, :closing)
  (step, turns): (Step, List<Int>) = each((:reset, [1, 2]), (:sender, [2, 4]))
  expect mailed_despite(step, mishap, turns) == ["ann", "bo", "cy"]
}

test "any other answer to the sender doesn't stop the next mail" with scenarios {
  mishap: Mishap = each(:deferral, :refusal, :nonsense)
  expect mailed_despite(:sender, mishap, [1]) == ["bo", "cy"]
}

test "no failure at a recipient or later stops the next mail" with scenarios {
  step: Step = each(:recipient, :data, :end_of_data)
  expect mailed_despite(step, each(Mishap.all), [2]) == ["ann", "cy"]
}
