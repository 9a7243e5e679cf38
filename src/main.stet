// The faultmail command: its options, and its exit codes.
import cli
import smtp { Address }
import formats/trip_log { Parser }
import mailing/delivery
import mailing/summary { Summary }
import ./inputs { Refused }
import ./messages { complain }
import ./survey

// Decodes sensor signals from trip logs, and mails sustained faults to mechanics.
type Command =
  | decode(log: cli.File, Decode)  // print every signal's values in one log
  | preview(logs: Logs, Preview)   // print the mails that would be sent
  | send(logs: Logs, Send)         // mail them, through the relay at $SMTP (HOST:PORT)

type Logs = List<cli.File> where it.size > 0, "name at least one log"

data Decode {
  signals: cli.File,  // the definition file
}

data Preview {
  signals: cli.File,  // the definition file
  fleet: cli.File,    // each vehicle's mechanic
}

data Send {
  signals: cli.File,  // the definition file
  fleet: cli.File,    // each vehicle's mechanic
  from: Text,         // the sender's address
  no_tls: Bool,       // use a relay on this machine that has no TLS
}

Command is cli.Cli
Decode is cli.Cli { signals as "--signals FILE" }
Preview is cli.Cli { signals as "--signals FILE", fleet as "--fleet FILE" }

Send is cli.Cli {
  signals as "--signals FILE", fleet as "--fleet FILE", from as "--from ADDRESS"
}

// Nothing is mailed until all of the input has been read and accepted.
claim before delivery.deliver(_, _, _, _) { survey.run returned _ }
claim never uses network except [delivery.deliver]

const mail_failed: u8 = 1
const input_refused: u8 = 2

fn decode(log: cli.File, options: Decode) -> u8 {
  by_frame = inputs.read_signals(options.signals).group_by(signal => signal.frame)
  var parser = Parser()
  inputs.read_lines(log, line => {
    record = parser.read_line(line) else return
    signals = by_frame.get(record.frame) else return
    for signal in signals {
      Console.print("{record.at} {signal.name} {signal.value_in(record).with_unit(signal.unit)}")
    }
  })

  _ = inputs.finish_log(log, parser)
  0
}

fn preview(logs: Logs, options: Preview) -> u8 {
  claim never uses network

  for summary in find_summaries(options.signals, options.fleet, logs) {
    Console.print(
      "To: {summary.mechanic.as_str()}\nSubject: {summary.subject()}\n\n{summary.body()}"
    )
  }

  0
}

fn send(logs: Logs, options: Send) -> u8 {
  // These come first, so that a mistake in them doesn't wait for the logs to be read.
  sender = Address.parse(options.from)
    else fail Refused { message: "--from isn't an email address" }
  relay = delivery.relay_from_settings(not options.no_tls) catch e {
    fail Refused { message: "{e}" }
  }

  var exit_code: u8 = 0
  delivery.deliver(
    relay,
    sender,
    find_summaries(options.signals, options.fleet, logs),
    (summary, outcome) => {
      (mechanic, vehicles) = (summary.mechanic.as_str(), summary.vehicles().join(", "))
      match outcome {
        :accepted => Console.print("Mailed {mechanic}: {summary.subject()}")
        :not_sent(reason) => complain("{mechanic} wasn't mailed about {vehicles}: {reason}")
        :unknown => complain(
          "{mechanic} may not have been mailed about {vehicles}: the relay didn't confirm it"
        )
      }

      if outcome is not :accepted { exit_code = mail_failed }
    },
  )

  exit_code
}

fn find_summaries(signals: cli.File, fleet: cli.File, logs: Logs) -> List<Summary> {
  summaries = survey.run(inputs.read_signals(signals), inputs.read_fleet(fleet), logs)
  if summaries.is_empty() {
    Console.print("No sustained faults, so there is nothing to mail.")
  }

  summaries
}

fn main() -> u8 {
  command = cli.read<Command>("faultmail") catch e { return cli.report(e) }
  {
    match command {
      :decode(log, options) => decode(log, options)
      :preview(logs, options) => preview(logs, options)
      :send(logs, options) => send(logs, options)
    }
  } catch refused {
    complain(refused.message)
    input_refused
  }
}
