// The faultmail command: its options, the steps of each subcommand, and its exit codes.
import cli
import smtp { Address }
import formats/trip_log { Parser }
import mailing/delivery
import mailing/summary { Summary }
import ./history { History }
import ./inputs
import ./mailer { mail_all }
import ./messages { complain }
import ./recorder { Recorder }
import ./refusals { Refusal }
import ./start_time { leave_out_old }
import ./survey

// Decodes sensor signals from trip logs, and mails sustained faults to mechanics.
type Command =
  | decode(log: cli.File, Decode)  // print every signal's values in one log
  | preview(logs: Logs, Preview)   // print the mails that would be sent
  | send(logs: Logs, Send)         // mail them, through the relay at $SMTP (HOST:PORT)

type Logs = List<cli.File> where it.size > 0, "name at least one log"

data Decode {
  signals: cli.File,  // the definition file
}

data Preview {
  signals: cli.File,  // the definition file
  fleet: cli.File,    // each vehicle's mechanic
  sent: cli.File?,    // the faults that were mailed before, which are left out
  since: Text?,       // leave out the faults that ended before this timestamp, or date in UTC
}

data Send {
  signals: cli.File,  // the definition file
  fleet: cli.File,    // each vehicle's mechanic
  sent: cli.File?,    // the faults that were mailed before, which are left out and added to
  since: Text?,       // leave out the faults that ended before this timestamp, or date in UTC
  from: Text,         // the sender's address
  no_tls: Bool,       // use a relay on this machine that has no TLS
}

Command is cli.Cli
Decode is cli.Cli { signals as "--signals FILE" }

Preview is cli.Cli {
  signals as "--signals FILE",
  fleet as "--fleet FILE",
  sent as "--sent FILE",
  since as "--since TIME"
}

Send is cli.Cli {
  signals as "--signals FILE",
  fleet as "--fleet FILE",
  sent as "--sent FILE",
  since as "--since TIME",
  from as "--from ADDRESS"
}

// Nothing is mailed until all of the input has been read and accepted.
claim before delivery.deliver(_, _, _, _) { survey.run returned _ }

// The logs are judged by the definitions and the fleet that were read.
claim before survey.run(signals, mechanics, _, _, _) {
  last inputs.read_signals returned defined
    and identical(defined, signals)
    and last inputs.read_fleet returned fleet
    and identical(fleet, mechanics)
}

spec fn are_all_found(summaries: [Summary]) -> Bool {
  last survey.run returned found and identical(found.summaries, summaries)
}

// These are all that the survey found, less the old faults if there's a start time.
spec fn are_all_recent(summaries: [Summary]) -> Bool {
  if leave_out_old called {
    last leave_out_old returned recent and identical(recent, summaries)
  } else {
    are_all_found(summaries)
  }
}

// Old faults are left out of the whole survey, so a start time never changes what is found.
claim before leave_out_old(summaries, _) { are_all_found(summaries) }

// What is new is worked out from the recent faults and the sent file that was read.
claim before History.news_in(mailed, summaries) {
  are_all_recent(summaries) and last inputs.read_sent returned entries and mailed.entries == entries
}

// What is mailed is just what is new, or with no sent file all that is recent. It's mailed once.
claim before delivery.deliver(_, _, summaries, _) {
  not delivery.deliver called
    and if inputs.read_sent called {
      last History.news_in returned news and identical(news, summaries)
    } else {
      are_all_recent(summaries)
    }
}

claim never uses network except [delivery.deliver]
claim never uses files except [files.read, Recorder.open, Recorder.check_writable, Recorder.add]
claim never uses Recorder.add except [mail_all]

const mail_failed: u8 = 1
const input_refused: u8 = 2
const vehicle_held_back: u8 = 3

fn decode(log: cli.File, options: Decode) -> u8 {
  by_frame = inputs.read_signals(options.signals).group_by(signal => signal.frame)
  var parser = Parser()
  inputs.read_lines(log, line => {
    record = parser.read_line(line) else return
    signals = by_frame.get(record.frame) else return
    for signal in signals {
      reading: Text = match signal.reading_in(record) {
        :value(value) => value.with_unit(signal.unit)
        :unavailable => "not available"
      }

      Console.print("{record.at} {signal.name} {reading}")
    }
  })

  _ = inputs.finish_log(log, parser)
  0
}

// The logs are those that were named. Only with a sent file, which has been read, may any be bad.
spec fn is_as_asked(
  surveyed: [cli.File],
  may_hold_back: Bool,
  logs: Logs,
  sent: cli.File?,
) -> Bool {
  surveyed == logs and match sent {
    some(file) => may_hold_back and last inputs.read_sent(read) returned _ and read == file
    none => not may_hold_back and inputs.read_sent never called
  }
}

// There's a start time just if `--since` was given, and it's the one that was named.
spec fn is_named_by(option: Text?, since: Moment?) -> Bool {
  match option {
    some(text) => since is not none and start_time.parse(text) == since
    none => since is none
  }
}

// Old faults were left out by the time that `--since` names, and only if it was given.
spec fn was_since_applied(option: Text?) -> Bool {
  match option {
    some(text) => last leave_out_old(_, since) returned _ and start_time.parse(text) == since
    none => leave_out_old never called
  }
}

fn preview(logs: Logs, options: Preview) -> u8 {
  claim never uses network
  claim never uses files except [files.read]
  claim before survey.run(_, _, surveyed, may_hold_back, since) {
    is_as_asked(surveyed, may_hold_back, logs, options.sent) and is_named_by(options.since, since)
  }

  claim if succeeds { was_since_applied(options.since) }
  claim if succeeds {
    last survey.run returned found and result == if found.held_back.size > 0 { 3 } else { 0 }
  }

  since = read_since(options.since)
  news = find_news(options.signals, options.fleet, options.sent, since, logs)
  if news.summaries.is_empty() { print_nothing_to_mail(options.sent, since) }
  for summary in news.summaries {
    Console.print(
      "To: {summary.mechanic.as_str()}\nSubject: {summary.subject()}\n\n{summary.body()}"
    )
  }

  if news.held_back.is_empty() { 0 } else { vehicle_held_back }
}

fn send(logs: Logs, options: Send) -> u8 {
  claim before survey.run(_, _, surveyed, may_hold_back, since) {
    is_as_asked(surveyed, may_hold_back, logs, options.sent) and is_named_by(options.since, since)
  }

  claim before mail_all(_, _, _, _) { was_since_applied(options.since) }
  claim if succeeds {
    last survey.run returned found
      and last mail_all returned is_all_done
      and result == if not is_all_done { 1 } else if found.held_back.size > 0 { 3 } else { 0 }
  }

  // The sent file is locked before it's read, and a write has been tried before anything is mailed.
  claim before inputs.read_sent(file) { Recorder.open(file) returned _ }
  claim before mail_all(_, _, summaries, recorder) {
    (recorder is none) == (options.sent is none)
      and (options.sent is none or summaries.size == 0 or Recorder.check_writable returned _)
  }

  // These come first, so that a mistake in them doesn't wait for the logs to be read.
  since = read_since(options.since)
  sender = Address.parse(options.from)
    else fail Refusal { message: "--from isn't an email address" }
  relay = delivery.relay_from_settings(not options.no_tls) catch e {
    fail Refusal { message: "{e}" }
  }

  var recorder = if options.sent is some(file) { Recorder.open(file) } else { none }
  news = find_news(options.signals, options.fleet, options.sent, since, logs)
  if news.summaries.is_empty() {
    print_nothing_to_mail(options.sent, since)
  } else if edit recorder is some(open) {
    open.check_writable()
  }

  if not mail_all(relay, sender, news.summaries, edit recorder) { return mail_failed }
  if news.held_back.is_empty() { 0 } else { vehicle_held_back }
}

fn read_since(option: Text?) -> Moment? {
  start_time.parse(try option) else fail Refusal {
    message: "--since has to be a timestamp such as 2027-01-05T08:00:00Z, or a date such as 2027-01-06",
  }
}

// What there is to mail, and the vehicles that were left out because a refused log names them.
data News { summaries: List<Summary>, held_back: List<Text> }

// Surveys the logs, and leaves out what ended before `since` and what the sent file covers.
fn find_news(
  signals: cli.File,
  fleet: cli.File,
  sent: cli.File?,
  since: Moment?,
  logs: Logs,
) -> News {
  (defined, mechanics) = (inputs.read_signals(signals), inputs.read_fleet(fleet))
  mailed = if sent is some(file) { History(inputs.read_sent(file)) } else { none }
  found = survey.run(defined, mechanics, logs, sent is not none, since)
  var summaries = take found.summaries
  if since is some(start) { summaries = leave_out_old(summaries, start) }
  if mailed is some(earlier) { summaries = earlier.news_in(summaries) }
  News { summaries, held_back: found.held_back }
}

fn print_nothing_to_mail(sent: cli.File?, since: Moment?) {
  faults = if sent is none { "sustained faults" } else { "new sustained faults" }
  period = if since is some(start) { " since {start}" } else { "" }
  Console.print("No {faults}{period}, so there is nothing to mail.")
}

fn main() -> u8 {
  claim every preview(_, _) returned exit_code { result == exit_code }
  claim every send(_, _) returned exit_code { result == exit_code }

  // A run that was refused is never taken for one that is done, or that mailed anyone.
  claim if decode failed _ or preview failed _ or send failed _ { result == 2 }
  claim if send failed _ { delivery.deliver never called }

  command = cli.read<Command>("faultmail", reject_repeats: true) catch e { return cli.report(e) }
  {
    match command {
      :decode(log, options) => decode(log, options)
      :preview(logs, options) => preview(logs, options)
      :send(logs, options) => send(logs, options)
    }
  } catch refusal {
    complain(refusal.message)
    input_refused
  }
}
