// The faultmail command: its options, and its exit codes.
import cli
import system
import ./inputs

// Decodes sensor signals from trip logs, and mails sustained faults to mechanics.
type Command =
  | decode(log: cli.File, Decode)  // print every signal's values in one log

data Decode {
  signals: cli.File,  // the definition file
}

Command is cli.Cli
Decode is cli.Cli { signals as "--signals FILE" }

const input_refused: u8 = 2

fn decode(log: cli.File, options: Decode) -> u8 {
  by_frame = inputs.read_signals(options.signals).group_by(signal => signal.frame)
  _ = inputs.read_log(log, record => {
    signals = by_frame.get(record.frame) else return
    for signal in signals {
      Console.print("{record.at} {signal.name} {signal.value_in(record).with_unit(signal.unit)}")
    }
  })

  0
}

fn complain(message: Str) { Log.line("faultmail: {system.unquoted_line(message)}") }

fn main() -> u8 {
  command = cli.read<Command>("faultmail") catch e { return cli.report(e) }
  {
    match command {
      :decode(log, options) => decode(log, options)
    }
  } catch refused {
    complain(refused.message)
    input_refused
  }
}
