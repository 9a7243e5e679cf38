// Reads the input files, and words what is wrong with one for the user.
import cli
import io
import smtp { Address }
import formats/definitions { Signal }
import formats/fleet
import formats/lines { Problem }
import formats/trip_log { Overview, Parser }

pub data Refused { message: Text }

pub fn read_signals(file: cli.File) -> List<Signal> {
  text = read_text(file)
  definitions.parse(text) catch problem { fail refusal(file, problem) }
}

pub fn read_fleet(file: cli.File) -> Map<Text, Address> {
  text = read_text(file)
  fleet.parse(text) catch problem { fail refusal(file, problem) }
}

// Passes each line to `handle`, in the order of the file.
pub fn read_lines(file: cli.File, handle: fn([u8]) fails Problem) {
  io.reader(file.path()).each_line(line => handle(line)) catch e {
    fail match e {
      Problem(problem) => refusal(file, problem)
      io.Error(error) => Refused { message: "{error.unquoted()}" }
    }
  }
}

// Call this once the parser has had all of the file's lines.
pub fn finish_log(file: cli.File, parser: Parser) -> Overview {
  claim if succeeds {
    parser.vehicle == result.vehicle and result.records == parser.records
  }

  parser.finish() catch problem { fail refusal(file, problem) }
}

fn read_text(file: cli.File) -> Text {
  io.read_text(file.path()) catch error { fail Refused { message: "{error.unquoted()}" } }
}

fn refusal(file: cli.File, problem: Problem) -> Refused {
  line = if problem.line_number is some(number) { ":{number}" } else { "" }
  Refused { message: "{file.text()}{line}: {problem.message}" }
}
