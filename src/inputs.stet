// Reads the input files, and words what is wrong with one for the user.
import cli
import io
import smtp { Address }
import formats/definitions { Signal }
import formats/fleet
import formats/lines { Problem }
import formats/outline { Outline, Skimmer, Vehicles }
import formats/sent { Entry }
import formats/trip_log { Overview, Parser }
import ./refusals { BadLog, Owner, Refusal }

// A log that has been skimmed. `position` is its place among the logs on the command line.
pub data LogFile { file: cli.File, position: Int, outline: Outline, content: Content }

// A pipe can only be read once, so its lines are kept. A file is read again, but only as far as it
// was skimmed, since a logger may still be adding to it.
pub type Content = on_disk(size: Size) | kept(lines: Frozen<List<u8>>)

pub fn read_signals(file: cli.File) -> List<Signal> {
  text = read_text(file)
  definitions.parse(text) catch problem { fail refusal_of(file, problem) }
}

pub fn read_fleet(file: cli.File) -> Map<Text, Address> {
  text = read_text(file)
  fleet.parse(text) catch problem { fail refusal_of(file, problem) }
}

pub fn read_sent(file: cli.File) -> List<Entry> {
  // The file is read to its end, and no damaged line is passed over.
  claim if succeeds {
    io.Reader.each_line returned _ and sent.parse_line never failed
  }

  var entries = List<Entry>(), number = 0
  read_lines(file, line => {
    number += 1
    if sent.parse_line(line, number) is some(entry) { entries.push(entry) }
  })

  entries
}

// Passes each line to `handle`, in the order of the file.
pub fn read_lines(file: cli.File, handle: fn([u8]) fails Problem) {
  reading(file, () => io.reader(file.path()).each_line(line => handle(line)))
}

pub fn skim_log(file: cli.File, position: Int) -> LogFile {
  claim if succeeds { result.file == file and io.Reader.each_line returned _ }

  var skimmer = Skimmer()
  reading(file, () => {
    reader = io.reader(file.path())
    size = reader.size()
    var lines = List<u8>()
    reader.each_line(line => {
      skimmer.read_line(line)
      if size is none {
        lines.extend(line)
        lines.push('\n')
      }
    })

    content: Content = if size is some(bytes) { :on_disk(bytes) } else { :kept(Frozen.of(lines)) }
    LogFile { file, position, outline: skimmer.finish(), content }
  }) catch refusal {
    owner: Owner = if Vehicles.of(skimmer.vehicles) is some(named) {
      :known(named)
    } else {
      :unknown
    }

    fail BadLog { position, message: refusal.message, owner }
  }
}

// Passes each line of a log that has been skimmed to `handle`, in the order of the file.
pub fn reread_lines(log: LogFile, handle: fn([u8]) fails Problem) {
  reading(log.file, () => match log.content {
    :on_disk(size) => {
      opened = io.open(log.file.path())
      opened.reader(max_bytes: size).each_line(line => handle(line))
    }
    :kept(lines) => for line in lines.value.split('\n') { handle(line) }
  })
}

// Call this once the parser has had all of the file's lines.
pub fn finish_log(file: cli.File, parser: Parser) -> Overview {
  claim if succeeds {
    parser.vehicle == result.vehicle and result.records == parser.records
  }

  parser.finish() catch problem { fail refusal_of(file, problem) }
}

// Refuses the file if `work` can't read it, or finds a problem in it.
fn reading<T: Owned>(file: cli.File, work: fn() -> T fails Problem | io.Error) -> T {
  work() catch e {
    fail match e {
      Problem(problem) => refusal_of(file, problem)
      io.Error(error) => Refusal { message: "{error.unquoted()}" }
    }
  }
}

fn read_text(file: cli.File) -> Text {
  io.read_text(file.path()) catch error { fail Refusal { message: "{error.unquoted()}" } }
}

pub fn refusal_of(file: cli.File, problem: Problem) -> Refusal {
  line = if problem.line_number is some(number) { ":{number}" } else { "" }
  Refusal { message: "{file.text()}{line}: {problem.message}" }
}
