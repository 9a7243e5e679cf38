// Adds lines to the sent file, and keeps any other `send` from using it meanwhile.
import cli
import io
import formats/sent { Entry }
import ./refusals { Refusal }

// The appender holds the file's lock until it's dropped. It can't write in place, so `file` does.
pub program_only unique type Recorder { appender: io.Appender, file: io.File }

// Open it before the file is read, so that no other run can mail what this one finds to be new.
pub fn Recorder.open(sent: cli.File) -> Recorder {
  path = sent.path()
  {
    // Opening would create it, and then a mistyped name would have every old fault mailed again.
    if io.stat(path) is none { fail io.error(path, :missing) }
    appender = io.open_appender(path, wait: 0s)
    Recorder { appender, file: io.open_to_write(path, create: false) }
  } catch error {
    if error.reason is :busy {
      fail Refusal { message: "{sent.text()}: another `send` is using it" }
    }

    fail Refusal { message: "{error.unquoted()}" }
  }
}

// Tries a write and takes it back, since a file on a full disk still opens.
pub fn Recorder.check_writable(edit self) {
  size = @appender.size
  {
    @appender.add("\n")
    @appender.cut_to(size)
    @appender.sync()
  } catch error {
    fail Refusal { message: "{error.unquoted()}" }
  }
}

// A kill can cut a write short, and part of a line would refuse every later run. So the lines are
// first added as comments, and are then written over those. That changes one byte of each, so
// wherever either write stops, each line is a comment or is whole.
pub fn Recorder.add(edit self, entries: [Entry]) fails io.Error {
  lines = entries.map(entry => "{entry.line()}\n").join("")
  if @needs_line_break(lines) { @appender.add("\n") }

  (start, comments) = (@appender.size, as_comments(lines))
  @appender.add(comments)
  @appender.sync()

  // Someone may have edited the file during the sync.
  if @file.read_exact(start, comments.size) != comments { fail @file.error(:changed) }
  @file.write_at(start, lines)
  @appender.sync()
}

// An editor may leave the last line without an ending. And at the very start of a file, a vehicle
// whose name begins with a byte-order mark would be read without it.
fn Recorder.needs_line_break(self, lines: Str) -> Bool fails io.Error {
  if @appender.size == 0 { return lines.starts_with("\u{FEFF}") }
  @file.read_exact(@appender.size - 1, 1) != ['\n']
}

// Replaces the first byte of each line with #.
fn as_comments(lines: [u8]) -> List<u8> {
  List.filled_by(lines.size, at => if at == 0 or lines[at - 1] == '\n' { '#' } else { lines[at] })
}
