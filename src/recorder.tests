import system { FakeDisk, FakeEnv }
import ./inputs

with Fs, Disk, FileInfo, FileControl = FakeDisk.new()
with Env = FakeEnv { arguments: ["sent"], trusts_arguments: true }

data Arguments { sent: cli.File }
Arguments is cli.Cli { sent as "SENT" }

fn sent_file() -> cli.File { cli.read<Arguments>("test").sent }

fn line_of(vehicle: Str) -> Text {
  "{vehicle} a@a.test oil 2027-01-05T08:00:00.000Z 2027-01-05T08:09:00.000Z 1 below 2 for 1m30s\n"
}

fn entry_of(vehicle: Str) -> Entry {
  sent.parse_line(line_of(vehicle), 1) else panic("that's no comment")
}

test "lines are added after whatever the file has, each on a line of its own" {
  (before, gap) = each(("", ""), ("# note\r\n", ""), ("# note", "\n"), (line_of("T0").trim(), "\n"))
  Fs.files["sent"] = copy before.bytes
  var recorder = Recorder.open(sent_file())
  recorder.check_writable()
  expect io.read_text("sent") == before

  recorder.add([entry_of("T1"), entry_of("T2")])
  recorder.add([entry_of("T3")])
  expect io.read_text("sent") == before + gap + line_of("T1") + line_of("T2") + line_of("T3")
}

test "a name that begins with a byte-order mark reads back from the first line" {
  Fs.files["sent"] = []
  var recorder = Recorder.open(sent_file())
  recorder.add([entry_of("\u{FEFF}T1")])
  expect inputs.read_sent(sent_file()) == [entry_of("\u{FEFF}T1")]
}

test "whichever byte either write stops at, the file has only whole lines" {
  vehicles = ["T1", "Öl-2", "3"]
  lines = vehicles.map(vehicle => line_of(vehicle)).join("").into_bytes()
  comments = as_comments(lines)
  for stop in 0..=lines.size {
    Fs.files["sent"] = copy comments[..stop]
    expect inputs.read_sent(sent_file()).is_empty()

    Fs.files["sent"] = concat([lines[..stop], comments[stop..]])
    begun = if stop == 0 { 0 } else { 1 + lines[..stop - 1].count(byte => byte == '\n') }
    expect inputs.read_sent(sent_file()) == vehicles[..begun].map(vehicle => entry_of(vehicle))
  }
}
