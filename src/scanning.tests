import cli
import system { FakeDisk, FakeEnv }
import formats/fleet

with Fs, Disk, FileInfo, FileControl = FakeDisk.new()
with Env = FakeEnv { arguments: ["log"], trusts_arguments: true }

data Arguments { log: cli.File }
Arguments is cli.Cli { log as "LOG" }

const skimmed = "vehicle T1\n2027-01-05T08:00:10Z 1 00\n2027-01-05T08:00:20Z 2 00\n"

// Reads a log whose file is given this text once it has been skimmed, and returns its frames.
fn read_after_change(text: Str) -> List<FrameId> {
  Fs.files["log"] = copy skimmed.bytes
  log = inputs.skim_log(cli.read<Arguments>("test").log, 0)
  Fs.files["log"] = copy text.bytes

  var merger = Merger([], false)
  read_log(log, fleet.parse("T1 ann@a.test\nT2 bo@a.test"), edit merger).frames
}

test "a log that grows is read as far as it was skimmed" {
  expect read_after_change(skimmed + "2027-01-05T08:00:30Z 3 0") == [1, 2]
}

test "a log whose vehicle or period changes after it's skimmed is refused" {
  (from, to) = each(("T1", "T2"), (":10Z", ":09Z"), (":20Z", ":21Z"), (":20Z", ":19Z"))
  expect read_after_change(skimmed.replace(from, to)) fails BadLog {
    message: "log: the log changed while it was being read",
    ..,
  }
}

test "a log that changes is only blamed on its vehicle if it still names it" {
  expect read_after_change(skimmed.replace(":20Z", ":21Z")) fails BadLog {
    owner: :known(["T1"]),
    ..,
  }

  expect read_after_change(each("", skimmed.replace("T1", "T2"), "vehicle T2\nx")) fails BadLog {
    owner: :unknown,
    ..,
  }
}
