// These tests run the real main on a simulated machine.
import server/scenarios { CommandResult, run_command, write_file }

const signals = """
  numbering lsb0
  signal coolant
    frame 0x100
    start 0
    length 8
    order little
    signed no
    factor 1
    offset -40
    unit °C
    gap 10s
    fault above 105 for 15s
  signal current
    frame 0x100
    start 11
    length 12
    order big
    signed yes
    factor 0.1
    offset 0
    gap 10s
    fault outside -50 to 50 for 5s
  """

// Returns a log with these payloads of frame 0x100, ten seconds apart.
fn log_of(vehicle: Str, payloads: [Str]) -> Text {
  var log = "vehicle {vehicle}\n"
  for index, payload in payloads { log.add("2027-01-05T08:00:{index}0Z 100 {payload}\n") }
  log
}

fn with_tool(scene: fn()) {
  scenarios.run(main, autostart: false, files: [("signals", signals)], scene)
}

fn refused(message: Str) -> CommandResult {
  CommandResult { exit_code: 2, stderr: "faultmail: {message}\n" }
}

test "decode prints every signal, and passes over other frames" with scenarios {
  with_tool(() => {
    write_file("log", log_of("T1", ["82FFFF", "00F123"]) + "2027-01-05T08:00:11Z 200 00")
    expect run_command("decode --signals signals log") == CommandResult {
      stdout: """
        2027-01-05T08:00:00.000Z coolant 90 °C
        2027-01-05T08:00:00.000Z current -0.1
        2027-01-05T08:00:10.000Z coolant -40 °C
        2027-01-05T08:00:10.000Z current 29.1

        """,
    }
  })
}

test "a refused file is named, with its line" with scenarios {
  with_tool(() => {
    write_file("short", log_of("T1", [""]))
    expect run_command("decode --signals signals short") == refused(
      "short:2: signal coolant runs past the payload: it needs 1 byte, and this record has 0"
    )
    expect run_command("decode --signals short short")
      == refused("short:1: the file has to begin with `numbering lsb0` or `numbering msb0`")
    expect run_command("decode --signals signals x") == refused("x: no such file or folder")
    expect run_command("decode --signals x short") == refused("x: no such file or folder")
  })
}
