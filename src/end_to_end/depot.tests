// What the end-to-end tests give the program: its files, its settings and its command line.
import time
import server/scenarios { CommandResult, mail_relay_address, run_command, write_file }
import /src/main { run_on_machine }

pub const coolant_only = """
  numbering lsb0
  signal coolant
    frame 0x100
    start 0
    length 8
    order little
    signed no
    factor 1
    offset -40
    unit C
    gap 15s
    fault above 105 for 25s

  """

pub const coolant_with_unavailable = coolant_only + "unavailable 0xFB to 0xFF"

pub const coolant_and_current = """
  numbering lsb0
  signal coolant
    frame 0x100
    start 0
    length 8
    order little
    signed no
    factor 1
    offset -40
    unit °C
    gap 10s
    fault above 105 for 15s
  signal current
    frame 0x100
    start 11
    length 12
    order big
    signed yes
    factor 0.1
    offset 0
    gap 10s
    fault outside -50 to 50 for 5s
  """

pub const morning = "2027-01-05T08:00:00Z"

// The time is written as the program writes it.
pub fn time_at(second: Int, from: Str = morning) -> Text {
  start = time.parse(from) else panic("that's a timestamp")
  "{start + second * 1s}"
}

// Returns a log with a record of frame 0x100 for each reading. They are written as in "0:96 10:98",
// each with its second and its payload. The seconds count from `morning`, or from the latest
// timestamp among the words, as in "2027-01-04T18:00:00Z 0:96 10:98".
pub fn log_of(vehicle: Str, readings: Str) -> Text {
  var log = "vehicle {vehicle}\n", from = Text(morning)
  for word in readings.words() {
    if word.ends_with("Z") {
      from = word
    } else {
      (second, some(payload)) = word.cut(':') else panic("a reading has a colon")
      log.add("{time_at(second.to_int() else panic("that's a number"), from)} 100 {payload}\n")
    }
  }

  log
}

// These are 110, 115, 112 and 111 °C, and then 90 °C once it has cooled.
pub const hot = "0:96 10:9B 20:98 30:97"
pub const hot_then_cool = "{hot} 40:82"

// These are 106, 112 and 107 °C with no current, and then 90 °C.
pub const overheating = "0:920000 10:980000 20:930000 30:820000"

// What the simulated machine has when a test begins.
pub data Depot {
  signals: Text = coolant_only,
  fleet: Text = "T1 ann@a.test\nT2 bo@a.test\nT3 ann@a.test\n",
  files: List<(Text, Text)> = [],  // Any others, each with its name.
  settings: List<Text>? = none,    // With none, mail goes to the simulated peer "relay".
}

pub fn Depot.run(self, beside: concurrent fn() = no_service, scene: fn()) {
  settings = @settings else ["SMTP={mail_relay_address("relay")}"]
  run_on_machine(settings, beside, () => {
    write_file("signals", @signals)
    write_file("fleet", @fleet)
    for (name, text) in @files { write_file(name, text) }
    scene()
  })
}

pub fn no_service() {}

// T1 has a fault of its coolant, T2 has one of its current, and T3 has none.
pub fn mixed_depot() -> Depot {
  Depot {
    signals: coolant_and_current,
    files: [
      ("overheated", log_of("T1", overheating)),
      ("drained", log_of("T2", "0:820C4A 10:820BFF")),
      ("healthy", log_of("T3", "0:820000 10:980000 20:980000 30:820000")),
    ],
  }
}

// Nothing has been mailed yet, and `nightly` has to tell Ann of T1 and T3, and then Bo of T2.
pub fn nightly_depot() -> Depot {
  Depot {
    files: [
      ("a", log_of("T1", hot)),
      ("b", log_of("T2", hot)),
      ("c", log_of("T3", hot)),
      ("sent", "# mailed\n"),
    ],
  }
}

pub const preview_command = "preview --signals signals --fleet fleet"
pub const send_command = "send --signals signals --fleet fleet --from depot@a.test"
pub const nightly = "{send_command} --sent sent a b c"

pub fn run_preview(arguments: Str) -> CommandResult { run_command("{preview_command} {arguments}") }
pub fn run_send(arguments: Str) -> CommandResult { run_command("{send_command} {arguments}") }
