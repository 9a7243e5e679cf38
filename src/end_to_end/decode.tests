// What `decode` prints.
import server/scenarios { CommandResult, run_command, write_file }
import ./depot { Depot, coolant_only, log_of, mixed_depot, time_at }
import ./expected { refused }

test "decode prints every signal, and passes over other frames" with scenarios {
  mixed_depot().run(() => {
    write_file("log", log_of("T1", "0:82FFFF 10:00F123") + "2027-01-05T08:00:11Z 200 00")
    expect run_command("decode --signals signals log") == CommandResult {
      stdout: """
        2027-01-05T08:00:00.000Z coolant 90 °C
        2027-01-05T08:00:00.000Z current -0.1
        2027-01-05T08:00:10.000Z coolant -40 °C
        2027-01-05T08:00:10.000Z current 29.1

        """,
    }
  })
}

test "decode says which readings aren't available, by their unsigned bits" with scenarios {
  current = "signal current\nframe 0x100\nstart 8\nlength 8\norder little\nsigned yes\n"
    + "factor 0.5\noffset 0\nunit A\nunavailable 0x80"
  Depot { signals: coolant_only + "unavailable 255\n" + current }.run(() => {
    write_file("a", log_of("T1", "0:FFFF 10:FE80"))
    expect run_command("decode --signals signals a") == CommandResult {
      stdout: """
        2027-01-05T08:00:00.000Z coolant not available
        2027-01-05T08:00:00.000Z current -0.5 A
        2027-01-05T08:00:10.000Z coolant 214 C
        2027-01-05T08:00:10.000Z current not available

        """,
    }

    write_file("signals", coolant_only + "unavailable 0x100")
    expect run_command("decode --signals signals a") == refused(
      "signals:13: `unavailable` needs whole numbers from 0 to 255, in decimal or in hex with 0x"
    )
  })
}

// The lines of a signal with no limits. `scaling` has those from `factor` on.
fn signal_at(
  name: Str,
  start: Int,
  length: Int,
  order: Str,
  is_signed: Bool,
  scaling: Str,
) -> Text {
  layout =
    "start {start}\nlength {length}\norder {order}\nsigned {if is_signed { "yes" } else { "no" }}"
  "signal {name}\nframe 0x100\n{layout}\n{scaling}\n"
}

const speed = signal_at("speed", 7, 16, "big", false, "factor 0.125\noffset 0\nunit rpm")

test "the numbering decides which bits a start bit names" with scenarios {
  (numbering, first_bit, rpm, amps, torque) =
    each(("lsb0", 0, "582.5", "111", "-529.5"), ("msb0", 7, "837.375", "-149.3", "979.5"))
  signals = "numbering {numbering}\n"
    + speed
    + signal_at("current", 11, 12, "big", true, "factor 0.1\noffset 0\nunit A")
    + signal_at("torque", 36, 12, "little", true, "factor 0.5\noffset 10")
    + signal_at("counter", first_bit, 64, "little", false, "factor 1\noffset 0")
  Depot { signals }.run(() => {
    write_file("a", log_of("T1", "0:123456789ABCDEF0"))
    expect run_command("decode --signals signals a") == CommandResult {
      stdout: """
        2027-01-05T08:00:00.000Z speed {rpm} rpm
        2027-01-05T08:00:00.000Z current {amps} A
        2027-01-05T08:00:00.000Z torque {torque}
        2027-01-05T08:00:00.000Z counter 17356517385562371090

        """,
    }
  })
}

test "a signal that runs past even the longest payload is refused" with scenarios {
  signals = "numbering lsb0\n" + signal_at("flag", 56, 2, "big", false, "factor 1\noffset 0")
  Depot { signals }.run(() => {
    write_file("a", log_of("T1", "0:123456789ABCDEF0"))
    expect run_command("decode --signals signals a") == refused(
      "signals:2: signal flag runs past the payload: it needs 9 bytes, and a record has at most 8"
    )
  })
}

test "decode has printed the earlier values when it refuses a line" with scenarios {
  Depot { signals: "numbering lsb0\n{speed}" }.run(() => {
    later = "{time_at(5)} 200\n{time_at(10)} 100 12\n{time_at(20)} 100 1234\n"
    write_file("a", log_of("T1", "0:1234") + later)
    problem = "a:4: signal speed runs past the payload: it needs 2 bytes, and this record has 1"
    expect run_command("decode --signals signals a")
      == CommandResult { ..refused(problem), stdout: "2027-01-05T08:00:00.000Z speed 582.5 rpm\n" }
  })
}
