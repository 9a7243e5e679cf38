// What `decode` prints.
import server/scenarios { CommandResult, run_command, write_file }
import ./depot { Depot, coolant_only, log_of, mixed_depot }
import ./expected { refused }

test "decode prints every signal, and passes over other frames" with scenarios {
  mixed_depot().run(() => {
    write_file("log", log_of("T1", "0:82FFFF 10:00F123") + "2027-01-05T08:00:11Z 200 00")
    expect run_command("decode --signals signals log") == CommandResult {
      stdout: """
        2027-01-05T08:00:00.000Z coolant 90 °C
        2027-01-05T08:00:00.000Z current -0.1
        2027-01-05T08:00:10.000Z coolant -40 °C
        2027-01-05T08:00:10.000Z current 29.1

        """,
    }
  })
}

test "decode says which readings aren't available, by their unsigned bits" with scenarios {
  current = "signal current\nframe 0x100\nstart 8\nlength 8\norder little\nsigned yes\n"
    + "factor 0.5\noffset 0\nunit A\nunavailable 0x80"
  Depot { signals: coolant_only + "unavailable 255\n" + current }.run(() => {
    write_file("a", log_of("T1", "0:FFFF 10:FE80"))
    expect run_command("decode --signals signals a") == CommandResult {
      stdout: """
        2027-01-05T08:00:00.000Z coolant not available
        2027-01-05T08:00:00.000Z current -0.5 A
        2027-01-05T08:00:10.000Z coolant 214 C
        2027-01-05T08:00:10.000Z current not available

        """,
    }

    write_file("signals", coolant_only + "unavailable 0x100")
    expect run_command("decode --signals signals a") == refused(
      "signals:13: `unavailable` needs whole numbers from 0 to 255, in decimal or in hex with 0x"
    )
  })
}
