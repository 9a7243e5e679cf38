# faultmail

Decodes bit-packed sensor signals from a fleet's trip logs, finds the values that stayed out of
range for too long, and mails each mechanic the faults of their own vehicles.

## Running it

Build it with `stet release -o out/faultmail`, and keep the files in out/ together.

    # Print every value, to check a definition against a known trip.
    out/faultmail decode --signals example/signals.txt example/truck-12.log

    # Print the mails without sending them.
    out/faultmail preview --signals example/signals.txt --fleet example/fleet.txt example/*.log

    # Send them, here through a relay on this machine.
    SMTP=localhost:2525 out/faultmail send --no-tls --from depot@example.com \
      --signals example/signals.txt --fleet example/fleet.txt example/*.log

Each fault in a mail looks like this, with times in UTC:

    TRUCK-12
    - coolant_temp was above 105 °C for 30s (25s allowed)
        first: 2027-01-05T08:00:10.000Z
        last:  2027-01-05T08:00:40.000Z
        peak:  112 °C

For a relay elsewhere, leave out `--no-tls`, and TLS is required. If it needs a login, set
`SMTP_LOGIN` to `user:password@HOST`, with the same host as in `SMTP`.

A signal was checked on a vehicle if two successive samples have different timestamps, no more than
its `gap` apart. `preview` and `send` print a line on standard error for each signal with a `fault`
line that wasn't checked on some vehicles that have a log, or whose frame is in no log at all.
Warnings change neither the mails nor the exit code.

    faultmail: warning: signal coolant_temp wasn't checked on TRUCK-12, TRUCK-15

| Exit code | Meaning |
|-|-|
| 0 | It's done, whether or not there were faults. |
| 1 | A mail wasn't sent, or may not have been. Its vehicles are named, so run `send` again with just their logs. |
| 2 | An option, a setting or a file was refused. Nothing was mailed. |
| 101 | Standard output couldn't be written. Some mails may have been sent. |
| 141 | A pipe was closed, as by `head`. `send` stops there, and doesn't name the mails that are left. |

## The files

All three are lines of words, which end in LF or CR LF. Blank lines, and lines that begin with `#`,
are skipped.

**The fleet file** has a line for each vehicle, such as `TRUCK-12 ann@example.com`.

**A trip log** names its vehicle, and then has a record on each line: an RFC 3339 timestamp, a frame
id in hex, and up to eight payload bytes in hex.

    vehicle TRUCK-12
    2027-01-05T08:00:05Z 2A0 00F123

`preview` and `send` take the samples of all the logs that name one vehicle together, in order of
time. So logs may follow, overlap or fill holes in each other, and an in-range sample from any of
them ends a fault. Samples with equal timestamps keep their order within a log. Between logs, they
go in order of each log's latest timestamp, and then of its file name.

**The definition file** names its bit numbering, and then lists the signals.

    numbering lsb0

    signal battery_current
      frame 0x2A0
      start 11
      length 12
      order big
      signed yes
      factor 0.1
      offset 0
      unit A
      gap 15s
      fault outside -80 to 120 for 5s

- The value is `raw * factor + offset`. Numbers are exact, with up to 18 decimal places, and lie
  between -5e19 and 5e19. `unit` may be left out.
- A signal has any number of `fault` lines, each `above HIGH`, `below LOW` or `outside LOW to HIGH`.
  A value on a bound is in range. A fault's first and last samples are more than its duration apart,
  and its peak is the value that was furthest out of range.
- `gap` is the longest time between two samples that doesn't end a fault. A signal needs one if it
  has a `fault` line.
- A signal has any number of lines `unavailable N` or `unavailable LOW to HIGH`, for what a sensor
  sends when it has no reading. The numbers are whole, in decimal or in hex with `0x`, and both ends
  are included. They stand for the signal's bits read as unsigned, before sign, factor and offset,
  and have to fit its length. Such a record gives the signal no sample, so the gap is measured
  between the real samples on either side. `decode` prints `not available` for it.
- `start` is the most significant bit of a `big` signal, which runs down each byte and on to the top
  of the next. It's the least significant bit of a `little` one, which runs up each byte. So the
  signal above is bits 11 to 8 and then 23 to 16, which are 0x123 in that record, or 29.1 A.

| `numbering` | First byte, from its top bit down | Second byte |
|-|-|-|
| `lsb0`, as in DBC files | 7 6 5 4 3 2 1 0 | 15 … 8 |
| `msb0` | 0 1 2 3 4 5 6 7 | 8 … 15 |

## Time and memory

`preview` and `send` go through each log twice. They first skim it for its vehicle and its period of
time, and then read each vehicle's logs in order. `decode` reads its log once.

| A vehicle's logs | Memory | Time, against one plain reading |
|-|-|-|
| Files that follow each other | Only the faults that are found | 1.3 to 1.6 times |
| Pipes | The size of their text, until the run ends | About the same as for files |
| Any two of them overlap | 40 to 55 bytes for each record that has a signal, in all its logs | About twice, with the sort |

A log that begins at the very time that another ends, and goes on past it, follows it. Only one
vehicle's records are held at a time. Overlap costs most when there's just one signal, where up to
2.9 times was measured.

With 400 signals, six logs of 36 million records in all (1.8 GB) took 7 to 9 seconds and 13 MB. With
an early download beside them they took 10 to 14 seconds and 1.6 GB, and through a pipe, 10 seconds
and 1.8 GB.

## What's proved, and what's tested

Proved, for every input:
- A raw value is exactly the bits that its start bit, length, byte order and numbering name, with
  the sign taken from its own length. Scaling it neither rounds nor overflows.
- Decoding a signal is refused exactly when its bits run past the payload.
- A reading is unavailable exactly when its unsigned bits are in one of its signal's `unavailable`
  ranges. It's then never a sample, and every other record of the signal's frame is one.
- A record that is out of order within its log, or too short for a signal of its frame, refuses the
  run.
- Each vehicle is judged once, on all the logs that name it and no others. Each of their samples
  reaches every limit of its signal once, in order of time, with equal timestamps in the order that
  is given above. That the skim found a log's true vehicle and period is checked on every run.
- In those samples, every stretch that stays out of range for longer than a limit's duration, with
  no gap, is found under its own signal and limit, with its first and last time and its peak.
  Nothing else is. Of two values that are equally far out of range, the earlier is the peak.
- Every fault of every vehicle is in the summary for its mechanic, once, and in nobody else's. A
  summary has nothing else, and no address has two.
- Unless the run is refused, a signal's warning covers just the vehicles with a log on which its
  limits weren't checked. Which of the two warnings is printed, and its words, are only tested.
- `send` tries each summary's mail once, addressed to its mechanic alone, until the relay itself
  fails. Each summary gets exactly one outcome, which is the mail library's answer for that mail, or
  "not mailed" if it wasn't tried. So a mail that wasn't accepted is never reported as sent, and
  the exit code is 0 only if every mail was accepted. A run that is killed, or whose output pipe is
  closed, stops without trying or reporting the rest.
- `preview` never uses the network, and `send` only mails once every input has been accepted. A run
  that refuses a file or a setting exits with 2, and has mailed nobody.

The proofs start at what the parsers return, and stop at the calls to the mail library. So these
are only tested:
- Reading the command line and the files, and turning their text into records, signals and
  addresses. That includes skipping no line, keeping a pipe's lines, that the skim never has a
  sound log refused, and taking domains that differ in case as one.
- Turning a summary into text, and so that a mail's text has all of its summary's faults, in order.
  The same goes for what `decode` and `preview` print, and the wording of messages and warnings.
- The exchange with the relay, and that the library's answer matches the relay's.

test/model.py compares the built program's values, whole mails and warnings with a separate model,
on random fleets, definitions and logs, named in two orders. test/relay.py has it mail a real SMTP
listener, with and without TLS, that accepts, defers, refuses or hangs up on each mail.
