# faultmail

Decodes bit-packed sensor signals from a fleet's trip logs, finds the values that stayed out of
range for too long, and mails each mechanic the faults of their own vehicles.

## Running it

Build it with `stet release -o out/faultmail`, and keep the files in out/ together.

    # Print every value, to check a definition against a known trip.
    out/faultmail decode --signals example/signals.txt example/truck-12.log

    # Print the mails without sending them.
    out/faultmail preview --signals example/signals.txt --fleet example/fleet.txt example/*.log

    # Send them, here through a relay on this machine.
    SMTP=localhost:2525 out/faultmail send --no-tls --from depot@example.com \
      --signals example/signals.txt --fleet example/fleet.txt example/*.log

Each fault in a mail looks like this, with times in UTC:

    TRUCK-12
    - coolant_temp was above 105 °C for 30s (25s allowed)
        first: 2027-01-05T08:00:10.000Z
        last:  2027-01-05T08:00:40.000Z
        peak:  112 °C

For a relay elsewhere, leave out `--no-tls`, and TLS is required. If it needs a login, set
`SMTP_LOGIN` to `user:password@HOST`, with the same host as in `SMTP`.

| Exit code | Meaning |
|-|-|
| 0 | It's done, whether or not there were faults. |
| 1 | A mail wasn't sent, or may not have been. Its vehicles are named, so run `send` again with just their logs. |
| 2 | An option, a setting or a file was refused. Nothing was mailed. |
| 101 | Standard output couldn't be written. Some mails may have been sent. |

## The files

All three are lines of words. Blank lines, and lines that begin with `#`, are skipped.

**The fleet file** has a line for each vehicle, such as `TRUCK-12 ann@example.com`.

**A trip log** names its vehicle, and then has a record on each line: an RFC 3339 timestamp, a frame
id in hex, and up to eight payload bytes in hex.

    vehicle TRUCK-12
    2027-01-05T08:00:05Z 2A0 00F123

**The definition file** names its bit numbering, and then lists the signals.

    numbering lsb0

    signal battery_current
      frame 0x2A0
      start 11
      length 12
      order big
      signed yes
      factor 0.1
      offset 0
      unit A
      gap 15s
      fault outside -80 to 120 for 5s

- The value is `raw * factor + offset`. Numbers are exact, with up to 18 decimal places, and lie
  between -5e19 and 5e19. `unit` may be left out.
- A signal has any number of `fault` lines, each `above HIGH`, `below LOW` or `outside LOW to HIGH`.
  A value on a bound is in range. A fault's first and last samples are more than its duration apart,
  and its peak is the value that was furthest out of range.
- `gap` is the longest time between two samples that doesn't end a fault. A signal needs one if it
  has a `fault` line.
- `start` is the most significant bit of a `big` signal, which runs down each byte and on to the top
  of the next. It's the least significant bit of a `little` one, which runs up each byte. So the
  signal above is bits 11 to 8 and then 23 to 16, which are 0x123 in that record, or 29.1 A.

| `numbering` | First byte, from its top bit down | Second byte |
|-|-|-|
| `lsb0`, as in DBC files | 7 6 5 4 3 2 1 0 | 15 … 8 |
| `msb0` | 0 1 2 3 4 5 6 7 | 8 … 15 |

## What's proved, and what's tested

Proved, for every input:
- A raw value is exactly the bits that its start bit, length, byte order and numbering name, with
  the sign taken from its own length. Scaling it neither rounds nor overflows.
- Decoding a signal is refused exactly when its bits run past the payload.
- Of the samples that a limit is given, every stretch that stays out of range for longer than the
  duration, with no gap, is found once, with its first and last time and its peak. Nothing else is.
- Every fault that was found goes in the summary for its vehicle's mechanic, and in nobody else's.
  No address has two summaries.
- `preview` never uses the network, and `send` only mails once every log has been accepted.

Only tested: reading the three file formats, passing each record to the signals and limits of its
frame, the wording of a mail, and sending it and reporting what became of it. The tests compare the
built program with a separate model on random definitions and logs, and have it mail a real SMTP
listener, with and without TLS.

Logs are read a line at a time. One of 36 million records (1.8 GB), with 400 signals, took 7 seconds
and 14 MB of memory.
