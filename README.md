# faultmail

faultmail is a command for the people who maintain a fleet of trucks. It decodes the sensor signals
in the trucks' trip logs, and finds the faults, which are the stretches in which a value stayed out
of range for too long. Then it mails each mechanic the faults of their own vehicles.

## A first run

Build the program, which also proves and tests it, and keep the files in out/ together. Then
preview the mail for the trip in example/.

    stet release -o out/faultmail
    out/faultmail preview --signals example/signals.txt --fleet example/fleet.txt example/truck-12.log

`preview` sends nothing. It prints this, with times in UTC:

    To: ann@example.com
    Subject: 2 sustained faults on TRUCK-12

    TRUCK-12
    - coolant_temp was above 105 °C for 30s (25s allowed)
        first: 2027-01-05T08:00:10.000Z
        last:  2027-01-05T08:00:40.000Z
        peak:  112 °C
    - battery_current was outside -80 to 120 A for 10s (5s allowed)
        first: 2027-01-05T08:00:15.000Z
        last:  2027-01-05T08:00:25.000Z
        peak:  -102.5 A

You can name any number of logs. Each mechanic gets one mail, and one whose vehicles had no faults
gets none.

## The files

That run read a trip log, a fleet file and a definition file. Each is made of lines of words, which
end in LF or CR LF. Blank lines, and lines that begin with `#`, are skipped.

### A trip log

A log names its vehicle, and then has a record on each line. A record is an RFC 3339 timestamp, a
frame id in hex, and up to eight payload bytes in hex. This is how example/truck-12.log begins:

    vehicle TRUCK-12
    2027-01-05T08:00:00Z 18FEEE00 82FFFFFFFFFFFFFF
    2027-01-05T08:00:05Z 2A0 00F123
    2027-01-05T08:00:10Z 18FEEE00 93FFFFFFFFFFFFFF
    2027-01-05T08:00:15Z 2A0 00FC4A

`preview` and `send` take the samples of all the logs that name one vehicle together, in order of
time. So logs may follow, overlap or fill holes in each other, and an in-range sample from any of
them ends a fault. Samples with equal timestamps keep their order within a log. Between logs, they
go in order of each log's latest timestamp, and then of its name as written on the command line,
folder included, byte by byte.

### The fleet file

The fleet file has a line for each vehicle, with its mechanic's address. This is example/fleet.txt:

    # vehicle  mechanic
    TRUCK-12   ann@example.com
    TRUCK-15   bo@example.com

### The definition file

The definition file has to name its bit numbering first. It then says where each signal is in its
frame's payload, and what counts as a fault. This is example/signals.txt:

    # Bits are numbered as in a DBC file: bit 0 is the least significant bit of the first byte.
    numbering lsb0

    signal coolant_temp
      frame 0x18FEEE00
      start 0
      length 8
      order little
      signed no
      factor 1
      offset -40
      unit °C
      gap 15s
      fault above 105 for 25s
      unavailable 0xFB to 0xFF

    # This is the low half of the second byte, and then all of the third.
    signal battery_current
      frame 0x2A0
      start 11
      length 12
      order big
      signed yes
      factor 0.1
      offset 0
      unit A
      gap 15s
      fault outside -80 to 120 for 5s

- The value is `raw * factor + offset`. Numbers are exact, with up to 18 decimal places, and lie
  between -5e19 and 5e19. `unit` may be left out.
- A signal has any number of `fault` lines, each `above HIGH`, `below LOW` or `outside LOW to HIGH`.
  A value on a bound is in range. A fault's first and last samples are more than its duration apart,
  and its peak is the value that was furthest out of range.
- `gap` is the longest time between two samples that doesn't end a fault. A signal needs one if it
  has a `fault` line.
- A signal has any number of lines `unavailable N` or `unavailable LOW to HIGH`, for what a sensor
  sends when it has no reading. The numbers are whole, in decimal or in hex with `0x`, and both ends
  are included. They stand for the signal's bits read as unsigned, before sign, factor and offset,
  and have to fit its length. Such a record gives the signal no sample, so the gap is measured
  between the real samples on either side. `decode` prints `not available` for it.
- `start` is the most significant bit of a `big` signal, which runs down each byte and on to the top
  of the next. It's the least significant bit of a `little` one, which runs up each byte. So
  `battery_current` is bits 11 to 8 and then 23 to 16. In the payload `00F123`, those are 0x123,
  which is 29.1 A.

| `numbering` | First byte, from its top bit down | Second byte |
|-|-|-|
| `lsb0`, as in DBC files | 7 6 5 4 3 2 1 0 | 15 … 8 |
| `msb0` | 0 1 2 3 4 5 6 7 | 8 … 15 |

To check a definition against a trip that you know, have `decode` print every value in one log.

    out/faultmail decode --signals example/signals.txt example/truck-12.log

It prints a line for each value, such as `2027-01-05T08:00:05.000Z battery_current 29.1 A`.

## The nightly run

`send` takes the same files as `preview`, and hands the mails to the relay that `SMTP` names. This
run needs one that listens on port 2525 of this machine. The sent file has to exist, so create it
before the first night.

    touch sent.txt
    SMTP=localhost:2525 out/faultmail send --no-tls --from depot@example.com --sent sent.txt \
      --signals example/signals.txt --fleet example/fleet.txt example/*.log

It prints `Mailed ann@example.com: 2 sustained faults on TRUCK-12`, and adds those faults to
sent.txt. If you run it again, it prints `No new sustained faults, so there is nothing to mail.`
Without `--sent`, nothing is remembered, and the same logs have the same faults mailed again.

For a relay elsewhere, leave out `--no-tls`, and TLS is required. If it needs a login, set
`SMTP_LOGIN` to `user:password@HOST`, with the same host as in `SMTP`.

| Exit code | Meaning |
|-|-|
| 0 | It's done, whether or not there were faults. |
| 1 | A mail wasn't sent, may not have been, or wasn't recorded. With `--sent`, run `send` again. Without it, do so with just the logs of the vehicles that are named. |
| 2 | An option, a setting or a file was refused. Nothing was mailed. |
| 3 | With `--sent`, some vehicles were held back. It's done for all the others. |
| 101 | Standard output couldn't be written. Some mails may have been sent. |
| 141 | A pipe was closed, as by `head`. `send` stops there, and doesn't name the mails that are left. |

### Remembering what was mailed

With `--sent FILE`, `preview` and `send` leave out the faults that were mailed before. The file has
a line for each, with its vehicle, mechanic, signal, first time, last time, peak and limit:

    TRUCK-12 ann@example.com coolant_temp 2027-01-05T08:00:10.000Z 2027-01-05T08:00:40.000Z 112 above 105 for 25s

You may edit it between runs. It may be empty, have comments as the other files do, or name
vehicles, signals and limits that are gone. The run is refused if it's missing, or has a line that
is damaged or whose last time isn't after its first.

- A line matches a fault with the same vehicle, mechanic, signal and limit, including its duration.
  Addresses compare as in the fleet file, and numbers, times and durations by value.
- A fault is left out if a single matching line begins no later, ends no earlier, and has a peak at
  least as far out of range. Any other is listed whole, and its first line ends with ` [update]` if
  a matching line overlaps it by more than an instant.
- Once the relay accepts a mail, `send` adds its faults to the file. A refused or unconfirmed mail
  adds nothing, so the next run tries it again. `preview` never writes.
- `send` is refused before mailing if the file can't be written, or another `send` is using it. If a
  write fails later, it names the mechanic whose mail went unrecorded, and mails nobody else.
- A `send` that finds the file changed, because it was replaced or has another size, keeps the edit
  and stops as for a failed write. So one mail may be repeated, and the rest wait for the next run.
- After a kill, the next run repeats one mail at most. That mail's lines may be left in the file as
  comments, with `#` in place of their first byte, and can be deleted.
- Being killed doesn't include a power cut. On some disks, a cut during a write can leave a damaged
  last line, and runs are refused until it's deleted.

### When a log is refused

Without `--sent`, one refused log refuses the whole run, and nothing is mailed.

With `--sent`, a refused log holds back every vehicle that a sound `vehicle` line in it names, even
after a damaged line, and even one that isn't in the fleet file. A sound line is one that a log
could begin with. So two logs that were joined in one file hold back both vehicles. The run goes on
as if none of their logs had been named. Standard error has each log's problem, and then a line such
as `faultmail: held back: TRUCK-12, TRUCK-15`. A log that doesn't begin with a sound `vehicle` line
still refuses the whole run.

### Leaving out old history

With `--since TIME`, `preview` and `send` leave out the faults that ended before that time. TIME is a
timestamp as in a log, or a date such as `2027-01-06`, which means the start of that day in UTC.
Anything else refuses the run.

- A fault that was still going on at that time is listed whole, with its real first time and peak.
- A fault that is left out isn't counted in a subject, and a mechanic with no others gets no mail.
- With `--sent`, both options apply. The file keeps its lines however old they are, and gains none
  for a fault that is left out. So a later run with an earlier time, or none, mails the old faults
  that were never mailed.
- Every log is still read in full. Refusals, held-back vehicles, exit codes and whether a signal was
  checked don't depend on a log's age.

### Warnings

A vehicle can look healthy just because something went unseen, so `preview` and `send` warn of that
on standard error. A warning changes neither the mails nor the exit code. These are all its forms:

    faultmail: warning: signal coolant_temp wasn't checked on TRUCK-12, TRUCK-15
    faultmail: warning: signal battery_current wasn't checked, since no log has its frame
    faultmail: warning: signal coolant_temp dropped out on TRUCK-12
    faultmail: warning: no records since 2027-01-06T00:00:00.000Z from TRUCK-15

There are three kinds, which come in this order. Within a kind, signals come in the order of the
definition file. Vehicles are listed by name, and those that are held back are left out.

- A signal was **checked** on a vehicle if two successive samples have different timestamps, no more
  than its `gap` apart. There's a line for each signal with a `fault` line that wasn't checked on
  some vehicles that have a log. If its frame is in no log at all, the line says that instead of
  listing them.
- A signal **dropped out** on a vehicle if two records of its frame are more than its `gap` apart,
  every record between them is unavailable, and no step from one to the next is longer than the
  `gap`. So a sensor that dies or flickers drops out, and a truck that is parked overnight doesn't.
  There's a line for each signal with a `fault` line that did. With `--since`, it only counts if the
  later of the two records is at that time or after.
- With `--since`, one line names each vehicle of the fleet file that has **no record**, of any frame,
  at that time or after, even if it has no log. Without `--since` there's no such line.

## Time and memory

`preview` and `send` skim each log, and then read it in full. They only keep its records if they
have to sort them, because two of a vehicle's logs overlap, and then only one vehicle's at a time.
That may take up to three times as long as one plain reading. A log that begins at the very time
that another ends, and goes on past it, doesn't overlap it. A log that comes through a pipe is kept
whole until the run ends.

| `preview` of | Seconds | Memory |
|-|-|-|
| 12 million records (0.5 GB) in six logs, with 400 signals | 5.5 | 13 MB |
| The same, with a short log that overlaps them | 6 | 470 MB |
| The same records through a pipe | 5.5 | 520 MB |
| 5,000 vehicles with a short log each, and 400 signals | 1.5 | 35 MB |
| 200,000 faults, with a sent file of 400,000 lines | 1.7 | 330 MB |

`send` took 3 seconds to mail and record 200,000 faults in one mail, and 5 in 500 mails.

## Limits

- A fault that was still going on at `--since` is listed whole, so a mail may show an earlier time.
- Without `--since`, a vehicle that has no log gets no warning. With it, one record of any frame is
  enough to avoid the warning, even one that a wrong clock put in the future.
- With `--sent`, a damaged log holds back its vehicles however old it is, until it's mended or left
  out. An empty log refuses the whole run.
- If a log with no final line ending is joined to another, the second's `vehicle` line is run into
  the line before. It's then not sound, so that vehicle isn't held back.
- One overlap has all of a vehicle's records held in memory, whatever `--since` says.
- A leap second is read as the next day's first second. So a log that runs through one is refused as
  out of order if a frame has several records a second.
- A vehicle's trips with the same timestamps, as after a clock reset, are merged. So a healthy trip
  can hide another's fault.
- A mail is never split. One that is too large for the relay is refused whole, and again on each run
  until that is narrowed, as by `--since`.
- Changing a limit, or its duration, mails its old faults again, unless `--since` leaves them out.

## What's proved, and what's tested

These rules are proved for every input, apart from the parts that are marked as only tested.

**Decoding**
- A raw value is exactly the bits that its start bit, length, byte order and numbering name, with
  the sign taken from its own length. Scaling it neither rounds nor overflows.
- A signal can't be read from a record exactly when its bits run past the payload.
- A reading is unavailable exactly when its unsigned bits are in one of its signal's `unavailable`
  ranges. It's then never a sample, and every other record of the signal's frame is one.

**Finding faults**
- Each vehicle is judged once, on all the logs that name it and no others. Each of their samples
  reaches every limit of its signal once, in the order that is given under "A trip log". That order
  relies on the skim, whose vehicle and period for each log are checked on every run.
- In those samples, every stretch that stays out of range for longer than a limit's duration, with
  no gap, is found under its own signal and limit, with its first and last time and its peak.
  Nothing else is. Of two values that are equally far out of range, the earlier is the peak.

**Warnings.** These are about a run that isn't refused.
- If a signal wasn't checked on a vehicle that has a log, there's a warning, unless the vehicle is
  held back. There's none for a vehicle on which it was checked. That this warning leaves out the
  vehicles that are held back is only tested.
- A signal's dropout warning is for exactly the vehicles on which it dropped out, at `--since` or
  after, and that aren't held back. A sensor that always has a reading never drops out.
- The warning of no records is for exactly the vehicles of the fleet file that have none at `--since`
  or after, and aren't held back. Without `--since` it's for nobody.

**Refusals**
- A log is refused if a record is older than an earlier one of the same frame in that log, or is too
  short for a signal of its frame. Without `--sent`, a refused log refuses the run.
- With `--sent`, a refused log holds back the vehicles whose `vehicle` lines were found in it and no
  others, and none of their faults is mailed or recorded. If the log's vehicle isn't known, it
  refuses the run. Finding those lines and telling whether each is sound is only tested.
- `send` only mails once every input has been accepted or held back. A run that is refused exits
  with 2, and has mailed nobody.

**Who is told what.** A summary is the list of faults from which one mail is written.
- Every fault is in the summary for its vehicle's mechanic, once, and in nobody else's. It's left
  out just when its vehicle is held back, it ended before `--since`, or a line of the sent file
  covers it. A summary has nothing else, none is empty, and no address has two.
- `--since` shortens no fault, and never hides one that was going on at that time or later. Without
  it, no fault is left out for its age.
- With `--sent`, a fault is marked as an update exactly when a matching line overlaps it. That none
  is marked without `--sent` is only tested.

**Mailing and recording**
- `send` tries each summary's mail at most once, addressed to its mechanic alone. It tries no more
  once a mail can't be recorded, or it has judged that the relay itself failed. That judgment is only
  tested, as is that it otherwise goes on to the next mechanic, as after a refused address.
- Each summary is reported once, with the mail library's answer, or as not mailed if it wasn't
  tried. So a mail that wasn't accepted is never reported as sent. A run that is killed, or whose
  output pipe is closed, stops without trying or reporting the rest.
- `send` exits with 0 or 3 only if every mail was accepted and no write to the sent file failed.
- `send --sent` tries to record the faults of each accepted mail, and no others, before it reports
  that mail or tries the next. Once the file has those lines, the same faults aren't mailed again.
  That the lines are written, and read back the same, is only tested.
- `preview` never uses the network or writes a file.

The proofs start once the input has been read, and stop at the calls to the mail library. So these
are only tested:
- Reading the command line, including the TIME of `--since`, and turning the files' text into
  records, signals and addresses. That includes skipping no line, keeping a pipe's lines, and taking
  domains that differ in case as one.
- That sound input is never refused, and that holding a vehicle back doesn't stop the others' mail.
- Turning a summary into text, and so that a mail's text has all of its summary's faults, in order.
  The same goes for what `decode` and `preview` print, and the wording of messages and warnings,
  including that they list the vehicles that they're for.
- Locking and writing the sent file. A simulation kills `send` at each file operation, fails the
  disk, and starts several at once.
- The exchange with the relay, and that the library's answer matches the relay's. A simulated relay
  goes silent, hangs up or refuses at each step from the sender on.

The tests in src/end_to_end/ run the whole program on a simulated machine, with a file for each
subject. The scripts in test/ run the built program:
- compare.py compares its values, whole mails and warnings with those of a separate model, which is
  in model.py. It draws random fleets, definitions, sent files, start times and logs, names the logs
  in two orders, and cuts off or joins some of them.
- full_size.py gives it a trip of two million records, and a fleet of 5,000.
- relay.py has it mail a real SMTP listener, with and without TLS, that accepts, defers, refuses or
  hangs up on each mail.
- nightly.py kills it as it records, limits the file's size, and runs 200,000 lines and faults.
- run.sh checks that the first example above prints just what is shown.

To check all of this, run `stet prove --thorough` and then `stet test --thorough --scripts`.
