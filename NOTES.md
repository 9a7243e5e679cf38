# Notes

## Rules that must always hold
1. A value comes from exactly the bits that its definition names, with the sign taken from its own
   length, and is scaled without rounding. An unavailable reading is never taken for a value.
2. A signal whose bits run past the payload is rejected, and never read in part.
3. No false alarms: a fault is reported only if every sample was out of range for longer than the
   duration, with no gap longer than the allowed interval.
4. No fault is missed: a vehicle's faults are exactly those of all its logs' samples together, each
   listed once with its real first and last timestamp and its peak, in whatever order the logs are
   named.
5. A mechanic gets one mail, with the faults of their own vehicles and nobody else's. A fault is
   left out only if the sent file covers it, its vehicle is named as held back, or it ended before
   `--since`.
6. Nothing is mailed or recorded if any input was refused. The one exception is that with `--sent`,
   a refused log that begins with a sound `vehicle` line holds back just the vehicles that its sound
   `vehicle` lines name, and none of their faults is mailed or recorded.
7. `preview` never mails or writes.
8. A mail that the relay didn't accept is never reported as sent, and a fault that wasn't mailed is
   never recorded. An accepted mail is recorded before it's reported or the next is tried. The sent
   file's other lines and comments stay, however old they are.
9. After a `send --sent` that exits with 0, the same run again mails nothing. One that is killed at
   any moment leaves a usable sent file, and the next run repeats one mail at most. Being killed
   doesn't include a power cut.
10. Of the vehicles that aren't held back, the warnings cover every one with a log on which a
    signal's limits weren't checked. They name exactly those on which a signal dropped out, at
    `--since` or after. With `--since`, they also name exactly those of the fleet file that have no
    record at that time or after.
11. `--since` never shortens a fault, and has no say in what is refused, who is held back, which
    signals count as checked or the exit code.

## Other rules that a user would notice

**Options**
- An option that is given twice is refused, so a run has one definition file and one fleet file.
- `--since` is refused if it has a space in place of the `T`, since a log can't have that. A time in
  the future is accepted.

**Files**
- A file with a lone CR inside a line is refused, even if the line is a comment.
- Timestamps and durations are kept to the microsecond, and anything finer is dropped.
- Addresses are ASCII. Those that differ only in the case of their domain are one mechanic.
- A limit in the sent file is damaged if a definition file would refuse it, as `outside 9 to 1` is.

**Refused logs**
- A log is refused if it has a damaged line, even a last one that was cut short, or names a vehicle
  that isn't in the fleet file. Records of frames that no signal uses are passed over, but still
  have to be whole and in order.
- Each log is accepted or refused by itself, and the first problem of each refused one is reported,
  in the order of the command line. `decode` prints as it reads, so it has printed the earlier
  values when it refuses a line.
- A log that grows during a run is read as far as it went when it was first opened. One whose
  vehicle or period of time changes in any other way is refused.
- A log that can't be opened names no vehicle, so it refuses the whole run, even with `--sent`. So
  does one whose first `vehicle` line changes during the run. Otherwise a refused log holds back the
  vehicles that it named when it was first read, as far as it could be read.
- A later `vehicle` line that begins with a byte-order mark is sound, since joining two logs leaves
  the mark there.
- The line that names the vehicles that are held back comes before any warnings. If that is every
  vehicle, the run says that there is nothing to mail, and exits with 3.

**Faults and mails**
- A fault that is still going on when its vehicle's logs end is reported up to its last sample.
- Each `fault` line is judged by itself, so one stretch can be reported under two limits. A value
  that jumps from too high to too low stays in one fault only under `outside`.
- A mail lists its vehicles by name, and each one's faults by their first timestamp.
- A mail that was accepted but couldn't be recorded is still reported as mailed.
- The relay itself has failed, so that no more mails are tried, if it's down or refuses the login,
  or if it goes silent, hangs up or answers 421 in place of accepting the sender. Any other answer
  to the sender, even nonsense, only fails that mail, as does a failure at a recipient or later. A
  relay that closes the connection after each mail gets them all.
