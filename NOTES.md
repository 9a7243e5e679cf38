# Notes

## Open questions about the spec
- **Is a `vehicle` line in the middle of a file sound if it begins with a byte-order mark?** It's
  taken to be, since it was sound in its own log before that was joined to another. Otherwise its
  vehicle could get the false alarm that holding it back is meant to prevent.

## Rules that must always hold
1. A value comes from exactly the bits that its definition names, with the sign taken from its own
   length, and is scaled without rounding.
2. A signal whose bits run past the payload is rejected, and never read in part.
3. No false alarms: a fault is reported only if every sample was out of range for longer than the
   duration, with no gap longer than the allowed interval.
4. No fault is missed: a vehicle's faults are exactly those of all its logs' samples together, each
   listed once with its real first and last timestamp and its peak, in whatever order the logs are
   named.
5. A mechanic gets one mail, with the faults of their own vehicles and nobody else's. A fault is
   left out only if the sent file covers it, its vehicle is named as held back, or it ended before
   `--since`.
6. Nothing is mailed by a preview, or if any input was refused. The one exception is that with
   `--sent`, a refused log that begins with a sound `vehicle` line only holds back the vehicles that
   it names.
7. A mail that the relay didn't accept is never reported as sent.
8. An unavailable reading is never taken for a value.
9. Every vehicle with a log on which a signal's limits weren't checked is covered by a warning,
   unless it's named as held back.
10. `send` records only what the relay accepted, and does so before it reports that mail or tries
    the next. A fault that wasn't mailed is never recorded. The sent file's other lines and comments
    stay, however old they are, and `preview` never writes.
11. After a `send --sent` that exits with 0, the same run again mails nothing.
12. No fault is mailed or recorded for a vehicle that a refused log names, in any sound `vehicle`
    line.
13. A `send` that is killed at any moment leaves a usable sent file, and the next run repeats one
    mail at most. Being killed doesn't include a power cut.
14. `--since` never shortens a fault, and changes no refusal, held-back vehicle or exit code. Of the
    warnings, only the next two depend on it. Without it, no fault is left out for its age.
15. A signal's dropout warning names exactly the vehicles on which it dropped out, at `--since` or
    after, and that aren't held back.
16. With `--since`, one warning names exactly the vehicles of the fleet file that have no record at
    that time or after, and aren't held back.

## Other rules that a user would notice
- A stretch that lasts exactly its duration is no fault.
- Each definition file has to name its `numbering`. There's no default.
- A record that is damaged, or too short for a signal of its frame, refuses its log, even if it's
  a last line that was cut short.
- A closed output, as after `| head`, stops `send`. The remaining mechanics are neither mailed nor
  named.
- A mechanic whose vehicles had no faults gets no mail.
- Without `--sent` nothing is remembered, so sending the same logs again mails the same faults again.
- `--since` is refused if it has a space in place of the `T`, since a log can't have that. A time in
  the future is accepted.
- A limit in the sent file is damaged if a definition file would refuse it, as `outside 9 to 1` is.
- A log that can't be opened names no vehicle, so it refuses the whole run, even with `--sent`. So
  does one whose first `vehicle` line changes during the run. Otherwise a refused log holds back the
  vehicles that it named when it was first read, as far as it could be read.
- A run in which every vehicle is held back says that there is nothing to mail, and exits with 3.
- The line that names the vehicles that are held back comes before any warnings.
- A mail that was accepted but couldn't be recorded is still reported as mailed.
- An option that is given twice is refused, so a run has one definition file and one fleet file.
- A mail lists its vehicles by name, and each one's faults by their first timestamp.
- A fault that is still going on when its vehicle's logs end is reported up to its last sample.
- Of two values that are equally far out of range, the earlier is the peak.
- Each `fault` line is judged by itself, so one stretch can be reported under two limits. A value
  that jumps from too high to too low stays in one fault only under `outside`.
- A log is refused if it's empty, has a damaged line, names a vehicle that isn't in the fleet file,
  or has a record that is older than the last one of the same frame. Equal timestamps are allowed.
  Each log is accepted or refused by itself, and the first problem of each refused one is reported,
  in the order of the command line.
- A log that grows during a run is read as far as it went when it was first opened. One whose
  vehicle or period of time changes in any other way is refused.
- Timestamps and durations are kept to the microsecond, and anything finer is dropped.
- Records of frames that no signal uses are passed over, but still have to be whole and in order.
- A file with a lone CR inside a line is refused, even if the line is a comment.
- `decode` prints as it reads, so it has printed the earlier values when it refuses a line.
- Addresses that differ only in the case of their domain are one mechanic. Addresses are ASCII.
- Each mail is tried once. A refused mail doesn't hold up the rest, but once the relay itself fails,
  as when it's down or refuses the login, the rest are reported as not mailed without being tried.
- A relay that goes silent, hangs up or answers 421 in place of accepting the sender has itself
  failed. Any other answer to the sender, even nonsense, only fails that mail, as does a failure at a
  recipient or later. A relay that closes the connection after each mail gets them all.
