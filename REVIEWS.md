# Reviews

The bug and the eleven questions below are settled. README.md has the rules and limits that hold now.

## 2027-01-07, at 8288743

**No bug was found.**

### What was tried, on the built program
- Decoding: every layout that fits eight bytes, in both numberings, byte orders and signs, against a
  bit-by-bit model. All 133,120 values agreed.
- 900 runs of `send --sent` on overlapping downloads in random order, half with `--since`, against a
  separate model of the faults, the updates and the number of lines recorded. All agreed.
- `--since` at a fault's last microsecond and just after it, with offsets, and misspelled.
- Logs with a byte-order mark, CR LF, NULs, UTF-16, odd vehicle names, and years 0 and 9999. Logs
  that were piped, named twice, joined, cut short, or grown, replaced or removed during the run.
- Sent files that were links, devices, another input, cut short or missing their last line ending.
  Edits, a second `send` and four kinds of signal during a `send`, and closed or full output.
- Relays that refuse, defer, hang up, answer nonsense or take one mail per connection.
- Size: 90,000 logs, 3,000 interleaved logs, 4,000 signals on 1,000 vehicles, 400,000 awkward sent
  lines, and 20,000 mechanics. The last was the slowest `preview`, at 5 seconds.

### For the owner to decide
Each of these was seen, and is what README.md, NOTES.md or the ticket says. The first matters most.

1. **Should old logs silence the warning about a dead sensor?** T1 had two good samples in January,
   and only `unavailable` readings in March. With both logs and `--since 2027-03-01`, the run says
   "No sustained faults since…", exits with 0 and warns of nothing. The March log alone gets the
   warning. So in a folder that goes back months, a sensor that dies is never pointed out.
2. **Should one old, damaged log hold back its truck for good?** With a January log whose last line
   was cut short, `--sent` and `--since 2027-03-01`, T1's March fault isn't mailed. Every run exits
   with 3 until that log is mended. An empty log, as from a failed download, stops the whole fleet's
   mail with exit code 2. In both cases only standard error says so, and no mechanic is told.
3. **Should a `--since` in the future be refused, or warned of?** With `2072-01-06` typed for
   `2027-01-06`, every fault is left out and the exit code is 0.
4. **Should a file with two `vehicle` lines hold back both vehicles?** With `--sent`, a file made by
   joining T1's log and T2's holds back only T1. T2 is judged on its other logs, and got a fault that
   an in-range sample in the joined file would have ended. Nothing on standard error names T2.
5. **Is the memory for overlapping logs acceptable as the folder grows?** One truck's 5 million
   records took 13 MB. With a four-record log that overlaps them they took 274 MB, with or without
   `--since`, since one overlap has all of that truck's records held.
6. **Should a leap second refuse a log?** Records of one frame at 23:59:60.5 and then 00:00:00.0
   are refused as out of order.

## 2027-01-07, a second review, at c6f49db

**One bug was found. It's minor: it costs time, and loses and misreports nothing.**

### Bug: a relay that hangs after its hello is waited for again for every mechanic
- **Input:** `send --no-tls --sent FILE` with the files in example/, and a copy of the log for
  TRUCK-15, so that there are two mails. The relay sends its greeting, answers `EHLO` with 250, and
  never answers `MAIL FROM`, on any connection.
- **Right answer:** one wait, and then the other mail is reported as not mailed without being tried.
  NOTES.md and README.md both say that no more are tried once the relay itself fails. This relay had
  been given no recipient and no text, so the mail can't be at fault. One that goes silent a step
  earlier, at `EHLO`, does get one connection and one wait.
- **What it did:** it waited 300 seconds for Ann's mail, connected again, waited 300 for Bo's, and
  exited with 1 after 600. Meanwhile a second `send` was refused, since the sent file was in use. At
  that rate 50 mechanics take over four hours, and 288 take until the next night's run.
- A relay that hangs up at `MAIL FROM`, or answers it with `421 service not available`, is also
  tried again for each mechanic, but that takes no time.

### What was tried, on the built program, where the first review didn't look
- TLS: a wrong name, an untrusted root, a refused `STARTTLS` and a reply slipped in before the
  handshake. No login or mail got through. Port 465 wasn't tried.
- Logins by PLAIN and LOGIN, with `@`, `:` and non-ASCII in the password, and malformed settings.
- Relays with pipelining, a size limit, a refused sender, or control characters in their answers.
- Sent files that can't be written, grown or cut. Six kinds of edit, both while the logs were read
  and during the first mail, and each was kept. Closed standard streams never wrote into the file.
- Sending twice with odd numbers, durations, addresses and file names, and with 4,694 unusual
  characters at the start of a vehicle's name. Those names arrived intact, and no second run mailed.
- A log that grows in the middle of each of its two readings, `/dev/stdin`, and only 32 open files.
- 12,000 randomly damaged sets of the four files. None panicked, and `decode` and `preview` agreed
  on which logs are damaged.
- Size: a million faults in one mail over TLS and then against their sent file, 20,000 vehicles held
  back, 10,000 limits, 2 million frame ids and a 300 MB line. None took over 5 seconds.
- The release, built as README.md says, on the example.

### For the owner to decide
Each of these was seen, and is what README.md or NOTES.md says. The first review's six still stand.

7. **Should a sensor that flickers be able to hide a fault?** With the example's coolant signal, a
   truck read 140 °C every 10 seconds for an hour, but each fourth reading was `unavailable`. Each
   of those makes a gap of 20 seconds, where 15 are allowed. The run says "No sustained faults",
   exits with 0 and warns of nothing. Nor is a sensor pointed out that dies after a log's first two
   samples, so question 1 doesn't need an old log.
8. **Should a truck with no log get a warning?** TRUCK-15 is in the fleet file, but with only a
   healthy log of TRUCK-12 the run says "No sustained faults" and exits with 0. So a truck that is
   never downloaded looks healthy.
9. **Should a logger whose clock was reset be pointed out?** Two trips of one truck both began at
   1970-01-01T00:00:00Z. The overheating one is reported when it's named alone. With the healthy one
   beside it, their samples are merged and the fault is gone. With `--since 2027-01-01` it's left
   out as old. Neither run warns.
10. **Should a mail that is too large for the relay be split?** It's refused whole, with exit code
    1, and nothing is recorded. So the next night's is no smaller, and that mechanic hears of no new
    fault until someone narrows the run. At 130 bytes a fault, a 10 MB limit is about 80,000 faults.
11. **Should adjusting a limit mail its old faults again?** After `for 25s` became `for 26s`, a
    fault in the sent file was listed as new, with no `[update]`. Only `--since` keeps such an edit
    from mailing that limit's whole history.
