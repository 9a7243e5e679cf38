# Reviews

## 2027-01-07, at 8288743

**No bug was found.**

### What was tried, on the built program
- Decoding: every layout that fits eight bytes, in both numberings, byte orders and signs, against a
  bit-by-bit model. All 133,120 values agreed.
- 900 runs of `send --sent` on overlapping downloads in random order, half with `--since`, against a
  separate model of the faults, the updates and the number of lines recorded. All agreed.
- `--since` at a fault's last microsecond and just after it, with offsets, and misspelled.
- Logs with a byte-order mark, CR LF, NULs, UTF-16, odd vehicle names, and years 0 and 9999. Logs
  that were piped, named twice, joined, cut short, or grown, replaced or removed during the run.
- Sent files that were links, devices, another input, cut short or missing their last line ending.
  Edits, a second `send` and four kinds of signal during a `send`, and closed or full output.
- Relays that refuse, defer, hang up, answer nonsense or take one mail per connection.
- Size: 90,000 logs, 3,000 interleaved logs, 4,000 signals on 1,000 vehicles, 400,000 awkward sent
  lines, and 20,000 mechanics. The last was the slowest `preview`, at 5 seconds.

### For the owner to decide
Each of these was seen, and is what README.md, NOTES.md or the ticket says. The first matters most.

1. **Should old logs silence the warning about a dead sensor?** T1 had two good samples in January,
   and only `unavailable` readings in March. With both logs and `--since 2027-03-01`, the run says
   "No sustained faults since…", exits with 0 and warns of nothing. The March log alone gets the
   warning. So in a folder that goes back months, a sensor that dies is never pointed out.
2. **Should one old, damaged log hold back its truck for good?** With a January log whose last line
   was cut short, `--sent` and `--since 2027-03-01`, T1's March fault isn't mailed. Every run exits
   with 3 until that log is mended. An empty log, as from a failed download, stops the whole fleet's
   mail with exit code 2. In both cases only standard error says so, and no mechanic is told.
3. **Should a `--since` in the future be refused, or warned of?** With `2072-01-06` typed for
   `2027-01-06`, every fault is left out and the exit code is 0.
4. **Should a file with two `vehicle` lines hold back both vehicles?** With `--sent`, a file made by
   joining T1's log and T2's holds back only T1. T2 is judged on its other logs, and got a fault that
   an in-range sample in the joined file would have ended. Nothing on standard error names T2.
5. **Is the memory for overlapping logs acceptable as the folder grows?** One truck's 5 million
   records took 13 MB. With a four-record log that overlaps them they took 274 MB, with or without
   `--since`, since one overlap has all of that truck's records held.
6. **Should a leap second refuse a log?** Records of one frame at 23:59:60.5 and then 00:00:00.0
   are refused as out of order.
