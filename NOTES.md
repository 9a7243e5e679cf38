# Notes

## Open questions about the spec
- **Is a stretch that lasts exactly its duration a fault?** The spec says both "longer than its
  duration" and "minimum durations". It isn't reported, since "longer than" is the explicit one.
- **Which bit numbering do the definitions use?** Two are common, and a wrong guess gives believable
  wrong values. So each definition file has to name its own, and there's no default.
- **What if a signal fits in eight bytes, but a record of its frame is too short for it?** That is
  taken as "bits run past the payload" too, so the run is refused and names the signal and the line.
- **Can a fault carry on from one log into the next?** No. A log is taken to be one whole trip. If a
  logger splits a trip into several files, a fault across the split is judged as two stretches.
- **Do some raw values mean "not available", as 0xFF does in J1939?** The spec has none, so they are
  decoded like any other, and may be reported as faults.

## Rules that must always hold
1. A value comes from exactly the bits that its definition names, with the sign taken from its own
   length, and is scaled without rounding.
2. A signal whose bits run past the payload is rejected, and never read in part.
3. No false alarms: a fault is reported only if every sample was out of range for longer than the
   duration, with no gap longer than the allowed interval.
4. No fault is missed: each such stretch is reported once, with its real first and last timestamp
   and its peak.
5. A mechanic gets one mail, with all the faults of their own vehicles and nobody else's.
6. Nothing is mailed by a preview, or if any input was refused.
7. A mail that the relay didn't accept is never reported as sent.
