// The time that `--since` names, and which faults are too old to be mailed.
import smtp { Address }
import time
import faults/finding { Finding }
import mailing/summary { Summary, is_listed, is_routed }

// Reads a timestamp as in a log, or a date, which means the start of that day in UTC.
pub fn parse(text: Str) -> Moment? {
  // `time.parse` allows a space in place of the T, but in a log that would be two words.
  if text.has(' ') { return none }
  time.parse(text) else time.Date.parse(text)?.start_of_day()
}

// Leaves out the faults that ended before `since`, and then the summaries that have no others. A
// fault that was still going on at that time is kept whole.
pub fn leave_out_old(summaries: [Summary], since: Moment) -> List<Summary> {
  claim every finding: Finding {
    is_listed(finding, result)
      == (is_listed(finding, summaries) and not (finding.fault.last < since))
  }

  claim every mechanics: Map<Text, Address> {
    if is_routed(summaries, mechanics) { is_routed(result, mechanics) }
  }

  // Nobody goes untold of a fault that was going on at any moment from `since` on.
  claim every finding: Finding {
    every at: Moment {
      if is_listed(finding, summaries)
          and since <= at
          and finding.fault.first <= at <= finding.fault.last {
        is_listed(finding, result)
      }
    }
  }

  summaries
    .map(summary => Summary {
      ..summary,
      findings: summary.findings.filter(finding => finding.fault.last >= since),
    })
    .filter(recent => not recent.findings.is_empty())
}

test "a start time is a timestamp, or the start of a day in UTC" {
  text = each("1970-01-02", "1970-01-02T00:00:00Z", "1970-01-01T19:00:00.000-05:00")
  expect parse(text) == Moment.epoch() + 24h
  expect parse("1970-01-01T00:00:00.000001Z") == Moment.epoch() + 1us
}

test "nothing else is a start time" {
  text = each(
    "",
    "yesterday",
    "1799193600",
    "2027-02-30",
    "2027-1-6",
    "2027-01",
    "2027-01-06Z",
    "2027-01-06\n",
    "2027-01-06T08:00Z",
    "2027-01-06T08:00:00",
    "2027-01-06 08:00:00Z",
  )
  expect parse(text) is none
}
