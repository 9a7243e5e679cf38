// What the sent file says was mailed before, and so what is left to mail.
import smtp { Address }
import faults/coverage { Coverage, Extent }
import faults/detector { Fault }
import faults/finding { Finding }
import faults/limit { Condition }
import formats/sent { Entry, Topic }
import mailing/summary { Summary, is_routed }

spec fn matches(entry: Entry, mechanic: Address, finding: Finding) -> Bool {
  entry.topic.vehicle == finding.vehicle
    and entry.topic.mechanic == mechanic.as_str()
    and entry.topic.signal == finding.signal
    and entry.topic.limit == finding.limit
}

// A single matching line begins no later, ends no earlier, and has a peak at least as far out.
pub spec fn is_covered(finding: Finding, mechanic: Address, entries: [Entry]) -> Bool {
  condition = finding.limit.condition
  any entry in entries {
    matches(entry, mechanic, finding)
      and entry.fault.first <= finding.fault.first
      and entry.fault.last >= finding.fault.last
      and condition.excess(entry.fault.peak) >= condition.excess(finding.fault.peak)
  }
}

// A matching line begins before the fault ends, and ends after it begins.
spec fn is_update(finding: Finding, mechanic: Address, entries: [Entry]) -> Bool {
  any entry in entries {
    matches(entry, mechanic, finding)
      and entry.fault.first < finding.fault.last
      and finding.fault.first < entry.fault.last
  }
}

// `news` has just those of the summary's faults that aren't covered, and marks just the updates.
spec fn is_news_for(news: Summary, summary: Summary, entries: [Entry]) -> Bool {
  opaque
  news.mechanic == summary.mechanic
    and news.findings
      == summary.findings.filter(finding => not is_covered(finding, summary.mechanic, entries))
    and every finding in news.findings {
      news.updates.has(finding) == is_update(finding, summary.mechanic, entries)
    }
}

// Every fault is covered or is still to be mailed, and nothing else is to be.
pub spec fn is_news_in(news: [Summary], summaries: [Summary], entries: [Entry]) -> Bool {
  (every mail in news {
    mail.findings.size > 0 and any summary in summaries { is_news_for(mail, summary, entries) }
  })
    and every summary in summaries {
      (every finding in summary.findings { is_covered(finding, summary.mechanic, entries) })
        or any mail in news { is_news_for(mail, summary, entries) }
    }
}

// The coverage has just the extents of this topic's lines.
spec fn is_coverage_of(coverage: Coverage, topic: Topic, entries: [Entry]) -> Bool {
  (every entry in entries {
    if entry.topic == topic {
      coverage.extents.has(extent_of(entry.fault, topic.limit.condition))
    }
  })
    and every extent in coverage.extents {
      any entry in entries {
        entry.topic == topic and extent == extent_of(entry.fault, topic.limit.condition)
      }
    }
}

pub type History { by_topic: Map<Topic, Coverage>, pub readonly entries: ProofOnly<List<Entry>> }
  claim every entry in @entries { @by_topic.has(entry.topic) }
  claim every topic, coverage in @by_topic { is_coverage_of(coverage, topic, @entries) }

pub fn History.new(entries: [Entry]) -> History {
  claim result.entries == entries

  var by_topic = Map<Topic, Coverage>()
  entries_of = entries.group_by(entry => entry.topic)
  for topic, matching in entries_of {
    invariant every entry in entries { _rest.has(entry.topic) or by_topic.has(entry.topic) }
    invariant every done, coverage in by_topic { is_coverage_of(coverage, done, entries) }

    by_topic[topic] = Coverage(matching.map(entry => extent_of(entry.fault, topic.limit.condition)))
  }

  History { by_topic, entries: proof_only(entries) }
}

// Leaves out the faults that are covered, and then the summaries that have no others.
pub fn History.news_in(self, summaries: [Summary]) -> List<Summary> {
  claim is_news_in(result, summaries, @entries)
  claim every mechanics: Map<Text, Address> {
    if is_routed(summaries, mechanics) { is_routed(result, mechanics) }
  }

  summaries.map(summary => @news_for(summary)).filter(news => not news.findings.is_empty())
}

fn History.news_for(self, summary: Summary) -> Summary {
  claim is_news_for(result, summary, @entries)
  claim result.mechanic == summary.mechanic
    and every finding in result.findings { summary.findings.has(finding) }
  claim if summary.findings.all_distinct(finding => finding) {
    result.findings.all_distinct(finding => finding)
  }

  mechanic = summary.mechanic
  findings = summary.findings.filter(finding => not @covers(mechanic, finding))
  updates = findings.filter(finding => @overlaps(mechanic, finding))
  Summary { mechanic, findings, updates: Set.of(updates) }
}

fn History.covers(self, mechanic: Address, finding: Finding) -> Bool {
  claim result == is_covered(finding, mechanic, @entries)

  coverage = @by_topic.get(topic_of(mechanic, finding)) else return false
  coverage.covers(extent_of(finding.fault, finding.limit.condition))
}

fn History.overlaps(self, mechanic: Address, finding: Finding) -> Bool {
  claim result == is_update(finding, mechanic, @entries)

  coverage = @by_topic.get(topic_of(mechanic, finding)) else return false
  coverage.overlaps(extent_of(finding.fault, finding.limit.condition))
}

// There's a line for each of the summary's faults, with its own times and peak, and no other line.
pub spec fn are_entries_for(entries: [Entry], summary: Summary) -> Bool {
  entries.size == summary.findings.size and every at, finding in summary.findings {
    matches(entries[at], summary.mechanic, finding) and entries[at].fault == finding.fault
  }
}

// Once all the news has been recorded, the same faults have none, whatever else the file gains.
pub proof fn nothing_is_mailed_twice(
  summaries: [Summary],
  before: [Entry],
  news: [Summary],
  later: [Entry],
  again: [Summary],
) {
  require is_news_in(news, summaries, before) and is_news_in(again, summaries, later)
  require every entry in before { later.has(entry) }
  require every mail in news {
    any added: List<Entry> {
      are_entries_for(added, mail) and every entry in added { later.has(entry) }
    }
  }

  claim again.size == 0
}

// Returns what the sent file has to say once this summary has been mailed.
pub fn entries_for(summary: Summary) -> List<Entry> {
  claim are_entries_for(result, summary)

  summary.findings.map(finding => Entry {
    topic: topic_of(summary.mechanic, finding),
    fault: finding.fault,
  })
}

fn topic_of(mechanic: Address, finding: Finding) -> Topic {
  Topic {
    vehicle: finding.vehicle,
    mechanic: mechanic.as_str(),
    signal: finding.signal,
    limit: finding.limit,
  }
}

fn extent_of(fault: Fault, condition: Condition) -> Extent {
  Extent { first: fault.first, last: fault.last, excess: condition.excess(fault.peak) }
}
