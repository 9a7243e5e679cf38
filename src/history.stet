// What the sent file says was mailed before, and so what is left to mail.
import smtp { Address }
import faults/coverage { Coverage, Extent }
import faults/detector { Fault }
import faults/finding { Finding }
import faults/limit { Condition }
import formats/sent { Entry, Topic }
import mailing/summary { Summary }

pub type History { by_topic: Map<Topic, Coverage> }

pub fn History.new(entries: [Entry]) -> History {
  var by_topic = Map<Topic, Coverage>()
  for topic, matching in entries.group_by(entry => entry.topic) {
    by_topic[topic] = Coverage(matching.map(entry => extent_of(entry.fault, topic.condition)))
  }

  History { by_topic }
}

// Leaves out the faults that are covered, and then the summaries that have no others.
pub fn History.news_in(self, summaries: [Summary]) -> List<Summary> {
  summaries.map(summary => @news_for(summary)).filter(news => not news.findings.is_empty())
}

fn History.news_for(self, summary: Summary) -> Summary {
  mechanic = summary.mechanic
  findings = summary.findings.filter(finding => not @covers(mechanic, finding))
  updates = findings.filter(finding => @overlaps(mechanic, finding))
  Summary { mechanic, findings, updates: Set.of(updates) }
}

fn History.covers(self, mechanic: Address, finding: Finding) -> Bool {
  coverage = @by_topic.get(topic_of(mechanic, finding)) else return false
  coverage.covers(extent_of(finding.fault, finding.limit.condition))
}

fn History.overlaps(self, mechanic: Address, finding: Finding) -> Bool {
  coverage = @by_topic.get(topic_of(mechanic, finding)) else return false
  coverage.overlaps(extent_of(finding.fault, finding.limit.condition))
}

// Returns what the sent file has to say once this summary has been mailed.
pub fn entries_for(summary: Summary) -> List<Entry> {
  summary.findings.map(finding => Entry {
    topic: topic_of(summary.mechanic, finding),
    fault: finding.fault,
  })
}

fn topic_of(mechanic: Address, finding: Finding) -> Topic {
  Topic {
    vehicle: finding.vehicle,
    mechanic: mechanic.as_str(),
    signal: finding.signal,
    condition: finding.limit.condition,
    duration: finding.limit.duration,
  }
}

fn extent_of(fault: Fault, condition: Condition) -> Extent {
  Extent { first: fault.first, last: fault.last, excess: condition.excess(fault.peak) }
}
