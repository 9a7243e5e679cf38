// Decides which faults go to which mechanic, and words the mail.
pub module

import smtp { Address }
import time
import faults/finding { Finding }

// `updates` has those of the findings that the mechanic has heard of in part.
pub data Summary { mechanic: Address, findings: List<Finding>, updates: Set<Finding> = Set() }

// Every finding is in a summary, and summaries have nothing else.
spec fn has_just(summaries: [Summary], findings: [Finding]) -> Bool {
  (every finding in findings { is_listed(finding, summaries) }) and every summary in summaries {
    every finding in summary.findings { findings.has(finding) }
  }
}

pub spec fn is_listed(finding: Finding, summaries: [Summary]) -> Bool {
  any summary in summaries { summary.findings.has(finding) }
}

// A summary only has findings of its mechanic's own vehicles, and has each once. No summary is
// empty, and no mechanic has two.
pub spec fn is_routed(summaries: [Summary], mechanics: Map<Text, Address>) -> Bool {
  (every summary in summaries {
    summary.findings.size > 0
      and summary.findings.all_distinct(finding => finding)
      and every finding in summary.findings {
        is_mechanic_of(summary.mechanic, finding.vehicle, mechanics)
      }
  }) and summaries.all_distinct(summary => summary.mechanic.as_str())
}

spec fn is_mechanic_of(address: Address, vehicle: Text, mechanics: Map<Text, Address>) -> Bool {
  mechanics.get(vehicle) is some(listed) and listed.as_str() == address.as_str()
}

// Returns a summary for each mechanic who has a fault to hear of.
pub fn summarize(findings: [Finding], mechanics: Map<Text, Address>) -> List<Summary> {
  require every finding in findings { mechanics.has(finding.vehicle) }
  claim has_just(result, findings) and is_routed(result, mechanics)

  // No fault is listed twice, whatever the caller passes.
  distinct = Set.of(findings).keys()
  ordered =
    distinct.sorted_by(finding => (finding.vehicle[..], finding.fault.first, finding.signal[..]))

  var summaries = List<Summary>()
  for at, finding in ordered {
    invariant has_just(summaries, ordered[..at]) and is_routed(summaries, mechanics)

    mechanic = mechanics.get(finding.vehicle) else panic("every vehicle has a mechanic")
    match summaries.find_where(summary => summary.mechanic.as_str() == mechanic.as_str()) {
      some(index) => summaries[index].findings.push(finding)
      none => summaries.push(Summary { mechanic, findings: [finding] })
    }
  }

  summaries
}

pub fn Summary.vehicles(self) -> List<Text> {
  Set.of(@findings.map(finding => finding.vehicle)).keys()
}

pub fn Summary.subject(self) -> Text {
  vehicles = @vehicles()
  which = if vehicles is [only] { only } else { "{vehicles.size} vehicles" }
  "{@findings.size.with_noun("sustained fault", "sustained faults")} on {which}"
}

pub fn Summary.body(self) -> Text {
  var sections = List<Text>()
  for vehicle, findings in @findings.group_by(finding => finding.vehicle) {
    faults = findings.map(finding => describe(finding, @updates.has(finding)))
    sections.push("{vehicle}\n{faults.join("")}")
  }

  sections.join("\n")
}

fn describe(finding: Finding, is_update: Bool) -> Text {
  Finding { signal, unit, limit, fault, .. } = finding
  suffix = if unit is some(name) { " {name}" } else { "" }
  allowed = time.format_duration(limit.duration)
  lasted = time.format_duration(fault.last - fault.first)
  mark = if is_update { " [update]" } else { "" }
  """
    - {signal} was {limit.condition}{suffix} for {lasted} ({allowed} allowed){mark}
        first: {fault.first}
        last:  {fault.last}
        peak:  {fault.peak.with_unit(unit)}

    """
}
