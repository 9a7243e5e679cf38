# The rare cases that the random inputs have to reach, or else a comparison that passes shows little.
import dataclasses
from functools import cached_property
from model import (all_faults, bits_of, condition, dropout_ends, excess, latest, listed, mails_for, matching_lines,
                   news_in, reading_of, recent_in, stamp, stretches_of, together, trips_in, was_checked, without)


@dataclasses.dataclass
class Run:
    """The inputs of one `preview`, and what the model makes of them."""
    signals: list
    fleet: dict
    logs: list
    since: str = None
    sent: list = ()
    cut: list = ()  # The vehicles that the refused logs begin with.
    held: set = frozenset()

    @cached_property
    def found(self):
        return mails_for(self.signals, self.fleet, self.logs)

    @cached_property
    def kept(self):
        return without(self.found, self.held)

    @cached_property
    def recent(self):
        return recent_in(self.kept, self.since) if self.since else self.kept

    @cached_property
    def news(self):
        return news_in(self.recent, self.sent)

    @cached_property
    def trips(self):
        return trips_in([log for log in self.logs if log.vehicle not in self.held])

    @cached_property
    def judged(self):
        return [signal for signal in self.signals if signal.limits]


def faults(mails):
    return [fault for _, _, fault in listed(mails)]


def stretches(run):
    """Yields each stretch that is out of range, as its limit, how long it lasted and its values."""
    for records in run.trips.values():
        for signal in run.signals:
            for limit in signal.limits:
                for stretch in stretches_of(signal, limit, records):
                    yield limit, stretch[-1][0] - stretch[0][0], [value for _, value in stretch]


def has_tied_peak(limit, values):
    worst = max(excess(limit, value) for value in values)
    return len({value for value in values if excess(limit, value) == worst}) > 1


def has_fault_that_is(word, run):
    return any(condition(fault.limit).startswith(word) for fault in faults(run.found))


def own_logs(run):
    return [[log for log in run.logs if log.vehicle == vehicle] for vehicle in run.trips]


def do_overlap(logs):
    spans = sorted((min(r.at for r in log.records), latest(log)) for log in logs if log.records)
    return any(early[1] > late[0] for early, late in zip(spans, spans[1:]))


def faults_apart(run, logs):
    """Lists the faults that each log would have by itself."""
    return [fault for log in logs for fault in all_faults(run.signals, log.records)]


def has_fault_twice(run, logs):
    apart = faults_apart(run, logs)
    return len(apart) > len(set(apart))


def has_fault_across(run, logs):
    return bool(all_faults(run.signals, together(logs)) - set(faults_apart(run, logs)))


def differs_by(rank, run, logs):
    """Whether the faults would be others if equal timestamps went in order of this rank."""
    return all_faults(run.signals, together(logs)) != all_faults(run.signals, together(logs, rank))


def news_with_lines(run):
    """Yields each fault that is still to be mailed with each line of the sent file that matches it."""
    for mechanic, vehicle, fault in listed(run.news):
        for line in matching_lines(run.sent, mechanic, vehicle, fault):
            yield fault, line


def breaks(run):
    """Yields the gap for each unavailable reading, with the steps to it and from it."""
    for signal in run.judged:
        for records in run.trips.values():
            own = [record for record in records if record.frame == signal.frame]
            for before, record, after in zip(own, own[1:], own[2:]):
                if reading_of(signal, record.payload) is None:
                    yield signal.gap, record.at - before.at, after.at - record.at


def last_dropouts(run, signal):
    """Lists when the signal's last dropout ended, for each vehicle on which it had one."""
    ends = [dropout_ends(signal, records) for records in run.trips.values()]
    return [stamp(max(own)) for own in ends if own]


def last_records(run):
    return [stamp(records[-1].at) for records in run.trips.values() if records]


CASES = {
    # Decoding and faults
    "an unavailable reading with its sign bit set": lambda run: any(
        reading_of(s, r.payload) is None and bits_of(s, r.payload) >> len(s.bits) - 1
        for s in run.judged if s.signed for records in run.trips.values() for r in records if r.frame == s.frame),
    "a stretch of exactly its duration": lambda run: any(
        0 < lasted == limit.duration for limit, lasted, _ in stretches(run)),
    "a tie for the peak": lambda run: any(
        lasted > limit.duration and has_tied_peak(limit, values) for limit, lasted, values in stretches(run)),
    "a fault that is above": lambda run: has_fault_that_is("above", run),
    "a fault that is below": lambda run: has_fault_that_is("below", run),
    "a fault that is outside": lambda run: has_fault_that_is("outside", run),

    # Several logs of one vehicle
    "a fault in two logs": lambda run: any(has_fault_twice(run, logs) for logs in own_logs(run)),
    "a fault across logs that overlap": lambda run: any(
        do_overlap(logs) and has_fault_across(run, logs) for logs in own_logs(run)),
    "a fault across logs that follow": lambda run: any(
        not do_overlap(logs) and has_fault_across(run, logs) for logs in own_logs(run)),
    "a tie that the latest timestamps settle": lambda run: any(
        differs_by(lambda log: log.name, run, logs) for logs in own_logs(run)),
    "a tie that the names settle": lambda run: any(
        differs_by(lambda log: (latest(log), logs.index(log)), run, logs) for logs in own_logs(run)),

    # Mails
    "several mails": lambda run: len(run.found) > 1,
    "a mail about several vehicles": lambda run: any(len(mail) > 1 for mail in run.found.values()),

    # Vehicles that are held back
    "a fault that is held back": lambda run: any(vehicle in run.held for _, vehicle, _ in listed(run.found)),
    "a fault that only a later `vehicle` line holds back": lambda run: any(
        vehicle in run.held and vehicle not in run.cut for _, vehicle, _ in listed(run.found)),

    # The start time
    "a fault that begins at the start time": lambda run: any(f.first == run.since for f in faults(run.kept)),
    "a fault that spans the start time": lambda run: run.since and any(
        f.first < run.since < f.last for f in faults(run.kept)),
    "a fault that ends at the start time": lambda run: any(f.last == run.since for f in faults(run.kept)),
    "a mechanic with only old faults": lambda run: 0 < len(run.recent) < len(run.kept),
    "a run with only old faults": lambda run: 0 == len(run.recent) < len(run.kept),

    # The sent file
    "a fault that is covered": lambda run: len(faults(run.news)) < len(faults(run.recent)),
    "an update for its peak alone": lambda run: any(
        line.first <= fault.first and line.last >= fault.last for fault, line in news_with_lines(run)),
    "a line that only touches": lambda run: any(
        not fault.is_update and line.last == fault.first for fault, line in news_with_lines(run)),
    "a mechanic with nothing new": lambda run: len(run.news) < len(run.recent),

    # Signals that weren't checked
    "a frame that no log has": lambda run: run.trips and any(
        all(r.frame != s.frame for records in run.trips.values() for r in records) for s in run.judged),
    "a signal that was checked on some vehicles only": lambda run: any(
        {was_checked(s, records) for records in run.trips.values()} == {True, False} for s in run.judged),

    # Dropouts
    "a long step among unavailable readings": lambda run: any(to <= gap < on for gap, to, on in breaks(run)),
    "a break of exactly the gap": lambda run: any(to + on == gap for gap, to, on in breaks(run)),
    "a dropout on some vehicles only": lambda run: not run.since and any(
        0 < len(last_dropouts(run, s)) < len(run.trips) for s in run.judged),
    "a vehicle with only old dropouts": lambda run: run.since and any(
        end < run.since for s in run.judged for end in last_dropouts(run, s)),
    "a last dropout that ends at the start time": lambda run: run.since and any(
        run.since in last_dropouts(run, s) for s in run.judged),

    # Vehicles with no records
    "a vehicle with no log": lambda run: run.since and any(
        vehicle not in run.trips and vehicle not in run.held for vehicle in run.fleet),
    "a vehicle with only old records": lambda run: run.since and any(at < run.since for at in last_records(run)),
    "a last record at the start time": lambda run: run.since in last_records(run),
    "a fleet that is all recent": lambda run: run.since and (
        sum(at >= run.since for at in last_records(run)) == len(set(run.fleet) - run.held)),
}

unreached = set(CASES)


def cross_off(run):
    """Some cases are slow to look for, so each is only looked for until a run reaches it."""
    unreached.difference_update([name for name in unreached if CASES[name](run)])
