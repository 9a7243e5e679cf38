# A plain, slow model of the spec, which compare.py checks the built program against.
import collections, datetime, decimal
from decimal import Decimal

decimal.getcontext().prec = 80
START = datetime.datetime(2027, 1, 5)
INFINITY = Decimal("Infinity")

Signal = collections.namedtuple("Signal", "name frame bits signed factor offset unit gap limits unavailable")
Limit = collections.namedtuple("Limit", "low high duration")  # One bound may be infinite.
Record = collections.namedtuple("Record", "at frame payload")
Log = collections.namedtuple("Log", "name vehicle records")
Fault = collections.namedtuple("Fault", "first last signal unit limit peak is_update", defaults=[False])
Sent = collections.namedtuple("Sent", "vehicle mechanic signal first last peak limit")

# Counts the rare cases, to show at the end that the random inputs reached each.
reached = collections.Counter()
RARE_CASES = 35


def stamp(ms):
    return (START + datetime.timedelta(milliseconds=ms)).isoformat(timespec="milliseconds") + "Z"


def unstamp(at):
    return (datetime.datetime.fromisoformat(at[:-1]) - START) // datetime.timedelta(milliseconds=1)


def condition(limit):
    if limit.low == -INFINITY:
        return f"above {limit.high}"
    return f"below {limit.low}" if limit.high == INFINITY else f"outside {limit.low} to {limit.high}"


def places(numbering, order, start, length):
    """Lists the signal's bits as (byte, bit), the most significant first."""
    bits = range(8) if order == "little" else range(7, -1, -1)
    path = [(byte, bit) for byte in range(16) for bit in bits]
    at = path.index((start // 8, start % 8 if numbering == "lsb0" else 7 - start % 8))
    return path[at:at + length][::-1 if order == "little" else 1]


def bits_of(signal, payload):
    """Returns the signal's bits as an unsigned number."""
    return int("".join(str(payload[byte] >> bit & 1) for byte, bit in signal.bits), 2)


def value_of(signal, bits):
    length = len(signal.bits)
    raw = bits - 2 ** length if signal.signed and bits >= 2 ** (length - 1) else bits
    return raw * signal.factor + signal.offset


def reading_of(signal, payload):
    """Returns the value, or None if it's not available."""
    bits = bits_of(signal, payload)
    if any(low <= bits <= high for low, high in signal.unavailable):
        reached["an unavailable reading with its sign bit set"] += signal.signed and bits >> len(signal.bits) - 1
        return None
    return value_of(signal, bits)


def samples_of(signal, records):
    readings = [(r.at, reading_of(signal, r.payload)) for r in records if r.frame == signal.frame]
    return [(at, value) for at, value in readings if value is not None]


def latest(log):
    return max((record.at for record in log.records), default=-1)


def together(logs, rank=lambda log: (latest(log), log.name)):
    """Returns the records in order of time, then of their log's rank, and then of their line."""
    keyed = [((r.at, place, line), r) for log, place in zip(logs, map(rank, logs))
             for line, r in enumerate(log.records)]
    return [record for _, record in sorted(keyed)]


def excess(limit, value):
    """Returns how far out of range the value is."""
    return max(value - limit.high, limit.low - value)


def faults_of(signal, limit, records):
    stretches, previous = [], None
    for at, value in samples_of(signal, records):
        if limit.low <= value <= limit.high:
            previous = None
            continue
        if previous is None or at - previous > signal.gap:
            stretches.append([])
        stretches[-1].append((at, value))
        previous = at

    for stretch in stretches:
        times, values = zip(*stretch)
        reached["a stretch of exactly its duration"] += 0 < times[-1] - times[0] == limit.duration
        if times[-1] - times[0] > limit.duration:
            peak = max(values, key=lambda value: excess(limit, value))  # This is the first of any that tie.
            reached["a tie for the peak"] += any(v != peak and excess(limit, v) == excess(limit, peak) for v in values)
            reached[f"a fault that is {condition(limit).split()[0]}"] += 1
            yield Fault(stamp(times[0]), stamp(times[-1]), signal.name, signal.unit, limit, peak)


def all_faults(signals, records):
    return {fault for s in signals for limit in s.limits for fault in faults_of(s, limit, records)}


def count_rare_merges(signals, own, faults):
    if len(+reached) == RARE_CASES:  # This is slow, so it stops once each case has been seen.
        return
    apart = [all_faults(signals, log.records) for log in own]
    reached["a fault in two logs"] += sum(map(len, apart)) > len(set().union(*apart))
    spans = sorted((min(r.at for r in log.records), latest(log)) for log in own if log.records)
    overlap = any(early[1] > late[0] for early, late in zip(spans, spans[1:]))
    reached[f"a fault across logs that {'overlap' if overlap else 'follow'}"] += bool(faults.difference(*apart))
    by_name = all_faults(signals, together(own, lambda log: log.name))
    reached["a tie that the latest timestamps settle"] += faults != by_name
    as_given = all_faults(signals, together(own, lambda log: (latest(log), own.index(log))))
    reached["a tie that the names settle"] += faults != as_given


def mails_for(signals, fleet, logs):
    """Maps each mechanic to their vehicles, and each of those to its faults."""
    mails = {}
    for vehicle, address in fleet.items():
        own = [log for log in logs if log.vehicle == vehicle]
        faults = all_faults(signals, together(own))
        if faults:
            mailbox, domain = address.split("@")
            mails.setdefault(f"{mailbox}@{domain.lower()}", {})[vehicle] = faults
        count_rare_merges(signals, own, faults)
    reached["several mails"] += len(mails) > 1
    reached["a mail about several vehicles"] += any(len(mail) > 1 for mail in mails.values())
    return mails


def recent_in(mails, since):
    """Leaves out the faults that lie wholly before that time."""
    recent = {}
    for mechanic, mail in mails.items():
        for vehicle, faults in mail.items():
            for f in faults:
                reached["a fault that begins at the start time"] += f.first == since
                reached["a fault that spans the start time"] += f.first < since < f.last
                reached["a fault that ends at the start time"] += f.last == since
                if not (f.first < since and f.last < since):
                    recent.setdefault(mechanic, {}).setdefault(vehicle, set()).add(f)
    reached["a mechanic with only old faults"] += 0 < len(recent) < len(mails)
    reached["a run with only old faults"] += 0 == len(recent) < len(mails)
    return recent


def news_in(mails, sent):
    """Leaves out the faults that a line covers, and marks those that one overlaps."""
    news = {}
    for mechanic, mail in mails.items():
        for vehicle, faults in mail.items():
            for f in faults:
                lines = [line for line in sent if (line.vehicle, line.mechanic, line.signal, line.limit)
                         == (vehicle, mechanic, f.signal, f.limit)]
                spanning = [line for line in lines if line.first <= f.first and line.last >= f.last]
                if any(excess(f.limit, line.peak) >= excess(f.limit, f.peak) for line in spanning):
                    reached["a fault that is covered"] += 1
                    continue
                is_update = any(max(line.first, f.first) < min(line.last, f.last) for line in lines)
                reached["an update for its peak alone"] += bool(spanning)
                reached["a line that only touches"] += not is_update and any(line.last == f.first for line in lines)
                news.setdefault(mechanic, {}).setdefault(vehicle, set()).add(f._replace(is_update=is_update))
    reached["a mechanic with nothing new"] += len(news) < len(mails)
    return news


def was_checked(signal, records):
    times = [at for at, _ in samples_of(signal, records)]
    return any(0 < late - early <= signal.gap for early, late in zip(times, times[1:]))


def dropout_ends(signal, records):
    """Tries every pair of the frame's records, and returns the later time of each that is a dropout."""
    own = [r for r in records if r.frame == signal.frame]
    missing = [reading_of(signal, r.payload) is None for r in own]
    ends = set()
    for early in range(len(own)):
        for late in range(early + 1, len(own)):
            if own[late].at - own[late - 1].at > signal.gap:
                reached["a long step among unavailable readings"] += late > early + 1
                break
            lasted = own[late].at - own[early].at
            reached["a break of exactly the gap"] += late > early + 1 and lasted == signal.gap
            if lasted > signal.gap:
                ends.add(own[late].at)
            if not missing[late]:
                break
    return ends


def dropout_warnings(signals, trips, since):
    warnings = ""
    for signal in (signal for signal in signals if signal.limits):
        ends = {vehicle: [*map(stamp, dropout_ends(signal, trips[vehicle]))] for vehicle in trips}
        vehicles = sorted(v for v in trips if any(since is None or end >= since for end in ends[v]))
        reached["a dropout on some vehicles only"] += 0 < len(vehicles) < len(trips)
        reached["a vehicle with only old dropouts"] += any(ends[v] and v not in vehicles for v in trips)
        reached["a last dropout that ends at the start time"] += any(ends[v] and max(ends[v]) == since for v in trips)
        if vehicles:
            warnings += f"faultmail: warning: signal {signal.name} dropped out on {', '.join(vehicles)}\n"
    return warnings


def silence_warning(fleet, trips, since):
    if since is None:
        return ""
    ends = {vehicle: stamp(trips[vehicle][-1].at) for vehicle in trips if trips[vehicle]}
    start = unstamp(since)
    vehicles = sorted(v for v in fleet if not any(r.at >= start for r in trips.get(v, [])))
    reached["a vehicle with no log"] += any(v not in trips for v in vehicles)
    reached["a vehicle with only old records"] += any(v in ends for v in vehicles)
    reached["a last record at the start time"] += since in ends.values()
    reached["a fleet that is all recent"] += not vehicles
    return f"faultmail: warning: no records since {since} from {', '.join(vehicles)}\n" if vehicles else ""


def warnings_for(signals, fleet, logs, since=None):
    """The fleet and the logs are without any vehicles that are held back."""
    trips = {log.vehicle: together([own for own in logs if own.vehicle == log.vehicle]) for log in logs}
    warnings = ""
    for signal in (signal for signal in signals if signal.limits and logs):
        start = f"faultmail: warning: signal {signal.name} wasn't checked"
        vehicles = sorted(vehicle for vehicle in trips if not was_checked(signal, trips[vehicle]))
        if not any(record.frame == signal.frame for log in logs for record in log.records):
            reached["a frame that no log has"] += 1
            warnings += f"{start}, since no log has its frame\n"
        elif vehicles:
            reached["a signal that was checked on some vehicles only"] += len(vehicles) < len(trips)
            warnings += f"{start} on {', '.join(vehicles)}\n"
    return warnings + dropout_warnings(signals, trips, since) + silence_warning(fleet, trips, since)
