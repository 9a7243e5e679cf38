# A plain, slow model of the spec, which compare.py checks the built program against.
import collections, datetime, decimal
from decimal import Decimal

decimal.getcontext().prec = 80
START = datetime.datetime(2027, 1, 5)
INFINITY = Decimal("Infinity")

Signal = collections.namedtuple("Signal", "name frame bits signed factor offset unit gap limits unavailable")
Limit = collections.namedtuple("Limit", "low high duration")  # One bound may be infinite.
Record = collections.namedtuple("Record", "at frame payload")
Log = collections.namedtuple("Log", "name vehicle records")
Fault = collections.namedtuple("Fault", "first last signal unit limit peak is_update", defaults=[False])
Sent = collections.namedtuple("Sent", "vehicle mechanic signal first last peak limit")


def stamp(ms):
    return (START + datetime.timedelta(milliseconds=ms)).isoformat(timespec="milliseconds") + "Z"


def unstamp(at):
    return (datetime.datetime.fromisoformat(at[:-1]) - START) // datetime.timedelta(milliseconds=1)


def condition(limit):
    if limit.low == -INFINITY:
        return f"above {limit.high}"
    return f"below {limit.low}" if limit.high == INFINITY else f"outside {limit.low} to {limit.high}"


def places(numbering, order, start, length):
    """Lists the signal's bits as (byte, bit), the most significant first."""
    bits = range(8) if order == "little" else range(7, -1, -1)
    path = [(byte, bit) for byte in range(16) for bit in bits]
    at = path.index((start // 8, start % 8 if numbering == "lsb0" else 7 - start % 8))
    return path[at:at + length][::-1 if order == "little" else 1]


def bits_of(signal, payload):
    """Returns the signal's bits as an unsigned number."""
    return int("".join(str(payload[byte] >> bit & 1) for byte, bit in signal.bits), 2)


def value_of(signal, bits):
    length = len(signal.bits)
    raw = bits - 2 ** length if signal.signed and bits >= 2 ** (length - 1) else bits
    return raw * signal.factor + signal.offset


def reading_of(signal, payload):
    """Returns the value, or None if it's not available."""
    bits = bits_of(signal, payload)
    if any(low <= bits <= high for low, high in signal.unavailable):
        return None
    return value_of(signal, bits)


def samples_of(signal, records):
    readings = [(r.at, reading_of(signal, r.payload)) for r in records if r.frame == signal.frame]
    return [(at, value) for at, value in readings if value is not None]


def latest(log):
    return max((record.at for record in log.records), default=-1)


def together(logs, rank=lambda log: (latest(log), log.name)):
    """Returns the records in order of time, then of their log's rank, and then of their line."""
    keyed = [((r.at, place, line), r) for log, place in zip(logs, map(rank, logs))
             for line, r in enumerate(log.records)]
    return [record for _, record in sorted(keyed)]


def trips_in(logs):
    """Maps each vehicle that has a log to the records of all its logs together."""
    return {log.vehicle: together([own for own in logs if own.vehicle == log.vehicle]) for log in logs}


def excess(limit, value):
    """Returns how far out of range the value is."""
    return max(value - limit.high, limit.low - value)


def stretches_of(signal, limit, records):
    """Lists each run of samples that are all out of range, with no gap among them."""
    stretches, previous = [], None
    for at, value in samples_of(signal, records):
        if limit.low <= value <= limit.high:
            previous = None
            continue
        if previous is None or at - previous > signal.gap:
            stretches.append([])
        stretches[-1].append((at, value))
        previous = at
    return stretches


def faults_of(signal, limit, records):
    for stretch in stretches_of(signal, limit, records):
        times, values = zip(*stretch)
        if times[-1] - times[0] > limit.duration:
            peak = max(values, key=lambda value: excess(limit, value))  # This is the first of any that tie.
            yield Fault(stamp(times[0]), stamp(times[-1]), signal.name, signal.unit, limit, peak)


def all_faults(signals, records):
    return {fault for s in signals for limit in s.limits for fault in faults_of(s, limit, records)}


def mails_of(faults):
    """Maps each mechanic to their vehicles, and each of those to its faults."""
    mails = {}
    for mechanic, vehicle, fault in faults:
        mails.setdefault(mechanic, {}).setdefault(vehicle, set()).add(fault)
    return mails


def listed(mails):
    """Lists each fault with its mechanic and vehicle, which undoes mails_of."""
    return [(mechanic, vehicle, fault) for mechanic, mail in mails.items() for vehicle in mail
            for fault in sorted(mail[vehicle])]


def mechanic_at(address):
    mailbox, domain = address.split("@")
    return f"{mailbox}@{domain.lower()}"


def mails_for(signals, fleet, logs):
    trips = trips_in(logs)
    return mails_of((mechanic_at(address), vehicle, fault) for vehicle, address in fleet.items()
                    for fault in all_faults(signals, trips.get(vehicle, [])))


def without(mails, held):
    return mails_of((mechanic, vehicle, fault) for mechanic, vehicle, fault in listed(mails) if vehicle not in held)


def recent_in(mails, since):
    """Leaves out the faults that lie wholly before that time."""
    return mails_of((mechanic, vehicle, f) for mechanic, vehicle, f in listed(mails)
                    if not (f.first < since and f.last < since))


def matching_lines(sent, mechanic, vehicle, fault):
    return [line for line in sent if (line.vehicle, line.mechanic, line.signal, line.limit)
            == (vehicle, mechanic, fault.signal, fault.limit)]


def covers(line, fault):
    return (line.first <= fault.first and line.last >= fault.last
            and excess(fault.limit, line.peak) >= excess(fault.limit, fault.peak))


def overlaps(line, fault):
    return max(line.first, fault.first) < min(line.last, fault.last)


def news_in(mails, sent):
    """Leaves out the faults that a line covers, and marks those that one overlaps."""
    news = []
    for mechanic, vehicle, fault in listed(mails):
        lines = matching_lines(sent, mechanic, vehicle, fault)
        if not any(covers(line, fault) for line in lines):
            news.append((mechanic, vehicle, fault._replace(is_update=any(overlaps(line, fault) for line in lines))))
    return mails_of(news)


def was_checked(signal, records):
    times = [at for at, _ in samples_of(signal, records)]
    return any(0 < late - early <= signal.gap for early, late in zip(times, times[1:]))


def dropout_ends(signal, records):
    """Tries every pair of the frame's records, and returns the later time of each that is a dropout."""
    own = [r for r in records if r.frame == signal.frame]
    missing = [reading_of(signal, r.payload) is None for r in own]
    ends = set()
    for early in range(len(own)):
        for late in range(early + 1, len(own)):
            if own[late].at - own[late - 1].at > signal.gap:
                break
            lasted = own[late].at - own[early].at
            if lasted > signal.gap:
                ends.add(own[late].at)
            if not missing[late]:
                break
    return ends


def unchecked_warning(signal, trips):
    start = f"faultmail: warning: signal {signal.name} wasn't checked"
    vehicles = sorted(vehicle for vehicle in trips if not was_checked(signal, trips[vehicle]))
    if trips and not any(record.frame == signal.frame for records in trips.values() for record in records):
        return f"{start}, since no log has its frame\n"
    return f"{start} on {', '.join(vehicles)}\n" if vehicles else ""


def dropout_warning(signal, trips, since):
    vehicles = sorted(vehicle for vehicle in trips if any(
        since is None or stamp(end) >= since for end in dropout_ends(signal, trips[vehicle])))
    return f"faultmail: warning: signal {signal.name} dropped out on {', '.join(vehicles)}\n" if vehicles else ""


def silence_warning(fleet, trips, since):
    start = unstamp(since)
    vehicles = sorted(v for v in fleet if not any(r.at >= start for r in trips.get(v, [])))
    return f"faultmail: warning: no records since {since} from {', '.join(vehicles)}\n" if vehicles else ""


def warnings_for(signals, fleet, logs, since=None):
    """The fleet and the logs are without any vehicles that are held back."""
    trips = trips_in(logs)
    judged = [signal for signal in signals if signal.limits]
    return ("".join(unchecked_warning(signal, trips) for signal in judged)
            + "".join(dropout_warning(signal, trips, since) for signal in judged)
            + (silence_warning(fleet, trips, since) if since else ""))
