#!/usr/bin/env python3
# Compares the built program with a plain model of the spec, on random fleets, definitions, logs,
# sent files and start times, and then runs a trip of two million records through it, and a large fleet.
import collections, datetime, decimal, os, pathlib, random, re, subprocess
from decimal import Decimal

decimal.getcontext().prec = 80
START = datetime.datetime(2027, 1, 5)
INFINITY = Decimal("Infinity")
VEHICLES = ["T3", "T10", "T1", "T2", "T9"]  # The last is never in the fleet.

Signal = collections.namedtuple("Signal", "name frame bits signed factor offset unit gap limits unavailable")
Limit = collections.namedtuple("Limit", "low high duration")  # One bound may be infinite.
Record = collections.namedtuple("Record", "at frame payload")
Log = collections.namedtuple("Log", "name vehicle records")
Fault = collections.namedtuple("Fault", "first last signal unit limit peak is_update", defaults=[False])
Sent = collections.namedtuple("Sent", "vehicle mechanic signal first last peak limit")

# Counts the rare cases, to show at the end that the random inputs reached each.
reached = collections.Counter()
RARE_CASES = 35


def stamp(ms):
    return (START + datetime.timedelta(milliseconds=ms)).isoformat(timespec="milliseconds") + "Z"


def unstamp(at):
    return (datetime.datetime.fromisoformat(at[:-1]) - START) // datetime.timedelta(milliseconds=1)


def run(command, *arguments):
    return subprocess.run([os.environ["PROGRAM"], command, "--signals", "signals", *arguments],
                          capture_output=True, text=True)


def write(name, lines):
    pathlib.Path(name).write_text("\n".join(lines) + "\n", encoding="utf-8")


# The model


def places(numbering, order, start, length):
    """Lists the signal's bits as (byte, bit), the most significant first."""
    bits = range(8) if order == "little" else range(7, -1, -1)
    path = [(byte, bit) for byte in range(16) for bit in bits]
    at = path.index((start // 8, start % 8 if numbering == "lsb0" else 7 - start % 8))
    return path[at:at + length][::-1 if order == "little" else 1]


def bits_of(signal, payload):
    """Returns the signal's bits as an unsigned number."""
    return int("".join(str(payload[byte] >> bit & 1) for byte, bit in signal.bits), 2)


def value_of(signal, bits):
    length = len(signal.bits)
    raw = bits - 2 ** length if signal.signed and bits >= 2 ** (length - 1) else bits
    return raw * signal.factor + signal.offset


def reading_of(signal, payload):
    """Returns the value, or None if it's not available."""
    bits = bits_of(signal, payload)
    if any(low <= bits <= high for low, high in signal.unavailable):
        reached["an unavailable reading with its sign bit set"] += signal.signed and bits >> len(signal.bits) - 1
        return None
    return value_of(signal, bits)


def samples_of(signal, records):
    readings = [(r.at, reading_of(signal, r.payload)) for r in records if r.frame == signal.frame]
    return [(at, value) for at, value in readings if value is not None]


def latest(log):
    return max((record.at for record in log.records), default=-1)


def together(logs, rank=lambda log: (latest(log), log.name)):
    """Returns the records in order of time, then of their log's rank, and then of their line."""
    keyed = [((r.at, place, line), r) for log, place in zip(logs, map(rank, logs))
             for line, r in enumerate(log.records)]
    return [record for _, record in sorted(keyed)]


def excess(limit, value):
    """Returns how far out of range the value is."""
    return max(value - limit.high, limit.low - value)


def faults_of(signal, limit, records):
    stretches, previous = [], None
    for at, value in samples_of(signal, records):
        if limit.low <= value <= limit.high:
            previous = None
            continue
        if previous is None or at - previous > signal.gap:
            stretches.append([])
        stretches[-1].append((at, value))
        previous = at

    for stretch in stretches:
        times, values = zip(*stretch)
        reached["a stretch of exactly its duration"] += 0 < times[-1] - times[0] == limit.duration
        if times[-1] - times[0] > limit.duration:
            peak = max(values, key=lambda value: excess(limit, value))  # This is the first of any that tie.
            reached["a tie for the peak"] += any(v != peak and excess(limit, v) == excess(limit, peak) for v in values)
            reached[f"a fault that is {condition(limit).split()[0]}"] += 1
            yield Fault(stamp(times[0]), stamp(times[-1]), signal.name, signal.unit, limit, peak)


def all_faults(signals, records):
    return {fault for s in signals for limit in s.limits for fault in faults_of(s, limit, records)}


def count_rare_merges(signals, own, faults):
    if len(+reached) == RARE_CASES:  # This is slow, so it stops once each case has been seen.
        return
    apart = [all_faults(signals, log.records) for log in own]
    reached["a fault in two logs"] += sum(map(len, apart)) > len(set().union(*apart))
    spans = sorted((min(r.at for r in log.records), latest(log)) for log in own if log.records)
    overlap = any(early[1] > late[0] for early, late in zip(spans, spans[1:]))
    reached[f"a fault across logs that {'overlap' if overlap else 'follow'}"] += bool(faults.difference(*apart))
    by_name = all_faults(signals, together(own, lambda log: log.name))
    reached["a tie that the latest timestamps settle"] += faults != by_name
    as_given = all_faults(signals, together(own, lambda log: (latest(log), own.index(log))))
    reached["a tie that the names settle"] += faults != as_given


def mails_for(signals, fleet, logs):
    """Maps each mechanic to their vehicles, and each of those to its faults."""
    mails = {}
    for vehicle, address in fleet.items():
        own = [log for log in logs if log.vehicle == vehicle]
        faults = all_faults(signals, together(own))
        if faults:
            mailbox, domain = address.split("@")
            mails.setdefault(f"{mailbox}@{domain.lower()}", {})[vehicle] = faults
        count_rare_merges(signals, own, faults)
    reached["several mails"] += len(mails) > 1
    reached["a mail about several vehicles"] += any(len(mail) > 1 for mail in mails.values())
    return mails


def recent_in(mails, since):
    """Leaves out the faults that lie wholly before that time."""
    recent = {}
    for mechanic, mail in mails.items():
        for vehicle, faults in mail.items():
            for f in faults:
                reached["a fault that begins at the start time"] += f.first == since
                reached["a fault that spans the start time"] += f.first < since < f.last
                reached["a fault that ends at the start time"] += f.last == since
                if not (f.first < since and f.last < since):
                    recent.setdefault(mechanic, {}).setdefault(vehicle, set()).add(f)
    reached["a mechanic with only old faults"] += 0 < len(recent) < len(mails)
    reached["a run with only old faults"] += 0 == len(recent) < len(mails)
    return recent


def news_in(mails, sent):
    """Leaves out the faults that a line covers, and marks those that one overlaps."""
    news = {}
    for mechanic, mail in mails.items():
        for vehicle, faults in mail.items():
            for f in faults:
                lines = [line for line in sent if (line.vehicle, line.mechanic, line.signal, line.limit)
                         == (vehicle, mechanic, f.signal, f.limit)]
                spanning = [line for line in lines if line.first <= f.first and line.last >= f.last]
                if any(excess(f.limit, line.peak) >= excess(f.limit, f.peak) for line in spanning):
                    reached["a fault that is covered"] += 1
                    continue
                is_update = any(max(line.first, f.first) < min(line.last, f.last) for line in lines)
                reached["an update for its peak alone"] += bool(spanning)
                reached["a line that only touches"] += not is_update and any(line.last == f.first for line in lines)
                news.setdefault(mechanic, {}).setdefault(vehicle, set()).add(f._replace(is_update=is_update))
    reached["a mechanic with nothing new"] += len(news) < len(mails)
    return news


def was_checked(signal, records):
    times = [at for at, _ in samples_of(signal, records)]
    return any(0 < late - early <= signal.gap for early, late in zip(times, times[1:]))


def dropout_ends(signal, records):
    """Tries every pair of the frame's records, and returns the later time of each that is a dropout."""
    own = [r for r in records if r.frame == signal.frame]
    missing = [reading_of(signal, r.payload) is None for r in own]
    ends = set()
    for early in range(len(own)):
        for late in range(early + 1, len(own)):
            if own[late].at - own[late - 1].at > signal.gap:
                reached["a long step among unavailable readings"] += late > early + 1
                break
            lasted = own[late].at - own[early].at
            reached["a break of exactly the gap"] += late > early + 1 and lasted == signal.gap
            if lasted > signal.gap:
                ends.add(own[late].at)
            if not missing[late]:
                break
    return ends


def dropout_warnings(signals, trips, since):
    warnings = ""
    for signal in (signal for signal in signals if signal.limits):
        ends = {vehicle: [*map(stamp, dropout_ends(signal, trips[vehicle]))] for vehicle in trips}
        vehicles = sorted(v for v in trips if any(since is None or end >= since for end in ends[v]))
        reached["a dropout on some vehicles only"] += 0 < len(vehicles) < len(trips)
        reached["a vehicle with only old dropouts"] += any(ends[v] and v not in vehicles for v in trips)
        reached["a last dropout that ends at the start time"] += any(ends[v] and max(ends[v]) == since for v in trips)
        if vehicles:
            warnings += f"faultmail: warning: signal {signal.name} dropped out on {', '.join(vehicles)}\n"
    return warnings


def silence_warning(fleet, trips, since):
    if since is None:
        return ""
    ends = {vehicle: stamp(trips[vehicle][-1].at) for vehicle in trips if trips[vehicle]}
    start = unstamp(since)
    vehicles = sorted(v for v in fleet if not any(r.at >= start for r in trips.get(v, [])))
    reached["a vehicle with no log"] += any(v not in trips for v in vehicles)
    reached["a vehicle with only old records"] += any(v in ends for v in vehicles)
    reached["a last record at the start time"] += since in ends.values()
    reached["a fleet that is all recent"] += not vehicles
    return f"faultmail: warning: no records since {since} from {', '.join(vehicles)}\n" if vehicles else ""


def warnings_for(signals, fleet, logs, since=None):
    """The fleet and the logs are without any vehicles that are held back."""
    trips = {log.vehicle: together([own for own in logs if own.vehicle == log.vehicle]) for log in logs}
    warnings = ""
    for signal in (signal for signal in signals if signal.limits and logs):
        start = f"faultmail: warning: signal {signal.name} wasn't checked"
        vehicles = sorted(vehicle for vehicle in trips if not was_checked(signal, trips[vehicle]))
        if not any(record.frame == signal.frame for log in logs for record in log.records):
            reached["a frame that no log has"] += 1
            warnings += f"{start}, since no log has its frame\n"
        elif vehicles:
            reached["a signal that was checked on some vehicles only"] += len(vehicles) < len(trips)
            warnings += f"{start} on {', '.join(vehicles)}\n"
    return warnings + dropout_warnings(signals, trips, since) + silence_warning(fleet, trips, since)


# Reading the program's mails

MAIL = re.compile(r"To: (\S+)\nSubject: (.+)\n\n((?:\S+\n(?:[- ] .+\n)+\n)+)")
FAULT = re.compile(r"- (\S+) was (?:above (\S+)|below (\S+)|outside (\S+) to (\S+))( kPa|) "
                   r"for (\S+) \((\S+) allowed\)( \[update\]|)\n +first: (\S+)\n +last: +(\S+)\n +peak: +(\S+)\6\n")


def matches(pattern, text):
    """Returns the groups of each match, and checks that the text has nothing else."""
    assert pattern.sub("", text) == "", text
    return pattern.findall(text)


def milliseconds(duration):
    parts = matches(re.compile(r"([\d.]+)(ms|s|m)"), duration)
    return sum(Decimal(count) * {"ms": 1, "s": 1000, "m": 60_000}[unit] for count, unit in parts)


def read_fault(name, above, below, low, high, unit, lasted, allowed, mark, first, last, peak):
    start, end = (datetime.datetime.fromisoformat(at[:-1]) for at in (first, last))
    assert milliseconds(lasted) == (end - start) // datetime.timedelta(milliseconds=1), lasted
    limit = Limit(Decimal(below or low or "-Inf"), Decimal(above or high or "Inf"), milliseconds(allowed))
    return Fault(first, last, name, unit.strip(), limit, Decimal(peak), bool(mark))


def previewed(*logs, since=None, warnings="", exit_code=0):
    """Returns the mails as mails_for does, and checks their subjects, their order and the warnings."""
    result = run("preview", "--fleet", "fleet", *(["--since", since] if since else []), *logs)
    assert (result.returncode, result.stderr) == (exit_code, warnings), result
    period = f" since {since}" if since else ""
    if result.stdout == f"No {'new ' * ('--sent' in logs)}sustained faults{period}, so there is nothing to mail.\n":
        return {}

    mails = {}
    for mechanic, subject, body in matches(MAIL, result.stdout):
        assert mechanic not in mails, f"{mechanic} has two mails"
        mail = mails[mechanic] = {}
        for section in body.split("\n\n")[:-1]:
            vehicle, text = section.split("\n", 1)
            assert all(earlier < vehicle for earlier in mail), f"{vehicle} is out of order"
            faults = [read_fault(*groups) for groups in matches(FAULT, text + "\n")]
            assert faults == sorted(faults, key=lambda fault: fault.first), "faults are out of order"
            assert len(set(faults)) == len(faults), "a fault is listed twice"
            mail[vehicle] = set(faults)
        count = sum(map(len, mail.values()))
        which = vehicle if len(mail) == 1 else f"{len(mail)} vehicles"
        assert subject == f"{count:,} sustained fault{'s' * (count > 1)} on {which}", subject
    return mails


# Random inputs


def random_records(rng, sizes):
    """Each frame keeps its own time, so the log as a whole isn't in order."""
    clocks, records = [0] * len(sizes), []
    for frame in [*range(len(sizes)), *rng.choices(range(len(sizes)), k=rng.choice([10, 300]))]:
        clocks[frame] += rng.choice([0, 50, 100, 100, 300])
        records.append(Record(clocks[frame], frame, rng.randbytes(rng.randint(sizes[frame], 8))))
    return records


def downloads(rng, records):
    """Returns the records of each of the logs that a trip is downloaded as."""
    end = max(record.at for record in records)
    cuts = [-1, *sorted(rng.choices([record.at for record in records], k=3)), end + 1]
    dealt = [rng.randrange(3) for _ in records]
    return rng.choice([
        [records],
        [records[:rng.randrange(6)]],
        [records, []],
        [records, records],
        [records, records[:rng.randrange(len(records))]],
        [records, [r._replace(payload=rng.randbytes(len(r.payload))) for r in records]],
        [[r for r, hand in zip(records, dealt) if hand == log] for log in range(3)],
        [[r for r in records if low <= r.at < high] for low, high in zip(cuts, cuts[1:])],
        [[r for r in records if low <= r.at <= high] for low, high in zip(cuts, cuts[1:])],
    ])


def condition(limit):
    if limit.low == -INFINITY:
        return f"above {limit.high}"
    return f"below {limit.low}" if limit.high == INFINITY else f"outside {limit.low} to {limit.high}"


def random_signal(rng, name, frame, size, numbering):
    """Returns a signal that fits in `size` bytes, and its lines in the definition file."""
    order, start = rng.choice(["little", "big"]), rng.randrange(size * 8)
    length = rng.randint(1, rng.choice([3, 64]))  # A short signal often hits a bound, or ties.
    signal = Signal(
        name, frame, [place for place in places(numbering, order, start, length) if place[0] < size],
        signed=rng.choice([True, False]),
        factor=Decimal(rng.choice(["1", "0.1", "-0.125", "1e-7", "0.000030517578125"])),
        offset=Decimal(rng.choice(["0", "-273.15", "40"])),
        unit=rng.choice(["", "kPa"]), gap=rng.choice([100, 300, 1000]), limits=[], unavailable=[])
    for _ in range(rng.randrange(4)):
        low, high = sorted(value_of(signal, bits_of(signal, rng.randbytes(size))) for _ in range(2))
        bounds = rng.choice([(low, high), (-INFINITY, high), (low, INFINITY)])
        limit = Limit(*bounds, rng.choice([0, 200, 500]))
        if limit not in signal.limits:
            signal.limits.append(limit)

    for _ in range(rng.choice([0, 0, 1, 3])):
        low, high = sorted(rng.getrandbits(len(signal.bits)) for _ in range(2))
        signal.unavailable.append((low, rng.choice([low, high, 2 ** len(signal.bits) - 1])))

    lines = [f"signal {name}", f"frame {frame:#x}", f"start {start}", f"length {len(signal.bits)}",
             f"order {order}", f"signed {'yes' if signal.signed else 'no'}", f"factor {signal.factor}",
             f"offset {signal.offset}", f"gap {signal.gap}ms"]
    lines += [f"unit {signal.unit}"] if signal.unit else []
    lines += [f"fault {condition(limit)} for {limit.duration}ms" for limit in signal.limits]
    for low, high in signal.unavailable:
        numbers = [rng.choice([str, hex])(number) for number in sorted({low, high})]
        lines.insert(rng.randint(1, len(lines)), f"unavailable {' to '.join(numbers)}")
    return signal, lines


def random_sent(rng, mails):
    """Returns lines that are near the faults: each is as mailed, or differs in a few ways."""
    def moved(at):
        return stamp(unstamp(at) + rng.choice([0, 0, -1, 1, -500, 500]))

    faults = [(mechanic, vehicle, fault) for mechanic, mail in mails.items() for vehicle in mail
              for fault in sorted(mail[vehicle])]
    sent = []
    for mechanic, vehicle, f in faults:
        exact = Sent(vehicle, mechanic, f.signal, f.first, f.last, f.peak, f.limit)
        if mechanic == "bo@a.test":
            sent.append(exact)
        for _ in range(rng.randrange(3)):
            other_mechanic, other_vehicle, other = rng.choice(faults)
            line = exact._replace(first=moved(f.first), last=moved(f.last),
                                  peak=f.peak + rng.choice([0, 0, Decimal("1e-18"), Decimal("-1e-18")]))
            sent.append(line._replace(**rng.choice([
                {}, {}, {}, {"vehicle": other_vehicle}, {"mechanic": other_mechanic}, {"signal": other.signal},
                {"limit": other.limit}, {"limit": f.limit._replace(duration=f.limit.duration + 1)},
                {"peak": other.peak}, {"first": stamp(-1000), "last": f.first}])))
    rng.shuffle(sent)
    return [line for line in sent if line.first < line.last]


def random_since(rng, mails):
    """Returns a time at or beside an end of a fault, which is often the very last."""
    ends = sorted(at for mail in mails.values() for faults in mail.values() for f in faults
                  for at in (f.first, f.last)) or [stamp(0)]
    return stamp(unstamp(rng.choice([ends[-1], *rng.choices(ends, k=3)])) + rng.choice([0, 0, -1, 1]))


def write_sent(sent):
    write("sent", ["# mailed"] + [
        f"{s.vehicle} {s.mechanic.replace('.test', '.TEST')} {s.signal} {s.first} {s.last} {s.peak} "
        f"{condition(s.limit)} for {s.limit.duration}ms" for s in sent])


def write_log(name, vehicle, records):
    write(name, [f"vehicle {vehicle}"] + [f"{stamp(r.at)} {r.frame} {r.payload.hex()}" for r in records])


# The comparisons


def check_values(signals, name, records):
    def expected(signal, payload):
        value = reading_of(signal, payload)
        return "not available" if value is None else (value, signal.unit)

    def printed(text):
        value, _, unit = text.partition(" ")
        return text if text == "not available" else (Decimal(value), unit)

    decoded = [line.split(" ", 2) for line in run("decode", name).stdout.splitlines()]
    assert [(at, signal, printed(text)) for at, signal, text in decoded] == [
        (stamp(record.at), signal.name, expected(signal, record.payload))
        for record in records for signal in signals if signal.frame == record.frame]


def check_short_record(rng, signals, names, vehicle, records):
    """One record that is a byte too short for a signal refuses the run, wherever its log comes."""
    at = rng.choice([at for at, r in enumerate(records) if any(s.frame == r.frame for s in signals)])
    record = records[at]
    size = max(byte for s in signals if s.frame == record.frame for byte, _ in s.bits)
    write_log("short", vehicle, [*records[:at], record._replace(payload=record.payload[:size]), *records[at + 1:]])
    result = run("preview", "--fleet", "fleet", *rng.sample([*names, "short"], len(names) + 1))
    assert (result.returncode, result.stdout) == (2, ""), result
    assert re.match(rf"faultmail: short:{at + 2}: signal \S+ runs past the payload", result.stderr), result


def write_refused(rng, name, vehicle):
    """Writes a log that is cut off, and may have more joined to it. Returns the vehicles that it names."""
    sound = ["vehicle {}", " vehicle\t{} ", "vehicle {}\r", "\ufeffvehicle {}"]
    unsound = ["# vehicle {}", "vehicle {} x", "vehicle\r{}", "vehicles {}", "00vehicle {}", "vehicle",
               stamp(0) + " 3", "\0", ""]
    joined = [(rng.choice(rng.choice([sound, unsound])), rng.choice(VEHICLES)) for _ in range(rng.choice([0, 1, 4]))]
    write(name, [f"vehicle {vehicle}", stamp(0)[:12]] + [line.format(other) for line, other in joined])
    return {vehicle} | {other for line, other in joined if line in sound}


def check_sent(rng, signals, fleet, logs, mails, since=None):
    """With a sent file, and up to two logs that are cut off, which may be a stranger's."""
    sent = random_sent(rng, mails)
    write_sent(sent)
    cut = rng.sample(VEHICLES, rng.choice([0, 0, 1, 2]))
    held = set().union(*(write_refused(rng, f"cut-{vehicle}", vehicle) for vehicle in cut))
    names = [log.name for log in logs] + [f"cut-{vehicle}" for vehicle in cut]
    rng.shuffle(names)

    stderr = "".join(f"faultmail: {name}:2: expected a timestamp, a frame id and a payload\n"
                     for name in names if name.startswith("cut-"))
    stderr += f"faultmail: held back: {', '.join(sorted(held))}\n" if held else ""
    others = [log for log in logs if log.vehicle not in held]
    stderr += warnings_for(signals, set(fleet) - held, others, since)
    reached["a fault that is held back"] += any(vehicle in mail for mail in mails.values() for vehicle in held)
    reached["a fault that only a later `vehicle` line holds back"] += any(
        vehicle in mail for mail in mails.values() for vehicle in held - set(cut))
    kept = {mechanic: {vehicle: mail[vehicle] for vehicle in mail if vehicle not in held}
            for mechanic, mail in mails.items() if set(mail) - held}
    news = news_in(recent_in(kept, since) if since else kept, sent)
    assert previewed("--sent", "sent", *names, since=since, warnings=stderr, exit_code=3 if held else 0) == news


def check_since(signals, fleet, logs, mails, since):
    warnings = warnings_for(signals, fleet, logs, since)
    assert previewed(*(log.name for log in logs), since=since, warnings=warnings) == recent_in(mails, since)


def compare(seed):
    rng = random.Random(seed)
    numbering = rng.choice(["lsb0", "msb0"])
    sizes = [8, rng.randint(1, 8), rng.randint(1, 8), 0]  # Each frame's least. No signal has the last.
    signals, lines = [], [f"numbering {numbering}"]
    for index in range(12):
        frame = rng.randrange(3)
        signal, definition = random_signal(rng, f"s{index}", frame, sizes[frame], numbering)
        signals.append(signal)
        lines += definition
    write("signals", lines)

    addresses = ["ann@a.test", "ann@A.Test", "Ann@a.test", "bo@a.test", "ann@b.test"]
    fleet = {vehicle: rng.choice(addresses) for vehicle in VEHICLES[:-1]}
    write("fleet", [f"{vehicle} {address}" for vehicle, address in fleet.items()])

    # Two vehicles may have the same trip, and one may have two trips at once.
    trips = [random_records(rng, sizes) for _ in range(4)]
    driven = [(rng.choice(list(fleet)), rng.choice(trips)) for _ in range(rng.randint(1, 4))]
    parts = [(vehicle, part) for vehicle, trip in driven for part in downloads(rng, trip)]
    logs = [Log(f"log{number}", *part) for number, part in zip(rng.sample(range(99), len(parts)), parts)]
    rng.shuffle(logs)
    for log in logs:
        write_log(*log)
    names = [log.name for log in logs]

    write_log("trip", *driven[0])
    check_values(signals, "trip", driven[0][1])
    mails = mails_for(signals, fleet, logs)
    warnings = warnings_for(signals, fleet, logs)
    assert previewed(*names, warnings=warnings) == mails
    assert previewed(*reversed(names), warnings=warnings) == mails
    check_short_record(rng, signals, names, *driven[0])
    check_sent(rng, signals, fleet, logs, mails)

    since = random_since(rng, mails)
    check_since(signals, fleet, logs, mails, since)
    check_sent(rng, signals, fleet, logs, mails, since)

    # This start time is at or beside a log's last record of some frame.
    last = {(log.name, r.frame): r.at for log in logs for r in log.records}
    check_since(signals, fleet, logs, mails, stamp(rng.choice([*last.values()] or [0]) + rng.choice([0, 0, -1, 1])))


def long_trip(seconds):
    """A thousand records a second, which are out of range for the first 0.6 s of each."""
    write("fleet", ["T1 ann@example.com"])
    write("signals", ["numbering lsb0", "signal s", "frame 0x1", "start 7", "length 8", "order big",
                      "signed no", "factor 1", "offset 0", "gap 1ms", "fault above 100 for 500ms"])
    tails = [f".{ms:03}Z 1 {'C8' if ms < 600 else '00'}00000000000000\n" for ms in range(1000)]
    lines = [stamp(second * 1000)[:19] + tail for second in range(seconds) for tail in tails]
    cut = seconds // 2 * 1000 + 300  # This is in the middle of a fault.
    for name, part in {"log": lines, "early": lines[:cut], "late": lines[cut:]}.items():
        pathlib.Path(name).write_text("vehicle T1\n" + "".join(part))
    limit = Limit(-INFINITY, 100, 500)
    faults = {Fault(stamp(s * 1000), stamp(s * 1000 + 599), "s", "", limit, 200) for s in range(seconds)}
    mails = {"ann@example.com": {"T1": faults}}
    for logs in [["log"], ["late", "early"], ["log", "early"]]:
        assert previewed(*logs) == mails, logs
    assert previewed("late", "early", since=stamp(cut)) == recent_in(mails, stamp(cut))

    os.mkfifo("pipe")
    for other in ["late", "log"]:
        writer = subprocess.Popen(["timeout", "60", "cp", "early", "pipe"])
        assert previewed(other, "pipe") == mails, other
        assert writer.wait() == 0


def large_fleet(size):
    """However many vehicles a warning or a refused log is about, one line names them all."""
    write("signals", ["numbering lsb0", "signal s", "frame 0x1", "start 0", "length 8", "order little",
                      "signed no", "factor 1", "offset 0", "gap 1s", "fault above 100 for 1s", "unavailable 1"])
    vehicles = [f"TRUCK-{number}" for number in range(size)]
    write("fleet", [f"{vehicle} ann@example.com" for vehicle in vehicles])
    for vehicle in vehicles:
        write_log(vehicle, vehicle, [Record(-2000, 1, b"\1"), Record(-1000, 1, b"\1"), Record(0, 1, b"\0")])
    everyone = ", ".join(sorted(vehicles))
    unchecked = f"faultmail: warning: signal s wasn't checked on {everyone}\n"
    warning = f"{unchecked}faultmail: warning: signal s dropped out on {everyone}\n"
    assert previewed(*vehicles, warnings=warning) == {}
    warning = f"{unchecked}faultmail: warning: no records since {stamp(1)} from {everyone}\n"
    assert previewed(*vehicles, since=stamp(1), warnings=warning) == {}

    write_sent([])
    write("joined", [pathlib.Path(vehicle).read_text() for vehicle in vehicles])
    stderr = "faultmail: joined:6: expected a timestamp such as 2027-01-05T08:00:00Z\n"
    stderr += f"faultmail: held back: {everyone}\n"
    assert previewed("--sent", "sent", "joined", *vehicles, warnings=stderr, exit_code=3) == {}


for seed in range(100):
    try:
        compare(seed)
    except AssertionError as error:
        raise AssertionError(f"the program and the model differ for seed {seed}") from error
assert len(+reached) == RARE_CASES, reached
long_trip(2000)
large_fleet(5000)
