# Draws the inputs on which compare.py tries the built program and the model.
from decimal import Decimal
from model import (INFINITY, Limit, Log, Record, Sent, Signal, bits_of, condition, listed, places, stamp, unstamp,
                   value_of)

VEHICLES = ["T3", "T10", "T1", "T2", "T9"]  # The last is never in the fleet.


def random_fleet(rng):
    addresses = ["ann@a.test", "ann@A.Test", "Ann@a.test", "bo@a.test", "ann@b.test"]
    return {vehicle: rng.choice(addresses) for vehicle in VEHICLES[:-1]}


def random_records(rng, sizes):
    """Each frame keeps its own time, so the log as a whole isn't in order."""
    clocks, records = [0] * len(sizes), []
    for frame in [*range(len(sizes)), *rng.choices(range(len(sizes)), k=rng.choice([10, 300]))]:
        clocks[frame] += rng.choice([0, 50, 100, 100, 300])
        records.append(Record(clocks[frame], frame, rng.randbytes(rng.randint(sizes[frame], 8))))
    return records


def downloads(rng, records):
    """Returns the records of each of the logs that a trip is downloaded as."""
    end = max(record.at for record in records)
    cuts = [-1, *sorted(rng.choices([record.at for record in records], k=3)), end + 1]
    dealt = [rng.randrange(3) for _ in records]
    return rng.choice([
        [records],
        [records[:rng.randrange(6)]],
        [records, []],
        [records, records],
        [records, records[:rng.randrange(len(records))]],
        [records, [r._replace(payload=rng.randbytes(len(r.payload))) for r in records]],
        [[r for r, hand in zip(records, dealt) if hand == log] for log in range(3)],
        [[r for r in records if low <= r.at < high] for low, high in zip(cuts, cuts[1:])],
        [[r for r in records if low <= r.at <= high] for low, high in zip(cuts, cuts[1:])],
    ])


def random_logs(rng, fleet, sizes):
    """Returns the logs, and the trips that they were downloaded from, each with its vehicle.

    Two vehicles may have the same trip, and one may have two trips at once."""
    trips = [random_records(rng, sizes) for _ in range(4)]
    driven = [(rng.choice(list(fleet)), rng.choice(trips)) for _ in range(rng.randint(1, 4))]
    parts = [(vehicle, part) for vehicle, trip in driven for part in downloads(rng, trip)]
    logs = [Log(f"log{number}", *part) for number, part in zip(rng.sample(range(99), len(parts)), parts)]
    rng.shuffle(logs)
    return logs, driven


def random_refused_log(rng, vehicle):
    """Returns the lines of a log that is cut off and may have more joined to it, and the vehicles that it names."""
    sound = ["vehicle {}", " vehicle\t{} ", "vehicle {}\r", "\ufeffvehicle {}"]
    unsound = ["# vehicle {}", "vehicle {} x", "vehicle\r{}", "vehicles {}", "00vehicle {}", "vehicle",
               stamp(0) + " 3", "\0", ""]
    joined = [(rng.choice(rng.choice([sound, unsound])), rng.choice(VEHICLES)) for _ in range(rng.choice([0, 1, 4]))]
    lines = [f"vehicle {vehicle}", stamp(0)[:12]] + [line.format(other) for line, other in joined]
    return lines, {vehicle} | {other for line, other in joined if line in sound}


def random_signal(rng, name, frame, size, numbering):
    """Returns a signal that fits in `size` bytes, and its lines in the definition file."""
    order, start = rng.choice(["little", "big"]), rng.randrange(size * 8)
    length = rng.randint(1, rng.choice([3, 64]))  # A short signal often hits a bound, or ties.
    signal = Signal(
        name, frame, [place for place in places(numbering, order, start, length) if place[0] < size],
        signed=rng.choice([True, False]),
        factor=Decimal(rng.choice(["1", "0.1", "-0.125", "1e-7", "0.000030517578125"])),
        offset=Decimal(rng.choice(["0", "-273.15", "40"])),
        unit=rng.choice(["", "kPa"]), gap=rng.choice([100, 300, 1000]), limits=[], unavailable=[])
    for _ in range(rng.randrange(4)):
        low, high = sorted(value_of(signal, bits_of(signal, rng.randbytes(size))) for _ in range(2))
        bounds = rng.choice([(low, high), (-INFINITY, high), (low, INFINITY)])
        limit = Limit(*bounds, rng.choice([0, 200, 500]))
        if limit not in signal.limits:
            signal.limits.append(limit)

    for _ in range(rng.choice([0, 0, 1, 3])):
        low, high = sorted(rng.getrandbits(len(signal.bits)) for _ in range(2))
        signal.unavailable.append((low, rng.choice([low, high, 2 ** len(signal.bits) - 1])))

    lines = [f"signal {name}", f"frame {frame:#x}", f"start {start}", f"length {len(signal.bits)}",
             f"order {order}", f"signed {'yes' if signal.signed else 'no'}", f"factor {signal.factor}",
             f"offset {signal.offset}", f"gap {signal.gap}ms"]
    lines += [f"unit {signal.unit}"] if signal.unit else []
    lines += [f"fault {condition(limit)} for {limit.duration}ms" for limit in signal.limits]
    for low, high in signal.unavailable:
        numbers = [rng.choice([str, hex])(number) for number in sorted({low, high})]
        lines.insert(rng.randint(1, len(lines)), f"unavailable {' to '.join(numbers)}")
    return signal, lines


def random_signals(rng):
    """Returns the signals, the lines of their definition file, and each frame's least size."""
    numbering = rng.choice(["lsb0", "msb0"])
    sizes = [8, rng.randint(1, 8), rng.randint(1, 8), 0]  # No signal has the last frame.
    signals, lines = [], [f"numbering {numbering}"]
    for index in range(12):
        frame = rng.randrange(3)
        signal, definition = random_signal(rng, f"s{index}", frame, sizes[frame], numbering)
        signals.append(signal)
        lines += definition
    return signals, lines, sizes


def random_sent(rng, mails):
    """Returns lines that are near the faults: each is as mailed, or differs in a few ways."""
    def moved(at):
        return stamp(unstamp(at) + rng.choice([0, 0, -1, 1, -500, 500]))

    faults = listed(mails)
    sent = []
    for mechanic, vehicle, f in faults:
        exact = Sent(vehicle, mechanic, f.signal, f.first, f.last, f.peak, f.limit)
        if mechanic == "bo@a.test":
            sent.append(exact)
        for _ in range(rng.randrange(3)):
            other_mechanic, other_vehicle, other = rng.choice(faults)
            line = exact._replace(first=moved(f.first), last=moved(f.last),
                                  peak=f.peak + rng.choice([0, 0, Decimal("1e-18"), Decimal("-1e-18")]))
            sent.append(line._replace(**rng.choice([
                {}, {}, {}, {"vehicle": other_vehicle}, {"mechanic": other_mechanic}, {"signal": other.signal},
                {"limit": other.limit}, {"limit": f.limit._replace(duration=f.limit.duration + 1)},
                {"peak": other.peak}, {"first": stamp(-1000), "last": f.first}])))
    rng.shuffle(sent)
    return [line for line in sent if line.first < line.last]


def random_since_near_faults(rng, mails):
    """Returns a time at or beside an end of a fault, which is often the very last."""
    ends = sorted(at for mail in mails.values() for faults in mail.values() for f in faults
                  for at in (f.first, f.last)) or [stamp(0)]
    return stamp(unstamp(rng.choice([ends[-1], *rng.choices(ends, k=3)])) + rng.choice([0, 0, -1, 1]))


def random_since_near_records(rng, logs):
    """Returns a time at or beside a log's last record of some frame."""
    last = {(log.name, r.frame): r.at for log in logs for r in log.records}
    return stamp(rng.choice([*last.values()] or [0]) + rng.choice([0, 0, -1, 1]))
