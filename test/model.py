#!/usr/bin/env python3
# Compares the built program with a plain model of the spec, on random definitions and logs, and
# then runs a log of two million records through it.
import datetime, decimal, os, pathlib, random, re, subprocess
from decimal import Decimal

decimal.getcontext().prec = 80
START = datetime.datetime(2027, 1, 5)


def stamp(ms):
    return (START + datetime.timedelta(milliseconds=ms)).isoformat(timespec="milliseconds") + "Z"


def run(command, *arguments):
    return subprocess.run([os.environ["PROGRAM"], command, "--signals", "signals", *arguments],
                          check=True, stdout=subprocess.PIPE, text=True).stdout


def write(name, lines):
    pathlib.Path(name).write_text("\n".join(lines) + "\n")


def places(numbering, order, start, length):
    """Lists the signal's bits as (byte, bit), the most significant first."""
    bits = range(8) if order == "little" else range(7, -1, -1)
    path = [(byte, bit) for byte in range(16) for bit in bits]
    at = path.index((start // 8, start % 8 if numbering == "lsb0" else 7 - start % 8))
    return path[at:at + length][::-1 if order == "little" else 1]


def faults(samples, low, high, duration, gap):
    stretches, previous = [], None
    for at, value in samples:
        if low <= value <= high:
            previous = None
            continue
        if previous is None or at - previous > gap:
            stretches.append([])
        stretches[-1].append((at, value))
        previous = at
    return [(s[0][0], s[-1][0], max((v for _, v in s), key=lambda v: max(v - high, low - v)))
            for s in stretches if s[-1][0] - s[0][0] > duration]


def reported():
    pattern = r"- (\S+) was .*\n +first: (\S+)\n +last: +(\S+)\n +peak: +(\S+)"
    found = re.findall(pattern, run("preview", "--fleet", "fleet", "log"))
    return sorted((name, first, last, Decimal(peak)) for name, first, last, peak in found)


def compare(seed):
    rng = random.Random(seed)
    numbering = rng.choice(["lsb0", "msb0"])
    records, now = [], 0
    for _ in range(300):
        now += rng.choice([0, 50, 100, 100, 300])
        records.append((now, rng.randrange(3), rng.randbytes(8)))

    lines, values, expected = [f"numbering {numbering}"], [], []
    for index in range(12):
        name, frame, order = f"s{index}", index % 2, rng.choice(["little", "big"])
        start, length, signed = rng.randrange(64), rng.randint(1, 64), rng.choice(["yes", "no"])
        bits = [(byte, bit) for byte, bit in places(numbering, order, start, length) if byte < 8]
        factor = Decimal(rng.choice(["1", "0.1", "-0.125", "1e-7", "0.000030517578125"]))
        offset = Decimal(rng.choice(["0", "-273.15", "40"]))
        samples = []
        for at, _, payload in (record for record in records if record[1] == frame):
            digits = "".join(str(payload[byte] >> bit & 1) for byte, bit in bits)
            raw = int(digits, 2) - (2 ** len(bits) if signed == "yes" and digits[0] == "1" else 0)
            samples.append((at, raw * factor + offset))

        low, high = sorted(value for _, value in rng.sample(samples, 2))
        duration, gap = rng.choice([0, 200, 500]), rng.choice([100, 300, 1000])
        lines += [f"signal {name}", f"frame {frame:#x}", f"start {start}", f"length {len(bits)}",
                  f"order {order}", f"signed {signed}", f"factor {factor}", f"offset {offset}",
                  f"gap {gap}ms", f"fault outside {low} to {high} for {duration}ms"]
        values += [(stamp(at), name, value) for at, value in samples]
        expected += [(name, stamp(first), stamp(last), peak)
                     for first, last, peak in faults(samples, low, high, duration, gap)]

    write("signals", lines)
    write("log", ["vehicle T1"] + [f"{stamp(at)} {frame} {data.hex()}" for at, frame, data in records])
    decoded = [line.split() for line in run("decode", "log").splitlines()]
    assert sorted((at, name, Decimal(value)) for at, name, value in decoded) == sorted(values), seed
    assert expected and reported() == sorted(expected), seed


def long_trip(seconds):
    """A thousand records a second, which are out of range for the first 0.6 s of each."""
    write("signals", ["numbering lsb0", "signal s", "frame 0x1", "start 7", "length 8", "order big",
                      "signed no", "factor 1", "offset 0", "gap 1ms", "fault above 100 for 500ms"])
    tails = [f".{ms:03}Z 1 {'C8' if ms < 600 else '00'}00000000000000\n" for ms in range(1000)]
    with open("log", "w") as log:
        log.write("vehicle T1\n")
        for second in range(seconds):
            head = stamp(second * 1000)[:19]
            log.write(head + head.join(tails))
    assert reported() == [("s", stamp(s * 1000), stamp(s * 1000 + 599), 200) for s in range(seconds)]


write("fleet", ["T1 ann@example.com"])
for seed in range(40):
    compare(seed)
long_trip(2000)
