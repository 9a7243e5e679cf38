#!/usr/bin/env python3
# Compares the built program with the model, on random fleets, definitions, logs, sent files and
# start times.
import random, re
from decimal import Decimal
from model import mails_for, news_in, reading_of, recent_in, stamp, warnings_for, without
from program import previewed, run, write, write_log, write_sent
from random_inputs import (VEHICLES, random_fleet, random_logs, random_refused_log, random_sent, random_signals,
                           random_since_near_faults, random_since_near_records)
from rare_cases import Run, cross_off, unreached


def check_values(signals, name, records):
    def expected(signal, payload):
        value = reading_of(signal, payload)
        return "not available" if value is None else (value, signal.unit)

    def printed(text):
        value, _, unit = text.partition(" ")
        return text if text == "not available" else (Decimal(value), unit)

    decoded = [line.split(" ", 2) for line in run("decode", name).stdout.splitlines()]
    assert [(at, signal, printed(text)) for at, signal, text in decoded] == [
        (stamp(record.at), signal.name, expected(signal, record.payload))
        for record in records for signal in signals if signal.frame == record.frame]


def check_short_record(rng, signals, names, vehicle, records):
    """One record that is a byte too short for a signal refuses the run, wherever its log comes."""
    at = rng.choice([at for at, r in enumerate(records) if any(s.frame == r.frame for s in signals)])
    record = records[at]
    size = max(byte for s in signals if s.frame == record.frame for byte, _ in s.bits)
    write_log("short", vehicle, [*records[:at], record._replace(payload=record.payload[:size]), *records[at + 1:]])
    result = run("preview", "--fleet", "fleet", *rng.sample([*names, "short"], len(names) + 1))
    assert (result.returncode, result.stdout) == (2, ""), result
    assert re.match(rf"faultmail: short:{at + 2}: signal \S+ runs past the payload", result.stderr), result


def check_sent(rng, signals, fleet, logs, mails, since=None):
    """With a sent file, and up to two logs that are cut off, which may be a stranger's."""
    sent = random_sent(rng, mails)
    write_sent(sent)
    cut = rng.sample(VEHICLES, rng.choice([0, 0, 1, 2]))
    held = set()
    for vehicle in cut:
        lines, named = random_refused_log(rng, vehicle)
        write(f"cut-{vehicle}", lines)
        held |= named
    names = [log.name for log in logs] + [f"cut-{vehicle}" for vehicle in cut]
    rng.shuffle(names)

    stderr = "".join(f"faultmail: {name}:2: expected a timestamp, a frame id and a payload\n"
                     for name in names if name.startswith("cut-"))
    stderr += f"faultmail: held back: {', '.join(sorted(held))}\n" if held else ""
    others = [log for log in logs if log.vehicle not in held]
    stderr += warnings_for(signals, set(fleet) - held, others, since)
    kept = without(mails, held)
    news = news_in(recent_in(kept, since) if since else kept, sent)
    assert previewed("--sent", "sent", *names, since=since, warnings=stderr, exit_code=3 if held else 0) == news
    cross_off(Run(signals, fleet, logs, since, sent, cut, held))


def check_since(signals, fleet, logs, mails, since):
    warnings = warnings_for(signals, fleet, logs, since)
    assert previewed(*(log.name for log in logs), since=since, warnings=warnings) == recent_in(mails, since)
    cross_off(Run(signals, fleet, logs, since))


def compare(seed):
    rng = random.Random(seed)
    signals, lines, sizes = random_signals(rng)
    write("signals", lines)
    fleet = random_fleet(rng)
    write("fleet", [f"{vehicle} {address}" for vehicle, address in fleet.items()])
    logs, driven = random_logs(rng, fleet, sizes)
    for log in logs:
        write_log(*log)
    names = [log.name for log in logs]

    write_log("trip", *driven[0])
    check_values(signals, "trip", driven[0][1])
    mails = mails_for(signals, fleet, logs)
    warnings = warnings_for(signals, fleet, logs)
    assert previewed(*names, warnings=warnings) == mails
    assert previewed(*reversed(names), warnings=warnings) == mails
    cross_off(Run(signals, fleet, logs))
    check_short_record(rng, signals, names, *driven[0])
    check_sent(rng, signals, fleet, logs, mails)

    since = random_since_near_faults(rng, mails)
    check_since(signals, fleet, logs, mails, since)
    check_sent(rng, signals, fleet, logs, mails, since)
    check_since(signals, fleet, logs, mails, random_since_near_records(rng, logs))


for seed in range(100):
    try:
        compare(seed)
    except AssertionError as error:
        raise AssertionError(f"the program and the model differ for seed {seed}") from error
assert not unreached, f"the random inputs never reached these cases: {sorted(unreached)}"
