#!/usr/bin/env python3
# Runs a trip of two million records through the built program, and then a fleet of 5,000.
import os, pathlib, subprocess
from model import INFINITY, Fault, Limit, Record, recent_in, stamp
from program import previewed, write, write_log, write_sent


def long_trip(seconds):
    """A thousand records a second, which are out of range for the first 0.6 s of each."""
    write("fleet", ["T1 ann@example.com"])
    write("signals", ["numbering lsb0", "signal s", "frame 0x1", "start 7", "length 8", "order big",
                      "signed no", "factor 1", "offset 0", "gap 1ms", "fault above 100 for 500ms"])
    tails = [f".{ms:03}Z 1 {'C8' if ms < 600 else '00'}00000000000000\n" for ms in range(1000)]
    lines = [stamp(second * 1000)[:19] + tail for second in range(seconds) for tail in tails]
    cut = seconds // 2 * 1000 + 300  # This is in the middle of a fault.
    for name, part in {"log": lines, "early": lines[:cut], "late": lines[cut:]}.items():
        pathlib.Path(name).write_text("vehicle T1\n" + "".join(part))
    limit = Limit(-INFINITY, 100, 500)
    faults = {Fault(stamp(s * 1000), stamp(s * 1000 + 599), "s", "", limit, 200) for s in range(seconds)}
    mails = {"ann@example.com": {"T1": faults}}
    for logs in [["log"], ["late", "early"], ["log", "early"]]:
        assert previewed(*logs) == mails, logs
    assert previewed("late", "early", since=stamp(cut)) == recent_in(mails, stamp(cut))

    os.mkfifo("pipe")
    for other in ["late", "log"]:
        writer = subprocess.Popen(["timeout", "60", "cp", "early", "pipe"])
        assert previewed(other, "pipe") == mails, other
        assert writer.wait() == 0


def large_fleet(size):
    """However many vehicles a warning or a refused log is about, one line names them all."""
    write("signals", ["numbering lsb0", "signal s", "frame 0x1", "start 0", "length 8", "order little",
                      "signed no", "factor 1", "offset 0", "gap 1s", "fault above 100 for 1s", "unavailable 1"])
    vehicles = [f"TRUCK-{number}" for number in range(size)]
    write("fleet", [f"{vehicle} ann@example.com" for vehicle in vehicles])
    for vehicle in vehicles:
        write_log(vehicle, vehicle, [Record(-2000, 1, b"\1"), Record(-1000, 1, b"\1"), Record(0, 1, b"\0")])
    everyone = ", ".join(sorted(vehicles))
    unchecked = f"faultmail: warning: signal s wasn't checked on {everyone}\n"
    warning = f"{unchecked}faultmail: warning: signal s dropped out on {everyone}\n"
    assert previewed(*vehicles, warnings=warning) == {}
    warning = f"{unchecked}faultmail: warning: no records since {stamp(1)} from {everyone}\n"
    assert previewed(*vehicles, since=stamp(1), warnings=warning) == {}

    write_sent([])
    write("joined", [pathlib.Path(vehicle).read_text() for vehicle in vehicles])
    stderr = "faultmail: joined:6: expected a timestamp such as 2027-01-05T08:00:00Z\n"
    stderr += f"faultmail: held back: {everyone}\n"
    assert previewed("--sent", "sent", "joined", *vehicles, warnings=stderr, exit_code=3) == {}


long_trip(2000)
large_fleet(5000)
