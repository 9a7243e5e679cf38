# Writes the built program's input files, runs it, and reads its mails back into the model's terms.
import datetime, os, pathlib, re, subprocess
from decimal import Decimal
from model import Fault, Limit, condition, stamp


def run(command, *arguments):
    return subprocess.run([os.environ["PROGRAM"], command, "--signals", "signals", *arguments],
                          capture_output=True, text=True)


def write(name, lines):
    pathlib.Path(name).write_text("\n".join(lines) + "\n", encoding="utf-8")


def write_sent(sent):
    write("sent", ["# mailed"] + [
        f"{s.vehicle} {s.mechanic.replace('.test', '.TEST')} {s.signal} {s.first} {s.last} {s.peak} "
        f"{condition(s.limit)} for {s.limit.duration}ms" for s in sent])


def write_log(name, vehicle, records):
    write(name, [f"vehicle {vehicle}"] + [f"{stamp(r.at)} {r.frame} {r.payload.hex()}" for r in records])


MAIL = re.compile(r"To: (\S+)\nSubject: (.+)\n\n((?:\S+\n(?:[- ] .+\n)+\n)+)")
FAULT = re.compile(r"- (\S+) was (?:above (\S+)|below (\S+)|outside (\S+) to (\S+))( kPa|) "
                   r"for (\S+) \((\S+) allowed\)( \[update\]|)\n +first: (\S+)\n +last: +(\S+)\n +peak: +(\S+)\6\n")


def matches(pattern, text):
    """Returns the groups of each match, and checks that the text has nothing else."""
    assert pattern.sub("", text) == "", text
    return pattern.findall(text)


def milliseconds(duration):
    parts = matches(re.compile(r"([\d.]+)(ms|s|m)"), duration)
    return sum(Decimal(count) * {"ms": 1, "s": 1000, "m": 60_000}[unit] for count, unit in parts)


def read_fault(name, above, below, low, high, unit, lasted, allowed, mark, first, last, peak):
    start, end = (datetime.datetime.fromisoformat(at[:-1]) for at in (first, last))
    assert milliseconds(lasted) == (end - start) // datetime.timedelta(milliseconds=1), lasted
    limit = Limit(Decimal(below or low or "-Inf"), Decimal(above or high or "Inf"), milliseconds(allowed))
    return Fault(first, last, name, unit.strip(), limit, Decimal(peak), bool(mark))


def previewed(*logs, since=None, warnings="", exit_code=0):
    """Returns the mails as mails_for does, and checks their subjects, their order and the warnings."""
    result = run("preview", "--fleet", "fleet", *(["--since", since] if since else []), *logs)
    assert (result.returncode, result.stderr) == (exit_code, warnings), result
    period = f" since {since}" if since else ""
    if result.stdout == f"No {'new ' * ('--sent' in logs)}sustained faults{period}, so there is nothing to mail.\n":
        return {}

    mails = {}
    for mechanic, subject, body in matches(MAIL, result.stdout):
        assert mechanic not in mails, f"{mechanic} has two mails"
        mail = mails[mechanic] = {}
        for section in body.split("\n\n")[:-1]:
            vehicle, text = section.split("\n", 1)
            assert all(earlier < vehicle for earlier in mail), f"{vehicle} is out of order"
            faults = [read_fault(*groups) for groups in matches(FAULT, text + "\n")]
            assert faults == sorted(faults, key=lambda fault: fault.first), "faults are out of order"
            assert len(set(faults)) == len(faults), "a fault is listed twice"
            mail[vehicle] = set(faults)
        count = sum(map(len, mail.values()))
        which = vehicle if len(mail) == 1 else f"{len(mail)} vehicles"
        assert subject == f"{count:,} sustained fault{'s' * (count > 1)} on {which}", subject
    return mails
