#!/usr/bin/env python3
# Runs `send --sent` against a real listener: killed as it writes, with a file that can't grow, and
# with 200,000 lines and as many faults.
import datetime, os, pathlib, resource, subprocess, time
from listener import listening

SENT = pathlib.Path("sent")
NOTHING = "No new sustained faults, so there is nothing to mail.\n"
START = datetime.datetime(2027, 1, 5)


def stamp(second):
    return (START + datetime.timedelta(seconds=second)).isoformat() + ".000Z"


def line(truck, first, last, peak):
    return f"T{truck} m{truck}@a.test s {stamp(first)} {stamp(last)} {peak} above 100 for 0s\n"


def make_fleet(trucks, faults):
    """Each truck has its own mechanic. Returns the logs, and the lines that their faults add."""
    pathlib.Path("signals").write_text(
        "numbering lsb0\nsignal s\nframe 0x1\nstart 7\nlength 32\norder big\nsigned no\nfactor 1\n"
        "offset 0\ngap 1s\nfault above 100 for 0s\n")
    pathlib.Path("fleet").write_text("".join(f"T{n} m{n}@a.test\n" for n in range(trucks)))
    records = "".join(f"{stamp(3 * n + second)} 1 000F4240\n" for n in range(faults) for second in range(2))
    for truck in range(trucks):
        pathlib.Path(f"T{truck}").write_text(f"vehicle T{truck}\n{records}")
    lines = [line(truck, 3 * n, 3 * n + 1, 1_000_000) for truck in sorted(range(trucks), key=str)
             for n in range(faults)]
    return [f"T{truck}" for truck in range(trucks)], "".join(lines)


def start(relay, logs, **options):
    return subprocess.Popen(
        [os.environ["PROGRAM"], "send", "--no-tls", "--from", "depot@a.test", "--signals", "signals",
         "--fleet", "fleet", "--sent", SENT, *logs], env={**os.environ, "SMTP": relay.address},
        stdout=subprocess.PIPE, stderr=subprocess.PIPE, text=True, **options)


def send(relay, logs, **options):
    with start(relay, logs, **options) as running:
        try:
            stdout, stderr = running.communicate(timeout=60)
        finally:
            running.kill()
    return running.returncode, stdout, stderr


def killed_while_writing():
    logs, lines = make_fleet(3, 5000)
    for sixths in range(6):
        SENT.write_text("")
        with listening() as relay:
            with start(relay, logs) as running:
                while running.poll() is None and SENT.stat().st_size <= 1 + len(lines) * sixths // 6:
                    pass
                running.kill()
            assert send(relay, logs)[0] == 0
            assert send(relay, logs) == (0, NOTHING, "")
        assert len(relay.mails) <= 4, sixths
        assert "".join(kept for kept in SENT.read_text().splitlines(True) if kept[0] != "#") == lines


def file_that_cannot_grow():
    def limited(size):
        return {"preexec_fn": lambda: resource.setrlimit(resource.RLIMIT_FSIZE, (size, size))}

    logs, lines = make_fleet(3, 1)
    before, first = "# mailed\n", lines.splitlines(True)[0]
    SENT.write_text(before)
    with listening() as relay:
        code, _, stderr = send(relay, logs, **limited(len(before)))
        assert (code, relay.recipients, SENT.read_text()) == (2, [], before), (code, stderr)

        code, _, stderr = send(relay, logs, **limited(len(before + first) + 30))
        assert (code, len(relay.mails), SENT.read_text()) == (1, 2, before + first), (code, stderr)
        assert "m1@a.test wasn't recorded" in stderr and "m2@a.test wasn't mailed" in stderr, stderr


def largest(trucks):
    """No line covers a fault, but the long ones are nearly bad enough, and the short ones are worse."""
    faults = 200_000 // trucks
    logs, lines = make_fleet(trucks, faults)
    before = "".join(line(truck, 3 * n + 1, 3 * n + 2, 1_000_001 + n) if n % 2 else
                     line(truck, n - faults, 3 * faults + n, 999_999 - n)
                     for truck in range(trucks) for n in range(faults))
    SENT.write_text(before)
    with listening() as relay:
        began = time.monotonic()
        assert send(relay, logs)[0] == 0
        mailed = time.monotonic()
        assert send(relay, logs) == (0, NOTHING, "")
        print(f"{trucks} mails took {mailed - began:.1f} s, and the next run {time.monotonic() - mailed:.1f} s")
    assert sum(mail.get_content().count("[update]") for mail in relay.mails) == 200_000
    assert len(relay.mails) == trucks and SENT.read_text() == before + lines


killed_while_writing()
file_that_cannot_grow()
largest(1)
largest(500)
