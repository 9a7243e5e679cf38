#!/usr/bin/env python3
# Has the built program mail the example's faults to a real SMTP listener on the loopback address.
import itertools, os, pathlib, ssl, subprocess
from listener import FATES, PASSWORD, listening

EXAMPLE = pathlib.Path(__file__).resolve().parent.parent / "example"


def run(command, *options, **settings):
    files = ["--signals", EXAMPLE / "signals.txt", "--fleet", EXAMPLE / "fleet.txt"]
    return subprocess.run(
        [os.environ["PROGRAM"], command, *files, *options, EXAMPLE / "truck-12.log", "truck-15.log"],
        env={**os.environ, **settings}, capture_output=True, encoding="utf-8", timeout=60)


def send(*options, tls=None, fates={}, **settings):
    with listening(tls, fates) as relay:
        result = run("send", "--from", "depot@example.com", *options, SMTP=relay.address, **settings)
    return result, relay


def as_previewed(mails):
    text = "".join(f"To: {m['to']}\nSubject: {m['subject']}\n\n{m.get_content()}\n" for m in mails)
    return text.replace("\r\n", "\n")


log = (EXAMPLE / "truck-12.log").read_text()
pathlib.Path("truck-15.log").write_text(log.replace("TRUCK-12", "TRUCK-15"))
preview = run("preview").stdout
assert preview.count("peak:  112 °C") == 2, preview

# What arrives is what the preview showed.
result, relay = send("--no-tls")
assert result.returncode == 0 and as_previewed(relay.mails) == preview, result

# Whatever becomes of each mail, it's tried once, and reported once as what it was.
vehicles = {"ann@example.com": "TRUCK-12", "bo@example.com": "TRUCK-15"}
for pair in itertools.product(FATES, repeat=2):
    fates = dict(zip(vehicles, pair))
    stdout = stderr = ""
    for mechanic, fate in fates.items():
        vehicle = vehicles[mechanic]
        if fate == "accepted":
            stdout += f"Mailed {mechanic}: 2 sustained faults on {vehicle}\n"
        elif fate == "hung_up":
            stderr += (f"faultmail: {mechanic} may not have been mailed about {vehicle}: "
                       "the relay didn't confirm it\n")
        else:
            stderr += (f"faultmail: {mechanic} wasn't mailed about {vehicle}: "
                       f"the relay answered {FATES[fate]}\n")
    result, relay = send("--no-tls", fates=fates)
    assert (result.stdout, result.stderr) == (stdout, stderr), (fates, result)
    assert result.returncode == (0 if pair == ("accepted", "accepted") else 1), (fates, result)
    assert relay.recipients == list(vehicles), (fates, relay.recipients)
    assert [mail["to"] for mail in relay.mails] == [m for m in fates if fates[m] == "accepted"], fates

    # With a sent file, just the mails that were accepted are recorded, and the next run has the rest.
    pathlib.Path("sent").write_text("")
    result, _ = send("--no-tls", "--sent", "sent", fates=fates)
    assert (result.stdout, result.stderr) == (stdout, stderr), (fates, result)
    recorded = [line.split()[1] for line in pathlib.Path("sent").read_text().splitlines()]
    assert recorded == [m for m in fates for _ in range(2) if fates[m] == "accepted"], (fates, recorded)
    result, relay = send("--no-tls", "--sent", "sent")
    assert result.returncode == 0 and relay.recipients == [m for m in fates if fates[m] != "accepted"], fates

# Without that option, a relay that has no TLS gets neither the login nor a mail.
result, relay = send(SMTP_LOGIN=f"depot:{PASSWORD}@localhost")
assert (result.returncode, relay.mails, relay.logins) == (1, [], 0), result
assert result.stderr.count("the relay doesn't offer TLS") == 2, result

subprocess.run(
    "openssl req -x509 -newkey ec -pkeyopt ec_paramgen_curve:P-256 -nodes -days 2 -subj /CN=localhost"
    " -addext subjectAltName=DNS:localhost -addext basicConstraints=CA:false"
    " -keyout key.pem -out certificate.pem".split(), check=True, capture_output=True)
tls = ssl.SSLContext(ssl.PROTOCOL_TLS_SERVER)
tls.load_cert_chain("certificate.pem", "key.pem")
roots = os.path.abspath("certificate.pem")

result, relay = send(tls=tls, SSL_CERT_FILE=roots, SMTP_LOGIN=f"depot:{PASSWORD}@localhost")
assert result.returncode == 0 and as_previewed(relay.mails) == preview, result
assert relay.logins == 1

# A wrong password is tried once, and not once for each mechanic.
result, relay = send(tls=tls, SSL_CERT_FILE=roots, SMTP_LOGIN="depot:wrong@localhost")
assert (result.returncode, relay.mails, relay.logins) == (1, [], 1), result
assert result.stderr.count("the relay answered 535") == 2, result
